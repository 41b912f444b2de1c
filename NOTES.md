# Notes

## Open questions
- **Which files does the scanner write?** SPEC.md names no format. The program reads PGM, and 16-bit readings with no header.
- **What's the scanner's geometry?** The program takes the rays to be parallel, the views to be evenly spaced, and the object to turn about the middle of the row of detectors. With a fan beam or an axis that's off center, the slice and the track would be wrong, but not the readings or the faults.
- **How much of a row does a fault have to cover?** The program takes more than a quarter, since much of a row can be empty air, where a fault may not show.
- **May a test object be a tube that's centered exactly on the axis?** Its wall stays at the same detectors in every view, just as a fault does, so they may be suspected. They then come in pairs, at equal distances from the middle.

## Rules that must always hold
1. The value under the cursor is the integer in the file, whatever the zoom or the contrast.
2. A detector is suspected only when it disagrees with its neighbors in more than half of the views.
3. A fault across one row is reported as a bad view, and no detector is blamed for it.
4. The jump keys reach every suspect detector and every bad view, and stop nowhere else.
5. The lit track goes through the readings whose rays cross the point under the slice's cursor.
6. The cursor is always on a reading that's on the screen.
7. Looking at a scan never changes its file.

## Other rules
- Detectors and views are numbered from 0. A point and a ring's radius are measured from the axis, in detectors.
- A reading disagrees if it's above the medians of the three neighbors on both sides, or below both, by more than the tolerance. At an edge of the scan it's held against the one side, with an allowance for the slope there.
- The tolerance is about three times the noise nearby. A fault that's fainter than that, or than a steep slope that it lies on, is missed.
- Neighbors are the nearest detectors or views that seem to work. So a block of any width is found if it's dead, stuck or dark, but one that's only too weak or too strong may be missed if it's more than three wide.
- A bad view is called dropped if all of its readings are the same. A view that repeats the one before it isn't reported.
- The jump keys start again from the other end after the last fault.
- A pixel that covers several readings shows their mean. The closest zoom shows 8 readings each way.
- The contrast keys change only the sinogram. The slice sets its own.
- A terminal with fewer than 256 colors, or with NO_COLOR set, gets characters in place of grays.
- A file with too few or too many readings for its size is refused, with exit code 1. A PGM's readings are never scaled by its maximum.
- A made-up scan has from 64 to 16,384 detectors and views. It has a dead, a weak, a strong and a flickering detector, two dropped views and a dim one.
