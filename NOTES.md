# Notes

## Open questions
- **Which files does the scanner write?** SPEC.md names no format. The program reads PGM, and 16-bit readings with no header.
- **What's the scanner's geometry?** The program takes the rays to be parallel, the views to be evenly spaced, and the object to turn about the middle of the row of detectors. With a fan beam or an axis that's off center, the slice and the track would be wrong, but not the readings or the faults.
- **How much of a row does a fault have to cover?** The program takes more than a quarter, since much of a row can be empty air, where a fault may not show.

## Rules that must always hold
1. The value under the cursor is the integer in the file, whatever the zoom or the contrast.
2. A detector is suspected only when it disagrees with its neighbors in more than half of the views.
3. A fault across one row is reported as a bad view, and no detector is blamed for it.
4. The jump keys reach every suspect detector and every bad view, and stop nowhere else.
5. The lit track goes through the readings whose rays cross the point under the slice's cursor.
6. The cursor is always on a reading that's on the screen.
7. Looking at a scan never changes its file.
