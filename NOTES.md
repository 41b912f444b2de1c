# Notes

## Rules that must always hold
1. The value under the cursor is the integer in the file, whatever the zoom or the contrast.
2. A detector is suspected only when it disagrees with its working neighbors in more than half of the views, even if it's faint or stuck.
3. A fault across a row is reported as a bad view, also when the rows next to it have the same fault, and no detector is blamed for it. Nor is one for a repeated view.
4. The jump keys reach every suspect detector and every bad view, and stop nowhere else. The report names each of those once, and no others.
5. The lit track goes through the readings whose rays cross the point under the slice's cursor.
6. The cursor is always on a reading that's on the screen.
7. Looking at a scan never changes its file. Nor does writing a report, whatever has happened to the scan's name.
8. A sound detector or view isn't blamed for lying next to a faulty one, or a block of them, in counts or in attenuations. This doesn't reach a fault on the object's rim. A block's end that doesn't show there is guessed, so sound detectors may be listed, most of all in attenuations.
9. The slice, the track, the ray and the ring radii all go by the axis that the screen shows, however it was set. A report has that axis and those radii as they are when she presses `r`.
10. Setting the axis changes no reading and no fault, and doesn't move the sinogram's cursor.
11. A suspect's or a bad view's readings never pull the axis that's found. `f` refuses rather than give one that an uneven beam, or a fault that isn't listed, has pulled by over half a detector, as far as the readings show those. One stray reading is no reason to refuse.
12. A report is written whole or not at all.

## Other rules
These are the ones that README.md doesn't give, there or in LIMITS.md and PROOFS.md.

### Scans
- Detectors and views are numbered from 0. Rays are parallel, and views are evenly spaced.
- A file with too few or too many readings for its size is refused, with exit code 1. A PGM's readings are never scaled by its maximum.
- A made-up scan has from 64 to 16,384 detectors and views. It has a dead, a weak, a strong and a flickering detector, two dropped views and a dim one.

### The axis
- The axis is set to a tenth of a detector, from 0 to the last one. At 140.0 it's behind the center of detector 140. A point and a ring's radius are measured from it, in detectors.
- The number given to `--axis` has to be within the row before it's rounded, so 255.04 is refused in a row of 256, with exit code 2.
- The slice is always as wide as the row. Rays that miss the row count as air.

### Faults
- A detector looks faint if, over the views, it's steadily off by 1.75% or more from the line between its neighbors, and in the same way from the slope on each side. It then disagrees in the views in which it's off that line by a third of its fault, and by 1% at least.
- At an edge of the scan, if a block hides the slope that's allowed for, that's also taken from the three nearest neighbors.
- The members of a block disagree wherever either of its ends breaks with the level and the slope outside it, except where they read like the lines on both sides. So the status line usually gives them all the same count.
- Faults that touch make one block, but lines that are back at the level outside it are no part of it.
- Stuck detectors that lie side by side, and are darker than air, are a block, however close they read to their neighbors. They're missed if both ends agree with those in half of the views.
- A weak or strong block is reported up to a quarter of the row or of the scan. An X-ray tube that slowly fades is no fault.
- Detectors that read like the air beside a centered tube belong to no block. Nor do those at the ends of a scan of attenuations that mostly read just noise, so a weak or strong block that sees only air may be missed there.
- A line is garbled, and serves as no neighbor, if it jumps about from one reading to the next, by over an eighth of its level and five times as much as is usual.
- A bad view is called dropped if all of its readings are the same. Otherwise it's called repeated if it's bad for equaling the view before it. The first of the equal views isn't bad for that.

### The screen
- The count of views that the status line gives for a suspect has no bad ones in it.
- The jump keys start again from the other end after the last fault.
- A pixel that covers several readings shows their mean. The closest zoom shows 8 readings each way.
- The axis's mark is among the detectors' numbers, above the sinogram. A number that it would touch is left out.
- What `f` or `r` says shows until the next key, even one that does nothing. A heading that leaves no room for it is cut short meanwhile.
- A terminal with fewer than 256 colors, or with NO_COLOR set, gets characters in place of grays.

### The report
- The report's file isn't looked at until she presses `r`. It counts as the scan by any path or link, and also under the name that the scan was opened by.
- A control character in the scan's name is a `?` in the report, so the heading is always one line.
