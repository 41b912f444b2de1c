# Notes

## Open questions
- **Should a faint detector be promised when nearly half of the views are bad?** It's to be found in 90 good views, but rule 2 needs it to show in more than half of all the views, and noise hides it in a few. Rule 2 wins, so with 90 good views of 179 it's often missed.

## Rules that must always hold
1. The value under the cursor is the integer in the file, whatever the zoom or the contrast.
2. A detector is suspected only when it disagrees with its working neighbors in more than half of the views.
3. A fault across a row is reported as a bad view, also when the rows next to it have the same fault, and no detector is blamed for it. Nor is one for a repeated view.
4. The jump keys reach every suspect detector and every bad view, and stop nowhere else.
5. The lit track goes through the readings whose rays cross the point under the slice's cursor.
6. The cursor is always on a reading that's on the screen.
7. Looking at a scan never changes its file.
8. A sound detector or view isn't blamed for lying next to a faulty one, or a block of them.

## Other rules
- Detectors and views are numbered from 0. A point and a ring's radius are measured from the axis, in detectors.
- Rays are parallel, views are evenly spaced, and the axis is at the middle of the row.
- A reading disagrees if it's above the medians of the three neighbors on both sides, or below both, by more than the tolerance. At an edge of the scan it's held against the one side, with an allowance for the slope there.
- The tolerance is about three times the noise nearby.
- A detector that passes that test is looked at again, if 60 views or more are good. It looks faint if, over the views, it's steadily off by 1.75% or more from the line between its neighbors, and in the same way from the slope on each side. Its count is then of the views in which it's off that line by a third of its fault, and by 1% at least.
- Neighbors are the nearest detectors or views that seem to work. Beside a block the tolerance is wider, and one that seems sound isn't judged at all if blocks cut it off on both sides, or if it's at an edge and a block lies within a few lines of it.
- The members of a block disagree wherever either of its ends breaks with the level and the slope outside it, except where they read like the lines on both sides. So the status line usually gives them all the same count. Faults that touch make one block.
- A garbled line serves as no neighbor. That's one that jumps about from one reading to the next, by over an eighth of its level and five times as much as is usual.
- Detectors that read like the air beside a centered tube belong to no block. The wall's own detectors may be suspected.
- A weak or strong block is reported up to a quarter of the row or of the scan. A tube that slowly fades is no fault.
- Detectors are judged on the good views alone. The count of views that the status line gives for a suspect has no bad ones in it.
- In a scan of attenuations, a weak or strong block that sees only air may be missed, since its readings are only noise.
- A bad view is called dropped if all of its readings are the same. Otherwise it's called repeated if they all equal those of the view before it, in a scan that has noise. The first of the equal views isn't bad for that, and a repeat serves as no neighbor.
- The jump keys start again from the other end after the last fault.
- A pixel that covers several readings shows their mean. The closest zoom shows 8 readings each way.
- The contrast keys change only the sinogram. The slice sets its own.
- A terminal with fewer than 256 colors, or with NO_COLOR set, gets characters in place of grays.
- A file with too few or too many readings for its size is refused, with exit code 1. A PGM's readings are never scaled by its maximum.
- A made-up scan has from 64 to 16,384 detectors and views. It has a dead, a weak, a strong and a flickering detector, two dropped views and a dim one.
