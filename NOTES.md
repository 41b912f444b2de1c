# Notes

## Open questions
- Is rule 8 meant to hold for a fault on the object's rim too? An earlier ticket settled that a block's end that doesn't show is guessed, and that's kept. So sound detectors may still be listed there, most of all in attenuations, as README.md says.

## Rules that must always hold
1. The value under the cursor is the integer in the file, whatever the zoom or the contrast.
2. A detector is suspected only when it disagrees with its working neighbors in more than half of the views.
3. A fault across a row is reported as a bad view, also when the rows next to it have the same fault, and no detector is blamed for it. Nor is one for a repeated view.
4. The jump keys reach every suspect detector and every bad view, and stop nowhere else.
5. The lit track goes through the readings whose rays cross the point under the slice's cursor.
6. The cursor is always on a reading that's on the screen.
7. Looking at a scan never changes its file. Nor does writing a report, whatever has happened to the scan's name.
8. A sound detector or view isn't blamed for lying next to a faulty one, or a block of them, in counts or in attenuations.
9. The slice, the track, the ray and the ring radius all go by the axis that the screen shows, however it was set.
10. Setting the axis changes no reading and no fault, and doesn't move the sinogram's cursor.
11. A suspect's or a bad view's readings never pull the axis that's found.
12. The report names every fault that the jump keys reach, once, and no others.
13. The report's axis and ring radii are those that the screen gives when she presses `r`.
14. A report is written whole or not at all.
15. `f` refuses rather than give an axis that an uneven beam, or a fault that isn't listed, has pulled by over half a detector, as far as the readings show those. One stray reading is no reason to refuse.

## Other rules
- Detectors and views are numbered from 0. A point and a ring's radius are measured from the axis, in detectors.
- Rays are parallel, and views are evenly spaced.
- The axis is a place along the row, to a tenth of a detector, from 0 to the last one. It starts at the middle. At 140.0 it's behind the center of detector 140.
- The slice is centered on the axis, and is always as wide as the row. Rays that miss the row count as air.
- The number given to `--axis` has to be within the row before it's rounded, so 255.04 is refused in a row of 256. A refusal has exit code 2.
- The axis's mark is among the detectors' numbers, above the sinogram. A number that it would touch is left out.
- The axis that's found doesn't depend on where it was before. If none is found it stays, and "Can't find the axis" shows until the next key, even one that does nothing.
- Faults are judged without the axis. A centered object's rims are taken to mirror each other about the middle of the row, wherever the axis is set or found.
- If `--report` names the scan's own file, by any path or link, or the name that it was opened by, or an exact copy of it, `r` says "Can't write the report" and writes nothing. The report's file isn't looked at until she presses `r`.
- What `r` says shows until the next key, even one that does nothing. A heading that leaves no room for a message is cut short while that shows.
- A control character in the scan's name is a `?` in the report, so the heading is always one line.
- A reading disagrees if it's above the medians of the three neighbors on both sides, or below both, by more than the tolerance. At an edge of the scan it's held against the one side, with an allowance for the slope there. If a block hides that slope, it's also taken from the three nearest neighbors.
- The tolerance is about three times the noise nearby, and half of that for a block that's stuck darker than air.
- A detector that passes that test is looked at again, if 60 views or more are good. It looks faint if, over the views, it's steadily off by 1.75% or more from the line between its neighbors, and in the same way from the slope on each side. Its count is then of the views in which it's off that line by a third of its fault, and by 1% at least. Rule 2 holds for it too, so it may be missed when nearly half of the views are bad.
- Neighbors are the nearest detectors or views that seem to work. Beside a block the tolerance is wider, and one that seems sound isn't judged at all if blocks cut it off on both sides. The first and the last are judged although a block lies a few lines from them.
- The members of a block disagree wherever either of its ends breaks with the level and the slope outside it, except where they read like the lines on both sides. So the status line usually gives them all the same count. Faults that touch make one block, but lines that are back at the level outside it are no part of it.
- Stuck detectors that lie side by side, and are darker than air, are a block, however close they read to their neighbors. Rule 2 holds for them too, so they're missed if both ends agree with those in half of the views.
- A garbled line serves as no neighbor. That's one that jumps about from one reading to the next, by over an eighth of its level and five times as much as is usual.
- Detectors that read like the air beside a centered tube belong to no block, and nor do those at the ends of a scan of attenuations that mostly read just noise. The wall's own detectors may be suspected.
- A weak or strong block is reported up to a quarter of the row or of the scan. A tube that slowly fades is no fault.
- Detectors are judged on the good views alone. The count of views that the status line gives for a suspect has no bad ones in it.
- In a scan of attenuations, a weak or strong block that sees only air may be missed, since its readings are only noise.
- A bad view is called dropped if all of its readings are the same. Otherwise it's called repeated if they all equal those of the view before it, in a scan that has noise. The first of the equal views isn't bad for that, and a repeat serves as no neighbor.
- The jump keys start again from the other end after the last fault.
- A pixel that covers several readings shows their mean. The closest zoom shows 8 readings each way.
- The contrast keys change only the sinogram. The slice sets its own.
- A terminal with fewer than 256 colors, or with NO_COLOR set, gets characters in place of grays.
- A file with too few or too many readings for its size is refused, with exit code 1. A PGM's readings are never scaled by its maximum.
- A made-up scan has from 64 to 16,384 detectors and views. It has a dead, a weak, a strong and a flickering detector, two dropped views and a dim one.
