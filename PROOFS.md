# What's proved and what's tested
This is the fine print behind the summary in [README.md](README.md).

## What's proved
These cover the calls that return. It isn't proved that the program never panics. Which key does what, how the options reach the code, and what's drawn on the screen are only tested, except where a rule here says otherwise.

**Readings**
- The status line's text gives the stored integer at the cursor's detector and view. No key changes the scan, and zoom and contrast don't move the cursor.
- A PGM or a raw file gives exactly the integers that are stored in it. A PGM's shape, and the size of a binary reading, are those in its header.
- A raw file, or a binary PGM with a sound header, is accepted exactly when its size fits. That a sound plain PGM is accepted is only tested.

**Faults.** It's proved that the rules below are followed, and not that every real fault is found. They start from a survey, which is only tested. It says whether the scan has noise, which detectors and views look failed (dead, stuck or dark), garbled or faint, and where there are blocks and shifts in level. A wrong survey can hide a fault or blame a sound detector, as [LIMITS.md](LIMITS.md) says.
- A view is bad exactly when all of its readings are the same, it equals the one before it in a scan that has noise, or it disagrees with its neighbors at more than a quarter of the detectors.
- A detector is suspected exactly when the good views in which it disagrees with its neighbors are more than half of all the views. So one view is never enough, unless it's the whole scan.
- A bad view blames no detector. Two scans that have the same bad views, and differ only in those, have the same suspects.
- No suspect or bad view ever serves as a neighbor.

What it takes to disagree is proved too. A *line* here is a detector or a view. It's *trusted* until it's found faulty, unless it's a repeat or the survey doubts it or puts it in a block.
- A line's neighbors are the nearest trusted lines on each side. A reading disagrees if it's above both sides, or below both, by more than the tolerance. With neighbors on just one side, the slope there is allowed for.
- A member of a block may be judged by that block's ends instead, and never by another's. If a block has trusted lines within 8 of it, it uses only those.
- With neighbors on both sides, a reading never disagrees if it's within half the tolerance of the three on each side, even in a block.
- A detector that looks faint may instead be compared with the level that its two nearest trusted neighbors lead to. Those are one on each side, or two on one side if the other has none within 6. A reading then disagrees only if it's off by more than 1% and one count, in the direction of the fault.
- Otherwise the tolerance is one count more than 1.5 times the roughness, which is the median second difference of the trusted lines nearby. That's about three times the noise only if most of those lines are sound, which isn't proved. A detector that looks stuck darker than air, and is judged by its block's ends, gets half of its tolerance.
- For the object's curve, the tolerance may rise to three times the roughness, or ten times at an edge or beside an untrusted line. That stops at 0.5% of the line's mean, and two counts may be added.
- A trusted line is *cut off* from neighbors that lie beyond two or more untrusted lines, or beyond a lasting shift in level. Only then can its tolerance be wider still, up to three times the usual slope or a thirtieth of its mean.
- A line goes unjudged only if, on both sides, it's cut off or has no trusted line. So the first and the last are judged if the two next to them are trusted and the level doesn't shift there.

**The axis**
- It's always within the row. No keys but its own move it: by their distance as far as an end, to the middle, or to what's found.
- If `f` finds nothing, the axis stays and she's told so. It finds nothing if half of the views or more are bad.
- Setting it changes no reading and no fault, and moves neither cursor.
- The slice is never left over from an earlier axis. That it's centered on the axis is only tested.
- The axis that's found doesn't depend on where it was, or on the readings of the listed suspects and bad views. That it's right, and when else it's refused, as for an uneven beam or a fault that isn't listed, is only tested.

**The report**
- The lists of suspects and bad views, which the jump keys go by, are in rising order and have no fault twice.
- Grouping a list for the report puts each fault in exactly one group, and adds none. The groups rise, and adjacent faults share one exactly when they're of the same kind.
- A group's radii are the least and the greatest of its detectors' distances from the axis.
- The program changes no file except by saving the whole report under the name that it's given, at most once for each `r`. She's told "Report written" exactly when that save succeeds.
- It saves only after the system has just said that the report's name leads neither to the file that's held open as the scan, nor to where the scan's name now leads.

The rest is only tested: that the file that's held open is the one that was read, that a copy of it is spared, that `r` does save when it can, that the report's text gives those groups and agrees with the screen, which kind each bad view is, and that a failing disk or a power cut leaves no part of a report.

**Cursors and the track**
- A jump goes to one of this scan's suspects or bad views if there's any, and passes over none.
- The cursor stays inside the part of the scan that's shown.
- In each view, the track is at the detector whose ray crosses the point under the slice's cursor, going by the axis that's set. It's missing only if that ray misses the row. Enter puts the cursor there. That holds to a hundred-thousandth of a detector, in rows of up to a billion, given the library's sine and cosine.
- Lighting the track lights exactly the pixels that cover its readings.

## What's only tested
The survey, the ray, the slice, the ring radius and the axis's number and mark on the screen, the made-up scan, the keys, the options and the rest of the drawing. The tests check that planted faults, singly, in blocks of random size and place, at both ends and recurring along the scan, are found and no others, that the slice has the object's densities, and that the drawn track follows the rays and lies in a pin's shadow. Single faults are also drawn on cylinders of random size near the axis, over half a turn and a full one, but not on their rims. Sound cylinders and tubes are drawn right on the axis too, in counts and in attenuations. Weak and strong views, and frozen blocks, are drawn on cylinders with a pin in both quantities, and so are blocks in attenuations whose gain went in before the logarithm or after it. Faint detectors are drawn at any place in the scan of one off-center cylinder, and so are runs of repeated views on others. That the list says "Too few good views" is tested for any number of lost views. The axis is searched for on drawn cylinders, tubes and pins anywhere in a row of 256, over both arcs and in both quantities, and on made-up scans. It has to be right or refused under drawn beams and with detectors that fail in some of the views, and right with a stray reading anywhere. A script checks that its keys take under half a second at 2,048 detectors and 1,800 views. The scan's file is renamed, moved and relinked at random before `r`. On drawn scans, the report is compared with one that's copied from the screen, by pressing the jump keys. No scan from a real scanner has been tried.
