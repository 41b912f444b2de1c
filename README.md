# sinoview

A terminal viewer for raw scans of test objects. It shows the sinogram, with a row for each view and a column for each detector, beside a small reconstructed slice. A cursor in the slice lights up that point's wavy track, and keys jump to the detectors that draw rings and to the views that were dropped or repeated.

Build it with `stet build`, and then:

    tmp/main                                  # makes up a scan that has faults
    tmp/main --seed 2 --detectors 1024        # the same seed gives the same scan
    tmp/main scan.pgm                         # opens an 8-bit or 16-bit PGM, binary or plain
    tmp/main scan.raw --raw 512               # 512 little-endian 16-bit readings in each view, no header
    tmp/main scan.pgm --arc half --attenuation
    tmp/main scan.pgm --axis 139.8            # the axis is behind this place along the row
    tmp/main scan.pgm --axis auto             # finds the axis, as the f key does
    tmp/main scan.pgm --report out.txt        # the r key writes the findings to out.txt

A file is taken to hold X-ray counts, in which air is bright, over a full turn. `--arc half` says that it covers 180°, and `--attenuation` that air is dark. It needs a terminal of about 80 by 24, and a larger one shows more.

| Keys | What they do |
|-|-|
| arrows, `h` `j` `k` `l` | Move the cursor in the sinogram. The letters move it by one reading |
| Shift-arrows, `H` `J` `K` `L` | Pan |
| `+` `-` `0` | Zoom in, zoom out, and show the whole scan again |
| `]` `[` `.` `,` `c` | More contrast, less, brighter, darker, and fit it to what's shown |
| `w` `a` `s` `d` | Move the point in the slice. Capitals move it finely |
| Enter | Put the cursor on the point's track |
| `t` | Hide or show the orange track, and the blue ray of the reading under the cursor |
| `<` `>` `{` `}` | Move the axis, marked ▼, down or up the row by half a detector, or by five |
| `f` `F` | Find the axis from the readings, and put it back at the middle |
| `n` `N` | Next and previous suspect detector, marked ▲ |
| `v` `V` | Next and previous bad view, marked ◀ |
| `m` | Mend the slice by omitting the faults. If the rings go, those detectors drew them |
| `r` | Write the findings to the file that `--report` names |
| `?` `q` | List the keys, and quit. Close the list before you press `r`, which does nothing while it's open |

To look closely at a fault, press `n`, then `+` a few times, then `c`. NOTES.md says how faults are judged.

## The report
Start with `--report NAME`, set the axis, and press `r`. That writes the findings to NAME as UTF-8 text, for whoever repairs the scanner, and replaces what was in it. Nothing is written until then.

    s.pgm: 256 detectors, 180 views over 360°
    axis 139.8
    detector 100: ring radius 39.8
    detectors 200-215: ring radius 60.2 to 75.2
    views 20-29: dropped
    view 120: disagrees

Adjacent suspects share a line, with the least and the greatest of their ring radii. A bad view is "dropped", "repeated" or "disagrees", and adjacent ones of the same kind share a line. Where there are none, it says "no suspect detectors" or "too few good views", and "no bad views". The radii go by the axis as it was at that `r`, so press it again if you move the axis. A stuck detector across dropped views gets them called "disagrees" and "repeated". A clean report only says that nothing was found within the limits below, which it doesn't give.

The top line then says "Report written", "Can't write the report" or "Start with --report NAME". It can't be written if its folder is missing or can't be written to, if the disk is full, or if NAME is the open scan, whatever that's called by then, or an exact copy of it. Any other file is replaced without asking, even another scan. The file then holds what it did before, or the whole new report if the disk failed at the very end, and never a part of one.

## The axis
The axis is the place along the row that the object turns about, and the top line shows it. It starts at the middle, which is 127.5 of 256 detectors. If it's wrong, a pin looks like a ring, edges double, and the track runs beside the pin's shadow. Press `f`, or tune it with `{` `}` and then `<` `>` until the slice is sharp. Go by the edges if a pin is hard to see, since the slice's contrast can't be changed. Next time, pass that number to `--axis`. The slice, the track, the ray and the ring radii follow it. The faults don't depend on it.

`f` follows the middle of the object's shadow, which swings about the axis. It leaves out the suspects and the bad views. In a sound scan with noise of up to 1%, what it gives is right to within half a detector, apart from the limits below.

**The rule is that it has to see the whole shadow clearly in more than half of the views, and see it run off the row in no two running.** Otherwise the axis stays where it was, and the screen says "Can't find the axis". The limits are these:
- **Views.** Only good ones count, and it takes 8 at least. One that a stray reading spoils is left out.
- **A shadow** is darker than the air by four times the noise, and by a fiftieth of its own depth, for 3 detectors or more. So faint faults that weren't reported can pass for an object in a scan of air.
- **Running off** is coming within a 64th of the row of either end, and 3 detectors at least, plus one. That's 5 of 256. Suspects at an end shorten the row. The two ends have to read alike, so air that's uneven by as much as a shadow is taken for one.
- **Clearly** means that nothing but the object moves the shadow's middle by much:
  - **Noise** leaves a standard error of 0.15 detectors at most. With 1% noise and 180 views, an object has to stop about a tenth of the X-rays. A wide one that's fainter may be refused even with a pin in it.
  - **An uneven beam** moves the axis by a quarter of a detector at most, going by a parabola through the air at the ends of the row. So a wide object that's off the middle may be refused if the beam is 2% dimmer at the ends, and a light one if it tilts by a third of a percent. What the air doesn't show can still give a wrong axis: a dip behind the object, or any unevenness if the air is all saturated or reads 0.
  - **A fault that comes and goes** takes the middle off its wave by 0.15 detectors at most, beyond what noise and fine detail do. With a very faint object or thin, dense pins, those can hide a fault that moves the axis by a detector or so.
  - **What suspects hide** could move it by no more than 2 on average. A block of over 16 on the shadow's slope may be too much.

It takes the readings as they're given. It may refuse, or be wrong, if you forget `--arc half` or if the air is far past saturation. In attenuations a dead block at an end passes for air, so one that cuts into the shadow can put it out by several detectors.

What suspects hide is filled in from their neighbors. So the answer can be out by two or three detectors if a block hides a rim, or a pin where it lingers, most of all in half a turn. The same goes for a tube that's centered on the axis, since its wall is suspected. **Place the test object off center** for this too.

## How faint a fault is found
A single detector is found if it's too weak or too strong by 3% or more, on the object's slope too. That takes 90 good views or more, noise of no more than 1% of its readings, and readings of about 100 or more, which an 8-bit scan may lack. Like any suspect, it has to disagree in more than half of all the views, so it may be missed if nearly half of them are bad. A fault of about 2% is often found too. Gains that are within half a percent of right make no suspects, in a scan with ordinary noise.

It may still be missed by a rim that hardly moves, or where the object curves about as sharply as the fault, as small rods do in a row of about 100 detectors or fewer. So it may at the very end of a row that the object fills, or against a block on a steep slope.

With fewer than 60 good views, or with a faint fault right next to it, a detector is found only if it stands clear of the noise and of the slope that it lies on in each view. The same goes for a view. The first or the last view may go unjudged if a run of bad ones starts within two views of it.

## Faults that lie side by side
Apart from the limits in this section, a block of detectors, or a run of views, is reported whole if it's too weak or too strong by a tenth, and takes up no more than an eighth of the row or of the scan. So is one that's garbled. A dead, stuck or dark one can be any width. A stuck one has to differ from its neighbors in most views like any other, so it may be missed, or listed in part, where the readings hardly change: in the air, or behind the middle of a round object. Each member is a fault like any other, and a fault may recur as often as every fourth detector or view.

A fainter block may be missed, and so may a weak or strong one that takes over a quarter of the row or of the scan. So may members of a block whose gains differ, of a noisy one on a slope, or of one near a dense object's rim in half a turn. A lone detector between a fainter fault and a block may be listed with that block, and on a steep slope, or without noise, so may several.

In attenuations a gain only shows in the shadow:
- **A weak or strong view needs a shadow that covers about a third of the row.** With a narrower or a very faint one it may be missed, and if it recurs, sound views may be listed in its place.
- **A block may be missed in the shadow of a tube,** even one that's off center, and so may one of two that touch.
- **A fault on the rim may get sound detectors listed,** from there to the next fault or to the air, even if the rim moves.

Some scans can't settle the answer:
- **Place the test object off center.** Whatever makes a sharp step at the same detectors in most views is taken for a fault. So a rod, a wire or a tube's wall that's centered on the axis may be suspected, and so may a dense one close to it, most of all in half a turn. The air beside a centered tube isn't, though it rarely may be if the tube is filled, a little off center or hardly shows above the noise, or a fault lies on or near its wall. Blocks at both ends of the row that mirror each other, and end near a rim that hardly moves, may be taken for a tube. A fault on or near a rim that hardly moves can be missed, or have sound neighbors listed with it or in its place, most of all in a scan of attenuations. What's said here of centered objects takes the scanner's axis to be at the middle of the row. If it isn't, their rims are suspected more often, wherever you set the axis.
- **Saturated air is told from a stuck block by reaching both ends.** If both ends of the row give the scan's highest reading in half of the views or more, and it isn't just one detector at each, those detectors are taken for air, even if they're stuck or too strong. In a scan of attenuations, so are those that read 0 at either end, even if they're dead.
- **The greater part is taken to be sound.** If over half of the scan is weak, or over seven eighths is dark, the rest may be blamed in its place. So may a lone sound detector that has faint faults on both sides of it, two or more deep.
- **A fault in every second or third detector or view is taken for noise,** unless they're dead or dropped. If it's only in part of the row, the sound ones between may be listed too.
- **The object has to change smoothly from view to view.** A grid of pins or holes may have the views in which they line up called bad. So may any object in a scan of under about 20 views.
- **A scan has to have some noise.** In a simulated one that has none, a view where the shadow turns back is now and then called bad, and a detector whose gain is within half a percent of right is now and then suspected.
- **Repeated views are only reported in a scan that has noise,** since without it sound views can be equal. A scan has noise if some detector turns from rising to falling, or back, in more than a quarter of the views. So repeats may be missed in a scan of just a few views, or if over half of the views are repeated or dropped. And a simulated scan's equal views may be called repeated if it has under a dozen views, or more than one in eight is faulty.
- **Most of the views have to be good.** Bad views never count against a detector, so none can be suspected if half of them or more are bad. The list of faults then says "Too few good views" in place of a count.
- **A mostly stuck row may hide a dropped view.** That takes about three quarters of the detectors.
- **A block's ends have to show.** If one is lost in the object's steep edge, or against a dead block or a long run of repeats near an end of the scan, it's guessed, and sound neighbors may be listed.

## What's proved
These cover the calls that return. It isn't proved that the program never panics. Which key does what, how the options reach the code, and what's drawn on the screen are only tested, except where a rule here says otherwise.

**Readings**
- The status line's text gives the stored integer at the cursor's detector and view. No key changes the scan, and zoom and contrast don't move the cursor.
- A PGM or a raw file gives exactly the integers that are stored in it. A PGM's shape, and the size of a binary reading, are those in its header.
- A raw file, or a binary PGM with a sound header, is accepted exactly when its size fits. That a sound plain PGM is accepted is only tested.

**Faults.** It's proved that the rules below are followed, and not that every real fault is found. They start from a survey, which is only tested. It says whether the scan has noise, which detectors and views look stuck, garbled or faint, and where there are blocks and shifts in level. A wrong survey can hide a fault or blame a sound detector, as the limits above say.
- A view is bad exactly when all of its readings are the same, it equals the one before it in a scan that has noise, or it disagrees with its neighbors at more than a quarter of the detectors.
- A detector is suspected exactly when the good views in which it disagrees with its neighbors are more than half of all the views. So one view is never enough, unless it's the whole scan.
- A bad view blames no detector. Two scans that have the same bad views, and differ only in those, have the same suspects.
- No suspect or bad view ever serves as a neighbor.

What it takes to disagree is proved too. A *line* here is a detector or a view. It's *trusted* until it's found faulty, unless it's a repeat or the survey doubts it or puts it in a block.
- A line's neighbors are the nearest trusted lines on each side. A reading disagrees if it's above both sides, or below both, by more than the tolerance. With neighbors on just one side, the slope there is allowed for.
- A member of a block may be judged by that block's ends instead, and never by another's. If a block has trusted lines within 8 of it, it uses only those.
- With neighbors on both sides, a reading never disagrees if it's within half the tolerance of the three on each side, even in a block.
- A detector that looks faint may instead be compared with the level that its two nearest trusted neighbors lead to. Those are one on each side, or two on one side if the other has none within 6. A reading then disagrees only if it's off by more than 1% and one count, in the direction of the fault.
- Otherwise the tolerance is one count more than 1.5 times the roughness, which is the median second difference of the trusted lines nearby. That's about three times the noise only if most of those lines are sound, which isn't proved. A detector that looks stuck darker than air, and is judged by its block's ends, gets half of its tolerance.
- For the object's curve, the tolerance may rise to three times the roughness, or ten times at an edge or beside an untrusted line. That stops at 0.5% of the line's mean, and two counts may be added.
- A trusted line is *cut off* from neighbors that lie beyond two or more untrusted lines, or beyond a lasting shift in level. Only then can its tolerance be wider still, up to three times the usual slope or a thirtieth of its mean.
- A line goes unjudged only if, on both sides, it's cut off or has no trusted line. So the first and the last are judged if the two next to them are trusted and the level doesn't shift there.

**The axis**
- It's always within the row. No keys but its own move it: by their distance as far as an end, to the middle, or to what's found.
- If `f` finds nothing, the axis stays and she's told so. It finds nothing if half of the views or more are bad.
- Setting it changes no reading and no fault, and moves neither cursor.
- The slice is never left over from an earlier axis. That it's centered on the axis is only tested.
- The axis that's found doesn't depend on where it was, or on the readings of the listed suspects and bad views. That it's right, and when else it's refused, as for an uneven beam or a fault that isn't listed, is only tested.

**The report**
- The lists of suspects and bad views, which the jump keys go by, are in rising order and have no fault twice.
- Grouping a list for the report puts each fault in exactly one group, and adds none. The groups rise, and adjacent faults share one exactly when they're of the same kind.
- A group's radii are the least and the greatest of its detectors' distances from the axis.
- The program changes no file except by saving the whole report under the name that it's given, at most once for each `r`. She's told "Report written" exactly when that save succeeds.
- It saves only after the system has just said that the report's name leads neither to the file that's held open as the scan, nor to where the scan's name now leads.

The rest is only tested: that the file that's held open is the one that was read, that a copy of it is spared, that `r` does save when it can, that the report's text gives those groups and agrees with the screen, which kind each bad view is, and that a failing disk or a power cut leaves no part of a report.

**Cursors and the track**
- A jump goes to one of this scan's suspects or bad views if there's any, and passes over none.
- The cursor stays inside the part of the scan that's shown.
- In each view, the track is at the detector whose ray crosses the point under the slice's cursor, going by the axis that's set. It's missing only if that ray misses the row. Enter puts the cursor there. That holds to a hundred-thousandth of a detector, in rows of up to a billion, given the library's sine and cosine.
- Lighting the track lights exactly the pixels that cover its readings.

## What's only tested
The survey, the ray, the slice, the ring radius and the axis's number and mark on the screen, the made-up scan, the keys, the options and the rest of the drawing. The tests check that planted faults, singly, in blocks of random size and place, at both ends and recurring along the scan, are found and no others, that the slice has the object's densities, and that the drawn track follows the rays and lies in a pin's shadow. Single faults are also drawn on cylinders of random size near the axis, over half a turn and a full one, but not on their rims. Sound cylinders and tubes are drawn right on the axis too, in counts and in attenuations. Weak and strong views, and frozen blocks, are drawn on cylinders with a pin in both quantities, and so are blocks in attenuations whose gain went in before the logarithm or after it. Faint detectors are drawn at any place in the scan of one off-center cylinder, and so are runs of repeated views on others. That the list says "Too few good views" is tested for any number of lost views. The axis is searched for on drawn cylinders, tubes and pins anywhere in a row of 256, over both arcs and in both quantities, and on made-up scans. It has to be right or refused under drawn beams and with detectors that fail in some of the views, and right with a stray reading anywhere. A script checks that its keys take under half a second at 2,048 detectors and 1,800 views. The scan's file is renamed, moved and relinked at random before `r`. On drawn scans, the report is compared with one that's copied from the screen, by pressing the jump keys. No scan from a real scanner has been tried.

## What it may read and write
At run time, the program is only allowed to read the scan that it's given, and to read and write what `--report` names. It saves a report by writing a hidden file beside that one and renaming it, so a crash may leave the hidden file there until the next `r`. A device is written directly, but the screen is drawn over a report on /dev/stdout, so name a file. Without `--report` it can't write any file.
