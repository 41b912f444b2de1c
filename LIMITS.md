# Limits
This page gives in full what sinoview may miss or get wrong. [README.md](README.md) says how to use it, and [PROOFS.md](PROOFS.md) gives the rules by which faults are judged.

## Finding the axis
`f` follows the middle of the object's shadow, which swings about the axis. It leaves out the suspects and the bad views. In a sound scan with noise of up to 1%, what it gives is right to within half a detector, apart from the limits below.

**The rule is that it has to see the whole shadow clearly in more than half of the views, and see it run off the row in no two running.** Otherwise the axis stays where it was, and the screen says "Can't find the axis". The reasons are below, each with its name in src/axis_finder.stet:
- **Views** (`too_few_views`). Only good ones count, and it takes 8 at least. One that a stray reading spoils is left out.
- **Detectors** (`too_few_detectors`). It takes 9 that aren't suspects.
- **A shadow** (`no_shadow`) is darker than the air by four times the noise, and by a fiftieth of its own depth, for 3 detectors or more. So faint faults that weren't reported can pass for an object in a scan of air.
- **Running off** (`runs_off`) is coming within a 64th of the row of either end, and 3 detectors at least, plus one. That's 5 of 256. Suspects at an end shorten the row. The two ends have to read alike, so air that's uneven by as much as a shadow is taken for one.
- **Clearly** means that nothing but the object moves the shadow's middle by much:
  - **Noise** (`noise`) leaves a standard error of 0.15 detectors at most. With 1% noise and 180 views, an object has to stop about a tenth of the X-rays. A wide one that's fainter may be refused even with a pin in it.
  - **An uneven beam** (`uneven_beam`) moves the axis by a quarter of a detector at most, going by a parabola through the air at the ends of the row. So a wide object that's off the middle may be refused if the beam is 2% dimmer at the ends, and a light one if it tilts by a third of a percent. What the air doesn't show can still give a wrong axis: a dip behind the object, or any unevenness if the air is all saturated or reads 0.
  - **A fault that comes and goes** (`passing_fault`) takes the middle off its wave by 0.15 detectors at most, beyond what noise and fine detail do. With a very faint object or thin, dense pins, those can hide a fault that moves the axis by a detector or so.
  - **What suspects hide** (`hidden_by_suspects`) could move it by no more than 2 on average. A block of over 16 on the shadow's slope may be too much.
- **A place outside the row** (`outside_the_row`) is no axis.

It takes the readings as they're given. It may refuse, or be wrong, if you forget `--arc half` or if the air is far past saturation. In attenuations a dead block at an end passes for air, so one that cuts into the shadow can put it out by several detectors.

What suspects hide is filled in from their neighbors. So the answer can be out by two or three detectors if a block hides a rim, or a pin where it lingers, most of all in half a turn. The same goes for a tube that's centered on the axis, since its wall is suspected. **Place the test object off center** for this too.

## How faint a fault is found
A single detector is found if it's too weak or too strong by 3% or more, on the object's slope too. That takes 90 good views or more, noise of no more than 1% of its readings, and readings of about 100 or more, which an 8-bit scan may lack. Like any suspect, it has to disagree in more than half of all the views, so it may be missed if nearly half of them are bad. A fault of about 2% is often found too. Gains that are within half a percent of right make no suspects, in a scan with ordinary noise.

It may still be missed by a rim that hardly moves, or where the object curves about as sharply as the fault, as small rods do in a row of about 100 detectors or fewer. So it may at the very end of a row that the object fills, or against a block on a steep slope.

With fewer than 60 good views, or with a faint fault right next to it, a detector is found only if it stands clear of the noise and of the slope that it lies on in each view. The same goes for a view. The first or the last view may go unjudged if a run of bad ones starts within two views of it.

## Faults that lie side by side
Apart from the limits in this section, a block of detectors, or a run of views, is reported whole if it's too weak or too strong by a tenth, and takes up no more than an eighth of the row or of the scan. So is one that's garbled. A dead, stuck or dark one can be any width. A stuck one has to differ from its neighbors in most views like any other, so it may be missed, or listed in part, where the readings hardly change: in the air, or behind the middle of a round object. Each member is a fault like any other, and a fault may recur as often as every fourth detector or view.

A fainter block may be missed, and so may a weak or strong one that takes over a quarter of the row or of the scan. So may members of a block whose gains differ, of a noisy one on a slope, or of one near a dense object's rim in half a turn. A lone detector between a fainter fault and a block may be listed with that block, and on a steep slope, or without noise, so may several.

In attenuations a gain only shows in the shadow:
- **A weak or strong view needs a shadow that covers about a third of the row.** With a narrower or a very faint one it may be missed, and if it recurs, sound views may be listed in its place.
- **A block may be missed in the shadow of a tube,** even one that's off center, and so may one of two that touch.
- **A fault on the rim may get sound detectors listed,** from there to the next fault or to the air, even if the rim moves.

Some scans can't settle the answer:
- **Place the test object off center.** Whatever makes a sharp step at the same detectors in most views is taken for a fault. So a rod, a wire or a tube's wall that's centered on the axis may be suspected, and so may a dense one close to it, most of all in half a turn. The air beside a centered tube isn't, though it rarely may be if the tube is filled, a little off center or hardly shows above the noise, or a fault lies on or near its wall. Blocks at both ends of the row that mirror each other, and end near a rim that hardly moves, may be taken for a tube. A fault on or near a rim that hardly moves can be missed, or have sound neighbors listed with it or in its place, most of all in a scan of attenuations. What's said here of centered objects takes the scanner's axis to be at the middle of the row. If it isn't, their rims are suspected more often, wherever you set the axis.
- **Saturated air is told from a stuck block by reaching both ends.** If both ends of the row give the scan's highest reading in half of the views or more, and it isn't just one detector at each, those detectors are taken for air, even if they're stuck or too strong. In a scan of attenuations, so are those that read 0 at either end, even if they're dead.
- **The greater part is taken to be sound.** If over half of the scan is weak, or over seven eighths is dark, the rest may be blamed in its place. So may a lone sound detector that has faint faults on both sides of it, two or more deep.
- **A fault in every second or third detector or view is taken for noise,** unless they're dead or dropped. If it's only in part of the row, the sound ones between may be listed too.
- **The object has to change smoothly from view to view.** A grid of pins or holes may have the views in which they line up called bad. So may any object in a scan of under about 20 views.
- **A scan has to have some noise.** In a simulated one that has none, a view where the shadow turns back is now and then called bad, and a detector whose gain is within half a percent of right is now and then suspected. Without noise, a cylinder that's a fiftieth of a detector off the axis and holds a pin may get sound detectors listed in bands. One such scan had 32.
- **Repeated views are only reported in a scan that has noise,** since without it sound views can be equal. A scan has noise if some detector turns from rising to falling, or back, in more than a quarter of the views. So repeats may be missed in a scan of just a few views, or if over half of the views are repeated or dropped. And a simulated scan's equal views may be called repeated if it has under a dozen views, or more than one in eight is faulty.
- **Most of the views have to be good.** Bad views never count against a detector, so none can be suspected if half of them or more are bad. The list of faults then says "Too few good views" in place of a count.
- **A mostly stuck row may hide a dropped view.** That takes about three quarters of the detectors.
- **A block's ends have to show.** If one is lost in the object's steep edge, or against a dead block or a long run of repeats near an end of the scan, it's guessed, and sound neighbors may be listed.

## The report
Adjacent suspects share a line, with the least and the greatest of their ring radii. A bad view is "dropped", "repeated" or "disagrees", and adjacent ones of the same kind share a line. Where there are none, it says "no suspect detectors" or "too few good views", and "no bad views". The radii go by the axis as it was at that `r`, so press it again if you move the axis. A stuck detector across dropped views gets them called "disagrees" and "repeated". A clean report only says that nothing was found within the limits on this page, which it doesn't give.

After `r`, the top line says "Report written", "Can't write the report" or "Start with --report NAME". It can't be written if its folder is missing or can't be written to, if the disk is full, or if NAME is the open scan, whatever that's called by then, or an exact copy of it. Any other file is replaced without asking, even another scan. The file then holds what it did before, or the whole new report if the disk failed at the very end, and never a part of one.

## What it may read and write
At run time, the program is only allowed to read the scan that it's given, and to read and write what `--report` names. It saves a report by writing a hidden file beside that one and renaming it, so a crash may leave the hidden file there until the next `r`. A device is written directly, but the screen is drawn over a report on /dev/stdout, so name a file. Without `--report` it can't write any file.
