# sinoview

sinoview helps you find out why rings have appeared in a CT scanner's pictures. It opens a raw scan of a test object in the terminal, picks out the faulty detectors and the bad views, and writes a report for whoever repairs the scanner.

The scan is shown as a sinogram, which has a row for each viewing angle and a column for each detector. Beside it is a small slice that's reconstructed from those readings. A cursor in the slice lights up that point's wavy track through the sinogram.

## A first run
You need a terminal of about 80 by 24, and a larger one shows more. You don't need a scan, since the program can make one up. This example also starts with the axis of rotation in the wrong place, so that you can find it.

    stet build
    tmp/main --seed 2 --axis 240 --report out.txt

1. Press `f` to find the axis. The top line changes from "axis 240.0" to "axis 255.5", and the slice becomes sharp.
2. Press `n` to go to the next suspect detector. The screen says "Suspect 3 of 4: disagrees in 717 of 720 views, ring radius 4.5".
3. Press `+` twice and then `c`, to zoom in on it and fit the contrast.
4. Press `v` to go to the next bad view. The screen says "Bad view 3 of 3: disagrees at 511 of 512 detectors".
5. Press `m` to mend the slice by leaving out the faults. The rings go, which shows that those detectors drew them.
6. Press `r` to write the report, and `q` to quit.

The file out.txt now holds this:

    Made-up scan, seed 2: 512 detectors, 720 views over 360°
    axis 255.5
    detector 105: ring radius 150.5
    detector 205: ring radius 50.5
    detector 260: ring radius 4.5
    detector 358: ring radius 102.5
    view 26: dropped
    view 313: dropped
    view 569: disagrees

A detector is suspected when it disagrees with its neighbors in more than half of the views, and bad views never count against it. Its ring radius is its distance from the axis, in detectors. A view is bad when it was dropped, when it repeats the one before it in a scan that has noise, or when it disagrees with its neighbors at more than a quarter of the detectors. Faults that lie side by side share a line, as in "detectors 200-215: ring radius 60.2 to 75.2".

Nothing is written until you press `r`. The report is UTF-8 text, and replaces what was in its file without asking, unless that file is the open scan.

## Opening your own scan
Give the file's name in place of `--seed 2`. It may be an 8-bit or 16-bit PGM, binary or plain. The program takes it to hold X-ray counts, in which air is bright, over a full turn. These options change that, and more:

| Option | What it does |
|-|-|
| `--raw 512` | Reads a file that has no header, and 512 little-endian 16-bit readings in each view |
| `--arc half` | Says that the views cover 180° |
| `--attenuation` | Says that the file holds attenuations, in which air is dark |
| `--axis 139.8` | Starts with the axis behind this place along the row |
| `--axis auto` | Finds the axis at the start, as `f` does |
| `--report NAME` | Names the file that `r` writes |

With no file, `--detectors` and `--views` set the size of the made-up scan, and the same `--seed` always gives the same one.

## Keys
| Keys | What they do |
|-|-|
| arrows, `h` `j` `k` `l` | Move the cursor in the sinogram. The letters move it by one reading |
| Shift-arrows, `H` `J` `K` `L` | Pan |
| `+` `-` `0` | Zoom in, zoom out, and show the whole scan again |
| `]` `[` `.` `,` `c` | Give the sinogram more contrast or less, make it brighter or darker, and fit it to what's shown |
| `w` `a` `s` `d` | Move the point in the slice. Capitals move it finely |
| Enter | Put the cursor on the point's track |
| `t` | Hide or show the orange track, and the blue ray of the reading under the cursor |
| `<` `>` `{` `}` | Move the axis, marked ▼, down or up the row by half a detector, or by five |
| `f` `F` | Find the axis from the readings, and put it back at the middle |
| `n` `N` | Go to the next or previous suspect detector, marked ▲ |
| `v` `V` | Go to the next or previous bad view, marked ◀ |
| `m` | Mend the slice by leaving out the faults |
| `r` | Write the report |
| `?` `q` | List the keys, and quit. Close the list before you press `r`, which does nothing while it's open |

## The axis
The axis is the place along the row that the object turns about. It starts at the middle, which is 127.5 of 256 detectors. If it's wrong, a pin looks like a ring, edges double, and the track runs beside the pin's shadow. The slice, the track, the ray and the ring radii follow it, but the faults don't depend on it.

`f` says "Can't find the axis" rather than guess. It does so if there are too few good views or sound detectors, if there's no shadow, or if the shadow runs off the row. It also does so if noise, an uneven beam, a fault that comes and goes, or what the suspects hide could have moved its answer.

You can then tune the axis with `{` `}` and `<` `>` until the slice is sharp. Go by the edges if a pin is hard to see, since the slice's contrast can't be changed. Next time, pass that number to `--axis`.

## What it may miss
A clean report only says that nothing was found. In a scan with 90 good views and noise of up to 1%, the program usually finds a single detector that's off by 3%. It usually finds a block of detectors, or a run of views, that's off by a tenth and takes up to an eighth of the scan. Fainter or wider faults may be missed.

Sound detectors may be listed near a rim that hardly moves, beside a fault on the rim, or in a simulated scan that has no noise. So **place the test object off center**. [LIMITS.md](LIMITS.md) gives all of the limits.

## What's proved and what's only tested
`stet prove` proves the rules below for every call that returns. It isn't proved that the program never panics.

- The status line gives the integer that's stored in the file at the cursor, whatever the zoom or the contrast. No key changes the scan.
- Detectors are suspected, and views are called bad, exactly by the rules above, and no detector is blamed for what a bad view holds. That starts from a survey of the scan, which is only tested. So it isn't proved that every real fault is found, or that nothing sound is listed.
- A jump goes to a listed fault if there's any, and passes over none.
- In each view, the track is at the detector whose ray crosses the slice's point, going by the axis that's set.
- The axis that's found doesn't depend on the readings of the listed faults. That it's right is only tested.
- Grouping the faults for the report leaves none out and adds none. The report's wording is only tested.
- The program changes no file except by saving the whole report. It saves only after the system has just said that the report's name doesn't lead to the file that's held open as the scan.

The slice, the ray, the made-up scan, the options, which key does what and the drawing of the screen are only tested, by `stet test --scripts`. The tests plant faults in simulated scans, and check what's listed. No scan from a real scanner has been tried. [PROOFS.md](PROOFS.md) has the fine print.
