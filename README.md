# sinoview

A terminal viewer for raw scans of test objects. It shows the sinogram, with a row for each view and a column for each detector, beside a small reconstructed slice. A cursor in the slice lights up that point's wavy track, and keys jump to the detectors that draw rings and to the views that were dropped or repeated.

Build it with `stet build`, and then:

    tmp/main                                  # makes up a scan that has faults
    tmp/main --seed 2 --detectors 1024        # the same seed gives the same scan
    tmp/main scan.pgm                         # opens an 8-bit or 16-bit PGM, binary or plain
    tmp/main scan.raw --raw 512               # 512 little-endian 16-bit readings in each view, no header
    tmp/main scan.pgm --arc half --attenuation
    tmp/main scan.pgm --axis 139.8            # the axis is behind this place along the row
    tmp/main scan.pgm --axis auto             # finds the axis, as the f key does
    tmp/main scan.pgm --report out.txt        # the r key writes the findings to out.txt

A file is taken to hold X-ray counts, in which air is bright, over a full turn. `--arc half` says that it covers 180°, and `--attenuation` that air is dark. It needs a terminal of about 80 by 24, and a larger one shows more.

| Keys | What they do |
|-|-|
| arrows, `h` `j` `k` `l` | Move the cursor in the sinogram. The letters move it by one reading |
| Shift-arrows, `H` `J` `K` `L` | Pan |
| `+` `-` `0` | Zoom in, zoom out, and show the whole scan again |
| `]` `[` `.` `,` `c` | More contrast, less, brighter, darker, and fit it to what's shown |
| `w` `a` `s` `d` | Move the point in the slice. Capitals move it finely |
| Enter | Put the cursor on the point's track |
| `t` | Hide or show the orange track, and the blue ray of the reading under the cursor |
| `<` `>` `{` `}` | Move the axis, marked ▼, down or up the row by half a detector, or by five |
| `f` `F` | Find the axis from the readings, and put it back at the middle |
| `n` `N` | Next and previous suspect detector, marked ▲ |
| `v` `V` | Next and previous bad view, marked ◀ |
| `m` | Mend the slice by omitting the faults. If the rings go, those detectors drew them |
| `r` | Write the findings to the file that `--report` names |
| `?` `q` | List the keys, and quit. Close the list before you press `r`, which does nothing while it's open |

To look closely at a fault, press `n`, then `+` a few times, then `c`. NOTES.md says how faults are judged.

## The report
Start with `--report NAME`, set the axis, and press `r`. That writes the findings to NAME as UTF-8 text, for whoever repairs the scanner, and replaces what was in it. Nothing is written until then.

    s.pgm: 256 detectors, 180 views over 360°
    axis 139.8
    detector 100: ring radius 39.8
    detectors 200-215: ring radius 60.2 to 75.2
    views 20-29: dropped
    view 120: disagrees

## The axis
The axis is the place along the row that the object turns about, and the top line shows it. It starts at the middle, which is 127.5 of 256 detectors. If it's wrong, a pin looks like a ring, edges double, and the track runs beside the pin's shadow. Press `f`, or tune it with `{` `}` and then `<` `>` until the slice is sharp. Go by the edges if a pin is hard to see, since the slice's contrast can't be changed. Next time, pass that number to `--axis`. The slice, the track, the ray and the ring radii follow it. The faults don't depend on it.

[LIMITS.md](LIMITS.md) says what may be missed or wrong, and [PROOFS.md](PROOFS.md) what's proved and what's only tested.
