# sinoview

A terminal viewer for raw scans of test objects. It shows the sinogram, with a row for each view and a column for each detector, beside a small reconstructed slice. A cursor in the slice lights up that point's wavy track, and keys jump to the detectors that draw rings and to the views that were dropped.

Build it with `stet build`, and then:

    tmp/main                                  # makes up a scan that has faults
    tmp/main --seed 2 --detectors 1024        # the same seed gives the same scan
    tmp/main scan.pgm                         # opens an 8-bit or 16-bit PGM, binary or plain
    tmp/main scan.raw --raw 512               # 512 little-endian 16-bit readings in each view, no header
    tmp/main scan.pgm --arc half --attenuation

A file is taken to hold X-ray counts, in which air is bright, over a full turn. `--arc half` says that it covers 180°, and `--attenuation` that air is dark. It needs a terminal of about 80 by 24, and a larger one shows more.

| Keys | What they do |
|-|-|
| arrows, `h` `j` `k` `l` | Move the cursor in the sinogram. The letters move it by one reading |
| Shift-arrows, `H` `J` `K` `L` | Pan |
| `+` `-` `0` | Zoom in, zoom out, and show the whole scan again |
| `]` `[` `.` `,` `c` | More contrast, less, brighter, darker, and fit it to what's shown |
| `w` `a` `s` `d` | Move the point in the slice. Capitals move it finely |
| Enter | Put the cursor on the point's track |
| `t` | Hide or show the orange track, and the blue ray of the reading under the cursor |
| `n` `N` | Next and previous suspect detector, marked ▲ |
| `v` `V` | Next and previous bad view, marked ◀ |
| `m` | Mend the slice by omitting the faults. If the rings go, those detectors drew them |
| `?` `q` | List the keys, and quit |

To look closely at a fault, press `n`, then `+` a few times, then `c`. NOTES.md says how faults are judged.

## Faults that lie side by side
A block of detectors, or a run of views, is reported whole if it's too weak or too strong by a tenth, and takes up no more than an eighth of the row or of the scan. A dead, stuck or dark one can be any width. Each member is a fault like any other. A fault that's fainter than the noise, or than a steep slope that it lies on, may be missed, and so may members of a block whose gains differ.

Some scans can't settle the answer:
- **Place the test object off center.** Whatever makes a sharp step at the same detectors in most views is taken for a fault. So a rod, a wire or a tube that's centered on the axis may be suspected, and so may a dense one close to it, most of all in half a turn.
- **Saturated air is told from a stuck block by reaching both ends.** If both ends of the row give the scan's highest reading in half of the views or more, those detectors are taken for air, even if they're stuck or too strong. In a scan of attenuations, so are those that read 0 at either end, even if they're dead.
- **The greater part is taken to be sound.** If over half of the scan is weak, or over seven eighths is dark, the rest may be blamed in its place.
- **A block's ends have to show.** If one is lost in the object's steep edge, or against a dead block near an end of the scan, it's guessed, and sound neighbors may be listed.

## What's proved
- The status line gives the grid's own integer at the cursor's detector and view. No key changes the scan, and zoom and contrast don't move the cursor.
- The readings of a binary PGM or a raw file are unpacked as exactly the integers that are stored. Reading a PGM's header, which gives its shape and the size of a reading, is only tested, and so is reading a plain PGM.
- A detector is suspected exactly when it differs from its neighbors by more than its tolerance in more than half of the views. So one view is never enough, unless it's the whole scan.
- A view is bad exactly when it's blank, or differs from its neighbors by more than its tolerance at more than a quarter of the detectors.
- No suspect or bad view is ever one of the neighbors that another is held against.
- In those rules, a member of a block differs wherever an end of the block does. Finding the blocks, and choosing the tolerance and which working neighbors to use, is only tested.
- A jump goes to a suspect or a bad view if there's any, and passes over none.
- The cursor stays inside the part of the scan that's shown. Drawing it there is only tested.

## What's only tested
The track, the ray, the slice, the made-up scan, which key does what, how the options and the file reach the code above, and all of the drawing. The tests check that planted faults, singly and in blocks of random size and place, are found and no others, that the slice has the object's densities, and that the track lies in a pin's shadow. No scan from a real scanner has been tried.

At run time, the program is only allowed to read the file that it's given, and can't write any.
