# Reviews

Since these were written, bugs 1, 2 and 4 of the first review and 1 to 3 of the second have been fixed, and `f` now refuses when a detector that fails in some of the views would pull the axis. README.md gives the rest as limits.

## 2027-01-07, at 13b9de1
I ran the built program on a terminal. It got 1,200 drawn scans with planted faults, 700 faults swept along one scan, and 700 tiny or senseless scans with random keys and screen sizes. I also tried uneven and saturated air, broken PGMs, odd values of `--axis`, 4,096 square of noise, and keys typed in a burst. Reports went to links, folders, a pipe, devices and the scan itself. Nothing panicked, and the reports that I compared with the screen agreed with it.

### The scans below
Each has 256 detectors and 180 views, with view v at θ = 2v°, and is a 16-bit PGM unless it says otherwise. A disk (R, x, y, μ) adds μ × √max(0, R² − (d − A − x cos θ − y sin θ)²) to the depth at detector d. A count is n = 40000 × exp(−depth), and strays by √n. An attenuation is max(0, −10000 ln(n / 40000)), and is opened with `--attenuation`. Faults are put in last, before rounding.

"The ticket's scan" has A = 139.8 and the disks (90, 8, 0, 0.01) and (4, −67, −19, 0.1). Bugs 2 to 6 showed with each of three seeds for the noise.

### Bugs
1. **`r` can destroy the scan that's open.** It takes a `--report` that names the scan, and a change of names while the screen is open.
   - Input: `latest` is a link to m.pgm. Start with `latest --report m.pgm`, point `latest` at another scan, and press `r`. Or start with `m.pgm --report m2.pgm`, rename m.pgm to m2.pgm, and press `r`.
   - Right: "Can't write the report", and the scan is kept. NOTES.md says so in rule 7, and for "the scan's own file, by any path or link".
   - Seen: "Report written". The scan's 92,177 bytes are replaced by the report.
2. **`f` gives a wrong axis, with no warning, if the beam isn't flat.**
   - Input: the ticket's scan, with no faults, and each count times 1 − k × ((d − 127.5) / 128)², so that the beam is dimmer toward both ends alike. Use `--axis auto`.
   - Right: 139.8 to within half a detector, or "Can't find the axis". README.md promises that for a sound scan, and says that uneven air is taken for a shadow that runs off, which is refused.
   - Seen: 140.4 for k = 0.05, 141.1 for 0.1 and 143.0 for 0.2. The report's ring radii are out by as much.
   - A lighter object is worse. With the cylinder's μ at 0.003, counts times 1 + 0.01 × d / 255 give 138.8, where a flat beam gives 139.8. With k = 0.1 it gave 145.4, on the one seed that I tried.
3. **In attenuations, a weak or strong block in the shadow of an off-center tube is missed.**
   - Input: A = 107.5, with the disks (43, 0, 17, 0.013), (34, 0, 17, −0.013), (4, 20, 21, 0.1) and (4, 24, −2, 0.1). Detectors 93 to 104 are times 0.8. The means of detectors 92, 93, 104 and 105 are then about 2250, 1740, 1485 and 1860.
   - Or: A = 127.5, with (51, 2, −16, 0.011), (41, 2, −16, −0.011) and (4, 32, −19, 0.1). Detectors 133 to 136 are times 1.12, and no rim comes within 15 detectors of them.
   - Right: those detectors, since README.md says that a block that's off by a tenth is reported whole. Both are found in counts.
   - Seen: "no suspect detectors".
4. **In attenuations, a run of views at the start of the scan that's off by a tenth is missed.**
   - Input: the ticket's scan in attenuations, with views 0 to 7 times 1.1, or views 0 to 19 times 0.9.
   - Right: those views, by the same sentence of README.md. Views 1 to 8 times 1.1 are found.
   - Seen: "no bad views". Views 172 to 179 times 0.9 were missed too, with two of the three seeds.
5. **In attenuations, views at half strength are missed if the object is narrow.**
   - Input: A = 139.8 and the one disk (30, 20, 0, 0.02), in attenuations, with views 60 to 67 times 0.5. Or a radius of 35, which covers over a quarter of the row, with view 60 times 0.8.
   - Right: those views. SPEC.md says that a fault across a row is a bad view, and README.md promises runs that are off by a tenth, with no least width for the object. The first is found in counts.
   - Seen: "no bad views". The first case does follow the proved rule of a quarter of the detectors, so the owner may prefer to give it as a limit.
6. **In an 8-bit scan, a detector that's 4% weak is missed.**
   - Input: the ticket's scan with the cylinder's μ at 0.02, and noise of 0.3% in place of √n. Detector 110, 120 or 160 is times 0.96. Divide by 160 and save with a maximum of 255, so that air reads 250 and that detector 40 or more.
   - Right: that detector. README.md promises 3% with noise of up to 1%, and here it's about 0.8% with the rounding. Detector 160 is found at 16 bits.
   - Seen: "no suspect detectors".

### For the owner to decide
These follow README.md or NOTES.md, or neither rules them out, but they could hurt a user. They use the ticket's scan, unless they give another.
- **A detector that fails in half of the views or fewer pulls the axis.** With detector 20 at 0 in views 0 to 89, no fault is listed and `f` gives 135.3. Should `f` refuse?
- **A wide fault gets a clean report.** Detectors 90 to 169 times 0.7, views 60 to 119 times 0.6, every second detector times 0.8, and eight detectors at each end stuck at 65535 each give "no suspect detectors" and "no bad views". The repairer who reads that hasn't seen README.md's limits.
- **A centered tube puts sound detectors in the report.** The disks (60, 0, 0, 0.03) and (50, 0, 0, −0.03), with A = 139.8, list detectors 80-91 and 189-199.
- **A block near a dense object's rim is missed in half a turn.** With θ = v°, A = 142.2 and the disks (58, 14, −9, 0.0332) and (4, −9, 19, 0.1), detectors 175 to 182 times 0.88 aren't listed.
- **One stuck detector renames dropped views.** With views 20 to 24 at 0 and detector 50 stuck at 65535, the report says "view 20: disagrees" and "views 21-24: repeated". That points the repairer at the wrong fault.
- **`--report /dev/stdout` says "Report written", but she never sees it.** The screen is drawn over it at once, and with the output sent to a file the program won't start. README.md gives it as an example. `/dev/stderr`, sent to a file, works.
- **`--report` replaces any other scan without asking,** as in `a.pgm --report b.pgm`.

## 2027-01-07, at fa9e71a
This looks where the review above didn't. The code hasn't changed since, so its bugs are still open. I ran the built program on a terminal, and tried:
- 550 made-up scans of 11 shapes, and 300 drawn sound ones with low counts or a tube that flickers. Sound blocks, plates, bars and grids of holes or pins too.
- Frozen, dark, garbled and recurring faults, torn views and a scan that stops early, at up to 4,096 detectors or 2,008 views. Also faults that were in the counts before those became attenuations.
- The slice as a picture, and 1,200 random keys, after each of which the reading and the track were checked against the file and the geometry.
- Keys while the help is open, pasting, resizing, signals, a hang-up, a scan from a pipe, a deleted scan, a hard link and a name that isn't UTF-8.

Nothing panicked or lost data. Every made-up scan gave four suspects, three bad views and the right axis. The largest opens in 4 s, and then takes 0.2 s for a key.

The scans below are built as above, and are the ticket's scan unless they give another. Each bug was tried with three seeds for the noise, and showed with all of them unless it says otherwise.

### Bugs
1. **In attenuations, a fault that recurs along the scan gets the sound views blamed.**
   - Input: attenuations, with every tenth view (0, 10, … 170) times 1.1.
   - Right: those 18 views and no others, as in counts. README.md says that a fault may recur as often as every fourth view, and rule 8 of NOTES.md that a sound view isn't blamed for lying next to a faulty one.
   - Seen: from 72 to 126 sound views are called bad, and from 2 to 12 of the faulty ones aren't. One report has "views 1-9", "views 71-79" and "views 81-89", but not view 0, 10, 70, 80 or 90. It also says "too few good views", and `f` finds no axis.
   - With 0.9 in place of 1.1, about 30 sound views are listed, as in "views 73-105". Every fourth, fifth or eighth view goes wrong too.
2. **A stuck block is missed, or listed only in part, if it's stuck near the level of the shadow.**
   - Input: detectors 160 to 191 freeze, and give their reading from view 0 in every view. Or detectors 128 to 159 read 17000 in every view, where sound ones read about 16300.
   - Right: the whole block. README.md says that a stuck one of any width is reported whole. Neither has an end in a steep edge. Detector 191 in the first, and 128 in the second, is over 3% off its sound neighbor in more than 110 of the 180 views.
   - Seen: "no suspect detectors". So it was at 17200 with two of the seeds, where detector 128 is that far off in 163 views.
   - With detectors 96 to 127 frozen, one seed lists 96-107, one lists 96, 97 and 99, and one lists them all.
3. **In attenuations, sound detectors beside a weak block are listed with it.**
   - Input: detectors 72 to 103 have their counts times 0.5, before the counts are turned into attenuations. Or detectors 80 to 111 times 0.3, in the same way.
   - Right: those 32 detectors, as in counts, by rule 8 of NOTES.md. The block's ends are plain to see: each is a step of about 6,900 or 12,000, and the rim never comes within 14 detectors of them.
   - Seen: "detectors 62-103" and "detectors 62-111", or from 61. So up to 19 sound detectors go to the repairer, and the ring radii are out by as much.
4. **A sound scan of an object with a grid of pins or holes has bad views.**
   - Input: no faults, A = 139.8, the cylinder (95, 8, 0, 0.01), and 49 pins (2, 8 + 16i, 16j, 0.1) for i and j from −3 to 3. Or holes (4, 8 + 16i, 16j, −0.01) in their place.
   - Right: "no bad views". Nothing is wrong with the scanner, such a grid is an ordinary test object, and none of README.md's limits covers it.
   - Seen: views 13, 32, 58, 77, 103, 122, 148 and 167 "disagree" with the pins, and view 90 with the holes. With A = 127.5, a scan of 90 views had 9 such views with the holes, and one of 360 had none with either (one seed).
   - This follows the proved rule of a quarter of the detectors, so the owner may prefer to give it as a limit.

### For the owner to decide
- **In attenuations, a dead block at an end of the row gives a clean report and a wrong axis.** With detectors 0 to 63 at 0, `f` gives 142.9, and with 0 to 95 it gives 155.8. README.md says that they're taken for air, but these cut into the shadow. In counts they're listed and `f` refuses.
- **The pin can hardly be seen in the slice.** In the ticket's scan it's 11 times as dense as the plastic. At 80 by 24 it's one pixel of gray 250, in plastic of about 238, and no key changes the slice's contrast. README.md has her judge the axis by how a pin looks.
- **Forgetting `--arc half` can give a wrong axis with no warning.** With θ = v° and the one disk (60, 0, 20, 0.01), opened as a full turn, `f` gives 152.5 for 139.8. Five of the seven objects that I tried were refused.
- **So can air that's far past saturation, in half a turn.** With θ = v°, `--arc half` and counts cut off at 22000, `f` gives 140.9. It's right with a cut at 30000, or in a full turn.
- **`r` does nothing while the list of keys is open,** and says nothing. If she presses it on reading it there, and then `q`, which does work, she leaves with no report or with an old one.
