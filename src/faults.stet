// Picks out a scan's suspect detectors and bad views.
import ./agreement { Layout, Verdict, consults, odd_count }
import ./blocks
import ./grid { Grid, lines_where }
import ./looks { Look }
import ./scan { Quantity, Scan }
import ./steps { Kind }

pub data Faults {
  suspects: List<Size>,
  bad_views: List<Size>,
  // One for each detector, and one for each view.
  detector_verdicts: List<Verdict>,
  view_verdicts: List<Verdict>,
}

pub fn find(scan: Scan) -> Faults {
  spec views = scan.readings
  spec detectors = scan.readings.transposed()

  claim result.detector_verdicts.size == views.width
    and result.view_verdicts.size == views.rows.size
  claim every detector in result.suspects { detector < views.width }
  claim every view in result.bad_views { view < views.rows.size }

  // A detector is suspected exactly when it's odd in more than half of the views.
  claim every detector, verdict in result.detector_verdicts {
    result.suspects.has(detector)
      == (2 * odd_count(detectors, detector, verdict.yardstick) > views.rows.size)
  }

  // A view is bad exactly when it's blank, or odd at more than a quarter of the detectors.
  claim every view, verdict in result.view_verdicts {
    result.bad_views.has(view)
      == (is_blank(views.rows[view]) or 4 * odd_count(views, view, verdict.yardstick) > views.width)
  }

  // Nobody replaces a detector on the evidence of one view, unless that's the whole scan.
  claim every detector in result.suspects {
    views.rows.size == 1
      or odd_count(detectors, detector, result.detector_verdicts[detector].yardstick) >= 2
  }

  // Nothing is held against a neighbor that's itself reported as faulty.
  claim every verdict in result.detector_verdicts {
    every suspect in result.suspects { not consults(verdict.yardstick, suspect) }
  }

  claim every verdict in result.view_verdicts {
    every view in result.bad_views { not consults(verdict.yardstick, view) }
  }

  transposed = scan.readings.transposed()
  floor = looks.noise_floor(transposed, scan.quantity)
  (bad_views, view_verdicts) = find_bad_views(scan.readings, transposed, floor)
  (suspects, detector_verdicts) = find_suspects(transposed, bad_views, scan.quantity, floor)
  Faults { suspects, bad_views, detector_verdicts, view_verdicts }
}

spec fn is_blank(view: [u16]) -> Bool {
  view.size >= 2 and every a in view {
    every b in view { a == b }
  }
}

// A dropped view has the same reading all the way across.
pub fn is_dropped(view: [u16]) -> Bool { view.size > 1 and view.all(reading => reading == view[0]) }

fn find_bad_views(views: Grid, detectors: Grid, floor: Int) -> (List<Size>, List<Verdict>) {
  seen = looks.of_views(views, detectors)
  is_doubtful =
    List.filled_by(views.height(), view => seen[view] == :stuck or is_dropped(views.rows[view]))

  quarter = Kind.views.allowed(views.width)
  verdicts = judge(views, survey(views, :views, seen, floor), is_doubtful, quarter)
  bad = lines_where(views.height(), view => {
    is_dropped(views.rows[view]) or verdicts[view].disagreements > quarter
  })

  (bad, verdicts)
}

fn find_suspects(
  detectors: Grid,
  bad_views: [Size],
  quantity: Quantity,
  floor: Int,
) -> (List<Size>, List<Verdict>) {
  seen = looks.of_detectors(detectors, bad_views, quantity)
  half = Kind.detectors.allowed(detectors.width)
  is_doubtful = seen.map(look => look == :stuck)
  verdicts = judge(detectors, survey(detectors, :detectors, seen, floor), is_doubtful, half)
  (lines_where(detectors.height(), detector => verdicts[detector].disagreements > half), verdicts)
}

fn survey(lines: Grid, kind: Kind, seen: [Look], floor: Int) -> Layout {
  measured = steps.measure(lines, kind, floor)
  Layout { blocks: blocks.find(lines, kind, measured, seen), is_seam: steps.find_seams(measured) }
}

// Faulty lines that are side by side can hide each other, and make a sound one look odd. So a line
// serves as a neighbor only for as long as it passes, and never if it's doubtful or in a block.
fn judge(lines: Grid, layout: Layout, is_doubtful: [Bool], allowed: Size) -> List<Verdict> {
  claim result.size == lines.rows.size
  claim every line, verdict in result {
    verdict.disagreements == odd_count(lines, line, verdict.yardstick)
  }

  claim every verdict in result {
    every other in 0..result.size {
      if consults(verdict.yardstick, other) {
        not is_doubtful[other] and result[other].disagreements <= allowed
      }
    }
  }

  var trusted =
    lines_where(lines.height(), line => not is_doubtful[line] and layout.block_with(line) is none)
  loop {
    invariant every line in trusted { not is_doubtful[line] }

    verdicts = agreement.judge(lines, trusted, layout)
    if trusted.all(line => verdicts[line].disagreements <= allowed) { return verdicts }
    trusted.retain(line => verdicts[line].disagreements <= allowed)
  }
}
