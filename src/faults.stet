// Picks out a scan's suspect detectors and bad views.
part bad_view_proof

import ./agreement { Verdict, consults, odd_count }
import ./fairness { Round, Trial }
import ./grid { Grid, is_rising, lines_where }
import ./lines { Kind }
import ./looks
import ./scan { Quantity, Scan }
import ./survey { Survey }

pub data Faults {
  suspects: List<Size>,
  bad_views: List<Size>,
  good_views: List<Size>,
  // The views that are bad for equaling the one before, whatever else is wrong with them.
  repeats: List<Size>,
  // One for each detector, unless no view is good, and one for each view.
  detector_verdicts: List<Verdict>,
  view_verdicts: List<Verdict>,
  detector_trial: ProofOnly<Trial>,
  view_trial: ProofOnly<Trial>,
}

pub fn find(scan: Scan) -> Faults {
  spec views = scan.readings

  claim result.view_verdicts.size == views.rows.size
  claim every detector in result.suspects { detector < views.width }
  claim every view in result.bad_views { view < views.rows.size }
  claim every view in result.good_views { view < views.rows.size }

  // No fault is listed twice.
  claim is_rising(result.suspects) and is_rising(result.bad_views)

  // In a scan that has noise, every view that equals the one before it is a repeat.
  claim every view: Size {
    result.repeats.has(view)
      == (0 < view < views.rows.size
        and views.rows[view] == views.rows[view - 1]
        and looks.has_noise(views.transposed()))
  }

  // A view is bad exactly when it's blank, a repeat, or odd at over a quarter of the detectors.
  claim every view, verdict in result.view_verdicts {
    result.bad_views.has(view)
      == (is_blank(views.rows[view])
        or result.repeats.has(view)
        or 4 * odd_count(views, view, verdict.yardstick) > views.width)
  }

  // The good views are all of the others, once each.
  claim is_rising(result.good_views) and every view: Size {
    result.good_views.has(view) == (view < views.rows.size and not result.bad_views.has(view))
  }

  // A detector is suspected exactly when the good views in which it's odd are more than half of all
  // the views.
  claim if result.good_views.is_empty() {
    result.suspects.is_empty()
  } else {
    result.detector_verdicts.size == views.width
      and every detector, verdict in result.detector_verdicts {
        result.suspects.has(detector)
          == (2 * odd_count(result.detector_trial.lines, detector, verdict.yardstick)
            > views.rows.size)
      }
  }

  // Nobody replaces a detector on the evidence of one view, unless that's the whole scan.
  claim every detector in result.suspects {
    views.rows.size == 1
      or odd_count(
        result.detector_trial.lines,
        detector,
        result.detector_verdicts[detector].yardstick,
      ) >= 2
  }

  // Nothing is held against a neighbor that's itself reported as faulty.
  claim every verdict in result.detector_verdicts {
    every suspect in result.suspects { not consults(verdict.yardstick, suspect) }
  }

  claim every verdict in result.view_verdicts {
    every view in result.bad_views { not consults(verdict.yardstick, view) }
  }

  // The yardsticks in those rules are fair ones.
  claim result.view_trial.reaches(result.view_verdicts)
    and identical(result.view_trial.lines, views)
    and result.view_trial.allowed == views.width / 4
  claim if not result.good_views.is_empty() {
    result.detector_trial.reaches(result.detector_verdicts)
      and result.detector_trial.allowed == views.rows.size / 2
  }

  // The suspects are worked out from the good views alone.
  claim if not result.good_views.is_empty() {
    is_taken_from(result.detector_trial.lines, views, result.good_views)
      and result.suspects
        == find_suspects(result.detector_trial.lines, views.height(), scan.quantity).suspects
  }

  transposed = scan.readings.transposed()
  repeats = find_repeats(scan.readings, transposed)
  ViewFindings { is_bad, judgment: of_views } =
    find_bad_views(scan.readings, transposed, repeats, scan.quantity)
  bad_views = lines_where(is_bad.size, view => is_bad[view])
  good_views = lines_where(is_bad.size, view => not is_bad[view])
  DetectorFindings { suspects, judgment: of_detectors } = if good_views.is_empty() {
    spec no_trial = Trial { ..of_views.trial, rounds: [] }
    DetectorFindings {
      suspects: [],
      judgment: Judgment { verdicts: [], trial: proof_only(no_trial) },
    }
  } else {
    find_suspects(transposed.with_columns(good_views), scan.readings.height(), scan.quantity)
  }

  Faults {
    suspects,
    bad_views,
    good_views,
    repeats,
    detector_verdicts: of_detectors.verdicts,
    view_verdicts: of_views.verdicts,
    detector_trial: of_detectors.trial,
    view_trial: of_views.trial,
  }
}

// Whether the first grid has a row for each of the scan's detectors, of its readings in these
// views.
spec fn is_taken_from(detectors: Grid, scan: Grid, views: [Size]) -> Bool {
  detectors.rows.size == scan.width and detectors.width == views.size and every at, view in views {
    view < scan.rows.size and every detector in 0..scan.width {
      detectors.rows[detector][at] == scan.rows[view][detector]
    }
  }
}

spec fn is_blank(view: [u16]) -> Bool {
  view.size >= 2 and every a in view {
    every b in view { a == b }
  }
}

// A dropped view has the same reading all the way across.
pub fn is_dropped(view: [u16]) -> Bool { view.size > 1 and view.all(reading => reading == view[0]) }

// Noise never gives the same view twice, but a simulated scan that has none may.
fn find_repeats(views: Grid, detectors: Grid) -> List<Size> {
  equal = lines_where(views.height(), view => view > 0 and views.rows[view] == views.rows[view - 1])
  if equal.is_empty() or looks.has_noise(detectors) { equal } else { [] }
}

// A verdict for each line, and for claims, how those came about.
data Judgment { verdicts: List<Verdict>, trial: ProofOnly<Trial> }

data ViewFindings { is_bad: List<Bool>, judgment: Judgment }
data DetectorFindings { suspects: List<Size>, judgment: Judgment }

fn find_bad_views(
  views: Grid,
  detectors: Grid,
  repeats: [Size],
  quantity: Quantity,
) -> ViewFindings {
  claim result.judgment.trial.reaches(result.judgment.verdicts)
    and identical(result.judgment.trial.lines, views)
    and result.judgment.trial.allowed == views.width / 4
  claim result.is_bad.size == views.rows.size and result.judgment.verdicts.size == views.rows.size
  claim every view, verdict in result.judgment.verdicts {
    result.is_bad[view]
      == (is_blank(views.rows[view])
        or repeats.has(view)
        or 4 * odd_count(views, view, verdict.yardstick) > views.width)
  }

  claim every verdict in result.judgment.verdicts {
    every view, is_bad in result.is_bad { not (is_bad and consults(verdict.yardstick, view)) }
  }

  // A lost view is bad however it's judged, so it mustn't serve as a neighbor.
  is_lost =
    List.filled_by(views.height(), view => is_dropped(views.rows[view]) or repeats.has(view))
  var surveyed = survey.of_views(views, detectors, quantity, repeats)
  surveyed.is_doubtful =
    List.filled_by(views.height(), view => surveyed.is_doubtful[view] or is_lost[view])

  quarter = Kind.views.allowed(views.width)
  judgment = judge(surveyed, quarter)
  is_bad = List.filled_by(views.height(), view => {
    is_lost[view] or judgment.verdicts[view].disagreements > quarter
  })

  ViewFindings { is_bad, judgment }
}

// The grid has only the good views, but `views` counts them all.
fn find_suspects(detectors: Grid, views: Size, quantity: Quantity) -> DetectorFindings {
  half = Kind.detectors.allowed(views)
  var surveyed = survey.of_detectors(detectors, quantity)
  var judgment = judge(surveyed, half)
  working = lines_where(detectors.height(), line => judgment.verdicts[line].disagreements <= half)
  surveyed.add_faint(working)
  if not surveyed.layout.faint.is_empty() { judgment = judge(surveyed, half) }

  suspects = lines_where(detectors.height(), line => judgment.verdicts[line].disagreements > half)
  DetectorFindings { suspects, judgment }
}

// Faulty lines that are side by side can hide each other, and make a sound one look odd. So a line
// serves as a neighbor only for as long as it passes, and never if it's doubtful or in a block.
fn judge(surveyed: Survey, allowed: Size) -> Judgment {
  spec lines = surveyed.lines.grid
  spec layout = surveyed.layout
  spec is_doubtful = surveyed.is_doubtful

  claim result.trial.reaches(result.verdicts) and identical(result.trial, Trial {
    lines,
    layout,
    is_doubtful,
    allowed,
    rounds: result.trial.rounds,
  })

  claim result.verdicts.size == lines.rows.size
  claim every line, verdict in result.verdicts {
    verdict.disagreements == odd_count(lines, line, verdict.yardstick)
  }

  claim every verdict in result.verdicts {
    every other in 0..result.verdicts.size {
      if consults(verdict.yardstick, other) {
        not is_doubtful[other] and result.verdicts[other].disagreements <= allowed
      }
    }
  }

  var trusted = lines_where(
    surveyed.lines.count(),
    line => not surveyed.is_doubtful[line] and surveyed.layout.block_with(line) is none,
  )
  spec var rounds: List<Round> = []
  loop {
    invariant every line in trusted { line < lines.rows.size and not is_doubtful[line] }
    invariant if rounds.is_empty() {
      fairness.are_candidates(trusted, lines, layout, is_doubtful)
    } else {
      trusted == rounds[rounds.size - 1].survivors(allowed)
    }

    verdicts = agreement.judge(surveyed.lines.grid, trusted, surveyed.layout)
    spec rounds += [Round { trusted, verdicts }]
    if trusted.all(line => verdicts[line].disagreements <= allowed) {
      spec trial = Trial { lines, layout, is_doubtful, allowed, rounds }
      return Judgment { verdicts, trial: proof_only(trial) }
    }

    trusted.retain(line => verdicts[line].disagreements <= allowed)
  }
}
