// Picks out a scan's suspect detectors and bad views.
import parallel
import ./agreement { Verdict, consults, odd_count }
import ./grid { Grid }
import ./scan { Quantity, Scan }

pub data Faults {
  suspects: List<Size>,
  bad_views: List<Size>,
  // One for each detector, and one for each view.
  detector_verdicts: List<Verdict>,
  view_verdicts: List<Verdict>,
}

pub fn find(scan: Scan) -> Faults {
  spec views = scan.readings
  spec detectors = scan.readings.transposed()

  claim result.detector_verdicts.size == views.width
    and result.view_verdicts.size == views.rows.size
  claim every detector in result.suspects { detector < views.width }
  claim every view in result.bad_views { view < views.rows.size }

  // A detector is suspected exactly when it's odd in more than half of the views.
  claim every detector, verdict in result.detector_verdicts {
    result.suspects.has(detector)
      == (2 * odd_count(detectors, detector, verdict.yardstick) > views.rows.size)
  }

  // A view is bad exactly when it's blank, or odd at more than a quarter of the detectors.
  claim every view, verdict in result.view_verdicts {
    result.bad_views.has(view)
      == (is_blank(views.rows[view]) or 4 * odd_count(views, view, verdict.yardstick) > views.width)
  }

  // Nobody replaces a detector on the evidence of one view, unless that's the whole scan.
  claim every detector in result.suspects {
    views.rows.size == 1
      or odd_count(detectors, detector, result.detector_verdicts[detector].yardstick) >= 2
  }

  // Nothing is held against a neighbor that's itself reported as faulty.
  claim every verdict in result.detector_verdicts {
    every suspect in result.suspects { not consults(verdict.yardstick, suspect) }
  }

  claim every verdict in result.view_verdicts {
    every view in result.bad_views { not consults(verdict.yardstick, view) }
  }

  transposed = scan.readings.transposed()
  (bad_views, view_verdicts) = find_bad_views(scan.readings, transposed)
  (suspects, detector_verdicts) = find_suspects(transposed, bad_views, scan.quantity)
  Faults { suspects, bad_views, detector_verdicts, view_verdicts }
}

spec fn is_blank(view: [u16]) -> Bool {
  view.size >= 2 and every a in view {
    every b in view { a == b }
  }
}

// A dropped view has the same reading all the way across.
pub fn is_dropped(view: [u16]) -> Bool { view.size > 1 and view.all(reading => reading == view[0]) }

fn find_bad_views(views: Grid, detectors: Grid) -> (List<Size>, List<Verdict>) {
  // A stuck detector would give a dropped view some spread. But if nearly all of them are flat,
  // it's because the object looks the same from every side.
  is_stuck = find_flat(ranges_of(detectors, []))
  stuck = lines_where(views.width, detector => is_stuck[detector])
  skipped = if views.width - stuck.size > views.width / 8 { stuck } else { [] }
  is_flat = find_flat(ranges_of(views, skipped))
  is_doubtful =
    List.filled_by(views.height(), view => is_flat[view] or is_dropped(views.rows[view]))

  // Much of a row can be air, where a fault may not show, so a quarter of it is enough.
  verdicts = judge(views, is_doubtful, views.width / 4)
  bad = lines_where(views.height(), view => {
    is_dropped(views.rows[view]) or verdicts[view].disagreements > views.width / 4
  })

  (bad, verdicts)
}

fn find_suspects(
  detectors: Grid,
  bad_views: [Size],
  quantity: Quantity,
) -> (List<Size>, List<Verdict>) {
  ranges = ranges_of(detectors, bad_views)
  half = detectors.width / 2
  verdicts = judge(detectors, find_stuck(ranges, quantity), half)
  (lines_where(detectors.height(), detector => verdicts[detector].disagreements > half), verdicts)
}

// Faulty lines that are side by side can hide each other, and make a sound one look odd. So a line
// serves as a neighbor only for as long as it passes, and a doubtful one never does.
fn judge(lines: Grid, is_doubtful: [Bool], allowed: Size) -> List<Verdict> {
  claim result.size == lines.rows.size
  claim every line, verdict in result {
    verdict.disagreements == odd_count(lines, line, verdict.yardstick)
  }

  claim every verdict in result {
    every other in 0..result.size {
      if consults(verdict.yardstick, other) {
        not is_doubtful[other] and result[other].disagreements <= allowed
      }
    }
  }

  var trusted = lines_where(lines.height(), line => not is_doubtful[line])
  loop {
    invariant every line in trusted { not is_doubtful[line] }

    verdicts = agreement.judge(lines, trusted)
    if trusted.all(line => verdicts[line].disagreements <= allowed) { return verdicts }
    trusted.retain(line => verdicts[line].disagreements <= allowed)
  }
}

fn lines_where(count: Size, is_chosen: fn(Size) -> Bool) -> List<Size> {
  List.filled_by(count, line => Size(line)).filter(is_chosen)
}

data Range { lowest: u16, highest: u16 }

fn Range.spread(self) -> Int { Int(@highest) - Int(@lowest) }

fn ranges_of(lines: Grid, skipped: [Size]) -> List<Range> {
  parallel.map(lines.rows, line => range_of(line, skipped))
}

// Leaves out the skipped places, which are in order. The spread is negative if that's all of them.
fn range_of(line: [u16], skipped: [Size]) -> Range {
  var range = Range { lowest: 65535, highest: 0 }, passed = 0
  for at, reading in line {
    if skipped.get(passed) == some(at) {
      passed += 1
    } else {
      range = Range { lowest: min(range.lowest, reading), highest: max(range.highest, reading) }
    }
  }

  range
}

// A line is flat, or dark, if it has this many times less spread, or light, than others do.
const negligible = 20

// Flat lines would agree with each other, however many of them there were in a row.
fn find_flat(ranges: [Range]) -> List<Bool> {
  spreads = ranges.map(range => range.spread())
  usual = spreads.sorted()[spreads.size / 2]
  spreads.map(spread => spread * negligible <= usual)
}

// The spread dwindles toward the middle of a round object, but a fault cuts it off all at once. So
// a flat detector is live after all if it has over a quarter of the spread of a live one beside it.
fn find_live(ranges: [Range]) -> List<Size> {
  var is_flat = find_flat(ranges)
  rightward = List.filled_by(ranges.size - 1, left => (left, left + 1))
  for (from, to) in rightward + rightward.reversed().map(((left, right)) => (right, left)) {
    if not is_flat[from] and 4 * (ranges[to].spread() + 1) > ranges[from].spread() {
      is_flat[to] = false
    }
  }

  lines_where(ranges.size, detector => not is_flat[detector])
}

// A detector that only ever sees air may be flat too, but those are all toward the ends of the row,
// and their counts are high.
fn find_stuck(ranges: [Range], quantity: Quantity) -> List<Bool> {
  live = find_live(ranges)
  usual_light = ranges.map(range => range.highest).sorted()[ranges.size / 2]
  List.filled_by(ranges.size, detector => {
    is_dark = quantity == :counts and Int(ranges[detector].highest) * negligible < usual_light
    place = live.partition_point(other => other < detector)
    live.get(place) != some(detector) and (0 < place < live.size or is_dark)
  })
}
