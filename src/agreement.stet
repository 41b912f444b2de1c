// Measures how often each row of a grid disagrees with its neighbors. A row is called a line here,
// since it's a view in a scan, and a detector in a transposed one.
import parallel
import ./fairness
import ./grid { Extent, Grid, is_rising }
import ./stretch { Stretch }

// Three lines. Their median is sound even if one of them is faulty.
pub type Trio = [Size; 3]

pub type Neighbors =
  | around(before: Trio, after: Trio)
  // At the edge of the grid, the farther lines say how steeply the readings change. If they lie
  // beyond a block, the nearer ones get a say too.
  | beside(near: Trio, far: Trio)
  // The lines of a block agree with each other, so they're judged by its ends, wherever they differ
  // from the lines beyond those. At the edge of the grid it has just one end, which is given twice.
  | outside(first: End, last: End)
  // A faint line is held against the straight line through two others, the earlier one first. It
  // may stray from that by a share of it, and by any amount the other way.
  | along(first: Size, second: Size, share: Share)

// In thousandths, and negative for a line that's too weak. Sound gains can differ by 1%.
pub type Share = Int where it <= -10 or it >= 10

// The line at one end of a block, and the lines that lie beyond it.
pub data End { line: Size, near: Trio, far: Trio }

// What a line is held against. It may differ from its neighbors by as much as the tolerance.
pub data Yardstick { neighbors: Neighbors, tolerance: Size }

// A line has no yardstick if there's no other line to trust.
pub data Verdict { yardstick: Yardstick?, disagreements: Size }

// The rule, as claims state it. A reading is odd if it's above most of the three lines on each side
// by more than the tolerance, or below most of them by that much.
pub spec fn is_odd(lines: Grid, line: Int, at: Int, yardstick: Yardstick) -> Bool {
  reading = reading_at(lines, line, at)
  (low, high) = (reading - yardstick.tolerance, reading + yardstick.tolerance)
  match yardstick.neighbors {
    :around(before, after) => {
      (most_are_below(lines, before, at, low) and most_are_below(lines, after, at, low))
        or (most_are_above(lines, before, at, high) and most_are_above(lines, after, at, high))
    }
    :beside(near, far) => {
      (level, farther) = (middle_of(lines, near, at), middle_of(lines, far, at))
      (a, b, c) = readings_at(lines, near, at)
      spread = max((a - b).abs(), max((b - c).abs(), (a - c).abs()))
      excess = (reading - level).abs() - yardstick.tolerance
      excess > 2 * (level - farther).abs()
        and ((far[1] - line).abs() <= 8 or excess > 3 * (spread - yardstick.tolerance))
    }
    :outside(first, last) => {
      farthest = max(
        (reading - middle_of(lines, first.near, at)).abs(),
        (reading - middle_of(lines, last.near, at)).abs(),
      )

      (is_break(lines, first, at, yardstick.tolerance)
          or is_break(lines, last, at, yardstick.tolerance))
        and (first == last or 2 * farthest > yardstick.tolerance)
    }
    :along(first, second, share) => {
      // This is `span` times the level of the straight line.
      span = second - first
      level = reading_at(lines, first, at) * (second - line)
        + reading_at(lines, second, at) * (line - first)
      if share > 0 {
        1000 * span * low > (1000 + share) * level
      } else {
        1000 * span * high < (1000 + share) * level
      }
    }
  }
}

// A block breaks with its neighbors if its end is above both their level and where their slope
// leads, by more than the tolerance, or below both.
spec fn is_break(lines: Grid, end: End, at: Int, tolerance: Int) -> Bool {
  rise = reading_at(lines, end.line, at) - middle_of(lines, end.near, at)
  slope = middle_of(lines, end.near, at) - middle_of(lines, end.far, at)
  (rise > tolerance and rise - slope > tolerance)
    or (rise < -tolerance and rise - slope < -tolerance)
}

// Whether a line is one of the neighbors in a yardstick.
pub spec fn consults(yardstick: Yardstick?, line: Int) -> Bool {
  chosen = yardstick else return false
  match chosen.neighbors {
    :around(one, other) | :beside(one, other) => is_among(line, one, other)
    :outside(first, last) =>
      is_among(line, first.near, first.far) or is_among(line, last.near, last.far)
    :along(first, second, _) => line == first or line == second
  }
}

spec fn is_among(line: Int, one: Trio, other: Trio) -> Bool {
  line == one[0]
    or line == one[1]
    or line == one[2]
    or line == other[0]
    or line == other[1]
    or line == other[2]
}

// The number of odd readings in a line.
pub spec fn odd_count(lines: Grid, line: Int, yardstick: Yardstick?) -> Int {
  chosen = yardstick else return 0
  range_list(0, lines.width).count(at => is_odd(lines, line, at, chosen))
}

pub spec fn reading_at(lines: Grid, line: Int, at: Int) -> Int {
  if 0 <= line < lines.rows.size and 0 <= at < lines.rows[line].size {
    lines.rows[line][at]
  } else {
    0
  }
}

spec fn readings_at(lines: Grid, trio: Trio, at: Int) -> (Int, Int, Int) {
  (reading_at(lines, trio[0], at), reading_at(lines, trio[1], at), reading_at(lines, trio[2], at))
}

spec fn most_are_below(lines: Grid, trio: Trio, at: Int, limit: Int) -> Bool {
  (a, b, c) = readings_at(lines, trio, at)
  Int(a < limit) + Int(b < limit) + Int(c < limit) >= 2
}

spec fn most_are_above(lines: Grid, trio: Trio, at: Int, limit: Int) -> Bool {
  (a, b, c) = readings_at(lines, trio, at)
  Int(a > limit) + Int(b > limit) + Int(c > limit) >= 2
}

spec fn middle_of(lines: Grid, trio: Trio, at: Int) -> Int {
  (a, b, c) = readings_at(lines, trio, at)
  a + b + c - min(a, min(b, c)) - max(a, max(b, c))
}

// What's known of a grid before its lines are judged. The blocks are in order. A seam is a line at
// which the level shifts, as it does at the end of a block that's too faint or too wide to be
// found. A faint line seems to be off in the same way all along, and has to show that by its share.
// Detectors that are stuck in the shadow are darker than air, so they can't be that.
pub data Layout {
  blocks: List<Stretch>,
  is_seam: List<Bool>,
  faint: Map<Size, Share> = Map(),
  stuck_in_shadow: Set<Size>,
}

pub fn Layout.block_with(self, line: Size) -> Stretch? {
  claim if result is some(found) { found.has(line) and @blocks.has(found) }

  block = try @blocks.get(@blocks.partition_point(other => other.end <= line))
  if block.has(line) { block } else { none }
}

fn Layout.has_seam_between(self, line: Size, trio: Trio) -> Bool {
  @is_seam[min(line, trio[1]) + 1..=max(line, trio[1])].has(true)
}

// The tolerance follows the noise in this many lines on each side.
const noise_reach = 12

// Only the trusted lines serve as neighbors. They have to be outside of the blocks.
pub fn judge(lines: Grid, trusted: [Size], layout: Layout) -> List<Verdict> {
  proved require is_rising(trusted)

  claim result.size == lines.rows.size
  claim fairness.is_fair_round(lines, layout, trusted, result)
  claim every line, verdict in result {
    verdict.disagreements == odd_count(lines, line, verdict.yardstick)
  }

  claim every verdict in result {
    every other: Size {
      if consults(verdict.yardstick, other) { trusted.has(other) }
    }
  }

  bends = parallel.filled_by(max(trusted.size - 2, 0), first => {
    bend(lines, [trusted[first], trusted[first + 1], trusted[first + 2]])
  })

  parallel.filled_by(lines.height(), line => {
    yardstick = choose_yardstick(lines, line, trusted, bends, layout)
    disagreements = if yardstick is some(chosen) {
      count_disagreements(lines, line, chosen)
    } else {
      0
    }

    Verdict { yardstick, disagreements }
  })
}

// Adds up the size of the second difference across three lines. A steady slope adds nothing to it,
// and noise adds about twice its standard deviation for each reading.
fn bend(lines: Grid, trio: Trio) -> Int {
  claim result == fairness.bend_across(lines, trio[0], trio[1], trio[2]) and result >= 0

  first = lines.rows[trio[0]][..lines.width]
  second = lines.rows[trio[1]][..lines.width]
  third = lines.rows[trio[2]][..lines.width]
  var total = 0
  for at in 0..lines.width {
    total += (Int(first[at]) - 2 * Int(second[at]) + Int(third[at])).abs()
  }

  total
}

fn choose_yardstick(
  lines: Grid,
  line: Size,
  trusted: [Size],
  bends: [Int],
  layout: Layout,
) -> Yardstick? {
  proved require is_rising(trusted)
  proved require bends.size == max(trusted.size - 2, 0) and every first, total in bends {
    total == fairness.bend_across(lines, trusted[first], trusted[first + 1], trusted[first + 2])
  }

  claim fairness.has_fair_neighbors(line, result, trusted, layout)
  claim fairness.has_fair_tolerance(lines, line, result, trusted, layout)
  claim every other: Size {
    if consults(result, other) { trusted.has(other) }
  }

  block = layout.block_with(line)
  ends = ends_of(line, trusted, layout)
  (first, last) = (try ends.first(), try ends.last())
  if layout.faint.get(line) is some(share) and pair_around(line, ends) is some((one, other)) {
    return Yardstick { neighbors: :along(one, other, share), tolerance: 1 }
  }

  place = place_of(line, trusted)
  nearby = bends[max(place - noise_reach - 1, 0)..min(place + noise_reach, bends.size)]
  prove nearby == fairness.bends_near(lines, trusted, place)
  (usual_bend, level) = (usual(nearby), mean_reading(lines.rows[line]))
  noise = tolerance(usual_bend, lines.width, level)

  // At an edge the far lines give the slope, which they overstate if they lie beyond a gap.
  is_beyond_gap = ends.any(end => is_distant(line, end.near))
    or (ends.size == 1 and (first.far[1] - line).abs() > 5)
  if block is some(found) and (found.size() > 1 or is_beyond_gap) {
    // The tolerance allows for noise in the line as well as its neighbors, and a stuck one has
    // none.
    allowance = if layout.stuck_in_shadow.has(line) { noise.ceil_div(2) } else { noise }
    return Yardstick { neighbors: :outside(first, last), tolerance: allowance }
  }

  neighbors: Neighbors = if ends.size == 1 {
    :beside(first.near, first.far)
  } else {
    :around(first.near, last.near)
  }

  // Neighbors that lie beyond a block or a seam say little about a line that seems sound.
  cut_off = ends.count(end => is_distant(line, end.near) or layout.has_seam_between(line, end.near))
  prove usual_bend < 0 or 3 * usual_bend / lines.width <= 10 * usual_bend / lines.width
  is_lopsided = ends.size == 1 or first.near[1] < line - 2 or last.near[1] > line + 2
  margin = if is_lopsided {
    max(noise, lopsided_tolerance(usual_bend, lines.width, level))
  } else {
    noise
  }

  if cut_off == 0 or trusted.get(place) != some(line) {
    return Yardstick { neighbors, tolerance: margin }
  }

  if cut_off == ends.size { return none }
  Yardstick { neighbors, tolerance: max(margin, one_sided_tolerance(lines, trusted, place)) }
}

// A straight line through others says nothing of a line that's farther than this from them.
pub const line_reach = 6

// Returns the nearest line on each side, or else the two nearest on the one side that has any near.
fn pair_around(line: Size, ends: [End]) -> (Size, Size)? {
  match ends.filter(end => end.line == line and (end.near[0] - line).abs() <= line_reach) {
    [before, after] => (before.near[0], after.near[0])
    [only] if only.near[0] != only.near[1] =>
      (min(only.near[0], only.near[1]), max(only.near[0], only.near[1]))
    else => none
  }
}

// Returns where a line is among the trusted ones, or where it would go.
fn place_of(line: Int, trusted: [Size]) -> Size {
  proved require is_rising(trusted)

  claim result == fairness.rank(trusted, line) and result <= trusted.size

  trusted.partition_point(other => other < line)
}

// Neighbors that are farther than this from a line, or from its block, lie beyond another block.
const close_reach = 8

// Returns the ends of a line's block, or of the line alone, that have trusted lines beyond them.
fn ends_of(line: Size, trusted: [Size], layout: Layout) -> List<End> {
  proved require is_rising(trusted)

  spec extent = fairness.extent_of(line, layout)
  spec sides = fairness.sides_of(line, trusted, layout)

  claim result.size == Int(not sides.0.is_empty()) + Int(not sides.1.is_empty())
  claim sides.0.is_empty() or fairness.is_end(result[0], extent.0, sides.0)
  claim sides.1.is_empty() or fairness.is_end(result[result.size - 1], extent.1, sides.1)
  claim every end in result {
    every other: Size {
      if is_among(other, end.near, end.far) { trusted.has(other) }
    }
  }

  block = layout.block_with(line)
  own = block else Stretch { start: line, end: line + 1 }
  (low, high) = (place_of(own.start, trusted), place_of(own.end, trusted))
  var start: Size = 0, end = trusted.size
  if block is not none {
    close = (place_of(own.start - close_reach, trusted), place_of(own.end + close_reach, trusted))
    if close.0 < low or high < close.1 { (start, end) = close }
  }

  var ends = List<End>()
  if start < low {
    ends.push(End(own.start, trusted[start..low].last_items(6).reversed()))
  }

  if high < end { ends.push(End(own.end - 1, trusted[high..end])) }
  ends
}

fn End.new(line: Size, nearest_first: [Size]) -> End {
  End { line, near: trio(nearest_first, 0), far: trio(nearest_first, 3) }
}

// The middle of a trio is two lines away, and passing over a single fault does no harm.
fn is_distant(line: Size, trio: Trio) -> Bool { (trio[1] - line).abs() > 3 }

// With close neighbors on just one side, a line on a slope or a gentle curve isn't between two
// levels. So this allows three times the usual slope there, or a thirtieth of its own level.
fn one_sided_tolerance(lines: Grid, trusted: [Size], place: Size) -> Size {
  claim result == max(
    3 * fairness.median_of(fairness.slopes_near(lines, trusted, place)),
    fairness.mean_of(lines, trusted[place]) / 30,
  )

  nearby = trusted[max(place - 3, 0)..].first_items(7)
  slopes = List.filled_by(nearby.size - 1, at => mean_difference(lines, nearby[at], nearby[at + 1]))
  prove slopes == fairness.slopes_near(lines, trusted, place)
  max(3 * usual(slopes), mean_reading(lines.rows[trusted[place]]) / 30)
}

fn usual(amounts: [Int]) -> Int {
  claim result == fairness.median_of(amounts)

  if amounts.is_empty() { return 0 }
  middle = amounts.sorted()[(amounts.size - 1) / 2]
  proof fairness.median_is_unique(middle, amounts)
  middle
}

fn mean_reading(line: [u16]) -> Int { line.sum(reading => Int(reading)) / line.size }

fn mean_difference(lines: Grid, first: Size, second: Size) -> Int {
  claim result == fairness.slope_between(lines, first, second)

  var total = 0
  for at in 0..lines.width {
    total += (Int(lines.rows[first][at]) - Int(lines.rows[second][at])).abs()
  }

  total / lines.width
}

// Takes three lines from `start` on, and repeats the last if they run out.
fn trio(nearest_first: [Size], start: Size) -> Trio {
  last = nearest_first.size - 1
  [
    nearest_first[min(start, last)],
    nearest_first[min(start + 1, last)],
    nearest_first[min(start + 2, last)],
  ]
}

// That's about three standard deviations of the noise, and one count for rounding. The median
// ignores the few bends that a faulty line makes.
fn tolerance(usual_bend: Int, width: Extent, level: Int) -> Size {
  spec noise = 1 + (3 * usual_bend + width) / (2 * width)

  claim noise <= result <= max(noise, 2 + min(3 * usual_bend / width, level / 200))

  // No gain is as exact as half a percent. Bends that small are the object's own curve, which takes
  // a line twice as far from its neighbors where it turns.
  curve = min(rounded(3 * usual_bend, width), rounded(level, 200))
  1 + max(rounded(3 * usual_bend, 2 * width), curve)
}

// At an edge, or beside a line that's passed over, the object's curve can take a line about five
// bends away from its neighbors. The cap keeps noise from being multiplied like that.
fn lopsided_tolerance(usual_bend: Int, width: Extent, level: Int) -> Int {
  claim result <= 2 + min(10 * usual_bend / width, level / 200)

  min(rounded(10 * usual_bend, width), level / 200)
}

fn rounded(dividend: Int, divisor: Int) -> Int { (dividend + divisor / 2) / divisor }

fn count_disagreements(lines: Grid, line: Size, yardstick: Yardstick) -> Size {
  claim result == odd_count(lines, line, yardstick)

  var count: Size = 0
  for at in 0..lines.width {
    if disagrees(lines, line, at, yardstick) { count += 1 }
  }

  count
}

// A reading between those on its two sides agrees with them, so an object's sharp edge is no fault.
fn disagrees(lines: Grid, line: Size, at: Size, yardstick: Yardstick) -> Bool {
  claim result == is_odd(lines, line, at, yardstick)

  reading = Int(lines.rows[line][at])
  (low, high) = match yardstick.neighbors {
    :around(before, after) => {
      (first, second) = (median_at(lines, before, at), median_at(lines, after, at))
      (min(first, second), max(first, second))
    }
    :beside(near, far) => {
      level = median_at(lines, near, at)
      var drift = 2 * (level - median_at(lines, far, at)).abs()

      // The object may have turned back behind a block, so that the far lines show no slope. The
      // near ones still do, in the part of their spread that isn't noise.
      if (far[1] - line).abs() > close_reach {
        drift = max(drift, 3 * (spread_of(lines, near, at) - yardstick.tolerance))
      }

      (level - drift, level + drift)
    }
    :outside(first, last) => {
      // With one side to go by, a faulty line could match it by chance, across the object's slope.
      if first != last
          and 2 * (reading - median_at(lines, first.near, at)).abs() <= yardstick.tolerance
          and 2 * (reading - median_at(lines, last.near, at)).abs() <= yardstick.tolerance {
        return false
      }

      return breaks(lines, first, at, yardstick.tolerance)
        or breaks(lines, last, at, yardstick.tolerance)
    }
    :along(first, second, share) => {
      (one, other) = (Int(lines.rows[first][at]), Int(lines.rows[second][at]))
      limit = (1000 + share) * (one * (second - line) + other * (line - first))
      scale = 1000 * (second - first)
      return if share > 0 {
        scale * (reading - yardstick.tolerance) > limit
      } else {
        scale * (reading + yardstick.tolerance) < limit
      }
    }
  }

  reading < low - yardstick.tolerance or reading > high + yardstick.tolerance
}

fn breaks(lines: Grid, end: End, at: Size, tolerance: Size) -> Bool {
  claim result == is_break(lines, end, at, tolerance)

  level = median_at(lines, end.near, at)
  ahead = 2 * level - median_at(lines, end.far, at)
  reading = Int(lines.rows[end.line][at])
  reading < min(level, ahead) - tolerance or reading > max(level, ahead) + tolerance
}

fn median_at(lines: Grid, trio: Trio, at: Size) -> Int {
  (a, b, c) = (lines.rows[trio[0]][at], lines.rows[trio[1]][at], lines.rows[trio[2]][at])
  max(min(a, b), min(max(a, b), c))
}

fn spread_of(lines: Grid, trio: Trio, at: Size) -> Int {
  (a, b, c) = (lines.rows[trio[0]][at], lines.rows[trio[1]][at], lines.rows[trio[2]][at])
  max(max(a, b), c) - min(min(a, b), c)
}
