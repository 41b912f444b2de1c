// Says, for claims, what a line has to be held against. A count of odd readings means nothing
// without this, since far-off neighbors could make it anything, and a wide tolerance could make
// it 0.
part fairness_proof

import ./agreement { End, Layout, Trio, Verdict, Yardstick, odd_count, reading_at }
import ./grid { Grid, is_rising }

// How a grid's verdicts came about. A line passes a round if it has no more than the allowed number
// of odd readings.
pub spec data Trial {
  lines: Grid,
  layout: Layout,
  is_doubtful: List<Bool>,
  allowed: Int,
  rounds: List<Round>,
}

pub spec data Round { trusted: List<Size>, verdicts: List<Verdict> }

// Whether these are the last round's verdicts, and every round was fair.
pub spec fn Trial.reaches(self, verdicts: [Verdict]) -> Bool {
  @rounds.size >= 1 and @rounds[@rounds.size - 1].verdicts == verdicts and @is_fair()
}

// A line is trusted until it fails a round, unless it's doubtful or in a block.
pub spec fn Trial.is_fair(self) -> Bool {
  every at, round in @rounds {
    is_fair_round(@lines, @layout, round.trusted, round.verdicts)
      and if at == 0 {
        are_candidates(round.trusted, @lines, @layout, @is_doubtful)
      } else {
        round.trusted == @rounds[at - 1].survivors(@allowed)
      }
  }
}

pub spec fn are_candidates(
  trusted: [Size],
  lines: Grid,
  layout: Layout,
  is_doubtful: [Bool],
) -> Bool {
  every line: Size {
    trusted.has(line)
      == (line < lines.rows.size
        and is_doubtful.get(line) == some(false)
        and layout.block_with(line) is none)
  }
}

pub spec fn Round.survivors(self, allowed: Int) -> [Size] {
  @trusted.filter(line => line < @verdicts.size and @verdicts[line].disagreements <= allowed)
}

pub spec fn is_fair_round(
  lines: Grid,
  layout: Layout,
  trusted: [Size],
  verdicts: [Verdict],
) -> Bool {
  opaque
  is_rising(trusted) and verdicts.size == lines.rows.size and every line, verdict in verdicts {
    verdict.disagreements == odd_count(lines, line, verdict.yardstick)
      and has_fair_neighbors(line, verdict.yardstick, trusted, layout)
      and has_fair_tolerance(lines, line, verdict.yardstick, trusted, layout)
  }
}

// Whether a line is held against the nearest trusted lines on each side of it, or of its own block.
// It may go unjudged only if neither side has anything to say about it.
pub spec fn has_fair_neighbors(
  line: Size,
  yardstick: Yardstick?,
  trusted: [Size],
  layout: Layout,
) -> Bool {
  (first, last) = extent_of(line, layout)
  (before, after) = sides_of(line, trusted, layout)
  chosen = yardstick
    else return (before.is_empty() or is_cut_off(line, before, trusted, layout))
      and (after.is_empty() or is_cut_off(line, after, trusted, layout))

  match chosen.neighbors {
    :around(one, other) => first == last and is_trio(one, before, 0) and is_trio(other, after, 0)
    :beside(near, far) => {
      side = if before.is_empty() { after } else { before }
      first == last
        and (before.is_empty() or after.is_empty())
        and is_trio(near, side, 0)
        and is_trio(far, side, 3)
    }
    :outside(one, other) => {
      layout.block_with(line) is not none
        and first <= line <= last
        and (if before.is_empty() { one == other } else { is_end(one, first, before) })
        and (if after.is_empty() {
          is_end(other, first, before)
        } else {
          is_end(other, last, after)
        })
    }
    :along(one, other, _) => {
      is_close_before = first == line and before.get(0) is some(nearest) and line - nearest <= 6
      is_close_after = last == line and after.get(0) is some(nearest) and nearest - line <= 6
      layout.faint.has(line)
        and if is_close_before and is_close_after {
          one == before[0] and other == after[0]
        } else if is_close_before {
          before.get(1) == some(one) and other == before[0]
        } else {
          is_close_after and one == after[0] and after.get(1) == some(other)
        }
    }
  }
}

// The first and the last line of a line's block, or the line itself if it's in none.
pub spec fn extent_of(line: Size, layout: Layout) -> (Int, Int) {
  if layout.block_with(line) is some(block) { (block.start, block.end - 1) } else { (line, line) }
}

// The trusted lines before a line's extent and after it, with the nearest first. A block makes do
// with those within 8 lines of it, if there are any.
pub spec fn sides_of(line: Size, trusted: [Size], layout: Layout) -> ([Size], [Size]) {
  (first, last) = extent_of(line, layout)
  (low, high) = (rank(trusted, first), rank(trusted, last + 1))
  (start, end) = (min(rank(trusted, first - 8), low), max(rank(trusted, last + 9), high))
  if layout.block_with(line) is not none and (start < low or high < end) {
    (trusted[start..low].reversed(), trusted[high..end])
  } else {
    (trusted[..low].reversed(), trusted[high..])
  }
}

pub spec fn rank(trusted: [Size], line: Int) -> Int { trusted.count(other => other < line) }

pub spec fn is_end(end: End, line: Int, side: [Size]) -> Bool {
  end.line == line and is_trio(end.near, side, 0) and is_trio(end.far, side, 3)
}

spec fn is_trio(trio: Trio, side: [Size], start: Size) -> Bool {
  not side.is_empty()
    and trio[0] == nth(side, start)
    and trio[1] == nth(side, start + 1)
    and trio[2] == nth(side, start + 2)
}

// The farthest line of a side stands in for any that it lacks.
spec fn nth(side: [Size], index: Int) -> Int { side.get(min(index, side.size - 1)) else 0 }

// A trusted line is cut off from a side whose second line is over 3 away, or is beyond a seam.
pub spec fn is_cut_off(line: Size, side: [Size], trusted: [Size], layout: Layout) -> Bool {
  (low, high) = (min(line, nth(side, 1)), max(line, nth(side, 1)))
  not side.is_empty()
    and trusted.has(line)
    and (high - low > 3 or any seam in low + 1..=high { layout.is_seam.get(seam) == some(true) })
}

// Whether the tolerance is one count more than one and a half of the usual bend nearby. For the
// object's curve it may be three bends, or ten at an edge or beside a gap, up to half a percent of
// the line's level. It may go beyond that only if the line is cut off on a side. A stuck line
// that's judged by its block's ends gets half as much.
pub spec fn has_fair_tolerance(
  lines: Grid,
  line: Size,
  yardstick: Yardstick?,
  trusted: [Size],
  layout: Layout,
) -> Bool {
  chosen = yardstick else return true
  (before, after) = sides_of(line, trusted, layout)
  is_one_sided =
    is_cut_off(line, before, trusted, layout) or is_cut_off(line, after, trusted, layout)
  level = mean_of(lines, line)
  place = rank(trusted, line)
  bend = median_of(bends_near(lines, trusted, place))
  noise = 1 + (3 * bend + lines.width) / (2 * lines.width)
  slope = if is_one_sided {
    max(3 * median_of(slopes_near(lines, trusted, place)), level / 30)
  } else {
    0
  }

  is_lopsided = match chosen.neighbors {
    :around(one, other) => line - one[1] > 2 or other[1] - line > 2
    :beside(_, _) => true
    :outside(_, _) => false
    :along(_, _, _) => return chosen.tolerance == 1
  }

  curve = 2 + min((if is_lopsided { 10 * bend } else { 3 * bend }) / lines.width, level / 200)
  most = max(noise, max(curve, slope))
  if chosen.neighbors is :outside(_, _) and layout.stuck_in_shadow.has(line) {
    noise <= 2 * chosen.tolerance <= most + 1
  } else {
    noise <= chosen.tolerance <= most
  }
}

// The bends at the trusted lines that are within 12 places of this one.
pub spec fn bends_near(lines: Grid, trusted: [Size], place: Int) -> [Int] {
  range_list(max(place - 12, 1), min(place + 13, trusted.size - 1)).map(middle => {
    bend_across(lines, nth(trusted, middle - 1), nth(trusted, middle), nth(trusted, middle + 1))
  })
}

// This is a total over the line, and not a mean.
pub spec fn bend_across(lines: Grid, first: Int, second: Int, third: Int) -> Int {
  range_list(0, lines.width).sum(at => {
    (
      reading_at(lines, first, at)
        - 2 * reading_at(lines, second, at)
        + reading_at(lines, third, at)
    ).abs()
  })
}

// The slopes between seven trusted lines, from three places before this one.
pub spec fn slopes_near(lines: Grid, trusted: [Size], place: Int) -> [Int] {
  start = max(place - 3, 0)
  range_list(start, min(start + 6, trusted.size - 1))
    .map(from => slope_between(lines, nth(trusted, from), nth(trusted, from + 1)))
}

pub spec fn slope_between(lines: Grid, first: Int, second: Int) -> Int {
  range_list(0, lines.width)
      .sum(at => (reading_at(lines, first, at) - reading_at(lines, second, at)).abs())
    / lines.width
}

pub spec fn mean_of(lines: Grid, line: Int) -> Int {
  row = lines.rows.get(line) else return 0
  row.sum(reading => Int(reading)) / lines.width
}

pub spec fn median_of(values: [Int]) -> Int {
  opaque
  if values.find_where(value => is_median(value, values)) is some(at) { values[at] } else { 0 }
}

// Of two values in the middle, this is the lower one.
pub spec fn is_median(middle: Int, values: [Int]) -> Bool {
  2 * values.count(value => value < middle)
    < values.size
    <= 2 * values.count(value => value <= middle)
}
