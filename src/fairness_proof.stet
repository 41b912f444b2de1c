part of fairness

// No fair round lets a glaring reading pass, where a line has working neighbors and no block or
// seam has been found. Here most bends nearby are at most `roughness` for each reading.
pub proof fn glaring_reading_is_odd(
  lines: Grid,
  layout: Layout,
  trusted: [Size],
  verdicts: [Verdict],
  line: Size,
  at: Size,
  roughness: Size,
) {
  spec neighbors = [line - 3, line - 2, line - 1, line + 1, line + 2, line + 3]
  spec bends = bends_near(lines, trusted, rank(trusted, line))
  spec margin = 2 + 2 * roughness + min(roughness, mean_of(lines, line) / 200)
  spec reading = reading_at(lines, line, at)

  require is_fair_round(lines, layout, trusted, verdicts), 3 <= line < verdicts.size - 3
  require layout.block_with(line) is none, not layout.faint.has(line)
  require every seam in line - 1..=line + 2 { layout.is_seam.get(seam) != some(true) }
  require every other in neighbors { trusted.has(other) }
  require 2 * bends.count(bend => bend <= roughness * lines.width) > bends.size
  require (every other in neighbors { reading > reading_at(lines, other, at) + margin })
    or every other in neighbors { reading < reading_at(lines, other, at) - margin }

  claim verdicts[line].yardstick is some(chosen) and agreement.is_odd(lines, line, at, chosen)

  // The neighbors have consecutive ranks, so they're the nearest trusted lines.
  prove every other in neighbors {
    trusted.get(rank(trusted, other)) == some(other)
      and rank(trusted, other + 1) == rank(trusted, other) + 1
  } by {
    is_at_its_rank(trusted, other)
  }

  (before, after) = sides_of(line, trusted, layout)
  prove before.size >= 3
    and before[0] == line - 1
    and before[1] == line - 2
    and before[2] == line - 3
  median_is_at_most(roughness * lines.width, bends)
  prove (3 * median_of(bends) + lines.width) / (2 * lines.width) <= 2 * roughness
  prove 3 * median_of(bends) / lines.width <= 3 * roughness
  prove has_fair_neighbors(line, verdicts[line].yardstick, trusted, layout)
}

// The first line and the last are judged if the two next to them work, and no block or seam has
// been found among the three. That holds whatever lies beyond those, such as a run of bad views.
pub proof fn edge_line_is_judged(
  lines: Grid,
  layout: Layout,
  trusted: [Size],
  verdicts: [Verdict],
  line: Size,
) {
  spec next = if line == 0 { 1 } else { line - 1 }
  spec second = if line == 0 { 2 } else { line - 2 }

  require is_fair_round(lines, layout, trusted, verdicts), verdicts.size >= 3
  require line == 0 or line == verdicts.size - 1
  require layout.block_with(line) is none, trusted.has(next), trusted.has(second)
  require every seam in min(line, second) + 1..=max(line, second) {
    layout.is_seam.get(seam) != some(true)
  }

  claim verdicts[line].yardstick is not none

  is_at_its_rank(trusted, next)
  is_at_its_rank(trusted, second)
}

// No fair round holds a reading against a line if it's like those of the working lines on both
// sides, even where the line has been taken for part of a block.
pub proof fn reading_like_its_neighbors_is_not_odd(
  lines: Grid,
  layout: Layout,
  trusted: [Size],
  verdicts: [Verdict],
  line: Size,
  at: Size,
  yardstick: Yardstick,
) {
  spec sides = sides_of(line, trusted, layout)
  spec reading = reading_at(lines, line, at)

  require is_fair_round(lines, layout, trusted, verdicts), line < verdicts.size
  require verdicts[line].yardstick == some(yardstick)
  require not sides.0.is_empty(), not sides.1.is_empty()
  require every other in sides.0.first_items(3) {
    2 * (reading - reading_at(lines, other, at)).abs() <= yardstick.tolerance
  }

  require every other in sides.1.first_items(3) {
    2 * (reading - reading_at(lines, other, at)).abs() <= yardstick.tolerance
  }

  claim not agreement.is_odd(lines, line, at, yardstick)

  prove has_fair_neighbors(line, verdicts[line].yardstick, trusted, layout)
  if yardstick.neighbors is :along(first, second, share) {
    prove yardstick.tolerance == 1 and first < second
    prove reading_at(lines, first, at) == reading and reading_at(lines, second, at) == reading
    equal_reading_is_on_the_line(reading, line, first, second, share)
  }
}

proof fn equal_reading_is_on_the_line(
  reading: Int,
  line: Int,
  first: Int,
  second: Int,
  share: Int,
) {
  spec level = reading * (second - line) + reading * (line - first)

  require first < second, reading >= 0

  claim if share > 0 {
    1000 * (second - first) * (reading - 1) <= (1000 + share) * level
  } else {
    1000 * (second - first) * (reading + 1) >= (1000 + share) * level
  }
}

// However faint a fault the survey proposes, a reading isn't held against a detector for a
// difference that sound gains could make: that's 1% of each of the two beside it.
pub proof fn reading_within_a_percent_is_not_odd(
  lines: Grid,
  line: Size,
  at: Size,
  yardstick: Yardstick,
) {
  spec reading = reading_at(lines, line, at)

  require yardstick.neighbors is :along(first, second, _)
    and first == line - 1
    and second == line + 1
  require every other in [line - 1, line + 1] {
    100 * (reading - reading_at(lines, other, at)).abs() <= reading_at(lines, other, at)
  }

  claim not agreement.is_odd(lines, line, at, yardstick)
}

proof fn is_at_its_rank(trusted: [Size], line: Int) {
  require is_rising(trusted), trusted.has(line)

  claim rank(trusted, line) < trusted.size and trusted[rank(trusted, line)] == line
  claim rank(trusted, line + 1) == rank(trusted, line) + 1
}

proof fn median_is_at_most(limit: Int, values: [Int]) {
  require limit >= 0, 2 * values.count(value => value <= limit) > values.size

  claim median_of(values) <= limit
}

pub proof fn median_is_unique(middle: Int, values: [Int]) {
  require values.has(middle), is_median(middle, values)

  claim median_of(values) == middle
}
