fn empty_layout(lines: Grid) -> Layout {
  Layout { blocks: [], is_seam: List.filled(lines.height(), false), stuck_in_shadow: Set() }
}

fn judge_singly(lines: Grid, trusted: [Size]) -> List<Verdict> {
  judge(lines, trusted, empty_layout(lines))
}

// Returns the lines that disagree, in a grid that has one reading in each line.
fn odd_lines(readings: [u16]) -> List<Int> {
  lines = Grid.new(1, readings.map(reading => [reading]))
  verdicts = judge_singly(lines, List.filled_by(readings.size, line => line))
  List.filled_by(readings.size, line => line).filter(line => verdicts[line].disagreements > 0)
}

test "a spike or a dip disagrees wherever it is, and its neighbors don't" {
  var readings = List.filled(15, u16(100))
  line = each(0..15)
  readings[line] = each(0, 98, 102, 65535)
  expect odd_lines(readings) == [line]
}

test "a difference of one count is only rounding" {
  expect odd_lines([5, 5, 5, 5, 5, 6, 5, 5, 5, 5, 5]).is_empty()
}

test "a slope and a sharp edge agree" {
  expect odd_lines(List.filled_by(12, line => u16(1000 * line))).is_empty()
  expect odd_lines([9, 9, 9, 9, 9, 9, 900, 900, 900, 900, 900, 900]).is_empty()
}

test "the tolerance grows with the noise" {
  var readings = List.filled_by(31, line => u16(1000 + 10 * (line % 2)))

  // The medians on both sides are 1000, and the usual bend is 20.
  readings[15] = 1031
  expect odd_lines(readings).is_empty()
  readings[15] = 1032
  expect odd_lines(readings) == [15]
}

test "a line is held against the nearest trusted lines, and never against itself" {
  verdicts = judge_singly(Grid.new(1, List.filled(10, [u16(7)])), [0, 1, 2, 3, 5, 7, 8, 9])
  expect verdicts[5].yardstick?.neighbors == Neighbors.around([3, 2, 1], [7, 8, 9])
  expect verdicts[6].yardstick?.neighbors == Neighbors.around([5, 3, 2], [7, 8, 9])
  expect verdicts[1].yardstick?.neighbors == Neighbors.around([0, 0, 0], [2, 3, 5])
  expect verdicts[9].yardstick?.neighbors == Neighbors.beside([8, 7, 5], [3, 2, 1])
}

test "a line with no neighbors has nothing to disagree with" {
  expect judge_singly(Grid.new(2, [[1, 900]]), [0])
    == [Verdict { yardstick: none, disagreements: 0 }]
}

test "a trusted line whose neighbors all lie beyond a gap isn't judged by them" {
  lines = Grid.new(1, List.filled_by(12, line => [u16(if line == 0 { 900 } else { 7 })]))
  expect judge_singly(lines, [0, 6, 7, 8, 9, 10, 11])[0]
    == Verdict { yardstick: none, disagreements: 0 }
}

test "a block's lines disagree wherever one of its ends breaks with the slope outside" {
  // The block is on the slope in the first column, and between its two sides in the second.
  stuck = each(1000, 1500, 1900)
  lines = Grid.new(2, List.filled_by(30, line => {
    [u16(100 * line), u16(if 10 <= line < 20 { stuck } else { 100 * line })]
  }))

  trusted = grid.lines_where(30, line => not (10 <= line < 20))
  layout = Layout { ..empty_layout(lines), blocks: [Stretch { start: 10, end: 20 }] }
  verdicts = judge(lines, trusted, layout)
  expect verdicts.map(verdict => Int(verdict.disagreements))
    == List.filled_by(30, line => Int(10 <= line < 20))
}

test "a faint line disagrees where it strays from the line through its neighbors by its share" {
  // The line through them is at 10,000, in the first column and on the slope in the second.
  (reading, share, count) =
    each((9898, -10, 2), (9899, -10, 0), (10102, 10, 2), (10101, 10, 0), (9000, 10, 0))
  lines = Grid.new(2, List.filled_by(9, line => {
    if line == 4 { [u16(reading), u16(reading)] } else { [10_000, u16(6000 + 1000 * line)] }
  }))

  layout = Layout { ..empty_layout(lines), faint: Map.of_pairs([(Size(4), Share(share))]) }
  expect judge(lines, [0, 1, 2, 3, 6, 7, 8], layout)[4].disagreements == count
}

test "a line at an edge is allowed the slope of its near neighbors, if the far ones are past a gap" {
  // The far lines are level with the near ones, and the tolerance is 1.
  (first, count) = each((1000, 0), (502, 0), (501, 1), (1698, 0), (1699, 1))
  lines = Grid.new(1, List.filled_by(40, line => {
    [u16(if line == 0 { first } else if line < 4 { 900 + 100 * line } else { 1100 })]
  }))

  trusted = grid.lines_where(40, line => not (4 <= line < 8))
  expect judge_singly(lines, trusted)[0].disagreements == count
}
