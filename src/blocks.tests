import ./grid { Grid }
import ./plain_scan { lines_of_counts }

// Takes runs of detectors, as a count and a reading, in which 0 is a dead one. Returns the first
// and the last detector of each block.
fn blocks_of(runs: [(Size, u16)]) -> List<(Int, Int)> {
  readings = runs.flat_map(((count, reading)) => List.filled(count, reading))
  column = Grid.new(1, readings.map(reading => [reading]))
  lines = lines_of_counts(column, :detectors)
  seen = readings.map(reading => if reading == 0 { Look.failed } else { :live })
  find(lines, steps.measure(lines), seen, Set()).map(block => (Int(block.start), block.end - 1))
}

test "two steps that cancel make a block, even if fewer lines lie between it and the edge" {
  expect blocks_of([(40, 1000), (10, 800), (50, 1000)]) == [(40, 49)]
  expect blocks_of([(3, 1000), (12, 800), (85, 1000)]) == [(3, 14)]
}

test "one step makes a block at an edge, or at both" {
  expect blocks_of([(90, 1000), (10, 1200)]) == [(90, 99)]
  expect blocks_of([(12, 800), (76, 1000), (12, 800)]) == [(0, 11), (88, 99)]
}

test "the gap between two blocks isn't one, and blocks that touch are one" {
  expect blocks_of([(30, 1000), (12, 800), (1, 1000), (12, 800), (45, 1000)])
    == [(30, 41), (43, 54)]
  expect blocks_of([(30, 1000), (8, 800), (8, each(0, 500, 1300)), (54, 1000)]) == [(30, 45)]
}

test "dead lines are a block at any width, and live ones only up to a quarter" {
  expect blocks_of([(5, 1000), (95, 0)]) == [(5, 99)]
  expect blocks_of([(5, 1000), (25, 800), (70, 1000)]) == [(5, 29)]
  expect blocks_of([(5, 1000), (26, 800), (69, 1000)]).is_empty()
}

test "a block is found inside a stretch that's too wide to be one" {
  expect blocks_of([(60, 1000), (15, 800), (5, 400), (20, 800)]) == [(75, 79)]
}
