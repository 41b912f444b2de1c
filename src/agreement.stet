// Measures how often each row of a grid disagrees with its neighbors. A row is called a line here,
// since it's a view in a scan, and a detector in a transposed one.
import arrays
import parallel
import ./grid { Grid }

// Three lines. Their median is sound even if one of them is faulty.
pub type Trio = [Size; 3]

pub type Neighbors =
  | around(before: Trio, after: Trio)
  // At the edge of the grid, the farther lines say how steeply the readings change.
  | beside(near: Trio, far: Trio)

// What a line is held against. It may differ from its neighbors by as much as the tolerance.
pub data Yardstick { neighbors: Neighbors, tolerance: Size }

// A line has no yardstick if there's no other line to trust.
pub data Verdict { yardstick: Yardstick?, disagreements: Size }

// The tolerance follows the noise in this many lines on each side.
const noise_reach = 12

// Only the trusted lines serve as neighbors. They have to be in order.
pub fn judge(lines: Grid, trusted: [Size]) -> List<Verdict> {
  bends = parallel.filled_by(max(trusted.size - 2, 0), first => {
    bend(lines.rows[trusted[first]], lines.rows[trusted[first + 1]], lines.rows[trusted[first + 2]])
  })

  parallel.filled_by(lines.height(), line => {
    yardstick = choose_yardstick(line, trusted, bends)
    disagreements = if yardstick is some(chosen) {
      count_disagreements(lines, line, chosen)
    } else {
      0
    }

    Verdict { yardstick, disagreements }
  })
}

// Returns the mean size of the second difference across three lines. A steady slope adds nothing to
// it, and noise adds about twice its standard deviation.
fn bend(first: [u16], second: [u16], third: [u16]) -> F64 {
  require second.size == first.size, third.size == first.size

  var total = 0
  for at in 0..first.size {
    total += (Int(first[at]) - 2 * Int(second[at]) + Int(third[at])).abs()
  }

  F64(total) / F64(first.size)
}

fn choose_yardstick(line: Size, trusted: [Size], bends: [F64]) -> Yardstick? {
  place = trusted.partition_point(other => other < line)
  before = trusted[..place].last_items(6).reversed()
  after = trusted[trusted.partition_point(other => other <= line)..].first_items(6)
  if before.is_empty() and after.is_empty() { return none }

  neighbors: Neighbors = if before.is_empty() {
    :beside(trio(after, 0), trio(after, 3))
  } else if after.is_empty() {
    :beside(trio(before, 0), trio(before, 3))
  } else {
    :around(trio(before, 0), trio(after, 0))
  }

  nearby = bends[max(place - noise_reach - 1, 0)..min(place + noise_reach, bends.size)]
  Yardstick { neighbors, tolerance: tolerance(nearby) }
}

// Takes three lines from `start` on, and repeats the last if they run out.
fn trio(nearest_first: [Size], start: Size) -> Trio {
  last = nearest_first.size - 1
  arrays.map([0, 1, 2], step => nearest_first[min(start + step, last)])
}

// That's about three standard deviations of the noise, and one count for rounding. The median
// ignores the few bends that a faulty line makes.
fn tolerance(bends: [F64]) -> Size {
  if bends.is_empty() { return 1 }
  usual = bends.sorted_by(bend => bend)[(bends.size - 1) / 2]
  1 + ((1.5 * usual).round().to_int() else panic("a bend is the mean of some small integers"))
}

fn count_disagreements(lines: Grid, line: Size, yardstick: Yardstick) -> Size {
  var count: Size = 0
  for at in 0..lines.width {
    if disagrees(lines, line, at, yardstick) { count += 1 }
  }

  count
}

// A reading between those on its two sides agrees with them, so an object's sharp edge is no fault.
fn disagrees(lines: Grid, line: Size, at: Size, yardstick: Yardstick) -> Bool {
  (low, high) = match yardstick.neighbors {
    :around(before, after) => {
      (first, second) = (median(lines, before, at), median(lines, after, at))
      (min(first, second), max(first, second))
    }
    :beside(near, far) => {
      level = median(lines, near, at)
      drift = 2 * (level - median(lines, far, at)).abs()
      (level - drift, level + drift)
    }
  }

  reading = Int(lines.rows[line][at])
  reading < low - yardstick.tolerance or reading > high + yardstick.tolerance
}

fn median(lines: Grid, trio: Trio, at: Size) -> Int {
  (a, b, c) = (lines.rows[trio[0]][at], lines.rows[trio[1]][at], lines.rows[trio[2]][at])
  max(min(a, b), min(max(a, b), c))
}
