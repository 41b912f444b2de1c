// Finds single detectors whose gain is only a little off. In any one view, the noise or the slope
// can hide that. But it's the same in every view, so the median over the views shows it. These are
// only proposals. It's for src/agreement.stet to count how often they disagree.
//
// An offset is the logarithm of the ratio of a reading to the straight line through two others.
import parallel
import ./agreement { Share, line_reach }
import ./grid { lines_where }
import ./lines { Lines }
import ./stats { in_common, median, sampled }

// A fault of 3% clears this with room for noise. Sound gains, which may differ by 1%, don't.
const least_offset = 0.0175

// From the slope on one side alone, the offset is rougher.
const least_aside = 0.0125

// A detector that's off by this much is looked into, and isn't used to judge the others.
const hint = 0.01

// With fewer views, noise could pass for a fault.
const min_views = 60

// This many views are enough to size an offset.
const max_samples = 251

// The far end of a faint block is looked for within this many detectors.
const far_end_reach = 34

// Looks among the working detectors, which are in order.
pub fn find(detectors: Lines, working: [Size]) -> Map<Size, Share> {
  if detectors.grid.width < min_views { return Map() }
  least = max(detectors.floor, 1)  // A reading of 0 has no logarithm.
  levels = parallel.map(detectors.grid.rows, row => {
    sampled(row.size, max_samples, view => F64(max(row[view], least)).ln())
  })

  // A sound detector between two faint ones stands out too, until those are passed over.
  first_look = Search { levels, others: working }
  hints = parallel.map(working, detector => first_look.standing_of(detector, hint, hint))
  hinted = lines_where(working.size, at => hints[at] is not none).map(at => working[at])
  others = lines_where(working.size, at => hints[at] is none).map(at => working[at])
  search = Search { levels, others }
  var found = Map<Size, Share>()
  for at, fault in parallel.map(hinted, detector => search.fault_in(detector)) {
    if fault is some(offset) { found[hinted[at]] = share_for(offset) }
  }

  found
}

// A reading counts if it shows a third of the fault, so that noise seldom hides it.
fn share_for(offset: F64) -> Share {
  third = (1000.0 * (offset.exp() - 1.0) / 3.0).to_int() else panic("a ratio of readings is finite")
  if offset > 0.0 { max(third, 10) } else { min(third, -10) }
}

// The logarithms of each detector's readings, and the detectors that may serve as neighbors.
type Search { levels: [List<F64>], others: [Size] }

data Offset {
  usual: F64,
  // What a little over half of the views reach, and what a quarter of them do.
  in_most: F64,
  in_some: F64,
  // The range of the middle half.
  spread: F64,
}

// Returns the detector's usual offset, if that's a fault of its own.
fn Search.fault_in(self, detector: Size) -> F64? {
  offset = try @standing_of(detector, least_offset, least_aside)
  is_fault = @is_steady(detector, offset)
    and @shows_past_neighbors(detector, offset.usual)
    and not @is_between_blocks(detector, offset.usual)
    and not @matches_other_end(detector, offset.usual)
  if is_fault { offset.usual } else { none }
}

// Returns a detector's offset from the line between its neighbors, if it stands out. The object's
// curve takes it off that line too, but then it's the other way from where the slope on each side
// leads. A fault is off from all three, and by about as much.
fn Search.standing_of(self, detector: Size, from_line: F64, from_sides: F64) -> Offset? {
  [before, after] = @sides_of(detector, line_reach)
  sides = [before, after].filter(side => side.size >= 2)
  side = try sides.first()
  offset = if before.is_empty() or after.is_empty() {
    @offset_aside(detector, side)
  } else {
    @offset(detector, before[0], after[0])
  }

  if offset.usual.abs() < from_line { return none }

  // With one side to go by, a steep slope there may be a rim.
  if sides.size == 1
      and @rise_to(detector, side).abs() > min(offset.usual.abs() / 3.0, least_offset) {
    return none
  }

  // A curve can hide a fault from both sides, so it's also tried with that taken out. It moves the
  // line between the neighbors a third as far, and the other way.
  aside = sides.map(one => @offset_aside(detector, one).usual)
  stands_out = [0.0, @shared_curve(detector, sides)].any(curve => {
    between = offset.usual + curve / 3.0
    amounts = aside.map(amount => amount - curve) + [between, offset.usual]
    shared = in_common(amounts).abs()
    between.abs() >= from_line
      and shared >= from_sides
      and amounts.all(amount => shared > 0.4 * amount.abs())
  })

  if stands_out { offset } else { none }
}

// Whether an offset is more than two counts of rounding, more than six times what noise does to a
// median, and not just the fringe of a fault that's in half of the views.
fn Search.is_steady(self, detector: Size, offset: Offset) -> Bool {
  rounding = 1.0 / median(@levels[detector]).exp()
  noise = 0.93 * offset.spread / F64(@levels[detector].size).sqrt()
  offset.usual.abs() > max(2.0 * rounding, 6.0 * noise) and offset.in_most / offset.in_some > 0.5
}

// A sound detector stands out if the next one is faulty and there's a rim on its other side. But
// then nothing is left of that once the nearest neighbors are passed over.
fn Search.shows_past_neighbors(self, detector: Size, offset: F64) -> Bool {
  sides = @sides_of(detector, line_reach).filter(side => side.size >= 3).map(side => copy side[1..])
  curve = @shared_curve(detector, sides)
  sides.all(side => {
    aside = @offset_aside(detector, side).usual
    max(aside / offset, (aside - curve) / offset) > 0.2
  })
}

// A sound detector also stands out between two faint blocks. But then the level shifts back to its
// own at the far end of each, which bends the row by half of the offset, one way and then the
// other.
fn Search.is_between_blocks(self, detector: Size, offset: F64) -> Bool {
  @sides_of(detector, far_end_reach).all(side => {
    bends = List.filled_by(max(side.size - 2, 0), at => {
      @offset(side[at + 1], side[at], side[at + 2]).usual / offset
    })

    List
      .filled_by(max(bends.size - 1, 0), at => (bends[at], bends[at + 1]))
      .any(((inner, outer)) => {
        shift = outer - inner
        inner < -0.25 and outer > 0.25 and shift < 1.5 and shift * offset.abs() > least_offset
      })
  })
}

// And so it does between a faint block and an end of the row. But it still reads like the other
// end.
fn Search.matches_other_end(self, detector: Size, offset: F64) -> Bool {
  [before, after] = @sides_of(detector, line_reach)
  if before.size >= 2 and after.size >= 2 { return false }
  other = if before.size < 2 { @others[@others.size - 1] } else { @others[0] }
  @difference(detector, other).abs() < offset.abs() / 2.0
}

// Returns the others that are within reach before a detector and after it, with the nearest first.
fn Search.sides_of(self, detector: Size, reach: Size) -> [List<Size>; 2] {
  start = @others.partition_point(other => other < detector - reach)
  end = @others.partition_point(other => other <= detector + reach)
  close = @others[start..end]
  [close.filter(other => other < detector).reversed(), close.filter(other => other > detector)]
}

// The slope on one side is taken from its nearest detector to its third, if it has that many.
fn slope_ends(side: [Size]) -> (Size, Size) { (side[0], side[min(side.size - 1, 2)]) }

fn Search.offset_aside(self, detector: Size, side: [Size]) -> Offset {
  (near, far) = slope_ends(side)
  @offset(detector, near, far)
}

// How far the slope on one side rises on its way to the detector.
fn Search.rise_to(self, detector: Size, side: [Size]) -> F64 {
  (near, far) = slope_ends(side)
  @difference(near, far) * F64(detector - near) / F64(near - far)
}

// The offset from each side's slope that a sound detector has, if they share a curve and it goes
// on.
fn Search.shared_curve(self, detector: Size, sides: [List<Size>]) -> F64 {
  if sides.size < 2 { return 0.0 }
  in_common(sides.map(side => {
    [near, middle, far, ..] = side else return 0.0
    scale = F64((detector - near) * (detector - far)) / F64((middle - near) * (middle - far))
    scale * @offset(middle, near, far).usual
  }))
}

fn Search.offset(self, detector: Size, first: Size, second: Size) -> Offset {
  weight = F64(detector - first) / F64(second - first)
  var offsets = List.filled_by(@levels[detector].size, view => {
    @levels[detector][view] - (1.0 - weight) * @levels[first][view] - weight * @levels[second][view]
  })

  offsets.sort()
  usual = offsets[offsets.size / 2]
  if usual > 0.0 { offsets.reverse() }
  in_some = offsets[offsets.size / 4]
  spread = (in_some - offsets[offsets.size * 3 / 4]).abs()
  Offset { usual, in_most: offsets[offsets.size * 11 / 20], in_some, spread }
}

fn Search.difference(self, detector: Size, other: Size) -> F64 {
  median(
    List.filled_by(@levels[other].size, view => @levels[detector][view] - @levels[other][view])
  )
}
