// Measures the step in level from each line of a grid to the next. An object's edges move as it
// turns, but the ends of a faulty block stay put, so they leave a step along much of a line.
//
// A step is the logarithm of a ratio. So 0.1 is about a tenth, and the steps into a weak block and
// out of it add up to nothing.
import parallel
import ./grid { lines_where }
import ./lines { Kind, Lines }
import ./stats { in_common, median, sampled }

pub data Step {
  // The likeliest size, and the range that the noise and the object's own slopes leave open.
  size: F64 = 0.0,
  least: F64 = 0.0,
  most: F64 = 0.0,
  // The whole difference between the two lines, with the object's part but not a single fault's.
  change: F64 = 0.0,
  // How much the size varies along the line.
  scatter: F64 = 0.0,
  // Whether it stands out from the slopes on both sides, however small it is.
  is_abrupt: Bool = false,
}

// The part of a step that only a fault can account for.
pub fn Step.certain(self) -> F64 { 0.0.clamp(@least, @most).abs() }

pub fn Step.widened(self, margin: F64) -> Step {
  Step { ..self, least: @least - margin, most: @most + margin }
}

pub fn Step.plus(self, other: Step) -> Step {
  Step {
    size: @size + other.size,
    least: @least + other.least,
    most: @most + other.most,
    scatter: max(@scatter, other.scatter),
  }
}

// Levels that are closer than this count as the same. It's well short of the tenth that's a fault.
pub const slight = 0.04

// A change of half as much is still worth a look, since it may be what shows of a larger one.
pub const noticeable = slight / 2.0

// The two sides of a centered object usually mirror each other's changes more closely than this.
const mirror_tolerance = slight / 4.0

// A sound line's change may differ from the last by this many times as much as is usual.
const jitter_margin = 3.0

// At a cylinder's rim, the change can overshoot the slope inside by this many times the difference
// between that and the slope outside.
const rim_overshoot = 2.3

// In half a turn a cylinder can keep to one side of the axis, so a rim's twin may be this many
// detectors from its mirror image. Farther off than that, a rim moves too much to leave a step.
const twin_reach = 12

// This many readings are enough to size a step.
const max_samples = 1021

// Returns the step into each line from the one before it. There's none into the first.
pub fn measure(lines: Lines) -> List<Step> {
  changes = without_flicker(parallel.filled_by(lines.count(), line => {
    change_between(lines, max(line - 1, 0), line)
  }))

  shape = without_spikes(changes)

  // No two lines are quite alike, and that's no fault.
  jitter = median(List.filled_by(shape.size, line => {
    (shape[line].size - shape[max(line - 1, 0)].size).abs()
  }))

  calm = lines_where(changes.size, line => is_calm(shape, line))
  slopes = List.filled_by(changes.size, line => {
    slope = slope_at(shape, calm, line, lines)
    if shape[line].size == changes[line].size { return slope }

    // The lines on either side of a spike give the slope under it.
    Slope { ..slope, likeliest: shape[line].size.clamp(slope.least, slope.most) }
  })

  steps = List.filled_by(
    changes.size,
    line => step_into(changes, shape, line, slopes[line], jitter, lines.kind),
  )
  if lines.kind == :views { return steps }

  // A centered object has the same slopes on both sides of the axis, which sizes a step on its rim.
  List.filled_by(changes.size, detector => {
    twin = changes.size - detector
    if not is_steep_and_mirrored(changes, twin) or steps[twin].certain() > 0.0 {
      return steps[detector]
    }

    slope = Slope { ..slopes[detector], likeliest: -changes[twin].size }
    step_into(changes, shape, detector, slope, jitter, lines.kind)
  })
}

// The object goes on turning while views are repeated, which makes a step after them. That part of
// the step varies along the line, as a fault's doesn't.
pub fn allowing_for_repeats(take steps: List<Step>, repeats: [Size]) -> List<Step> {
  for view in repeats {
    if edit steps.get(view + 1) is some(step) { step = step.widened(step.scatter / 2.0) }
  }

  steps
}

fn step_into(
  changes: [Change],
  shape: [Change],
  line: Size,
  slope: Slope,
  jitter: F64,
  kind: Kind,
) -> Step {
  if line == 0 { return Step {} }
  change = changes[line]
  var usual_scatter = median(around(changes, line, 3).map(other => other.scatter))

  // A detector that's off in about half of the views scatters both of its steps, and the object's
  // slope in the others may make just one of them seem to last.
  if kind == :detectors {
    usual_scatter = max(usual_scatter, median(around(changes, line, 1).map(other => other.scatter)))
  }

  noise = max(jitter_margin * jitter, max(usual_scatter, change.flicker))
  excesses = slopes_beside(shape, line).map(side => shape[line].size - side)
  Step {
    size: change.size - slope.likeliest,
    least: change.size - max(slope.likeliest, slope.most) - noise,
    most: change.size - min(slope.likeliest, slope.least) + noise,
    change: shape[line].size,
    scatter: change.scatter,
    is_abrupt: in_common(excesses).abs() > noise,
  }
}

// Says at which lines the level shifts and stays shifted, as it doesn't around a single fault.
pub fn find_seams(steps: [Step]) -> List<Bool> {
  var is_seam = List.filled_by(steps.size, line => {
    lasting = around(steps, line, 3).sum(step => step.size)
    steps[line].is_abrupt and 2.0 * lasting.abs() > steps[line].size.abs()
  })

  // A single fault at an edge has just one step too. So that's a seam only if another undoes it.
  inner = lines_where(steps.size - 1, line => line > 1 and is_seam[line])
  for line in [min(1, steps.size - 1), steps.size - 1] {
    size = steps[line].size
    if inner.all(other => 2.0 * (size + steps[other].size).abs() >= size.abs()) {
      is_seam[line] = false
    }
  }

  is_seam
}

pub fn are_level(lines: Lines, first: Size, second: Size) -> Bool {
  change_between(lines, first, second).size.abs() < slight
}

// Returns the usual difference between a line and the one before it, in readings.
pub fn difference_into(lines: Lines, line: Size) -> F64 {
  (from, to) = (lines.grid.rows[line - 1], lines.grid.rows[line])
  median(sampled(from.size, max_samples, at => F64(to[at]) - F64(from[at])))
}

// How one line differs from another, whether by a fault or by the object's shape. The flicker is
// how far it goes both ways at once.
data Change { size: F64, scatter: F64, flicker: F64 }

fn change_between(lines: Lines, first: Size, second: Size) -> Change {
  (from, to, floor) = (lines.grid.rows[first], lines.grid.rows[second], lines.floor)
  var blanks = 0
  var ratios = sampled(from.size, max_samples, at => {
    if max(from[at], to[at]) <= floor { blanks += 1 }

    // The 1 gives a reading of 0 a logarithm.
    (F64(max(to[at], floor)) + 1.0) / (F64(max(from[at], floor)) + 1.0)
  })

  ratios.sort()
  samples = ratios.size
  (low, high) = ranked(ratios, samples / 4)

  // A gain doesn't show where two views both read nothing, as air does in attenuations. Those
  // ratios of 1 would make a step look half its size, so the rest go by themselves, if there are
  // enough.
  if lines.kind == :views and samples - blanks > samples / 8 {
    start = ratios.partition_point(ratio => ratio < 1.0)
    ratios.remove_range(start, start + blanks)
  }

  // The greatest fall, and the greatest rise, that enough of the line shows. They cross if exactly
  // half of a detector's readings change, which isn't enough.
  (fall, rise) = ranked(ratios, min(lines.kind.allowed(samples), ratios.size / 2))
  Change {
    size: if fall > rise { in_common([fall, rise]) } else { (fall + rise) / 2.0 },
    scatter: (high - low) / 2.0,
    flicker: max(min(-low, high), 0.0),
  }
}

// Returns the logarithms of the ratios that are this far from the lowest, and from the highest.
fn ranked(ratios: [F64], rank: Size) -> (F64, F64) {
  (ratios[rank].ln(), ratios[ratios.size - 1 - rank].ln())
}

// A line that flickers against both of its neighbors has no one level, so it makes no step.
fn without_flicker(changes: [Change]) -> List<Change> {
  List.filled_by(changes.size, line => {
    change = changes[line]
    flicker = min(change.flicker, median(around(changes, line, 1).map(other => other.flicker)))
    Change { ..change, size: if flicker > slight { 0.0 } else { change.size }, flicker }
  })
}

// A single fault would hide the slope that it lies on from the lines beside it. So this puts each
// such line halfway between its neighbors.
fn without_spikes(changes: [Change]) -> List<Change> {
  var shape = copy changes
  for line in 1..changes.size - 1 {
    if is_spike(shape, line) {
      shape[line].size = (shape[line].size + shape[line + 1].size) / 2.0
      shape[line + 1].size = shape[line].size
    }
  }

  shape
}

// The changes into a spike and out of it depart from the slope by about the same height. That has
// to exceed the roughness nearby, or the members of an uneven block would count.
fn is_spike(changes: [Change], line: Size) -> Bool {
  near = List.filled_by(6, at => changes.get(line + at - 2)?.size else 0.0)
  into = in_common([near[2] - near[1], near[2] - near[4]])
  out = in_common([near[3] - near[1], near[3] - near[4]])
  roughness = (near[1] - near[0]).abs() + (near[5] - near[4]).abs()
  height = in_common([into, -out]).abs()
  height > noticeable and height > 2.0 * (into + out).abs() and height > roughness
}

fn is_calm(changes: [Change], line: Size) -> Bool {
  around(changes, line, 2).all(change => change.size.abs() < slight)
}

// How much of a change the object itself may account for.
data Slope { likeliest: F64, least: F64, most: F64 }

fn slope_at(changes: [Change], calm: [Size], line: Size, lines: Lines) -> Slope {
  place = calm.partition_point(other => other < line)
  nearest = calm[max(place - 1, 0)..min(place + 1, calm.size)]
  likeliest = in_common(nearest.map(other => {
    median(around(changes, other, 2).map(change => change.size))
  }))

  // Turning an object hides none of it, so between calm views even a smooth dip is a fault.
  if lines.kind == :views and nearest.size == 2 {
    return Slope { likeliest, least: likeliest, most: likeliest }
  }

  sides = sides_of(changes, line)
  steepest = sides.steepest_on(terrain_at(changes, line, sides, lines))
  (least, most) = (min(sides.flatter, steepest), max(sides.flatter, steepest))
  match lines.quantity {
    :counts => Slope { likeliest, least, most }
    // An attenuation is steep as a ratio for a long way in from the rim, so the calm lines are too
    // far off to give its slope there.
    :attenuation => Slope { likeliest: likeliest.clamp(least, most), least, most }
  }
}

// The slopes on the two sides of a line.
data Sides { flatter: F64, steeper: F64 }

fn sides_of(changes: [Change], line: Size) -> Sides {
  slopes = slopes_beside(changes, line).sorted_by(slope => slope.abs())
  Sides { flatter: slopes[0], steeper: slopes[1] }
}

// What the object may be doing at a line. On a cliff, its readings climb from nothing, or from
// beyond the edge of the grid.
type Terrain = smooth | rim | cliff

fn Sides.steepest_on(self, terrain: Terrain) -> F64 {
  match terrain {
    :smooth => @steeper
    :rim => @steeper + rim_overshoot * (@steeper - @flatter)
    :cliff => @steeper * F64.infinity()
  }
}

fn terrain_at(changes: [Change], line: Size, sides: Sides, lines: Lines) -> Terrain {
  is_at_rim = lines.kind == :detectors and line > 0 and may_be_rim(changes, line)
  is_out_of_air = is_at_rim and lines.quantity == :attenuation and is_near_air(changes, line, sides)
  if (is_at_edge(changes, line) or is_out_of_air) and sides.steeper.abs() >= slight {
    return :cliff
  }

  if is_at_rim { :rim } else { :smooth }
}

// Whether one side has too few changes to give a slope. There's none into the first line.
fn is_at_edge(changes: [Change], line: Size) -> Bool { line <= 2 or line >= changes.size - 2 }

// Noise can hide the start of an attenuation's climb, but not the air itself, which is level.
fn is_near_air(changes: [Change], line: Size, sides: Sides) -> Bool {
  sides.flatter.abs() < slight or around(changes, line, 3).any(change => change.size == 0.0)
}

// It takes two changes that go the same way to make a slope.
fn slopes_beside(changes: [Change], line: Size) -> List<F64> {
  [changes[..line].last_items(2), changes[line + 1..].first_items(2)].map(side => {
    if side is [first, second] { in_common([first.size, second.size]) } else { 0.0 }
  })
}

// The rim of a centered cylinder stays put too, but it has a twin across the axis, unless stuck
// detectors hide that.
fn may_be_rim(changes: [Change], detector: Size) -> Bool {
  twin = changes.size - detector
  is_hidden = changes[twin].size == 0.0 and changes[twin].scatter == 0.0
  is_displaced = around(changes, twin, twin_reach)
    .any(other => in_common([changes[detector].size, -other.size]).abs() >= slight)
  not is_calm(changes, twin) or is_hidden or is_displaced
}

fn is_steep_and_mirrored(changes: [Change], detector: Size) -> Bool {
  if is_calm(changes, detector) or is_at_edge(changes, detector) { return false }
  misfits = [-2, -1, 0, 1, 2].map(offset => {
    (changes[detector + offset].size + changes[changes.size - detector - offset].size).abs()
  })

  median(misfits) < mirror_tolerance
}

fn around<T>(items: [T], at: Size, reach: Size) -> [T] {
  items[max(at - reach, 0)..min(at + reach + 1, items.size)]
}
