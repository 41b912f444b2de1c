// A fault in one detector or one view is found alone, on a rim too.
import random
import ../geometry { Arc, Geometry }
import ../grid { lines_where }
import ../objects { lopsided, near_the_axis }
import ../plain_scan { Fault, Harm, Setup }
import ./helpers { Drift, Failure, blames_nothing_sound, check_listed, listed }

test "a faint single fault is found, even at an edge" {
  (detector, view) = each((0, 0), (1, 1), (130, 90), (254, 178), (255, 179))
  check_listed([
    :in_detectors(detector, detector, :times(0.96)),
    :in_views(view, view, :times(0.96)),
  ])
}

test "a faint single fault on a slope isn't taken for a shift in level" {
  setup = Setup {
    faults: [:in_detectors(61, 61, :times(0.9))],
    shape: Geometry { views: 90, detectors: 64, arc: :half },
    radius: 14.8,
    offset: 15.4,
    bearing: 126.0,
    density: 0.12,
  }

  expect listed(setup.scan()) == ([61], [])
}

test "a single fault doesn't make a block with a rim that stays put for half a turn" {
  faults: List<Fault> =
    each([], [:in_detectors(100, 100, :times(0.5))], [:in_detectors(0, 0, :set_to(0.0))])
  setup = Setup { ..lopsided, faults, seed: each(1..4) }
  expect listed(setup.scan()) == setup.planted()
}

test "a single fault on a rim is found alone" {
  detector = each(10, 108) + each(0..10)
  harm: Harm = each(:set_to(0.0), :times(0.5), :times(1.5))
  setup = Setup { ..lopsided, faults: [:in_detectors(detector, detector, harm)], seed: 1 }
  expect listed(setup.scan()) == setup.planted()
}

test "a single fault just inside a nearly centered rim is found alone" {
  faults: List<Fault> = [:in_detectors(28, 28, :times(0.8))]
  setup = Setup { ..lopsided, faults, radius: 37.475, offset: 0.732, bearing: 91.4 }
  expect listed(setup.scan()) == ([28], [])
}

test "each detector of a half turn is found alone when it's dead or halved" {
  detector = each(0..128)
  harm: Harm = each(:set_to(0.0), :times(0.5))
  setup = Setup { ..lopsided, faults: [:in_detectors(detector, detector, harm)], seed: 2 }
  expect listed(setup.scan()) == ([detector], [])
}

test "the views where the shadow turns back aren't blamed for a dropped one beside them" {
  faults: List<Fault> = [:in_views(86, 86, :set_to(0.0))]
  shape = Geometry { ..lopsided.shape, arc: :full }
  setup = Setup { ..lopsided, faults, shape, radius: 45.0, offset: 6.1, bearing: 338.0 }
  expect listed(setup.scan()) == ([], [86])
}

// A fault on the rim itself is left to the plain tests above, since LIMITS.md allows it to go
// wrong.
test "a single fault is found alone, on any cylinder near the axis" (seed: Int, arc: Arc) {
  var rng = random.new(seed)
  var setup = near_the_axis(edit rng, arc)
  harms = Drift.all.map(drift => drift.harm)
    + [Failure.dead, :stuck_high, :dark].map(failure => failure.harm)
  harm = harms[rng.below(harms.size)]
  off_the_rim = lines_where(128, detector => {
    ((F64(detector) - 63.5).abs() - setup.radius).abs() > setup.offset + 4.0
  })

  detector = off_the_rim[rng.between(-10, off_the_rim.size + 10).clamp(0, off_the_rim.size - 1)]
  view = rng.between(-10, 100).clamp(0, 89)
  setup.faults = [each(:in_detectors(detector, detector, harm), :in_views(view, view, harm))]

  // Toward the rim the slope nears a tenth for each detector, and may hide a fault of that size.
  is_on_a_slope = 0.6 < (F64(detector) - 63.5).abs() / setup.radius < 1.0
  if is_on_a_slope and setup.faults is [:in_detectors(_, _, :times(gain))] and 0.85 < gain < 1.15 {
    expect blames_nothing_sound(setup)
  } else {
    expect listed(setup.scan()) == setup.planted()
  }
}
