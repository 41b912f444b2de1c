// A fault that comes as often as every fourth line isn't taken for noise.
import random
import ../geometry { Arc, Geometry }
import ../grid { lines_where }
import ../lines { Kind }
import ../objects { any_object, cylinder_with_pin }
import ../plain_scan { Place, Setup, recurring, turned }
import ../scan { Quantity }
import ./helpers { Drift, check_listed, listed }

test "every fourth detector, or every fourth view, is found if it's halved" {
  check_listed(recurring(:detectors, 4, 1, :times(0.5)))
  check_listed(recurring(:views, 4, 1, :times(0.5)))
}

test "a faint fault that recurs is found, even if it falls on both ends of the row" {
  check_listed(recurring(:detectors, 5, 0, :times(each(0.9, 1.1))))
}

test "faults that recur all through the scan aren't taken for noise" (
  spacing: u8,
  phase: u8,
  drift: Drift,
  kind: Kind,
  seed: Int?,
) {
  period = 4 + Int(spacing) % 9
  setup = Setup { faults: recurring(kind, period, Int(phase) % period, drift.harm), seed }
  expect listed(setup.scan()) == setup.planted()
}

test "in attenuations, views that are off by a tenth are found alone, however often they recur" {
  (period, gain) = each((10, 1.1), (10, 0.9), (4, 1.1), (5, 1.1), (8, 1.1))
  faults = recurring(:views, period, 0, :times(gain))
  setup = Setup { ..turned, faults, quantity: :attenuation, seed: each(1..4) }
  expect listed(setup.scan()) == setup.planted()
}

test "weak or strong views are found alone, in a run or recurring, however much air there is" (
  seed: Int,
  arc: Arc,
  quantity: Quantity,
  drift: Drift,
  run: Place,
) {
  var rng = random.new(seed)
  period = 4 + rng.below(9)
  faults =
    each([run.in_views(22, drift.harm)], recurring(:views, period, rng.below(period), drift.harm))
  setup = Setup { ..any_object(edit rng, arc, quantity), faults }
  expect listed(setup.scan()) == setup.planted()
}

test "a strong first view that recurs is found in half a turn, where the air's noise hid it" {
  setup = Setup {
    ..cylinder_with_pin(71.35782174585106),
    faults: recurring(:views, 6, 0, :times(1.1)),
    seed: 443774,
    offset: 5.852519754702143,
    bearing: 110.40181125799498,
    density: 0.013435152989373134,
    axis: 139.8940245145427,
    shape: Geometry { ..turned.shape, arc: :half },
    quantity: :attenuation,
  }

  expect listed(setup.scan()) == ([], lines_where(180, view => view % 6 == 0))
}
