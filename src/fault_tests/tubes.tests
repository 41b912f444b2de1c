// The wall of a centered tube may be suspected, but the air beside it isn't.
import random
import ../faults { find }
import ../geometry { Arc, Geometry }
import ../objects { hollow, lopsided, near_the_axis }
import ../plain_scan { Fault, Setup }
import ../scan { Quantity }
import ./helpers { listed }

// Returns the suspects that are more than three detectors outside of a centered object's shadow.
fn suspects_in_air(setup: Setup) -> List<Size> {
  axis = F64(setup.shape.detectors - 1) / 2.0
  find(setup.scan()).suspects.filter(detector => (F64(detector) - axis).abs() > setup.radius + 3.0)
}

test "the air beside a centered tube isn't suspected" {
  setup = Setup { ..hollow, seed: each(1, none) }
  expect suspects_in_air(setup).is_empty() and find(setup.scan()).bad_views.is_empty()
}

test "the air isn't suspected beside a wall that's steepest in its middle" {
  shape = Geometry { ..lopsided.shape, arc: :full }
  setup = Setup { ..hollow, shape, radius: 50.64, bore: 47.57, density: 0.0268, seed: each(1..4) }
  expect suspects_in_air(setup).is_empty()
}

test "the air beside any centered tube isn't suspected, in counts or attenuations" (
  seed: Int,
  arc: Arc,
  quantity: Quantity,
) {
  var rng = random.new(seed)

  // Thin walls leave the sharpest steps, so each draw tries several.
  for _ in 0..8 {
    cylinder = near_the_axis(edit rng, arc)
    radius = 36.0 + 24.0 * rng.float()
    bore = radius - 0.7 * (3.0 * rng.float()).exp()
    density = 0.01 + 0.05 * rng.float()
    expect suspects_in_air(Setup { ..cylinder, radius, bore, offset: 0.0, density, quantity })
      .is_empty()
  }
}

test "a weak block is found at one end of the row or at both, with or without a tube" {
  (left, right) =
    (Fault.in_detectors(0, 15, :times(0.8)), Fault.in_detectors(240, 255, :times(0.8)))
  faults: List<Fault> = each([left], [left, right])
  plain = Setup { faults, seed: 1 }
  expect listed(plain.scan()) == plain.planted()

  // The wall itself may be suspected.
  (suspects, bad_views) = listed(Setup { ..hollow, faults, seed: 1 }.scan())
  off_the_wall = suspects.filter(detector => not (28 <= min(detector, 255 - detector) <= 32))
  expect (off_the_wall, bad_views) == plain.planted()
}
