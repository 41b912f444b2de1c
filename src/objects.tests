// The test objects that several files plant faults in, some of them drawn at random.
import random
import ./geometry { Arc, Geometry }
import ./plain_scan { Rod, Setup }
import ./scan { Quantity }

// A tube that's centered on the axis.
pub const hollow = Setup { offset: 0.0, bore: 95.0, density: 0.02 }

// This cylinder stays to one side of the axis all through its half turn, so its rims hardly move,
// and don't mirror each other.
pub const lopsided = Setup {
  shape: Geometry { views: 90, detectors: 128, arc: :half },
  radius: 50.75,
  offset: 2.0,
  bearing: 90.0,
  density: 0.025,
}

pub fn cylinder_with_pin(radius: F64) -> Setup {
  pin = Rod { x: -0.7 * radius, y: -0.2 * radius, radius: 4.0, density: 0.1 }
  Setup { radius, rods: [pin] }
}

// Draws a cylinder that's only a little off center, since those leave the most misleading steps.
pub fn near_the_axis(edit rng: random.Rng, arc: Arc) -> Setup {
  Setup {
    ..lopsided,
    shape: Geometry { ..lopsided.shape, arc },
    radius: 24.0 + 32.0 * rng.float(),
    offset: 2.0 + 6.0 * rng.float(),
    bearing: 360.0 * rng.float(),
    seed: if rng.chance(0.8) { rng.below(1000) } else { none },
  }
}

// Draws the noise, the object's bearing, and an axis within about a dozen detectors of the middle.
pub fn placed_anywhere(edit rng: random.Rng, object: Setup, arc: Arc) -> Setup {
  Setup {
    ..object,
    seed: rng.below(1_000_000),
    bearing: 360.0 * rng.float(),
    axis: 115.0 + 25.0 * rng.float(),
    shape: Geometry { ..object.shape, arc },
  }
}

// Draws a cylinder with a pin, whose shadow covers from half of the row to three quarters.
pub fn any_object(edit rng: random.Rng, arc: Arc, quantity: Quantity) -> Setup {
  radius = 64.0 + 30.0 * rng.float()
  (offset, density) = (5.0 + 10.0 * rng.float(), (0.6 + 0.7 * rng.float()) / radius)
  placed_anywhere(edit rng, Setup { ..cylinder_with_pin(radius), offset, density, quantity }, arc)
}
