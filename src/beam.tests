import random

// Returns the shade that's found for a cylinder in a beam that has this one, with a little noise.
fn shade_for(true_shade: fn(F64) -> F64, seed: Int) -> List<F64>? {
  var rng = random.new(seed)
  profile = List.filled_by(256, at => {
    depth = 0.01 * max(0.0, 90.0 * 90.0 - (F64(at) - 139.8).powi(2)).sqrt()
    depth + true_shade(F64(at)) + 0.0005 * rng.normal()
  })

  shade(List.filled_by(256, at => Size(at)), profile, 0.02)
}

test "level air has no shade, however noise leans" {
  expect shade_for(_ => -9.0, each(1..20)) is none
}

test "a curve in the air is carried on behind the object" {
  found = shade_for(at => 0.05 * ((at - 120.0) / 128.0).powi(2), 1) else panic("it's uneven")
  expect (found[56] - found[120]).is_near(0.0125, 0.001)
  expect (found[184] - found[120]).is_near(0.0125, 0.001)
}
