import random

// The shadows of cylinders, each given by its center and its radius, with noise of 1%.
fn profile_of(cylinders: [(F64, F64)], density: F64, seed: Int?) -> List<F64> {
  var rng = random.new(seed else 0)
  List.filled_by(256, at => {
    depth = cylinders.sum(((center, radius)) => {
      density * max(0.0, radius * radius - (F64(at) - center).powi(2)).sqrt()
    })

    depth - 9.0 + if seed is none { 0.0 } else { 0.01 * rng.normal() }
  })
}

fn shadow_in(profile: [F64]) -> Shadow { find(profile, faintest(profile)) }

test "a shadow's middle is its center of mass, whatever the level of the air" {
  (cylinders, expected) = each<(List<(F64, F64)>, F64)>(
    ([(139.8, 90.0)], 139.8),
    ([(20.3, 5.0)], 20.3),
    ([(50.0, 10.0), (200.0, 20.0)], 170.0),
  )
  expect shadow_in(profile_of(cylinders, 0.1, each(none, 1))) is :whole(middle, _)
    and middle.is_near(expected, 0.3)
}

test "noise alone makes no shadow" (seed: Int?) {
  expect shadow_in(profile_of([], 0.0, seed)) is :missing
}

test "a shadow has to leave a 64th of the row clear, and one detector more" {
  (center, is_off) = each((94.0, false), (93.0, true), (161.0, false), (162.0, true), (200.0, true))
  expect (shadow_in(profile_of([(center, 90.0)], 0.01, each(none, 1))) is :runs_off) == is_off
}

test "a shadow that runs off both ends alike is told by their slopes" {
  (radius, fills) = each((123.0, false), (130.0, true), (1000.0, true))
  expect fills_the_row(profile_of([(127.5, radius)], 0.005, none)) == fills
}
