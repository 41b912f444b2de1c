import random

fn samples_over(degrees: F64, noise: F64, seed: Int) -> List<Sample> {
  var rng = random.new(seed)
  List.filled_by(40, step => {
    angle = 10.0 + degrees * F64(step) / 40.0
    value = 139.8 + 30.0 * (angle - 25.0).to_radians().cos() + noise * rng.normal()
    Sample { degrees: angle, value }
  })
}

test "a wave's center is found from any part of a turn" {
  found = fit(samples_over(each(90.0, 180.0, 360.0), 0.0, 1))
  expect found.center.is_near(139.8, 1e-6) and found.error < 1e-6
}

test "the error is about how far the center is out, over many fits" {
  degrees = each(90.0, 180.0, 360.0)
  fits = List.filled_by(400, seed => fit(samples_over(degrees, 1.0, seed)))
  actual = mean(fits.map(found => (found.center - 139.8).powi(2))).sqrt()
  expect 0.9 < mean(fits.map(found => found.error)) / actual < 1.1
}

test "a stray is left out, even among a few samples, and noise isn't" {
  var samples = samples_over(each(180.0, 360.0), 0.1, 1).chunks(each(1, 3)).map(chunk => chunk[0])
  expect without_strays(samples, 0.25).size == samples.size
  stray = each(0, 5, samples.size - 1)
  samples[stray].value += 20.0
  kept = without_strays(samples, 0.25)
  expect kept.size == samples.size - 1 and fit(kept).center.is_near(139.8, 0.3)
}
