// A single detector is found if it's off by 3%, and its neighbors aren't blamed.
import random
import ../geometry { Geometry }
import ../plain_scan { Fault, Harm, Setup, in_each, off_until, recurring }
import ./helpers { blames_nothing_sound, check_listed, listed }

test "a detector that's off by 3% is found alone, in the air, on the slope and in the middle" {
  detector = each(2, 19, 28, 37, 70, 127, 218, 253)
  check_listed([:in_detectors(detector, detector, :times(each(0.97, 1.03)))])
}

test "faint detectors are found among dropped views" {
  check_listed(
    in_each(:detectors, [34, 170], :times(0.97))
      + in_each(:detectors, [90], :times(1.03))
      + [:in_views(100, 103, :set_to(0.0))]
  )
}

test "faint detectors are found two apart, beside a dead one, and every fourth" {
  check_listed(in_each(:detectors, [60, 62], :times(0.97)))
  check_listed(
    in_each(:detectors, [60], :set_to(0.0)) + in_each(:detectors, [each(61, 62)], :times(1.03))
  )
  check_listed(recurring(:detectors, 4, 1, :times(0.97)))
}

// Returns a gain that's off by 3% or a little more, either way.
fn faint(edit rng: random.Rng) -> Harm {
  size = if rng.chance(0.5) { 0.03 } else { 0.03 + 0.07 * rng.float() }
  :times(if rng.chance(0.5) { 1.0 - size } else { 1.0 + size })
}

test "any faint detector is found alone in 90 views, with noise of up to 1%" (seed: Int) {
  var rng = random.new(seed)
  detector = rng.below(256)
  setup = Setup {
    faults: [:in_detectors(detector, detector, faint(edit rng))],
    seed: if rng.chance(0.8) { seed } else { none },
    shape: Geometry { views: 90, detectors: 256, arc: :full },
    // At the most, 10,000 counts get through the middle.
    density: 0.004 + 0.0098 * rng.float(),
  }

  expect listed(setup.scan()) == ([detector], [])
}

test "a faint detector is found if it's off in most of the views, and never if it's half" (
  detector: u8,
  seed: Int,
) {
  var rng = random.new(seed)
  percent = 100 + (3 + rng.below(8)) * if rng.chance(0.5) { 1 } else { -1 }
  (wrong, noise, is_suspect) =
    each<(Int, Int?, Bool)>((90, none, false), (70, seed, false), (140, seed, true))
  scan = off_until(Setup { seed: noise }.scan(), wrong, [Size(detector)], percent)
  expect listed(scan) == (if is_suspect { [Size(detector)] } else { [] }, [])
}

test "sound detectors aren't blamed among faint ones" (gap: u8, place: u8, seed: Int) {
  var rng = random.new(seed)
  first = 40 + Int(place) % 170
  faults = in_each(:detectors, [first, first + 1 + Int(gap) % 7], faint(edit rng))
  expect blames_nothing_sound(Setup { faults, seed })
}

test "a faint detector on a centered rim may be missed, but gets no neighbor blamed" {
  detector = each(23..35)
  faults = in_each(:detectors, [detector], :times(each(0.97, 1.03)))
  expect blames_nothing_sound(Setup { faults, offset: 0.0, seed: each(none, 1) })
}

test "a sound detector isn't taken for a faint one between faint blocks, or past one at an end" {
  faults: List<Fault> = each(
    [:in_detectors(50, 59, :times(0.97)), :in_detectors(61, 62, :times(0.97))],
    [:in_detectors(206, 254, :times(0.95))],
    [:in_detectors(2, 86, :times(1.06))],
  )
  expect blames_nothing_sound(Setup { faults, seed: each(none, 1) })
}
