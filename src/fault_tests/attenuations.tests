// Blocks are found in attenuations too, where air reads only noise and a gain may be an offset.
import random
import ../faults { find }
import ../geometry { Geometry }
import ../grid { lines_where }
import ../objects { any_object, cylinder_with_pin }
import ../plain_scan { Fault, Place, Setup, as_attenuations, changed, recurring, run_of }
import ../scan { Scan }
import ./helpers { Drift, listed }

test "a scan of attenuations has its blocks found, and its air left alone" {
  scan = changed(Setup {}.scan(), (_, detector, reading) => {
    attenuation = 40000 - reading
    if detector >= 240 {
      12345
    } else if 80 <= detector < 96 {
      attenuation / 2
    } else {
      attenuation
    }
  })

  expect listed(Scan { ..scan, quantity: :attenuation }) == (run_of(80, 16) + run_of(240, 16), [])
}

test "noise in the air of a scan of attenuations makes no run of bad views" {
  faults: List<Fault> = each([], [:in_views(62, 62, :times(0.5))], [:in_views(62, 69, :times(0.8))])
  setup = Setup {
    faults,
    seed: each(1..9),
    shape: Geometry { views: 180, detectors: 128, arc: :full },
    radius: 30.0,
    density: 0.055,
    quantity: :attenuation,
  }

  expect listed(setup.scan()) == setup.planted()
}

// Returns the scan in attenuations, with its faults put in before the logarithm or after it.
fn attenuated(setup: Setup, is_in_counts: Bool) -> Scan {
  if is_in_counts {
    as_attenuations(Setup { ..setup, quantity: :counts }.scan())
  } else {
    Setup { ..setup, quantity: :attenuation }.scan()
  }
}

// How far outside the cylinder's rim a detector is, on average over a full turn.
fn past_the_rim(setup: Setup, detector: Int) -> F64 {
  (F64(detector) - (setup.axis else panic("it's drawn"))).abs() - setup.radius
}

test "in attenuations, a block in the shadow is found alone, whenever its gain was put in" (
  seed: Int,
  drift: Drift,
  is_in_counts: Bool,
) {
  // A step of a tenth can be lost in the steep edge, as LIMITS.md says.
  clearance = if drift is :barely_weak | :barely_strong { 12.0 } else { 4.0 }
  var rng = random.new(seed)
  var setup = any_object(edit rng, :full, :counts)
  inside = lines_where(256, detector => past_the_rim(setup, detector) < -setup.offset - clearance)
  size = 2 + rng.below(31)
  first = inside[rng.below(inside.size - size)]
  setup.faults = [:in_detectors(first, first + size - 1, drift.harm)]
  expect listed(attenuated(setup, is_in_counts)) == setup.planted()
}

test "in attenuations, a block is found whole where it ends on a steep slope, or reads 0" {
  on_the_slope = Setup {
    ..cylinder_with_pin(70.69822649851699),
    faults: [:in_detectors(164, 180, :times(1.1))],
    seed: 87234,
    offset: 7.452607248617015,
    bearing: 159.75899254206803,
    density: 0.009330875971025776,
    axis: 122.66679244847188,
  }

  reads_zero = Setup {
    ..cylinder_with_pin(70.18383476486886),
    faults: [:in_detectors(184, 196, :times(1.5))],
    seed: 649936,
    offset: 5.139188438229435,
    bearing: 114.89620504180745,
    density: 0.010106692993301187,
    axis: 136.29448842368632,
  }

  (setup, is_in_counts) = each((on_the_slope, false), (reads_zero, true))
  expect listed(attenuated(setup, is_in_counts)) == setup.planted()
}

// A fault on the rim may get the rim blamed, as LIMITS.md says.
test "in attenuations, nothing sound is blamed away from the rim, beside a block or single faults" (
  seed: Int,
  drift: Drift,
  is_in_counts: Bool,
  place: Place,
) {
  var rng = random.new(seed)
  var setup = any_object(edit rng, :full, :counts)
  period = 6 + rng.below(7)
  setup.faults =
    each([place.in_detectors(32, drift.harm)], recurring(:detectors, period, 2, drift.harm))

  faulty = setup.planted().0
  expect find(attenuated(setup, is_in_counts)).suspects.all(suspect => {
    faulty.has(suspect) or -setup.offset - 12.0 < past_the_rim(setup, suspect) < setup.offset
  })
}
