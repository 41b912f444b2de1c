// Lines that jump about at random are found, and don't pass for each other's noise.
import ../plain_scan { Fault, Harm, Place, Setup }
import ./helpers { check_listed, listed }

test "a long run of garbled views, or a wide block of garbled detectors, is found" {
  harm: Harm = :garbled(0.0, 65535.0)
  check_listed([each(:in_views(100, 119, harm), :in_detectors(110, 139, harm))])
}

test "any garbled run or block is found whole and alone" (
  place: Place,
  highest: u16,
  is_run: Bool,
  seed: Int?,
) {
  harm: Harm = :garbled(0.0, F64(highest))
  fault = if is_run { place.in_views(22, harm) } else { place.in_detectors(32, harm) }
  setup = Setup { faults: [fault], seed }
  expect listed(setup.scan()) == setup.planted()
}

test "a run of dropped views is found whole, although they hold the detectors' dark noise" {
  setup = Setup { faults: [:in_views(100, 119, :garbled(2600.0, 3904.0))], seed: 1 }
  expect listed(setup.scan()) == setup.planted()
}

test "a dark run or block is found whole, even if one line of it is too noisy to look flat" (
  place: Place,
  is_run: Bool,
  seed: Int,
) {
  (first, last) = place.among(if is_run { 180 } else { 256 }, 8)
  noisiest = each(first..last + 1)
  (dark, noisier) = (Harm.garbled(2600.0, 3600.0), Harm.garbled(2300.0, 3900.0))
  faults: List<Fault> = if is_run {
    [:in_views(first, last, dark), :in_views(noisiest, noisiest, noisier)]
  } else {
    [:in_detectors(first, last, dark), :in_detectors(noisiest, noisiest, noisier)]
  }

  setup = Setup { faults, seed }
  expect listed(setup.scan()) == setup.planted()
}
