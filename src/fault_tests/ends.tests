// The first line and the last are judged fairly, though they have neighbors on just one side.
import random
import ../plain_scan { Fault, Harm, Setup, as_attenuations, changed, in_each, turned }
import ./helpers { Failure, check_listed, listed }

test "sound views aren't blamed when the first, the last and one more are dropped" {
  check_listed(in_each(:views, [0, 9, 179], :set_to(0.0)))
}

test "sound detectors aren't blamed when those at both ends and one more are dead" {
  check_listed(in_each(:detectors, [0, 9, 255], :set_to(0.0)))
}

test "failed lines at both ends of the scan, and any fault between them, are found alone" (
  ends: (u8, u8),
  place: u8,
  is_dark: Bool,
  is_run: Bool,
  seed: Int?,
) {
  var rng = random.new(Int(place))
  last = if is_run { 179 } else { 255 }
  (start, end) = (Int(ends.0) % 4, last - Int(ends.1) % 4)
  between = if rng.chance(0.5) { start + 2 + Int(place) % 40 } else { end - 2 - Int(place) % 40 }
  failed: Harm = if is_dark { :times(0.002) } else { :set_to(0.0) }
  parts = [(0, start, failed), (between, between, each(failed, :times(0.5))), (end, last, failed)]
  faults = parts.map(((from, to, harm)) => {
    if is_run { Fault.in_views(from, to, harm) } else { :in_detectors(from, to, harm) }
  })

  setup = Setup { faults, seed }
  expect listed(setup.scan()) == setup.planted()
}

// The first view or the last has this gain, and a run of dropped views starts so far from it.
fn dim_at_an_end(is_last: Bool, gain: F64, gap: Size, run: Size) -> List<Fault> {
  (end, first) = if is_last { (179, 180 - gap - run) } else { (0, gap) }
  [:in_views(end, end, :times(gain)), :in_views(first, first + run - 1, :set_to(0.0))]
}

test "a dim first or last view is found, though a run of dropped ones lies near it" {
  faults = dim_at_an_end(each(false, true), each(0.95, 0.97), 4, 4)
  setup = Setup { ..turned, faults, seed: each(none, 1) }
  expect listed(setup.scan()) == setup.planted()
}

test "a first or last view that's off by a twentieth is found alone, near any dropped run" (
  is_last: Bool,
  is_dim: Bool,
  gap: u8,
  run: u8,
  seed: Int,
) {
  gain = if is_dim { 0.95 } else { 1.05 }
  faults = dim_at_an_end(is_last, gain, 3 + Int(gap) % 6, 1 + Int(run) % 12)
  setup = Setup { ..turned, faults, seed }
  expect listed(setup.scan()) == setup.planted()
}

test "the sound detectors between a faint first one and a dead block aren't blamed" {
  faults: List<Fault> = [:in_detectors(0, 0, :times(0.95)), :in_detectors(5, 8, :set_to(0.0))]
  setup = Setup { ..turned, faults, seed: each(none, 1, 2, 3) }
  expect listed(setup.scan()) == ([0, 5, 6, 7, 8], [])
}

test "a first or last detector that's off by a twentieth is found alone, near any failed block" (
  seed: Int,
  is_last: Bool,
  failure: Failure,
) {
  var rng = random.new(seed)
  (gap, size) = (3 + rng.below(8), 1 + rng.below(8))
  (end, first) = if is_last { (255, 256 - gap - size) } else { (0, gap) }
  faults: List<Fault> = [
    :in_detectors(end, end, :times(each(0.95, 1.05))),
    :in_detectors(first, first + size - 1, failure.harm),
  ]
  setup = Setup { ..turned, faults, seed }
  expect listed(setup.scan()) == setup.planted()
}

test "a weak first detector isn't taken for the air, in attenuations whose air reads above 0" {
  counts = changed(Setup { seed: 1 }.scan(), (_, _, reading) => min(reading, 39_000))
  scan = changed(as_attenuations(counts), (_, detector, reading) => {
    if detector == 0 { reading / 2 } else { reading }
  })

  expect listed(scan) == ([0], [])
}
