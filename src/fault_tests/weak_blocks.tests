// A block of detectors, or a run of views, is found whole and alone if it's too weak or too strong.
import ../phantom
import ../plain_scan { Fault, Harm, Place, Setup, run_of }
import ./helpers { Drift, blames_nothing_sound, check_listed, faults_with, listed }

test "up to three weak detectors side by side are found, and their neighbors aren't blamed" {
  weak = run_of(each(25, 48), each(1, 2, 3))
  expect faults_with(weak.map(detector => phantom.Fault.detector_gain(detector, 0.7))).suspects
    == weak
}

test "a weak module is found" { check_listed([:in_detectors(80, 95, :times(0.8))]) }

test "a narrow weak block and a wide strong one are found" {
  check_listed([:in_detectors(70, 73, :times(0.5)), :in_detectors(144, 175, :times(1.1))])
}

test "runs of dim views are found" {
  check_listed([:in_views(0, 4, :times(0.6)), :in_views(100, 107, :times(0.6))])
}

test "a weak module and a dim run that crosses it are found" {
  check_listed([:in_detectors(80, 95, :times(0.8)), :in_views(100, 107, :times(0.6))])
}

test "a run of views is found if the tube dips by degrees" {
  gains =
    each([0.9, 0.8, 0.7, 0.6, 0.6, 0.7, 0.8, 0.9], [0.5, 0.6, 0.7, 0.75, 0.8, 0.84, 0.87, 0.9])
  check_listed(List.filled_by(8, step => Fault.in_views(40 + step, 40 + step, :times(gains[step]))))
}

test "a module is found if its detectors are weak by different amounts" {
  gains = [0.8, 0.6, 0.85, 0.7, 0.5, 0.9, 0.65, 0.75]
  check_listed(
    List.filled_by(8, step => Fault.in_detectors(70 + step, 70 + step, :times(gains[step])))
  )
}

test "a block is found on a centered cylinder, and in the air around a pin" {
  (radius, offset) = each((100.0, 0.0), (12.0, 60.0))
  first = each(0, 20, 112)
  setup = Setup {
    faults: [:in_detectors(first, first + 31, :times(0.9))],
    radius,
    offset,
    seed: each(none, 1),
  }

  expect listed(setup.scan()) == setup.planted()
}

test "blocks that lie close together in the air are told apart" {
  check_listed([:in_detectors(0, 0, :times(0.9)), :in_detectors(1, 16, :times(1.1))])
  check_listed([:in_detectors(0, 6, :times(0.9)), :in_detectors(13, 28, :times(1.1))])
  check_listed([:in_detectors(0, 10, :times(1.1)), :in_detectors(15, 30, :times(0.5))])
}

test "any weak or strong block, and any such run across it, are found whole and alone" (
  block: (Place, Drift),
  run: (Place, Drift),
  seed: Int?,
) {
  setup = Setup {
    faults: [block.0.in_detectors(32, block.1.harm), run.0.in_views(22, run.1.harm)],
    seed,
  }

  expect listed(setup.scan()) == setup.planted()
}

test "the sound lines between two weak or strong blocks aren't blamed" (
  place: Place,
  drifts: (Drift, Drift),
  gap: u8,
  is_run: Bool,
  seed: Int?,
) {
  (first, last) = place.among(if is_run { 150 } else { 226 }, 22)
  next = last + 1 + Int(gap) % 8
  faults: List<Fault> = if is_run {
    [:in_views(first, last, drifts.0.harm), :in_views(next, next + 15, drifts.1.harm)]
  } else {
    [:in_detectors(first, last, drifts.0.harm), :in_detectors(next, next + 15, drifts.1.harm)]
  }

  setup = Setup { faults, seed }
  expect listed(setup.scan()) == setup.planted()
}

test "sound detectors aren't blamed beside a block that's too faint to report" {
  expect blames_nothing_sound(Setup { faults: [:in_detectors(80, 95, :times(0.97))] })
}

test "nothing sound is blamed beside a faint block, or one that takes half of the scan" (
  place: Place,
  percent: u8,
  is_run: Bool,
  seed: Int?,
) {
  harm: Harm = :times(F64(80 + Int(percent) % 41) / 100.0)
  fault = if is_run { place.in_views(89, harm) } else { place.in_detectors(127, harm) }
  expect blames_nothing_sound(Setup { faults: [fault], seed })
}
