// A block of detectors, or a run of views, is found at any width if it's dead, stuck or dark.
import random
import ../faults { find }
import ../phantom
import ../plain_scan { Fault, Place, Setup, changed, off_until, run_of, scan_by }
import ./helpers { Failure, check_listed, faults_with, listed }

test "dead detectors are found, side by side and at the ends of the row" {
  dead = run_of(each(0, 30, 84), each(1, 2, 12))
  found = faults_with(dead.map(detector => phantom.Fault.detector_gain(detector, 0.0)))
  expect found.suspects == dead and found.bad_views.is_empty()
}

test "a run of dropped or dark views is found, even at the ends of the scan" {
  dropped = run_of(each(0, 30, 64), each(1, 8))
  gain = each(0.0, 0.002)
  found = faults_with(dropped.map(view => phantom.Fault.view_gain(view, gain)))
  expect found.bad_views == dropped and found.suspects.is_empty()
}

test "a stuck module at the end of the row is found" {
  check_listed([:in_detectors(240, 255, :set_to(12345.0))])
}

test "a block is found if it's stuck between the levels on its two sides, or touches a dead one" {
  check_listed([
    :in_detectors(40, 71, :set_to(20000.0)),
    :in_detectors(150, 159, :set_to(0.0)),
    :in_detectors(160, 175, :times(0.8)),
  ])
}

test "a dark block is found although it hides nearly all of the object" {
  check_listed([:in_detectors(43, 230, :times(0.002))])
}

test "a wide dark block that starts at the middle of the cylinder is found" {
  check_listed([:in_detectors(139, 214, :times(0.002))])
}

test "a failed block or run is found whole and alone, even if it's most of the scan" (
  place: Place,
  failure: Failure,
  is_run: Bool,
  seed: Int?,
) {
  fault = if is_run {
    place.in_views(150, failure.harm)
  } else {
    place.in_detectors(220, failure.harm)
  }

  setup = Setup { faults: [fault], seed }
  expect listed(setup.scan()) == setup.planted()
}

test "a dead block is found although a dropped view crosses it" {
  found = find(scan_by(12, 30, (view, detector) => {
    if view == 3 {
      0
    } else if 10 <= detector < 16 {
      777
    } else {
      u16(5000 + 100 * view + detector)
    }
  }))

  expect found.suspects == run_of(10, 6) and found.bad_views == [3]
}

test "dropped views are found although a stuck detector crosses them" {
  faults: List<Fault> = [:in_views(100, 107, :set_to(0.0)), :in_detectors(60, 60, :set_to(65535.0))]
  expect listed(Setup { faults, seed: each(none, 1) }.scan()) == ([60], run_of(100, 8))
}

test "any failed run of views is found, whatever failed block crosses it" (
  run: (Place, Failure),
  block: (Place, Failure),
  is_run_first: Bool,
  seed: Int?,
) {
  var faults: List<Fault> = [run.0.in_views(80, run.1.harm), block.0.in_detectors(64, block.1.harm)]
  if not is_run_first { faults.reverse() }
  setup = Setup { faults, seed }
  expect find(setup.scan()).bad_views == setup.planted().1
}

test "sound views aren't blamed beside a long stuck run" {
  setup = Setup { faults: [:in_views(90, 127, :set_to(12345.0))] }
  expect listed(setup.scan()) == ([], run_of(90, 38))
}

test "a dead block doesn't make a bad view of the one where the shadow turns back" {
  setup = Setup { faults: [:in_detectors(13, 28, :set_to(0.0))] }
  expect listed(setup.scan()) == (run_of(13, 16), [])
}

test "nothing sound is blamed beside a dead block or a dropped run" (
  place: Place,
  is_run: Bool,
  seed: Int?,
) {
  fault = if is_run {
    place.in_views(80, :set_to(0.0))
  } else {
    place.in_detectors(100, :set_to(0.0))
  }

  setup = Setup { faults: [fault], seed }
  expect listed(setup.scan()) == setup.planted()
}

test "a dead block is found although some of its detectors give a stray count" {
  scan = changed(Setup { seed: each(none, 1) }.scan(), (view, detector, reading) => {
    if not (150 <= detector < 174) { return reading }
    if view == detector - 100 and detector % 3 == 2 { 30_000 } else { 0 }
  })

  expect listed(scan) == (run_of(150, 24), [])
}

test "a few stray counts don't hide any part of a dead block or a dropped run" (
  place: Place,
  is_run: Bool,
  strays: Int,
  seed: Int?,
) {
  var rng = random.new(strays)
  (first, last) = if is_run { place.among(180, 22) } else { place.among(256, 32) }
  scan = changed(Setup { seed }.scan(), (view, detector, reading) => {
    if not (first <= (if is_run { view } else { detector }) <= last) { return reading }
    if rng.chance(0.002) { u16(rng.below(65536)) } else { 0 }
  })

  failed = run_of(first, last - first + 1)
  expect listed(scan) == if is_run { ([], failed) } else { (failed, []) }
}

test "sound detectors aren't blamed beside a block that's dead in only most of the views" {
  dead = run_of(180, 30)
  expect listed(off_until(Setup { seed: each(none, 1) }.scan(), 130, dead, 0)) == (dead, [])
}

test "any block that's dead in most of the views is found whole and alone" (
  place: Place,
  extra: u8,
  seed: Int?,
) {
  // A wide block hides the most of the slope.
  (first, last) = each(place, Place { ..place, size: 31 }).among(256, 32)
  dead = run_of(first, last - first + 1)
  expect listed(off_until(Setup { seed }.scan(), 179 - Int(extra) % 89, dead, 0)) == (dead, [])
}
