import random
import ./geometry { Arc, Geometry }
import ./objects { any_object, cylinder_with_pin, lopsided, near_the_axis }
import ./phantom
import ./plain_scan {
  Fault, Harm, Place, Setup, as_attenuations, changed, in_each, off_until, recurring, run_of,
  scan_by, turned, with_repeats,
}
import ./fault_tests/helpers {
  Drift, Failure, blames_nothing_sound, check_listed, faults_with, listed,
}

test "a made-up scan's faults are found, and no others" (seed: Int, arc: Arc, extra: u8) {
  shape = Geometry { views: 64 + Int(extra) % 16, detectors: 64 + Int(extra) / 4, arc }
  var detectors = List<Size>(), views = List<Size>()
  for fault in phantom.choose_faults(shape, seed) {
    match fault {
      :detector_gain(detector, _) | :detector_flicker(detector) => detectors.push(detector)
      :view_gain(view, _) => views.push(view)
    }
  }

  found = find(phantom.make_up(shape, seed))
  expect found.suspects == detectors.sorted() and found.bad_views == views.sorted()
}

test "a detector is suspected only if it's off in more than half of the views" {
  (views, wrong, is_suspect) = each((10, 5, false), (10, 6, true), (11, 5, false), (11, 6, true))
  found = find(scan_by(views, 20, (view, detector) => {
    u16(1000 + 10 * detector + if detector == 8 and view < wrong { 500 } else { 0 })
  }))

  expect found.detector_verdicts[8].disagreements == wrong
  expect found.suspects == if is_suspect { [8] } else { [] }
  expect found.bad_views.is_empty()
}

test "a view is bad only if it's off at more than a quarter of the detectors" {
  (wrong, is_bad) = each((5, false), (6, true), (20, true))
  found = find(scan_by(15, 20, (view, detector) => {
    u16(1000 + 10 * detector + if view == 4 and detector < wrong { 500 } else { 0 })
  }))

  expect found.bad_views == if is_bad { [4] } else { [] }
  expect found.suspects.is_empty()
}

test "whatever one row holds, no detector is blamed for it" (row: [u16; 16], place: u8) {
  found = find(scan_by(12, 16, (view, detector) => {
    if view == Int(place) % 12 { row[detector] } else { u16(1000 + 10 * detector + view) }
  }))

  expect found.suspects.is_empty()
}

test "dead detectors are found, side by side and at the ends of the row" {
  dead = run_of(each(0, 30, 84), each(1, 2, 12))
  found = faults_with(dead.map(detector => phantom.Fault.detector_gain(detector, 0.0)))
  expect found.suspects == dead and found.bad_views.is_empty()
}

test "up to three weak detectors side by side are found, and their neighbors aren't blamed" {
  weak = run_of(each(25, 48), each(1, 2, 3))
  expect faults_with(weak.map(detector => phantom.Fault.detector_gain(detector, 0.7))).suspects
    == weak
}

test "a run of dropped or dark views is found, even at the ends of the scan" {
  dropped = run_of(each(0, 30, 64), each(1, 8))
  gain = each(0.0, 0.002)
  found = faults_with(dropped.map(view => phantom.Fault.view_gain(view, gain)))
  expect found.bad_views == dropped and found.suspects.is_empty()
}

test "a dead block is found although a dropped view crosses it" {
  found = find(scan_by(12, 30, (view, detector) => {
    if view == 3 {
      0
    } else if 10 <= detector < 16 {
      777
    } else {
      u16(5000 + 100 * view + detector)
    }
  }))

  expect found.suspects == run_of(10, 6) and found.bad_views == [3]
}

test "a scan of any size can be searched, even if it's blank" {
  views = each(1..5)
  detectors = each(1..5)
  found = find(scan_by(views, detectors, (_, _) => 0))
  expect found.suspects.is_empty()
  expect found.bad_views == run_of(0, if detectors > 1 { views } else { 0 })
}

test "dropped views are found although a stuck detector crosses them" {
  faults: List<Fault> = [:in_views(100, 107, :set_to(0.0)), :in_detectors(60, 60, :set_to(65535.0))]
  expect listed(Setup { faults, seed: each(none, 1) }.scan()) == ([60], run_of(100, 8))
}

test "any failed run of views is found, whatever failed block crosses it" (
  run: (Place, Failure),
  block: (Place, Failure),
  is_run_first: Bool,
  seed: Int?,
) {
  var faults: List<Fault> = [run.0.in_views(80, run.1.harm), block.0.in_detectors(64, block.1.harm)]
  if not is_run_first { faults.reverse() }
  setup = Setup { faults, seed }
  expect find(setup.scan()).bad_views == setup.planted().1
}

test "sound views aren't blamed beside a long stuck run" {
  setup = Setup { faults: [:in_views(90, 127, :set_to(12345.0))] }
  expect listed(setup.scan()) == ([], run_of(90, 38))
}

test "nothing sound is blamed beside a dead block or a dropped run" (
  place: Place,
  is_run: Bool,
  seed: Int?,
) {
  fault = if is_run {
    place.in_views(80, :set_to(0.0))
  } else {
    place.in_detectors(100, :set_to(0.0))
  }

  setup = Setup { faults: [fault], seed }
  expect listed(setup.scan()) == setup.planted()
}

test "a dead block doesn't make a bad view of the one where the shadow turns back" {
  setup = Setup { faults: [:in_detectors(13, 28, :set_to(0.0))] }
  expect listed(setup.scan()) == (run_of(13, 16), [])
}

test "a weak module is found" { check_listed([:in_detectors(80, 95, :times(0.8))]) }

test "a narrow weak block and a wide strong one are found" {
  check_listed([:in_detectors(70, 73, :times(0.5)), :in_detectors(144, 175, :times(1.1))])
}

test "runs of dim views are found" {
  check_listed([:in_views(0, 4, :times(0.6)), :in_views(100, 107, :times(0.6))])
}

test "a stuck module at the end of the row is found" {
  check_listed([:in_detectors(240, 255, :set_to(12345.0))])
}

test "a weak module and a dim run that crosses it are found" {
  check_listed([:in_detectors(80, 95, :times(0.8)), :in_views(100, 107, :times(0.6))])
}

test "any weak or strong block, and any such run across it, are found whole and alone" (
  block: (Place, Drift),
  run: (Place, Drift),
  seed: Int?,
) {
  setup = Setup {
    faults: [block.0.in_detectors(32, block.1.harm), run.0.in_views(22, run.1.harm)],
    seed,
  }

  expect listed(setup.scan()) == setup.planted()
}

test "a failed block or run is found whole and alone, even if it's most of the scan" (
  place: Place,
  failure: Failure,
  is_run: Bool,
  seed: Int?,
) {
  fault = if is_run {
    place.in_views(150, failure.harm)
  } else {
    place.in_detectors(220, failure.harm)
  }

  setup = Setup { faults: [fault], seed }
  expect listed(setup.scan()) == setup.planted()
}

test "the sound lines between two weak or strong blocks aren't blamed" (
  place: Place,
  drifts: (Drift, Drift),
  gap: u8,
  is_run: Bool,
  seed: Int?,
) {
  (first, last) = place.among(if is_run { 150 } else { 226 }, 22)
  next = last + 1 + Int(gap) % 8
  faults: List<Fault> = if is_run {
    [:in_views(first, last, drifts.0.harm), :in_views(next, next + 15, drifts.1.harm)]
  } else {
    [:in_detectors(first, last, drifts.0.harm), :in_detectors(next, next + 15, drifts.1.harm)]
  }

  setup = Setup { faults, seed }
  expect listed(setup.scan()) == setup.planted()
}

test "a run of views is found if the tube dips by degrees" {
  gains =
    each([0.9, 0.8, 0.7, 0.6, 0.6, 0.7, 0.8, 0.9], [0.5, 0.6, 0.7, 0.75, 0.8, 0.84, 0.87, 0.9])
  check_listed(List.filled_by(8, step => Fault.in_views(40 + step, 40 + step, :times(gains[step]))))
}

test "a module is found if its detectors are weak by different amounts" {
  gains = [0.8, 0.6, 0.85, 0.7, 0.5, 0.9, 0.65, 0.75]
  check_listed(
    List.filled_by(8, step => Fault.in_detectors(70 + step, 70 + step, :times(gains[step])))
  )
}

test "a block is found if it's stuck between the levels on its two sides, or touches a dead one" {
  check_listed([
    :in_detectors(40, 71, :set_to(20000.0)),
    :in_detectors(150, 159, :set_to(0.0)),
    :in_detectors(160, 175, :times(0.8)),
  ])
}

test "a block is found on a centered cylinder, and in the air around a pin" {
  (radius, offset) = each((100.0, 0.0), (12.0, 60.0))
  first = each(0, 20, 112)
  setup = Setup {
    faults: [:in_detectors(first, first + 31, :times(0.9))],
    radius,
    offset,
    seed: each(none, 1),
  }

  expect listed(setup.scan()) == setup.planted()
}

test "a block is suspected only if it's off in more than half of the views" {
  (wrong, is_suspect) = each((90, false), (91, true))
  scan = off_until(Setup { seed: each(none, 1) }.scan(), wrong, run_of(80, 16), 50)
  expect listed(scan) == (if is_suspect { run_of(80, 16) } else { [] }, [])
}

test "a run of views is bad only if it's off at more than a quarter of the detectors" {
  (wrong, is_bad) = each((64, false), (65, true))
  scan = scan_by(80, 256, (view, detector) => {
    u16(5000 + 10 * detector - if 30 <= view < 38 and detector < wrong { 2000 } else { 0 })
  })

  expect listed(scan) == ([], if is_bad { run_of(30, 8) } else { [] })
}

test "a scan of attenuations has its blocks found, and its air left alone" {
  scan = changed(Setup {}.scan(), (_, detector, reading) => {
    attenuation = 40000 - reading
    if detector >= 240 {
      12345
    } else if 80 <= detector < 96 {
      attenuation / 2
    } else {
      attenuation
    }
  })

  expect listed(Scan { ..scan, quantity: :attenuation }) == (run_of(80, 16) + run_of(240, 16), [])
}

test "any readings at all can be searched" (readings: [u16; 60], width: u8, quantity: Quantity) {
  detectors = 1 + Int(width) % 60
  scan =
    scan_by(60 / detectors, detectors, (view, detector) => readings[view * detectors + detector])
  expect find(Scan { ..scan, quantity }).suspects.is_sorted()
}

test "blocks that lie close together in the air are told apart" {
  check_listed([:in_detectors(0, 0, :times(0.9)), :in_detectors(1, 16, :times(1.1))])
  check_listed([:in_detectors(0, 6, :times(0.9)), :in_detectors(13, 28, :times(1.1))])
  check_listed([:in_detectors(0, 10, :times(1.1)), :in_detectors(15, 30, :times(0.5))])
}

test "a dark block is found although it hides nearly all of the object" {
  check_listed([:in_detectors(43, 230, :times(0.002))])
}

test "sound detectors aren't blamed beside a block that's too faint to report" {
  expect blames_nothing_sound(Setup { faults: [:in_detectors(80, 95, :times(0.97))] })
}

test "nothing sound is blamed beside a faint block, or one that takes half of the scan" (
  place: Place,
  percent: u8,
  is_run: Bool,
  seed: Int?,
) {
  harm: Harm = :times(F64(80 + Int(percent) % 41) / 100.0)
  fault = if is_run { place.in_views(89, harm) } else { place.in_detectors(127, harm) }
  expect blames_nothing_sound(Setup { faults: [fault], seed })
}

test "a garbled first view is bad, and no detector is blamed for it" {
  row: [u16; 16] = [0, 15, 16, 58816, 59671, 60299, 60700, 0, 17, 62236, 17, 17, 17, 17, 0, 0]
  scan = scan_by(12, 16, (view, detector) => {
    if view == 0 { row[detector] } else { u16(1000 + 10 * detector + view) }
  })

  expect listed(scan) == ([], [0])
}

test "noise in the air of a scan of attenuations makes no run of bad views" {
  faults: List<Fault> = each([], [:in_views(62, 62, :times(0.5))], [:in_views(62, 69, :times(0.8))])
  setup = Setup {
    faults,
    seed: each(1..9),
    shape: Geometry { views: 180, detectors: 128, arc: :full },
    radius: 30.0,
    density: 0.055,
    quantity: :attenuation,
  }

  expect listed(setup.scan()) == setup.planted()
}

test "a bad view doesn't tip a detector that's off in half of the views into suspicion" {
  scan = scan_by(20, 20, (view, detector) => {
    if view == 15 {
      return if detector % 4 == 0 { 3000 } else { 0 }
    }

    u16(1000 + 10 * detector + if detector == 8 and view < 10 { 500 } else { 0 })
  })

  expect listed(scan) == ([], [15])
}

test "whatever a bad view holds, it neither makes a suspect nor clears one" (row: [u16; 20]) {
  (wrong, is_suspect) = each((10, false), (11, true))
  (suspects, bad_views) = listed(scan_by(20, 20, (view, detector) => {
    if view == 15 { return row[detector] }
    u16(1000 + 10 * detector + if detector == 8 and view < wrong { 500 } else { 0 })
  }))

  if bad_views == [15] {
    expect suspects == if is_suspect { [8] } else { [] }
  }
}

test "a wide dark block that starts at the middle of the cylinder is found" {
  check_listed([:in_detectors(139, 214, :times(0.002))])
}

test "sound views aren't blamed when the first, the last and one more are dropped" {
  check_listed(in_each(:views, [0, 9, 179], :set_to(0.0)))
}

test "sound detectors aren't blamed when those at both ends and one more are dead" {
  check_listed(in_each(:detectors, [0, 9, 255], :set_to(0.0)))
}

test "failed lines at both ends of the scan, and any fault between them, are found alone" (
  ends: (u8, u8),
  place: u8,
  is_dark: Bool,
  is_run: Bool,
  seed: Int?,
) {
  var rng = random.new(Int(place))
  last = if is_run { 179 } else { 255 }
  (start, end) = (Int(ends.0) % 4, last - Int(ends.1) % 4)
  between = if rng.chance(0.5) { start + 2 + Int(place) % 40 } else { end - 2 - Int(place) % 40 }
  failed: Harm = if is_dark { :times(0.002) } else { :set_to(0.0) }
  parts = [(0, start, failed), (between, between, each(failed, :times(0.5))), (end, last, failed)]
  faults = parts.map(((from, to, harm)) => {
    if is_run { Fault.in_views(from, to, harm) } else { :in_detectors(from, to, harm) }
  })

  setup = Setup { faults, seed }
  expect listed(setup.scan()) == setup.planted()
}

test "a dead block is found although some of its detectors give a stray count" {
  scan = changed(Setup { seed: each(none, 1) }.scan(), (view, detector, reading) => {
    if not (150 <= detector < 174) { return reading }
    if view == detector - 100 and detector % 3 == 2 { 30_000 } else { 0 }
  })

  expect listed(scan) == (run_of(150, 24), [])
}

test "a few stray counts don't hide any part of a dead block or a dropped run" (
  place: Place,
  is_run: Bool,
  strays: Int,
  seed: Int?,
) {
  var rng = random.new(strays)
  (first, last) = if is_run { place.among(180, 22) } else { place.among(256, 32) }
  scan = changed(Setup { seed }.scan(), (view, detector, reading) => {
    if not (first <= (if is_run { view } else { detector }) <= last) { return reading }
    if rng.chance(0.002) { u16(rng.below(65536)) } else { 0 }
  })

  failed = run_of(first, last - first + 1)
  expect listed(scan) == if is_run { ([], failed) } else { (failed, []) }
}

test "sound detectors aren't blamed beside a block that's dead in only most of the views" {
  dead = run_of(180, 30)
  expect listed(off_until(Setup { seed: each(none, 1) }.scan(), 130, dead, 0)) == (dead, [])
}

test "any block that's dead in most of the views is found whole and alone" (
  place: Place,
  extra: u8,
  seed: Int?,
) {
  // A wide block hides the most of the slope.
  (first, last) = each(place, Place { ..place, size: 31 }).among(256, 32)
  dead = run_of(first, last - first + 1)
  expect listed(off_until(Setup { seed }.scan(), 179 - Int(extra) % 89, dead, 0)) == (dead, [])
}

test "every fourth detector, or every fourth view, is found if it's halved" {
  check_listed(recurring(:detectors, 4, 1, :times(0.5)))
  check_listed(recurring(:views, 4, 1, :times(0.5)))
}

test "faults that recur all through the scan aren't taken for noise" (
  spacing: u8,
  phase: u8,
  drift: Drift,
  kind: Kind,
  seed: Int?,
) {
  period = 4 + Int(spacing) % 9
  setup = Setup { faults: recurring(kind, period, Int(phase) % period, drift.harm), seed }
  expect listed(setup.scan()) == setup.planted()
}

test "a faint fault that recurs is found, even if it falls on both ends of the row" {
  check_listed(recurring(:detectors, 5, 0, :times(each(0.9, 1.1))))
}

test "a long run of garbled views, or a wide block of garbled detectors, is found" {
  harm: Harm = :garbled(0.0, 65535.0)
  check_listed([each(:in_views(100, 119, harm), :in_detectors(110, 139, harm))])
}

test "any garbled run or block is found whole and alone" (
  place: Place,
  highest: u16,
  is_run: Bool,
  seed: Int?,
) {
  harm: Harm = :garbled(0.0, F64(highest))
  fault = if is_run { place.in_views(22, harm) } else { place.in_detectors(32, harm) }
  setup = Setup { faults: [fault], seed }
  expect listed(setup.scan()) == setup.planted()
}

test "a run of dropped views is found whole, although they hold the detectors' dark noise" {
  setup = Setup { faults: [:in_views(100, 119, :garbled(2600.0, 3904.0))], seed: 1 }
  expect listed(setup.scan()) == setup.planted()
}

test "a dark run or block is found whole, even if one line of it is too noisy to look flat" (
  place: Place,
  is_run: Bool,
  seed: Int,
) {
  (first, last) = place.among(if is_run { 180 } else { 256 }, 8)
  noisiest = each(first..last + 1)
  (dark, noisier) = (Harm.garbled(2600.0, 3600.0), Harm.garbled(2300.0, 3900.0))
  faults: List<Fault> = if is_run {
    [:in_views(first, last, dark), :in_views(noisiest, noisiest, noisier)]
  } else {
    [:in_detectors(first, last, dark), :in_detectors(noisiest, noisiest, noisier)]
  }

  setup = Setup { faults, seed }
  expect listed(setup.scan()) == setup.planted()
}

test "a view that repeats the one before it is bad, and the first of them isn't" {
  lost: List<Size> = each([100], [100, 140, 141, 142])
  expect listed(with_repeats(Setup { seed: 1 }.scan(), lost)) == ([], lost)
}

test "any runs of repeated views are found whole and alone" (
  runs: [Place; 3],
  seed: Int,
  arc: Arc,
  quantity: Quantity,
) {
  var rng = random.new(seed)
  setup = Setup { ..near_the_axis(edit rng, arc), offset: 30.0 * rng.float(), seed, quantity }
  extents = runs.map(run => run.among(89, 15))
  lost = lines_where(90, view => extents.any(((first, last)) => first < view <= last + 1))
  expect find(with_repeats(setup.scan(), lost)).bad_views == lost
}

fn check_repeated_reading(lost: [Size], detector: Size, seed: Int) {
  // It's dead in just under half of the views, and the copies would tip it over.
  scan = off_until(Setup { seed }.scan(), 89 + lost.size, [detector], 0)

  // So may noise in the views where it works, which it does just as well if the copies are blank.
  blanked = find(changed(scan, (view, _, reading) => if lost.has(view) { 0 } else { reading }))
  is_tipped = blanked.detector_verdicts[detector].disagreements > 90
  expect listed(with_repeats(scan, lost)) == (if is_tipped { [detector] } else { [] }, lost)
}

test "a reading that's repeated is no more evidence against its detector" (
  place: Place,
  detector: u8,
  seed: Int,
) {
  (first, last) = place.among(88, 22)
  check_repeated_reading(run_of(first + 1, last - first + 1), detector, seed)
}

test "noise in two views tips a detector that's dead in 89, with a repeat or without" {
  check_repeated_reading([56], 123, 7)
}

test "a simulated scan's equal views aren't bad, whatever else is wrong with it" {
  faults: List<Fault> = each(
    [],
    [:in_views(20, 119, :set_to(0.0))],
    [:in_views(50, 57, :times(0.6)), :in_detectors(100, 100, :times(0.5))],
    [:in_views(50, 69, :garbled(0.0, 65535.0))],
  )

  // The second is equal in views 0 and 1, and 90 and 91, where its shadow turns back.
  (offset, bearing) = each((0.0, 0.0), (10.0, 1.0), (0.001, 0.0))
  setup = Setup { faults, offset, bearing }
  expect find(setup.scan()).bad_views == setup.planted().1
}

test "sound views aren't blamed for how far the object turned during a long run of repeats" {
  shape = Geometry { ..lopsided.shape, arc: :full }
  setup = Setup { ..lopsided, shape, radius: 56.0, offset: 29.6, bearing: 231.6, seed: each(1..4) }
  expect listed(with_repeats(setup.scan(), run_of(64, 17))) == ([], run_of(64, 17))
}

test "a dim run is found whole, however long its last view is repeated" {
  setup = Setup { faults: [:in_views(60, 67, :times(0.8))], seed: 1 }
  repeats = each(1, 8, 70)
  scan = with_repeats(setup.scan(), run_of(68, repeats))
  expect listed(scan) == ([], run_of(60, 8 + repeats))
}

test "a detector that's halved in a third of the views isn't suspected" {
  expect listed(off_until(Setup { seed: 1 }.scan(), 60, [70], 50)) == ([], [])
}

test "a detector that's off in half of the views, beside a rim, gets no sound ones blamed" {
  (faulty, percent) = each((18, 110), (38, 90))
  expect listed(off_until(Setup {}.scan(), 90, [faulty], percent)) == ([], [])
}

test "the first or last view isn't blamed because a run of lost views lies a few views from it" {
  shape = Geometry { ..lopsided.shape, arc: :full }
  setup = Setup {
    ..lopsided,
    shape,
    radius: 43.03,
    offset: 26.08,
    bearing: 39.6,
    seed: 9998,
    quantity: :attenuation,
  }

  lost = run_of(2, 1) + run_of(5, 11)
  expect find(with_repeats(setup.scan(), lost)).bad_views == lost
}

test "any row can be searched for faint detectors" (
  levels: [u16; 12],
  width: u8,
  quantity: Quantity,
) {
  scan = scan_by(64, 1 + Int(width) % 12, (view, detector) => levels[detector] ^ u16(view % 3))
  expect find(Scan { ..scan, quantity }).suspects.is_sorted()
}

// The first view or the last has this gain, and a run of dropped views starts so far from it.
fn dim_at_an_end(is_last: Bool, gain: F64, gap: Size, run: Size) -> List<Fault> {
  (end, first) = if is_last { (179, 180 - gap - run) } else { (0, gap) }
  [:in_views(end, end, :times(gain)), :in_views(first, first + run - 1, :set_to(0.0))]
}

test "a dim first or last view is found, though a run of dropped ones lies near it" {
  faults = dim_at_an_end(each(false, true), each(0.95, 0.97), 4, 4)
  setup = Setup { ..turned, faults, seed: each(none, 1) }
  expect listed(setup.scan()) == setup.planted()
}

test "a first or last view that's off by a twentieth is found alone, near any dropped run" (
  is_last: Bool,
  is_dim: Bool,
  gap: u8,
  run: u8,
  seed: Int,
) {
  gain = if is_dim { 0.95 } else { 1.05 }
  faults = dim_at_an_end(is_last, gain, 3 + Int(gap) % 6, 1 + Int(run) % 12)
  setup = Setup { ..turned, faults, seed }
  expect listed(setup.scan()) == setup.planted()
}

test "the first or last view isn't blamed beside any run of repeats" (
  seed: Int,
  is_last: Bool,
  quantity: Quantity,
) {
  var rng = random.new(seed)
  setup = Setup { ..near_the_axis(edit rng, :full), offset: 30.0 * rng.float(), seed, quantity }
  (gap, run, single) = (3 + rng.below(4), 3 + rng.below(18), 1 + rng.below(4))
  lost = lines_where(90, view => {
    distance = if is_last { 89 - view } else { view }
    distance == single or gap <= distance < gap + run
  })

  expect find(with_repeats(setup.scan(), lost)).bad_views == lost
}

test "in attenuations, views that are off by a tenth are found alone, however often they recur" {
  (period, gain) = each((10, 1.1), (10, 0.9), (4, 1.1), (5, 1.1), (8, 1.1))
  faults = recurring(:views, period, 0, :times(gain))
  setup = Setup { ..turned, faults, quantity: :attenuation, seed: each(1..4) }
  expect listed(setup.scan()) == setup.planted()
}

test "weak or strong views are found alone, in a run or recurring, however much air there is" (
  seed: Int,
  arc: Arc,
  quantity: Quantity,
  drift: Drift,
  run: Place,
) {
  var rng = random.new(seed)
  period = 4 + rng.below(9)
  faults =
    each([run.in_views(22, drift.harm)], recurring(:views, period, rng.below(period), drift.harm))
  setup = Setup { ..any_object(edit rng, arc, quantity), faults }
  expect listed(setup.scan()) == setup.planted()
}

test "a strong first view that recurs is found in half a turn, where the air's noise hid it" {
  setup = Setup {
    ..cylinder_with_pin(71.35782174585106),
    faults: recurring(:views, 6, 0, :times(1.1)),
    seed: 443774,
    offset: 5.852519754702143,
    bearing: 110.40181125799498,
    density: 0.013435152989373134,
    axis: 139.8940245145427,
    shape: Geometry { ..turned.shape, arc: :half },
    quantity: :attenuation,
  }

  expect listed(setup.scan()) == ([], lines_where(180, view => view % 6 == 0))
}

// These detectors give their reading from one view in all of them.
fn frozen(scan: Scan, first: Size, last: Size, moment: Size) -> Scan {
  changed(scan, (_, detector, reading) => {
    if first <= detector <= last { scan.readings.rows[moment][detector] } else { reading }
  })
}

test "a block that freezes in the shadow is found whole" {
  first = each(160, 96)

  // In draw 104 the block's ends happen to read most like their neighbors.
  scan = Setup { ..turned, seed: each(1, 2, 3, 104) }.scan()
  expect listed(frozen(scan, first, first + 31, 0)) == (run_of(first, 32), [])
}

test "a block that's stuck near the level of the shadow is found whole" {
  faults: List<Fault> = [:in_detectors(128, 159, :set_to(each(17000.0, 17200.0)))]
  setup = Setup { ..turned, faults, seed: each(1..4) }
  expect listed(setup.scan()) == setup.planted()
}

test "any frozen block is found whole if an end is mostly wrong, and nothing sound is blamed" (
  seed: Int,
  arc: Arc,
  quantity: Quantity,
  place: Place,
  moment: u8,
) {
  var rng = random.new(seed)
  sound = any_object(edit rng, arc, quantity).scan()
  (first, last) = place.among(256, 32)
  scan = frozen(sound, first, last, Int(moment) % 180)
  (suspects, bad_views) = listed(scan)
  expect bad_views.is_empty() and suspects.all(suspect => first <= suspect <= last)

  // A block that lies in the shadow in most of the views, and is off by a twentieth in most.
  (rows, stuck) = (sound.readings.rows, scan.readings.rows[0])
  is_in_shadow = [first, last].all(end => 85 <= end <= 170)
  is_wrong = [first, last].any(end => {
    rows.count(row => 20 * (Int(row[end]) - Int(stuck[end])).abs() > row[end]) > 100
  })

  if is_in_shadow and is_wrong and first < last {
    expect suspects == run_of(first, last - first + 1)
  }
}

test "a stuck block in the air gets no sound detector blamed for having noise" {
  setup = Setup {
    ..turned,
    quantity: :attenuation,
    faults: [:in_detectors(227, 250, :set_to(18.0))],
  }

  expect blames_nothing_sound(setup)
}

test "the sound detectors between a faint first one and a dead block aren't blamed" {
  faults: List<Fault> = [:in_detectors(0, 0, :times(0.95)), :in_detectors(5, 8, :set_to(0.0))]
  setup = Setup { ..turned, faults, seed: each(none, 1, 2, 3) }
  expect listed(setup.scan()) == ([0, 5, 6, 7, 8], [])
}

// Returns the scan in attenuations, with its faults put in before the logarithm or after it.
fn attenuated(setup: Setup, is_in_counts: Bool) -> Scan {
  if is_in_counts {
    as_attenuations(Setup { ..setup, quantity: :counts }.scan())
  } else {
    Setup { ..setup, quantity: :attenuation }.scan()
  }
}

// How far outside the cylinder's rim a detector is, on average over a full turn.
fn past_the_rim(setup: Setup, detector: Int) -> F64 {
  (F64(detector) - (setup.axis else panic("it's drawn"))).abs() - setup.radius
}

test "in attenuations, a block in the shadow is found alone, whenever its gain was put in" (
  seed: Int,
  drift: Drift,
  is_in_counts: Bool,
) {
  // A step of a tenth can be lost in the steep edge, as README.md says.
  clearance = if drift is :barely_weak | :barely_strong { 12.0 } else { 4.0 }
  var rng = random.new(seed)
  var setup = any_object(edit rng, :full, :counts)
  inside = lines_where(256, detector => past_the_rim(setup, detector) < -setup.offset - clearance)
  size = 2 + rng.below(31)
  first = inside[rng.below(inside.size - size)]
  setup.faults = [:in_detectors(first, first + size - 1, drift.harm)]
  expect listed(attenuated(setup, is_in_counts)) == setup.planted()
}

test "in attenuations, a block is found whole where it ends on a steep slope, or reads 0" {
  on_the_slope = Setup {
    ..cylinder_with_pin(70.69822649851699),
    faults: [:in_detectors(164, 180, :times(1.1))],
    seed: 87234,
    offset: 7.452607248617015,
    bearing: 159.75899254206803,
    density: 0.009330875971025776,
    axis: 122.66679244847188,
  }

  reads_zero = Setup {
    ..cylinder_with_pin(70.18383476486886),
    faults: [:in_detectors(184, 196, :times(1.5))],
    seed: 649936,
    offset: 5.139188438229435,
    bearing: 114.89620504180745,
    density: 0.010106692993301187,
    axis: 136.29448842368632,
  }

  (setup, is_in_counts) = each((on_the_slope, false), (reads_zero, true))
  expect listed(attenuated(setup, is_in_counts)) == setup.planted()
}

// A fault on the rim may get the rim blamed, as README.md says.
test "in attenuations, nothing sound is blamed away from the rim, beside a block or single faults" (
  seed: Int,
  drift: Drift,
  is_in_counts: Bool,
  place: Place,
) {
  var rng = random.new(seed)
  var setup = any_object(edit rng, :full, :counts)
  period = 6 + rng.below(7)
  setup.faults =
    each([place.in_detectors(32, drift.harm)], recurring(:detectors, period, 2, drift.harm))

  faulty = setup.planted().0
  expect find(attenuated(setup, is_in_counts)).suspects.all(suspect => {
    faulty.has(suspect) or -setup.offset - 12.0 < past_the_rim(setup, suspect) < setup.offset
  })
}

test "a first or last detector that's off by a twentieth is found alone, near any failed block" (
  seed: Int,
  is_last: Bool,
  failure: Failure,
) {
  var rng = random.new(seed)
  (gap, size) = (3 + rng.below(8), 1 + rng.below(8))
  (end, first) = if is_last { (255, 256 - gap - size) } else { (0, gap) }
  faults: List<Fault> = [
    :in_detectors(end, end, :times(each(0.95, 1.05))),
    :in_detectors(first, first + size - 1, failure.harm),
  ]
  setup = Setup { ..turned, faults, seed }
  expect listed(setup.scan()) == setup.planted()
}

test "a weak first detector isn't taken for the air, in attenuations whose air reads above 0" {
  counts = changed(Setup { seed: 1 }.scan(), (_, _, reading) => min(reading, 39_000))
  scan = changed(as_attenuations(counts), (_, detector, reading) => {
    if detector == 0 { reading / 2 } else { reading }
  })

  expect listed(scan) == ([0], [])
}
