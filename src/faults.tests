import random
import ./geometry { Arc, Geometry }
import ./objects { any_object, cylinder_with_pin, lopsided, near_the_axis }
import ./phantom
import ./plain_scan {
  Fault, Harm, Place, Setup, as_attenuations, changed, in_each, off_until, recurring, run_of,
  scan_by, turned, with_repeats,
}
import ./fault_tests/helpers { Drift, Failure, check_listed, listed }

test "a made-up scan's faults are found, and no others" (seed: Int, arc: Arc, extra: u8) {
  shape = Geometry { views: 64 + Int(extra) % 16, detectors: 64 + Int(extra) / 4, arc }
  var detectors = List<Size>(), views = List<Size>()
  for fault in phantom.choose_faults(shape, seed) {
    match fault {
      :detector_gain(detector, _) | :detector_flicker(detector) => detectors.push(detector)
      :view_gain(view, _) => views.push(view)
    }
  }

  found = find(phantom.make_up(shape, seed))
  expect found.suspects == detectors.sorted() and found.bad_views == views.sorted()
}

test "a detector is suspected only if it's off in more than half of the views" {
  (views, wrong, is_suspect) = each((10, 5, false), (10, 6, true), (11, 5, false), (11, 6, true))
  found = find(scan_by(views, 20, (view, detector) => {
    u16(1000 + 10 * detector + if detector == 8 and view < wrong { 500 } else { 0 })
  }))

  expect found.detector_verdicts[8].disagreements == wrong
  expect found.suspects == if is_suspect { [8] } else { [] }
  expect found.bad_views.is_empty()
}

test "a view is bad only if it's off at more than a quarter of the detectors" {
  (wrong, is_bad) = each((5, false), (6, true), (20, true))
  found = find(scan_by(15, 20, (view, detector) => {
    u16(1000 + 10 * detector + if view == 4 and detector < wrong { 500 } else { 0 })
  }))

  expect found.bad_views == if is_bad { [4] } else { [] }
  expect found.suspects.is_empty()
}

test "whatever one row holds, no detector is blamed for it" (row: [u16; 16], place: u8) {
  found = find(scan_by(12, 16, (view, detector) => {
    if view == Int(place) % 12 { row[detector] } else { u16(1000 + 10 * detector + view) }
  }))

  expect found.suspects.is_empty()
}

test "a scan of any size can be searched, even if it's blank" {
  views = each(1..5)
  detectors = each(1..5)
  found = find(scan_by(views, detectors, (_, _) => 0))
  expect found.suspects.is_empty()
  expect found.bad_views == run_of(0, if detectors > 1 { views } else { 0 })
}

test "a block is suspected only if it's off in more than half of the views" {
  (wrong, is_suspect) = each((90, false), (91, true))
  scan = off_until(Setup { seed: each(none, 1) }.scan(), wrong, run_of(80, 16), 50)
  expect listed(scan) == (if is_suspect { run_of(80, 16) } else { [] }, [])
}

test "a run of views is bad only if it's off at more than a quarter of the detectors" {
  (wrong, is_bad) = each((64, false), (65, true))
  scan = scan_by(80, 256, (view, detector) => {
    u16(5000 + 10 * detector - if 30 <= view < 38 and detector < wrong { 2000 } else { 0 })
  })

  expect listed(scan) == ([], if is_bad { run_of(30, 8) } else { [] })
}

test "a scan of attenuations has its blocks found, and its air left alone" {
  scan = changed(Setup {}.scan(), (_, detector, reading) => {
    attenuation = 40000 - reading
    if detector >= 240 {
      12345
    } else if 80 <= detector < 96 {
      attenuation / 2
    } else {
      attenuation
    }
  })

  expect listed(Scan { ..scan, quantity: :attenuation }) == (run_of(80, 16) + run_of(240, 16), [])
}

test "any readings at all can be searched" (readings: [u16; 60], width: u8, quantity: Quantity) {
  detectors = 1 + Int(width) % 60
  scan =
    scan_by(60 / detectors, detectors, (view, detector) => readings[view * detectors + detector])
  expect find(Scan { ..scan, quantity }).suspects.is_sorted()
}

test "a garbled first view is bad, and no detector is blamed for it" {
  row: [u16; 16] = [0, 15, 16, 58816, 59671, 60299, 60700, 0, 17, 62236, 17, 17, 17, 17, 0, 0]
  scan = scan_by(12, 16, (view, detector) => {
    if view == 0 { row[detector] } else { u16(1000 + 10 * detector + view) }
  })

  expect listed(scan) == ([], [0])
}

test "noise in the air of a scan of attenuations makes no run of bad views" {
  faults: List<Fault> = each([], [:in_views(62, 62, :times(0.5))], [:in_views(62, 69, :times(0.8))])
  setup = Setup {
    faults,
    seed: each(1..9),
    shape: Geometry { views: 180, detectors: 128, arc: :full },
    radius: 30.0,
    density: 0.055,
    quantity: :attenuation,
  }

  expect listed(setup.scan()) == setup.planted()
}

test "a bad view doesn't tip a detector that's off in half of the views into suspicion" {
  scan = scan_by(20, 20, (view, detector) => {
    if view == 15 {
      return if detector % 4 == 0 { 3000 } else { 0 }
    }

    u16(1000 + 10 * detector + if detector == 8 and view < 10 { 500 } else { 0 })
  })

  expect listed(scan) == ([], [15])
}

test "whatever a bad view holds, it neither makes a suspect nor clears one" (row: [u16; 20]) {
  (wrong, is_suspect) = each((10, false), (11, true))
  (suspects, bad_views) = listed(scan_by(20, 20, (view, detector) => {
    if view == 15 { return row[detector] }
    u16(1000 + 10 * detector + if detector == 8 and view < wrong { 500 } else { 0 })
  }))

  if bad_views == [15] {
    expect suspects == if is_suspect { [8] } else { [] }
  }
}

test "sound views aren't blamed when the first, the last and one more are dropped" {
  check_listed(in_each(:views, [0, 9, 179], :set_to(0.0)))
}

test "sound detectors aren't blamed when those at both ends and one more are dead" {
  check_listed(in_each(:detectors, [0, 9, 255], :set_to(0.0)))
}

test "failed lines at both ends of the scan, and any fault between them, are found alone" (
  ends: (u8, u8),
  place: u8,
  is_dark: Bool,
  is_run: Bool,
  seed: Int?,
) {
  var rng = random.new(Int(place))
  last = if is_run { 179 } else { 255 }
  (start, end) = (Int(ends.0) % 4, last - Int(ends.1) % 4)
  between = if rng.chance(0.5) { start + 2 + Int(place) % 40 } else { end - 2 - Int(place) % 40 }
  failed: Harm = if is_dark { :times(0.002) } else { :set_to(0.0) }
  parts = [(0, start, failed), (between, between, each(failed, :times(0.5))), (end, last, failed)]
  faults = parts.map(((from, to, harm)) => {
    if is_run { Fault.in_views(from, to, harm) } else { :in_detectors(from, to, harm) }
  })

  setup = Setup { faults, seed }
  expect listed(setup.scan()) == setup.planted()
}

test "every fourth detector, or every fourth view, is found if it's halved" {
  check_listed(recurring(:detectors, 4, 1, :times(0.5)))
  check_listed(recurring(:views, 4, 1, :times(0.5)))
}

test "faults that recur all through the scan aren't taken for noise" (
  spacing: u8,
  phase: u8,
  drift: Drift,
  kind: Kind,
  seed: Int?,
) {
  period = 4 + Int(spacing) % 9
  setup = Setup { faults: recurring(kind, period, Int(phase) % period, drift.harm), seed }
  expect listed(setup.scan()) == setup.planted()
}

test "a faint fault that recurs is found, even if it falls on both ends of the row" {
  check_listed(recurring(:detectors, 5, 0, :times(each(0.9, 1.1))))
}

test "a view that repeats the one before it is bad, and the first of them isn't" {
  lost: List<Size> = each([100], [100, 140, 141, 142])
  expect listed(with_repeats(Setup { seed: 1 }.scan(), lost)) == ([], lost)
}

test "any runs of repeated views are found whole and alone" (
  runs: [Place; 3],
  seed: Int,
  arc: Arc,
  quantity: Quantity,
) {
  var rng = random.new(seed)
  setup = Setup { ..near_the_axis(edit rng, arc), offset: 30.0 * rng.float(), seed, quantity }
  extents = runs.map(run => run.among(89, 15))
  lost = lines_where(90, view => extents.any(((first, last)) => first < view <= last + 1))
  expect find(with_repeats(setup.scan(), lost)).bad_views == lost
}

fn check_repeated_reading(lost: [Size], detector: Size, seed: Int) {
  // It's dead in just under half of the views, and the copies would tip it over.
  scan = off_until(Setup { seed }.scan(), 89 + lost.size, [detector], 0)

  // So may noise in the views where it works, which it does just as well if the copies are blank.
  blanked = find(changed(scan, (view, _, reading) => if lost.has(view) { 0 } else { reading }))
  is_tipped = blanked.detector_verdicts[detector].disagreements > 90
  expect listed(with_repeats(scan, lost)) == (if is_tipped { [detector] } else { [] }, lost)
}

test "a reading that's repeated is no more evidence against its detector" (
  place: Place,
  detector: u8,
  seed: Int,
) {
  (first, last) = place.among(88, 22)
  check_repeated_reading(run_of(first + 1, last - first + 1), detector, seed)
}

test "noise in two views tips a detector that's dead in 89, with a repeat or without" {
  check_repeated_reading([56], 123, 7)
}

test "a simulated scan's equal views aren't bad, whatever else is wrong with it" {
  faults: List<Fault> = each(
    [],
    [:in_views(20, 119, :set_to(0.0))],
    [:in_views(50, 57, :times(0.6)), :in_detectors(100, 100, :times(0.5))],
    [:in_views(50, 69, :garbled(0.0, 65535.0))],
  )

  // The second is equal in views 0 and 1, and 90 and 91, where its shadow turns back.
  (offset, bearing) = each((0.0, 0.0), (10.0, 1.0), (0.001, 0.0))
  setup = Setup { faults, offset, bearing }
  expect find(setup.scan()).bad_views == setup.planted().1
}

test "sound views aren't blamed for how far the object turned during a long run of repeats" {
  shape = Geometry { ..lopsided.shape, arc: :full }
  setup = Setup { ..lopsided, shape, radius: 56.0, offset: 29.6, bearing: 231.6, seed: each(1..4) }
  expect listed(with_repeats(setup.scan(), run_of(64, 17))) == ([], run_of(64, 17))
}

test "a dim run is found whole, however long its last view is repeated" {
  setup = Setup { faults: [:in_views(60, 67, :times(0.8))], seed: 1 }
  repeats = each(1, 8, 70)
  scan = with_repeats(setup.scan(), run_of(68, repeats))
  expect listed(scan) == ([], run_of(60, 8 + repeats))
}

test "a detector that's halved in a third of the views isn't suspected" {
  expect listed(off_until(Setup { seed: 1 }.scan(), 60, [70], 50)) == ([], [])
}

test "a detector that's off in half of the views, beside a rim, gets no sound ones blamed" {
  (faulty, percent) = each((18, 110), (38, 90))
  expect listed(off_until(Setup {}.scan(), 90, [faulty], percent)) == ([], [])
}

test "the first or last view isn't blamed because a run of lost views lies a few views from it" {
  shape = Geometry { ..lopsided.shape, arc: :full }
  setup = Setup {
    ..lopsided,
    shape,
    radius: 43.03,
    offset: 26.08,
    bearing: 39.6,
    seed: 9998,
    quantity: :attenuation,
  }

  lost = run_of(2, 1) + run_of(5, 11)
  expect find(with_repeats(setup.scan(), lost)).bad_views == lost
}

test "any row can be searched for faint detectors" (
  levels: [u16; 12],
  width: u8,
  quantity: Quantity,
) {
  scan = scan_by(64, 1 + Int(width) % 12, (view, detector) => levels[detector] ^ u16(view % 3))
  expect find(Scan { ..scan, quantity }).suspects.is_sorted()
}

// The first view or the last has this gain, and a run of dropped views starts so far from it.
fn dim_at_an_end(is_last: Bool, gain: F64, gap: Size, run: Size) -> List<Fault> {
  (end, first) = if is_last { (179, 180 - gap - run) } else { (0, gap) }
  [:in_views(end, end, :times(gain)), :in_views(first, first + run - 1, :set_to(0.0))]
}

test "a dim first or last view is found, though a run of dropped ones lies near it" {
  faults = dim_at_an_end(each(false, true), each(0.95, 0.97), 4, 4)
  setup = Setup { ..turned, faults, seed: each(none, 1) }
  expect listed(setup.scan()) == setup.planted()
}

test "a first or last view that's off by a twentieth is found alone, near any dropped run" (
  is_last: Bool,
  is_dim: Bool,
  gap: u8,
  run: u8,
  seed: Int,
) {
  gain = if is_dim { 0.95 } else { 1.05 }
  faults = dim_at_an_end(is_last, gain, 3 + Int(gap) % 6, 1 + Int(run) % 12)
  setup = Setup { ..turned, faults, seed }
  expect listed(setup.scan()) == setup.planted()
}

test "the first or last view isn't blamed beside any run of repeats" (
  seed: Int,
  is_last: Bool,
  quantity: Quantity,
) {
  var rng = random.new(seed)
  setup = Setup { ..near_the_axis(edit rng, :full), offset: 30.0 * rng.float(), seed, quantity }
  (gap, run, single) = (3 + rng.below(4), 3 + rng.below(18), 1 + rng.below(4))
  lost = lines_where(90, view => {
    distance = if is_last { 89 - view } else { view }
    distance == single or gap <= distance < gap + run
  })

  expect find(with_repeats(setup.scan(), lost)).bad_views == lost
}

test "in attenuations, views that are off by a tenth are found alone, however often they recur" {
  (period, gain) = each((10, 1.1), (10, 0.9), (4, 1.1), (5, 1.1), (8, 1.1))
  faults = recurring(:views, period, 0, :times(gain))
  setup = Setup { ..turned, faults, quantity: :attenuation, seed: each(1..4) }
  expect listed(setup.scan()) == setup.planted()
}

test "weak or strong views are found alone, in a run or recurring, however much air there is" (
  seed: Int,
  arc: Arc,
  quantity: Quantity,
  drift: Drift,
  run: Place,
) {
  var rng = random.new(seed)
  period = 4 + rng.below(9)
  faults =
    each([run.in_views(22, drift.harm)], recurring(:views, period, rng.below(period), drift.harm))
  setup = Setup { ..any_object(edit rng, arc, quantity), faults }
  expect listed(setup.scan()) == setup.planted()
}

test "a strong first view that recurs is found in half a turn, where the air's noise hid it" {
  setup = Setup {
    ..cylinder_with_pin(71.35782174585106),
    faults: recurring(:views, 6, 0, :times(1.1)),
    seed: 443774,
    offset: 5.852519754702143,
    bearing: 110.40181125799498,
    density: 0.013435152989373134,
    axis: 139.8940245145427,
    shape: Geometry { ..turned.shape, arc: :half },
    quantity: :attenuation,
  }

  expect listed(setup.scan()) == ([], lines_where(180, view => view % 6 == 0))
}

test "the sound detectors between a faint first one and a dead block aren't blamed" {
  faults: List<Fault> = [:in_detectors(0, 0, :times(0.95)), :in_detectors(5, 8, :set_to(0.0))]
  setup = Setup { ..turned, faults, seed: each(none, 1, 2, 3) }
  expect listed(setup.scan()) == ([0, 5, 6, 7, 8], [])
}

// Returns the scan in attenuations, with its faults put in before the logarithm or after it.
fn attenuated(setup: Setup, is_in_counts: Bool) -> Scan {
  if is_in_counts {
    as_attenuations(Setup { ..setup, quantity: :counts }.scan())
  } else {
    Setup { ..setup, quantity: :attenuation }.scan()
  }
}

// How far outside the cylinder's rim a detector is, on average over a full turn.
fn past_the_rim(setup: Setup, detector: Int) -> F64 {
  (F64(detector) - (setup.axis else panic("it's drawn"))).abs() - setup.radius
}

test "in attenuations, a block in the shadow is found alone, whenever its gain was put in" (
  seed: Int,
  drift: Drift,
  is_in_counts: Bool,
) {
  // A step of a tenth can be lost in the steep edge, as README.md says.
  clearance = if drift is :barely_weak | :barely_strong { 12.0 } else { 4.0 }
  var rng = random.new(seed)
  var setup = any_object(edit rng, :full, :counts)
  inside = lines_where(256, detector => past_the_rim(setup, detector) < -setup.offset - clearance)
  size = 2 + rng.below(31)
  first = inside[rng.below(inside.size - size)]
  setup.faults = [:in_detectors(first, first + size - 1, drift.harm)]
  expect listed(attenuated(setup, is_in_counts)) == setup.planted()
}

test "in attenuations, a block is found whole where it ends on a steep slope, or reads 0" {
  on_the_slope = Setup {
    ..cylinder_with_pin(70.69822649851699),
    faults: [:in_detectors(164, 180, :times(1.1))],
    seed: 87234,
    offset: 7.452607248617015,
    bearing: 159.75899254206803,
    density: 0.009330875971025776,
    axis: 122.66679244847188,
  }

  reads_zero = Setup {
    ..cylinder_with_pin(70.18383476486886),
    faults: [:in_detectors(184, 196, :times(1.5))],
    seed: 649936,
    offset: 5.139188438229435,
    bearing: 114.89620504180745,
    density: 0.010106692993301187,
    axis: 136.29448842368632,
  }

  (setup, is_in_counts) = each((on_the_slope, false), (reads_zero, true))
  expect listed(attenuated(setup, is_in_counts)) == setup.planted()
}

// A fault on the rim may get the rim blamed, as README.md says.
test "in attenuations, nothing sound is blamed away from the rim, beside a block or single faults" (
  seed: Int,
  drift: Drift,
  is_in_counts: Bool,
  place: Place,
) {
  var rng = random.new(seed)
  var setup = any_object(edit rng, :full, :counts)
  period = 6 + rng.below(7)
  setup.faults =
    each([place.in_detectors(32, drift.harm)], recurring(:detectors, period, 2, drift.harm))

  faulty = setup.planted().0
  expect find(attenuated(setup, is_in_counts)).suspects.all(suspect => {
    faulty.has(suspect) or -setup.offset - 12.0 < past_the_rim(setup, suspect) < setup.offset
  })
}

test "a first or last detector that's off by a twentieth is found alone, near any failed block" (
  seed: Int,
  is_last: Bool,
  failure: Failure,
) {
  var rng = random.new(seed)
  (gap, size) = (3 + rng.below(8), 1 + rng.below(8))
  (end, first) = if is_last { (255, 256 - gap - size) } else { (0, gap) }
  faults: List<Fault> = [
    :in_detectors(end, end, :times(each(0.95, 1.05))),
    :in_detectors(first, first + size - 1, failure.harm),
  ]
  setup = Setup { ..turned, faults, seed }
  expect listed(setup.scan()) == setup.planted()
}

test "a weak first detector isn't taken for the air, in attenuations whose air reads above 0" {
  counts = changed(Setup { seed: 1 }.scan(), (_, _, reading) => min(reading, 39_000))
  scan = changed(as_attenuations(counts), (_, detector, reading) => {
    if detector == 0 { reading / 2 } else { reading }
  })

  expect listed(scan) == ([0], [])
}
