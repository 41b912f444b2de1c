// A sound scanner gets nothing listed, whatever the object and the air look like.
import random
import ../faults { find }
import ../geometry { Arc, Geometry, Point }
import ../objects { lopsided, near_the_axis }
import ../phantom { Disk }
import ../plain_scan { Fault, Setup, changed, scan_by, turned }
import ../scan { Quantity, Scan }
import ./helpers { faults_with, listed, small }

test "a sound scanner has no faults" {
  found = faults_with([])
  expect found.suspects.is_empty() and found.bad_views.is_empty()
}

test "a sound scan of a cylinder or a pin has no faults, even if it's centered" {
  (radius, offset) = each((100.0, 10.0), (100.0, 0.0), (12.0, 60.0))
  expect listed(Setup { radius, offset, seed: each(none, 1) }.scan()) == ([], [])
}

test "the edge of a centered cylinder isn't a fault, though it's in one place in every view" {
  cylinder = Disk { center: Point { x: 0.0, y: 0.0 }, radius: each(0.3, 0.7, 0.95), density: 1.0 }
  found = find(phantom.scan_of([cylinder], small, [], 3))
  expect found.suspects.is_empty() and found.bad_views.is_empty()
}

test "a pin isn't a fault, though it lingers where its track turns" {
  pin = Disk { center: Point { x: each(0.1, 0.5), y: 0.0 }, radius: 0.015, density: 30.0 }
  found = find(phantom.scan_of([pin], small, [], 3))
  expect found.suspects.is_empty() and found.bad_views.is_empty()
}

test "a sound cylinder has no bad views, even without noise" (radius: u8, offset: u8) {
  setup = Setup { radius: F64(10 + Int(radius) % 140), offset: F64(offset % 64) }
  expect find(setup.scan()).bad_views.is_empty()
}

test "the middle of a nearly centered cylinder isn't stuck, even without noise" {
  expect listed(Setup { ..lopsided, radius: 25.86, offset: 1.04, bearing: 82.7 }.scan()) == ([], [])
}

test "the first or last view isn't bad because the shadow turns back near it" {
  shape = Geometry { ..lopsided.shape, arc: :full }
  setup = Setup { ..lopsided, shape, offset: each(2.0, 7.0), bearing: each(14.0, 342.0) }
  expect listed(setup.scan()) == ([], [])
}

test "a sound cylinder has no suspects, in counts or attenuations, however well it's centered" (
  seed: Int,
  arc: Arc,
  quantity: Quantity,
) {
  var rng = random.new(seed)
  setup = Setup { ..near_the_axis(edit rng, arc), offset: 3.0 * rng.float(), quantity }
  expect find(setup.scan()).suspects.is_empty()
}

test "the detector behind the middle of a cylinder isn't suspected in a scan without noise" {
  nearly_centered = Setup {
    ..lopsided,
    radius: 33.096079083936516,
    offset: 0.50357273533135,
    bearing: 68.9870118107227,
    quantity: :attenuation,
  }

  expect find(nearly_centered.scan()).suspects.is_empty()

  shape = Geometry { ..lopsided.shape, detectors: 127 }
  setup = Setup {
    ..lopsided,
    shape,
    radius: each(24.0, 33.0),
    offset: 0.0,
    quantity: each(Quantity.all),
  }

  expect listed(setup.scan()) == ([], [])
}

test "a centered cylinder's rims and air aren't suspected in a scan of attenuations" {
  (radius, offset, arc) = each((45.8, 0.75, Arc.full), (46.1, 0.34, Arc.half))
  shape = Geometry { ..lopsided.shape, arc }
  setup = Setup { ..lopsided, shape, radius, offset, quantity: :attenuation, seed: each(none, 1) }
  expect listed(setup.scan()) == ([], [])
}

test "a rim that hardly moves isn't a block, where noise hides how an attenuation starts" {
  (arc, radius, offset, bearing, seed) = each(
    (Arc.half, 28.98571423748705, 1.1846835430659235, 331.650981398679, 843),
    (Arc.full, 50.50327436734684, 1.218233330151563, 144.37576771024183, 104),
  )
  shape = Geometry { ..lopsided.shape, arc }
  setup = Setup { ..lopsided, shape, radius, offset, bearing, seed, quantity: :attenuation }
  expect find(setup.scan()).suspects.is_empty()
}

test "a tube that slowly fades is no fault" {
  faults = List.filled_by(180, view => Fault.in_views(view, view, :times(1.0 - F64(view) / 1800.0)))
  expect listed(Setup { faults, seed: each(none, 1) }.scan()) == ([], [])
}

// Each detector gets a gain of its own, within half a percent of right.
fn sound_gains(edit rng: random.Rng, detectors: Size) -> List<Fault> {
  List.filled_by(detectors, detector => {
    Fault.in_detectors(detector, detector, :times(0.995 + 0.01 * rng.float()))
  })
}

test "gains within half a percent make no suspects, in two dozen views or more" (
  seed: Int,
  views: u8,
) {
  var rng = random.new(seed)
  setup = Setup {
    faults: sound_gains(edit rng, 256),
    seed,
    offset: each(10.0, 0.0),
    shape: Geometry { views: 24 + Int(views) % 157, detectors: 256, arc: :full },
  }

  expect find(setup.scan()).suspects.is_empty()
}

test "saturated air isn't suspected, even beside a sharp edge" {
  is_sharp = each(false, true)
  scan = changed(Setup { seed: each(none, 1) }.scan(), (_, detector, reading) => {
    if is_sharp and not (30 <= detector < 226) { 65535 } else { min(reading, 36000) }
  })

  expect listed(scan) == ([], [])
}

test "air that reads zero in a scan of attenuations isn't a dead block" {
  scan = scan_by(12, 40, (view, detector) => {
    if 8 <= detector < 32 { u16(5000 + 10 * view) } else { 0 }
  })

  expect find(Scan { ..scan, quantity: :attenuation }).suspects.is_empty()
}

test "air that's flat because it's saturated, or reads 0, is no stuck block" {
  setup = Setup { ..turned, seed: each(1..4) }
  saturated = changed(setup.scan(), (_, _, reading) => min(reading, 30_000))
  expect listed(each(saturated, Setup { ..setup, quantity: :attenuation }.scan())) == ([], [])
}

test "saturated air isn't taken for a stuck block because the detector beyond it is weak" {
  scan = changed(Setup { seed: 1 }.scan(), (view, detector, reading) => {
    if detector == 0 and view < 90 { reading / 2 } else { min(reading, 36_000) }
  })

  expect listed(scan) == ([], [])
}
