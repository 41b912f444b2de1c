import random
import ./geometry { Arc }
import ./grid { Grid }
import ./objects { placed_anywhere }
import ./phantom
import ./plain_scan { Place, Rod, Setup, as_attenuations, changed, off_until, recurring, turned }

fn axis_of(scan: Scan) -> Along? { find(scan, faults.find(scan)) }

fn is_within(found: Along?, limit: F64, truth: F64) -> Bool {
  found is some(axis) and (F64(axis.units) / 10.0 - truth).abs() <= limit
}

fn over(arc: Arc, views: Size = 180) -> Geometry { Geometry { ..turned.shape, views, arc } }

test "the axis is found over half a turn or a full one, in counts or attenuations" {
  axis = each(139.8, 112.3, 127.5)
  counts = Setup { ..turned, axis, shape: over(each(Arc.all)), seed: each(1, none) }.scan()
  expect is_within(axis_of(each(counts, as_attenuations(counts))), 0.1, axis)
}

test "the axis is found for a cylinder, a tube or a pin alone, anywhere in the row" (
  seed: Int,
  arc: Arc,
  quantity: Quantity,
) {
  var rng = random.new(seed)
  (radius, offset) = (20.0 + 60.0 * rng.float(), 10.0 + 10.0 * rng.float())
  axis = 127.5 + (115.0 - radius - offset) * (2.0 * rng.float() - 1.0)
  pin = Rod { x: -0.5 * radius, y: 0.7 * radius, radius: 2.0 + 3.0 * rng.float(), density: 0.1 }
  cylinder = Setup {
    seed,
    radius,
    offset,
    axis,
    quantity,
    bearing: 360.0 * rng.float(),
    // At the most, 10,000 counts get through the middle, which has noise of 1%.
    density: (0.2 + 1.18 * rng.float()) / radius,
    shape: over(arc, 90 + rng.below(30)),
  }

  setup = each(
    cylinder,
    Setup { ..cylinder, bore: 0.8 * radius, density: 0.02 },
    Setup { ..cylinder, radius: 0.0, rods: [pin] },
  )
  expect is_within(axis_of(setup.scan()), 0.5, axis)
}

test "a made-up scan's axis is found at the middle" (seed: Int, arc: Arc, extra: u8) {
  shape = Geometry { views: 64 + Int(extra) % 16, detectors: 64 + Int(extra), arc }
  expect is_within(axis_of(phantom.make_up(shape, seed)), 0.5, F64(shape.detectors - 1) / 2.0)
}

test "the axis is found among faulty detectors and bad views" {
  setup = Setup { ..turned, faults: plain_scan.turned_faults, shape: over(each(Arc.all)) }
  expect is_within(axis_of(setup.scan()), 0.5, 139.8)
}

test "whatever the suspects and the bad views read, the same axis is found" (
  block: Place,
  run: Place,
  seed: Int,
) {
  var rng = random.new(seed)
  planted = [block.in_detectors(8, :set_to(0.0)), run.in_views(80, :set_to(0.0))]
  scan = Setup { ..turned, faults: planted, seed }.scan()
  found = faults.find(scan)
  garbled = changed(scan, (view, detector, reading) => {
    is_faulty = found.bad_views.has(view) or found.suspects.has(detector)
    if is_faulty { u16(rng.below(65536)) } else { reading }
  })

  expect is_within(find(scan, found), 1.0, 139.8)
  expect find(garbled, found) == find(scan, found)
}

test "no axis is found in air alone" (seed: Int, arc: Arc, quantity: Quantity) {
  expect axis_of(Setup { radius: 0.0, seed, quantity, shape: over(arc) }.scan()) is none
}

test "no axis is found if the shadow runs off the row, even in a few views or at both ends" {
  setup = each(
    Setup { ..turned, axis: 200.0 },
    Setup { ..turned, axis: 159.0 },
    Setup { ..turned, axis: 96.0 },
    Setup { ..turned, radius: 200.0, density: 0.005, offset: 0.0, axis: 127.5 },
    Setup { ..turned, rods: [Rod { x: 0.0, y: 120.0, radius: 2.0, density: 0.1 }] },
  )
  expect axis_of(Setup { ..setup, quantity: each(Quantity.all) }.scan()) is none
}

test "more than half of the views have to be good, and eight at least" {
  (views, lost, is_found) = each((180, 90, false), (180, 89, true), (9, 2, false), (9, 1, true))
  dropped: List<plain_scan.Fault> = [:in_views(0, lost - 1, :set_to(0.0))]
  found = axis_of(Setup { ..turned, faults: dropped, shape: over(:full, views) }.scan())
  expect if is_found { is_within(found, 0.5, 139.8) } else { found is none }
}

test "no axis is found if a dead block hides the rim, or the object is lost in the noise" {
  setup = each(
    Setup { ..turned, faults: [:in_detectors(190, 240, :set_to(0.0))] },
    Setup { ..turned, faults: [:in_detectors(220, 255, :set_to(0.0))] },
    Setup { ..turned, rods: [], density: 0.00025, shape: over(:half) },
  )
  expect axis_of(setup.scan()) is none
}

fn refusal_of(scan: Scan) -> Refusal? {
  _ = Evidence(scan, faults.find(scan)).axis() catch Refusal(reason) { return reason }
  none
}

test "each refusal has its own reason" {
  (setup, reason) = each<(Setup, Refusal)>(
    (Setup { ..turned, faults: [:in_views(0, 89, :set_to(0.0))] }, :too_few_views),
    (
      Setup { radius: 0.0, seed: 1, shape: Geometry { ..turned.shape, detectors: 8 } },
      :too_few_detectors,
    ),
    (Setup { radius: 0.0, seed: 1 }, :no_shadow),
    (Setup { ..turned, axis: 200.0 }, :runs_off),
    (Setup { ..turned, rods: [], density: 0.0007, shape: over(:half, 30) }, :noise),
    (Setup { ..turned, dimming: 0.1 }, :uneven_beam),
    (Setup { ..turned, faults: [:in_detectors(190, 225, :set_to(0.0))] }, :hidden_by_suspects),
  )
  expect refusal_of(setup.scan()) == reason
}

test "a detector that's dead in half of the views is refused as a passing fault" {
  expect refusal_of(off_until(turned.scan(), 90, [20], 0)) == :passing_fault
}

test "any readings at all can be searched" (
  levels: [u16; 24],
  width: u8,
  views: u8,
  quantity: Quantity,
) {
  detectors = 1 + Int(width) % 24
  rows = List.filled_by(1 + Int(views) % 20, view => {
    List.filled_by(detectors, detector => levels[detector] ^ u16(view * detector % 5))
  })

  scan = Scan { readings: Grid.new(detectors, rows), quantity }
  if axis_of(scan) is some(axis) { expect 0.0 <= axis <= scan.centered_geometry().last() }
}

test "a centered cylinder's axis is found, and a centered tube's is near or not found at all" {
  axis = 112.0 + 2.3 * F64(each(0..13))
  cylinder = Setup { ..turned, axis, offset: 0.0, rods: [] }
  expect is_within(axis_of(cylinder.scan()), 0.5, axis)

  // Its wall is suspected, so the densest part of its shadow takes no part.
  found = axis_of(Setup { ..cylinder, bore: 85.0, density: 0.02 }.scan())
  expect found is none or is_within(found, 2.0, axis)
}

fn is_right_or_refused(scan: Scan, truth: F64) -> Bool {
  found = axis_of(scan)
  found is none or is_within(found, 0.5, truth)
}

test "a beam that's dimmer at the ends, or tilted, gives the right axis or none" {
  (density, dimming, tilt) = each(
    (0.01, 0.05, 0.0),
    (0.01, 0.1, 0.0),
    (0.01, 0.2, 0.0),
    (0.003, 0.1, 0.0),
    (0.003, 0.0, 0.01),
  )
  counts = Setup { ..turned, density, dimming, tilt }.scan()
  expect is_right_or_refused(each(counts, as_attenuations(counts)), 139.8)
}

test "a beam that's flat, or too even to matter, is no reason to refuse" {
  (density, dimming) = each((0.01, 0.0), (0.003, 0.0), (0.01, 0.01))
  expect is_within(
    axis_of(Setup { ..turned, density, dimming, seed: each(1..4) }.scan()),
    0.5,
    139.8,
  )
}

test "a detector that's dead in too few views to be a suspect gives the right axis or none" {
  (dead, first, last) = each((20, 0, 89), (60, 120, 179), (220, 120, 179))
  scan = changed(turned.scan(), (view, detector, reading) => {
    if detector == dead and first <= view <= last { 0 } else { reading }
  })

  found = faults.find(scan)
  expect found.suspects.is_empty() and found.bad_views.is_empty()
  expect is_right_or_refused(scan, 139.8)
}

fn with_stray(scan: Scan, view: Size, detector: Size, stray: u16) -> Scan {
  changed(scan, (row, column, reading) => if (row, column) == (view, detector) {
    stray
  } else {
    reading
  })
}

test "one stray reading at the end of the row is no fault, and no reason to refuse" {
  scan = with_stray(turned.scan(), 50, 1, 65535)
  found = faults.find(scan)
  expect found.suspects.is_empty() and found.bad_views.is_empty()
  expect is_within(find(scan, found), 0.5, 139.8)
}

// Draws the turned scan's object at any density from light to heavy, about any axis that it fits.
fn any_turned(edit rng: random.Rng, arc: Arc) -> Setup {
  density = 0.003 + 0.01 * rng.float()
  placed_anywhere(edit rng, Setup { ..turned, density }, arc)
}

test "whatever the beam's curve and tilt, the axis is right or refused" (seed: Int, arc: Arc) {
  var rng = random.new(seed)
  var setup = any_turned(edit rng, arc)

  // The mild ones are the hardest to tell.
  setup.dimming = 0.3 * (1.5 * rng.float() - 0.5).powi(3)
  setup.tilt = 0.05 * (2.0 * rng.float() - 1.0).powi(3)
  expect is_right_or_refused(setup.scan(), setup.axis else panic("it's drawn"))
}

test "whichever detectors fail for a part of the scan, the axis is right or refused" (
  seed: Int,
  arc: Arc,
  block: Place,
  run: Place,
) {
  var rng = random.new(seed)
  setup = any_turned(edit rng, arc)
  (first, last) = block.among(256, if rng.chance(0.5) { 1 } else { 16 })
  (start, end) = run.among(180, 80)

  // They fail all through a run of views, or in any of them by chance.
  (is_run, share) = (rng.chance(0.5), 0.4 * rng.float())
  is_failing =
    List.filled_by(180, view => if is_run { start <= view <= end } else { rng.chance(share) })
  percent = [0, 50, 80, 150][rng.below(4)]
  scan = changed(setup.scan(), (view, detector, reading) => {
    is_hit = is_failing[view] and first <= detector <= last
    if is_hit { u16(Int(reading) * percent / 100) } else { reading }
  })

  expect is_right_or_refused(scan, setup.axis else panic("it's drawn"))
}

test "one stray reading anywhere neither moves the axis nor hides it" (
  seed: Int,
  arc: Arc,
  quantity: Quantity,
  place: (Place, Place),
  stray: u16,
) {
  var rng = random.new(seed)
  cylinder = Setup { ..any_turned(edit rng, arc), quantity }
  setup = each(cylinder, Setup { ..cylinder, radius: 0.0 })
  scan = with_stray(setup.scan(), place.0.among(180, 1).0, place.1.among(256, 1).0, stray)
  expect is_within(axis_of(scan), 0.5, setup.axis else panic("it's drawn"))
}

test "thin pins are no reason to refuse, though the detectors catch them unevenly" {
  pins = [
    Rod { x: -40.0, y: 40.0, radius: 3.0, density: 0.1 },
    Rod { x: 30.0, y: -70.0, radius: 1.8, density: 0.1 },
  ]
  wire = Rod { x: -40.0, y: 40.0, radius: 0.8, density: 0.3 }
  setup = Setup { ..turned, radius: 0.0, rods: each(pins, [wire]), quantity: each(Quantity.all) }
  expect is_within(axis_of(setup.scan()), 0.5, 139.8)
}

test "the axis is found in attenuations although every tenth view is off" {
  faults = recurring(:views, 10, 0, :times(each(1.1, 0.9)))
  expect is_within(axis_of(Setup { ..turned, faults, quantity: :attenuation }.scan()), 0.5, 139.8)
}
