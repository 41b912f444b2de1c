// Makes up a scan of a plastic test object, on a scanner that has a few faults.
import parallel
import random
import ./geometry { Direction, Geometry, Point }
import ./grid { Grid }
import ./scan { Scan }

// A number of views or of detectors. With fewer there's no room to keep the faults apart.
pub type Side = Int where 64 <= it <= 16384, "has to be from 64 to 16384"

// A disk adds its density, which is attenuation per unit of length, to whatever it overlaps.
pub data Disk { center: Point, radius: F64, density: F64 }

// A plastic cylinder with a dense rod, a light rod, a pin and three holes.
pub const test_object: List<Disk> = [
  Disk { center: Point { x: 0.03, y: -0.02 }, radius: 0.84, density: 0.6 },
  Disk { center: Point { x: 0.42, y: 0.3 }, radius: 0.16, density: 0.7 },
  Disk { center: Point { x: -0.35, y: 0.36 }, radius: 0.2, density: -0.3 },
  Disk { center: Point { x: -0.52, y: -0.15 }, radius: 0.06, density: 1.6 },
  Disk { center: Point { x: 0.42, y: -0.33 }, radius: 0.17, density: -0.6 },
  Disk { center: Point { x: 0.04, y: -0.54 }, radius: 0.11, density: -0.6 },
  Disk { center: Point { x: -0.26, y: -0.52 }, radius: 0.07, density: -0.6 },
]

pub type Fault = detector_gain(Size, F64) | detector_flicker(Size) | view_gain(Size, F64)

// What a detector counts when only air is in its way.
const air_counts = 50_000.0

// How far a flickering detector strays, as a share of its true reading.
const flicker = 0.2

// The same seed always gives the same scan.
pub fn make_up(geometry: Geometry, seed: Int) -> Scan {
  scan_of(test_object, geometry, choose_faults(geometry, seed), seed)
}

pub fn choose_faults(geometry: Geometry, seed: Int) -> List<Fault> {
  var rng = random.new(seed)

  // The detectors are in the object's shadow, so that they draw their rings on it.
  detectors = spread(edit rng, 4, geometry.detectors / 5, geometry.detectors * 4 / 5)
  views = spread(edit rng, 3, 0, geometry.views)
  [
    :detector_gain(detectors[0], 0.0),
    :detector_gain(detectors[1], 0.25),
    :detector_gain(detectors[2], 1.3),
    :detector_flicker(detectors[3]),
    :view_gain(views[0], 0.0),
    :view_gain(views[1], 0.0),
    :view_gain(views[2], 0.7),
  ]
}

// Picks one place in each of `count` equal stretches, and shuffles them.
fn spread(edit rng: random.Rng, count: Size, start: Size, end: Size) -> List<Size> {
  stretch = (end - start) / count
  var places = List<Size>()
  for index in 0..count {
    places.push(start + index * stretch + rng.below(stretch / 2))
  }

  rng.shuffle(edit places)
  places
}

pub fn scan_of(object: [Disk], geometry: Geometry, faults: [Fault], seed: Int) -> Scan {
  rows = parallel.filled_by(geometry.views, view => {
    var rng = random.stream(seed, view)
    var counts = true_counts(object, geometry, geometry.direction(view))

    // X-rays arrive at random, so a count of n is off by about the square root of n.
    for edit count in counts { count += count.sqrt() * rng.normal() }
    for fault in faults { spoil(edit counts, view, fault, edit rng) }

    // A detector's counter saturates at either end.
    counts.map(count => u16(count.round().to_int_clamped(0, 65535)))
  })

  Scan { readings: Grid.new(geometry.detectors, rows), arc: geometry.arc }
}

fn true_counts(object: [Disk], geometry: Geometry, direction: Direction) -> List<F64> {
  List.filled_by(geometry.detectors, detector => {
    var attenuation = 0.0
    for disk in object {
      miss = geometry.offset(detector) - direction.shadow(disk.center)
      if miss.abs() < disk.radius {
        attenuation += disk.density * 2.0 * (disk.radius * disk.radius - miss * miss).sqrt()
      }
    }

    air_counts * (-attenuation).exp()
  })
}

fn spoil(edit counts: [F64], view: Size, fault: Fault, edit rng: random.Rng) {
  match fault {
    :detector_gain(detector, gain) => counts[detector] *= gain
    :detector_flicker(detector) => counts[detector] *= 1.0
      + if rng.chance(0.5) { flicker } else { -flicker }
    :view_gain(spoiled, gain) => if view == spoiled {
      for edit count in counts { count *= gain }
    }
  }
}
