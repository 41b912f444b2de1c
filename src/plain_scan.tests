// A scan of one cylinder, for tests to plant faults in.
import random
import ./geometry { Geometry }
import ./grid { Grid, lines_where }
import ./lines { Kind, Lines }
import ./scan { Quantity, Scan }

pub const detectors = 256
pub const views = 180

const air_count = 40_000.0

// A scan of attenuations is made in two ways, since a fault may come after the logarithm or before
// it. A Setup plants its faults after, where a gain stays a ratio. `as_attenuations` converts
// counts that already have theirs, so a gain becomes an offset.
//
// The first scale was chosen for the earliest tests, and the second came with the owner's cases.
// Both stay, since tests keep scans that once went wrong at each, and rounding depends on it.
const setup_scale = 15_000.0
const converted_scale = 10_000.0

fn attenuation_of(count: F64, scale: F64) -> F64 { max(0.0, -scale * (count / air_count).ln()) }

// A garbled reading is drawn at random from between two limits.
pub type Harm = times(F64) | set_to(F64) | garbled(F64, F64)

// The first and the last line are both included.
pub type Fault = in_detectors(Size, Size, Harm) | in_views(Size, Size, Harm)

pub fn in_each(kind: Kind, lines: [Size], harm: Harm) -> List<Fault> {
  lines.map(line => match kind {
    :detectors => Fault.in_detectors(line, line, harm)
    :views => :in_views(line, line, harm)
  })
}

// The fault comes once in each period, all through a scan of the usual size.
pub fn recurring(kind: Kind, period: Size, phase: Size, harm: Harm) -> List<Fault> {
  count = if kind == :views { views } else { detectors }
  in_each(kind, lines_where(count, line => line % period == phase), harm)
}

// A further cylinder, at a place that's measured from the axis, in detectors.
pub data Rod { x: F64, y: F64, radius: F64, density: F64 }

// The faults are put in in order, after the noise. Without a seed there's no noise.
pub data Setup {
  faults: List<Fault> = [],
  seed: Int? = none,
  radius: F64 = 100.0,
  // The radius of a hole down the middle, which makes it a tube.
  bore: F64 = 0.0,
  // How far the cylinder is from the axis, and at which angle, in degrees.
  offset: F64 = 10.0,
  bearing: F64 = 0.0,
  density: F64 = 0.01,
  shape: Geometry = Geometry { views, detectors, arc: :full },
  quantity: Quantity = :counts,
  rods: List<Rod> = [],
  // The detector that the axis is behind, if it isn't at the middle of the row.
  axis: F64? = none,
  // How much dimmer the beam is at both ends of the row, and how much brighter at the last than at
  // the first.
  dimming: F64 = 0.0,
  tilt: F64 = 0.0,
}

// A cylinder with a pin where the slice's point starts, on a scanner whose axis is off the middle.
pub const turned = Setup {
  seed: 1,
  radius: 90.0,
  offset: 8.0,
  rods: [Rod { x: -67.0, y: -19.0, radius: 4.0, density: 0.1 }],
  axis: 139.8,
}

pub const turned_faults: List<Fault> = [
  :in_detectors(100, 100, :set_to(0.0)),
  :in_detectors(200, 215, :times(0.8)),
  :in_views(20, 29, :set_to(0.0)),
  :in_views(120, 120, :times(0.6)),
]

pub fn Setup.scan(self) -> Scan {
  var rng = random.new(@seed else 0)
  var rows = List<List<u16>>()
  axis = @axis else (F64(@shape.detectors - 1) / 2.0)
  for view in 0..@shape.views {
    angle = (@shape.degrees(view) - @bearing).to_radians()
    center = axis + @offset * angle.cos()
    var counts = List.filled_by(@shape.detectors, detector => {
      miss = F64(detector) - center
      @beam_at(detector) * (-@density * (half_chord(@radius, miss) - half_chord(@bore, miss))).exp()
    })

    turn = @shape.degrees(view).to_radians()
    for rod in @rods {
      behind = axis + rod.x * turn.cos() + rod.y * turn.sin()
      for detector, edit count in counts {
        count *= (-rod.density * half_chord(rod.radius, F64(detector) - behind)).exp()
      }
    }

    if @seed is not none {
      for edit count in counts { count += count.sqrt() * rng.normal() }
    }

    if @quantity == :attenuation {
      for edit count in counts { count = attenuation_of(count, setup_scale) }
    }

    for fault in @faults {
      match fault {
        :in_detectors(first, last, harm) => spoil(edit counts[first..=last], harm, edit rng)
        :in_views(first, last, harm) => if first <= view <= last {
          spoil(edit counts, harm, edit rng)
        }
      }
    }

    rows.push(counts.map(count => u16(count.round().to_int_clamped(0, 65535))))
  }

  Scan { readings: Grid.new(@shape.detectors, rows), arc: @shape.arc, quantity: @quantity }
}

// Many tests keep a scan that once went wrong, as a Setup with a seed. Other noise would leave them
// passing, but no longer on those scans.
test "a setup's seed still gives the same readings" {
  (quantity, total) =
    each((Quantity.counts, 26_885_562_688_138), (Quantity.attenuation, 8_159_779_215_681))
  faults: List<Fault> = [:in_detectors(9, 12, :garbled(0.0, 9000.0)), :in_views(5, 6, :times(0.8))]
  readings = Setup { ..turned, faults, quantity }.scan().readings.rows.join([])
  expect List.filled_by(readings.size, at => (at + 1) * readings[at]).sum() == total
}

fn Setup.beam_at(self, detector: Size) -> F64 {
  last = F64(@shape.detectors - 1)
  off_middle = (2.0 * F64(detector) - last) / (last + 1.0)
  air_count * (1.0 - @dimming * off_middle.powi(2)) * (1.0 + @tilt * F64(detector) / last)
}

fn half_chord(radius: F64, miss: F64) -> F64 { max(0.0, radius * radius - miss * miss).sqrt() }

fn spoil(edit counts: [F64], harm: Harm, edit rng: random.Rng) {
  for edit count in counts {
    count = match harm {
      :times(gain) => count * gain
      :set_to(reading) => reading
      :garbled(low, high) => low + (high - low) * rng.float()
    }
  }
}

// Counts have no noise floor.
pub fn lines_of_counts(grid: Grid, kind: Kind) -> Lines {
  Lines { grid, kind, quantity: :counts, floor: 0 }
}

pub fn scan_by(height: Size, width: Size, reading: fn(Size, Size) -> u16) -> Scan {
  rows = List.filled_by(height, view => List.filled_by(width, detector => reading(view, detector)))
  Scan { readings: Grid.new(width, rows) }
}

// Each reading says where it is: 1203 is in view 12, at detector 3.
pub fn numbered_scan(height: Size) -> Scan {
  scan_by(height, 100, (view, detector) => u16(100 * view + detector))
}

// Passes each reading through a function of its view, its detector and itself.
pub fn changed(scan: Scan, change: fn(Size, Size, u16) -> u16) -> Scan {
  made = scan_by(scan.readings.height(), scan.readings.width, (view, detector) => {
    change(view, detector, scan.readings.rows[view][detector])
  })

  Scan { ..scan, readings: made.readings }
}

// These detectors give a percentage of their readings until this view, and work from then on.
pub fn off_until(scan: Scan, end: Size, faulty: [Size], percent: Int) -> Scan {
  changed(scan, (view, detector, reading) => {
    if view < end and faulty.has(detector) { u16(Int(reading) * percent / 100) } else { reading }
  })
}

pub fn run_of(first: Size, count: Size) -> List<Size> {
  List.filled_by(count, step => Size(first + step))
}

pub fn as_attenuations(counts: Scan) -> Scan {
  scan = changed(counts, (_, _, count) => {
    u16(attenuation_of(F64(count), converted_scale).round().to_int_clamped(0, 65535))
  })

  Scan { ..scan, quantity: :attenuation }
}

// Fills each lost view with the one before it, as some scanners do. They have to be in order.
pub fn with_repeats(scan: Scan, lost: [Size]) -> Scan {
  var rows = scan.readings.rows
  for view in lost { rows[view] = rows[view - 1] }
  Scan { ..scan, readings: Grid.new(scan.readings.width, rows) }
}

// Returns the detectors and the views that have faults.
pub fn Setup.planted(self) -> (List<Size>, List<Size>) {
  var faulty_detectors = Set<Size>(), faulty_views = Set<Size>()
  for fault in @faults {
    match fault {
      :in_detectors(first, last, _) => for line in first..=last { faulty_detectors.add(line) }
      :in_views(first, last, _) => for line in first..=last { faulty_views.add(line) }
    }
  }

  (faulty_detectors.keys().sorted(), faulty_views.keys().sorted())
}

// Where a generated block lies. One in four is pushed up against an end.
pub data Place { seed: u16, size: u8 }

pub fn Place.in_detectors(self, widest: Size, harm: Harm) -> Fault {
  (first, last) = @among(detectors, widest)
  :in_detectors(first, last, harm)
}

pub fn Place.in_views(self, longest: Size, harm: Harm) -> Fault {
  (first, last) = @among(views, longest)
  :in_views(first, last, harm)
}

pub fn Place.among(self, lines: Size, largest: Size) -> (Size, Size) {
  size = 1 + Int(@size) % largest
  room = lines - size
  var rng = random.new(@seed)
  first = rng.between(-room / 6, room + room / 6).clamp(0, room)
  (first, first + size - 1)
}
