// Where the scanner's rays go. They're parallel, and the object turns about an axis that's
// somewhere along the row of detectors. Lengths are in half rows, so the slice has a radius of 1.
import ./grid { Extent }

// How far the object turns during a scan.
pub table Arc | degrees: Int {
  half        | 180
  full        | 360
}

// A place in the slice, from the axis. In view 0, x grows with the detector's number. y is up.
pub data Point { x: F64, y: F64 }

// A place or a distance along the row, in detectors. 140.0 is the center of detector 140.
pub type Along = Decimal(1)

// The shift is how far the axis is past the middle of the row.
pub data Geometry { views: Extent, detectors: Extent, arc: Arc, shift: Along = 0.0 }
  where 5 * (1 - detectors) <= shift.units <= 5 * (detectors - 1)

pub fn Geometry.middle(self) -> Along { Along.units(5 * (@detectors - 1)) }

pub fn Geometry.last(self) -> Along { Along.units(10 * (@detectors - 1)) }

pub fn Geometry.axis(self) -> Along { @middle() + @shift }

// The radius of the ring that a faulty detector draws in the slice.
pub fn Geometry.ring_radius(self, detector: Size) -> Along {
  // The detector is that far from the axis, on one side or the other.
  claim result >= 0.0
    and ((@axis() + result).units == 10 * detector or (@axis() - result).units == 10 * detector)

  (Along.units(10 * detector) - @axis()).abs()
}

// Rounds a place to the nearest tenth. Returns none if it isn't within the row.
pub fn Geometry.nearest(self, place: F64) -> Along? {
  claim if result is some(found) { 0.0 <= found <= @last() }

  if not (0.0 <= place <= F64(@detectors - 1)) { return none }
  Along.units(try (10.0 * place).round().to_int(0, @last().units))
}

pub fn Geometry.with_axis(self, axis: Along) -> Geometry {
  require 0.0 <= axis <= @last()

  claim result.views == @views and result.detectors == @detectors and result.arc == @arc
  claim result.axis() == axis

  Geometry { ..self, shift: axis - @middle() }
}

pub fn Geometry.shift_in_half_rows(self) -> F64 { F64(@shift.units) / (5.0 * F64(@detectors)) }

pub fn Geometry.degrees(self, view: Size) -> F64 { F64(@arc.degrees) * F64(view) / F64(@views) }

// The direction in which the row of detectors runs, in one view.
pub type Direction { cos: F64, sin: F64 }

pub fn Direction.new(degrees: F64) -> Direction {
  Direction { cos: degrees.to_radians().cos(), sin: degrees.to_radians().sin() }
}

pub fn Geometry.direction(self, view: Size) -> Direction { Direction(@degrees(view)) }

// Returns how far from the axis the point's shadow falls.
pub fn Direction.shadow(self, point: Point) -> F64 { point.x * @cos + point.y * @sin }

// Returns how far the center of a detector is from the axis.
pub fn Geometry.offset(self, detector: Size) -> F64 {
  spec half_row = F64(@detectors) / 2.0

  claim if detector < @detectors <= widest {
    (F64(@axis().units) / 10.0 + result * half_row - F64(detector)).abs() <= 1e-5
  }

  (2.0 * F64(detector) + 1.0) / F64(@detectors) - 1.0 - @shift_in_half_rows()
}

// Returns the detector whose ray crosses the point in this view, or none if no ray does. Over all
// the views, these make the point's track.
pub fn Geometry.detector_behind(self, point: Point, view: Size) -> Size? {
  claim if result is some(detector) { detector < @detectors }
  claim if @detectors <= widest { @is_behind(result, @shadow_of(point, view)) }

  @detector_at(@direction(view).shadow(point) + @shift_in_half_rows())
}

// Here the shadow is measured from the middle of the row.
fn Geometry.detector_at(self, shadow: F64) -> Size? {
  claim if result is some(detector) { detector < @detectors }
  claim if @detectors <= widest { @is_behind(result, shadow) }

  position = (shadow + 1.0) / 2.0 * F64(@detectors)
  prove if @detectors <= widest and shadow > 2.0 { position >= F64(@detectors) }
  prove if shadow < -2.0 { position < 0.0 }
  position.floor().to_int(0, @detectors - 1)
}

// The claims on rounding cover rows of up to this many detectors.
pub const widest = 1_000_000_000

// How far from its middle the ray through a point meets the row, as claims state it.
pub spec fn Geometry.shadow_of(self, point: Point, view: Size) -> F64 {
  turn = if @arc == :half { 180.0 } else { 360.0 }
  angle = (turn * F64(view) / F64(@views)).to_radians()
  point.x * angle.cos() + point.y * angle.sin() + F64(@shift.units) / (5.0 * F64(@detectors))
}

// Whether the shadow falls on this detector, or else outside of the row. Rounding may put it out by
// a hundred-thousandth of a detector.
pub spec fn Geometry.is_behind(self, found: Size?, shadow: F64) -> Bool {
  half_row = F64(@detectors) / 2.0
  place = half_row + shadow * half_row
  match found {
    some(detector) => F64(detector) - 1e-5 <= place <= F64(detector) + 1.0 + 1e-5
    none => shadow.is_nan() or shadow.abs() >= 1.0 - 1e-14
  }
}
