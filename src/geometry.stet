// Where the scanner's rays go. They're parallel, and the object turns about the middle of the row
// of detectors. Lengths are in half rows, so the scanner sees a disk of radius 1.
import ./grid { Extent }

// How far the object turns during a scan.
pub table Arc | degrees: Int {
  half        | 180
  full        | 360
}

// A place in the slice, from the axis. In view 0, x grows with the detector's number. y is up.
pub data Point { x: F64, y: F64 }

pub data Geometry { views: Extent, detectors: Extent, arc: Arc }

pub fn Geometry.degrees(self, view: Size) -> F64 { F64(@arc.degrees) * F64(view) / F64(@views) }

// The direction in which the row of detectors runs, in one view.
pub type Direction { cos: F64, sin: F64 }

pub fn Direction.new(degrees: F64) -> Direction {
  Direction { cos: degrees.to_radians().cos(), sin: degrees.to_radians().sin() }
}

pub fn Geometry.direction(self, view: Size) -> Direction { Direction(@degrees(view)) }

// Returns how far from the middle of the row the point's shadow falls.
pub fn Direction.shadow(self, point: Point) -> F64 { point.x * @cos + point.y * @sin }

// Returns how far the center of a detector is from the middle of the row.
pub fn Geometry.offset(self, detector: Size) -> F64 {
  (2.0 * F64(detector) + 1.0) / F64(@detectors) - 1.0
}

// Returns the detector whose ray crosses the point in this view, or none if no ray does. Over all
// the views, these make the point's track.
pub fn Geometry.detector_behind(self, point: Point, view: Size) -> Size? {
  claim if result is some(detector) { detector < @detectors }

  position = (@direction(view).shadow(point) + 1.0) / 2.0 * F64(@detectors)
  position.floor().to_int(0, @detectors - 1)
}
