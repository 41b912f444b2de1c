// Reconstructs a small picture of the object, by filtered back projection.
import math { pi }
import parallel
import ./geometry { Direction, Geometry, Point }
import ./grid { Extent, Grid }
import ./scan { Quantity, Scan }
import ./stretch { Stretch }

// The slice is this many pixels each way.
pub const size = 128

// A picture of that size has no use for more angles, so the views are averaged down to this many.
const max_angles = 360

// Returns the center of a pixel. Row 0 is at the top.
pub fn point_at(column: Size, row: Size) -> Point {
  // The slice spans -1 to 1 each way.
  claim if column < size and row < size {
    ((1.0 + result.x) / 2.0 * F64(size) - (F64(column) + 0.5)).abs() <= 1e-9
      and ((1.0 - result.y) / 2.0 * F64(size) - (F64(row) + 0.5)).abs() <= 1e-9
  }

  Point {
    x: (2.0 * F64(column) + 1.0) / F64(size) - 1.0,
    y: 1.0 - (2.0 * F64(row) + 1.0) / F64(size),
  }
}

// The detectors and views whose readings a picture does without.
pub data Omitted { detectors: Set<Size> = Set(), views: Set<Size> = Set() }

// In each picture, 0 is black and 65535 is white.
pub data Pictures { as_scanned: Grid, mended: Grid }

// All of the work that doesn't depend on the axis. It's small, however large the scan is.
pub type Projections { as_scanned: List<Projection>, mended: List<Projection> }

pub fn Projections.new(scan: Scan, omitted: Omitted) -> Projections {
  Projections { as_scanned: project(scan, Omitted {}), mended: project(scan, omitted) }
}

// Both are centered on the axis. They have the mended picture's scale, so that a harsh ring doesn't
// dim the object.
pub fn reconstruct(projections: Projections, geometry: Geometry) -> Pictures {
  as_scanned = densities(projections.as_scanned, geometry)
  mended = densities(projections.mended, geometry)
  white = white_level(mended) else white_level(as_scanned)
  Pictures { as_scanned: shades(as_scanned, white), mended: shades(mended, white) }
}

// Lets the densest 1% of the pixels saturate. Returns none if there's nothing to see.
fn white_level(rows: [List<F64>]) -> F64? {
  sorted = rows.join([]).sorted_by(density => density)
  level = sorted[sorted.size * 99 / 100]
  if level > 0.0 { level } else { none }
}

fn shades(rows: [List<F64>], white: F64?) -> Grid {
  Grid.new(size, rows.map(row => row.map(density => {
    if white is some(level) { u16((65535.0 * density / level).to_int_clamped(0, 65535)) } else { 0 }
  })))
}

// The bins reach past each end of the row by their overhang.
type Projection { direction: Direction, filtered: List<F64> }

fn bins_in(geometry: Geometry) -> Extent { min(geometry.detectors, size) }

// With the axis at an end of the row, half of the slice lies beyond it.
fn overhang(bins: Size) -> Size { bins.ceil_div(2) }

// Returns the attenuation per unit of length at each pixel, and 0 beyond half a row from the axis.
fn densities(projections: [Projection], geometry: Geometry) -> List<List<F64>> {
  (bins, shift) = (bins_in(geometry), geometry.shift_in_half_rows())
  parallel.filled_by(size, row => List.filled_by(size, column => {
    point = point_at(column, row)
    if point.x.hypot(point.y) > 1.0 or projections.is_empty() { return 0.0 }
    var total = 0.0
    for projection in projections {
      total += sample(projection.filtered, bins, shift, projection.direction.shadow(point))
    }

    total * pi / F64(projections.size)
  }))
}

fn project(scan: Scan, omitted: Omitted) -> List<Projection> {
  geometry = scan.centered_geometry()
  attenuations = List.filled_by(65536, reading => attenuation(reading, scan.quantity))
  groups = Stretch { start: 0, end: geometry.views }.parts(min(geometry.views, max_angles))
    .map(group => kept_in(group, omitted.views))
    .filter(views => not views.is_empty())
  sound = kept_in(Stretch { start: 0, end: geometry.detectors }, omitted.detectors)

  parallel.map(groups, views => {
    var profile = List.filled(geometry.detectors, 0.0)
    for view in views {
      for detector, reading in scan.readings.rows[view] {
        profile[detector] += attenuations[reading] / F64(views.size)
      }
    }

    for detector in omitted.detectors { bridge(edit profile, detector, sound) }
    Projection {
      direction: Direction(views.sum(view => geometry.degrees(view)) / F64(views.size)),
      filtered: sharpen(shrink(profile, bins_in(geometry))),
    }
  })
}

fn kept_in(stretch: Stretch, omitted: Set<Size>) -> List<Size> {
  var kept = List<Size>()
  for index in stretch.start..stretch.end {
    if not omitted.has(index) { kept.push(index) }
  }

  kept
}

// Fills in a detector from the nearest sound ones on each side, or on the one side that has any.
fn bridge(edit profile: [F64], detector: Size, sound: [Size]) {
  if sound.is_empty() { return }
  place = sound.partition_point(other => other < detector)
  (before, after) = (sound[max(place - 1, 0)], sound[min(place, sound.size - 1)])
  share = if before == after { 0.0 } else { F64(detector - before) / F64(after - before) }
  profile[detector] = profile[before] + share * (profile[after] - profile[before])
}

// This is off by a constant for counts, which `sharpen` removes. A count of 0 is taken as 1, since
// it has no logarithm.
pub fn attenuation(reading: Int, quantity: Quantity) -> F64 {
  match quantity {
    :counts => -F64(max(reading, 1)).ln()
    :attenuation => F64(reading)
  }
}

// Averages the profile into equal bins. A detector that straddles two is shared between them, since
// uneven bins would draw rings of their own.
fn shrink(profile: [F64], bins: Extent) -> List<F64> {
  var shrunk = List.filled(bins, 0.0)
  for detector, value in profile {
    start = detector * bins
    bin = start / profile.size
    inside = min(bins, (bin + 1) * profile.size - start)
    shrunk[bin] += value * F64(inside) / F64(profile.size)
    if inside < bins {
      shrunk[bin + 1] += value * F64(bins - inside) / F64(profile.size)
    }
  }

  shrunk
}

// Applies Shepp and Logan's ramp filter. The clearer end of the profile is taken to be air, and so
// is the overhang.
fn sharpen(profile: [F64]) -> List<F64> {
  air = min(profile[0], profile[profile.size - 1])
  extra = overhang(profile.size)
  weights = List.filled_by(profile.size + extra, distance => {
    F64(profile.size) / (pi * pi * F64(1 - 4 * distance * distance))
  })

  List.filled_by(profile.size + 2 * extra, bin => {
    var total = 0.0
    for other, value in profile {
      total += (value - air) * weights[(bin - extra - other).abs()]
    }

    total
  })
}

// Interpolates at an offset from the axis, of -1 to 1. The last half bin each way is level.
fn sample(profile: [F64], bins: Extent, shift: F64, offset: F64) -> F64 {
  centered = ((offset + 1.0) / 2.0 * F64(bins) - 0.5).clamp(0.0, F64(bins - 1))
  position = centered + shift / 2.0 * F64(bins) + F64(overhang(bins))
  last = profile.size - 1
  bin = position.to_int_clamped(0, last)
  profile[bin] + (position - F64(bin)) * (profile[min(bin + 1, last)] - profile[bin])
}
