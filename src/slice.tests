import ./geometry { Along, Arc }
import ./phantom

fn densities_of(scan: Scan, omitted: Omitted = Omitted {}) -> List<List<F64>> {
  densities(project(scan, omitted), scan.centered_geometry())
}

fn pictures_of(scan: Scan, omitted: Omitted) -> Pictures {
  reconstruct(Projections(scan, omitted), scan.centered_geometry())
}

// Returns the mean distance from the test object's true density, away from its edges.
fn mean_error(found: List<List<F64>>) -> F64 {
  var total = 0.0, count = 0
  for row in 0..size {
    for column in 0..size {
      point = point_at(column, row)
      var truth = 0.0, is_near_edge = point.x.hypot(point.y) > 0.95
      for disk in phantom.test_object {
        distance = (point.x - disk.center.x).hypot(point.y - disk.center.y)
        if distance < disk.radius { truth += disk.density }
        if (distance - disk.radius).abs() < 0.04 { is_near_edge = true }
      }

      if is_near_edge { continue }
      total += (found[row][column] - truth).abs()
      count += 1
    }
  }

  total / F64(count)
}

test "the slice has the object's densities, in the right places" {
  set_time_limit(120s)
  (views, detectors, arc) = each((120, 96, Arc.half), (400, 200, Arc.full))
  scan = phantom.scan_of(phantom.test_object, Geometry { views, detectors, arc }, [], 1)

  // The plastic's density is 0.6.
  expect mean_error(densities_of(scan)) < 0.025
}

test "a scan of attenuations gives the same slice as its counts" {
  geometry = Geometry { views: 120, detectors: 96, arc: :half }
  counts = phantom.scan_of(phantom.test_object, geometry, [], 1)
  rows = counts.readings.rows.map(view => view.map(count => {
    u16((10_000.0 * (65535.0 / F64(count)).ln()).to_int_clamped(0, 65535))
  }))

  scan = Scan { readings: Grid.new(96, rows), arc: :half, quantity: :attenuation }
  expect mean_error(densities_of(scan).map(row => row.map(density => density / 10_000.0))) < 0.025
}

test "a weak detector draws a bright ring at its distance from the axis" {
  geometry = Geometry { views: 120, detectors: 128, arc: :full }
  found = densities_of(phantom.scan_of([], geometry, [:detector_gain(84, 0.5)], 1))
  expect found[63][64..].find_max_by(density => density) == 20
  expect found[63][..64].find_max_by(density => density) == 43
}

test "shrinking shares a detector that straddles two bins" {
  shrunk = shrink([3.0, 6.0, 9.0], 2)
  expect shrunk[0].is_near(4.0, 1e-9) and shrunk[1].is_near(8.0, 1e-9)
}

test "a scan of nothing is black, however small it is" {
  detectors = each(1, 2, 3)
  scan = Scan { readings: Grid.new(detectors, [List.filled(detectors, u16(0))]) }
  expect pictures_of(scan, Omitted {}).as_scanned.rows
    == List.filled(size, List.filled(size, u16(0)))
}

test "omitting the faults takes the rings away" {
  set_time_limit(120s)
  scan = phantom.scan_of(
    phantom.test_object,
    Geometry { views: 120, detectors: 96, arc: :half },
    [:detector_gain(0, 0.0), :detector_gain(30, 0.1), :detector_gain(31, 0.1), :view_gain(9, 0.0)],
    1,
  )

  expect mean_error(densities_of(scan)) > 0.1
  omitted = Omitted { detectors: Set.of([0, 30, 31]), views: Set.of([9]) }
  expect mean_error(densities_of(scan, omitted)) < 0.025
}

test "a gap is bridged by a straight line, or by a level one at an end" {
  var profile = [99.0, 4.0, 99.0, 99.0, 99.0, 8.0, 99.0]
  for detector in [Size(0), 2, 3, 4, 6] { bridge(edit profile, detector, [1, 5]) }
  expect profile == [4.0, 4.0, 5.0, 6.0, 7.0, 8.0, 8.0]
}

test "with every view omitted, only the mended picture is black" {
  scan = Scan { readings: Grid.new(3, [[900, 5, 900]]) }
  pictures = pictures_of(scan, Omitted { views: Set.of([0]) })
  expect pictures.mended.rows == List.filled(size, List.filled(size, u16(0)))
  expect pictures.as_scanned.rows[64][64] > 60_000
}

test "the slice is centered on the axis, and keeps its scale" {
  set_time_limit(120s)
  (axis, arc) = each<(Along, Arc)>((93.2, :half), (108.0, :full))
  geometry = Geometry { views: 120, detectors: 200, arc }.with_axis(axis)
  scan = phantom.scan_of(phantom.test_object, geometry, [], 1)
  expect mean_error(densities(project(scan, Omitted {}), geometry)) < 0.025
  expect mean_error(densities_of(scan)) > 0.05
}

test "rays that miss the row count as air" {
  // The second row has 20 more detectors at each end, which see air. Half of it is 42 detectors.
  shadow = List.filled_by(44, detector => u16(if 5 <= detector < 30 { 1000 } else { 0 }))
  air = List.filled(20, u16(0))
  narrow = Scan { readings: Grid.new(44, [shadow]), quantity: :attenuation }
  wide = Scan { ..narrow, readings: Grid.new(84, [air + shadow + air]) }
  past_the_row = project(narrow, Omitted {})[0].filtered[2..86]
  for bin, value in project(wide, Omitted {})[0].filtered[42..126] {
    expect (past_the_row[bin] / 44.0).is_near(value / 84.0, 1e-6)
  }
}

test "a ring is as far from the axis as its detector, even with the axis at an end of the row" {
  geometry = Geometry { views: 120, detectors: 128, arc: :full }
  (axis, weak, radius) = each<(Along, Size, Int)>((0.5, 31, 30), (70.5, 84, 13), (126.5, 66, 60))
  scan = phantom.scan_of([], geometry, [:detector_gain(weak, 0.5)], 1)
  found = densities(project(scan, Omitted {}), geometry.with_axis(axis))
  expect found[63][64..].find_max_by(density => density) == radius
  expect found[63][..64].find_max_by(density => density) == 63 - radius
}
