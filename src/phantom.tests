const small = Geometry { views: 64, detectors: 64, arc: :full }

test "a seed always gives the same scan, and another seed doesn't" {
  expect make_up(small, 1).readings.rows == make_up(small, 1).readings.rows
  expect make_up(small, 1).readings.rows != make_up(small, 2).readings.rows
}

test "air reads high, and a disk lowers the count by its thickness" {
  disk = Disk { center: Point { x: 0.0, y: 0.0 }, radius: 0.5, density: 1.0 }
  for view in scan_of([disk], small, [], 1).readings.rows {
    expect 49_000 < view[0] < 51_000
    expect 17_800 < view[32] < 19_000  // 50,000 / e is 18,394.
  }
}

test "the shadow of a pin follows the pin's track" {
  center = Point { x: -0.5, y: 0.3 }
  geometry = Geometry { ..small, arc: each(geometry.Arc.all) }
  scan = scan_of([Disk { center, radius: 0.02, density: 30.0 }], geometry, [], 1)
  for view, readings in scan.readings.rows {
    darkest = readings.find_min_by(reading => reading) else panic("a view is never empty")
    on_track = geometry.detector_behind(center, view) else panic("the pin is in sight")
    expect readings[on_track] < 30_000 and (darkest - on_track).abs() <= 1
  }
}

test "a fault changes only its own detector or view" {
  healthy = scan_of(test_object, small, [], 1).readings.rows
  faulty =
    scan_of(test_object, small, [:detector_gain(9, 0.0), :view_gain(5, 0.0)], 1).readings.rows
  for view in 0..64 {
    for detector in 0..64 {
      is_spoiled = view == 5 or detector == 9
      expect faulty[view][detector] == if is_spoiled { 0 } else { healthy[view][detector] }
    }
  }
}
