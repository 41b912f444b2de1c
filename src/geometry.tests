fn track(point: Point, arc: Arc) -> List<Size?> {
  geometry = Geometry { views: 4, detectors: 5, arc }
  List.filled_by(4, view => geometry.detector_behind(point, view))
}

test "the axis stays behind the middle detector" {
  expect track(Point { x: 0.0, y: 0.0 }, each(Arc.all)) == [2, 2, 2, 2]
}

test "any other point swings from side to side" {
  expect track(Point { x: 0.8, y: 0.0 }, :full) == [4, 2, 0, 2]
  expect track(Point { x: 0.0, y: 0.4 }, :full) == [2, 3, 2, 1]
  expect track(Point { x: 0.8, y: 0.0 }, :half) == [4, 3, 2, 1]
}

test "a corner of the slice is out of sight in some views" {
  expect track(Point { x: 0.9, y: 0.9 }, :half) == [4, none, 4, 2]
  expect track(Point { x: -0.9, y: -0.9 }, :half) == [0, none, 0, 2]
}

test "a detector is behind the point at its own offset" {
  row = Geometry { views: 1, detectors: each(1, 2, 7), arc: :full }
  geometry = row.with_axis(each(0.0, row.middle(), row.last()))
  for detector in 0..geometry.detectors {
    expect geometry.detector_behind(Point { x: geometry.offset(detector), y: 0.3 }, 0) == detector
  }
}

test "a track swings about the axis, wherever that is" {
  geometry = Geometry { views: 4, detectors: 5, arc: :full }
  point = Point { x: 0.8, y: 0.0 }
  expect List.filled_by(4, view => geometry.with_axis(1.0).detector_behind(point, view))
    == [3, 1, none, 1]
  expect List.filled_by(4, view => geometry.with_axis(3.6).detector_behind(point, view))
    == [none, 4, 2, 4]
}
