part of faults

// No detector is blamed for a bad view, or cleared by one, whatever it holds.
pub proof fn bad_views_blame_no_detector(one: Scan, other: Scan) {
  require one.readings.width == other.readings.width
  require one.readings.rows.size == other.readings.rows.size, one.quantity == other.quantity

  claim if find(one) returns first
      and find(other) returns second
      and first.good_views == second.good_views
      and are_alike_in(first.good_views, one.readings, other.readings) {
    first.suspects == second.suspects
  }

  if find(one) returns first
      and find(other) returns second
      and first.good_views == second.good_views
      and are_alike_in(first.good_views, one.readings, other.readings)
      and not first.good_views.is_empty() {
    same_evidence(
      first.detector_trial.lines, second.detector_trial.lines, one.readings, other.readings,
      first.good_views,
    )
  }
}

spec fn are_alike_in(views: [Size], one: Grid, other: Grid) -> Bool {
  every view in views { one.rows.get(view) == other.rows.get(view) }
}

proof fn same_evidence(left: Grid, right: Grid, one: Grid, other: Grid, views: [Size]) {
  require is_taken_from(left, one, views), is_taken_from(right, other, views)
  require one.width == other.width, are_alike_in(views, one, other)

  claim identical(left, right)
}
