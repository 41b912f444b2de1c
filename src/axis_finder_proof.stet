part of axis_finder

// A suspect's or a bad view's readings never pull the axis that's found, whatever they are.
pub proof fn faults_never_pull_the_axis(one: Scan, other: Scan, found: Faults, again: Faults) {
  require found.suspects == again.suspects, found.bad_views == again.bad_views
  require are_alike(one, other, found)

  claim if find(one, found) returns first and find(other, again) returns second { first == second }

  if Evidence(one, found) returns left and Evidence(other, again) returns right {
    same_evidence(left, right, one, other, found)
  }
}

// Whether two scans differ only in the readings of these faults.
spec fn are_alike(one: Scan, other: Scan, found: Faults) -> Bool {
  one.readings.width == other.readings.width
    and one.readings.rows.size == other.readings.rows.size
    and one.arc == other.arc
    and one.quantity == other.quantity
    and every view in 0..one.readings.rows.size {
      every detector in 0..one.readings.width {
        found.bad_views.has(view)
          or found.suspects.has(detector)
          or one.readings.rows[view][detector] == other.readings.rows[view][detector]
      }
    }
}

spec fn Evidence.is_taken_from(self, scan: Scan, found: Faults) -> Bool {
  @geometry == scan.centered_geometry()
    and @quantity == scan.quantity
    and are_all_but(@views, scan.readings.rows.size, found.bad_views)
    and are_all_but(@detectors, scan.readings.width, found.suspects)
    and @rows.size == @views.size
    and every y, row in @rows {
      row.size == @detectors.size and every x, reading in row {
        reading == agreement.reading_at(scan.readings, @views[y], @detectors[x])
      }
    }
}

spec fn are_all_but(lines: [Size], count: Int, omitted: [Size]) -> Bool {
  grid.is_rising(lines)
    and every line: Size { lines.has(line) == (line < count and not omitted.has(line)) }
}

proof fn same_evidence(left: Evidence, right: Evidence, one: Scan, other: Scan, found: Faults) {
  require left.is_taken_from(one, found), right.is_taken_from(other, found)
  require are_alike(one, other, found)

  claim identical(left, right)

  prove left.views == right.views and left.detectors == right.detectors
}
