import ./grid { Grid }
import ./plain_scan { Setup, lines_of_counts }

fn across(setup: Setup) -> List<Step> {
  detectors = setup.scan().readings.transposed()
  measure(lines_of_counts(detectors, :detectors))
}

fn certain_in(steps: [Step]) -> List<Size> {
  lines_where(steps.size, line => steps[line].certain() > slight)
}

test "a weak block makes a step down and a step up, of the size of its fault" {
  steps = across(Setup { faults: [:in_detectors(40, 71, :times(0.8))], seed: each(none, 1) })
  expect certain_in(steps) == [40, 72]
  expect steps[40].size.is_near(0.8.ln(), 0.01) and steps[72].size.is_near(1.25.ln(), 0.01)
}

test "an object's edge is no certain step, whether it moves or not" {
  expect certain_in(across(Setup { offset: each(0.0, 1.0, 10.0), radius: each(60.4, 100.0) }))
    .is_empty()
}

test "a step on a centered rim is sized by the rim's twin" {
  steps = across(Setup { offset: 0.0, faults: [:in_detectors(29, 50, :times(0.5))] })
  expect steps[28].size.is_near(0.0, 0.001) and steps[29].size.is_near(0.5.ln(), 0.001)
}

test "a step has to show in over half of the views, or over a quarter of the detectors" {
  (kind, wrong, shows) = each(
    (Kind.detectors, 10, false),
    (Kind.detectors, 11, true),
    (Kind.views, 5, false),
    (Kind.views, 6, true),
  )
  var rows = List.filled(16, List.filled(20, u16(1000)))
  for edit row in rows[8..] { row[..wrong].fill(500) }
  expect certain_in(measure(lines_of_counts(Grid.new(20, rows), kind)))
    == if shows { [8] } else { [] }
}

test "a flickering line makes no step" {
  var rows = List.filled(16, List.filled(20, u16(1000)))
  rows[8] = List.filled_by(20, at => u16(if at < 12 { 1200 } else { 800 }))
  expect certain_in(measure(lines_of_counts(Grid.new(20, rows), :detectors))).is_empty()
}
