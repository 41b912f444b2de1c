import ./objects
import ./plain_scan { Fault, Setup, lines_of_counts }

const hollow = Setup { ..objects.hollow, seed: 1 }

fn air_in(setup: Setup) -> List<Size> {
  readings = setup.scan().readings.transposed()
  detectors = lines_of_counts(readings, :detectors)
  air_around(detectors, steps.measure(detectors))
}

test "a centered tube's air reaches from each end of the row to its rim" {
  expect air_in(hollow) == lines_where(256, detector => not (28 <= detector < 228))
}

test "a block is left out of the air, even if it reaches the rim" {
  last = each(15, 25, 27)
  expect air_in(Setup { ..hollow, faults: [:in_detectors(0, last, :times(0.5))] })
    == lines_where(256, detector => last < detector < 28 or detector >= 228)
}

test "a solid cylinder is no tube, and nor are two blocks that mirror each other" {
  last = each(15, 31)
  ends: List<Fault> = [
    :in_detectors(0, last, :times(0.8)),
    :in_detectors(255 - last, 255, :times(0.8)),
  ]
  expect air_in(Setup { offset: each(0.0, 10.0), seed: 1 }).is_empty()
  expect air_in(Setup { faults: ends, seed: each(none, 1) }).is_empty()
}
