// A view that repeats the one before it is bad, and nothing else is blamed for it.
import random
import ../faults { find }
import ../geometry { Arc, Geometry }
import ../grid { lines_where }
import ../objects { lopsided, near_the_axis }
import ../plain_scan { Fault, Place, Setup, changed, off_until, run_of, with_repeats }
import ../scan { Quantity }
import ./helpers { listed }

test "a view that repeats the one before it is bad, and the first of them isn't" {
  lost: List<Size> = each([100], [100, 140, 141, 142])
  expect listed(with_repeats(Setup { seed: 1 }.scan(), lost)) == ([], lost)
}

test "any runs of repeated views are found whole and alone" (
  runs: [Place; 3],
  seed: Int,
  arc: Arc,
  quantity: Quantity,
) {
  var rng = random.new(seed)
  setup = Setup { ..near_the_axis(edit rng, arc), offset: 30.0 * rng.float(), seed, quantity }
  extents = runs.map(run => run.among(89, 15))
  lost = lines_where(90, view => extents.any(((first, last)) => first < view <= last + 1))
  expect find(with_repeats(setup.scan(), lost)).bad_views == lost
}

test "a dim run is found whole, however long its last view is repeated" {
  setup = Setup { faults: [:in_views(60, 67, :times(0.8))], seed: 1 }
  repeats = each(1, 8, 70)
  scan = with_repeats(setup.scan(), run_of(68, repeats))
  expect listed(scan) == ([], run_of(60, 8 + repeats))
}

test "a simulated scan's equal views aren't bad, whatever else is wrong with it" {
  faults: List<Fault> = each(
    [],
    [:in_views(20, 119, :set_to(0.0))],
    [:in_views(50, 57, :times(0.6)), :in_detectors(100, 100, :times(0.5))],
    [:in_views(50, 69, :garbled(0.0, 65535.0))],
  )

  // The second is equal in views 0 and 1, and 90 and 91, where its shadow turns back.
  (offset, bearing) = each((0.0, 0.0), (10.0, 1.0), (0.001, 0.0))
  setup = Setup { faults, offset, bearing }
  expect find(setup.scan()).bad_views == setup.planted().1
}

fn check_repeated_reading(lost: [Size], detector: Size, seed: Int) {
  // It's dead in just under half of the views, and the copies would tip it over.
  scan = off_until(Setup { seed }.scan(), 89 + lost.size, [detector], 0)

  // So may noise in the views where it works, which it does just as well if the copies are blank.
  blanked = find(changed(scan, (view, _, reading) => if lost.has(view) { 0 } else { reading }))
  is_tipped = blanked.detector_verdicts[detector].disagreements > 90
  expect listed(with_repeats(scan, lost)) == (if is_tipped { [detector] } else { [] }, lost)
}

test "a reading that's repeated is no more evidence against its detector" (
  place: Place,
  detector: u8,
  seed: Int,
) {
  (first, last) = place.among(88, 22)
  check_repeated_reading(run_of(first + 1, last - first + 1), detector, seed)
}

test "noise in two views tips a detector that's dead in 89, with a repeat or without" {
  check_repeated_reading([56], 123, 7)
}

test "sound views aren't blamed for how far the object turned during a long run of repeats" {
  shape = Geometry { ..lopsided.shape, arc: :full }
  setup = Setup { ..lopsided, shape, radius: 56.0, offset: 29.6, bearing: 231.6, seed: each(1..4) }
  expect listed(with_repeats(setup.scan(), run_of(64, 17))) == ([], run_of(64, 17))
}

test "the first or last view isn't blamed because a run of lost views lies a few views from it" {
  shape = Geometry { ..lopsided.shape, arc: :full }
  setup = Setup {
    ..lopsided,
    shape,
    radius: 43.03,
    offset: 26.08,
    bearing: 39.6,
    seed: 9998,
    quantity: :attenuation,
  }

  lost = run_of(2, 1) + run_of(5, 11)
  expect find(with_repeats(setup.scan(), lost)).bad_views == lost
}

test "the first or last view isn't blamed beside any run of repeats" (
  seed: Int,
  is_last: Bool,
  quantity: Quantity,
) {
  var rng = random.new(seed)
  setup = Setup { ..near_the_axis(edit rng, :full), offset: 30.0 * rng.float(), seed, quantity }
  (gap, run, single) = (3 + rng.below(4), 3 + rng.below(18), 1 + rng.below(4))
  lost = lines_where(90, view => {
    distance = if is_last { 89 - view } else { view }
    distance == single or gap <= distance < gap + run
  })

  expect find(with_repeats(setup.scan(), lost)).bad_views == lost
}
