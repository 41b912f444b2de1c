// A block that's stuck close to what it should read is found if its ends show.
import random
import ../geometry { Arc }
import ../objects { any_object }
import ../plain_scan { Fault, Place, Setup, changed, run_of, turned }
import ../scan { Quantity, Scan }
import ./helpers { blames_nothing_sound, listed }

// These detectors give their reading from one view in all of them.
fn frozen(scan: Scan, first: Size, last: Size, moment: Size) -> Scan {
  changed(scan, (_, detector, reading) => {
    if first <= detector <= last { scan.readings.rows[moment][detector] } else { reading }
  })
}

test "a block that freezes in the shadow is found whole" {
  first = each(160, 96)

  // In draw 104 the block's ends happen to read most like their neighbors.
  scan = Setup { ..turned, seed: each(1, 2, 3, 104) }.scan()
  expect listed(frozen(scan, first, first + 31, 0)) == (run_of(first, 32), [])
}

test "a block that's stuck near the level of the shadow is found whole" {
  faults: List<Fault> = [:in_detectors(128, 159, :set_to(each(17000.0, 17200.0)))]
  setup = Setup { ..turned, faults, seed: each(1..4) }
  expect listed(setup.scan()) == setup.planted()
}

test "any frozen block is found whole if an end is mostly wrong, and nothing sound is blamed" (
  seed: Int,
  arc: Arc,
  quantity: Quantity,
  place: Place,
  moment: u8,
) {
  var rng = random.new(seed)
  sound = any_object(edit rng, arc, quantity).scan()
  (first, last) = place.among(256, 32)
  scan = frozen(sound, first, last, Int(moment) % 180)
  (suspects, bad_views) = listed(scan)
  expect bad_views.is_empty() and suspects.all(suspect => first <= suspect <= last)

  // A block that lies in the shadow in most of the views, and is off by a twentieth in most.
  (rows, stuck) = (sound.readings.rows, scan.readings.rows[0])
  is_in_shadow = [first, last].all(end => 85 <= end <= 170)
  is_wrong = [first, last].any(end => {
    rows.count(row => 20 * (Int(row[end]) - Int(stuck[end])).abs() > row[end]) > 100
  })

  if is_in_shadow and is_wrong and first < last {
    expect suspects == run_of(first, last - first + 1)
  }
}

test "a stuck block in the air gets no sound detector blamed for having noise" {
  setup = Setup {
    ..turned,
    quantity: :attenuation,
    faults: [:in_detectors(227, 250, :set_to(18.0))],
  }

  expect blames_nothing_sound(setup)
}
