// Dead detectors that are strewn over the row get none of those between them blamed.
import random
import ../faults { find }
import ../geometry { Arc, Geometry }
import ../objects { lopsided, near_the_axis }
import ../plain_scan { Setup, in_each }
import ./helpers { listed }

test "sound detectors between two dead ones aren't blamed, though they hardly vary" {
  dead: List<Size> = [40, 46]
  faults = in_each(:detectors, dead, :set_to(0.0))
  setup = Setup { faults, radius: 40.0, offset: 14.0, density: 0.04, seed: 1 }
  expect listed(setup.scan()) == (dead, [])
}

test "dead detectors that are strewn over the row are found alone" (seed: Int, arc: Arc) {
  var rng = random.new(seed)
  var dead: List<Size> = []
  for detector in 0..128 {
    if rng.chance(0.1) { dead.push(detector) }
  }

  setup = Setup {
    ..near_the_axis(edit rng, arc),
    faults: in_each(:detectors, dead, :set_to(0.0)),
    offset: 6.0 + 8.0 * rng.float(),
    density: 0.02 + 0.03 * rng.float(),
  }

  expect find(setup.scan()).suspects == dead
}

test "the air between dead detectors isn't stuck because the air beyond them is a little noisier" {
  setup = Setup {
    ..lopsided,
    shape: Geometry { ..lopsided.shape, arc: :full },
    radius: 29.929388216575298,
    offset: 9.680054456414698,
    bearing: 19.127292455593587,
    density: 0.04090769971456436,
    seed: 536,
    faults: in_each(
      :detectors,
      [9, 12, 16, 21, 29, 31, 39, 52, 54, 85, 98, 100, 105, 106, 115, 126],
      :set_to(0.0),
    ),
  }

  expect find(setup.scan()).suspects == setup.planted().0
}

test "sound detectors on a steep slope aren't joined to the dead ones around them" {
  setup = each(
    Setup {
      ..lopsided,
      radius: 43.80965349512232,
      offset: 11.058644623692345,
      bearing: 82.47468396731152,
      density: 0.042473485120638754,
      faults: in_each(
        :detectors,
        [14, 30, 31, 32, 35, 45, 53, 64, 73, 74, 94, 106, 111, 115, 117, 121],
        :set_to(0.0),
      ),
    },
    Setup {
      ..lopsided,
      radius: 55.065632629629995,
      offset: 10.799219608950974,
      bearing: 259.10955164038586,
      density: 0.04696881970131455,
      seed: 432,
      faults: in_each(
        :detectors,
        [2, 10, 15, 46, 53, 76, 90, 95, 99, 102, 103, 104, 125],
        :set_to(0.0),
      ),
    },
    Setup {
      ..lopsided,
      radius: 50.28606424280727,
      offset: 7.722895678557409,
      bearing: 112.50684533134432,
      density: 0.04520895569631031,
      seed: 897,
      faults: in_each(:detectors, [8, 28, 40, 67, 78, 86, 100, 105, 116, 117, 118], :set_to(0.0)),
    },
    Setup {
      ..lopsided,
      radius: 51.67083398578179,
      offset: 6.522779830102819,
      bearing: 272.695453282554,
      density: 0.040086166855099775,
      seed: 559,
      faults: in_each(
        :detectors,
        [4, 6, 9, 17, 37, 66, 73, 74, 75, 117, 121, 122, 124, 127],
        :set_to(0.0),
      ),
    },
    Setup {
      ..lopsided,
      shape: Geometry { ..lopsided.shape, arc: :full },
      radius: 49.81673883107456,
      offset: 6.162589097975426,
      bearing: 100.82228641199767,
      density: 0.04671617303411778,
      faults: in_each(
        :detectors,
        [4, 10, 11, 45, 53, 64, 75, 76, 85, 86, 89, 99, 102, 105, 106, 107, 110, 111, 118],
        :set_to(0.0),
      ),
    },
  )
  expect find(setup.scan()).suspects == setup.planted().0
}

test "air without noise isn't blamed between a dead detector at the edge and a dead block" {
  setup = Setup {
    ..lopsided,
    radius: 54.630621808542486,
    offset: 12.522275653482156,
    bearing: 114.60470922094181,
    density: 0.032629929592825846,
    faults: in_each(
      :detectors,
      [0, 4, 5, 6, 8, 13, 19, 31, 33, 48, 54, 57, 74, 99, 112, 127],
      :set_to(0.0),
    ),
  }

  expect find(setup.scan()).suspects == setup.planted().0
}

test "a dead detector at the edge is found, though others hide the rim that's near it" {
  setup = Setup {
    ..lopsided,
    radius: 51.778453606283335,
    offset: 9.539848890975385,
    bearing: 232.8974944529832,
    density: 0.04716978227822507,
    seed: 424,
    faults: in_each(:detectors, [0, 4, 5, 8, 19, 37, 44, 47, 53, 58, 73], :set_to(0.0)),
  }

  expect find(setup.scan()).suspects == setup.planted().0
}
