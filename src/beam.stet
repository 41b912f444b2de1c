// Works out from the air how the beam's strength varies along the row. That's the same in every
// view, so it shifts the shadow's middle just as another axis would, and only the air shows it.
import ./shadow
import ./wave { Centered }

// Noise alone seldom lets a curve explain this many times its share of the air's variance.
const significance = 12.0

// Returns the attenuation that the beam adds at each detector, going by a parabola through the air,
// or none if that's level. The profile has the darkest that each of them usually reads.
pub fn shade(detectors: [Size], profile: [F64], faintest: F64) -> List<F64>? {
  air = shadow.air_in(profile, faintest)
  levels = Centered(air.map(at => profile[at]))
  places = Centered(air.map(at => F64(detectors[at])))
  squares = Centered(air.map(at => F64(detectors[at]).powi(2)))
  (slope, bend, misfit) = levels.fitted_to(places, squares)
  noise = misfit.square() / F64(air.size - 3)
  if (levels.square() - misfit.square()) / 2.0 <= significance * noise { return none }
  detectors.map(detector => slope * F64(detector) + bend * F64(detector).powi(2))
}
