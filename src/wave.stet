// Fits a sine wave, of one period to a turn, to values at known angles, by least squares.
import math { dot }
import ./stats { mean, median }

pub data Sample { degrees: F64, value: F64 }

// The center is what the wave swings about. The scatter is how far the values stray from the wave,
// and the error is the standard one that this gives the center.
pub data Fit { center: F64, cos: F64, sin: F64, scatter: F64, error: F64 }

// The angles have to differ.
pub fn fit(samples: [Sample]) -> Fit {
  require samples.size > 3

  cos = Centered(samples.map(sample => sample.degrees.to_radians().cos()))
  sin = Centered(samples.map(sample => sample.degrees.to_radians().sin()))
  (on_cos, on_sin, misfit) = Centered(samples.map(sample => sample.value)).fitted_to(cos, sin)
  scatter = (misfit.square() / F64(samples.size - 3)).sqrt()
  rest = sin.minus(sin.slope_on(cos), cos)
  leverage =
    1.0 / F64(samples.size) + cos.mean.powi(2) / cos.square() + rest.mean.powi(2) / rest.square()
  Fit { center: misfit.mean, cos: on_cos, sin: on_sin, scatter, error: scatter * leverage.sqrt() }
}

fn Fit.miss(self, sample: Sample) -> F64 {
  angle = sample.degrees.to_radians()
  (sample.value - @center - @cos * angle.cos() - @sin * angle.sin()).abs()
}

// A stray is off the wave by this many times the median miss, which is over five times the noise.
const stray_ratio = 8.0

// Leaves out the few samples that are far off the wave that the others follow, by the margin more
// than noise accounts for.
pub fn without_strays(samples: [Sample], margin: F64) -> List<Sample> {
  require samples.size > 4

  // A stray pulls the wave toward itself, so this fits it again without the worst eighth.
  rough = fit(samples)
  closer = fit(samples.sorted_by(sample => rough.miss(sample))[..samples.size * 7 / 8])
  usual = median(samples.map(sample => closer.miss(sample)))
  samples.filter(sample => closer.miss(sample) <= stray_ratio * usual + margin)
}

// Some values, as their mean and how far each is from it.
pub type Centered { mean: F64, offsets: List<F64> }

pub fn Centered.new(values: [F64]) -> Centered {
  middle = mean(values)
  Centered { mean: middle, offsets: values.map(value => value - middle) }
}

pub fn Centered.square(self) -> F64 { dot(@offsets, @offsets) }

// Returns how much of each of the two best makes up these values, and what's then left of them.
pub fn Centered.fitted_to(self, first: Centered, second: Centered) -> (F64, F64, Centered) {
  // The two may overlap, as the sine and the cosine do over part of a turn.
  overlap = second.slope_on(first)
  on_second = @slope_on(second.minus(overlap, first))
  on_first = @slope_on(first) - overlap * on_second
  (on_first, on_second, @minus(on_first, first).minus(on_second, second))
}

fn Centered.slope_on(self, other: Centered) -> F64 { dot(@offsets, other.offsets) / other.square() }

fn Centered.minus(self, times: F64, other: Centered) -> Centered {
  Centered {
    mean: @mean - times * other.mean,
    offsets: List.filled_by(@offsets.size, at => @offsets[at] - times * other.offsets[at]),
  }
}
