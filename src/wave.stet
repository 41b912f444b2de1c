// Fits a sine wave, of one period to a turn, to values at known angles, by least squares.
import math { dot }
import ./steps { mean }

pub data Sample { degrees: F64, value: F64 }

// The level is what the wave swings about. Its error is a standard one, from how the values stray.
pub data Fit { level: F64, error: F64 }

// The angles have to differ.
pub fn fit(samples: [Sample]) -> Fit {
  require samples.size > 3

  cos = Centered(samples.map(sample => sample.degrees.to_radians().cos()))
  sin = Centered(samples.map(sample => sample.degrees.to_radians().sin()))
  values = Centered(samples.map(sample => sample.value))

  // Over part of a turn the sine and the cosine overlap, so this takes out the part that they
  // share.
  overlap = sin.slope_on(cos)
  rest = sin.minus(overlap, cos)
  misfit = values.minus(values.slope_on(cos), cos).minus(values.slope_on(rest), rest)
  variance = misfit.square() / F64(samples.size - 3)
  leverage =
    1.0 / F64(samples.size) + cos.mean.powi(2) / cos.square() + rest.mean.powi(2) / rest.square()
  Fit { level: misfit.mean, error: (variance * leverage).sqrt() }
}

// Some values, as their mean and how far each is from it.
type Centered { mean: F64, offsets: List<F64> }

fn Centered.new(values: [F64]) -> Centered {
  middle = mean(values)
  Centered { mean: middle, offsets: values.map(value => value - middle) }
}

fn Centered.square(self) -> F64 { dot(@offsets, @offsets) }

fn Centered.slope_on(self, other: Centered) -> F64 { dot(@offsets, other.offsets) / other.square() }

fn Centered.minus(self, times: F64, other: Centered) -> Centered {
  Centered {
    mean: @mean - times * other.mean,
    offsets: List.filled_by(@offsets.size, at => @offsets[at] - times * other.offsets[at]),
  }
}
