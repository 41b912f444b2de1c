// Sums up lists of numbers, and picks samples from long ones.

// Of two values in the middle, this is the lower one.
pub fn median<T: Ordered + Copy>(values: [T]) -> T { values.sorted()[(values.size - 1) / 2] }

pub fn mean(values: [F64]) -> F64 { values.sum() / F64(values.size) }

// Returns the value that's nearest to 0 if they all have the same sign, and otherwise 0.
pub fn in_common(values: [F64]) -> F64 { 0.0.clamp(values.min() else 0.0, values.max() else 0.0) }

// Takes a sample at each place, or at just so many that are spread evenly if there are more. A
// prime is best for that limit, so as not to beat with a pattern.
pub fn sampled<T>(places: Size, most: Size, sample_at: fn(Size) -> T) -> List<T> {
  count = min(places, most)
  List.filled_by(count, sample => sample_at(sample * places / count))
}

expect median([3, 1, 2]) == 2 and median([4.0, 1.0, 3.0, 2.0]) == 2.0
expect in_common([-3.0, -2.0]) == -2.0 and in_common([-1.0, 2.0]) == 0.0
expect sampled(3, 5, at => at) == [0, 1, 2] and sampled(10, 3, at => at) == [0, 3, 6]
