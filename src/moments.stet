// The mean and variance of a stream of numbers, in constant memory.

// This uses Welford's update. Sums of values and of their squares would lose the variance to
// rounding when it's small beside the mean.
pub type Moments {
  pub readonly count: Int = 0,
  pub readonly mean: F64 = 0.0,
  // What rounding has left out of the mean. Without it, the values near a large mean would stop
  // counting as the count grew, and only the far ones would move it.
  remainder: F64 = 0.0,
  squared_deviations: F64 = 0.0,
} where count >= 0

pub fn Moments.new() -> Moments { Moments {} }

// The moments of so many values with this mean and variance, to add more values to.
pub fn Moments.restored(count: Int, mean: F64, variance: F64) -> Moments {
  require count >= 2

  // A variance that was rounded up mustn't take the squares that it came from out of range.
  Moments { count, mean, squared_deviations: min(variance * F64(count - 1), F64.max_value()) }
}

pub fn Moments.add(edit self, value: F64) {
  claim @count == old @count + 1
  claim value.is_finite() or not @is_finite()

  @count += 1
  deviation = @deviation_of(value)
  shift = deviation / F64(@count) + @remainder
  rounded = @mean + shift
  @remainder = shift - (rounded - @mean)
  @mean = rounded
  @squared_deviations += deviation * @deviation_of(value)
}

fn Moments.deviation_of(self, value: F64) -> F64 { value - @mean - @remainder }

// The unbiased sample variance. Fewer than two values put no bound on it.
pub fn Moments.variance(self) -> F64 {
  if @count < 2 { F64.infinity() } else { @squared_deviations / F64(@count - 1) }
}

// This is false once a value was infinite or NaN, or so far from the others that its square was.
pub fn Moments.is_finite(self) -> Bool { @mean.is_finite() and @squared_deviations.is_finite() }

// What these moments become when `add` is given each of `values` in turn.
pub spec fn Moments.plus_all(self, values: [F64]) -> Moments {
  last = values.last() else return self
  @plus_all(values[..values.size - 1]).plus(last)
}

// This is `add` in a form that a claim can call.
fn Moments.plus(self, value: F64) -> Moments {
  var next = self
  next.add(value)
  next
}
