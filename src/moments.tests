fn moments_of(values: [F64]) -> Moments {
  var moments = Moments.new()
  for value in values { moments.add(value) }
  moments
}

test "it agrees with the two-pass formulas" (first: i16, second: i16, rest: List<i16>) {
  values = [F64(first), F64(second)].list() + rest.map(n => F64(n))
  var total = 0.0, squares = 0.0
  for value in values { total += value }
  mean = total / F64(values.size)
  for value in values { squares += (value - mean) * (value - mean) }

  moments = moments_of(values)
  expect moments.count == values.size
  expect moments.mean.is_near(mean, 1e-9)
  expect moments.variance().is_near(squares / F64(values.size - 1), 1e-9 + squares * 1e-12)
}

test "a small variance survives a large mean" {
  expect moments_of([1e12 + 1.0, 1e12 + 2.0, 1e12 + 3.0]).variance() == 1.0
}

// An i8 can be added to 2 to such a power with no rounding.
type Power = Int where 0 <= it <= 52

// The right answers come from sums of integers, which are exact.
test "every value counts, however small it is beside the mean" (
  power: Power,
  is_negative: Bool,
  runs: List<(i8, u8)>,
) {
  var offsets: List<Int> = [0, 0]
  for (offset, repeats) in runs { offsets.grow_by(repeats, offset) }

  count = offsets.size
  total = offsets.sum()
  mean = F64(total) / F64(count)
  variance = F64(count * offsets.sum(n => n * n) - total * total) / F64(count * (count - 1))

  base = 2.0.powi(power) * if is_negative { -1.0 } else { 1.0 }
  moments = moments_of(offsets.map(offset => base + F64(offset)))
  expect (moments.mean - base).is_near(mean, F64.epsilon() * base.abs() + 1e-12)
  expect moments.variance().is_near(variance, 1e-11 * variance)
}

test "one value isn't taken for a certainty" {
  expect moments_of([3.0]).variance() == F64.infinity()
}

test "a value that can't be averaged is noticed, wherever it comes" {
  var values = [1.0, 2.0, 3.0]
  expect moments_of(values).is_finite()
  values[each(0..3)] = each(F64.nan(), F64.infinity(), -F64.infinity(), 1e200)
  expect not moments_of(values).is_finite()
}

fn restored(moments: Moments) -> Moments {
  Moments.restored(moments.count, moments.mean, moments.variance())
}

test "restored moments have the same figures, to the last bit" (numbers: List<i32>) {
  unit = each(1.0 / 3.0, 1e-160, 1e140)
  var moments = moments_of([0.0])
  for number in numbers {
    moments.add(unit * F64(number))
    again = restored(moments)
    expect again.count == moments.count and again.mean == moments.mean
    expect again.variance() == moments.variance()
  }
}

test "the largest variance can be restored" {
  largest = Moments { count: each(2..20), squared_deviations: F64.max_value() }
  expect restored(largest).variance() == largest.variance()
}

test "restored moments go on as if they had never stopped" (earlier: List<i16>, later: List<i16>) {
  var whole = moments_of([0.0, 1.0].list() + earlier.map(n => F64(n)))
  var resumed = restored(whole)
  for number in later {
    whole.add(F64(number))
    resumed.add(F64(number))
  }

  expect resumed.count == whole.count and resumed.mean.is_near(whole.mean, 1e-10)
  expect resumed.variance().is_near(whole.variance(), 1e-12 * whole.variance())
}
