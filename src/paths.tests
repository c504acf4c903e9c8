import random

// Hands out the numbers in order.
fn next_of(edit numbers: List<F64>) -> F64 { numbers.remove(0) }

fn whole_single<n, m>(
  start: [F64; n],
  duration: F64,
  steps: Int,
  drift: fn(F64, [F64; n]) -> [F64; n],
  noise: fn(F64, [F64; n]) -> Matrix<n, m>,
  normal: fn() -> F64,
) -> [F64; n] {
  single(starting_at(start), Period.whole(duration, steps), drift, noise, normal).state
}

fn whole_pair<n, m>(
  start: [F64; n],
  duration: F64,
  steps: Int,
  drift: fn(F64, [F64; n]) -> [F64; n],
  noise: fn(F64, [F64; n]) -> Matrix<n, m>,
  normal: fn() -> F64,
) -> Pair<[F64; n]> {
  from = Pair { fine: starting_at(start), coarse: starting_at(start) }
  ends = pair(from, Period.whole(duration, steps), drift, noise, normal)
  Pair { fine: ends.fine.state, coarse: ends.coarse.state }
}

// With dX = t dt + X dW and steps of 4, a draw of z is a dW of 2z.
test "a single path matches one worked by hand" {
  var draws: List<F64> = [1.0, -0.25]
  end = whole_single([1.0], 8.0, 2, (t, _) => [t], (_, x) => [x], () => next_of(edit draws))
  expect end == [3.0 + 4.0 * 4.0 + 3.0 * -0.5]
  expect draws.is_empty()
}

test "a pair matches one worked by hand" {
  var draws: List<F64> = [1.0, -0.25]
  ends = whole_pair([1.0], 8.0, 1, (t, _) => [t], (_, x) => [x], () => next_of(edit draws))
  expect ends == Pair { fine: [17.5], coarse: [1.0 + (2.0 - 0.5)] }
  expect draws.is_empty()
}

test "each row of the noise belongs to a component, and each column to a source" {
  var draws: List<F64> = [1.0, 10.0, 100.0]
  strengths = [[1.0, 2.0, 3.0], [4.0, 5.0, 6.0]]
  end = whole_single(
    [0.0, 0.0],
    1.0,
    1,
    (_, x) => x,
    (_, _) => strengths,
    () => next_of(edit draws),
  )
  expect end == [321.0, 654.0]
}

fn swirl(time: F64, x: [F64; 2]) -> [F64; 2] { [x[1] + time, -x[0].sin()] }
fn shake(time: F64, x: [F64; 2]) -> Matrix<2, 2> { [[x[1].cos(), 0.3], [time, 0.2 * x[0]]] }

test "a pair is two single paths, the coarse one with the noise summed in pairs" (seed: u32) {
  steps = each(1, 3, 7, 16)
  var rng = random.new(seed)
  draws = List.filled_by(4 * steps, _ => rng.normal())

  // Two fine steps draw four numbers, for the sources 0, 1, 0 and 1.
  var coarse_draws = List<F64>()
  for four in draws.chunks(4) {
    coarse_draws.push((four[0] + four[2]) / 2.0.sqrt())
    coarse_draws.push((four[1] + four[3]) / 2.0.sqrt())
  }

  var pair_draws = copy draws, fine_draws = copy draws
  start = [1.0, -1.0]
  ends = whole_pair(start, 1.5, steps, swirl, shake, () => next_of(edit pair_draws))
  fine = whole_single(start, 1.5, 2 * steps, swirl, shake, () => next_of(edit fine_draws))
  coarse = whole_single(start, 1.5, steps, swirl, shake, () => next_of(edit coarse_draws))
  expect pair_draws.is_empty() and ends.fine == fine
  for i in 0..2 { expect ends.coarse[i].is_near(coarse[i], 1e-11) }
}

type Power = Int where 0 <= it <= 64

// A whole number that's also a float, and can be so large that the floats near it are far apart.
data Whole { digits: i16, power: Power }

fn Whole.value(self) -> i128 { i128(@digits) * (i128(1) << @power) }

data Variable { start: Whole, rate: Whole, strength: Whole }

// Fine steps are of length 1 and the draws are whole, so sums of integers say where a path ends.
// It may miss by a few of the last digits of the largest value that it had, whatever its steps.
fn expect_exact_ends(variables: [Variable; 2], coarse_steps: Int, seed: Int) {
  steps = 2 * coarse_steps
  var rng = random.new(seed)
  draws = List.filled_by(steps, _ => (1e6 * rng.normal()).to_int() else panic("not a number"))
  [a, b] = variables
  start = [F64(a.start.value()), F64(b.start.value())]
  rates = [F64(a.rate.value()), F64(b.rate.value())]
  strengths = [[F64(a.strength.value())], [F64(b.strength.value())]]

  var left = (draws + draws).reversed()
  alone = whole_single(
    start,
    F64(steps),
    steps,
    (_, _) => rates,
    (_, _) => strengths,
    () => { F64(left.pop() else panic("too many draws")) },
  )

  ends = whole_pair(
    start,
    F64(steps),
    coarse_steps,
    (_, _) => rates,
    (_, _) => strengths,
    () => { F64(left.pop() else panic("too many draws")) },
  )

  for i, variable in variables {
    var exact = variable.start.value(), largest = exact.abs()
    for draw in draws {
      exact += variable.rate.value() + variable.strength.value() * draw
      largest = max(largest, exact.abs())
    }

    for end in [alone, ends.fine, ends.coarse] {
      expect end[i].is_near(F64(exact), 4.0 * F64.epsilon() * F64(largest))
    }
  }
}

test "rounding doesn't pile up, in any variable of any path" (variables: [Variable; 2], seed: u32) {
  expect_exact_ends(variables, each(1, 30, 2000), seed)
}

// The drift's moves go from far above the last digit of the start or the noise to far below it.
test "a small drift adds up beside a large start, or large moves of the noise" {
  power = each(20..=64)
  zero = Whole { digits: 0, power: 0 }
  small = Variable { start: zero, rate: Whole { digits: 3, power: 0 }, strength: zero }
  large = Whole { digits: 1, power }
  expect_exact_ends(
    [Variable { ..small, start: large }, Variable { ..small, strength: large }],
    20_000,
    1,
  )
}
