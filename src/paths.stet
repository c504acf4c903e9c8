// Simulates paths of dX = drift(t, X) dt + noise(t, X) dW by the Euler-Maruyama method. X has n
// components, and W has m independent sources of noise.

import ./calendar { Period }
import ./euler {
  by_noise, coarse_path_end, finer, increments, moved, path_end, summed_in_pairs, walk,
}

// Row i says how strongly each source of noise moves component i.
pub type Matrix<n, m> = [[F64; m]; n]

// How far a path has come. `remainder` is what rounding has left out of each variable so far. It
// goes into the next step, so changes that are too small to move a variable still add up.
pub data Position<n> { state: [F64; n], remainder: [F64; n] }

pub fn starting_at<n>(start: [F64; n]) -> Position<n> {
  Position { state: start, remainder: [0.0; n] }
}

// Takes one path through a period.
pub fn single<n, m>(
  from: Position<n>,
  period: Period,
  drift: fn(F64, [F64; n]) -> [F64; n],
  noise: fn(F64, [F64; n]) -> Matrix<n, m>,
  normal: fn() -> F64,
) -> Position<n> {
  claim step.calls.size == period.steps
  claim before step(time: time) { not (time > period.latest) }
  claim if is_finite(result.state) { is_finite(from.state) }
  claim draws().size == m * period.steps
  claim identical(result, path_end(from, period, draws(), drift, noise))

  dt = period.length / F64(period.steps)
  var at = from
  for index in 0..period.steps {
    invariant draws().size == m * index
    invariant identical(at, walk(from, period, dt, increments<m>(draws(), index, dt), drift, noise))

    spec earlier = increments<m>(draws(), index, dt)
    dw = increment<m>(dt, normal)
    at = step(at, period.time_of(index, dt), dt, dw, drift, noise)

    // The new draws add this step's noise, and leave that of the earlier steps as it was.
    spec now = increments<m>(draws(), index + 1, dt)
    prove identical(now[..index], earlier) and identical(now[index], dw)
  }

  at
}

pub data Pair<T> { fine: T, coarse: T }

// Takes two paths through a period. The coarse one takes its steps, and the fine one two for each.
pub fn pair<n, m>(
  from: Pair<Position<n>>,
  period: Period,
  drift: fn(F64, [F64; n]) -> [F64; n],
  noise: fn(F64, [F64; n]) -> Matrix<n, m>,
  normal: fn() -> F64,
) -> Pair<Position<n>> {
  claim step.calls.size == 3 * period.steps
  claim never uses step except [step_pair]
  claim before step(time: time) { not (time > period.latest) }
  claim if is_finite(result.fine.state) { is_finite(from.fine.state) }
  claim if is_finite(result.coarse.state) { is_finite(from.coarse.state) }

  // The fine path is just what `single` would make of the same draws. The coarse one draws nothing,
  // and feels its partner's noise summed in pairs.
  claim draws().size == m * 2 * period.steps and 2 * period.steps <= Int.max_value()
  claim identical(result.fine, path_end(from.fine, finer(period, 2), draws(), drift, noise))
  claim identical(result.coarse, coarse_path_end(from.coarse, period, draws(), drift, noise))

  dt = period.length / F64(period.steps)
  half = period.length / F64(2 * period.steps)
  var at = from
  for index in 0..period.steps {
    spec dws = increments<m>(draws(), 2 * index, half)

    // Stating the counts keeps their proofs quick, beside the long ones about the paths.
    invariant step.calls.size == 3 * index and draws().size == m * 2 * index
    invariant identical(at.fine, walk(from.fine, period, half, dws, drift, noise))
    invariant identical(
      at.coarse,
      walk(from.coarse, period, dt, summed_in_pairs(dws), drift, noise),
    )

    spec earlier = increments<m>(draws(), 2 * index, half)
    first = increment<m>(half, normal)
    second = increment<m>(half, normal)
    at = step_pair(at, period, index, dt, half, first, second, drift, noise)

    // The new draws add this step's noise to each path, and leave the earlier steps' as it was.
    spec now = increments<m>(draws(), 2 * index + 2, half)
    prove identical(now[..2 * index + 1][..2 * index], earlier)
    prove identical(now[2 * index], first) and identical(now[2 * index + 1], second)
    prove identical(summed_in_pairs(now)[..index], summed_in_pairs(earlier))
    prove identical(summed_in_pairs(now)[index], summed(first, second))
  }

  at
}

// Moves both paths over the coarse step `index`, given the noise for each half of it.
fn step_pair<n, m>(
  at: Pair<Position<n>>,
  period: Period,
  index: Int,
  dt: F64,
  half: F64,
  first: [F64; m],
  second: [F64; m],
  drift: fn(F64, [F64; n]) -> [F64; n],
  noise: fn(F64, [F64; n]) -> Matrix<n, m>,
) -> Pair<Position<n>> {
  claim step.calls.size == 3 and draw_normal never called

  // Each path goes on from its own position, and the coarse one feels the fine one's noise, summed.
  spec middle = step(at.fine, period.time_of(2 * index, half), half, first, drift, noise)
  spec both = summed(first, second)

  claim identical(
    result.fine,
    step(middle, period.time_of(2 * index + 1, half), half, second, drift, noise),
  )
  claim identical(result.coarse, step(at.coarse, period.time_of(index, dt), dt, both, drift, noise))

  halfway = step(at.fine, period.time_of(2 * index, half), half, first, drift, noise)
  fine = step(halfway, period.time_of(2 * index + 1, half), half, second, drift, noise)
  coarse = step(at.coarse, period.time_of(index, dt), dt, summed(first, second), drift, noise)
  Pair { fine, coarse }
}

fn summed<m>(first: [F64; m], second: [F64; m]) -> [F64; m] {
  claim every source in 0..m { identical(result[source], first[source] + second[source]) }

  var total = [0.0; m]
  for source in 0..m { total[source] = first[source] + second[source] }
  total
}

// Draws how far each source of noise moves in a time dt.
fn increment<m>(dt: F64, normal: fn() -> F64) -> [F64; m] {
  claim draws().size == m
  claim every source in 0..m { identical(result[source], dt.sqrt() * draws()[source]) }

  var dw = [0.0; m]
  for source in 0..m { dw[source] = dt.sqrt() * draw_normal(normal) }
  dw
}

// Every normal number is drawn here, so that claims can name them.
fn draw_normal(normal: fn() -> F64) -> F64 { normal() }

pub proof fn draw_normal_changes_nothing(number: F64) {
  claim identical(draw_normal(() => number), number)
}

// The normal numbers that a call has drawn so far, in order.
pub spec fn draws() -> [F64] { draw_normal.calls.map(call => call.result else F64.nan()) }

pub spec fn is_finite<n>(state: [F64; n]) -> Bool {
  every i in 0..n { state[i].is_finite() }
}

// This is the step that a budget counts.
fn step<n, m>(
  at: Position<n>,
  time: F64,
  dt: F64,
  dw: [F64; m],
  drift: fn(F64, [F64; n]) -> [F64; n],
  noise: fn(F64, [F64; n]) -> Matrix<n, m>,
) -> Position<n> {
  claim identical(result, moved(at, drift(time, at.state), dt, noise(time, at.state), dw))

  // No step hides that a path has blown up.
  claim if is_finite(result.state) { is_finite(at.state) }

  rates = drift(time, at.state)
  strengths = noise(time, at.state)
  var next = at
  for i in 0..n {
    spec whole = moved(at, rates, dt, strengths, dw)

    // Each variable moves once, and from where the step began.
    invariant every j in 0..n {
      identical(next.state[j], if j < i { whole.state[j] } else { at.state[j] })
        and identical(next.remainder[j], if j < i { whole.remainder[j] } else { at.remainder[j] })
    }

    // Starting the sum from its first term, and not from 0, saves an addition.
    var jolt = if m == 0 { 0.0 } else { strengths[i][0] * dw[0] }
    for source in 1..m {
      invariant identical(jolt, by_noise(strengths[i], dw, min(source, m)))

      jolt += strengths[i][source] * dw[source]
    }

    // This is Kahan's summation, but the remainder is taken from the two parts of the change and
    // not from their rounded sum. Otherwise a small drift would be lost beside a large jolt.
    steady = rates[i] * dt + at.remainder[i]
    next.state[i] += steady + jolt
    next.remainder[i] = jolt - (next.state[i] - at.state[i]) + steady
  }

  next
}
