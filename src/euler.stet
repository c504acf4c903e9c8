// What the claims mean by a path: Euler's method, as a function of the normal numbers that were
// drawn. It's never run, and shares no code with the paths that it judges.

import ./calendar { Period }
import ./paths { Position }

// Where a path is at the end of a period.
pub spec fn path_end<n, m>(
  from: Position<n>,
  period: Period,
  draws: [F64],
  drift: fn(F64, [F64; n]) -> [F64; n],
  noise: fn(F64, [F64; n]) -> [[F64; m]; n],
) -> Position<n> {
  require draws.size == m * period.steps

  dt = period.length / F64(period.steps)
  walk(from, period, dt, increments<m>(draws, period.steps, dt), drift, noise)
}

// The same, if its noise is that of a partner with twice as many steps, summed in pairs.
pub spec fn coarse_path_end<n, m>(
  from: Position<n>,
  period: Period,
  draws: [F64],
  drift: fn(F64, [F64; n]) -> [F64; n],
  noise: fn(F64, [F64; n]) -> [[F64; m]; n],
) -> Position<n> {
  require 2 * period.steps <= Int.max_value(), draws.size == m * 2 * period.steps

  partner = increments<m>(draws, 2 * period.steps, period.length / F64(2 * period.steps))
  walk(from, period, period.length / F64(period.steps), summed_in_pairs(partner), drift, noise)
}

pub spec fn origin<n>(start: [F64; n]) -> Position<n> {
  Position { state: start, remainder: [0.0; n] }
}

// The time from 0 to the duration, in so many equal steps.
pub spec fn undated(duration: F64, steps: Int) -> Period {
  require 1 <= steps <= Int.max_value()

  Period { start: -0.0, length: duration, steps, latest: F64.infinity() }
}

// The same time, in `splits` times as many steps.
pub spec fn finer(period: Period, splits: Int) -> Period {
  require 0 <= period.steps * splits <= Int.max_value()

  Period { ..period, steps: period.steps * splits }
}

// Takes a step of length dt for each move of the noise in `dws`, from the start of a period.
pub spec fn walk<n, m>(
  from: Position<n>,
  period: Period,
  dt: F64,
  dws: [[F64; m]],
  drift: fn(F64, [F64; n]) -> [F64; n],
  noise: fn(F64, [F64; n]) -> [[F64; m]; n],
) -> Position<n> {
  require dws.size <= Int.max_value()

  dw = dws.last() else return from
  at = walk(from, period, dt, dws[..dws.size - 1], drift, noise)
  rounded = period.start + F64(dws.size - 1) * dt
  time = if rounded > period.latest { period.latest } else { rounded }
  moved(at, drift(time, at.state), dt, noise(time, at.state), dw)
}

// One step adds rates * dt + strengths * dw to the state, along with the last step's remainder. Its
// own remainder is all that, less how far the state really moved.
pub spec fn moved<n, m>(
  at: Position<n>,
  rates: [F64; n],
  dt: F64,
  strengths: [[F64; m]; n],
  dw: [F64; m],
) -> Position<n> {
  claim every i in 0..n {
    steady = rates[i] * dt + at.remainder[i]
    jolt = by_noise(strengths[i], dw, m)
    identical(result.state[i], at.state[i] + (steady + jolt))
      and identical(result.remainder[i], jolt - (result.state[i] - at.state[i]) + steady)
  }

  var next = at
  for i in 0..n {
    steady = rates[i] * dt + at.remainder[i]
    jolt = by_noise(strengths[i], dw, m)
    next.state[i] = at.state[i] + (steady + jolt)
    next.remainder[i] = jolt - (next.state[i] - at.state[i]) + steady
  }

  next
}

// How far one variable is moved by the first `sources` sources of noise.
pub spec fn by_noise<m>(strengths: [F64; m], dw: [F64; m], sources: Int) -> F64 {
  require 0 <= sources <= m

  if sources == 0 { return 0.0 }
  if sources == 1 { return strengths[0] * dw[0] }
  by_noise(strengths, dw, sources - 1) + strengths[sources - 1] * dw[sources - 1]
}

// How far the noise moves in each step. The draws are used in order, and each is used once.
pub spec fn increments<m>(draws: [F64], steps: Int, dt: F64) -> [[F64; m]] {
  require steps >= 0, draws.size == m * steps

  range_list(0, steps).map(index => scaled<m>(draws, m * index, dt))
}

spec fn scaled<m>(draws: [F64], from: Int, dt: F64) -> [F64; m] {
  require 0 <= from <= draws.size - m

  claim every source in 0..m { identical(result[source], dt.sqrt() * draws[from + source]) }

  var dw = [0.0; m]
  for source in 0..m { dw[source] = dt.sqrt() * draws[from + source] }
  dw
}

pub spec fn summed_in_pairs<m>(dws: [[F64; m]]) -> [[F64; m]] {
  range_list(0, dws.size / 2).map(index => plus(dws[2 * index], dws[2 * index + 1]))
}

spec fn plus<m>(first: [F64; m], second: [F64; m]) -> [F64; m] {
  claim every source in 0..m { identical(result[source], first[source] + second[source]) }

  var total = first
  for source in 0..m { total[source] += second[source] }
  total
}

// Where a path is after these periods, having acted between each and the next. It takes `splits`
// steps for each of theirs.
pub spec fn reached<n, m>(
  start: [F64; n],
  periods: [Period],
  splits: Int,
  draws: [F64],
  drift: fn(F64, [F64; n]) -> [F64; n],
  noise: fn(F64, [F64; n]) -> [[F64; m]; n],
  action: fn(Int, F64, [F64; n]) -> [F64; n],
) -> Position<n> {
  require splits >= 1, periods.size <= Int.max_value(), has_draws_for<m>(draws, periods, splits)

  period = periods.last() else return origin(start)
  earlier = periods[..periods.size - 1]
  used = m * steps_in(earlier, splits)
  at = reached(start, earlier, splits, draws[..used], drift, noise, action)
  from = if earlier.size == 0 { at } else { acted(at, earlier.size - 1, period.start, action) }
  path_end(from, finer(period, splits), draws[used..], drift, noise)
}

// The same for a coarse path, given its partner's draws.
pub spec fn coarse_reached<n, m>(
  start: [F64; n],
  periods: [Period],
  splits: Int,
  draws: [F64],
  drift: fn(F64, [F64; n]) -> [F64; n],
  noise: fn(F64, [F64; n]) -> [[F64; m]; n],
  action: fn(Int, F64, [F64; n]) -> [F64; n],
) -> Position<n> {
  require splits >= 1, periods.size <= Int.max_value(), has_draws_for<m>(draws, periods, 2 * splits)

  period = periods.last() else return origin(start)
  earlier = periods[..periods.size - 1]
  used = m * steps_in(earlier, 2 * splits)
  at = coarse_reached(start, earlier, splits, draws[..used], drift, noise, action)
  from = if earlier.size == 0 { at } else { acted(at, earlier.size - 1, period.start, action) }
  coarse_path_end(from, finer(period, splits), draws[used..], drift, noise)
}

// Says that `trail` has the state in which a path reached each date.
pub spec fn is_trail<n, m>(
  trail: [[F64; n]],
  start: [F64; n],
  periods: [Period],
  splits: Int,
  draws: [F64],
  drift: fn(F64, [F64; n]) -> [F64; n],
  noise: fn(F64, [F64; n]) -> [[F64; m]; n],
  action: fn(Int, F64, [F64; n]) -> [F64; n],
) -> Bool {
  require splits >= 1, periods.size <= Int.max_value(), has_draws_for<m>(draws, periods, splits)

  if periods.size <= 1 { return trail.size == 0 }
  state = trail.last() else return false
  earlier = periods[..periods.size - 1]
  used = draws[..m * steps_in(earlier, splits)]
  identical(state, reached(start, earlier, splits, used, drift, noise, action).state)
    and is_trail(trail[..trail.size - 1], start, earlier, splits, used, drift, noise, action)
}

pub spec fn steps_in(periods: [Period], splits: Int) -> Int {
  periods.sum(period => period.steps) * splits
}

// There's one draw for each source at each step, and those steps can be counted.
pub spec fn has_draws_for<m>(draws: [F64], periods: [Period], splits: Int) -> Bool {
  draws.size == m * steps_in(periods, splits)
    and every period in periods { period.steps * splits <= Int.max_value() }
}

// A path goes on from the state that its action returns, and only a variable that's changed loses
// its remainder. A path that has blown up doesn't act.
pub spec fn acted<n>(
  at: Position<n>,
  index: Int,
  date: F64,
  action: fn(Int, F64, [F64; n]) -> [F64; n],
) -> Position<n> {
  require 0 <= index <= Int.max_value()

  if any x in at.state { not x.is_finite() } { return at }
  state = action(index, date, at.state)
  Position { state, remainder: kept(at, state) }
}

spec fn kept<n>(at: Position<n>, state: [F64; n]) -> [F64; n] {
  claim every i in 0..n {
    identical(result[i], if state[i] == at.state[i] { at.remainder[i] } else { 0.0 })
  }

  var remainder = [0.0; n]
  for i in 0..n {
    remainder[i] = if state[i] == at.state[i] { at.remainder[i] } else { 0.0 }
  }

  remainder
}
