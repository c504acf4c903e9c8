// Takes paths through a calendar: across each period, and acting on the dates between them.

import ./calendar { Calendar }
import ./euler { acted, coarse_reached, has_draws_for, is_trail, reached }
import ./paths { Matrix, Pair, Position, draws, starting_at }

// Returns where one path ends. It takes `splits` steps for each one of level 0. `trail`
// gets the state in which it reached each date.
pub fn single<n, m>(
  start: [F64; n],
  calendar: Calendar,
  splits: Int,
  drift: fn(F64, [F64; n]) -> [F64; n],
  noise: fn(F64, [F64; n]) -> Matrix<n, m>,
  action: fn(Int, F64, [F64; n]) -> [F64; n],
  normal: fn() -> F64,
  edit trail: [[F64; n]],
) -> [F64; n] {
  require splits >= 1, trail.size == calendar.date_count()

  claim paths.step.calls.size == calendar.steps * splits
  claim has_draws_for<m>(draws(), calendar.periods, splits)
  claim identical(
    result,
    reached(start, calendar.periods, splits, draws(), drift, noise, action).state,
  )

  claim is_trail(trail, start, calendar.periods, splits, draws(), drift, noise, action)

  var at = starting_at(start)
  for index, period in calendar.periods {
    if index > 0 {
      trail[index - 1] = at.state
      at = stop(at, index - 1, period.start, action)
    }

    at = paths.single(at, period.split(splits), drift, noise, normal)
  }

  at.state
}

// Returns where two paths end. The coarse one takes `splits` steps for each one of level 0, and the
// fine one twice as many. `trail` is the fine one's.
pub fn pair<n, m>(
  start: [F64; n],
  calendar: Calendar,
  splits: Int,
  drift: fn(F64, [F64; n]) -> [F64; n],
  noise: fn(F64, [F64; n]) -> Matrix<n, m>,
  action: fn(Int, F64, [F64; n]) -> [F64; n],
  normal: fn() -> F64,
  edit trail: [[F64; n]],
) -> Pair<[F64; n]> {
  require splits >= 1, trail.size == calendar.date_count()

  claim paths.step.calls.size == 3 * calendar.steps * splits

  // The fine path is just what `single` would make of the same draws, and the coarse one draws
  // none.
  claim has_draws_for<m>(draws(), calendar.periods, 2 * splits)
  claim identical(
    result.fine,
    reached(start, calendar.periods, 2 * splits, draws(), drift, noise, action).state,
  )
  claim identical(
    result.coarse,
    coarse_reached(start, calendar.periods, splits, draws(), drift, noise, action).state,
  )

  claim is_trail(trail, start, calendar.periods, 2 * splits, draws(), drift, noise, action)

  var at = Pair { fine: starting_at(start), coarse: starting_at(start) }
  for index, period in calendar.periods {
    if index > 0 {
      trail[index - 1] = at.fine.state
      at.fine = stop(at.fine, index - 1, period.start, action)
      at.coarse = stop(at.coarse, index - 1, period.start, action)
    }

    at = paths.pair(at, period.split(splits), drift, noise, normal)
  }

  Pair { fine: at.fine.state, coarse: at.coarse.state }
}

// Has a path act on a date. One that has blown up is left as it is, so it goes on to fail the run,
// whatever the action would have made of it.
fn stop<n>(
  at: Position<n>,
  index: Size,
  date: F64,
  action: fn(Int, F64, [F64; n]) -> [F64; n],
) -> Position<n> {
  claim identical(result, acted(at, index, date, action))

  if not at.state.all(x => x.is_finite()) { return at }

  state = action(index, date, at.state)
  var remainder = at.remainder
  for i in 0..n {
    if state[i] != at.state[i] { remainder[i] = 0.0 }
  }

  Position { state, remainder }
}
