// Takes paths through a calendar: across each period, and acting on the dates between them.

import ./calendar { Calendar }
import ./euler { acted, coarse_reached, has_draws_for, is_trail, reached, steps_in }
import ./paths { Matrix, Pair, Position, draws, is_finite, starting_at }

// Returns where one path ends. It takes `splits` steps for each one of level 0. `trail`
// gets the state in which it reached each date.
pub fn single<n, m>(
  start: [F64; n],
  calendar: Calendar,
  splits: Int,
  drift: fn(F64, [F64; n]) -> [F64; n],
  noise: fn(F64, [F64; n]) -> Matrix<n, m>,
  action: fn(Int, F64, [F64; n]) -> [F64; n],
  normal: fn() -> F64,
  edit trail: [[F64; n]],
) -> [F64; n] {
  require splits >= 1, trail.size == calendar.date_count()

  claim paths.step.calls.size == calendar.steps * splits
  claim has_draws_for<m>(draws(), calendar.periods, splits)
  claim identical(
    result,
    reached(start, calendar.periods, splits, draws(), drift, noise, action).state,
  )

  claim is_trail(trail, start, calendar.periods, splits, draws(), drift, noise, action)

  // It stops on each date in turn, after just the steps that lead there, and acts unless it has
  // blown up.
  claim stop.calls.size == calendar.periods.size - 1
  claim before stop(_, index, date, _) {
    index == stop.calls.size
      and is_date(calendar, index, date)
      and paths.step.calls.size == steps_in(calendar.periods[..index + 1], splits)
  }

  claim if is_finite(result) { act.calls.size == calendar.periods.size - 1 }
  claim before paths.step(time: time) { is_in_time(calendar, stop.calls.size, time) }

  var at = starting_at(start)
  for index, period in calendar.periods {
    spec done = calendar.periods[..index]

    invariant paths.step.calls.size == steps_in(done, splits)
      and stop.calls.size == max(index - 1, 0)
    invariant if is_finite(at.state) { act.calls.size == max(index - 1, 0) }
    invariant has_draws_for<m>(draws(), done, splits)
    invariant identical(at, reached(start, done, splits, draws(), drift, noise, action))
    invariant is_trail(
      trail[..max(index - 1, 0)],
      start,
      done,
      splits,
      draws(),
      drift,
      noise,
      action,
    )

    spec earlier = draws()
    spec noted = trail[..max(index - 1, 0)]
    if index > 0 {
      trail[index - 1] = at.state
      at = stop(at, index - 1, period.start, action)
    }

    at = paths.single(at, period.split(splits), drift, noise, normal)

    // This period leaves the draws and the trail of the earlier ones as they were.
    prove identical(calendar.periods[..index + 1][..index], calendar.periods[..index])
    prove identical(draws()[..earlier.size], earlier)
    prove identical(trail[..index][..noted.size], noted)
  }

  at.state
}

// Returns where two paths end. The coarse one takes `splits` steps for each one of level 0, and the
// fine one twice as many. `trail` is the fine one's.
pub fn pair<n, m>(
  start: [F64; n],
  calendar: Calendar,
  splits: Int,
  drift: fn(F64, [F64; n]) -> [F64; n],
  noise: fn(F64, [F64; n]) -> Matrix<n, m>,
  action: fn(Int, F64, [F64; n]) -> [F64; n],
  normal: fn() -> F64,
  edit trail: [[F64; n]],
) -> Pair<[F64; n]> {
  require splits >= 1, trail.size == calendar.date_count()

  claim paths.step.calls.size == 3 * calendar.steps * splits

  // The fine path is just what `single` would make of the same draws, and the coarse one draws
  // none.
  claim has_draws_for<m>(draws(), calendar.periods, 2 * splits)
  claim identical(
    result.fine,
    reached(start, calendar.periods, 2 * splits, draws(), drift, noise, action).state,
  )
  claim identical(
    result.coarse,
    coarse_reached(start, calendar.periods, splits, draws(), drift, noise, action).state,
  )

  claim is_trail(trail, start, calendar.periods, 2 * splits, draws(), drift, noise, action)

  // Both paths stop on each date in turn, as in `single`.
  claim stop.calls.size == 2 * (calendar.periods.size - 1)
  claim before stop(_, index, date, _) {
    index == stop.calls.size / 2
      and is_date(calendar, index, date)
      and paths.step.calls.size == 3 * steps_in(calendar.periods[..index + 1], splits)
  }

  claim if is_finite(result.fine) and is_finite(result.coarse) {
    act.calls.size == 2 * (calendar.periods.size - 1)
  }

  claim before paths.step(time: time) { is_in_time(calendar, stop.calls.size / 2, time) }

  var at = Pair { fine: starting_at(start), coarse: starting_at(start) }
  for index, period in calendar.periods {
    spec done = calendar.periods[..index]

    invariant paths.step.calls.size == 3 * steps_in(done, splits)
      and stop.calls.size == 2 * max(index - 1, 0)
    invariant if is_finite(at.fine.state) and is_finite(at.coarse.state) {
      act.calls.size == 2 * max(index - 1, 0)
    }

    invariant has_draws_for<m>(draws(), done, 2 * splits)
    invariant identical(at.fine, reached(start, done, 2 * splits, draws(), drift, noise, action))
    invariant identical(
      at.coarse,
      coarse_reached(start, done, splits, draws(), drift, noise, action),
    )
    invariant is_trail(
      trail[..max(index - 1, 0)],
      start,
      done,
      2 * splits,
      draws(),
      drift,
      noise,
      action,
    )

    spec earlier = draws()
    spec noted = trail[..max(index - 1, 0)]
    if index > 0 {
      trail[index - 1] = at.fine.state
      at.fine = stop(at.fine, index - 1, period.start, action)
      at.coarse = stop(at.coarse, index - 1, period.start, action)
    }

    at = paths.pair(at, period.split(splits), drift, noise, normal)

    // This period leaves the draws and the trail of the earlier ones as they were.
    prove identical(calendar.periods[..index + 1][..index], calendar.periods[..index])
    prove identical(draws()[..earlier.size], earlier)
    prove identical(trail[..index][..noted.size], noted)
  }

  Pair { fine: at.fine.state, coarse: at.coarse.state }
}

// Has a path act on a date. One that has blown up is left as it is, so it goes on to fail the run,
// whatever the action would have made of it.
fn stop<n>(
  at: Position<n>,
  index: Size,
  date: F64,
  action: fn(Int, F64, [F64; n]) -> [F64; n],
) -> Position<n> {
  claim identical(result, acted(at, index, date, action))
  claim if is_finite(at.state) { act.calls.size == 1 } else { identical(result, at) }
  claim before act<n>(given_index, given_date, given, _) {
    given_index == index
      and identical(given_date, date)
      and identical(given, at)
      and is_finite(given.state)
  }

  if not at.state.all(x => x.is_finite()) { return at }

  state = act(index, date, at, action)
  var remainder = at.remainder
  for i in 0..n {
    if state[i] != at.state[i] { remainder[i] = 0.0 }
  }

  Position { state, remainder }
}

// Every action is called here, so that claims can count them.
fn act<n>(
  index: Int,
  date: F64,
  at: Position<n>,
  action: fn(Int, F64, [F64; n]) -> [F64; n],
) -> [F64; n] {
  action(index, date, at.state)
}

spec fn is_date(calendar: Calendar, index: Int, date: F64) -> Bool {
  0 <= index < calendar.periods.size - 1 and identical(date, calendar.periods[index + 1].start)
}

// A step isn't too late for the period that comes after so many dates.
spec fn is_in_time(calendar: Calendar, dates_passed: Int, time: F64) -> Bool {
  0 <= dates_passed < calendar.periods.size and not (time > calendar.periods[dates_passed].latest)
}
