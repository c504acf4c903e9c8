// Turns a level's paths into one sample: an outcome, or a correction to one.

import ./calendar { Calendar, Period }
import ./dated
import ./euler {
  coarse_path_end, coarse_reached, has_draws_for, is_trail, origin, path_end, reached, undated,
}
import ./grid { Grid }
import ./ladder { Sample }
import ./paths { Matrix, Pair }

// A run with no dates has this to itself, since walking an empty calendar would make its short
// paths over a fifth slower.
pub fn simulate<n, m>(
  grid: Grid,
  start: [F64; n],
  duration: F64,
  drift: fn(F64, [F64; n]) -> [F64; n],
  noise: fn(F64, [F64; n]) -> Matrix<n, m>,
  outcome: fn([F64; n]) -> F64,
  normal: fn() -> F64,
) -> Sample<n> {
  // A sample takes just the steps that its level is charged for.
  claim grid.is_charged(paths.step.calls.size)

  from = paths.starting_at(start)
  match grid {
    :single(steps) => {
      end = paths.single(from, Period.whole(duration, steps), drift, noise, normal).state
      Sample { value: score(end, outcome), end }
    }
    :pair(coarse_steps) => {
      period = Period.whole(duration, coarse_steps)
      Pair { fine, coarse } =
        paths.pair(Pair { fine: from, coarse: from }, period, drift, noise, normal)
      Sample { value: score(fine.state, outcome) - score(coarse.state, outcome), end: fine.state }
    }
  }
}

// `trail` gets the state in which the single or fine path reached each date.
pub fn simulate_with_dates<n, m>(
  grid: Grid,
  start: [F64; n],
  calendar: Calendar,
  drift: fn(F64, [F64; n]) -> [F64; n],
  noise: fn(F64, [F64; n]) -> Matrix<n, m>,
  action: fn(Int, F64, [F64; n]) -> [F64; n],
  outcome: fn([F64; n]) -> F64,
  normal: fn() -> F64,
  edit trail: [[F64; n]],
) -> Sample<n> {
  claim grid.is_charged(paths.step.calls.size)

  match grid {
    :single(steps) => {
      end = dated.single(
        start,
        calendar,
        calendar.splits_for(steps),
        drift,
        noise,
        action,
        normal,
        edit trail,
      )
      Sample { value: score(end, outcome), end }
    }
    :pair(coarse_steps) => {
      splits = calendar.splits_for(coarse_steps)
      ends = dated.pair(start, calendar, splits, drift, noise, action, normal, edit trail)
      Sample { value: score(ends.fine, outcome) - score(ends.coarse, outcome), end: ends.fine }
    }
  }
}

// A path that blew up scores NaN, which fails the run. An outcome such as "1 if x > 0, else 0"
// would turn it into a plausible number. Only its end needs testing, as no step makes it finite
// again.
fn score<n>(end: [F64; n], outcome: fn([F64; n]) -> F64) -> F64 {
  claim identical(result, score_of(end, outcome))

  if end.all(x => x.is_finite()) { outcome(end) } else { F64.nan() }
}

// Says that `sample` is the one that these normal numbers give.
pub spec fn is_sample<n, m>(
  sample: Sample<n>,
  grid: Grid,
  normals: [F64],
  start: [F64; n],
  duration: F64,
  drift: fn(F64, [F64; n]) -> [F64; n],
  noise: fn(F64, [F64; n]) -> Matrix<n, m>,
  outcome: fn([F64; n]) -> F64,
) -> Bool {
  match grid {
    :single(steps) => {
      if normals.size != m * steps { return false }
      end = path_end(origin(start), undated(duration, steps), normals, drift, noise).state
      identical(sample.value, score_of(end, outcome)) and identical(sample.end, end)
    }
    :pair(steps) => {
      if normals.size != m * 2 * steps or 2 * steps > Int.max_value() { return false }
      fine = path_end(origin(start), undated(duration, 2 * steps), normals, drift, noise).state
      coarse = coarse_path_end(origin(start), undated(duration, steps), normals, drift, noise).state
      identical(sample.value, score_of(fine, outcome) - score_of(coarse, outcome))
        and identical(sample.end, fine)
    }
  }
}

// The same, for paths that act on a calendar's dates.
pub spec fn is_dated_sample<n, m>(
  sample: Sample<n>,
  trail: [[F64; n]],
  grid: Grid,
  normals: [F64],
  start: [F64; n],
  calendar: Calendar,
  drift: fn(F64, [F64; n]) -> [F64; n],
  noise: fn(F64, [F64; n]) -> Matrix<n, m>,
  action: fn(Int, F64, [F64; n]) -> [F64; n],
  outcome: fn([F64; n]) -> F64,
) -> Bool {
  periods = calendar.periods
  match grid {
    :single(steps) => {
      splits = steps / calendar.steps
      if splits < 1 or not has_draws_for<m>(normals, periods, splits) { return false }
      end = reached(start, periods, splits, normals, drift, noise, action).state
      identical(sample.value, score_of(end, outcome))
        and identical(sample.end, end)
        and is_trail(trail, start, periods, splits, normals, drift, noise, action)
    }
    :pair(steps) => {
      splits = steps / calendar.steps
      if splits < 1 or not has_draws_for<m>(normals, periods, 2 * splits) { return false }
      fine = reached(start, periods, 2 * splits, normals, drift, noise, action).state
      coarse = coarse_reached(start, periods, splits, normals, drift, noise, action).state
      identical(sample.value, score_of(fine, outcome) - score_of(coarse, outcome))
        and identical(sample.end, fine)
        and is_trail(trail, start, periods, 2 * splits, normals, drift, noise, action)
    }
  }
}

// The caller's outcome, however large, unless even one variable has blown up.
pub spec fn score_of<n>(end: [F64; n], outcome: fn([F64; n]) -> F64) -> F64 {
  if any x in end { not x.is_finite() } { F64.nan() } else { outcome(end) }
}
