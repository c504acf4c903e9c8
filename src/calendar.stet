// The dates that paths stop on, and how the time between them is cut into steps.

import ./grid { Steps }

// A step may be this much too long, so that a date's rounding doesn't add a step.
const leeway = 1.0 + 1e-9

// This date is the first that's outside the duration, or isn't later than the one before it.
pub data BadDate { index: Int }

pub BadDate is Shown {
  fn text(self) -> Text {
    "the date at index {@index} must be from 0 to the duration, and later than any before it"
  }
}

// The time from one date to the next, or before the first, or after the last.
pub data Period {
  start: F64,
  length: F64,
  steps: Int,  // They're equal. There are none before a date at 0, or after a later one at the end.
  latest: F64,  // The latest time that one of its steps may be given.
} where steps >= 0

// The periods of a path of level 0. Date i ends period i, and starts period i + 1.
pub type Calendar { pub readonly periods: List<Period>, pub readonly steps: Steps }
  where periods.size >= 1
  claim @steps == @periods.sum(period => period.steps)

pub fn Calendar.new(duration: F64, dates: [F64], coarsest_steps: Steps) -> Calendar {
  claim succeeds == are_in_order(dates, duration)
  claim if fails BadDate { index } { is_first_bad_date(index, dates, duration) }
  claim if succeeds { result.is_cut_at(dates, duration) }
  claim if succeeds and dates.is_empty() { result.steps == coarsest_steps }
  claim if succeeds {
    every i, date in dates {
      result.periods[i].steps == 0 or result.periods[i].latest < date
    }
  }

  var periods = List<Period>(), start = 0.0
  for index, date in dates {
    is_good = 0.0 <= date <= duration and (index == 0 or date > start)
    if not is_good { fail BadDate { index } }

    steps = if date == 0.0 { 0 } else { steps_between(start, date, duration, coarsest_steps) }
    periods.push(Period { start, length: date - start, steps, latest: date.nextafter(start) })
    start = date
  }

  steps = steps_between(start, duration, duration, coarsest_steps)
  periods.push(Period { start, length: duration - start, steps, latest: F64.infinity() })
  Calendar { periods, steps: periods.sum(period => period.steps) }
}

pub fn Calendar.date_count(self) -> Size { @periods.size - 1 }

// How many steps a path takes for each one of level 0, if it takes so many in all.
pub fn Calendar.splits_for(self, steps: Steps) -> Steps {
  require steps % @steps == 0

  steps / @steps
}

// The fewest equal steps that are no longer than duration / coarsest_steps.
fn steps_between(start: F64, end: F64, duration: F64, coarsest_steps: Steps) -> Int {
  if start == 0.0 and end == duration { return coarsest_steps }
  if start == end { return 0 }

  // This goes by the share of the duration, since the longest step could underflow to 0.
  needed = (end - start) / duration * F64(coarsest_steps) / leeway
  max(needed.ceil().to_int() else panic("a period is longer than the duration"), 1)
}

// All of a path that has no dates. Adding -0 changes no number, so its times need no addition.
pub fn Period.whole(duration: F64, steps: Steps) -> Period {
  Period { start: -0.0, length: duration, steps, latest: F64.infinity() }
}

pub fn Period.split(self, splits: Steps) -> Period { Period { ..self, steps: @steps * splits } }

// When a period's step starts. The levels only cancel if paths with the same steps round their
// times alike, since `drift` or `noise` may jump at one of them, so every time comes from here.
pub fn Period.time_of(self, index: Int, dt: F64) -> F64 {
  // Between dates that differ only in their last digits, this can round up to the later one.
  time = @start + F64(index) * dt
  if time > @latest { @latest } else { time }
}

// Each date is from 0 to the duration, and later than the one before.
pub spec fn are_in_order(dates: [F64], duration: F64) -> Bool {
  every i in 0..dates.size { is_good_date(i, dates, duration) }
}

pub spec fn is_first_bad_date(index: Int, dates: [F64], duration: F64) -> Bool {
  0 <= index < dates.size
    and not is_good_date(index, dates, duration)
    and every i in 0..index { is_good_date(i, dates, duration) }
}

spec fn is_good_date(index: Int, dates: [F64], duration: F64) -> Bool {
  require 0 <= index < dates.size

  0.0 <= dates[index] <= duration and (index == 0 or dates[index - 1] < dates[index])
}

// The periods run from 0 to the first date, from each date to the next, and on to the duration.
pub spec fn Calendar.is_cut_at(self, dates: [F64], duration: F64) -> Bool {
  @periods.size == dates.size + 1 and every i, period in @periods {
    start = if i == 0 { 0.0 } else { dates[i - 1] }
    end = if i == dates.size { duration } else { dates[i] }
    identical(period.start, start) and identical(period.length, end - start)
  }
}
