fn steps_of(calendar: Calendar) -> List<Int> { calendar.periods.map(period => period.steps) }

test "each period gets the fewest steps that are short enough, and one at least" {
  expect steps_of(Calendar(1.0, [0.44], 4)) == [2, 3]
  expect steps_of(Calendar(1.0, [0.001], 4)) == [1, 4]
  expect steps_of(Calendar(1e300, [5e-324], 4)) == [1, 4]
}

test "dates at the two ends leave the steps as they were" {
  steps = each(1, 7, Int.max_value())
  expect steps_of(Calendar(3.0, [], steps)) == [steps]
  expect steps_of(Calendar(3.0, [each(0.0, -0.0), 3.0], steps)) == [0, steps, 0]
  expect steps_of(Calendar(0.0, [], steps)) == [steps]
  expect steps_of(Calendar(0.0, [0.0], steps)) == [0, steps]
}

test "a step may be too long by one part in a billion, and no more" {
  expect steps_of(Calendar(1.0, [0.5 * (1.0 + 0.99e-9)], 4)) == [2, 2]
  expect steps_of(Calendar(1.0, [0.5 * (1.0 + 1.01e-9)], 4)) == [3, 2]
}

test "the most steps that a goal can ask for don't overflow" {
  dates = [1e-300, 0.3, 1.0.nextafter(0.0)]
  expect Calendar(1.0, dates[..each(1..=3)], Int.max_value()).steps > 9_223_372_000_000_000_000
}

// The dates are whole days, in units that round them, underflow or nearly overflow.
test "the steps agree with counting in whole days" (gaps: List<u8>, last_gap: u8, extra: u16) {
  day = each(1.0, 1.0 / 365.0, 5e-324, 1e300)
  coarsest_steps = Int(extra) + 1
  lengths = (gaps + [last_gap]).map(gap => Int(gap) + 1)
  days = lengths.sum()
  dates = List.filled_by(gaps.size, i => F64(lengths[..=i].sum()) * day)
  expect steps_of(Calendar(F64(days) * day, dates, coarsest_steps))
    == lengths.map(length => (length * coarsest_steps).ceil_div(days))
}

test "the first bad date is named" {
  bad = each(-5e-324, 1.0.nextafter(2.0), F64.nan(), F64.infinity(), -F64.infinity())
  expect Calendar(1.0, [bad, 2.0], 4) fails BadDate { index: 0 }
  expect Calendar(1.0, [0.0, 0.5, bad, 2.0], 4) fails BadDate { index: 2 }
  expect Calendar(1.0, [-0.0, 0.0], 4) fails BadDate { index: 1 }
}

test "a step's time stays short of the next date, however close that is" {
  period = Calendar(1.0, [0.3, 0.1 + 0.2], 4).periods[1]
  expect period.time_of(each(0..8), period.length / 8.0) == 0.3
}
