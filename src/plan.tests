// Each error's share of this goal is 1.
const goal = Goal { tolerance: 2.0.sqrt(), budget: 1_000_000, pilot_samples: 10 }

fn level_with(cost: Steps, variance: F64, samples: Int = 10) -> Level {
  Level { steps_per_path: cost, steps_per_sample: cost, samples, mean: 0.0, variance }
}

// This has one level, and a finer one would cost 3 steps a sample.
fn report_with(sampling_error: F64, bias: F64, samples: Int = 10) -> Report {
  level = level_with(1, sampling_error * sampling_error * F64(samples), samples)
  Report { estimate: 0.0, sampling_error, bias, steps: samples, levels: [level] }
}

test "an error may equal its share, but not exceed it" {
  over = 1.0.nextafter(2.0)
  expect next_move(report_with(1.0, 1.0), goal) == :finish
  expect next_move(report_with(1.0, over), goal) == :add_level(10)
  expect next_move(report_with(over, 1.0), goal) == :sample([1])
}

test "the larger error is worked on first" {
  expect next_move(report_with(5.0, 6.0), goal) is :add_level(_)
  expect next_move(report_with(6.0, 5.0), goal) is :sample(_)
}

test "a round no more than doubles the work" {
  expect next_move(report_with(1e6, 0.0, 1000), goal) is :sample([1000..=1001])
}

test "a level is added only if its whole pilot fits" {
  expect next_move(report_with(0.0, 2.0), Goal { ..goal, budget: 40 }) == :add_level(10)
  expect next_move(report_with(0.0, 2.0), Goal { ..goal, budget: 39 }) == :give_up
}

test "a level that's added late in a long run starts with more than a pilot" {
  report = report_with(0.0, 2.0, 24_000)
  expect next_move(report, goal) == :add_level(1000)
  expect next_move(report, Goal { ..goal, budget: 24_300 }) == :add_level(100)
}

test "sampling goes on to the budget's last step" {
  expect next_move(report_with(9.0, 0.0), Goal { ..goal, budget: 11 }) == :sample([1])
  expect next_move(report_with(9.0, 0.0), Goal { ..goal, budget: 10 }) == :give_up
}

// The best counts for a target of 1 are 2400 and 300, since 1600 / 2400 + 100 / 300 is 1.
const two_levels = [level_with(1, 1600.0), level_with(4, 100.0)]

test "samples go where the variance is high and the cost is low" {
  expect extra_samples(two_levels, 1.0, 1_000_000) == [2390, 290]
}

test "a short budget cuts each level's samples in proportion" {
  expect extra_samples(two_levels, 1.0, (2390 + 4 * 290) / 2) == [1195, 145]
}

test "a level that has shown no variance is still sampled" {
  expect extra_samples([level_with(1, 1600.0), level_with(4, 0.0)], 1.0, 1_000_000) == [1590, 40]
}

test "the extra samples reach the target" (rows: List<(u8, u16, u8)>) {
  levels = rows.map(((cost, variance, samples)) => {
    level_with(Int(cost) + 1, F64(variance), Int(samples) + 2)
  })

  counts = extra_samples(levels, 0.5, Int.max_value())
  var variance_left = 0.0
  for i, level in levels {
    variance_left += level.variance / F64(level.samples + counts[i])
  }

  expect variance_left.sqrt() <= 0.5 + 1e-12
}
