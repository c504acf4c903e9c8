// Each error's share of this goal is 1.
const goal = Goal { tolerance: 2.0.sqrt(), budget: 1_000_000, pilot_samples: 10 }

fn level_with(cost: Steps, variance: F64, samples: Int = 10) -> Level {
  Level { steps_per_path: cost, steps_per_sample: cost, samples, mean: 0.0, variance }
}

// This has a noisy level and then a quiet one. A finer one would cost 3 steps a sample.
fn report_with(sampling_error: F64, bias: F64, samples: Int = 10) -> Report {
  noisy = level_with(1, sampling_error * sampling_error * F64(samples), samples)
  levels: List<Level> = [noisy, level_with(1, 0.0, samples)]
  Report { estimate: 0.0, sampling_error, bias, steps: 2 * samples, levels }
}

test "an error may equal its share, but not exceed it" {
  over = 1.0.nextafter(2.0)
  expect next_move(report_with(1.0, 1.0), goal, none) == :finish
  expect next_move(report_with(1.0, over), goal, none) == :add_level(10)
  expect next_move(report_with(over, 1.0), goal, none) == :sample([1, 0])
}

test "the larger error is worked on first" {
  expect next_move(report_with(5.0, 6.0), goal, none) is :add_level(_)
  expect next_move(report_with(6.0, 5.0), goal, none) is :sample(_)
}

test "a bias that may be noise is measured again before a level is added" {
  var report = report_with(0.9, 1.2, 1000)
  report.levels[1].variance = 200.0
  expect next_move(report, goal, none) is :sample([263, 875])
  expect next_move(Report { ..report, bias: 2.0 }, goal, none) is :add_level(_)

  for edit level in report.levels { level.samples = 2000 }
  expect next_move(report, goal, none) is :add_level(_)
}

// At order 1/2, the finest level's noise counts for 1 / (√2 - 1) times as much in the bias.
test "at a lower weak order, it takes more samples to believe a bias" {
  slower = Goal { ..goal, weak_order: 0.5 }
  var report = report_with(0.9, 2.0, 1000)
  report.levels[1].variance = 200.0
  expect next_move(report, goal, none) is :add_level(_)
  expect next_move(report, slower, none) == :sample([263, 1000])
}

test "a round only halves the variance, however far off the goal is" {
  expect next_move(report_with(1e6, 0.0, 1000), goal, none) is :sample([1000..=1001, 0])
}

test "a level is added only if its whole pilot fits" {
  expect next_move(report_with(0.0, 2.0), Goal { ..goal, budget: 50 }, none) == :add_level(10)
  expect next_move(report_with(0.0, 2.0), Goal { ..goal, budget: 49 }, none) == :give_up
}

test "a level that's added late in a long run starts with more than a pilot" {
  report = report_with(0.0, 2.0, 24_000)
  expect next_move(report, goal, none) == :add_level(8485)  // That's 24,000 / √8.
  expect next_move(report, Goal { ..goal, budget: 48_300 }, none) == :add_level(100)
}

// The noisy level has a variance of 2400, so the goal needs 2499 samples there, and 313 at the
// next.
test "a new level starts from the earlier samples that the goal needs, and all of the run's own" {
  levels: List<Level> = [level_with(1, 2400.0, 240_000), level_with(1, 0.0, 240_000)]
  report = Report { estimate: 0.0, sampling_error: 0.1, bias: 2.0, steps: 480_000, levels }
  expect next_move(report, goal, report) == :add_level(110)  // That's 313 / √8.

  var earlier = report
  earlier.levels[1].samples = each(2, 313)
  expect next_move(report, goal, earlier) == next_move(report, goal, none)

  earlier.levels[1].samples = 239_000
  expect next_move(report, goal, earlier) == :add_level(464)  // That's 1313 / √8.
}

// At this weak order, judging the bias would take over 50,000 samples of the finest level.
test "a finest level with samples to spare is only doubled if the bias alone is in doubt" {
  slower = Goal { ..goal, weak_order: 0.25 }
  var report = report_with(1.2, 1.2, 10_000)
  report.levels[1].samples = 20_000
  report.steps = 30_000
  report.levels[1].variance = 200.0
  expect next_move(report, slower, none) is :sample([_, 20_000])
  expect next_move(report, slower, report) is :sample([_, 0])

  report.sampling_error = 1.0
  expect next_move(report, slower, report) is :sample([_, 20_000])
}

test "sampling goes on to the budget's last step" {
  expect next_move(report_with(9.0, 0.0), Goal { ..goal, budget: 21 }, none) == :sample([1, 0])
  expect next_move(report_with(9.0, 0.0), Goal { ..goal, budget: 20 }, none) == :give_up
}

// The samples to add for a sampling error of `target`, at a weak order of 1 and with none to spare.
fn extra_for(levels: [Level], target: F64, steps_left: Int) -> List<Count> {
  wanted = wanted_samples(levels, target, 1.0, levels.last()?.samples else 0)
  extra_samples(levels, wanted, steps_left)
}

// The best counts for a target of 1 start 2400 and 300, since 1600 / 2400 + 100 / 300 is 1.
const three_levels = [level_with(1, 1600.0), level_with(4, 100.0), level_with(8, 0.0, 200)]

test "samples go where the variance is high and the cost is low" {
  expect extra_for(three_levels, 1.0, 1_000_000) == [2390, 290, 0]
}

test "a short budget cuts each level's samples in proportion" {
  expect extra_for(three_levels, 1.0, (2390 + 4 * 290) / 2) == [1195, 145, 0]
}

test "a level that has shown no variance is still sampled" {
  levels = [level_with(1, 1600.0), level_with(4, 0.0)]
  expect extra_for(levels, 1.0, 1_000_000) == [1590, 40]
}

test "a quiet correction after a noisy one isn't trusted" {
  levels = [level_with(1, 0.0), level_with(4, 800.0), level_with(8, 0.0)]
  wanted = wanted_samples(levels, 1.0, 1.0, finest_samples: 10)
  expect wanted[1].is_near(800.0, 1e-9) and wanted[2].is_near(282.84, 0.01)
}

// Sampling error alone would give the finer level 300 samples, out of 3600 steps in all.
test "the finest level gets enough samples to judge the bias by, at no more than twice the work" {
  levels = [level_with(1, 1600.0), level_with(4, 100.0)]
  weak_order = each(1.0, 0.5, 5e-324)
  expect wanted_samples(levels, 1.0, weak_order, finest_samples: 10)[1].is_near(900.0, 1e-9)

  with_room = [level_with(1, 8100.0), level_with(4, 25.0)]
  expect wanted_samples(with_room, 1.0, 0.5, finest_samples: 10)[1].is_near(1311.4, 0.01)
}

test "a finest level that needs more than that doubles in each round" {
  levels = [level_with(1, 1600.0), level_with(4, 100.0, 900)]
  expect wanted_samples(levels, 1.0, 0.25, finest_samples: 900)[1] == 1800.0
}

test "the extra samples reach the target" (rows: List<(u8, u16, u8)>) {
  levels = rows.map(((cost, variance, samples)) => {
    level_with(Int(cost) + 1, F64(variance), Int(samples) + 2)
  })

  counts = extra_for(levels, 0.5, Int.max_value())
  var variance_left = 0.0
  for i, level in levels {
    variance_left += level.variance / F64(level.samples + counts[i])
  }

  expect variance_left.sqrt() <= 0.5 + 1e-12
}
