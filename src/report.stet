// Works out the estimate and its two errors from the samples so far.

import unicode
import ./grid { Steps }
import ./ladder { Ladder, Rung }
import ./moments { Moments }

// A run starts with level 0 and the two corrections that it takes to estimate the bias.
pub const first_levels = 3

// Bias is taken to shrink as the step size to this power. For Euler's method that's 1 at best, and
// assuming more would understate the bias.
pub type WeakOrder = F64 where 0.0 < it <= 1.0

// A row of the table of levels. A sample of level 0 is a path's outcome. A sample of any other
// level is a correction: a fine path's outcome minus its coarse partner's.
pub data Level {
  steps_per_path: Steps,    // For a pair, this is the fine path.
  steps_per_sample: Steps,  // For a pair, this is both paths.
  samples: Int,
  mean: F64,
  variance: F64,  // This is of one sample, and not of the mean.
}

// The standard deviation of a level's mean.
pub fn Level.standard_error(self) -> F64 { (@variance / F64(@samples)).sqrt() }

pub data Report {
  estimate: F64,
  sampling_error: F64,  // The estimate's standard deviation.
  bias: F64,            // The estimated size of the error that comes from taking steps.
  steps: Int,           // All the steps that were taken, coarse and fine.
  levels: List<Level>,  // The coarsest comes first.
  // The paths are known not to have varied, in this run or any that it carried on from. A variance
  // of 0 is only believed if so.
  are_paths_alike: Bool = false,
}

pub fn summarize<n>(ladder: Ladder<n>, weak_order: WeakOrder) -> Report {
  require ladder.rungs.size >= first_levels

  claim result.steps == ladder.steps and result.are_paths_alike == ladder.are_paths_alike()
  claim result.steps == result.levels.sum(level => level.samples * level.steps_per_sample)

  // The table shows each level's own average, and the estimate leaves none out.
  claim result.levels.size == ladder.rungs.size
  claim every i, rung in ladder.rungs {
    row = result.levels[i]
    row.steps_per_path == rung.grid.fine_steps()
      and row.steps_per_sample == rung.cost
      and row.samples == rung.moments.count
      and identical(row.mean, rung.moments.mean)
      and identical(row.variance, rung.moments.variance())
  }

  claim identical(result.estimate, result.levels.sum(level => level.mean))

  levels = ladder.rungs.map(level_of)
  Report {
    estimate: levels.sum(level => level.mean),
    sampling_error: sampling_error(levels),
    bias: finest_bias(levels, weak_order) + rounding_bias(levels),
    steps: ladder.steps,
    levels,
    are_paths_alike: ladder.are_paths_alike(),
  }
}

// This undoes `summarize`, so that a run can add to the report's samples.
pub fn ladder_from<n>(report: Report, budget: Int, date_count: Size) -> Ladder<n> {
  proved require is_possible(report) and report.steps <= budget

  claim result.budget == budget and result.steps == report.steps
  claim result.samples() == report.levels.sum(level => level.samples)
  claim result.rungs.size == report.levels.size
  claim every i, level in report.levels { is_restored(result.rungs[i], level) }
  claim if result.are_paths_alike() { report.are_paths_alike }

  var ladder = Ladder<n>.new(report.levels[0].steps_per_path, budget, date_count)
  for index, level in report.levels {
    invariant ladder.budget == budget and ladder.rungs.size == max(index, 1)
    invariant ladder.steps == report.levels[..index].sum(row => row.samples * row.steps_per_sample)
    invariant ladder.samples() == report.levels[..index].sum(row => row.samples)
    invariant ladder.rungs[0].grid == :single(report.levels[0].steps_per_path)
    invariant every i in 0..index { is_restored(ladder.rungs[i], report.levels[i]) }
    invariant if index > 0 and ladder.rungs[0].likeness.are_paths_alike { report.are_paths_alike }

    if index > 0 { ladder.add_level() }
    moments = Moments.restored(level.samples, level.mean, level.variance)
    ladder.restore(index, moments, report.are_paths_alike)
  }

  ladder
}

spec fn is_restored<n>(rung: Rung<n>, level: Level) -> Bool {
  rung.grid.fine_steps() == level.steps_per_path
    and rung.cost == level.steps_per_sample
    and rung.moments.count == level.samples
    and identical(rung.moments.mean, level.mean)
}

// The estimated root mean square error, which is what a tolerance limits.
pub fn Report.total_error(self) -> F64 { @sampling_error.hypot(@bias) }

// Returns the first level whose mean takes the sum of the means out of range, if any does.
pub fn overflowing_level(levels: [Level]) -> Int? {
  claim if result is none { levels.sum(level => level.mean).is_finite() }

  var total = 0.0
  for index, level in levels {
    total += level.mean
    if not total.is_finite() { return index }
  }

  none
}

// Returns false if no run could have made this table, or counted these steps for it.
pub fn Report.has_possible_table(self) -> Bool {
  claim if result { is_possible(self) }

  if @levels.size < first_levels or overflowing_level(@levels) is not none { return false }

  var steps = i128(0)
  for i, level in @levels {
    coarse = if i == 0 { i128(0) } else { i128(@levels[i - 1].steps_per_path) }
    if i > 0 and level.steps_per_path != 2 * coarse { return false }
    if level.steps_per_sample != level.steps_per_path + coarse { return false }
    if not level.has_possible_variance() { return false }
    steps += i128(level.samples) * level.steps_per_sample
  }

  steps == @steps
}

// It has three levels or more, each of which corrects the one before, and its steps are their
// total.
pub spec fn is_possible(report: Report) -> Bool {
  levels = report.levels
  levels.size >= 3
    and report.steps == levels.sum(level => level.samples * level.steps_per_sample)
    and every i, level in levels {
      coarse = if i == 0 { 0 } else { levels[i - 1].steps_per_path }
      (i == 0 or level.steps_per_path == 2 * coarse)
        and level.steps_per_sample == level.steps_per_path + coarse
        and level.samples >= 2
    }
}

// A run fails if a level's squared deviations add up to more than a float holds.
fn Level.has_possible_variance(self) -> Bool {
  @samples >= 2 and 0.0 <= @variance <= F64.max_value() / F64(@samples - 1)
}

fn level_of<n>(rung: Rung<n>) -> Level {
  Level {
    steps_per_path: rung.grid.fine_steps(),
    steps_per_sample: rung.cost,
    samples: rung.moments.count,
    mean: rung.moments.mean,
    variance: rung.moments.variance(),
  }
}

// The levels are independent, so the variances of their means add up.
fn sampling_error(levels: [Level]) -> F64 {
  var error = 0.0
  for level in levels { error = error.hypot(level.standard_error()) }

  error
}

// The finest level's bias is the sum of all the corrections that weren't made, which form a
// geometric series. One correction can be near zero by chance, so the last two each give a figure,
// and the larger is used.
fn finest_bias(levels: [Level], weak_order: WeakOrder) -> F64 {
  require levels.size >= first_levels

  ratio = correction_per_bias(weak_order)
  previous = levels[levels.size - 2].mean.abs()

  // A run tends to stop when noise has made its last correction small, so that noise is added back.
  finest = levels[levels.size - 1]
  last = finest.mean.abs() + finest.standard_error()
  max(last, previous / (1.0 + ratio)) / ratio
}

// The corrections only cancel the coarser levels' bias to within their rounding. That's next to
// nothing, unless unstable steps have made them huge, and then no finer level can mend it.
fn rounding_bias(levels: [Level]) -> F64 {
  require levels.size >= 1

  F64(levels.size) * levels[1..].sum(level => F64.epsilon() * level.mean.abs())
}

// A level's correction divided by the bias that's left after it. This is 2^weak_order - 1, in a
// form that never rounds to zero.
pub fn correction_per_bias(weak_order: WeakOrder) -> F64 { (weak_order * 2.0.ln()).expm1() }

pub Report is Shown {
  fn text(self) -> Text {
    figures: List<List<Text>> = [
      ["estimate", "{@estimate}"],
      ["sampling error", scientific(@sampling_error)],
      ["bias", scientific(@bias)],
      ["steps", @steps.with_commas()],
    ]

    "{unicode.format_table(figures, [])}\n{table_of(@levels).trim_end()}"
  }
}

fn table_of(levels: [Level]) -> Text {
  var rows: List<List<Text>> = [["level", "steps/path", "samples", "mean", "variance", "steps"]]
  for index, level in levels {
    rows.push([
      "{index}",
      level.steps_per_path.with_commas(),
      level.samples.with_commas(),
      scientific(level.mean),
      scientific(level.variance),
      (level.samples * level.steps_per_sample).with_commas(),
    ])
  }

  unicode.format_table(rows, [unicode.Align.right; 6])
}

// Writes four significant digits, as in 1.250e-03, so that a column of any sizes lines up.
fn scientific(number: F64) -> Text {
  (digits, exponent) = number.abs().decimal_digits() else return "{number}"
  places = "{digits}".size - 1
  rounded = F64.from_decimal(digits, -places).to_fixed(3)
  (mantissa, power) = if rounded == "10.000" {
    ("1.000", exponent + places + 1)
  } else {
    (rounded[..], exponent + places)
  }

  sign = if number < 0.0 { "-" } else { "" }
  "{sign}{mantissa}e{if power < 0 { "-" } else { "+" }}{power.abs().zero_pad(2)}"
}
