import ./helpers { worth }

// Makes a ladder with two samples at each level.
fn ladder_of(samples: [[F64; 2]]) -> Ladder<1> {
  var ladder = Ladder<1>.new(1, Int.max_value())
  for level, two in samples {
    if level > 0 { ladder.add_level() }
    for value in two { ladder.sample(level, 1, (_, edit _) => worth(value)) }
  }

  ladder
}

test "a report matches one worked by hand" {
  report = summarize(ladder_of([[-2.0, 22.0], [-3.0, 5.0], [-5.0, 1.0]]), 1.0)
  expect report.levels == [
    Level { steps_per_path: 1, steps_per_sample: 1, samples: 2, mean: 10.0, variance: 288.0 },
    Level { steps_per_path: 2, steps_per_sample: 3, samples: 2, mean: 1.0, variance: 32.0 },
    Level { steps_per_path: 4, steps_per_sample: 6, samples: 2, mean: -2.0, variance: 18.0 },
  ]

  expect report.estimate == 9.0 and report.steps == 20
  expect report.sampling_error.is_near(13.0, 1e-12)
  expect report.bias.is_near(2.0 + 3.0, 1e-12)
  expect report.total_error().is_near(194.0.sqrt(), 1e-12)
}

test "the bias is exact when the error is a power of the step size" {
  order = each(1.0, 0.5, 0.25)
  sign = each(1.0, -1.0)
  errors = List.filled_by(5, level => sign * 0.5.powi(level).pow(order))
  means = List.filled_by(5, level => errors[level] - (errors.get(level - 1) else 0.0))
  report = summarize(ladder_of(means.map(mean => [mean, mean])), order)
  expect report.bias.is_near(errors[4].abs(), 1e-12)
}

test "a last correction of zero doesn't hide the bias" {
  report = summarize(ladder_of([[9.0, 9.0], [-4.0, -4.0], [0.0, 0.0]]), 1.0)
  expect report.bias.is_near(2.0, 1e-12)
}

test "no corrections mean no bias, at any order" {
  report = summarize(ladder_of([[9.0, 9.0], [0.0, 0.0], [0.0, 0.0]]), each(1.0, 5e-324))
  expect report.bias == 0.0
}

type WildOutcomes = List<(i16, u8)> where it.size <= 30

// Nothing is random here, and the finest paths agree, so the right answer is known.
test "the errors cover the estimate, however wild the coarser paths were" (
  wild: WildOutcomes,
  thirds: i16,
) {
  answer = F64(thirds) / 3.0
  outcomes = wild.map(((size, power)) => F64(size) * 1.7.powi(power)) + [answer; 3]
  means = List.filled_by(outcomes.size, i => outcomes[i] - (outcomes.get(i - 1) else 0.0))
  report = summarize(ladder_of(means.map(mean => [mean, mean])), 1.0)
  expect report.estimate.is_near(answer, report.total_error() + F64.epsilon() * answer.abs())
}

test "a report prints as its figures and a table" {
  report = summarize(ladder_of([[-2.0, 22.0], [-3.0, 5.0], [-5.0, 1.0]]), 1.0)
  expect "{report}" == """
    estimate        9
    sampling error  1.300e+01
    bias            5.000e+00
    steps           20

    level  steps/path  samples        mean   variance  steps
        0           1        2   1.000e+01  2.880e+02      2
        1           2        2   1.000e+00  3.200e+01      6
        2           4        2  -2.000e+00  1.800e+01     12
    """
}

test "whether the paths were alike isn't printed" {
  alike = summarize(ladder_of([[9.0, 9.0], [0.0, 0.0], [0.0, 0.0]]), 1.0)
  varied = Report { ..alike, are_paths_alike: false }
  expect alike.are_paths_alike and "{alike}" == "{varied}"
}

type Rows = List<[i16; 2]> where 3 <= it.size <= 30

test "a ladder that's made from a report gives that report again" (rows: Rows) {
  var report = summarize(ladder_of(rows.map([a, b] => [F64(a) / 3.0, F64(b) / 7.0])), 1.0)
  report.are_paths_alike = each(true, false)
  ladder = ladder_from<1>(report, report.steps + 5, 0)
  expect summarize(ladder, 1.0) == report and ladder.steps_left() == 5
}

// Its steps are the total of its table. Each row has steps per path, steps per sample and samples.
fn report_of(rows: [[Int; 3]]) -> Report {
  Report {
    estimate: 0.0,
    sampling_error: 0.0,
    bias: 0.0,
    steps: rows.sum([_, cost, samples] => cost * samples),
    levels: rows.map([steps_per_path, steps_per_sample, samples] => {
      Level { steps_per_path, steps_per_sample, samples, mean: 0.0, variance: 0.0 }
    }),
  }
}

fn are_possible(rows: [[Int; 3]]) -> Bool { report_of(rows).has_possible_table() }

test are_possible {
  [[3, 3, 2], [6, 9, 2], [12, 18, 2]]   => true
  [[3, 3, 2], [6, 9, 7], [12, 18, 5], [24, 36, 9]] => true
  []                                    => false
  [[3, 3, 2], [6, 9, 2]]                => false
  [[3, 3, 2], [6, 9, 2], [24, 30, 2]]   => false
  [[3, 3, 2], [12, 18, 2], [6, 9, 2]]   => false
  [[6, 9, 2], [12, 18, 2], [24, 36, 2]] => false
  [[3, 3, 2], [6, 9, 2], [12, 12, 2]]   => false
  [[3, 3, 2], [6, 9, 2], [12, 18, 1]]   => false
  [[3, 3, -2], [6, 9, 2], [12, 18, 2]]  => false
}

test "a table is impossible if any one figure is" {
  var report = report_of([[1, 1, 3], [2, 3, 3], [4, 6, 3]])
  level = each(0..3)
  match each(0..6) {
    0 => report.levels[level].mean = each(F64.nan(), -F64.infinity())
    1 => report.levels[level].variance = each(F64.nan(), F64.infinity(), F64.max_value(), -5e-324)
    2 => report.levels[level].samples = each(4, Int.max_value(), Int.min_value())
    3 => report.levels[level].steps_per_path = Int.max_value()
    4 => report.steps += each(1, -1)
    else => {
      for edit row in report.levels { row.mean = 1e308 }
    }
  }

  expect not report.has_possible_table()
}

test scientific {
  0.0             => "0.000e+00"
  -0.00125        => "-1.250e-03"
  12346.0         => "1.235e+04"
  0.99996         => "1.000e+00"
  5e-324          => "5.000e-324"
  F64.max_value() => "1.798e+308"
  F64.infinity()  => "Infinity"
}
