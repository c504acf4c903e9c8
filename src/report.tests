import ./helpers { worth }

// Makes a ladder with two samples at each level.
fn ladder_of(samples: [[F64; 2]]) -> Ladder<1> {
  var ladder = Ladder<1>.new(1, Int.max_value())
  for level, two in samples {
    if level > 0 { ladder.add_level() }
    for value in two { ladder.sample(level, 1, (_, edit _) => worth(value)) }
  }

  ladder
}

test "a report matches one worked by hand" {
  report = summarize(ladder_of([[-2.0, 22.0], [-3.0, 5.0], [-5.0, 1.0]]), 1.0)
  expect report.levels == [
    Level { steps_per_path: 1, steps_per_sample: 1, samples: 2, mean: 10.0, variance: 288.0 },
    Level { steps_per_path: 2, steps_per_sample: 3, samples: 2, mean: 1.0, variance: 32.0 },
    Level { steps_per_path: 4, steps_per_sample: 6, samples: 2, mean: -2.0, variance: 18.0 },
  ]

  expect report.estimate == 9.0 and report.steps == 20
  expect report.sampling_error.is_near(13.0, 1e-12)
  expect report.bias.is_near(2.0 + 3.0, 1e-12)
  expect report.total_error().is_near(194.0.sqrt(), 1e-12)
}

test "the bias is exact when the error is a power of the step size" {
  order = each(1.0, 0.5, 0.25)
  sign = each(1.0, -1.0)
  errors = List.filled_by(5, level => sign * 0.5.powi(level).pow(order))
  means = List.filled_by(5, level => errors[level] - (errors.get(level - 1) else 0.0))
  report = summarize(ladder_of(means.map(mean => [mean, mean])), order)
  expect report.bias.is_near(errors[4].abs(), 1e-12)
}

test "a last correction of zero doesn't hide the bias" {
  report = summarize(ladder_of([[9.0, 9.0], [-4.0, -4.0], [0.0, 0.0]]), 1.0)
  expect report.bias.is_near(2.0, 1e-12)
}

test "no corrections mean no bias, at any order" {
  report = summarize(ladder_of([[9.0, 9.0], [0.0, 0.0], [0.0, 0.0]]), each(1.0, 5e-324))
  expect report.bias == 0.0
}

type WildOutcomes = List<(i16, u8)> where it.size <= 30

// Nothing is random here, and the finest paths agree, so the right answer is known.
test "the errors cover the estimate, however wild the coarser paths were" (
  wild: WildOutcomes,
  thirds: i16,
) {
  answer = F64(thirds) / 3.0
  outcomes = wild.map(((size, power)) => F64(size) * 1.7.powi(power)) + [answer; 3]
  means = List.filled_by(outcomes.size, i => outcomes[i] - (outcomes.get(i - 1) else 0.0))
  report = summarize(ladder_of(means.map(mean => [mean, mean])), 1.0)
  expect report.estimate.is_near(answer, report.total_error() + F64.epsilon() * answer.abs())
}

test "a report prints as its figures and a table" {
  report = summarize(ladder_of([[-2.0, 22.0], [-3.0, 5.0], [-5.0, 1.0]]), 1.0)
  expect "{report}" == """
    estimate        9
    sampling error  1.300e+01
    bias            5.000e+00
    steps           20

    level  steps/path  samples        mean   variance  steps
        0           1        2   1.000e+01  2.880e+02      2
        1           2        2   1.000e+00  3.200e+01      6
        2           4        2  -2.000e+00  1.800e+01     12
    """
}

test "a report's routes are neither compared nor printed" {
  ladder = ladder_of([[9.0, 9.0], [0.0, 0.0], [0.0, 0.0]])
  bare = summarize(ladder, 1.0)
  routed = Report { ..bare, routes: ladder.routes() }
  expect routed.routes.levels.size == 3 and routed == bare and "{routed}" == "{bare}"
}

test scientific {
  0.0             => "0.000e+00"
  -0.00125        => "-1.250e-03"
  12346.0         => "1.235e+04"
  0.99996         => "1.000e+00"
  5e-324          => "5.000e-324"
  F64.max_value() => "1.798e+308"
  F64.infinity()  => "Infinity"
}
