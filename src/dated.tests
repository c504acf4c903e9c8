import random

// The coarse steps have lengths of 2 and 8, so a draw of z is a dW of z and then of 2z.
test "each path of a pair acts on its own state, as worked by hand" {
  var draws: List<F64> = [1.0, 2.0, 0.5, -0.25], seen = List<(Int, F64, F64)>(), trail = [[0.0]]
  ends = pair(
    start: [1.0],
    calendar: Calendar(10.0, [2.0], 1),
    splits: 1,
    drift: (t, _) => [t],
    noise: (_, x) => [x],
    action: (index, date, [x]) => {
      seen.push((index, date, x))
      [10.0 * x]
    },
    normal: () => draws.remove(0),
    trail: edit trail,
  )

  expect seen == [(0, 2.0, 2.0 + 1.0 + 2.0 * 2.0), (0, 2.0, 1.0 + 3.0)]
  expect ends.fine == [148.0 + 6.0 * 4.0 + 148.0 * -0.5]
  expect ends.coarse == [40.0 + 2.0 * 8.0 + 40.0 * 0.5]
  expect trail == [[7.0]] and draws.is_empty()
}

// Even a change in the last digit of a step's time would show in this drift.
fn jagged(time: F64, x: [F64; 2]) -> [F64; 2] { [F64(time.bits() % 7), -x[0].sin()] }
fn shake(time: F64, x: [F64; 2]) -> Matrix<2, 2> { [[x[1].cos(), 0.3], [time, 0.2 * x[0]]] }
fn turn(index: Int, date: F64, x: [F64; 2]) -> [F64; 2] { [x[1] + date, x[0] - F64(index)] }

test "a pair is two single paths, the coarse one with the noise summed in pairs" (seed: u32) {
  splits = each(1, 2, 8)
  var rng = random.new(seed)
  dates = List.filled_by(each(1, 5), _ => 1.5 * rng.float()).sorted()
  calendar = Calendar(1.5, dates, 7)
  var numbers = List.filled_by(4 * splits * calendar.steps, _ => rng.normal())

  // They're used by the pair, then by a fine path alone, and then summed for a coarse one.
  numbers = numbers + numbers
  for four in (copy numbers[..numbers.size / 2]).chunks(4) {
    numbers.extend([(four[0] + four[2]) / 2.0.sqrt(), (four[1] + four[3]) / 2.0.sqrt()])
  }

  start = [1.0, -1.0]
  var trail = List.filled(dates.size, start), alone = List.filled(dates.size, start)
  ends = pair(start, calendar, splits, jagged, shake, turn, () => numbers.remove(0), edit trail)
  fine =
    single(start, calendar, 2 * splits, jagged, shake, turn, () => numbers.remove(0), edit alone)
  expect ends.fine == fine and trail == alone

  coarse = single(start, calendar, splits, jagged, shake, turn, () => numbers.remove(0), edit alone)
  for i in 0..2 { expect ends.coarse[i].is_near(coarse[i], 1e-11) }
  expect numbers.is_empty()
}

// The floats near 1e12 are 0.00012 apart, and a variable gains 0.00005 between dates.
test "on every path, only the variable that an action changes loses its remainder" {
  changed = each(0, 1)
  calendar = Calendar(1.0, List.filled_by(1000, k => F64(k + 1) / 1000.0), 4)
  start = [1e12; 2]
  var trail = List.filled(1000, start)
  alone = single(
    start,
    calendar,
    1,
    creep,
    calm,
    (k, _, x) => nudge(k, x, changed),
    () => 0.0,
    edit trail,
  )
  ends =
    pair(start, calendar, 1, creep, calm, (k, _, x) => nudge(k, x, changed), () => 0.0, edit trail)
  for end in [alone, ends.fine, ends.coarse] {
    expect end[changed] == 1e12 and end[1 - changed] == 1e12 + 0.05
  }
}

fn creep(_time: F64, _state: [F64; 2]) -> [F64; 2] { [0.05; 2] }
fn calm(_time: F64, _state: [F64; 2]) -> Matrix<2, 1> { [[0.0]; 2] }

// Moves one variable up on even dates, and back down on odd ones.
fn nudge(index: Int, state: [F64; 2], variable: Int) -> [F64; 2] {
  var next = state
  next[variable] += if index % 2 == 0 { 1.0 } else { -1.0 }
  next
}
