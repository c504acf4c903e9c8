// Simulates paths of dX = drift(t, X) dt + noise(t, X) dW by the Euler-Maruyama method. X has n
// components, and W has m independent sources of noise.

// Row i says how strongly each source of noise moves component i.
pub type Matrix<n, m> = [[F64; m]; n]

// Returns where one path ends.
pub fn single<n, m>(
  start: [F64; n],
  duration: F64,
  steps: Int,
  drift: fn(F64, [F64; n]) -> [F64; n],
  noise: fn(F64, [F64; n]) -> Matrix<n, m>,
  normal: fn() -> F64,
) -> [F64; n] {
  require steps >= 1

  claim step.calls.size == steps

  dt = duration / F64(steps)
  var state = start
  for index in 0..steps {
    state = step(state, F64(index) * dt, dt, increment<m>(dt, normal), drift, noise)
  }

  state
}

pub data Pair<n> { fine: [F64; n], coarse: [F64; n] }

// Returns where two paths end. The fine one takes two steps for each step of the coarse one.
pub fn pair<n, m>(
  start: [F64; n],
  duration: F64,
  coarse_steps: Int,
  drift: fn(F64, [F64; n]) -> [F64; n],
  noise: fn(F64, [F64; n]) -> Matrix<n, m>,
  normal: fn() -> F64,
) -> Pair<n> {
  require coarse_steps >= 1

  claim step.calls.size == 3 * coarse_steps
  claim never uses step except [step_pair]

  dt = duration / F64(coarse_steps)
  half = duration / F64(2 * coarse_steps)
  var states = Pair { fine: start, coarse: start }
  for index in 0..coarse_steps {
    first = increment<m>(half, normal)
    second = increment<m>(half, normal)
    states = step_pair(states, index, dt, half, first, second, drift, noise)
  }

  states
}

// Moves both paths over the coarse step `index`, given the noise for each half of it.
fn step_pair<n, m>(
  states: Pair<n>,
  index: Int,
  dt: F64,
  half: F64,
  first: [F64; m],
  second: [F64; m],
  drift: fn(F64, [F64; n]) -> [F64; n],
  noise: fn(F64, [F64; n]) -> Matrix<n, m>,
) -> Pair<n> {
  // Each path goes on from its own state, and the coarse one feels the sum of the fine one's noise.
  spec middle = step(states.fine, F64(2 * index) * half, half, first, drift, noise)
  spec both = summed(first, second)

  claim identical(result.fine, step(middle, F64(2 * index + 1) * half, half, second, drift, noise))
  claim identical(result.coarse, step(states.coarse, F64(index) * dt, dt, both, drift, noise))

  // A time is always a step's number times its length. The levels only cancel if paths with the
  // same steps round their times alike, since `drift` or `noise` may jump at one of them.
  halfway = step(states.fine, F64(2 * index) * half, half, first, drift, noise)
  fine = step(halfway, F64(2 * index + 1) * half, half, second, drift, noise)
  coarse = step(states.coarse, F64(index) * dt, dt, summed(first, second), drift, noise)
  Pair { fine, coarse }
}

fn summed<m>(first: [F64; m], second: [F64; m]) -> [F64; m] {
  claim every source in 0..m { identical(result[source], first[source] + second[source]) }

  var total = [0.0; m]
  for source in 0..m { total[source] = first[source] + second[source] }
  total
}

// Draws how far each source of noise moves in a time dt.
fn increment<m>(dt: F64, normal: fn() -> F64) -> [F64; m] {
  var dw = [0.0; m]
  for source in 0..m { dw[source] = dt.sqrt() * normal() }
  dw
}

// This is the step that a budget counts.
fn step<n, m>(
  state: [F64; n],
  time: F64,
  dt: F64,
  dw: [F64; m],
  drift: fn(F64, [F64; n]) -> [F64; n],
  noise: fn(F64, [F64; n]) -> Matrix<n, m>,
) -> [F64; n] {
  rates = drift(time, state)
  strengths = noise(time, state)
  var next = state
  for i in 0..n {
    var change = rates[i] * dt
    for source in 0..m { change += strengths[i][source] * dw[source] }
    next[i] += change
  }

  next
}
