// The fine path steps from 0, 1, 2 and 3, and the coarse one from 0 and 2. Only the fine one has
// moved by then.
test "a pair is NaN if just one of its paths blows up" {
  is_fine_lost = each(true, false)
  correction = simulate(
    grid: :pair(2),
    start: [0.0],
    duration: 4.0,
    drift: (time, [x]) => [
      if time == 2.0 and (x > 0.0) == is_fine_lost { F64.infinity() } else { time },
    ],
    noise: (_, _) => [[0.0]],
    outcome: _ => 1.0,
    normal: () => 0.0,
  )

  expect correction.value.is_nan()
}
