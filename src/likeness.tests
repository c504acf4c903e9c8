// Each path has its states on two dates, and then its end.
fn are_alike<n>(paths: [[[F64; n]; 3]]) -> Bool {
  var likeness = Likeness<n>.new(2)
  for [first, second, end] in paths { likeness.add(Trail { states: [first, second] }, end) }
  likeness.are_paths_alike
}

test "one path that reaches a date or ends apart is noticed, wherever it comes and however near" {
  var paths = [[[1.0, 2.0], [3.0, 4.0], [5.0, 6.0]]; 4]
  expect are_alike(paths)

  edit odd = paths[each(0..4)][each(0..3)][each(0..2)]
  odd = odd.nextafter(7.0)
  expect not are_alike(paths)
}

test "zeros of either sign are the same state" { expect are_alike([[[0.0]; 3], [[-0.0]; 3]]) }
