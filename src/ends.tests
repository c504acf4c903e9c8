test "one path that ends apart is noticed, wherever it comes and however near" {
  var states = [[1.0, 2.0]; 4], ends: Ends<2> = :unseen
  edit odd = states[each(0..4)][each(0..2)]
  odd = odd.nextafter(3.0)
  for state in states { ends = ends.plus(state) }
  expect ends is :varied
}

test "zeros of either sign are the same state" {
  expect Ends<1>.unseen.plus([0.0]).plus([-0.0]) is :all_at(_)
}
