import ./helpers { worth }

test "each level halves the step, and pays for both paths of a pair" {
  var ladder = Ladder<1>.new(5, 1000)
  ladder.add_level()
  ladder.add_level()
  expect ladder.rungs.map(rung => rung.grid.fine_steps()) == [5, 10, 20]
  expect ladder.rungs.map(rung => rung.cost) == [5, 15, 30]
}

test "the budget can be spent to its last step, and no further" {
  var ladder = Ladder<1>.new(4, each(12, 15))
  ladder.sample(0, Int.max_value(), (_, edit _) => worth(1.0))
  expect ladder.steps == 12 and ladder.rungs[0].moments.count == 3
}

test "an outlier counts like any other sample" {
  var ladder = Ladder<1>.new(1, 10), values: List<F64> = [0.0, 0.0, 0.0, 4e100]
  ladder.sample(0, 4, (_, edit _) => worth(values.remove(0)))
  expect ladder.rungs[0].moments.mean == 1e100
}

test "a sample that can't be averaged stops the work at once" {
  var ladder = Ladder<1>.new(1, 1000)
  var values: List<F64> = [1.0, each(F64.nan(), F64.infinity(), 1e200), 2.0]
  ladder.add_level()
  expect ladder.sample(1, 3, (_, edit _) => worth(values.remove(0))) fails NotFinite { level: 1 }
  expect values == [2.0]
}

test "each level remembers where its own paths ended, from one round to the next" {
  var ladder = Ladder<1>.new(1, 1000)
  ladder.add_level()
  for level, end in [3.0, 4.0] {
    ladder.sample(level, 2, (_, edit _) => Sample { value: 0.0, end: [end] })
  }

  for level in 0..2 {
    ladder.sample(level, 2, (_, edit _) => Sample { value: 0.0, end: [3.0] })
  }

  expect ladder.rungs.map(rung => rung.likeness.are_paths_alike) == [true, false]
}

// Each level gets a sample for each of its ends.
fn ladder_ending_at(ends: [List<F64>]) -> Ladder<1> {
  var ladder = Ladder<1>.new(1, 1000)
  for level, states in ends {
    if level > 0 { ladder.add_level() }
    for end in states {
      ladder.sample(level, 1, (_, edit _) => Sample { value: 0.0, end: [end] })
    }
  }

  ladder
}

test "paths have only varied if two of the same level differ" {
  expect ladder_ending_at([[], []]).are_paths_alike()
  expect ladder_ending_at([[0.0, -0.0], [], [5.0]]).are_paths_alike()
  expect not ladder_ending_at([[], [], [5.0, 6.0]]).are_paths_alike()
}

type Action = add_level | sample(u8, u8)
type Actions = List<Action> where it.size <= 30

test "it agrees with paying for one sample at a time" (budget: u16, actions: Actions) {
  var ladder = Ladder<1>.new(2, budget), simulated = 0
  var costs: List<Int> = [2], counts: List<Int> = [0], left = Int(budget)
  for action in actions {
    match action {
      :add_level => {
        ladder.add_level()
        costs.push(2.pow(costs.size) + 2.pow(costs.size + 1))
        counts.push(0)
      }
      :sample(pick, wanted) => {
        index = Int(pick) % costs.size
        ladder.sample(index, wanted, (grid, edit _) => {
          simulated += grid.cost()
          worth(1.0)
        })

        for _ in 0..wanted {
          if costs[index] > left { break }
          left -= costs[index]
          counts[index] += 1
        }
      }
    }
  }

  expect ladder.rungs.map(rung => rung.moments.count) == counts
  expect ladder.steps_left() == left and ladder.steps == simulated
}
