// Counts of steps, and how many one sample takes.

pub type Steps = Int where it >= 1

// What one sample of a level simulates: a single path of so many steps, or a coarse path of so many
// paired with a fine one of twice as many.
pub type Grid = single(Steps) | pair(Steps)

pub fn Grid.fine_steps(self) -> Steps {
  // They're all the steps that a sample takes, but for those of its coarse path.
  claim @is_charged(result + if self is :pair(coarse_steps) { coarse_steps } else { 0 })

  match self {
    :single(steps) => steps
    :pair(coarse_steps) => 2 * coarse_steps
  }
}

// The steps in one sample, coarse and fine together.
pub fn Grid.cost(self) -> Steps {
  match self {
    :single(steps) => steps
    :pair(coarse_steps) => 3 * coarse_steps
  }
}

// Says that one sample of this grid is charged so many steps.
pub spec fn Grid.is_charged(self, charge: Int) -> Bool {
  match self {
    :single(steps) => charge == steps
    :pair(coarse_steps) => charge == coarse_steps + 2 * coarse_steps
  }
}
