# mlmc

A Stet package that estimates the expected outcome of a noise-driven differential equation by multilevel Monte Carlo. Given the Itô equation

    dX = drift(t, X) dt + noise(t, X) dW,    X = start at t = 0

it finds the mean of `outcome(X)` at `t = duration`. It simulates many coarse paths and fewer fine corrections by the Euler-Maruyama method, and measures each level's variance to decide where more samples belong.

## Start here

Add it to your project with `stet add PATH/TO/THIS/FOLDER numerics/mlmc`. This program prices an option whose exact value is 10.4506.

```stet
import numerics/mlmc { Goal }
import random

fn main() {
  var rng = random.new(2027)
  discount = (-0.05).exp()
  report = mlmc.estimate(
    start: 100.0,
    duration: 1.0,
    drift: (_, price) => 0.05 * price,
    noise: (_, price) => 0.2 * price,
    outcome: price => discount * max(price - 100.0, 0.0),
    goal: Goal { tolerance: 0.01, budget: 100_000_000 },
    normal: () => rng.normal(),  // Any source of independent standard normal numbers will do.
  )

  Console.print("{report}")
}
```

```text
estimate        10.453647675779978
sampling error  6.927e-03
bias            2.866e-03
steps           33,325,524

level  steps/path    samples       mean   variance       steps
    0           4  5,904,438  1.042e+01  2.009e+02  23,617,752
    1           8    198,281  2.089e-02  6.797e-01   2,379,372
    2          16    100,714  8.060e-03  3.511e-01   2,417,136
    3          32     50,938  5.513e-03  1.783e-01   2,445,024
    4          64     25,690  9.829e-04  9.108e-02   2,466,240
```

Those are the report's fields `estimate`, `sampling_error`, `bias`, `steps` and `levels`. Its `total_error()` combines the two errors.

`estimate_system` does the same for an array of variables and several sources of noise. To average something along the path, give it a variable whose drift is that thing. [demo/main.stet](demo/main.stet) has a system, and shows how to carry on when the budget runs out. Build it with `stet build demo/main.stet -o tmp/demo`.

## The goal

| Field | Default | Meaning |
|-|-|-|
| `tolerance` | | The root mean square error to aim for. Sampling error and bias each get a share of `tolerance / √2`. |
| `budget` | | The most steps to take, counting both paths of each pair. A step calls `drift` and `noise` once each. |
| `coarsest_steps` | 4 | The steps in a path of level 0. Each level doubles them. |
| `pilot_samples` | 1000 | The fewest samples that a level is judged by. |
| `weak_order` | 1 | Bias is taken to shrink as the step size to this power. |

| Failure | When |
|-|-|
| `BudgetTooSmall` | The budget is under `10 * coarsest_steps * pilot_samples`, the cost of the first three levels' pilots. |
| `OutOfBudget { report }` | The tolerance wasn't met, and what's left of the budget won't pay for the next samples. If those are a finer level's pilot, over half of it may be left. The report has the estimate so far, and its errors. |
| `NoVariance { report }` | The run would have succeeded with every variance 0, though at some level two samples' paths ended in different states. For a pair, the fine path counts. The outcome may be too rare for the pilot, so raise `pilot_samples`. If you know that it's constant, or that the noise can't reach it, use the report, which is the one that the run would have returned. |
| `NotFinite { level }` | A path or an outcome was infinite or NaN, or a variance overflowed. Or the sum of the levels' means did, even in a run that's also out of budget, and `level` is the first whose mean takes it out of range. |

The errors are estimates and not bounds, so a good run misses by more than the tolerance up to a third of the time. They're only honest if the goal suits the problem. If it doesn't, a run can succeed and be far off:

| The problem has | The table shows | Remedy |
|-|-|-|
| Steps that are unstable | Huge variances or means, which use up the budget, or the run fails with `NotFinite` | Raise `coarsest_steps` until a step is short beside the equation's fastest change. |
| A change that the first three levels all step over, such as a fast wave | **Nothing** | The same, such as 8 steps to a wave. |
| Drift or noise that jumps at a set time | **Nothing** | Choose `coarsest_steps` so that a step starts at that time. |
| A rare outcome | The run fails with `NoVariance` if the pilot missed it and nothing else varied, and otherwise **nothing** | Raise `pilot_samples` until the pilot would see it about 100 times. |
| A few outcomes that dwarf the rest | Nothing, in one run | The same, for those outcomes. |
| Bias that shrinks slowly, as where drift or noise isn't smooth | Means that fall by less than half at each level | Lower `weak_order`, say to 0.5. |
| Bias that grows before it shrinks | Means that change sign at the finest levels | The same. |
| A variable so large that its last digit is near the tolerance | **Nothing** | Measure it from its start, and add the start back in your functions. |

`NoVariance` only catches a run whose samples never varied. One that sees a rare outcome only a few times can still succeed and be off, and so can one that misses it while another part of the outcome varies.

A pilot of only a few samples can misjudge any problem, so keep it to 100 or more.

Floats have about 16 digits, and neither error figure counts that, so the tolerance has to be well above the last digit of the variables and of the estimate. Rounding doesn't pile up with a path's steps, since each step carries what it lost into the next, which makes a cheap step about a quarter slower. But a drift has only 16 digits too, so take a variable that it swings to and fro to be as large as the whole distance that it travels.

## What's proved

Of a run:

- The steps counted in its report never exceed the budget, whether it succeeds or fails with a report, and they're the total of its table.
- The table counts every sample that was drawn. Each is asked for with its level's steps, and once drawn goes unchanged into that level's averaging and no other. The estimate is the sum of the levels' means.
- Every level has at least `pilot_samples` samples, even one that's added late.
- Each level's coarse path has as many steps as the fine path of the level before it.
- After the first three, a level is added only when the estimated bias exceeds its share.
- A run that succeeds has both estimated errors within their shares, and one that's out of budget doesn't. A budget is refused exactly when it can't pay for the pilots.
- If it succeeds with every variance 0, then within each level all its samples' paths ended in the same state. One that fails with `NoVariance` has every variance 0, and both errors within their shares.
- The estimate in its report is finite, because that's checked in every round.
- It comes to an end, if your functions do.

Of each sample:

- It takes just the steps that its level is charged for it.
- It's your `outcome` at the end of a path, however large, or the fine path's outcome minus the coarse one's. If even one variable ends up infinite or NaN, that path's outcome is NaN, and a level fails on any sample that isn't finite.
- The state that it gives the run to compare is the end of its single or fine path.
- Its paths follow Euler's method, bit for bit as [src/euler.stet](src/euler.stet) states it. Each step has the right time, and the state and the rounding remainder that the last one left.
- A single or fine path gets new numbers from `normal` at each step. A coarse path draws none, and feels its partner's noise summed in pairs.

The compiler also checks, for a system of two variables, that sampling a level allocates no memory beyond what your functions do.

### Where the proofs stop

- They're for the calls in [proved.stet](proved.stet), the demo and the scripts. Those cover any random numbers, but only a few sizes of system, including the one that `estimate` uses.
- Those about a path's end, a sample's value and a run's ending assume that `drift`, `noise` and `outcome` change nothing.
- The one-line helpers that hand on a random number or a sample are only proved to leave it alone when its source changes nothing.
- They don't rule out a panic, or a run that fails when it could have met its goal.

## What's only tested

- The arithmetic of means and variances, the two error figures, and where samples go, at weak orders of 1 and less.
- The join between the proofs of a run and those of a sample: that a run calls the sampling function once for each sample that it counts, and changes neither the steps that it asks for nor the answer. Tests compare a report's steps with the calls that `drift` gets, and repeat a run in huge and tiny units.
- That `estimate` passes on `start` as it is, and that both functions pass on `normal` as it is.
- That carrying the remainder keeps rounding from piling up. Single, fine and coarse paths of up to 40,000 steps are compared with exact sums.
- That a run only fails with `NoVariance` if its paths did vary, and that about seven in ten fail so when the default pilot looks for a chance of 0.00046 (test/missed_outcome.stet).
- That the failure is `NotFinite` when the sum of the means overflows, and which level it names.
- That a run gives up only when what's left of its budget wouldn't pay for a finer level's pilot.
- That a whole run's memory doesn't grow, with over ten million samples or steps in a path (test/memory.stet).
- That the error figures are honest, when the goal suits the problem. Eleven problems with known answers are each solved 200 times, and the errors made have to be within 15% of those reported. They're in test/accuracy.stet, test/remedies.stet, test/rare_outcome.stet and slow/rare_event.stet, and try five of the remedies above. Those for a jump, a change of sign and a large variable are each tested on one equation with no noise.

The ranges of the goal's fields and of `duration`, and that each sample is finite, are checked at run time.
