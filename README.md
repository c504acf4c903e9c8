# mlmc

A Stet package that estimates the expected outcome of a noise-driven differential equation by multilevel Monte Carlo. Given the Itô equation

    dX = drift(t, X) dt + noise(t, X) dW,    X = start at t = 0

it finds the mean of `outcome(X)` at `t = duration`. It simulates many coarse paths and fewer fine corrections by the Euler-Maruyama method, and measures each level's variance to decide where more samples belong.

## Start here

Add it to your project with `stet add PATH/TO/THIS/FOLDER numerics/mlmc`. This program prices an option whose exact value is 10.4506.

```stet
import numerics/mlmc { Goal }
import random

fn main() {
  var rng = random.new(2027)
  discount = (-0.05).exp()
  report = mlmc.estimate(
    start: 100.0,
    duration: 1.0,
    drift: (_, price) => 0.05 * price,
    noise: (_, price) => 0.2 * price,
    outcome: price => discount * max(price - 100.0, 0.0),
    goal: Goal { tolerance: 0.01, budget: 100_000_000 },
    normal: () => rng.normal(),  // Any source of independent standard normal numbers will do.
  )

  Console.print("{report}")
}
```

```text
estimate        10.453647675779978
sampling error  6.927e-03
bias            2.866e-03
steps           33,325,524

level  steps/path    samples       mean   variance       steps
    0           4  5,904,438  1.042e+01  2.009e+02  23,617,752
    1           8    198,281  2.089e-02  6.797e-01   2,379,372
    2          16    100,714  8.060e-03  3.511e-01   2,417,136
    3          32     50,938  5.513e-03  1.783e-01   2,445,024
    4          64     25,690  9.829e-04  9.108e-02   2,466,240
```

Those are the report's fields `estimate`, `sampling_error`, `bias`, `steps` and `levels`. Its `total_error()` combines the two errors.

`estimate_system` does the same for an array of variables and several sources of noise. To average something along the path, give it a variable whose drift is that thing. [demo/main.stet](demo/main.stet) has a system, and shows how to make do with the report so far when the budget runs out. Build it with `stet build demo/main.stet -o tmp/demo`.

## Dates

`estimate_with_dates` and `estimate_system_with_dates` also take a list of `dates` and an `action`. Every path stops on each date in turn. The action is given the date's index, from 0, its time and the path's state, and returns the state to go on from. Use it for fixings, barriers, dividends or doses.

This option is lost if the price is under 95 at the end of any month. It's worth 7.8309.

```stet
import numerics/mlmc { Goal }
import random

fn main() {
  var rng = random.new(2027)
  discount = (-0.05).exp()
  report = mlmc.estimate_system_with_dates(
    start: [100.0, 1.0],  // The second variable is 1 while the option is alive, and then 0.
    duration: 1.0,
    drift: (_, [price, _]) => [0.05 * price, 0.0],
    noise: (_, [price, _]) => [[0.2 * price], [0.0]],
    dates: List.filled_by(12, month => F64(month + 1) / 12.0),
    action: (_, _, [price, alive]) => [price, if price < 95.0 { 0.0 } else { alive }],
    outcome: [price, alive] => discount * alive * max(price - 100.0, 0.0),
    goal: Goal { tolerance: 0.05, budget: 100_000_000 },
    normal: () => rng.normal(),
  )

  Console.print("{report}")
}
```

```text
estimate        7.83075076074255
sampling error  3.461e-02
bias            1.921e-02
steps           4,909,440

level  steps/path  samples        mean   variance      steps
    0          12  236,041   7.911e+00  2.020e+02  2,832,492
    1          24   14,281  -3.896e-02  2.158e+00    514,116
    2          48   12,716  -3.007e-02  1.682e+00    915,552
    3          96    4,495  -1.154e-02  2.644e-01    647,280
```

- **Whatever a path must remember belongs in its variables,** as `alive` does here. Fine and coarse paths take turns to call the action, so anything that it keeps elsewhere mixes them up.
- **A barrier is watched only on its dates.** A price that dips under it and recovers between two of them goes unnoticed, however fine the steps are.
- Each date must be from 0 to `duration`, and later than the one before. A path acts after the step that ends on a date and before the next, so a date at 0 acts before the first step, and one at `duration` before the outcome. An empty list gives the report of a run without dates.
- The dates cut the duration into periods. Level 0 gives each the fewest equal steps, one at least, that are no longer than `duration / coarsest_steps`, to one part in a billion. Each finer level halves every step. So daily dates for thirty years need a budget of 110 million at the default pilot. An action isn't a step, and draws no random number.
- A step that starts on a date is given exactly that date as its time. So write a jump as `time < date`, and not with `<=`.
- A variable that an action leaves equal to what it was loses none of its small steps. One that it changes goes on from exactly the value returned, so it can lose up to half its last digit on each such date, and the tolerance has to be well above the total.
- An action is never given a state that's infinite or NaN.

## Carrying on

All four functions take an optional last argument, `earlier`, which is a report of the same problem. The run starts with that report's levels and samples as its own, and goes on toward the new goal. This program runs out of budget, and then takes only the steps that it still needs.

```stet
import numerics/mlmc { Goal, OutOfBudget, Report }
import random

fn option_price(goal: Goal, edit rng: random.Rng, earlier: Report? = none) -> Report {
  discount = (-0.05).exp()
  mlmc.estimate(
    start: 100.0,
    duration: 1.0,
    drift: (_, price) => 0.05 * price,
    noise: (_, price) => 0.2 * price,
    outcome: price => discount * max(price - 100.0, 0.0),
    goal: goal,
    normal: () => rng.normal(),
    earlier: earlier,
  )
}

fn main() {
  var rng = random.new(2027)  // Both runs draw from this, so the second gets new numbers.
  goal = Goal { tolerance: 0.01, budget: 30_000_000 }
  report = option_price(goal, edit rng) catch OutOfBudget(failure) {
    Console.print("{failure}\n")
    option_price(Goal { ..goal, budget: 100_000_000 }, edit rng, failure.report)
  }

  Console.print("{report}")
}
```

```text
the budget ran out after 29999996 steps, with an error of 0.008775684208737254

estimate        10.453594288617898
sampling error  6.931e-03
bias            3.104e-03
steps           33,319,096

level  steps/path    samples       mean   variance       steps
    0           4  5,903,872  1.042e+01  2.009e+02  23,615,488
    1           8    198,262  2.036e-02  6.820e-01   2,379,144
    2          16    100,704  8.420e-03  3.510e-01   2,416,896
    3          32     50,933  5.637e-03  1.799e-01   2,444,784
    4          64     25,654  1.217e-03  9.125e-02   2,462,784
```

- **It's up to you that the equation, the outcome and the dates are the same, and that the random numbers are new.** Nothing can check that. Starting again from the same seed counts samples twice, so the errors look smaller than they are. Go on with the same generator, or use another seed.
- **The budget and the report's steps include the earlier steps.**
- The new report covers the old and new samples together, with both errors worked out afresh at the new goal's `weak_order`. If that goal is already met, the run takes no step. Any report can be carried on from, whether its run succeeded or failed.
- Samples that the earlier levels have beyond the new goal's needs are kept, and don't make the run take more. After a large pilot, a new level starts with only what the new goal calls for.
- A larger `pilot_samples` first brings every earlier level up to it. That's how to carry on after `NoVariance` if the outcome is rare, and the run fails with it again while no sample has differed. To raise `coarsest_steps`, start afresh.
- It panics if the report's level 0 has a different number of steps than this run's would, or if no run could have made its table, or its `steps` aren't that table's total. `BadDate` comes first, then these, then the budget.
- **Paths are compared only within each run.** A chain's paths have varied if they did in any one of its runs, or if it began from a report rebuilt from just its figures. So a difference between two runs goes unnoticed, and a run that adds only one sample to a level has nothing to compare it with. That only matters if every variance is 0, when paths that varied fail the run with `NoVariance`.
- A report remembers that in its sixth field, `are_paths_alike`, which is false by default and isn't printed. To save a report, keep that with its `steps` and `levels`, which are all the figures that a run reads. Its size depends only on its number of levels.

Programs written before runs could carry on compile unchanged and get the same figures, and so do libraries for other languages. There are two exceptions:

- Code that takes a report apart field by field must allow for the sixth. In a pattern, add `..`.
- `==` compares the sixth field too, so a report whose paths were alike needn't equal one rebuilt from its figures. Nor does it equal one with the same figures whose paths varied.

## The goal

| Field | Default | Meaning |
|-|-|-|
| `tolerance` | | The root mean square error to aim for. Sampling error and bias each get a share of `tolerance / √2`. |
| `budget` | | The most steps to take, counting both paths of each pair. A step calls `drift` and `noise` once each. |
| `coarsest_steps` | 4 | The steps in a path of level 0, which dates can add to. Each level doubles them. Make it at least `4 * duration * slope`, as below. |
| `pilot_samples` | 1000 | The fewest samples that a level is judged by. |
| `weak_order` | 1 | Bias is taken to shrink as the step size to this power. |

| Failure | When |
|-|-|
| `BadDate { index }` | That date is the first that isn't from 0 to `duration`, or isn't later than the one before. This comes before the budget is checked or any of your functions is called. Only the functions that take dates have this failure. |
| `BudgetTooSmall` | The budget is under the cost of the first three levels' pilots, which is `10 * pilot_samples` times the steps in a path of level 0. Without dates, those are `coarsest_steps`. Or it's under an earlier report's steps, plus those that bring its levels up to `pilot_samples`. None of your functions is called. |
| `OutOfBudget { report }` | The tolerance wasn't met, and what's left of the budget won't pay for the next samples. If those are a finer level's pilot, over half of it may be left. The report has the estimate so far, and its errors. |
| `NoVariance { report }` | The run would have succeeded with every variance 0, though at some level two of its samples' paths ended in different states, or reached the same date in different states. For a pair, the fine path counts. It also fails so if an earlier report's paths varied, or may have. The outcome may be too rare for the pilot, so raise `pilot_samples`. Or only finer paths may reach it, so raise `coarsest_steps`, since a larger pilot can then make a wrong answer succeed. If you know that it's constant, or that the noise can't reach it, use the report, which has the figures that the run would have returned. |
| `NotFinite { level }` | A path or an outcome was infinite or NaN, even if an action would have overwritten it, or a variance overflowed. Or the sum of the levels' means did, even in a run that's also out of budget, and `level` is the first whose mean takes it out of range. |

The errors are estimates and not bounds, so a good run misses by more than the tolerance up to a third of the time. They're only honest if the goal suits the problem. If it doesn't, a run can succeed and be far off:

| The problem has | The table shows | Remedy |
|-|-|-|
| Steps that are unstable | Possibly **nothing**, if the outcome is bounded, as a chance is. Otherwise, usually huge variances or means that use up the budget, or the run fails with `NotFinite` | Choose `coarsest_steps` by the rule below. |
| A change that the first three levels all step over, such as a fast wave | **Nothing** | Raise `coarsest_steps` until a step is short beside it, such as 8 steps to a wave. |
| Drift or noise that jumps at a set time | **Nothing** | Give that time as a [date](#dates), with an action that changes nothing. |
| A rare outcome | The run fails with `NoVariance` if the pilot missed it and nothing else varied, and otherwise **nothing** | Raise `pilot_samples` until the pilot would see it about 100 times. |
| A few outcomes that dwarf the rest | Nothing, in one run | The same, for those outcomes. |
| An outcome that only finer paths reach | The run fails with `NoVariance`, or **nothing**: it looks like a rare outcome | Raise `coarsest_steps`, fourfold or more, and see whether the answer moves. A larger pilot doesn't help. |
| Bias that shrinks slowly, as where drift or noise isn't smooth | Means that fall by less than half at each level | Lower `weak_order`, say to 0.5. |
| Bias that grows before it shrinks | Means that change sign at the finest levels | The same. |
| A variable so large that its last digit is near the tolerance | **Nothing** | Measure it from its start, and add the start back in your functions. |

**Make `coarsest_steps` at least `4 * duration * slope`,** where the slope is the most that the drift changes, up or down, for each unit that the state changes. Do that before you run, since unstable steps can show nothing when the outcome is bounded.

Say that an interest rate starts at 0.03, with a drift of `2 * (0.03 - x)` and a noise of 0.02. The chance that it's over 4% after 30 years is 0.1587. At the default steps, 97 runs of 100 succeed with over 0.45, errors near 0.006 and an ordinary table. The slope is 2, so the rule gives 4 * 30 * 2 = 240 steps, and those find the right chance.

In a system, add up each drift's slopes along all the variables, and use the largest total. The rule gives a least number, and noise that's steep in the state, or a swing that never dies down, can need more.

`NoVariance` only catches a run whose samples never varied. One that sees a rare outcome only a few times can still succeed and be off, and so can one that misses it while another part of the outcome varies.

Nor can a run tell a rare outcome from one that only finer paths reach, so try more steps as well as a larger pilot. With a start of 1, a drift of `x` and a noise of `0.008 * x`, the chance that x is over 2.7 at time 1 is 0.7994. The default paths nearly all fall short, so a run fails with `NoVariance` or succeeds with under 0.01. With a pilot of 200,000 it succeeds near 0.001. A `coarsest_steps` of 16 finds the right chance.

A pilot of only a few samples can misjudge any problem, so keep it to 100 or more.

Floats have about 16 digits, and neither error figure counts that, so the tolerance has to be well above the last digit of the variables and of the estimate. Rounding doesn't pile up with a path's steps, since each step carries what it lost into the next, which makes a cheap step about a quarter slower. But a drift has only 16 digits too, so take a variable that it swings to and fro to be as large as the whole distance that it travels.

## What's proved

Of a run, with dates or without, and whether or not it carries on:

- The steps counted in its report never exceed the budget, whether it succeeds or fails with a report, and they're the total of its table.
- The table's samples add up to those that were drawn plus any earlier report's. Each new one is asked for with its level's steps, and once drawn goes unchanged into that level's averaging and no other. The estimate is the sum of the levels' means.
- Every level has at least `pilot_samples` samples, even one that's added late or comes from an earlier report.
- Each level's coarse path has as many steps as the fine path of the level before it.
- After the first three, or the earlier report's, a level is added only when the estimated bias exceeds its share.
- A run that succeeds has both estimated errors within their shares, and one that's out of budget doesn't. A budget is refused exactly when it can't pay for the pilots and any earlier steps, and then no sample is drawn.
- If it succeeds with every variance 0, then within each level all the paths that it sampled reached each date in the same state, and ended in the same state. One that fails with `NoVariance` has every variance 0, and both errors within their shares.
- The estimate in its report is finite, because that's checked in every round.
- It fails with `BadDate` exactly when a date is bad. It names the first, and takes no sample.
- It comes to an end, if your functions do.

Of a run that carries on:

- Every earlier level is still in its table, with at least as many samples, at the same steps each. That their means and variances are kept is only tested.
- It only succeeds with every variance 0 if, within each earlier run, the paths were alike too. It takes the earlier report's `are_paths_alike` on trust for that, and no run's report has that true unless its own paths were alike and any earlier report says so.
- It panics, whatever the budget, unless the earlier report has three levels or more. Their steps must start at this run's level 0 and double, each must have two samples or more, and the report's `steps` must be their total. That's checked on every call.

Of each sample:

- It takes just the steps that its level is charged for it.
- It's your `outcome` at the end of a path, however large, or the fine path's outcome minus the coarse one's. If even one variable ends up infinite or NaN, that path's outcome is NaN, and a level fails on any sample that isn't finite.
- The states that it gives the run to compare are those of its single or fine path, on reaching each date and at its end.
- Its paths follow Euler's method, bit for bit as [src/euler.stet](src/euler.stet) states it. Each step starts from the state and the rounding remainder that the last one left. Without dates, it's given the right time. With dates, that time is only proved not to be late.
- A single or fine path gets new numbers from `normal` at each step. A coarse path draws none, and feels its partner's noise summed in pairs.
- No step crosses a date. A path goes from each date to the next in equal steps, and no step before a date is given that time or a later one.
- If its paths end finite, each has acted once on each date, in order, after just the steps that lead there.
- A path goes on from the state that its action returns, and only a variable that's changed loses its rounding remainder. A path that has blown up doesn't act, and no step makes it finite again.

The compiler also checks, for a system of two variables with dates or without, that sampling a level allocates no memory beyond what your functions do.

### Where the proofs stop

- They're for the calls in [proved.stet](proved.stet), the demo and the scripts. Those cover any random numbers, but only a few sizes of system, including the one that `estimate` uses.
- Those about a path's end, a sample's value and a run's ending assume that `drift`, `noise`, `action` and `outcome` change nothing.
- The one-line helpers that hand on a random number, an action's answer or a sample are only proved to leave it alone when its source changes nothing.
- They don't rule out a panic, or a run that fails when it could have met its goal.

## What's only tested

- The arithmetic of means and variances, the two error figures, and where samples go, at weak orders of 1 and less.
- That carrying on keeps the earlier means and variances, and takes no step for a goal that's met. Chains of up to five runs are compared with every sample and step that they took. Two options are each priced in two runs 100 times (test/carry_on.stet and test/dates.stet).
- That an earlier report's spare samples don't add to a run's steps. Made-up runs are compared with and without them, allowing for a bias that's on the edge of its share.
- That an impossible mean or variance in an earlier report panics, and that a real report never does.
- The join between the proofs of a run and those of a sample: that a run calls the sampling function once for each sample that it counts, and changes neither the steps that it asks for nor the answer. Tests compare a report's steps with the calls that `drift` gets, and repeat a run in huge and tiny units.
- That `estimate` and `estimate_with_dates` pass on `start` as it is, and that all four functions pass on `normal` as it is.
- That each period gets the right number of steps, which is compared with counting in whole days. The proofs about the budget and the paths take those numbers as given.
- That in a run with dates, `drift` and `noise` aren't given too early a time.
- That carrying the remainder keeps rounding from piling up. Single, fine and coarse paths of up to 40,000 steps are compared with exact sums.
- That a run only fails with `NoVariance` if its paths did vary, or an earlier run's did, or its chain began from a rebuilt report. Also that about seven in ten fail so when the default pilot looks for a chance of 0.00046 (test/missed_outcome.stet).
- That the failure is `NotFinite` when the sum of the means overflows, and which level it names.
- That a run gives up only when what's left of its budget wouldn't pay for a finer level's pilot.
- That a whole run's memory doesn't grow, with over ten million samples or steps between dates, and that daily dates for thirty years work (test/memory.stet).
- That a report's size doesn't grow with the dates or the variables (test/report_size.stet), and that a library can pass each of the package's types to C, JavaScript and Wasm (test/hosts.sh, which builds them but doesn't call them).
- That the error figures are honest, when the goal suits the problem. Eleven problems with known answers are each solved 200 times, and the errors made have to be within 15% of those reported. They're in test/accuracy.stet, test/remedies.stet, test/rare_outcome.stet and slow/rare_event.stet, and try five of the remedies above. Those for a jump, a change of sign and a large variable are each tested on one equation with no noise. Three options with dates are each priced 100 times (test/dates.stet).
- That the rule for `coarsest_steps` is enough. It's tried on six interest rates of one variable, with 20 seeds each, and the remedy for an outcome that only finer paths reach is tried on the example above (test/chances.stet).

The ranges of the goal's fields and of `duration`, and that each sample is finite, are checked at run time.
