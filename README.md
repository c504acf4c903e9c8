# mlmc

This Stet package finds the average result of a process that's jostled at random, such as the price of an option or the chance that an interest rate ends above 4%. You describe the process by the Itô equation

    dX = drift(t, X) dt + noise(t, X) dW,    X = start at t = 0

and say how accurate the answer has to be. The package estimates the mean of `outcome(X)` at `t = duration`, and reports how far off that may be.

It uses multilevel Monte Carlo, which is much cheaper than giving every simulated path tiny steps. Most of its paths are coarse, and a few finer ones correct them.

## Start here

Add it to your project with `stet add PATH/TO/THIS/FOLDER numerics/mlmc`. This program prices an option whose exact value is 10.4506.

```stet
import numerics/mlmc { Goal }
import random

fn main() {
  var rng = random.new(2027)
  discount = (-0.05).exp()
  report = mlmc.estimate(
    start: 100.0,
    duration: 1.0,
    drift: (_, price) => 0.05 * price,
    noise: (_, price) => 0.2 * price,
    outcome: price => discount * max(price - 100.0, 0.0),
    goal: Goal { tolerance: 0.01, budget: 100_000_000 },
    normal: () => rng.normal(),  // Any source of independent standard normal numbers will do.
  )

  Console.print("{report}")
}
```

```text
estimate        10.453647675779978
sampling error  6.927e-03
bias            2.866e-03
steps           33,325,524

level  steps/path    samples       mean   variance       steps
    0           4  5,904,438  1.042e+01  2.009e+02  23,617,752
    1           8    198,281  2.089e-02  6.797e-01   2,379,372
    2          16    100,714  8.060e-03  3.511e-01   2,417,136
    3          32     50,938  5.513e-03  1.783e-01   2,445,024
    4          64     25,690  9.829e-04  9.108e-02   2,466,240
```

The first four lines are the report's fields `estimate`, `sampling_error`, `bias` and `steps`. The *sampling error* comes from simulating only so many paths, and the *bias* from moving them in steps, by the Euler-Maruyama method. The report's `total_error()` combines the two.

The table is its field `levels`. A *sample* of level 0 is the outcome of one path. Each later *level* doubles the steps, and its sample is a correction: the outcome of a fine path, minus that of a coarse partner that feels the same noise. Each level starts with a batch of samples called its *pilot*, and the run then measures the variances to decide where more belong.

`estimate_system` does the same for an array of variables and several sources of noise. To average something along the path, give it a variable whose drift is that thing. [demo/main.stet](demo/main.stet) has a system, and shows how to make do with the report so far when the budget runs out. Build it with `stet build demo/main.stet -o tmp/demo`.

## Choose a goal before your first run

**If the goal doesn't suit your problem, a run can succeed and be far off, often with no sign in its report.** So go through its five fields in turn.

### `tolerance`

This is the root mean square error to aim for. Sampling error and bias each get a *share* of `tolerance / √2`. They're estimates and not bounds, so a good run misses by more than the tolerance up to a third of the time.

Keep the tolerance well above the last digit of the variables and of the estimate. Floats have about 16 digits, and nothing in the report shows what's lost beyond them.

- **If a variable is that large,** measure it from its start, and add the start back in your functions.
- **If a drift swings a variable to and fro,** take it to be as large as the whole distance that it travels, since the drift has only 16 digits too.

Rounding doesn't pile up with a path's steps, since each step carries what it lost into the next. That makes a cheap step about a quarter slower.

### `budget`

This is the most steps to take, counting both paths of each pair. A step calls `drift` and `noise` once each. The budget has to pay at least for the first three levels' pilots, which cost `10 * pilot_samples` times the steps in a path of level 0. By default, and without dates, that's 40,000.

### `coarsest_steps` (4 by default)

This is the number of steps in a path of level 0, which [dates](#dates) can add to.

**Make it at least `4 * duration * slope`,** where the slope is the most that the drift changes, up or down, for each unit that the state changes. In a system, add up each drift's slopes along all the variables, and use the largest total.

Longer steps can be unstable. That usually shows as huge variances or means that use up the budget, or the run fails with `NotFinite`. But there may be no sign if the outcome is bounded, as a chance is. Say that an interest rate starts at 0.03, with a drift of `2 * (0.03 - x)` and a noise of 0.02. The chance that it's over 4% after 30 years is 0.1587. At the default steps, 97 runs of 100 succeed with over 0.45, errors near 0.006 and an ordinary table. The slope is 2, so the rule gives 4 * 30 * 2 = 240 steps, and those find the right chance.

The rule gives a least number, and these problems can need more:

- **The noise is steep in the state, or a swing never dies down.**
- **The first three levels all step over a change, such as a fast wave.** There's no sign. Raise `coarsest_steps` until a step is short beside the change, such as 8 steps to a wave.
- **The drift or the noise jumps at a set time.** There's no sign. A step has to start at that time, so give it as a [date](#dates), with an action that changes nothing.
- **The drift jumps at a set state.** That can be missed with no sign, so raise `coarsest_steps`. A tank that fills from 0 at a rate of 1 while `x < 0.24`, with no noise, ends at 0.24. At a tolerance of 0.001, both 4 and 16 steps give 0.25 with errors of 0, and 64 give 0.2402.
- **Only finer paths reach the outcome.** The run fails with `NoVariance`, or gives no sign. Raise `coarsest_steps` fourfold or more, and see whether the answer moves. With a start of 1, a drift of `x` and a noise of `0.008 * x`, the chance that x is over 2.7 at time 1 is 0.7994. The default paths nearly all fall short, so a run fails or succeeds with under 0.01. A larger pilot doesn't help, since with 200,000 samples it succeeds near 0.001. A `coarsest_steps` of 16 finds the right chance.

### `pilot_samples` (1000 by default)

This is the fewest samples that a level is judged by. Only a few can misjudge any problem, so keep it to 100 or more.

- **If the outcome is rare,** raise it until the pilot would see that outcome about 100 times. A run whose pilot misses it fails with `NoVariance`, but only if its samples never varied. One that sees it only a few times can succeed and be off with no sign, and so can one that misses it while another part of the outcome varies.
- **If a few outcomes dwarf the rest,** do the same for those outcomes. A single run gives no sign of them.

A run can't tell a rare outcome from one that only finer paths reach, so try more steps as well as a larger pilot.

### `weak_order` (1 by default)

The bias is taken to shrink as the step size to this power. Lower it, say to 0.5, in either of these cases:

- **The bias shrinks slowly,** as it does where the drift or the noise isn't smooth. The table's means then fall by less than half at each level.
- **The bias grows before it shrinks.** The means then change sign at the finest levels.

## When a run fails

| Failure | What happened, and what to do |
|-|-|
| `BadDate { index }` | That date is the first that isn't from 0 to `duration`, or isn't later than the one before. This comes before the budget is checked or any of your functions is called. Only the functions that take dates have this failure. |
| `BudgetTooSmall` | The [budget](#budget) won't pay for the first three levels' pilots. Or it's under an earlier report's steps, plus those that bring its levels up to `pilot_samples`. None of your functions is called. |
| `OutOfBudget { report }` | The tolerance wasn't met, and what's left of the budget won't pay for the next samples. If those are a finer level's pilot, over half of it may be left. The report has the estimate so far and its errors, and you can [carry on](#carrying-on) from it. |
| `NoVariance { report }` | The run would have succeeded with every variance 0, though its paths *varied*: at some level, two of them ended in different states, or reached the same date in different states. For a pair, the fine path counts. It also fails so if an earlier report's paths varied, or may have. Its message gives two remedies. The outcome may be too rare for the pilot, so raise `pilot_samples`. Or only finer paths may reach it, so raise `coarsest_steps`, since a larger pilot can then make a wrong answer succeed. If you know that the outcome is constant, or that the noise can't reach it, use the report, which has the figures that the run would have returned. |
| `NotFinite { level }` | A path or an outcome was infinite or NaN, even if an action would have overwritten it, or a variance overflowed. Or the sum of the levels' means did, even in a run that's also out of budget, and `level` is the first whose mean takes it out of range. |

## Dates

`estimate_with_dates` and `estimate_system_with_dates` also take a list of `dates` and an `action`. Every path stops on each date in turn. The action is given the date's index, from 0, its time and the path's state, and returns the state to go on from. Use it for fixings, barriers, dividends or doses.

This option is lost if the price is under 95 at the end of any month. It's worth 7.8309.

```stet
import numerics/mlmc { Goal }
import random

fn main() {
  var rng = random.new(2027)
  discount = (-0.05).exp()
  report = mlmc.estimate_system_with_dates(
    start: [100.0, 1.0],  // The second variable is 1 while the option is alive, and then 0.
    duration: 1.0,
    drift: (_, [price, _]) => [0.05 * price, 0.0],
    noise: (_, [price, _]) => [[0.2 * price], [0.0]],
    dates: List.filled_by(12, month => F64(month + 1) / 12.0),
    action: (_, _, [price, alive]) => [price, if price < 95.0 { 0.0 } else { alive }],
    outcome: [price, alive] => discount * alive * max(price - 100.0, 0.0),
    goal: Goal { tolerance: 0.05, budget: 100_000_000 },
    normal: () => rng.normal(),
  )

  Console.print("{report}")
}
```

```text
estimate        7.83075076074255
sampling error  3.461e-02
bias            1.921e-02
steps           4,909,440

level  steps/path  samples        mean   variance      steps
    0          12  236,041   7.911e+00  2.020e+02  2,832,492
    1          24   14,281  -3.896e-02  2.158e+00    514,116
    2          48   12,716  -3.007e-02  1.682e+00    915,552
    3          96    4,495  -1.154e-02  2.644e-01    647,280
```

- **Whatever a path must remember belongs in its variables,** as `alive` does here. Fine and coarse paths take turns to call the action, so anything that it keeps elsewhere mixes them up.
- **A barrier is watched only on its dates.** A price that dips under it and recovers between two of them goes unnoticed, however fine the steps are.
- **Start a running minimum at `F64.max_value()`, and not at infinity.** An action is never given a state that's infinite or NaN, and a path that reaches or leaves a date with one fails the run with `NotFinite`.
- Each date must be from 0 to `duration`, and later than the one before. A path acts after the step that ends on a date and before the next, so a date at 0 acts before the first step, and one at `duration` before the outcome. An empty list gives the report of a run without dates.
- The dates cut the duration into periods. Level 0 gives each the fewest equal steps, one at least, that are no longer than `duration / coarsest_steps`, to one part in a billion. Each finer level halves every step. So daily dates for thirty years need a budget of 110 million at the default pilot. An action isn't a step, and draws no random number.
- A step that starts on a date is given exactly that date as its time. So write a jump as `time < date`, and not with `<=`.
- A variable that an action leaves equal to what it was loses none of its small steps. One that it changes goes on from exactly the value returned, so it can lose up to half its last digit on each such date, and the tolerance has to be well above the total.

## Carrying on

All four functions take an optional last argument, `earlier`, which is a report of the same problem. The run starts with that report's levels and samples as its own, and goes on toward the new goal. This program runs out of budget, and then takes only the steps that it still needs.

```stet
import numerics/mlmc { Goal, OutOfBudget, Report }
import random

fn option_price(goal: Goal, edit rng: random.Rng, earlier: Report? = none) -> Report {
  discount = (-0.05).exp()
  mlmc.estimate(
    start: 100.0,
    duration: 1.0,
    drift: (_, price) => 0.05 * price,
    noise: (_, price) => 0.2 * price,
    outcome: price => discount * max(price - 100.0, 0.0),
    goal: goal,
    normal: () => rng.normal(),
    earlier: earlier,
  )
}

fn main() {
  var rng = random.new(2027)  // Both runs draw from this, so the second gets new numbers.
  goal = Goal { tolerance: 0.01, budget: 30_000_000 }
  report = option_price(goal, edit rng) catch OutOfBudget(failure) {
    Console.print("{failure}\n")
    option_price(Goal { ..goal, budget: 100_000_000 }, edit rng, failure.report)
  }

  Console.print("{report}")
}
```

```text
the budget ran out after 29999996 steps, with an error of 0.008775684208737254

estimate        10.453594288617898
sampling error  6.931e-03
bias            3.104e-03
steps           33,319,096

level  steps/path    samples       mean   variance       steps
    0           4  5,903,872  1.042e+01  2.009e+02  23,615,488
    1           8    198,262  2.036e-02  6.820e-01   2,379,144
    2          16    100,704  8.420e-03  3.510e-01   2,416,896
    3          32     50,933  5.637e-03  1.799e-01   2,444,784
    4          64     25,654  1.217e-03  9.125e-02   2,462,784
```

- **It's up to you that the equation, the outcome and the dates are the same, and that the random numbers are new.** Nothing can check that. Starting again from the same seed counts samples twice, so the errors look smaller than they are. Go on with the same generator, or use another seed.
- **The budget and the report's steps include the earlier steps.**
- The new report covers the old and new samples together, with both errors worked out afresh at the new goal's `weak_order`. If that goal is already met, the run takes no step. Any report can be carried on from, whether its run succeeded or failed.
- Samples that the earlier levels have beyond the new goal's needs are kept, and don't make the run take more. After a large pilot, a new level starts with only what the new goal calls for.
- A larger `pilot_samples` first brings every earlier level up to it. That's how to carry on after `NoVariance` if the outcome is rare, and the run fails with it again while no sample has differed. To raise `coarsest_steps`, start afresh.
- It panics if the report's level 0 has a different number of steps than this run's would, or if no run could have made its table, or its `steps` aren't that table's total. `BadDate` comes first, then these, then the budget.
- **Paths are compared only within each run.** A chain's paths have varied if they did in any one of its runs. So a difference between two runs goes unnoticed, and a run that adds only one sample to a level has nothing to compare it with. That only matters if every variance is 0, when paths that varied fail the run with `NoVariance`.

### Saving a report

A report has six fields: the five that it prints, and `are_paths_alike`, which is true if its paths are known not to have varied. `==` compares all six. A report's size depends only on its number of levels.

To carry on later, save `steps`, `levels` and `are_paths_alike`, which are all that a run reads. If you rebuild a report without `are_paths_alike`, that field is false, and its paths are taken to have varied.

## What's proved

Stet's prover checks these statements against the code, within [the limits below](#where-the-proofs-stop). **How close an estimate is to the true answer is only tested.**

These hold for every run, with dates or without, and whether or not it carries on:

- The steps counted in its report never exceed the budget, whether it succeeds or fails with a report, and they're the total of its table.
- The table's samples add up to those that were drawn plus any earlier report's. Each new one is asked for with its level's steps, and once drawn goes unchanged into that level's averaging and no other. The estimate is the sum of the levels' means.
- Every level has at least `pilot_samples` samples, even one that's added late or comes from an earlier report.
- Each level's coarse path has as many steps as the fine path of the level before it.
- After the first three, or the earlier report's, a level is added only when the estimated bias exceeds its share.
- A run that succeeds has both estimated errors within their shares, and one that's out of budget doesn't. A budget is refused exactly when it can't pay for the pilots and any earlier steps, and then no sample is drawn.
- If it succeeds with every variance 0, then within each level all the paths that it sampled reached each date in the same state, and ended in the same state. One that fails with `NoVariance` has every variance 0, and both errors within their shares.
- The estimate in its report is finite, because the run checks that each time it works one out.
- It fails with `BadDate` exactly when a date is bad. It names the first, and takes no sample.
- It comes to an end, if your functions do.

These hold for a run that carries on:

- Every earlier level is still in its table, with at least as many samples, at the same steps each. That their means and variances are kept is only tested.
- It only succeeds with every variance 0 if, within each earlier run, the paths were alike too. It takes the earlier report's `are_paths_alike` on trust for that, and no run's report has that true unless its own paths were alike and any earlier report says so.
- It panics, whatever the budget, unless the earlier report has three levels or more. Their steps must start at this run's level 0 and double, each must have two samples or more, and the report's `steps` must be their total. That's checked on every call.

These hold for each sample:

- It takes just the steps that its level is charged for it.
- It's your `outcome` at the end of a path, however large, or the fine path's outcome minus the coarse one's. If even one variable ends up infinite or NaN, that path's outcome is NaN, and a level fails on any sample that isn't finite.
- The states that decide whether paths varied are those of its single or fine path, on reaching each date and at its end.
- Its paths follow the Euler-Maruyama method, bit for bit as [src/euler.stet](src/euler.stet) states it. Each step starts from the state that the last one left, and takes in what that one lost to rounding. Without dates, it's given the right time. With dates, that time is only proved not to be late.
- A single or fine path gets new numbers from `normal` at each step. A coarse path draws none, and feels its partner's noise summed in pairs.
- No step crosses a date. A path goes from each date to the next in equal steps, and no step before a date is given that time or a later one.
- If its paths end finite, each has acted once on each date, in order, after just the steps that lead there.
- A path goes on from the state that its action returns, and only a variable that's changed stops carrying what it lost to rounding. A path that has become infinite or NaN doesn't act, and no step makes it finite again.

The compiler also checks, for a system of two variables with dates or without, that sampling a level allocates no memory beyond what your functions do.

### Where the proofs stop

- The proofs are for the calls in [proved.stet](proved.stet), the demo and the scripts. Those cover any random numbers, but only a few sizes of system, including the single variable of `estimate`.
- The proofs about a path's end, a sample's value and how a run ends assume that your `drift`, `noise`, `action` and `outcome` have no side effects.
- The package passes each random number, each answer of `action` and each sample along inside itself. That it doesn't alter one on the way is only proved when the function that gave it has no side effects.
- The proofs don't rule out a panic, or a run that fails when it could have met its goal.

## What's only tested

These are about how good the answers are:

- The error figures are honest when the goal suits the problem. Eleven problems with known answers are each solved 200 times, and the errors made have to be within 15% of those reported. Three options with dates are each priced 100 times, and two options are each priced 100 times by carrying on.
- The remedies above work. Five of those eleven problems each need one. The rule for `coarsest_steps` is tried on six interest rates of one variable, with 20 seeds each, but not on a system. The remedy for an outcome that only finer paths reach is tried on the example above. Those for a jump, a change of sign, a large variable and a running minimum are each tried on one equation with no noise.
- About seven runs in ten fail with `NoVariance` when the default pilot looks for a chance of 0.00046.
- The means, the variances and the two error figures are worked out rightly, and samples go where they help most, at weak orders of 1 and less.
- Rounding doesn't pile up. Single, fine and coarse paths of up to 40,000 steps are compared with exact sums.

These are about what a run does:

- Each sample that a run counts is simulated once, with the steps that the run asked for, and reaches the run unchanged. The proofs cover a run and a sample separately. Tests compare a report's steps with the calls that `drift` gets, and repeat a run in huge and tiny units.
- `estimate` and `estimate_with_dates` use your `start` as it is, and all four functions use your `normal` as it is.
- Each period between dates gets the right number of steps, which is compared with counting in whole days. The proofs about the budget and the paths take those numbers as given.
- In a run with dates, `drift` and `noise` aren't given too early a time.
- A run only fails with `NoVariance` if its paths did vary, or an earlier run's did, or its chain began from a report that was rebuilt without `are_paths_alike`.
- The failure is `NotFinite` when the sum of the means overflows, and it names the right level.
- A run gives up only when what's left of its budget wouldn't pay for a finer level's pilot.

These are about carrying on:

- It keeps the earlier means and variances, and takes no step for a goal that's met. Chains of up to five runs are compared with every sample and step that they took.
- Samples that an earlier report has beyond the goal's needs don't add to a run's steps. Made-up runs are compared with and without them, allowing for a bias that's on the edge of its share.
- An impossible mean or variance in an earlier report panics, and a real report never does.

These are about memory and other programs:

- A whole run's memory doesn't grow, with over ten million samples or steps between dates, and daily dates for thirty years work. A report's size doesn't grow with the dates or the variables.
- A library can pass each of the package's types to C, JavaScript and Wasm. The test builds such libraries, but doesn't call them.
- The three programs above print exactly what's shown.

## Working on the package

`stet prove --thorough` checks the proofs, and `stet test --thorough --scripts` runs the tests and the scripts in test/. Build and run [slow/accuracy.stet](slow/accuracy.stet) by hand. [NOTES.md](NOTES.md) has the rules that a change must keep.

Each module's tests are beside it, and tests/ has those of whole runs, with a file for each subject. The scripts that compare many runs with an exact answer take their seeds and limits from one table, in [test/support/trials.stet](test/support/trials.stet).

`stet prove` passes, but lists some lines, from src/dated.stet on, as "Not proved, since this program doesn't build their code". That isn't a gap. It proves each script as a program of its own, and lists the lines that any one of them has no use for, as a script without dates has none for src/dated.stet. `stet prove --thorough proved.stet` covers the whole package in one program, and lists no such line.
