# Vat Milk Standardizer

Tells a cheesemaker how much cream to remove, or how much skim milk or cream to add, to bring a vat
to a target ratio of protein to fat.

    stet build -o tmp/standardize
    tmp/standardize cheddar.batch

```
Milk:   1000.000 kg, protein/fat 0.8421
Target: protein/fat 0.9500, give or take 0.0050

Removing cream: remove 11.389 kg of cream.
           Weight kg  Fat kg  Protein kg    Fat %  Protein %  Protein/fat
    Milk    1000.000  38.000      32.000   3.8000     3.2000       0.8421
  - Cream     11.389   4.556       0.228  40.0000     2.0000       0.0500
  = Vat      988.611  33.444      31.772   3.3830     3.2138       0.9500

Adding skim: add 122.297 kg of skim.
          Weight kg  Fat kg  Protein kg   Fat %  Protein %  Protein/fat
    Milk   1000.000  38.000      32.000  3.8000     3.2000       0.8421
  + Skim    122.297   0.061       4.158  0.0500     3.4000      68.0000
  = Vat    1122.297  38.061      36.158  3.3914     3.2218       0.9500
```

If the batch gives `cream_on_hand`, adding cream is reported as a third method. The methods are
alternatives. One that would overflow the vat, use more milk, skim or cream than there is or remove
more cream than the milk holds is refused, with the limit named. If the amount that it would take
breaks two limits, and lifting just one of them would get a plan, only that one is named. If either
would do, or it takes both, both are named.

If the batch gives `fill_weight`, every plan makes a vat of just that weight. `milk_weight` is then
the milk on hand, and each plan says how much of it to use:

```
Removing cream: remove 13.824 kg of cream.
  Use 1213.824 kg of milk, leaving 86.176 kg.
```

If the batch gives `scale_step`, the cream or skim is a whole number of those steps, and the table
shows the vat that this makes. With `scale_step = 0.5`:

```
Scale:  steps of 0.500 kg

Removing cream: remove 11.500 kg of cream.
```

It exits with 0 if there's a plan or the milk is already on target, 1 if no method can reach the
target or the fill overflows the vat, 2 for a bad file or command line, and 3 if the report couldn't
be written. If a pipe closes early, as with `| head`, it ends quietly with 141.

## The batch file

Copy [cheddar.batch](cheddar.batch), and put in your own numbers. Each line is `name = value`, in
any order, and `#` begins a comment. To read the batch from standard input, give `-` as the file.

| Name | Value |
|-|-|
| `milk_weight`, `skim_on_hand`, `vat_capacity` | A weight, with up to 3 decimal places |
| `milk_fat`, `cream_fat`, `skim_fat` | A percentage by weight, with up to 4 decimal places |
| `milk_protein`, `cream_protein`, `skim_protein` | The same |
| `target_ratio` | Protein divided by fat, with up to 4 decimal places |
| `unit` | `kg`, `g`, `lb` or `oz`, for all of the weights. Optional, and `kg` if it's left out |
| `fill_weight` | Optional. What the vat must weigh at the end, above 0 |
| `cream_on_hand` | Optional. The weight of cream that can be poured in, 0 or more |
| `scale_step` | Optional. The weight of one step of the scale for the cream or skim, above 0 |

It's a mistake, with exit code 2, if `cream_fat` is below `milk_fat`, or else if `skim_fat` is above
`milk_fat`. Equal is allowed. The message names both settings, and any other mistake is reported
first. That catches `cream_fat = 0.4` for 40%, but other slips go unnoticed: `cream_fat = 4` gets a
plan, and so does a file that's cut short inside its last number, or whose optional setting has run
into a comment.

## Rounding, and what's on target

A vat is on target if its ratio is within 0.005 of the target. Milk that's already that close is
left alone, if it fits in the vat and there's enough for any fill. Otherwise a plan aims at the
target itself, with its amount rounded to the nearest whole number of steps. A step is the
`scale_step`, or else 0.001 of the unit, and just halfway goes to the even number of steps. The
vat's makeup is worked out exactly from the rounded amount, and is only rounded to print it.

Rounding never takes a plan off target or past a limit. If it would, the nearest number of steps
that works is offered. If no number of steps is on target, as can happen with a coarse scale, a few
kg of milk or a very high target, the report says that the steps are too coarse. You can then use a
finer scale, or give the weights in a smaller unit. The refusal names just the limits that the same
file without `scale_step` is refused over, and none if that gets a plan by this method. It ends with
the exact amount, rounded to steps, and the ratio of its vat:

```
Removing cream: not possible.
  Steps of 0.500 kg are too coarse to land on the target.
  The nearest is 2.500 kg of cream, which would give 0.9621.
```

That's off target, so it isn't a plan, and doesn't change the exit code. The line is left out if no
amount is exact, or if the rounded one is 0, leaves no milk or no fat, or breaks a limit.

## What's proved and what's tested

The proofs cover what's decided for a batch, for every batch and all three methods. Reading the
batch from your file, and putting the decision into the report's words and numbers, are only tested.

Below, an amount of cream or skim *works* if it's a whole number of steps, is on target and breaks
no limit. The *exact amount* gives the target itself, before any rounding. The *best amount* is the
whole number of steps on target that's nearest to it, whatever the limits, or the least on target if
no amount is exact. An amount that leaves no milk or no fat in the vat is never exact or on target.

Proved of a plan:
- Its final weight, fat and protein are exactly those of the milk that it uses, less what's removed
  or plus what's added.
- It's on target. Its amount is a whole number of steps, and isn't negative.
- With a fill, its vat weighs exactly that. Without one, it uses all of the milk.
- Its final weight fits in the vat, though the milk may not fit until the cream is removed.
- It uses some milk, and no more milk, skim or cream than there is. It removes no more cream than
  the milk that it uses holds.
- The milk is left alone just when it's on target, fits and is enough for any fill.
- Otherwise, of the amounts that work, the plan has the nearest to the exact amount, and a tie goes
  to the even number of steps. If no amount is exact, it has the least that works.
- A plan that removes or adds something names no limit if another amount that works has a ratio
  closer to the target. So it's only called as close as you can get if it is, for that method.
- Otherwise it names just the limits that the best amount breaks. If there are any, it stops within
  a step of one of them.

Proved of a refusal:
- A method is refused only if no amount works.
- If only the limits stop it, the refusal gives the best amount, or 0 if the milk is on target. Of
  the limits that this amount breaks, it names those that would get a plan if they were lifted
  alone, or all of them if none would. Either way, lifting the limits that it names gets a plan.
- A method is said to go the wrong way, or to be out of reach, only if no amount is on target, even
  with finer steps and no limits. It's the wrong way if using it takes the ratio further from the
  target, and out of reach if it doesn't.
- The steps are called too coarse only if no whole number of them is on target, but some finer
  amount is. If steps of 0.001 can land on the target, the refusal names no limit if they get a
  plan, and otherwise the limits that they'd be refused over. If they can't, it names just the
  limits that every finer amount on target breaks.
- That refusal gives a nearest amount just when there's an exact one which, rounded to steps, is
  above 0, leaves some milk and some fat, and breaks no limit. It's that rounded amount, and its vat
  balances.

Lifting a limit that isn't named may do instead, since another amount may be on target too. And if
the steps are too coarse, lifting a limit only helps along with finer steps.

Proved of the command:
- The file reader is given all of the input that was read. If it finds a mistake, the command
  prints no report and exits with 2.
- Otherwise, unless its output is lost, it prints just the report for that batch. It exits with 0 if
  some amount works by one of the batch's methods, and with 1 if none does.
- It never reports on a batch whose cream has less fat than its milk, or whose skim has more.
- Apart from `--help` and a bad command line, it never exits with 0 or 1 without a report.
- The arithmetic never overflows.

Only tested:
- Opening the right file, reading a batch from it, and finding its mistakes. That includes accepting
  fats that are equal or in order, and which mistake comes first.
- The report's text. On thousands of drawn batches, which reach every kind of outcome, each line is
  compared with what was decided: the amounts, percentages, ratios, limits and reasons. That
  includes the heading, the milk left over, which methods are shown, and a fill that overflows.
- The order of the limits, and whether it's the wrong way or out of reach when even 0.001 would
  leave no fat or no milk. The tests compare the whole decision with a search of every amount, on
  small batches, with a scale step and without.
- The exit codes for a bad command line, a file that can't be opened and lost output.

Checked at run time: six assumptions of the file reader and the report, such as that no row weighs
nothing. If one were wrong, the command would stop without printing a plan.
