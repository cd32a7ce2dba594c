# Vat Milk Standardizer

Cheesemakers adjust each vat of milk to a set ratio of protein to fat, so that the cheese comes out
the same every day. This command reads a file that describes today's batch, and says how much cream
to remove, or how much skim milk or cream to add, to reach that ratio.

## Running it

Build the program, and give it the sample batch, [cheddar.batch](cheddar.batch):

    stet build -o tmp/standardize
    tmp/standardize cheddar.batch

```
Milk:   1000.000 kg, protein/fat 0.8421
Target: protein/fat 0.9500, give or take 0.0050

Removing cream: remove 11.389 kg of cream.
           Weight kg  Fat kg  Protein kg    Fat %  Protein %  Protein/fat
    Milk    1000.000  38.000      32.000   3.8000     3.2000       0.8421
  - Cream     11.389   4.556       0.228  40.0000     2.0000       0.0500
  = Vat      988.611  33.444      31.772   3.3830     3.2138       0.9500

Adding skim: add 122.297 kg of skim.
          Weight kg  Fat kg  Protein kg   Fat %  Protein %  Protein/fat
    Milk   1000.000  38.000      32.000  3.8000     3.2000       0.8421
  + Skim    122.297   0.061       4.158  0.0500     3.4000      68.0000
  = Vat    1122.297  38.061      36.158  3.3914     3.2218       0.9500
```

The methods are alternatives, so follow just one plan. If the batch gives `cream_on_hand`, adding
cream is reported as a third method.

A method is refused if it would overflow the vat, use more milk, skim or cream than there is, or
remove more cream than the milk holds. The report names the limit that's in the way. If two limits
are broken, and lifting just one of them would get a plan, only that one is named. If either would
do, or it takes both, both are named.

| Exit code | Meaning |
|-|-|
| 0 | There's a plan, or the milk is already on target. |
| 1 | No method can reach the target, or the fill overflows the vat. |
| 2 | The file or the command line has a mistake, or the file can't be read. |
| 3 | The report couldn't be written. |
| 141 | A pipe closed early, as it can with `head`. |

## The batch file

Copy cheddar.batch, and put in your own numbers. Each line is `name = value`, in any order, and `#`
begins a comment. To read the batch from standard input, give `-` as the file.

| Name | Value |
|-|-|
| `milk_weight`, `skim_on_hand`, `vat_capacity` | A weight, with up to 3 decimal places |
| `milk_fat`, `cream_fat`, `skim_fat` | A percentage by weight, with up to 4 decimal places |
| `milk_protein`, `cream_protein`, `skim_protein` | The same |
| `target_ratio` | Protein divided by fat, with up to 4 decimal places |
| `unit` | `kg`, `g`, `lb` or `oz`, for all of the weights. Optional, and `kg` if it's left out |
| `fill_weight` | Optional. What the vat must weigh at the end, above 0 |
| `cream_on_hand` | Optional. The weight of cream that can be poured in, 0 or more |
| `scale_step` | Optional. The weight of one step of the scale for the cream or skim, above 0 |

It's a mistake, with exit code 2, if `cream_fat` is below `milk_fat`, or else if `skim_fat` is above
`milk_fat`. Equal is allowed. The message names both settings, and any other mistake is reported
first. That catches `cream_fat = 0.4` for 40%, but other slips go unnoticed: `cream_fat = 4` gets a
plan, and so does a file that's cut short inside its last number, or whose optional setting has run
into a comment.

## Filling the vat to a weight

If the batch gives `fill_weight`, every plan makes a vat of just that weight. `milk_weight` is then
the milk on hand, and each plan says how much of it to use. This runs the sample with 1300 kg of
milk and a fill of 1200 kg:

    { grep -v milk_weight cheddar.batch; echo 'milk_weight = 1300'; echo 'fill_weight = 1200'; } |
      tmp/standardize -

Its first plan begins:

```
Removing cream: remove 13.824 kg of cream.
  Use 1213.824 kg of milk, leaving 86.176 kg.
```

## Rounding, and what's on target

A vat is on target if its ratio is within 0.005 of the target. Milk that's already that close is
left alone, if it fits in the vat and there's enough for any fill. Otherwise a plan aims at the
target itself, and its amount is rounded once, to the nearest whole number of steps. A step is the
`scale_step`, or else 0.001 of the unit, and just halfway goes to the even number of steps. The
vat's makeup is worked out exactly from the rounded amount, and is only rounded to print it. If you
add `scale_step = 0.5` to the sample, it says to remove 11.500 kg of cream, and not 11.389 kg.

Rounding never takes a plan off target or past a limit. If it would, the nearest number of steps
that works is offered. If no number of steps is on target, the report says that the steps are too
coarse. That can happen with a coarse scale, a few kg of milk or a very high target. This runs the
sample with 200 kg of milk, on a scale that reads in half kilos:

    { grep -v milk_weight cheddar.batch; echo 'milk_weight = 200'; echo 'scale_step = 0.5'; } |
      tmp/standardize -

It still has a plan for adding skim, but it says this of removing cream:

```
Removing cream: not possible.
  Steps of 0.500 kg are too coarse to land on the target.
  The nearest is 2.500 kg of cream, which would give 0.9621.
```

If the batch has a `scale_step`, the cure is a finer scale. Giving the weights in a smaller unit
only helps if it has none, since the steps are then 0.001 of that unit.

The last line gives the exact amount, rounded to steps, and the ratio of its vat. That's off target,
so it isn't a plan, and doesn't change the exit code. The line is left out if no amount is exact, or
if the rounded one is 0, leaves no milk or no fat, or breaks a limit. The refusal also names any
limit that the same file without `scale_step` is refused over.

## What's proved and what's tested

These promises are proved of what's decided, for every batch and all three methods:
- A plan's weight, fat and protein balance exactly, and its vat is on target.
- A plan's final weight fits in the vat, though the milk may not fit until the cream is removed.
  With a fill, it's exactly the fill. Without one, the plan uses all of the milk.
- A plan uses some milk, and no more milk, skim or cream than there is. It removes no more cream
  than its milk holds.
- A plan's amount is a whole number of steps, and isn't negative.
- A plan is only called as close as you can get if it is, for that method.
- A method is refused only if no whole number of steps would work, and the reason given is true.
- If only the limits stop a method, lifting those that are named gets a plan.
- A batch whose cream is leaner than its milk, or whose skim is richer, never gets a report.
- The arithmetic never overflows.

These jobs are only tested:
- Opening your file, reading the batch from it and finding its mistakes are only tested.
- So is putting the decision into the report's words and numbers. On thousands of drawn batches,
  which reach every kind of outcome, each line is compared with what was decided. That includes the
  heading, the milk left over, the weights given for a limit, which methods are shown, and the
  report on a fill that overflows.
- So are the order of the limits, and whether a method goes the wrong way or is out of reach when
  even 0.001 would leave no fat or no milk. The tests compare the whole decision with a search of
  every amount, on small batches.
- So are the exit codes for a bad command line, a file that can't be opened and lost output.

Two assumptions are checked as the program runs: that no required setting is missing after that's
been checked, and that no row of a table weighs nothing. If one were wrong, the command would stop
without printing a plan.

### The finer points that are proved

An amount *works* if it's a whole number of steps, is on target and breaks no limit. The *exact
amount* gives the target itself, before any rounding. The *best amount* is the whole number of steps
on target that's nearest to it, whatever the limits, or the least on target if no amount is exact.
An amount that leaves no milk or no fat in the vat is never exact or on target.

- The milk is left alone just when it's on target, fits and is enough for any fill. Any other plan
  has the amount that works and is nearest to the exact one, and a tie goes to the even number of
  steps. If no amount is exact, it has the least that works.
- Such a plan names no limit if another amount that works is closer to the target. Otherwise it
  names just the limits that the best amount breaks, and stops within a step of one, if there are
  any.
- A refusal over the limits gives the best amount, or 0 if the milk is on target. Of the limits that
  this amount breaks, it names those that would get a plan if they were lifted alone, or all of them
  if none would. Lifting a limit that isn't named may do instead.
- A method goes the wrong way, or is out of reach, only if no amount is on target, even with finer
  steps and no limits. It's the wrong way if it takes the ratio further from the target.
- The steps are too coarse only if no whole number of them is on target, but some finer amount is.
  If steps of 0.001 can land on the target, the refusal names the limits that they'd be refused
  over, if any. If they can't, it names just the limits that every finer amount on target breaks.
  It gives a nearest amount just as described above, and that vat balances.
- The file reader is given all of the input. If it finds a mistake, the command prints no report and
  exits with 2. Otherwise, unless its output is lost, it prints just that batch's report, and exits
  with 0 if one of the batch's methods works, and with 1 if none does. Apart from `--help` and a bad
  command line, it never exits with 0 or 1 without a report.

## Working on the code

`stet test --scripts` runs the tests, and `stet prove` checks the proofs. [NOTES.md](NOTES.md) has
the rules that any change has to keep.

In src/, main.stet reads a batch with batch_file.stet, and prints what report.stet writes. plan.stet
decides what to offer, and refusal.stet says why not. They rest on target.stet, limits.stet and
balance.stet. The terms that their claims use are in src/specs/, the lemmas are in src/proofs/, and
the slow model is in model.tests.
