# Vat Milk Standardizer

Tells a cheesemaker how much cream to remove, or how much skim milk to add, to bring a vat to a
target ratio of protein to fat.

    stet build -o tmp/standardize
    tmp/standardize cheddar.batch

```
Milk:   1000.000 kg, protein/fat 0.8421
Target: protein/fat 0.9500, give or take 0.0050

Removing cream: remove 11.389 kg of cream.
           Weight kg  Fat kg  Protein kg    Fat %  Protein %  Protein/fat
    Milk    1000.000  38.000      32.000   3.8000     3.2000       0.8421
  - Cream     11.389   4.556       0.228  40.0000     2.0000       0.0500
  = Vat      988.611  33.444      31.772   3.3830     3.2138       0.9500

Adding skim: add 122.297 kg of skim.
          Weight kg  Fat kg  Protein kg   Fat %  Protein %  Protein/fat
    Milk   1000.000  38.000      32.000  3.8000     3.2000       0.8421
  + Skim    122.297   0.061       4.158  0.0500     3.4000      68.0000
  = Vat    1122.297  38.061      36.158  3.3914     3.2218       0.9500
```

The two methods are alternatives. One that would overflow the vat, use more skim than there is or
remove more cream than the milk holds is refused, with the limit named.

It exits with 0 if there's a plan or the milk is already on target, 1 if neither method can reach
the target, 2 for a bad file or command line, and 3 if the output couldn't be written.

## The batch file

Copy [cheddar.batch](cheddar.batch), and put in your own numbers. Each line is `name = value`, in
any order, and `#` begins a comment. To read the batch from standard input, give `-` as the file.

| Name | Value |
|-|-|
| `milk_weight`, `skim_on_hand`, `vat_capacity` | A weight, with up to 3 decimal places |
| `milk_fat`, `cream_fat`, `skim_fat` | A percentage by weight, with up to 4 decimal places |
| `milk_protein`, `cream_protein`, `skim_protein` | The same |
| `target_ratio` | Protein divided by fat, with up to 4 decimal places |
| `unit` | `kg`, `g`, `lb` or `oz`, for all of the weights. Only this may be left out, and it's then `kg` |

## Rounding, and what's on target

A vat is on target if its ratio is within 0.005 of the target. Milk that's already that close is
left alone, if it fits in the vat. Otherwise a plan aims at the target itself, with its amount
rounded to 0.001 of the unit. If that's too coarse for a batch of a few kg, the report says so, and
you can give the weights in grams. The vat's makeup is worked out exactly from the rounded amount,
and is only rounded to print it.

## What's proved and what's tested

Proved, for every batch:
- A plan's final weight, fat and protein are exactly the milk's, less the cream's or plus the skim's.
- A plan is on target, and its amount isn't negative.
- A plan fits in the vat, uses no more skim than there is, and removes no more cream than the milk
  holds.
- A method is refused only if no amount, in steps of 0.001, is both on target and within the limits.
- A refusal over limits lists just those that the needed amount breaks, and there's at least one.
- The arithmetic never overflows.

Only tested: reading the batch file, which of the amounts on target is offered, which kind of reason
a refusal gives, the wording and rounding of the report, and the exit codes. The tests also compare
the plans with a search of every amount, on small batches.

Checked at run time: three assumptions of the file reader and the report, such as that no row weighs
nothing. If one were wrong, the command would stop without printing a plan.
