# Reviews

## 2027-01-06, at 99a56e2

**No bug found.**

### What was tried
- 60,000 drawn batches, through the built command and a separate model in exact fractions: ordinary,
  tiny, odd and the largest, with and without a fill, cream on hand and a scale step. The amounts,
  the milk to use, the vat's row, the column sums, the limits named, the too-coarse refusals and the
  exit codes all agreed, and nothing panicked. The owner's 15 cases pass too.
- By hand: limits just either side of a rounded amount, a fill that only the rounded amount makes
  up, and milk that's on target but is short or doesn't fit.
- 40 odd ways to write a number, a byte-order mark, UTF-16, stray bytes, each line ending, an empty
  file, one cut short, the same batch twice, and the report piped back in. A 50 MB file took 0.6 s.
- A link, a pipe, a folder, a missing file, bad command lines, and output that's full or closed.

### For the owner to decide
These follow README.md and NOTES.md, so they aren't counted as bugs, but each could hurt a user.
Each input is cheddar.batch with the changes shown. The most important is first.

1. **A half-kilo scale often gets no cream plan for a small vat.** With `milk_weight = 200`,
   `scale_step = 0.5` and `skim_on_hand = 0`, the steps are "too coarse", no amount of cream is
   given and the exit code is 1. The ticket's rounding alone would say 2.500 kg, which gives 0.9621.
   This is the open question in NOTES.md, and it's commoner than the 5 kg example there suggests. Of
   the 451 whole weights of milk from 50 to 500 kg, removing cream is refused for 220 on a half-kilo
   scale, and for 343 on a 1 kg scale. Should the nearest vat be shown, with a warning?
2. **A refusal can name a limit that needn't be lifted,** though rule 6 says "I'm never told of one
   that isn't" in the way. With `skim_on_hand = 120` and `vat_capacity = 1050`, both are named, but
   in a 1200 kg vat the same 120 kg is offered. With `skim_on_hand = 120` and `scale_step = 50`, the
   skim is named and the report ends "within the limits". Yet more skim doesn't help, and a finer
   scale alone does.
3. **A refusal can leave out the easiest limit to lift.** With `target_ratio = 0.84`,
   `fill_weight = 1001` and `skim_on_hand = 0`, adding skim is refused over the milk on hand alone.
   With 1 kg of skim on hand, it's offered.
4. **Unlikely makeups get a plan, with no warning.** With `cream_fat = 0.4` (meant as 40%) and
   `target_ratio = 0.8`, it says to remove 95.238 kg of cream, which for real cream would be all of
   the milk's fat. Should cream that's leaner than the milk be a mistake?
5. **A plan can start with more milk than the vat holds.** With `milk_weight = 1300` and
   `vat_capacity = 1290`, it says to remove 14.806 kg of cream, and doesn't say that this has to
   happen before the milk goes in.
6. **A refusal can speak of an exact amount when there's none.** With `fill_weight = 1000`,
   `skim_fat = 3.4`, `target_ratio = 1.003` and `scale_step = 300`, it says "The exact amount would
   also be more than the skim on hand". No mix gets past 1.000, and it means the least on target.
7. **A file that's cut short inside its last number is still read.** `target_ratio = 0.95` cut to
   `0.9` gets a plan for 0.9000. Only the heading shows it.

## 2027-01-06, second review, at 071d8b8

**One small bug found.** It's a false sentence in the report. The plan beside it is on target and
within the limits.

### Bug: "This is as close as you can get" is said of the furthest plan that works
Input: cheddar.batch with `milk_weight = 5`, `fill_weight = 100`, `cream_on_hand = 100` and
`target_ratio = 0.05`. The program prints this, with a vat whose ratio is 0.0539:

    Adding cream: add 95.000 kg of cream.
      Use 5.000 kg of milk, leaving 0.000 kg.
      This is as close as you can get with the milk on hand (5.000 kg).

The right answer doesn't say that, since it's untrue. With the same stock, 99 kg of cream and 1 kg
of milk give 0.0508, and the program itself offers that vat when `milk_weight = 1`. Of the amounts
that work, 95 kg is the furthest from the target. Nor would more milk help, as the sentence implies:
with `milk_weight = 50` the plan is 93.733 kg, which gives 0.0550. The amount follows NOTES.md,
which offers the least when none is exact, so it's the sentence that's wrong.

Adding skim does it too. With `milk_weight = 5`, `fill_weight = 1000`, `skim_on_hand = 1000`,
`skim_fat = 3.4` and `target_ratio = 1.003`, it says this of 995 kg, though 999 kg is closer. It was
seen only with a fill and a target within 0.005 of the cream's or skim's own ratio, which is rare.

### What was tried
The first review checked the decisions, so this one looked at the rest of the report, and at errors.
- 40,000 drawn batches, with the printed text judged in exact fractions: all three rows of each
  table, the figures in refusals, "as close as you can get", wrong way or out of reach, and the
  closing line. All were right. The bug above was found by reading, and the draws missed it.
- Following the advice. Raising the limits to what a refusal says it would take always gave that
  plan, and a plan's vat, given back as the milk, was on target (2,565 ordinary plans).
- About 20,000 of those batches have no `scale_step`. Each got the same bytes as from the build
  before the ticket (73c9928), and the same plans with `scale_step = 0.001`.
- 5,000 shuffled files with up to three mistakes, for which one is reported and on what line. Every
  byte at the end of a comment, huge exponents, numbers of 5 million digits and a 20 MB name.
- A file replaced while in use, input that's slow, non-blocking, closed or typed at a terminal, odd
  file names, a loop of links, and the report added to the end of its own batch.

### For the owner to decide
These are beside the seven above. Each input is cheddar.batch with the changes shown.

8. **A plan can remove more cream than a separator could.** With `skim_fat = 0.5` and
   `target_ratio = 8`, it says to remove 85.535 kg, leaving a vat of 0.414% fat, which is leaner
   than the skim. Splitting all of the milk into that cream and skim gives only 83.544 kg. NOTES.md
   allows this, but it may be just what SPEC.md means by "more cream than the milk holds". Should
   that limit stop at the skim's fat?
9. **Milk given as fractions gets a believable plan.** With `milk_fat = 0.038` and
   `milk_protein = 0.032`, as a spreadsheet may export them, the heading is the same as the
   sample's. It says to remove 0.114 kg of cream, a hundredth of what's needed. Only the table shows
   the slip. Should milk with almost no protein be a mistake, or get a warning?
10. **A setting can vanish into a comment.** If the file's last line has a comment, as the sample's
    does, and an editor drops its line ending, then `echo 'fill_weight = 900' >> FILE` joins that
    comment. The plan is for all of the milk, and only the missing `Fill:` line shows it. Likewise
    `milk_weight = 2200#`, meant as pounds, is reported as 2200 kg.
