# Reviews

## 2027-01-06, at 99a56e2

**No bug found.**

### What was tried
- 60,000 drawn batches, through the built command and a separate model in exact fractions: ordinary,
  tiny, odd and the largest, with and without a fill, cream on hand and a scale step. The amounts,
  the milk to use, the vat's row, the column sums, the limits named, the too-coarse refusals and the
  exit codes all agreed, and nothing panicked. The owner's 15 cases pass too.
- By hand: limits just either side of a rounded amount, a fill that only the rounded amount makes
  up, and milk that's on target but is short or doesn't fit.
- 40 odd ways to write a number, a byte-order mark, UTF-16, stray bytes, each line ending, an empty
  file, one cut short, the same batch twice, and the report piped back in. A 50 MB file took 0.6 s.
- A link, a pipe, a folder, a missing file, bad command lines, and output that's full or closed.

### For the owner to decide
These follow README.md and NOTES.md, so they aren't counted as bugs, but each could hurt a user.
Each input is cheddar.batch with the changes shown. The most important is first.

1. **A half-kilo scale often gets no cream plan for a small vat.** With `milk_weight = 200`,
   `scale_step = 0.5` and `skim_on_hand = 0`, the steps are "too coarse", no amount of cream is
   given and the exit code is 1. The ticket's rounding alone would say 2.500 kg, which gives 0.9621.
   This is the open question in NOTES.md, and it's commoner than the 5 kg example there suggests. Of
   the 451 whole weights of milk from 50 to 500 kg, removing cream is refused for 220 on a half-kilo
   scale, and for 343 on a 1 kg scale. Should the nearest vat be shown, with a warning?
2. **A refusal can name a limit that needn't be lifted,** though rule 6 says "I'm never told of one
   that isn't" in the way. With `skim_on_hand = 120` and `vat_capacity = 1050`, both are named, but
   in a 1200 kg vat the same 120 kg is offered. With `skim_on_hand = 120` and `scale_step = 50`, the
   skim is named and the report ends "within the limits". Yet more skim doesn't help, and a finer
   scale alone does.
3. **A refusal can leave out the easiest limit to lift.** With `target_ratio = 0.84`,
   `fill_weight = 1001` and `skim_on_hand = 0`, adding skim is refused over the milk on hand alone.
   With 1 kg of skim on hand, it's offered.
4. **Unlikely makeups get a plan, with no warning.** With `cream_fat = 0.4` (meant as 40%) and
   `target_ratio = 0.8`, it says to remove 95.238 kg of cream, which for real cream would be all of
   the milk's fat. Should cream that's leaner than the milk be a mistake?
5. **A plan can start with more milk than the vat holds.** With `milk_weight = 1300` and
   `vat_capacity = 1290`, it says to remove 14.806 kg of cream, and doesn't say that this has to
   happen before the milk goes in.
6. **A refusal can speak of an exact amount when there's none.** With `fill_weight = 1000`,
   `skim_fat = 3.4`, `target_ratio = 1.003` and `scale_step = 300`, it says "The exact amount would
   also be more than the skim on hand". No mix gets past 1.000, and it means the least on target.
7. **A file that's cut short inside its last number is still read.** `target_ratio = 0.95` cut to
   `0.9` gets a plan for 0.9000. Only the heading shows it.
