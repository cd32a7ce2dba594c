# Notes

## Rules that must always hold
1. Weight, fat and protein all balance, including the protein that leaves with the cream.
2. A plan that I'm offered puts my vat on target. With a fill weight, its vat weighs exactly that.
3. Every plan uses some milk. None overflows my vat, uses more milk, skim or cream than I have, or
   removes more cream than my milk holds.
4. Every amount that I'm told to remove or add is a whole number of steps, and isn't negative.
5. I'm never refused a method that would have worked in some whole number of steps.
6. When a limit is in the way, I'm told which one. A refusal names a limit only if lifting it would
   help.
7. I'm told that a plan is as close as I can get only if it is.
8. A mistake in my batch file is pointed out, and never guessed at. I never get a plan from cream
   that's leaner than my milk, or skim that's richer.

## Other rules

### The batch file
- The milk has to weigh more than 0. No weight can be above about 9.2e15, and the target has to be
  above 0 and at most 1,000,000, which keeps the arithmetic exact.
- The fat and protein of the milk, the cream or the skim can't add up to more than 100%.
- A percentage may end in `%`, and a number may have an exponent, as in `1e3`. A comma in a number,
  too many decimal places, an unknown name and a name that's given twice are all mistakes.
- Only one mistake is reported. A bad or repeated name, or a line with no `=`, comes before any
  missing names, and those come before a bad value.
- A line ends at LF, CR LF or a lone CR.

### Limits
- A limit may be reached exactly, and isn't rounded to steps. Nor is the milk to use.
- The cream that the milk holds is the most that can leave before the milk runs out of fat, of
  protein or of everything else. With a fill, it's that of the milk that the plan uses or would
  take, which isn't rounded if the steps are too coarse.
- Lifting a limit means ignoring it, and it has to get a plan by the same method, in whole steps.
  That goes for the cream that the milk holds too, though no setting lifts it.
- Limits are named in this order: the milk on hand, the cream that the milk holds, the skim or cream
  on hand, and the vat's capacity.
- A fill that overflows the vat is reported alone, whether or not a bigger vat would get a plan.
- Milk that's on target may not fit in the vat, or may be short of the fill. A method may mend that
  and stay on target. One that can't is refused over just the vat, or just the milk on hand.

### The target
- Fat-free milk has no ratio, so no method moves it the wrong way. One that can't work is out of
  reach.
- Ratios are compared before they're rounded, and a tie isn't closer.
- If the skim or cream is on target by itself, but every fill that's on target has under 0.001 of
  milk, the steps are too coarse.

### The report
- The fat and protein weights of the cream or skim are the difference between the rounded rows for
  the milk and the vat, so that each column adds up.
- Adding cream is reported last, even if `cream_on_hand` is 0. The closing line then begins "No
  method".
- With a fill, a plan's Milk row is the milk that it uses. Milk that's left alone is used as it is,
  up to the fill's weight.
- With a scale step, the heading ends with a `Scale:` line, even if nothing is to be weighed.
