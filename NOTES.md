# Notes

## Open questions about the spec
- **Should a fill that overflows the vat be named if no vat would help?** With `fill_weight = 1300`
  and `target_ratio = 0.7`, the sample's report says only that the fill overflows, though a bigger
  vat gets no plan either. That's kept, as a fault of the whole batch and not a method's refusal
  under rule 6. The alternative is to report each method too.

## Rules that must always hold
1. Weight, fat and protein all balance, including the protein that leaves with the cream.
2. A plan that I'm offered puts my vat on target.
3. No plan overflows my vat, uses more skim than I have or removes more cream than my milk holds.
4. I'm never offered a negative amount.
5. I'm never refused a method that would have worked.
6. When a limit is in the way, I'm told which one. A refusal names a limit only if lifting it would
   help.
7. A mistake in my batch file is pointed out, and never guessed at.
8. With a fill weight, every plan's vat weighs exactly that.
9. Every plan uses some milk, and none uses more milk or cream than I have.
10. With a scale step, every amount that I'm told to remove or add is a whole number of steps.
11. I never get a plan from cream that's leaner than my milk, or skim that's richer.
12. I'm told that a plan is as close as I can get only if it is.

These hold for all three methods, with a fill weight or without. With a scale step, a method would
have worked only if some whole number of steps does.

## Other rules
- The milk, the fill and the scale step have to weigh more than 0. No weight can be above about
  9.2e15, and the target has to be above 0 and at most 1,000,000, which keeps the arithmetic exact.
- The fat and protein of the milk, the cream or the skim can't add up to more than 100%.
- A percentage may end in `%`, and a number may have an exponent, as in `1e3`. A comma in a number,
  too many decimal places, an unknown name and a name that's given twice are all mistakes.
- Only one mistake is reported. A bad or repeated name, or a line with no `=`, comes before any
  missing names, and those come before a bad value. Fats that are out of order come last.
- A file that's cut short inside its last number is read as it stands, and a `#` begins a comment
  wherever it is.
- A line of the batch file ends at LF, CR LF or a lone CR.
- The fats have to be in order even if the milk is on target, or there's no skim on hand.
- The cream that the milk holds is the most that can leave before the milk runs out of fat, of
  protein or of everything else. So a vat may end up leaner than its own skim.
- The milk alone may weigh more than the vat's capacity. Only the final weight has to fit.
- A limit may be reached exactly.
- A step is the `scale_step`, or else 0.001 of the unit. The exact amount is rounded just once,
  straight to a whole number of steps. The milk to use and the limits aren't rounded to steps.
- If the rounded amount breaks a limit but a nearby step is on target and breaks none, the nearby
  one is offered, and each limit that the rounded amount breaks is named.
- A refusal over a limit gives the rounded amount, and not the least that would do. If no amount is
  exact but some steps come within 0.005, it gives the least of those.
- Lifting a limit means ignoring it, and it has to get a plan by the same method, in whole steps.
  That goes for the cream that the milk holds too, though no setting lifts it.
- Limits are named in this order: the milk on hand, the cream that the milk holds, the skim or cream
  on hand, and the vat's capacity.
- A vat with no fat has no ratio, and is never on target. So no method moves fat-free milk the wrong
  way, and one that can't work is out of reach.
- If no amount gives the target exactly, but some steps come within 0.005, the least is offered. It
  isn't called "as close as you can get" if another amount that works by that method is closer to
  the target. Ratios are compared before they're rounded, and a tie isn't closer.
- A fill of skim or cream alone is never an exact amount, since a plan uses some milk. So if the
  skim or cream is itself within 0.005 of the target, and no mix is exact, the least that's on
  target is offered. If every such mix takes under 0.001 of milk, the steps are too coarse.
- An exact amount that's halfway between two steps goes to the even number of steps. If only the
  other of the two steps around the exact amount is on target, that one takes its place.
- If the steps are too coarse, the refusal gives the size of a step. If even steps of 0.001 are, it
  names each limit that all of the finer amounts on target break.
- Such a refusal gives the nearest amount even with no `scale_step`, when the steps are 0.001.
- With no fill, if milk is on target but doesn't fit, and a method can't mend that, only the vat is
  named.
- In the report, the fat and protein weights of the cream or skim are the difference between the
  rounded rows for the milk and the vat, so that each column adds up.
- Adding cream is reported last, and only if `cream_on_hand` is given, even as 0. The closing line
  then begins "No method". Cream on hand has no bearing on removing cream.
- With a fill, a plan uses the fill's weight of milk, plus the cream removed or less what's added.
  It says so under its first line, with what's left over, and its Milk row is the milk used.
- With a fill, the cream that the milk holds is that of the milk used. In a refusal, that's the milk
  that it would take, which isn't rounded if the steps are too coarse.
- Milk that's short of the fill can hold a plan back to more skim or cream than the exact amount.
- If milk is on target and there's enough for the fill, the fill's weight of it is used as it is. If
  there's too little, a method may make up the weight and stay on target. One that can't is refused
  over the milk on hand alone, and would take the fill's weight of milk.
- If the fill is above the vat's capacity, the report says only that, and the exit code is 1.
- With a scale step, the heading always ends with a `Scale:` line, even if nothing is to be weighed.
