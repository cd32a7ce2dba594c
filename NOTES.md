# Notes

## Open questions about the spec
- **How much cream does the milk hold?** We take it to be the most that can leave before the milk
  runs out of fat, of protein or of everything else. A real separator stops a little sooner, since
  it leaves some fat behind, but the skim in the batch file needn't come from that separator.
  So with ordinary cream this limit never refuses a plan, since any ratio is reached before the fat
  runs out. With `skim_fat = 0.5` and a target of 8, the sample vat is taken down to 0.41% fat,
  which is leaner than its skim. The alternative is to refuse a plan that does that.
- **Is cream that's hardly richer than the milk, or leaner, a mistake?** We take the numbers as
  given, and the skim needn't be leaner than the milk either. So `cream_fat = 4`, typed for 40,
  removes 227.778 kg from the sample vat, and swapping the cream and the skim can still give a plan.
  The alternative is to refuse a file unless its cream is richer than its milk, and its skim leaner.
  That would catch the swap, but not the 4.
- **May the milk alone weigh more than the vat's capacity?** We take it that cream comes off on the
  way to the vat, so only the final weight has to fit.
- **Is a plan refused if the exact amount breaks a limit, but a nearby amount is still on target?**
  We offer the nearby amount, which breaks no limit, and name each limit that the exact one breaks.
- **Should a refusal give the exact amount, or the least that would do?** It gives the exact one. So
  with 116.620 kg of skim the sample "would take 122.297 kg", though 116.621 kg gets a plan.
- **Is a limit in the way if no amount is exact, but more skim would come within the tolerance?** We
  say so, and give the least amount that's on target as what it would take.

## Rules that must always hold
1. Weight, fat and protein all balance, including the protein that leaves with the cream.
2. A plan that I'm offered puts my vat on target.
3. No plan overflows my vat, uses more skim than I have or removes more cream than my milk holds.
4. I'm never offered a negative amount.
5. I'm never refused a method that would have worked.
6. When a limit is in the way, I'm told which one, and I'm never told of one that isn't.
7. A mistake in my batch file is pointed out, and never guessed at.

## Other rules
- The milk has to weigh more than 0. No weight can be above about 9.2e15, and the target has to be
  above 0 and at most 1,000,000, which keeps the arithmetic exact.
- The fat and protein of the milk, the cream or the skim can't add up to more than 100%.
- A percentage may end in `%`, and a number may have an exponent, as in `1e3`. A comma in a number,
  too many decimal places, an unknown name and a name that's given twice are all mistakes.
- Only one mistake is reported. A bad or repeated name, or a line with no `=`, comes before any
  missing names, and those come before a bad value.
- A line of the batch file ends at LF, CR LF or a lone CR.
- A limit may be reached exactly.
- A vat with no fat has no ratio, and is never on target. So no method moves fat-free milk the wrong
  way, and one that can't work is out of reach.
- If no amount gives the target exactly, but some come within 0.005 of it, the least is offered.
- An exact amount that's halfway between two steps is rounded to the even one. If only the other of
  the two steps around the exact amount is on target, that one takes its place.
- If the steps are too coarse, the refusal gives no amount. It also names each limit that the exact
  amount breaks, since a smaller unit wouldn't mend that.
- If milk is on target but doesn't fit, and a method can't mend that, only the vat is named.
- In the report, the fat and protein weights of the cream or skim are the difference between the
  rounded rows for the milk and the vat, so that each column adds up.
