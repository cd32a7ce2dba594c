// Which amounts of cream or skim bring the vat to the target ratio.
part specs/target, proofs/target

import ./amount { Amount, Fraction, SmallFraction, is_at_most, is_positive_at, scaled_at }
import ./balance { final_fat, final_protein, milk_used }
import ./batch { Batch, Makeup, Method, PerThousandth, Ratio, is_weighable, max_ratio, step_size }
import ./span { Span, holds }

// Targets are usually given to two places, so this is half of the last place.
pub const tolerance: Ratio = 0.005

// A ratio of 1, in the units of a Ratio.
pub const one = 10_000

// Returns how much more protein the makeup has than `ratio` calls for. Weighted by weight, these
// add up, and a mixture has that ratio just when they add up to zero.
fn protein_surplus(makeup: Makeup, ratio: Int) -> PerThousandth {
  require -tolerance.units <= ratio <= (max_ratio + tolerance).units

  makeup.protein.units * one - makeup.fat.units * ratio
}

// Returns how much each thousandth that's removed or added changes the vat's surplus.
fn surplus_slope(batch: Batch, method: Method, ratio: Int) -> Int {
  require -tolerance.units <= ratio <= (max_ratio + tolerance).units

  batch.vat_slope(
    method,
    protein_surplus(batch.milk, ratio),
    protein_surplus(batch.stream(method), ratio),
  )
}

// Returns those of `amounts` that put the vat on target, or none if there aren't any.
pub fn amounts_on_target(batch: Batch, method: Method, amounts: Span) -> Span? {
  claim every amount: i128 {
    holds(result, amount) == (holds(amounts, amount) and is_on_target(batch, method, amount))
  }

  weight = i128(batch.base_weight().units)
  stream = batch.stream(method)
  lowest = batch.target_ratio.units - tolerance.units
  highest = batch.target_ratio.units + tolerance.units
  with_milk = try amounts.where_not_negative(weight - 1, batch.milk_slope(method))
  with_fat = try with_milk.where_not_negative(
    weight * batch.milk.fat.units - 1,
    batch.vat_slope(method, batch.milk.fat.units, stream.fat.units),
  )
  high_enough = try with_fat.where_not_negative(
    weight * protein_surplus(batch.milk, lowest),
    surplus_slope(batch, method, lowest),
  )
  high_enough.where_not_negative(
    -weight * protein_surplus(batch.milk, highest),
    -surplus_slope(batch, method, highest),
  )
}

pub fn is_milk_on_target(batch: Batch) -> Bool {
  claim result == is_untouched_milk_on_target(batch)

  fat = batch.milk.fat.units
  fat > 0 and protein_surplus(batch.milk, batch.target_ratio.units).abs() <= tolerance.units * fat
}

// Returns the amount to aim at, whatever the limits, or none if no step is on target.
pub fn best_amount(batch: Batch, method: Method) -> Amount? {
  claim if result is some(amount) { is_best(batch, method, amount) }
  claim if result is none { is_no_step_on_target(batch, method) }

  on_target = try amounts_on_target(batch, method, Span { low: 0, high: none })
  best_of(batch, method, on_target)
}

// Returns the whole number of steps in `amounts` that's nearest to the exact amount, or none if
// there isn't one.
pub fn best_of(batch: Batch, method: Method, amounts: Span) -> Amount? {
  claim if result is some(best) { holds(amounts, best) and is_weighable(batch, best) }
  claim every other: i128 {
    if holds(amounts, other) and is_weighable(batch, other) {
      result is some(best) and is_as_good(batch, method, best, other)
    }
  }

  // With no exact amount, the vat can still come within the tolerance. The least will do.
  exact = exact_amount(batch, method) else return amounts.nearest_step(0, batch.step())
  nearest = try amounts.nearest_step(exact, batch.step())
  prove every other: i128 {
    if holds(amounts, other) and is_weighable(batch, other) {
      is_as_good(batch, method, nearest, other)
    }
  } by {
    miss_grows(batch, method, exact, nearest, other)
  }

  nearest
}

// Returns the amount that gives the target exactly, whatever the limits. Returns none if the
// balance has no answer, a negative one or one that leaves no fat or uses no milk.
fn exact_fraction(batch: Batch, method: Method) -> SmallFraction? {
  claim (result is not none) == has_exact_amount(batch, method)
  claim if result is some(exact) { is_exact(batch, method, exact) }

  target = batch.target_ratio.units
  in_milk = protein_surplus(batch.milk, target)
  slope = surplus_slope(batch, method, target)
  proof in_closed_form(batch, method)
  if slope == 0 or in_milk.sign() == slope.sign() { return none }

  // The balance can be met by taking out all of the fat, or more, but that leaves no ratio.
  if pull(batch, method) != slope.sign() { return none }

  // Nor is a fill of nothing but skim or cream a plan.
  proof root_in_closed_form(batch, method)
  if slope.abs() + in_milk.abs() * batch.milk_slope(method) <= 0 { return none }

  Fraction { parts: i128(batch.base_weight().units) * in_milk.abs(), per: slope.abs() }
}

// The same, to the nearest whole number of steps.
pub fn exact_amount(batch: Batch, method: Method) -> Amount? {
  claim (result is not none) == has_exact_amount(batch, method)
  claim if result is some(amount) {
    is_weighable(batch, amount) and is_nearest(batch, method, amount)
  }

  exact = try exact_fraction(batch, method)
  steps = exact.parts.div_round(exact.per * batch.step(), :half_even) else never
  amount = steps * batch.step()
  proof division_is_unique(amount, batch.step(), steps, 0)
  proof is_linear(batch, method, amount)
  prove abs(miss(batch, method, amount)) == abs(amount * exact.per - exact.parts)

  amount
}

// Returns an amount that's on target, which is the exact one if there is one.
pub fn unrounded_amount(batch: Batch, method: Method) -> SmallFraction? {
  claim if result is some(amount) { is_fraction_on_target(batch, method, amount) }
  claim if result is some(amount) and method == :remove_cream { is_exact(batch, method, amount) }

  exact = exact_fraction(batch, method) else return all_but_a_trace(batch, method)
  proof exact_is_on_target(batch, method, exact)
  exact
}

// This is more than any surplus, so one part of milk in this many can't outweigh the rest.
const dilution = 1 << 55

// If the skim or cream is itself on target, a fill may only get there with less than a thousandth
// of milk. Returns the amount that leaves room for just a trace of milk, if that's on target.
fn all_but_a_trace(batch: Batch, method: Method) -> SmallFraction? {
  claim (result is not none)
    == (displaces_milk(batch, method) and is_fraction_on_target(batch, method, nearly_all(batch)))
  claim if result is some(amount) { amount == nearly_all(batch) }

  if batch.fill_weight is none or method == :remove_cream { return none }

  amount = nearly_all(batch)
  if is_hit_by(batch, method, amount) { amount } else { none }
}

fn nearly_all(batch: Batch) -> SmallFraction {
  Fraction { parts: i128(batch.base_weight().units) * dilution, per: dilution + 1 }
}

// Says whether an amount that isn't rounded puts the vat on target.
pub fn is_hit_by(batch: Batch, method: Method, amount: SmallFraction) -> Bool {
  claim result == is_fraction_on_target(batch, method, amount)

  weight = i128(batch.base_weight().units)
  fat_slope = batch.vat_slope(method, batch.milk.fat.units, batch.stream(method).fat.units)
  lowest = batch.target_ratio.units - tolerance.units
  highest = batch.target_ratio.units + tolerance.units
  shortfall = -weight * protein_surplus(batch.milk, lowest)
  excess = weight * protein_surplus(batch.milk, highest)
  not is_positive_at(amount, shortfall, -surplus_slope(batch, method, lowest))
    and not is_positive_at(amount, excess, surplus_slope(batch, method, highest))
    and is_positive_at(amount, weight, batch.milk_slope(method))
    and is_positive_at(amount, weight * batch.milk.fat.units, fat_slope)
}

// Returns 1 if the method raises the milk's ratio, -1 if it lowers it, and otherwise 0.
fn pull(batch: Batch, method: Method) -> Int {
  claim -1 <= result <= 1
  claim (result > 0) == (drift(batch, method) > 0) and (result < 0) == (drift(batch, method) < 0)

  stream = batch.stream(method)
  difference =
    stream.protein.units * batch.milk.fat.units - batch.milk.protein.units * stream.fat.units
  prove drift(batch, method) == ratio_scale * method.sign * batch.base_weight().units * difference

  method.sign * difference.sign()
}

// Says whether the method takes the ratio further from the target. Milk with no fat has no ratio to
// move.
pub fn moves_away(batch: Batch, method: Method) -> Bool {
  claim result == starts_away(batch, method)

  batch.milk.fat > 0
    and pull(batch, method) * protein_surplus(batch.milk, batch.target_ratio.units).sign() > 0
}

// Says whether the method takes the ratio toward the target without ever reaching it.
pub fn more_is_closer(batch: Batch, method: Method) -> Bool {
  claim result == (not has_exact_amount(batch, method) and starts_toward(batch, method))

  exact_fraction(batch, method) is none
    and pull(batch, method) * protein_surplus(batch.milk, batch.target_ratio.units).sign() < 0
}
