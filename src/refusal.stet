// Says why a method can't be used.
part specs/refusal, proofs/refusal

import ./amount { Amount, Fraction, SmallFraction, as_fraction, is_at_most }
import ./balance { Contents, final_fat, is_vat_after, milk_for, milk_used, vat_after }
import ./batch { Batch, Method, Thousandths, Weight, is_weighable }
import ./limits {
  Bound, Breach, Limit, breaks, fraction_breaks, is_allowed, limits_breached, limits_of,
}
import ./target {
  has_exact_amount, is_best, is_exact, is_fraction_on_target, is_further_off,
  is_no_fraction_on_target, is_nearest, is_no_thousandth_on_target, is_no_step_on_target,
  is_on_target, is_step_on_target,
}
import ./workable { can_work, can_work_without, has_plan, is_workable }

pub type Refusal =
  | over_limit(needed: Amount, named: List<Breach>)
  | wrong_way     // The method takes the ratio further from the target.
  | out_of_reach  // It never gets there, however much is used.
  // No whole number of steps is on target, but some finer amount is, as can happen in a tiny batch
  // or on a coarse scale. Some limits may stop finer steps too.
  | between_steps(named: List<Bound>, nearest: NearMiss?)

// The exact amount, rounded to whole steps, and the vat that this makes. It's off target.
pub data NearMiss { amount: Weight, vat: Contents }

pub fn Refusal.names_a_limit(self) -> Bool {
  match self {
    :over_limit(_, named) => not named.is_empty()
    :between_steps(named, _) => not named.is_empty()
    :wrong_way | :out_of_reach => false
  }
}

// Says why no amount is workable.
pub fn why_refused(batch: Batch, method: Method) -> Refusal {
  proved require every amount: i128 { not is_workable(batch, method, amount) }

  claim result is :over_limit(_, _) or is_no_step_on_target(batch, method)
  claim is_true_reason(batch, method, result)
  claim if result is :between_steps(_, nearest) { is_true_near_miss(batch, method, nearest) }

  if ideal_amount(batch, method) is some(needed) {
    named = in_the_way(batch, method, needed)
    return :over_limit(needed, limits.breaches_at(batch, method, needed, named))
  }

  // If it's only the scale that's too coarse, the limits are those that would stop it with no
  // scale.
  fine = batch.without_scale()
  unrounded = target.unrounded_amount(batch, method)
  if ideal_amount(fine, method) is some(needed) {
    named: List<Limit> = if has_plan(fine, method) { [] } else { in_the_way(fine, method, needed) }
    prove is_stopped_with_no_scale(batch, method, named)  // The proof is slow to find without this.
    aim = unrounded else as_fraction(needed)  // With no exact amount, it aims at the least.
    return :between_steps(limits.bounds_at(batch, aim, named), near_miss(batch, method))
  }

  // If even thousandths are too coarse, the limits are those that no finer amount escapes.
  if unrounded is some(aim) {
    named = limits.broken_by(batch, method, least_limited(batch, method, aim))
    return :between_steps(limits.bounds_at(batch, aim, named), near_miss(batch, method))
  }

  proof no_fraction_is_on_target(batch, method)
  proof every_mix_moves_alike(batch, method)
  if target.moves_away(batch, method) { :wrong_way } else { :out_of_reach }
}

// Returns the amount to use if there were no limits. Milk that's on target is best left alone.
fn ideal_amount(batch: Batch, method: Method) -> Amount? {
  claim if result is some(amount) { is_ideal(batch, method, amount) }
  claim if result is none { is_no_step_on_target(batch, method) }

  if target.is_milk_on_target(batch) { 0 } else { target.best_amount(batch, method) }
}

// Returns the limits that `needed` breaks. If lifting one of them would do, it leaves out any that
// wouldn't.
fn in_the_way(batch: Batch, method: Method, needed: Amount) -> List<Limit> {
  claim lists_in_the_way(batch, method, needed, result)

  broken = limits.broken_by(batch, method, as_fraction(needed))
  enough = broken.filter(limit => has_plan(batch, method, lifted: limit))
  if enough.is_empty() { broken } else { enough }
}

// Returns an amount on target that breaks only the limits that they all do, when they lie between
// two thousandths and `aim` is one of them.
fn least_limited(batch: Batch, method: Method, aim: SmallFraction) -> SmallFraction {
  proved require is_no_thousandth_on_target(batch, method)
  proved require is_fraction_on_target(batch, method, aim)
  proved require if method == :remove_cream { is_exact(batch, method, aim) }

  claim is_fraction_on_target(batch, method, result) and not is_no_fraction_on_target(batch, method)
  claim every limit: Limit {
    fraction_breaks(batch, method, result, limit) == stops_every_fraction(batch, method, limit)
  }

  // The other limits are whole thousandths, so those amounts all break them alike.
  proof fractions_break_alike(batch, method, aim)
  if not limits.is_broken(batch, method, aim, :cream_in_milk) { return aim }

  // But the milk may hold some of those amounts, and then the most that it holds is one of them.
  most = limits.cream_that_drains(batch)
  proof cream_runs_out(batch, aim, most)
  if most is some(held) and target.is_hit_by(batch, method, held) {
    proof fractions_break_alike(batch, method, held)
    return held
  }

  aim
}

// Returns the exact amount in whole steps, unless that's nothing, or its vat can't be made or has
// no ratio.
fn near_miss(batch: Batch, method: Method) -> NearMiss? {
  claim is_true_near_miss(batch, method, result)

  rounded = try target.exact_amount(batch, method)
  if rounded == 0 or milk_for(batch, method, rounded) <= 0 { return none }
  if not limits.broken_by(batch, method, as_fraction(rounded)).is_empty() { return none }

  proof limits.vat_can_exist(batch, method, rounded)
  amount = Thousandths.units(Int(rounded))
  vat = vat_after(batch, method, amount)
  if vat.fat == 0 { none } else { NearMiss { amount, vat } }
}
