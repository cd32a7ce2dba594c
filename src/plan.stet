// Decides, for each method, what to offer or why to refuse.
part specs/plan, proofs/plan

import ./balance {
  Contents, final_fat, final_protein, final_weight, milk_for, milk_used, vat_after,
}
import ./batch { Batch, Method, Portion, Thousandths, Weight, is_weighable, step_size }
import ./limits {
  Limit, breaks, fraction_breaks, is_allowed, is_allowed_without, is_reached, lists_broken,
}
import ./span { Amount, Span, holds }
import ./target {
  has_exact_amount, is_as_good, is_best, is_closer, is_fraction_on_target, is_further_off,
  is_nearest, is_never_on_target, is_no_step_on_target, is_on_target, is_step_on_target,
}

pub type Outcome = offered(Plan) | refused(Refusal)

pub data Plan {
  amount: Weight,
  milk: Weight,  // how much of the milk to use
  vat: Contents,
  // The limits that kept `amount` from being the best one. It's empty if a closer amount works.
  held_back_by: List<Limit>,
}

pub type Refusal =
  | over_limit(needed: Amount, named: List<Limit>)
  | wrong_way     // The method takes the ratio further from the target.
  | out_of_reach  // It never gets there, however much is used.
  // A step more or less jumps past the target, as it can in a tiny batch or on a coarse scale. Some
  // limits may stop finer steps too. It's also this if only a fill's last step would do.
  | between_steps(named: List<Limit>, nearest: NearMiss?)

// The exact amount, rounded to whole steps, and the vat that this makes. It's off target.
pub data NearMiss { amount: Weight, vat: Contents }

pub fn Refusal.names_a_limit(self) -> Bool {
  match self {
    :over_limit(_, named) | :between_steps(named, _) => not named.is_empty()
    :wrong_way | :out_of_reach => false
  }
}

pub fn decide(batch: Batch, method: Method) -> Outcome {
  // An offered plan is on target and within the limits, and it balances.
  claim if result is :offered(plan) {
    is_workable(batch, method, plan.amount.units)
      and plan.milk.units == milk_used(batch, method, plan.amount.units)
      and is_vat_after(batch, method, plan.amount.units, plan.vat)
  }

  // Whatever the rules say, nobody is sent to make a vat that can't exist or would spill.
  claim if result is :offered(plan) {
    plan.amount >= 0
      and 0 < plan.vat.weight <= batch.vat_capacity.units
      and plan.vat.weight <= batch.milk_weight.units + on_hand(batch, method)
      and plan.vat.fat > 0
      and plan.vat.protein >= 0
      and plan.vat.fat + plan.vat.protein <= plan.vat.weight * 1_000_000
  }

  // Nor one of the wrong weight, or one that takes no milk, or more of anything than there is.
  claim if result is :offered(plan) {
    0 < plan.milk <= batch.milk_weight
      and (method == :remove_cream or plan.amount.units <= on_hand(batch, method))
      and match batch.fill_weight {
        some(fill) => plan.vat.weight == fill.units
        none => plan.milk == batch.milk_weight
      }
  }

  // Nor is anyone told of an amount that their scale can't weigh.
  claim if batch.scale_step is some(step) {
    match result {
      :offered(plan) => plan.amount.units % step.units == 0
      :refused(:over_limit(needed, _)) => needed % step.units == 0
      :refused(_) => true
    }
  }

  // The milk is left alone just when it's on target, fits in the vat and makes up any fill.
  claim (result is :offered(plan) and plan.amount == 0) == needs_nothing(batch)

  // Any other plan has the workable amount that's nearest to the exact one.
  claim if result is :offered(plan) and plan.amount > 0 {
    every other: i128 {
      if is_workable(batch, method, other) { is_as_good(batch, method, plan.amount.units, other) }
    }
  }

  // A plan is held back by just the limits that the best amount breaks, unless one can get closer.
  claim if result is :offered(plan) {
    if plan.amount == 0 or can_get_closer(batch, method, plan.amount.units) {
      plan.held_back_by.is_empty()
    } else {
      target.best_amount(batch, method) is some(best)
        and lists_broken(batch, method, best, plan.held_back_by)
    }
  }

  // If the closest plan names no limit, then lifting them all wouldn't give a better one.
  claim if result is :offered(plan) and plan.amount > 0 and plan.held_back_by.is_empty() {
    is_best(batch, method, plan.amount.units) or can_get_closer(batch, method, plan.amount.units)
  }

  // If it names some, then it stops right at one of them.
  claim if result is :offered(plan) and not plan.held_back_by.is_empty() {
    any limit: Limit {
      plan.held_back_by.has(limit) and is_reached(batch, method, plan.amount.units, limit)
    }
  }

  // Nobody is told that a plan is as close as they can get, if they can get closer.
  claim if result is :offered(plan) and not plan.held_back_by.is_empty() {
    not can_get_closer(batch, method, plan.amount.units)
  }

  // A method is refused only if no amount would have worked.
  claim if result is :refused(_) {
    every amount: i128 { not is_workable(batch, method, amount) }
  }

  // If the method would have worked without the limits, it's refused over them.
  claim if result is :refused(reason) {
    reason is :over_limit(_, _) or is_no_step_on_target(batch, method)
  }

  // The reason that a refusal gives is true.
  claim if result is :refused(reason) { is_true_reason(batch, method, reason) }

  // Nobody is sent to lift a limit for nothing.
  claim if result is :refused(:over_limit(_, named)) { is_worth_lifting(batch, method, named) }

  // Nor to lift one that a finer scale wouldn't need lifted.
  claim if result is :refused(:between_steps(named, _)) and not is_never_on_target(batch, method) {
    fine = batch.without_scale()
    if can_work(fine, method) { named.is_empty() } else { is_worth_lifting(fine, method, named) }
  }

  // If the steps are too coarse, it gives the nearest of them just when that vat can be made.
  claim if result is :refused(:between_steps(_, nearest)) {
    is_true_near_miss(batch, method, nearest)
  }

  workable = workable_amounts(batch, method) else return :refused(refusal(batch, method))
  prove is_workable(batch, method, 0) == needs_nothing(batch)
  if workable.low == 0 {
    return :offered(Plan {
      amount: 0,
      milk: batch.base_weight(),
      vat: vat_after(batch, method, 0),
      held_back_by: [],
    })
  }

  nearest = target.best_of(batch, method, workable) else return :refused(refusal(batch, method))
  amount = Thousandths.units(Int(nearest))
  best = target.best_amount(batch, method) else never
  broken = limits.broken_by(batch, method, best)
  proof limits.vat_can_exist(batch, method, amount.units)
  spec next = toward(batch, amount.units, best)
  proof if amount.units < best { span.steps_apart(amount.units, best, step_size(batch)) }
  proof if best < amount.units { span.steps_apart(best, amount.units, step_size(batch)) }
  prove if best != amount.units {
    is_on_target(batch, method, next) and not holds(workable, next)
  }

  proof stops_at_a_limit(batch, method, amount.units, best, broken)
  proof only_more_is_closer(batch, method, workable, nearest, best)

  // With no exact amount, a plan has the least that works, and a step more may be closer.
  has_closer = target.more_is_closer(batch, method) and workable.has(nearest + batch.step())
  :offered(Plan {
    amount,
    milk: Thousandths.units(Int(milk_for(batch, method, amount.units))),
    vat: vat_after(batch, method, amount),
    held_back_by: if has_closer { [] } else { broken },
  })
}

// Says why no amount is workable.
fn refusal(batch: Batch, method: Method) -> Refusal {
  proved require every amount: i128 { not is_workable(batch, method, amount) }

  claim result is :over_limit(_, _) or is_no_step_on_target(batch, method)
  claim is_true_reason(batch, method, result)
  claim if result is :between_steps(_, nearest) { is_true_near_miss(batch, method, nearest) }

  if ideal_amount(batch, method) is some(needed) {
    return :over_limit(needed, in_the_way(batch, method, needed))
  }

  // If it's only the scale that's too coarse, the limits are those that would stop it with no
  // scale.
  fine = batch.without_scale()
  if ideal_amount(fine, method) is some(needed) {
    named: List<Limit> = if has_plan(fine, method) { [] } else { in_the_way(fine, method, needed) }
    return :between_steps(named, near_miss(batch, method))
  }

  if target.finer_portion(batch, method) is some(portion) {
    return :between_steps(always_broken(batch, method, portion), near_miss(batch, method))
  }

  prove every parts: i128 {
    every per: i128 {
      if parts >= 0 and per > 0 { not is_fraction_on_target(batch, method, parts, per) }
    }
  } by {
    if not target.displaces_milk(batch, method) {
      target.fractions_add_nothing(batch, method, parts, per)
    } else if is_fraction_on_target(batch, method, parts, per) {
      target.less_milk_will_do(batch, method, parts, per)
    }
  }

  prove every amount: i128 {
    if is_a_mix(batch, method, amount) {
      is_further_off(batch, method, amount) == target.moves_away(batch, method)
    }
  } by {
    target.keeps_direction(batch, method, amount)
  }

  if target.moves_away(batch, method) { :wrong_way } else { :out_of_reach }
}

// Returns the limits that `needed` breaks. If lifting one of them would do, it leaves out any that
// wouldn't.
fn in_the_way(batch: Batch, method: Method, needed: Amount) -> List<Limit> {
  claim lists_in_the_way(batch, method, needed, result)

  broken = limits.broken_by(batch, method, needed)
  enough = broken.filter(limit => has_plan(batch, method, lifted: limit))
  if enough.is_empty() { broken } else { enough }
}

// Returns the limits that all of the amounts on target break, when they lie between two thousandths
// and `portion` is one of them.
fn always_broken(batch: Batch, method: Method, portion: Portion) -> List<Limit> {
  spec aim = batch.base_weight().units * portion.parts

  proved require is_never_on_target(batch, method)
  proved require is_fraction_on_target(batch, method, aim, portion.per)
  proved require if method == :remove_cream {
    has_exact_amount(batch, method) and target.exact_fraction(batch, method) == (aim, portion.per)
  }

  claim every limit: Limit {
    result.has(limit) == stops_every_fraction(batch, method, limit)
  }

  broken = limits.broken_by_portion(batch, method, portion)
  proof fractions_break_alike(batch, method, aim, portion.per)
  if method != :remove_cream { return broken }

  // The other limits are whole thousandths, but the milk may hold just some of those amounts.
  most = limits.cream_that_drains(batch)
  proof cream_runs_out(batch, aim, portion.per, most)
  is_one_held = most is some(held) and target.is_portion_on_target(batch, method, held)
  if is_one_held { broken.filter(limit => limit != :cream_in_milk) } else { broken }
}

fn has_plan(batch: Batch, method: Method, lifted: Limit? = none) -> Bool {
  claim result == can_work_without(batch, method, lifted)

  workable = workable_amounts(batch, method, lifted) else return false
  workable.nearest_step(0, batch.step()) is not none
}

// Returns the exact amount in whole steps, unless that's nothing, or its vat can't be made or has
// no ratio.
fn near_miss(batch: Batch, method: Method) -> NearMiss? {
  claim is_true_near_miss(batch, method, result)

  rounded = try target.exact_amount(batch, method)
  if rounded == 0 or milk_for(batch, method, rounded) <= 0 { return none }
  if not limits.broken_by(batch, method, rounded).is_empty() { return none }

  proof limits.vat_can_exist(batch, method, rounded)
  amount = Thousandths.units(Int(rounded))
  vat = vat_after(batch, method, amount)
  if vat.fat == 0 { none } else { NearMiss { amount, vat } }
}

// Returns the amounts that would work, if the scale can weigh them.
fn workable_amounts(batch: Batch, method: Method, lifted: Limit? = none) -> Span? {
  claim every amount: i128 {
    holds(result, amount)
      == (is_allowed_without(batch, method, amount, lifted) and is_on_target(batch, method, amount))
  }

  target.amounts_on_target(batch, method, try limits.allowed_amounts(batch, method, lifted))
}

// Returns the amount to use if there were no limits. Milk that's on target is best left alone.
fn ideal_amount(batch: Batch, method: Method) -> Amount? {
  claim if result is some(amount) { is_ideal(batch, method, amount) }
  claim if result is none { is_no_step_on_target(batch, method) }

  if target.is_milk_on_target(batch) { 0 } else { target.best_amount(batch, method) }
}
