// Decides, for each method, what to offer. refusal.stet says why, if there's nothing.
part specs/plan, proofs/plan

import ./amount { Amount, as_fraction }
import ./balance { Contents, is_vat_after, milk_for, milk_used, vat_after }
import ./batch { Batch, Method, Thousandths, Weight, is_weighable, step_size }
import ./limits { Bound, Limit, is_allowed, is_reached, limits_breached, limits_of, lists_broken }
import ./refusal { Refusal, is_true_near_miss, is_true_reason, is_worth_lifting, why_refused }
import ./span { Span, holds }
import ./target {
  has_exact_amount, is_as_good, is_best, is_closer, is_no_thousandth_on_target,
  is_no_step_on_target, is_on_target, is_untouched_milk_on_target,
}
import ./workable { can_any_method_work, can_work, is_workable, workable_amounts }

// What's decided for a whole batch.
pub type Verdict =
  | fill_overflows(capacity: Bound)
  | left_alone(Plan)  // Using nothing is the same plan by any method.
  | by_method(List<(Method, Outcome)>)

pub type Outcome = offered(Plan) | refused(Refusal)

pub data Plan {
  amount: Weight,
  milk: Weight,       // how much of the milk to use
  milk_left: Weight,  // the rest of the milk on hand
  vat: Contents,
  // The limits that kept `amount` from being the best one. It's empty if a closer amount works.
  held_back_by: List<Bound>,
}

pub fn Verdict.is_workable(self) -> Bool {
  match self {
    :fill_overflows(_) => false
    :left_alone(_) => true
    :by_method(outcomes) => outcomes.any(((_, outcome)) => outcome is :offered(_))
  }
}

pub fn verdict_on(batch: Batch) -> Verdict {
  claim result.is_workable() == can_any_method_work(batch)

  if batch.fill_weight is some(fill) and fill > batch.vat_capacity {
    return :fill_overflows(Bound { limit: :vat_capacity, most: batch.vat_capacity.units })
  }

  var outcomes = List<(Method, Outcome)>()
  for method in batch.methods() {
    outcome = decide(batch, method)
    if outcome is :offered(plan) and plan.amount == 0 { return :left_alone(plan) }
    outcomes.push((method, outcome))
  }

  :by_method(outcomes)
}

pub fn decide(batch: Batch, method: Method) -> Outcome {
  // An offered plan is on target and within the limits, and it balances.
  claim if result is :offered(plan) {
    is_workable(batch, method, plan.amount.units)
      and plan.milk.units == milk_used(batch, method, plan.amount.units)
      and is_vat_after(batch, method, plan.amount.units, plan.vat)
  }

  // Whatever the rules say, nobody is sent to make a vat that can't exist or would spill.
  claim if result is :offered(plan) {
    plan.amount >= 0
      and 0 < plan.vat.weight <= batch.vat_capacity.units
      and plan.vat.weight <= batch.milk_weight.units + on_hand(batch, method)
      and plan.vat.fat > 0
      and plan.vat.protein >= 0
      and plan.vat.fat + plan.vat.protein <= plan.vat.weight * 1_000_000
  }

  // Nor one of the wrong weight, or one that takes no milk, or more of anything than there is.
  claim if result is :offered(plan) {
    0 < plan.milk <= batch.milk_weight
      and (method == :remove_cream or plan.amount.units <= on_hand(batch, method))
      and match batch.fill_weight {
        some(fill) => plan.vat.weight == fill.units
        none => plan.milk == batch.milk_weight
      }
  }

  // Nor is anyone told of an amount that their scale can't weigh.
  claim if batch.scale_step is some(step) {
    match result {
      :offered(plan) => plan.amount.units % step.units == 0
      :refused(:over_limit(needed, _)) => needed % step.units == 0
      :refused(_) => true
    }
  }

  // The milk is left alone just when it's on target, fits in the vat and makes up any fill.
  claim (result is :offered(plan) and plan.amount == 0) == needs_nothing(batch)

  // Any other plan has the workable amount that's nearest to the exact one.
  claim if result is :offered(plan) and plan.amount > 0 {
    is_best_workable(batch, method, plan.amount.units)
  }

  // A plan names just the limits that hold it back, and milk that's left alone has none.
  claim if result is :offered(plan) {
    if plan.amount == 0 {
      plan.held_back_by.is_empty()
    } else {
      is_held_back_by(batch, method, plan.amount.units, limits_of(plan.held_back_by))
    }
  }

  // A method is refused only if no amount would have worked.
  claim if result is :refused(_) {
    every amount: i128 { not is_workable(batch, method, amount) }
  }

  // If the method would have worked without the limits, it's refused over them.
  claim if result is :refused(reason) {
    reason is :over_limit(_, _) or is_no_step_on_target(batch, method)
  }

  // The reason that a refusal gives is true.
  claim if result is :refused(reason) { is_true_reason(batch, method, reason) }

  // Nobody is sent to lift a limit for nothing.
  claim if result is :refused(:over_limit(_, named)) {
    is_worth_lifting(batch, method, limits_breached(named))
  }

  // Nor to lift one that a finer scale wouldn't need lifted.
  claim if result is :refused(:between_steps(named, _))
      and not is_no_thousandth_on_target(batch, method) {
    fine = batch.without_scale()
    if can_work(fine, method) {
      named.is_empty()
    } else {
      is_worth_lifting(fine, method, limits_of(named))
    }
  }

  // If the steps are too coarse, it gives the nearest of them just when that vat can be made.
  claim if result is :refused(:between_steps(_, nearest)) {
    is_true_near_miss(batch, method, nearest)
  }

  workable = workable_amounts(batch, method) else return :refused(why_refused(batch, method))
  if workable.low == 0 { return :offered(plan_for(batch, method, 0, [])) }
  amount = target.best_of(batch, method, workable) else return :refused(why_refused(batch, method))
  :offered(plan_for(batch, method, amount, holding_back(batch, method, workable, amount)))
}

fn plan_for(batch: Batch, method: Method, amount: Amount, held_back_by: [Limit]) -> Plan {
  proved require is_workable(batch, method, amount)

  weight = Thousandths.units(Int(amount))
  milk = Thousandths.units(Int(milk_for(batch, method, amount)))
  Plan {
    amount: weight,
    milk,
    milk_left: batch.milk_weight - milk,
    vat: vat_after(batch, method, weight),
    held_back_by: limits.bounds_at(batch, as_fraction(amount), held_back_by),
  }
}

// Returns the limits that keep `amount`, the best that's workable, from being the best of all.
fn holding_back(batch: Batch, method: Method, workable: Span, amount: Amount) -> List<Limit> {
  proved require has_just_the_workable(batch, method, workable)
  proved require is_best_workable(batch, method, amount)

  claim is_held_back_by(batch, method, amount, result)

  best = target.best_amount(batch, method) else never
  proof only_more_is_closer(batch, method, workable, amount, best)

  // With no exact amount, a plan has the least that works, and a step more may be closer.
  if target.more_is_closer(batch, method) and workable.has(amount + batch.step()) { return [] }

  broken = limits.broken_by(batch, method, as_fraction(best))
  proof stops_at_a_limit(batch, method, amount, best, broken)
  broken
}
