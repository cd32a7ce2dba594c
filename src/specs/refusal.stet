// The terms that the claims about a refusal are written in.
part of refusal

// What each reason tells the cheesemaker.
pub spec fn is_true_reason(batch: Batch, method: Method, reason: Refusal) -> Bool {
  match reason {
    :over_limit(needed, named) => is_over_limit(batch, method, needed, limits_breached(named))
    :wrong_way => is_no_fraction_on_target(batch, method)
      and batch.milk.fat > 0
      and every amount: i128 {
        if is_a_mix(batch, method, amount) { is_further_off(batch, method, amount) }
      }
    :out_of_reach => is_no_fraction_on_target(batch, method) and every amount: i128 {
      if is_a_mix(batch, method, amount) { not is_further_off(batch, method, amount) }
    }
    :between_steps(named, _) => if not is_no_thousandth_on_target(batch, method) {
      is_stopped_with_no_scale(batch, method, limits_of(named))
    } else {
      // Even thousandths are too coarse, so it names just the limits that no finer amount escapes.
      not is_no_fraction_on_target(batch, method) and every limit: Limit {
        limits_of(named).has(limit) == stops_every_fraction(batch, method, limit)
      }
    }
  }
}

// The needed amount would do but for the limits, and those in the way are named.
spec fn is_over_limit(batch: Batch, method: Method, needed: Int, named: [Limit]) -> Bool {
  is_ideal(batch, method, needed)
    and is_on_target(batch, method, needed)
    and named.size > 0
    and lists_in_the_way(batch, method, needed, named)
}

spec fn is_ideal(batch: Batch, method: Method, amount: Int) -> Bool {
  if is_on_target(batch, method, 0) { amount == 0 } else { is_best(batch, method, amount) }
}

spec fn lists_in_the_way(batch: Batch, method: Method, needed: Int, named: [Limit]) -> Bool {
  is_one_enough = any limit: Limit {
    breaks(batch, method, needed, limit) and can_work_without(batch, method, limit)
  }

  every limit: Limit {
    named.has(limit)
      == (breaks(batch, method, needed, limit)
        and (can_work_without(batch, method, limit) or not is_one_enough))
  }
}

// These are the limits that the batch would be refused over if it had no scale step.
spec fn is_stopped_with_no_scale(batch: Batch, method: Method, named: [Limit]) -> Bool {
  fine = batch.without_scale()
  if can_work(fine, method) { return named.is_empty() }
  any needed: i128 { is_over_limit(fine, method, needed, named) }
}

// However finely it's weighed, an amount that's on target breaks this limit.
spec fn stops_every_fraction(batch: Batch, method: Method, limit: Limit) -> Bool {
  every amount: Fraction {
    if is_fraction_on_target(batch, method, amount) {
      fraction_breaks(batch, method, amount, limit)
    }
  }
}

// Lifting all of these limits would get a plan. If one of them alone would, then so would any
// other.
pub spec fn is_worth_lifting(batch: Batch, method: Method, named: [Limit]) -> Bool {
  is_enough = any amount: i128 {
    is_step_on_target(batch, method, amount) and every limit: Limit {
      if breaks(batch, method, amount, limit) { named.has(limit) }
    }
  }

  is_enough and every limit: Limit {
    every other: Limit {
      if named.has(limit) and named.has(other) and can_work_without(batch, method, other) {
        can_work_without(batch, method, limit)
      }
    }
  }
}

pub spec fn is_true_near_miss(batch: Batch, method: Method, nearest: NearMiss?) -> Bool {
  if not has_exact_amount(batch, method) { return nearest is none }

  any rounded: i128 {
    is_weighable(batch, rounded)
      and is_nearest(batch, method, rounded)
      and (nearest is not none)
        == (is_a_mix(batch, method, rounded) and is_allowed(batch, method, rounded))
      and if nearest is some(near) {
        near.amount.units == rounded and is_vat_after(batch, method, rounded, near.vat)
      }
  }
}

// Something is removed or added, and the vat still has some milk and some fat.
spec fn is_a_mix(batch: Batch, method: Method, amount: Int) -> Bool {
  amount > 0 and milk_used(batch, method, amount) > 0 and final_fat(batch, method, amount) > 0
}
