// The terms that the claims about what's decided are written in.
part of plan

// Returns how much there is of what the method pours in.
spec fn on_hand(batch: Batch, method: Method) -> Int {
  match method {
    :remove_cream => 0
    :add_skim => batch.skim_on_hand.units
    :add_cream => batch.cream_on_hand?.units else 0
  }
}

// The milk is on target as it is, and what's used of it is on hand and fits in the vat.
spec fn needs_nothing(batch: Batch) -> Bool {
  used = batch.fill_weight else batch.milk_weight
  is_untouched_milk_on_target(batch) and used <= batch.milk_weight and used <= batch.vat_capacity
}

// The span has the amounts that would work, if the scale can weigh them, and no others.
spec fn has_just_the_workable(batch: Batch, method: Method, amounts: Span) -> Bool {
  every amount: i128 {
    holds(amounts, amount)
      == (is_allowed(batch, method, amount) and is_on_target(batch, method, amount))
  }
}

spec fn is_best_workable(batch: Batch, method: Method, amount: Int) -> Bool {
  is_workable(batch, method, amount) and every other: i128 {
    if is_workable(batch, method, other) { is_as_good(batch, method, amount, other) }
  }
}

// What the limits that a plan names tell the cheesemaker.
spec fn is_held_back_by(batch: Batch, method: Method, amount: Int, named: [Limit]) -> Bool {
  // Nobody is told that a plan is as close as they can get, if they can get closer.
  if can_get_closer(batch, method, amount) { return named.is_empty() }

  // Otherwise it names just the limits that the best amount breaks.
  best = target.best_amount(batch, method) else return false
  if not lists_broken(batch, method, best, named) { return false }

  // If there are none, lifting every limit wouldn't give a better plan. Or else it stops at one.
  if named.is_empty() { return is_best(batch, method, amount) }
  any limit: Limit {
    named.has(limit) and is_reached(batch, method, amount, limit)
  }
}

spec fn can_get_closer(batch: Batch, method: Method, amount: Int) -> Bool {
  any other: i128 {
    is_workable(batch, method, other) and is_closer(batch, method, other, amount)
  }
}
