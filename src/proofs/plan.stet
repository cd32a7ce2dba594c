// The longer steps behind the claims about what's decided.
part of plan

spec fn toward(batch: Batch, from: Int, to: Int) -> Int {
  if to > from { from + step_size(batch) } else { from - step_size(batch) }
}

// A plan that isn't the best can't go a step nearer to it, for a limit that the best one breaks.
proof fn stops_at_a_limit(batch: Batch, method: Method, amount: i128, best: i128, named: [Limit]) {
  require is_best_workable(batch, method, amount), is_best(batch, method, best)
  require lists_broken(batch, method, best, named)

  claim named.is_empty() == (amount == best)
  claim if not named.is_empty() {
    any limit: Limit {
      named.has(limit) and is_reached(batch, method, amount, limit)
    }
  }

  if best != amount {
    next = toward(batch, amount, best)
    span.steps_apart(min(amount, best), max(amount, best), step_size(batch))
    target.next_is_better(batch, method, best, amount, next)
    prove not is_workable(batch, method, next)
    limits.stays_broken(batch, method, amount, next, best)
  } else {
    prove if named.first() is some(limit) { named.has(limit) }
  }
}

// A plan that's held back can only be bettered if no amount is exact, and then by the next step.
proof fn only_more_is_closer(
  batch: Batch,
  method: Method,
  workable: Span,
  amount: i128,
  best: i128,
) {
  require has_just_the_workable(batch, method, workable), is_best_workable(batch, method, amount)
  require is_best(batch, method, best), amount <= 1 << 120

  spec next = amount + step_size(batch)
  spec has_closer = not has_exact_amount(batch, method)
    and target.starts_toward(batch, method)
    and holds(workable, next)
  claim if has_closer { can_get_closer(batch, method, amount) }
  claim if not has_closer and not holds(workable, best) {
    not can_get_closer(batch, method, amount)
  }

  if has_closer {
    // The next step is the amount that's closer.
    target.creeps_closer(batch, method, amount, next)
  } else if not holds(workable, best) {
    prove every other: i128 {
      if is_workable(batch, method, other) { not is_closer(batch, method, other, amount) }
    } by {
      if is_workable(batch, method, other) and other != amount {
        prove holds(workable, amount) and holds(workable, other)
        if has_exact_amount(batch, method) {
          target.nearer_is_closer(batch, method, best, amount, other)
        } else {
          target.creeps_closer(batch, method, amount, other)
        }
      }
    }
  }
}
