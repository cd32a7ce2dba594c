// The longer steps behind the claims about what's decided.
part of plan

spec fn toward(batch: Batch, from: Int, to: Int) -> Int {
  if to > from { from + step_size(batch) } else { from - step_size(batch) }
}

// If the next step toward the best amount isn't allowed, it breaks a limit that the best one does.
proof fn stops_at_a_limit(batch: Batch, method: Method, amount: Int, best: Int, named: [Limit]) {
  require is_allowed(batch, method, amount), best >= 0, lists_broken(batch, method, best, named)
  require is_weighable(batch, amount), is_weighable(batch, best)
  require best == amount or not is_allowed(batch, method, toward(batch, amount, best))

  claim if not named.is_empty() {
    any limit: Limit {
      named.has(limit) and is_reached(batch, method, amount, limit)
    }
  }

  if best != amount {
    limits.stays_broken(batch, method, amount, toward(batch, amount, best), best)
  }
}

// A plan that's held back can only be bettered if no amount is exact, and then by the next step.
proof fn only_more_is_closer(
  batch: Batch,
  method: Method,
  workable: Span,
  amount: i128,
  best: i128,
) {
  require every other: i128 {
    holds(workable, other)
      == (is_allowed(batch, method, other) and is_on_target(batch, method, other))
  }

  require is_workable(batch, method, amount), is_best(batch, method, best), amount <= 1 << 120
  require every other: i128 {
    if is_workable(batch, method, other) { is_as_good(batch, method, amount, other) }
  }

  spec next = amount + step_size(batch)
  spec has_closer = not has_exact_amount(batch, method)
    and target.starts_toward(batch, method)
    and holds(workable, next)
  claim if has_closer { can_get_closer(batch, method, amount) }
  claim if not has_closer and not holds(workable, best) {
    not can_get_closer(batch, method, amount)
  }

  if has_closer {
    // The next step is the amount that's closer.
    target.creeps_closer(batch, method, amount, next)
    prove is_workable(batch, method, next) and is_closer(batch, method, next, amount)
  } else if not holds(workable, best) {
    prove every other: i128 {
      if is_workable(batch, method, other) { not is_closer(batch, method, other, amount) }
    } by {
      if is_workable(batch, method, other) and other != amount {
        prove holds(workable, amount) and holds(workable, other)
        if has_exact_amount(batch, method) {
          target.nearer_is_closer(batch, method, best, amount, other)
        } else {
          target.creeps_closer(batch, method, amount, other)
        }
      }
    }
  }
}
