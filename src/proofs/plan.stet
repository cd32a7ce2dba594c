// The longer steps behind the claims about what's decided.
part of plan

spec fn toward(batch: Batch, from: Int, to: Int) -> Int {
  if to > from { from + step_size(batch) } else { from - step_size(batch) }
}

// If the next step toward the best amount isn't allowed, it breaks a limit that the best one does.
proof fn stops_at_a_limit(batch: Batch, method: Method, amount: Int, best: Int, named: [Limit]) {
  require is_allowed(batch, method, amount), best >= 0, lists_broken(batch, method, best, named)
  require is_weighable(batch, amount), is_weighable(batch, best)
  require best == amount or not is_allowed(batch, method, toward(batch, amount, best))

  claim if not named.is_empty() {
    any limit: Limit {
      named.has(limit) and is_reached(batch, method, amount, limit)
    }
  }

  if best != amount {
    limits.stays_broken(batch, method, amount, toward(batch, amount, best), best)
  }
}
