// The longer steps behind the claims about what's decided.
part of plan

// The amounts that are on target all lie within a fill's last step, so they break the same limits.
proof fn only_a_trace_will_do(
  batch: Batch,
  method: Method,
  aim: i128,
  aim_per: i128,
  named: [Limit],
) {
  require target.displaces_milk(batch, method), not has_exact_amount(batch, method)
  require is_never_on_target(batch, method)
  require aim >= 0, aim_per > 0, is_fraction_on_target(batch, method, aim, aim_per)
  require every limit: Limit {
    named.has(limit) == fraction_breaks(batch, method, aim, aim_per, limit)
  }

  claim needs_a_trace_of_milk(batch, method, named)

  fill = batch.base_weight().units
  target.less_milk_will_do(batch, method, aim, aim_per)
  limits.last_step_breaks_alike(batch, method, aim, aim_per)
  prove every parts: i128 {
    every per: i128 {
      if parts >= 0 and per > 0 and is_fraction_on_target(batch, method, parts, per) {
        (fill - 1) * per < parts < fill * per and every limit: Limit {
          named.has(limit) == fraction_breaks(batch, method, parts, per, limit)
        }
      }
    }
  } by {
    if parts >= 0 and per > 0 and is_fraction_on_target(batch, method, parts, per) {
      target.less_milk_will_do(batch, method, parts, per)
      limits.last_step_breaks_alike(batch, method, parts, per)
    }
  }
}

spec fn toward(batch: Batch, from: Int, to: Int) -> Int {
  if to > from { from + step_size(batch) } else { from - step_size(batch) }
}

// If the next step toward the best amount isn't allowed, it breaks a limit that the best one does.
proof fn stops_at_a_limit(batch: Batch, method: Method, amount: Int, best: Int, named: [Limit]) {
  require is_allowed(batch, method, amount), best >= 0, lists_broken(batch, method, best, named)
  require is_weighable(batch, amount), is_weighable(batch, best)
  require best == amount or not is_allowed(batch, method, toward(batch, amount, best))

  claim if not named.is_empty() {
    any limit: Limit {
      named.has(limit) and is_reached(batch, method, amount, limit)
    }
  }

  if best != amount {
    limits.stays_broken(batch, method, amount, toward(batch, amount, best), best)
  }
}
