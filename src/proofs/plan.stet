// The longer steps behind the claims about what's decided.
part of plan

spec fn toward(batch: Batch, from: Int, to: Int) -> Int {
  if to > from { from + step_size(batch) } else { from - step_size(batch) }
}

// If the next step toward the best amount isn't allowed, it breaks a limit that the best one does.
proof fn stops_at_a_limit(batch: Batch, method: Method, amount: Int, best: Int, named: [Limit]) {
  require is_allowed(batch, method, amount), best >= 0, lists_broken(batch, method, best, named)
  require is_weighable(batch, amount), is_weighable(batch, best)
  require best == amount or not is_allowed(batch, method, toward(batch, amount, best))

  claim if not named.is_empty() {
    any limit: Limit {
      named.has(limit) and is_reached(batch, method, amount, limit)
    }
  }

  if best != amount {
    limits.stays_broken(batch, method, amount, toward(batch, amount, best), best)
  }
}

// A plan that's held back can only be bettered if no amount is exact, and then by the next step.
proof fn only_more_is_closer(
  batch: Batch,
  method: Method,
  workable: Span,
  amount: i128,
  best: i128,
) {
  require every other: i128 {
    holds(workable, other)
      == (is_allowed(batch, method, other) and is_on_target(batch, method, other))
  }

  require is_workable(batch, method, amount), is_best(batch, method, best), amount <= 1 << 120
  require every other: i128 {
    if is_workable(batch, method, other) { is_as_good(batch, method, amount, other) }
  }

  spec next = amount + step_size(batch)
  spec has_closer = not has_exact_amount(batch, method)
    and target.starts_toward(batch, method)
    and holds(workable, next)
  claim if has_closer { can_get_closer(batch, method, amount) }
  claim if not has_closer and not holds(workable, best) {
    not can_get_closer(batch, method, amount)
  }

  if has_closer {
    // The next step is the amount that's closer.
    target.creeps_closer(batch, method, amount, next)
    prove is_workable(batch, method, next) and is_closer(batch, method, next, amount)
  } else if not holds(workable, best) {
    prove every other: i128 {
      if is_workable(batch, method, other) { not is_closer(batch, method, other, amount) }
    } by {
      if is_workable(batch, method, other) and other != amount {
        prove holds(workable, amount) and holds(workable, other)
        if has_exact_amount(batch, method) {
          target.nearer_is_closer(batch, method, best, amount, other)
        } else {
          target.creeps_closer(batch, method, amount, other)
        }
      }
    }
  }
}

// If no thousandth is on target, the fractions that are break the same limits as `aim`, but for the
// cream that the milk holds.
proof fn fractions_break_alike(batch: Batch, method: Method, aim: i128, aim_per: i128) {
  require is_never_on_target(batch, method)
  require aim >= 0, aim_per > 0, is_fraction_on_target(batch, method, aim, aim_per)

  claim every limit: Limit {
    if limit != :cream_in_milk {
      stops_every_fraction(batch, method, limit)
        == fraction_breaks(batch, method, aim, aim_per, limit)
    }
  }

  prove every parts: i128 {
    every per: i128 {
      if parts >= 0 and per > 0 and is_fraction_on_target(batch, method, parts, per) {
        every limit: Limit {
          limit == :cream_in_milk
            or fraction_breaks(batch, method, parts, per, limit)
              == fraction_breaks(batch, method, aim, aim_per, limit)
        }
      }
    }
  } by {
    if parts >= 0 and per > 0 and is_fraction_on_target(batch, method, parts, per) {
      target.within_a_thousandth(batch, method, (aim, aim_per), (parts, per))
      limits.breaks_as_the_next(batch, method, aim / aim_per, aim, aim_per)
      limits.breaks_as_the_next(batch, method, aim / aim_per, parts, per)
    }
  }
}

// If the exact amount is more than the milk holds, then so are the others on target, unless the
// most that it holds is one of them.
proof fn cream_runs_out(batch: Batch, aim: i128, aim_per: i128, most: Portion?) {
  spec method = Method.remove_cream
  spec base = batch.base_weight().units

  require has_exact_amount(batch, method), target.exact_fraction(batch, method) == (aim, aim_per)
  require limits.is_where_it_drains(batch, most)

  claim stops_every_fraction(batch, method, :cream_in_milk)
    == (fraction_breaks(batch, method, aim, aim_per, :cream_in_milk)
      and not (most is some(last)
        and is_fraction_on_target(batch, method, base * last.parts, last.per)))

  target.exact_is_on_target(batch, method)
  if limits.is_overdrained(batch, aim, aim_per) and most is some(last) {
    (drained, drained_per) = (i128(base) * last.parts, i128(last.per))
    if is_fraction_on_target(batch, method, drained, drained_per) {
      only_draining_breaks(batch, drained, drained_per)
    } else {
      prove every parts: i128 {
        every per: i128 {
          if parts >= 0 and per > 0 and is_fraction_on_target(batch, method, parts, per) {
            fraction_breaks(batch, method, parts, per, :cream_in_milk)
          }
        }
      } by {
        if parts >= 0 and per > 0 and is_fraction_on_target(batch, method, parts, per) {
          if not limits.is_overdrained(batch, parts, per) {
            target.on_target_between(
              batch,
              method,
              (parts, per),
              (drained, drained_per),
              (aim, aim_per),
            )
          }

          prove limits.is_overdrained(batch, parts, per)
        }
      }
    }
  }
}

// Up to the exact amount, a vat that's on target has run out of neither fat nor protein.
proof fn only_draining_breaks(batch: Batch, parts: Int, per: Int) {
  spec method = Method.remove_cream

  require has_exact_amount(batch, method), is_fraction_on_target(batch, method, parts, per)
  require parts >= 0, target.is_at_most((parts, per), target.exact_fraction(batch, method))

  claim fraction_breaks(batch, method, parts, per, :cream_in_milk)
    == limits.is_overdrained(batch, parts, per)

  target.exact_has_protein(batch, method, parts, per)
}
