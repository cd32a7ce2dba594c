// The longer steps behind the claims about a refusal.
part of refusal

// If no thousandth is on target, the fractions that are break the same limits as `aim`, but for the
// cream that the milk holds.
proof fn fractions_break_alike(batch: Batch, method: Method, aim: i128, aim_per: i128) {
  require is_no_thousandth_on_target(batch, method)
  require aim >= 0, aim_per > 0, is_fraction_on_target(batch, method, aim, aim_per)

  claim every limit: Limit {
    if limit != :cream_in_milk {
      stops_every_fraction(batch, method, limit)
        == fraction_breaks(batch, method, aim, aim_per, limit)
    }
  }

  prove every parts: i128 {
    every per: i128 {
      if parts >= 0 and per > 0 and is_fraction_on_target(batch, method, parts, per) {
        every limit: Limit {
          limit == :cream_in_milk
            or fraction_breaks(batch, method, parts, per, limit)
              == fraction_breaks(batch, method, aim, aim_per, limit)
        }
      }
    }
  } by {
    if parts >= 0 and per > 0 and is_fraction_on_target(batch, method, parts, per) {
      target.within_a_thousandth(batch, method, (aim, aim_per), (parts, per))
      limits.breaks_as_the_next(batch, method, aim / aim_per, aim, aim_per)
      limits.breaks_as_the_next(batch, method, aim / aim_per, parts, per)
    }
  }
}

// If the exact amount is more than the milk holds, then so are the others on target, unless the
// most that it holds is one of them.
proof fn cream_runs_out(batch: Batch, aim: i128, aim_per: i128, most: Portion?) {
  spec method = Method.remove_cream
  spec base = batch.base_weight().units

  require has_exact_amount(batch, method), target.exact_fraction(batch, method) == (aim, aim_per)
  require limits.is_where_it_drains(batch, most)

  claim stops_every_fraction(batch, method, :cream_in_milk)
    == (fraction_breaks(batch, method, aim, aim_per, :cream_in_milk)
      and not (most is some(last)
        and is_fraction_on_target(batch, method, base * last.parts, last.per)))

  target.exact_is_on_target(batch, method)
  if limits.is_overdrained(batch, aim, aim_per) and most is some(last) {
    (drained, drained_per) = (i128(base) * last.parts, i128(last.per))
    if is_fraction_on_target(batch, method, drained, drained_per) {
      only_draining_breaks(batch, drained, drained_per)
    } else {
      prove every parts: i128 {
        every per: i128 {
          if parts >= 0 and per > 0 and is_fraction_on_target(batch, method, parts, per) {
            fraction_breaks(batch, method, parts, per, :cream_in_milk)
          }
        }
      } by {
        if parts >= 0 and per > 0 and is_fraction_on_target(batch, method, parts, per) {
          if not limits.is_overdrained(batch, parts, per) {
            target.on_target_between(
              batch,
              method,
              (parts, per),
              (drained, drained_per),
              (aim, aim_per),
            )
          }

          prove limits.is_overdrained(batch, parts, per)
        }
      }
    }
  }
}

// Up to the exact amount, a vat that's on target has run out of neither fat nor protein.
proof fn only_draining_breaks(batch: Batch, parts: Int, per: Int) {
  spec method = Method.remove_cream

  require has_exact_amount(batch, method), is_fraction_on_target(batch, method, parts, per)
  require parts >= 0, target.is_at_most((parts, per), target.exact_fraction(batch, method))

  claim fraction_breaks(batch, method, parts, per, :cream_in_milk)
    == limits.is_overdrained(batch, parts, per)

  target.exact_has_protein(batch, method, parts, per)
}
