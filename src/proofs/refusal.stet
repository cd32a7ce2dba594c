// The longer steps behind the claims about a refusal.
part of refusal

// If neither a thousandth nor the unrounded amount is on target, then nothing is.
proof fn no_fraction_is_on_target(batch: Batch, method: Method) {
  require is_no_thousandth_on_target(batch, method), target.unrounded_amount(batch, method) is none

  claim is_no_fraction_on_target(batch, method)

  prove every amount: Fraction { not is_fraction_on_target(batch, method, amount) } by {
    if is_fraction_on_target(batch, method, amount) {
      if target.displaces_milk(batch, method) {
        target.less_milk_will_do(batch, method, amount)
      } else {
        target.fractions_add_nothing(batch, method, amount)
      }
    }
  }
}

// With no exact amount, either every mix is further off than the milk, or none is.
proof fn every_mix_moves_alike(batch: Batch, method: Method) {
  require not has_exact_amount(batch, method), not is_on_target(batch, method, 0)

  claim every amount: i128 {
    if is_a_mix(batch, method, amount) {
      is_further_off(batch, method, amount) == target.moves_away(batch, method)
    }
  } by {
    target.keeps_direction(batch, method, amount)
  }
}

// If no thousandth is on target, the fractions that are break the same limits as `aim`, but for the
// cream that the milk holds.
proof fn fractions_break_alike(batch: Batch, method: Method, aim: Fraction) {
  require is_no_thousandth_on_target(batch, method), is_fraction_on_target(batch, method, aim)

  claim every limit: Limit {
    if limit != :cream_in_milk {
      stops_every_fraction(batch, method, limit) == fraction_breaks(batch, method, aim, limit)
    }
  }

  prove every amount: Fraction {
    if is_fraction_on_target(batch, method, amount) {
      every limit: Limit {
        limit == :cream_in_milk
          or fraction_breaks(batch, method, amount, limit)
            == fraction_breaks(batch, method, aim, limit)
      }
    }
  } by {
    target.within_a_thousandth(batch, method, aim, amount)
    limits.breaks_as_the_next(batch, method, aim.parts / aim.per, aim)
    limits.breaks_as_the_next(batch, method, aim.parts / aim.per, amount)
  }
}

// If the exact amount is more than the milk holds, then so are the others on target, unless the
// most that it holds is one of them.
proof fn cream_runs_out(batch: Batch, exact: Fraction, most: Fraction?) {
  spec method = Method.remove_cream

  require is_exact(batch, method, exact), fraction_breaks(batch, method, exact, :cream_in_milk)
  require limits.is_where_it_drains(batch, most)

  claim if most is some(drained) and is_fraction_on_target(batch, method, drained) {
    not fraction_breaks(batch, method, drained, :cream_in_milk)
  } else {
    stops_every_fraction(batch, method, :cream_in_milk)
  }

  target.exact_is_on_target(batch, method, exact)
  if most is some(drained) {
    if is_fraction_on_target(batch, method, drained) {
      only_draining_breaks(batch, drained, exact)
    } else {
      prove every amount: Fraction {
        if is_fraction_on_target(batch, method, amount) {
          fraction_breaks(batch, method, amount, :cream_in_milk)
        }
      } by {
        if not limits.is_overdrained(batch, amount) {
          target.on_target_between(batch, method, amount, drained, exact)
        }
      }
    }
  }
}

// Up to the exact amount, a vat that's on target has run out of neither fat nor protein.
proof fn only_draining_breaks(batch: Batch, amount: Fraction, exact: Fraction) {
  spec method = Method.remove_cream

  require is_exact(batch, method, exact), is_at_most(amount, exact)
  require is_fraction_on_target(batch, method, amount)

  claim fraction_breaks(batch, method, amount, :cream_in_milk)
    == limits.is_overdrained(batch, amount)

  target.exact_has_protein(batch, method, amount, exact)
}
