// The algebra behind the claims about the limits.
part of limits

// A limit that's broken on the way from an allowed amount to another is still broken there.
pub proof fn stays_broken(batch: Batch, method: Method, allowed: Int, near: Int, far: Int) {
  require is_allowed(batch, method, allowed), allowed <= near <= far or far <= near <= allowed

  claim every limit: Limit {
    if breaks(batch, method, near, limit) { breaks(batch, method, far, limit) }
  }

  prove if breaks(batch, method, near, :cream_in_milk) {
    breaks(batch, method, far, :cream_in_milk)
  }
}

// A limit in whole thousandths can't tell apart the amounts between `below` and the next.
pub proof fn breaks_as_the_next(batch: Batch, method: Method, below: Int, parts: Int, per: Int) {
  require per > 0, below * per < parts < (below + 1) * per

  claim every limit: Limit {
    if limit != :cream_in_milk {
      fraction_breaks(batch, method, parts, per, limit)
        == (breaks(batch, method, below, limit) or breaks(batch, method, below + 1, limit))
    }
  }
}

// The limits that `parts / per` times the base weight breaks, in the terms that the code uses.
proof fn portion_in_closed_form(batch: Batch, method: Method, parts: Int, per: Int) {
  require parts >= 0, per > 0

  spec base = batch.base_weight().units
  spec amount = parts * base
  spec milk = per + parts * batch.milk_slope(method)
  claim fraction_breaks(batch, method, amount, per, :milk_on_hand)
    == (amount * batch.milk_slope(method) > per * spare_milk(batch))
  claim fraction_breaks(batch, method, amount, per, :vat_capacity)
    == (amount * batch.vat_slope(method, 1, 1) > per * room(batch))
  claim fraction_breaks(batch, method, amount, per, :cream_in_milk)
    == (method == :remove_cream and not milk_holds(batch, milk, parts))

  if method == :remove_cream {
    fat = milk * batch.milk.fat.units - parts * batch.cream.fat.units
    protein = milk * batch.milk.protein.units - parts * batch.cream.protein.units
    prove along(final_fat(batch, method, 0), final_fat(batch, method, 1), amount, per) == base * fat
    prove along(final_protein(batch, method, 0), final_protein(batch, method, 1), amount, per)
      == base * protein
    prove along(final_weight(batch, method, 0), final_weight(batch, method, 1), amount, per)
      == base * (milk - parts)
  }
}

// Neither adding to some milk nor removing cream that it holds makes a vat that can't exist.
pub proof fn vat_can_exist(batch: Batch, method: Method, amount: Int) {
  require is_allowed(batch, method, amount), milk_used(batch, method, amount) >= 0

  claim can_exist(
    final_weight(batch, method, amount),
    final_fat(batch, method, amount),
    final_protein(batch, method, amount),
  )
}
