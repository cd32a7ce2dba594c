// The algebra behind the claims about the limits.
part of limits

// A limit that's broken on the way from an allowed amount to another is still broken there.
pub proof fn stays_broken(batch: Batch, method: Method, allowed: Int, near: Int, far: Int) {
  require is_allowed(batch, method, allowed), allowed <= near <= far or far <= near <= allowed

  claim every limit: Limit {
    if breaks(batch, method, near, limit) { breaks(batch, method, far, limit) }
  }

  prove if breaks(batch, method, near, :cream_in_milk) {
    breaks(batch, method, far, :cream_in_milk)
  }
}

// A limit in whole thousandths can't tell apart the amounts between `below` and the next.
pub proof fn breaks_as_the_next(batch: Batch, method: Method, below: Int, amount: Fraction) {
  require below * amount.per < amount.parts < (below + 1) * amount.per

  claim every limit: Limit {
    if limit != :cream_in_milk {
      fraction_breaks(batch, method, amount, limit)
        == (breaks(batch, method, below, limit) or breaks(batch, method, below + 1, limit))
    }
  }
}

// Neither adding to some milk nor removing cream that it holds makes a vat that can't exist.
pub proof fn vat_can_exist(batch: Batch, method: Method, amount: Int) {
  require is_allowed(batch, method, amount), milk_used(batch, method, amount) >= 0

  claim can_exist(
    final_weight(batch, method, amount),
    final_fat(batch, method, amount),
    final_protein(batch, method, amount),
  )
}
