// The algebra behind the claims about the target.
part of target

// The miss grows on each side of the exact amount.
proof fn miss_grows(batch: Batch, method: Method, exact: Int, near: Int, far: Int) {
  require is_nearest(batch, method, exact), exact <= near <= far or far <= near <= exact

  claim abs(miss(batch, method, near)) <= abs(miss(batch, method, far))

  step = miss_step(batch, method)
  prove miss(batch, method, near) == miss(batch, method, exact) + (near - exact) * step
  prove miss(batch, method, far) == miss(batch, method, near) + (far - near) * step
}

// With no exact amount, the vat can't pass through the tolerance between two steps. So if a
// fraction is on target, then so is a whole number.
pub proof fn fractions_add_nothing(batch: Batch, method: Method, parts: Int, per: Int) {
  require parts >= 0, per > 0, not has_exact_amount(batch, method)

  claim if is_fraction_on_target(batch, method, parts, per) {
    is_on_target(batch, method, 0) or is_on_target(batch, method, parts)
  }

  fat = final_fat(batch, method, 0)
  at_first = miss(batch, method, 0)
  step = miss_step(batch, method)
  if is_fraction_on_target(batch, method, parts, per) {
    if at_first > 50 * fat {
      stays_within(fat, fat_step(batch, method), at_first, step, parts, per)
    } else if at_first < -50 * fat {
      stays_within(fat, fat_step(batch, method), -at_first, -step, parts, per)
    }
  }
}

// A ratio that starts too high, comes within the tolerance and never falls to the target, stays
// within it.
proof fn stays_within(
  fat: Int,
  fat_rise: Int,
  excess: Int,
  excess_rise: Int,
  parts: Int,
  per: Int,
) {
  require parts >= 0, per > 0, fat >= 0, excess > 50 * fat
  require per * fat + parts * fat_rise > 0
  require per * excess + parts * excess_rise <= 50 * (per * fat + parts * fat_rise)
  require excess_rise >= 0 or excess_rise * fat >= excess * fat_rise

  claim fat + parts * fat_rise > 0
  claim 0 <= excess + parts * excess_rise <= 50 * (fat + parts * fat_rise)
}

// With no exact amount, the ratio never crosses the target. So every amount moves it the way that
// the first thousandth does.
pub proof fn keeps_direction(batch: Batch, method: Method, amount: Int) {
  require amount > 0, milk_used(batch, method, amount) > 0, final_fat(batch, method, amount) > 0
  require not has_exact_amount(batch, method), not is_on_target(batch, method, 0)

  claim is_further_off(batch, method, amount) == starts_away(batch, method)

  is_linear(batch, method, amount)
  before = miss(batch, method, 0) * final_fat(batch, method, amount)
  after = miss(batch, method, amount) * final_fat(batch, method, 0)
  prove after - before == amount * drift(batch, method)
}

proof fn is_linear(batch: Batch, method: Method, amount: Int) {
  claim final_fat(batch, method, amount)
    == final_fat(batch, method, 0) + amount * fat_step(batch, method)
  claim miss(batch, method, amount) == miss(batch, method, 0) + amount * miss_step(batch, method)
  claim drift(batch, method)
    == miss_step(batch, method) * final_fat(batch, method, 0)
      - miss(batch, method, 0) * fat_step(batch, method)
}
