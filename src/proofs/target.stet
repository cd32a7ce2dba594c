// The algebra behind the claims about the target.
part of target

// The miss grows on each side of the exact amount.
proof fn miss_grows(batch: Batch, method: Method, exact: Int, near: Int, far: Int) {
  require has_exact_amount(batch, method)
  require is_nearest(batch, method, exact), exact <= near <= far or far <= near <= exact
  require exact >= 0,
    far >= 0,
    is_weighable(batch, exact),
    is_weighable(batch, near),
    is_weighable(batch, far)

  claim is_as_good(batch, method, near, far)

  miss_changes_evenly(batch, method, exact, near)
  miss_changes_evenly(batch, method, exact, far)
  slope = miss_per_thousandth(batch, method)
  grows_outward(miss(batch, method, exact), slope, step_size(batch), near - exact, far - exact)
}

// This is a lemma of its own since it's slow to prove among facts about whole steps.
proof fn miss_changes_evenly(batch: Batch, method: Method, from: Int, to: Int) {
  claim miss(batch, method, to)
    == miss(batch, method, from) + (to - from) * miss_per_thousandth(batch, method)
}

// A line that's within half a step of its root only gets further from it, a step or more away.
proof fn grows_outward(at_first: Int, slope: Int, step: Int, near: Int, far: Int) {
  require step > 0,
    slope != 0,
    2 * abs(at_first) <= step * abs(slope),
    0 <= near <= far or far <= near <= 0
  require near == 0 or abs(near) >= step, far == 0 or abs(far) >= step

  claim abs(at_first + near * slope) <= abs(at_first + far * slope)

  // The only tie is from just halfway.
  claim if near != far and abs(at_first + near * slope) == abs(at_first + far * slope) {
    near == 0 and 2 * abs(at_first) == step * abs(slope)
  }
}

// From an amount that's on target, a step toward the best one is on target too, and is better.
pub proof fn next_is_better(batch: Batch, method: Method, best: i128, from: i128, next: i128) {
  require is_best(batch, method, best), is_step_on_target(batch, method, from)
  require is_weighable(batch, next), abs(next - from) == step_size(batch)
  require from < next <= best or best <= next < from

  claim is_on_target(batch, method, next)
  claim not is_as_good(batch, method, from, next)

  stays_on_target(batch, method, min(from, best), next, max(from, best))
  prove is_as_good(batch, method, best, from)
  miss_changes_evenly(batch, method, from, next)
  miss_changes_evenly(batch, method, next, best)
  prove is_even_steps(batch, from) != is_even_steps(batch, next)
  if has_exact_amount(batch, method) and next != best {
    slope = miss_per_thousandth(batch, method)
    prove if (next - from) * slope > 0 {
      (best - next) * slope > 0
    } else {
      (next - from) * slope < 0 and (best - next) * slope < 0
    }
  }
}

// An amount is on target if it's between two that are.
proof fn stays_on_target(batch: Batch, method: Method, low: i128, middle: i128, high: i128) {
  require 0 <= low <= middle <= high
  require is_on_target(batch, method, low), is_on_target(batch, method, high)

  claim is_on_target(batch, method, middle)

  is_linear(batch, method, low)
  is_linear(batch, method, high)
  (first, last) = (Fraction { parts: low, per: 1 }, Fraction { parts: high, per: 1 })
  whole_between(batch, method, first, middle, last)
}

// With no exact amount, the vat can't pass through the tolerance between two thousandths. So if a
// fraction is on target, then so is a whole number, unless that would crowd the milk out of a fill.
pub proof fn fractions_add_nothing(batch: Batch, method: Method, amount: Fraction) {
  require not has_exact_amount(batch, method), not displaces_milk(batch, method)
  require is_fraction_on_target(batch, method, amount)

  claim is_on_target(batch, method, 0) or is_on_target(batch, method, amount.parts)

  is_linear(batch, method, amount.parts)
  fat = final_fat(batch, method, 0)
  at_first = miss(batch, method, 0)
  slope = miss_per_thousandth(batch, method)
  if at_first > allowed_miss * fat {
    stays_within(fat, fat_per_thousandth(batch, method), at_first, slope, amount)
  } else if at_first < -allowed_miss * fat {
    stays_within(fat, fat_per_thousandth(batch, method), -at_first, -slope, amount)
  }
}

// A ratio that starts too high, comes within the tolerance and never falls to the target, stays
// within it.
proof fn stays_within(fat: Int, fat_rise: Int, excess: Int, excess_rise: Int, amount: Fraction) {
  require fat >= 0, excess > allowed_miss * fat, scaled_at(amount, fat, fat_rise) > 0
  require scaled_at(amount, excess, excess_rise) <= allowed_miss * scaled_at(amount, fat, fat_rise)
  require excess_rise >= 0 or excess_rise * fat >= excess * fat_rise

  claim fat + amount.parts * fat_rise > 0
  claim 0 <= excess + amount.parts * excess_rise <= allowed_miss * (fat + amount.parts * fat_rise)

  if excess_rise < 0 {
    // Unless the fat rises, the ratio would only have risen, and never come within the tolerance.
    prove scaled_at(amount, excess, excess_rise) * fat >= excess * scaled_at(amount, fat, fat_rise)
      or fat_rise > 0
  }
}

// The same for a fill, where less milk keeps the vat on target. So a trace of milk does, and so
// does the last thousandth, unless the fraction is beyond it.
pub proof fn less_milk_will_do(batch: Batch, method: Method, amount: Fraction) {
  require is_fraction_on_target(batch, method, amount), displaces_milk(batch, method)
  require not has_exact_amount(batch, method), not is_on_target(batch, method, 0)

  spec fill = batch.base_weight().units
  claim is_fraction_on_target(batch, method, nearly_all(batch))
  claim is_on_target(batch, method, fill - 1) or amount.parts > (fill - 1) * amount.per

  stream = batch.stream(method)
  in_milk = protein_surplus(batch.milk, batch.target_ratio.units)
  in_stream = protein_surplus(stream, batch.target_ratio.units)
  (milk_fat, stream_fat) = (batch.milk.fat.units, stream.fat.units)
  opposites_meet(batch, method)
  is_a_blend(batch, method, Fraction { parts: 0, per: 1 })
  is_a_blend(batch, method, Fraction { parts: fill - 1, per: 1 })
  is_a_blend(batch, method, nearly_all(batch))
  is_a_blend(batch, method, amount)
  is_linear(batch, method, fill - 1)
  milk = amount.per * fill - amount.parts
  thinner_blends(milk_fat, in_milk, stream_fat, in_stream, milk, amount.parts, fill)
}

// A fill is a blend of the milk and what's added.
proof fn is_a_blend(batch: Batch, method: Method, amount: Fraction) {
  require displaces_milk(batch, method)

  spec added = amount.parts
  spec milk = amount.per * batch.base_weight().units - added
  spec stream = batch.stream(method)
  spec ratio = batch.target_ratio.units
  claim is_fraction_on_target(batch, method, amount)
    == (milk > 0
      and is_within(
        milk * batch.milk.fat.units + added * stream.fat.units,
        milk * protein_surplus(batch.milk, ratio) + added * protein_surplus(stream, ratio),
      ))

  prove scaled_at(amount, miss(batch, method, 0), miss_per_thousandth(batch, method))
    == milk * protein_surplus(batch.milk, ratio) + added * protein_surplus(stream, ratio)
}

// If the milk is on one side of the target and what's added is on the other, some blend is exact.
proof fn opposites_meet(batch: Batch, method: Method) {
  require displaces_milk(batch, method), not has_exact_amount(batch, method)

  spec in_milk = protein_surplus(batch.milk, batch.target_ratio.units)
  spec in_stream = protein_surplus(batch.stream(method), batch.target_ratio.units)
  claim not (in_milk < 0 < in_stream) and not (in_stream < 0 < in_milk)

  in_closed_form(batch, method)
  fill = batch.base_weight().units
  (at_first, slope) = (miss(batch, method, 0), miss_per_thousandth(batch, method))
  prove slope == in_stream - in_milk
  prove milk_per_thousandth(batch, method) == -1
  cross = in_stream * batch.milk.fat.units - in_milk * batch.stream(method).fat.units
  if in_milk < 0 < in_stream {
    prove cross > 0
    prove root_uses_milk(batch, method)
  } else if in_stream < 0 < in_milk {
    prove cross < 0
    prove abs(slope) * fill - abs(at_first) == -fill * in_stream
    prove root_uses_milk(batch, method)
  }
}

// If milk that's off target blends to within the tolerance from one side, it does with less milk.
proof fn thinner_blends(
  milk_fat: Int,
  in_milk: Int,
  stream_fat: Int,
  in_stream: Int,
  milk: Int,
  added: Int,
  fill: Int,
) {
  require milk_fat >= 0, stream_fat >= 0, milk > 0, added >= 0, fill > 0, abs(in_milk) <= dilution
  require not is_within(milk_fat, in_milk)
  require not (in_milk < 0 < in_stream), not (in_stream < 0 < in_milk)
  require is_within(milk * milk_fat + added * stream_fat, milk * in_milk + added * in_stream)

  claim is_within(
    fill * milk_fat + fill * dilution * stream_fat,
    fill * in_milk + fill * dilution * in_stream,
  )
  claim if added <= milk * (fill - 1) {
    is_within(milk_fat + (fill - 1) * stream_fat, in_milk + (fill - 1) * in_stream)
  }

  prove added > 0
  prove is_within(stream_fat, in_stream)
  prove is_within(milk_fat + dilution * stream_fat, in_milk + dilution * in_stream)
}

// With no exact amount, the ratio never crosses the target. So every amount moves it the way that
// the first thousandth does.
pub proof fn keeps_direction(batch: Batch, method: Method, amount: Int) {
  require amount > 0, milk_used(batch, method, amount) > 0, final_fat(batch, method, amount) > 0
  require not has_exact_amount(batch, method), not is_on_target(batch, method, 0)

  claim is_further_off(batch, method, amount) == starts_away(batch, method)

  is_linear(batch, method, amount)

  // A fill may have a root, but only beyond the amounts that use some milk.
  (at_first, slope) = (miss(batch, method, 0), miss_per_thousandth(batch, method))
  if slope != 0 and not root_uses_milk(batch, method) {
    prove milk_per_thousandth(batch, method) == -1 and amount < milk_used(batch, method, 0)
  }

  never_crosses(
    final_fat(batch, method, 0),
    fat_per_thousandth(batch, method),
    at_first,
    slope,
    amount,
  )
}

// With no root on the way, the miss keeps its sign, so the ratio moves as it does at first.
proof fn never_crosses(fat: Int, fat_rise: Int, at_first: Int, slope: Int, amount: Int) {
  spec rise = slope * fat - at_first * fat_rise

  require amount > 0, fat >= 0, fat + amount * fat_rise > 0, fat == 0 or at_first != 0
  require amount * abs(slope) < abs(at_first)
    or not ((at_first <= 0 and slope > 0 and rise > 0)
      or (at_first >= 0 and slope < 0 and rise < 0))

  claim (abs(at_first + amount * slope) * fat > abs(at_first) * (fat + amount * fat_rise))
    == (fat > 0 and ((at_first > 0 and rise > 0) or (at_first < 0 and rise < 0)))
}

// With no exact amount, more is closer just when the method starts toward the target.
pub proof fn creeps_closer(batch: Batch, method: Method, less: Int, more: Int) {
  require not has_exact_amount(batch, method), 0 <= less < more
  require is_on_target(batch, method, less), is_on_target(batch, method, more)

  claim is_closer(batch, method, more, less) == starts_toward(batch, method)

  keeps_side(batch, method, less)
  keeps_side(batch, method, more)
  ratio_rises_evenly(batch, method, less, more)
}

// With no exact amount, the vat stays on the milk's side of the target.
proof fn keeps_side(batch: Batch, method: Method, amount: Int) {
  require not has_exact_amount(batch, method), amount >= 0, is_on_target(batch, method, amount)

  claim if miss(batch, method, 0) > 0 { miss(batch, method, amount) > 0 }
  claim if miss(batch, method, 0) < 0 { miss(batch, method, amount) < 0 }
  claim if miss(batch, method, 0) == 0 { drift(batch, method) == 0 }

  is_linear(batch, method, amount)
  (at_first, slope) = (miss(batch, method, 0), miss_per_thousandth(batch, method))
  if at_first == 0 {
    prove root_uses_milk(batch, method) or slope == 0
  } else if at_first * miss(batch, method, amount) <= 0 {
    crosses(
      final_fat(batch, method, 0),
      final_fat(batch, method, amount),
      at_first,
      slope,
      drift(batch, method),
      amount,
    )
    milk = milk_used(batch, method, 0)
    prove milk > 0
      and (milk_per_thousandth(batch, method) >= 0
        or (milk_per_thousandth(batch, method) == -1 and milk > amount))
    prove root_uses_milk(batch, method)
  }
}

// A miss that has changed its sign met a root on the way, and the ratio was moving toward it.
proof fn crosses(fat: Int, last_fat: Int, at_first: Int, slope: Int, rise: Int, amount: Int) {
  require fat >= 0, last_fat > 0, amount >= 0, at_first != 0
  require at_first * (at_first + amount * slope) <= 0
  require (at_first + amount * slope) * fat - at_first * last_fat == amount * rise

  claim abs(at_first) <= amount * abs(slope)
  claim (at_first < 0 and slope > 0 and rise > 0) or (at_first > 0 and slope < 0 and rise < 0)
}

// Of two amounts on the same side of the best one, the nearer to the exact amount is no further
// off.
pub proof fn nearer_is_closer(batch: Batch, method: Method, best: Int, near: Int, far: Int) {
  require has_exact_amount(batch, method), best < min(near, far) or best > max(near, far)
  require is_on_target(batch, method, near), is_on_target(batch, method, far)
  require is_as_good(batch, method, best, near), is_as_good(batch, method, best, far)
  require is_as_good(batch, method, near, far)

  claim not is_closer(batch, method, far, near)

  miss_changes_evenly(batch, method, best, far)
  miss_changes_evenly(batch, method, near, far)
  ratio_rises_evenly(batch, method, near, far)
  (at_near, at_far) = (miss(batch, method, near), miss(batch, method, far))
  prove 0 < at_near <= at_far or at_far <= at_near < 0
  prove if at_near > 0 { (far - near) * drift(batch, method) >= 0 }
  prove if at_near < 0 { (far - near) * drift(batch, method) <= 0 }
}

// The rise in the ratio from one amount to another, multiplied by the fat of both.
proof fn ratio_rises_evenly(batch: Batch, method: Method, from: Int, to: Int) {
  claim miss(batch, method, to) * final_fat(batch, method, from)
      - miss(batch, method, from) * final_fat(batch, method, to)
    == (to - from) * drift(batch, method)

  is_linear(batch, method, from)
  is_linear(batch, method, to)
}

// A fraction is on target if it's between two that are.
pub proof fn on_target_between(
  batch: Batch,
  method: Method,
  low: Fraction,
  middle: Fraction,
  high: Fraction,
) {
  require is_at_most(low, middle), is_at_most(middle, high)
  require is_fraction_on_target(batch, method, low)
  require is_fraction_on_target(batch, method, high)

  claim is_fraction_on_target(batch, method, middle)

  (fat, fat_rise) = (final_fat(batch, method, 0), fat_per_thousandth(batch, method))
  (off_by, rise) = (miss(batch, method, 0), miss_per_thousandth(batch, method))
  keeps_sign(milk_used(batch, method, 0), milk_per_thousandth(batch, method), low, middle, high)
  keeps_sign(fat, fat_rise, low, middle, high)
  keeps_sign(allowed_miss * fat - off_by, allowed_miss * fat_rise - rise, low, middle, high)
  keeps_sign(allowed_miss * fat + off_by, allowed_miss * fat_rise + rise, low, middle, high)
}

// A line that's above zero at two fractions is above it between them.
proof fn keeps_sign(at_first: Int, slope: Int, low: Fraction, middle: Fraction, high: Fraction) {
  require is_at_most(low, middle), is_at_most(middle, high)

  spec least = min(scaled_at(low, at_first, slope), scaled_at(high, at_first, slope))
  claim if least >= 0 { scaled_at(middle, at_first, slope) >= 0 }
  claim if least > 0 { scaled_at(middle, at_first, slope) > 0 }

  lowest = if slope >= 0 { low } else { high }
  rise = slope * (middle.parts * lowest.per - lowest.parts * middle.per)
  prove scaled_at(middle, at_first, slope) * lowest.per
    == scaled_at(lowest, at_first, slope) * middle.per + rise
}

// If no thousandth is on target, the fractions that are all lie between the same two.
pub proof fn within_a_thousandth(batch: Batch, method: Method, first: Fraction, other: Fraction) {
  require is_no_thousandth_on_target(batch, method)
  require is_fraction_on_target(batch, method, first), is_fraction_on_target(batch, method, other)

  spec below = first.parts / first.per
  claim below * first.per < first.parts < (below + 1) * first.per
  claim below * other.per < other.parts < (below + 1) * other.per

  if below * first.per == first.parts { whole_between(batch, method, first, below, first) }
  if other.parts <= below * other.per { whole_between(batch, method, other, below, first) }
  if other.parts >= (below + 1) * other.per {
    whole_between(batch, method, first, below + 1, other)
  }
}

// A whole number of thousandths is on target if it's between two fractions that are.
proof fn whole_between(batch: Batch, method: Method, low: Fraction, amount: Int, high: Fraction) {
  require low.parts <= amount * low.per, amount * high.per <= high.parts
  require is_fraction_on_target(batch, method, low), is_fraction_on_target(batch, method, high)

  claim 0 <= amount <= high.parts and is_on_target(batch, method, amount)

  is_linear(batch, method, amount)
  on_target_between(batch, method, low, Fraction { parts: amount, per: 1 }, high)
}

proof fn is_linear(batch: Batch, method: Method, amount: Int) {
  claim final_fat(batch, method, amount)
    == final_fat(batch, method, 0) + amount * fat_per_thousandth(batch, method)
  claim miss(batch, method, amount)
    == miss(batch, method, 0) + amount * miss_per_thousandth(batch, method)
  claim drift(batch, method)
    == miss_per_thousandth(batch, method) * final_fat(batch, method, 0)
      - miss(batch, method, 0) * fat_per_thousandth(batch, method)
}

// The balances, in the terms that the code uses.
proof fn in_closed_form(batch: Batch, method: Method) {
  spec base = batch.base_weight().units
  spec stream = batch.stream(method)
  spec in_milk = protein_surplus(batch.milk, batch.target_ratio.units)
  spec in_stream = protein_surplus(stream, batch.target_ratio.units)
  claim milk_used(batch, method, 0) == base
    and milk_per_thousandth(batch, method) == batch.milk_slope(method)
  claim miss(batch, method, 0) == base * in_milk
  claim miss_per_thousandth(batch, method) == surplus_slope(batch, method, batch.target_ratio.units)
  claim drift(batch, method)
    == method.sign * base * (in_stream * batch.milk.fat.units - in_milk * stream.fat.units)
}

// The same, for whether the root uses some milk.
proof fn root_in_closed_form(batch: Batch, method: Method) {
  spec in_milk = protein_surplus(batch.milk, batch.target_ratio.units)
  spec slope = surplus_slope(batch, method, batch.target_ratio.units)
  spec milk = abs(slope) + abs(in_milk) * batch.milk_slope(method)
  spec base = batch.base_weight().units
  claim abs(miss(batch, method, 0)) == base * abs(in_milk)
  claim root_uses_milk(batch, method) == (milk > 0)

  in_closed_form(batch, method)
}

// The protein doesn't run out on the way to the exact amount.
pub proof fn exact_has_protein(batch: Batch, method: Method, amount: Fraction, exact: Fraction) {
  require is_exact(batch, method, exact), is_at_most(amount, exact)

  spec at_first = final_protein(batch, method, 0)
  spec rise = final_protein(batch, method, 1) - at_first
  claim scaled_at(amount, at_first, rise) >= 0

  exact_is_on_target(batch, method, exact)
  fat = scaled_at(exact, final_fat(batch, method, 0), fat_per_thousandth(batch, method))
  prove ratio_scale * scaled_at(exact, at_first, rise) == batch.target_ratio.units * fat
  keeps_sign(at_first, rise, Fraction { parts: 0, per: 1 }, amount, exact)
}

// The exact amount gives the target, and leaves some milk and some fat.
pub proof fn exact_is_on_target(batch: Batch, method: Method, exact: Fraction) {
  require is_exact(batch, method, exact)

  claim is_fraction_on_target(batch, method, exact)

  is_linear(batch, method, 0)
}
