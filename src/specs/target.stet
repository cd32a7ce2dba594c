// The terms that the claims about the target are written in.
part of target

// A ratio is counted in ten-thousandths, and 50 of those are the tolerance of 0.005. These are
// spelled out, so that the claims don't share a slip in `one` or `tolerance` with the code.
const ratio_scale = 10_000
const allowed_miss = 50

// The vat is on target if it has some milk and some fat, and protein / fat is within 0.005 of the
// target.
pub spec fn is_on_target(batch: Batch, method: Method, amount: Int) -> Bool {
  milk_used(batch, method, amount) > 0
    and is_within(final_fat(batch, method, amount), miss(batch, method, amount))
}

spec fn is_within(fat: Int, off_by: Int) -> Bool {
  fat > 0 and -allowed_miss * fat <= off_by <= allowed_miss * fat
}

// An amount of 0 leaves the milk untouched by any method, so it doesn't matter which this names.
pub spec fn is_untouched_milk_on_target(batch: Batch) -> Bool { is_on_target(batch, :add_skim, 0) }

// The same as `is_on_target`, for an amount that isn't rounded.
pub spec fn is_fraction_on_target(batch: Batch, method: Method, amount: Fraction) -> Bool {
  milk = scaled_at(amount, milk_used(batch, method, 0), milk_per_thousandth(batch, method))
  fat = scaled_at(amount, final_fat(batch, method, 0), fat_per_thousandth(batch, method))
  off_by = scaled_at(amount, miss(batch, method, 0), miss_per_thousandth(batch, method))
  milk > 0 and is_within(fat, off_by)
}

// This is protein / fat - target, multiplied by the fat so as to stay whole.
pub spec fn miss(batch: Batch, method: Method, amount: Int) -> Int {
  ratio_scale * final_protein(batch, method, amount)
    - batch.target_ratio.units * final_fat(batch, method, amount)
}

// The amount can be weighed out, and puts the vat on target.
pub spec fn is_step_on_target(batch: Batch, method: Method, amount: Int) -> Bool {
  amount >= 0 and is_weighable(batch, amount) and is_on_target(batch, method, amount)
}

// The best amount is a step that's on target, and as good as any other.
pub spec fn is_best(batch: Batch, method: Method, amount: Int) -> Bool {
  is_step_on_target(batch, method, amount) and every other: i128 {
    if is_step_on_target(batch, method, other) { is_as_good(batch, method, amount, other) }
  }
}

// Of two amounts, the better is the nearer to the exact amount, or the smaller if there's none. The
// miss is in proportion to that distance. If they're equally near, it's the even number of steps.
pub spec fn is_as_good(batch: Batch, method: Method, amount: Int, other: Int) -> Bool {
  if has_exact_amount(batch, method) {
    (gap, other_gap) = (abs(miss(batch, method, amount)), abs(miss(batch, method, other)))
    gap < other_gap or amount == other or (gap == other_gap and is_even_steps(batch, amount))
  } else {
    amount <= other
  }
}

spec fn is_even_steps(batch: Batch, amount: Int) -> Bool { amount / step_size(batch) % 2 == 0 }

// These three say that nothing puts the vat on target, even without the limits, each at a finer
// grain than the last. The first is for whole steps.
pub spec fn is_no_step_on_target(batch: Batch, method: Method) -> Bool {
  every amount: i128 { not is_step_on_target(batch, method, amount) }
}

// The same, for whole thousandths.
pub spec fn is_no_thousandth_on_target(batch: Batch, method: Method) -> Bool {
  every amount: i128 {
    if amount >= 0 { not is_on_target(batch, method, amount) }
  }
}

// The same, however finely the amount is weighed.
pub spec fn is_no_fraction_on_target(batch: Batch, method: Method) -> Bool {
  every amount: Fraction { not is_fraction_on_target(batch, method, amount) }
}

// What's added takes the place of some milk.
pub spec fn displaces_milk(batch: Batch, method: Method) -> Bool {
  batch.fill_weight is not none and method != :remove_cream
}

// The miss is linear in the amount. This says that it has one root, that the root isn't negative,
// and that the vat has some milk there, and some fat, which comes to `drift / miss_per_thousandth`.
pub spec fn has_exact_amount(batch: Batch, method: Method) -> Bool {
  at_first = miss(batch, method, 0)
  slope = miss_per_thousandth(batch, method)
  is_a_root = (at_first <= 0 and slope > 0 and drift(batch, method) > 0)
    or (at_first >= 0 and slope < 0 and drift(batch, method) < 0)
  is_a_root and root_uses_milk(batch, method)
}

spec fn root_uses_milk(batch: Batch, method: Method) -> Bool {
  abs(miss_per_thousandth(batch, method)) * milk_used(batch, method, 0)
      + abs(miss(batch, method, 0)) * milk_per_thousandth(batch, method)
    > 0
}

// There's such a root, and this is it.
pub spec fn is_exact(batch: Batch, method: Method, amount: Fraction) -> Bool {
  has_exact_amount(batch, method)
    and amount.parts == abs(miss(batch, method, 0))
    and amount.per == abs(miss_per_thousandth(batch, method))
}

// The balance is exact within half a step of `amount`, and just that far only from an even one.
pub spec fn is_nearest(batch: Batch, method: Method, amount: Int) -> Bool {
  gap = 2 * abs(miss(batch, method, amount))
  per_step = abs(miss_per_step(batch, method))
  gap < per_step or (gap == per_step and is_even_steps(batch, amount))
}

spec fn miss_per_step(batch: Batch, method: Method) -> Int {
  step_size(batch) * miss_per_thousandth(batch, method)
}

// These three are what each thousandth adds to the miss, the milk used and the vat's fat.
spec fn miss_per_thousandth(batch: Batch, method: Method) -> Int {
  miss(batch, method, 1) - miss(batch, method, 0)
}

spec fn milk_per_thousandth(batch: Batch, method: Method) -> Int {
  milk_used(batch, method, 1) - milk_used(batch, method, 0)
}

spec fn fat_per_thousandth(batch: Batch, method: Method) -> Int {
  final_fat(batch, method, 1) - final_fat(batch, method, 0)
}

// How much the first thousandth raises the ratio, multiplied by the fat before and after it.
spec fn drift(batch: Batch, method: Method) -> Int {
  miss(batch, method, 1) * final_fat(batch, method, 0)
    - miss(batch, method, 0) * final_fat(batch, method, 1)
}

spec fn abs(n: Int) -> Int { max(n, -n) }

// The milk's ratio is too high and the method raises it, or too low and the method lowers it.
spec fn starts_away(batch: Batch, method: Method) -> Bool {
  at_first = miss(batch, method, 0)
  rise = drift(batch, method)
  final_fat(batch, method, 0) > 0 and ((at_first > 0 and rise > 0) or (at_first < 0 and rise < 0))
}

// The milk has too much protein and the method lowers its ratio, or too little and it raises it.
pub spec fn starts_toward(batch: Batch, method: Method) -> Bool {
  at_first = miss(batch, method, 0)
  rise = drift(batch, method)
  (at_first > 0 and rise < 0) or (at_first < 0 and rise > 0)
}

// Says whether `amount` leaves the ratio further from the target than the milk's is.
pub spec fn is_further_off(batch: Batch, method: Method, amount: Int) -> Bool {
  is_closer(batch, method, 0, amount)
}

// Says whether `amount` leaves the ratio closer to the target than `other` does.
pub spec fn is_closer(batch: Batch, method: Method, amount: Int, other: Int) -> Bool {
  abs(miss(batch, method, amount)) * final_fat(batch, method, other)
    < abs(miss(batch, method, other)) * final_fat(batch, method, amount)
}
