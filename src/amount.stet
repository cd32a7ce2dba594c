// The weights that are worked out, as opposed to the Weights that a batch gives. They count
// thousandths of the batch's unit, and may be far more than a Weight can hold.

// Use this for an amount of cream or skim to remove or add. Its bound leaves room to work out the
// milk and the vat that go with it.
pub type Amount = i128 where 0 <= it <= 1 << 120

// Use this for any other weight, such as that milk or that vat. It has no room to spare, so it's
// only compared, divided or printed.
pub type WeightUnits = i128 where it >= 0

// An amount of cream or skim that isn't rounded. It's `parts / per` thousandths.
pub data Fraction { parts: i128, per: i128 } where parts >= 0, per > 0

// Claims range over every Fraction. Those that the code works out leave room for its arithmetic.
pub type SmallFraction = Fraction where it.parts <= 1 << 120 and it.per <= 1 << 62

pub fn as_fraction(amount: Amount) -> SmallFraction { Fraction { parts: amount, per: 1 } }

// Says whether `base + slope * amount` is above zero. That sum may be too large to work out.
pub fn is_positive_at(amount: SmallFraction, base: i128, slope: Int) -> Bool {
  require -(1 << 120) <= base <= 1 << 120, -(1 << 62) <= slope <= 1 << 62

  claim result == (scaled_at(amount, base, slope) > 0)

  if base > 0 and slope >= 0 { return true }
  if base <= 0 and slope <= 0 { return false }
  root = Fraction { parts: base.abs(), per: slope.abs() }
  if slope > 0 { is_less(root, amount) } else { is_less(amount, root) }
}

// The whole thousandths are compared first, since multiplying across could overflow.
fn is_less(low: SmallFraction, high: SmallFraction) -> Bool {
  claim result == not is_at_most(high, low)

  (low_whole, high_whole) = (low.parts / low.per, high.parts / high.per)
  if low_whole != high_whole { return low_whole < high_whole }
  low.parts % low.per * high.per < high.parts % high.per * low.per
}

// Returns `base + slope * amount`, multiplied by the amount's `per` so as to stay whole.
pub spec fn scaled_at(amount: Fraction, base: Int, slope: Int) -> Int {
  amount.per * base + amount.parts * slope
}

pub spec fn is_at_most(low: Fraction, high: Fraction) -> Bool {
  low.parts * high.per <= high.parts * low.per
}
