// The weights that are worked out, as opposed to the Weights that a batch gives. They count
// thousandths of the batch's unit, and may be far more than a Weight can hold.

// Use this for an amount of cream or skim to remove or add. Its bound leaves room to work out the
// milk and the vat that go with it.
pub type Amount = i128 where 0 <= it <= 1 << 120

// Use this for any other weight, such as that milk or that vat. It has no room to spare, so it's
// only compared, divided or printed.
pub type WeightUnits = i128 where it >= 0

// An amount of cream or skim that isn't rounded. It's `parts / per` thousandths.
pub data Fraction { parts: i128, per: i128 } where parts >= 0, per > 0

// Claims range over every Fraction. Those that the code works out leave room for its arithmetic.
pub type SmallFraction = Fraction where it.parts <= 1 << 120 and it.per <= 1 << 62

// Says whether `base + slope * self` is above zero, even if that's more than an i128 can hold.
pub fn Fraction.makes_positive(self, base: i128, slope: Int) -> Bool {
  require -(1 << 120) <= base <= 1 << 120

  claim result == (scaled_at(self, base, slope) > 0)

  change = @parts.mul_div(slope, @per, :ceiling) else return slope > 0
  change > -base
}

// Returns `base + slope * amount`, multiplied by the amount's `per` so as to stay whole.
pub spec fn scaled_at(amount: Fraction, base: Int, slope: Int) -> Int {
  amount.per * base + amount.parts * slope
}

pub spec fn is_at_most(low: Fraction, high: Fraction) -> Bool {
  low.parts * high.per <= high.parts * low.per
}
