// Every condition on an amount of cream or skim is linear in that amount, so the amounts that meet
// them all are one unbroken range. This module narrows such a range, a condition at a time.

// A weight in thousandths.
pub type Amount = Int where it >= 0

// The amounts from `low` to `high`, including both.
pub data Span { low: Amount, high: Amount } where low <= high

// Returns the part of the span where `base + slope * amount` isn't negative, or none if it has no
// such part.
pub fn Span.where_not_negative(self, base: i128, slope: Int) -> Span? {
  require -largest_base <= base <= largest_base

  claim every amount: Int {
    holds(result, amount) == (holds(self, amount) and base + slope * amount >= 0)
  }

  var low = i128(@low), high = i128(@high)
  if slope > 0 {
    low = max(low, -base.floor_div(slope))
  } else if slope < 0 {
    high = min(high, base.floor_div(-i128(slope)))
  } else if base < 0 {
    return none
  }

  if low > high { return none }
  Span { low: Int(low), high: Int(high) }
}

const largest_base: i128 = 1 << 126

pub spec fn holds(span: Span?, amount: Int) -> Bool {
  span is some(range) and range.low <= amount <= range.high
}
