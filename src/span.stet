// Every condition on an amount of cream or skim is linear in that amount, so the amounts that meet
// them all are one unbroken range. This module narrows such a range, a condition at a time.
import ./amount { Amount }

// The end of a span, with room to round it up to a step.
type End = i128 where 0 <= it <= furthest

const furthest: i128 = 1 << 119

// The amounts from `low` to `high`, including both. With no `high`, they go on forever.
pub data Span { low: End, high: End? } where low <= (high else low)

pub fn Span.has(self, amount: i128) -> Bool {
  claim result == holds(self, amount)

  @low <= amount <= (@high else amount)
}

// Returns the part of the span where `base + slope * amount` isn't negative, or none if it has no
// such part.
pub fn Span.where_not_negative(self, base: i128, slope: Int) -> Span? {
  require -furthest <= base <= furthest

  claim every amount: i128 {
    holds(result, amount) == (holds(self, amount) and base + slope * amount >= 0)
  }

  var low: i128 = @low, high: i128? = @high
  if slope > 0 {
    low = max(low, -base.floor_div(slope))
  } else if slope < 0 {
    most = base.floor_div(-i128(slope))
    high = min(high else most, most)
  } else if base < 0 {
    return none
  }

  if low > (high else low) { return none }
  Span { low, high }
}

// Returns the whole number of steps in the span that's nearest to `aim`, which is one too. Returns
// none if the span falls between two steps.
pub fn Span.nearest_step(self, aim: Amount, step: Int) -> Amount? {
  require step > 0
  proved require aim % step == 0

  claim if result is some(nearest) { holds(self, nearest) and nearest % step == 0 }
  claim every other: i128 {
    if holds(self, other) and other % step == 0 {
      result is some(nearest) and (aim <= nearest <= other or other <= nearest <= aim)
    }
  }

  first = step_up(@low, step)
  high = @high else return max(aim, first)
  if first > high { return none }
  aim.clamp(first, step_down(high, step))
}

// Returns the first whole number of steps from `end` on.
fn step_up(end: End, step: Int) -> Amount {
  require step > 0

  claim result >= end and result % step == 0
  claim every other: i128 {
    if other >= end and other % step == 0 { other >= result }
  }

  step_down(end + step - 1, step)
}

// Returns the last whole number of steps up to `amount`.
fn step_down(amount: Amount, step: Int) -> Amount {
  require step > 0

  claim amount - step < result <= amount and result % step == 0
  claim every other: i128 {
    if 0 <= other <= amount and other % step == 0 { other <= result }
  }

  amount - amount % step
}

// Two different whole numbers of steps are at least a step apart.
pub proof fn steps_apart(low: Int, high: Int, step: Int) {
  require step > 0, 0 <= low < high, low % step == 0, high % step == 0

  claim low + step <= high and (low + step) % step == 0 and (high - step) % step == 0
}

pub spec fn holds(span: Span?, amount: Int) -> Bool {
  span is some(range) and range.low <= amount and if range.high is some(high) { amount <= high }
}
