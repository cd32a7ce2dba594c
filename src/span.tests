test "keeps just the amounts that meet the condition" {
  base = each(-13..=13)
  slope = each(-3..=3)
  kept = [2, 3, 4, 5].filter(amount => base + slope * amount >= 0)
  narrowed = Span { low: 2, high: 5 }.where_not_negative(base, slope)
  expect narrowed?.low == kept.first()
  expect narrowed?.high == kept.last()
}

test "a span with no end gets one only from a falling condition" {
  endless = Span { low: 2, high: none }
  expect endless.where_not_negative(-(1 << 100), 4) == Span { low: 1 << 98, high: none }
  expect endless.where_not_negative(0, 0) == endless
  expect endless.where_not_negative(13, -3) == Span { low: 2, high: 4 }
  expect endless.where_not_negative(5, -3) is none
}

test "finds the nearest step that's in the span" {
  (low, width, step) = (each(0..=7), each(0..=7), each(1..=4))
  aim = each(0..=5) * step
  steps = List.filled_by(width + 1, at => low + at).filter(amount => amount % step == 0)
  expect Span { low, high: low + width }.nearest_step(aim, step).map(amount => Int(amount))
    == steps.min_by(amount => (amount - aim).abs())
}

test "a span with no end always has a step" {
  endless = Span { low: 11, high: none }
  expect endless.nearest_step(0, 5) == 15
  expect endless.nearest_step(500, 5) == 500
}
