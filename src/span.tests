test "keeps just the amounts that meet the condition" {
  base = each(-13..=13)
  slope = each(-3..=3)
  kept = [2, 3, 4, 5].filter(amount => base + slope * amount >= 0)
  narrowed = Span { low: 2, high: 5 }.where_not_negative(base, slope)
  expect narrowed?.low == kept.first()
  expect narrowed?.high == kept.last()
}

test "a span with no end gets one only from a falling condition" {
  endless = Span { low: 2, high: none }
  expect endless.where_not_negative(-(1 << 100), 4) == Span { low: 1 << 98, high: none }
  expect endless.where_not_negative(0, 0) == endless
  expect endless.where_not_negative(13, -3) == Span { low: 2, high: 4 }
  expect endless.where_not_negative(5, -3) is none
}
