test "keeps just the amounts that meet the condition" {
  base = each(-13..=13)
  slope = each(-3..=3)
  kept = [2, 3, 4, 5].filter(amount => base + slope * amount >= 0)
  narrowed = Span { low: 2, high: 5 }.where_not_negative(base, slope)
  expect narrowed?.low == kept.first()
  expect narrowed?.high == kept.last()
}
