test "a fraction isn't rounded to find a sign" {
  amount = Fraction { parts: each(0..=7), per: 3 }
  (base, slope) = (each(-5..=5), each(-2..=2))
  expect is_positive_at(amount, base, slope) == (3 * base + slope * amount.parts > 0)
}

test "a product that's too large for an i128 still has its sign" {
  huge = Fraction { parts: 1 << 120, per: 1 }
  expect is_positive_at(huge, -(1 << 120), 1 << 54)
  expect not is_positive_at(huge, 1 << 120, -(1 << 54))
}
