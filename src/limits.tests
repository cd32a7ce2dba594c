import ./amount { as_fraction }
import ./samples { cheddar }

test "the milk holds cream until one of its parts runs out" {
  // The milk has 38 kg of fat, 32 kg of protein and 930 kg of the rest.
  expect cream_held(cheddar(), 1_000_000) == 95_000
  expect cream_held(Batch { ..cheddar(), cream: Makeup { fat: 4, protein: 8 } }, 1_000_000)
    == 400_000
  expect cream_held(Batch { ..cheddar(), cream: Makeup { fat: 0, protein: 0 } }, 1_000_000)
    == 930_000
}

test "more milk holds more cream, even if it's more than a weight can be" {
  expect cream_held(cheddar(), 1_213_824) == 115_313
  expect cream_held(cheddar(), 1000 << 116) == 95 << 116
}

test "a limit may be reached, but not passed" {
  expect broken_by(cheddar(), :remove_cream, as_fraction(95_000)).is_empty()
  expect broken_by(cheddar(), :remove_cream, as_fraction(95_001)) == [:cream_in_milk]
  expect broken_by(cheddar(), :add_skim, as_fraction(200_000)).is_empty()
  expect broken_by(cheddar(), :add_skim, as_fraction(200_001)) == [:skim_on_hand, :vat_capacity]
}

test "a third of a thousandth is enough to pass a limit" {
  expect broken_by(cheddar(), :remove_cream, Fraction { parts: 285_000, per: 3 }).is_empty()
  expect broken_by(cheddar(), :remove_cream, Fraction { parts: 285_001, per: 3 })
    == [:cream_in_milk]
}

test "skim is limited by the smaller of the stock and the room" {
  expect allowed_amounts(Batch { ..cheddar(), skim_on_hand: 50 }, :add_skim)
    == Span { low: 0, high: 50_000 }
  expect allowed_amounts(Batch { ..cheddar(), vat_capacity: 1030 }, :add_skim)
    == Span { low: 0, high: 30_000 }
}

test "milk that doesn't fit has to lose cream" {
  overfull = Batch { ..cheddar(), vat_capacity: 990 }
  expect allowed_amounts(overfull, :remove_cream) == Span { low: 10_000, high: 95_000 }
  expect allowed_amounts(overfull, :add_skim) is none
}
