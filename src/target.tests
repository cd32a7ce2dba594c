import ./samples { cheddar }

test "the exact amounts match a hand calculation" {
  // The milk is 0.95 * 38 - 32 = 4.1 kg short of protein. Each kg of cream that's removed makes up
  // 0.95 * 0.4 - 0.02 = 0.36 kg of that, and each kg of skim 0.034 - 0.95 * 0.0005 = 0.033525 kg.
  expect exact_amount(cheddar(), :remove_cream) == 11_389
  expect exact_amount(cheddar(), :add_skim) == 122_297
}

test "only adding cream has an amount for a target below the milk's ratio" {
  richer = Batch { ..cheddar(), target_ratio: 0.7 }
  expect exact_amount(richer, :add_cream) == 20_769  // 5.4 / 0.26 kg
  method: Method = each(:remove_cream, :add_skim)
  expect exact_amount(richer, method) is none
  expect moves_away(richer, method)
  expect not moves_away(cheddar(), method)
}

test "skim can't bring the vat to its own ratio, or past it" {
  lean = Batch { ..cheddar(), target_ratio: each(68, 69) }
  expect exact_amount(lean, :add_skim) is none
  expect not moves_away(lean, :add_skim)
}

test "cream with the milk's own ratio changes nothing" {
  same = Batch { ..cheddar(), cream: Makeup { fat: 38, protein: 32 } }
  expect exact_amount(same, :remove_cream) is none
}

test "the tolerance includes its ends" {
  even = Batch { ..cheddar(), milk: Makeup { fat: 3, protein: 3 } }
  expect is_milk_on_target(Batch { ..even, target_ratio: each(0.995, 1.005) })
  expect not is_milk_on_target(Batch { ..even, target_ratio: each(0.9949, 1.0051) })
}

test "the amounts on target lie around the exact one" {
  // 3.91 / 0.358 = 10.9218 kg gives 0.945, and 4.29 / 0.362 = 11.8508 kg gives 0.955.
  expect amounts_on_target(cheddar(), :remove_cream, Span { low: 0, high: 95_000 })
    == Span { low: 10_922, high: 11_850 }
}
