import ./samples { cheddar }

test "protein leaves with the cream" {
  // 10 kg of cream takes 4 kg of the 38 kg of fat, and 0.2 kg of the 32 kg of protein.
  expect vat_after(cheddar(), :remove_cream, 10)
    == Contents { weight: 990_000, fat: 34_000 * whole, protein: 31_800 * whole }
}

test "fat arrives with the skim" {
  expect vat_after(cheddar(), :add_skim, 100)
    == Contents { weight: 1_100_000, fat: 38_050 * whole, protein: 35_400 * whole }
}
