// Worked examples of what's decided. model.tests compares drawn batches with a slow model.
import ./batch { Makeup }
import ./samples { cheddar, offer, over_limit, too_coarse }

test "both methods are offered at their exact amounts" {
  expect offer(cheddar(), :remove_cream) == (11.389, [])
  expect offer(cheddar(), :add_skim) == (122.297, [])
}

test "milk that's on target is left alone" {
  expect offer(Batch { ..cheddar(), target_ratio: 0.845 }, each(Method.all)) == (0, [])
}

test "a refusal names each limit in the way" {
  expect over_limit(Batch { ..cheddar(), skim_on_hand: 50 }, :add_skim)
    == (122_297, [:skim_on_hand])
  expect over_limit(Batch { ..cheddar(), vat_capacity: 1050 }, :add_skim)
    == (122_297, [:vat_capacity])
  expect over_limit(Batch { ..cheddar(), skim_on_hand: 50, vat_capacity: 1050 }, :add_skim)
    == (122_297, [:skim_on_hand, :vat_capacity])
  expect over_limit(Batch { ..cheddar(), vat_capacity: 900 }, :remove_cream)
    == (11_389, [:vat_capacity])

  // The milk is 82 kg short of protein, and each kg of this cream makes up 0.08 kg.
  thin = Batch { ..cheddar(), cream: Makeup { fat: 3, protein: 1 }, target_ratio: 3 }
  expect over_limit(thin, :remove_cream) == (1_025_000, [:cream_in_milk])
}

test "of two limits, one is named alone if only lifting that one would do" {
  // From 116.621 kg of skim is on target, and the exact amount is 122.297 kg.
  (skim, capacity, named): (Weight, Weight, List<Limit>) = each(
    (116.621, 1116.62, [:vat_capacity]),
    (116.62, 1116.621, [:skim_on_hand]),
    (116.62, 1116.62, [:skim_on_hand, :vat_capacity]),
  )
  expect over_limit(Batch { ..cheddar(), skim_on_hand: skim, vat_capacity: capacity }, :add_skim)
    == (122_297, named)

  // The skim that's on hand has to do in whole steps.
  halves = Batch { ..cheddar(), scale_step: 0.5, skim_on_hand: 116.9, vat_capacity: 1050 }
  expect over_limit(halves, :add_skim) == (122_500, [:skim_on_hand, :vat_capacity])
}

test "two limits are both named if lifting either would do" {
  // More milk would go with the 128 kg of skim, and more skim with the 1067 kg of milk.
  short = Batch { ..cheddar(), fill_weight: 1200, milk_weight: 1067, skim_on_hand: 128 }
  expect over_limit(short, :add_skim) == (130_764, [:milk_on_hand, :skim_on_hand])
  expect too_coarse(Batch { ..short, scale_step: 100 }, :add_skim)
    == ([:milk_on_hand, :skim_on_hand], none)
}

test "a plan may stop at a limit if it's still on target" {
  // 3.91 / 0.0335275 = 116.6207 kg of skim gives 0.945.
  expect offer(Batch { ..cheddar(), skim_on_hand: 116.621 }, :add_skim)
    == (116.621, [:skim_on_hand])
  expect offer(Batch { ..cheddar(), skim_on_hand: 116.62 }, :add_skim) is none
  expect offer(Batch { ..cheddar(), vat_capacity: 988.5 }, :remove_cream) == (11.5, [:vat_capacity])
}

test "milk that's on target but doesn't fit is refused" {
  overfull = Batch { ..cheddar(), target_ratio: 0.842, vat_capacity: 900 }
  expect over_limit(overfull, each(Method.all)) == (0, [:vat_capacity])
}

test "milk that's on target but has to lose some cream aims at the target itself" {
  // The milk is 0.11 kg short of protein, and each kg of cream makes up 0.318 kg.
  overfull = Batch { ..cheddar(), target_ratio: 0.845, vat_capacity: 999.9 }
  expect offer(overfull, :remove_cream) == (0.346, [])
  expect offer(Batch { ..overfull, vat_capacity: 999.5 }, :remove_cream) == (0.5, [:vat_capacity])

  // Any cream at all takes the ratio away from this target.
  expect offer(Batch { ..overfull, target_ratio: 0.842 }, :remove_cream) == (0.1, [:vat_capacity])
}

test "a target that can't be reached says why" {
  expect decide(Batch { ..cheddar(), target_ratio: 0.7 }, each(:remove_cream, :add_skim))
    == :refused(:wrong_way)
  expect decide(Batch { ..cheddar(), cream_on_hand: 20 }, :add_cream) == :refused(:wrong_way)
  expect decide(Batch { ..cheddar(), target_ratio: 70 }, :add_skim) == :refused(:out_of_reach)
  expect too_coarse(Batch { ..cheddar(), milk_weight: 0.04 }, :remove_cream) == ([], none)
}

test "a target below even the cream's ratio isn't blamed on a limit" {
  // On paper, removing 1976.25 kg gives this ratio, of negative protein to negative fat.
  expect decide(Batch { ..cheddar(), target_ratio: 0.01 }, :remove_cream) == :refused(:wrong_way)
}

test "milk with no fat has no ratio to move the wrong way" {
  fat_free = Batch { ..cheddar(), milk: Makeup { fat: 0, protein: 3.2 } }
  expect decide(fat_free, each(:remove_cream, :add_skim)) == :refused(:out_of_reach)

  // It has 32 kg of protein too much, and each kg of cream makes up for 0.36 kg.
  expect offer(Batch { ..fat_free, cream_on_hand: 100 }, :add_cream) == (88.889, [])
}

test "adding cream is limited by the cream on hand and by the vat" {
  lean = Batch { ..cheddar(), target_ratio: 0.79, cream_on_hand: 20 }
  expect offer(lean, :add_cream) == (6.689, [])
  expect offer(Batch { ..lean, cream_on_hand: 6.5 }, :add_cream) == (6.5, [:cream_on_hand])
  expect over_limit(Batch { ..lean, cream_on_hand: 0, vat_capacity: 1001 }, :add_cream)
    == (6_689, [:cream_on_hand, :vat_capacity])
}

test "cream on hand has no bearing on the other methods" (batch: Batch) {
  method: Method = each(:remove_cream, :add_skim)
  expect decide(batch, method) == decide(Batch { ..batch, cream_on_hand: none }, method)
}

test "skim that has the target ratio can bring the vat within the tolerance" {
  // 1000 kg of skim gives 59.7 kg of protein to 60 kg of fat.
  near = Batch {
    ..cheddar(),
    milk: Makeup { fat: 3, protein: 2.97 },
    skim: Makeup { fat: 3, protein: 3 },
    skim_on_hand: 5000,
    vat_capacity: 5000,
    target_ratio: 1,
  }

  expect offer(near, :add_skim) == (1000, [])
  expect offer(Batch { ..near, skim_on_hand: 1000 }, :add_skim) == (1000, [])

  // No amount is exact, but it's still a limit that's in the way.
  expect over_limit(Batch { ..near, skim_on_hand: 500 }, :add_skim) == (1_000_000, [:skim_on_hand])
  expect over_limit(Batch { ..near, vat_capacity: 1500 }, :add_skim) == (1_000_000, [:vat_capacity])
}

test "a fill is never all skim, even if the skim has the target ratio" {
  // 1.176 g of milk in 1200 kg takes the ratio down to 67.995.
  lean = Batch { ..cheddar(), skim_on_hand: 1200, target_ratio: 68, fill_weight: 1200 }
  expect offer(lean, :add_skim) == (1199.999, [])

  // In 1000 kg, it's 0.980 g.
  smaller = Batch { ..lean, fill_weight: 1000 }
  expect too_coarse(smaller, :add_skim) == ([], none)
  expect too_coarse(Batch { ..smaller, skim_on_hand: 999.999 }, :add_skim)
    == ([:skim_on_hand], none)

  // The skim alone is just on target here, but any milk at all takes it off.
  expect decide(Batch { ..lean, target_ratio: 68.005 }, :add_skim) == :refused(:out_of_reach)
}

test "a limit is named when only the step beyond the nearest is on target" {
  // The exact amount is 0.495 g. With none, the ratio is 0.0051 low, and with 1 g, 0.0047 high.
  tiny = Batch {
    ..cheddar(),
    milk_weight: 0.01,
    milk: Makeup { fat: 10, protein: 9.949 },
    skim: Makeup { fat: 10, protein: 11.03 },
    target_ratio: 1,
  }

  expect offer(tiny, :add_skim) == (0.001, [])
  expect over_limit(Batch { ..tiny, skim_on_hand: 0 }, :add_skim) == (1, [:skim_on_hand])

  // It's the same on a scale that reads in kilos, with a thousand times the milk.
  kilos = Batch { ..tiny, milk_weight: 10, scale_step: 1 }
  expect offer(kilos, :add_skim) == (1, [])
  expect over_limit(Batch { ..kilos, skim_on_hand: 0.999 }, :add_skim) == (1000, [:skim_on_hand])
}

test "an amount is rounded to the nearest step of the scale" {
  expect offer(Batch { ..cheddar(), scale_step: 0.5 }, :remove_cream) == (11.5, [])
  expect offer(Batch { ..cheddar(), scale_step: 0.2 }, :add_skim) == (122.2, [])
}

test "just halfway goes to the even number of steps" {
  // It takes an eighth of the milk's weight in skim.
  even = Batch {
    ..cheddar(),
    milk: Makeup { fat: 4, protein: 3.5 },
    skim: Makeup { fat: 0, protein: 4 },
    target_ratio: 1,
    scale_step: 2,
  }

  expect offer(even, :add_skim) == (124, [])
  expect offer(Batch { ..even, milk_weight: 1016 }, :add_skim) == (128, [])

  // These take 125.000125 kg and 126.999875 kg, which are only halfway if they're rounded twice.
  expect offer(Batch { ..even, milk_weight: 1000.001 }, :add_skim) == (126, [])
  expect offer(Batch { ..even, milk_weight: 1015.999 }, :add_skim) == (126, [])
}

test "rounding to a step never takes a plan past a limit" {
  halves = Batch { ..cheddar(), scale_step: 0.5 }
  expect offer(Batch { ..halves, skim_on_hand: 122.4 }, :add_skim) == (122, [:skim_on_hand])
  expect offer(Batch { ..halves, vat_capacity: 1122.4 }, :add_skim) == (122, [:vat_capacity])
  expect offer(Batch { ..halves, fill_weight: 1200, milk_weight: 1066.3 }, :add_skim)
    == (134, [:milk_on_hand])

  // 116.7 kg would be on target, but 116.5 kg isn't.
  expect over_limit(Batch { ..halves, skim_on_hand: 116.7 }, :add_skim)
    == (122_500, [:skim_on_hand])

  // Only the exact amount is more than this.
  expect offer(Batch { ..cheddar(), scale_step: 2, skim_on_hand: 122.1 }, :add_skim) == (122, [])
}

test "rounding to a step never takes a plan off target" {
  // Only 10.922 kg to 11.850 kg of cream is on target.
  (step, nearest): (Weight, Weight?) = each((2, 12), (5, 10), (10.921, 10.921), (50, none))
  expect too_coarse(Batch { ..cheddar(), scale_step: step }, :remove_cream) == ([], nearest)
  expect offer(Batch { ..cheddar(), scale_step: 10.922 }, :remove_cream) == (10.922, [])
}

test "the nearest step is left out if its vat can't be made, or has no ratio" {
  // The exact amount is 122.297 kg.
  coarse = Batch { ..cheddar(), scale_step: 150 }
  expect too_coarse(Batch { ..coarse, skim_on_hand: 150 }, :add_skim) == ([], 150)
  expect too_coarse(Batch { ..coarse, skim_on_hand: 149.999 }, :add_skim) == ([], none)
  expect too_coarse(Batch { ..coarse, vat_capacity: 1149.999 }, :add_skim) == ([], none)

  // It takes 95 kg of cream to remove all of the fat.
  lean = Batch { ..cheddar(), target_ratio: 5 }
  expect too_coarse(Batch { ..lean, scale_step: 94.999 }, :remove_cream) == ([], 94.999)
  expect too_coarse(Batch { ..lean, scale_step: each(95, 96) }, :remove_cream) == ([], none)

  // A fill of 100 kg takes 83.377 kg of skim.
  filled = Batch { ..lean, fill_weight: 100 }
  expect too_coarse(Batch { ..filled, scale_step: 99.999 }, :add_skim) == ([], 99.999)
  expect too_coarse(Batch { ..filled, scale_step: each(100, 101) }, :add_skim) == ([], none)
}

test "a scale has no bearing on milk that's left alone" (batch: Batch) {
  method = each(Method.all)
  expect (offer(batch, method)?.0 == 0)
    == (offer(Batch { ..batch, scale_step: none }, method)?.0 == 0)
}

test "with no exact amount, the least number of steps that's on target is offered" {
  // It takes at least 600 kg of skim.
  near = Batch {
    ..cheddar(),
    milk: Makeup { fat: 3, protein: 2.97 },
    skim: Makeup { fat: 3, protein: 3 },
    skim_on_hand: 1100,
    target_ratio: 1,
    fill_weight: 1200,
  }

  expect offer(Batch { ..near, scale_step: 7 }, :add_skim) == (602, [])

  // One step of this would leave no room for milk. A finer scale wouldn't need all of the skim.
  coarse = Batch { ..near, scale_step: 1200 }
  expect too_coarse(coarse, :add_skim) == ([], none)
  expect too_coarse(Batch { ..coarse, skim_on_hand: 599 }, :add_skim) == ([:skim_on_hand], none)
}
