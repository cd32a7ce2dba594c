import ./batch { Makeup, TenThousandths }
import ./samples { cheddar }

fn offer(batch: Batch, method: Method) -> (Weight, List<Limit>)? {
  :offered(plan) = decide(batch, method) else return none
  (plan.amount, plan.held_back_by)
}

test "both methods are offered at their exact amounts" {
  expect offer(cheddar(), :remove_cream) == (11.389, [])
  expect offer(cheddar(), :add_skim) == (122.297, [])
}

test "milk that's on target is left alone" {
  expect offer(Batch { ..cheddar(), target_ratio: 0.845 }, each(Method.all)) == (0, [])
}

test "a refusal names each limit in the way" {
  expect decide(Batch { ..cheddar(), skim_on_hand: 50 }, :add_skim)
    == :refused(:over_limit(122_297, [:skim_on_hand]))
  expect decide(Batch { ..cheddar(), vat_capacity: 1050 }, :add_skim)
    == :refused(:over_limit(122_297, [:vat_capacity]))
  expect decide(Batch { ..cheddar(), skim_on_hand: 50, vat_capacity: 1050 }, :add_skim)
    == :refused(:over_limit(122_297, [:skim_on_hand, :vat_capacity]))
  expect decide(Batch { ..cheddar(), vat_capacity: 900 }, :remove_cream)
    == :refused(:over_limit(11_389, [:vat_capacity]))

  // The milk is 82 kg short of protein, and each kg of this cream makes up 0.08 kg.
  thin = Batch { ..cheddar(), cream: Makeup { fat: 3, protein: 1 }, target_ratio: 3 }
  expect decide(thin, :remove_cream) == :refused(:over_limit(1_025_000, [:cream_in_milk]))
}

test "a plan may stop at a limit if it's still on target" {
  // 3.91 / 0.0335275 = 116.6207 kg of skim gives 0.945.
  expect offer(Batch { ..cheddar(), skim_on_hand: 116.621 }, :add_skim)
    == (116.621, [:skim_on_hand])
  expect offer(Batch { ..cheddar(), skim_on_hand: 116.62 }, :add_skim) is none
  expect offer(Batch { ..cheddar(), vat_capacity: 988.5 }, :remove_cream) == (11.5, [:vat_capacity])
}

test "milk that's on target but doesn't fit is refused" {
  overfull = Batch { ..cheddar(), target_ratio: 0.842, vat_capacity: 900 }
  expect decide(overfull, each(Method.all)) == :refused(:over_limit(0, [:vat_capacity]))
}

test "milk that's on target but has to lose some cream aims at the target itself" {
  // The milk is 0.11 kg short of protein, and each kg of cream makes up 0.318 kg.
  overfull = Batch { ..cheddar(), target_ratio: 0.845, vat_capacity: 999.9 }
  expect offer(overfull, :remove_cream) == (0.346, [])
  expect offer(Batch { ..overfull, vat_capacity: 999.5 }, :remove_cream) == (0.5, [:vat_capacity])

  // Any cream at all takes the ratio away from this target.
  expect offer(Batch { ..overfull, target_ratio: 0.842 }, :remove_cream) == (0.1, [:vat_capacity])
}

test "a target that can't be reached says why" {
  expect decide(Batch { ..cheddar(), target_ratio: 0.7 }, each(Method.all)) == :refused(:wrong_way)
  expect decide(Batch { ..cheddar(), target_ratio: 70 }, :add_skim) == :refused(:out_of_reach)
  expect decide(Batch { ..cheddar(), milk_weight: 0.04 }, :remove_cream) == :refused(:between_steps)
}

test "a target below even the cream's ratio isn't blamed on a limit" {
  // On paper, removing 1976.25 kg gives this ratio, of negative protein to negative fat.
  expect decide(Batch { ..cheddar(), target_ratio: 0.01 }, :remove_cream) == :refused(:wrong_way)
}

test "milk with no fat has no ratio to move the wrong way" {
  fat_free = Batch { ..cheddar(), milk: Makeup { fat: 0, protein: 3.2 } }
  expect decide(fat_free, each(Method.all)) == :refused(:out_of_reach)
}

test "skim that has the target ratio can bring the vat within the tolerance" {
  // 1000 kg of skim gives 59.7 kg of protein to 60 kg of fat.
  near = Batch {
    ..cheddar(),
    milk: Makeup { fat: 3, protein: 2.97 },
    skim: Makeup { fat: 3, protein: 3 },
    skim_on_hand: 5000,
    vat_capacity: 5000,
    target_ratio: 1,
  }

  expect offer(near, :add_skim) == (1000, [])
  expect offer(Batch { ..near, skim_on_hand: 1000 }, :add_skim) == (1000, [])

  // No amount is exact, but it's still a limit that's in the way.
  expect decide(Batch { ..near, skim_on_hand: 500 }, :add_skim)
    == :refused(:over_limit(1_000_000, [:skim_on_hand]))
  expect decide(Batch { ..near, vat_capacity: 1500 }, :add_skim)
    == :refused(:over_limit(1_000_000, [:vat_capacity]))
}

test "a limit is named when only the step beyond the nearest is on target" {
  // The exact amount is 0.495 g. With none, the ratio is 0.0051 low, and with 1 g, 0.0047 high.
  tiny = Batch {
    ..cheddar(),
    milk_weight: 0.01,
    milk: Makeup { fat: 10, protein: 9.949 },
    skim: Makeup { fat: 10, protein: 11.03 },
    target_ratio: 1,
  }

  expect offer(tiny, :add_skim) == (0.001, [])
  expect decide(Batch { ..tiny, skim_on_hand: 0 }, :add_skim)
    == :refused(:over_limit(1, [:skim_on_hand]))
}

// This model tries every amount of a small batch, in grams and whole percentages.
type Grams = Int where 1 <= it <= 600
type Points = Int where 0 <= it <= 50
type Hundredths = Int where 1 <= it <= 300
data Liquid { fat: Points, protein: Points }

fn Liquid.makeup(self) -> Makeup {
  Makeup { fat: TenThousandths(@fat), protein: TenThousandths(@protein) }
}

test "matches a search of every amount" (
  milk: Liquid,
  other: Liquid,
  method: Method,
  weight: Grams,
  on_hand: Grams,
  capacity: Grams,
  ratio: Hundredths,
) {
  is_skim = method == :add_skim
  works = List.filled_by(601, amount => amount).filter(amount => {
    change = if is_skim { amount } else { -amount }
    fat = weight * milk.fat + change * other.fat
    protein = weight * milk.protein + change * other.protein
    is_real = fat > 0 and protein >= 0 and fat + protein <= 100 * (weight + change)
    is_real
      and change <= on_hand
      and weight + change <= capacity
      and (2 * ratio - 1) * fat <= 200 * protein <= (2 * ratio + 1) * fat
  })

  unused = Makeup { fat: 1, protein: 1 }
  batch = Batch {
    milk_weight: Thousandths.units(weight),
    milk: milk.makeup(),
    cream: if is_skim { unused } else { other.makeup() },
    skim: if is_skim { other.makeup() } else { unused },
    skim_on_hand: Thousandths.units(on_hand),
    vat_capacity: Thousandths.units(capacity),
    target_ratio: TenThousandths.units(ratio * 100),
  }

  match decide(batch, method) {
    :offered(plan) => expect works.has(plan.amount.units)
    :refused(_) => expect works.is_empty()
  }
}
