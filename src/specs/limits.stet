// The terms that the claims about the limits are written in.
part of limits

// Says whether removing or adding `amount` breaks the limit.
pub spec fn breaks(batch: Batch, method: Method, amount: Int, limit: Limit) -> Bool {
  milk = milk_used(batch, method, amount)
  match limit {
    :milk_on_hand => milk > batch.milk_weight.units
    :cream_in_milk => method == :remove_cream and not milk_holds(batch, milk, amount)
    :skim_on_hand => method == :add_skim and amount > batch.skim_on_hand.units
    :cream_on_hand => method == :add_cream and amount > (batch.cream_on_hand?.units else 0)
    :vat_capacity => final_weight(batch, method, amount) > batch.vat_capacity.units
  }
}

pub spec fn is_allowed(batch: Batch, method: Method, amount: Int) -> Bool {
  is_allowed_without(batch, method, amount, none)
}

// The amount breaks no limit, unless it's the one that's lifted.
pub spec fn is_allowed_without(batch: Batch, method: Method, amount: Int, lifted: Limit?) -> Bool {
  amount >= 0
    and (lifted == :milk_on_hand or not breaks(batch, method, amount, :milk_on_hand))
    and (lifted == :cream_in_milk or not breaks(batch, method, amount, :cream_in_milk))
    and (lifted == :skim_on_hand or not breaks(batch, method, amount, :skim_on_hand))
    and (lifted == :cream_on_hand or not breaks(batch, method, amount, :cream_on_hand))
    and (lifted == :vat_capacity or not breaks(batch, method, amount, :vat_capacity))
}

// Says whether a step more or less than `amount` breaks the limit.
pub spec fn is_reached(batch: Batch, method: Method, amount: Int, limit: Limit) -> Bool {
  step = step_size(batch)
  breaks(batch, method, amount + step, limit) or breaks(batch, method, amount - step, limit)
}

pub spec fn limits_of(bounds: [Bound]) -> [Limit] { bounds.map(bound => bound.limit) }

pub spec fn limits_breached(breaches: [Breach]) -> [Limit] {
  breaches.map(breach => breach.bound.limit)
}

// Says whether `named` has all the limits that `amount` breaks, and no others.
pub spec fn lists_broken(batch: Batch, method: Method, amount: Int, named: [Limit]) -> Bool {
  every limit: Limit { named.has(limit) == breaks(batch, method, amount, limit) }
}

// The same as `breaks`, for an amount that isn't rounded.
pub spec fn fraction_breaks(batch: Batch, method: Method, amount: Fraction, limit: Limit) -> Bool {
  Fraction { parts, per } = amount
  milk = along(amount, milk_used(batch, method, 0), milk_used(batch, method, 1))
  weight = along(amount, final_weight(batch, method, 0), final_weight(batch, method, 1))
  fat = along(amount, final_fat(batch, method, 0), final_fat(batch, method, 1))
  protein = along(amount, final_protein(batch, method, 0), final_protein(batch, method, 1))
  match limit {
    :milk_on_hand => milk > per * batch.milk_weight.units
    :cream_in_milk => method == :remove_cream and not can_exist(weight, fat, protein)
    :skim_on_hand => method == :add_skim and parts > per * batch.skim_on_hand.units
    :cream_on_hand => method == :add_cream and parts > per * (batch.cream_on_hand?.units else 0)
    :vat_capacity => weight > per * batch.vat_capacity.units
  }
}

// The same as `scaled_at`, for a line that's given by its values at 0 and at 1.
spec fn along(amount: Fraction, first: Int, second: Int) -> Int {
  scaled_at(amount, first, second - first)
}

// This much milk holds this much cream if what's left has no less than none of anything.
spec fn milk_holds(batch: Batch, milk: Int, cream: Int) -> Bool {
  fat = milk * batch.milk.fat.units - cream * batch.cream.fat.units
  protein = milk * batch.milk.protein.units - cream * batch.cream.protein.units
  can_exist(milk - cream, fat, protein)
}

// This spells out 100%, so that it doesn't share a slip in `whole` with the code.
spec fn can_exist(weight: Int, fat: Int, protein: Int) -> Bool {
  fat >= 0 and protein >= 0 and fat + protein <= weight * 1_000_000
}

pub spec fn is_where_it_drains(batch: Batch, most: Fraction?) -> Bool {
  every amount: Fraction {
    is_overdrained(batch, amount) == (most is some(last) and not is_at_most(amount, last))
  }
}

// Removing this much cream would leave a vat that's over 100% fat and protein.
pub spec fn is_overdrained(batch: Batch, amount: Fraction) -> Bool {
  along(amount, rest_left(batch, 0), rest_left(batch, 1)) < 0
}

spec fn rest_left(batch: Batch, cream: Int) -> Int {
  final_weight(batch, :remove_cream, cream) * 1_000_000
    - final_fat(batch, :remove_cream, cream)
    - final_protein(batch, :remove_cream, cream)
}
