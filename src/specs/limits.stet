// The terms that the claims about the limits are written in.
part of limits

// Says whether removing or adding `amount` breaks the limit.
pub spec fn breaks(batch: Batch, method: Method, amount: Int, limit: Limit) -> Bool {
  milk = milk_used(batch, method, amount)
  match limit {
    :milk_on_hand => milk > batch.milk_weight.units
    :cream_in_milk => method == :remove_cream and not milk_holds(batch, milk, amount)
    :skim_on_hand => method == :add_skim and amount > batch.skim_on_hand.units
    :cream_on_hand => method == :add_cream and amount > (batch.cream_on_hand?.units else 0)
    :vat_capacity => final_weight(batch, method, amount) > batch.vat_capacity.units
  }
}

pub spec fn is_allowed(batch: Batch, method: Method, amount: Int) -> Bool {
  is_allowed_without(batch, method, amount, none)
}

// The amount breaks no limit, unless it's the one that's lifted.
pub spec fn is_allowed_without(batch: Batch, method: Method, amount: Int, lifted: Limit?) -> Bool {
  amount >= 0
    and (lifted == :milk_on_hand or not breaks(batch, method, amount, :milk_on_hand))
    and (lifted == :cream_in_milk or not breaks(batch, method, amount, :cream_in_milk))
    and (lifted == :skim_on_hand or not breaks(batch, method, amount, :skim_on_hand))
    and (lifted == :cream_on_hand or not breaks(batch, method, amount, :cream_on_hand))
    and (lifted == :vat_capacity or not breaks(batch, method, amount, :vat_capacity))
}

// Says whether a step more or less than `amount` breaks the limit.
pub spec fn is_reached(batch: Batch, method: Method, amount: Int, limit: Limit) -> Bool {
  step = step_size(batch)
  breaks(batch, method, amount + step, limit) or breaks(batch, method, amount - step, limit)
}

// Says whether `named` has all the limits that `amount` breaks, and no others.
pub spec fn lists_broken(batch: Batch, method: Method, amount: Int, named: [Limit]) -> Bool {
  every limit: Limit { named.has(limit) == breaks(batch, method, amount, limit) }
}

// The same as `breaks`, for an amount of `parts / per` thousandths.
pub spec fn fraction_breaks(
  batch: Batch,
  method: Method,
  parts: Int,
  per: Int,
  limit: Limit,
) -> Bool {
  milk = along(milk_used(batch, method, 0), milk_used(batch, method, 1), parts, per)
  weight = along(final_weight(batch, method, 0), final_weight(batch, method, 1), parts, per)
  fat = along(final_fat(batch, method, 0), final_fat(batch, method, 1), parts, per)
  protein = along(final_protein(batch, method, 0), final_protein(batch, method, 1), parts, per)
  match limit {
    :milk_on_hand => milk > per * batch.milk_weight.units
    :cream_in_milk => method == :remove_cream and not can_exist(weight, fat, protein)
    :skim_on_hand => method == :add_skim and parts > per * batch.skim_on_hand.units
    :cream_on_hand => method == :add_cream and parts > per * (batch.cream_on_hand?.units else 0)
    :vat_capacity => weight > per * batch.vat_capacity.units
  }
}

// Goes `parts / per` of the way from `first` to `second`, and multiplies by `per` to stay whole.
spec fn along(first: Int, second: Int, parts: Int, per: Int) -> Int {
  per * first + parts * (second - first)
}

// This much milk holds this much cream if what's left has no less than none of anything.
spec fn milk_holds(batch: Batch, milk: Int, cream: Int) -> Bool {
  fat = milk * batch.milk.fat.units - cream * batch.cream.fat.units
  protein = milk * batch.milk.protein.units - cream * batch.cream.protein.units
  can_exist(milk - cream, fat, protein)
}

// This spells out 100%, so that it doesn't share a slip in `whole` with the code.
spec fn can_exist(weight: Int, fat: Int, protein: Int) -> Bool {
  fat >= 0 and protein >= 0 and fat + protein <= weight * 1_000_000
}

pub spec fn is_where_it_drains(batch: Batch, most: Portion?) -> Bool {
  every parts: i128 {
    every per: i128 {
      if parts >= 0 and per > 0 {
        is_overdrained(batch, parts, per)
          == (most is some(last)
            and parts * last.per > batch.base_weight().units * last.parts * per)
      }
    }
  }
}

// Removing `parts / per` thousandths of cream would leave a vat that's over 100% fat and protein.
pub spec fn is_overdrained(batch: Batch, parts: Int, per: Int) -> Bool {
  along(rest_left(batch, 0), rest_left(batch, 1), parts, per) < 0
}

spec fn rest_left(batch: Batch, cream: Int) -> Int {
  final_weight(batch, :remove_cream, cream) * 1_000_000
    - final_fat(batch, :remove_cream, cream)
    - final_protein(batch, :remove_cream, cream)
}
