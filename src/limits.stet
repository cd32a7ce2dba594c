// The limits on a plan.
part specs/limits, proofs/limits

import ./amount { Amount, Fraction, SmallFraction, WeightUnits, as_fraction, is_at_most, scaled_at }
import ./balance { final_fat, final_protein, final_weight, milk_for, milk_used, whole }
import ./batch { Batch, Makeup, Method, step_size }
import ./span { Span, holds }

pub type Limit = milk_on_hand | cream_in_milk | skim_on_hand | cream_on_hand | vat_capacity

// A limit, and the most that it allows of whatever it limits.
pub data Bound { limit: Limit, most: WeightUnits }

// A limit that's broken, and how much it would have to allow.
pub data Breach { bound: Bound, taken: WeightUnits }

// Returns the most cream that can be removed from this weight of milk before it runs out of fat, of
// protein or of the rest. For real cream, the fat runs out first.
pub fn cream_held(batch: Batch, weight: WeightUnits) -> WeightUnits {
  claim every cream: i128 {
    if cream >= 0 { (cream <= result) == milk_holds(batch, weight, cream) }
  }

  by_fat = cream_held_by_part(weight, batch.milk.fat.units, batch.cream.fat.units)
  by_protein = cream_held_by_part(weight, batch.milk.protein.units, batch.cream.protein.units)
  by_rest = cream_held_by_part(weight, rest(batch.milk), rest(batch.cream))
  min(by_fat, min(by_protein, by_rest))
}

// A part of a weight, in millionths.
type Share = Int where 0 <= it <= whole

// Returns the most cream, up to the whole weight, that takes no more of one part than the milk has.
fn cream_held_by_part(weight: WeightUnits, in_milk: Share, in_cream: Share) -> WeightUnits {
  claim every cream: i128 {
    if cream >= 0 {
      (cream <= result) == (cream <= weight and cream * in_cream <= weight * in_milk)
    }
  }

  if in_cream <= in_milk { return weight }
  weight.mul_div(in_milk, in_cream, :floor) else never
}

// Returns the share that's neither fat nor protein, which is mostly water.
fn rest(makeup: Makeup) -> Share { whole - makeup.fat.units - makeup.protein.units }

// A batch that mentions no cream has none to pour in.
fn cream_stock(batch: Batch) -> Int { batch.cream_on_hand?.units else 0 }

// Returns the amounts that break no limit but `lifted`, or none if every amount breaks one.
pub fn allowed_amounts(batch: Batch, method: Method, lifted: Limit? = none) -> Span? {
  claim every amount: i128 {
    holds(result, amount) == is_allowed_without(batch, method, amount, lifted)
  }

  var allowed = match method {
    :remove_cream if lifted != :cream_in_milk => try removable_amounts(batch)
    :add_skim if lifted != :skim_on_hand => Span { low: 0, high: batch.skim_on_hand.units }
    :add_cream if lifted != :cream_on_hand => Span { low: 0, high: cream_stock(batch) }
    else => Span { low: 0, high: none }
  }

  if lifted != :milk_on_hand {
    allowed = try allowed.where_not_negative(spare_milk(batch), -batch.milk_slope(method))
  }

  if lifted == :vat_capacity { return allowed }
  allowed.where_not_negative(room(batch), -batch.vat_slope(method, 1, 1))
}

// Returns the amounts of cream that the milk used for them holds.
fn removable_amounts(batch: Batch) -> Span? {
  claim every amount: i128 {
    holds(result, amount)
      == (amount >= 0 and not breaks(batch, :remove_cream, amount, :cream_in_milk))
  }

  (milk, cream) = (batch.milk, batch.cream)
  with_fat = try leaving(batch, Span { low: 0, high: none }, milk.fat.units, cream.fat.units)
  with_protein = try leaving(batch, with_fat, milk.protein.units, cream.protein.units)
  leaving(batch, with_protein, rest(milk), rest(cream))
}

// Returns those amounts of cream that take no more of one part than the milk has.
fn leaving(batch: Batch, amounts: Span, in_milk: Share, in_cream: Share) -> Span? {
  amounts.where_not_negative(
    i128(batch.base_weight().units) * in_milk,
    batch.vat_slope(:remove_cream, in_milk, in_cream),
  )
}

// These two are what's left if nothing is removed or added, and may be negative.
fn spare_milk(batch: Batch) -> Int { batch.milk_weight.units - batch.base_weight().units }
fn room(batch: Batch) -> Int { batch.vat_capacity.units - batch.base_weight().units }

// Says whether removing or adding `amount` breaks the limit.
pub fn is_broken(batch: Batch, method: Method, amount: SmallFraction, limit: Limit) -> Bool {
  claim result == fraction_breaks(batch, method, amount, limit)

  Fraction { parts, per } = amount
  match limit {
    :milk_on_hand => parts * batch.milk_slope(method) > per * spare_milk(batch)
    :cream_in_milk => method == :remove_cream and parts > scaled_cream_held(batch, amount)
    :skim_on_hand => method == :add_skim and parts > per * batch.skim_on_hand.units
    :cream_on_hand => method == :add_cream and parts > per * cream_stock(batch)
    :vat_capacity => parts * batch.vat_slope(method, 1, 1) > per * room(batch)
  }
}

// Returns each limit that `amount` breaks, in the order that they're named.
pub fn broken_by(batch: Batch, method: Method, amount: SmallFraction) -> List<Limit> {
  claim every limit: Limit {
    result.has(limit) == fraction_breaks(batch, method, amount, limit)
  }

  claim if amount.per == 1 { lists_broken(batch, method, amount.parts, result) }

  Limit.all.filter(limit => is_broken(batch, method, amount, limit))
}

// Gives each limit its weight. With a fill, the cream that the milk holds depends on `amount`.
pub fn bounds_at(batch: Batch, amount: SmallFraction, named: [Limit]) -> List<Bound> {
  claim limits_of(result) == named

  named.map(limit => bound_at(batch, amount, limit))
}

// The same, for limits that `amount` breaks.
pub fn breaches_at(batch: Batch, method: Method, amount: Amount, named: [Limit]) -> List<Breach> {
  proved require every limit in named { breaks(batch, method, amount, limit) }

  claim limits_breached(result) == named

  milk = milk_for(batch, method, amount)
  named.map(limit => {
    taken = match limit {
      :milk_on_hand => milk
      :cream_in_milk | :skim_on_hand | :cream_on_hand => amount
      :vat_capacity => milk + amount * method.sign
    }

    Breach { bound: bound_at(batch, as_fraction(amount), limit), taken }
  })
}

fn bound_at(batch: Batch, amount: SmallFraction, limit: Limit) -> Bound {
  most: WeightUnits = match limit {
    :milk_on_hand => batch.milk_weight.units
    :cream_in_milk => scaled_cream_held(batch, amount) / amount.per
    :skim_on_hand => batch.skim_on_hand.units
    :cream_on_hand => cream_stock(batch)
    :vat_capacity => batch.vat_capacity.units
  }

  Bound { limit, most }
}

// Returns the cream held by the milk that it takes to remove `amount`, multiplied by its `per`.
fn scaled_cream_held(batch: Batch, amount: SmallFraction) -> WeightUnits {
  milk = amount.per * batch.base_weight().units + amount.parts * batch.milk_slope(:remove_cream)
  cream_held(batch, milk)
}

// Returns the cream that would leave nothing in the vat but fat and protein, if any would.
pub fn cream_that_drains(batch: Batch) -> SmallFraction? {
  claim is_where_it_drains(batch, result)

  slope = batch.vat_slope(:remove_cream, rest(batch.milk), rest(batch.cream))
  if slope >= 0 { return none }
  Fraction { parts: i128(batch.base_weight().units) * rest(batch.milk), per: -slope }
}
