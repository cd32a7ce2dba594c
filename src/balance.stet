// The mass balance, in whole numbers so that nothing is rounded.
import ./amount { Amount }
import ./batch { Batch, Makeup, Method, Thousandths, Weight }

// 100%, in the units of a Percent.
pub const whole = 1_000_000

// `weight` counts thousandths of the batch's unit, and `fat` and `protein` count millionths of
// those.
pub data Contents { weight: Count, fat: Count, protein: Count }

// This has room for the sum of two Weights, in millionths.
pub type Count = i128 where 0 <= it <= 1 << 85

pub fn contents_of(weight: Weight, makeup: Makeup) -> Contents {
  units = i128(weight.units)
  Contents { weight: units, fat: units * makeup.fat.units, protein: units * makeup.protein.units }
}

// Returns how much milk it takes to remove or add `amount`. It's negative if that's more than a
// fill.
pub fn milk_for(batch: Batch, method: Method, amount: Amount) -> i128 {
  claim result == milk_used(batch, method, amount)

  batch.base_weight().units + amount * batch.milk_slope(method)
}

// Returns what's in the vat after removing or adding `amount`.
pub fn vat_after(batch: Batch, method: Method, amount: Weight) -> Contents {
  proved require 0 <= milk_used(batch, method, amount.units) <= batch.milk_weight.units
  proved require final_weight(batch, method, amount.units) >= 0
  proved require final_fat(batch, method, amount.units) >= 0
  proved require final_protein(batch, method, amount.units) >= 0

  claim result.weight == final_weight(batch, method, amount.units)
  claim result.fat == final_fat(batch, method, amount.units)
  claim result.protein == final_protein(batch, method, amount.units)

  milk = contents_of(Thousandths.units(Int(milk_for(batch, method, amount.units))), batch.milk)
  moved = contents_of(amount, batch.stream(method))
  Contents {
    weight: milk.weight + moved.weight * method.sign,
    fat: milk.fat + moved.fat * method.sign,
    protein: milk.protein + moved.protein * method.sign,
  }
}

// The three balances, for claims. They share nothing with the code above.

pub spec fn milk_used(batch: Batch, method: Method, amount: Int) -> Int {
  fill = batch.fill_weight else return batch.milk_weight.units
  match method {
    :remove_cream => fill.units + amount
    :add_skim | :add_cream => fill.units - amount
  }
}

pub spec fn final_weight(batch: Batch, method: Method, amount: Int) -> Int {
  match method {
    :remove_cream => milk_used(batch, method, amount) - amount
    :add_skim | :add_cream => milk_used(batch, method, amount) + amount
  }
}

pub spec fn final_fat(batch: Batch, method: Method, amount: Int) -> Int {
  in_milk = milk_used(batch, method, amount) * batch.milk.fat.units
  match method {
    :remove_cream => in_milk - amount * batch.cream.fat.units
    :add_skim => in_milk + amount * batch.skim.fat.units
    :add_cream => in_milk + amount * batch.cream.fat.units
  }
}

pub spec fn final_protein(batch: Batch, method: Method, amount: Int) -> Int {
  in_milk = milk_used(batch, method, amount) * batch.milk.protein.units
  match method {
    :remove_cream => in_milk - amount * batch.cream.protein.units
    :add_skim => in_milk + amount * batch.skim.protein.units
    :add_cream => in_milk + amount * batch.cream.protein.units
  }
}

pub spec fn is_vat_after(batch: Batch, method: Method, amount: Int, vat: Contents) -> Bool {
  vat.weight == final_weight(batch, method, amount)
    and vat.fat == final_fat(batch, method, amount)
    and vat.protein == final_protein(batch, method, amount)
}
