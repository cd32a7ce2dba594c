// The terms that the claims about what's decided are written in.
part of plan

// Returns how much there is of what the method pours in.
spec fn on_hand(batch: Batch, method: Method) -> Int {
  match method {
    :remove_cream => 0
    :add_skim => batch.skim_on_hand.units
    :add_cream => batch.cream_on_hand?.units else 0
  }
}

// The milk is on target as it is, and what's used of it is on hand and fits in the vat.
spec fn needs_nothing(batch: Batch) -> Bool {
  used = batch.fill_weight else batch.milk_weight
  is_untouched_milk_on_target(batch) and used <= batch.milk_weight and used <= batch.vat_capacity
}

spec fn can_get_closer(batch: Batch, method: Method, amount: Int) -> Bool {
  any other: i128 {
    is_workable(batch, method, other) and is_closer(batch, method, other, amount)
  }
}
