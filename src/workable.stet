// The amounts that work, which are on target and within the limits.
import ./batch { Batch, Method, is_weighable }
import ./limits { Limit, is_allowed, is_allowed_without }
import ./span { Span, holds }
import ./target { is_on_target, is_step_on_target }

// Returns the amounts that would work, if the scale can weigh them.
pub fn workable_amounts(batch: Batch, method: Method, lifted: Limit? = none) -> Span? {
  claim every amount: i128 {
    holds(result, amount)
      == (is_allowed_without(batch, method, amount, lifted) and is_on_target(batch, method, amount))
  }

  target.amounts_on_target(batch, method, try limits.allowed_amounts(batch, method, lifted))
}

pub fn has_plan(batch: Batch, method: Method, lifted: Limit? = none) -> Bool {
  claim result == can_work_without(batch, method, lifted)

  workable = workable_amounts(batch, method, lifted) else return false
  workable.nearest_step(0, batch.step()) is not none
}

// The same, for claims.

pub spec fn is_workable(batch: Batch, method: Method, amount: Int) -> Bool {
  is_weighable(batch, amount)
    and is_allowed(batch, method, amount)
    and is_on_target(batch, method, amount)
}

pub spec fn can_work(batch: Batch, method: Method) -> Bool {
  any amount: i128 { is_workable(batch, method, amount) }
}

pub spec fn can_any_method_work(batch: Batch) -> Bool {
  can_work(batch, :remove_cream)
    or can_work(batch, :add_skim)
    or (batch.cream_on_hand is not none and can_work(batch, :add_cream))
}

pub spec fn can_work_without(batch: Batch, method: Method, lifted: Limit?) -> Bool {
  any amount: i128 {
    is_step_on_target(batch, method, amount) and is_allowed_without(batch, method, amount, lifted)
  }
}
