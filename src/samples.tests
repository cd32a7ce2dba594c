// The sample batch, and the helpers that several modules' tests share.
import ./amount { Amount }
import ./batch { Batch, Makeup, Method, Weight }
import ./limits { Bound, Limit }
import ./plan { Outcome, decide }
import ./refusal { Refusal }

// Whole milk with a ratio of 0.8421, which either method can bring to the target.
pub fn cheddar() -> Batch {
  Batch {
    milk_weight: 1000,
    milk: Makeup { fat: 3.8, protein: 3.2 },
    cream: Makeup { fat: 40, protein: 2 },
    skim: Makeup { fat: 0.05, protein: 3.4 },
    skim_on_hand: 200,
    vat_capacity: 1200,
    target_ratio: 0.95,
  }
}

// The same batch, as a file.
pub const cheddar_file: Str = embed "../cheddar.batch"

// Returns that file with these settings. One that it has keeps its line, and any other is added at
// the end.
pub fn cheddar_file_with(settings: [(Str, Str)]) -> Text {
  var lines = cheddar_file.lines().map(line => "{line}\n")
  for (name, value) in settings {
    setting = "{name} = {value}\n"
    match lines.find_where(line => line.starts_with("{name} ")) {
      some(index) => lines[index] = setting
      none => lines.push(setting)
    }
  }

  lines.join("")
}

fn limits_in(bounds: [Bound]) -> List<Limit> { bounds.map(bound => bound.limit) }

pub fn limits_named(refusal: Refusal) -> List<Limit> {
  match refusal {
    :over_limit(_, named) => named.map(breach => breach.bound.limit)
    :between_steps(named, _) => limits_in(named)
    :wrong_way | :out_of_reach => []
  }
}

// Returns the amount that a method is offered at, and the limits that hold it back.
pub fn offer(batch: Batch, method: Method) -> (Weight, List<Limit>)? {
  :offered(plan) = decide(batch, method) else return none
  (plan.amount, limits_in(plan.held_back_by))
}

// Returns the amount and the limits that a refusal gives, if it's only over the limits.
pub fn over_limit(batch: Batch, method: Method) -> (Amount, List<Limit>)? {
  :refused(:over_limit(needed, named)) = decide(batch, method) else return none
  (needed, named.map(breach => breach.bound.limit))
}

// Returns the limits and the nearest amount that a refusal gives, if the steps are too coarse.
pub fn too_coarse(batch: Batch, method: Method) -> (List<Limit>, Weight?)? {
  :refused(:between_steps(named, nearest)) = decide(batch, method) else return none
  (limits_in(named), nearest?.amount)
}

// Sorts an outcome into kinds, so that a test can show that its drawn batches reach them all.
pub fn kinds(outcome: Outcome) -> List<Text> {
  match outcome {
    :offered(plan) if plan.amount == 0 => ["left alone"]
    :offered(plan) if plan.held_back_by.is_empty() => ["offered"]
    :offered(plan) => plan.held_back_by.map(bound => "held back by {bound.limit}")
    :refused(:over_limit(_, broken)) => broken.map(breach => "over {breach.bound.limit}")
    :refused(:between_steps([], none)) => ["between_steps"]
    :refused(:between_steps([], _)) => ["between_steps with a near miss"]
    :refused(:between_steps(broken, _)) =>
      broken.map(bound => "between_steps and over {bound.limit}")
    :refused(reason) => ["{reason}"]
  }
}

pub const every_kind: List<Text> = [
  "left alone",
  "offered",
  "held back by milk_on_hand",
  "held back by cream_in_milk",
  "held back by skim_on_hand",
  "held back by cream_on_hand",
  "held back by vat_capacity",
  "over milk_on_hand",
  "over cream_in_milk",
  "over skim_on_hand",
  "over cream_on_hand",
  "over vat_capacity",
  "wrong_way",
  "out_of_reach",
  "between_steps",
  "between_steps with a near miss",
  "between_steps and over milk_on_hand",
  "between_steps and over cream_in_milk",
  "between_steps and over skim_on_hand",
  "between_steps and over cream_on_hand",
  "between_steps and over vat_capacity",
]
