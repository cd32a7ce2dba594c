// Words the outcome of each method for the cheesemaker.
import unicode
import ./amount { Amount }
import ./balance { Contents, Count, contents_of, whole }
import ./batch { Batch, Method }
import ./limits { Bound, Breach, Limit }
import ./plan { Outcome, Plan }
import ./refusal { NearMiss, Refusal }
import ./target
import ./workable { can_any_method_work }

pub data Report { text: Text, is_workable: Bool }

table Wording | title: Str       | verb: Str | liquid: Str | row: Str {
  less_cream  | "Removing cream" | "remove"  | "cream"     | "- Cream"
  more_skim   | "Adding skim"    | "add"     | "skim"      | "+ Skim"
  more_cream  | "Adding cream"   | "add"     | "cream"     | "+ Cream"
}

table wording(method: Method) -> Wording {
  :remove_cream => :less_cream
  :add_skim     => :more_skim
  :add_cream    => :more_cream
}

table limit_name(limit: Limit) -> Str {
  :milk_on_hand  => "the milk on hand"
  :cream_in_milk => "the cream that the milk holds"
  :skim_on_hand  => "the skim on hand"
  :cream_on_hand => "the cream on hand"
  :vat_capacity  => "the vat's capacity"
}

pub fn for_batch(batch: Batch) -> Report {
  claim result.is_workable == can_any_method_work(batch)

  verdict = plan.verdict_on(batch)
  is_workable = verdict.is_workable()
  var text = heading_text(batch)
  match verdict {
    :fill_overflows(capacity) => add_paragraph(edit text, overflow_text(batch, capacity))
    :left_alone(offer) => add_paragraph(edit text, left_alone_text(batch, offer))
    :by_method(outcomes) => {
      for (method, outcome) in outcomes {
        add_paragraph(edit text, outcome_text(batch, method, outcome))
      }

      if not is_workable { add_paragraph(edit text, closing_text(outcomes)) }
    }
  }

  Report { text, is_workable }
}

fn add_paragraph(edit text: Text, paragraph: Str) {
  text.add("\n")
  text.add(paragraph)
}

fn heading_text(batch: Batch) -> Text {
  milk = contents_of(batch.milk_weight, batch.milk)
  var text = "Milk:   {weight_text(batch, milk.weight)}, protein/fat {ratio_text(milk)}\n"
  text.add("Target: protein/fat {batch.target_ratio}, give or take {target.tolerance}\n")
  if batch.fill_weight is some(fill) { text.add("Fill:   {weight_text(batch, fill.units)}\n") }
  if batch.scale_step is some(step) {
    text.add("Scale:  steps of {weight_text(batch, step.units)}\n")
  }

  text
}

fn overflow_text(batch: Batch, capacity: Bound) -> Text {
  "The fill overflows {limit_text(batch, capacity)}.\n"
}

fn left_alone_text(batch: Batch, offer: Plan) -> Text {
  "The milk is already on target, so there's nothing to remove or add.\n"
    + use_text(batch, offer)
    + layout(batch, [row("Vat", offer.vat)])
}

fn outcome_text(batch: Batch, method: Method, outcome: Outcome) -> Text {
  match outcome {
    :offered(offer) => plan_text(batch, method, offer)
    :refused(refusal) => refusal_text(batch, method, refusal)
  }
}

// This ends a report in which every method is refused.
fn closing_text(outcomes: [(Method, Outcome)]) -> Text {
  subject = if outcomes.size == 2 { "Neither method" } else { "No method" }
  is_limited = outcomes.any(((_, outcome)) => outcome is :refused(why) and why.names_a_limit())
  "{subject} can reach the target{if is_limited { " within the limits" } else { "" }}.\n"
}

fn plan_text(batch: Batch, method: Method, offer: Plan) -> Text {
  words = wording(method)
  var text =
    "{words.title}: {words.verb} {weight_text(batch, offer.amount.units)} of {words.liquid}.\n"
  text.add(use_text(batch, offer))

  // This is one sentence, since it would be false of the looser of two limits by itself.
  if not offer.held_back_by.is_empty() {
    in_the_way = offer.held_back_by.map(bound => limit_text(batch, bound)).join(" and ")
    text.add("  This is as close as you can get with {in_the_way}.\n")
  }

  milk = contents_of(offer.milk, batch.milk)
  moved = contents_of(offer.amount, batch.stream(method))

  // Rounding all three rows separately could leave a column a thousandth from adding up.
  moved_fat = (part_weight(offer.vat.fat) - part_weight(milk.fat)).abs()
  moved_protein = (part_weight(offer.vat.protein) - part_weight(milk.protein)).abs()
  rows = [
    row("  Milk", milk),
    row_with(words.row, moved, moved_fat, moved_protein),
    row("= Vat", offer.vat),
  ]
  text + layout(batch, rows)
}

// With no fill, all of the milk is used, which goes without saying.
fn use_text(batch: Batch, offer: Plan) -> Text {
  if batch.fill_weight is none { return "" }
  left = offer.milk_left.units
  "  Use {weight_text(batch, offer.milk.units)} of milk, leaving {weight_text(batch, left)}.\n"
}

fn refusal_text(batch: Batch, method: Method, refusal: Refusal) -> Text {
  words = wording(method)
  reasons: List<Text> = match refusal {
    :over_limit(needed, named) => named.map(breach => breach_text(batch, method, needed, breach))
    :wrong_way => ["It would move the ratio away from the target."]
    :out_of_reach => ["No amount of this {words.liquid} gives the target ratio."]
    :between_steps(named, nearest) => too_coarse_lines(batch, method, named, nearest)
  }

  verdict = if refusal.names_a_limit() { "refused" } else { "not possible" }
  var text = "{words.title}: {verdict}.\n"
  for reason in reasons { text.add("  {reason}\n") }
  text
}

fn too_coarse_lines(
  batch: Batch,
  method: Method,
  named: [Bound],
  nearest: NearMiss?,
) -> List<Text> {
  var lines: List<Text> = [
    "Steps of {weight_text(batch, batch.step())} are too coarse to land on the target.",
  ]
  lines += named.map(bound => landing_text(batch, bound))
  if nearest is some(near) {
    amount = "{weight_text(batch, near.amount.units)} of {wording(method).liquid}"
    lines.push("The nearest is {amount}, which would give {ratio_text(near.vat)}.")
  }

  lines
}

// This gives no amount, since a rounded one might seem to be within the limit.
fn landing_text(batch: Batch, bound: Bound) -> Text {
  verb = if bound.limit == :vat_capacity { "overflow" } else { "take more than" }
  "Landing on it would also {verb} {limit_text(batch, bound)}."
}

fn breach_text(batch: Batch, method: Method, needed: Amount, breach: Breach) -> Text {
  liquid = wording(method).liquid
  taken = weight_text(batch, breach.taken)
  over = limit_text(batch, breach.bound)
  match breach.bound.limit {
    :milk_on_hand => "It would take {taken} of milk, more than {over}."
    :cream_in_milk | :skim_on_hand | :cream_on_hand =>
      "It would take {taken} of {liquid}, more than {over}."
    :vat_capacity if needed == 0 => "The milk alone weighs {taken}, which overflows {over}."
    :vat_capacity => {
      amount = weight_text(batch, needed)
      "It would take {amount} of {liquid} and make {taken}, which overflows {over}."
    }
  }
}

fn limit_text(batch: Batch, bound: Bound) -> Text {
  "{limit_name(bound.limit)} ({weight_text(batch, bound.most)})"
}

fn layout(batch: Batch, rows: [List<Text>]) -> Text {
  unit = batch.unit.name
  heading: List<Text> = [
    "",
    "Weight {unit}",
    "Fat {unit}",
    "Protein {unit}",
    "Fat %",
    "Protein %",
    "Protein/fat",
  ]
  lines =
    unicode.format_table([heading] + rows, [:left, :right, :right, :right, :right, :right, :right])
  lines.lines().map(line => "  {line}\n").join("")
}

fn row(label: Str, contents: Contents) -> List<Text> {
  row_with(label, contents, part_weight(contents.fat), part_weight(contents.protein))
}

fn row_with(
  label: Str,
  contents: Contents,
  fat_weight: Count,
  protein_weight: Count,
) -> List<Text> {
  [
    label,
    fixed(contents.weight, 3),
    fixed(fat_weight, 3),
    fixed(protein_weight, 3),
    percent_text(contents.fat, contents.weight),
    percent_text(contents.protein, contents.weight),
    ratio_text(contents),
  ]
}

// Rounds the fat or the protein of some Contents to thousandths.
fn part_weight(part: Count) -> Count { nearest(part, whole) }

fn percent_text(part: Count, weight: Count) -> Text {
  if weight == 0 { panic("an empty row is never printed") }
  fixed(nearest(part, weight), 4)
}

fn ratio_text(contents: Contents) -> Text {
  if contents.fat == 0 { return "(no fat)" }
  fixed(nearest(contents.protein * target.one, contents.fat), 4)
}

fn weight_text(batch: Batch, thousandths: i128) -> Text {
  require thousandths >= 0

  "{fixed(thousandths, 3)} {batch.unit.name}"
}

fn nearest(numerator: i128, denominator: i128) -> i128 {
  require numerator >= 0, denominator > 0

  // It's off by at most a half, and a half is rounded up.
  claim -denominator < 2 * (result * denominator - numerator) <= denominator

  numerator.div_round(denominator, :half_up) else never
}

// Writes a count of thousandths or the like, which may be too large for a Decimal.
fn fixed(units: i128, places: Int) -> Text {
  require units >= 0, 3 <= places <= 4

  digits = units.text().pad_start(places + 1, '0')
  point = digits.size - places
  "{digits[..point]}.{digits[point..]}"
}
