// These tests read a report as the cheesemaker would, and hold each word and number in it to what
// was decided. They share none of the report's code.
import random
import ./batch { Batch, Makeup, Method, TenThousandths, Thousandths, Unit }
import ./limits { Limit }
import ./plan { Plan, decide }
import ./refusal { Refusal }
import ./report
import ./samples { every_kind, kinds, limits_named }
import ./target

// The lines that are left to read, with single spaces between their words.
type Reader { lines: List<Text> }

fn Reader.new(text: Str) -> Reader {
  Reader { lines: text.lines().map(line => line.words().list().join(" ")) }
}

fn Reader.next(edit self) -> Text {
  if @lines.is_empty() { "(the end)" } else { @lines.remove(0) }
}

// A row's weight in thousandths, and its fat and protein in millionths of those.
data Row { weight: i128, fat: i128, protein: i128 }

fn row_of(weight: Thousandths, makeup: Makeup) -> Row {
  units = i128(weight.units)
  Row { weight: units, fat: units * makeup.fat.units, protein: units * makeup.protein.units }
}

// Rounds half up.
fn divide(top: i128, bottom: i128) -> i128 { (2 * top + bottom) / (2 * bottom) }

fn decimal(units: i128, places: Int) -> Text {
  scale = 10.pow(places)
  "{units / scale}.{Int(units % scale).zero_pad(places)}"
}

fn weighed(batch: Batch, units: i128) -> Text { "{decimal(units, 3)} {batch.unit}" }

fn Row.weights(self) -> List<i128> {
  [@weight, divide(@fat, 1_000_000), divide(@protein, 1_000_000)]
}

fn Row.ratio(self) -> Text {
  if @fat == 0 { "(no fat)" } else { decimal(divide(@protein * 10_000, @fat), 4) }
}

fn Row.cells(self, weights: [i128]) -> Text {
  percentages = [@fat, @protein].map(part => decimal(divide(part, @weight), 4))
  (weights.map(weight => decimal(weight, 3)) + percentages + [@ratio()]).join(" ")
}

fn heading(unit: Unit) -> Text {
  "Weight {unit} Fat {unit} Protein {unit} Fat % Protein % Protein/fat"
}

// Returns the milk that goes with `parts / per` thousandths, multiplied by `per`.
fn milk_taken(batch: Batch, method: Method, parts: i128, per: i128 = 1) -> i128 {
  fill = batch.fill_weight else return per * batch.milk_weight.units
  per * fill.units + if method == :remove_cream { parts } else { -parts }
}

// The milk that's used weighs `milk / per` thousandths.
fn named(batch: Batch, limit: Limit, milk: i128, per: i128 = 1) -> Text {
  match limit {
    :milk_on_hand => "the milk on hand ({batch.milk_weight} {batch.unit})"
    :cream_in_milk =>
      "the cream that the milk holds ({weighed(batch, limits.cream_held(batch, milk) / per)})"
    :skim_on_hand => "the skim on hand ({batch.skim_on_hand} {batch.unit})"
    :cream_on_hand =>
      "the cream on hand ({batch.cream_on_hand else panic("it's given")} {batch.unit})"
    :vat_capacity => "the vat's capacity ({batch.vat_capacity} {batch.unit})"
  }
}

fn Reader.expect_use(edit self, batch: Batch, milk: i128) {
  if batch.fill_weight is none { return }
  left = batch.milk_weight.units - milk
  expect @next() == "Use {weighed(batch, milk)} of milk, leaving {weighed(batch, left)}."
}

fn Reader.expect_plan(edit self, batch: Batch, method: Method, offer: Plan) {
  amount = "{offer.amount} {batch.unit}"
  (title, label, makeup) = match method {
    :remove_cream => ("Removing cream: remove {amount} of cream.", "- Cream", batch.cream)
    :add_skim => ("Adding skim: add {amount} of skim.", "+ Skim", batch.skim)
    :add_cream => ("Adding cream: add {amount} of cream.", "+ Cream", batch.cream)
  }

  expect @next() == title
  used = milk_taken(batch, method, offer.amount.units)
  @expect_use(batch, used)
  if not offer.held_back_by.is_empty() {
    names = offer.held_back_by.map(bound => named(batch, bound.limit, used))
    expect @next() == "This is as close as you can get with {names.join(" and ")}."
  }

  milk = row_of(Thousandths.units(Int(used)), batch.milk)
  moved = row_of(offer.amount, makeup)
  vat = Row { weight: offer.vat.weight, fat: offer.vat.fat, protein: offer.vat.protein }

  // The middle row makes each column add up, and is within a thousandth of its own rounded weights.
  sign = if method == :remove_cream { -1 } else { 1 }
  middle = List.filled_by(3, column => (vat.weights()[column] - milk.weights()[column]) * sign)
  for column, weight in moved.weights() { expect (middle[column] - weight).abs() <= 1 }

  expect @next() == heading(batch.unit)
  expect @next() == "Milk {milk.cells(milk.weights())}"
  expect @next() == "{label} {moved.cells(middle)}"
  expect @next() == "= Vat {vat.cells(vat.weights())}"
}

fn is_limited(refusal: Refusal) -> Bool {
  refusal is :over_limit(_, _) | :between_steps([_, ..], _)
}

fn Reader.expect_refusal(edit self, batch: Batch, method: Method, refusal: Refusal) {
  (title, liquid, sign) = match method {
    :remove_cream => ("Removing cream", "cream", -1)
    :add_skim => ("Adding skim", "skim", 1)
    :add_cream => ("Adding cream", "cream", 1)
  }

  verdict = if is_limited(refusal) { "refused" } else { "not possible" }
  expect @next() == "{title}: {verdict}."
  match refusal {
    :wrong_way => expect @next() == "It would move the ratio away from the target."
    :out_of_reach => expect @next() == "No amount of this {liquid} gives the target ratio."
    :between_steps(_, nearest) => {
      step = batch.scale_step else 0.001
      expect @next() == "Steps of {step} {batch.unit} are too coarse to land on the target."
      aim = target.unrounded_amount(batch, method) else panic("it's this that falls between steps")
      milk = milk_taken(batch, method, aim.parts, aim.per)
      for limit in limits_named(refusal) {
        verb = if limit == :vat_capacity { "overflow" } else { "take more than" }
        expect @next() == "Landing on it would also {verb} {named(batch, limit, milk, aim.per)}."
      }

      if nearest is some(near) {
        ratio =
          Row { weight: near.vat.weight, fat: near.vat.fat, protein: near.vat.protein }.ratio()
        expect @next()
          == "The nearest is {near.amount} {batch.unit} of {liquid}, which would give {ratio}."
      }
    }
    :over_limit(needed, _) => for limit in limits_named(refusal) {
      takes = "It would take {weighed(batch, needed)} of {liquid}"
      milk = milk_taken(batch, method, needed)
      start = if limit == :milk_on_hand {
        "It would take {weighed(batch, milk)} of milk, more than"
      } else if limit != :vat_capacity {
        "{takes}, more than"
      } else if needed == 0 {
        "The milk alone weighs {batch.milk_weight} {batch.unit}, which overflows"
      } else {
        "{takes} and make {weighed(batch, batch.milk_weight.units + needed * sign)}, which overflows"
      }

      expect @next() == "{start} {named(batch, limit, milk)}."
    }
  }
}

fn expect_true_report(batch: Batch) {
  answer = report.for_batch(batch)
  var reader = Reader(answer.text)
  milk = row_of(batch.milk_weight, batch.milk)
  expect reader.next() == "Milk: {batch.milk_weight} {batch.unit}, protein/fat {milk.ratio()}"
  expect reader.next() == "Target: protein/fat {batch.target_ratio}, give or take 0.0050"
  if batch.fill_weight is some(fill) { expect reader.next() == "Fill: {fill} {batch.unit}" }
  if batch.scale_step is some(step) {
    expect reader.next() == "Scale: steps of {step} {batch.unit}"
  }

  if batch.fill_weight is some(fill) and fill > batch.vat_capacity {
    expect reader.lines == ["", "The fill overflows {named(batch, :vat_capacity, 0)}."]
    expect not answer.is_workable
    return
  }

  as_it_is = row_of(batch.fill_weight else batch.milk_weight, batch.milk)
  is_usable = as_it_is.weight <= min(batch.milk_weight.units, batch.vat_capacity.units)
  off_by = (milk.protein * 10_000 - milk.fat * batch.target_ratio.units).abs()
  (count, subject) = if batch.cream_on_hand is none { (2, "Neither") } else { (3, "No") }
  methods = Method.all[..count]
  outcomes = methods.map(method => decide(batch, method))
  if milk.fat > 0 and off_by <= 50 * milk.fat and is_usable {
    expect reader.next() == ""
    expect reader.next() == "The milk is already on target, so there's nothing to remove or add."
    reader.expect_use(batch, as_it_is.weight)
    expect reader.next() == heading(batch.unit)
    expect reader.next() == "Vat {as_it_is.cells(as_it_is.weights())}"
  } else {
    for index, method in methods {
      expect reader.next() == ""
      match outcomes[index] {
        :offered(offer) => reader.expect_plan(batch, method, offer)
        :refused(refusal) => reader.expect_refusal(batch, method, refusal)
      }
    }
  }

  expect answer.is_workable == outcomes.any(outcome => outcome is :offered(_))
  if answer.is_workable {
    expect reader.lines == []
  } else if outcomes.any(outcome => outcome is :refused(refusal) and is_limited(refusal)) {
    expect reader.lines == ["", "{subject} method can reach the target within the limits."]
  } else {
    expect reader.lines == ["", "{subject} method can reach the target."]
  }
}

test "any batch's report says what was decided" (batch: Batch) { expect_true_report(batch) }

// Returns a number below 10, 100 or some other power of ten, so that small ones are common.
fn draw_number(edit rng: random.Rng, most_digits: Int) -> Int {
  digits = 1 + rng.below(most_digits)
  rng.below(10.pow(digits))
}

fn draw_makeup(edit rng: random.Rng, most_fat: TenThousandths) -> Makeup {
  Makeup {
    fat: TenThousandths.units(rng.below(most_fat.units)),
    protein: TenThousandths.units(rng.below(40_000)),
  }
}

// Returns a batch whose target is near the milk's ratio, and whose limits are often in the way.
fn draw_batch(edit rng: random.Rng) -> Batch {
  milk = draw_makeup(edit rng, 6)
  weight = 1 + draw_number(edit rng, 8)
  has_cream = rng.chance(0.5)
  offset = (draw_number(edit rng, 4) - 60) * if has_cream and rng.chance(0.5) { -1 } else { 1 }
  ratio = milk.protein.units * 10_000 / max(milk.fat.units, 1) + offset
  room = draw_number(edit rng, 8) * if rng.chance(0.2) { -1 } else { 1 }
  cream_fat: TenThousandths = if rng.chance(0.5) { 50 } else { 5 }
  has_fill = rng.chance(0.5)
  spare = draw_number(edit rng, 8) * if rng.chance(0.4) { -1 } else { 1 }
  Batch {
    milk_weight: Thousandths.units(if has_fill { max(weight + spare, 1) } else { weight }),
    fill_weight: if has_fill { Thousandths.units(weight) } else { none },
    milk,
    cream: draw_makeup(edit rng, cream_fat),
    skim: draw_makeup(edit rng, 1),
    skim_on_hand: Thousandths.units(draw_number(edit rng, 8)),
    vat_capacity: Thousandths.units(max(weight + room, 0)),
    target_ratio: TenThousandths.units(max(ratio, 1)),
    unit: Unit.all[rng.below(Unit.all.size)],
    cream_on_hand: if has_cream { Thousandths.units(draw_number(edit rng, 8)) } else { none },
  }
}

test "the report says what was decided, for every kind of outcome" {
  has_scale = each(false, true)
  var rng = random.new(1), seen = Set<Text>()
  for _ in 0..20_000 {
    var batch = draw_batch(edit rng)
    if has_scale {
      batch.scale_step = Thousandths.units(1 + draw_number(edit rng, 4))
    }

    expect_true_report(batch)
    for method in batch.methods() { seen.extend(kinds(decide(batch, method))) }
  }

  expect seen.keys().sorted() == every_kind.sorted()
}
