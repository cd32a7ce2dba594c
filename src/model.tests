// A slow model of the decision, which shares none of its code, and the tests that draw batches
// for it.
import random
import ./balance { Contents }
import ./batch { Batch, Makeup, Method, TenThousandths, Thousandths }
import ./limits { Bound, Breach, Limit }
import ./plan { Outcome, Plan, decide }
import ./refusal { NearMiss, Refusal }
import ./samples { every_kind, kinds, limits_named, offer, too_coarse }

// This model tries every amount of a small batch, in grams and whole percentages.
type Grams = Int where 1 <= it <= 600
type Points = Int where 0 <= it <= 50
type Hundredths = Int where 1 <= it <= 300
data Liquid { fat: Points, protein: Points }

fn Liquid.makeup(self) -> Makeup {
  Makeup { fat: TenThousandths(@fat), protein: TenThousandths(@protein) }
}

data Model {
  milk: Liquid,
  other: Liquid,  // the cream or the skim
  method: Method,
  weight: Grams,
  on_hand: Grams,
  capacity: Grams,
  ratio: Hundredths,
  fill: Grams?,
  scale: Grams?,
}

fn Model.batch(self) -> Batch {
  unused = Makeup { fat: 1, protein: 1 }
  Batch {
    milk_weight: Thousandths.units(@weight),
    milk: @milk.makeup(),
    cream: if @method == :add_skim { unused } else { @other.makeup() },
    skim: if @method == :add_skim { @other.makeup() } else { unused },
    skim_on_hand: if @method == :add_cream { 0 } else { Thousandths.units(@on_hand) },
    cream_on_hand: if @method == :add_skim { none } else { Thousandths.units(@on_hand) },
    vat_capacity: Thousandths.units(@capacity),
    target_ratio: TenThousandths.units(@ratio * 100),
    fill_weight: if @fill is some(fill) { Thousandths.units(fill) } else { none },
    scale_step: if @scale is some(step) { Thousandths.units(step) } else { none },
  }
}

fn Model.step(self) -> Int { @scale else 1 }

fn Model.change(self, amount: Int) -> Int {
  if @method == :remove_cream { -amount } else { amount }
}

// Returns the milk that goes with `parts / per` grams, multiplied by `per`.
fn Model.used(self, parts: Int, per: Int = 1) -> Int {
  if @fill is some(fill) { per * fill - @change(parts) } else { per * @weight }
}

fn Model.fat(self, amount: Int, per: Int = 1) -> Int {
  @used(amount, per) * @milk.fat + @change(amount) * @other.fat
}

fn Model.protein(self, amount: Int, per: Int = 1) -> Int {
  @used(amount, per) * @milk.protein + @change(amount) * @other.protein
}

fn Model.hits(self, amount: Int, per: Int = 1) -> Bool {
  fat = @fat(amount, per)
  @used(amount, per) > 0
    and fat > 0
    and (2 * @ratio - 1) * fat <= 200 * @protein(amount, per) <= (2 * @ratio + 1) * fat
}

// Returns the limits that `parts / per` grams would break.
fn Model.broken(self, parts: Int, per: Int = 1) -> List<Limit> {
  change = @change(parts)
  milk = @used(parts, per)
  fat = @fat(parts, per)
  protein = @protein(parts, per)
  weight = milk + change
  Limit.all.filter(limit => match limit {
    :milk_on_hand => milk > per * @weight
    :cream_in_milk => fat < 0 or protein < 0 or fat + protein > 100 * weight
    :skim_on_hand => @method == :add_skim and change > per * @on_hand
    :cream_on_hand => @method == :add_cream and change > per * @on_hand
    :vat_capacity => weight > per * @capacity
  })
}

// Gives each limit the most that it allows, with the milk that goes with `parts / per` grams.
fn Model.bounds(self, named: [Limit], parts: Int, per: Int = 1) -> List<Bound> {
  named.map(limit => {
    most = match limit {
      :milk_on_hand => @weight
      :cream_in_milk => @cream_held(@used(parts, per)) / per
      :skim_on_hand | :cream_on_hand => @on_hand
      :vat_capacity => @capacity
    }

    Bound { limit, most }
  })
}

fn Model.breaches(self, named: [Limit], amount: Int) -> List<Breach> {
  @bounds(named, amount).map(bound => {
    taken = match bound.limit {
      :milk_on_hand => @used(amount)
      :vat_capacity => @fill else (@weight + @change(amount))
      else => amount
    }

    Breach { bound, taken }
  })
}

// Returns the cream that would take all of this milk's fat, protein or water, whichever is least.
fn Model.cream_held(self, milk: Int) -> Int {
  var most = milk
  for (in_milk, in_cream) in [
    (@milk.fat, @other.fat),
    (@milk.protein, @other.protein),
    (100 - @milk.fat - @milk.protein, 100 - @other.fat - @other.protein),
  ] {
    if in_cream > 0 { most = min(most, milk * in_milk / in_cream) }
  }

  most
}

// Returns how far the ratio is from the target. These numbers are small enough for a float to tell
// any two apart, and to find a tie.
fn Model.gap(self, amount: F64) -> F64 {
  fat = F64(@fat(0)) + amount * F64(@fat(1) - @fat(0))
  protein = F64(@protein(0)) + amount * F64(@protein(1) - @protein(0))
  (protein / fat - F64(@ratio) / 100.0).abs()
}

fn Model.is_closer(self, amount: Int, other: Int) -> Bool {
  (100 * @protein(amount) - @ratio * @fat(amount)).abs() * @fat(other)
    < (100 * @protein(other) - @ratio * @fat(other)).abs() * @fat(amount)
}

// Returns the amount that gives the target itself, as a numerator and a denominator.
fn Model.fraction(self) -> (Int, Int)? {
  lacking = @ratio * @fat(0) - 100 * @protein(0)
  gained = lacking - (@ratio * @fat(1) - 100 * @protein(1))
  has_fat = (@fat(0) * gained + (@fat(1) - @fat(0)) * lacking) * gained > 0
  (parts, per) = (lacking.abs(), gained.abs())
  if has_fat and lacking * gained >= 0 and @used(parts, per) > 0 { (parts, per) } else { none }
}

fn Model.exact(self) -> F64? { @fraction().map(((parts, per)) => F64(parts) / F64(per)) }

// Picks the nearest to the exact amount, and the even number of steps in a tie, or else the least.
fn Model.pick(self, amounts: [Int]) -> Int? {
  aim = @exact() else 0.0
  amounts.min_by(amount => ((F64(amount) - aim).abs(), amount / @step() % 2))
}

// Returns the whole numbers of steps on each side of the exact amount.
fn Model.steps_around(self) -> List<Int>? {
  (parts, per) = try @fraction()
  below = parts / per / @step() * @step()
  [below, below + @step()]
}

fn Model.near_miss(self) -> NearMiss? {
  amount = try @pick(try @steps_around())
  if amount == 0 or @used(amount) <= 0 or @fat(amount) <= 0 { return none }
  if not @broken(amount).is_empty() { return none }
  NearMiss { amount: Thousandths.units(amount), vat: @vat(amount) }
}

// Returns the amount to aim at if there were no limits.
fn Model.best(self) -> Int? {
  if @steps_around() is some(steps) { return @pick(steps.filter(amount => @hits(amount))) }

  amount = (try @least()).round_up(@step())
  if @hits(amount) { amount } else { none }
}

// Returns the fewest grams that are on target, for when no amount is exact.
fn Model.least(self) -> Int? {
  if @hits(0) { return 0 }

  // The ratio can only creep toward the target, so bisect for where it first comes close enough.
  var too_little = 0, enough = 1_000_000_000
  if @fill is some(fill) and @method != :remove_cream { enough = fill - 1 }
  if not @hits(enough) { return none }
  while enough - too_little > 1 {
    middle = (too_little + enough) / 2
    if @hits(middle) { enough = middle } else { too_little = middle }
  }

  enough
}

fn Model.outcome(self) -> Outcome {
  works = List
    .filled_by(600 / @step() + 1, steps => steps * @step())
    .filter(amount => @hits(amount) and @broken(amount).is_empty())

  // Milk that works as it is gets left alone.
  if works.has(0) { return @plan(0, []) }

  // A method is refused only if no amount works.
  amount = @pick(works) else return :refused(@refusal())

  // A plan names the limits that the best amount breaks, unless another that works is closer.
  if works.any(other => @is_closer(other, amount)) { return @plan(amount, []) }
  @plan(amount, @broken(@best() else panic("some amount is on target")))
}

fn Model.refusal(self) -> Refusal {
  // If some whole number of steps is on target, it's the limits that stop it.
  if @needed() is some(needed) {
    return :over_limit(needed, @breaches(@in_the_way(needed), needed))
  }

  // If only some finer amount is, the steps are too coarse.
  if @stops_finer_steps() is some(named) {
    (parts, per) = @fraction() else (0, 1)
    return :between_steps(@bounds(named, parts, per), @near_miss())
  }

  // Otherwise nothing is on target. A 64th of a gram is too little to take all of the fat.
  is_worse = @milk.fat > 0 and @gap(1.0 / 64.0) > @gap(0.0)
  if is_worse { :wrong_way } else { :out_of_reach }
}

// Returns the amount that a refusal over the limits gives.
fn Model.needed(self) -> Int? {
  if @hits(0) { 0 } else { @best() }
}

// Of the limits that `needed` breaks, one is named alone if only lifting that one would do.
fn Model.in_the_way(self, needed: Int) -> List<Limit> {
  broken = @broken(needed)
  enough = broken.filter(limit => broken.size > 1 and @works_without(limit, broken))
  if enough.size == 1 { enough } else { broken }
}

// Returns the limits that would stop finer steps too, or none if no finer amount is on target.
fn Model.stops_finer_steps(self) -> List<Limit>? {
  if @scale is none { return @stops_parts_of_a_gram() }

  // A coarse scale names the limits that the same batch is refused over without it.
  match Model { ..self, scale: none }.outcome() {
    :offered(_) => []
    :refused(:wrong_way) | :refused(:out_of_reach) => none
    :refused(refusal) => limits_named(refusal)
  }
}

// The same, for when no whole gram is on target. It's the limits that every finer amount breaks.
fn Model.stops_parts_of_a_gram(self) -> List<Limit>? {
  if @fraction() is some((parts, per)) {
    return @broken(parts, per).filter(limit => limit != :cream_in_milk or not @hits_when_dry())
  }

  // With no exact amount, a fill may still be on target with a millionth of a gram of milk.
  fill = try @fill
  (parts, per) = (fill * 1_000_000 - 1, 1_000_000)
  if @method != :remove_cream and @hits(parts, per) { @broken(parts, per) } else { none }
}

// Returns what's neither fat nor protein.
fn Model.water(self, amount: Int) -> Int {
  100 * (@used(amount) + @change(amount)) - @fat(amount) - @protein(amount)
}

// Says whether the vat is on target just as its water runs out, which may be between two grams.
fn Model.hits_when_dry(self) -> Bool {
  lost = @water(0) - @water(1)
  lost > 0 and @hits(@water(0), lost)
}

// Says whether some amount breaks no limit but `lifted`. The others that are `broken` end the
// search.
fn Model.works_without(self, lifted: Limit, broken: [Limit]) -> Bool {
  // With no end of milk, a fill's milk can hold up to a hundred times the fill in cream.
  most = if lifted == :milk_on_hand and broken.has(:cream_in_milk) { 60_000 } else { 1200 }
  for steps in 0..=most / @step() {
    amount = steps * @step()
    if @hits(amount) and @broken(amount).all(limit => limit == lifted) { return true }
  }

  false
}

fn Model.vat(self, amount: Int) -> Contents {
  Contents {
    weight: @fill else (@weight + @change(amount)),
    fat: @fat(amount) * 10_000,
    protein: @protein(amount) * 10_000,
  }
}

fn Model.plan(self, amount: Int, held_back_by: [Limit]) -> Outcome {
  :offered(Plan {
    amount: Thousandths.units(amount),
    milk: Thousandths.units(@used(amount)),
    milk_left: Thousandths.units(@weight - @used(amount)),
    vat: @vat(amount),
    held_back_by: @bounds(held_back_by, amount),
  })
}

test "matches a search of every amount" (model: Model) {
  expect decide(model.batch(), model.method) == model.outcome()
}

// Generated batches seldom have a target near the milk's ratio or the other liquid's, where the
// rare outcomes are. These do.
fn draw_model(edit rng: random.Rng) -> Model {
  milk = Liquid { fat: rng.below(13), protein: rng.below(13) }
  richest = if rng.chance(0.25) { 2 } else { 50 }
  other = Liquid { fat: rng.below(richest + 1), protein: rng.below(richest + 1) }
  near = if rng.chance(0.5) { milk } else { other }
  spread = [1, 10, 100][rng.below(3)]
  ratio = 100 * near.protein / max(near.fat, 1) + rng.below(2 * spread + 1) - spread
  weight = 1 + rng.below(600)
  room = if rng.chance(0.5) { rng.below(7) - 3 } else { rng.below(600) }
  fill = weight + if rng.chance(0.5) { rng.below(21) - 10 } else { -rng.below(weight) }
  Model {
    milk,
    other,
    method: Method.all[rng.below(3)],
    weight,
    on_hand: 1 + rng.below(if rng.chance(0.5) { 20 } else { 600 }),
    capacity: (weight + room).clamp(1, 600),
    ratio: ratio.clamp(1, 300),
    fill: if rng.chance(0.5) { fill.clamp(1, 600) } else { none },
    scale: none,
  }
}

test "matches that search on every kind of outcome" {
  has_scale = each(false, true)
  var rng = random.new(1), seen = Set<Text>()
  for _ in 0..150_000 {
    var model = draw_model(edit rng)
    if has_scale { model.scale = 2 + rng.below([1, 4, 100][rng.below(3)]) }

    outcome = decide(model.batch(), model.method)
    expect (model, outcome) == (model, model.outcome())  // A failure then shows the batch.
    seen.extend(kinds(outcome))
  }

  expect seen.keys().sorted() == every_kind.sorted()
}

// Returns the limits that a method is refused over.
fn refused_over(batch: Batch, method: Method) -> List<Limit> {
  if decide(batch, method) is :refused(refusal) { limits_named(refusal) } else { [] }
}

// Changes the batch as its owner would, to have plenty of one thing.
fn with_plenty(batch: Batch, limit: Limit) -> Batch {
  plenty: Thousandths = 1_000_000_000
  match limit {
    :milk_on_hand => Batch { ..batch, milk_weight: plenty }
    :skim_on_hand => Batch { ..batch, skim_on_hand: plenty }
    :cream_on_hand => Batch { ..batch, cream_on_hand: plenty }
    :vat_capacity => Batch { ..batch, vat_capacity: plenty }
    :cream_in_milk => panic("no setting lifts this")
  }
}

test "doing what a refusal says gets a plan, and none of it is for nothing" {
  var rng = random.new(2)
  for _ in 0..50_000 {
    model = Model { ..draw_model(edit rng), scale: 1 + rng.below([1, 4, 100][rng.below(3)]) }
    (batch, method) = (model.batch(), model.method)
    named = refused_over(batch, method)
    if too_coarse(batch, method) is not none {
      expect (model, named) == (model, refused_over(Batch { ..batch, scale_step: none }, method))
    } else if not named.is_empty() and not named.has(:cream_in_milk) {
      var lifted = batch
      for limit in named { lifted = with_plenty(lifted, limit) }
      expect (model, offer(lifted, method) is not none) == (model, true)

      enough = named.filter(limit => offer(with_plenty(batch, limit), method) is not none)
      if not enough.is_empty() { expect (model, named) == (model, enough) }
    }
  }
}
