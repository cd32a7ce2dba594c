import random
import ./batch { Makeup, TenThousandths }
import ./samples { cheddar, every_kind, kinds }

fn offer(batch: Batch, method: Method) -> (Weight, List<Limit>)? {
  :offered(plan) = decide(batch, method) else return none
  (plan.amount, plan.held_back_by)
}

// Returns the limits and the nearest amount that a refusal gives, if the steps are too coarse.
fn too_coarse(batch: Batch, method: Method) -> (List<Limit>, Weight?)? {
  :refused(:between_steps(named, nearest)) = decide(batch, method) else return none
  (named, nearest?.amount)
}

test "both methods are offered at their exact amounts" {
  expect offer(cheddar(), :remove_cream) == (11.389, [])
  expect offer(cheddar(), :add_skim) == (122.297, [])
}

test "milk that's on target is left alone" {
  expect offer(Batch { ..cheddar(), target_ratio: 0.845 }, each(Method.all)) == (0, [])
}

test "a refusal names each limit in the way" {
  expect decide(Batch { ..cheddar(), skim_on_hand: 50 }, :add_skim)
    == :refused(:over_limit(122_297, [:skim_on_hand]))
  expect decide(Batch { ..cheddar(), vat_capacity: 1050 }, :add_skim)
    == :refused(:over_limit(122_297, [:vat_capacity]))
  expect decide(Batch { ..cheddar(), skim_on_hand: 50, vat_capacity: 1050 }, :add_skim)
    == :refused(:over_limit(122_297, [:skim_on_hand, :vat_capacity]))
  expect decide(Batch { ..cheddar(), vat_capacity: 900 }, :remove_cream)
    == :refused(:over_limit(11_389, [:vat_capacity]))

  // The milk is 82 kg short of protein, and each kg of this cream makes up 0.08 kg.
  thin = Batch { ..cheddar(), cream: Makeup { fat: 3, protein: 1 }, target_ratio: 3 }
  expect decide(thin, :remove_cream) == :refused(:over_limit(1_025_000, [:cream_in_milk]))
}

test "of two limits, one is named alone if only lifting that one would do" {
  // From 116.621 kg of skim is on target, and the exact amount is 122.297 kg.
  (skim, capacity, named): (Weight, Weight, List<Limit>) = each(
    (116.621, 1116.62, [:vat_capacity]),
    (116.62, 1116.621, [:skim_on_hand]),
    (116.62, 1116.62, [:skim_on_hand, :vat_capacity]),
  )
  expect decide(Batch { ..cheddar(), skim_on_hand: skim, vat_capacity: capacity }, :add_skim)
    == :refused(:over_limit(122_297, named))

  // The skim that's on hand has to do in whole steps.
  halves = Batch { ..cheddar(), scale_step: 0.5, skim_on_hand: 116.9, vat_capacity: 1050 }
  expect decide(halves, :add_skim) == :refused(:over_limit(122_500, [:skim_on_hand, :vat_capacity]))
}

test "two limits are both named if lifting either would do" {
  // More milk would go with the 128 kg of skim, and more skim with the 1067 kg of milk.
  short = Batch { ..cheddar(), fill_weight: 1200, milk_weight: 1067, skim_on_hand: 128 }
  expect decide(short, :add_skim) == :refused(:over_limit(130_764, [:milk_on_hand, :skim_on_hand]))
  expect too_coarse(Batch { ..short, scale_step: 100 }, :add_skim)
    == ([:milk_on_hand, :skim_on_hand], none)
}

test "a plan may stop at a limit if it's still on target" {
  // 3.91 / 0.0335275 = 116.6207 kg of skim gives 0.945.
  expect offer(Batch { ..cheddar(), skim_on_hand: 116.621 }, :add_skim)
    == (116.621, [:skim_on_hand])
  expect offer(Batch { ..cheddar(), skim_on_hand: 116.62 }, :add_skim) is none
  expect offer(Batch { ..cheddar(), vat_capacity: 988.5 }, :remove_cream) == (11.5, [:vat_capacity])
}

test "milk that's on target but doesn't fit is refused" {
  overfull = Batch { ..cheddar(), target_ratio: 0.842, vat_capacity: 900 }
  expect decide(overfull, each(Method.all)) == :refused(:over_limit(0, [:vat_capacity]))
}

test "milk that's on target but has to lose some cream aims at the target itself" {
  // The milk is 0.11 kg short of protein, and each kg of cream makes up 0.318 kg.
  overfull = Batch { ..cheddar(), target_ratio: 0.845, vat_capacity: 999.9 }
  expect offer(overfull, :remove_cream) == (0.346, [])
  expect offer(Batch { ..overfull, vat_capacity: 999.5 }, :remove_cream) == (0.5, [:vat_capacity])

  // Any cream at all takes the ratio away from this target.
  expect offer(Batch { ..overfull, target_ratio: 0.842 }, :remove_cream) == (0.1, [:vat_capacity])
}

test "a target that can't be reached says why" {
  expect decide(Batch { ..cheddar(), target_ratio: 0.7 }, each(:remove_cream, :add_skim))
    == :refused(:wrong_way)
  expect decide(Batch { ..cheddar(), cream_on_hand: 20 }, :add_cream) == :refused(:wrong_way)
  expect decide(Batch { ..cheddar(), target_ratio: 70 }, :add_skim) == :refused(:out_of_reach)
  expect decide(Batch { ..cheddar(), milk_weight: 0.04 }, :remove_cream)
    == :refused(:between_steps([], none))
}

test "a target below even the cream's ratio isn't blamed on a limit" {
  // On paper, removing 1976.25 kg gives this ratio, of negative protein to negative fat.
  expect decide(Batch { ..cheddar(), target_ratio: 0.01 }, :remove_cream) == :refused(:wrong_way)
}

test "milk with no fat has no ratio to move the wrong way" {
  fat_free = Batch { ..cheddar(), milk: Makeup { fat: 0, protein: 3.2 } }
  expect decide(fat_free, each(:remove_cream, :add_skim)) == :refused(:out_of_reach)

  // It has 32 kg of protein too much, and each kg of cream makes up for 0.36 kg.
  expect offer(Batch { ..fat_free, cream_on_hand: 100 }, :add_cream) == (88.889, [])
}

test "adding cream is limited by the cream on hand and by the vat" {
  lean = Batch { ..cheddar(), target_ratio: 0.79, cream_on_hand: 20 }
  expect offer(lean, :add_cream) == (6.689, [])
  expect offer(Batch { ..lean, cream_on_hand: 6.5 }, :add_cream) == (6.5, [:cream_on_hand])
  expect decide(Batch { ..lean, cream_on_hand: 0, vat_capacity: 1001 }, :add_cream)
    == :refused(:over_limit(6_689, [:cream_on_hand, :vat_capacity]))
}

test "cream on hand has no bearing on the other methods" (batch: Batch) {
  method: Method = each(:remove_cream, :add_skim)
  expect decide(batch, method) == decide(Batch { ..batch, cream_on_hand: none }, method)
}

test "skim that has the target ratio can bring the vat within the tolerance" {
  // 1000 kg of skim gives 59.7 kg of protein to 60 kg of fat.
  near = Batch {
    ..cheddar(),
    milk: Makeup { fat: 3, protein: 2.97 },
    skim: Makeup { fat: 3, protein: 3 },
    skim_on_hand: 5000,
    vat_capacity: 5000,
    target_ratio: 1,
  }

  expect offer(near, :add_skim) == (1000, [])
  expect offer(Batch { ..near, skim_on_hand: 1000 }, :add_skim) == (1000, [])

  // No amount is exact, but it's still a limit that's in the way.
  expect decide(Batch { ..near, skim_on_hand: 500 }, :add_skim)
    == :refused(:over_limit(1_000_000, [:skim_on_hand]))
  expect decide(Batch { ..near, vat_capacity: 1500 }, :add_skim)
    == :refused(:over_limit(1_000_000, [:vat_capacity]))
}

test "a limit is named when only the step beyond the nearest is on target" {
  // The exact amount is 0.495 g. With none, the ratio is 0.0051 low, and with 1 g, 0.0047 high.
  tiny = Batch {
    ..cheddar(),
    milk_weight: 0.01,
    milk: Makeup { fat: 10, protein: 9.949 },
    skim: Makeup { fat: 10, protein: 11.03 },
    target_ratio: 1,
  }

  expect offer(tiny, :add_skim) == (0.001, [])
  expect decide(Batch { ..tiny, skim_on_hand: 0 }, :add_skim)
    == :refused(:over_limit(1, [:skim_on_hand]))

  // It's the same on a scale that reads in kilos, with a thousand times the milk.
  kilos = Batch { ..tiny, milk_weight: 10, scale_step: 1 }
  expect offer(kilos, :add_skim) == (1, [])
  expect decide(Batch { ..kilos, skim_on_hand: 0.999 }, :add_skim)
    == :refused(:over_limit(1000, [:skim_on_hand]))
}

test "an amount is rounded to the nearest step of the scale" {
  expect offer(Batch { ..cheddar(), scale_step: 0.5 }, :remove_cream) == (11.5, [])
  expect offer(Batch { ..cheddar(), scale_step: 0.2 }, :add_skim) == (122.2, [])
}

test "just halfway goes to the even number of steps" {
  // It takes an eighth of the milk's weight in skim.
  even = Batch {
    ..cheddar(),
    milk: Makeup { fat: 4, protein: 3.5 },
    skim: Makeup { fat: 0, protein: 4 },
    target_ratio: 1,
    scale_step: 2,
  }

  expect offer(even, :add_skim) == (124, [])
  expect offer(Batch { ..even, milk_weight: 1016 }, :add_skim) == (128, [])

  // These take 125.000125 kg and 126.999875 kg, which are only halfway if they're rounded twice.
  expect offer(Batch { ..even, milk_weight: 1000.001 }, :add_skim) == (126, [])
  expect offer(Batch { ..even, milk_weight: 1015.999 }, :add_skim) == (126, [])
}

test "rounding to a step never takes a plan past a limit" {
  halves = Batch { ..cheddar(), scale_step: 0.5 }
  expect offer(Batch { ..halves, skim_on_hand: 122.4 }, :add_skim) == (122, [:skim_on_hand])
  expect offer(Batch { ..halves, vat_capacity: 1122.4 }, :add_skim) == (122, [:vat_capacity])
  expect offer(Batch { ..halves, fill_weight: 1200, milk_weight: 1066.3 }, :add_skim)
    == (134, [:milk_on_hand])

  // 116.7 kg would be on target, but 116.5 kg isn't.
  expect decide(Batch { ..halves, skim_on_hand: 116.7 }, :add_skim)
    == :refused(:over_limit(122_500, [:skim_on_hand]))

  // Only the exact amount is more than this.
  expect offer(Batch { ..cheddar(), scale_step: 2, skim_on_hand: 122.1 }, :add_skim) == (122, [])
}

test "rounding to a step never takes a plan off target" {
  // Only 10.922 kg to 11.850 kg of cream is on target.
  (step, nearest): (Weight, Weight?) = each((2, 12), (5, 10), (10.921, 10.921), (50, none))
  expect too_coarse(Batch { ..cheddar(), scale_step: step }, :remove_cream) == ([], nearest)
  expect offer(Batch { ..cheddar(), scale_step: 10.922 }, :remove_cream) == (10.922, [])
}

test "the nearest step is left out if its vat can't be made, or has no ratio" {
  // The exact amount is 122.297 kg.
  coarse = Batch { ..cheddar(), scale_step: 150 }
  expect too_coarse(Batch { ..coarse, skim_on_hand: 150 }, :add_skim) == ([], 150)
  expect too_coarse(Batch { ..coarse, skim_on_hand: 149.999 }, :add_skim) == ([], none)
  expect too_coarse(Batch { ..coarse, vat_capacity: 1149.999 }, :add_skim) == ([], none)

  // It takes 95 kg of cream to remove all of the fat.
  lean = Batch { ..cheddar(), target_ratio: 5 }
  expect too_coarse(Batch { ..lean, scale_step: 94.999 }, :remove_cream) == ([], 94.999)
  expect too_coarse(Batch { ..lean, scale_step: each(95, 96) }, :remove_cream) == ([], none)

  // A fill of 100 kg takes 83.377 kg of skim.
  filled = Batch { ..lean, fill_weight: 100 }
  expect too_coarse(Batch { ..filled, scale_step: 99.999 }, :add_skim) == ([], 99.999)
  expect too_coarse(Batch { ..filled, scale_step: each(100, 101) }, :add_skim) == ([], none)
}

test "a scale has no bearing on milk that's left alone" (batch: Batch) {
  method = each(Method.all)
  expect (offer(batch, method)?.0 == 0)
    == (offer(Batch { ..batch, scale_step: none }, method)?.0 == 0)
}

test "with no exact amount, the least number of steps that's on target is offered" {
  // It takes at least 600 kg of skim.
  near = Batch {
    ..cheddar(),
    milk: Makeup { fat: 3, protein: 2.97 },
    skim: Makeup { fat: 3, protein: 3 },
    skim_on_hand: 1100,
    target_ratio: 1,
    fill_weight: 1200,
  }

  expect offer(Batch { ..near, scale_step: 7 }, :add_skim) == (602, [])

  // One step of this would leave no room for milk. A finer scale wouldn't need all of the skim.
  coarse = Batch { ..near, scale_step: 1200 }
  expect decide(coarse, :add_skim) == :refused(:between_steps([], none))
  expect decide(Batch { ..coarse, skim_on_hand: 599 }, :add_skim)
    == :refused(:between_steps([:skim_on_hand], none))
}

// This model tries every amount of a small batch, in grams and whole percentages.
type Grams = Int where 1 <= it <= 600
type Points = Int where 0 <= it <= 50
type Hundredths = Int where 1 <= it <= 300
data Liquid { fat: Points, protein: Points }

fn Liquid.makeup(self) -> Makeup {
  Makeup { fat: TenThousandths(@fat), protein: TenThousandths(@protein) }
}

data Model {
  milk: Liquid,
  other: Liquid,  // the cream or the skim
  method: Method,
  weight: Grams,
  on_hand: Grams,
  capacity: Grams,
  ratio: Hundredths,
  fill: Grams?,
  scale: Grams?,
}

fn Model.batch(self) -> Batch {
  unused = Makeup { fat: 1, protein: 1 }
  Batch {
    milk_weight: Thousandths.units(@weight),
    milk: @milk.makeup(),
    cream: if @method == :add_skim { unused } else { @other.makeup() },
    skim: if @method == :add_skim { @other.makeup() } else { unused },
    skim_on_hand: if @method == :add_cream { 0 } else { Thousandths.units(@on_hand) },
    cream_on_hand: if @method == :add_skim { none } else { Thousandths.units(@on_hand) },
    vat_capacity: Thousandths.units(@capacity),
    target_ratio: TenThousandths.units(@ratio * 100),
    fill_weight: if @fill is some(fill) { Thousandths.units(fill) } else { none },
    scale_step: if @scale is some(step) { Thousandths.units(step) } else { none },
  }
}

fn Model.step(self) -> Int { @scale else 1 }

fn Model.change(self, amount: Int) -> Int {
  if @method == :remove_cream { -amount } else { amount }
}

// Returns the milk that goes with `parts / per` grams, multiplied by `per`.
fn Model.used(self, parts: Int, per: Int = 1) -> Int {
  if @fill is some(fill) { per * fill - @change(parts) } else { per * @weight }
}

fn Model.fat(self, amount: Int, per: Int = 1) -> Int {
  @used(amount, per) * @milk.fat + @change(amount) * @other.fat
}

fn Model.protein(self, amount: Int, per: Int = 1) -> Int {
  @used(amount, per) * @milk.protein + @change(amount) * @other.protein
}

fn Model.hits(self, amount: Int, per: Int = 1) -> Bool {
  fat = @fat(amount, per)
  @used(amount, per) > 0
    and fat > 0
    and (2 * @ratio - 1) * fat <= 200 * @protein(amount, per) <= (2 * @ratio + 1) * fat
}

// Returns the limits that `parts / per` grams would break.
fn Model.broken(self, parts: Int, per: Int = 1) -> List<Limit> {
  change = @change(parts)
  milk = @used(parts, per)
  fat = @fat(parts, per)
  protein = @protein(parts, per)
  weight = milk + change
  Limit.all.filter(limit => match limit {
    :milk_on_hand => milk > per * @weight
    :cream_in_milk => fat < 0 or protein < 0 or fat + protein > 100 * weight
    :skim_on_hand => @method == :add_skim and change > per * @on_hand
    :cream_on_hand => @method == :add_cream and change > per * @on_hand
    :vat_capacity => weight > per * @capacity
  })
}

// Returns how far the ratio is from the target. These numbers are small enough for a float to tell
// any two apart, and to find a tie.
fn Model.gap(self, amount: F64) -> F64 {
  fat = F64(@fat(0)) + amount * F64(@fat(1) - @fat(0))
  protein = F64(@protein(0)) + amount * F64(@protein(1) - @protein(0))
  (protein / fat - F64(@ratio) / 100.0).abs()
}

fn Model.is_closer(self, amount: Int, other: Int) -> Bool {
  (100 * @protein(amount) - @ratio * @fat(amount)).abs() * @fat(other)
    < (100 * @protein(other) - @ratio * @fat(other)).abs() * @fat(amount)
}

// Returns the amount that gives the target itself, as a numerator and a denominator.
fn Model.fraction(self) -> (Int, Int)? {
  lacking = @ratio * @fat(0) - 100 * @protein(0)
  gained = lacking - (@ratio * @fat(1) - 100 * @protein(1))
  has_fat = (@fat(0) * gained + (@fat(1) - @fat(0)) * lacking) * gained > 0
  (parts, per) = (lacking.abs(), gained.abs())
  if has_fat and lacking * gained >= 0 and @used(parts, per) > 0 { (parts, per) } else { none }
}

fn Model.exact(self) -> F64? { @fraction().map(((parts, per)) => F64(parts) / F64(per)) }

// Picks the nearest to the exact amount, and the even number of steps in a tie, or else the least.
fn Model.pick(self, amounts: [Int]) -> Int? {
  aim = @exact() else 0.0
  amounts.min_by(amount => ((F64(amount) - aim).abs(), amount / @step() % 2))
}

// Returns the whole numbers of steps on each side of the exact amount.
fn Model.steps_around(self) -> List<Int>? {
  (parts, per) = try @fraction()
  below = parts / per / @step() * @step()
  [below, below + @step()]
}

fn Model.near_miss(self) -> NearMiss? {
  amount = try @pick(try @steps_around())
  if amount == 0 or @used(amount) <= 0 or @fat(amount) <= 0 { return none }
  if not @broken(amount).is_empty() { return none }
  NearMiss { amount: Thousandths.units(amount), vat: @vat(amount) }
}

// Returns the amount to aim at if there were no limits.
fn Model.best(self) -> Int? {
  if @steps_around() is some(steps) { return @pick(steps.filter(amount => @hits(amount))) }

  amount = (try @least()).round_up(@step())
  if @hits(amount) { amount } else { none }
}

// Returns the fewest grams that are on target, for when no amount is exact.
fn Model.least(self) -> Int? {
  if @hits(0) { return 0 }

  // The ratio can only creep toward the target, so bisect for where it first comes close enough.
  var too_little = 0, enough = 1_000_000_000
  if @fill is some(fill) and @method != :remove_cream { enough = fill - 1 }
  if not @hits(enough) { return none }
  while enough - too_little > 1 {
    middle = (too_little + enough) / 2
    if @hits(middle) { enough = middle } else { too_little = middle }
  }

  enough
}

const fine = 1_000_000

fn Model.outcome(self) -> Outcome {
  works = List
    .filled_by(600 / @step() + 1, steps => steps * @step())
    .filter(amount => @hits(amount) and @broken(amount).is_empty())
  if works.has(0) { return @plan(0, []) }
  if @pick(works) is some(amount) {
    if works.any(other => @is_closer(other, amount)) { return @plan(amount, []) }
    return @plan(amount, @broken(@best() else panic("some amount is on target")))
  }

  needed = (if @hits(0) { 0 } else { @best() }) else {
    if @scale is not none {
      return match Model { ..self, scale: none }.outcome() {
        :offered(_) => :refused(:between_steps([], @near_miss()))
        :refused(:over_limit(_, named)) | :refused(:between_steps(named, _)) =>
          :refused(:between_steps(named, @near_miss()))
        :refused(hopeless) => :refused(hopeless)
      }
    }

    if @fraction() is some((parts, per)) {
      named = @broken(parts, per).filter(limit => limit != :cream_in_milk or not @hits_when_dry())
      return :refused(:between_steps(named, @near_miss()))
    }

    // A fill may be on target with less than a gram of milk, so weigh it in far finer steps.
    if @fill is some(fill) and @method != :remove_cream and @hits(fill * fine - 1, fine) {
      return :refused(:between_steps(@broken(fill * fine - 1, fine), none))
    }

    // A 64th of a gram is too little to take all of the fat.
    is_worse = @milk.fat > 0 and @gap(1.0 / 64.0) > @gap(0.0)
    return :refused(if is_worse { :wrong_way } else { :out_of_reach })
  }

  broken = @broken(needed)
  enough = broken.filter(limit => broken.size > 1 and @works_without(limit, broken))
  :refused(:over_limit(needed, if enough.size == 1 { enough } else { broken }))
}

// Returns what's neither fat nor protein.
fn Model.water(self, amount: Int) -> Int {
  100 * (@used(amount) + @change(amount)) - @fat(amount) - @protein(amount)
}

// Says whether the vat is on target just as its water runs out, which may be between two grams.
fn Model.hits_when_dry(self) -> Bool {
  lost = @water(0) - @water(1)
  lost > 0 and @hits(@water(0), lost)
}

// Says whether some amount breaks no limit but `lifted`. The others that are `broken` end the
// search.
fn Model.works_without(self, lifted: Limit, broken: [Limit]) -> Bool {
  // With no end of milk, a fill's milk can hold up to a hundred times the fill in cream.
  most = if lifted == :milk_on_hand and broken.has(:cream_in_milk) { 60_000 } else { 1200 }
  for steps in 0..=most / @step() {
    amount = steps * @step()
    if @hits(amount) and @broken(amount).all(limit => limit == lifted) { return true }
  }

  false
}

fn Model.vat(self, amount: Int) -> Contents {
  Contents {
    weight: @fill else (@weight + @change(amount)),
    fat: @fat(amount) * 10_000,
    protein: @protein(amount) * 10_000,
  }
}

fn Model.plan(self, amount: Int, held_back_by: List<Limit>) -> Outcome {
  :offered(Plan {
    amount: Thousandths.units(amount),
    milk: Thousandths.units(@used(amount)),
    vat: @vat(amount),
    held_back_by,
  })
}

test "matches a search of every amount" (model: Model) {
  expect decide(model.batch(), model.method) == model.outcome()
}

// Generated batches seldom have a target near the milk's ratio or the other liquid's, where the
// rare outcomes are. These do.
fn draw_model(edit rng: random.Rng) -> Model {
  milk = Liquid { fat: rng.below(13), protein: rng.below(13) }
  richest = if rng.chance(0.25) { 2 } else { 50 }
  other = Liquid { fat: rng.below(richest + 1), protein: rng.below(richest + 1) }
  near = if rng.chance(0.5) { milk } else { other }
  spread = [1, 10, 100][rng.below(3)]
  ratio = 100 * near.protein / max(near.fat, 1) + rng.below(2 * spread + 1) - spread
  weight = 1 + rng.below(600)
  room = if rng.chance(0.5) { rng.below(7) - 3 } else { rng.below(600) }
  fill = weight + if rng.chance(0.5) { rng.below(21) - 10 } else { -rng.below(weight) }
  Model {
    milk,
    other,
    method: Method.all[rng.below(3)],
    weight,
    on_hand: 1 + rng.below(if rng.chance(0.5) { 20 } else { 600 }),
    capacity: (weight + room).clamp(1, 600),
    ratio: ratio.clamp(1, 300),
    fill: if rng.chance(0.5) { fill.clamp(1, 600) } else { none },
    scale: none,
  }
}

test "matches that search on every kind of outcome" {
  has_scale = each(false, true)
  var rng = random.new(1), seen = Set<Text>()
  for _ in 0..150_000 {
    var model = draw_model(edit rng)
    if has_scale { model.scale = 2 + rng.below([1, 4, 100][rng.below(3)]) }

    outcome = decide(model.batch(), model.method)
    expect (model, outcome) == (model, model.outcome())  // A failure then shows the batch.
    seen.extend(kinds(outcome))
  }

  expect seen.keys().sorted() == every_kind.sorted()
}

// Returns the limits that a method is refused over.
fn named_limits(batch: Batch, method: Method) -> List<Limit> {
  match decide(batch, method) {
    :refused(:over_limit(_, named)) | :refused(:between_steps(named, _)) => named
    else => []
  }
}

// Changes the batch as its owner would, to have plenty of one thing.
fn with_plenty(batch: Batch, limit: Limit) -> Batch {
  plenty: Thousandths = 1_000_000_000
  match limit {
    :milk_on_hand => Batch { ..batch, milk_weight: plenty }
    :skim_on_hand => Batch { ..batch, skim_on_hand: plenty }
    :cream_on_hand => Batch { ..batch, cream_on_hand: plenty }
    :vat_capacity => Batch { ..batch, vat_capacity: plenty }
    :cream_in_milk => panic("no setting lifts this")
  }
}

test "doing what a refusal says gets a plan, and none of it is for nothing" {
  var rng = random.new(2)
  for _ in 0..50_000 {
    model = Model { ..draw_model(edit rng), scale: 1 + rng.below([1, 4, 100][rng.below(3)]) }
    (batch, method) = (model.batch(), model.method)
    named = named_limits(batch, method)
    if too_coarse(batch, method) is not none {
      expect (model, named) == (model, named_limits(Batch { ..batch, scale_step: none }, method))
    } else if not named.is_empty() and not named.has(:cream_in_milk) {
      var lifted = batch
      for limit in named { lifted = with_plenty(lifted, limit) }
      expect (model, offer(lifted, method) is not none) == (model, true)

      enough = named.filter(limit => offer(with_plenty(batch, limit), method) is not none)
      if not enough.is_empty() { expect (model, named) == (model, enough) }
    }
  }
}

test "a fill is never all skim, even if the skim has the target ratio" {
  // 1.176 g of milk in 1200 kg takes the ratio down to 67.995.
  lean = Batch { ..cheddar(), skim_on_hand: 1200, target_ratio: 68, fill_weight: 1200 }
  expect offer(lean, :add_skim) == (1199.999, [])

  // In 1000 kg, it's 0.980 g.
  smaller = Batch { ..lean, fill_weight: 1000 }
  expect decide(smaller, :add_skim) == :refused(:between_steps([], none))
  expect decide(Batch { ..smaller, skim_on_hand: 999.999 }, :add_skim)
    == :refused(:between_steps([:skim_on_hand], none))

  // The skim alone is just on target here, but any milk at all takes it off.
  expect decide(Batch { ..lean, target_ratio: 68.005 }, :add_skim) == :refused(:out_of_reach)
}
