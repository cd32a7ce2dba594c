// The facts about one vat of milk, as the cheesemaker gives them.

pub type Thousandths = Decimal(3)
pub type TenThousandths = Decimal(4)

// All of a batch's weights are in its one unit.
pub type Weight = Thousandths where it >= 0
pub type PositiveWeight = Thousandths where it > 0
pub type Percent = TenThousandths where 0 <= it <= 100

pub type Ratio = TenThousandths where 0 < it <= max_ratio

// This keeps the product of a weight, a percentage and a ratio inside an i128.
pub const max_ratio: TenThousandths = 1_000_000

// The unit only labels the report. Nothing is converted.
pub type Unit = kg | g | lb | oz

// What milk, cream or skim is made of, by weight.
pub data Makeup { fat: Percent, protein: Percent } where fat + protein <= 100

pub data Batch {
  milk_weight: PositiveWeight,  // With a fill weight, this is the milk on hand.
  milk: Makeup,
  cream: Makeup,
  skim: Makeup,
  skim_on_hand: Weight,
  vat_capacity: Weight,
  target_ratio: Ratio,  // protein to fat
  unit: Unit = :kg,
  cream_on_hand: Weight? = none,
  fill_weight: PositiveWeight? = none,  // what the vat must weigh at the end
  scale_step: PositiveWeight? = none,   // what the scale for cream and skim reads in
}

// `sign` says whether the method adds weight to the vat or takes it away.
pub table Method | sign: Int {
  remove_cream   | -1
  add_skim       | 1
  add_cream      | 1
}

// Returns the methods to report, in order.
pub fn Batch.methods(self) -> List<Method> {
  if @cream_on_hand is none { return [:remove_cream, :add_skim] }
  [:remove_cream, :add_skim, :add_cream]
}

// Returns the makeup of what the method removes or adds.
pub fn Batch.stream(self, method: Method) -> Makeup {
  match method {
    :remove_cream | :add_cream => @cream
    :add_skim => @skim
  }
}

// Returns the weight of milk that's used if nothing is removed or added.
pub fn Batch.base_weight(self) -> PositiveWeight { @fill_weight else @milk_weight }

// Cream and skim are weighed in whole steps of this many thousandths. A step always means this, and
// it's a thousandth only if the batch gives no scale step.
pub fn Batch.step(self) -> Int { @scale_step?.units else 1 }

// The same, for claims.
pub spec fn step_size(batch: Batch) -> Int {
  if batch.scale_step is some(step) { step.units } else { 1 }
}

pub spec fn is_weighable(batch: Batch, amount: Int) -> Bool { amount % step_size(batch) == 0 }

pub fn Batch.without_scale(self) -> Batch { Batch { ..self, scale_step: none } }

// Returns how much more milk is used for each thousandth that's removed or added. With a fill, the
// milk makes up the difference.
pub fn Batch.milk_slope(self, method: Method) -> Int {
  if @fill_weight is none { 0 } else { -method.sign }
}

// Returns how much more the vat has of something for each thousandth that's removed or added, given
// how much of it is in a thousandth of the milk, and of the cream or skim.
pub fn Batch.vat_slope(
  self,
  method: Method,
  in_milk: PerThousandth,
  in_stream: PerThousandth,
) -> Int {
  @milk_slope(method) * in_milk + method.sign * in_stream
}

// This has room for the product of a percentage and a ratio.
pub type PerThousandth = Int where -(1 << 54) <= it <= 1 << 54
