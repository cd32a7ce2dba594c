// The facts about one vat of milk, as the cheesemaker gives them.

pub type Thousandths = Decimal(3)
pub type TenThousandths = Decimal(4)

// All of a batch's weights are in its one unit.
pub type Weight = Thousandths where it >= 0
pub type PositiveWeight = Thousandths where it > 0
pub type Percent = TenThousandths where 0 <= it <= 100

pub type Ratio = TenThousandths where 0 < it <= max_ratio

// This keeps the product of a weight, a percentage and a ratio inside an i128.
pub const max_ratio: TenThousandths = 1_000_000

// The unit only labels the report. Nothing is converted.
pub type Unit = kg | g | lb | oz

// What milk, cream or skim is made of, by weight.
pub data Makeup { fat: Percent, protein: Percent } where fat + protein <= 100

pub data Batch {
  milk_weight: PositiveWeight,
  milk: Makeup,
  cream: Makeup,
  skim: Makeup,
  skim_on_hand: Weight,
  vat_capacity: Weight,
  target_ratio: Ratio,  // protein to fat
  unit: Unit = :kg,
  cream_on_hand: Weight? = none,
}

// An amount of cream or skim that isn't rounded. It's `parts / per` times the milk's weight.
pub data Portion { parts: Int, per: Int } where parts >= 0, per > 0

// `sign` says whether the method adds weight to the vat or takes it away.
pub table Method | sign: Int {
  remove_cream   | -1
  add_skim       | 1
  add_cream      | 1
}

// Returns the methods to report, in order.
pub fn Batch.methods(self) -> List<Method> {
  if @cream_on_hand is none { return [:remove_cream, :add_skim] }
  [:remove_cream, :add_skim, :add_cream]
}

// Returns the makeup of what the method removes or adds.
pub fn Batch.stream(self, method: Method) -> Makeup {
  match method {
    :remove_cream | :add_cream => @cream
    :add_skim => @skim
  }
}
