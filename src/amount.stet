// The weights that are worked out, as opposed to the Weights that a batch gives. They count
// thousandths of the batch's unit, and may be far more than a Weight can hold.

// Use this for an amount of cream or skim to remove or add. Its bound leaves room to work out the
// milk and the vat that go with it.
pub type Amount = i128 where 0 <= it <= 1 << 120

// Use this for any other weight, such as that milk or that vat. It has no room to spare, so it's
// only compared, divided or printed.
pub type WeightUnits = i128 where it >= 0
