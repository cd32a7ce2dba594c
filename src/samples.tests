import ./batch { Batch, Makeup }

// Whole milk with a ratio of 0.8421, which either method can bring to the target.
pub fn cheddar() -> Batch {
  Batch {
    milk_weight: 1000,
    milk: Makeup { fat: 3.8, protein: 3.2 },
    cream: Makeup { fat: 40, protein: 2 },
    skim: Makeup { fat: 0.05, protein: 3.4 },
    skim_on_hand: 200,
    vat_capacity: 1200,
    target_ratio: 0.95,
  }
}
