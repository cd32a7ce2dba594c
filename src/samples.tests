import ./batch { Batch, Makeup }

// Whole milk with a ratio of 0.8421, which either method can bring to the target.
pub fn cheddar() -> Batch {
  Batch {
    milk_weight: 1000,
    milk: Makeup { fat: 3.8, protein: 3.2 },
    cream: Makeup { fat: 40, protein: 2 },
    skim: Makeup { fat: 0.05, protein: 3.4 },
    skim_on_hand: 200,
    vat_capacity: 1200,
    target_ratio: 0.95,
  }
}

// The same batch, as a file.
pub const cheddar_file: Str = embed "../cheddar.batch"

// Returns that file with other values in place of some of its own.
pub fn cheddar_file_with(changes: [(Str, Str)]) -> Text {
  cheddar_file.lines()
    .map(line => {
      (name, value) =
        changes.first_where(change => line.starts_with(change.0)) else return "{line}\n"
      "{name} = {value}\n"
    })
    .join("")
}
