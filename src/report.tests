import ./batch { Makeup, TenThousandths, Thousandths }
import ./samples { cheddar }

// Leaves out the heading, which ends at the first blank line, and the last newline.
fn body(batch: Batch) -> Text {
  text = for_batch(batch).text
  (_heading, some(rest)) = text.cut_text("\n\n") else panic("a report has a heading")
  rest.trim_suffix("\n")
}

// Returns the paragraph about removing cream, and the one about adding skim.
fn paragraphs(batch: Batch) -> (Text, Text) {
  parts = body(batch).split_text("\n\n").map(part => "{part}")
  (parts[0], parts[1])
}

// Plans and refusals

test "milk that's on target is shown once" {
  expect body(Batch { ..cheddar(), target_ratio: 0.84, unit: :lb }) == """
    The milk is already on target, so there's nothing to remove or add.
           Weight lb  Fat lb  Protein lb   Fat %  Protein %  Protein/fat
      Vat   1000.000  38.000      32.000  3.8000     3.2000       0.8421
    """
}

test "one method may work when the other is refused" {
  batch = Batch { ..cheddar(), skim_on_hand: 50 }
  expect for_batch(batch).is_workable
  expect body(batch) == """
    Removing cream: remove 11.389 kg of cream.
               Weight kg  Fat kg  Protein kg    Fat %  Protein %  Protein/fat
        Milk    1000.000  38.000      32.000   3.8000     3.2000       0.8421
      - Cream     11.389   4.556       0.228  40.0000     2.0000       0.0500
      = Vat      988.611  33.444      31.772   3.3830     3.2138       0.9500

    Adding skim: refused.
      It would take 122.297 kg of skim, more than the skim on hand (50.000 kg).
    """
}

test "every limit in the way is named" {
  batch = Batch { ..cheddar(), cream: Makeup { fat: 3, protein: 1 }, target_ratio: 3 }
  expect not for_batch(batch).is_workable
  expect body(batch) == """
    Removing cream: refused.
      It would take 1025.000 kg of cream, more than the cream that the milk holds (968.750 kg).

    Adding skim: refused.
      It would take 2523.077 kg of skim, more than the skim on hand (200.000 kg).
      It would take 2523.077 kg of skim and make 3523.077 kg, which overflows the vat's capacity (1200.000 kg).

    Neither method can reach the target within the limits.
    """
}

test "the other outcomes are explained" {
  expect body(Batch { ..cheddar(), skim_on_hand: 120 }).contains(
    "add 120.000 kg of skim.\n  This is as close as you can get with the skim on hand (120.000 kg)."
  )
  expect body(Batch { ..cheddar(), target_ratio: 0.84, vat_capacity: 900 })
    .contains("The milk alone weighs 1000.000 kg, which overflows the vat's capacity (900.000 kg).")
  expect body(Batch { ..cheddar(), target_ratio: 70 })
    .contains("No amount of this skim gives the target ratio.")
  expect body(Batch { ..cheddar(), milk_weight: 0.04 }).contains("Steps of 0.001 kg are too coarse")
  expect body(Batch { ..cheddar(), skim: Makeup { fat: 0, protein: 3.4 } }).contains("(no fat)")
}

test "two limits that hold a plan back are named together" {
  expect body(Batch { ..cheddar(), skim_on_hand: 120, vat_capacity: 1121 }).contains(
    "add 120.000 kg of skim.\n  This is as close as you can get with the skim on hand (120.000 kg)"
      + " and the vat's capacity (1121.000 kg).\n"
  )
}

test "a plan isn't called the closest when more skim would be closer" {
  batch = Batch {
    ..cheddar(),
    milk_weight: 5,
    skim: Makeup { fat: 3.4, protein: 3.4 },
    skim_on_hand: 995.001,
    target_ratio: 1.003,
    fill_weight: 1000,
  }

  plan = "add 995.000 kg of skim.\n  Use 5.000 kg of milk, leaving 0.000 kg.\n"
  expect body(batch).contains(plan)
  expect not body(batch).contains("as close as")

  // With no more skim, or too little for another step, it's true.
  closest = plan + "  This is as close as you can get with the milk on hand (5.000 kg).\n"
  expect body(Batch { ..batch, skim_on_hand: 995 }).contains(closest)
  expect body(Batch { ..batch, scale_step: 0.5 }).contains(closest)
}

test "with a fill, the cream that the milk holds is that of the milk used" {
  // The milk is 93% water and the like, and this cream is 99%, so the milk holds 93/99 of its
  // weight.
  watery = Batch {
    ..cheddar(),
    milk_weight: 50_000,
    fill_weight: 600,
    cream: Makeup { fat: 1, protein: 0 },
    target_ratio: 1.13,
  }

  // It would take 18833.333 kg of milk.
  expect body(watery).contains(
    "It would take 18233.333 kg of cream, more than the cream that the milk holds (17691.918 kg)."
  )
  expect body(Batch { ..watery, target_ratio: 1.12 }).contains(
    "  Use 9900.000 kg of milk, leaving 40100.000 kg.\n"
      + "  This is as close as you can get with the cream that the milk holds (9300.000 kg)."
  )
}

// Steps that are too coarse

test "a limit that's in the way is named even if the steps are too coarse" {
  // It takes 5.694 g of cream, which leaves 494.306 g.
  expect paragraphs(Batch { ..cheddar(), milk_weight: 0.5, vat_capacity: 0.494 }).0
    .contains("the vat's capacity (0.494 kg)")

  // It takes 2.446 g of skim.
  expect paragraphs(Batch { ..cheddar(), milk_weight: 0.02, skim_on_hand: 0.002 }).1
    .contains("the skim on hand (0.002 kg)")
}

test "a limit isn't blamed for steps that are too coarse" {
  // It takes 0.564 g of cream, and the milk holds 0.950 g.
  expect paragraphs(Batch { ..cheddar(), milk_weight: 0.01, target_ratio: 2 }).0
    == "Removing cream: not possible.\n  Steps of 0.001 kg are too coarse to land on the target."
}

test "the cream that the milk holds isn't blamed if finer steps alone would do" {
  // The milk holds 9.6674 kg of this cream, which gives 25.3158.
  batch = Batch {
    ..cheddar(),
    milk_weight: 10,
    cream: Makeup { fat: 3.8, protein: 0 },
    target_ratio: 25.32,
  }

  in_grams = Batch { ..batch, milk_weight: 10_000, vat_capacity: 1_200_000, unit: :g }
  expect paragraphs(in_grams).0.starts_with("Removing cream: remove 9667.359 g of cream.")
  expect paragraphs(batch).0 == """
    Removing cream: not possible.
      Steps of 0.001 kg are too coarse to land on the target.
      The nearest is 9.667 kg of cream, which would give 25.2884.
    """

  expect paragraphs(Batch { ..batch, target_ratio: 25.321 }).0 == """
    Removing cream: refused.
      Steps of 0.001 kg are too coarse to land on the target.
      Landing on it would also take more than the cream that the milk holds (9.667 kg).
      The nearest is 9.667 kg of cream, which would give 25.2884.
    """
}

test "a refusal doesn't send me for an amount that would miss the target" {
  // 2 g of skim gives 0.9304, and 3 g gives 0.9744.
  expect paragraphs(Batch { ..cheddar(), milk_weight: 0.02, skim_on_hand: 0 }).1 == """
    Adding skim: refused.
      Steps of 0.001 kg are too coarse to land on the target.
      Landing on it would also take more than the skim on hand (0.000 kg).
    """
}

test "milk that's short is named even if the steps are too coarse" {
  // It takes 0.461 g of cream, and so 40.461 g of milk.
  expect paragraphs(Batch { ..cheddar(), milk_weight: 0.04, fill_weight: 0.04 }).0 == """
    Removing cream: refused.
      Steps of 0.001 kg are too coarse to land on the target.
      Landing on it would also take more than the milk on hand (0.040 kg).
    """
}

test "a fill that has room for less than a thousandth of milk is put down to the steps" {
  expect paragraphs(Batch { ..cheddar(), target_ratio: 68, fill_weight: 1000 }).1 == """
    Adding skim: refused.
      Steps of 0.001 kg are too coarse to land on the target.
      Landing on it would also take more than the skim on hand (200.000 kg).
    """
}

test "a coarse scale is named along with a limit, even if no amount is exact" {
  // It takes at least 600 kg of skim, and one step would leave no room for milk.
  text = for_batch(Batch {
    ..cheddar(),
    milk: Makeup { fat: 3, protein: 2.97 },
    skim: Makeup { fat: 3, protein: 3 },
    target_ratio: 1,
    fill_weight: 1200,
    scale_step: 1200,
  }).text

  expect text.contains("""
    Adding skim: refused.
      Steps of 1200.000 kg are too coarse to land on the target.
      Landing on it would also take more than the skim on hand (200.000 kg).
    """)
}

// Drawn batches

// Returns the weight, fat and protein of each row that has this label.
fn printed(text: Str, label: Str) -> List<List<Int>> {
  text.lines().filter(line => line.starts_with("  {label} ")).map(line => {
    cells = line.trim_prefix("  {label} ").words().list()
    cells[..3].map(cell => (Thousandths.read(cell) else panic("it's a weight")).units)
  })
}

type Grams = Int where 100_000 <= it <= 50_000_000
type Fat = TenThousandths where 3.5 <= it <= 5
type Target = TenThousandths where 0.95 <= it <= 1.5

test "the printed columns add up" (grams: Grams, fat: Fat, ratio: Target) {
  text = for_batch(Batch {
    ..cheddar(),
    milk_weight: Thousandths.units(grams),
    milk: Makeup { fat, protein: 3.2 },
    skim_on_hand: 100_000,
    vat_capacity: 200_000,
    target_ratio: ratio,
  }).text

  milk = printed(text, "  Milk")
  vat = printed(text, "= Vat")
  for column in 0..3 {
    expect milk[0][column] - printed(text, "- Cream")[0][column] == vat[0][column]
    expect milk[1][column] + printed(text, "+ Skim")[0][column] == vat[1][column]
  }
}

test "any batch gets a report, with no negative number in it" (batch: Batch) {
  report = for_batch(batch)
  expect not report.text.replace("- Cream", "").has('-')
  subject = if batch.cream_on_hand is none { "Neither" } else { "No" }
  is_overfilled = batch.fill_weight is some(fill) and fill > batch.vat_capacity
  verdict = if is_overfilled {
    "The fill overflows"
  } else {
    "{subject} method can reach the target"
  }

  expect report.is_workable != report.text.contains(verdict)
}

test "a scale that reads in thousandths only adds its line to the heading" (batch: Batch) {
  text = for_batch(Batch { ..batch, scale_step: 0.001 }).text
  expect text.replace("Scale:  steps of 0.001 {batch.unit}\n", "")
    == for_batch(Batch { ..batch, scale_step: none }).text
}
