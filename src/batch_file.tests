import ./samples { cheddar, cheddar_file, cheddar_file_with }

fn complaint(text: Str) -> Text {
  _ = parse(text) catch mistake { return mistake.message() }
  "no complaint"
}

// Reading a file

test "reads the sample, in any order and as any editor saves it" {
  expect parse(cheddar_file) == cheddar()
  expect parse(cheddar_file.lines().reversed().join("\n\n")) == cheddar()
  expect parse("\u{feff}" + cheddar_file.replace("\n", "\r\n").replace(" ", "\t")) == cheddar()
  expect parse(cheddar_file_with([("milk_fat", each("3.8%", "3.80 %"))])) == cheddar()
}

test "a comment ends at a carriage return" {
  expect parse(cheddar_file + "# In pounds\runit = lb").unit == :lb
  expect parse(cheddar_file.replace("\n", "\r")) == cheddar()
}

table Ending | text: Str {
  lf         | "\n"
  cr_lf      | "\r\n"
  cr         | "\r"
}

data LineStyle { ending: Ending, has_comment: Bool }

test "every line is read and counted, however it ends" (styles: [LineStyle; 12]) {
  var text = ""
  for index, line in (cheddar_file + "unit = lb").lines() {
    style = styles[index]
    text.add("{line}{if style.has_comment { " # a note" } else { "" }}{style.ending.text}")
  }

  expect parse(text) == Batch { ..cheddar(), unit: :lb }
  expect complaint(text + "unit = oz") == "line 13: unit is given twice"
}

fn written(batch: Batch) -> Text {
  """
    unit = {batch.unit.name}
    milk_weight = {batch.milk_weight}
    milk_fat = {batch.milk.fat}
    milk_protein = {batch.milk.protein}
    cream_fat = {batch.cream.fat}
    cream_protein = {batch.cream.protein}
    skim_fat = {batch.skim.fat}
    skim_protein = {batch.skim.protein}
    skim_on_hand = {batch.skim_on_hand}
    vat_capacity = {batch.vat_capacity}
    target_ratio = {batch.target_ratio}
    {if batch.cream_on_hand is some(cream) { "cream_on_hand = {cream}" } else { "" }}
    {if batch.fill_weight is some(fill) { "fill_weight = {fill}" } else { "" }}
    {if batch.scale_step is some(step) { "scale_step = {step}" } else { "" }}
    """
}

test "a batch reads back as it was written, unless its fats are out of order" (drawn: Batch) {
  // Each batch is tried with its three liquids in every order, so one of those reads back.
  liquids = [drawn.skim, drawn.milk, drawn.cream]
  for (skim, milk, cream) in [(0, 1, 2), (0, 2, 1), (1, 0, 2), (1, 2, 0), (2, 0, 1), (2, 1, 0)] {
    batch = Batch { ..drawn, skim: liquids[skim], milk: liquids[milk], cream: liquids[cream] }
    if batch.cream.fat < batch.milk.fat {
      expect parse(written(batch)) fails :lean_cream(_, _)
    } else if batch.skim.fat > batch.milk.fat {
      expect parse(written(batch)) fails :rich_skim(_, _)
    } else {
      expect parse(written(batch)) == batch
    }
  }
}

// Mistakes in the lines and names

test "a line that makes no sense is named" {
  expect complaint("\nmilk_fat 3.8") == "line 2: expected a name and a value, as in milk_fat = 3.8"
  expect complaint("milk_fta = 3.8")
    .starts_with(`line 1: "milk_fta" isn't one of milk_weight, milk_fat,`)
  expect complaint(cheddar_file + "milk_fat = 3.8") == "line 12: milk_fat is given twice"
  expect complaint(cheddar_file_with([("unit", "gal")]))
    == `line 12: unit must be kg, g, lb or oz, not "gal"`
}

test "all that's missing is listed" {
  without_cream = cheddar_file.lines().filter(line => not line.starts_with("cream")).join("\n")
  expect complaint(without_cream) == "the batch has no cream_fat, cream_protein"
}

test "each field's mistakes are put down to that field, and its line" {
  field = each(Field.all.filter(field => field.is_required()))
  var lines = cheddar_file.lines()
  index = lines.find_where(line => line.starts_with(field.name)) else panic("the sample has it")
  expect complaint(cheddar_file_with([(field.name, "x")]))
    == "line {index + 1}: {field.name} must be {field.expected}, not \"x\""
  expect complaint(cheddar_file + lines[index]) == "line 12: {field.name} is given twice"

  _ = lines.remove(index)
  expect complaint(lines.join("\n")) == "the batch has no {field.name}"
}

test "an optional weight's mistakes are reported like any others" {
  field: Field = each(:fill_weight, :cream_on_hand, :scale_step)
  file = cheddar_file_with([(field.name, "1.001")])
  expect parse(file) succeeds
  expect complaint(file + "{field.name} = 1.001") == "line 13: {field.name} is given twice"
  expect complaint(cheddar_file_with([(field.name, "1e16")]))
    == "line 12: {field.name} is too large"

  value = each("", "-1", "3,8", "3 kg", "NaN", "inf", "1.0001", "95%")
  expect complaint(cheddar_file_with([(field.name, value)]))
    == "line 12: {field.name} must be {field.expected}, not \"{value}\""
}

// Mistakes in the values

test "no field takes what isn't a plain number in its range" {
  field = each(Field.all.filter(field => field.is_required()))
  value = each("", "-1", "3,8", "1,000", "3 kg", "NaN", "inf", "1.00001", "1 = 2")
  expect parse(cheddar_file_with([(field.name, value)])) fails :bad_value(_, _, _)
}

test "each range ends where it should" {
  expect complaint(cheddar_file_with([("milk_weight", "0")]))
    == `line 2: milk_weight must be a weight above 0, with at most 3 decimal places, not "0"`
  expect complaint(cheddar_file_with([("vat_capacity", "1e16")]))
    == "line 10: vat_capacity is too large"
  expect parse(cheddar_file_with([("skim_on_hand", "0")])).skim_on_hand == 0
  expect parse(cheddar_file_with([("target_ratio", each("0", "1000000.0001"))])) fails :bad_value(
    11,
    :target_ratio,
    _,
  )
  expect parse(cheddar_file_with([("cream_fat", "100.0001")])) fails :bad_value(5, :cream_fat, _)
  expect parse(cheddar_file_with([("cream_fat", "98")])).cream.fat == 98
  expect complaint(cheddar_file_with([("cream_fat", "98.0001")]))
    == "cream_fat and cream_protein add up to more than 100"
}

test "there may be no cream on hand, but a fill and a step of the scale weigh something" {
  expect parse(cheddar_file_with([("cream_on_hand", "0")])).cream_on_hand == 0

  name = each("fill_weight", "scale_step")
  expect complaint(cheddar_file_with([(name, "0")]))
    == "line 12: {name} must be a weight above 0, with at most 3 decimal places, not \"0\""
}

test "one decimal place too many is never rounded away" {
  weight = each("milk_weight", "skim_on_hand", "vat_capacity")
  expect parse(cheddar_file_with([(weight, "1.001")])) succeeds
  expect parse(cheddar_file_with([(weight, "1.0001")])) fails :bad_value(_, _, "1.0001")
}

test "only a percentage takes a percent sign, and only one" {
  other = each("milk_weight", "skim_on_hand", "vat_capacity", "target_ratio")
  expect parse(cheddar_file_with([(other, "95%")])) fails :bad_value(_, _, "95%")
  expect parse(cheddar_file_with([("milk_fat", each("3.8%%", "%"))])) fails :bad_value(3, _, _)
}

test "no liquid is more than all fat and protein" {
  liquid = each("milk", "cream", "skim")
  fat = "{liquid}_fat"
  expect complaint(cheddar_file_with([(fat, "99")]))
    == "{fat} and {liquid}_protein add up to more than 100"
}

// Fats that are out of order

test "the cream and the skim may have just the milk's fat" {
  expect parse(cheddar_file_with([("cream_fat", "3.8"), ("skim_fat", "3.8")])) succeeds
  expect complaint(cheddar_file_with([("cream_fat", "3.7999"), ("skim_fat", each("0", "40"))]))
    == "cream_fat (3.7999%) is below milk_fat (3.8%)"
  expect complaint(cheddar_file_with([("skim_fat", "3.8001")]))
    == "skim_fat (3.8001%) is above milk_fat (3.8%)"
  expect complaint(cheddar_file_with([("milk_fat", "10"), ("cream_fat", "0")]))
    == "cream_fat (0%) is below milk_fat (10%)"
}

test "any other mistake comes before fats that are out of order" {
  slip: (Str, Str) = each(("cream_fat", "0.4"), ("skim_fat", "5"))
  expect parse(cheddar_file_with([slip, ("target_ratio", "0")])) fails :bad_value(11, _, _)
  expect parse(cheddar_file_with([slip, ("skim_protein", "100")])) fails :over_100_percent(_, _)
  expect parse(cheddar_file_with([slip, ("scale_step", "0")])) fails :bad_value(12, _, _)
}
