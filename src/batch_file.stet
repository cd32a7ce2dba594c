// Reads a batch file, which has a `name = value` on each line.
import ./batch {
  Batch, Makeup, PositiveWeight, Percent, Ratio, TenThousandths, Thousandths, Unit, Weight,
}

pub table Field | expected: Str {
  milk_weight   | a_positive_weight
  milk_fat      | a_percentage
  milk_protein  | a_percentage
  cream_fat     | a_percentage
  cream_protein | a_percentage
  skim_fat      | a_percentage
  skim_protein  | a_percentage
  skim_on_hand  | a_weight
  vat_capacity  | a_weight
  target_ratio  | "a ratio above 0 and up to 1000000, with at most 4 decimal places"
  unit          | "kg, g, lb or oz"
  fill_weight   | a_positive_weight
  cream_on_hand | a_weight
  scale_step    | a_positive_weight
}

pub fn Field.is_required(self) -> Bool {
  self is not :unit | :fill_weight | :cream_on_hand | :scale_step
}

const a_percentage = "a percentage from 0 to 100, with at most 4 decimal places"
const a_positive_weight = "a weight above 0, with at most 3 decimal places"
const a_weight = "a weight of 0 or more, with at most 3 decimal places"

pub type Mistake =
  | no_equals_sign(line: Int)
  | unknown_name(line: Int, name: Text)
  | repeated(line: Int, field: Field)
  | bad_value(line: Int, field: Field, value: Text)
  | too_large(line: Int, field: Field)
  | missing(List<Field>)
  | over_100_percent(fat: Field, protein: Field)
  | lean_cream(cream_fat: Percent, milk_fat: Percent)
  | rich_skim(skim_fat: Percent, milk_fat: Percent)

pub fn Mistake.message(self) -> Text {
  match self {
    :no_equals_sign(line) => "line {line}: expected a name and a value, as in milk_fat = 3.8"
    :unknown_name(line, name) => "line {line}: \"{name}\" isn't one of {names(Field.all)}"
    :repeated(line, field) => "line {line}: {field.name} is given twice"
    :bad_value(line, field, value) =>
      "line {line}: {field.name} must be {field.expected}, not \"{value}\""
    :too_large(line, field) => "line {line}: {field.name} is too large"
    :missing(fields) => "the batch has no {names(fields)}"
    :over_100_percent(fat, protein) => "{fat.name} and {protein.name} add up to more than 100"
    :lean_cream(cream, milk) => "cream_fat ({shown(cream)}) is below milk_fat ({shown(milk)})"
    :rich_skim(skim, milk) => "skim_fat ({shown(skim)}) is above milk_fat ({shown(milk)})"
  }
}

fn shown(percent: Percent) -> Text { "{percent.text().without_trailing_zeros()}%" }

fn names(fields: [Field]) -> Text { fields.map(field => field.name).join(", ") }

pub fn parse(text: Str) -> Batch {
  claim if succeeds { result.skim.fat <= result.milk.fat <= result.cream.fat }

  entries = read_entries(text)
  missing = Field.all.filter(field => field.is_required() and not entries.has(field))
  if not missing.is_empty() { fail Mistake.missing(missing) }

  batch = Batch {
    milk_weight: entry(entries, :milk_weight).positive_weight(),
    milk: makeup(entry(entries, :milk_fat), entry(entries, :milk_protein)),
    cream: makeup(entry(entries, :cream_fat), entry(entries, :cream_protein)),
    skim: makeup(entry(entries, :skim_fat), entry(entries, :skim_protein)),
    skim_on_hand: entry(entries, :skim_on_hand).weight(),
    vat_capacity: entry(entries, :vat_capacity).weight(),
    target_ratio: entry(entries, :target_ratio).ratio(),
    unit: if entries.get(:unit) is some(given) { given.unit() } else { :kg },
    fill_weight: entries.get(:fill_weight).map(given => given.positive_weight()),
    cream_on_hand: entries.get(:cream_on_hand).map(given => given.weight()),
    scale_step: entries.get(:scale_step).map(given => given.positive_weight()),
  }

  // These come last, since any other mistake is reported first.
  if batch.cream.fat < batch.milk.fat { fail Mistake.lean_cream(batch.cream.fat, batch.milk.fat) }
  if batch.skim.fat > batch.milk.fat { fail Mistake.rich_skim(batch.skim.fat, batch.milk.fat) }

  batch
}

type Entry { line: Int, field: Field, value: Text }

fn read_entries(text: Str) -> Map<Field, Entry> {
  var entries = Map<Field, Entry>()

  // `lines` drops a byte-order mark, but doesn't end a line at a lone CR as an editor does.
  lf_text = text.replace("\r\n", "\n").replace("\r", "\n")
  for index, whole_line in lf_text.lines() {
    line = index + 1
    (content, _comment) = whole_line.cut('#')
    if content.is_blank() { continue }
    (name, some(value)) = content.cut('=') else fail Mistake.no_equals_sign(line)
    field = Field.from_name(name.trim()) else fail Mistake.unknown_name(line, name.trim())
    if entries.has(field) { fail Mistake.repeated(line, field) }
    entries[field] = Entry { line, field, value: value.trim() }
  }

  entries
}

fn entry(entries: Map<Field, Entry>, field: Field) -> Entry {
  entries.get(field) else panic("missing fields were already refused")
}

fn makeup(fat_entry: Entry, protein_entry: Entry) -> Makeup {
  fat = fat_entry.percent()
  protein = protein_entry.percent()
  if fat + protein > 100 {
    fail Mistake.over_100_percent(fat_entry.field, protein_entry.field)
  }

  Makeup { fat, protein }
}

fn Entry.bad_value(self) -> Mistake { :bad_value(@line, @field, @value) }

fn Entry.weight(self) -> Weight {
  number = Thousandths.read(@value) else {
    // A Weight holds a little over 9e15.
    if @value.to_float() is some(rough) and rough > 9e15 { fail Mistake.too_large(@line, @field) }
    fail @bad_value()
  }

  Weight.of(number) else fail @bad_value()
}

fn Entry.positive_weight(self) -> PositiveWeight {
  PositiveWeight.of(@weight()) else fail @bad_value()
}

fn Entry.percent(self) -> Percent {
  number = TenThousandths.read(@value.trim_suffix("%").trim_end()) else fail @bad_value()
  Percent.of(number) else fail @bad_value()
}

fn Entry.ratio(self) -> Ratio {
  number = TenThousandths.read(@value) else fail @bad_value()
  Ratio.of(number) else fail @bad_value()
}

fn Entry.unit(self) -> Unit { Unit.from_name(@value) else fail @bad_value() }
