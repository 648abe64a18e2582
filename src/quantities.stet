// Quantities as people write them, such as "1 1/2 cups", and the exact amounts that plans count in.
import unicode
import ./names

// Something that can't be accepted. The caller knows which line it came from.
pub data Invalid { message: Text }

// An amount counts tiny parts of its food's main unit, so that sums are exact. There are
// 2^7 * 3^3 * 5^3 * 7 * 11 * 13 parts, which makes the usual kitchen fractions whole numbers.
pub const parts_per_unit = 432_432_000

// A millionth of a unit. Converting units can make equal amounts differ by this much, which mustn't
// decide anything. The claims spell the millionth out, so that they also check this constant.
pub const negligible = parts_per_unit / 1_000_000

// A million units for a thousand people on seven evenings still fits in an Int.
pub const max_amount = 1_000_000 * parts_per_unit

pub type Amount = Int where it >= 0
pub type PositiveAmount = Int where it >= 1

// Units of the same dimension convert to each other for any food.
type Dimension = weight | volume | count | named(Text)

// `size` is in grams for a weight, and in milliliters for a volume.
pub type Unit { dimension: Dimension, size: F64, singular: Text, plural: Text }

table StandardUnit | is_weight: Bool | size: F64      | singular: Str | plural: Str | spelled: Str {
  gram             | true            | 1.0            | "g"           | "g"         | "gram"
  kilogram         | true            | 1000.0         | "kg"          | "kg"        | "kilogram"
  ounce            | true            | 28.349523125   | "oz"          | "oz"        | "ounce"
  pound            | true            | 453.59237      | "lb"          | "lb"        | "pound"
  milliliter       | false           | 1.0            | "ml"          | "ml"        | "milliliter"
  liter            | false           | 1000.0         | "l"           | "l"         | "liter"
  teaspoon         | false           | 4.92892159375  | "tsp"         | "tsp"       | "teaspoon"
  tablespoon       | false           | 14.78676478125 | "tbsp"        | "tbsp"      | "tablespoon"
  fluid_ounce      | false           | 29.5735295625  | "fl oz"       | "fl oz"     | "fluid ounce"
  cup              | false           | 236.5882365    | "cup"         | "cups"      | "cup"
  pint             | false           | 473.176473     | "pint"        | "pints"     | "pt"
  quart            | false           | 946.352946     | "quart"       | "quarts"    | "qt"
  gallon           | false           | 3785.411784    | "gallon"      | "gallons"   | "gal"
}

// No word is a plain count, and an unknown word is a unit of its own, such as "bunch".
fn Unit.read(word: Str) -> Unit? {
  if word.is_empty() {
    return Unit { dimension: :count, size: 1.0, singular: "", plural: "" }
  }

  key = names.noun_key(word)
  for unit in StandardUnit.all {
    if key == names.noun_key(unit.singular) or key == names.noun_key(unit.spelled) {
      dimension: Dimension = if unit.is_weight { :weight } else { :volume }
      return Unit { dimension, size: unit.size, singular: unit.singular, plural: unit.plural }
    }
  }

  if not word.char_list().all(c => unicode.is_letter(c)) { return none }

  // A single letter keeps its case, since a cook would take "t" for a smaller spoon than "T".
  singular = names.singular(if word.size == 1 { word } else { unicode.lower(word) })
  Unit { dimension: :named(key), size: 1.0, singular, plural: names.plural(singular) }
}

pub data Quantity { number: F64, unit: Unit }

pub fn Quantity.of(number: F64, unit: Str) -> Quantity? {
  Quantity { number, unit: try Unit.read(unit) }
}

pub fn Quantity.read(text: Str) -> Quantity {
  if leading_number(text) is some((number, unit)) and Quantity.of(number, unit) is some(quantity) {
    return quantity
  }

  fail Invalid { message: "expected an amount such as 3, 1/2 bunch or 1.5 lb, not \"{text}\"" }
}

pub fn Quantity.is_whole(self) -> Bool { @number == @number.floor() }
pub fn Quantity.is_plain_count(self) -> Bool { @unit.dimension is :count }
pub fn Quantity.counts_things(self) -> Bool { @unit.dimension is :count | :named(_) }
pub fn Quantity.counts_cans(self) -> Bool { @unit.singular == "can" }

pub fn Quantity.text(self) -> Text {
  if 0.0 < @number < 0.005 { return "a trace" }
  @unit.after(number_text(@number), is_singular: 0.0 < @number < 1.005)
}

fn Unit.after(self, number: Str, is_singular: Bool) -> Text {
  "{number} {if is_singular { @singular } else { @plural }}".trim()
}

// Uses a kitchen fraction if one is exact, and otherwise rounds to two places.
pub fn number_text(number: F64) -> Text {
  for denominator in [1, 2, 3, 4, 8] {
    scaled = number * F64(denominator)
    if (scaled - scaled.round()).abs() > 0.000001 { continue }
    return fraction_text(scaled.round().to_int() else break, denominator)
  }

  number.to_fixed(2)
}

fn fraction_text(numerator: Int, denominator: Int) -> Text {
  whole = numerator / denominator
  if denominator == 1 { return "{whole}" }
  fraction = "{numerator % denominator}/{denominator}"
  if whole == 0 { fraction } else { "{whole} {fraction}" }
}

const fraction_signs: List<(Text, Text)> = [
  ("½", " 1/2"),
  ("⅓", " 1/3"),
  ("⅔", " 2/3"),
  ("¼", " 1/4"),
  ("¾", " 3/4"),
  ("⅛", " 1/8"),
]

// Reads 2, 1.5, 1/2, 1 1/2 or 1½, and returns it with the text that follows.
pub fn leading_number(text: Str) -> (F64, Text)? {
  var spelled: Text = text
  for (sign, fraction) in fraction_signs { spelled = spelled.replace(sign, fraction) }
  end = spelled.bytes.find_where(c => c is not '0'..='9' | '.' | '/' | ' ') else spelled.size
  number = match spelled[..end].words().list() {
    [single] => try (read_fraction(single) else single.to_float())
    [whole, fraction] => F64(try whole.parse_digits(10)) + try read_fraction(fraction)
    else => return none
  }

  (number, spelled[end..].trim())
}

fn read_fraction(text: Str) -> F64? {
  (above, below) = text.cut('/')
  denominator = try (try below).parse_digits(10)
  if denominator == 0 { return none }
  F64(try above.parse_digits(10)) / F64(denominator)
}

// The units that one food can be measured in. The first that it's given becomes its main unit.
pub type Measures { main: Unit? = none, rates: List<Rate> = [] }

// How many main units there are in a gram, a milliliter or one thing of `unit`'s dimension.
type Rate { unit: Unit, main_units: F64 }

pub fn Measures.new() -> Measures { Measures {} }

pub fn Measures.adopt_if_first(edit self, unit: Unit) {
  if @main is not none { return }
  @main = unit
  @rates.push(Rate { unit, main_units: 1.0 / unit.size })
}

fn Measures.in_main_units(self, quantity: Quantity) -> F64? {
  rate = try @rates.first_where(each => each.unit.dimension == quantity.unit.dimension)
  quantity.number * quantity.unit.size * rate.main_units
}

// One unit of each dimension that converts, with the main unit first.
pub fn Measures.units(self) -> List<Unit> { @rates.map(rate => rate.unit) }

pub fn Measures.converts(self, quantity: Quantity) -> Bool { @in_main_units(quantity) is not none }

// Records a fact such as "1 head = 10 cloves".
pub fn Measures.equate(edit self, left: Quantity, right: Quantity) {
  @adopt_if_first(left.unit)
  (known, units, new) = match (@in_main_units(left), @in_main_units(right)) {
    (some(units), none) => (left, units, right)
    (none, some(units)) => (right, units, left)
    (some(_), some(_)) => fail Invalid { message: "these two units already convert" }
    (none, none) => fail Invalid { message: "one side has to be in a unit that this food has" }
  }

  if new.number == 0.0 { fail Invalid { message: "an amount can't be zero" } }

  // This only checks the range. A rate made from a rounded amount would multiply the rounding.
  _ = @amount(known, :supplied)
  @rates.push(Rate { unit: new.unit, main_units: units / (new.number * new.unit.size) })
}

// Where a conversion isn't exact, a need loses less than a part and a supply gains less than one.
// Otherwise rounding alone could put another package on the list.
pub type Purpose = needed | supplied

fn rounded_parts(units: F64, purpose: Purpose) -> F64 {
  parts = units * F64(parts_per_unit)
  float_error = parts * 1e-15
  match purpose {
    :needed => (parts + float_error).floor()
    :supplied => (parts - float_error).ceil()
  }
}

pub fn Measures.amount(edit self, quantity: Quantity, purpose: Purpose) -> PositiveAmount {
  @adopt_if_first(quantity.unit)
  units = @in_main_units(quantity) else fail Invalid {
    message: "can't convert {quantity.text()} to this food's unit. Give the food a line such as "
      + "\"measures: {@text(parts_per_unit)} = {Quantity { ..quantity, number: 4.0 }.text()}\"",
  }

  rounded_parts(units, purpose).to_int(1, max_amount) else fail Invalid {
    message: "an amount has to be more than zero and at most {@text(max_amount)}",
  }
}

pub fn Measures.text(self, amount: Int) -> Text { @text_in(@main else return "0", amount) }

// `unit` has to be one that this food was measured in.
pub fn Measures.text_in(self, unit: Unit, amount: Int) -> Text {
  Quantity { number: F64(amount) / F64(parts_per_unit) / @converted(1.0, unit), unit }.text()
}

fn Measures.converted(self, number: F64, unit: Unit) -> F64 {
  @in_main_units(Quantity { number, unit }) else panic("the unit converts")
}

const max_simple_denominator = 100

// This shows one part in a unit that's a million times the main one, with places to spare.
const max_places = 20

// Unlike `text_in`, this reads back as a supply of the same amount. Only a simple fraction may be
// off, by up to `slack` parts, so that rounding in earlier sums doesn't hide it.
pub fn Measures.exact_text(self, unit: Unit, amount: PositiveAmount, slack: Amount) -> Text {
  // A supply is rounded up, so the numbers that mean this amount lie just below it.
  number = (F64(amount) - 0.25) / F64(parts_per_unit) / @converted(1.0, unit)
  for denominator in 1..=max_simple_denominator {
    numerator = (number * F64(denominator)).round().to_int(1, Int.max_value()) else continue
    if @misreading(F64(numerator) / F64(denominator), unit, amount) <= F64(slack) {
      return unit.after(fraction_text(numerator, denominator), numerator <= denominator)
    }
  }

  var decimal: Text = ""
  for places in 1..=max_places {
    decimal = number.to_fixed(places)
    if @misreading(decimal.to_float() else panic("it's a number"), unit, amount) == 0.0 { break }
  }

  unit.after(decimal.without_trailing_zeros(), is_singular: number <= 1.0)
}

// By how many parts a supply of that number differs from `amount`.
fn Measures.misreading(self, number: F64, unit: Unit, amount: Int) -> F64 {
  (rounded_parts(@converted(number, unit), :supplied) - F64(amount)).abs()
}
