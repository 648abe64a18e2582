fn Measures.need(edit self, text: Str) -> Int { @amount(Quantity.read(text), :needed) }
fn Measures.supply(edit self, text: Str) -> Int { @amount(Quantity.read(text), :supplied) }

fn measured_in(text: Str) -> Measures {
  var measures = Measures.new()
  measures.adopt_if_first(Quantity.read(text).unit)
  measures
}

test "quantities are read as cooks write them" {
  (written, shown) = each(
    ("3", "3"),
    ("1.5 Pounds", "1 1/2 lb"),
    ("1 1/2 cup", "1 1/2 cups"),
    ("1½ cups", "1 1/2 cups"),
    ("⅓ cup", "1/3 cup"),
    ("2 ⅔ cups", "2 2/3 cups"),
    ("¼ tsp", "1/4 tsp"),
    ("1¾ lb", "1 3/4 lb"),
    ("⅛ tsp", "1/8 tsp"),
    ("½ bunches", "1/2 bunch"),
    ("2 bunch", "2 bunches"),
    ("4 CANS", "4 cans"),
    ("1 T", "1 T"),
    ("4 patty", "4 patties"),
    ("2 tray", "2 trays"),
    ("500g", "500 g"),
    ("8 fl oz", "8 fl oz"),
    ("0.123 kg", "0.12 kg"),
    ("0.001 kg", "a trace"),
  )
  expect Quantity.read(written).text() == shown
}

test "anything else is refused" {
  text = each("", "lb", "-1 lb", "1/0 lb", "1 2 lb", "1,5 lb", "1e9", "1.2.3", "1-2 cups", "1 a b")
  expect Quantity.read(text) fails Invalid { .. }
}

test "zero and huge amounts are refused" {
  var measures = measured_in("1 lb")
  expect measures.need(each("0 lb", "1000001 lb")) fails Invalid { .. }
  expect measures.need("1000000 lb") == max_amount
}

test "units of one dimension convert exactly" {
  (one, other) = each(
    ("1 lb", "16 oz"),
    ("1 cup", "48 tsp"),
    ("1 gal", "16 cups"),
    ("1 kg", "1000 g"),
    ("1 tablespoon", "3 teaspoons"),
    ("1 cup", "8 fluid ounces"),
    ("1 pint", "2 cups"),
    ("1 quart", "2 pt"),
    ("1 gallon", "4 qt"),
    ("1 liter", "1000 ml"),
  )
  var measures = measured_in(each(one, other))
  expect measures.need(one) == measures.supply(other)
  expect measures.supply(one) == measures.need(other)
}

test "metric and US units convert to each other" {
  (metric, us, shown) = each(("1 g", "1 lb", "453.59 g"), ("1 ml", "1 gal", "3785.41 ml"))
  var measures = measured_in(metric)
  expect measures.text(measures.need(us)) == shown
}

test "a food's own measures link two dimensions" {
  var garlic = measured_in("1 head")
  expect garlic.need("3 cloves") fails Invalid { .. }
  garlic.equate(Quantity.read("1 head"), Quantity.read("10 cloves"))
  garlic.equate(Quantity.read("1 tsp"), Quantity.read("1 clove"))
  expect garlic.text(garlic.need("1 tbsp")) == "0.30 head"
  expect garlic.text_in(Quantity.read("1 clove").unit, garlic.need("1 tbsp")) == "3 cloves"
  expect garlic.equate(Quantity.read("1 head"), Quantity.read("1 cup")) fails Invalid { .. }
  expect garlic.equate(Quantity.read("1 lb"), Quantity.read("1 bag")) fails Invalid { .. }
  expect garlic.equate(Quantity.read("1 head"), Quantity.read("0 oz")) fails Invalid { .. }
}

test "rounding never makes the parts of a package need more than the package" {
  slices = each(1..60)
  var bread = measured_in("1 lb")
  bread.equate(Quantity.read("20 oz"), Quantity.read("{slices} slices"))
  expect bread.need("1 slice") * slices <= bread.supply("20 oz")
}

// 180 cups of 180 oz are just under the limit of a million grams.
type Number = Int where 1 <= it <= 180

test "an amount covers the same amount in another unit, whatever the food is sold by" (
  size: Number,
  cups: Number,
) {
  unit = each("g", "oz")
  (one_cup, its_weight) = (Quantity.read("1 cup"), Quantity.read("{size} {unit}"))
  var flour = measured_in(each("1 lb", "1 oz", "1 kg", "1 g"))
  if each(false, true) {
    flour.equate(one_cup, its_weight)
  } else {
    flour.equate(its_weight, one_cup)
  }

  ways = ["{cups} cups", "{cups * 16} tbsp", "{cups * size} {unit}"]
  for supplied in ways {
    for needed in ways { expect 0 <= flour.supply(supplied) - flour.need(needed) <= 1 }
  }
}

test "an exact amount is a simple fraction, or else the shortest decimal" {
  (main, written, shown) = each(
    ("1 lb", "5/6 lb", "5/6 lb"),
    ("1 lb", "21 oz", "1 5/16 lb"),
    ("1 lb", "3/17 lb", "3/17 lb"),
    ("1 cup", "49 tsp", "1 1/48 cups"),
    ("1 can", "1 can", "1 can"),
    ("1 can", "1.001 can", "1.001 cans"),
    ("1", "3", "3"),
    ("1 g", "8 oz", "226.796185 g"),
    ("1 g", "0.000001 g", "0.000001 g"),
    ("1 lb", "100 g", "0.22046226 lb"),
  )
  var measures = measured_in(main)
  amount = measures.supply(written)
  expect measures.exact_text(Quantity.read(main).unit, amount, slack: each(0, 500)) == shown
}

test "slack finds the fraction that rounding has hidden" {
  var bread = measured_in("1 lb")
  left = parts_per_unit - 16 * bread.need("1/17 lb")
  expect bread.exact_text(Quantity.read("1 lb").unit, left, slack: 16) == "1/17 lb"
}

type Parts = Int where 1 <= it <= max_amount

test "any exact amount reads back the same" (parts: Parts) {
  amount = each(parts, max_amount + 1 - parts)
  (main, unit) = each(("1 lb", "1 lb"), ("1", "1"), ("1 g", "1 lb"), ("1 gal", "1 tsp"))
  var measures = measured_in(main)
  text = measures.exact_text(Quantity.read(unit).unit, amount, slack: 0)
  expect measures.supply(text) == amount
}
