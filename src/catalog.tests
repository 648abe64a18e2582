import ./outline { Mistake, Source, sections }
import ./quantities { parts_per_unit }

fn read(text: Str) -> Catalog { Catalog.new(sections(Source { name: "f", text })) }

const store = """
  food pesto
    aisle: Jars
    sold: 6 oz
    sold: 1 cup, frozen
    measures: 1 cup = 8 oz
    contains: Dairy, pine nut
    keeps: forever
    keeps opened: 5 days
    thaws: 1 day
  food pine nuts
    keeps: 2 months
  allergens
    dairy, pine nuts
  """

test "a food has packages, keeping times and contents" {
  catalog = read(store)
  expect catalog.foods.map(food => food.name) == ["pesto", "pine nuts", "dairy"]
  pesto = catalog.foods[0]
  expect pesto.packages.map(p => (p.size / parts_per_unit, p.is_frozen)) == [(6, false), (8, true)]
  expect pesto.keeping == Keeping { opened: 5, thawing: 1 }
  expect pesto.contains.map(id => Int(id)) == [2, 1]
}

test "a portion names its food after an optional unit" {
  var catalog = read(store)
  expect catalog.portion("1/2 cup of Pesto", :needed).amount == 4 * parts_per_unit
  expect catalog.portion("2 fl oz pesto", :needed).amount == 2 * parts_per_unit
  expect Int(catalog.portion("30 pine nuts", :needed).food) == 1
  text = each("pesto", "1 cup pasta", "1 cup dairy", "2 pesto", "1 cup red pesto", "3")
  expect catalog.portion(text, :needed) fails Invalid { .. }
}

test "a mistake in a food is reported at its line" {
  line = each(
    "  contains: diary",
    "  sold: 1 lb, frozen",
    "  sold: 1 lb, 2 lb",
    "  sold: 1 cup",
    "  sold: 0 lb",
    "  measures: 1 cup",
    "  keeps: 1 day",
    "  thaws: forever",
    "food Beefs\n  keeps: 1 day",
    "food salt",
    "food salt\n  keeps: forever\n  sold: 1 lb",
  )
  expect read("food beef\n  aisle: Meat\n  sold: 1 lb\n  keeps: 2 days\n{line}") fails Mistake {
    place: "f:5",
    ..,
  }
}
