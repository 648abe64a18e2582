import ./outline { Mistake, Source, sections }
import ./quantities { parts_per_unit }
import ./samples { household_of }

const foods = """
  food beans
    aisle: Cans
    sold: 1 can
    keeps: forever
    keeps opened: 3 days
  food beef
    aisle: Meat
    sold: 1 lb
    keeps: 2 days
    thaws: 1 day
  food burger
    aisle: Meat
    sold: 1 patty
    keeps: 2 days
    thaws: 1 day
  food corn
    aisle: Freezer
    sold: 1 bag
    keeps: forever
    thaws: 0 days
  food ham
    aisle: Deli
    sold: 1 can
    keeps: 5 days
  food peas
    keeps: forever
    keeps frozen: 1 year
    thaws: 0 days
  food tomatoes
    aisle: Cans
    sold: 15 oz
    measures: 1 can = 15 oz
    measures: 1 can = 6
    keeps: forever
    keeps opened: 3 days
  """

pub fn stock_read(line: Str) -> List<Stock> {
  found = sections(Source { name: "f", text: "pantry\n  {line}\n{foods}" })
  var catalog = Catalog.new(found)
  cookbook = Cookbook.new(found, edit catalog)
  read_pantry(found, Calendar { start: read_date("2027-01-10") }, cookbook, edit catalog)
}

pub fn sizes_read(line: Str) -> List<F64> {
  stock_read(line).map(stock => F64(stock.amount) / F64(parts_per_unit))
}

test "dates are counted from the start of the week" {
  stock = stock_read("8 oz beef, Bought 2027-01-08, opened 2027-01-09, use by 2027-01-12")[0]
  expect stock.history == History { since: -2, opened: -1, use_by: 2 }
  expect stock_read("1 lb beef, frozen")[0].history == History { is_frozen: true }
}

test "frozen food that can spoil needs just one date" {
  expect stock_read("1 lb peas, frozen, bought 2027-01-09")[0].history.since == -1
  expect stock_read("1 lb peas, frozen, use by 2027-01-11")[0].history.use_by == 1
  expect stock_read("1 lb peas")[0].history == History {}
}

test "thawed food needs no other date, even as part of a can" {
  expect stock_read("1 lb beef, Thawed 2027-01-10")[0].history == History { thawed: 0 }
  household = household_of([
    "food juice; aisle: A; sold: 1 can; keeps: 9 days; keeps opened: 3 days; thaws: 1 day",
    "pantry; 1/2 can juice, thawed 2027-01-09",
    "week; shopping: none; monday: 1 hour, 1 guest",
  ])
  expect household.pantry.map(stock => stock.history) == [History { thawed: -1 }]
}

test "a line is one package unless it counts them" {
  expect sizes_read("2 lb beef, frozen") == [2.0]
  expect sizes_read("2 x 1 lb beef, frozen") == [1.0, 1.0]
  expect sizes_read("2 × 1 lb beef, frozen") == [1.0, 1.0]
  expect sizes_read("2 bags corn, frozen") == [1.0, 1.0] and sizes_read("2 bags corn") == [2.0]
  expect sizes_read("3 cans beans") == [1.0, 1.0, 1.0]
  expect sizes_read("1/2 can beans, opened 2027-01-09") == [0.5]
}

test "a mistake in the pantry is reported at its line" {
  line = each(
    "1 lb beef",
    "1 lb beef, opened 2027-01-09",
    "1 lb peas, frozen",
    "1 lb peas, frozen, opened 2027-01-09",
    "1 lb beef, bought 2027-01-09, frozn",
    "1 lb beef, bought 2027-01-09,",
    "1 lb beef, bought 2027-01-11",
    "1 lb beef, use by tuesday",
    "1 lb beef, use by 2027-01-11, use by 2027-01-19",
    "1 lb beef, use by: 2027-01-11",
    "1 can beans, opened",
    "1 can beans, frozen",
    "1 lb beef, frozen, thawed 2027-01-09",
    "1 lb beef, thawed 2027-01-09, frozen",
    "1 lb beef, thawed 2027-01-11",
    "1 lb beef, thawed 2027-01-08, thawed 2027-01-09",
    "1 lb beef, bought 2027-01-09, thawed",
    "1 can beans, thawed 2027-01-09",
    "0 x 1 can beans",
    "10001 cans beans",
    "2 x 1000000 lb beef, frozen",
  )
  expect stock_read(line) fails Mistake { place: "f:2", .. }
}

test "a line can be in capitals" {
  expect sizes_read("2 X 1 lb beef, frozen") == [1.0, 1.0]
  expect sizes_read("1 Can Of Beans") == [1.0]
}
