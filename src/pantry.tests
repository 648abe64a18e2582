import ./lots { Lot }
import ./outline { Mistake, Source, sections }
import ./quantities { parts_per_unit }
import ./samples { household_of }
import ./worlds { DayNumber, FewDays }

const foods = """
  food beans
    aisle: Cans
    sold: 1 can
    keeps: forever
    keeps opened: 3 days
  food beef
    aisle: Meat
    sold: 1 lb
    keeps: 2 days
    thaws: 1 day
  food burger
    aisle: Meat
    sold: 1 patty
    keeps: 2 days
    thaws: 1 day
  food corn
    aisle: Freezer
    sold: 1 bag
    keeps: forever
    thaws: 0 days
  food ham
    aisle: Deli
    sold: 1 can
    keeps: 5 days
  food peas
    keeps: forever
    keeps frozen: 1 year
    thaws: 0 days
  food tomatoes
    aisle: Cans
    sold: 15 oz
    measures: 1 can = 15 oz
    measures: 1 can = 6
    keeps: forever
    keeps opened: 3 days
  """

fn read(line: Str) -> List<Stock> {
  found = sections(Source { name: "f", text: "pantry\n  {line}\n{foods}" })
  var catalog = Catalog.new(found)
  cookbook = Cookbook.new(found, edit catalog)
  read_pantry(found, Calendar { start: read_date("2027-01-10") }, cookbook, edit catalog)
}

fn sizes(line: Str) -> List<F64> {
  read(line).map(stock => F64(stock.amount) / F64(parts_per_unit))
}

test "dates are counted from the start of the week" {
  stock = read("8 oz beef, Bought 2027-01-08, opened 2027-01-09, use by 2027-01-12")[0]
  expect stock.history == History { since: -2, opened: -1, use_by: 2 }
  expect read("1 lb beef, frozen")[0].history == History { is_frozen: true }
}

test "frozen food that can spoil needs just one date" {
  expect read("1 lb peas, frozen, bought 2027-01-09")[0].history.since == -1
  expect read("1 lb peas, frozen, use by 2027-01-11")[0].history.use_by == 1
  expect read("1 lb peas")[0].history == History {}
}

test "thawed food needs no other date, even as part of a can" {
  expect read("1 lb beef, Thawed 2027-01-10")[0].history == History { thawed: 0 }
  household = household_of([
    "food juice; aisle: A; sold: 1 can; keeps: 9 days; keeps opened: 3 days; thaws: 1 day",
    "pantry; 1/2 can juice, thawed 2027-01-09",
    "week; shopping: none; monday: 1 hour, 1 guest",
  ])
  expect household.pantry.map(stock => stock.history) == [History { thawed: -1 }]
}

test "a line is one package unless it counts them" {
  expect sizes("2 lb beef, frozen") == [2.0]
  expect sizes("2 x 1 lb beef, frozen") == [1.0, 1.0]
  expect sizes("2 × 1 lb beef, frozen") == [1.0, 1.0]
  expect sizes("2 bags corn, frozen") == [1.0, 1.0] and sizes("2 bags corn") == [2.0]
  expect sizes("3 cans beans") == [1.0, 1.0, 1.0]
  expect sizes("1/2 can beans, opened 2027-01-09") == [0.5]
}

test "cans are followed one by one if opening one can end its time before the others'" {
  expect sizes("2 cans ham, use by 2027-01-16") == [1.0, 1.0]
  expect sizes("2 cans ham, use by 2027-01-15") == [2.0]
  expect sizes("2 cans ham, {each("bought", "opened")} 2027-01-09, use by 2027-02-01") == [2.0]
}

test "a mistake in the pantry is reported at its line" {
  line = each(
    "1 lb beef",
    "1 lb beef, opened 2027-01-09",
    "1 lb peas, frozen",
    "1 lb peas, frozen, opened 2027-01-09",
    "1 lb beef, bought 2027-01-09, frozn",
    "1 lb beef, bought 2027-01-09,",
    "1 lb beef, bought 2027-01-11",
    "1 lb beef, use by tuesday",
    "1 lb beef, use by 2027-01-11, use by 2027-01-19",
    "1 lb beef, use by: 2027-01-11",
    "1 can beans, opened",
    "1 can beans, frozen",
    "1 lb beef, frozen, thawed 2027-01-09",
    "1 lb beef, thawed 2027-01-09, frozen",
    "1 lb beef, thawed 2027-01-11",
    "1 lb beef, thawed 2027-01-08, thawed 2027-01-09",
    "1 lb beef, bought 2027-01-09, thawed",
    "1 can beans, thawed 2027-01-09",
    "0 x 1 can beans",
    "10001 cans beans",
    "2 x 1000000 lb beef, frozen",
  )
  expect read(line) fails Mistake { place: "f:2", .. }
}

test "sealed cans are followed one by one, however they're written or sold" {
  expect sizes("2 1/2 cans ham, use by 2027-02-01") == [1.0, 1.0, 0.5]
  expect sizes("2 Cans beans") == [1.0, 1.0]
  expect sizes("2 patties burger, frozen") == [1.0, 1.0]
  expect sizes("2 cans tomatoes") == [15.0, 15.0] and sizes("12 tomatoes") == [30.0]
}

test "a line can be in capitals" {
  expect sizes("2 X 1 lb beef, frozen") == [1.0, 1.0]
  expect sizes("1 Can Of Beans") == [1.0]
}

// A line of whole cans, and of `quarters` in one more. `days_ago` is for its date, if it has one.
data CanLine {
  whole: FewDays,
  quarters: FewDays,
  dated: Dated?,
  days_ago: FewDays,
  use_by: DayNumber,
  is_frozen: Bool,
  keeps: DayNumber?,
  keeps_opened: DayNumber?,
} where whole + quarters > 0

type Dated = bought | opened | cooked

fn CanLine.stock(self, sold: Str, unit: Str) -> List<Stock> {
  count =
    each("{@whole} {@quarters}/4", "{@whole}.{25 * @quarters}", "2 x {4 * @whole + @quarters}/4")
  var notes = "use by 2027-01-{10 + @use_by}"
  if @dated is some(dated) {
    notes.add(", {dated.name} 2027-01-{(10 - @days_ago).zero_pad(2)}")
  }

  if @is_frozen { notes.add(", frozen") }
  household_of([
    "food beans; aisle: A; sold: {sold}; thaws: 0 days",
    "; keeps: {limit_text(@keeps)}; keeps opened: {limit_text(@keeps_opened)}",
    "pantry; {count} {unit} beans, {notes}",
    "week; shopping: none; monday: 1 hour, 1 guest",
  ]).pantry
}

fn limit_text(days: DayNumber?) -> Text { "{days else return "forever"} days" }

test "part of a can is refused, or else never outlasts one that was opened on Sunday" (
  line: CanLine,
) {
  (sold, unit) =
    each(("1 can", "cans"), ("1 kg; sold: 15 oz; measures: 1 can = 15 oz", "Can"), ("1", ""))
  is_undated_part =
    line.quarters > 0 and not line.is_frozen and (line.dated else :bought) is :bought
  if is_undated_part and line.keeps_opened is not none {
    expect line.stock(sold, unit) fails Mistake { .. }
    return
  }

  packages = line.stock(sold, unit)
  if not is_undated_part {
    opened: Day? = if (line.dated else :bought) is :bought { none } else { -line.days_ago }
    expect packages.all(package => package.history.opened == opened)
  } else if unit != "" and line.keeps is some(days) {
    part = packages.min_by(package => package.amount) else panic("a line has a package")
    expect not Lot.new(:pantry(part, 0), Keeping { fresh: days }).is_usable(days + 1)
  }
}

test "a weight, or a count of anything but the store's packages, needs no day of opening" {
  line = each("7 1/2 oz tomatoes", "2 1/2 tomatoes", "1/2 bag peas")
  expect read(line).map(stock => stock.history) == [History {}]
}

test "part of a can is open even if the store doesn't sell one can" {
  household = household_of([
    "food beans; aisle: A; keeps: forever; keeps opened: 3 days{each("", "; sold: 4 cans")}",
    "pantry; 1/2 can beans; 1 can beans",
    "week; shopping: none; monday: 1 hour, 1 guest",
  ])
  expect household.pantry.map(stock => stock.history) == [History { opened: 0 }, History {}]
}
