import ./quantities { Quantity }
import ./samples { household_of }
import ./worlds { DayNumber, FewDays }

fn purchase(day: Day, is_frozen: Bool = false) -> Purchase {
  Purchase { day, package: Package { size: 10, label: Quantity.read("1"), is_frozen }, count: 2 }
}

fn Lot.usable_days(self) -> List<Day> { [0, 1, 2, 3, 4, 5, 6].filter(day => @is_usable(day)) }

// The week starts on 2027-01-10.
fn from_pantry(notes: Str, keeps_opened: Str = "2 days") -> Lot {
  household = household_of([
    "food stock; keeps: 5 days; keeps opened: {keeps_opened}; keeps frozen: 30 days; thaws: 1 day",
    "pantry; 1 quart stock, {notes}",
    "week; shopping: none; monday: 1 hour, 1 guest",
  ])
  Lot.new(:pantry(household.pantry[0], 0), household.catalog.foods[0].keeping)
}

test "bought food is usable from that evening, and leftovers from the next" {
  keeping = Keeping { fresh: 2 }
  expect Lot.new(:bought(purchase(1)), keeping).usable_days() == [1, 2, 3]
  expect Lot.new(:cooked(0, 5), keeping).usable_days() == [1, 2]
  expect Lot.new(:cooked(0, 5), Keeping { fresh: 365, opened: 3 }).usable_days() == [1, 2, 3]
}

test "the pantry's dates are kept, whichever ends first" {
  expect from_pantry("bought 2027-01-08").usable_days() == [0, 1, 2, 3]
  expect from_pantry("bought 2027-01-08, use by 2027-01-11").usable_days() == [0, 1]
  expect from_pantry("opened 2027-01-09, use by 2027-03-01").usable_days() == [0, 1]
  expect from_pantry("cooked 2027-01-09").usable_days() == [0, 1]
  expect from_pantry("use by 2027-01-09").usable_days().is_empty()
  expect from_pantry("frozen, cooked 2026-12-14").usable_days() == [1, 2, 3]
}

test "a late use-by date doesn't save food that has been open for longer than it keeps" {
  (notes, last_day) = each(
    ("opened 2026-12-01", -35),
    ("opened 2027-01-07", 2),
    ("opened 2027-01-07, bought 2027-01-09", 2),
    ("opened 2027-01-07, bought 2027-01-06", 1),
    ("opened 2026-12-14, frozen", 3),
  )
  expect from_pantry("{notes}, use by 2027-02-01", keeps_opened: "forever").last_day() == last_day
}

data Times { fresh: DayNumber?, opened: DayNumber?, frozen: DayNumber?, thawed: DayNumber }

test "a package that a dinner opens keeps as if its line said it was opened that day" (
  times: Times,
  bought_days_ago: FewDays?,
  use_by: DayNumber?,
  is_frozen: Bool,
  day: DayNumber,
) {
  Times { fresh, opened, frozen, thawed } = times
  keeping = Keeping { fresh, opened, frozen, thawed, thawing: 0 }
  :pantry(stock, _) = from_pantry("bought 2027-01-10").origin else panic("it's from the pantry")
  sealed = History { since: bought_days_ago.map(days => -days), use_by, is_frozen }
  outcomes = [sealed, History { ..sealed, opened: day }].map(history => {
    var lot = Lot.new(:pantry(Stock { ..stock, history }, 0), keeping)
    if lot.draw(day, 1) == 0 { none } else { some((lot.last_day(), lot.usable_days())) }
  })

  expect outcomes[0] == outcomes[1]
}

test "opening a package shortens its life" {
  var lot = Lot.new(:bought(purchase(0)), Keeping { fresh: 30, opened: 2 })
  expect lot.last_day() == 30
  expect lot.draw(1, 15) == 15
  expect lot.usable_days() == [1, 2, 3] and lot.last_day() == 3
  expect lot.draw(4, 1) == 0 and lot.draw(3, 9) == 5
  expect Balance.of([lot]) == Balance { pantry: 0, bought: 20, cooked: 0, used: 20, left: 0 }
}

test "frozen food needs time to thaw, and then keeps only as thawed food does" {
  keeping = Keeping { fresh: 3, thawing: 2, thawed: 1 }
  expect Lot.new(:bought(purchase(0, is_frozen: true)), keeping).usable_days() == [2, 3, 4, 5, 6]
  var lot = Lot.new(:bought(Purchase { ..purchase(0), is_frozen_at_home: true }), keeping)
  expect lot.usable_days() == [3, 4, 5, 6] and lot.thaw_day() is none
  expect lot.draw(4, 1) == 1
  expect lot.usable_days() == [4, 5] and lot.thaw_day() == 2
}

test "thawed food keeps from the evening that it was ready, and \"keeps\" doesn't apply" {
  (times, notes, last_day) = each(
    ("", "", -1),
    ("; keeps thawed: 4 days", "", 3),
    ("; keeps thawed: 4 days", ", bought 2026-12-01", 3),
    ("; keeps thawed: 4 days", ", use by 2027-01-11", 1),
    ("; keeps thawed: 4 days; keeps opened: 3 days", ", opened 2026-12-01", 2),
    ("; keeps thawed: 4 days; keeps opened: 3 days", ", opened 2027-01-10", 2),
    ("; keeps thawed: 4 days; keeps frozen: 30 days", ", cooked 2026-12-12", 1),
    ("; keeps thawed: 4 days; keeps frozen: 2 days", "", 1),
  )
  household = household_of([
    "food beef; keeps: 1 day; thaws: 2 days{times}",
    "pantry; 1 lb beef, thawed 2027-01-09{notes}",
    "week; shopping: none; monday: 1 hour, 1 guest",
  ])
  var lot = Lot.new(:pantry(household.pantry[0], 0), household.catalog.foods[0].keeping)
  expect lot.usable_days() == List.filled_by(last_day + 1, day => day)
  _ = lot.draw(0, 1)
  expect lot.last_day() == last_day and lot.thaw_day() is none
}

// Nothing but its "use by" date, which is Thursday, ends the time of this corn.
fn corn(amount: Str) -> Lot {
  household = household_of([
    "food corn; aisle: A; sold: 1 can; measures: 1 can = 1 lb; keeps: forever",
    "pantry; {amount} corn, use by 2027-01-14",
    "week; shopping: none; monday: 1 hour, 1 guest",
  ])
  Lot.new(:pantry(household.pantry[0], 0), household.catalog.foods[0].keeping)
}

const half_can = parts_per_unit / 2

test "what's left of a lot is told apart by its packages" {
  (amount, halves_taken, expected): (Str, Int, List<(Int, Int, Day?)>) = each(
    ("3 lb", 1, [(1, 5, 3)]),
    ("3 cans", 1, [(2, 2, none), (1, 1, 3)]),
    ("3 cans", 2, [(1, 2, none), (1, 2, none)]),
    ("2 1/2 cans", 0, [(2, 2, none), (1, 1, none)]),
  )
  var lot = corn(amount)
  _ = lot.draw(3, halves_taken * half_can)
  expect lot.remainders().map(part => (Int(part.count), part.amount / half_can, part.last_use))
    == expected
}

fn Lot.used_up_on(self, days: [Day]) -> List<Day> {
  var lot = copy self
  lot.use_up(days)
  lot.additions.map(addition => addition.day)
}

test "the rest of a package goes into the last dinner that can take it, and counts as used" {
  var lot = Lot.new(:bought(purchase(1)), Keeping { fresh: 4 })
  _ = lot.draw(2, 15)
  expect lot.used_up_on([0, 1, 6]) == [] and lot.used_up_on([2]) == [2]
  lot.use_up([3, 6, 5, 4])
  expect lot.additions == [Addition { day: 5, count: 1, amount: 5 }]
  expect Balance.of([lot]) == Balance { pantry: 0, bought: 20, cooked: 0, used: 20, left: 0 }
}

test "what lasts into next week isn't used up, even if opening it would end that" {
  expect from_pantry("use by 2027-01-16").used_up_on([0]) == [0]
  expect from_pantry("use by 2027-01-17").used_up_on([0]) == []
}

test "what stays frozen and the week's own leftovers aren't used up" {
  expect Lot.new(:cooked(0, 5), Keeping { fresh: 2 }).used_up_on([1]) == []
  expect from_pantry("cooked 2027-01-09").used_up_on([1]) == [1]
  var lot = from_pantry("frozen, use by 2027-01-15")
  expect lot.used_up_on([2]) == []
  _ = lot.draw(2, 1)
  expect lot.used_up_on([1, 3]) == [] and lot.used_up_on([2]) == [2]
}

test "the cans that a later dinner doesn't open can be used up before it" {
  var lot = corn("3 cans")
  _ = lot.draw(3, half_can)
  expect lot.used_up_on([1, 4]) == [4, 4]
  lot.use_up([1])
  expect lot.additions == [Addition { day: 1, count: 2, amount: 2 * half_can }]
  expect lot.left == half_can
}
