import server/scenarios { CommandResult }
import ./balance { Balance }
import ./calendar { Day }
import ./catalog { Keeping, Package }
import ./lots { Lot }
import ./main { expect_result }
import ./origins { Purchase }
import ./printouts { printout }
import ./quantities { Quantity }
import ./samples { expanded, household_of }
import ./stock { History, Stock }
import ./worlds { DayNumber, FewDays }

pub fn purchase(day: Day, is_frozen: Bool = false) -> Purchase {
  Purchase { day, package: Package { size: 10, label: Quantity.read("1"), is_frozen }, count: 2 }
}

// The week starts on 2027-01-10.
pub fn from_pantry(notes: Str, keeps_opened: Str = "2 days") -> Lot {
  household = household_of([
    "food stock; keeps: 5 days; keeps opened: {keeps_opened}; keeps frozen: 30 days; thaws: 1 day",
    "pantry; 1 quart stock, {notes}",
    "week; shopping: none; monday: 1 hour, 1 guest",
  ])
  Lot.new(:pantry(household.pantry[0], 0), household.catalog.foods[0].keeping)
}

fn Lot.usable_days(self) -> List<Day> { [0, 1, 2, 3, 4, 5, 6].filter(day => @is_usable(day)) }

test "bought food is usable from that evening, and leftovers from the next" {
  keeping = Keeping { fresh: 2 }
  expect Lot.new(:bought(purchase(1)), keeping).usable_days() == [1, 2, 3]
  expect Lot.new(:cooked(0, 5), keeping).usable_days() == [1, 2]
  expect Lot.new(:cooked(0, 5), Keeping { fresh: 365, opened: 3 }).usable_days() == [1, 2, 3]
}

test "the pantry's dates are kept, whichever ends first" {
  expect from_pantry("bought 2027-01-08").usable_days() == [0, 1, 2, 3]
  expect from_pantry("bought 2027-01-08, use by 2027-01-11").usable_days() == [0, 1]
  expect from_pantry("opened 2027-01-09, use by 2027-03-01").usable_days() == [0, 1]
  expect from_pantry("cooked 2027-01-09").usable_days() == [0, 1]
  expect from_pantry("use by 2027-01-09").usable_days().is_empty()
  expect from_pantry("frozen, cooked 2026-12-14").usable_days() == [1, 2, 3]
}

test "a late use-by date doesn't save food that has been open for longer than it keeps" {
  (notes, last_day) = each(
    ("opened 2026-12-01", -35),
    ("opened 2027-01-07", 2),
    ("opened 2027-01-07, bought 2027-01-09", 2),
    ("opened 2027-01-07, bought 2027-01-06", 1),
    ("opened 2026-12-14, frozen", 3),
  )
  expect from_pantry("{notes}, use by 2027-02-01", keeps_opened: "forever").last_day() == last_day
}

data Times { fresh: DayNumber?, opened: DayNumber?, frozen: DayNumber?, thawed: DayNumber }

test "a package that a dinner opens keeps as if its line said it was opened that day" (
  times: Times,
  bought_days_ago: FewDays?,
  use_by: DayNumber?,
  is_frozen: Bool,
  day: DayNumber,
) {
  Times { fresh, opened, frozen, thawed } = times
  keeping = Keeping { fresh, opened, frozen, thawed, thawing: 0 }
  :pantry(stock, _) = from_pantry("bought 2027-01-10").origin else panic("it's from the pantry")
  sealed = History { since: bought_days_ago.map(days => -days), use_by, is_frozen }
  outcomes = [sealed, History { ..sealed, opened: day }].map(history => {
    var lot = Lot.new(:pantry(Stock { ..stock, history }, 0), keeping)
    if lot.draw(day, 1) == 0 { none } else { some((lot.last_day(), lot.usable_days())) }
  })

  expect outcomes[0] == outcomes[1]
}

test "opening a package shortens its life" {
  var lot = Lot.new(:bought(purchase(0)), Keeping { fresh: 30, opened: 2 })
  expect lot.last_day() == 30
  expect lot.draw(1, 15) == 15
  expect lot.usable_days() == [1, 2, 3] and lot.last_day() == 3
  expect lot.draw(4, 1) == 0 and lot.draw(3, 9) == 5
  expect Balance.of([lot]) == Balance { pantry: 0, bought: 20, cooked: 0, used: 20, left: 0 }
}

test "frozen food needs time to thaw, and then keeps only as thawed food does" {
  keeping = Keeping { fresh: 3, thawing: 2, thawed: 1 }
  expect Lot.new(:bought(purchase(0, is_frozen: true)), keeping).usable_days() == [2, 3, 4, 5, 6]
  var lot = Lot.new(:bought(Purchase { ..purchase(0), is_frozen_at_home: true }), keeping)
  expect lot.usable_days() == [3, 4, 5, 6] and lot.thaw_day() is none
  expect lot.draw(4, 1) == 1
  expect lot.usable_days() == [4, 5] and lot.thaw_day() == 2
}

test "thawed food keeps from the evening that it was ready, and \"keeps\" doesn't apply" {
  (times, notes, last_day) = each(
    ("", "", -1),
    ("; keeps thawed: 4 days", "", 3),
    ("; keeps thawed: 4 days", ", bought 2026-12-01", 3),
    ("; keeps thawed: 4 days", ", use by 2027-01-11", 1),
    ("; keeps thawed: 4 days; keeps opened: 3 days", ", opened 2026-12-01", 2),
    ("; keeps thawed: 4 days; keeps opened: 3 days", ", opened 2027-01-10", 2),
    ("; keeps thawed: 4 days; keeps frozen: 30 days", ", cooked 2026-12-12", 1),
    ("; keeps thawed: 4 days; keeps frozen: 2 days", "", 1),
  )
  household = household_of([
    "food beef; keeps: 1 day; thaws: 2 days{times}",
    "pantry; 1 lb beef, thawed 2027-01-09{notes}",
    "week; shopping: none; monday: 1 hour, 1 guest",
  ])
  var lot = Lot.new(:pantry(household.pantry[0], 0), household.catalog.foods[0].keeping)
  expect lot.usable_days() == List.filled_by(last_day + 1, day => day)
  _ = lot.draw(0, 1)
  expect lot.last_day() == last_day and lot.thaw_day() is none
}

// Ana has a Ham Plate on each of these evenings, and the trip is on Thursday.
fn ham_week(
  pantry: Str,
  evenings: [Str],
  ham: Str = "sold: 16 oz; keeps: 5 days",
  plate: Str = "8 oz",
) -> Text {
  expanded([
    "food ham; aisle: Deli; {ham}",
    "recipe Ham Plate; takes: 10 minutes; serves: 1; {plate} ham",
    "person Ana",
    "pantry; {pantry}",
    "week; starts: 2027-01-10; shopping: Thursday",
    evenings.map(weekday => "; {weekday}: 30 minutes, Ana").join(""),
  ])
}

// `plates` has each dinner's day, and where the menu says that its ham is from, if it does.
fn expect_ham_plan(
  home: Str,
  plates: [(Int, Str)],
  shopping: Str = "Nothing to buy",
  reminders: Str = "Nothing to thaw",
  left_over: Str = "Nothing that spoils soon",
) {
  dinners = plates.map(((day, source)) => {
    note = if source == "" { "" } else { "; uses ham from the {source}" }
    (day, "Ham Plate (10 min); for Ana{note}")
  })

  stdout = printout(dinners, "THU JAN 14", shopping, reminders, left_over)
  expect_result(home, CommandResult { stdout })
}

test "ham that's opened on Sunday and keeps 5 days is replaced for Saturday" with scenarios {
  expect_ham_plan(
    ham_week("16 oz ham, use by 2027-02-01", ["Sunday", "Saturday"]),
    [(0, "pantry"), (6, "")],
    shopping: "Deli\n  [ ] ham  16 oz  for Sat",
    reminders: "Sat Jan 16  Don't use the old ham (8 oz, pantry, use by Mon Feb 1): "
      + "its last day was Fri Jan 15",
    left_over: "ham  8 oz  use by Fri Jan 15\nham  8 oz  use by Tue Jan 19",
  )
}

test "ham that's opened on Monday and keeps 5 days is served on Saturday" with scenarios {
  expect_ham_plan(ham_week("16 oz ham, use by 2027-02-01", ["Monday", "Saturday"]), [
    (1, "pantry"),
    (6, "pantry"),
  ])
}

test "the rest of a package that a dinner opens is left over with its new last day" with scenarios {
  expect_ham_plan(
    ham_week("16 oz ham, use by 2027-02-01", ["Wednesday"]),
    [(3, "pantry")],
    left_over: "ham  8 oz  use by Mon Jan 18",
  )
}

test "an opened package's use-by date counts if it comes first" with scenarios {
  expect_ham_plan(
    ham_week("16 oz ham, use by 2027-01-12", ["Sunday", "Thursday"]),
    [(0, "pantry"), (4, "")],
    shopping: "Deli\n  [ ] ham  16 oz  for Thu",
    reminders: "Thu Jan 14  Don't use the old ham (8 oz, pantry, use by Tue Jan 12): "
      + "its last day was Tue Jan 12",
    left_over: "ham  8 oz  use by Tue Jan 12\nham  8 oz  use by Tue Jan 19",
  )
}

test "\"keeps opened\" counts if it ends first" with scenarios {
  ham = "sold: 16 oz; keeps: 5 days; keeps opened: 3 days"
  expect_ham_plan(
    ham_week("16 oz ham, use by 2027-02-01", ["Sunday"], ham),
    [(0, "pantry")],
    left_over: "ham  8 oz  use by Wed Jan 13",
  )
}

test "opening one package doesn't age the other" with scenarios {
  (both, sold, plate) = each(("2 x 8 oz", "16 oz", "8 oz"), ("2 cans", "1 can", "1 can"))
  ham = "sold: {sold}; keeps: 5 days"
  expect_ham_plan(ham_week("{both} ham, use by 2027-02-01", ["Sunday", "Saturday"], ham, plate), [
    (0, "pantry"),
    (6, "pantry"),
  ])
}

test "\"keeps\" doesn't apply to a package from the freezer" with scenarios {
  ham = "sold: 16 oz; keeps: 1 day; thaws: 1 day; keeps thawed: 3 days"
  expect_ham_plan(
    ham_week("16 oz ham, frozen, use by 2027-02-01", ["Monday", "Thursday"], ham),
    [(1, "freezer"), (4, "pantry")],
    reminders: "Sun Jan 10  Thaw ham (16 oz, pantry, use by Mon Feb 1) for Monday and Thursday",
  )
}

test "8 oz of ham is finished by a dinner of 8 oz, though it's sold by the gram" with scenarios {
  (weekday, day) = each(("Thursday", 4), ("Friday", 5))
  ham = "sold: 500 g; keeps: 5 days"
  expect_ham_plan(
    ham_week("8 oz ham, bought 2027-01-09", ["Sunday", weekday], ham),
    [(0, "pantry"), (day, "")],
    shopping: "Deli\n  [ ] ham  500 g  for {weekday[..3]}",
    left_over: "ham  273.20 g  use by Tue Jan 19",
  )
}

test "thawed ham is served without thawing, and is told apart once it's too old" with scenarios {
  ham = "sold: 16 oz; keeps: 5 days; thaws: 1 day; keeps thawed: 1 day"
  expect_ham_plan(
    ham_week("16 oz ham, thawed 2027-01-09; 8 oz ham, frozen", ["Sunday", "Monday"], ham),
    [(0, "pantry"), (1, "freezer")],
    reminders: "Sun Jan 10  Thaw ham (8 oz, pantry) for Monday\n"
      + "Mon Jan 11  Don't use the old ham (8 oz, pantry, thawed Sat Jan 9): "
      + "its last day was Sun Jan 10",
    left_over: "ham  8 oz  use by Sun Jan 10",
  )
}
