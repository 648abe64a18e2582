import server/scenarios { CommandResult }
import ./calendar { Day }
import ./catalog { Keeping }
import ./lots { Addition, Lot }
import ./main { expect_next, expect_result, refusal }
import ./next_week { carried }
import ./outline { Mistake }
import ./pantry { sizes_read, stock_read }
import ./printouts { printout }
import ./quantities { parts_per_unit }
import ./samples { expanded, household_of, week_requesting }
import ./stock { History, Stock }
import ./supply { Flow, supply }
import ./using_up { corn_added, used_up_on }
import ./worlds { DayNumber, Few, FewDays, UseBy }

// Ana has half a can of beans on Saturday.
fn bean_week(pantry: Str, keeps: Str = "forever; keeps opened: 3 days") -> Text {
  expanded([
    "food black beans; aisle: Cans; sold: 1 can; keeps: {keeps}",
    "recipe Bowl; takes: 20 minutes; serves: 1; 1/2 can black beans",
    "person Ana",
    "pantry; {pantry}",
    "week; starts: 2027-01-10; shopping: Sunday; Saturday: 30 minutes, Ana",
  ])
}

test "half a can is refused without the day that it was opened" with scenarios {
  expect_result(
    bean_week("{each("1/2 can", "2 1/2 cans", "0.5 can")} black beans"),
    refusal(
      "home:12: part of a package isn't sealed, so put the open package on its own line, "
        + `with an "opened" date`
    ),
  )
}

test "an open can on its own line spoils, and a sealed one is served" with scenarios {
  stdout = printout(
    [(6, "Bowl (20 min); for Ana; uses black beans from the pantry")],
    reminders: "Sat Jan 16  Don't use the old black beans (1/2 can, pantry, opened Sat Jan 9): "
      + "its last day was Tue Jan 12",
    left_over: "black beans  1/2 can  use by Tue Jan 12\nblack beans  1/2 can  use by Tue Jan 19",
  )
  expect_result(
    bean_week("2 cans black beans; 1/2 can black beans, opened 2027-01-09"),
    CommandResult { stdout },
  )
}

test "half a can doesn't last until its use-by date, as a sealed one would" with scenarios {
  stdout = printout(
    [(6, "NO DINNER FITS; not enough usable black beans: Bowl")],
    left_over: "black beans  1/2 can  use by Fri Jan 15",
  )
  expect_result(
    bean_week("1/2 can black beans, use by 2027-02-01", keeps: "5 days"),
    CommandResult { exit_code: 1, stdout, stderr: "dinners: no dinner fits 1 evening\n" },
  )
}

test "two of three cans go into the soup, though a later dinner opens the third" with scenarios {
  home = expanded([
    "food corn; aisle: Cans; sold: 1 can; keeps: forever",
    "food rice; keeps: forever",
    "recipe Soup; takes: 20 min; serves: 1; 1 lb rice; uses up: corn",
    "recipe Bowl; takes: 20 min; serves: 1; 1/2 can corn",
    "person Ana",
    "pantry; 1 lb rice; 3 cans corn, use by 2027-01-14",
    week_requesting([("Monday", "Soup"), ("Wednesday", "Bowl")], shopping: "none"),
  ])
  addition = "add the rest of the corn (2 x 1 can, pantry, use by Thu Jan 14)"
  stdout = printout(
    [
      (1, "Soup (20 min); for Ana; {addition}"),
      (3, "Bowl (20 min); for Ana; uses corn from the pantry"),
    ],
    trip: none,
    left_over: "corn  1/2 can  use by Thu Jan 14",
  )
  expect_result(home, CommandResult { stdout })
}

test "--next keeps a sealed 8 oz a weight, and dates just the can that was opened" with scenarios {
  expect_next(
    [
      "food beans; aisle: Cans; sold: 1 can; measures: 1 can = 16 oz",
      "; keeps: forever; keeps opened: 3 days",
      "food corn; aisle: Cans; sold: 1 can; keeps: forever",
      "recipe Bowl; takes: 20 min; serves: 1; 1/2 can corn",
      "pantry; 8 oz beans; 3 cans corn",
      "week; starts: 2027-01-10; shopping: none; Saturday: 1 hour, Ana; Saturday dinner: Bowl",
    ],
    pantry: ["8 oz beans", "1/2 can corn, opened 2027-01-16", "2 x 1 can corn"],
    eaten: ["2027-01-16: Bowl"],
  )
}

test "cans are followed one by one if opening one can end its time before the others'" {
  expect sizes_read("2 cans ham, use by 2027-01-16") == [1.0, 1.0]
  expect sizes_read("2 cans ham, use by 2027-01-15") == [2.0]
  expect sizes_read("2 cans ham, {each("bought", "opened")} 2027-01-09, use by 2027-02-01") == [2.0]
}

test "sealed cans are followed one by one, however they're written or sold" {
  expect sizes_read("2 1/2 cans ham, use by 2027-02-01") == [1.0, 1.0, 0.5]
  expect sizes_read("2 Cans beans") == [1.0, 1.0]
  expect sizes_read("2 patties burger, frozen") == [1.0, 1.0]
  expect sizes_read("2 cans tomatoes") == [15.0, 15.0] and sizes_read("12 tomatoes") == [30.0]
}

// A line of whole cans, and of `quarters` in one more. `days_ago` is for its date, if it has one.
data CanLine {
  whole: FewDays,
  quarters: FewDays,
  dated: Dated?,
  days_ago: FewDays,
  use_by: DayNumber,
  is_frozen: Bool,
  keeps: DayNumber?,
  keeps_opened: DayNumber?,
} where whole + quarters > 0

type Dated = bought | opened | cooked

fn CanLine.stock(self, sold: Str, unit: Str) -> List<Stock> {
  count =
    each("{@whole} {@quarters}/4", "{@whole}.{25 * @quarters}", "2 x {4 * @whole + @quarters}/4")
  var notes = "use by 2027-01-{10 + @use_by}"
  if @dated is some(dated) {
    notes.add(", {dated.name} 2027-01-{(10 - @days_ago).zero_pad(2)}")
  }

  if @is_frozen { notes.add(", frozen") }
  household_of([
    "food beans; aisle: A; sold: {sold}; thaws: 0 days",
    "; keeps: {limit_text(@keeps)}; keeps opened: {limit_text(@keeps_opened)}",
    "pantry; {count} {unit} beans, {notes}",
    "week; shopping: none; monday: 1 hour, 1 guest",
  ]).pantry
}

fn limit_text(days: DayNumber?) -> Text { "{days else return "forever"} days" }

test "part of a can is refused, or else never outlasts one that was opened on Sunday" (
  line: CanLine,
) {
  (sold, unit) =
    each(("1 can", "cans"), ("1 kg; sold: 15 oz; measures: 1 can = 15 oz", "Can"), ("1", ""))
  is_undated_part =
    line.quarters > 0 and not line.is_frozen and (line.dated else :bought) is :bought
  if is_undated_part and line.keeps_opened is not none {
    expect line.stock(sold, unit) fails Mistake { .. }
    return
  }

  packages = line.stock(sold, unit)
  if not is_undated_part {
    opened: Day? = if (line.dated else :bought) is :bought { none } else { -line.days_ago }
    expect packages.all(package => package.history.opened == opened)
  } else if unit != "" and line.keeps is some(days) {
    part = packages.min_by(package => package.amount) else panic("a line has a package")
    expect not Lot.new(:pantry(part, 0), Keeping { fresh: days }).is_usable(days + 1)
  }
}

test "a weight, or a count of anything but the store's packages, needs no day of opening" {
  line = each("7 1/2 oz tomatoes", "2 1/2 tomatoes", "1/2 bag peas")
  expect stock_read(line).map(stock => stock.history) == [History {}]
}

test "part of a can is open even if the store doesn't sell one can" {
  household = household_of([
    "food beans; aisle: A; keeps: forever; keeps opened: 3 days{each("", "; sold: 4 cans")}",
    "pantry; 1/2 can beans; 1 can beans",
    "week; shopping: none; monday: 1 hour, 1 guest",
  ])
  expect household.pantry.map(stock => stock.history) == [History { opened: 0 }, History {}]
}

// Sealed cans that have only a "use by" date, and the quarters of a can that each day takes.
// `part` is the quarters in one more container.
data Cans {
  count: Few,
  part: FewDays,
  use_by: UseBy,
  keeps: DayNumber,
  keeps_opened: DayNumber?,
  quarters: [Few?; 7],
}

// What's left by its last day, or the day on which the cans run out.
type Ending = left(Map<Day, Int>) | short_on(Day)

const quarter = parts_per_unit / 4

// A sealed part is opened as soon as it can be, without leaving a later day short.
fn Cans.by_hand(self, is_part_open: Bool) -> Ending {
  if is_part_open { return @with_part_after(none) }
  for cans_before in 0..=@count {
    ending = @with_part_after(cans_before)
    if ending is :left(_) { return ending }
  }

  @with_part_after(0)
}

// A cook finishes the open can if it's still good, and then opens the next. If `cans_before` is
// none, the part was opened on Sunday.
fn Cans.with_part_after(self, cans_before: Int?) -> Ending {
  keeps_open = min(@keeps, @keeps_opened else @keeps)
  var sealed = List.filled(@count, 4 * quarter), opened = List<(Day, Int)>()
  match cans_before {
    some(cans) => if @part > 0 { sealed.insert(@count - cans, @part * quarter) }
    none => opened.push((min(@use_by, keeps_open), @part * quarter))
  }

  for day, quarters in @quarters {
    for _ in 0..(quarters else 0) {
      if not (opened.last() is some((last_day, amount)) and day <= last_day and amount > 0) {
        if day > @use_by { return :short_on(day) }
        size = sealed.pop() else return :short_on(day)
        opened.push((min(@use_by, day + keeps_open), size))
      }

      opened[opened.size - 1].1 -= quarter
    }
  }

  opened.push((@use_by, sealed.sum()))
  ending_with(opened)
}

fn Cans.as_planned(self, sold: Str, pantry: Str) -> Ending {
  opened = if @keeps_opened is some(days) { "{days} days" } else { "forever" }
  household = household_of([
    "food ham; aisle: A; sold: {sold}; keeps: {@keeps} days; keeps opened: {opened}",
    "pantry{pantry}",
    "week; shopping: none; monday: 1 hour, 1 guest",
  ])
  var flow = Flow {}
  for day, quarters in @quarters { flow.needed[day] = (quarters else 0) * quarter }
  lots = supply(household.catalog.foods[0], household.pantry, household.week, flow) catch shortage {
    return :short_on(shortage.day)
  }

  ending_with(lots.map(lot => (lot.last_day() else panic("it has a date"), Int(lot.left))))
}

fn ending_with(cans: [(Day, Int)]) -> Ending {
  var left = Map<Day, Int>()
  for (last_day, amount) in cans {
    if amount > 0 { left.get_or_insert(last_day, 0) += amount }
  }

  :left(left)
}

test "each can keeps from its own opening, however the cans are written" (cans: Cans) {
  ham = "ham, use by 2027-01-{(10 + cans.use_by).zero_pad(2)}"
  (one, several) = each(("can", "cans"), ("Can", "CANS"), ("patty", "patties"))
  sold = each("1 {one}", "1 lb; measures: 1 {one} = 16 oz")
  dated = if cans.keeps_opened is none { "" } else { ", opened 2027-01-10" }
  (fraction, part_line) = if cans.part == 0 {
    ("", "")
  } else {
    ("{cans.part}/4", "; {cans.part}/4 {one} {ham}{dated}")
  }

  expected = cans.by_hand(is_part_open: dated != "" or one != "patty")
  expect cans.as_planned(sold, "; 1 {one} {ham}".repeat(cans.count) + part_line) == expected
  expect cans.as_planned(sold, "; {cans.count} x 1 {one} {ham}{part_line}") == expected
  expect cans.as_planned(sold, "; {cans.count} {several} {ham}{part_line}") == expected

  one_line = "; {cans.count} {fraction} {several} {ham}"
  if cans.part > 0 and cans.keeps_opened is not none {
    expect cans.as_planned(sold, one_line) fails Mistake { .. }
  } else {
    expect cans.as_planned(sold, one_line) == expected
  }
}

// Nothing but its "use by" date, which is Thursday, ends the time of this corn.
fn corn(amount: Str) -> Lot {
  household = household_of([
    "food corn; aisle: A; sold: 1 can; measures: 1 can = 1 lb; keeps: forever",
    "pantry; {amount} corn, use by 2027-01-14",
    "week; shopping: none; monday: 1 hour, 1 guest",
  ])
  Lot.new(:pantry(household.pantry[0], 0), household.catalog.foods[0].keeping)
}

const half_can = parts_per_unit / 2

test "what's left of a lot is told apart by its packages" {
  (amount, halves_taken, expected): (Str, Int, List<(Int, Int, Day?)>) = each(
    ("3 lb", 1, [(1, 5, 3)]),
    ("3 cans", 1, [(2, 2, none), (1, 1, 3)]),
    ("3 cans", 2, [(1, 2, none), (1, 2, none)]),
    ("2 1/2 cans", 0, [(2, 2, none), (1, 1, none)]),
  )
  var lot = corn(amount)
  _ = lot.draw(3, halves_taken * half_can)
  expect remainders(lot).map(part => (Int(part.count), part.amount / half_can, part.last_use))
    == expected
}

test "the cans that a later dinner doesn't open can be used up before it" {
  var lot = corn("3 cans")
  _ = lot.draw(3, half_can)
  expect used_up_on(lot, [1, 4]) == [4, 4]
  lot.use_up([1])
  expect lot.additions == [Addition { day: 1, count: 2, amount: 2 * half_can, first_use: none }]
  expect lot.left == half_can
}

test "each of three cans is a package, however they're written and however they keep" {
  two_cans: List<Text> = ["Mon corn (2 x 1 can, pantry, use by Thu Jan 14)"]
  pantry = "{each("3 cans", "3 x 1 can")} corn, use by 2027-01-14"
  expect corn_added(pantry, each("forever", "1 day")) == two_cans
  expect corn_added("2 1/2 cans corn, use by 2027-01-14") == two_cans
  expect corn_added("45 oz corn, use by 2027-01-14") == []
}

test "half a can that won't last is used up, but not the can that a later dinner opens" {
  expect corn_added("2 1/2 cans corn, use by 2027-01-14", "1 day") == [
    "Mon corn (1/2 can, pantry, opened Sun Jan 10, use by Thu Jan 14)",
    "Mon corn (1 can, pantry, use by Thu Jan 14)",
  ]
}

test "only the can that a dinner opened says so, even if that changes no last day" {
  (pantry, needed, left): (Str, Str, List<Text>) = each(
    ("3 cans", "1/2 can", ["1/2 can corn, opened 2027-01-16", "2 x 1 can corn"]),
    ("3 cans", "1 can", ["2 x 1 can corn"]),
    ("2 1/2 cans", "1/2 can", ["2 x 1 can corn"]),
    ("1 can", "1/4 can", ["3/4 can corn, opened 2027-01-16"]),
    ("3 lb", "1 can", ["2 cans corn, opened 2027-01-16"]),
    ("1 can corn; 3 cans", "1 can", ["3 cans corn"]),
  )
  kitchen = "food corn; aisle: A; sold: 1 can; measures: 1 can = 1 lb; keeps: forever"
    + "\nrecipe Bowl; takes: 1 min; serves: 1; {needed} corn"
  expect carried([kitchen], "{pantry} corn") == left
}
