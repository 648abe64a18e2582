import ./lots { Balance }
import ./outline { Mistake }
import ./samples { household_of }
import ./worlds { DayNumber, Few, FewDays, UseBy }

// Supplies a food called "it" with so many ounces on each day, and describes the lots.
pub fn supplied(food: Str, ounces: [Int; 7], pantry: Str = "", shopping: Str = "sunday") -> Text {
  household = household_of([
    "food it; aisle: A; {food}",
    "pantry; {pantry}",
    "week; shopping: {shopping}; monday: 1 hour, 1 guest",
  ])
  var flow = Flow {}
  for day, amount in ounces { flow.needed[day] = amount * parts_per_unit }
  lots = supply(household.catalog.foods[0], household.pantry, household.week, flow)
  lots.map(lot => summary(lot)).sorted().join("; ")
}

fn summary(lot: Lot) -> Text {
  source = match lot.origin {
    :bought(purchase) => "{purchase.count} x {purchase.package.label.text()} on {purchase.day}"
    else => "had {lot.origin.amount() / parts_per_unit}"
  }

  frozen = if lot.origin.is_frozen() { " frozen" } else { "" }
  "{source}{frozen} for {lot.draws.map(draw => draw.day)}"
}

test "dinners share a package while it keeps" {
  tub = "sold: 8 oz; keeps: 30 days; keeps opened: 3 days"
  expect supplied(tub, [4, 0, 0, 4, 0, 0, 0]) == "1 x 8 oz on 0 for [0, 3]"
  expect supplied(tub, [4, 0, 0, 0, 4, 0, 0]) == "1 x 8 oz on 0 for [0]; 1 x 8 oz on 0 for [4]"
}

test "the pantry is used before the store, and what spoils first is used first" {
  pantry = "5 oz it, use by 2027-02-01; 3 oz it, use by 2027-01-11; 9 oz it, use by 2027-01-09"
  expect supplied("sold: 8 oz; keeps: 9 days", [2, 0, 6, 0, 0, 0, 0], pantry)
    == "1 x 8 oz on 0 for [2]; had 3 for [0]; had 5 for [2]; had 9 for []"
}

test "the refrigerator is used before the freezer, whatever their dates" {
  pantry = "4 oz it, frozen, use by 2027-01-14; 5 oz it, use by 2027-02-01"
  expect supplied("keeps: 9 days; thaws: 1 day", [0, 0, 4, 0, 0, 0, 0], pantry)
    == "had 4 frozen for []; had 5 for [2]"
}

test "package sizes are chosen for the whole week" {
  sizes = "sold: 8 oz; sold: 12 oz; keeps: 7 days"
  expect supplied(sizes, [4, 4, 4, 0, 0, 0, 0]) == "1 x 12 oz on 0 for [0, 1, 2]"
  expect supplied(sizes, [24, 0, 0, 0, 0, 0, 0]) == "2 x 12 oz on 0 for [0]"
  expect supplied(sizes, [28, 0, 0, 0, 0, 0, 0]) == "1 x 12 oz on 0 for [0]; 2 x 8 oz on 0 for [0]"
}

test "food is bought on the latest trip, and frozen only if it wouldn't keep" {
  meat = "sold: 16 oz; keeps: 2 days; thaws: 1 day"
  expect supplied(meat, [0, 0, 0, 0, 0, 16, 0], shopping: "sunday, thursday, saturday")
    == "1 x 16 oz on 4 for [5]"
  expect supplied(meat, [0, 0, 16, 0, 0, 16, 0])
    == "1 x 16 oz on 0 for [2]; 1 x 16 oz on 0 frozen for [5]"
  expect supplied(meat, [16, 16, 0, 0, 0, 0, 0], "16 oz it, frozen")
    == "1 x 16 oz on 0 for [0]; had 16 frozen for [1]"
}

test "the pantry is saved for a day that the store can't supply" {
  fish = "sold: 16 oz; keeps: 1 day"
  pantry = "16 oz it, use by 2027-01-15; 4 oz it, use by 2027-01-11"
  expect supplied(fish, [20, 0, 0, 0, 16, 0, 0], pantry)
    == "1 x 16 oz on 0 for [0]; had 16 for [4]; had 4 for [0]"
}

test "only what that day needs is saved for it" {
  fish = "sold: 8 oz; keeps: 2 days"
  expect supplied(fish, [32, 0, 0, 0, 8, 0, 0], "4 x 8 oz it, use by 2027-01-15")
    == "1 x 8 oz on 0 for [0]; had 8 for [0]; had 8 for [0]; had 8 for [0]; had 8 for [4]"
}

test "a need that can't be met is a shortage" {
  fish = "sold: 16 oz; keeps: 1 day"
  expect supplied(fish, [0, 0, 1, 0, 0, 0, 0]) fails Shortage { day: 2 }
  expect supplied(fish, [1, 0, 0, 0, 0, 0, 0], shopping: "monday") fails Shortage { day: 0 }
  expect supplied("keeps: forever", [1, 1, 1, 0, 0, 0, 0], "2 oz it") fails Shortage { day: 2 }
}

// Sealed cans that have only a "use by" date, and the quarters of a can that each day takes.
// `part` is the quarters in one more container.
data Cans {
  count: Few,
  part: FewDays,
  use_by: UseBy,
  keeps: DayNumber,
  keeps_opened: DayNumber?,
  quarters: [Few?; 7],
}

// What's left by its last day, or the day on which the cans run out.
type Ending = left(Map<Day, Int>) | short_on(Day)

const quarter = parts_per_unit / 4

// A sealed part is opened as soon as it can be, without leaving a later day short.
fn Cans.by_hand(self, is_part_open: Bool) -> Ending {
  if is_part_open { return @with_part_after(none) }
  for cans_before in 0..=@count {
    ending = @with_part_after(cans_before)
    if ending is :left(_) { return ending }
  }

  @with_part_after(0)
}

// A cook finishes the open can if it's still good, and then opens the next. If `cans_before` is
// none, the part was opened on Sunday.
fn Cans.with_part_after(self, cans_before: Int?) -> Ending {
  keeps_open = min(@keeps, @keeps_opened else @keeps)
  var sealed = List.filled(@count, 4 * quarter), opened = List<(Day, Int)>()
  match cans_before {
    some(cans) => if @part > 0 { sealed.insert(@count - cans, @part * quarter) }
    none => opened.push((min(@use_by, keeps_open), @part * quarter))
  }

  for day, quarters in @quarters {
    for _ in 0..(quarters else 0) {
      if not (opened.last() is some((last_day, amount)) and day <= last_day and amount > 0) {
        if day > @use_by { return :short_on(day) }
        size = sealed.pop() else return :short_on(day)
        opened.push((min(@use_by, day + keeps_open), size))
      }

      opened[opened.size - 1].1 -= quarter
    }
  }

  opened.push((@use_by, sealed.sum()))
  ending_with(opened)
}

fn Cans.as_planned(self, sold: Str, pantry: Str) -> Ending {
  opened = if @keeps_opened is some(days) { "{days} days" } else { "forever" }
  household = household_of([
    "food ham; aisle: A; sold: {sold}; keeps: {@keeps} days; keeps opened: {opened}",
    "pantry{pantry}",
    "week; shopping: none; monday: 1 hour, 1 guest",
  ])
  var flow = Flow {}
  for day, quarters in @quarters { flow.needed[day] = (quarters else 0) * quarter }
  lots = supply(household.catalog.foods[0], household.pantry, household.week, flow) catch shortage {
    return :short_on(shortage.day)
  }

  ending_with(lots.map(lot => (lot.last_day() else panic("it has a date"), Int(lot.left))))
}

fn ending_with(cans: [(Day, Int)]) -> Ending {
  var left = Map<Day, Int>()
  for (last_day, amount) in cans {
    if amount > 0 { left.get_or_insert(last_day, 0) += amount }
  }

  :left(left)
}

test "each can keeps from its own opening, however the cans are written" (cans: Cans) {
  ham = "ham, use by 2027-01-{(10 + cans.use_by).zero_pad(2)}"
  (one, several) = each(("can", "cans"), ("Can", "CANS"), ("patty", "patties"))
  sold = each("1 {one}", "1 lb; measures: 1 {one} = 16 oz")
  dated = if cans.keeps_opened is none { "" } else { ", opened 2027-01-10" }
  (fraction, part_line) = if cans.part == 0 {
    ("", "")
  } else {
    ("{cans.part}/4", "; {cans.part}/4 {one} {ham}{dated}")
  }

  expected = cans.by_hand(is_part_open: dated != "" or one != "patty")
  expect cans.as_planned(sold, "; 1 {one} {ham}".repeat(cans.count) + part_line) == expected
  expect cans.as_planned(sold, "; {cans.count} x 1 {one} {ham}{part_line}") == expected
  expect cans.as_planned(sold, "; {cans.count} {several} {ham}{part_line}") == expected

  one_line = "; {cans.count} {fraction} {several} {ham}"
  if cans.part > 0 and cans.keeps_opened is not none {
    expect cans.as_planned(sold, one_line) fails Mistake { .. }
  } else {
    expect cans.as_planned(sold, one_line) == expected
  }
}

// Packages of 1 oz in the pantry, by their "use by" days, and the ounces that each day takes. The
// store sells the same size on Sunday.
data Singles { use_by: [DayNumber; 6], keeps: FewDays, ounces: [FewDays; 7] }

// The days that no trip supplies choose first, and then the others. Each takes what spoils first.
fn Singles.fewest_to_buy(self) -> Int? {
  var at_home = @use_by.sorted(), to_buy = 0
  for day in [0, 1, 2, 3, 4, 5, 6].sorted_by(day => day <= @keeps) {
    for _ in 0..@ounces[day] {
      match at_home.find_where(use_by => day <= use_by) {
        some(at) => _ = at_home.remove(at)
        none if day <= @keeps => to_buy += 1
        none => return none
      }
    }
  }

  to_buy
}

fn Singles.bought(self) -> Int? {
  household = household_of([
    "food it; aisle: A; sold: 1 oz; keeps: {@keeps} days",
    "pantry{@use_by.map(day => "; 1 oz it, use by 2027-01-{10 + day}").join("")}",
    "week; shopping: sunday; monday: 1 hour, 1 guest",
  ])
  var flow = Flow {}
  for day, ounces in @ounces { flow.needed[day] = ounces * parts_per_unit }
  lots = supply(household.catalog.foods[0], household.pantry, household.week, flow) catch _ {
    return none
  }

  Balance.of(lots).bought / parts_per_unit
}

test "nothing is bought that the pantry could have spared" (singles: Singles) {
  expect singles.bought() == singles.fewest_to_buy()
}
