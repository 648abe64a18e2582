import ./balance { Balance }
import ./samples { household_of }
import ./worlds { DayNumber, FewDays }

// Supplies a food called "it" with so many ounces on each day, and describes the lots.
pub fn supplied(food: Str, ounces: [Int; 7], pantry: Str = "", shopping: Str = "sunday") -> Text {
  household = household_of([
    "food it; aisle: A; {food}",
    "pantry; {pantry}",
    "week; shopping: {shopping}; monday: 1 hour, 1 guest",
  ])
  var flow = Flow {}
  for day, amount in ounces { flow.needed[day] = amount * parts_per_unit }
  lots = supply(household.catalog.foods[0], household.pantry, household.week, flow)
  lots.map(lot => summary(lot)).sorted().join("; ")
}

fn summary(lot: Lot) -> Text {
  source = match lot.origin {
    :bought(purchase) => "{purchase.count} x {purchase.package.label.text()} on {purchase.day}"
    else => "had {lot.origin.amount() / parts_per_unit}"
  }

  frozen = if lot.origin.is_frozen() { " frozen" } else { "" }
  "{source}{frozen} for {lot.draws.map(draw => draw.day)}"
}

test "dinners share a package while it keeps" {
  tub = "sold: 8 oz; keeps: 30 days; keeps opened: 3 days"
  expect supplied(tub, [4, 0, 0, 4, 0, 0, 0]) == "1 x 8 oz on 0 for [0, 3]"
  expect supplied(tub, [4, 0, 0, 0, 4, 0, 0]) == "1 x 8 oz on 0 for [0]; 1 x 8 oz on 0 for [4]"
}

test "the pantry is used before the store, and what spoils first is used first" {
  pantry = "5 oz it, use by 2027-02-01; 3 oz it, use by 2027-01-11; 9 oz it, use by 2027-01-09"
  expect supplied("sold: 8 oz; keeps: 9 days", [2, 0, 6, 0, 0, 0, 0], pantry)
    == "1 x 8 oz on 0 for [2]; had 3 for [0]; had 5 for [2]; had 9 for []"
}

test "the refrigerator is used before the freezer, whatever their dates" {
  pantry = "4 oz it, frozen, use by 2027-01-14; 5 oz it, use by 2027-02-01"
  expect supplied("keeps: 9 days; thaws: 1 day", [0, 0, 4, 0, 0, 0, 0], pantry)
    == "had 4 frozen for []; had 5 for [2]"
}

test "package sizes are chosen for the whole week" {
  sizes = "sold: 8 oz; sold: 12 oz; keeps: 7 days"
  expect supplied(sizes, [4, 4, 4, 0, 0, 0, 0]) == "1 x 12 oz on 0 for [0, 1, 2]"
  expect supplied(sizes, [24, 0, 0, 0, 0, 0, 0]) == "2 x 12 oz on 0 for [0]"
  expect supplied(sizes, [28, 0, 0, 0, 0, 0, 0]) == "1 x 12 oz on 0 for [0]; 2 x 8 oz on 0 for [0]"
}

test "food is bought on the latest trip, and frozen only if it wouldn't keep" {
  meat = "sold: 16 oz; keeps: 2 days; thaws: 1 day"
  expect supplied(meat, [0, 0, 0, 0, 0, 16, 0], shopping: "sunday, thursday, saturday")
    == "1 x 16 oz on 4 for [5]"
  expect supplied(meat, [0, 0, 16, 0, 0, 16, 0])
    == "1 x 16 oz on 0 for [2]; 1 x 16 oz on 0 frozen for [5]"
  expect supplied(meat, [16, 16, 0, 0, 0, 0, 0], "16 oz it, frozen")
    == "1 x 16 oz on 0 for [0]; had 16 frozen for [1]"
}

test "the pantry is saved for a day that the store can't supply" {
  fish = "sold: 16 oz; keeps: 1 day"
  pantry = "16 oz it, use by 2027-01-15; 4 oz it, use by 2027-01-11"
  expect supplied(fish, [20, 0, 0, 0, 16, 0, 0], pantry)
    == "1 x 16 oz on 0 for [0]; had 16 for [4]; had 4 for [0]"
}

test "only what that day needs is saved for it" {
  fish = "sold: 8 oz; keeps: 2 days"
  expect supplied(fish, [32, 0, 0, 0, 8, 0, 0], "4 x 8 oz it, use by 2027-01-15")
    == "1 x 8 oz on 0 for [0]; had 8 for [0]; had 8 for [0]; had 8 for [0]; had 8 for [4]"
}

test "a need that can't be met is a shortage" {
  fish = "sold: 16 oz; keeps: 1 day"
  expect supplied(fish, [0, 0, 1, 0, 0, 0, 0]) fails Shortage { day: 2 }
  expect supplied(fish, [1, 0, 0, 0, 0, 0, 0], shopping: "monday") fails Shortage { day: 0 }
  expect supplied("keeps: forever", [1, 1, 1, 0, 0, 0, 0], "2 oz it") fails Shortage { day: 2 }
}

// Packages of 1 oz in the pantry, by their "use by" days, and the ounces that each day takes. The
// store sells the same size on Sunday.
data Singles { use_by: [DayNumber; 6], keeps: FewDays, ounces: [FewDays; 7] }

// The days that no trip supplies choose first, and then the others. Each takes what spoils first.
fn Singles.fewest_to_buy(self) -> Int? {
  var at_home = @use_by.sorted(), to_buy = 0
  for day in [0, 1, 2, 3, 4, 5, 6].sorted_by(day => day <= @keeps) {
    for _ in 0..@ounces[day] {
      match at_home.find_where(use_by => day <= use_by) {
        some(at) => _ = at_home.remove(at)
        none if day <= @keeps => to_buy += 1
        none => return none
      }
    }
  }

  to_buy
}

fn Singles.bought(self) -> Int? {
  household = household_of([
    "food it; aisle: A; sold: 1 oz; keeps: {@keeps} days",
    "pantry{@use_by.map(day => "; 1 oz it, use by 2027-01-{10 + day}").join("")}",
    "week; shopping: sunday; monday: 1 hour, 1 guest",
  ])
  var flow = Flow {}
  for day, ounces in @ounces { flow.needed[day] = ounces * parts_per_unit }
  lots = supply(household.catalog.foods[0], household.pantry, household.week, flow) catch _ {
    return none
  }

  Balance.of(lots).bought / parts_per_unit
}

test "nothing is bought that the pantry could have spared" (singles: Singles) {
  expect singles.bought() == singles.fewest_to_buy()
}
