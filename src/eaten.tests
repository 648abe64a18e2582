import server/scenarios
import ./calendar { Weekday }
import ./main { expect_next }
import ./outline { Mistake }
import ./samples { cilantro, household_of, pilaf, rice }
import ./search { chosen_dinners }

// The week starts on 2027-01-10.
fn eaten(lines: Str) -> List<(Day, Text)> {
  household = household_of([
    "eaten; {lines}",
    "food rice; keeps: forever",
    "recipe Rice: Plain, Hot; takes: 1 min; serves: 1; 1 cup rice",
    "recipe Pilaf; takes: 1 min; serves: 4; batch: whole; keeps: 2 days; reheats: 1 min; 1 cup rice",
    "week; shopping: none; monday: 1 hour, 1 guest",
  ])
  household.eaten.map(dinner => (dinner.day, household.recipe(dinner.recipe).name))
}

test "dinners are gathered from every section, oldest first" {
  expect eaten("2027-01-09: PILAF; 2027-01-02: Rice: Plain, Hot\neaten; 2026-12-27: Pilaf\neaten")
    == [(-14, "Pilaf"), (-8, "Rice: Plain, Hot"), (-1, "Pilaf")]
}

test "old, reheated and repeated lines count for nothing" {
  expect eaten(
    "2026-12-26: Pilaf; 2027-01-08: Pilaf; 2027-01-08: Pilaf; 2027-01-09: Leftover Pilaf"
  ) == [(-2, "Pilaf")]
}

test "a mistake in what was eaten is reported at its line" {
  line = each(
    "2027-01-09: Pilau",
    "2020-01-09: Pilau",
    "2027-01-10: Pilaf",
    "2027-01-11: Leftover Pilaf",
    "2026-02-30: Pilaf",
    "saturday: Pilaf",
    "2027-01-09 Pilaf",
    "2027-01-09:",
  )
  expect eaten("2027-01-01: Pilaf; {line}") fails Mistake { place: "f:3", .. }
}

test "the dinners that were eaten longest ago are chosen" with scenarios {
  expect_next(
    [
      rice,
      pilaf,
      "recipe Risotto; takes: 30 minutes; serves: 2; 1/2 lb rice",
      "recipe Congee; takes: 10 minutes; serves: 2; 1/2 lb rice",
      "week; starts: 2027-01-17; shopping: none",
      "; Sunday: 10 minutes, everyone; Monday: 30 minutes, everyone",
      "pantry; 2 lb rice",
      "eaten; 2027-01-02: Congee; 2027-01-09: Risotto; 2027-01-10: Pilaf",
    ],
    pantry: ["1 lb rice, opened 2027-01-17"],
    eaten: ["2027-01-10: Pilaf", "2027-01-17: Congee", "2027-01-18: Risotto"],
  )
}

test "a recent dinner is cooked again to save over half a package" with scenarios {
  expect_next(
    [
      cilantro,
      rice,
      pilaf,
      "recipe Green Rice; takes: 10 minutes; serves: 2; 1/2 lb rice; 3/4 bunch cilantro",
      "week; starts: 2027-01-17; shopping: none; Sunday: 10 minutes, everyone",
      "pantry; 3/4 bunch cilantro, bought 2027-01-14, opened 2027-01-16",
      "; 1 lb rice, opened 2027-01-16",
      "eaten; 2027-01-11: Green Rice; 2027-01-16: Green Rice",
    ],
    pantry: ["1/2 lb rice, opened 2027-01-16"],
    eaten: ["2027-01-11: Green Rice", "2027-01-16: Green Rice", "2027-01-17: Green Rice"],
  )
}

// Each recipe takes all there is of three foods, so few menus fill the week.
fn scarce_week(foods: Int, step: Int, has_eaten: Bool) -> Text {
  var lines = List.filled_by(foods, n => "food f{n}; keeps: forever\npantry; 1 oz f{n}")
  for n in 0..40 {
    lines.push("recipe R{n}; takes: 1 min; serves: 1")
    for food in [n, n * n + step, n * step + n / foods + 1] { lines.push("; 1 oz f{food % foods}") }
    if has_eaten and n % 2 == 0 { lines.push("eaten; 2027-01-09: R{n}") }
  }

  lines.push("week; shopping: none")
  for weekday in Weekday.all { lines.push("; {weekday.name}: 1 hour, 1 guest") }
  chosen_dinners(lines.map(line => line[..]))
}

test "recent dinners leave no evening open, even where the search can miss the best menu" {
  set_time_limit(120s)
  (foods, step) = each((19, 10), (23, 5))
  expect scarce_week(foods, step, has_eaten: true).count("open")
    <= scarce_week(foods, step, has_eaten: false).count("open")
}
