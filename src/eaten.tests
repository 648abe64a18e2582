import ./outline { Mistake }
import ./samples { household_of }

// The week starts on 2027-01-10.
fn eaten(lines: Str) -> List<(Day, Text)> {
  household = household_of([
    "eaten; {lines}",
    "food rice; keeps: forever",
    "recipe Rice: Plain, Hot; takes: 1 min; serves: 1; 1 cup rice",
    "recipe Pilaf; takes: 1 min; serves: 4; batch: whole; keeps: 2 days; reheats: 1 min; 1 cup rice",
    "week; shopping: none; monday: 1 hour, 1 guest",
  ])
  household.eaten.map(dinner => (dinner.day, household.recipe(dinner.recipe).name))
}

test "dinners are gathered from every section, oldest first" {
  expect eaten("2027-01-09: PILAF; 2027-01-02: Rice: Plain, Hot\neaten; 2026-12-27: Pilaf\neaten")
    == [(-14, "Pilaf"), (-8, "Rice: Plain, Hot"), (-1, "Pilaf")]
}

test "old, reheated and repeated lines count for nothing" {
  expect eaten(
    "2026-12-26: Pilaf; 2027-01-08: Pilaf; 2027-01-08: Pilaf; 2027-01-09: Leftover Pilaf"
  ) == [(-2, "Pilaf")]
}

test "a mistake in what was eaten is reported at its line" {
  line = each(
    "2027-01-09: Pilau",
    "2020-01-09: Pilau",
    "2027-01-10: Pilaf",
    "2027-01-11: Leftover Pilaf",
    "2026-02-30: Pilaf",
    "saturday: Pilaf",
    "2027-01-09 Pilaf",
    "2027-01-09:",
  )
  expect eaten("2027-01-01: Pilaf; {line}") fails Mistake { place: "f:3", .. }
}
