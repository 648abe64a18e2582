import ./dinners { menu_text }
import ./samples { household_of, plan_of }

// What the menu says to add, after each dinner's weekday.
fn added(household: Household, dinners: [Str]) -> List<Text> {
  var found = List<Text>(), weekday: Text = ""
  for line in menu_text(household, plan_of(household, dinners)).lines() {
    if not line.starts_with(" ") { weekday = line[..3] }
    if line.trim().strip_prefix("add the rest of the ") is some(rest) {
      found.push("{weekday} {rest}")
    }
  }

  found
}

// Maya avoids nuts, and joins Ana on any of Monday, Tuesday and Wednesday.
fn pesto_week(maya_on: [Str], stew_keeps: Str = "2 days") -> Household {
  evenings = ["monday", "tuesday", "wednesday"].map(weekday => {
    "; {weekday}: 1 hour, Ana{if maya_on.has(weekday) { ", Maya" } else { "" }}"
  })

  household_of([
    "allergens; nuts",
    "food pesto; keeps: 9 days; contains: nuts",
    "food rice; aisle: A; sold: 9 lb; keeps: forever",
    "recipe Soup; takes: 1 min; serves: 1; 1 lb rice; uses up: pesto",
    "recipe Stew; takes: 1 min; serves: 4; 1 lb rice; uses up: pesto",
    "; batch: whole; keeps: {stew_keeps}; reheats: 1 min",
    "pantry; 2 oz pesto, bought 2027-01-05",
    "person Ana",
    "guest Maya; avoids: nuts",
    "week; shopping: sunday{evenings.join("")}",
  ])
}

const pesto = "pesto (2 oz, pantry, from Tue Jan 5)"

test "pesto goes into the last dinner that Maya won't eat, even as leftovers" {
  dinners: [Str] = ["Soup", "Stew", "Leftover Stew"]
  expect added(pesto_week([]), dinners) == ["Tue {pesto}"]
  expect added(pesto_week([each("tuesday", "wednesday")]), dinners) == ["Mon {pesto}"]
  expect added(pesto_week(["monday", "wednesday"]), dinners) == []
  expect added(pesto_week([], stew_keeps: "5 days"), dinners) == ["Mon {pesto}"]
}

// The soup is on Monday, and Wednesday's bowl takes half a can.
fn corn_added(pantry: Str, keeps: Str = "forever") -> List<Text> {
  household = household_of([
    "food corn; aisle: A; sold: 1 can; measures: 1 can = 15 oz; keeps: {keeps}",
    "food rice; aisle: A; sold: 9 lb; keeps: forever",
    "recipe Soup; takes: 1 min; serves: 1; 1 lb rice; uses up: corn, corn",
    "recipe Bowl; takes: 1 min; serves: 1; 1/2 can corn",
    "pantry; {pantry}",
    "week; shopping: sunday; monday: 1 hour, 1 guest; wednesday: 1 hour, 1 guest",
  ])
  added(household, ["Soup", "Bowl"])
}

test "each of three cans is a package, however they're written and however they keep" {
  two_cans: List<Text> = ["Mon corn (2 x 1 can, pantry, use by Thu Jan 14)"]
  pantry = "{each("3 cans", "3 x 1 can")} corn, use by 2027-01-14"
  expect corn_added(pantry, each("forever", "1 day")) == two_cans
  expect corn_added("2 1/2 cans corn, use by 2027-01-14") == two_cans
  expect corn_added("45 oz corn, use by 2027-01-14") == []
}

test "half a can that won't last is used up, but not the can that a later dinner opens" {
  expect corn_added("2 1/2 cans corn, use by 2027-01-14", "1 day") == [
    "Mon corn (1/2 can, pantry, opened Sun Jan 10, use by Thu Jan 14)",
    "Mon corn (1 can, pantry, use by Thu Jan 14)",
  ]
}

test "lines go by last day and then by size, and those that print alike are one" {
  pantry = "2 1/2 cans corn, use by 2027-01-12; 10 oz corn, bought 2027-01-07"
    + "; 15.01 oz corn, use by 2027-01-11; 15.02 oz corn, use by 2027-01-11"
  expect corn_added(pantry, "5 days") == [
    "Mon corn (2 x 1.00 can, pantry, use by Mon Jan 11)",
    "Mon corn (1/2 can, pantry, use by Tue Jan 12)",
    "Mon corn (2/3 can, pantry, from Thu Jan 7)",
    "Mon corn (2 x 1 can, pantry, use by Tue Jan 12)",
  ]
}
