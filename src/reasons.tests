import server/scenarios { CommandResult }
import ./main { expect_result }
import ./printouts { printout }
import ./samples { expanded, household_of, plan_of, week_requesting }

fn reasons_for_tuesday(request: Str) -> List<Text> {
  household = household_of([
    "food fish; aisle: Fish; sold: 1 lb; keeps: 1 day",
    "food eggs; keeps: forever",
    "food peanuts; keeps: forever",
    "recipe Fish; takes: 10 min; serves: 1; 1 lb fish",
    "recipe Chowder; takes: 1 hour; serves: 1; 1 lb fish",
    "recipe Satay; takes: 10 min; serves: 1; 1 cup peanuts",
    "recipe Omelet; takes: 10 min; serves: 1; 2 eggs",
    "recipe Scramble; takes: 10 min; serves: 1; 2 eggs",
    "pantry; 3 eggs",
    "person Maya; avoids: peanuts",
    "week; shopping: sunday; monday: 20 min, Maya; tuesday: 20 min, Maya; skip: Scramble{request}",
  ])
  reasons_for_gap(household, plan_of(household, ["Omelet", ""]).menu, 1)
}

test "every recipe is accounted for" {
  expect reasons_for_tuesday("") == [
    "not enough usable fish: Fish",
    "takes over 20 min: Chowder",
    "Maya can't eat the peanuts: Satay",
    "skipped this week: Scramble",
    "not enough usable eggs: Omelet",
  ]
}

test "the reasons are printed below the open evening" with scenarios {
  home = expanded([
    "food fish; aisle: Fish; sold: 1 lb; keeps: 1 day",
    "food eggs; keeps: forever",
    "food peanuts; keeps: forever",
    "recipe Fish; takes: 20 min; serves: 1; 1 lb fish",
    "recipe Chowder; takes: 1 hour; serves: 1; 1 lb fish",
    "recipe Satay; takes: 20 min; serves: 1; 1 cup peanuts",
    "recipe Omelet; takes: 20 min; serves: 1; 2 eggs",
    "recipe Scramble; takes: 20 min; serves: 1; 2 eggs",
    "person Maya; avoids: peanuts",
    "pantry; 3 eggs",
    week_requesting([("Tuesday", "Omelet")]),
    "; Wednesday: 20 min, Maya; skip: Scramble",
  ])
  reasons = "not enough usable fish: Fish; takes over 20 min: Chowder"
    + "; Maya can't eat the peanuts: Satay; skipped this week: Scramble"
    + "; not enough usable eggs: Omelet"
  expect_result(home, CommandResult {
    exit_code: 1,
    stdout: printout([(2, "Omelet (20 min); for Maya"), (3, "NO DINNER FITS; {reasons}")]),
    stderr: "dinners: no dinner fits 1 evening\n",
  })
}

test "a request is refused rather than served to someone who can't eat it" {
  expect reasons_for_tuesday("; tuesday dinner: Satay") == ["Maya can't eat the peanuts: Satay"]
}

test "an empty cookbook is a reason" {
  household = household_of(["week; shopping: none; monday: 20 min, 1 guest"])
  expect reasons_for_gap(household, [none], 0) == ["there are no recipes"]
}

expect first_few(["A", "B", "C", "D", "E"]) == "A, B, C and 2 more"

test "a leftover's label is the reason if it alone rules the dinner out" {
  (evening, reason) = each(
    ("sunday: 1 hour, Maya", "Maya can't eat the satay"),
    ("sunday: 1 hour, Maya; sunday dinner: Skewers", "Maya can't eat the satay"),
    ("sunday: 1 hour, Maya, Theo", "Theo can't eat the chicken"),
    ("sunday: 5 min, Maya", "takes over 5 min"),
    ("friday: 1 hour, Maya", "not enough usable chicken"),
  )
  household = household_of([
    "allergens; peanuts",
    "food chicken; aisle: Meat; sold: 1 lb; keeps: 2 days",
    "food bones; keeps: 2 days",
    "food satay; keeps: 2 days; contains: peanuts",
    "recipe Skewers; takes: 20 min; serves: 1; 1 lb chicken; leaves: 1 oz bones; leaves: 8 oz satay",
    "person Maya; avoids: peanuts",
    "person Theo; avoids: chicken",
    "week; shopping: sunday; {evening}",
  ])
  expect reasons_for_gap(household, [none], 0) == ["{reason}: Skewers"]
}
