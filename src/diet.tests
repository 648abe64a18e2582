import server/scenarios { CommandResult }
import ./main { expect_result }
import ./printouts { printout }
import ./samples { expanded, household_of, satay_week }

// The soup is listed before the recipes that it depends on, and the stock goes into itself.
fn edible_recipes(avoids: Str) -> Text {
  household = household_of([
    "allergens; dairy, shellfish",
    "food butter; keeps: forever; contains: dairy",
    "food herb butter; keeps: forever; contains: butter",
    "food chicken; keeps: 2 days",
    "food carcass; keeps: 2 days",
    "food stock; keeps: 2 days",
    "recipe Soup; takes: 1 min; serves: 1; batch: whole; keeps: 1 day; reheats: 1 min; 1 stock",
    "recipe Broth; takes: 1 min; serves: 1; 1 carcass; 1 stock; leaves: 2 stock",
    "recipe Roast; takes: 1 min; serves: 1; 1 chicken; 1 herb butter; leaves: 1 carcass",
    "recipe Grill; takes: 1 min; serves: 1; 1 chicken; leaves: 1 carcass",
    "person Maya; avoids: {avoids}",
    "week; shopping: none; monday: 1 hour, Maya",
  ])
  edible_in(household)
}

fn edible_in(household: Household) -> Text {
  household.cookbook.recipes
    .filter(recipe => can_eat(household, household.people[0], recipe))
    .map(recipe => recipe.name)
    .join(", ")
}

expect edible_recipes("shellfish") == "Soup, Leftover Soup, Broth, Roast, Grill"
expect edible_recipes("dairy") == "Grill"
expect edible_recipes("stock") == "Roast, Grill"
expect edible_recipes("shellfish, chicken") == ""

test "an allergy counts on whichever line and in whichever place it's written" {
  avoids = each("dairy; avoids: soy", "soy; avoids: dairy", "soy; avoids: soy, dairy")
  contains = each("dairy; contains: nuts", "nuts; contains: dairy", "nuts; contains: nuts, dairy")
  household = household_of([
    "allergens; nuts; soy, dairy",
    "food pesto; keeps: forever; contains: {contains}",
    "recipe Pasta; takes: 1 min; serves: 1; 1 cup pesto",
    "{each("person", "guest")} Maya; avoids: {avoids}",
    "week; shopping: none; monday: 1 hour, Maya",
  ])
  maya = household.week.evenings[0].people[0]
  expect not can_eat(household, maya, household.cookbook.recipes[0])
}

// No ingredient of Skewers is on the satay's label. Grill leaves drippings too.
fn edible_beside_satay(label: Str, avoids: Str) -> Text {
  edible_in(household_of([
    "food peanuts; keeps: forever",
    "food peanut butter; keeps: forever; contains: peanuts",
    "food sauce; keeps: 2 days",
    "food chicken; keeps: 2 days",
    "food drippings; keeps: 2 days",
    "food satay; keeps: 2 days; contains: chicken, {label}",
    "recipe Skewers; takes: 1 min; serves: 2; batch: whole; keeps: 1 day; reheats: 1 min",
    "; 1 chicken; leaves: 1 cup drippings; leaves: 8 oz satay",
    "recipe Gravy; takes: 1 min; serves: 1; 1 cup drippings",
    "recipe Noodles; takes: 1 min; serves: 1; 1 cup peanuts; leaves: 1 cup sauce",
    "recipe Wraps; takes: 1 min; serves: 1; 8 oz satay",
    "recipe Grill; takes: 1 min; serves: 1; 1 chicken; leaves: 1 cup drippings",
    "person Maya; avoids: {avoids}",
    "week; shopping: none; monday: 1 hour, Maya",
  ]))
}

test "a leftover's label reaches its dinner, the spare servings and the other leftovers" {
  expect edible_beside_satay(each("peanuts", "peanut butter", "sauce"), avoids: "peanuts")
    == "Grill"
}

test "avoiding a leftover by name rules out only the dinners that take it" {
  expect edible_beside_satay("peanuts", avoids: "satay")
    == "Skewers, Leftover Skewers, Gravy, Noodles, Grill"
}

test "Maya isn't served a dish whose leftovers have peanuts" with scenarios {
  stdout = printout([(0, "NO DINNER FITS; Maya can't eat the satay: Skewers")])
  expect_result(satay_week(), CommandResult {
    exit_code: 1,
    stdout,
    stderr: "dinners: no dinner fits 1 evening\n",
  })
}

test "a dish is served though one with peanuts leaves the same food" with scenarios {
  more = expanded([
    "food peanut sauce; aisle: Jars; sold: 8 oz; contains: peanuts; keeps: forever",
    "recipe Peanut Skewers; takes: 20 minutes; serves: 1; 1 lb chicken; 8 oz peanut sauce",
    "; leaves: 8 oz satay",
  ])
  stdout = printout(
    [(0, "Skewers (20 min); for Maya")],
    shopping: "Meat\n  [ ] chicken  1 lb  for Sun",
    left_over: "satay  8 oz  use by Wed Jan 13",
  )
  expect_result(satay_week(satay: "keeps: 3 days", more: more), CommandResult { stdout })
}
