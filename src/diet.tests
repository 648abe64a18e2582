import ./samples { household_of }

// The soup is listed before the recipes that it depends on, and the stock goes into itself.
fn edible_recipes(avoids: Str) -> Text {
  household = household_of([
    "allergens; dairy, shellfish",
    "food butter; keeps: forever; contains: dairy",
    "food herb butter; keeps: forever; contains: butter",
    "food chicken; keeps: 2 days",
    "food carcass; keeps: 2 days",
    "food stock; keeps: 2 days",
    "recipe Soup; takes: 1 min; serves: 1; batch: whole; keeps: 1 day; reheats: 1 min; 1 stock",
    "recipe Broth; takes: 1 min; serves: 1; 1 carcass; 1 stock; leaves: 2 stock",
    "recipe Roast; takes: 1 min; serves: 1; 1 chicken; 1 herb butter; leaves: 1 carcass",
    "recipe Grill; takes: 1 min; serves: 1; 1 chicken; leaves: 1 carcass",
    "person Maya; avoids: {avoids}",
    "week; shopping: none; monday: 1 hour, Maya",
  ])
  forbidden = forbidden_foods(household, household.people[0])
  household.cookbook.recipes
    .filter(recipe => first_forbidden(recipe, forbidden) is none)
    .map(recipe => recipe.name)
    .join(", ")
}

expect edible_recipes("shellfish") == "Soup, Leftover Soup, Broth, Roast, Grill"
expect edible_recipes("dairy") == "Grill"
expect edible_recipes("stock") == "Roast, Grill"
expect edible_recipes("shellfish, chicken") == ""

test "an allergy counts on whichever line and in whichever place it's written" {
  avoids = each("dairy; avoids: soy", "soy; avoids: dairy", "soy; avoids: soy, dairy")
  contains = each("dairy; contains: nuts", "nuts; contains: dairy", "nuts; contains: nuts, dairy")
  household = household_of([
    "allergens; nuts; soy, dairy",
    "food pesto; keeps: forever; contains: {contains}",
    "recipe Pasta; takes: 1 min; serves: 1; 1 cup pesto",
    "{each("person", "guest")} Maya; avoids: {avoids}",
    "week; shopping: none; monday: 1 hour, Maya",
  ])
  maya = household.week.evenings[0].people[0]
  expect not can_eat(household, maya, household.cookbook.recipes[0])
}
