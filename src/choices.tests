import ./samples { food_id, household_of, recipe_id }

fn with_week(lines: Str) -> Household {
  household_of([
    "food fish; aisle: Fish; sold: 1 lb; keeps: 1 day",
    "food eggs; aisle: Dairy; sold: 12; keeps: 3 weeks",
    "recipe Fish; takes: 30 min; serves: 1; 1 lb fish",
    "recipe Omelet; takes: 10 min; serves: 1; 2 eggs",
    "person Ana",
    "person Maya; avoids: eggs",
    "week; shopping: sunday; {lines}",
  ])
}

fn allowed(lines: Str) -> Text {
  household = with_week(lines)
  choices = Choices.of(household, household.week.evenings[0])
  choices.allowed.map(id => household.recipe(id).name).join(", ")
}

expect allowed("monday: 30 min, Ana") == "Fish, Omelet"
expect allowed("monday: 29 min, Ana") == "Omelet"
expect allowed("monday: 30 min, everyone") == "Fish"
expect allowed("monday: 30 min, Ana; skip: Fish") == "Omelet"
expect allowed("monday: 30 min, Ana; skip: Fish; monday dinner: Fish") == "Fish"
expect allowed("monday: 30 min, Maya; monday dinner: Omelet") == ""

test "each refusal has its reason" {
  household = with_week("tuesday: 30 min, everyone")
  expect Choices.of(household, household.week.evenings[0]).refused == [
    (recipe_id(household, "Fish"), :unavailable(food_id(household, "fish"))),
    (recipe_id(household, "Omelet"), :cannot_eat("Maya", food_id(household, "eggs"))),
  ]
}
