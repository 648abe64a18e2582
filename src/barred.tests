import ./samples { food_id, household_of, plan_of }

// The days on which pesto is barred. Sunday's roast leaves the bones for Monday's broth, whose
// stock is for Wednesday's soup. Tuesday's toast has none of them.
fn barred_days(maya_on: Str, stock: Str = "2 days", avoids: Str = "nuts") -> List<Day> {
  evenings = ["sunday", "monday", "tuesday", "wednesday"].map(weekday => {
    "; {weekday}: 1 hour, {if weekday == maya_on { "Maya" } else { "Ana" }}"
  })

  household = household_of([
    "allergens; nuts",
    "food pesto; keeps: 5 days; contains: nuts",
    "food bread; aisle: A; sold: 1; keeps: forever",
    "food chicken; aisle: A; sold: 1; keeps: 2 days",
    "food bones; keeps: 2 weeks",
    "food stock; keeps: {stock}",
    "recipe Roast; takes: 1 min; serves: 1; 1 chicken; leaves: 1 lb bones",
    "recipe Broth; takes: 1 min; serves: 1; 1 lb bones; leaves: 2 cups stock",
    "recipe Toast; takes: 1 min; serves: 1; 1 bread",
    "recipe Soup; takes: 1 min; serves: 1; 1 cup stock",
    "person Ana",
    "guest Maya; avoids: {avoids}",
    "week; shopping: sunday{evenings.join("")}",
  ])
  barred = barred_foods(household, plan_of(household, ["Roast", "Broth", "Toast", "Soup"]).lots)
  [0, 1, 2, 3, 4, 5, 6].filter(day => barred[day].has(food_id(household, "pesto")))
}

test "a food is barred from a dinner that someone who avoids it eats, even through leftovers" {
  expect barred_days("no day") == []
  expect barred_days("sunday") == [0]
  expect barred_days("monday") == [0, 1]
  expect barred_days("tuesday") == [2]
  expect barred_days("wednesday") == [0, 1, 3]
}

test "it's barred if the leftovers could be served to that person next week" {
  expect barred_days("no day", stock: "6 days") == [0, 1]
  expect barred_days("no day", stock: "5 days") == []
  expect barred_days("no day", stock: "6 days", avoids: "nuts, chicken") == []
}
