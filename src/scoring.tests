import ./samples { household_of, recipe_id }

fn score(dinners: [Str], pantry: Str = "") -> Score {
  household = household_of([
    "food cilantro; aisle: Produce; sold: 1 bunch; keeps: 5 days",
    "food basil; aisle: Produce; sold: 1 bunch; keeps: 5 days",
    "recipe Tacos; takes: 1 min; serves: 1; 1/2 bunch cilantro",
    "recipe Curry; takes: 1 min; serves: 1; 1/2 bunch cilantro",
    "recipe Pasta; takes: 1 min; serves: 1; 1/2 bunch basil",
    "pantry; {pantry}",
    "week; shopping: sunday; sunday: 1 min, 1 guest; monday: 1 min, 1 guest",
    "; saturday: 1 min, 1 guest",
  ])
  var scorer = Scorer.new()
  scorer.score(household, dinners.map(name => if name == "" {
    none
  } else {
    recipe_id(household, name)
  }))
}

test "sharing a bunch beats wasting two halves" {
  expect score(["Tacos", "Curry", ""]).cost == cost_of_a_food_to_buy
  expect score(["Tacos", "Curry", ""]).beats(score(["Tacos", "Pasta", ""]))
}

test "using up what's open beats buying more" {
  pantry = "1/2 bunch basil, use by 2027-01-11"
  expect score(["Pasta", "", ""], pantry).cost == -0.5
  expect score(["Pasta", "", ""], pantry).beats(score(["Tacos", "", ""], pantry))
}

test "waste beats a repeat, and a repeat beats no dinner" {
  expect score(["Tacos", "Pasta", ""]).beats(score(["Tacos", "Tacos", ""]))
  expect score(["Tacos", "Tacos", ""]).beats(score(["Tacos", "", ""]))
}

expect score(["Tacos", "", "Curry"]) fails Unworkable { day: 6, .. }
