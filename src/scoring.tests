import ./samples { household_of, recipe_id }

fn score(dinners: [Str], pantry: Str = "") -> Score {
  household = household_of([
    "food cilantro; aisle: Produce; sold: 1 bunch; keeps: 5 days",
    "food basil; aisle: Produce; sold: 1 bunch; keeps: 5 days",
    "recipe Tacos; takes: 1 min; serves: 1; 1/2 bunch cilantro",
    "recipe Curry; takes: 1 min; serves: 1; 1/2 bunch cilantro",
    "recipe Pasta; takes: 1 min; serves: 1; 1/2 bunch basil",
    "pantry; {pantry}",
    "week; shopping: sunday; sunday: 1 min, 1 guest; monday: 1 min, 1 guest",
    "; saturday: 1 min, 1 guest",
  ])
  var scorer = Scorer.new()
  scorer.score(household, dinners.map(name => if name == "" {
    none
  } else {
    recipe_id(household, name)
  }))
}

test "sharing a bunch beats wasting two halves" {
  expect score(["Tacos", "Curry", ""]).cost == cost_of_a_food_to_buy
  expect score(["Tacos", "Curry", ""]).beats(score(["Tacos", "Pasta", ""]))
}

test "using up what's open beats buying more" {
  pantry = "1/2 bunch basil, use by 2027-01-11"
  expect score(["Pasta", "", ""], pantry).cost == -0.5
  expect score(["Pasta", "", ""], pantry).beats(score(["Tacos", "", ""], pantry))
}

test "waste beats a repeat, and a repeat beats no dinner" {
  expect score(["Tacos", "Pasta", ""]).beats(score(["Tacos", "Tacos", ""]))
  expect score(["Tacos", "Tacos", ""]).beats(score(["Tacos", "", ""]))
}

expect score(["Tacos", "", "Curry"]) fails Unworkable { day: 6, .. }

test "a third time counts for more than a second" {
  pantry = "3 bunches cilantro, use by 2027-01-16"
  expect score(["Tacos", "Curry", "Tacos"], pantry).flaws.repeats == 1
  expect score(["Tacos", "Tacos", "Tacos"], pantry).flaws.repeats == 3
}

test "the longer that food keeps, the less is gained by using it up" {
  costs = ["01-16", "01-23", "02-15", "06-01"].map(date => {
    score(["Pasta", "", ""], "1/2 bunch basil, use by 2027-{date}").cost
  })

  expect costs[0] < costs[1] < costs[2] < costs[3] < 0.0
}

test "a dinner made from leftovers counts for more than the waste that it saves" {
  household = household_of([
    "food chicken; aisle: Meat; sold: 1; keeps: 2 days",
    "food meat; keeps: 3 days",
    "recipe Roast; takes: 1 min; serves: 1; 1 chicken; leaves: 1 lb meat",
    "recipe Tacos; takes: 1 min; serves: 1; 1 lb meat",
    "week; shopping: sunday; sunday: 1 min, 1 guest; tuesday: 1 min, 1 guest",
  ])
  var scorer = Scorer.new()
  menu: Menu = [recipe_id(household, "Roast"), recipe_id(household, "Tacos")]
  expect scorer.score(household, menu).cost < 0.0
}

test "a recipe costs half a package or a quarter, by when it was last eaten" {
  (eaten, extra) = each(
    ("2027-01-09: Tacos", 0.5),
    ("2027-01-03: Tacos", 0.5),
    ("2027-01-02: Tacos", 0.25),
    ("2026-12-27: Tacos", 0.25),
    ("2026-12-26: Tacos", 0.0),
    ("2027-01-09: Pasta", 0.0),
    ("2027-01-09: Tacos; 2027-01-08: Tacos; 2027-01-01: Tacos", 0.5),
    ("2027-01-09: Tacos; 2027-01-01: Curry", 0.75),
  )
  expect score(["Tacos", "Curry", ""], "\neaten; {eaten}").cost == cost_of_a_food_to_buy + extra
}

test "a recent dinner beats a repeat or no dinner" {
  eaten = "\neaten; 2027-01-09: Pasta"
  expect score(["Tacos", "Pasta", ""], eaten).beats(score(["Tacos", each("Tacos", ""), ""], eaten))
}
