import ./samples { household_of, plan_of }

fn list_for(trip: Day) -> Text {
  household = household_of([
    "food kale; aisle: Produce; sold: 1 bunch; keeps: 5 days",
    "food beef; aisle: Meat; sold: 1 lb; keeps: 2 days",
    "food limes; aisle: produce; sold: 1; keeps: 2 weeks",
    "food buns; aisle: Freezer; sold: 8, frozen; keeps: 3 days; thaws: 0 days; keeps thawed: 6 days",
    "recipe Burgers; takes: 20 min; serves: 1; 1 lb beef; 2 limes; 2 buns",
    "pantry; 1 lime, bought 2027-01-09",
    "week; shopping: sunday, thursday, saturday",
    "; sunday: 1 hour, 1 guest; monday: 1 hour, 1 guest; friday: 1 hour, 1 guest",
  ])
  shopping_text(household, plan_of(household, ["Burgers", "Burgers", "Burgers"]), trip)
}

test "a list has whole packages by aisle, less what's in the pantry" {
  expect list_for(0) == """
    SHOPPING ON SUN JAN 10
    Produce
      [ ] limes         3         for Sun, Mon
    Meat
      [ ] beef          2 x 1 lb  for Sun, Mon
    Freezer
      [ ] buns, frozen  8-pack    for Sun, Mon, Fri

    """
}

test "each trip has its own list" {
  expect list_for(4) == """
    SHOPPING ON THU JAN 14
    Produce
      [ ] limes  2     for Fri
    Meat
      [ ] beef   1 lb  for Fri

    """
  expect list_for(6) == "SHOPPING ON SAT JAN 16\nNothing to buy\n"
}

// Wednesday is too late for fresh fish, and too soon to freeze and thaw it at home.
test "fresh and frozen packages of one size have a line each" {
  household = household_of([
    "food fish; aisle: Fish; sold: 1 lb; sold: 1 lb, frozen; keeps: 1 day; thaws: 3 days",
    "recipe Fish; takes: 20 min; serves: 1; 1 lb fish",
    "week; shopping: sunday; monday: 1 hour, 1 guest; wednesday: 1 hour, 2 guests",
  ])
  expect shopping_text(household, plan_of(household, ["Fish", "Fish"]), 0) == """
    SHOPPING ON SUN JAN 10
    Fish
      [ ] fish          1 lb      for Mon
      [ ] fish, frozen  2 x 1 lb  for Wed

    """
}

expect packages_text(2, Quantity.read("1 bunch")) == "2 bunches"
expect packages_text(2, Quantity.read("12")) == "2 x 12-pack"
expect packages_text(2, Quantity.read("1/2 bunch")) == "2 x 1/2 bunch"

test "a line of the list has the plan's count" (count: u16) {
  if count < 2 { return }
  expect packages_text(count, Quantity.read("1 can")) == "{count} cans"
  expect packages_text(count, Quantity.read("1 lb")) == "{count} x 1 lb"
}
