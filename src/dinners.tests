import ./samples { household_of, plan_of }

test "the menu names the company, and the leftovers and perishables that a dinner uses up" {
  household = household_of([
    "food chicken; aisle: Meat; sold: 1; keeps: 2 days",
    "food roast chicken; keeps: 3 days",
    "food cilantro; aisle: Produce; sold: 1 bunch; keeps: 5 days",
    "food salt; aisle: Spices; sold: 1 cup; keeps: forever",
    "food salsa; keeps: 9 days",
    "recipe Roast; takes: 90 min; serves: 3; 1 chicken; 1/2 bunch cilantro; 1 tsp salt",
    "; leaves: 1 lb roast chicken",
    "recipe Tacos; takes: 20 min; serves: 1; 1 lb roast chicken; 1/2 bunch cilantro; 1 tsp salt",
    "; 1 cup salsa",
    "pantry; 1 cup salsa, use by 2027-01-14",
    "person Ana",
    "week; shopping: sunday; sunday: 2 hours, Ana, 2 guests; tuesday: 30 min, Ana",
  ])
  expect menu_text(household, plan_of(household, ["Roast", "Tacos"])) == """
    DINNERS
    Sun Jan 10  Roast (1 hr 30 min)
                  for Ana and 2 guests
    Mon Jan 11  Nobody is home
    Tue Jan 12  Tacos (20 min)
                  for Ana
                  uses roast chicken and cilantro from Sunday
                  uses salsa from the pantry
    Wed Jan 13  Nobody is home
    Thu Jan 14  Nobody is home
    Fri Jan 15  Nobody is home
    Sat Jan 16  Nobody is home

    """
}
