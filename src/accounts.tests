import ./samples { household_of, plan_of }

fn printed(part: fn(Household, Plan) -> Text) -> Text {
  household = household_of([
    "food rice; aisle: A; sold: 4 cups; keeps: forever",
    "food kale; aisle: A; sold: 1 bunch; keeps: 5 days",
    "food salt; aisle: A; sold: 1 cup; keeps: forever",
    "food pilaf; keeps: 3 days",
    "recipe Pilaf; takes: 1 min; serves: 2; 4 fl oz rice; 1/2 bunch kale; 1/2 cup rice",
    "; leaves: 1 cup pilaf",
    "pantry; 1/4 bunch kale, bought 2027-01-08; 1 bunch kale, bought 2027-01-02",
    "week; shopping: sunday; monday: 1 hour, 3 guests",
  ])
  part(household, plan_of(household, ["Pilaf"]))
}

test "only what spoils soon is listed as left over" {
  expect printed(left_to_use_text) == """
    LEFT OVER
    kale   1 bunch     too old after Thu Jan 7
    pilaf  1 1/2 cups  use by Thu Jan 14
    kale   1/2 bunch   use by Fri Jan 15

    """
}

test "what's left is added up by its last day, from long ago to the end of next week" {
  household = household_of([
    "food milk; keeps: 5 days",
    "pantry; 1 cup milk, use by 2027-01-24; 2 cups milk, use by 2027-01-23",
    "; 2 x 3 cups milk, use by 2027-01-10; 4 cups milk, use by 2027-01-09",
    "; 5 cups milk, use by 2026-06-01",
    "week; shopping: none; monday: 1 hour, 1 guest",
  ])
  expect left_to_use_text(household, plan_of(household, [""])) == """
    LEFT OVER
    milk  5 cups  too old after Jun 1, 2026
    milk  4 cups  too old after Sat Jan 9
    milk  6 cups  use by Sun Jan 10
    milk  2 cups  use by Sat Jan 23

    """
}

test "a dinner's ingredients are scaled, and say where to find them" {
  expect printed(ingredients_text) == """
    INGREDIENTS
    Mon Jan 11  Pilaf
      rice  12 fl oz   bought Sun Jan 10
      kale  1/4 bunch  pantry, from Fri Jan 8
      kale  1/2 bunch  bought Sun Jan 10

    """
}

test "the totals add up for every food in the house" {
  expect printed(totals_text) == """
    TOTALS
                  pantry  + bought    + cooked      = used         + left
    rice               -    4 cups           -  1 1/2 cups     2 1/2 cups
    kale   1 1/4 bunches   1 bunch           -   3/4 bunch  1 1/2 bunches
    pilaf              -         -  1 1/2 cups           -     1 1/2 cups

    """
}
