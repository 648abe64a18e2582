import ./audit { Fault }
import ./balance { Balance }
import ./quantities { Quantity, parts_per_unit }
import ./samples { food_id, household_of, plan_of }
import ./supply { Shortage }

const lines: List<Text> = [
  "food chicken; aisle: Meat; sold: 4 lb; keeps: 2 days",
  "food butter; keeps: forever",
  "food roast chicken; keeps: 2 days",
  "recipe Roast; takes: 2 hours; serves: 2; 3 lb chicken; 1 oz butter; leaves: 1 lb roast chicken",
  "recipe Tacos; takes: 20 min; serves: 2; 12 oz roast chicken",
  "pantry; 4 oz butter",
  "person Ana",
  "person Maya; avoids: butter",
  "week; shopping: sunday; sunday: 2 hours, Ana, 1 guest; monday: 2 hours, Ana, Maya",
  "; tuesday: 30 min, Ana, 1 guest; wednesday: 30 min, Ana, 1 guest",
]

// The household above, with one thing changed.
fn changed(from: Str, to: Str) -> Household {
  edited = lines.map(line => line.replace(from, to))
  household_of(edited.map(line => line[..]))
}

fn usual() -> Household { changed("Ana", "Ana") }

fn planned(dinners: [Str]) -> Plan { plan_of(usual(), dinners) }

test "Sunday's roast feeds Tuesday's tacos" {
  plan = planned(["Roast", "", "Tacos", ""])
  pound = parts_per_unit
  expect Balance.of(plan.lots[food_id(usual(), "chicken")])
    == Balance { pantry: 0, bought: 4 * pound, cooked: 0, used: 3 * pound, left: pound }
  expect Balance.of(plan.lots[food_id(usual(), "roast chicken")])
    == Balance { pantry: 0, bought: 0, cooked: pound, used: pound * 3 / 4, left: pound / 4 }
}

test "a menu that breaks a rule makes no plan" {
  expect planned(["Roast", "Tacos", "", ""]) fails Fault.forbidden_food
  expect planned(["", "", "Roast", ""]) fails Fault.too_slow
  expect planned(["Roast", "", "", "Tacos"]) fails Shortage { day: 3 }
  expect planned(["Tacos", "Roast", "", ""]) fails Shortage { day: 0 }
}

test "the audit refuses lots that don't match what was entered" {
  (from, to, fault) = each(
    ("4 lb; keeps: 2 days", "4 lb; keeps: 1 day", Fault.wrong_keeping_time),
    ("4 oz butter", "3 oz butter", Fault.not_the_pantry),
    ("4 oz butter", "2 x 4 oz butter", Fault.not_the_pantry),
    ("pantry; 4 oz butter", "pantry", Fault.not_the_pantry),
    ("shopping: sunday", "shopping: 2027-01-09, sunday", Fault.not_the_pantry),
    ("sold: 4 lb", "sold: 5 lb", Fault.not_for_sale),
    ("shopping: sunday", "shopping: monday", Fault.not_for_sale),
    ("leaves: 1 lb", "leaves: 2 lb", Fault.not_what_was_cooked),
    ("12 oz roast", "13 oz roast", Fault.not_what_is_needed),
    ("tuesday: 30 min, Ana, 1", "tuesday: 30 min, Ana, 2", Fault.not_what_is_needed),
  )
  plan = planned(["Roast", "", "Tacos", ""])
  expect audit.first_fault(changed(from, to), plan.menu, plan.lots) == fault
}

test "the audit refuses an addition that the recipe doesn't list, or that reaches someone's plate" {
  roast = "recipe Roast; takes: 1 min; serves: 1; 1 lb chicken; leaves: 1 lb roast chicken"
  others = [
    lines[0],
    lines[2],
    lines[4],
    "food sage; keeps: 3 days",
    "pantry; 1 bunch sage, bought 2027-01-09",
    "week; shopping: sunday; sunday: 1 hour, 1 guest; monday: 1 hour, Maya",
  ].join("\n")
  plan =
    plan_of(household_of([others, "{roast}; uses up: sage", "person Maya"]), ["Roast", "Tacos"])
  (recipe, maya, fault): (Text, Str, Fault?) = each(
    ("{roast}; uses up: sage", "person Maya", none),
    (roast, "person Maya", Fault.not_listed_to_use_up),
    ("{roast}; uses up: sage", "person Maya; avoids: sage", Fault.forbidden_food),
  )
  expect audit.first_fault(household_of([others, recipe, maya]), plan.menu, plan.lots) == fault
}

test "cans in the pantry cover as many cans in a recipe, however they convert" {
  cans = each(1..=12)
  household = household_of([
    "food beans; aisle: A; sold: 1 kg; sold: 1 can; keeps: forever; keeps opened: 3 days",
    "; measures: {each("1 can = 15 oz", "1 kg = 17 cans")}",
    "recipe Chili; takes: 5 min; serves: 1; {cans} cans beans",
    "pantry; {cans} cans beans",
    "week; shopping: sunday; monday: 1 hour, 1 guest",
  ])
  expect Balance.of(plan_of(household, ["Chili"]).lots[food_id(household, "beans")]).bought == 0
}

type Source = store | leftovers | single_slices | counted_slices | one_bag

test "rounding leaves no dinner short of what the store, the pantry or another dinner supplies" {
  slices = each(1..=20)
  source = each(Source.all)
  sold = if source is :store { "; sold: 1 slice" } else { "" }
  left = if source is :leftovers { "; leaves: 1 slice bread".repeat(slices) } else { "" }
  stocked = match source {
    :single_slices => "; 1 slice bread".repeat(slices)
    :counted_slices => "; {slices} x 1 slice bread"
    :one_bag => "; {slices} slices bread"
    else => ""
  }

  needs = each("; {slices} slices bread", "; 1 slice bread".repeat(slices))
  household = household_of([
    "food bread; aisle: A; keeps: forever; sold: 1 lb{sold}; measures: 1 lb = 17 slices",
    "food flour; keeps: forever",
    "recipe Bake; takes: 1 min; serves: 1; 1 cup flour{left}",
    "recipe Toast; takes: 1 min; serves: 1{needs}",
    "pantry; 1 cup flour{stocked}",
    "week; shopping: sunday; sunday: 1 hour, 1 guest; monday: 1 hour, 1 guest",
  ])
  bought =
    Balance.of(plan_of(household, ["Bake", "Toast"]).lots[food_id(household, "bread")]).bought
  expected = if sold == "" { "0 slices" } else { slices.with_noun("slice", "slices") }
  expect household.catalog.foods[0].measures.text_in(Quantity.read("1 slice").unit, bought)
    == expected
}

test "500 g of flour in the pantry covers 4 cups of 125 g" {
  household = household_of([
    "food flour; aisle: A; sold: 1 lb; measures: 1 cup = 125 g; keeps: forever",
    "recipe Pizza; takes: 1 min; serves: 1; 4 cups flour",
    "pantry; 500 g flour",
    "week; shopping: sunday; monday: 1 hour, 1 guest",
  ])
  expect Balance.of(plan_of(household, ["Pizza"]).lots[food_id(household, "flour")]).bought == 0
}
