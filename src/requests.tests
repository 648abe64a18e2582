import random
import ./choices { Choices }
import ./samples { household_of, weekdays }
import ./scoring { Scorer }

// The evenings before Saturday's Party are free, and each has one guest.
fn party_week(kitchen: [Text], evenings: Int = 6, more: Str = "") -> Household {
  week = "week; shopping: sunday; saturday: 1 hour, 1 guest; saturday dinner: Party{more}"
    + weekdays[..6].last_items(evenings).map(weekday => "; {weekday}: 10 min, 1 guest").join("")
  lines = ["food flour; aisle: A; sold: 1 lb; keeps: forever", week] + kitchen
  household_of(lines.map(line => line[..]))
}

fn recipe(name: Str, lines: Str, minutes: Int = 10) -> Text {
  "recipe {name}; takes: {minutes} min; serves: 1; 1 oz flour; {lines}"
}

fn allowed_in(household: Household) -> List<List<RecipeId>> {
  household.week.evenings.map(evening => Choices.of(household, evening).allowed)
}

fn provided(household: Household) -> Menu? {
  requested = household.week.evenings.map(evening => evening.request)
  with_leftovers_for(household, allowed_in(household), requested)
}

fn dinners(household: Household) -> Text? {
  (try provided(household))
    .map(dinner => if dinner is some(id) { household.recipe(id).name } else { "-" })
    .join(" ")
}

test "the last evenings that will do are used, however many recipes leave less" {
  (ounces, expected): (Int, Text?) =
    each((100, "- - - - - R100 Party"), (300, "- - - R100 R100 R100 Party"), (301, none))
  makers = List.filled_by(100, n => recipe("R{n + 1}", "leaves: {n + 1} oz dough"))
  party = recipe("Party", "{ounces} oz dough", 60)
  expect dinners(party_week(makers + ["food dough; keeps: 3 days", party])) == expected
}

test "spare servings are leftovers too" {
  household = household_of([
    "food beans; aisle: A; sold: 1 can; keeps: forever",
    "recipe Stew; takes: 1 min; serves: 2; 1 can beans; batch: whole; keeps: 2 days; reheats: 1 min",
    "week; shopping: sunday; monday: 1 hour, 1 guest; tuesday: 1 hour, 1 guest",
    "; wednesday: 1 hour, 2 guests; wednesday dinner: Leftover Stew",
  ])
  expect dinners(household) == "Stew Stew Leftover Stew"
}

test "two foods, a chain of leftovers and a second request are met together" {
  kitchen: List<Text> = [
    "food bones; keeps: 2 days\nfood stock; keeps: 1 day\nfood dough; keeps: 6 days",
    recipe("Roast", "leaves: 1 oz bones"),
    recipe("Broth", "2 oz bones; leaves: 1 oz stock"),
    recipe("Bread", "leaves: 2 oz dough"),
    recipe("Rolls", "1 oz dough"),
    recipe("Party", "1 oz stock; 3 oz dough", 60),
  ]

  expect dinners(party_week(kitchen, more: "; tuesday dinner: Rolls"))
    == "Bread Bread Rolls Roast Roast Broth Party"
}

test "a maker may need what only the pantry has, while that lasts" {
  (truffles, expected): (Int, Text?) = each((2, "- - - - Feast Feast Party"), (1, none))
  expect dinners(party_week([
    "food dough; keeps: 6 days\nfood truffle; keeps: forever\npantry; {truffles} truffles",
    recipe("Feast", "1 truffle; leaves: 1 oz dough"),
    recipe("Party", "2 oz dough", 60),
  ])) == expected
}

// The dough may be sold, and the pantry's may be sealed, open or frozen.
fn drawn_kitchen(edit rng: random.Rng) -> List<Text> {
  var lines: List<Text> = [
    "food dough; aisle: A; keeps: {1 + rng.below(4)} days; keeps opened: {1 + rng.below(3)} days"
      + "; thaws: {1 + rng.below(6)} days; keeps thawed: {rng.below(2)} days"
      + if rng.chance(0.3) { "; sold: 4 oz\npantry" } else { "\npantry" },
  ]

  for notes in ["", ", opened 2027-01-10", ", frozen"] {
    if rng.chance(0.5) {
      lines.push("; {1 + rng.below(9)} oz dough, use by 2027-01-{12 + rng.below(6)}{notes}")
    }
  }

  for n in 0..3 {
    takes = if rng.chance(0.7) { "{1 + rng.below(6)} oz dough; " } else { "" }
    lines.push(recipe("R{n}", "{takes}leaves: {1 + rng.below(9)} oz dough"))
  }

  lines
}

fn any_menu_works(household: Household, start: Menu, edit scorer: Scorer) -> Bool {
  evening = household.week.evenings[start.size]
  if evening.request is some(party) {
    _ = scorer.score(household, start + [party]) catch _ { return false }
    return true
  }

  any_menu_works(household, start + [none], edit scorer)
    or Choices.of(household, evening).allowed
      .any(id => { any_menu_works(household, start + [id], edit scorer) })
}

test "whatever the pantry has, a request is refused only if no menu would do" (seed: u64) {
  set_time_limit(120s)
  var rng = random.new(seed)
  kitchen = drawn_kitchen(edit rng)
  for ounces in 1..=60 {
    household = party_week(kitchen + [recipe("Party", "{ounces} oz dough", 60)], evenings: 4)
    var scorer = Scorer.new()
    menu = provided(household) else {
      expect not any_menu_works(household, [], edit scorer)
      return
    }

    expect scorer.score(household, menu).flaws.unmet_requests == 0
  }
}
