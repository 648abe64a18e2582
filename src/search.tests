import ./diet { can_eat }
import ./outline { Source }
import ./plan { Plan }
import ./samples { household_of }
import ./week { Evening }
import ./worlds { World }

pub fn chosen_dinners(lines: [Str]) -> Text {
  household = household_of(lines)
  plan = Plan.new(household, best_menu(household))
  plan.menu
    .map(dinner => if dinner is some(id) { household.recipe(id).name } else { "open" })
    .join(", ")
}

test "the dinners that share a bunch are chosen" {
  expect chosen_dinners([
    "food cilantro; aisle: A; sold: 1 bunch; keeps: 5 days",
    "food basil; aisle: A; sold: 1 bunch; keeps: 5 days",
    "recipe Pasta; takes: 10 min; serves: 1; 2/3 bunch basil",
    "recipe Tacos; takes: 10 min; serves: 1; 1/2 bunch cilantro",
    "recipe Curry; takes: 1 hour; serves: 1; 1/2 bunch cilantro",
    "week; shopping: sunday; sunday: 1 hour, 1 guest; monday: 10 min, 1 guest",
  ]) == "Curry, Tacos"
}

test "a chain of leftovers is found, and stops at the person who can't eat it" {
  (monday, expected) = each(("1 guest", "Roast, Broth, Soup"), ("Maya", "Roast, Toast, Broth"))
  expect chosen_dinners([
    "food chicken; aisle: A; sold: 1; keeps: 0 days",
    "food bread; aisle: A; sold: 2; keeps: 3 days",
    "food bones; keeps: 2 days",
    "food stock; keeps: 2 days",
    "recipe Toast; takes: 10 min; serves: 1; 1 bread",
    "recipe Soup; takes: 10 min; serves: 1; 1 stock",
    "recipe Broth; takes: 10 min; serves: 1; 1 bones; leaves: 1 stock",
    "recipe Roast; takes: 2 hours; serves: 1; 1 chicken; leaves: 1 bones",
    "person Maya; avoids: chicken",
    "week; shopping: sunday; sunday: 2 hours, 1 guest; monday: 10 min, {monday}",
    "; tuesday: 10 min, 1 guest",
  ]) == expected
}

test "scarce food goes to a request first, and an evening is left open last" {
  (request, expected) = each(("", "Egg, Egg, open"), ("; tuesday dinner: Egg", "open, open, Egg"))
  expect chosen_dinners([
    "food eggs; keeps: forever",
    "recipe Egg; takes: 10 min; serves: 1; 1 egg",
    "pantry; 2 eggs",
    "week; shopping: none; sunday: 1 hour, 1 guest; monday: 1 hour, 1 guest",
    "; tuesday: 1 hour, 2 guests{request}",
  ]) == expected
}

test "a dinner is judged by the package that will really be thawed for it" {
  expect chosen_dinners([
    "food beef; aisle: A; sold: 1 lb; keeps: 2 days; thaws: 1 day",
    "recipe Meatloaf; takes: 10 min; serves: 1; 4 lb beef",
    "recipe Burgers; takes: 10 min; serves: 1; 2 lb beef",
    "pantry; 5 lb beef, frozen, use by 2027-03-01; 2 lb beef, frozen, use by 2027-04-01",
    "week; shopping: sunday; monday: 1 hour, 1 guest",
  ]) == "Burgers"
}

// This doesn't ask Choices, or a recipe that it wrongly refused would be missed here too.
fn may_serve(household: Household, evening: Evening, id: RecipeId) -> Bool {
  recipe = household.recipe(id)
  is_wanted = if evening.request is none {
    not household.week.skipped.has(id)
  } else {
    evening.request == id
  }

  is_wanted
    and recipe.minutes <= evening.minutes
    and evening.people.all(person => can_eat(household, person, recipe))
}

// Tries every way to fill the rest of the menu.
fn best_by_trying_all(household: Household, start: Menu, edit scorer: Scorer) -> Score? {
  evening = household.week.evenings.get(start.size) else {
    return scorer.score(household, start) catch _ { none }
  }

  var options: List<RecipeId?> = [none], best: Score? = none
  for id: RecipeId, _ in household.cookbook.recipes {
    if may_serve(household, evening, id) { options.push(id) }
  }

  for option in options {
    score = best_by_trying_all(household, start + [option], edit scorer) else continue
    if score.beats(best else score) or best is none { best = score }
  }

  best
}

fn expect_best_menu(world: World) {
  household = Household.read([Source { name: "f", text: world.text() }])
  var scorer = Scorer.new()
  found = scorer.score(household, Plan.new(household, best_menu(household)).menu)
  best = best_by_trying_all(household, [], edit scorer) else panic("an empty menu works")
  expect found.flaws == best.flaws
  expect found.cost < best.cost + 0.000001
}

test "in a small household the search finds the best menu there is" (world: World) {
  set_time_limit(120s)
  expect_best_menu(world)
}

test "in a small household's busy week the search finds the best menu too" (seed: u64) {
  set_time_limit(120s)
  expect_best_menu(World.busy(seed))
}
