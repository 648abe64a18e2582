// Why an evening was left open, so that the parent knows what to change.
import ./calendar { minutes_text }
import ./choices { Choices, Objection }
import ./household { Household }
import ./names
import ./plan { Menu }
import ./shortfalls { first_shortfall }
import ./week { Evening }

const max_recipes_named = 3

// One line for each reason, with the recipes that it rules out. `at` is the evening's position.
pub fn reasons_for_gap(household: Household, menu: Menu, at: Int) -> List<Text> {
  if household.cookbook.recipes.is_empty() { return ["there are no recipes"] }
  evening = household.week.evenings[at]
  choices = Choices.of(household, evening)
  var refused = choices.refused
  for recipe in choices.allowed {
    // The recipe would make some food run out, on this evening or a later one.
    var filled = copy menu
    filled[at] = recipe
    shortfall =
      first_shortfall(household, filled) else panic("the search fills any gap that it can")
    refused.push((recipe, :unavailable(shortfall.food)))
  }

  var by_reason = Map<Text, List<Text>>()
  for (recipe, objection) in refused {
    reason = reason_text(household, evening, objection)
    by_reason.get_or_insert(reason, []).push(household.recipe(recipe).name)
  }

  by_reason.map((reason, recipes) => "{reason}: {first_few(recipes)}")
}

fn reason_text(household: Household, evening: Evening, objection: Objection) -> Text {
  match objection {
    :skipped => "skipped this week"
    :too_slow => "takes over {minutes_text(evening.minutes)}"
    :cannot_eat(person, food) => "{person} can't eat the {household.food(food).name}"
    :unavailable(food) => "not enough usable {household.food(food).name}"
  }
}

fn first_few(recipes: [Text]) -> Text {
  var shown = copy recipes.first_items(max_recipes_named)
  if recipes.size > shown.size { shown.push("{recipes.size - shown.size} more") }
  names.in_words(shown)
}
