// Small households for the tests. Each week starts on Sunday, which is day 0.
import ./catalog { FoodId }
import ./cookbook { RecipeId }
import ./household { Household }
import ./outline { Line, Source }

// So that a section fits on one line, "; " starts an indented line.
pub fn expanded(lines: [Str]) -> Text { lines.join("\n").replace("; ", "\n  ") }

pub fn household_of(lines: [Str]) -> Household {
  text = expanded(lines).replace("week\n", "week\n  starts: 2027-01-10\n")
  Household.read([Source { name: "f", text }])
}

pub fn food_id(household: Household, name: Str) -> FoodId {
  household.catalog.find(Line { place: "test", text: name })
}

pub fn recipe_id(household: Household, name: Str) -> RecipeId {
  household.cookbook.find(Line { place: "test", text: name })
}
