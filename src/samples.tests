// Small households for the tests. Each week starts on Sunday, which is day 0.
import ./catalog { FoodId }
import ./cookbook { RecipeId }
import ./household { Household }
import ./outline { Line, Source }
import ./plan { Menu, Plan }

// So that a section fits on one line, "; " starts an indented line.
pub fn expanded(lines: [Str]) -> Text { lines.join("\n").replace("; ", "\n  ") }

pub fn household_of(lines: [Str]) -> Household {
  text = expanded(lines).replace("week\n", "week\n  starts: 2027-01-10\n")
  Household.read([Source { name: "f", text }])
}

// An empty name leaves that evening open.
pub fn plan_of(household: Household, dinners: [Str]) -> Plan {
  menu: Menu = dinners.map(name => if name == "" { none } else { recipe_id(household, name) })
  Plan.new(household, menu)
}

pub fn food_id(household: Household, name: Str) -> FoodId {
  household.catalog.find(Line { place: "test", text: name })
}

pub fn recipe_id(household: Household, name: Str) -> RecipeId {
  household.cookbook.find(Line { place: "test", text: name })
}
