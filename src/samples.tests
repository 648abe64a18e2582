// Small households, and the foods and recipes that several tests share. Each week starts on Sunday,
// 2027-01-10, which is day 0.
import ./catalog { FoodId }
import ./cookbook { RecipeId }
import ./household { Household }
import ./outline { Line, Source }
import ./plan { Menu, Plan }

pub const weekdays: List<Text> = [
  "Sunday", "Monday", "Tuesday", "Wednesday", "Thursday", "Friday", "Saturday",
]

pub const beef = "food beef; aisle: Meat; sold: 1 lb; keeps: 2 days; thaws: 1 day"
pub const cilantro = "food cilantro; aisle: Produce; sold: 1 bunch; keeps: 6 days"
pub const rice = "food rice; aisle: Groceries; sold: 2 lb; keeps: forever"

// Unlike plain beef, this lasts a second evening once it's thawed.
pub const ground_beef =
  beef.replace("beef", "ground beef") + "; keeps frozen: 4 months; keeps thawed: 1 day"

pub const bowls = "recipe Bowls; takes: 20 minutes; serves: 2; 1/2 lb rice; 1/2 bunch cilantro"
pub const pilaf = "recipe Pilaf; takes: 10 minutes; serves: 2; 1/2 lb rice"

pub const chili = "recipe Chili; takes: 1 hour; serves: 6; batch: whole; keeps: 3 days"
  + "; reheats: 10 minutes; 1 1/2 lb ground beef"

// So that a section fits on one line, "; " starts an indented line.
pub fn expanded(lines: [Str]) -> Text { lines.join("\n").replace("; ", "\n  ") }

pub fn household_of(lines: [Str]) -> Household {
  text = expanded(lines).replace("week\n", "week\n  starts: 2027-01-10\n")
  Household.read([Source { name: "f", text }])
}

// An empty name leaves that evening open.
pub fn plan_of(household: Household, dinners: [Str]) -> Plan {
  menu: Menu = dinners.map(name => if name == "" { none } else { recipe_id(household, name) })
  Plan.new(household, menu)
}

pub fn food_id(household: Household, name: Str) -> FoodId {
  household.catalog.find(Line { place: "test", text: name })
}

pub fn recipe_id(household: Household, name: Str) -> RecipeId {
  household.cookbook.find(Line { place: "test", text: name })
}

// `dinners` has the weekdays on which everyone is home, and the recipe for each.
pub fn week_requesting(dinners: [(Str, Str)], shopping: Str = "Sunday") -> Text {
  evenings = dinners.map(((weekday, recipe)) => {
    "; {weekday}: 30 minutes, everyone; {weekday} dinner: {recipe}"
  })

  "week; starts: 2027-01-10; shopping: {shopping}{evenings.join("")}"
}

pub fn with_family(home: [Str]) -> Text { expanded([expanded(home), "person Ana", "person Ben"]) }

// Maya is home on Sunday, and the one recipe leaves satay. The allergens are on the first lines.
pub fn satay_week(
  allergens: Str = "allergens; peanuts",
  satay: Str = "contains: peanuts; keeps: 3 days",
  maya: Str = "avoids: peanuts",
  more: Str = "",
) -> Text {
  expanded([
    allergens,
    "food chicken; aisle: Meat; sold: 1 lb; keeps: 2 days",
    "food satay; {satay}",
    "recipe Skewers; takes: 20 minutes; serves: 1; 1 lb chicken; leaves: 8 oz satay",
    more,
    "person Maya; {maya}",
    "week; starts: 2027-01-10; shopping: Sunday; Sunday: 30 minutes, Maya",
  ])
}
