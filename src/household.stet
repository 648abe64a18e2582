// Everything that the parent entered, read from any number of files.
import ./catalog { Catalog, Food, FoodId }
import ./cookbook { Cookbook, Recipe, RecipeId }
import ./eaten { Dinner, read_eaten }
import ./outline { Mistake, Source, sections }
import ./pantry { read_pantry }
import ./stock { Stock }
import ./week { Person, Week, read_people }

pub data Household {
  catalog: Catalog,
  cookbook: Cookbook,
  people: List<Person>,
  pantry: List<Stock>,
  week: Week,
  eaten: List<Dinner>,
}

pub fn Household.read(sources: [Source]) -> Household {
  found = sources.flat_map(source => sections(source))
  var catalog = Catalog.new(found)
  cookbook = Cookbook.new(found, edit catalog)
  people = read_people(found, catalog)
  weeks = found.filter(section => section.kind is :week)
  if weeks.get(1) is some(second) { fail second.heading.mistake("there's already a week") }
  first = weeks.first() else fail Mistake {
    place: sources.map(source => source.name).join(", "),
    message: "there's no \"week\" section",
  }

  week = Week.read(first, people, cookbook)
  pantry = read_pantry(found, week.calendar, cookbook, edit catalog)
  eaten = read_eaten(found, week.calendar, cookbook)
  Household { catalog, cookbook, people, pantry, week, eaten }
}

pub fn Household.food(self, id: FoodId) -> read Food { @catalog.foods[id] }
pub fn Household.recipe(self, id: RecipeId) -> read Recipe { @cookbook.recipes[id] }

pub fn Household.stock_of(self, food: FoodId) -> List<Stock> {
  @pantry.filter(stock => stock.food == food)
}

test "there has to be exactly one week, in any of the files" {
  family = Source { name: "a", text: "person Ana" }
  week = Source {
    name: "b",
    text: "week\n starts: 2027-01-10\n shopping: none\n monday: 1 hour, Ana",
  }

  expect Household.read([week, family]).week.evenings[0].diners == 1
  expect Household.read([family]) fails Mistake { place: "a", .. }
  expect Household.read([family, week, week]) fails Mistake { place: "b:1", .. }
}
