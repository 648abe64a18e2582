// Which recipes could be an evening's dinner, whatever is cooked on the other evenings.
import ./catalog { FoodId }
import ./cookbook { RecipeId }
import ./diet { forbidden_foods, ingredient_among, leftover_labeled_with }
import ./household { Household }
import ./shortfalls { shortfall_of }
import ./supply { Flow }
import ./week { Evening }

pub type Objection =
  | skipped
  | too_slow
  | cannot_eat(person: Text, food: FoodId)
  | unavailable(FoodId)

// An evening with a request considers only that recipe.
pub data Choices { allowed: List<RecipeId> = [], refused: List<(RecipeId, Objection)> = [] }

pub fn Choices.of(household: Household, evening: Evening) -> Choices {
  diets = evening.people.map(person => Diet {
    person: person.name,
    forbidden: forbidden_foods(household, person),
  })

  leftovers = Set.of(household.cookbook.recipes.flat_map(recipe => recipe.leftovers()))
  var choices = Choices {}
  for id: RecipeId, _ in household.cookbook.recipes {
    if evening.request is some(requested) and requested != id { continue }
    match objection_to(id, household, evening, diets, leftovers) {
      some(objection) => choices.refused.push((id, objection))
      none => choices.allowed.push(id)
    }
  }

  choices
}

type Diet { person: Text, forbidden: Set<FoodId> }

fn objection_to(
  id: RecipeId,
  household: Household,
  evening: Evening,
  diets: [Diet],
  leftovers: Set<FoodId>,
) -> Objection? {
  recipe = household.recipe(id)
  if evening.request is none and household.week.skipped.has(id) { return :skipped }
  for diet in diets {
    if ingredient_among(recipe, diet.forbidden) is some(food) {
      return :cannot_eat(diet.person, food)
    }
  }

  if recipe.minutes > evening.minutes { return :too_slow }

  // Whether there are leftovers depends on the other dinners, so that's left to the search.
  for input in recipe.inputs(evening.diners) {
    if leftovers.has(input.food) { continue }
    var flow = Flow {}
    flow.needed[evening.day] = input.amount
    if shortfall_of(household, input.food, flow) is not none { return :unavailable(input.food) }
  }

  // A leftover's label is given as the reason only if there's no other.
  for diet in diets {
    if leftover_labeled_with(household.catalog, recipe, diet.forbidden) is some(food) {
      return :cannot_eat(diet.person, food)
    }
  }

  none
}
