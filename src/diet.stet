// What a person can't eat, followed through prepared foods and leftovers.
import ./catalog { Catalog, FoodId }
import ./cookbook { Recipe }
import ./household { Household }
import ./week { Person }

// Whether `part` goes straight into `whole`, by its label or by a recipe that leaves it. If several
// recipes leave the same food, it's taken to hold what any of them holds, since nothing says which
// one made the leftovers in the pantry.
spec fn goes_into(household: Household, part: FoodId, whole: FoodId) -> Bool {
  is_on_label(household.catalog, part, whole) or any recipe in household.cookbook.recipes {
    holds(household.catalog, recipe, part) and leaves(recipe, whole)
  }
}

spec fn is_on_label(catalog: Catalog, part: FoodId, whole: FoodId) -> Bool {
  0 <= Int(whole) < catalog.foods.size and catalog.foods[Int(whole)].contains.has(part)
}

// A dinner and its leftovers come out of one pan, so it holds what's on their labels too.
spec fn holds(catalog: Catalog, recipe: Recipe, part: FoodId) -> Bool {
  takes(recipe, part) or any left in recipe.leaves { is_on_label(catalog, part, left.food) }
}

spec fn takes(recipe: Recipe, food: FoodId) -> Bool {
  any need in recipe.needs { need.food == food }
}

spec fn leaves(recipe: Recipe, food: FoodId) -> Bool {
  (any left in recipe.leaves { left.food == food })
    or (recipe.cooking is :whole_batches(servings) and servings == food)
}

// The foods that the person avoids, and all that those go into.
pub fn forbidden_foods(household: Household, person: Person) -> Set<FoodId> {
  claim every food in person.avoids { result.has(food) }
  claim every part: FoodId, whole: FoodId {
    if result.has(part) and goes_into(household, part, whole) { result.has(whole) }
  }

  // Nothing is forbidden without a reason, and no trail leads out of the forbidden foods.
  claim every food: FoodId { result.has(food) == is_tainted(household, person, food) }

  var forbidden = Set.of(person.avoids)
  prove every food in person.avoids { is_tainted(household, person, food) } by {
    trail_starts(household, person, food)
  }

  loop {
    invariant every food: FoodId {
      if forbidden.has(food) { is_tainted(household, person, food) }
    }

    more = foods_made_with(household, forbidden).filter(food => not forbidden.has(food))
    if more.is_empty() { return forbidden }
    prove every part: FoodId, whole: FoodId {
      if forbidden.has(part) and goes_into(household, part, whole) {
        is_tainted(household, person, whole)
      }
    } by {
      trail_goes_on(household, person, part, whole)
    }

    forbidden.extend(more)
  }
}

fn foods_made_with(household: Household, parts: Set<FoodId>) -> List<FoodId> {
  claim every part: FoodId, whole: FoodId {
    if parts.has(part) and goes_into(household, part, whole) { result.has(whole) }
  }

  claim every whole in result {
    any part: FoodId { parts.has(part) and goes_into(household, part, whole) }
  }

  labeled_with(household.catalog, parts)
    + left_from(household.catalog, household.cookbook.recipes, parts)
}

fn labeled_with(catalog: Catalog, parts: Set<FoodId>) -> List<FoodId> {
  claim every part: FoodId, whole: FoodId {
    if parts.has(part) and is_on_label(catalog, part, whole) { result.has(whole) }
  }

  claim every whole in result {
    any part: FoodId { parts.has(part) and is_on_label(catalog, part, whole) }
  }

  var found = List<FoodId>()
  for at, food in catalog.foods {
    invariant every part: FoodId, whole: FoodId {
      if Int(whole) < at and parts.has(part) and is_on_label(catalog, part, whole) {
        found.has(whole)
      }
    }

    if food.contains.any(part => parts.has(part)) { found.push(FoodId.at(catalog.foods, at)) }
  }

  found
}

fn left_from(catalog: Catalog, recipes: [Recipe], parts: Set<FoodId>) -> List<FoodId> {
  claim every recipe in recipes {
    every part: FoodId, whole: FoodId {
      if parts.has(part) and holds(catalog, recipe, part) and leaves(recipe, whole) {
        result.has(whole)
      }
    }
  }

  claim every whole in result {
    any recipe in recipes {
      leaves(recipe, whole)
        and any part: FoodId { parts.has(part) and holds(catalog, recipe, part) }
    }
  }

  var found = List<FoodId>()
  for recipe in recipes {
    if holds_any(catalog, recipe, parts) { found.append(recipe.leftovers()) }
  }

  found
}

fn holds_any(catalog: Catalog, recipe: Recipe, parts: Set<FoodId>) -> Bool {
  claim result == any part: FoodId { parts.has(part) and holds(catalog, recipe, part) }

  ingredient_among(recipe, parts) is not none
    or leftover_labeled_with(catalog, recipe, parts) is not none
}

pub fn ingredient_among(recipe: Recipe, parts: Set<FoodId>) -> FoodId? {
  claim (result is none) == every need in recipe.needs { not parts.has(need.food) }

  recipe.needs.first_where(need => parts.has(need.food))?.food
}

// Only its label counts. The leftover itself may be forbidden by name, or by another recipe.
pub fn leftover_labeled_with(catalog: Catalog, recipe: Recipe, parts: Set<FoodId>) -> FoodId? {
  recipe.leaves.first_where(
    left => catalog.foods[left.food].contains.any(part => parts.has(part))
  )?.food
}

// A trail starts at something that the person avoids, and each of its foods goes into the next.
spec fn is_trail(household: Household, person: Person, trail: [FoodId]) -> Bool {
  trail.size > 0
    and person.avoids.has(trail[0])
    and every at in 1..trail.size { goes_into(household, trail[at - 1], trail[at]) }
}

// A trail may be any length, even one that no List could have.
spec data Trail { foods: List<FoodId> }

spec fn leads_to(household: Household, person: Person, trail: Trail, food: FoodId) -> Bool {
  is_trail(household, person, trail.foods) and trail.foods[trail.foods.size - 1] == food
}

pub spec fn is_tainted(household: Household, person: Person, food: FoodId) -> Bool {
  any trail: Trail { leads_to(household, person, trail, food) }
}

proof fn trail_starts(household: Household, person: Person, food: FoodId) {
  require person.avoids.has(food)
  claim is_tainted(household, person, food)

  prove leads_to(household, person, Trail { foods: [food] }, food)
}

proof fn trail_goes_on(household: Household, person: Person, part: FoodId, whole: FoodId) {
  require is_tainted(household, person, part), goes_into(household, part, whole)
  claim is_tainted(household, person, whole)

  prove every trail: Trail {
    if leads_to(household, person, trail, part) {
      leads_to(household, person, Trail { foods: trail.foods + [whole] }, whole)
    }
  }
}

// No trail, however long, reaches the plate.
pub spec fn is_safe_for(household: Household, person: Person, recipe: Recipe) -> Bool {
  every part: FoodId {
    if holds(household.catalog, recipe, part) { not is_tainted(household, person, part) }
  }
}

pub fn can_eat(household: Household, person: Person, recipe: Recipe) -> Bool {
  claim result == is_safe_for(household, person, recipe)

  // A trail starts among the forbidden foods, and no step leads out of them.
  not holds_any(household.catalog, recipe, forbidden_foods(household, person))
}
