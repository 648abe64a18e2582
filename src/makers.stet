// Which dinners can leave each food.
import ./catalog { FoodId }
import ./cookbook { FoodAmount, RecipeId }
import ./household { Household }
import ./quantities { Amount }
import ./supply { can_buy_for }

// How much of one food a dinner takes, and how much of it the dinner leaves.
pub data Turnover { takes: Amount, leaves: Amount }

// A recipe that can leave a food, on the evening at position `at`. It's simple if the store can
// supply all else that it takes.
pub data Maker { at: Int, recipe: RecipeId, turnover: Turnover, is_simple: Bool }

// Each food's makers are in the order of their evenings.
pub type Makers { by_food: Map<FoodId, List<Maker>> = Map() }

// `allowed` has each evening's recipes. A recipe is listed once for each "leaves:" line, and for
// its spare servings even if that evening's company eats them all. The search draws from these
// lists, so thinning them out would change its choice among equally good menus.
pub fn Makers.among(household: Household, allowed: [List<RecipeId>]) -> Makers {
  var makers = Makers {}
  for at, evening in household.week.evenings {
    for id in allowed[at] {
      recipe = household.recipe(id)
      leftovers = recipe.leftovers()
      if leftovers.is_empty() { continue }
      inputs = recipe.inputs(evening.diners)
      outputs = recipe.outputs(evening.diners)
      not_in_store = inputs.filter(input => {
        not can_buy_for(household.food(input.food), household.week.trips, evening.day)
      })

      for food in leftovers {
        turnover = Turnover { takes: amount_of(food, inputs), leaves: amount_of(food, outputs) }
        is_simple = not_in_store.all(input => input.food == food)
        makers.by_food.get_or_insert(food, []).push(Maker { at, recipe: id, turnover, is_simple })
      }
    }
  }

  makers
}

fn amount_of(food: FoodId, parts: [FoodAmount]) -> Amount {
  parts.sum(part => if part.food == food { part.amount } else { 0 })
}

pub fn Makers.has(self, food: FoodId) -> Bool { @by_food.has(food) }

pub fn Makers.before(self, food: FoodId, at: Int) -> [Maker] {
  makers = @by_food.get(food) else return []
  makers[..makers.partition_point(maker => maker.at < at)]
}

pub fn Makers.on(self, food: FoodId, at: Int) -> [Maker] {
  @before(food, at + 1)[@before(food, at).size..]
}

// Has each maker that really leaves something, once. On each evening the simple come first, and
// then those that leave most.
pub fn Makers.best_first(self) -> Makers {
  var ranked = copy self
  for _, edit makers in ranked.by_food {
    makers.retain(maker => maker.turnover.leaves > 0)
    makers.dedup()
    makers.sort_by(maker => {
      (maker.at, not maker.is_simple, -maker.turnover.leaves, maker.turnover.takes)
    })
  }

  ranked
}

// A simple maker is no use if another leaves as much and takes no more. So however many recipes
// there are, an evening keeps just one, unless they take the very food that they leave. The makers
// have to be `best_first`.
pub fn Makers.strongest_simple(self, food: FoodId) -> Makers {
  makers = @by_food.get(food) else return Makers {}
  var kept = List<Maker>()
  for maker in makers {
    is_beaten = kept.last() is some(other)
      and other.at == maker.at
      and other.turnover.takes <= maker.turnover.takes
    if maker.is_simple and not is_beaten { kept.push(maker) }
  }

  Makers { by_food: Map.of_pairs([(food, kept)]) }
}
