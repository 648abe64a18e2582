// How good a menu is.
import ./calendar { Day, days_in_week }
import ./catalog { FoodId }
import ./cookbook { RecipeId }
import ./household { Household }
import ./plan { Menu, flows_of }
import ./supply { Flow, supply, usual_supply, waste }

// These are in packages of wasted food. The first favors a short list, and the second favors
// cooking once to eat twice.
const cost_of_a_food_to_buy = 0.05
const reward_for_using_leftovers = 0.25

// These steer away from recent dinners, and are in packages too.
const cost_if_eaten_last_week = 0.5
const cost_if_eaten_the_week_before = 0.25

// Choosing what to thaw can take a hundred times the work of the usual order. So once this many
// lots of a food have been planned, further menus are judged by that order, which feeds the same
// dinners. The plan that's printed always makes the choice.
const max_lots_planned = 10_000

// Lower is better, and an earlier field outweighs all that follow it.
pub data Score { flaws: Flaws, cost: F64 }
pub data Flaws { unmet_requests: Int = 0, open_evenings: Int = 0, repeats: Int = 0 }
pub Flaws is Ordered

pub fn Score.beats(self, other: Score) -> Bool {
  if @flaws == other.flaws { @cost < other.cost } else { @flaws < other.flaws }
}

// Some food would run out on that day.
pub data Unworkable { day: Day, food: FoodId }

// Menus that differ by a dinner have most of their flows in common, so outcomes are remembered.
pub type Scorer {
  outcomes: Map<(FoodId, Flow), Outcome> = Map(),
  lots_planned: Map<FoodId, Int> = Map(),
}

type Outcome = costs(F64) | short_on(Day)

pub fn Scorer.new() -> Scorer { Scorer {} }

// The cost is relative to a week with no dinners, so using up the pantry makes it negative.
pub fn Scorer.score(edit self, household: Household, menu: Menu) -> Score {
  var cost = 0.0
  for food, flow in flows_of(household, menu) {
    cost += @cost(household, food, flow) - @cost(household, food, Flow {})
  }

  for dinner in menu {
    cost += cost_of_eating_again(household, dinner else continue)
  }

  Score { flaws: flaws_of(household, menu), cost }
}

fn cost_of_eating_again(household: Household, recipe: RecipeId) -> F64 {
  last = household.eaten.last_where(dinner => dinner.recipe == recipe) else return 0.0
  if last.day >= -days_in_week { cost_if_eaten_last_week } else { cost_if_eaten_the_week_before }
}

fn Scorer.cost(edit self, household: Household, food: FoodId, flow: Flow) -> F64 {
  outcome = @outcomes.get_or_insert_by((food, flow), () => {
    outcome_of(household, food, flow, edit @lots_planned.get_or_insert(food, 0))
  })

  match outcome {
    :costs(cost) => cost
    :short_on(day) => fail Unworkable { day, food }
  }
}

fn outcome_of(household: Household, id: FoodId, flow: Flow, edit lots_planned: Int) -> Outcome {
  food = household.food(id)
  stock = household.stock_of(id)
  lots = {
    if lots_planned < max_lots_planned {
      supply(food, stock, household.week, flow)
    } else {
      usual_supply(food, stock, household.week, flow).lots
    }
  } catch shortage {
    return :short_on(shortage.day)
  }

  lots_planned += lots.size
  var cost = waste(food, lots)
  if lots.any(lot => lot.origin is :bought(_)) { cost += cost_of_a_food_to_buy }
  if lots.any(lot => lot.origin is :cooked(_, _) and not lot.draws.is_empty()) {
    cost -= reward_for_using_leftovers
  }

  :costs(cost)
}

fn flaws_of(household: Household, menu: [RecipeId?]) -> Flaws {
  var flaws = Flaws {}
  for at, dinner in menu {
    if dinner is none {
      flaws.open_evenings += 1
      if household.week.evenings[at].request is not none { flaws.unmet_requests += 1 }
    } else {
      // A third time is worse than another dinner's second.
      flaws.repeats += menu[..at].count(earlier => earlier == dinner)
    }
  }

  flaws
}
