// Whether a food runs out. The usual order of thawing settles that, since choosing another order
// feeds just the same dinners.
import ./calendar { Day }
import ./catalog { FoodId }
import ./household { Household }
import ./plan { Menu, flows_of }
import ./supply { Flow, usual_supply }

// `flow` is that of the food, which runs out on `day`.
pub data Shortfall { food: FoodId, flow: Flow, day: Day }

pub fn shortfall_of(household: Household, food: FoodId, flow: Flow) -> Shortfall? {
  _ = usual_supply(household.food(food), household.stock_of(food), household.week, flow) catch e {
    return Shortfall { food, flow, day: e.day }
  }

  none
}

pub fn shortfalls(household: Household, menu: Menu) -> List<Shortfall> {
  flows_of(household, menu).filter_map((food, flow) => shortfall_of(household, food, flow))
}

// The first of those, without supplying the foods that come after it.
pub fn first_shortfall(household: Household, menu: Menu) -> Shortfall? {
  for food, flow in flows_of(household, menu) {
    if shortfall_of(household, food, flow) is some(shortfall) { return shortfall }
  }

  none
}
