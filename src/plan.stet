// A menu, with the lots of food that supply it.
import ./audit
import ./catalog { FoodId }
import ./cookbook { RecipeId }
import ./household { Household }
import ./lots { Lot }
import ./supply { Flow, supply }
import ./using_up { use_up }

// A dinner for each of the week's evenings, or none where it's left open.
pub type Menu = List<RecipeId?>

// Only Plan.new makes one, so nothing can be printed that hasn't been audited.
pub type Plan { pub readonly menu: Menu, pub readonly lots: SideTable<FoodId, List<Lot>> }

pub fn Plan.new(household: Household, menu: Menu) -> Plan {
  // A plan with no dinners would meet all of the other claims.
  claim if succeeds { result.menu == menu }
  claim if succeeds {
    audit.first_fault(household, result.menu, result.lots) is none
  }

  claim if succeeds { audit.every_dinner_suits(household, result.menu) }
  claim if succeeds { audit.every_lot_is_real(household, result.lots) }
  claim if succeeds { audit.stays_in_the_week(household, result.lots) }
  claim if succeeds {
    audit.every_addition_suits(household, result.menu, result.lots)
  }

  claim if succeeds {
    audit.every_food_adds_up(household, result.menu, result.lots)
  }

  flows = flows_of(household, menu)
  var lots = SideTable<FoodId, List<Lot>>.new()
  for id: FoodId, food in household.catalog.foods {
    lots.push(supply(food, household.stock_of(id), household.week, flows.get(id) else Flow {}))
  }

  use_up(household, menu, edit lots)
  if audit.first_fault(household, menu, lots) is some(fault) { fail fault }
  Plan { menu, lots }
}

// Has only the foods that the menu takes or leaves.
pub fn flows_of(household: Household, menu: Menu) -> Map<FoodId, Flow> {
  var flows = Map<FoodId, Flow>()
  for at, evening in household.week.evenings {
    recipe = household.recipe(menu[at] else continue)
    for input in recipe.inputs(evening.diners) {
      flows.get_or_insert(input.food, Flow {}).needed[evening.day] += input.amount
    }

    for output in recipe.outputs(evening.diners) {
      flows.get_or_insert(output.food, Flow {}).cooked[evening.day] += output.amount
    }
  }

  flows
}
