// Which dinners take the rest of the packages that would be thrown out. The menu and the shopping
// are settled by then.
import ./barred { barred_foods }
import ./calendar { Day }
import ./catalog { FoodId }
import ./household { Household }
import ./lots { Lot }
import ./plan { Menu }

pub fn use_up(household: Household, menu: Menu, edit lots: SideTable<FoodId, List<Lot>>) {
  wanted = days_wanted(household, menu)
  if wanted.is_empty() { return }
  barred = barred_foods(household, lots)
  for food, days in wanted {
    safe_days = days.filter(day => not barred[day].has(food))
    for edit lot in lots[food] { lot.use_up(safe_days) }
  }
}

// The days whose dinners list each food.
fn days_wanted(household: Household, menu: Menu) -> Map<FoodId, List<Day>> {
  var wanted = Map<FoodId, List<Day>>()
  for at, evening in household.week.evenings {
    for food in household.recipe(menu[at] else continue).uses_up {
      wanted.get_or_insert(food, []).push_unique(evening.day)
    }
  }

  wanted
}
