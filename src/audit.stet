// The check that every plan passes before it's printed. A Lot proves its own dates and amounts, so
// this checks that the lots are the real ones and that they add up to the dinners. It deliberately
// shares nothing with the search or with supply.stet.
import ./calendar { Day, days_in_week }
import ./catalog { Food, FoodId }
import ./cookbook { FoodAmount, Recipe, RecipeId }
import ./diet { can_eat, is_safe_for }
import ./household { Household }
import ./lots { Lot }
import ./pantry { Stock }
import ./week { Evening, Week }

pub type Fault =
  | too_slow
  | forbidden_food
  | wrong_keeping_time
  | not_the_pantry
  | not_for_sale
  | not_what_was_cooked
  | not_what_is_needed

pub fn first_fault(
  household: Household,
  menu: [RecipeId?],
  lots: SideTable<FoodId, List<Lot>>,
) -> Fault? {
  claim if result is none { every_dinner_suits(household, menu) }
  claim if result is none { every_lot_is_real(household, lots) }

  if menu_fault(household, menu) is some(fault) { return fault }
  var inputs = List.filled(days_in_week, List<FoodAmount>())
  var outputs = List.filled(days_in_week, List<FoodAmount>())
  for at, evening in household.week.evenings {
    recipe = household.recipe(menu[at] else continue)
    inputs[evening.day] = recipe.inputs(evening.diners)
    outputs[evening.day] = recipe.outputs(evening.diners)
  }

  for id: FoodId, food in household.catalog.foods {
    own = lots[id]
    if own.any(lot => lot.keeping != food.keeping) { return :wrong_keeping_time }
    if not is_the_pantry(own, household.stock_of(id), household.week) { return :not_the_pantry }
    if not own.all(lot => can_be_had(lot, food, household.week)) { return :not_for_sale }
    if cooked_by_day(own) != by_day(outputs, id) { return :not_what_was_cooked }
    if drawn_by_day(own) != by_day(inputs, id) { return :not_what_is_needed }
  }

  none
}

spec fn suits(household: Household, evening: Evening, recipe: Recipe) -> Bool {
  recipe.minutes <= evening.minutes
    and every person in evening.people { is_safe_for(household, person, recipe) }
}

// Each dinner fits its evening's time, and is safe for everyone who's home.
pub spec fn every_dinner_suits(household: Household, menu: [RecipeId?]) -> Bool {
  every at, evening in household.week.evenings {
    if menu.get(at) is some(some(id)) {
      household.cookbook.recipes.get(Int(id)) is some(recipe) and suits(household, evening, recipe)
    }
  }
}

// The lots have the keeping times that were entered, hold just what's in the pantry, and are bought
// only on a trip and in a package that the store sells.
pub spec fn every_lot_is_real(household: Household, lots: SideTable<FoodId, List<Lot>>) -> Bool {
  every id: FoodId, food in household.catalog.foods {
    lots.get(id) is some(own) and are_real(household, id, food, own)
  }
}

spec fn are_real(household: Household, id: FoodId, food: Food, lots: [Lot]) -> Bool {
  (every lot in lots {
    lot.keeping == food.keeping and is_on_offer(lot, food, household.week)
  }) and holds_pantry(lots, household.pantry.filter(stock => stock.food == id), household.week)
}

spec fn is_on_offer(lot: Lot, food: Food, week: Week) -> Bool {
  :bought(purchase) = lot.origin else return true
  week.trips.has(purchase.day) and food.packages.has(purchase.package)
}

spec fn holds_pantry(lots: [Lot], pantry: [Stock], week: Week) -> Bool {
  (every lot in lots {
    if lot.origin is :pantry(_, first_day) { first_day == week.first_day() }
  }) and every stock: Stock { lots_of(stock, lots) == pantry.count_of(stock) }
}

spec fn lots_of(stock: Stock, lots: [Lot]) -> Int {
  lots.count(lot => lot.origin is :pantry(held, _) and held == stock)
}

fn menu_fault(household: Household, menu: [RecipeId?]) -> Fault? {
  claim if result is none { every_dinner_suits(household, menu) }

  for at, evening in household.week.evenings {
    recipe = household.recipe(menu[at] else continue)
    if dinner_fault(household, evening, recipe) is some(fault) { return fault }
  }

  none
}

fn dinner_fault(household: Household, evening: Evening, recipe: Recipe) -> Fault? {
  claim (result is none) == suits(household, evening, recipe)

  if recipe.minutes > evening.minutes { return :too_slow }
  for person in evening.people {
    if not can_eat(household, person, recipe) { return :forbidden_food }
  }

  none
}

// Each item in the pantry has to be exactly one lot.
fn is_the_pantry(lots: [Lot], pantry: [Stock], week: Week) -> Bool {
  claim if result { holds_pantry(lots, pantry, week) }

  var unmatched = Map<Stock, Int>()
  for at, stock in pantry {
    invariant every each: Stock { (unmatched.get(each) else 0) == pantry[..at].count_of(each) }

    unmatched.increment(stock)
  }

  for at, lot in lots {
    invariant every each: Stock {
      (unmatched.get(each) else 0) == pantry.count_of(each) - lots_of(each, lots[..at])
    }

    :pantry(stock, first_day) = lot.origin else continue
    if first_day != week.first_day() { return false }
    unmatched.get_or_insert(stock, 0) -= 1
  }

  unmatched.all((_, count) => count == 0)
}

fn can_be_had(lot: Lot, food: Food, week: Week) -> Bool {
  :bought(purchase) = lot.origin else return true
  week.trips.has(purchase.day) and food.packages.has(purchase.package)
}

// These three leave out the days that have nothing.
fn by_day(days: [List<FoodAmount>], food: FoodId) -> Map<Day, Int> {
  var totals = Map<Day, Int>()
  for day, parts in days {
    total = parts.sum(part => if part.food == food { part.amount } else { 0 })
    if total > 0 { totals[day] = total }
  }

  totals
}

fn cooked_by_day(lots: [Lot]) -> Map<Day, Int> {
  var totals = Map<Day, Int>()
  for lot in lots {
    if lot.origin is :cooked(day, amount) { totals.get_or_insert(day, 0) += amount }
  }

  totals
}

fn drawn_by_day(lots: [Lot]) -> Map<Day, Int> {
  var totals = Map<Day, Int>()
  for lot in lots {
    for draw in lot.draws { totals.get_or_insert(draw.day, 0) += draw.amount }
  }

  totals
}
