// The check that every plan passes before it's printed. A Lot proves its own dates and amounts, so
// this checks that the lots are the real ones and that they add up to the dinners. It deliberately
// shares nothing with the search or with supply.stet.
import ./barred { barred_foods, is_safe_to_add }
import ./calendar { Day, days_in_week }
import ./catalog { Food, FoodId }
import ./cookbook { FoodAmount, HeadCount, Recipe, RecipeId, total_left, total_needed, total_of }
import ./diet { can_eat, is_safe_for }
import ./household { Household }
import ./lots { Lot }
import ./stock { Stock }
import ./week { Evening, Week }

pub type Fault =
  | too_slow
  | forbidden_food
  | wrong_keeping_time
  | not_the_pantry
  | not_for_sale
  | not_what_was_cooked
  | not_what_is_needed
  | not_listed_to_use_up

pub fn first_fault(
  household: Household,
  menu: [RecipeId?],
  lots: SideTable<FoodId, List<Lot>>,
) -> Fault? {
  claim if result is none { every_dinner_suits(household, menu) }
  claim if result is none { every_lot_is_real(household, lots) }
  claim if result is none { every_food_adds_up(household, menu, lots) }
  claim if result is none { stays_in_the_week(household, lots) }
  claim if result is none { every_addition_suits(household, menu, lots) }

  if menu_fault(household, menu) is some(fault) { return fault }
  (inputs, outputs) = amounts_by_day(household, menu)
  for id: FoodId, food in household.catalog.foods {
    own = lots[id]
    if own.any(lot => lot.keeping != food.keeping) { return :wrong_keeping_time }
    if not is_the_pantry(own, household.stock_of(id), household.week) { return :not_the_pantry }
    if not own.all(lot => can_be_had(lot, food, household.week)) { return :not_for_sale }
    if cooked_by_day(own) != by_day(outputs, id) { return :not_what_was_cooked }
    if drawn_by_day(own) != by_day(inputs, id) { return :not_what_is_needed }
  }

  addition_fault(household, menu, lots)
}

spec fn suits(household: Household, evening: Evening, recipe: Recipe) -> Bool {
  recipe.minutes <= evening.minutes
    and every person in evening.people { is_safe_for(household, person, recipe) }
}

// Each dinner fits its evening's time, and is safe for everyone who's home.
pub spec fn every_dinner_suits(household: Household, menu: [RecipeId?]) -> Bool {
  every at, evening in household.week.evenings {
    if menu.get(at) is some(some(id)) {
      household.cookbook.recipes.get(Int(id)) is some(recipe) and suits(household, evening, recipe)
    }
  }
}

// The rest of a package goes only into a dinner that lists its food, and is safe to add there.
pub spec fn every_addition_suits(
  household: Household,
  menu: [RecipeId?],
  lots: SideTable<FoodId, List<Lot>>,
) -> Bool {
  every id: FoodId, _ in household.catalog.foods {
    lots.get(id) is some(own) and every lot in own {
      every addition in lot.additions {
        is_listed_on(household, menu, id, addition.day)
          and is_safe_to_add(household, lots, id, addition.day)
      }
    }
  }
}

spec fn is_listed_on(household: Household, menu: [RecipeId?], food: FoodId, day: Int) -> Bool {
  any at in 0..household.week.evenings.size {
    dinner_at(household, menu, at, day) is some((recipe, _)) and recipe.uses_up.has(food)
  }
}

// The lots have the keeping times that were entered, hold just what's in the pantry, and are bought
// only on a trip and in a package that the store sells.
pub spec fn every_lot_is_real(household: Household, lots: SideTable<FoodId, List<Lot>>) -> Bool {
  every id: FoodId, food in household.catalog.foods {
    lots.get(id) is some(own) and are_real(household, id, food, own)
  }
}

spec fn are_real(household: Household, id: FoodId, food: Food, lots: [Lot]) -> Bool {
  (every lot in lots {
    lot.keeping == food.keeping and is_on_offer(lot, food, household.week)
  }) and holds_pantry(lots, household.pantry.filter(stock => stock.food == id), household.week)
}

spec fn is_on_offer(lot: Lot, food: Food, week: Week) -> Bool {
  :bought(purchase) = lot.origin else return true
  week.trips.has(purchase.day) and food.packages.has(purchase.package)
}

spec fn holds_pantry(lots: [Lot], pantry: [Stock], week: Week) -> Bool {
  (every lot in lots {
    if lot.origin is :pantry(_, first_day) { first_day == week.first_day() }
  }) and every stock: Stock { lots_of(stock, lots) == pantry.count_of(stock) }
}

spec fn lots_of(stock: Stock, lots: [Lot]) -> Int {
  lots.count(lot => lot.origin is :pantry(held, _) and held == stock)
}

// On each day, the lots give just what that day's dinner needs, and gain just what it leaves.
pub spec fn every_food_adds_up(
  household: Household,
  menu: [RecipeId?],
  lots: SideTable<FoodId, List<Lot>>,
) -> Bool {
  every id: FoodId, _ in household.catalog.foods {
    lots.get(id) is some(own) and every day in 0..days_in_week {
      drawn_on(own, day) == needed_on(household, menu, id, day, household.week.evenings.size)
        and cooked_on(own, day) == left_on(household, menu, id, day, household.week.evenings.size)
    }
  }
}

// No dinner is on any other day, so leftovers from last Saturday would be food that nobody cooked.
pub spec fn stays_in_the_week(household: Household, lots: SideTable<FoodId, List<Lot>>) -> Bool {
  every id: FoodId, _ in household.catalog.foods {
    lots.get(id) is some(own) and every day: Day {
      0 <= day < days_in_week or (drawn_on(own, day) == 0 and cooked_on(own, day) == 0)
    }
  }
}

spec fn drawn_on(lots: [Lot], day: Int) -> Int {
  lots.sum(lot => lot.draws.sum(draw => if draw.day == day { draw.amount } else { 0 }))
}

spec fn cooked_on(lots: [Lot], day: Int) -> Int {
  lots.sum(lot => if lot.origin is :cooked(on, amount) and on == day { amount } else { 0 })
}

// These two add up the first `evenings` of the menu, so that a loop can name the part that's done.
spec fn needed_on(
  household: Household,
  menu: [RecipeId?],
  food: FoodId,
  day: Int,
  evenings: Int,
) -> Int {
  range_list(0, evenings).sum(at => {
    if dinner_at(household, menu, at, day) is some((recipe, diners)) {
      total_needed(recipe, diners, food)
    } else {
      0
    }
  })
}

spec fn left_on(
  household: Household,
  menu: [RecipeId?],
  food: FoodId,
  day: Int,
  evenings: Int,
) -> Int {
  range_list(0, evenings).sum(at => {
    if dinner_at(household, menu, at, day) is some((recipe, diners)) {
      total_left(recipe, diners, food)
    } else {
      0
    }
  })
}

// The recipe and the number of diners at that place in the menu, if it's a dinner on that day.
spec fn dinner_at(
  household: Household,
  menu: [RecipeId?],
  at: Int,
  day: Int,
) -> (Recipe, HeadCount)? {
  evening = try household.week.evenings.get(at)
  if evening.day != day { return none }
  some(some(id)) = menu.get(at) else return none
  (try household.cookbook.recipes.get(Int(id)), evening.diners)
}

// What each day's dinner takes, and what it leaves.
fn amounts_by_day(
  household: Household,
  menu: [RecipeId?],
) -> (List<List<FoodAmount>>, List<List<FoodAmount>>) {
  claim result.0.size == days_in_week and result.1.size == days_in_week
  claim every day in 0..days_in_week {
    every food: FoodId {
      total_of(result.0[day], food)
          == needed_on(household, menu, food, day, household.week.evenings.size)
        and total_of(result.1[day], food)
          == left_on(household, menu, food, day, household.week.evenings.size)
    }
  }

  var inputs = List.filled(days_in_week, List<FoodAmount>())
  var outputs = List.filled(days_in_week, List<FoodAmount>())
  for at, evening in household.week.evenings {
    invariant inputs.size == days_in_week and outputs.size == days_in_week
    invariant every day in 0..days_in_week {
      every food: FoodId {
        total_of(inputs[day], food) == needed_on(household, menu, food, day, at)
          and total_of(outputs[day], food) == left_on(household, menu, food, day, at)
      }
    }

    recipe = household.recipe(menu[at] else continue)
    inputs[evening.day].append(recipe.inputs(evening.diners))
    outputs[evening.day].append(recipe.outputs(evening.diners))
  }

  (inputs, outputs)
}

fn menu_fault(household: Household, menu: [RecipeId?]) -> Fault? {
  claim if result is none { every_dinner_suits(household, menu) }

  for at, evening in household.week.evenings {
    recipe = household.recipe(menu[at] else continue)
    if dinner_fault(household, evening, recipe) is some(fault) { return fault }
  }

  none
}

fn dinner_fault(household: Household, evening: Evening, recipe: Recipe) -> Fault? {
  claim (result is none) == suits(household, evening, recipe)

  if recipe.minutes > evening.minutes { return :too_slow }
  for person in evening.people {
    if not can_eat(household, person, recipe) { return :forbidden_food }
  }

  none
}

fn addition_fault(
  household: Household,
  menu: [RecipeId?],
  lots: SideTable<FoodId, List<Lot>>,
) -> Fault? {
  claim if result is none { every_addition_suits(household, menu, lots) }

  barred = barred_foods(household, lots)
  for id: FoodId, _ in household.catalog.foods {
    for lot in lots[id] {
      for addition in lot.additions {
        if not dinner_lists(household, menu, id, addition.day) { return :not_listed_to_use_up }
        if barred[addition.day].has(id) { return :forbidden_food }
      }
    }
  }

  none
}

fn dinner_lists(household: Household, menu: [RecipeId?], food: FoodId, day: Day) -> Bool {
  claim if result { is_listed_on(household, menu, food, day) }

  at = household.week.evenings.find_where(evening => evening.day == day) else return false
  household.recipe(menu[at] else return false).uses_up.has(food)
}

// Each item in the pantry has to be exactly one lot.
fn is_the_pantry(lots: [Lot], pantry: [Stock], week: Week) -> Bool {
  claim if result { holds_pantry(lots, pantry, week) }

  var unmatched = Map<Stock, Int>()
  for at, stock in pantry {
    invariant every each: Stock { (unmatched.get(each) else 0) == pantry[..at].count_of(each) }

    unmatched.increment(stock)
  }

  for at, lot in lots {
    invariant every each: Stock {
      (unmatched.get(each) else 0) == pantry.count_of(each) - lots_of(each, lots[..at])
    }

    :pantry(stock, first_day) = lot.origin else continue
    if first_day != week.first_day() { return false }
    unmatched.get_or_insert(stock, 0) -= 1
  }

  unmatched.all((_, count) => count == 0)
}

fn can_be_had(lot: Lot, food: Food, week: Week) -> Bool {
  :bought(purchase) = lot.origin else return true
  week.trips.has(purchase.day) and food.packages.has(purchase.package)
}

// These three leave out the days that have nothing.
fn by_day(days: [List<FoodAmount>], food: FoodId) -> Map<Day, Int> {
  claim every day, parts in days { (result.get(day) else 0) == total_of(parts, food) }
  claim every day: Day {
    if result.has(day) { 0 <= day < days.size }
  }

  var totals = Map<Day, Int>()
  for day, parts in days {
    total = parts.sum(part => if part.food == food { part.amount } else { 0 })
    if total > 0 { totals[day] = total }
  }

  totals
}

fn cooked_by_day(lots: [Lot]) -> Map<Day, Int> {
  claim every day: Day { (result.get(day) else 0) == cooked_on(lots, day) }

  var totals = Map<Day, Int>()
  for lot in lots {
    if lot.origin is :cooked(day, amount) { totals.get_or_insert(day, 0) += amount }
  }

  totals
}

fn drawn_by_day(lots: [Lot]) -> Map<Day, Int> {
  claim every day: Day { (result.get(day) else 0) == drawn_on(lots, day) }

  var totals = Map<Day, Int>()
  for lot in lots {
    for draw in lot.draws { totals.get_or_insert(draw.day, 0) += draw.amount }
  }

  totals
}
