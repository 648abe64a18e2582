// What mustn't be added to a dinner, going by who eats it and by where its leftovers go.
import ./calendar { Day, days_in_week }
import ./catalog { FoodId }
import ./diet { forbidden_foods, is_tainted }
import ./household { Household }
import ./lots { Lot, has_spoiled }

// Nobody who can't eat the food is at that day's dinner, or can be served it through leftovers.
pub spec fn is_safe_to_add(
  household: Household,
  lots: SideTable<FoodId, List<Lot>>,
  food: FoodId,
  day: Int,
) -> Bool {
  decreases max(days_in_week - day, 0)

  if not (0 <= day < days_in_week) { return false }
  suits_diners(household, food, day) and every leftover: FoodId, _ in household.catalog.foods {
    lots.get(leftover) is some(own) and every lot in own {
      if is_cooked_on(lot, day) {
        suits_next_week(household, food, leftover, lot)
          and every draw in lot.draws { is_safe_to_add(household, lots, food, draw.day) }
      }
    }
  }
}

spec fn suits_diners(household: Household, food: FoodId, day: Int) -> Bool {
  every evening in household.week.evenings {
    if evening.day == day {
      every person in evening.people { not is_tainted(household, person, food) }
    }
  }
}

// Next week's pantry doesn't say what was added to a leftover, and anyone may be home then.
spec fn suits_next_week(household: Household, food: FoodId, leftover: FoodId, lot: Lot) -> Bool {
  lot.is_finished() or has_spoiled(lot, days_in_week) or every person in household.people {
    if is_tainted(household, person, food) { is_tainted(household, person, leftover) }
  }
}

// Has a set for each day of the week.
pub fn barred_foods(household: Household, lots: SideTable<FoodId, List<Lot>>) -> List<Set<FoodId>> {
  claim result.size == days_in_week
  claim every day in 0..days_in_week {
    every food: FoodId {
      result[day].has(food) == not is_safe_to_add(household, lots, food, day)
    }
  }

  var barred = List.filled(days_in_week, Set<FoodId>())
  for day in reverse 0..days_in_week {
    invariant barred.size == days_in_week
    invariant every done in day..days_in_week {
      every food: FoodId {
        barred[done].has(food) == not is_safe_to_add(household, lots, food, done)
      }
    }

    foods =
      forbidden_to_diners(household, day).union(barred_by_leftovers(household, lots, day, barred))
    prove every food: FoodId {
      if foods.has(food) { not is_safe_to_add(household, lots, food, day) }
    }

    prove every food: FoodId {
      if not foods.has(food) { is_safe_to_add(household, lots, food, day) }
    }

    barred[day] = foods
  }

  barred
}

// `barred` is only read for later days, since a leftover is eaten after it's cooked.
fn barred_by_leftovers(
  household: Household,
  lots: SideTable<FoodId, List<Lot>>,
  day: Day,
  barred: [Set<FoodId>],
) -> Set<FoodId> {
  claim every food: FoodId {
    (not result.has(food)) == every leftover: FoodId, _ in household.catalog.foods {
      lots.get(leftover) is some(own) and every lot in own {
        if is_cooked_on(lot, day) { may_hold(household, food, leftover, lot, barred) }
      }
    }
  }

  var foods = Set<FoodId>()
  for leftover: FoodId, _ in household.catalog.foods {
    foods.add_all(barred_from_lots(household, leftover, lots[leftover], day, barred))
  }

  foods
}

fn barred_from_lots(
  household: Household,
  leftover: FoodId,
  lots: [Lot],
  day: Day,
  barred: [Set<FoodId>],
) -> Set<FoodId> {
  claim every food: FoodId {
    (not result.has(food)) == every lot in lots {
      if is_cooked_on(lot, day) { may_hold(household, food, leftover, lot, barred) }
    }
  }

  var foods = Set<FoodId>()
  for at, lot in lots {
    invariant every food: FoodId {
      (not foods.has(food)) == every done in 0..at {
        if is_cooked_on(lots[done], day) { may_hold(household, food, leftover, lots[done], barred) }
      }
    }

    if lot.origin is :cooked(cooked_on, _) and cooked_on == day {
      foods.add_all(barred_from_lot(household, leftover, lot, barred))
    }
  }

  foods
}

spec fn is_cooked_on(lot: Lot, day: Int) -> Bool { lot.origin is :cooked(on, _) and on == day }

spec fn may_hold(
  household: Household,
  food: FoodId,
  leftover: FoodId,
  lot: Lot,
  barred: [Set<FoodId>],
) -> Bool {
  suits_next_week(household, food, leftover, lot)
    and every draw in lot.draws { is_allowed(barred, food, draw.day) }
}

spec fn is_allowed(barred: [Set<FoodId>], food: FoodId, day: Int) -> Bool {
  barred.get(day) is some(foods) and not foods.has(food)
}

fn barred_from_lot(
  household: Household,
  leftover: FoodId,
  lot: Lot,
  barred: [Set<FoodId>],
) -> Set<FoodId> {
  claim every food: FoodId {
    result.has(food) == not may_hold(household, food, leftover, lot, barred)
  }

  var foods = forbidden_next_week(household, leftover, lot)
  for at, draw in lot.draws {
    invariant every food: FoodId {
      (not foods.has(food))
        == (suits_next_week(household, food, leftover, lot)
          and every done in 0..at { is_allowed(barred, food, lot.draws[done].day) })
    }

    foods.add_all(barred[draw.day])
  }

  foods
}

fn forbidden_to_diners(household: Household, day: Day) -> Set<FoodId> {
  claim every food: FoodId { result.has(food) == not suits_diners(household, food, day) }

  var foods = Set<FoodId>()
  for evening in household.week.evenings {
    if evening.day != day { continue }
    for person in evening.people { foods.add_all(forbidden_foods(household, person)) }
  }

  foods
}

fn forbidden_next_week(household: Household, leftover: FoodId, lot: Lot) -> Set<FoodId> {
  claim every food: FoodId {
    result.has(food) == not suits_next_week(household, food, leftover, lot)
  }

  var foods = Set<FoodId>()
  if lot.is_finished() or lot.spoils_this_week() { return foods }
  for person in household.people {
    forbidden = forbidden_foods(household, person)
    if not forbidden.has(leftover) { foods.add_all(forbidden) }
  }

  foods
}
