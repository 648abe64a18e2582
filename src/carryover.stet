// What becomes of the food that's left at the end of the week.
import ./calendar { Day, days_in_week }
import ./cans { unstacked }
import ./catalog { FoodId }
import ./keeping_times { earlier, has_arrived, is_still_good }
import ./lots { Lot, has_spoiled }
import ./quantities { Amount }
import ./stock { Stock }

// The packages' dates are counted from the start of next week.
pub data Carryover { packages: List<Stock> = [], thrown_out: Amount = 0 }

pub fn Carryover.of(food: FoodId, lots: [Lot]) -> Carryover {
  // No food appears or vanishes, or becomes another food.
  claim result.packages.sum(stock => stock.amount) + result.thrown_out
    == lots.sum(lot => left_in(lot))
  claim every stock in result.packages { stock.food == food }

  // All that's no good next week is thrown out, and nothing else is.
  claim result.thrown_out
    == lots.sum(lot => if has_spoiled(lot, days_in_week) { left_in(lot) } else { 0 })

  var carryover = Carryover {}
  for lot in lots {
    if lot.is_finished() { continue }
    if lot.spoils_this_week() {
      carryover.thrown_out += lot.left
    } else {
      carryover.packages.append(unstacked(lot, carried_stock(lot, food)))
    }
  }

  carryover
}

spec fn left_in(lot: Lot) -> Int {
  if lot.is_finished() { 0 } else { lot.left }
}

// What's left, as next week's pantry has it. Its dates are counted from the start of that week.
fn carried_stock(lot: Lot, food: FoodId) -> Stock {
  require lot.left > 0
  claim result.food == food and result.amount == lot.left

  // It's good on just the same days as before, whichever later dinner opens or thaws it.
  claim every first_use: Day, day: Day {
    if has_arrived(lot.origin, first_use + days_in_week)
        and (lot.first_use() else 0) <= first_use + days_in_week {
      is_still_good(:pantry(result, 0), lot.keeping, first_use, day) == is_still_good(
        lot.origin,
        lot.keeping,
        lot.first_use() else (first_use + days_in_week),
        day + days_in_week,
      )
    }
  }

  // What was thawed doesn't go back in the freezer, and what wasn't still has to be thawed.
  claim result.history.is_frozen == (lot.origin.is_frozen() and lot.draws.size == 0)

  var history = lot.origin.history()
  if not history.is_frozen {
    if history.thawed is none { history.opened = earlier(history.opened, lot.first_use()) }
  } else if lot.first_use() is some(day) {
    history.is_frozen = false
    history.thawed = day
  }

  Stock { food, amount: lot.left, history: history.from_next_week() }
}

// Carrying a lot over doesn't move its last day.
pub proof fn carrying_keeps_the_last_day(lot: Lot, food: FoodId) {
  require lot.left > 0
  claim match (
    Lot.new(:pantry(carried_stock(lot, food), 0), lot.keeping).last_day(),
    lot.last_day(),
  ) {
    (some(carried), some(last)) => carried + days_in_week == last
    (none, none) => true
    else => false
  }
}
