// What becomes of the food that's left at the end of the week.
import ./calendar { days_in_week }
import ./catalog { FoodId }
import ./lots { Lot, has_spoiled }
import ./pantry { Stock }
import ./quantities { Amount }

// The packages' dates are counted from the start of next week.
pub data Carryover { packages: List<Stock> = [], thrown_out: Amount = 0 }

pub fn Carryover.of(food: FoodId, lots: [Lot]) -> Carryover {
  // No food appears or vanishes, or becomes another food.
  claim result.packages.sum(stock => stock.amount) + result.thrown_out
    == lots.sum(lot => left_in(lot))
  claim every stock in result.packages { stock.food == food }

  // All that's no good next week is thrown out, and nothing else is.
  claim result.thrown_out
    == lots.sum(lot => if has_spoiled(lot, days_in_week) { left_in(lot) } else { 0 })

  var carryover = Carryover {}
  for lot in lots {
    if lot.is_finished() { continue }
    if lot.last_day() is some(day) and day < days_in_week {
      carryover.thrown_out += lot.left
    } else {
      carryover.packages.push(lot.carried(food))
    }
  }

  carryover
}

spec fn left_in(lot: Lot) -> Int {
  if lot.is_finished() { 0 } else { lot.left }
}
