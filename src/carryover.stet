// What becomes of the food that's left at the end of the week.
import ./calendar { days_in_week }
import ./catalog { FoodId }
import ./lots { Lot, has_spoiled }
import ./pantry { Stock, max_packages_per_line }
import ./quantities { Amount }

// The packages' dates are counted from the start of next week.
pub data Carryover { packages: List<Stock> = [], thrown_out: Amount = 0 }

pub fn Carryover.of(food: FoodId, lots: [Lot]) -> Carryover {
  // No food appears or vanishes, or becomes another food.
  claim result.packages.sum(stock => stock.amount) + result.thrown_out
    == lots.sum(lot => left_in(lot))
  claim every stock in result.packages { stock.food == food }

  // All that's no good next week is thrown out, and nothing else is.
  claim result.thrown_out
    == lots.sum(lot => if has_spoiled(lot, days_in_week) { left_in(lot) } else { 0 })

  var carryover = Carryover {}
  for lot in lots {
    if lot.is_finished() { continue }
    if lot.spoils_this_week() {
      carryover.thrown_out += lot.left
    } else {
      carryover.packages.append(packages_in(lot, food))
    }
  }

  carryover
}

// Where "3 cans" were one lot, only the can that dinners were on gains an "opened" date.
fn packages_in(lot: Lot, food: FoodId) -> List<Stock> {
  require lot.left > 0
  claim result.sum(stock => stock.amount) == lot.left
  claim every stock in result { stock.food == food }

  together = lot.carried(food)
  :pantry(entered, _) = lot.origin else return [together]
  if entered.piece is none or lot.draws.is_empty() { return [together] }
  remainders = lot.remainders()
  if remainders.sum(part => part.count) > max_packages_per_line { return [together] }

  untouched = entered.history.from_next_week()
  var packages = List<Stock>()
  for at, part in remainders {
    invariant packages.sum(stock => stock.amount)
      == remainders[..at].sum(done => done.count * done.amount)

    history = if part.last_use is none { untouched } else { together.history }
    packages.grow_by(part.count, Stock { food, amount: part.amount, history })
  }

  packages
}

spec fn left_in(lot: Lot) -> Int {
  if lot.is_finished() { 0 } else { lot.left }
}
