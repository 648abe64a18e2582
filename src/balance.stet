// What a food's lots add up to over the week.
import ./lots { Lot, total_added }
import ./origins { Origin }

pub data Balance { pantry: Int, bought: Int, cooked: Int, used: Int, left: Int }

pub fn Balance.of(lots: [Lot]) -> Balance {
  claim result.pantry + result.bought + result.cooked == result.used + result.left
  claim result.pantry
    == lots.sum(lot => if lot.origin is :pantry(stock, _) { stock.amount } else { 0 })
  claim result.bought == lots.sum(lot => whole_packages(lot.origin))
  claim result.cooked == lots.sum(lot => if lot.origin is :cooked(_, amount) { amount } else { 0 })
  claim result.used
    == lots.sum(lot => lot.draws.sum(draw => draw.amount) + total_added(lot.additions))
  claim result.left == lots.sum(lot => lot.left) and result.left >= 0

  var balance = Balance { pantry: 0, bought: 0, cooked: 0, used: 0, left: 0 }
  for lot in lots {
    match lot.origin {
      :pantry(_, _) => balance.pantry += lot.origin.amount()
      :bought(_) => balance.bought += lot.origin.amount()
      :cooked(_, _) => balance.cooked += lot.origin.amount()
    }

    balance.used += lot.draws.sum(draw => draw.amount)
    balance.used += lot.additions.sum(addition => addition.count * addition.amount)
    balance.left += lot.left
  }

  balance
}

spec fn whole_packages(origin: Origin) -> Int {
  if origin is :bought(purchase) { purchase.count * purchase.package.size } else { 0 }
}
