// Where a lot of food comes from: the pantry, the store or one of the week's dinners.
import ./calendar { Day }
import ./catalog { Package }
import ./quantities { Amount }
import ./stock { History, Stock }

pub type Origin =
  | pantry(stock: Stock, first_day: Day)
  | bought(Purchase)
  | cooked(day: Day, amount: Amount)

// These packages are all opened on the same evening.
pub data Purchase { day: Day, package: Package, count: Count, is_frozen_at_home: Bool = false }

pub type Count = Int where it >= 1

pub spec fn supplied(origin: Origin) -> Int {
  match origin {
    :pantry(stock, _) => stock.amount
    :bought(purchase) => purchase.count * purchase.package.size
    :cooked(_, amount) => amount
  }
}

pub fn Origin.amount(self) -> Amount {
  claim result == supplied(self)

  match self {
    :pantry(stock, _) => stock.amount
    :bought(purchase) => purchase.count * purchase.package.size
    :cooked(_, amount) => amount
  }
}

pub fn Origin.history(self) -> History {
  match self {
    :pantry(stock, _) => stock.history
    :bought(purchase) => History {
      since: purchase.day,
      is_frozen: purchase.package.is_frozen or purchase.is_frozen_at_home,
    }
    :cooked(day, _) => History { since: day, opened: day, is_cooked: true }
  }
}

pub fn Origin.is_frozen(self) -> Bool {
  claim result == match self {
    :pantry(stock, _) => stock.history.is_frozen
    :bought(purchase) => purchase.package.is_frozen or purchase.is_frozen_at_home
    :cooked(_, _) => false
  }

  @history().is_frozen
}
