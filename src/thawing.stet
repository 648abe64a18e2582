// Which of the pantry's frozen packages to thaw. Dinners take them in the order of their lots, and
// only as needed, so trying every order tries every choice.
import ./calendar { days_in_week }
import ./lots { Lot, has_spoiled }
import ./quantities { negligible, parts_per_unit }

// Five packages have 120 orders. With more, the usual one is kept.
const max_packages = 5

// `spoiled` is what's thawed and not eaten this week, even if it's carried over, and what expires
// in the freezer. `lost` adds the fresh food that expires.
data Losses { bought: Int = 0, spoiled: Int = 0, lost: Int = 0 }

fn Losses.of(lots: [Lot]) -> Losses {
  claim result.bought == total_bought(lots) and result.lost == total_lost(lots)

  var losses = Losses {}
  for lot in lots {
    if lot.origin is :bought(_) { losses.bought += lot.origin.amount() }
    is_frozen = lot.origin.is_frozen()
    if lot.spoils_this_week() or (is_frozen and not lot.draws.is_empty()) {
      losses.lost += lot.left
      if is_frozen { losses.spoiled += lot.left }
    }
  }

  losses
}

fn Losses.are_within(self, limit: Losses) -> Bool {
  @bought - limit.bought <= negligible and @lost - limit.lost <= negligible
}

spec fn total_bought(lots: [Lot]) -> Int {
  lots.sum(lot => if lot.origin is :bought(bought) {
    bought.count * bought.package.size
  } else {
    0
  })
}

// What's left of the lots that were thawed, or that are no good on the day after the week.
spec fn total_lost(lots: [Lot]) -> Int {
  lots.sum(lot => {
    is_thawed = lot.origin.is_frozen() and lot.draws.size > 0
    if is_thawed or has_spoiled(lot, days_in_week) { lot.left } else { 0 }
  })
}

pub spec fn is_no_worse(lots: [Lot], usual: [Lot]) -> Bool {
  (total_bought(lots) - total_bought(usual)) * 1_000_000 < parts_per_unit
    and (total_lost(lots) - total_lost(usual)) * 1_000_000 < parts_per_unit
}

// `usual` is the supply that takes `at_home` in its own order. `supplies` gives those for another
// order, with the best way of shopping first.
pub fn with_least_spoiled(
  take usual: List<Lot>,
  at_home: [Lot],
  supplies: fn([Lot]) -> List<List<Lot>>,
) -> List<Lot> {
  claim is_no_worse(result, old usual)

  frozen = at_home.filter(lot => can_be_thawed(lot))
  if frozen.size < 2 or frozen.size > max_packages { return usual }

  limit = Losses.of(usual)
  var best = usual, least = limit.spoiled
  for order in orders_of(frozen)[1..] {
    if least <= negligible { break }
    reordered = at_home.filter(lot => not can_be_thawed(lot)) + order.map(at => frozen[at])
    found = supplies(reordered)
    lots = found.first_where(each => Losses.of(each).are_within(limit)) else continue
    spoiled = Losses.of(lots).spoiled
    if least - spoiled > negligible {
      best = lots
      least = spoiled
    }
  }

  best
}

fn can_be_thawed(lot: Lot) -> Bool { lot.origin.is_frozen() and good_days(lot).has(true) }

// The day after the week tells whether it expires within the week.
fn good_days(lot: Lot) -> List<Bool> { List.filled_by(days_in_week + 1, day => lot.is_usable(day)) }

// Each order is a list of positions. The given order comes first, and then those nearest to it.
// Packages that would serve the week alike never change places.
fn orders_of(packages: [Lot]) -> List<List<Int>> {
  kinds = packages.map(lot => (lot.left, good_days(lot)))
  twins = List.filled_by(kinds.size, at => kinds[..at].find_last_where(kind => kind == kinds[at]))
  var orders: List<List<Int>> = [[]]
  for _ in packages {
    for start in replace(edit orders, []) {
      for next, twin in twins {
        if start.has(next) or (twin is some(earlier) and not start.has(earlier)) { continue }
        orders.push(start + [next])
      }
    }
  }

  orders
}
