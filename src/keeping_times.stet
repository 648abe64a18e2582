// When food can be used. The spec functions state the keeping times as the rules give them, and the
// claims in lots.stet hold the two calculations that follow them to those rules.
import ./calendar { Day, Days }
import ./catalog { Keeping }
import ./origins { Origin }
import ./stock { History }

pub spec fn has_arrived(origin: Origin, day: Int) -> Bool {
  match origin {
    :pantry(stock, first_day) => day >= first_day
      and day >= (stock.history.since else day)
      and day >= (stock.history.thawed else day)
    :bought(purchase) => day >= purchase.day
    :cooked(cooked_on, _) => day > cooked_on
  }
}

pub spec fn is_within(limit: Days?, start: Int, day: Int) -> Bool {
  if limit is some(days) { day - start <= days } else { true }
}

// Every keeping time that applies has to hold, whichever ends first.
pub spec fn is_still_good(origin: Origin, keeping: Keeping, first_use: Int, day: Int) -> Bool {
  match origin {
    :pantry(stock, _) => {
      history = stock.history

      // What's open was bought by then, whether or not the day of purchase was entered.
      opened = min(history.opened else first_use, first_use)
      had_by = min(history.since else opened, opened)
      is_dated_well = day <= (history.use_by else day)
      is_dated_well
        and if history.is_frozen {
          keeps_from_freezer(keeping, had_by, first_use, day)
        } else if history.thawed is some(ready) {
          keeps_from_freezer(keeping, min(had_by, ready), ready, day)
        } else {
          keeps_unfrozen(keeping, had_by, opened, day)
        }
    }
    :bought(purchase) => if purchase.package.is_frozen or purchase.is_frozen_at_home {
      keeps_from_freezer(keeping, purchase.day, first_use, day)
    } else {
      keeps_unfrozen(keeping, purchase.day, first_use, day)
    }
    // Homemade stock isn't sealed as a carton is.
    :cooked(cooked_on, _) => keeps_unfrozen(keeping, cooked_on, cooked_on, day)
  }
}

spec fn keeps_unfrozen(keeping: Keeping, since: Int, opened: Int, day: Int) -> Bool {
  is_within(keeping.fresh, since, day) and is_within(keeping.opened, opened, day)
}

spec fn keeps_from_freezer(keeping: Keeping, since: Int, first_use: Int, day: Int) -> Bool {
  is_within(keeping.frozen, since, day)
    and is_within(keeping.opened, first_use, day)
    and day - first_use <= keeping.thawed
}

pub spec fn lasts_open(origin: Origin, keeping: Keeping, from: Int, to: Int) -> Bool {
  is_thawed =
    origin.is_frozen() or (origin is :pantry(stock, _) and stock.history.thawed is not none)
  is_within(keeping.opened, from, to)
    and is_within(if is_thawed { keeping.thawed } else { keeping.fresh }, from, to)
}

// Food that's frozen at home has to stay in for a night, or it would just be sitting in the fridge.
pub spec fn has_time_to_thaw(origin: Origin, keeping: Keeping, first_use: Int) -> Bool {
  match origin {
    :pantry(stock, _) => not stock.history.is_frozen
      or (keeping.thawing is some(days) and has_arrived(origin, first_use - days))
    :bought(purchase) => if purchase.is_frozen_at_home {
      keeping.thawing is some(days) and first_use - days > purchase.day
    } else {
      not purchase.package.is_frozen
        or (keeping.thawing is some(days) and first_use - days >= purchase.day)
    }
    :cooked(_, _) => true
  }
}

pub spec fn can_leave_freezer(origin: Origin, day: Int) -> Bool {
  match origin {
    :pantry(stock, _) => stock.history.is_frozen and has_arrived(origin, day)
    :bought(purchase) if purchase.is_frozen_at_home => day > purchase.day
    :bought(purchase) => purchase.package.is_frozen and day >= purchase.day
    :cooked(_, _) => false
  }
}

// The first day on which it can be cooked, or else taken out of the freezer.
pub fn first_day_at_hand(origin: Origin) -> Day {
  match origin {
    :pantry(stock, first_day) => {
      History { since, thawed, .. } = stock.history
      max(first_day, max(since else first_day, thawed else first_day))
    }
    :bought(purchase) => if purchase.is_frozen_at_home { purchase.day + 1 } else { purchase.day }
    :cooked(day, _) => day + 1
  }
}

// `first_use` is the dinner that opens or thaws the food. Returns none if it keeps forever.
pub fn last_good_day(origin: Origin, keeping: Keeping, first_use: Day?) -> Day? {
  history = origin.history()
  opened = earlier(history.opened, first_use)
  start = earlier(history.since, opened)
  (since_start, since_use) = if history.is_frozen or history.thawed is not none {
    ready = if history.is_frozen { first_use } else { history.thawed }
    (
      end_of(keeping.frozen, earlier(start, ready)),
      earlier(end_of(keeping.opened, ready), end_of(keeping.thawed, ready)),
    )
  } else {
    (end_of(keeping.fresh, start), end_of(keeping.opened, opened))
  }

  earlier(history.use_by, earlier(since_start, since_use))
}

fn end_of(limit: Days?, start: Day?) -> Day? { (try start) + (try limit) }

pub fn earlier(one: Day?, other: Day?) -> Day? {
  if one is some(a) and other is some(b) { min(a, b) } else { one else other }
}
