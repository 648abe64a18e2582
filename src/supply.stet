// How to cover one food's needs for the week: what to use first, what to buy, and when.
import ./calendar { Day, days_in_week }
import ./catalog { Food, Package }
import ./lots { Draw, Lot }
import ./origins { Purchase }
import ./quantities { Amount, parts_per_unit }
import ./reordering { drawn_in_any_order }
import ./stock { Stock }
import ./thawing { is_no_worse, with_least_spoiled }
import ./week { Week }

// How much of one food each day's dinner takes, and how much it leaves.
pub data Flow {
  needed: [Amount; days_in_week] = [0; days_in_week],
  cooked: [Amount; days_in_week] = [0; days_in_week],
}

pub data Shortage { day: Day }

// A small package can be best for tonight and a large one best for the week, so both are tried.
type Habit = least_surplus | always(Package)

// `stock` is this food's part of the pantry.
pub fn supply(food: Food, stock: [Stock], week: Week, flow: Flow) -> List<Lot> {
  // Choosing what to thaw never leaves a dinner short, or buys or loses more.
  claim if usual_supply(food, stock, week, flow) returns baseline {
    succeeds and is_no_worse(result, baseline.lots)
  }

  UsualSupply { lots, at_home, is_rationed } = usual_supply(food, stock, week, flow)
  with_least_spoiled(lots, at_home, reordered => {
    day_by_day(food, reordered, week.trips, flow) catch _ {
      // Rationing can put the store ahead of the freezer, so it isn't begun just to spoil less.
      if not is_rationed { return [] }
      rationed(food, reordered, week.trips, flow) catch _ { [] }
    }
  })
}

// `at_home` is the pantry before any dinner, in the usual order.
pub data UsualSupply { lots: List<Lot>, at_home: List<Lot>, is_rationed: Bool }

// Thaws what expires first, and then what's smallest, however well it fits.
pub fn usual_supply(food: Food, stock: [Stock], week: Week, flow: Flow) -> UsualSupply {
  var at_home = stock.map(item => Lot.new(:pantry(item, week.first_day()), food.keeping))
  at_home.sort_by(lot => (lot.last_day() else Int.max_value(), lot.left))
  var is_rationed = false
  var supplies = day_by_day(food, at_home, week.trips, flow) catch _ {
    is_rationed = true
    rationed(food, at_home, week.trips, flow)
  }

  UsualSupply { lots: supplies.remove(0), at_home, is_rationed }
}

// The days that no trip can supply have the first pick of what's at home, and the others follow.
fn rationed(food: Food, at_home: [Lot], trips: [Day], flow: Flow) -> List<List<Lot>> {
  var first = flow, others = Flow {}
  for day in 0..days_in_week {
    if can_buy_for(food, trips, day) { others.needed[day] = replace(edit first.needed[day], 0) }
  }

  day_by_day(food, without_store(food, at_home, first), trips, others)
}

fn without_store(food: Food, at_home: [Lot], flow: Flow) -> List<Lot> {
  supply_by(:least_surplus, food, at_home, [], flow) catch shortage {
    untouched = supply_by(:least_surplus, food, at_home, [], Flow { cooked: flow.cooked })
    drawn_in_any_order(untouched, flow.needed) else fail shortage
  }
}

// A supply for each habit that works, with the best first.
fn day_by_day(food: Food, at_home: [Lot], trips: [Day], flow: Flow) -> List<List<Lot>> {
  var supplies: List<List<Lot>> = [supply_by(:least_surplus, food, at_home, trips, flow)]
  if food.packages.size < 2 or supplies[0].all(lot => lot.origin is not :bought(_)) {
    return supplies
  }

  for package in food.packages {
    supplies.push(supply_by(:always(package), food, at_home, trips, flow) catch _ { continue })
  }

  supplies.sort_by(lots => rank(food, lots))
  supplies
}

// Less waste is better, and then fewer packages.
fn rank(food: Food, lots: [Lot]) -> (F64, Int) {
  (waste(food, lots), lots.sum(lot => if lot.origin is :bought(bought) { bought.count } else { 0 }))
}

fn supply_by(habit: Habit, food: Food, at_home: [Lot], trips: [Day], flow: Flow) -> List<Lot> {
  var lots = copy at_home
  for day in 0..days_in_week {
    var short = flow.needed[day]
    if short > 0 { lots.sort_by(lot => urgency(lot)) }
    for edit lot in lots {
      if short == 0 { break }
      short -= draw_spare(edit lot, day, short)
    }

    if short > 0 {
      for purchase in purchases(habit, food, trips, day, short) {
        var lot = Lot.new(:bought(purchase), food.keeping)
        short -= lot.draw(day, short)
        lots.push(lot)
      }
    }

    if short > 0 { fail Shortage { day } }
    if flow.cooked[day] > 0 {
      lots.push(Lot.new(:cooked(day, flow.cooked[day]), food.keeping))
    }
  }

  lots
}

pub fn can_buy_for(food: Food, trips: [Day], day: Day) -> Bool {
  food.packages.any(package => offer(food, package, trips, day) is not none)
}

// Takes what the lot can give on that day without failing a later dinner that already counts on it.
fn draw_spare(edit lot: Lot, day: Day, wanted: Amount) -> Amount {
  if lot.is_finished() { return 0 }
  if lot.draws.all(draw => draw.day <= day) { return lot.draw(day, wanted) }

  // Opening it sooner may end its time sooner, so every draw is made again.
  amount = min(wanted, lot.left)
  var redone = Lot.new(lot.origin, lot.keeping)
  for draw in (lot.draws + [Draw { day, amount }]).sorted_by(each => each.day) {
    if redone.draw(draw.day, draw.amount) < draw.amount { return 0 }
  }

  lot = redone
  amount
}

// What spoils first is used first, and then what's open. The freezer comes last, and its lots tie,
// so that sorting keeps the order that was chosen for thawing them.
pub fn urgency(lot: Lot) -> (Bool, Day, Bool, Int) {
  if is_still_frozen(lot) { return (true, 0, true, 0) }
  (false, lot.last_day() else Int.max_value(), lot.draws.is_empty(), lot.left)
}

// The lots at home that a cook would reach for first on that day, but has to leave for later. If
// all of the dinner's food is from the store, the list already shows that.
pub fn kept_back(lots: [Lot], day: Day) -> List<Lot> {
  used = lots.filter(lot => lot.is_used_on(day)).map(lot => lot.as_of(day))
  if used.all(lot => lot.origin is :bought(_)) { return [] }
  is_buying = used.any(lot => lot.origin is :bought(_) and lot.draws.is_empty())
  least_urgent = used.map(lot => urgency(lot)).max() else panic("a lot is used")
  lots.filter(lot => {
    found = lot.as_of(day)
    lot.draws.any(draw => draw.day > day)
      and is_at_hand(found, day)
      and (is_buying or urgency(found) < least_urgent)
  })
}

fn is_at_hand(lot: Lot, day: Day) -> Bool {
  lot.origin is not :bought(_) and lot.is_usable(day) and not is_still_frozen(lot)
}

fn is_still_frozen(lot: Lot) -> Bool { lot.draws.is_empty() and lot.origin.is_frozen() }

// Returns nothing if the store can't supply the food for that day.
fn purchases(habit: Habit, food: Food, trips: [Day], day: Day, short: Amount) -> List<Purchase> {
  offers = food.packages
    .filter(package => habit is not :always(_) or habit == :always(package))
    .filter_map(package => offer(food, package, trips, day))
  mixes(offers, short).min_by(mix => {
    (mix.sum(part => part.count * part.package.size), mix.sum(part => part.count))
  }) else []
}

// One package from the latest trip that will do. It's frozen at home only if it wouldn't keep.
fn offer(food: Food, package: Package, trips: [Day], day: Day) -> Purchase? {
  for is_frozen_at_home in [false, true] {
    for trip in reverse trips {
      purchase = Purchase { day: trip, package, count: 1, is_frozen_at_home }
      if Lot.new(:bought(purchase), food.keeping).is_usable(day) { return purchase }
    }
  }

  none
}

// Ways to cover `short` with one size, or with most of it in one size and the rest in another.
// In each of them every package has to be opened.
fn mixes(offers: [Purchase], short: Amount) -> List<List<Purchase>> {
  var found = List<List<Purchase>>()
  for first in offers {
    found.push([Purchase { ..first, count: short.ceil_div(first.package.size) }])
    most = (short - 1) / first.package.size
    for count in max(most - 3, 1)..=most {
      rest = short - count * first.package.size
      for second in offers {
        if second == first { continue }
        found.push([
          Purchase { ..first, count },
          Purchase { ..second, count: rest.ceil_div(second.package.size) },
        ])
      }
    }
  }

  found
}

// Roughly how many packages' worth will be thrown out. Half a bunch of cilantro is 0.5.
pub fn waste(food: Food, lots: [Lot]) -> F64 {
  var total = 0.0
  for lot in lots {
    total += F64(lot.left) / one_package(food, lot) * risk(lot.last_day())
  }

  total
}

fn one_package(food: Food, lot: Lot) -> F64 {
  if food.kind is :servings { return 4.0 * F64(parts_per_unit) }
  F64(food.packages.map(package => package.size).min() else lot.origin.amount())
}

// What outlasts the week may still be eaten, and the longer it keeps, the likelier that is.
fn risk(last_day: Day?) -> F64 {
  days_to_spare = (last_day else return 0.02) - (days_in_week - 1)
  if days_to_spare <= 0 {
    1.0
  } else if days_to_spare <= 7 {
    0.6
  } else if days_to_spare <= 30 {
    0.15
  } else {
    0.02
  }
}
