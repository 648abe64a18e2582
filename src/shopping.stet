// The shopping list for each trip, by aisle.
import unicode
import ./calendar { Calendar, Day }
import ./catalog { Food, FoodId, Package }
import ./household { Household }
import ./lots { Lot }
import ./names
import ./plan { Plan }
import ./quantities { Quantity }
import ./wording { with_count }

// One line of a list. `days` are those of the dinners that it's for.
type Item { package: Package, count: Int, days: List<Day> }

type Aisle { name: Text, rows: List<List<Text>> = [] }

// Aisles and foods come in the order in which they were entered, which can be the walk through the
// store.
pub fn shopping_text(household: Household, plan: Plan, trip: Day) -> Text {
  calendar = household.week.calendar
  var aisles = Map<Text, Aisle>()
  for id: FoodId, food in household.catalog.foods {
    edit aisle = aisles.get_or_insert(names.key(food.aisle), Aisle { name: food.aisle })
    for item in items_to_buy(plan.lots[id], trip) { aisle.rows.push(item.row(food, calendar)) }
  }

  var rows = List<List<Text>>()
  for _, aisle in aisles {
    if not aisle.rows.is_empty() { rows.push([aisle.name]) }
    rows.extend(aisle.rows)
  }

  if rows.is_empty() { rows.push(["Nothing to buy"]) }
  "SHOPPING ON {calendar.text(trip).upper_ascii()}\n{unicode.format_table(rows, [])}"
}

// Gathers one food's packages of each size into a line.
fn items_to_buy(lots: [Lot], trip: Day) -> List<Item> {
  // The list has every package that the plan buys on this trip, and no other.
  claim result.sum(item => item.count * item.package.size) == lots.sum(lot => bought_on(lot, trip))
  claim every package: Package {
    result.sum(item => if item.package == package { item.count } else { 0 })
      == lots.sum(lot => count_bought(lot, trip, package))
  }

  var items = List<Item>()
  for lot in lots {
    :bought(purchase) = lot.origin else continue
    if purchase.day != trip { continue }
    days = lot.draws.map(draw => draw.day)
    if edit items.first_where(item => item.package == purchase.package) is some(same) {
      same.count += purchase.count
      same.days.append(days)
    } else {
      items.push(Item { package: purchase.package, count: purchase.count, days })
    }
  }

  items
}

spec fn bought_on(lot: Lot, trip: Int) -> Int {
  if lot.origin is :bought(purchase) and purchase.day == trip {
    purchase.count * purchase.package.size
  } else {
    0
  }
}

// Fresh and frozen packages differ, even at the same size.
spec fn count_bought(lot: Lot, trip: Int, package: Package) -> Int {
  :bought(purchase) = lot.origin else return 0
  if purchase.day == trip and purchase.package == package { purchase.count } else { 0 }
}

fn Item.row(self, food: Food, calendar: Calendar) -> List<Text> {
  var days = @days.sorted()
  days.dedup()
  [
    "  [ ] {food.name}{if @package.is_frozen { ", frozen" } else { "" }}",
    packages_text(@count, @package.label),
    "for {days.map(day => calendar.format("%a", day)).join(", ")}",
  ]
}

// "2 x 1 lb" isn't written as "2 lb", since the plan may open or freeze them separately.
pub fn packages_text(count: Int, label: Quantity) -> Text {
  if label.counts_things() and label.number == 1.0 {
    return Quantity { ..label, number: F64(count) }.text()
  }

  size = if label.is_plain_count() { "{label.text()}-pack" } else { label.text() }
  with_count(count, size)
}
