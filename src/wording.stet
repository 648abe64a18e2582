// How the printed plan tells one lot of a food from another.
import ./calendar { Calendar, Day }
import ./lots { Lot }
import ./stock { History }

pub fn source_text(calendar: Calendar, lot: Lot) -> Text {
  match lot.origin {
    :pantry(stock, _) => pantry_text(calendar, stock.history)
    :bought(purchase) => "bought {calendar.text(purchase.day)}"
    :cooked(day, _) => "cooked {calendar.text(day)}"
  }
}

fn pantry_text(calendar: Calendar, history: History) -> Text {
  var text: Text = "pantry"
  if history.since is some(day) { text.add(", from {calendar.text(day)}") }
  if history.opened is some(day) and history.opened != history.since {
    text.add(", opened {calendar.text(day)}")
  }

  if history.thawed is some(day) { text.add(", thawed {calendar.text(day)}") }
  if history.use_by is some(day) { text.add(", use by {calendar.text(day)}") }
  text
}

// Packages with the same dates keep for different times once dinners have opened or thawed them.
// `is_frozen` and `is_sealed` are how the package is before `first_use`.
pub data Condition { first_use: Day?, is_frozen: Bool, is_sealed: Bool }

pub fn Condition.of(lot: Lot, first_use: Day?) -> Condition {
  is_sealed = match lot.origin {
    :pantry(stock, _) => stock.history.is_sealed()
    :bought(_) => true
    :cooked(_, _) => false
  }

  Condition { first_use, is_frozen: lot.origin.is_frozen(), is_sealed }
}

// What follows the source, to tell this package from `others`.
pub fn Condition.text(self, calendar: Calendar, others: [Condition] = []) -> Text {
  match @first_use {
    some(day) if @is_frozen => ", thawed for {calendar.weekday(day)}"
    some(day) if @is_sealed => ", opened for {calendar.weekday(day)}"
    // An open package that wasn't frozen either could be "never frozen" too.
    none if @is_sealed and others.any(other => not other.is_frozen and not other.is_sealed) =>
      ", unopened"
    _ if not @is_frozen and others.any(other => other.is_frozen) => ", never frozen"
    none if @is_sealed => ", unopened"
    else => ""
  }
}

// "2 x 1 lb", or just "1 lb" for one package.
pub fn with_count(count: Int, package: Str) -> Text {
  if count == 1 { package } else { "{count} x {package}" }
}
