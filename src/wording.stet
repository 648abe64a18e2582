// The words for where a package is from, and for how many there are.
import ./calendar { Calendar }
import ./lots { Lot }
import ./stock { History }

pub fn source_text(calendar: Calendar, lot: Lot) -> Text {
  match lot.origin {
    :pantry(stock, _) => pantry_text(calendar, stock.history)
    :bought(purchase) => "bought {calendar.text(purchase.day)}"
    :cooked(day, _) => "cooked {calendar.text(day)}"
  }
}

fn pantry_text(calendar: Calendar, history: History) -> Text {
  var text: Text = "pantry"
  if history.since is some(day) { text.add(", from {calendar.text(day)}") }
  if history.opened is some(day) and history.opened != history.since {
    text.add(", opened {calendar.text(day)}")
  }

  if history.thawed is some(day) { text.add(", thawed {calendar.text(day)}") }
  if history.use_by is some(day) { text.add(", use by {calendar.text(day)}") }
  text
}

// "2 x 1 lb", or just "1 lb" for one package.
pub fn with_count(count: Int, package: Str) -> Text {
  if count == 1 { package } else { "{count} x {package}" }
}
