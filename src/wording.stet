// How the printed plan tells one lot of a food from another.
import ./calendar { Calendar }
import ./lots { Lot }
import ./pantry { History }

pub fn source_text(calendar: Calendar, lot: Lot) -> Text {
  match lot.origin {
    :pantry(stock, _) => pantry_text(calendar, stock.history)
    :bought(purchase) => "bought {calendar.text(purchase.day)}"
    :cooked(day, _) => "cooked {calendar.text(day)}"
  }
}

fn pantry_text(calendar: Calendar, history: History) -> Text {
  var text: Text = "pantry"
  if history.since is some(day) { text.add(", from {calendar.text(day)}") }
  if history.opened is some(day) and history.opened != history.since {
    text.add(", opened {calendar.text(day)}")
  }

  if history.thawed is some(day) { text.add(", thawed {calendar.text(day)}") }
  if history.use_by is some(day) { text.add(", use by {calendar.text(day)}") }
  text
}

// What comes before the amount, where several packages share a line.
pub fn times_text(copies: Int) -> Text {
  if copies == 1 { "" } else { "{copies} x " }
}
