// Writes the printout that a test expects, and picks apart the one that it gets. This calls none of
// the program's code, so the slow models can use it too.
import ./samples { weekdays }

// A trip, and so a reminder, may come three days before the week starts.
pub const first_day = -3

pub fn date_of(day: Int) -> Text { "{weekdays[day.floor_mod(7)][..3]} Jan {10 + day}" }

fn day_of(date: Str) -> Int? {
  day = (try (try date.cut_text(" Jan ").1).to_int()) - 10
  if date == date_of(day) { day } else { none }
}

// `dinners` has each dinner's day, and its lines with "; " between them.
pub fn printout(
  dinners: [(Int, Text)],
  trip: Str? = "SUN JAN 10",
  shopping: Str = "Nothing to buy",
  reminders: Str = "Nothing to thaw",
  left_over: Str = "Nothing that spoils soon",
) -> Text {
  var menu: Text = "DINNERS\n"
  for day in 0..7 {
    lines = dinners.first_where(dinner => dinner.0 == day)?.1 else "Nobody is home"
    menu.add("{date_of(day)}  {lines.replace("; ", "\n              ")}\n")
  }

  list = if trip is some(date) { "SHOPPING ON {date}\n{shopping}\n\n" } else { "" }
  "{menu}\n{list}REMINDERS\n{reminders}\n\nLEFT OVER\n{left_over}\n"
}

// A line below a heading. `day` is that of the date at its start, or else the last date above it.
// `cells` leaves that date out, and `line` is just as it was printed.
pub data Row { heading: Text, day: Int?, cells: List<Text>, line: Text }

pub fn rows_in(printed: Str) -> List<Row> {
  var rows = List<Row>()
  for part in printed.split_text("\n\n") {
    lines = part.lines()
    var day: Int? = none
    for line in lines[1..] {
      var cells =
        line.split_text("  ").filter(cell => not cell.is_blank()).map(cell => "{cell.trim()}")
      if day_of(cells[0]) is not none { day = day_of(cells.remove(0)) }
      rows.push(Row { heading: lines[0], day, cells, line })
    }
  }

  rows
}

// The cells of that day's rows below a heading. With no day, it's the rows that have none.
pub fn table_in(rows: [Row], heading: Str, day: Int? = none) -> List<List<Text>> {
  rows.filter(row => row.heading == heading and row.day == day).map(row => row.cells)
}

pub table Verb | words: Str {
  add          | "add the rest of the "
  freeze       | "Freeze "
  thaw         | "Thaw "
  avoid        | "Don't use the old "
  keep         | "Keep "
  save         | "Save "
}

// A line that reads "{verb}{food} ({amount}, {description}){ending}".
pub data Instruction {
  day: Int,
  verb: Verb,
  food: Text,
  amount: Text,
  description: Text,
  ending: Text,
}

// The "add the rest" lines and the reminders, in the order in which they're printed.
pub fn instructions_in(printed: Str) -> List<Instruction> {
  rows_in(printed).filter_map(row => row.instruction())
}

pub fn Row.instruction(self) -> Instruction? {
  text = @cells[0]
  verb = Verb.all.first_where(each => text.starts_with(each.words)) else {
    expect @heading != "REMINDERS" or text == "Nothing to thaw"
    return none
  }

  (food, some(rest)) = text.trim_prefix(verb.words).cut_text(" (") else panic("it has brackets")
  (inside, some(ending)) = rest.cut(')') else panic("its brackets close")
  (amount, description) = inside.cut_text(", ")
  day = @day else panic("it has a date")
  Instruction { day, verb, food, amount, description: description else "", ending }
}

// The size of each package in "8 oz", "2 x 4 oz" or "2 x 3 x 4 oz".
pub fn sizes_in(amount: Str) -> List<Text> {
  (count, some(rest)) = amount.cut_text(" x ") else return [amount]
  List.filled(whole_number(count), sizes_in(rest)).flat_map(sizes => sizes)
}

pub fn whole_number(text: Str) -> Int { text.to_int() else panic("it's a number") }
