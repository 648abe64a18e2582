// What's already in the cupboard, the refrigerator and the freezer.
import ./calendar { Calendar, read_date }
import ./cans { Entry, PackageCount }
import ./catalog { Catalog, Food, FoodTotals, Portion }
import ./cookbook { Cookbook }
import ./names
import ./outline { Line, Section }
import ./quantities { Invalid }
import ./servings { read_servings }
import ./stock { History, Stock }

spec fn is_dated_enough(stock: Stock, foods: [Food]) -> Bool {
  foods.get(Int(stock.food)) is some(food) and has_date_if_needed(stock.history, food)
}

spec fn has_date_if_needed(history: History, food: Food) -> Bool {
  history.since is not none
    or history.thawed is not none
    or history.use_by is not none
    or if history.is_frozen { food.keeping.frozen is none } else { food.keeping.fresh is none }
}

pub fn read_pantry(
  sections: [Section],
  calendar: Calendar,
  cookbook: Cookbook,
  edit catalog: Catalog,
) -> List<Stock> {
  // Nothing that can spoil gets in without a date, which would let it keep forever.
  claim if succeeds {
    every stock in result { is_dated_enough(stock, catalog.foods) }
  }

  var pantry = List<Stock>(), totals = FoodTotals {}
  for section in sections {
    if section.kind is not :pantry { continue }
    section.allow_only([], has_entries: true)
    for line in section.entries {
      for stock in read_stock(line, calendar, cookbook, edit catalog) {
        totals.add(stock.food, stock.amount, line)
        pantry.push(stock)
      }
    }
  }

  pantry
}

fn read_stock(
  line: Line,
  calendar: Calendar,
  cookbook: Cookbook,
  edit catalog: Catalog,
) -> List<Stock> {
  claim if succeeds {
    every stock in result { is_dated_enough(stock, catalog.foods) }
  }

  entry = read_entry(line, calendar, cookbook, edit catalog)
  food = catalog.foods[entry.portion.food]
  check_notes_suit(entry.history, food, line)
  check_has_dates(entry, food, line)
  line.read(_ => entry.packages(food))
}

// Reads a line such as "2 x 1 lb ground beef, frozen, bought 2026-12-20".
fn read_entry(line: Line, calendar: Calendar, cookbook: Cookbook, edit catalog: Catalog) -> Entry {
  (copies, rest) = line.read(text => leading_copies(text))
  (portion, notes) = read_portion(Line { ..line, text: rest }, cookbook, edit catalog)
  var history = History {}
  for note in notes {
    note.read(text => add_note(edit history, names.key(text), calendar))
  }

  Entry { copies, portion, history }
}

fn leading_copies(text: Str) -> (PackageCount, Text) {
  (count, some(after)) = text.cut(' ') else return (1, text)
  ("x" | "X" | "×", some(rest)) = after.cut(' ') else return (1, text)
  number = count.parse_digits(10) else return (1, text)
  (PackageCount.of(number) else fail Invalid { message: "expected 1 to 10,000 packages" }, rest)
}

// Returns it with the notes that follow it.
fn read_portion(line: Line, cookbook: Cookbook, edit catalog: Catalog) -> (Portion, List<Line>) {
  if read_servings(line, cookbook, edit catalog) is some(servings) { return servings }
  var items = line.items()
  first = items.remove(0)
  (first.read(text => catalog.portion(text, :supplied)), items)
}

fn add_note(edit history: History, note: Str, calendar: Calendar) {
  if note == "frozen" {
    history.is_frozen = true
    return
  }

  (label, date) = note.cut_last(' ')
  edit slot = match label {
    "bought" | "cooked" => history.since
    "opened" => history.opened
    "thawed" => history.thawed
    "use by" => history.use_by
    else => fail Invalid {
      message: "expected frozen, or a date after bought, cooked, opened, thawed or use by, "
        + "not \"{note}\"",
    }
  }

  if slot is not none {
    fail Invalid { message: "\"{note}\" repeats an earlier date" }
  }

  day = calendar.day_of(read_date(date else ""))
  if day > 0 and label != "use by" {
    fail Invalid { message: "\"{note}\" is after the week starts" }
  }

  slot = day

  // What was cooked at home has never been sealed.
  if label == "cooked" {
    history.is_cooked = true
    add_note(edit history, "opened {date else ""}", calendar)
  }
}

fn check_notes_suit(history: History, food: Food, line: Line) {
  if food.kind is :servings {
    if not history.is_cooked { fail line.mistake("spare servings need a \"cooked\" date") }
    if history.is_frozen or history.thawed is not none {
      fail line.mistake("spare servings can't be frozen or thawed")
    }
  }

  if history.is_frozen { food.check_can_freeze(line) }
  if history.thawed is none { return }
  if history.is_frozen {
    fail line.mistake("food can't be both \"frozen\" and \"thawed\"")
  }

  if food.keeping.thawing is none {
    fail line.mistake("\"{food.name}\" has no \"thaws:\" line, so it can't be \"thawed\"")
  }
}

fn check_has_dates(entry: Entry, food: Food, line: Line) {
  claim if succeeds { has_date_if_needed(entry.history, food) }

  if entry.needs_opened_date(food) {
    fail line.mistake(
      "part of a package isn't sealed, so put the open package on its own line, "
        + "with an \"opened\" date"
    )
  }

  History { since, thawed, use_by, is_frozen, .. } = entry.history
  keeping_time = if is_frozen { food.keeping.frozen } else { food.keeping.fresh }
  if keeping_time is not none and (since else thawed else use_by) is none {
    fail line.mistake(
      "\"{food.name}\" can spoil, so add a \"use by\", \"bought\" or \"cooked\" date"
    )
  }
}
