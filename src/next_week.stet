// The file that `--next` prints: the pantry and the recent dinners, once the plan has been
// followed.
import ./calendar { Calendar, days_in_week }
import ./cans { max_packages_per_line }
import ./carryover { Carryover }
import ./catalog { Catalog, FoodId, Keeping }
import ./eaten { Dinner, days_remembered }
import ./household { Household }
import ./lots { Lot }
import ./outline { Source, sections }
import ./pantry { read_pantry }
import ./plan { Plan }
import ./quantities { Amount, negligible }
import ./stock { History, Stock }
import ./wording { with_count }

// A week of dinners can leave this many parts of rounding in a package, and a simple fraction is
// written without them. All of a food's lines together are off by under a millionth of a unit.
const slack_per_package = 16
const slack_per_food = negligible / 2

// No pantry would accept what's left of this food.
pub data CannotCarry { food: Text }

// Each line is read back as next week will read it, which takes that week's calendar and a catalog
// to edit.
type PantryWriter { household: read Household, calendar: Calendar, catalog: Catalog }

pub fn next_week_text(household: Household, plan: Plan) -> Text {
  calendar = household.week.calendar.next_week()
  var writer = PantryWriter { household, calendar, catalog: household.catalog }
  var pantry = List<Text>()
  for id: FoodId, _ in household.catalog.foods {
    pantry.append(writer.food_lines(id, plan.lots[id]))
  }

  "{section_text("pantry", pantry)}\n{section_text("eaten", eaten_lines(household, plan))}"
}

fn section_text(heading: Str, lines: [Text]) -> Text {
  "{heading}\n{lines.map(line => "  {line}\n").join("")}"
}

fn eaten_lines(household: Household, plan: Plan) -> List<Text> {
  var dinners = household.eaten.filter(dinner => dinner.day >= days_in_week - days_remembered)
  for at, evening in household.week.evenings {
    recipe = plan.menu[at] else continue
    if not household.recipe(recipe).is_reheated {
      dinners.push(Dinner { day: evening.day, recipe })
    }
  }

  dinners.map(dinner => {
    "{household.week.calendar.date(dinner.day)}: {household.recipe(dinner.recipe).name}"
  })
}

fn PantryWriter.food_lines(edit self, id: FoodId, lots: [Lot]) -> List<Text> {
  food = @household.food(id)
  Carryover { packages, thrown_out } = Carryover.of(id, lots)
  slack = min(slack_per_package, slack_per_food / (packages.size + 1))
  var lines = List<Text>()
  if thrown_out > 0 {
    amount = food.measures.exact_text(food.measures.units()[0], thrown_out, slack)
    lines.push("# throw out {amount} {food.name}")
  }

  var copies = Map<Text, Int>()
  for stock, count in counted_in_order(packages, food.keeping) {
    copies.get_or_insert(@package_line(stock, slack), 0) += count
  }

  for line, total in copies {
    for written in 0..total by max_packages_per_line {
      count = min(total - written, max_packages_per_line)
      lines.push(with_count(count, line))
    }
  }

  if @read_back(lines) is none { fail CannotCarry { food: food.name } }
  lines
}

// By last day, and then smallest first.
fn counted_in_order(packages: [Stock], keeping: Keeping) -> Map<Stock, Int> {
  in_order = packages.sorted_by(stock => {
    (Lot.new(:pantry(stock, 0), keeping).last_day() else Int.max_value(), stock.amount)
  })

  var counts = Map<Stock, Int>()
  for stock in in_order { counts.increment(stock) }
  counts
}

// The usual wording can mean something else. A sealed 8 oz isn't "1/2 can", and "1 head lettuce"
// or "4 servings Chili" may be another food. So this takes the first that reads back the same.
fn PantryWriter.package_line(edit self, stock: Stock, slack: Amount) -> Text {
  food = @household.food(stock.food)
  notes = notes_text(stock.history, @calendar)
  for unit in food.measures.units() {
    usual = food.measures.exact_text(unit, stock.amount, slack)
    clearer = if food.kind is :servings {
      usual.replace("serving", "spare serving")
    } else {
      "{usual} of"
    }

    for amount in [usual, clearer] {
      line = "{amount} {food.name}{notes}"
      if @read_back([line]) is some(found) and is_same_package(found, stock) { return line }
    }
  }

  fail CannotCarry { food: food.name }
}

fn PantryWriter.read_back(edit self, lines: [Text]) -> List<Stock>? {
  source = Source { name: "next week", text: section_text("pantry", lines) }
  read_pantry(sections(source), @calendar, @household.cookbook, edit @catalog) catch _ { none }
}

// Only what's open may come back in pieces, since no dinner can make one spoil before another.
fn is_same_package(found: [Stock], stock: Stock) -> Bool {
  found.all(piece => piece.food == stock.food and piece.history == stock.history)
    and (found.size == 1 or stock.history.is_open_and_unfrozen())
}

fn notes_text(history: History, calendar: Calendar) -> Text {
  var text: Text = if history.is_frozen { ", frozen" } else { "" }
  if history.since is some(day) {
    text.add(", {if history.is_cooked { "cooked" } else { "bought" }} {calendar.date(day)}")
  }

  if history.opened is some(day) and not history.is_cooked {
    text.add(", opened {calendar.date(day)}")
  }

  if history.thawed is some(day) { text.add(", thawed {calendar.date(day)}") }
  if history.use_by is some(day) { text.add(", use by {calendar.date(day)}") }
  text
}
