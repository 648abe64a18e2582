// The file that `--next` prints: the pantry and the recent dinners, once the plan has been
// followed.
import ./calendar { Calendar, days_in_week }
import ./carryover { Carryover }
import ./catalog { FoodId }
import ./eaten { Dinner, days_remembered }
import ./household { Household }
import ./lots { Lot }
import ./pantry { History, Stock }
import ./plan { Plan }
import ./quantities { parts_per_unit }

// A week of dinners can leave this many parts of rounding in a package, and a simple fraction is
// written without them. All of a food's lines together are off by under a millionth of a unit.
const slack_per_package = 16
const slack_per_food = parts_per_unit / 2_000_000

pub fn next_week_text(household: Household, plan: Plan) -> Text {
  calendar = household.week.calendar.next_week()
  var pantry = List<Text>()
  for id: FoodId, _ in household.catalog.foods {
    pantry.append(food_lines(household, id, plan.lots[id], calendar))
  }

  "{section_text("pantry", pantry)}\n{section_text("eaten", eaten_lines(household, plan))}"
}

fn section_text(heading: Str, lines: [Text]) -> Text {
  "{heading}\n{lines.map(line => "  {line}\n").join("")}"
}

fn eaten_lines(household: Household, plan: Plan) -> List<Text> {
  var dinners = household.eaten.filter(dinner => dinner.day >= days_in_week - days_remembered)
  for at, evening in household.week.evenings {
    recipe = plan.menu[at] else continue
    if not household.recipe(recipe).is_reheated {
      dinners.push(Dinner { day: evening.day, recipe })
    }
  }

  dinners.map(dinner => {
    "{household.week.calendar.date(dinner.day)}: {household.recipe(dinner.recipe).name}"
  })
}

fn food_lines(household: Household, id: FoodId, lots: [Lot], calendar: Calendar) -> List<Text> {
  food = household.food(id)
  Carryover { packages, thrown_out } = Carryover.of(id, lots)
  slack = min(slack_per_package, slack_per_food / (packages.size + 1))
  var lines = List<Text>()
  if thrown_out > 0 {
    amount = food.measures.exact_text(food.measures.units()[0], thrown_out, slack)
    lines.push("# throw out {amount} {food.name}")
  }

  in_order = packages.sorted_by(stock => {
    (Lot.new(:pantry(stock, 0), food.keeping).last_day() else Int.max_value(), stock.amount)
  })

  var copies = Map<Text, Int>()
  for stock in in_order {
    amount = food.measures.exact_text(food.measures.units()[0], stock.amount, slack)
    copies.increment("{amount} {food.name}{notes_text(stock.history, calendar)}")
  }

  for line, count in copies {
    lines.push(if count == 1 { line } else { "{count} x {line}" })
  }

  lines
}

fn notes_text(history: History, calendar: Calendar) -> Text {
  var text: Text = if history.is_frozen { ", frozen" } else { "" }
  if history.since is some(day) {
    text.add(", {if history.is_cooked { "cooked" } else { "bought" }} {calendar.date(day)}")
  }

  if history.opened is some(day) and not history.is_cooked {
    text.add(", opened {calendar.date(day)}")
  }

  if history.thawed is some(day) { text.add(", thawed {calendar.date(day)}") }
  if history.use_by is some(day) { text.add(", use by {calendar.date(day)}") }
  text
}
