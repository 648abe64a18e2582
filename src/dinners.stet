// The printed menu: each day's dinner, who it's for and what it uses up.
import unicode
import ./calendar { Calendar, Day, days_in_week, minutes_text }
import ./catalog { Food, FoodId }
import ./household { Household }
import ./look_alikes { LookAlikes }
import ./lots { Addition, Lot }
import ./names
import ./plan { Plan }
import ./reasons { reasons_for_gap }
import ./week { Evening }
import ./wording { source_text, with_count }

pub fn menu_text(household: Household, plan: Plan) -> Text {
  additions = addition_lines(household, plan)
  var rows = List<List<Text>>()
  for day in 0..days_in_week {
    for index, line in day_lines(household, plan, day) + additions[day] {
      rows.push([if index == 0 { household.week.calendar.text(day) } else { "" }, line])
    }
  }

  "DINNERS\n{unicode.format_table(rows, [])}"
}

fn day_lines(household: Household, plan: Plan, day: Day) -> List<Text> {
  evenings = household.week.evenings
  at = evenings.find_where(evening => evening.day == day) else return ["Nobody is home"]
  recipe = household.recipe(plan.menu[at] else return gap_lines(household, plan, at))
  var lines: List<Text> = [
    "{recipe.name} ({minutes_text(recipe.minutes)})",
    "  for {company(evenings[at])}",
  ]

  for source, foods in carried_over(household, plan, day) {
    lines.push("  uses {names.in_words(foods)} from {source}")
  }

  lines
}

// Each day's "add the rest" lines.
fn addition_lines(household: Household, plan: Plan) -> List<List<Text>> {
  var lines = List.filled(days_in_week, List<Text>())
  for id: FoodId, food in household.catalog.foods {
    for (day, package), count in packages_added(food, plan.lots[id], household.week.calendar) {
      lines[day].push("  add the rest of the {food.name} ({with_count(count, package)})")
    }
  }

  lines
}

// Counts the packages that are added on the same day and print alike. They go by last day, and
// then smallest first.
fn packages_added(food: Food, lots: [Lot], calendar: Calendar) -> Map<(Day, Text), Int> {
  look_alikes = LookAlikes.among(lots, calendar)
  var packages = List<(Day, Addition, Text)>()
  for lot in lots {
    for addition in lot.additions {
      last_day = lot.last_day() else panic("only what spoils is used up")
      package = "{food.measures.text(addition.amount)}, {look_alikes.describe_added(lot, addition)}"
      packages.push((last_day, addition, package))
    }
  }

  packages.sort_by(((last_day, addition, _)) => (last_day, addition.amount))
  var counts = Map<(Day, Text), Int>()
  for (_, addition, package) in packages {
    counts.get_or_insert((addition.day, package), 0) += addition.count
  }

  counts
}

fn gap_lines(household: Household, plan: Plan, at: Int) -> List<Text> {
  var lines: List<Text> = ["NO DINNER FITS"]
  for reason in reasons_for_gap(household, plan.menu, at) { lines.push("  {reason}") }
  lines
}

fn company(evening: Evening) -> Text {
  var diners = evening.people.map(person => person.name)
  if evening.others > 0 { diners.push(evening.others.with_noun("guest", "guests")) }
  names.in_words(diners)
}

// The leftovers and perishables that were waiting for this dinner, by where they came from.
fn carried_over(household: Household, plan: Plan, day: Day) -> Map<Text, List<Text>> {
  var by_source = Map<Text, List<Text>>()
  for id: FoodId, food in household.catalog.foods {
    for lot in plan.lots[id] {
      if lot.is_used_on(day) and earlier_source(household, lot, day) is some(source) {
        by_source.get_or_insert(source, []).push_unique(food.name)
      }
    }
  }

  by_source
}

fn earlier_source(household: Household, lot: Lot, day: Day) -> Text? {
  calendar = household.week.calendar
  match lot.origin {
    :cooked(cooked_on, _) => calendar.weekday(cooked_on)
    :pantry(_, _) if lot.origin.is_frozen() and lot.first_use() == day => "the freezer"
    :pantry(_, _) if lot.spoils_soon() => "the pantry"
    :bought(_) if lot.spoils_soon() and lot.first_use() != day => {
      calendar.weekday(try lot.first_use())
    }
    else => none
  }
}
