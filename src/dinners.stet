// The printed menu: each day's dinner, who it's for and what it uses up.
import unicode
import ./calendar { Calendar, Day, days_in_week, minutes_text }
import ./catalog { Food, FoodId }
import ./household { Household }
import ./look_alikes { LookAlikes }
import ./lots { Addition, Lot }
import ./names
import ./plan { Plan }
import ./reasons { reasons_for_gap }
import ./week { Evening }
import ./wording { source_text, with_count }

pub fn menu_text(household: Household, plan: Plan) -> Text {
  var rows = List<List<Text>>()
  for day in 0..days_in_week {
    for index, line in day_lines(household, plan, day) {
      rows.push([if index == 0 { household.week.calendar.text(day) } else { "" }, line])
    }
  }

  "DINNERS\n{unicode.format_table(rows, [])}"
}

fn day_lines(household: Household, plan: Plan, day: Day) -> List<Text> {
  evenings = household.week.evenings
  at = evenings.find_where(evening => evening.day == day) else return ["Nobody is home"]
  recipe = household.recipe(plan.menu[at] else return gap_lines(household, plan, at))
  var lines: List<Text> = [
    "{recipe.name} ({minutes_text(recipe.minutes)})",
    "  for {company(evenings[at])}",
  ]

  for source, foods in carried_over(household, plan, day) {
    lines.push("  uses {names.in_words(foods)} from {source}")
  }

  for id: FoodId, food in household.catalog.foods {
    lines.append(addition_lines(food, plan.lots[id], day, household.week.calendar))
  }

  lines
}

// By last day, and then smallest first. Packages that would print alike share a line.
fn addition_lines(food: Food, lots: [Lot], day: Day, calendar: Calendar) -> List<Text> {
  look_alikes = LookAlikes.among(lots, calendar)
  var packages = List<(Day, Addition, Text)>()
  for lot in lots {
    for addition in lot.additions {
      if addition.day != day { continue }
      last_day = lot.last_day() else panic("only what spoils is used up")
      source = source_text(calendar, lot) + look_alikes.added_mark(lot, addition)
      packages.push((last_day, addition, source))
    }
  }

  packages.sort_by(((last_day, addition, _)) => (last_day, addition.amount))
  var copies = Map<Text, Int>()
  for (_, addition, source) in packages {
    copies.get_or_insert("{food.measures.text(addition.amount)}, {source}", 0) += addition.count
  }

  copies.map((package, count) => "  add the rest of the {food.name} ({with_count(count, package)})")
}

fn gap_lines(household: Household, plan: Plan, at: Int) -> List<Text> {
  var lines: List<Text> = ["NO DINNER FITS"]
  for reason in reasons_for_gap(household, plan.menu, at) { lines.push("  {reason}") }
  lines
}

fn company(evening: Evening) -> Text {
  var diners = evening.people.map(person => person.name)
  if evening.others > 0 { diners.push(evening.others.with_noun("guest", "guests")) }
  names.in_words(diners)
}

// The leftovers and perishables that were waiting for this dinner, by where they came from.
fn carried_over(household: Household, plan: Plan, day: Day) -> Map<Text, List<Text>> {
  var by_source = Map<Text, List<Text>>()
  for id: FoodId, food in household.catalog.foods {
    for lot in plan.lots[id] {
      if lot.is_used_on(day) and earlier_source(household, lot, day) is some(source) {
        by_source.get_or_insert(source, []).push_unique(food.name)
      }
    }
  }

  by_source
}

fn earlier_source(household: Household, lot: Lot, day: Day) -> Text? {
  calendar = household.week.calendar
  match lot.origin {
    :cooked(cooked_on, _) => calendar.weekday(cooked_on)
    :pantry(_, _) if lot.origin.is_frozen() and lot.first_use() == day => "the freezer"
    :pantry(_, _) if lot.spoils_soon() => "the pantry"
    :bought(_) if lot.spoils_soon() and lot.first_use() != day => {
      calendar.weekday(try lot.first_use())
    }
    else => none
  }
}
