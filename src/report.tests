// A model of a cook who has only the printout, and does what it says in a generated household.
// It works from the World's numbers and the printed text, and calls none of the program's rules.
import ./outline { Source }
import ./search { best_menu }
import ./worlds { World, WorldEvening, evening_days }

const dates: List<Text> = [
  "Sun Jan 10", "Mon Jan 11", "Tue Jan 12", "Wed Jan 13", "Thu Jan 14", "Fri Jan 15", "Sat Jan 16",
]

const never_spoils = 99

// The cells of each line below a heading.
fn table_in(printout: Str, heading: Str) -> List<List<Text>> {
  part = printout.split_text("\n\n").first_where(each => each.starts_with(heading)) else return []
  part.lines()[1..].map(line => {
    line.split_text("  ").filter(cell => not cell.is_blank()).map(cell => "{cell.trim()}")
  })
}

// The lines from that day's date up to the next date, without the date.
fn on_day(rows: [List<Text>], day: Int) -> List<List<Text>> {
  var found = List<List<Text>>(), current = -1
  for row in rows {
    dated = dates.find(row[0])
    current = dated else current
    if current == day {
      found.push(copy row[if dated is none { 0 } else { 1 }..])
    }
  }

  found
}

// Reads "-", "8 oz", "3 servings" or "2 x 4 oz".
fn number_in(text: Str) -> Int {
  if text == "-" { return 0 }
  if text.cut_text(" x ") is (count, some(size)) { return number_in(count) * number_in(size) }
  text.cut(' ').0.to_int() else panic("a World's amounts are whole")
}

// The n of "fn", "Rn" or "Leftover Rn".
fn number_of(name: Str) -> Int { number_in(name.last_bytes(1)) }

data Batch { food: Text, source: Text, amount: Int, first: Int, last: Int, hurts_maya: Bool }

type Kitchen { world: World, batches: List<Batch> = [] }

fn Kitchen.label_hurts_maya(self, food: Str) -> Bool {
  var part = number_of(food)
  for _ in @world.foods {
    if part == @world.maya_avoids { return true }
    part = @world.foods[part].contains else return false
  }

  false
}

fn Kitchen.add(edit self, food: Str, source: Str, amount: Int, first: Int, last: Int) {
  @batches.push(Batch { food, source, amount, first, last, hurts_maya: @label_hurts_maya(food) })
}

// There has to be enough that's good on that day.
fn Kitchen.remove(edit self, food: Str, source: Str, amount: Int, day: Int) -> List<Batch> {
  var short = amount, removed = List<Batch>()
  for edit batch in @batches {
    if batch.food != food or batch.source != source { continue }
    part = if batch.first <= day <= batch.last { min(short, batch.amount) } else { 0 }
    if part > 0 { removed.push(Batch { ..batch, amount: part }) }
    batch.amount -= part
    short -= part
  }

  expect short == 0
  removed
}

fn Kitchen.stocked(world: World) -> Kitchen {
  var kitchen = Kitchen { world }
  for stock in world.pantry {
    state = if world.is_frozen(stock) { ", frozen" } else { "" }
    source = "pantry, use by {dates[stock.use_by]}{state}"
    kitchen.add("f{stock.food}", source, stock.ounces * 4, 0, stock.use_by)
  }

  kitchen
}

fn Kitchen.buy(edit self, row: [Text], day: Int) {
  name = row[0].trim_prefix("[ ] ")
  food = @world.foods[number_of(name)]
  size = number_in(row[1].cut_text(" x ").1 else row[1])
  expect day == 0 or day == @world.second_trip
  expect food.sizes is some((a, b)) and (size == a * 3 or size == b * 4)
  @add(name, "bought {dates[day]}", number_in(row[1]), day, day + food.keeps)
}

// A reminder looks like "Thaw f1 (2 x 3 oz, bought Sun Jan 10) for Friday".
fn Kitchen.obey(edit self, reminder: Str, day: Int) {
  [verb, food, ..] = reminder.words().list() else panic("a reminder is a sentence")
  (amount, source) = (reminder.cut('(').1 else "").cut(')').0.cut_text(", ")
  if verb == "Freeze" {
    _ = @remove(food, "bought {dates[day]}", number_in(amount), day)
    @add(food, "bought {dates[day]}, frozen", number_in(amount), day, never_spoils)
  } else if verb == "Thaw" and source is some(from) {
    ready = day + (@world.foods[number_of(food)].thaws else panic("it can't be frozen")) - 1
    for batch in @remove(food, "{from}, frozen", number_in(amount), day) {
      @add(food, "{from}, thawed", batch.amount, ready, min(ready + 1, batch.last))
    }
  }
}

// `rows` has the recipe's name, and then its ingredients.
fn Kitchen.cook(edit self, rows: [List<Text>], evening: WorldEvening, day: Int) {
  var used = Map<Text, Int>(), hurts_maya = false
  for row in rows[1..] {
    for batch in @remove(row[0], row[2], number_in(row[1]), day) {
      used.get_or_insert(batch.food, 0) += batch.amount
      hurts_maya = hurts_maya or batch.hurts_maya
    }
  }

  expect not (hurts_maya and evening.has_maya)
  name = rows[0][0]
  diners = evening.guests + if evening.has_maya { 1 } else { 0 }
  if name.strip_prefix("Leftover ") is some(dish) {
    expect used.size == 1 and used.get(dish) == diners
    return
  }

  recipe = @world.recipes[number_of(name)]
  servings = if recipe.is_whole { diners.round_up(recipe.serves) } else { diners }
  var needed = Map<Text, Int>()
  for (food, ounces) in recipe.needs { needed.get_or_insert("f{food}", 0) += ounces * servings }
  expect used == needed and recipe.time * 10 <= evening.time * 20

  spare = Batch {
    food: name,
    source: "cooked {dates[day]}",
    amount: servings - diners,
    first: day + 1,
    last: day + 2,
    hurts_maya,
  }

  @batches.push(spare)
  if recipe.leaves is some((number, ounces)) {
    food = @world.foods[number]
    @batches.push(Batch {
      ..spare,
      food: "f{number}",
      amount: 2 * ounces * servings,
      last: day + min(food.keeps, food.keeps_opened else food.keeps),
      hurts_maya: hurts_maya or @label_hurts_maya("f{number}"),
    })
  }
}

fn Kitchen.follow(edit self, printout: Str) {
  for day, date in dates {
    for row in table_in(printout, "SHOPPING ON {date.upper_ascii()}") {
      if row.size > 1 { @buy(row, day) }
    }

    for row in on_day(table_in(printout, "REMINDERS"), day) { @obey(row[0], day) }
    dinner = on_day(table_in(printout, "INGREDIENTS"), day)
    on_menu = on_day(table_in(printout, "DINNERS"), day)[0][0]
    if evening_days.find(day) is some(at) and on_menu != "NO DINNER FITS" {
      expect on_menu.starts_with("{dinner[0][0]} (")
      @cook(dinner, @world.evenings[at], day)
    } else {
      expect dinner.is_empty()
    }
  }
}

fn Kitchen.check_totals(self, printout: Str) {
  var printed = Map<Text, Int>(), on_shelves = Map<Text, Int>()
  for row in table_in(printout, "TOTALS")[1..] {
    [pantry, bought, cooked, used, left] =
      row[1..].map(cell => number_in(cell)) else panic("there are five totals")
    expect pantry + bought + cooked == used + left
    if left > 0 { printed[row[0]] = left }
  }

  for batch in @batches {
    if batch.amount > 0 { on_shelves.get_or_insert(batch.food, 0) += batch.amount }
  }

  expect printed == on_shelves
}

test "a cook who follows the printout breaks no rule, and is left with what it says" (
  world: World,
) {
  set_time_limit(120s)
  household = Household.read([Source { name: "f", text: world.text() }])
  printout = report(household, Plan.new(household, best_menu(household)), has_details: true)
  var kitchen = Kitchen.stocked(world)
  kitchen.follow(printout)
  kitchen.check_totals(printout)
}
