// Where the food goes: what each dinner takes, what's left, and how that adds up.
import unicode
import ./balance { Balance }
import ./calendar { Day }
import ./catalog { FoodId }
import ./cookbook { Recipe }
import ./household { Household }
import ./plan { Plan }
import ./wording { source_text }

// The food that the plan leaves and that won't keep long, soonest first.
pub fn left_to_use_text(household: Household, plan: Plan) -> Text {
  var left = Map<(Day, FoodId), Int>()
  for id: FoodId, _ in household.catalog.foods {
    for lot in plan.lots[id] {
      if not lot.is_finished() and lot.spoils_soon() and lot.last_day() is some(last_day) {
        left.get_or_insert((last_day, id), 0) += lot.left
      }
    }
  }

  var rows = List<List<Text>>()
  for entry in left.entry_list().sorted_by(each => each.key.0) {
    (last_day, id) = entry.key
    food = household.food(id)
    label = if last_day < 0 { "too old after" } else { "use by" }
    date = household.week.calendar.text(last_day)
    rows.push([food.name, food.measures.text(entry.value), "{label} {date}"])
  }

  if rows.is_empty() { rows.push(["Nothing that spoils soon"]) }
  "LEFT OVER\n{unicode.format_table(rows, [])}"
}

// Each dinner's ingredients, scaled to its company, and the lot to take each from.
pub fn ingredients_text(household: Household, plan: Plan) -> Text {
  var text: Text = "INGREDIENTS\n"
  for at, evening in household.week.evenings {
    recipe = household.recipe(plan.menu[at] else continue)
    text.add("{household.week.calendar.text(evening.day)}  {recipe.name}\n")
    text.add(unicode.format_table(ingredient_rows(household, plan, recipe, evening.day), []))
  }

  text
}

// The rows keep the recipe's order and its units. A food that it lists twice is added up.
fn ingredient_rows(household: Household, plan: Plan, recipe: Recipe, day: Day) -> List<List<Text>> {
  var rows = List<List<Text>>(), listed = Set<FoodId>()
  for need in recipe.needs {
    if not listed.add(need.food) { continue }
    food = household.food(need.food)
    var by_source = Map<Text, Int>()
    for lot in plan.lots[need.food] {
      for draw in lot.draws.filter(each => each.day == day) {
        var source = source_text(household.week.calendar, lot)
        if lot.origin.is_frozen() { source.add(", thawed") }
        by_source.get_or_insert(source, 0) += draw.amount
      }
    }

    for source, amount in by_source {
      rows.push(["  {food.name}", food.measures.text_in(need.written.unit, amount), source])
    }
  }

  rows
}

pub fn totals_text(household: Household, plan: Plan) -> Text {
  var rows: List<List<Text>> = [["", "pantry", "+ bought", "+ cooked", "= used", "+ left"]]
  for id: FoodId, food in household.catalog.foods {
    if plan.lots[id].is_empty() { continue }
    Balance { pantry, bought, cooked, used, left } = Balance.of(plan.lots[id])
    is_gone = plan.lots[id].all(lot => lot.is_finished())
    var row: List<Text> = [food.name]
    for amount in [pantry, bought, cooked, used, if is_gone { 0 } else { left }] {
      row.push(if amount == 0 { "-" } else { food.measures.text(amount) })
    }

    rows.push(row)
  }

  "TOTALS\n{unicode.format_table(rows, [:left, :right, :right, :right, :right, :right])}"
}
