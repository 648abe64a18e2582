import server/scenarios { CommandResult, run_command, write_file }
import ./main { expect_next, with_tool }
import ./outline { Mistake, Source, sections }
import ./samples { week_requesting, with_family }

type Kitchen { catalog: Catalog, cookbook: Cookbook }

fn read(recipes: Str) -> Kitchen {
  foods = ["eggs", "rice", "fried rice"].map(name => "food {name}\n  keeps: 3 days\n").join("")
  found = sections(Source { name: "f", text: "{recipes}\n{foods}" })
  var catalog = Catalog.new(found)
  cookbook = Cookbook.new(found, edit catalog)
  Kitchen { catalog, cookbook }
}

fn Kitchen.shown(self, amounts: [FoodAmount]) -> Text {
  amounts
    .map(part => {
      food = @catalog.foods[part.food]
      "{food.measures.text(part.amount)} {food.name}"
    })
    .join(", ")
}

const bowl = "recipe Bowl\n  takes: 20 min\n  serves: 4\n  3 eggs\n  2 cups rice\n"

test "a recipe is scaled to the diners, and whole things are rounded up" {
  kitchen = read("{bowl}  leaves: 1 cup fried rice")
  recipe = kitchen.cookbook.recipes[0]
  expect kitchen.shown(recipe.inputs(4)) == "3 eggs, 2 cups rice"
  expect kitchen.shown(recipe.inputs(3)) == "3 eggs, 1 1/2 cups rice"
  expect kitchen.shown(recipe.inputs(6)) == "5 eggs, 3 cups rice"
  expect kitchen.shown(recipe.outputs(3)) == "3/4 cup fried rice"
}

test "a count that's written as a fraction isn't rounded" {
  kitchen = read(bowl.replace("3 eggs", "1 1/2 eggs"))
  expect kitchen.shown(kitchen.cookbook.recipes[0].inputs(1)) == "3/8 eggs, 1/2 cup rice"
}

test "only a plain count is rounded up, and not a count of cans" {
  kitchen = read(bowl.replace("2 cups", "2 cans"))
  expect kitchen.shown(kitchen.cookbook.recipes[0].inputs(1)) == "1 eggs, 1/2 can rice"
}

test "whole batches leave spare servings" {
  kitchen = read("{bowl}  batch: whole\n  leaves: 1 cup fried rice")
  recipe = kitchen.cookbook.recipes[0]
  expect kitchen.shown(recipe.inputs(1)) == "3 eggs, 2 cups rice"
  expect kitchen.shown(recipe.inputs(5)) == "6 eggs, 4 cups rice"
  expect kitchen.shown(recipe.outputs(4)) == "1 cup fried rice"
  expect kitchen.shown(recipe.outputs(5)) == "2 cups fried rice, 3 servings Bowl"
}

test "spare servings with no keeping time don't outlast the day" {
  expect read("{bowl}  batch: whole").catalog.foods[3].keeping == Keeping { fresh: 0 }
}

test "a dish that reheats is also a dinner of leftovers" {
  kitchen = read("{bowl}  batch: whole\n  keeps: 2 days\n  reheats: 5 min")
  leftover = kitchen.cookbook.recipes[1]
  expect leftover.name == "Leftover Bowl" and leftover.minutes == 5
  expect kitchen.shown(leftover.inputs(3)) == "3 servings Bowl"
  expect kitchen.catalog.foods[leftover.needs[0].food].keeping.fresh == 2
}

test "a recipe uses up any foods, on one line or several, but not when it's reheated" {
  lines = each("uses up: Fried Rice, egg", "uses up: fried rice\n  Uses Up: eggs")
  kitchen = read("{bowl}  {lines}\n  batch: whole\n  keeps: 2 days\n  reheats: 5 min")
  [cooked, leftover] = kitchen.cookbook.recipes[..] else panic("it reheats")
  expect cooked.uses_up.map(id => kitchen.catalog.foods[id].name) == ["fried rice", "eggs"]
  expect cooked.needs.size == 2 and leftover.uses_up.is_empty()
}

test "a mistake in a recipe is reported at its line" {
  line = each(
    "  1 cup saffron",
    "  2 lb rice",
    "  1000000 eggs",
    "  batch: half",
    "  uses up: rice, saffron",
    "  uses up: rice,",
    "  uses up: 1 cup rice",
    "  uses up: dairy\nallergens\n  dairy",
    "  uses up: Bowl\n  batch: whole",
    "  keeps: 2 days\n  reheats: 5 min",
    "recipe Air\n  takes: 1 min\n  serves: 1",
    "recipe Egg\n  serves: 1\n  1 egg",
    "recipe Egg\n  batch: whole\n  takes: 1 min\n  serves: 1\n  1 egg\n  reheats: 1 min",
    bowl[..],
  )
  expect read("{bowl}{line}") fails Mistake { place: "f:6", .. }
  expect read(bowl.replace("serves: 4", "serves: 0")) fails Mistake { place: "f:3", .. }
}

type Few = Int where 1 <= it <= 12

test "a whole count is left just as it's taken, and any other amount in proportion" (
  count: Few,
  serves: Few,
  diners: HeadCount,
) {
  amount = each("{count}", "{count} 1/2", "{count} cans", "{count} oz")
  kitchen =
    read("recipe R\n  takes: 1 min\n  serves: {serves}\n  {amount} eggs\n  leaves: {amount} rice")
  recipe = kitchen.cookbook.recipes[0]
  left = recipe.outputs(diners)[0].amount
  expect left == recipe.inputs(diners)[0].amount
  if amount == "{count}" {
    expect left == (count * diners).ceil_div(serves) * parts_per_unit
  } else {
    expect left * serves == recipe.leaves[0].amount * diners
  }
}

const egg_whites_plan = """
  DINNERS
  Sun Jan 10  Nobody is home
  Mon Jan 11  Carbonara (20 min)
                for Ana and Ben
  Tue Jan 12  Omelet (20 min)
                for Ana and Ben
                uses egg whites from Monday
  Wed Jan 13  Nobody is home
  Thu Jan 14  Nobody is home
  Fri Jan 15  Nobody is home
  Sat Jan 16  Nobody is home

  REMINDERS
  Mon Jan 11  Save egg whites (2) for Tuesday

  LEFT OVER
  Nothing that spoils soon

  INGREDIENTS
  Mon Jan 11  Carbonara
    eggs  2  pantry, from Sat Jan 9
  Tue Jan 12  Omelet
    egg whites  2  cooked Mon Jan 11

  TOTALS
              pantry  + bought  + cooked  = used  + left
  eggs            12         -         -       2      10
  egg whites       -         -         2       2       -

  """

const carbonara = "food eggs; keeps: 3 weeks\nfood egg whites; keeps: 3 days"
  + "\npantry; 12 eggs, bought 2027-01-09"
  + "\nrecipe Carbonara; takes: 20 min; serves: 4; 3 eggs; leaves: 3 egg whites"

test "two eggs leave the two whites that the omelet takes" with scenarios {
  with_tool(() => {
    write_file("home", with_family([
      carbonara,
      "recipe Omelet; takes: 20 min; serves: 4; 3 egg whites",
      week_requesting([("Tuesday", "Omelet")], shopping: "none"),
      "; Monday: 1 hour, everyone",
    ]))
    expect run_command("--details home") == CommandResult { stdout: egg_whites_plan }
  })
}

test "--next carries whole egg whites" with scenarios {
  expect_next(
    [carbonara, week_requesting([("Saturday", "Carbonara")], shopping: "none")],
    pantry: ["10 eggs, bought 2027-01-09, opened 2027-01-16", "2 egg whites, cooked 2027-01-16"],
    eaten: ["2027-01-16: Carbonara"],
  )
}
