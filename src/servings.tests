import server/scenarios { CommandResult }
import ./catalog { FoodKind }
import ./household { Household }
import ./main { expect_next, expect_result }
import ./outline { Mistake }
import ./samples { chili, expanded, ground_beef, household_of }

// The pantry's first line is line 2.
fn kitchen(pantry: Str, dish: Str = "Chili", more: Str = "") -> Household {
  household_of([
    "pantry; {pantry}",
    "food beef; keeps: 2 days; thaws: 1 day",
    "recipe {dish}; takes: 1 hour; serves: 6; batch: whole; keeps: 3 days; reheats: 5 min; 1 lb beef",
    "recipe Roast; takes: 1 hour; serves: 6; batch: whole; 1 lb beef",
    "recipe Burgers; takes: 1 hour; serves: 2; 1 lb beef",
    more,
    "week; shopping: none; monday: 1 hour, 1 guest",
  ])
}

fn contents(household: Household) -> List<(FoodKind, Text)> {
  household.pantry.map(stock => {
    food = household.food(stock.food)
    (food.kind, "{food.measures.text(stock.amount)} {food.name}")
  })
}

test "servings are written as any other amount is" {
  expect contents(kitchen("1 SERVING of chili, cooked 2027-01-09, use by 2027-01-11"))
    == [(:servings, "1 serving Chili")]
  expect contents(kitchen("2 x 1½ spare servings Chili, cooked 2027-01-09"))
    == [(:servings, "1 1/2 servings Chili"), (:servings, "1 1/2 servings Chili")]
}

test "any recipe's name can be written in the pantry" {
  dish =
    each("Roast, Plain", "Chili: Hot, Hotter", "3 Bean Chili", "½ X 2 Pie", "Of Mice", "Servings")
  expect contents(kitchen("2 x 4 servings {dish}, cooked 2027-01-09", dish))
    == [(:servings, "4 servings {dish}"), (:servings, "4 servings {dish}")]
}

test "a mistake in spare servings is reported at its line" {
  line = each(
    "4 servings Chili",
    "4 servings Chili, use by 2027-01-11",
    "4 servings Chili, bought 2027-01-09, opened 2027-01-09",
    "4 servings Chili, cooked 2027-01-11",
    "4 servings Chili, cooked: 2027-01-09",
    "4 servings Chili, cooked 2027-01-09,",
    "4 servings Chili, cooked 2027-01-09, use by: 2027-01-10",
    "4 servings Chili, cooked 2027-01-09, frozen",
    "4 servings Chili, cooked 2027-01-08, thawed 2027-01-09",
    "0 servings Chili, cooked 2027-01-09",
    "4 cups Chili, cooked 2027-01-09",
    "4 servings Chilli, cooked 2027-01-09",
    "4 servings Roast, cooked 2027-01-09",
    "4 servings Burgers, cooked 2027-01-09",
    "4 servings Leftover Chili, cooked 2027-01-09",
  )
  expect kitchen(line) fails Mistake { place: "f:2", .. }
}

test "a food that shares a recipe's name stays a different thing" {
  food = "food chili; keeps: forever{each("", "; aisle: A; sold: 1 can")}"
  expect contents(kitchen("4 servings Chili, cooked 2027-01-09; 1 can Chili", more: food))
    == [(:servings, "4 servings Chili"), (:ingredient, "1 can chili")]
}

test "if that food is measured in servings, only spare servings are the recipe's" {
  food = "food chili; keeps: forever; aisle: A; sold: 2 servings"
  pantry = "4 servings Chili, cooked 2027-01-09; 3 spare servings Chili, cooked 2027-01-09"
  expect contents(kitchen(pantry, more: food))
    == [(:ingredient, "4 servings chili"), (:servings, "3 servings Chili")]
  expect contents(kitchen("2 servings roast", more: "food roast; keeps: forever"))
    == [(:ingredient, "2 servings roast")]
}

const leftover_chili_plan = """
  DINNERS
  Sun Jan 17  Nobody is home
  Mon Jan 18  Nobody is home
  Tue Jan 19  Leftover Chili (10 min)
                for Ana and Ben
                uses Chili from the pantry
  Wed Jan 20  Nobody is home
  Thu Jan 21  Nobody is home
  Fri Jan 22  Nobody is home
  Sat Jan 23  Nobody is home

  REMINDERS
  Nothing to thaw

  LEFT OVER
  Chili  2 servings  use by Tue Jan 19

  """

test "last Saturday's chili is reheated without being cooked this week" with scenarios {
  home = expanded([
    ground_beef,
    chili,
    "person Ana\nperson Ben",
    "week; starts: 2027-01-17; shopping: none; Tuesday: 15 minutes, everyone",
    "pantry; 4 servings Chili, cooked 2027-01-16",
    "eaten; 2027-01-16: Chili",
  ])
  expect_result(home, CommandResult { stdout: leftover_chili_plan })
}

test "last week's chili isn't served too late, or to someone who avoids beef" with scenarios {
  expect_next(
    [
      ground_beef,
      chili,
      "week; starts: 2027-01-17; shopping: none; Sunday: 15 minutes, everyone",
      "; Monday: 15 minutes, Ben; Wednesday: 15 minutes, Ben",
      "pantry; 4 servings Chili, cooked 2027-01-16",
    ],
    pantry: ["# throw out 3 servings Chili"],
    eaten: [],
    gaps: "2 evenings",
    ana: "; avoids: ground beef",
  )
}
