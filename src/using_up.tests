import random
import server/scenarios { CommandResult, run_command, write_file }
import ./balance { Balance }
import ./carryover { Carryover }
import ./catalog { Keeping }
import ./diet { forbidden_foods }
import ./dinners { menu_text }
import ./keeping_times { from_pantry, purchase }
import ./lots { Addition }
import ./main { expect_next, expect_result, refusal, with_tool }
import ./outline { Source }
import ./plan { Plan }
import ./printouts { Row, date_of, instructions_in, printout, rows_in }
import ./report { report }
import ./samples {
  bowls, cilantro, expanded, household_of, plan_of, rice, week_requesting, with_family,
}
import ./search { best_menu }
import ./wording { source_text }
import ./worlds { World }

const bowls_dinner = "Bowls (20 min); for Ana and Ben"
const soup_dinner = "Soup (20 min); for Ana and Ben"
const rest_of_bunch = "; add the rest of the cilantro (1/2 bunch, bought Sun Jan 10)"

fn soup(name: Str = "Soup", uses_up: Str = "cilantro") -> Text {
  "recipe {name}; takes: 20 minutes; serves: 2; 1/2 lb rice; uses up: {uses_up}"
}

fn bunch_and_rice(cilantro_for: Str, rice_for: Str) -> Text {
  "Produce\n  [ ] cilantro  1 bunch  for {cilantro_for}\n"
    + "Groceries\n  [ ] rice      2 lb     for {rice_for}"
}

const soup_details = """

  INGREDIENTS
  Mon Jan 11  Bowls
    rice      1/2 lb     bought Sun Jan 10
    cilantro  1/2 bunch  bought Sun Jan 10
  Wed Jan 13  Soup
    rice  1/2 lb  bought Sun Jan 10

  TOTALS
            pantry  + bought  + cooked   = used  + left
  cilantro       -   1 bunch         -  1 bunch       -
  rice           -      2 lb         -     1 lb    1 lb

  """

test "Wednesday's soup takes the rest of Monday's cilantro" with scenarios {
  plan = printout(
    [(1, bowls_dinner), (3, soup_dinner + rest_of_bunch)],
    shopping: bunch_and_rice("Mon", "Mon, Wed"),
  )
  with_tool(() => {
    evenings = week_requesting([("Monday", "Bowls"), ("Wednesday", "Soup")])
    write_file("home", with_family([cilantro, rice, bowls, soup(), evenings]))
    expect run_command("--details home") == CommandResult { stdout: plan + soup_details }
  })
}

test "--next doesn't throw out what's used up, and still carries what lasts" with scenarios {
  (shopping, pantry): (Str, [Str]) = each(
    ("Sunday", ["1 lb rice, bought 2027-01-10, opened 2027-01-11"]),
    (
      "Monday",
      [
        "1/2 bunch cilantro, bought 2027-01-11, opened 2027-01-11",
        "1 lb rice, bought 2027-01-11, opened 2027-01-11",
      ],
    ),
  )
  evenings = week_requesting([("Monday", "Bowls"), ("Wednesday", "Soup")], shopping)
  expect_next([cilantro, rice, bowls, soup(), evenings], pantry, eaten: [
    "2027-01-11: Bowls", "2027-01-13: Soup",
  ])
}

test "the last dinner at which the cilantro is still good takes it" with scenarios {
  home = with_family([
    cilantro.replace("6 days", "3 days"),
    rice,
    bowls,
    soup(),
    soup("Pilaf"),
    soup("Congee"),
    week_requesting([
      ("Monday", "Bowls"),
      ("Tuesday", "Soup"),
      ("Wednesday", "Pilaf"),
      ("Thursday", "Congee"),
    ]),
  ])
  stdout = printout(
    [
      (1, bowls_dinner),
      (2, soup_dinner),
      (3, "Pilaf (20 min); for Ana and Ben{rest_of_bunch}"),
      (4, "Congee (20 min); for Ana and Ben"),
    ],
    shopping: bunch_and_rice("Mon", "Mon, Tue, Wed, Thu"),
  )
  expect_result(home, CommandResult { stdout })
}

test "a package isn't used up if a later dinner takes from it" with scenarios {
  evenings = week_requesting([("Sunday", "Soup"), ("Tuesday", "Bowls")])
  stdout = printout(
    [(0, soup_dinner), (2, bowls_dinner)],
    shopping: bunch_and_rice("Tue", "Sun, Tue"),
    left_over: "cilantro  1/2 bunch  use by Sat Jan 16",
  )
  expect_result(with_family([cilantro, rice, bowls, soup(), evenings]), CommandResult { stdout })
}

test "sealed and open packages in the pantry are used up, with no warning" with scenarios {
  home = with_family([
    cilantro,
    "food spinach; aisle: Produce; sold: 5 oz; keeps: 6 days",
    rice,
    bowls,
    soup(uses_up: "spinach, cilantro"),
    week_requesting([("Monday", "Soup"), ("Friday", "Bowls")], shopping: "Thursday"),
    "pantry; 2 lb rice; 2 x 2 oz spinach, bought 2027-01-07",
    "; 1/4 bunch cilantro, bought 2027-01-05, opened 2027-01-08",
  ])
  additions = "; add the rest of the cilantro (1/4 bunch, pantry, from Tue Jan 5, opened Fri Jan 8)"
    + "; add the rest of the spinach (2 x 2 oz, pantry, from Thu Jan 7)"
  stdout = printout(
    [(1, soup_dinner + additions), (5, bowls_dinner)],
    trip: "THU JAN 14",
    shopping: "Produce\n  [ ] cilantro  1 bunch  for Fri",
    left_over: "cilantro  1/2 bunch  use by Wed Jan 20",
  )
  expect_result(home, CommandResult { stdout })
}

test "a stew takes the rest when it's cooked, and not when it's reheated" with scenarios {
  home = with_family([
    cilantro,
    rice,
    "recipe Stew; takes: 1 hour; serves: 4; batch: whole; keeps: 3 days; reheats: 10 minutes",
    "; 1 lb rice; 1/4 bunch cilantro; uses up: cilantro",
    "week; starts: 2027-01-10; shopping: Sunday",
    "; Sunday: 1 hour, everyone; Tuesday: 15 minutes, everyone",
  ])
  stdout = printout(
    [
      (0, "Stew (1 hr); for Ana and Ben{rest_of_bunch.replace("1/2", "3/4")}"),
      (2, "Leftover Stew (10 min); for Ana and Ben; uses Stew from Sunday"),
    ],
    shopping: bunch_and_rice("Sun", "Sun"),
    reminders: "Sun Jan 10  Save Stew (2 servings) for Tuesday",
  )
  expect_result(home, CommandResult { stdout })
}

test "a name after \"uses up:\" that isn't a food is a mistake" with scenarios {
  expect_result(
    with_family([soup(uses_up: "cilanto"), cilantro, rice, week_requesting([("Monday", "Soup")])]),
    refusal(`home:5: no "food" section matches "cilanto"`),
  )
}

test "pesto goes into Monday's soup, since Maya will eat what's left of the stew" with scenarios {
  home = expanded([
    "allergens; nuts",
    "food pesto; keeps: 9 days; contains: nuts",
    "food rice; keeps: forever",
    "recipe Soup; takes: 20 min; serves: 1; 1 lb rice; uses up: pesto",
    "recipe Stew; takes: 20 min; serves: 3; batch: whole; keeps: 2 days; reheats: 10 min",
    "; 1 lb rice; uses up: pesto",
    "person Ana",
    "guest Maya; avoids: nuts",
    "pantry; 2 lb rice; 2 oz pesto, bought 2027-01-05",
    week_requesting([("Monday", "Soup"), ("Tuesday", "Stew")], shopping: "none"),
    "; Wednesday: 1 hour, Ana, Maya; Wednesday dinner: Leftover Stew",
  ])
  stdout = printout(
    [
      (1, "Soup (20 min); for Ana; add the rest of the {pesto}"),
      (2, "Stew (20 min); for Ana"),
      (3, "Leftover Stew (10 min); for Ana and Maya; uses Stew from Tuesday"),
    ],
    trip: none,
    reminders: "Tue Jan 12  Save Stew (2 servings) for Wednesday",
  )
  expect_result(home, CommandResult { stdout })
}

// What the menu says to add, after each dinner's weekday.
fn added(household: Household, dinners: [Str]) -> List<Text> {
  added_in(menu_text(household, plan_of(household, dinners)))
}

fn added_in(menu: Str) -> List<Text> {
  instructions_in(menu)
    .filter(line => line.verb is :add)
    .map(line => "{date_of(line.day)[..3]} {line.food} ({line.amount}, {line.description})")
}

// Maya avoids nuts, and joins Ana on any of Monday, Tuesday and Wednesday.
fn pesto_week(maya_on: [Str], stew_keeps: Str = "2 days") -> Household {
  evenings = ["monday", "tuesday", "wednesday"].map(weekday => {
    "; {weekday}: 1 hour, Ana{if maya_on.has(weekday) { ", Maya" } else { "" }}"
  })

  household_of([
    "allergens; nuts",
    "food pesto; keeps: 9 days; contains: nuts",
    "food rice; aisle: A; sold: 9 lb; keeps: forever",
    "recipe Soup; takes: 1 min; serves: 1; 1 lb rice; uses up: pesto",
    "recipe Stew; takes: 1 min; serves: 4; 1 lb rice; uses up: pesto",
    "; batch: whole; keeps: {stew_keeps}; reheats: 1 min",
    "pantry; 2 oz pesto, bought 2027-01-05",
    "person Ana",
    "guest Maya; avoids: nuts",
    "week; shopping: sunday{evenings.join("")}",
  ])
}

const pesto = "pesto (2 oz, pantry, from Tue Jan 5)"

test "pesto goes into the last dinner that Maya won't eat, even as leftovers" {
  dinners: [Str] = ["Soup", "Stew", "Leftover Stew"]
  expect added(pesto_week([]), dinners) == ["Tue {pesto}"]
  expect added(pesto_week([each("tuesday", "wednesday")]), dinners) == ["Mon {pesto}"]
  expect added(pesto_week(["monday", "wednesday"]), dinners) == []
  expect added(pesto_week([], stew_keeps: "5 days"), dinners) == ["Mon {pesto}"]
}

// The soup is on Monday, and Wednesday's bowl takes half a can.
pub fn corn_added(pantry: Str, keeps: Str = "forever") -> List<Text> {
  household = household_of([
    "food corn; aisle: A; sold: 1 can; measures: 1 can = 15 oz; keeps: {keeps}",
    "food rice; aisle: A; sold: 9 lb; keeps: forever",
    "recipe Soup; takes: 1 min; serves: 1; 1 lb rice; uses up: corn, corn",
    "recipe Bowl; takes: 1 min; serves: 1; 1/2 can corn",
    "pantry; {pantry}",
    "week; shopping: sunday; monday: 1 hour, 1 guest; wednesday: 1 hour, 1 guest",
  ])
  added(household, ["Soup", "Bowl"])
}

test "lines go by last day and then by size, and those that print alike are one" {
  pantry = "2 1/2 cans corn, use by 2027-01-12; 10 oz corn, bought 2027-01-07"
    + "; 15.01 oz corn, use by 2027-01-11; 15.02 oz corn, use by 2027-01-11"
  expect corn_added(pantry, "5 days") == [
    "Mon corn (2 x 1.00 can, pantry, use by Mon Jan 11)",
    "Mon corn (1/2 can, pantry, use by Tue Jan 12)",
    "Mon corn (2/3 can, pantry, from Thu Jan 7)",
    "Mon corn (2 x 1 can, pantry, use by Tue Jan 12)",
  ]
}

// The day of each addition, if the dinners on `days` may use the lot up.
pub fn used_up_on(before: Lot, days: [Day]) -> List<Day> {
  var lot = copy before
  lot.use_up(days)
  lot.additions.map(addition => addition.day)
}

test "the rest of a package goes into the last dinner that can take it, and counts as used" {
  var lot = Lot.new(:bought(purchase(1)), Keeping { fresh: 4 })
  _ = lot.draw(2, 15)
  expect used_up_on(lot, [0, 1, 6]) == [] and used_up_on(lot, [2]) == [2]
  lot.use_up([3, 6, 5, 4])
  expect lot.additions == [Addition { day: 5, count: 1, amount: 5, first_use: 2 }]
  expect Balance.of([lot]) == Balance { pantry: 0, bought: 20, cooked: 0, used: 20, left: 0 }
}

test "what lasts into next week isn't used up, even if opening it would end that" {
  expect used_up_on(from_pantry("use by 2027-01-16"), [0]) == [0]
  expect used_up_on(from_pantry("use by 2027-01-17"), [0]) == []
}

test "what stays frozen and the week's own leftovers aren't used up" {
  expect used_up_on(Lot.new(:cooked(0, 5), Keeping { fresh: 2 }), [1]) == []
  expect used_up_on(from_pantry("cooked 2027-01-09"), [1]) == [1]
  var lot = from_pantry("frozen, use by 2027-01-15")
  expect used_up_on(lot, [2]) == []
  _ = lot.draw(2, 1)
  expect used_up_on(lot, [1, 3]) == [] and used_up_on(lot, [2]) == [2]
}

// A slow model of the rule. It starts from a plan that was made with no "uses up:" lines, and
// `lists` has the names that each recipe is then given. Every lot in a World is one package.
type Model { household: Household, plan: Plan, lists: Map<Text, List<Text>> }

// Follows the food forward from that day's pan.
fn Model.harms_someone(self, food: FoodId, day: Day) -> Bool {
  var days = Set.of([day]), carried = List<FoodId>()
  for today in day..7 {
    for id: FoodId, _ in @household.catalog.foods {
      for lot in @plan.lots[id] {
        if days.has(today) and lot.origin is :cooked(on, _) and on == today {
          days.extend(lot.draws.map(draw => draw.day))
          if not Carryover.of(id, [lot]).packages.is_empty() { carried.push(id) }
        }
      }
    }
  }

  @household.people.any(person => {
    forbidden = forbidden_foods(@household, person)
    is_served = carried.any(id => not forbidden.has(id))
      or @household.week.evenings.any(
        evening => days.has(evening.day) and evening.people.has(person)
      )
    is_served and forbidden.has(food)
  })
}

fn Model.day_to_add(self, food: FoodId, lot: Lot) -> Day? {
  stays_frozen = lot.origin.is_frozen() and lot.draws.is_empty()
  if Carryover.of(food, [lot]).thrown_out == 0 or stays_frozen or lot.origin is :cooked(_, _) {
    return none
  }

  for at, evening in reverse @household.week.evenings {
    names = @lists.get(@household.recipe(@plan.menu[at] else continue).name) else continue
    if names.has(@household.food(food).name)
        and lot.is_usable(evening.day)
        and lot.draws.all(draw => draw.day <= evening.day)
        and not @harms_someone(food, evening.day) {
      return evening.day
    }
  }

  none
}

// What ends an added package's brackets, if a "Don't use" reminder has the same source.
fn Model.mark(self, food: FoodId, lot: Lot) -> Text {
  calendar = @household.week.calendar
  days = @plan.lots[food].flat_map(each => each.draws.map(draw => draw.day))
  spoiled = @plan.lots[food].filter(other => {
    source_text(calendar, other) == source_text(calendar, lot)
      and @day_to_add(food, other) is none
      and other.left > 0
      and days.any(day => day > (other.last_day() else day))
  })

  if spoiled.is_empty() { return "" }
  was_open = lot.origin is :pantry(stock, _) and stock.history.opened is not none
  if lot.draws.first() is some(draw) {
    if lot.origin.is_frozen() { return ", thawed for {calendar.weekday(draw.day)}" }
    if not was_open { return ", opened for {calendar.weekday(draw.day)}" }
  }

  if spoiled.any(other => other.origin.is_frozen()) { return ", never frozen" }
  if was_open { "" } else { ", unopened" }
}

fn Model.lines(self) -> List<Text> {
  calendar = @household.week.calendar
  var copies = Map<(Text, Text), Int>()
  for day in 0..7 {
    for id: FoodId, food in @household.catalog.foods {
      lots = @plan.lots[id].filter(lot => @day_to_add(id, lot) == day)
      for lot in lots.sorted_by(each => (each.last_day() else 99, each.left)) {
        start = "{calendar.format("%a", day)} {food.name} ("
        source = source_text(calendar, lot) + @mark(id, lot)
        copies.increment((start, "{food.measures.text(lot.left)}, {source})"))
      }
    }
  }

  copies.map((line, count) => "{line.0}{if count > 1 { "{count} x " } else { "" }}{line.1}")
}

// All that using up mustn't change. A warning that goes can move the other reminders' dates and
// padding, so those are compared by their days and words.
fn rest_of(printed: Str) -> List<Row> {
  rows_in(printed).filter_map(row => {
    may_change = row.heading is "LEFT OVER" | "TOTALS"
      or row.instruction()?.verb is some(:add | :avoid)
      or row.line == "Nothing to thaw"
    if may_change { return none }
    if row.heading == "REMINDERS" { Row { ..row, line: "" } } else { row }
  })
}

// Returns what's added.
fn expect_like_model(seed: u64) -> List<Text> {
  var rng = random.new(seed), lists = Map<Text, List<Text>>()
  plain = World.busy(seed).text()
  var text = copy plain
  for number in 0..4 {
    names = [0, 1, 2, 3, 4].filter(_ => rng.chance(0.6)).map(food => "f{food}")
    lines = names.map(name => "  uses up: {name}\n").join("")
    text = text.replace("recipe R{number}\n", "recipe R{number}\n{lines}")
    lists["R{number}"] = names
  }

  without = Household.read([Source { name: "f", text: plain }])
  model = Model { household: without, plan: Plan.new(without, best_menu(without)), lists }
  household = Household.read([Source { name: "f", text }])
  plan = Plan.new(household, best_menu(household))
  printed = report(household, plan, has_details: true)
  expect added_in(menu_text(household, plan)) == model.lines()
  expect rest_of(printed) == rest_of(report(without, model.plan, has_details: true))
  for id: FoodId, _ in household.catalog.foods {
    lots = model.plan.lots[id]
    others = lots.filter(lot => model.day_to_add(id, lot) is none)
    (before, left) = (Balance.of(lots), others.sum(lot => lot.left))
    expect Balance.of(plan.lots[id])
      == Balance { ..before, used: before.used + before.left - left, left }
    expect Carryover.of(id, plan.lots[id]) == Carryover.of(id, others)
  }

  model.lines()
}

test "a busy week uses up what the model does, and nothing else changes" (seed: u64) {
  set_time_limit(120s)
  _ = expect_like_model(seed)
}

test "using up can narrow the reminders' column of dates, and changes nothing else there" {
  expect not expect_like_model(999_999).is_empty()
}

test "the busy weeks use up every kind of package" {
  set_time_limit(120s)
  var lines = List<Text>()
  for seed in 0..100 { lines.append(expect_like_model(u64(seed))) }
  signs: List<Text> = ["2 x ", "bought Thu Jan 7", "pantry, from", ", opened ", ", use by "]
  expect signs.filter(sign => not lines.any(line => line.contains(sign))) == []
}
