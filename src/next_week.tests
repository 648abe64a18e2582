import random
import server/scenarios { run_command, write_file }
import ./main { expect_next, friday_week, refusal, with_tool }
import ./outline { Source }
import ./quantities { Quantity, parts_per_unit }
import ./samples { chili, cilantro, expanded, ground_beef, pilaf, rice }
import ./search { best_menu }
import ./worlds { World }

test "--next lists what's sealed, what's open and what's too old" with scenarios {
  expect_next(
    [
      cilantro,
      "food carrots; aisle: Produce; sold: 1 lb; measures: 1 lb = 6; keeps: 3 weeks",
      "food black beans; aisle: Groceries; sold: 1 can; keeps: forever; keeps opened: 3 days",
      "recipe Bowls; takes: 20 minutes; serves: 2",
      "; 1/2 bunch cilantro; 1 carrot; 1/2 can black beans",
      "week; starts: 2027-01-10; shopping: Thursday; Friday: 30 minutes, everyone",
      "pantry; 3 cans black beans; 1/4 bunch cilantro, bought 2027-01-05",
    ],
    pantry: [
      "# throw out 1/4 bunch cilantro",
      "1/2 bunch cilantro, bought 2027-01-14, opened 2027-01-15",
      "5/6 lb carrots, bought 2027-01-14, opened 2027-01-15",
      "1/2 can black beans, opened 2027-01-15",
      "2 x 1 can black beans",
    ],
    eaten: ["2027-01-15: Bowls"],
  )
}

test "--next carries Saturday's thawed beef and spare chili" with scenarios {
  expect_next(
    [
      ground_beef,
      chili,
      "week; starts: 2027-01-10; shopping: none; Saturday: 1 hour, everyone",
      "pantry; 3 x 1 lb ground beef, frozen, bought 2026-12-20",
      "eaten; 2027-01-03: Chili; 2027-01-02: Chili",
    ],
    pantry: [
      "1/2 lb ground beef, bought 2026-12-20, thawed 2027-01-16",
      "1 lb ground beef, frozen, bought 2026-12-20",
      "4 servings Chili, cooked 2027-01-16",
    ],
    eaten: ["2027-01-03: Chili", "2027-01-16: Chili"],
  )
}

test "what's thrown out of thawed and fresh beef is one total" with scenarios {
  expect_next(
    [
      ground_beef,
      "recipe Burgers; takes: 20 minutes; serves: 2; 1/2 lb ground beef",
      "week; starts: 2027-01-17; shopping: Monday",
      "; Sunday: 30 minutes, everyone; Monday: 30 minutes, everyone",
      "pantry; 1 lb ground beef, bought 2026-12-20, thawed 2027-01-16",
    ],
    pantry: ["# throw out 1 lb ground beef"],
    eaten: ["2027-01-17: Burgers", "2027-01-18: Burgers"],
  )
}

test "--next prints no pantry that would be refused next week" with scenarios {
  with_tool(() => {
    write_file("home", expanded([
      rice,
      "{pilaf}; leaves: 1000000 lb rice",
      friday_week("1 hour, 4 guests"),
    ]))
    expect run_command("--next home") == refusal(`no pantry can hold what's left of "rice"`)
  })
}

// `kitchen` has the week that starts on 2027-01-10, and no pantry.
fn week_of(kitchen: Str, pantry: Str, weeks_later: Int = 0) -> Household {
  text = kitchen.replace("starts: 2027-01-10", "starts: 2027-01-{10 + 7 * weeks_later}")
  Household.read([Source { name: "kitchen", text }, Source { name: "pantry", text: pantry }])
}

// The lines of next week's pantry, after one guest has had dinner on Saturday. They have to be
// accepted then.
pub fn carried(kitchen: [Str], pantry: Str = "") -> List<Text> {
  text = expanded([
    expanded(kitchen),
    "week; starts: 2027-01-10; shopping: saturday; saturday: 1 hour, 1 guest",
  ])
  household = week_of(text, expanded(["pantry; {pantry}"]))
  printed = next_week_text(household, Plan.new(household, best_menu(household)))
  _ = week_of(text, printed, weeks_later: 1)
  printed.cut_text("\n\n").0.lines()[1..].map(line => "{line.trim()}")
}

const beans = "food beans; aisle: A; sold: 1 can; measures: 1 can = 16 oz; keeps: forever"
  + "; keeps opened: 9 days; thaws: 1 day; keeps thawed: 8 days"

test "packages go by last day and then by size, with their dates in order" {
  lines: List<Text> = [
    "1/2 can beans, bought 0999-12-31, opened 2027-01-02, thawed 2027-01-09, use by 2027-03-01",
    "1/4 can beans, cooked 2027-01-09",
    "2 x 1/2 can beans, opened 2027-01-09",
    "1 can beans, frozen, cooked 2027-01-02, use by 2027-03-01",
    "1 can beans",
  ]
  expect carried([beans], lines.reversed().join("; ")) == lines
}

test "food is carried if it's good on the first day of next week" {
  expect carried([beans], "1 can beans, use by 2027-01-17; 2 cans beans, use by 2027-01-16")
    == ["# throw out 2 cans beans", "1 can beans, use by 2027-01-17"]
}

test "a weight isn't written as cans if that would open or divide its package" {
  food =
    each(beans[..], "food beans; aisle: A; sold: 1 can; measures: 1 can = 16 oz; keeps: 5 days")
  line = "{each(8, 28, 32)} oz beans, use by 2027-03-01"
  expect carried([food], line) == [line]
  expect carried([beans], "2 lb beans, frozen") == ["32 oz beans, frozen"]
  expect carried([beans], "1 lb beans; 8 oz beans, frozen; 28 oz beans, opened 2027-01-09")
    == ["1 3/4 cans beans, opened 2027-01-09", "1/2 can beans, frozen", "1 can beans"]
}

test "half a can that counted as opened on Sunday isn't opened anew next Sunday" {
  expect carried(
    ["food ham; aisle: A; sold: 1 can; keeps: 9 days"],
    "1 1/2 cans ham, use by 2027-03-01",
  ) == ["1/2 can ham, opened 2027-01-10, use by 2027-03-01", "1 can ham, use by 2027-03-01"]
}

test "a food isn't carried under another's name" {
  foods =
    "food lettuce; keeps: forever\nfood head lettuce; keeps: forever\nfood 7 up; keeps: forever"
  expect carried([foods], "1 head of lettuce; 1 head lettuce; 2 of 7 up")
    == ["1 head of lettuce", "1 head lettuce", "2 of 7 up"]
}

test "spare servings aren't carried as the food that shares their name" {
  (unit, servings) = each(("cups", "servings"), ("servings", "spare servings"))
  expect carried([
    beans,
    "food chili; keeps: 9 days",
    "recipe Chili; takes: 1 min; serves: 4; batch: whole; keeps: 2 days; reheats: 1 min",
    "; 1 can beans; leaves: 2 {unit} chili",
  ]) == ["2 {unit} chili, cooked 2027-01-16", "3 {servings} Chili, cooked 2027-01-16"]
}

test "no line has more packages than a line may" {
  expect carried([beans], "6000 cans beans; 4001 cans beans")
    == ["10000 x 1 can beans", "1 can beans"]
  expect carried([
    beans,
    "recipe Vat; takes: 1 min; serves: 1; 1 can beans; leaves: 10001 cans beans",
  ]) == ["10001 cans beans, cooked 2027-01-16"]
}

test "nothing is printed if more is left than a pantry may hold" {
  kitchen =
    "food rice; keeps: forever\nrecipe Vat; takes: 1 min; serves: 1; 1 g rice; leaves: 2 g rice"
  expect carried([kitchen], "999999 g rice").size == 2
  expect carried([kitchen], "1000000 g rice") fails CannotCarry { food: "rice" }
}

// A package's last day as it stands, and after a dinner on each day of the week from `start`.
fn last_days(lot: Lot, start: Int) -> List<Int?> {
  var days: List<Int?> = [lot.last_day()]
  for day in start..start + 7 {
    var opened = copy lot

    // A week's thawing can't begin before that week does.
    if day - start >= (lot.keeping.thawing else 0) { _ = opened.draw(day, 1) }
    days.push(opened.last_day())
  }

  days.map(last => last.map(day => day - start))
}

// Returns what's printed, once next week has accepted it and found the same food in it.
fn expect_carried_unchanged(kitchen: Str, pantry: Str, week: Int) -> Text {
  household = week_of(kitchen, pantry, week)
  plan = Plan.new(household, best_menu(household))
  printed = next_week_text(household, plan)
  next = week_of(kitchen, printed, week + 1)
  for id: FoodId, food in household.catalog.foods {
    var gained = Map<(Bool, List<Int?>), Int>(), too_old = 0
    for lot in plan.lots[id] {
      if lot.last_day() is some(day) and day < 7 {
        too_old += lot.left
      } else {
        is_frozen = lot.origin.is_frozen() and lot.draws.is_empty()
        gained.get_or_insert((is_frozen, last_days(lot, 7)), 0) -= lot.left
      }
    }

    for stock in next.stock_of(id) {
      lot = Lot.new(:pantry(stock, 0), food.keeping)
      gained.get_or_insert((stock.history.is_frozen, last_days(lot, 0)), 0) += stock.amount
    }

    var measures = copy food.measures
    for line in printed.lines() {
      text = line.strip_prefix("  # throw out ")?.strip_suffix(" {food.name}") else continue
      too_old -= measures.amount(Quantity.read(text), :supplied)
    }

    expect (too_old.abs() + gained.values().sum(parts => parts.abs())) * 1_000_000 < parts_per_unit
  }

  printed
}

fn two_weeks_carried(kitchen: Str, pantry: Str) -> Text {
  first = expect_carried_unchanged(kitchen, pantry, 0)
  first + expect_carried_unchanged(kitchen, first, 1)
}

test "a busy household's food is carried unchanged from week to week" (seed: u64) {
  set_time_limit(120s)
  (before, some(rest)) = World.busy(seed).text().cut_text("pantry\n") else panic("it has a pantry")
  (pantry, some(after)) = rest.cut_text("allergens\n") else panic("allergens come next")
  _ = two_weeks_carried("{before}allergens\n{after}", "pantry\n{pantry}")
}

fn one_of(edit rng: random.Rng, choices: [Str]) -> Text { choices[rng.below(choices.size)] }

// One food that outlasts the week, in units that don't convert exactly and with any mix of dates.
fn two_weeks_of_ham(seed: u64) -> Text {
  var rng = random.new(seed)
  amounts: [Str] = ["1 can", "3 cans", "2 1/3 cans", "1/2 can", "30 oz", "100 g", "7 slices", "3"]
  kitchen = expanded([
    "food ham; aisle: A; sold: {one_of(edit rng, ["1 can", "4 cans", "15 oz", "1 kg; sold: 1 can"])}",
    "; measures: 1 can = 15 oz; measures: 1 can = 17 slices; measures: 1 can = 2",
    "; keeps: {one_of(edit rng, ["2 days", "9 days", "3 weeks", "forever"])}",
    "; keeps opened: {one_of(edit rng, ["3 days", "10 days", "forever"])}",
    "; keeps frozen: {one_of(edit rng, ["4 days", "17 days", "forever"])}",
    "; thaws: 1 day; keeps thawed: {rng.below(12)} days",
    "recipe Hash; takes: 1 hour; serves: 3; {one_of(edit rng, amounts)} ham",
    "recipe Bake; takes: 1 hour; serves: 5; batch: whole; keeps: {rng.below(12)} days",
    "; reheats: 1 min; {one_of(edit rng, amounts)} ham; leaves: {one_of(edit rng, amounts)} ham",
    "week; starts: 2027-01-10; shopping: monday",
    "; tuesday: 1 hour, 1 guest; saturday: 1 hour, 2 guests",
  ])

  var pantry: Text = "pantry\n"
  for _ in 0..6 {
    var line = "  {one_of(edit rng, ["", "2 x "])}{one_of(edit rng, amounts)} ham"
    if rng.chance(0.3) { line.add(", frozen") }
    for label in ["bought", "cooked", "opened", "thawed"] {
      if rng.chance(0.25) {
        line.add(", {label} 2027-01-{(10 - rng.below(5)).zero_pad(2)}")
      }
    }

    if rng.chance(0.5) { line.add(", use by 2027-01-{14 + rng.below(18)}") }

    // Some mixes of dates are mistakes, and a week with one is never planned.
    _ = week_of(kitchen, pantry + line) catch _ { continue }
    pantry.add("{line}\n")
  }

  two_weeks_carried(kitchen, pantry)
}

test "ham is carried unchanged, whatever its units and dates" (seed: u64) {
  set_time_limit(120s)
  _ = two_weeks_of_ham(seed)
}

test "the weeks of ham have every kind of line" {
  set_time_limit(120s)
  var printed: Text = ""
  for seed in 0..50 { printed.add(two_weeks_of_ham(u64(seed))) }
  signs: List<Text> = [
    "# throw out",
    "2 x ",
    ", frozen",
    ", thawed",
    "ham, cooked",
    "servings Bake, cooked",
    "  0.",
    "/17 can",
  ]
  expect signs.filter(sign => not printed.contains(sign)) == []
}
