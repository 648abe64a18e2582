import random
import server/scenarios { CommandResult, run_command, write_file }
import ./choices { Choices }
import ./main { expect_result, with_tool }
import ./printouts { printout }
import ./samples { expanded, household_of, week_requesting, weekdays }
import ./scoring { Scorer }
import ./search { chosen_dinners }

const example = embed "../example/"

// Runs the example's family, pantry, recipes and store, with Fried Rice for nine on `party`.
fn party_plan(days_home: [Text], party: Str) -> CommandResult {
  evenings = days_home.map(weekday => {
    "; {weekday}: 1 hour, everyone{if weekday == party { ", 5 guests" } else { "" }}"
  })

  for (name, contents) in example { write_file(name, contents) }
  write_file("week.txt", expanded([
    "week; starts: 2027-01-10; shopping: Sunday{evenings.join("")}; {party} dinner: Fried Rice",
  ]))
  run_command("family.txt pantry.txt recipes.txt store.txt week.txt")
}

const fried_rice_plan = """
  DINNERS
  Sun Jan 10  Black Bean Bowls (30 min)
                for Ana, Ben, Maya and Theo
                uses black beans from the pantry
  Mon Jan 11  Black Bean Bowls (30 min)
                for Ana, Ben, Maya and Theo
                uses cilantro from Sunday
  Tue Jan 12  Black Bean Bowls (30 min)
                for Ana, Ben, Maya and Theo
  Wed Jan 13  Fried Rice (15 min)
                for Ana, Ben, Maya, Theo and 5 guests
                uses eggs from the pantry
                uses cooked rice from Sunday
                uses cooked rice from Monday
                uses cooked rice from Tuesday
  Thu Jan 14  Nobody is home
  Fri Jan 15  Nobody is home
  Sat Jan 16  Nobody is home

  SHOPPING ON SUN JAN 10
  Produce
    [ ] cilantro     2 bunches  for Sun, Mon, Tue
    [ ] scallions    2 bunches  for Wed
    [ ] limes        6          for Sun, Mon, Tue
    [ ] carrots      1 lb       for Wed
  Dairy
    [ ] eggs         12-pack    for Wed
  Groceries
    [ ] black beans  5 cans     for Sun, Mon, Tue
    [ ] rice         2 lb       for Tue

  REMINDERS
  Sun Jan 10  Save cooked rice (4 cups) for Wednesday
  Mon Jan 11  Save cooked rice (4 cups) for Wednesday
  Tue Jan 12  Save cooked rice (4 cups) for Wednesday

  LEFT OVER
  spinach      2 oz       too old after Fri Jan 8
  sour cream   4 oz       use by Wed Jan 13
  cooked rice  3 cups     use by Fri Jan 15
  cilantro     1/2 bunch  use by Sat Jan 16
  scallions    7/8 bunch  use by Sun Jan 17

  """

test "three nights of Black Bean Bowls leave the rice for a party" with scenarios {
  set_time_limit(120s)
  with_tool(() => {
    expect party_plan(weekdays[..4], "Wednesday") == CommandResult { stdout: fried_rice_plan }
  })
}

test "the party gets its Fried Rice in a full week too" with scenarios {
  set_time_limit(120s)
  with_tool(() => {
    planned = party_plan(weekdays, each("Wednesday", "Friday"))
    expect planned.exit_code == 0 and planned.stdout.count("Black Bean Bowls") == 3
  })
}

test "two roasts leave the bones for the stock that a risotto takes" with scenarios {
  home = expanded([
    "food chicken; aisle: Meat; sold: 1 lb; keeps: 2 days",
    "food bones; keeps: 2 days",
    "food stock; keeps: 1 day",
    "food rice; keeps: forever",
    "recipe Roast; takes: 20 min; serves: 1; 1 lb chicken; leaves: 4 oz bones",
    "recipe Broth; takes: 20 min; serves: 1; 8 oz bones; leaves: 2 cups stock",
    "recipe Risotto; takes: 20 min; serves: 1; 2 cups stock; 1 lb rice",
    "recipe Pilaf; takes: 20 min; serves: 1; 1 lb rice",
    "person Ana",
    "pantry; 4 lb rice",
    week_requesting([("Thursday", "Risotto")]),
    "; Monday: 1 hour, Ana; Tuesday: 1 hour, Ana; Wednesday: 1 hour, Ana",
  ])
  stdout = printout(
    [
      (1, "Roast (20 min); for Ana"),
      (2, "Roast (20 min); for Ana"),
      (3, "Broth (20 min); for Ana; uses bones from Monday; uses bones from Tuesday"),
      (4, "Risotto (20 min); for Ana; uses stock from Wednesday"),
    ],
    shopping: "Meat\n  [ ] chicken  2 x 1 lb  for Mon, Tue",
    reminders: "Mon Jan 11  Save bones (4 oz) for Wednesday\n"
      + "Tue Jan 12  Save bones (4 oz) for Wednesday\n"
      + "Wed Jan 13  Save stock (2 cups) for Thursday",
  )
  expect_result(home, CommandResult { stdout })
}

// The evenings before Saturday's Party are free, and each has one guest.
fn party_week(kitchen: [Text], evenings: Int = 6, more: Str = "") -> Household {
  week = "week; shopping: sunday; saturday: 1 hour, 1 guest; saturday dinner: Party{more}"
    + weekdays[..6].last_items(evenings).map(weekday => "; {weekday}: 10 min, 1 guest").join("")
  lines = ["food flour; aisle: A; sold: 1 lb; keeps: forever", week] + kitchen
  household_of(lines.map(line => line[..]))
}

fn recipe(name: Str, lines: Str, minutes: Int = 10) -> Text {
  "recipe {name}; takes: {minutes} min; serves: 1; 1 oz flour; {lines}"
}

fn provided(household: Household) -> Menu? {
  requested = household.week.evenings.map(evening => evening.request)
  allowed = household.week.evenings.map(evening => Choices.of(household, evening).allowed)
  with_leftovers_for(household, Makers.among(household, allowed), requested)
}

fn dinners(household: Household) -> Text? {
  (try provided(household))
    .map(dinner => if dinner is some(id) { household.recipe(id).name } else { "-" })
    .join(" ")
}

test "the last evenings that will do are used, however many recipes leave less" {
  (ounces, expected): (Int, Text?) =
    each((100, "- - - - - R100 Party"), (300, "- - - R100 R100 R100 Party"), (301, none))
  makers = List.filled_by(100, n => recipe("R{n + 1}", "leaves: {n + 1} oz dough"))
  party = recipe("Party", "{ounces} oz dough", 60)
  expect dinners(party_week(makers + ["food dough; keeps: 3 days", party])) == expected
}

test "spare servings are leftovers too" {
  household = household_of([
    "food beans; aisle: A; sold: 1 can; keeps: forever",
    "recipe Stew; takes: 1 min; serves: 2; 1 can beans; batch: whole; keeps: 2 days; reheats: 1 min",
    "week; shopping: sunday; monday: 1 hour, 1 guest; tuesday: 1 hour, 1 guest",
    "; wednesday: 1 hour, 2 guests; wednesday dinner: Leftover Stew",
  ])
  expect dinners(household) == "Stew Stew Leftover Stew"
}

test "two foods, a chain of leftovers and a second request are met together" {
  kitchen: List<Text> = [
    "food bones; keeps: 2 days\nfood stock; keeps: 1 day\nfood dough; keeps: 6 days",
    recipe("Roast", "leaves: 1 oz bones"),
    recipe("Broth", "2 oz bones; leaves: 1 oz stock"),
    recipe("Bread", "leaves: 2 oz dough"),
    recipe("Rolls", "1 oz dough"),
    recipe("Party", "1 oz stock; 3 oz dough", 60),
  ]

  expect dinners(party_week(kitchen, more: "; tuesday dinner: Rolls"))
    == "Bread Bread Rolls Roast Roast Broth Party"
}

test "a maker may need what only the pantry has, while that lasts" {
  (truffles, expected): (Int, Text?) = each((2, "- - - - Feast Feast Party"), (1, none))
  expect dinners(party_week([
    "food dough; keeps: 6 days\nfood truffle; keeps: forever\npantry; {truffles} truffles",
    recipe("Feast", "1 truffle; leaves: 1 oz dough"),
    recipe("Party", "2 oz dough", 60),
  ])) == expected
}

// The dough may be sold, and the pantry's may be sealed, open or frozen.
fn drawn_kitchen(edit rng: random.Rng) -> List<Text> {
  var lines: List<Text> = [
    "food dough; aisle: A; keeps: {1 + rng.below(4)} days; keeps opened: {1 + rng.below(3)} days"
      + "; thaws: {1 + rng.below(6)} days; keeps thawed: {rng.below(2)} days"
      + if rng.chance(0.3) { "; sold: 4 oz\npantry" } else { "\npantry" },
  ]

  for notes in ["", ", opened 2027-01-10", ", frozen"] {
    if rng.chance(0.5) {
      lines.push("; {1 + rng.below(9)} oz dough, use by 2027-01-{12 + rng.below(6)}{notes}")
    }
  }

  for n in 0..3 {
    takes = if rng.chance(0.7) { "{1 + rng.below(6)} oz dough; " } else { "" }
    lines.push(recipe("R{n}", "{takes}leaves: {1 + rng.below(9)} oz dough"))
  }

  lines
}

fn any_menu_works(household: Household, start: Menu, edit scorer: Scorer) -> Bool {
  evening = household.week.evenings[start.size]
  if evening.request is some(party) {
    _ = scorer.score(household, start + [party]) catch _ { return false }
    return true
  }

  any_menu_works(household, start + [none], edit scorer)
    or Choices.of(household, evening).allowed
      .any(id => { any_menu_works(household, start + [id], edit scorer) })
}

test "whatever the pantry has, a request is refused only if no menu would do" (seed: u64) {
  set_time_limit(120s)
  var rng = random.new(seed)
  kitchen = drawn_kitchen(edit rng)
  for ounces in 1..=60 {
    household = party_week(kitchen + [recipe("Party", "{ounces} oz dough", 60)], evenings: 4)
    var scorer = Scorer.new()
    menu = provided(household) else {
      expect not any_menu_works(household, [], edit scorer)
      return
    }

    expect scorer.score(household, menu).flaws.unmet_requests == 0
  }
}

// A recipe that leaves some ounces of dough, and may take some too.
data Baking { minutes: Int, takes: Int, leaves: Int }

// `minutes` is the time on each evening before the party, or 0 if nobody's home. The pantry has
// `at_home` ounces of dough, which are good through day `use_by`.
data PartyWeek { bakings: List<Baking>, minutes: List<Int>, keeps: Int, at_home: Int, use_by: Int }

fn PartyWeek.new(seed: u64) -> PartyWeek {
  var rng = random.new(seed)
  PartyWeek {
    bakings: List.filled_by(1 + rng.below(4), _ => Baking {
      minutes: 10 * (1 + rng.below(3)),
      takes: if rng.chance(0.5) { 1 + rng.below(9) } else { 0 },
      leaves: 1 + rng.below(12),
    }),
    minutes: List.filled_by(3 + rng.below(4), _ => [0, 10, 20, 30, 30, 30][rng.below(6)]),
    keeps: 1 + rng.below(6),
    at_home: 1 + rng.below(9),
    use_by: rng.below(7),
  }
}

// Tries every baking on every evening. `shelf` has the ounces of dough by their last day.
fn PartyWeek.most_dough(self, day: Int, shelf: [Int]) -> Int {
  on_hand = shelf[day..].sum()
  minutes = @minutes.get(day) else return on_hand
  var most = @most_dough(day + 1, shelf)
  for baking in @bakings {
    if baking.minutes > minutes or baking.takes > on_hand { continue }
    var after = copy shelf, short = baking.takes
    for last_day in day..after.size {
      taken = min(short, after[last_day])
      after[last_day] -= taken
      short -= taken
    }

    after[day + @keeps] += baking.leaves
    most = max(most, @most_dough(day + 1, after))
  }

  most
}

// The feasts would leave more than any baking, but the one truffle at home is for the party.
fn PartyWeek.has_pizza(self, ounces: Int) -> Bool {
  party = weekdays[@minutes.size]
  var lines: List<Text> = [
    "food flour; aisle: A; sold: 1 lb; keeps: forever",
    "food truffle; keeps: forever",
    "food dough; keeps: {@keeps} days",
    "pantry; 1 truffle; {@at_home} oz dough, bought 2027-01-10, use by 2027-01-{10 + @use_by}",
    "recipe Pizza; takes: 1 hour; serves: 1; {ounces} oz dough; 1 truffle",
  ]

  for n in 0..6 {
    lines.push("recipe Plain {n}; takes: 10 min; serves: 1; 1 oz flour")
    lines.push("recipe Feast {n}; takes: 10 min; serves: 1; 1 truffle; leaves: 99 oz dough")
  }

  for n, baking in @bakings {
    lines.push("recipe B{n}; takes: {baking.minutes} min; serves: 1; 1 oz flour")
    lines.push("; leaves: {baking.leaves} oz dough")
    if baking.takes > 0 { lines.push("; {baking.takes} oz dough") }
  }

  lines.push("week; shopping: sunday; {party}: 1 hour, 1 guest; {party} dinner: Pizza")
  for day, minutes in @minutes {
    if minutes > 0 { lines.push("; {weekdays[day]}: {minutes} min, 1 guest") }
  }

  chosen_dinners(lines.map(line => line[..])).ends_with("Pizza")
}

test "a request is met just when earlier dinners could leave enough for it" (seed: u64) {
  set_time_limit(120s)
  week = PartyWeek.new(seed)
  shelf =
    List.filled_by(13, day => if day == min(week.use_by, week.keeps) { week.at_home } else { 0 })
  most = week.most_dough(0, shelf)
  expect most == 0 or week.has_pizza(most)
  expect not week.has_pizza(most + 1)
}
