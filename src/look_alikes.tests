import random
import server/scenarios { CommandResult }
import ./calendar { Weekday }
import ./main { expect_result }
import ./printouts { instructions_in, printout, whole_number }
import ./report { report }
import ./samples { beef, expanded, household_of, plan_of, week_requesting, weekdays }

test "Friday's thawed beef is told from what's left of Monday's" with scenarios {
  home = expanded([
    beef,
    "recipe Burgers; takes: 20 min; serves: 1; 1/2 lb beef",
    "recipe Soup; takes: 20 min; serves: 1; 1/2 lb beef; uses up: beef",
    "person Ana",
    week_requesting([("Monday", "Burgers"), ("Friday", "Soup")]),
  ])
  addition = "add the rest of the beef (1/2 lb, bought Sun Jan 10, thawed for Friday)"
  stdout = printout(
    [(1, "Burgers (20 min); for Ana"), (5, "Soup (20 min); for Ana; {addition}")],
    shopping: "Meat\n  [ ] beef  2 x 1 lb  for Mon, Fri",
    reminders: "Sun Jan 10  Freeze beef (1 lb) for Friday\n"
      + "Thu Jan 14  Thaw beef (1 lb, bought Sun Jan 10) for Friday\n"
      + "Fri Jan 15  Don't use the old beef (1/2 lb, bought Sun Jan 10, opened for Monday): "
      + "its last day was Tue Jan 12",
    left_over: "beef  1/2 lb  use by Tue Jan 12",
  )
  expect_result(home, CommandResult { stdout })
}

test "beef that spoiled in the refrigerator is told from the beef to thaw" with scenarios {
  home = expanded([
    beef,
    "pantry; 1 lb beef, bought 2027-01-03; 1 lb beef, frozen, bought 2027-01-03",
    "recipe Burgers; takes: 20 min; serves: 1; 1 lb beef",
    "person Ana",
    "week; starts: 2027-01-10; shopping: Sunday; Monday: 1 hour, Ana",
  ])
  stdout = printout(
    [(1, "Burgers (20 min); for Ana; uses beef from the freezer")],
    reminders: "Sun Jan 10  Thaw beef (1 lb, pantry, from Sun Jan 3) for Monday\n"
      + "Mon Jan 11  Don't use the old beef (1 lb, pantry, from Sun Jan 3, never frozen): "
      + "its last day was Tue Jan 5",
    left_over: "beef  1 lb  too old after Tue Jan 5",
  )
  expect_result(home, CommandResult { stdout })
}

test "two cans from one trip are told apart by the dinners that open them" with scenarios {
  home = expanded([
    "food beans; aisle: Cans; sold: 1 can; keeps: forever; keeps opened: 1 day",
    "recipe Tacos; takes: 20 min; serves: 1; 1/2 can beans",
    "recipe Soup; takes: 20 min; serves: 1; 1/2 can beans; uses up: beans",
    "person Ana",
    week_requesting([("Monday", "Tacos"), ("Thursday", "Soup")]),
  ])
  addition = "add the rest of the beans (1/2 can, bought Sun Jan 10, opened for Thursday)"
  stdout = printout(
    [(1, "Tacos (20 min); for Ana"), (4, "Soup (20 min); for Ana; {addition}")],
    shopping: "Cans\n  [ ] beans  2 cans  for Mon, Thu",
    reminders: "Thu Jan 14  Don't use the old beans (1/2 can, bought Sun Jan 10, opened for Monday): "
      + "its last day was Tue Jan 12",
    left_over: "beans  1/2 can  use by Tue Jan 12",
  )
  expect_result(home, CommandResult { stdout })
}

test "an open, a sealed and a frozen can with one date each read differently" with scenarios {
  home = expanded([
    "food corn; aisle: Cans; sold: 1 can; keeps: 2 days; keeps opened: 0 days; thaws: 0 days",
    "food rice; keeps: forever",
    "recipe Soup; takes: 20 min; serves: 1; 1 lb rice; uses up: corn",
    "recipe Bowl; takes: 20 min; serves: 1; 1/2 can corn",
    "person Ana",
    "pantry; 1 lb rice; 1 can corn, bought 2027-01-10, opened 2027-01-10",
    "; 1 can corn, bought 2027-01-10; 1 can corn, frozen, bought 2027-01-10",
    week_requesting([("Monday", "Soup"), ("Wednesday", "Bowl")]),
    "; Friday: 1 hour, Ana, 1 guest; Friday dinner: Bowl",
  ])
  source = "pantry, from Sun Jan 10"
  stdout = printout(
    [
      (1, "Soup (20 min); for Ana; add the rest of the corn (1 can, {source}, unopened)"),
      (3, "Bowl (20 min); for Ana; uses corn from the freezer"),
      (5, "Bowl (20 min); for Ana and 1 guest"),
    ],
    shopping: "Cans\n  [ ] corn  1 can  for Fri",
    reminders: "Sun Jan 10  Freeze corn (1 can) for Friday\n"
      + "Wed Jan 13  Thaw corn (1 can, {source}) for Wednesday\n"
      + "            Don't use the old corn (1 can, {source}, never frozen): "
      + "its last day was Sun Jan 10\n"
      + "Fri Jan 15  Thaw corn (1 can, bought Sun Jan 10) for Friday\n"
      + "            Don't use the old corn (1/2 can, {source}, thawed for Wednesday): "
      + "its last day was Wed Jan 13",
    left_over: "corn  1 can    use by Sun Jan 10\ncorn  1/2 can  use by Wed Jan 13",
  )
  expect_result(home, CommandResult { stdout })
}

// What's in the brackets of each "add the rest" and "Don't use" line, without the date that all of
// the pantry has. A Bowl takes half a can for each guest, and a Soup only uses the corn up.
fn brackets(corn: Str, pantry: [Str], evenings: [(Str, Int, Str)]) -> List<Text> {
  household = household_of([
    "food corn; aisle: A; sold: 1 can; thaws: 0 days; {corn}",
    "food rice; aisle: A; sold: 9 lb; keeps: forever",
    "recipe Bowl; takes: 1 min; serves: 2; 1 can corn",
    "recipe Soup; takes: 1 min; serves: 2; 1 lb rice; uses up: corn",
    "pantry{pantry.map(line => "; {line}, bought 2027-01-10").join("")}",
    "week; shopping: sunday",
    evenings.map(((weekday, guests, _)) => "; {weekday}: 1 hour, {guests} guests").join(""),
  ])
  plan = plan_of(household, evenings.map(evening => evening.2))
  instructions_in(report(household, plan, has_details: false))
    .filter(line => line.verb is :add | :avoid)
    .map(line => {
      "{line.verb.name} {line.amount}, {line.description}".replace(", pantry, from Sun Jan 10", "")
    })
}

test "each of four cans has its own mark, however they're written" {
  pantry = "{each("4 cans", "4 x 1 can")} corn"
  expect brackets(
    "keeps: 3 days",
    [pantry],
    [("sunday", 1, "Soup"), ("monday", 2, "Bowl"), ("tuesday", 1, "Bowl"), ("friday", 2, "Bowl")],
  ) == ["add 2 x 1 can, unopened", "avoid 1/2 can, opened for Tuesday"]
}

test "a package's own \"Thaw\" reminder is no look-alike, even if another shares it" {
  evenings: [(Str, Int, Str)] = [("monday", each(1, 3), "Bowl"), ("tuesday", 2, "Bowl")]
  cans = if evenings[0].1 == 1 { "1 can" } else { "2 cans" }
  expect brackets("keeps: 3 days", ["{cans} corn, frozen"], evenings) == ["avoid 1/2 can"]
  expect brackets("keeps: 3 days", ["3 cans corn, frozen"], evenings)
    == ["avoid 1/2 can, thawed for Monday"]
}

test "a package from another source changes no line" {
  pantry: [Str] = ["1 can corn, opened 2027-01-09", "1 can corn, frozen"]
  expect brackets("keeps: 1 day", pantry, [("friday", 2, "Bowl")])
    == ["avoid 1 can, opened Sat Jan 9"]
}

test "a good package is \"never frozen\" if the spoiled one is in the freezer" {
  corn = "keeps: 5 days; keeps frozen: 1 day"
  evenings: [(Str, Int, Str)] = [("tuesday", 2, "Bowl"), ("wednesday", 1, "Soup")]
  expect brackets(corn, ["2 cans corn", "1 can corn, frozen"], evenings)
    == ["add 1 can, never frozen", "avoid 1 can, unopened"]
}

test "a good and a spoiled package aren't both \"never frozen\"" {
  pantry: [Str] = ["1 can corn, opened 2027-01-10", "1 can corn", "1 can corn, frozen"]
  expect brackets("keeps: 2 days; keeps opened: 0 days", pantry, [
    ("monday", 1, "Soup"),
    ("wednesday", 1, "Bowl"),
    ("friday", 2, "Bowl"),
  ]) == ["add 1 can, unopened", "avoid 1 can, never frozen", "avoid 1/2 can, thawed for Wednesday"]
}

// A week of one food whose packages all have the same dates, so that many of them read alike.
// The printout is empty if the dinners can't be supplied.
fn printout_of_twins(seed: u64) -> Text {
  var rng = random.new(seed)
  label = ["bought 2027-01-08", "bought 2027-01-08, use by 2027-01-14"][rng.below(2)]
  var lines: List<Text> = [
    "food corn; aisle: A; sold: 1 can; keeps: {2 + rng.below(4)} days",
    "; thaws: {rng.below(2)} days; keeps thawed: {rng.below(3)} days",
    if rng.chance(0.6) { "; keeps opened: {rng.below(3)} days" } else { "" },
    "food rice; aisle: A; sold: 9 lb; keeps: forever",
    "recipe Bowl; takes: 1 min; serves: 2; 1 can corn",
    "recipe Stew; takes: 1 min; serves: 2; 1 can corn; uses up: corn",
    "recipe Soup; takes: 1 min; serves: 2; 1 lb rice; uses up: corn",
    "pantry",
  ]

  for notes in ["", ", opened 2027-01-08", ", frozen", ", frozen, opened 2027-01-08"] {
    if rng.chance(0.6) { lines.push("; {1 + rng.below(3)} cans corn, {label}{notes}") }
  }

  lines.push("week; shopping: sunday")
  var dinners = List<Str>()
  for weekday in Weekday.all {
    if weekday is not :monday and rng.chance(0.3) { continue }
    lines.push("; {weekday.name}: 1 hour, {1 + rng.below(3)} guests")
    dinners.push(["Bowl", "Bowl", "Stew", "Soup"][rng.below(4)])
  }

  household = household_of(lines.map(line => line[..]))
  report(household, plan_of(household, dinners) catch _ { return "" }, has_details: false)
}

// The day of the week that's named last in a text, or -1 for a date before the week.
fn last_day_in(text: Str) -> Int {
  if text.cut_text("Jan ").1 is some(date) { return max(whole_number(date) - 10, -1) }
  weekdays.find_where(weekday => text.ends_with(weekday)) else panic("it's a weekday")
}

fn expect_no_spoiled_twin(printed: Str) {
  lines = instructions_in(printed)
  for warning in lines.filter(line => line.verb is :avoid) {
    last_day = last_day_in(warning.ending)
    for twin in lines.filter(line => line.description == warning.description) {
      expect twin.verb is not :add or twin.day <= last_day
      expect twin.verb is not :thaw or last_day_in(twin.ending) <= last_day
    }
  }
}

test "nothing that's added or thawed reads like a package that has spoiled by then" (seed: u64) {
  for offset in 0..20 {
    expect_no_spoiled_twin(printout_of_twins(seed +% u64(offset)))
  }
}
