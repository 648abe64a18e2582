import server/scenarios { CommandResult }
import ./main { expect_result }
import ./printouts { printout }
import ./samples { expanded, household_of, plan_of }

// The dinner is on Monday and on Friday, and takes 1 lb of beef.
fn reminders(beef: Str, pantry: Str = "", shopping: Str = "sunday") -> List<Text> {
  household = household_of([
    "food beef; aisle: Meat; {beef}",
    "recipe Burgers; takes: 20 min; serves: 1; 1 lb beef",
    "pantry; {pantry}",
    "week; shopping: {shopping}; monday: 1 hour, 1 guest; friday: 1 hour, 1 guest",
  ])
  text = reminders_text(household, plan_of(household, ["Burgers", "Burgers"]))
  text.lines()[1..].map(line => "{line}")
}

expect reminders("sold: 1 lb; keeps: 5 days; thaws: 1 day") == ["Nothing to thaw"]

test "what wouldn't keep is frozen after shopping, and thawed in time" {
  expect reminders("sold: 1 lb; keeps: 2 days; thaws: 2 days") == [
    "Sun Jan 10  Freeze beef (1 lb) for Friday",
    "Wed Jan 13  Thaw beef (1 lb, bought Sun Jan 10) for Friday",
  ]
}

test "thawing can start before the week does" {
  beef = "sold: 2 lb, frozen; keeps: 2 days; thaws: 3 days; keeps thawed: 4 days"
  expect reminders(beef, shopping: "2027-01-08")
    == ["Fri Jan 8  Thaw beef (2 lb, bought Fri Jan 8) for Monday and Friday"]
}

test "freezing can come before the week does" {
  expect reminders("sold: 2 lb; keeps: 1 day; thaws: 2 days", shopping: "2027-01-07") == [
    "Thu Jan 7   Freeze beef (2 lb) for Monday",
    "            Freeze beef (2 lb) for Friday",
    "Sat Jan 9   Thaw beef (2 lb, bought Thu Jan 7) for Monday",
    "Wed Jan 13  Thaw beef (2 lb, bought Thu Jan 7) for Friday",
    "Fri Jan 15  Don't use the old beef (1 lb, bought Thu Jan 7, thawed for Monday): "
      + "its last day was Mon Jan 11",
  ]
}

test "only the packages that a dinner needs come out of the freezer" {
  expect reminders("keeps: 2 days; thaws: 1 day", "5 x 1/2 lb beef, frozen, bought 2026-03-01") == [
    "Sun Jan 10  Thaw beef (2 x 1/2 lb, pantry, from Mar 1, 2026) for Monday",
    "Thu Jan 14  Thaw beef (2 x 1/2 lb, pantry, from Mar 1, 2026) for Friday",
  ]
}

test "the cook is warned off food whose time has run out" {
  beef = "sold: 1 1/2 lb; keeps: 9 days; keeps opened: 3 days"
  expect reminders(beef, "1 lb beef, use by 2027-01-10") == [
    "Mon Jan 11  Don't use the old beef (1 lb, pantry, use by Sun Jan 10): "
      + "its last day was Sun Jan 10",
    "Fri Jan 15  Don't use the old beef (1/2 lb, bought Sun Jan 10): its last day was Thu Jan 14",
  ]
}

test "the cook is told what to leave in the pantry for an evening that no trip can supply" {
  beef = "sold: 1/2 lb; keeps: 4 days"
  expect reminders(beef, "3 x 1/2 lb beef, use by 2027-01-15")
    == ["Mon Jan 11  Keep beef (2 x 1/2 lb, pantry, use by Fri Jan 15, unopened) for Friday"]
  expect reminders(beef, "1 1/2 lb beef, use by 2027-01-15")
    == ["Mon Jan 11  Keep beef (1 lb, pantry, use by Fri Jan 15, opened for Monday) for Friday"]
  expect reminders(beef, "{each("1", "2", "2 x 1")} lb beef, use by 2027-01-15")
    == ["Nothing to thaw"]
}

test "Monday's burgers leave two sealed packages for Friday's" with scenarios {
  home = expanded([
    "food beef; aisle: Meat; sold: 1/2 lb; keeps: 4 days",
    "recipe Burgers; takes: 20 min; serves: 1; 1 lb beef",
    "person Ana",
    "pantry; 3 x 1/2 lb beef, use by 2027-01-15",
    "week; starts: 2027-01-10; shopping: Sunday; Monday: 1 hour, Ana; Friday: 1 hour, Ana",
  ])
  burgers: Text = "Burgers (20 min); for Ana; uses beef from the pantry"
  stdout = printout(
    [(1, burgers), (5, burgers)],
    shopping: "Meat\n  [ ] beef  1/2 lb  for Mon",
    reminders: "Mon Jan 11  Keep beef (2 x 1/2 lb, pantry, use by Fri Jan 15, unopened) for Friday",
  )
  expect_result(home, CommandResult { stdout })
}

test "leftovers are saved if a later dinner counts on them" {
  household = household_of([
    "food chicken; aisle: Meat; sold: 1; keeps: 2 days",
    "food meat; keeps: 3 days",
    "food carcass; keeps: 3 days",
    "recipe Roast; takes: 1 hour; serves: 1; 1 chicken; leaves: 1 lb meat; leaves: 1 carcass",
    "recipe Tacos; takes: 20 min; serves: 1; 1 lb meat",
    "week; shopping: sunday; sunday: 1 hour, 1 guest; tuesday: 1 hour, 1 guest",
  ])
  expect reminders_text(household, plan_of(household, ["Roast", "Tacos"]))
    == "REMINDERS\nSun Jan 10  Save meat (1 lb) for Tuesday\n"
}
