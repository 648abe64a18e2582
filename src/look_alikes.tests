import ./printouts { instructions_in }
import ./report { report }
import ./samples { household_of, plan_of }

// What's in the brackets of each "add the rest" and "Don't use" line, without the date that all of
// the pantry has. A Bowl takes half a can for each guest, and a Soup only uses the corn up.
fn brackets(corn: Str, pantry: [Str], evenings: [(Str, Int, Str)]) -> List<Text> {
  household = household_of([
    "food corn; aisle: A; sold: 1 can; thaws: 0 days; {corn}",
    "food rice; aisle: A; sold: 9 lb; keeps: forever",
    "recipe Bowl; takes: 1 min; serves: 2; 1 can corn",
    "recipe Soup; takes: 1 min; serves: 2; 1 lb rice; uses up: corn",
    "pantry{pantry.map(line => "; {line}, bought 2027-01-10").join("")}",
    "week; shopping: sunday",
    evenings.map(((weekday, guests, _)) => "; {weekday}: 1 hour, {guests} guests").join(""),
  ])
  plan = plan_of(household, evenings.map(evening => evening.2))
  instructions_in(report(household, plan, has_details: false))
    .filter(line => line.verb is :add | :avoid)
    .map(line => {
      "{line.verb.name} {line.amount}, {line.description}".replace(", pantry, from Sun Jan 10", "")
    })
}

test "each of four cans has its own mark, however they're written" {
  pantry = "{each("4 cans", "4 x 1 can")} corn"
  expect brackets(
    "keeps: 3 days",
    [pantry],
    [("sunday", 1, "Soup"), ("monday", 2, "Bowl"), ("tuesday", 1, "Bowl"), ("friday", 2, "Bowl")],
  ) == ["add 2 x 1 can, unopened", "avoid 1/2 can, opened for Tuesday"]
}

test "a package's own \"Thaw\" reminder is no look-alike, even if another shares it" {
  evenings: [(Str, Int, Str)] = [("monday", each(1, 3), "Bowl"), ("tuesday", 2, "Bowl")]
  cans = if evenings[0].1 == 1 { "1 can" } else { "2 cans" }
  expect brackets("keeps: 3 days", ["{cans} corn, frozen"], evenings) == ["avoid 1/2 can"]
  expect brackets("keeps: 3 days", ["3 cans corn, frozen"], evenings)
    == ["avoid 1/2 can, thawed for Monday"]
}

test "a package from another source changes no line" {
  pantry: [Str] = ["1 can corn, opened 2027-01-09", "1 can corn, frozen"]
  expect brackets("keeps: 1 day", pantry, [("friday", 2, "Bowl")])
    == ["avoid 1 can, opened Sat Jan 9"]
}

test "a good package is \"never frozen\" if the spoiled one is in the freezer" {
  corn = "keeps: 5 days; keeps frozen: 1 day"
  evenings: [(Str, Int, Str)] = [("tuesday", 2, "Bowl"), ("wednesday", 1, "Soup")]
  expect brackets(corn, ["2 cans corn", "1 can corn, frozen"], evenings)
    == ["add 1 can, never frozen", "avoid 1 can, unopened"]
}

test "a good and a spoiled package aren't both \"never frozen\"" {
  pantry: [Str] = ["1 can corn, opened 2027-01-10", "1 can corn", "1 can corn, frozen"]
  expect brackets("keeps: 2 days; keeps opened: 0 days", pantry, [
    ("monday", 1, "Soup"),
    ("wednesday", 1, "Bowl"),
    ("friday", 2, "Bowl"),
  ]) == ["add 1 can, unopened", "avoid 1 can, never frozen", "avoid 1/2 can, thawed for Wednesday"]
}
