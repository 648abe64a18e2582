// Nothing that was entered is lost: not by where it was written, and not by a slip of the fingers.
import ./catalog { Keeping }
import ./samples { expanded }

const sample = """
  allergens
    dairy, nuts
    soy
  food pesto
    aisle: Jars
    sold: 6 oz
    contains: dairy, soy
    contains: nuts
    keeps: 30 days
    keeps opened: 5 days
    keeps frozen: 3 months
    thaws: 1 day
  person Maya
    avoids: nuts, soy
    avoids: dairy
  guest Grandma
    avoids: pesto
  recipe Pasta
    takes: 20 min
    serves: 2
    batch: whole
    keeps: 3 days
    reheats: 5 min
    4 oz pesto
  pantry
    6 oz pesto, bought 2027-01-02, opened 2027-01-08, use by 2027-01-20
    6 oz pesto, frozen, cooked 2026-12-20
    6 oz pesto, bought 2026-12-20, thawed 2027-01-09
    2 servings Pasta, cooked 2027-01-09, use by 2027-01-11
  week
    starts: 2027-01-10
    shopping: sunday
    monday: 30 min, everyone, Grandma
  """

// A wrong digit makes another valid date or length of time, so this only has which were given.
data Safeguards {
  labels: List<List<FoodId>>,
  diets: List<List<FoodId>>,
  limits: List<[Bool; 4]>,
  dates: List<[Bool; 5]>,
}

fn limits_in(keeping: Keeping) -> [Bool; 4] {
  Keeping { fresh, opened, frozen, thawing, .. } = keeping
  [fresh is not none, opened is not none, frozen is not none, thawing is not none]
}

fn dates_on(stock: Stock) -> [Bool; 5] {
  history = stock.history
  [
    history.since is not none,
    history.opened is not none,
    history.use_by is not none,
    history.is_frozen,
    history.thawed is not none,
  ]
}

fn safeguards_in(text: Str) -> Safeguards {
  household = Household.read([Source { name: "f", text }])
  Safeguards {
    labels: household.catalog.foods.map(food => food.contains),
    diets: household.week.evenings.flat_map(evening => evening.people.map(person => person.avoids)),
    limits: household.catalog.foods.map(food => limits_in(food.keeping)),
    dates: household.pantry.map(stock => dates_on(stock)),
  }
}

// The sample with one character left out, doubled, swapped with the next or replaced.
fn slips_at(at: Int) -> List<Text> {
  (before, one, next, after) =
    (sample[..at], sample[at..at + 1], sample[at + 1..at + 2], sample[at + 2..])
  ["", one + one, "x", " ", ",", ":", "\n"].map(typed => "{before}{typed}{next}{after}")
    + ["{before}{next}{one}{after}"]
}

test "no single slip quietly drops an allergy or a date" {
  set_time_limit(120s)
  intended = safeguards_in(sample)
  expect intended.labels[0].size == 3 and intended.diets.map(diet => diet.size) == [3, 1]
  expect intended.dates == [
    [true, true, true, false, false],
    [true, true, false, true, false],
    [true, false, false, false, true],
    [true, true, true, false, false],
  ]
  for at in 0..sample.size - 1 {
    for text in slips_at(at) {
      found = safeguards_in(text) catch _ { continue }
      expect found == intended
    }
  }
}

// Whether a "#" between these two starts its line, or stands apart from the words on both sides.
fn is_plainly_a_comment(before: Str, after: Str) -> Bool {
  (before.cut_last('\n').1 is some(start) and start.is_blank())
    or (before.ends_with(" ") and (after.starts_with(" ") or after.starts_with("\n")))
}

test "a \"#\" that touches a word is reported, so it never drops an allergy or a date" {
  for at in 1..sample.size {
    for after in [sample[at..], sample[at + 1..]] {
      before = sample[..at]
      if is_plainly_a_comment(before, after) { continue }
      line = before.count("\n") + 1
      expect safeguards_in("{before}#{after}") fails Mistake { place: "f:{line}", .. }
    }
  }
}

test "a section counts in any file, even after another of its kind" {
  parts: List<Text> = [
    "allergens; dairy",
    "allergens; nuts",
    "food pesto; keeps: forever; contains: dairy, nuts",
    "pantry; 1 cup pesto",
    "pantry; 2 cups pesto",
    "recipe Pasta, Plain; takes: 1 min; serves: 1; 1 cup pesto",
    "recipe Toast; takes: 1 min; serves: 1; 1 cup pesto",
    "week; starts: 2027-01-10; shopping: none; monday: 1 hour, 2 guests, everyone, 3 guests"
      + "; skip: Pasta, Plain; skip: Toast",
    "person Maya; avoids: nuts",
  ]

  ordered = if each(false, true) { parts } else { parts.reversed() }
  household = Household.read(ordered.map(text => Source { name: "f", text: expanded([text[..]]) }))
  expect household.catalog.foods[0].contains.size == 2 and household.pantry.size == 2
  expect household.week.skipped.size == 2 and household.week.evenings[0].diners == 6
}

test "a heading that's indented by mistake isn't taken for an allergen" {
  text = expanded([
    "allergens; dairy; {each("person Ben", "pantry; 1 cup milk, use by 2027-01-02")}",
    "food milk; keeps: 5 days",
    "person Ana",
    "week; starts: 2027-01-10; shopping: none; monday: 1 hour, everyone",
  ])
  expect Household.read([Source { name: "f", text }]) fails Mistake { place: "f:3", .. }
}

test "any heading that's indented is reported, whichever section comes before it" {
  parts: List<Text> = [
    "allergens; dairy, food coloring; food dye",
    "allergens; nuts",
    "food milk; keeps: 5 days",
    "recipe Shake; takes: 1 min; serves: 1; 1 cup milk",
    "Person Ana",
    "guest Grandma",
    "eaten; 2027-01-09: Shake",
    "pantry; 1 cup milk, use by 2027-01-02",
    "week; starts: 2027-01-10; shopping: none; monday: 1 hour, 1 guest",
  ]

  (above, slipped) = (each(0..parts.size), each(0..parts.size))
  if above == slipped { return }
  others = parts.filter(part => part != parts[above] and part != parts[slipped]).join("\n")
  _ = Household.read([Source { name: "f", text: expanded([parts[above], parts[slipped], others]) }])
  text = expanded([parts[above], " {parts[slipped]}", others])
  expect Household.read([Source { name: "f", text }]) fails Mistake { .. }
}
