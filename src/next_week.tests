import ./outline { Source }
import ./samples { expanded }
import ./search { best_menu }

// `kitchen` has the week that starts on 2027-01-10, and no pantry.
fn week_of(kitchen: Str, pantry: Str, weeks_later: Int = 0) -> Household {
  text = kitchen.replace("starts: 2027-01-10", "starts: 2027-01-{10 + 7 * weeks_later}")
  Household.read([Source { name: "kitchen", text }, Source { name: "pantry", text: pantry }])
}

// The lines of next week's pantry, after one guest has had dinner on Saturday. They have to be
// accepted then.
fn carried(kitchen: [Str], pantry: Str = "") -> List<Text> {
  text = expanded([
    expanded(kitchen),
    "week; starts: 2027-01-10; shopping: saturday; saturday: 1 hour, 1 guest",
  ])
  household = week_of(text, expanded(["pantry; {pantry}"]))
  printed = next_week_text(household, Plan.new(household, best_menu(household)))
  _ = week_of(text, printed, weeks_later: 1)
  printed.cut_text("\n\n").0.lines()[1..].map(line => "{line.trim()}")
}

const beans = "food beans; aisle: A; sold: 1 can; measures: 1 can = 16 oz; keeps: forever"
  + "; keeps opened: 9 days; thaws: 1 day; keeps thawed: 8 days"

test "packages go by last day and then by size, with their dates in order" {
  lines: List<Text> = [
    "1/2 can beans, bought 0999-12-31, opened 2027-01-02, thawed 2027-01-09, use by 2027-03-01",
    "1/4 can beans, cooked 2027-01-09",
    "2 x 1/2 can beans, opened 2027-01-09",
    "1 can beans, frozen, cooked 2027-01-02, use by 2027-03-01",
    "1 can beans",
  ]
  expect carried([beans], lines.reversed().join("; ")) == lines
}

test "food is carried if it's good on the first day of next week" {
  expect carried([beans], "1 can beans, use by 2027-01-17; 2 cans beans, use by 2027-01-16")
    == ["# throw out 2 cans beans", "1 can beans, use by 2027-01-17"]
}

test "a weight isn't written as cans if that would open or divide its package" {
  food =
    each(beans[..], "food beans; aisle: A; sold: 1 can; measures: 1 can = 16 oz; keeps: 5 days")
  line = "{each(8, 28, 32)} oz beans, use by 2027-03-01"
  expect carried([food], line) == [line]
  expect carried([beans], "2 lb beans, frozen") == ["32 oz beans, frozen"]
  expect carried([beans], "1 lb beans; 8 oz beans, frozen; 28 oz beans, opened 2027-01-09")
    == ["1 3/4 cans beans, opened 2027-01-09", "1/2 can beans, frozen", "1 can beans"]
}

test "half a can that counted as opened on Sunday isn't opened anew next Sunday" {
  expect carried(
    ["food ham; aisle: A; sold: 1 can; keeps: 9 days"],
    "1 1/2 cans ham, use by 2027-03-01",
  ) == ["1/2 can ham, opened 2027-01-10, use by 2027-03-01", "1 can ham, use by 2027-03-01"]
}

test "a food isn't carried under another's name" {
  foods =
    "food lettuce; keeps: forever\nfood head lettuce; keeps: forever\nfood 7 up; keeps: forever"
  expect carried([foods], "1 head of lettuce; 1 head lettuce; 2 of 7 up")
    == ["1 head of lettuce", "1 head lettuce", "2 of 7 up"]
}

test "spare servings aren't carried as the food that shares their name" {
  (unit, servings) = each(("cups", "servings"), ("servings", "spare servings"))
  expect carried([
    beans,
    "food chili; keeps: 9 days",
    "recipe Chili; takes: 1 min; serves: 4; batch: whole; keeps: 2 days; reheats: 1 min",
    "; 1 can beans; leaves: 2 {unit} chili",
  ]) == ["2 {unit} chili, cooked 2027-01-16", "3 {servings} Chili, cooked 2027-01-16"]
}

test "no line has more packages than a line may" {
  expect carried([beans], "6000 cans beans; 4001 cans beans")
    == ["10000 x 1 can beans", "1 can beans"]
  expect carried([
    beans,
    "recipe Vat; takes: 1 min; serves: 1; 1 can beans; leaves: 10001 cans beans",
  ]) == ["10001 cans beans, cooked 2027-01-16"]
}

test "nothing is printed if more is left than a pantry may hold" {
  kitchen =
    "food rice; keeps: forever\nrecipe Vat; takes: 1 min; serves: 1; 1 g rice; leaves: 2 g rice"
  expect carried([kitchen], "999999 g rice").size == 2
  expect carried([kitchen], "1000000 g rice") fails CannotCarry { food: "rice" }
}

test "only the can that a dinner opened says so, even if that changes no last day" {
  (pantry, needed, left): (Str, Str, List<Text>) = each(
    ("3 cans", "1/2 can", ["1/2 can corn, opened 2027-01-16", "2 x 1 can corn"]),
    ("3 cans", "1 can", ["2 x 1 can corn"]),
    ("2 1/2 cans", "1/2 can", ["2 x 1 can corn"]),
    ("1 can", "1/4 can", ["3/4 can corn, opened 2027-01-16"]),
    ("3 lb", "1 can", ["2 cans corn, opened 2027-01-16"]),
    ("1 can corn; 3 cans", "1 can", ["3 cans corn"]),
  )
  kitchen = "food corn; aisle: A; sold: 1 can; measures: 1 can = 1 lb; keeps: forever"
    + "\nrecipe Bowl; takes: 1 min; serves: 1; {needed} corn"
  expect carried([kitchen], "{pantry} corn") == left
}
