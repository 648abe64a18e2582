import ./outline { Mistake, Source, sections }

const family = """
  person Ana
  person Maya
    avoids: egg
  guest Grandma
  food eggs
    keeps: 3 weeks
  recipe Omelet
    takes: 10 min
    serves: 1
    2 eggs
  """

fn read(lines: Str, shopping: Str = "Sunday") -> Week {
  text = "week\n  starts: 2027-01-10\n  shopping: {shopping}\n{lines}\n{family}"
  found = sections(Source { name: "f", text })
  var catalog = Catalog.new(found)
  cookbook = Cookbook.new(found, edit catalog)
  Week.read(found[0], read_people(found, catalog), cookbook)
}

fn Evening.summary(self) -> Text {
  "{@day}: {@minutes} min, {@diners} with {names.in_words(@people.map(person => person.name))}"
}

test "evenings come in order, and count each person once" {
  week = read("""
      Monday: 30 min, everyone, maya
      Tuesday: out
      Saturday: 1 hour, Ana, 2 guests
      Sunday: 2 hours, Grandma, everyone
      Saturday dinner: omelet
      skip: Omelet
    """)
  expect week.evenings.map(evening => evening.summary()) == [
    "0: 120 min, 3 with Ana, Maya and Grandma",
    "1: 30 min, 2 with Ana and Maya",
    "6: 60 min, 3 with Ana",
  ]
  expect week.evenings.map(evening => evening.request is not none) == [false, false, true]
  expect week.evenings[1].people[1].avoids.size == 1 and week.skipped.size == 1
}

test "shopping is on weekdays, on dates that may come before the week, or never" {
  monday = "  Monday: 30 min, Ana"
  expect read(monday, "Thursday, 2027-01-09, 2027-01-14").trips == [-1, 4]
  expect read(monday, "2027-01-09").first_day() == -1 and read(monday, "Friday").first_day() == 0
  expect read(monday, "none").trips.is_empty() and read(monday, "none").first_day() == 0
  expect read(monday, each("2027-01-17", "someday")) fails Mistake { place: "f:3", .. }
}

test "a mistake in the week or a person is reported at its line" {
  line = each(
    "  Monday: 20 min, Ana",
    "  Friday: 20 min, Mayo",
    "  Friday: 20 min",
    "  Friday: Ana, Maya",
    "  Friday: 20 min, everyone, 999 guests",
    "  Fryday: 20 min, Ana",
    "  Friday dinner: Omelet",
    "  Monday dinner: Toast",
    "  skip: Toast",
    "person Everyone",
  )
  expect read("  Monday: 30 min, Ana\n{line}") fails Mistake { place: "f:5", .. }
  expect read("person Bo\n  avoids: egs") fails Mistake { place: "f:5", .. }
  expect read("guest ana") fails Mistake { place: "f:5", .. }
  expect read("  Monday: out") fails Mistake { place: "f:1", .. }
}
