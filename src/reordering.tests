import ./household { Household }
import ./printouts { Verb, instructions_in, sizes_in, whole_number }
import ./reminders { reminders_text }
import ./samples { household_of, plan_of }
import ./supply { Shortage, supplied }
import ./worlds { Few, FewDays }

test "a larger package is opened first if the smaller is needed for later" {
  pantry = "8 oz it, use by 2027-02-01; 16 oz it, use by 2027-02-01"
  expect supplied("keeps: 2 days", [16, 0, 0, 0, 0, 0, 8], pantry)
    == "had 16 for [0]; had 8 for [6]"
}

test "a small package is saved if a large one has to be opened anyway" {
  pantry = "2 oz it, use by 2027-02-01; 2 x 8 oz it, use by 2027-02-01"
  expect supplied("keeps: 1 day", [4, 0, 0, 0, 7, 2, 1], pantry)
    == "had 2 for [5, 6]; had 8 for [0]; had 8 for [4, 5]"
  expect supplied("keeps: 1 day", [4, 0, 0, 0, 0, 6, 4], pantry)
    == "had 2 for [5]; had 8 for [0]; had 8 for [5, 6]"
}

test "the freezer is used first if only the refrigerator's food will last" {
  pantry = "8 oz it, frozen, use by 2027-01-12; 8 oz it, use by 2027-02-01"
  expect supplied("keeps: 9 days; thaws: 1 day", [0, 8, 0, 0, 0, 0, 8], pantry)
    == "had 8 for [6]; had 8 frozen for [1]"
}

// Sealed packages of any sizes, in a week with no trip. Each guest eats an ounce.
data Packs { packs: [Pack; 4], keeps: FewDays, keeps_thawed: FewDays, guests: [Few; 3] }
data Pack { ounces: Few, use_by: LateDay, is_frozen: Bool }
type LateDay = Int where 2 <= it <= 8

const dinner_days = [0, 2, 4]

fn Packs.household(self) -> Household {
  pantry = @packs.map(pack => {
    frozen = if pack.is_frozen { ", frozen" } else { "" }
    "; {pack.ounces} oz ham, use by 2027-01-{10 + pack.use_by}{frozen}"
  })

  household_of([
    "food ham; keeps: {@keeps} days; thaws: 0 days; keeps thawed: {@keeps_thawed} days",
    "recipe Ham; takes: 1 min; serves: 1; 1 oz ham",
    "pantry{pantry.join("")}",
    "week; shopping: none; sunday: 1 hour, {@guests[0]} guests",
    "; tuesday: 1 hour, {@guests[1]} guests; thursday: 1 hour, {@guests[2]} guests",
  ])
}

// Tries every choice of a day to open each package. `opened` has the choices so far.
fn Packs.can_feed(self, opened: List<Day> = []) -> Bool {
  if opened.size < @packs.size { return dinner_days.any(day => @can_feed(opened + [day])) }

  // Each ounce's last day and first day.
  var ounces = List<(Day, Day)>()
  for at, pack in @packs {
    last = min(pack.use_by, opened[at] + if pack.is_frozen { @keeps_thawed } else { @keeps })
    ounces.grow_by(pack.ounces, (last, opened[at]))
  }

  ounces.sort()
  for at, day in dinner_days {
    for _ in 0..@guests[at] {
      _ = ounces.remove(
        ounces.find_where(((last, first)) => first <= day <= last) else return false
      )
    }
  }

  true
}

test "the pantry runs short only if no way of opening its packages would do" (packs: Packs) {
  is_planned = {
    _ = plan_of(packs.household(), ["Ham", "Ham", "Ham"])
    true
  } catch Shortage(_) {
    false
  }

  expect is_planned == packs.can_feed()
}

// A package as the cook sees it. `kept` is the ounces that tonight's dinner has to leave in it.
data Shelved {
  last: Day,
  is_sealed: Bool,
  ounces: Int,
  is_frozen: Bool,
  label: Text,
  kept: Int = 0,
}

fn Shelved.has_spare(self, day: Day) -> Bool { not @is_frozen and day <= @last and @ounces > @kept }

data Named { ounces: Int, label: Text }

// A sealed package may be named as it is, or as tonight's dinner will leave it.
fn Shelved.can_keep(self, named: Named, day: Day, weekday: Str) -> Bool {
  states: List<Text> = if @is_sealed { [", unopened", ", opened for {weekday}"] } else { [""] }
  @has_spare(day)
    and @kept == 0
    and @ounces >= named.ounces
    and states.any(state => named.label == @label + state)
}

// Each package that a day's reminders name after this verb.
fn named_by(reminders: Str, day: Day, verb: Verb) -> List<Named> {
  var named = List<Named>()
  for line in instructions_in(reminders) {
    if line.day != day or line.verb != verb or line.food != "ham" { continue }
    for size in sizes_in(line.amount) {
      ounces = whole_number(size.strip_suffix(" oz") else panic("it's in ounces"))
      named.push(Named { ounces, label: line.description })
    }
  }

  named
}

test "a cook who keeps the usual order, except as the reminders say, never runs short" (
  packs: Packs,
) {
  if not packs.can_feed() { return }
  household = packs.household()
  calendar = household.week.calendar
  reminders = reminders_text(household, plan_of(household, ["Ham", "Ham", "Ham"]))
  var shelf = packs.packs.map(pack => Shelved {
    last: pack.use_by,
    is_sealed: true,
    ounces: pack.ounces,
    is_frozen: pack.is_frozen,
    label: "pantry, use by {calendar.text(pack.use_by)}",
  })

  for at, day in dinner_days {
    weekday = calendar.weekday(day)
    shelf.sort_by(pack => (pack.last, pack.is_sealed, pack.ounces))
    for named in named_by(reminders, day, :thaw) {
      found = shelf.find_where(
        pack => pack.is_frozen and (pack.ounces, pack.label) == (named.ounces, named.label)
      )
      pack = shelf.remove(found else panic("it isn't in the freezer"))
      last = min(pack.last, day + packs.keeps_thawed)
      shelf.push(Shelved {
        ..pack,
        last,
        label: "{pack.label}, thawed for {weekday}",
        is_sealed: false,
        is_frozen: false,
      })
    }

    for edit pack in shelf { pack.kept = 0 }
    for named in named_by(reminders, day, :keep) {
      edit pack = shelf.min_by(each => (not each.can_keep(named, day, weekday), each.ounces))
        else panic("there are packages")
      expect pack.can_keep(named, day, weekday)
      pack.kept = named.ounces
    }

    for _ in 0..packs.guests[at] {
      edit pack = shelf.first_where(each => each.has_spare(day)) else panic("the cook ran short")
      if pack.is_sealed {
        pack.is_sealed = false
        pack.last = min(pack.last, day + packs.keeps)
        pack.label.add(", opened for {weekday}")
      }

      pack.ounces -= 1
    }
  }
}
