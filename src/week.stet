// The people, and the week: who's home on each evening, the time to cook, and the shopping days.
import ./calendar { Calendar, Day, Minutes, Weekday, days_in_week, read_date, read_minutes }
import ./catalog { Catalog, FoodId }
import ./cookbook { Cookbook, HeadCount, RecipeId, read_head_count }
import ./names
import ./outline { Line, Section }

// A guest isn't part of "everyone".
pub data Person { name: Text, is_guest: Bool, avoids: List<FoodId> }

// `others` is the number of unnamed guests, who eat anything. `diners` counts them too.
pub data Evening {
  day: Day,
  minutes: Minutes,
  people: List<Person>,
  others: Int,
  diners: HeadCount,
  request: RecipeId?,
}

// `evenings` has only those with a dinner to plan. Both it and `trips` are in order.
pub data Week {
  calendar: Calendar,
  trips: List<Day>,
  evenings: List<Evening>,
  skipped: List<RecipeId>,
}

// The first day on which anything can be done, such as taking food out of the freezer.
pub fn Week.first_day(self) -> Day { min(@trips.first() else 0, 0) }

spec fn has_everyone(people: [Person], sections: [Section], catalog: Catalog) -> Bool {
  every section in sections {
    if section.kind is :person | :guest {
      any person in people {
        person.name == section.heading.text
          and person.is_guest == (section.kind is :guest)
          and catalog.has_all_listed(section, "avoids", person.avoids)
      }
    }
  }
}

pub fn read_people(sections: [Section], catalog: Catalog) -> List<Person> {
  // Nobody is left out, and nor is anything that they avoid.
  claim if succeeds { has_everyone(result, sections, catalog) }

  var people = List<Person>(), taken = Set<Text>()
  for at, section in sections {
    invariant has_everyone(people, sections[..at], catalog)

    if section.kind is not :person | :guest { continue }
    section.allow_only(["avoids"])
    key = names.key(section.name())
    if key == "everyone" or not taken.add(key) {
      fail section.heading.mistake("the name \"{section.name()}\" is already taken")
    }

    avoids = catalog.find_listed(section, "avoids")
    people.push(Person { name: section.name(), is_guest: section.kind is :guest, avoids })
  }

  people
}

pub fn Week.read(section: Section, people: [Person], cookbook: Cookbook) -> Week {
  var labels: List<Text> = ["starts", "shopping", "skip"]
  for weekday in Weekday.all { labels.push(weekday.name) }
  for weekday in Weekday.all { labels.push("{weekday.name} dinner") }
  section.allow_only(labels.map(label => label[..]))

  calendar = read_calendar(section.required("starts"))
  var evenings = List<Evening>()
  for weekday in Weekday.all {
    request = section.optional("{weekday.name} dinner")
    if section.optional(weekday.name) is some(line) and names.key(line.text) != "out" {
      evening = read_evening(line, calendar.day_named(weekday), people)
      evenings.push(Evening { ..evening, request: request.map(name => cookbook.find(name)) })
    } else if request is some(line) {
      fail line.mistake("nobody is home for this dinner")
    }
  }

  if evenings.is_empty() {
    fail section.heading.mistake("this week needs an evening, such as \"monday: 30 min, everyone\"")
  }

  Week {
    calendar,
    trips: read_trips(section.required("shopping"), calendar),
    evenings: evenings.sorted_by(evening => evening.day),
    skipped: section.all("skip").map(name => cookbook.find(name)),
  }
}

// Dates end with the year 9999, and a plan names days that come after its start.
fn read_calendar(line: Line) -> Calendar {
  start = line.read(text => read_date(text))
  if start.year == 9999 {
    fail line.mistake("a week has to start before the year 9999")
  }

  Calendar { start }
}

fn read_trips(line: Line, calendar: Calendar) -> List<Day> {
  if names.key(line.text) == "none" { return [] }
  var trips = List<Day>()
  for item in line.items() {
    day = match Weekday.from_name(names.key(item.text)) {
      some(weekday) => calendar.day_named(weekday)
      none => calendar.day_of(read_date(item.text) catch _ {
        fail item.mistake("expected a weekday or a date such as 2027-01-31, not \"{item.text}\"")
      })
    }

    if day >= days_in_week {
      fail item.mistake("{item.text} is after the end of this week")
    }

    trips.push_unique(day)
  }

  trips.sorted()
}

// Reads a line such as "30 minutes, everyone, Grandma, 2 guests".
fn read_evening(line: Line, day: Day, people: [Person]) -> Evening {
  // Nobody who's home is overlooked, since their diet and their serving would go too.
  claim if succeeds and line.items() returns written {
    every at in 1..written.size {
      every person in people {
        if is_meant_by(person, names.key(written[at].text)) { result.people.has(person) }
      }
    }
  }

  claim if succeeds { result.diners == result.people.size + result.others }

  items = line.items()
  minutes = items[0].read(text => read_minutes(text))
  var named = Set<Text>(), others = 0
  for at, item in items[1..] {
    invariant every done in 1..=at {
      every person in people {
        if is_meant_by(person, names.key(items[done].text)) {
          named.has(names.key(items[done].text))
        }
      }
    }

    key = names.key(item.text)
    if key == "everyone" or people.any(person => names.key(person.name) == key) {
      _ = named.add(key)
    } else if key.cut(' ') is (count, some(word)) and names.singular(word) == "guest" {
      others += item.read(_ => read_head_count(count))
    } else {
      fail item.mistake("no \"person\" or \"guest\" section is called \"{item.text}\"")
    }
  }

  home = people.filter(person => {
    named.has(names.key(person.name)) or (named.has("everyone") and not person.is_guest)
  })

  diners = HeadCount.of(home.size + others)
    else fail line.mistake("name from 1 to 1000 people after the time, or write \"out\"")
  Evening { day, minutes, people: home, others, diners, request: none }
}

spec fn is_meant_by(person: Person, key: Str) -> Bool {
  key == names.key(person.name) or (key == "everyone" and not person.is_guest)
}
