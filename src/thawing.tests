import random
import server/scenarios { CommandResult }
import ./balance { Balance }
import ./calendar { Day }
import ./catalog { Food }
import ./main { expect_result }
import ./printouts { printout }
import ./samples { expanded, ground_beef, household_of }
import ./supply { Flow, supplied, supply }
import ./worlds { DayNumber, Few, FewDays, UseBy }

// Ana has Burgers, which take 2 lb, on Monday and on any other evenings.
fn beef_week(freezer: [(Int, Str)], others: Str = "") -> Text {
  expanded([
    ground_beef,
    "recipe Burgers; takes: 20 minutes; serves: 1; 2 lb ground beef",
    "person Ana",
    "pantry",
    freezer.map(((pounds, date)) => "; {pounds} lb ground beef, frozen, {date}").join(""),
    "week; starts: 2027-01-10; shopping: Sunday; Monday: 30 minutes, Ana{others}",
  ])
}

fn burgers_from(source: Str) -> Text {
  "Burgers (20 min); for Ana; uses ground beef from the {source}"
}

test "only the package that fits is thawed, though another is older" with scenarios {
  stdout = printout(
    [(1, burgers_from("freezer"))],
    reminders: "Sun Jan 10  Thaw ground beef (2 lb, pantry, from Sun Dec 20) for Monday",
  )
  expect_result(
    beef_week([(each(1, 5), "bought 2026-12-01"), (2, "bought 2026-12-20")]),
    CommandResult { stdout },
  )
}

test "one large package is thawed for two dinners" with scenarios {
  stdout = printout(
    [(1, burgers_from("freezer")), (2, burgers_from("pantry"))],
    reminders: "Sun Jan 10  Thaw ground beef (4 lb, pantry, from Sun Dec 20) for Monday and Tuesday",
  )
  expect_result(
    beef_week([(2, "bought 2026-12-01"), (4, "bought 2026-12-20")], "; Tuesday: 30 minutes, Ana"),
    CommandResult { stdout },
  )
}

test "a package that's about to expire is thawed ahead of one that fits" with scenarios {
  stdout = printout(
    [(1, burgers_from("freezer"))],
    reminders: "Sun Jan 10  Thaw ground beef (3 lb, pantry, use by Wed Jan 13) for Monday",
    left_over: "ground beef  1 lb  use by Tue Jan 12",
  )
  expect_result(beef_week([(3, "use by 2027-01-13"), (2, "bought 2026-12-20")]), CommandResult {
    stdout,
  })
}

const frozen_meat = "keeps: 2 days; thaws: 1 day"

// Frozen packages of so many ounces, oldest first, which all outlast the week.
fn freezer_of(sizes: [Int]) -> Text {
  List.filled_by(sizes.size, at => "{sizes[at]} oz it, frozen, use by 2027-02-{10 + at}").join("; ")
}

test "a package that fits isn't thawed ahead of fresh food, or passed over for the store" {
  meat = "sold: 2 oz; {frozen_meat}"
  expect supplied(meat, [0, 2, 0, 0, 0, 0, 0], "{freezer_of([5, 2])}; 1 oz it, use by 2027-03-01")
    == "had 1 for [1]; had 2 frozen for [1]; had 5 frozen for []"
  expect supplied(meat, [0, 2, 0, 0, 0, 0, 0], freezer_of([5, 4]))
    == "had 4 frozen for [1]; had 5 frozen for []"
}

test "the package that fits is thawed when fresh food has to be kept back" {
  pantry = "{freezer_of([6, 4])}; 2 oz it, use by 2027-03-01"
  expect supplied("keeps: 9 days; thaws: 1 day", [0, 4, 0, 0, 1, 0, 1], pantry)
    == "had 2 for [4, 6]; had 4 frozen for [1]; had 6 frozen for []"
}

test "the best of five usable packages is thawed, and of six the oldest" {
  monday = [0, 2, 0, 0, 0, 0, 0]
  five = "{freezer_of([7, 6, 5, 4, 2])}; 3 oz it, frozen, use by 2027-01-09"
  expect supplied(frozen_meat, monday, five).contains("had 2 frozen for [1]")
  expect supplied(frozen_meat, monday, freezer_of([7, 6, 5, 4, 3, 2]))
    .contains("had 7 frozen for [1]")
}

// Up to five frozen packages and a fresh one, and the ounces that each day takes. There's a trip on
// every day from `first_trip` on, for packages of `sold` ounces.
data Freezer {
  frozen: [Dated?; 5],
  fresh: Dated?,
  keeps: FewDays,
  thaws: FewDays,
  keeps_thawed: FewDays,
  sold: Few,
  first_trip: DayNumber,
  ounces: [DayNumber; 7],
}

data Dated { use_by: UseBy, ounces: PackSize }
type PackSize = Int where 1 <= it <= 8

// One way for the week to go. `thawed` has each package's first dinner, "use by" day and ounces.
data Course {
  frozen: List<Dated>,
  fridge: List<Chilled>,
  thawed: List<(Day, Day, Int)> = [],
  bought: Int = 0,
}

data Chilled { last: Day, ounces: Int, is_sealed: Bool = false, is_thawed: Bool = false }

fn Course.spoiled(self) -> Int {
  @fridge.sum(pack => if pack.is_thawed { pack.ounces } else { 0 })
    + @frozen.sum(pack => if pack.use_by < 7 { Int(pack.ounces) } else { 0 })
}

fn Course.lost(self) -> Int {
  @spoiled()
    + @fridge.sum(pack => if not pack.is_thawed and pack.last < 7 { pack.ounces } else { 0 })
}

// Every way to get through the week, from the refrigerator, then the freezer and then the store.
// The nearer that one is to the usual order of thawing, the sooner it comes.
fn Freezer.courses(self) -> List<Course> {
  frozen = @frozen.filter_map(pack => pack).sorted_by(pack => (pack.use_by, pack.ounces))
  var course = Course { frozen, fridge: [] }
  if @fresh is some(pack) {
    course.fridge.push(Chilled { last: pack.use_by, ounces: pack.ounces, is_sealed: true })
  }

  @courses_from(course, 0, @ounces[0])
}

fn Freezer.courses_from(self, take course: Course, day: Day, wanted: Int) -> List<Course> {
  var short = wanted
  course.fridge.sort_by(pack => (pack.last, pack.is_sealed, pack.ounces))
  for edit pack in course.fridge {
    eaten = if day <= pack.last { min(short, pack.ounces) } else { 0 }
    if eaten > 0 and replace(edit pack.is_sealed, false) {
      pack.last = min(pack.last, day + @keeps)
    }

    pack.ounces -= eaten
    short -= eaten
  }

  if short == 0 {
    return if day == 6 { [course] } else { @courses_from(course, day + 1, @ounces[day + 1]) }
  }

  var found = List<Course>()
  for at, pack in course.frozen {
    if day < @thaws or day > pack.use_by { continue }
    var next = course
    _ = next.frozen.remove(at)
    last = min(pack.use_by, day + @keeps_thawed)
    next.fridge.push(Chilled { last, ounces: pack.ounces, is_thawed: true })
    next.thawed.push((day, pack.use_by, pack.ounces))
    found.append(@courses_from(next, day, short))
  }

  if not found.is_empty() { return found }
  if day < @first_trip { return [] }
  course.bought += short.round_up(@sold)
  course.fridge.push(Chilled { last: day + @keeps, ounces: short.round_up(@sold) })
  @courses_from(course, day, short)
}

// The packages that the plan thaws, as a Course has them but sorted, and the ounces that it buys.
fn Freezer.as_planned(self, unit: Str) -> (List<(Day, Day, Int)>, Int) {
  var pantry: Text = "pantry"
  for pack in @frozen.filter_map(each => each) { pantry.add("{pack.line()}, frozen") }
  if @fresh is some(pack) { pantry.add(pack.line()) }
  trips = List.filled_by(7 - @first_trip, later => "2027-01-{10 + @first_trip + later}")
  household = household_of([
    "food it; aisle: A; sold: 999 {unit}; sold: {@sold} oz; keeps: {@keeps} days",
    "; thaws: {@thaws} days; keeps thawed: {@keeps_thawed} days",
    "recipe Ounce; takes: 1 min; serves: 1; 1 oz it",
    pantry,
    "week; shopping: {trips.join(", ")}; monday: 1 hour, 1 guest",
  ])

  // The first package only sets the unit that amounts are rounded in.
  food = Food { ..household.catalog.foods[0], packages: household.catalog.foods[0].packages[1..] }
  ounce = household.cookbook.recipes[0].needs[0].amount
  var flow = Flow {}
  for day, ounces in @ounces { flow.needed[day] = ounces * ounce }
  lots = supply(food, household.pantry, household.week, flow)
  thawed = lots.filter(lot => lot.origin.is_frozen()).filter_map(lot => {
    :pantry(stock, _) = lot.origin else panic("nothing is frozen at home")
    some((try lot.first_use(), try stock.history.use_by, stock.amount / ounce))
  })

  (thawed.sorted(), Balance.of(lots).bought / ounce)
}

fn Dated.line(self) -> Text {
  "; {@ounces} oz it, use by 2027-01-{(10 + @use_by).zero_pad(2)}"
}

// Returns whether the usual order can be beaten.
fn Freezer.check(self, unit: Str) -> Bool {
  fed = @courses()
  if fed.is_empty() { return false }
  (thawed, bought) = @as_planned(unit)

  // If the usual order runs short, the plan to beat is the nearest one that doesn't.
  usual = fed[0]
  best = fed
      .filter(course => course.bought <= usual.bought and course.lost() <= usual.lost())
      .min_by(course => course.spoiled())
    else panic("the usual course is no worse than itself")
  expect (thawed, bought) == (best.thawed.sorted(), best.bought)
  best != usual
}

test "what's thawed leaves the least to spoil, and a tie keeps the usual order" (freezer: Freezer) {
  _ = freezer.check(each("oz", "g", "kg"))
}

test "the same holds of full freezers, where the usual order is often beaten" {
  set_time_limit(120s)
  var rng = random.new(1), beaten = 0
  for round in 0..1000 {
    var freezer = Freezer {
      frozen: [none; 5],
      fresh: if rng.chance(0.5) { any_package(edit rng) } else { none },
      keeps: rng.below(4),
      thaws: rng.below(2),
      keeps_thawed: rng.below(4),
      sold: 1 + rng.below(4),
      first_trip: if rng.chance(0.5) { 0 } else { rng.below(7) },
      ounces: [0; 7],
    }

    for edit pack in freezer.frozen { pack = any_package(edit rng) }
    for edit ounces in freezer.ounces { ounces = rng.below(7) }
    if freezer.check(["oz", "g", "kg"][round % 3]) { beaten += 1 }
  }

  expect beaten > 250
}

fn any_package(edit rng: random.Rng) -> Dated {
  Dated { use_by: rng.below(16) - 1, ounces: 1 + rng.below(8) }
}
