// What's already in the cupboard, the refrigerator and the freezer.
import ./calendar { Calendar, Day, days_in_week, read_date }
import ./catalog { Catalog, Food, FoodId, Keeping, Portion }
import ./cookbook { Cookbook }
import ./names
import ./outline { Line, Section }
import ./quantities { Invalid, PositiveAmount, max_amount }
import ./servings { read_servings }

// One package or container, which is opened or thawed as a whole. A line such as "3 cans" is one
// Stock too if opening a can ends no time sooner, and then `piece` is the size of each.
pub data Stock {
  food: FoodId,
  amount: PositiveAmount,
  history: History,
  piece: PositiveAmount? = none,
}

// `since` is the day on which the food was bought or cooked. `thawed` is the evening on which it
// was ready, if it left the freezer before this week's plan.
pub data History {
  since: Day? = none,
  opened: Day? = none,
  thawed: Day? = none,
  use_by: Day? = none,
  is_frozen: Bool = false,
  is_cooked: Bool = false,
}

pub fn History.is_sealed(self) -> Bool { @opened is none and @thawed is none }
pub fn History.is_open_and_unfrozen(self) -> Bool { not @is_sealed() and not @is_frozen }

// The same dates, counted from the start of next week.
pub fn History.from_next_week(self) -> History {
  History {
    ..self,
    since: @since.map(day => day - days_in_week),
    opened: @opened.map(day => day - days_in_week),
    thawed: @thawed.map(day => day - days_in_week),
    use_by: @use_by.map(day => day - days_in_week),
  }
}

// Each package is followed separately, so a slip such as "99999999 x" has to be refused.
pub const max_packages_per_line = 10_000

type PackageCount = Int where 1 <= it <= max_packages_per_line

spec fn is_dated_enough(stock: Stock, foods: [Food]) -> Bool {
  history = stock.history
  food = foods.get(Int(stock.food)) else return false
  history.since is not none
    or history.thawed is not none
    or history.use_by is not none
    or if history.is_frozen { food.keeping.frozen is none } else { food.keeping.fresh is none }
}

pub fn read_pantry(
  sections: [Section],
  calendar: Calendar,
  cookbook: Cookbook,
  edit catalog: Catalog,
) -> List<Stock> {
  // Nothing that can spoil gets in without a date, which would let it keep forever.
  claim if succeeds {
    every stock in result { is_dated_enough(stock, catalog.foods) }
  }

  var pantry = List<Stock>(), totals = Map<FoodId, Int>()
  for section in sections {
    if section.kind is not :pantry { continue }
    section.allow_only([], has_entries: true)
    for line in section.entries {
      for stock in read_entry(line, calendar, cookbook, edit catalog) {
        edit total = totals.get_or_insert(stock.food, 0)
        total += stock.amount
        if total > max_amount {
          fail line.mistake("that makes over a million units of this food")
        }

        pantry.push(stock)
      }
    }
  }

  pantry
}

// Reads a line such as "2 x 1 lb ground beef, frozen, bought 2026-12-20".
fn read_entry(
  line: Line,
  calendar: Calendar,
  cookbook: Cookbook,
  edit catalog: Catalog,
) -> List<Stock> {
  claim if succeeds {
    every stock in result { is_dated_enough(stock, catalog.foods) }
  }

  (copies, rest) = line.read(text => leading_copies(text))
  (portion, notes) = read_portion(Line { ..line, text: rest }, cookbook, edit catalog)
  var history = History {}
  for note in notes {
    note.read(text => history.add_note(names.key(text), calendar))
  }

  food = catalog.foods[portion.food]
  history.check_suits(food, line)
  whole = counted_size(portion, food)
  has_undated_part =
    not portion.written.is_whole() and history.is_sealed() and not history.is_frozen
  if has_undated_part and whole is not none and food.keeping.opened is not none {
    fail line.mistake(
      "part of a package isn't sealed, so put the open package on its own line, "
        + "with an \"opened\" date"
    )
  }

  keeping_time = if history.is_frozen { food.keeping.frozen } else { food.keeping.fresh }
  if keeping_time is not none and (history.since else history.thawed else history.use_by) is none {
    fail line.mistake(
      "\"{food.name}\" can spoil, so add a \"use by\", \"bought\" or \"cooked\" date"
    )
  }

  sizes = line.read(_ => package_sizes(copies, portion, food, history))

  // Any other part of a can was opened by the first day of the week at the latest.
  has_open_can =
    has_undated_part and portion.written.counts_cans() and can_age_apart(food.keeping, history)
  piece = if can_age_apart(food.keeping, history) { none } else { whole }
  sizes.map(amount => {
    opened: Day? = if has_open_can and whole != amount { 0 } else { history.opened }
    Stock { food: portion.food, amount, history: History { ..history, opened }, piece }
  })
}

fn leading_copies(text: Str) -> (PackageCount, Text) {
  (count, some(after)) = text.cut(' ') else return (1, text)
  ("x" | "X" | "×", some(rest)) = after.cut(' ') else return (1, text)
  number = count.parse_digits(10) else return (1, text)
  (PackageCount.of(number) else fail Invalid { message: "expected 1 to 10,000 packages" }, rest)
}

// Returns it with the notes that follow it.
fn read_portion(line: Line, cookbook: Cookbook, edit catalog: Catalog) -> (Portion, List<Line>) {
  if read_servings(line, cookbook, edit catalog) is some(servings) { return servings }
  var items = line.items()
  first = items.remove(0)
  (first.read(text => catalog.portion(text, :supplied)), items)
}

fn History.check_suits(self, food: Food, line: Line) {
  if food.kind is :servings {
    if not @is_cooked { fail line.mistake("spare servings need a \"cooked\" date") }
    if @is_frozen or @thawed is not none {
      fail line.mistake("spare servings can't be frozen or thawed")
    }
  }

  if @is_frozen { food.check_can_freeze(line) }
  if @thawed is none { return }
  if @is_frozen {
    fail line.mistake("food can't be both \"frozen\" and \"thawed\"")
  }

  if food.keeping.thawing is none {
    fail line.mistake("\"{food.name}\" has no \"thaws:\" line, so it can't be \"thawed\"")
  }
}

// Whether opening or thawing one of a line's packages can make it spoil before the rest.
fn can_age_apart(keeping: Keeping, history: History) -> Bool {
  if keeping.opened is not none or history.is_frozen { return true }
  if history.since is not none or not history.is_sealed() { return false }

  // Then "keeps" starts at the dinner that opens the package, which is on day 0 at the earliest.
  keeping.fresh is some(days) and history.use_by is some(use_by) and days < use_by
}

// "2 1/2 cans" are two cans and a half one.
fn package_sizes(
  copies: PackageCount,
  portion: Portion,
  food: Food,
  history: History,
) -> List<PositiveAmount> {
  counted = if can_age_apart(food.keeping, history) { counted_size(portion, food) } else { none }
  size = counted else return List.filled(copies, portion.amount)
  number = portion.written.number
  pieces = number.ceil().to_int(1, max_amount) else panic("the pieces fit in an amount")
  count = PackageCount.of(copies * pieces) else {
    // A dinner can leave this many, and next week has to accept them. They all spoil together.
    if history.is_open_and_unfrozen() { return List.filled(copies, portion.amount) }
    fail Invalid { message: "that's over 10,000 packages" }
  }

  // The last piece may be partial. Like any supply, it's rounded up.
  last = ((number - F64(pieces - 1)) * F64(size)).ceil().to_int(1, max_amount)
    else panic("it's at most a whole package")
  List.filled(count - copies, size) + List.filled(copies, last)
}

// The size of the store's package that the portion counts. "3 cans" count packages if the store
// sells a can, whether as "1 can" or by its weight. But "3 lb" may well be one package.
fn counted_size(portion: Portion, food: Food) -> PositiveAmount? {
  written = portion.written
  one = F64(portion.amount) / written.number
  if not written.counts_things() or one < 1.0 { return none }

  // Each side was rounded up by less than a part, which dividing by a fraction magnifies.
  rounding = 1.0 / min(written.number, 1.0)
  food.packages.first_where(package => (F64(package.size) - one).abs() < rounding)?.size
}

fn History.add_note(edit self, note: Str, calendar: Calendar) {
  if note == "frozen" {
    @is_frozen = true
    return
  }

  (label, date) = note.cut_last(' ')
  edit slot = match label {
    "bought" | "cooked" => @since
    "opened" => @opened
    "thawed" => @thawed
    "use by" => @use_by
    else => fail Invalid {
      message: "expected frozen, or a date after bought, cooked, opened, thawed or use by, "
        + "not \"{note}\"",
    }
  }

  if slot is not none {
    fail Invalid { message: "\"{note}\" repeats an earlier date" }
  }

  day = calendar.day_of(read_date(date else ""))
  if day > 0 and label != "use by" {
    fail Invalid { message: "\"{note}\" is after the week starts" }
  }

  slot = day

  // What was cooked at home has never been sealed.
  if label == "cooked" {
    @is_cooked = true
    @add_note("opened {date else ""}", calendar)
  }
}
