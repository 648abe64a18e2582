// Packages with the same source keep for different times once dinners have opened or thawed them.
// Where the cook has to tell them apart, a package's description is its source and then a mark,
// which says what has happened to it.
import ./calendar { Calendar, Day }
import ./cans { remainders }
import ./lots { Addition, Lot, days_used }
import ./wording { source_text }

// Describes one food's packages.
pub type LookAlikes { calendar: Calendar, by_source: Map<Text, ConditionsByLine> = Map() }

// The conditions of the packages that get a "Don't use", an "add the rest" or a "Thaw" line.
data ConditionsByLine {
  spoiled: Set<Condition> = Set(),
  added: Set<Condition> = Set(),
  thawed: Set<Condition> = Set(),
}

// `is_frozen` and `is_sealed` are how the package is before `first_use`.
data Condition { first_use: Day?, is_frozen: Bool, is_sealed: Bool }

type Mark = thawed_for(Day) | opened_for(Day) | never_frozen | unopened | unmarked

pub fn LookAlikes.among(lots: [Lot], calendar: Calendar) -> LookAlikes {
  var found = LookAlikes { calendar }
  days = days_used(lots)
  for lot in lots {
    is_spoiled = lot.first_day_in_the_way(days) is not none
    is_thawed = lot.thaw_day() is not none
    if not is_spoiled and not is_thawed and lot.additions.is_empty() { continue }
    edit alike = found.by_source.get_or_insert(source_text(calendar, lot), ConditionsByLine {})
    if is_spoiled { alike.spoiled.add(condition_of_rest(lot)) }
    if is_thawed { alike.thawed.add(Condition.of(lot, lot.first_use())) }
    for addition in lot.additions { alike.added.add(Condition.of(lot, addition.first_use)) }
  }

  found
}

// For a "Keep" reminder, which has a mark whatever the other packages are like. `kept` is the lot
// as that evening's dinner leaves it.
pub fn LookAlikes.describe_kept(self, kept: Lot) -> Text {
  source_text(@calendar, kept) + Condition.of(kept, kept.first_use()).mark().text(@calendar)
}

// For a "Don't use" reminder, which has a mark if a good package has the same source.
pub fn LookAlikes.describe_spoiled(self, lot: Lot) -> Text {
  source = source_text(@calendar, lot)
  alike = @with_source(source)
  own = condition_of_rest(lot)

  // Packages that are thawed for the same dinner spoil together, so neither is the good one.
  thawed = alike.thawed.filter(other => not (own.is_frozen and other.first_use == own.first_use))
  source + own.mark_beside(alike.added.union(thawed)).text(@calendar)
}

// For an "add the rest" line, which has a mark if a spoiled package has the same source.
pub fn LookAlikes.describe_added(self, lot: Lot, addition: Addition) -> Text {
  source = source_text(@calendar, lot)
  own = Condition.of(lot, addition.first_use)
  source + own.mark_beside(@with_source(source).spoiled).text(@calendar)
}

fn LookAlikes.with_source(self, source: Str) -> read ConditionsByLine {
  @by_source.get(source) else panic("the lot has a line")
}

fn Condition.of(lot: Lot, first_use: Day?) -> Condition {
  history = lot.origin.history()
  Condition { first_use, is_frozen: history.is_frozen, is_sealed: history.is_sealed() }
}

// One warning covers all that's left of a lot, and goes by the package that dinners were on.
fn condition_of_rest(lot: Lot) -> Condition {
  last = remainders(lot).last() else panic("something is left")
  Condition.of(lot, last.first_use)
}

// What the week's dinners have done to the package.
fn Condition.mark(self) -> Mark {
  match @first_use {
    some(day) if @is_frozen => :thawed_for(day)
    some(day) if @is_sealed => :opened_for(day)
    none if @is_sealed => :unopened
    else => :unmarked
  }
}

// The mark that tells the package from `others`.
fn Condition.mark_beside(self, others: Set<Condition>) -> Mark {
  if others.is_empty() { return :unmarked }
  mark = @mark()
  if mark is :unopened | :unmarked and @is_told_by_freezing(others) { :never_frozen } else { mark }
}

fn Condition.is_told_by_freezing(self, others: Set<Condition>) -> Bool {
  // An open package that wasn't frozen has no other mark, so a sealed one leaves this mark to it.
  is_left_to_another =
    @is_sealed and others.any(other => not other.is_frozen and not other.is_sealed)
  not @is_frozen and others.any(other => other.is_frozen) and not is_left_to_another
}

fn Mark.text(self, calendar: Calendar) -> Text {
  match self {
    :thawed_for(day) => ", thawed for {calendar.weekday(day)}"
    :opened_for(day) => ", opened for {calendar.weekday(day)}"
    :never_frozen => ", never frozen"
    :unopened => ", unopened"
    :unmarked => ""
  }
}
