// Pantry lines that count the store's packages, such as "3 cans". Here a can is any such package,
// so it may be a jar or a bunch. Such a line takes one of two shapes:
// - If opening or thawing a can could make it spoil before the others, each can is a Stock of its
//   own, since each needs its own last day.
// - Otherwise the line is a stack, which is one Stock with a `can_size`. A stack is planned as one
//   lot, so it can have any number of cans, and until a dinner takes from it, `--next` writes it
//   back as "3 cans".
// The cook sees separate cans either way, so the second half of this file takes a stack apart.
import ./calendar { Day }
import ./catalog { Food, Keeping, Portion }
import ./lots { Draw, Lot }
import ./origins { Count, Origin }
import ./quantities { Invalid, PositiveAmount, max_amount, negligible }
import ./stock { History, Stock }

// Each package is followed separately, so a slip such as "99999999 x" has to be refused.
pub const max_packages_per_line = 10_000

pub type PackageCount = Int where 1 <= it <= max_packages_per_line

// A pantry line as it's written. "2 x 3 cans corn" has two copies of its portion.
pub data Entry { copies: PackageCount, portion: Portion, history: History }

// Whether it has part of a can, whose last day depends on a day of opening that isn't given.
pub fn Entry.needs_opened_date(self, food: Food) -> Bool {
  @has_undated_part() and food.keeping.opened is not none and @can_size(food) is not none
}

fn Entry.has_undated_part(self) -> Bool {
  not @portion.written.is_whole() and @history.is_sealed() and not @history.is_frozen
}

pub fn Entry.packages(self, food: Food) -> List<Stock> {
  // Each has the line's food and dates, though it may gain a day of opening.
  claim if succeeds {
    every stock in result {
      stock.food == @portion.food
        and History { ..stock.history, opened: @history.opened } == @history
    }
  }

  as_written = Stock { food: @portion.food, amount: @portion.amount, history: @history }
  can_size = @can_size(food)
  if not can_age_apart(food.keeping, @history) {
    return List.filled(@copies, Stock { ..as_written, can_size })
  }

  // Part of a can was opened by the first day of the week at the latest. This goes only for the
  // very word "can", so "1/2 jar" and "1/2 bunch" stay sealed.
  has_open_can = @has_undated_part() and @portion.written.counts_cans()
  @separate_sizes(can_size).map(amount => {
    opened: Day? = if has_open_can and can_size != amount { 0 } else { @history.opened }
    Stock { ..as_written, amount, history: History { ..@history, opened } }
  })
}

// Whether opening or thawing one of a line's packages can make it spoil before the rest.
fn can_age_apart(keeping: Keeping, history: History) -> Bool {
  if keeping.opened is not none or history.is_frozen { return true }
  if history.since is not none or not history.is_sealed() { return false }

  // Then "keeps" starts at the dinner that opens the package, which is on day 0 at the earliest.
  keeping.fresh is some(days) and history.use_by is some(use_by) and days < use_by
}

// The size of the store's package that the line counts. "3 cans" count packages if the store
// sells a can, whether as "1 can" or by its weight. But "3 lb" may well be one package.
fn Entry.can_size(self, food: Food) -> PositiveAmount? {
  written = @portion.written
  one = F64(@portion.amount) / written.number
  if not written.counts_things() or one < 1.0 { return none }

  // Each side was rounded up by less than a part, which dividing by a fraction magnifies.
  tolerance = 1.0 / min(written.number, 1.0)
  food.packages.first_where(package => (F64(package.size) - one).abs() < tolerance)?.size
}

// "2 1/2 cans" are two cans and a half one.
fn Entry.separate_sizes(self, can_size: PositiveAmount?) -> List<PositiveAmount> {
  size = can_size else return List.filled(@copies, @portion.amount)
  number = @portion.written.number
  pieces = number.ceil().to_int(1, max_amount) else panic("the pieces fit in an amount")
  count = PackageCount.of(@copies * pieces) else {
    // A dinner can leave this many, and next week has to accept them. They all spoil together.
    if @history.is_open_and_unfrozen() { return List.filled(@copies, @portion.amount) }
    fail Invalid { message: "that's over 10,000 packages" }
  }

  // The last piece may be partial. Like any supply, it's rounded up.
  last = ((number - F64(pieces - 1)) * F64(size)).ceil().to_int(1, max_amount)
    else panic("it's at most a whole package")
  List.filled(count - @copies, size) + List.filled(@copies, last)
}

pub spec fn is_stack(origin: Origin) -> Bool {
  origin is :pantry(stock, _) and stock.can_size is not none
}

// `count` packages with `amount` left in each, and the first and last dinners that take from them.
pub data Remainder {
  count: Count,
  amount: PositiveAmount,
  first_use: Day? = none,
  last_use: Day? = none,
}

// What's left of a lot, package by package. Dinners go through a stack one can at a time, so only
// the can that they were on can be open. It comes last.
pub fn remainders(lot: Lot) -> List<Remainder> {
  require lot.left > 0
  claim result.sum(part => part.count * part.amount) == lot.left

  last_use = lot.draws.map(draw => draw.day).max()
  :pantry(Stock { can_size: some(size), .. }, _) = lot.origin
    else return [Remainder { count: 1, amount: lot.left, first_use: lot.first_use(), last_use }]

  full_cans = max(lot.left - negligible, 0) / size
  var last = Remainder { count: 1, amount: lot.left - full_cans * size }
  taken = size - last.amount
  if taken > negligible {
    last.first_use = first_to_take(taken, lot.draws)
    last.last_use = last_use
  }

  if full_cans == 0 { [last] } else { [Remainder { count: full_cans, amount: size }, last] }
}

// The first of the dinners that took the last `amount` to be drawn.
fn first_to_take(amount: Int, draws: [Draw]) -> Day? {
  var rest = amount
  for draw in reverse draws {
    rest -= draw.amount
    if rest <= negligible { return draw.day }
  }

  draws.first()?.day
}

// A lot's packages for next week's pantry, where `together` is all that's left of it as one. Once
// dinners have taken from a stack, its cans are listed apart, so that only one says "opened".
pub fn unstacked(lot: Lot, together: Stock) -> List<Stock> {
  require together.amount == lot.left
  claim result.sum(stock => stock.amount) == lot.left
  claim every stock in result { stock.food == together.food }

  :pantry(entered, _) = lot.origin else return [together]
  if entered.can_size is none or lot.draws.is_empty() { return [together] }
  parts = remainders(lot)
  if parts.sum(part => part.count) > max_packages_per_line { return [together] }

  untouched = entered.history.from_next_week()
  var packages = List<Stock>()
  for at, part in parts {
    invariant packages.sum(stock => stock.amount)
      == parts[..at].sum(done => done.count * done.amount)

    history = if part.last_use is none { untouched } else { together.history }
    packages.grow_by(part.count, Stock { food: together.food, amount: part.amount, history })
  }

  packages
}
