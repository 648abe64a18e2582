// A lot is some of one food with one history, such as a package, or what a dinner left. Food can
// only be used by taking it from a lot, so the claims on Lot cover every amount in a plan.
import ./calendar { Day, days_in_week }
import ./cans { is_stack, remainders }
import ./catalog { Keeping }
import ./keeping_times {
  can_leave_freezer, first_day_at_hand, has_arrived, has_time_to_thaw, is_still_good, is_within,
  last_good_day, lasts_open,
}
import ./origins { Count, Origin, supplied }
import ./quantities { Amount, PositiveAmount, negligible, parts_per_unit }

// A draw is for a dinner's ingredients. An addition is the rest of `count` packages, with `amount`
// in each, which a dinner takes so that they aren't thrown out. Its `first_use` is the first dinner
// that drew from those packages.
pub data Draw { day: Day, amount: Amount }
pub data Addition { day: Day, count: Count, amount: PositiveAmount, first_use: Day? }

pub type Lot {
  pub readonly origin: Origin,
  pub readonly keeping: Keeping,
  pub readonly draws: List<Draw> = [],
  pub readonly additions: List<Addition> = [],
  pub readonly left: Amount,
}
  // No food appears or vanishes.
  claim supplied(@origin) == @draws.sum(draw => draw.amount) + total_added(@additions) + @left
  // The first draw is the one that opens or thaws the lot.
  claim every draw in @draws { @draws[0].day <= draw.day }
  claim every draw in @draws { has_arrived(@origin, draw.day) }
  claim every draw in @draws { is_still_good(@origin, @keeping, @draws[0].day, draw.day) }
  claim if @draws.size > 0 { has_time_to_thaw(@origin, @keeping, @draws[0].day) }
  // Whatever its dates say, no two of its dinners are further apart than open food keeps.
  claim every one in @draws {
    every other in @draws { lasts_open(@origin, @keeping, one.day, other.day) }
  }
  claim every addition in @additions { is_fit_to_add(@origin, @keeping, @draws, addition.day) }
  // An addition empties its package. Only the can of a stack that a dinner is on can stay behind.
  claim if @additions.size > 0 and @left > 0 { is_stack(@origin) and @draws.size > 0 }

pub spec fn total_added(additions: [Addition]) -> Int {
  additions.sum(addition => addition.count * addition.amount)
}

// It's a package that's at home, out of the freezer and still good, even if this dinner opens it.
spec fn is_fit_to_add(origin: Origin, keeping: Keeping, draws: [Draw], day: Int) -> Bool {
  is_opened = draws.size > 0 and draws[0].day <= day
  origin is not :cooked(_, _)
    and has_arrived(origin, day)
    and (is_opened or not origin.is_frozen())
    and is_still_good(origin, keeping, if is_opened { draws[0].day } else { day }, day)
}

pub fn Lot.new(origin: Origin, keeping: Keeping) -> Lot {
  Lot { origin, keeping, left: origin.amount() }
}

pub fn Lot.first_use(self) -> Day? { @draws.first()?.day }

pub fn Lot.is_used_on(self, day: Day) -> Bool { @draws.any(draw => draw.day == day) }

// The days on which a dinner takes from any of the lots.
pub fn days_used(lots: [Lot]) -> List<Day> {
  Set.of(lots.flat_map(lot => lot.draws.map(draw => draw.day))).keys()
}

// A supply is rounded up and a need down, so dinners that use all of a lot can leave a speck in it.
pub fn Lot.is_finished(self) -> Bool {
  // Nothing that a cook could measure is written off, and nor is a lot that no dinner has used.
  claim if result {
    @left * 1_000_000 < parts_per_unit and (@left == 0 or @draws.size > 0)
  }

  @left <= min(negligible, @origin.amount() / 1000)
}

// The last day on which what's left may be eaten, or none if it keeps forever.
pub fn Lot.last_day(self) -> Day? {
  claim every day: Day {
    has_spoiled(self, day) == (result is some(last) and day > last)
  }

  // Until it's opened, a package with only a "use by" date is good through that date.
  claim if @draws.size == 0 and @origin is :pantry(stock, _) {
    history = stock.history
    if history.since is none and history.opened is none and history.thawed is none {
      result == history.use_by
    }
  }

  last_good_day(@origin, @keeping, @first_use())
}

// A lot that no dinner uses is taken to stay sealed, or frozen, until that day.
pub spec fn has_spoiled(lot: Lot, day: Int) -> Bool {
  not is_still_good(lot.origin, lot.keeping, lot.draws.first()?.day else day, day)
}

// Whether it has to be eaten by the end of next week.
pub fn Lot.spoils_soon(self) -> Bool { @last_day() is some(day) and day < 2 * days_in_week }

// Whether it's no good on next week's first day.
pub fn Lot.spoils_this_week(self) -> Bool { @last_day() is some(day) and day < days_in_week }

// The first of those days on which the cook might reach for this lot, though its time has run out.
pub fn Lot.first_day_in_the_way(self, days_needed: [Day]) -> Day? {
  if @is_finished() { return none }
  last_day = try @last_day()
  days_needed.filter(day => day > last_day).min()
}

pub fn Lot.is_usable(self, day: Day) -> Bool {
  // Good food is never refused, and bad food never accepted.
  spec opened = if @draws.size > 0 { @draws[0].day } else { day }
  claim result
    == (opened <= day
      and has_arrived(@origin, day)
      and has_time_to_thaw(@origin, @keeping, opened)
      and is_still_good(@origin, @keeping, opened, day))

  first_use = @first_use() else day
  wait = if @origin.is_frozen() { @keeping.thawing else return false } else { 0 }
  first_day_at_hand(@origin) + wait <= first_use <= day
    and day <= (last_good_day(@origin, @keeping, first_use) else day)
}

// Takes as much of `wanted` as there is, if the lot can be used that day. Returns what it took.
pub fn Lot.draw(edit self, day: Day, wanted: Amount) -> Amount {
  claim result
    == if (old self).is_usable(day) and not (old self).is_finished() {
      min(wanted, old @left)
    } else {
      0
    }

  claim @left == old @left - result
  claim @draws == if result > 0 { old @draws + [Draw { day, amount: result }] } else { old @draws }

  amount = min(wanted, @left)
  if amount == 0 or @is_finished() or not @is_usable(day) { return 0 }
  @draws.push(Draw { day, amount })
  @left -= amount
  amount
}

// The lot as the cook finds it, before that day's dinner, if nothing is used up.
pub fn Lot.as_of(self, day: Day) -> Lot {
  var lot = Lot.new(@origin, @keeping)
  for draw in @draws {
    if draw.day < day { _ = lot.draw(draw.day, draw.amount) }
  }

  lot
}

// Adds each package that would be thrown out to the last of those days' dinners that can take it.
pub fn Lot.use_up(edit self, days: [Day]) {
  // The same food is bought, and each dinner still has its ingredients.
  claim identical(@origin, old @origin) and @keeping == old @keeping and @draws == old @draws

  // What would last into next week is left alone.
  claim if not has_spoiled(old self, days_in_week) { identical(self, old self) }

  // A package is finished on the last of the days that it's fit for and that no dinner needs it
  // after.
  claim if not is_stack(@origin) and not (old self).is_finished() {
    if has_spoiled(old self, days_in_week) and any day in days { is_spare_on(old self, day) } {
      @left == 0
        and @additions.size == 1
        and is_spare_on(old self, @additions[0].day)
        and every day in days {
          if is_spare_on(old self, day) { day <= @additions[0].day }
        }
    } else {
      identical(self, old self)
    }
  }

  if @is_finished() or not @spoils_this_week() { return }
  last_fit = days.filter(day => @can_be_added(day)).max() else return
  additions = remainders(self)
    .filter(part => (part.last_use else last_fit) <= last_fit)
    .map(part => Addition {
      day: last_fit,
      count: part.count,
      amount: part.amount,
      first_use: part.first_use,
    })

  @left -= additions.sum(addition => addition.count * addition.amount)
  @additions.append(additions)
}

spec fn is_spare_on(lot: Lot, day: Int) -> Bool {
  is_fit_to_add(lot.origin, lot.keeping, lot.draws, day)
    and every draw in lot.draws { draw.day <= day }
}

fn Lot.can_be_added(self, day: Day) -> Bool {
  claim result == is_fit_to_add(@origin, @keeping, @draws, day)

  is_opened = @first_use() is some(first_use) and first_use <= day
  if @origin is :cooked(_, _) or (@origin.is_frozen() and not is_opened) { return false }
  if is_opened { @is_usable(day) } else { Lot.new(@origin, @keeping).is_usable(day) }
}

// Food that comes out of the freezer on `day` is ready for each of its dinners, and has outlasted
// neither "keeps thawed" nor "keeps opened" at any of them.
pub spec fn is_day_to_thaw(lot: Lot, day: Int) -> Bool {
  thawing = lot.keeping.thawing else return false
  ready = day + thawing
  can_leave_freezer(lot.origin, day) and every draw in lot.draws {
    ready <= draw.day <= ready + lot.keeping.thawed
      and is_within(lot.keeping.opened, ready, draw.day)
  }
}

// The day to move the lot from the freezer to the refrigerator, if it needs that.
pub fn Lot.thaw_day(self) -> Day? {
  claim (result is not none) == (@origin.is_frozen() and @draws.size > 0)
  claim if result is some(day) { is_day_to_thaw(self, day) }

  if not @origin.is_frozen() { return none }
  (try @first_use()) - (try @keeping.thawing)
}
