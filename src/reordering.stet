// The usual order can open a package whose rest then spoils, or leave one until it's too old. This
// tries the other orders before a dinner is refused.
import ./calendar { Day, days_in_week }
import ./lots { Lot }
import ./quantities { Amount }
import ./supply { urgency }

// Dozens of different packages have too many orders to try, so this limits the work for each menu.
const max_lots_looked_at = 20_000

type Reordering { lots: List<Lot>, needed: [Amount; days_in_week], lots_looked_at: Int = 0 }

// Draws each day's needs from the lots, as nearly in the usual order as it can.
pub fn drawn_in_any_order(take lots: List<Lot>, needed: [Amount; days_in_week]) -> List<Lot>? {
  var reordering = Reordering { lots, needed }
  if reordering.covers_from(0) { reordering.lots } else { none }
}

// This and the next leave the lots as they were if they return false.
fn Reordering.covers_from(edit self, day: Day) -> Bool {
  if day == days_in_week { return true }
  if @needed[day] == 0 { return @covers_from(day + 1) }
  if not @has_enough_from(day) { return false }
  in_order = @lots.sorted_by(lot => urgency(lot))
  before = replace(edit @lots, in_order)
  if @covers(day, @needed[day], 0) { return true }
  @lots = before
  false
}

// A dinner finishes some lots, and then takes the rest from any one. Their order doesn't matter, so
// those that it finishes are tried only from `first` on.
fn Reordering.covers(edit self, day: Day, short: Amount, first: Int) -> Bool {
  if short == 0 { return @covers_from(day + 1) }
  @lots_looked_at += @lots.size
  for at in 0..@lots.size {
    if @lots_looked_at > max_lots_looked_at { return false }
    if at < first and @lots[at].left < short { continue }
    if not @lots[at].is_usable(day) or (at > 0 and @lots[at] == @lots[at - 1]) { continue }
    before = copy @lots[at]
    drawn = @lots[at].draw(day, short)
    if drawn > 0 and @covers(day, short - drawn, at + 1) { return true }
    @lots[at] = before
  }

  false
}

// Whether what's still good on each day adds up to the rest of the week's needs.
fn Reordering.has_enough_from(self, today: Day) -> Bool {
  for day in today..days_in_week {
    if @needed[day] == 0 { continue }
    good = @lots.sum(lot => if day <= (lot.last_day() else day) { lot.left } else { 0 })
    if good < @needed[day..].sum() { return false }
  }

  true
}
