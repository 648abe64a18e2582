// A spoiled package can have the same source as a good one that the cook is told to add or thaw.
// Their lines then get a mark, which says what has happened to each.
import ./calendar { Calendar }
import ./cans { remainders }
import ./lots { Addition, Lot, days_used }
import ./wording { Condition, source_text }

// One food's packages that have a "Don't use", "add the rest" or "Thaw" line, by their source.
pub type LookAlikes { calendar: Calendar, by_source: Map<Text, Named> = Map() }

data Named {
  spoiled: Set<Condition> = Set(),
  added: Set<Condition> = Set(),
  thawed: Set<Condition> = Set(),
}

pub fn LookAlikes.among(lots: [Lot], calendar: Calendar) -> LookAlikes {
  var found = LookAlikes { calendar }
  days = days_used(lots)
  for lot in lots {
    is_spoiled = lot.first_day_in_the_way(days) is not none
    is_thawed = lot.thaw_day() is not none
    if not is_spoiled and not is_thawed and lot.additions.is_empty() { continue }
    edit named = found.by_source.get_or_insert(source_text(calendar, lot), Named {})
    if is_spoiled { named.spoiled.add(condition_of_rest(lot)) }
    if is_thawed { named.thawed.add(Condition.of(lot, lot.first_use())) }
    for addition in lot.additions { named.added.add(condition_of_added(lot, addition)) }
  }

  found
}

// Packages that are thawed for the same dinner spoil together, so neither is the good one.
pub fn LookAlikes.spoiled_mark(self, lot: Lot) -> Text {
  named = @like(lot)
  own = condition_of_rest(lot)
  thawed = named.thawed.filter(other => not (own.is_frozen and other.first_use == own.first_use))
  @mark(own, named.added.union(thawed).keys())
}

pub fn LookAlikes.added_mark(self, lot: Lot, addition: Addition) -> Text {
  @mark(condition_of_added(lot, addition), @like(lot).spoiled.keys())
}

fn LookAlikes.like(self, lot: Lot) -> read Named {
  @by_source.get(source_text(@calendar, lot)) else panic("the lot has a line")
}

fn LookAlikes.mark(self, own: Condition, others: [Condition]) -> Text {
  if others.is_empty() { "" } else { own.text(@calendar, others) }
}

// Where "3 cans" are one warning, it goes by the can that dinners were on.
fn condition_of_rest(lot: Lot) -> Condition {
  last = remainders(lot).last() else panic("something is left")
  Condition.of(lot, last.first_use)
}

fn condition_of_added(lot: Lot, addition: Addition) -> Condition {
  Condition.of(lot, addition.first_use)
}
