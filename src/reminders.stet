// What has to be done besides cooking, for the plan's keeping times to hold.
import unicode
import ./calendar { Calendar, Day }
import ./catalog { Food, FoodId }
import ./household { Household }
import ./lots { Lot, has_spoiled, is_day_to_thaw }
import ./names
import ./plan { Plan }
import ./shopping { packages_text }
import ./wording { source_text }

// A day's reminders come in this order.
table Action | verb: Str {
  freeze     | "Freeze"
  thaw       | "Thaw"
  avoid      | "Don't use the old"
  save       | "Save"
}

data Chore { day: Day, action: Action }

// It reads "{verb} {food} ({amount}, {source}){ending}".
data Reminder { chore: Chore, food: Text, amount: Text, source: Text, ending: Text }

pub fn reminders_text(household: Household, plan: Plan) -> Text {
  calendar = household.week.calendar

  // Identical packages in the pantry share a line.
  var copies = Map<Reminder, Int>()
  for id: FoodId, food in household.catalog.foods {
    days_needed = Set.of(plan.lots[id].flat_map(lot => lot.draws.map(draw => draw.day))).keys()
    for lot in plan.lots[id] {
      for chore in chores_for(lot, days_needed) {
        copies.increment(Reminder.of(chore, food, lot, calendar))
      }
    }
  }

  var rows = List<List<Text>>(), previous: Day? = none
  for reminder in copies.keys().sorted_by(each => (each.chore.day, Int(each.chore.action))) {
    day = reminder.chore.day
    count = copies.get(reminder) else panic("it's one of the keys")
    rows.push([if previous == day { "" } else { calendar.text(day) }, reminder.text(count)])
    previous = day
  }

  if rows.is_empty() { rows.push(["Nothing to thaw"]) }
  "REMINDERS\n{unicode.format_table(rows, [])}"
}

// `days_needed` are those on which a dinner takes this food, from any lot.
fn chores_for(lot: Lot, days_needed: [Day]) -> List<Chore> {
  // Frozen food that a dinner uses always gets a reminder, and none comes too early or too late.
  claim result.any(chore => chore.action is :thaw)
    == (lot.origin.is_frozen() and lot.draws.size > 0)
  claim every chore in result {
    if chore.action is :thaw { is_day_to_thaw(lot, chore.day) }
  }

  // Food that only keeps because it's frozen at home goes in that day, and nothing else does.
  claim every day: Day {
    result.has(Chore { day, action: :freeze })
      == (lot.origin is :bought(purchase) and purchase.is_frozen_at_home and purchase.day == day)
  }

  // Leftovers that a later dinner counts on are set aside when they're cooked.
  claim if lot.origin is :cooked(day, _) and lot.draws.size > 0 {
    result.has(Chore { day, action: :save })
  }

  // The cook is warned off spoiled food before reaching for it, and never off good food.
  claim every day in days_needed {
    if lot.left > 0 and has_spoiled(lot, day) {
      any chore in result { chore.action is :avoid and chore.day <= day }
    }
  }

  claim every chore in result {
    if chore.action is :avoid { has_spoiled(lot, chore.day) }
  }

  var chores = List<Chore>()
  if lot.origin is :bought(purchase) and purchase.is_frozen_at_home {
    chores.push(Chore { day: purchase.day, action: :freeze })
  }

  if lot.origin is :cooked(day, _) and not lot.draws.is_empty() {
    chores.push(Chore { day, action: :save })
  }

  if first_day_in_the_way(lot, days_needed) is some(day) {
    chores.push(Chore { day, action: :avoid })
  }

  if lot.thaw_day() is some(day) { chores.push(Chore { day, action: :thaw }) }
  chores
}

// The first day on which the cook might reach for this lot, though its time has run out.
fn first_day_in_the_way(lot: Lot, days_needed: [Day]) -> Day? {
  if lot.left == 0 { return none }
  last_day = try lot.last_day()
  days_needed.filter(day => day > last_day).min()
}

fn Reminder.of(chore: Chore, food: Food, lot: Lot, calendar: Calendar) -> Reminder {
  (amount, ending) = if chore.action is :avoid {
    last_day = lot.last_day() else panic("only what has spoiled is avoided")
    (food.measures.text(lot.left), ": its last day was {calendar.text(last_day)}")
  } else {
    dinners = names.in_words(lot.draws.map(draw => calendar.weekday(draw.day)))
    (whole_amount_text(food, lot), " for {dinners}")
  }

  Reminder { chore, food: food.name, amount, source: source_text(calendar, lot), ending }
}

fn whole_amount_text(food: Food, lot: Lot) -> Text {
  if lot.origin is :bought(purchase) {
    return packages_text(purchase.count, purchase.package.label)
  }

  food.measures.text(lot.origin.amount())
}

fn Reminder.text(self, copies: Int) -> Text {
  times = if copies == 1 { "" } else { "{copies} x " }

  // What's frozen or saved arrived that same day, so it needs no date.
  source = if @chore.action is :freeze | :save { "" } else { ", {@source}" }
  "{@chore.action.verb} {@food} ({times}{@amount}{source}){@ending}"
}
