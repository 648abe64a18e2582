// What has to be done besides cooking, for the plan's keeping times to hold.
import unicode
import ./calendar { Calendar, Day, days_in_week }
import ./catalog { Food, FoodId }
import ./household { Household }
import ./look_alikes { LookAlikes }
import ./lots { Draw, Lot, days_used, has_spoiled, is_day_to_thaw }
import ./names
import ./plan { Plan }
import ./shopping { packages_text }
import ./supply { kept_back }
import ./wording { source_text, with_count }

// A day's reminders come in this order.
table Action | verb: Str {
  freeze     | "Freeze"
  thaw       | "Thaw"
  avoid      | "Don't use the old"
  keep       | "Keep"
  save       | "Save"
}

data Chore { day: Day, action: Action }

// It reads "{verb} {food} ({package}){ending}".
data Reminder { chore: Chore, food: Text, package: Text, ending: Text }

pub fn reminders_text(household: Household, plan: Plan) -> Text {
  rows = rows_for(reminders_in(household, plan), household.week.calendar)
  "REMINDERS\n{unicode.format_table(rows, [])}"
}

fn rows_for(copies: Map<Reminder, Int>, calendar: Calendar) -> List<List<Text>> {
  // Every reminder gets a row, whatever its day.
  claim every reminder, count in copies {
    any row in result { row.get(1) == reminder.text(count) }
  }

  var rows = List<List<Text>>(), previous: Day? = none
  entries = copies.entry_list().sorted_by(each => (each.key.chore.day, Int(each.key.chore.action)))
  for at, entry in entries {
    invariant rows.size == at
    invariant every done in 0..at {
      rows[done].get(1) == entries[done].key.text(entries[done].value)
    }

    day = entry.key.chore.day
    rows.push([if previous == day { "" } else { calendar.text(day) }, entry.key.text(entry.value)])
    previous = day
  }

  if rows.is_empty() { rows.push(["Nothing to thaw"]) }
  rows
}

// Identical packages in the pantry share a reminder, so each comes with a count.
fn reminders_in(household: Household, plan: Plan) -> Map<Reminder, Int> {
  claim every id: FoodId, food in household.catalog.foods {
    every lot in plan.lots[id] { has_freezer_reminders(result, food, lot) }
  }

  calendar = household.week.calendar
  var copies = Map<Reminder, Int>()
  for id: FoodId, food in household.catalog.foods {
    days_needed = days_used(plan.lots[id])
    look_alikes = LookAlikes.among(plan.lots[id], calendar)
    for reminder in reminders_to_keep(food, plan.lots[id], look_alikes, calendar) {
      copies.increment(reminder)
    }

    for at, lot in plan.lots[id] {
      invariant every earlier: FoodId, other in household.catalog.foods {
        if Int(earlier) < Int(id) {
          every done in plan.lots[earlier] { has_freezer_reminders(copies, other, done) }
        }
      }

      invariant every done in plan.lots[id][..at] { has_freezer_reminders(copies, food, done) }

      add_reminders(edit copies, food, lot, days_needed, look_alikes, calendar)
    }
  }

  copies
}

fn reminders_to_keep(
  food: Food,
  lots: [Lot],
  look_alikes: LookAlikes,
  calendar: Calendar,
) -> List<Reminder> {
  var reminders = List<Reminder>()
  for day in 0..days_in_week {
    for lot in kept_back(lots, day) {
      reminders.push(Reminder.of(Chore { day, action: :keep }, food, lot, look_alikes, calendar))
    }
  }

  reminders
}

fn add_reminders(
  edit copies: Map<Reminder, Int>,
  food: Food,
  lot: Lot,
  days_needed: [Day],
  look_alikes: LookAlikes,
  calendar: Calendar,
) {
  claim has_freezer_reminders(copies, food, lot)
  claim every reminder: Reminder {
    if (old copies).has(reminder) { copies.has(reminder) }
  }

  chores = chores_for(lot, days_needed)
  for at, chore in chores {
    invariant every done in chores[..at] { has_reminder(copies, food, done) }

    copies.increment(Reminder.of(chore, food, lot, look_alikes, calendar))
  }
}

spec fn has_freezer_reminders(copies: Map<Reminder, Int>, food: Food, lot: Lot) -> Bool {
  if lot.origin is :bought(purchase) and purchase.is_frozen_at_home {
    if not has_reminder(copies, food, Chore { day: purchase.day, action: :freeze }) { return false }
  }

  if not lot.origin.is_frozen() or lot.draws.size == 0 { return true }
  any day: Day {
    is_day_to_thaw(lot, day) and has_reminder(copies, food, Chore { day, action: :thaw })
  }
}

spec fn has_reminder(copies: Map<Reminder, Int>, food: Food, chore: Chore) -> Bool {
  any reminder: Reminder {
    copies.has(reminder) and reminder.food == food.name and reminder.chore == chore
  }
}

// `days_needed` are those on which a dinner takes this food, from any lot.
fn chores_for(lot: Lot, days_needed: [Day]) -> List<Chore> {
  // Frozen food that a dinner uses always gets a reminder, and none comes too early or too late.
  claim result.any(chore => chore.action is :thaw)
    == (lot.origin.is_frozen() and lot.draws.size > 0)
  claim every chore in result {
    if chore.action is :thaw { is_day_to_thaw(lot, chore.day) }
  }

  // Food that only keeps because it's frozen at home goes in that day, and nothing else does.
  claim every day: Day {
    result.has(Chore { day, action: :freeze })
      == (lot.origin is :bought(purchase) and purchase.is_frozen_at_home and purchase.day == day)
  }

  // Leftovers that a later dinner counts on are set aside when they're cooked.
  claim if lot.origin is :cooked(day, _) and lot.draws.size > 0 {
    result.has(Chore { day, action: :save })
  }

  // The cook is warned off spoiled food before reaching for it, and never off good food.
  claim every day in days_needed {
    if not lot.is_finished() and has_spoiled(lot, day) {
      any chore in result { chore.action is :avoid and chore.day <= day }
    }
  }

  claim every chore in result {
    if chore.action is :avoid { has_spoiled(lot, chore.day) }
  }

  var chores = List<Chore>()
  if lot.origin is :bought(purchase) and purchase.is_frozen_at_home {
    chores.push(Chore { day: purchase.day, action: :freeze })
  }

  if lot.origin is :cooked(day, _) and not lot.draws.is_empty() {
    chores.push(Chore { day, action: :save })
  }

  if lot.first_day_in_the_way(days_needed) is some(day) {
    chores.push(Chore { day, action: :avoid })
  }

  if lot.thaw_day() is some(day) { chores.push(Chore { day, action: :thaw }) }
  chores
}

fn Reminder.of(
  chore: Chore,
  food: Food,
  lot: Lot,
  look_alikes: LookAlikes,
  calendar: Calendar,
) -> Reminder {
  claim result.chore == chore and result.food == food.name

  (package, ending) = match chore.action {
    // What's frozen or saved arrived that same day, so it needs no source.
    :freeze | :save => (whole_amount_text(food, lot), for_dinners(lot.draws, calendar))
    :thaw => (
      "{whole_amount_text(food, lot)}, {source_text(calendar, lot)}",
      for_dinners(lot.draws, calendar),
    )
    :avoid => {
      last_day = lot.last_day() else panic("only what has spoiled is avoided")
      (
        "{food.measures.text(lot.left)}, {look_alikes.describe_spoiled(lot)}",
        ": its last day was {calendar.text(last_day)}",
      )
    }
    :keep => {
      kept = lot.as_of(chore.day + 1)
      (
        "{food.measures.text(kept.left)}, {look_alikes.describe_kept(kept)}",
        for_dinners(lot.draws.filter(draw => draw.day > chore.day), calendar),
      )
    }
  }

  Reminder { chore, food: food.name, package, ending }
}

fn for_dinners(draws: [Draw], calendar: Calendar) -> Text {
  " for {names.in_words(draws.map(draw => calendar.weekday(draw.day)))}"
}

fn whole_amount_text(food: Food, lot: Lot) -> Text {
  if lot.origin is :bought(purchase) {
    return packages_text(purchase.count, purchase.package.label)
  }

  food.measures.text(lot.origin.amount())
}

fn Reminder.text(self, copies: Int) -> Text {
  "{@chore.action.verb} {@food} ({with_count(copies, @package)}){@ending}"
}
