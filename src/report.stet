// All that the command prints about a plan.
import ./accounts { ingredients_text, left_to_use_text, totals_text }
import ./dinners { menu_text }
import ./household { Household }
import ./plan { Plan }
import ./reminders { reminders_text }
import ./shopping { shopping_text }

pub fn report(household: Household, plan: Plan, has_details: Bool) -> Text {
  parts_of(household, plan, has_details).join("\n")
}

fn parts_of(household: Household, plan: Plan, has_details: Bool) -> List<Text> {
  // The menu, the reminders, what's left over and every trip's list are always there.
  claim result.has(menu_text(household, plan)) and result.has(reminders_text(household, plan))
  claim result.has(left_to_use_text(household, plan))
  claim every trip in household.week.trips { result.has(shopping_text(household, plan, trip)) }

  var parts: List<Text> = [menu_text(household, plan)]
  for trip in household.week.trips { parts.push(shopping_text(household, plan, trip)) }
  parts.push(reminders_text(household, plan))
  parts.push(left_to_use_text(household, plan))
  if has_details {
    parts.push(ingredients_text(household, plan))
    parts.push(totals_text(household, plan))
  }

  parts
}
