// All that the command prints about a plan.
import ./dinners { menu_text }
import ./household { Household }
import ./plan { Plan }

pub fn report(household: Household, plan: Plan) -> Text { menu_text(household, plan) }
