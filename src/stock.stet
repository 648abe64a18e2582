// A package in the pantry, and what has happened to it so far.
import ./calendar { Day, days_in_week }
import ./catalog { FoodId }
import ./quantities { PositiveAmount }

// One package or container, which is opened or thawed as a whole. With a `can_size`, it's a stack
// of such packages instead, as cans.stet explains.
pub data Stock {
  food: FoodId,
  amount: PositiveAmount,
  history: History,
  can_size: PositiveAmount? = none,
}

// `since` is the day on which the food was bought or cooked. `thawed` is the evening on which it
// was ready, if it left the freezer before this week's plan.
pub data History {
  since: Day? = none,
  opened: Day? = none,
  thawed: Day? = none,
  use_by: Day? = none,
  is_frozen: Bool = false,
  is_cooked: Bool = false,
}

pub fn History.is_sealed(self) -> Bool { @opened is none and @thawed is none }
pub fn History.is_open_and_unfrozen(self) -> Bool { not @is_sealed() and not @is_frozen }

// The same dates, counted from the start of next week.
pub fn History.from_next_week(self) -> History {
  History {
    ..self,
    since: @since.map(day => day - days_in_week),
    opened: @opened.map(day => day - days_in_week),
    thawed: @thawed.map(day => day - days_in_week),
    use_by: @use_by.map(day => day - days_in_week),
  }
}
