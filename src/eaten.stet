// The dinners that were cooked before this week.
import ./calendar { Calendar, Day, days_in_week, read_date }
import ./cookbook { Cookbook, RecipeId }
import ./outline { Section }

pub const days_remembered = 2 * days_in_week

pub data Dinner { day: Day, recipe: RecipeId }

// Returns those of the days that are remembered, oldest first.
pub fn read_eaten(sections: [Section], calendar: Calendar, cookbook: Cookbook) -> List<Dinner> {
  var dinners = Set<Dinner>()
  for section in sections {
    if section.kind is not :eaten { continue }
    if section.entries.first() is some(entry) {
      fail entry.mistake("expected a date, a colon and a recipe, such as 2027-01-31: Chili")
    }

    for field in section.fields {
      day = calendar.day_of(field.value.read(_ => read_date(field.label)))
      if day >= 0 {
        fail field.value.mistake("{field.label} isn't before the week starts")
      }

      recipe = cookbook.find(field.value)
      if day >= -days_remembered and not cookbook.recipes[recipe].is_reheated {
        dinners.add(Dinner { day, recipe })
      }
    }
  }

  dinners.keys().sorted_by(dinner => dinner.day)
}
