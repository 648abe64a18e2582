// Small generated households, in which foods, leftovers and allergies often overlap. Food n is
// called "fn" and is measured in ounces. The week starts on Sunday, 2027-01-10, which is day 0.
import ./samples { expanded }

pub type FoodNumber = Int where 0 <= it <= 4
pub type Few = Int where 1 <= it <= 4
pub type DayNumber = Int where 0 <= it <= 6

// `sizes` of none is a food that isn't sold.
pub data WorldFood {
  sizes: (Few, Few)?,
  keeps: DayNumber,
  keeps_opened: DayNumber?,
  thaws: Few?,
  contains: FoodNumber?,
}

pub data WorldRecipe {
  time: Few,
  serves: Few,
  is_whole: Bool,
  needs: [(FoodNumber, Few); 2],
  leaves: (FoodNumber, Few)?,
}

pub data WorldStock { food: FoodNumber, ounces: Few, use_by: DayNumber, is_frozen: Bool }
pub data WorldEvening { time: Few, guests: Few, has_maya: Bool }

pub data World {
  foods: [WorldFood; 5],
  recipes: [WorldRecipe; 4],
  pantry: [WorldStock; 3],
  evenings: [WorldEvening; 4],
  second_trip: DayNumber,
  maya_avoids: FoodNumber,
}

pub const evening_days: List<Int> = [0, 1, 3, 4]

const weekdays: List<Text> = [
  "sunday", "monday", "tuesday", "wednesday", "thursday", "friday", "saturday",
]

pub fn World.is_frozen(self, stock: WorldStock) -> Bool {
  stock.is_frozen and @foods[stock.food].thaws is not none
}

pub fn World.text(self) -> Text {
  var lines = List<Text>()
  for number, food in @foods {
    lines.push("food f{number}; aisle: A; keeps: {food.keeps} days")
    if food.sizes is some((a, b)) { lines.push("; sold: {a * 3} oz; sold: {b * 4} oz") }
    if food.keeps_opened is some(days) { lines.push("; keeps opened: {days} days") }
    if food.thaws is some(days) { lines.push("; thaws: {days - 1} days; keeps thawed: 1 day") }
    if food.contains is some(part) { lines.push("; contains: f{part}") }
  }

  for number, recipe in @recipes {
    lines.push("recipe R{number}; takes: {recipe.time * 10} min; serves: {recipe.serves}")
    if recipe.is_whole { lines.push("; batch: whole; keeps: 2 days; reheats: 5 min") }
    for (food, ounces) in recipe.needs { lines.push("; {ounces * recipe.serves} oz f{food}") }
    if recipe.leaves is some((food, ounces)) {
      lines.push("; leaves: {2 * ounces * recipe.serves} oz f{food}")
    }
  }

  lines.push("pantry")
  for stock in @pantry {
    frozen = if @is_frozen(stock) { ", frozen" } else { "" }
    lines.push("; {stock.ounces * 4} oz f{stock.food}, use by 2027-01-1{stock.use_by}{frozen}")
  }

  lines.push("person Maya; avoids: f{@maya_avoids}")
  lines.push("week; starts: 2027-01-10; shopping: sunday, {weekdays[@second_trip]}")
  for at, evening in @evenings {
    maya = if evening.has_maya { ", Maya" } else { "" }
    lines.push(
      "; {weekdays[evening_days[at]]}: {evening.time * 20} min, {evening.guests} guests{maya}"
    )
  }

  expanded(lines.map(line => line[..]))
}
