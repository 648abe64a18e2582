// Small generated households, in which foods, leftovers and allergies often overlap. Food n is
// called "fn" and is measured in ounces. The week starts on Sunday, 2027-01-10, which is day 0.
import ./samples { expanded }

pub type FoodNumber = Int where 0 <= it <= 4
pub type Few = Int where 1 <= it <= 4
pub type DayNumber = Int where 0 <= it <= 6
pub type FewDays = Int where 0 <= it <= 3

// `sizes` of none is a food that isn't sold fresh.
pub data WorldFood {
  sizes: (Few, Few)?,
  keeps: DayNumber,
  keeps_opened: DayNumber?,
  freezer: WorldFreezer?,
  contains: FoodNumber?,
}

// `size` is that of a package that's sold frozen, which may be a fresh one's too.
pub data WorldFreezer { thaws: FewDays, keeps: DayNumber?, keeps_thawed: FewDays, size: Few? }

pub data WorldRecipe {
  time: Few,
  serves: Few,
  is_whole: Bool,
  needs: [(FoodNumber, Few); 2],
  leaves: (FoodNumber, Few)?,
}

// `bought`, `opened` and `cooked` are days before the week starts.
pub data WorldStock {
  food: FoodNumber,
  ounces: Few,
  is_pair: Bool,
  origin: WorldOrigin,
  use_by: DayNumber?,
  is_frozen: Bool,
}

pub type WorldOrigin = packaged(bought: FewDays?, opened: FewDays?) | cooked(FewDays)

pub data WorldEvening { time: Few, guests: Few, has_maya: Bool }

pub data World {
  foods: [WorldFood; 5],
  recipes: [WorldRecipe; 4],
  pantry: [WorldStock; 3],
  evenings: [WorldEvening; 4],
  first_trip_days_ago: FewDays,
  second_trip: DayNumber,
  maya_avoids: FoodNumber,
}

pub const evening_days: List<Int> = [0, 1, 3, 4]

const weekdays: List<Text> = [
  "sunday", "monday", "tuesday", "wednesday", "thursday", "friday", "saturday",
]

pub fn World.trips(self) -> List<Int> { [-@first_trip_days_ago, @second_trip] }

// What a line of the pantry says, in days of the week.
pub data Label { since: Int?, opened: Int?, use_by: Int?, is_frozen: Bool }

// What could spoil and has no other date is to be used by Saturday, or it would be refused.
pub fn World.label_on(self, stock: WorldStock) -> Label {
  freezer = @foods[stock.food].freezer
  is_frozen = stock.is_frozen and freezer is not none
  (since, opened): (Int?, Int?) = match stock.origin {
    :packaged(bought, opened) => (bought.map(days => -days), opened.map(days => -days))
    :cooked(days) => (-days, -days)
  }

  needs_date = since is none and not (is_frozen and freezer?.keeps is none)
  Label {
    since,
    opened,
    use_by: if needs_date { stock.use_by else 6 } else { stock.use_by },
    is_frozen,
  }
}

fn date(day: Int) -> Text { "2027-01-{(10 + day).zero_pad(2)}" }

fn World.pantry_line(self, stock: WorldStock) -> Text {
  label = @label_on(stock)
  var line = "; {if stock.is_pair { "2 x " } else { "" }}{stock.ounces * 4} oz f{stock.food}"
  if stock.origin is :cooked(days) {
    line.add(", cooked {date(-days)}")
  } else {
    if label.since is some(day) { line.add(", bought {date(day)}") }
    if label.opened is some(day) { line.add(", opened {date(day)}") }
  }

  if label.use_by is some(day) { line.add(", use by {date(day)}") }
  if label.is_frozen { line.add(", frozen") }
  line
}

pub fn World.text(self) -> Text {
  var lines = List<Text>()
  for number, food in @foods {
    lines.push("food f{number}; aisle: A; keeps: {food.keeps} days")
    if food.sizes is some((a, b)) { lines.push("; sold: {a * 3} oz; sold: {b * 4} oz") }
    if food.keeps_opened is some(days) { lines.push("; keeps opened: {days} days") }
    if food.freezer is some(freezer) {
      lines.push("; thaws: {freezer.thaws} days; keeps thawed: {freezer.keeps_thawed} days")
      if freezer.keeps is some(days) { lines.push("; keeps frozen: {days} days") }
      if freezer.size is some(size) { lines.push("; sold: {size * 4} oz, frozen") }
    }

    if food.contains is some(part) { lines.push("; contains: f{part}") }
  }

  for number, recipe in @recipes {
    lines.push("recipe R{number}; takes: {recipe.time * 10} min; serves: {recipe.serves}")
    if recipe.is_whole { lines.push("; batch: whole; keeps: 2 days; reheats: 5 min") }
    for (food, ounces) in recipe.needs { lines.push("; {ounces * recipe.serves} oz f{food}") }
    if recipe.leaves is some((food, ounces)) {
      lines.push("; leaves: {2 * ounces * recipe.serves} oz f{food}")
    }
  }

  lines.push("pantry")
  for stock in @pantry { lines.push(@pantry_line(stock)) }
  lines.push("person Maya; avoids: f{@maya_avoids}")
  lines.push("week; starts: 2027-01-10; shopping: {date(@trips()[0])}, {weekdays[@second_trip]}")
  for at, evening in @evenings {
    maya = if evening.has_maya { ", Maya" } else { "" }
    lines.push(
      "; {weekdays[evening_days[at]]}: {evening.time * 20} min, {evening.guests} guests{maya}"
    )
  }

  expanded(lines.map(line => line[..]))
}
