// Small generated households, in which foods, leftovers and allergies often overlap. Food n is
// called "fn" and is measured in ounces. The week starts on Sunday, 2027-01-10, which is day 0.
import random
import ./samples { expanded, weekdays }

pub type FoodNumber = Int where 0 <= it <= 4
pub type RecipeNumber = Int where 0 <= it <= 3
pub type Few = Int where 1 <= it <= 4
pub type Ounces = Int where 1 <= it <= 16
pub type DayNumber = Int where 0 <= it <= 6
pub type FewDays = Int where 0 <= it <= 3
pub type UseBy = Int where -1 <= it <= 14

// Foods 5 and 6 are allergens, which are in nothing unless a label says so.
pub type PartNumber = Int where 0 <= it <= 6

// Up to two foods after a label, on one line or on a line each.
pub data Listed { first: PartNumber?, second: PartNumber?, is_one_line: Bool }

pub fn Listed.parts(self) -> List<Int> {
  [@first, @second].filter_map(part => part.map(n => Int(n)))
}

fn Listed.lines(self, label: Str) -> List<Text> {
  names = @parts().map(part => "f{part}")
  if @is_one_line and not names.is_empty() { return ["; {label}: {names.join(", ")}"] }
  names.map(name => "; {label}: {name}")
}

// `sizes` of none is a food that isn't sold fresh.
pub data WorldFood {
  sizes: (Few, Few)?,
  keeps: DayNumber,
  keeps_opened: DayNumber?,
  freezer: WorldFreezer?,
  contains: Listed,
}

// `size` is that of a package that's sold frozen, which may be a fresh one's too.
pub data WorldFreezer { thaws: FewDays, keeps: DayNumber?, keeps_thawed: FewDays, size: Few? }

// The amounts are for the whole recipe, so most companies need a fraction of an ounce.
pub data WorldRecipe {
  time: Few,
  serves: Few,
  is_whole: Bool,
  needs: [(FoodNumber, Ounces); 2],
  leaves: (FoodNumber, Ounces)?,
}

// `bought`, `opened` and `cooked` are days before the week starts.
pub data WorldStock {
  food: FoodNumber,
  ounces: Few,
  is_pair: Bool,
  origin: WorldOrigin,
  use_by: DayNumber?,
  is_frozen: Bool,
}

pub type WorldOrigin = packaged(bought: FewDays?, opened: FewDays?) | cooked(FewDays)

// `is_home` and `avoids` are for Maya, who is one of the family, and then Theo, who is a guest.
pub data WorldEvening { time: Few, guests: Few, is_home: [Bool; 2], request: RecipeNumber? }

pub data World {
  foods: [WorldFood; 5],
  recipes: [WorldRecipe; 4],
  pantry: [WorldStock; 3],
  evenings: [WorldEvening; 4],
  first_trip_days_ago: FewDays,
  second_trip: DayNumber,
  avoids: [Listed; 2],
  skipped: RecipeNumber?,
}

pub const evening_days: List<Int> = [0, 1, 3, 4]

pub fn World.trips(self) -> List<Int> { [-@first_trip_days_ago, @second_trip] }

// What a line of the pantry says, in days of the week.
pub data Label { since: Int?, opened: Int?, use_by: Int?, is_frozen: Bool }

// What could spoil and has no other date is to be used by Saturday, or it would be refused.
pub fn World.label_on(self, stock: WorldStock) -> Label {
  freezer = @foods[stock.food].freezer
  is_frozen = stock.is_frozen and freezer is not none
  (since, opened): (Int?, Int?) = match stock.origin {
    :packaged(bought, opened) => (bought.map(days => -days), opened.map(days => -days))
    :cooked(days) => (-days, -days)
  }

  needs_date = since is none and not (is_frozen and freezer?.keeps is none)
  Label {
    since,
    opened,
    use_by: if needs_date { stock.use_by else 6 } else { stock.use_by },
    is_frozen,
  }
}

fn date(day: Int) -> Text { "2027-01-{(10 + day).zero_pad(2)}" }

fn World.pantry_line(self, stock: WorldStock) -> Text {
  label = @label_on(stock)
  var line = "; {if stock.is_pair { "2 x " } else { "" }}{stock.ounces * 4} oz f{stock.food}"
  if stock.origin is :cooked(days) {
    line.add(", cooked {date(-days)}")
  } else {
    if label.since is some(day) { line.add(", bought {date(day)}") }
    if label.opened is some(day) { line.add(", opened {date(day)}") }
  }

  if label.use_by is some(day) { line.add(", use by {date(day)}") }
  if label.is_frozen { line.add(", frozen") }
  line
}

pub fn World.text(self) -> Text {
  var lines = List<Text>()
  for number, food in @foods {
    lines.push("food f{number}; aisle: A; keeps: {food.keeps} days")
    if food.sizes is some((a, b)) { lines.push("; sold: {a * 3} oz; sold: {b * 4} oz") }
    if food.keeps_opened is some(days) { lines.push("; keeps opened: {days} days") }
    if food.freezer is some(freezer) {
      lines.push("; thaws: {freezer.thaws} days; keeps thawed: {freezer.keeps_thawed} days")
      if freezer.keeps is some(days) { lines.push("; keeps frozen: {days} days") }
      if freezer.size is some(size) { lines.push("; sold: {size * 4} oz, frozen") }
    }

    lines.append(food.contains.lines("contains"))
  }

  for number, recipe in @recipes {
    lines.push("recipe R{number}; takes: {recipe.time * 10} min; serves: {recipe.serves}")
    if recipe.is_whole { lines.push("; batch: whole; keeps: 2 days; reheats: 5 min") }
    for (food, ounces) in recipe.needs { lines.push("; {ounces} oz f{food}") }
    if recipe.leaves is some((food, ounces)) { lines.push("; leaves: {2 * ounces} oz f{food}") }
  }

  lines.push("pantry")
  for stock in @pantry { lines.push(@pantry_line(stock)) }
  lines.push("allergens; f5, f6")
  for who, heading in ["person Maya", "guest Theo"] {
    lines.push(heading)
    lines.append(@avoids[who].lines("avoids"))
  }

  lines.push("week; starts: 2027-01-10; shopping: {date(@trips()[0])}, {weekdays[@second_trip]}")
  if @skipped is some(number) { lines.push("; skip: R{number}") }
  for at, evening in @evenings {
    weekday = weekdays[evening_days[at]]
    maya = if evening.is_home[0] {
      if at % 2 == 0 { ", Maya" } else { ", everyone" }
    } else {
      ""
    }

    theo = if evening.is_home[1] { ", Theo" } else { "" }
    lines.push("; {weekday}: {evening.time * 20} min, {evening.guests} guests{maya}{theo}")
    if evening.request is some(number) { lines.push("; {weekday} dinner: R{number}") }
  }

  expanded(lines.map(line => line[..]))
}

// In a World that Stet generates, most evenings have no dinner. These odds fill most of them, so
// that a few hundred runs have many packages to share, freeze and thaw.
pub fn World.busy(seed: u64) -> World {
  var dice = Dice { rng: random.new(seed) }
  World {
    foods: [dice.food(), dice.food(), dice.food(), dice.food(), dice.food()],
    recipes: [dice.recipe(), dice.recipe(), dice.recipe(), dice.recipe()],
    pantry: [dice.stock(), dice.stock(), dice.stock()],
    evenings: [dice.evening(), dice.evening(), dice.evening(), dice.evening()],
    first_trip_days_ago: dice.maybe(0.5, 1, 3) else 0,
    second_trip: dice.roll(0, 6),
    avoids: [dice.listed(0.4), dice.listed(0.4)],
    skipped: dice.maybe(0.2, 0, 3),
  }
}

type Dice { rng: random.Rng }

fn Dice.roll(edit self, low: Int, high: Int) -> Int { low + @rng.below(high - low + 1) }
fn Dice.few(edit self) -> Few { @roll(1, 4) }

fn Dice.maybe(edit self, odds: F64, low: Int, high: Int) -> Int? {
  if @rng.chance(odds) { @roll(low, high) } else { none }
}

fn Dice.listed(edit self, odds: F64) -> Listed {
  Listed { first: @maybe(odds, 4, 6), second: @maybe(odds, 0, 6), is_one_line: @rng.chance(0.5) }
}

fn Dice.food(edit self) -> WorldFood {
  freezer = WorldFreezer {
    thaws: @roll(0, 3),
    keeps: @maybe(0.4, 2, 6),
    keeps_thawed: @roll(0, 3),
    size: @maybe(0.5, 1, 4),
  }

  WorldFood {
    sizes: if @rng.chance(0.92) { (@few(), @few()) } else { none },
    keeps: @roll(0, 6),
    keeps_opened: @maybe(0.5, 0, 3),
    freezer: if @rng.chance(0.75) { freezer } else { none },
    contains: @listed(0.2),
  }
}

fn Dice.recipe(edit self) -> WorldRecipe {
  WorldRecipe {
    time: @few(),
    serves: @few(),
    is_whole: @rng.chance(0.3),
    needs: [(@roll(0, 4), @roll(1, 16)), (@roll(0, 4), @roll(1, 16))],
    leaves: if @rng.chance(0.4) { (@roll(0, 4), @roll(1, 16)) } else { none },
  }
}

fn Dice.stock(edit self) -> WorldStock {
  packaged: WorldOrigin = :packaged(@maybe(0.5, 0, 3), @maybe(0.4, 0, 3))
  WorldStock {
    food: @roll(0, 4),
    ounces: @few(),
    is_pair: @rng.chance(0.3),
    origin: if @rng.chance(0.2) { :cooked(@roll(0, 3)) } else { packaged },
    use_by: @maybe(0.4, 0, 6),
    is_frozen: @rng.chance(0.4),
  }
}

fn Dice.evening(edit self) -> WorldEvening {
  WorldEvening {
    time: @few(),
    guests: @few(),
    is_home: [@rng.chance(0.4), @rng.chance(0.4)],
    request: @maybe(0.15, 0, 3),
  }
}
