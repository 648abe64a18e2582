// A model of a cook who has only the printout, and does what it says in a generated household.
// It works from the World's numbers and the printed text, and calls none of the program's rules.
import ./outline { Source }
import ./printouts {
  Instruction, date_of, first_day, instructions_in, rows_in, sizes_in, table_in, whole_number,
}
import ./samples { household_of, plan_of }
import ./search { best_menu }
import ./worlds {
  DayNumber, Few, Label, Ounces, World, WorldEvening, WorldFood, WorldRecipe, WorldStock,
  evening_days,
}

const never_spoils = 99

fn end_of(start: Int?, days: Int?) -> Int {
  if start is some(day) and days is some(count) { day + count } else { never_spoils }
}

// The cook counts in twelfths of an ounce or a serving, since a recipe serves up to four.
const twelfths = 12

// Reads "-", "8 oz", "3 servings", "1 2/3 oz", "3/4 oz" or "0.42 oz".
fn amount_in(text: Str) -> Int {
  if text == "-" { return 0 }
  text.cut_last(' ').0.words().list().sum(word => twelfths_in(word))
}

fn twelfths_in(number: Str) -> Int {
  if number.cut('/') is (above, some(below)) {
    expect twelfths % whole_number(below) == 0
    return twelfths * whole_number(above) / whole_number(below)
  }

  (whole, some(places)) = number.cut('.') else return twelfths * whole_number(number)

  // Only the twelfths that no kitchen fraction shows are rounded.
  rounded = [(1, "08"), (2, "17"), (5, "42"), (7, "58"), (10, "83"), (11, "92")]
  part = rounded.first_where(each => each.1 == places) else panic("it isn't a twelfth")
  twelfths * whole_number(whole) + part.0
}

fn packages_in(text: Str) -> List<Int> { sizes_in(text).map(size => amount_in(size)) }

// The n of "fn", "Rn" or "Leftover Rn".
fn number_of(name: Str) -> Int { whole_number(name.last_bytes(1)) }

// One package, or what one dinner left. It can be used from day `first` to day `last`, and `holds`
// has every food and allergen that really went into it.
data Batch {
  food: Text,
  source: Text,
  amount: Int,
  first: Int,
  last: Int,
  is_sealed: Bool = false,
  holds: Set<Int> = Set(),
}

// The printout doesn't say which of a source's packages to open, so the cook follows every way of
// choosing. A Shelf is one of them: the sizes that are still sealed, and what's open until when.
data Shelf { sealed: List<Int>, open: Int, last: Int }

// What's open is used first, and another package is opened only if that isn't enough.
fn Shelf.after_taking(self, amount: Int, day: Int, keeps_opened: Int) -> Set<Shelf> {
  var pending = Set.of([Shelf { ..self, open: if day <= @last { @open } else { 0 } }])
  var done = Set<Shelf>()
  while not pending.is_empty() {
    for shelf in replace(edit pending, Set()) {
      if shelf.open >= amount {
        done.add(Shelf { ..shelf, open: shelf.open - amount })
        continue
      }

      for at, size in shelf.sealed {
        sealed = shelf.sealed[..at] + shelf.sealed[at + 1..]
        pending.add(Shelf { sealed, open: shelf.open + size, last: day + keeps_opened })
      }
    }
  }

  done
}

type Kitchen {
  world: World,
  batches: List<Batch> = [],
  shelves: Map<(Text, Text), Set<Shelf>> = Map(),
  to_save: Map<Text, Int> = Map(),
  // A food, its trip and a weekday, as the lists have them and as the dinners turn out.
  listed_for: Set<(Text, Text, Text)> = Set(),
  used_for: Set<(Text, Text, Text)> = Set(),
}

fn Kitchen.food(self, name: Str) -> WorldFood { @world.foods[number_of(name)] }

// The food itself, what its label names, what their labels name, and so on.
fn Kitchen.on_label(self, food: Int) -> Set<Int> {
  var parts = Set.of([food])
  for _ in @world.foods {
    for number, each in @world.foods {
      if parts.has(number) { parts.extend(each.contains.parts()) }
    }
  }

  parts
}

// What a recipe's leftovers contain was in the pan with its dinner.
fn Kitchen.on_leftover_label(self, recipe: WorldRecipe) -> Set<Int> {
  some((left, _)) = recipe.leaves else return Set()
  Set.of(@world.foods[left].contains.parts().flat_map(part => @on_label(part).keys()))
}

fn Kitchen.add(edit self, batch: Batch) {
  @batches.push(Batch { ..batch, holds: @on_label(number_of(batch.food)) })
}

fn Kitchen.suits_everyone(self, holds: Set<Int>, evening: WorldEvening) -> Bool {
  [0, 1].all(who => {
    not evening.is_home[who] or not @world.avoids[who].parts().any(part => holds.has(part))
  })
}

fn Batch.is_at_hand(self, food: Str, source: Str, day: Int) -> Bool {
  @food == food and @source == source and @first <= day <= @last
}

fn Kitchen.remove_package(edit self, food: Str, source: Str, size: Int, day: Int) -> Batch {
  at = @batches.find_where(batch => batch.is_at_hand(food, source, day) and batch.amount == size)
  @batches.remove(at else panic("the printout names a package that isn't there"))
}

// There has to be enough that's good on that day. What spoils first is used first.
fn Kitchen.remove(edit self, food: Str, source: Str, amount: Int, day: Int) -> List<Batch> {
  @open_packages(food, source, amount, day)
  @batches.sort_by(batch => batch.last)
  var short = amount, removed = List<Batch>()
  for edit batch in @batches {
    part = if batch.is_at_hand(food, source, day) { min(short, batch.amount) } else { 0 }
    if part > 0 { removed.push(Batch { ..batch, amount: part }) }
    batch.amount -= part
    short -= part
  }

  expect short == 0
  removed
}

fn Kitchen.open_packages(edit self, food: Str, source: Str, amount: Int, day: Int) {
  here = @batches.filter(batch => batch.food == food and batch.source == source)
  if not here.any(batch => batch.is_sealed) { return }

  // What's opened today was bought by today, so "keeps" runs from now at the latest.
  keeps = @food(food).keeps
  keeps_opened = min(keeps, @food(food).keeps_opened else keeps)
  opened = here.filter(batch => not batch.is_sealed)
  untouched = Shelf {
    sealed: here.filter(batch => batch.is_sealed).map(batch => batch.amount).sorted(),
    open: opened.sum(batch => batch.amount),
    last: opened.map(batch => batch.last).min() else 0,
  }

  edit shelves = @shelves.get_or_insert((food, source), Set.of([untouched]))
  for shelf in replace(edit shelves, Set()) {
    shelves.add_all(shelf.after_taking(amount, day, keeps_opened))
  }

  expect not shelves.is_empty()
}

fn Kitchen.stocked(world: World) -> Kitchen {
  var kitchen = Kitchen { world }
  for stock in world.pantry {
    kitchen.add(from_pantry(world, stock))
    if stock.is_pair { kitchen.add(from_pantry(world, stock)) }
  }

  kitchen
}

fn from_pantry(world: World, stock: WorldStock) -> Batch {
  food = world.foods[stock.food]
  Label { since, opened, use_by, is_frozen } = world.label_on(stock)
  var source: Text = "pantry"
  if since is some(day) { source.add(", from {date_of(day)}") }
  if opened is some(day) and opened != since { source.add(", opened {date_of(day)}") }
  if use_by is some(day) { source.add(", use by {date_of(day)}") }
  if is_frozen { source.add(", frozen") }

  keeps: Int? = if is_frozen { food.freezer?.keeps } else { food.keeps }
  var last = min(use_by else never_spoils, min(end_of(since, keeps), end_of(opened, keeps)))
  if not is_frozen { last = min(last, end_of(opened, food.keeps_opened)) }
  first = max(world.trips()[0], since else first_day)
  Batch {
    food: "f{stock.food}",
    source,
    amount: stock.ounces * 4 * twelfths,
    first,
    last,
    is_sealed: opened is none,
  }
}

// A row looks like "[ ] f1, frozen", "2 x 3 oz", "for Mon, Wed".
fn Kitchen.buy(edit self, row: [Text], day: Int) {
  (name, frozen) = row[0].trim_prefix("[ ] ").cut(',')
  food = @food(name)
  source = "bought {date_of(day)}"
  expect @world.trips().has(day)
  for amount in packages_in(row[1]) {
    batch = Batch {
      food: name,
      source,
      amount,
      first: day,
      last: day + food.keeps,
      is_sealed: true,
    }

    if frozen is none {
      expect food.sizes is some((a, b)) and [a * 3 * twelfths, b * 4 * twelfths].has(amount)
      @add(batch)
    } else {
      expect food.freezer?.size is some(size) and amount == size * 4 * twelfths
      @add(Batch { ..batch, source: "{source}, frozen", last: end_of(day, food.freezer?.keeps) })
    }
  }

  for weekday in row[2].trim_prefix("for ").split_text(", ") {
    @listed_for.add((name, source, weekday))
  }
}

fn Kitchen.obey(edit self, instruction: Instruction) {
  Instruction { day, verb, food, amount, description, .. } = instruction
  match verb {
    :freeze => for size in packages_in(amount) { @freeze(food, size, day) }
    :thaw => for size in packages_in(amount) { @thaw(food, description, size, day) }
    :save => @to_save[food] = amount_in(amount)
    :keep => {
      place = description.cut_text(" for ").0.trim_suffix(", opened").trim_suffix(", unopened")
      here = @batches.filter(batch => batch.is_at_hand(food, place, day))
      expect packages_in(amount).sum() <= here.sum(batch => batch.amount)
    }
    :avoid => {}
    :add => panic("no recipe of a World uses anything up")
  }
}

fn Kitchen.freeze(edit self, food: Str, size: Int, day: Int) {
  batch = @remove_package(food, "bought {date_of(day)}", size, day)
  last = end_of(day, @food(food).freezer?.keeps)
  @add(Batch { ..batch, source: "{batch.source}, frozen", first: day + 1, last })
}

fn Kitchen.thaw(edit self, name: Str, source: Str, size: Int, day: Int) {
  food = @food(name)
  batch = @remove_package(name, "{source}, frozen", size, day)
  freezer = food.freezer else panic("it can't be frozen")
  ready = day + freezer.thaws
  last_open = min(end_of(ready, food.keeps_opened), end_of(ready, freezer.keeps))
  last = min(batch.last, min(ready + freezer.keeps_thawed, last_open))
  @add(Batch { ..batch, source: "{source}, thawed", first: ready, last, is_sealed: false })
}

// Leftovers that nobody said to save can't be counted on.
fn Kitchen.put_away(edit self, batch: Batch) {
  saved = @to_save.swap_remove(batch.food)
  expect saved is none or saved == batch.amount
  @batches.push(if saved is none { Batch { ..batch, first: never_spoils } } else { batch })
}

// `rows` has the recipe's name, and then its ingredients.
fn Kitchen.cook(edit self, rows: [List<Text>], evening: WorldEvening, day: Int) {
  var used = Map<Text, Int>(), holds = Set<Int>()
  for row in rows[1..] {
    for batch in @remove(row[0], row[2], amount_in(row[1]), day) {
      used.get_or_insert(batch.food, 0) += batch.amount
      holds.add_all(batch.holds)
    }

    if row[2].starts_with("bought ") {
      @used_for.add((row[0], row[2].trim_suffix(", thawed"), date_of(day)[..3]))
    }
  }

  name = rows[0][0]
  recipe = @world.recipes[number_of(name)]
  holds.add_all(@on_leftover_label(recipe))
  expect @suits_everyone(holds, evening)
  diners = evening.guests + evening.is_home.count(is_home => is_home)
  if evening.request is some(number) {
    expect name == "R{number}"
  } else if @world.skipped is some(number) {
    expect name != "R{number}"
  }

  if name.strip_prefix("Leftover ") is some(dish) {
    expect used.size == 1 and used.get(dish) == diners * twelfths
    return
  }

  servings = if recipe.is_whole { diners.round_up(recipe.serves) } else { diners }
  scale = servings * twelfths / recipe.serves
  var needed = Map<Text, Int>()
  for (food, ounces) in recipe.needs { needed.get_or_insert("f{food}", 0) += ounces * scale }
  expect used == needed and recipe.time * 10 <= evening.time * 20

  spare = Batch {
    food: name,
    source: "cooked {date_of(day)}",
    amount: (servings - diners) * twelfths,
    first: day + 1,
    last: day + 2,
    holds,
  }

  @put_away(spare)
  if recipe.leaves is some((number, ounces)) {
    food = @world.foods[number]
    @put_away(Batch {
      ..spare,
      food: "f{number}",
      amount: 2 * ounces * scale,
      last: day + min(food.keeps, food.keeps_opened else food.keeps),
      holds: holds.union(@on_label(number)),
    })
  }
}

fn company_text(evening: WorldEvening) -> Text {
  guests = evening.guests.with_noun("guest", "guests")
  match evening.is_home {
    [true, true] => "for Maya, Theo and {guests}"
    [true, false] => "for Maya and {guests}"
    [false, true] => "for Theo and {guests}"
    [false, false] => "for {guests}"
  }
}

fn Kitchen.in_pan(self, recipe: WorldRecipe) -> Set<Int> {
  Set.of(recipe.needs.map(need => Int(need.0))).union(@on_leftover_label(recipe))
}

// All that could be in a dinner, by labels and by any recipe that leaves one of its foods.
fn Kitchen.could_hold(self, recipe: WorldRecipe) -> Set<Int> {
  var parts = @in_pan(recipe)
  for _ in @world.foods {
    for part in parts.keys() { parts.add_all(@on_label(part)) }
    for maker in @world.recipes {
      if maker.leaves is some((food, _)) and parts.has(food) { parts.add_all(@in_pan(maker)) }
    }
  }

  parts
}

// The recipes that plainly fit an evening, since all of their food can be bought fresh for it.
// Otherwise a printout with no dinners at all would please this cook.
fn Kitchen.easy_dinners(self, evening: WorldEvening, day: Int) -> List<Int> {
  [0, 1, 2, 3].filter(number => {
    recipe = @world.recipes[number]
    is_wanted = if evening.request is none {
      @world.skipped != number
    } else {
      evening.request == number
    }

    is_in_store = recipe.needs.all(need => {
      food = @world.foods[need.0]
      food.sizes is not none and @world.trips().any(trip => trip <= day <= trip + food.keeps)
    })

    is_wanted
      and is_in_store
      and recipe.time * 10 <= evening.time * 20
      and @suits_everyone(@could_hold(recipe), evening)
  })
}

fn Kitchen.follow(edit self, printout: Str) {
  rows = rows_in(printout)
  instructions = instructions_in(printout)
  for day in first_day..7 {
    for row in table_in(rows, "SHOPPING ON {date_of(day).upper_ascii()}") {
      if row.size > 1 { @buy(row, day) }
    }

    for instruction in instructions.filter(each => each.day == day) { @obey(instruction) }
    dinner = table_in(rows, "INGREDIENTS", day)
    on_menu = table_in(rows, "DINNERS", day)
    match evening_days.find(day) {
      none => expect dinner.is_empty() and (day < 0 or on_menu == [["Nobody is home"]])
      some(at) if on_menu[0][0] == "NO DINNER FITS" => {
        expect dinner.is_empty()
        expect @easy_dinners(@world.evenings[at], day).is_empty()
      }
      some(at) => {
        expect on_menu[0][0].starts_with("{dinner[0][0]} (")
        expect on_menu[1][0] == company_text(@world.evenings[at])
        @cook(dinner, @world.evenings[at], day)
      }
    }

    expect @to_save.is_empty()
  }

  expect @listed_for == @used_for
}

fn Kitchen.check_totals(self, printout: Str) {
  var printed = Map<Text, Int>(), on_shelves = Map<Text, Int>()
  for row in table_in(rows_in(printout), "TOTALS")[1..] {
    [pantry, bought, cooked, used, left] =
      row[1..].map(cell => amount_in(cell)) else panic("there are five totals")
    expect pantry + bought + cooked == used + left
    if left > 0 { printed[row[0]] = left }
  }

  for batch in @batches {
    if batch.amount > 0 { on_shelves.get_or_insert(batch.food, 0) += batch.amount }
  }

  expect printed == on_shelves
}

// Returns the printout.
fn cook_for(world: World) -> Text {
  household = Household.read([Source { name: "f", text: world.text() }])
  printout = report(household, Plan.new(household, best_menu(household)), has_details: true)
  var kitchen = Kitchen.stocked(world)
  kitchen.follow(printout)
  kitchen.check_totals(printout)
  printout
}

test "a cook who follows the printout breaks no rule, and is left with what it says" (
  world: World,
) {
  set_time_limit(120s)
  _ = cook_for(world)
}

test "the same cook follows the printout of a busy week" (seed: u64) {
  set_time_limit(120s)
  _ = cook_for(World.busy(seed))
}

test "the busy weeks have everything that the cook is there to check" {
  set_time_limit(120s)
  var printouts = List<Text>()
  for seed in 0..100 { printouts.push(cook_for(World.busy(u64(seed)))) }
  signs: List<Text> = [
    "SHOPPING ON THU JAN 7",
    "Fri Jan 8   Freeze",
    "Sat Jan 9   Thaw",
    ", frozen  ",
    ", opened ",
    "pantry, from ",
    "Save f",
    "Leftover R",
    "Don't use",
    "for Maya, Theo",
    "Maya can't eat",
    "Theo can't eat",
    " 1/3 oz",
    ".",  // Only a rounded amount has one.
  ]

  expect signs.filter(sign => not printouts.any(printout => printout.contains(sign))) == []
  expect printouts.sum(printout => printout.count("NO DINNER FITS")) < 100
}

// Every amount is a multiple of `ounces`, so dinners often finish a lot exactly.
data HamWeek { ounces: Ounces, packages: Few, is_frozen: Bool, keeps: DayNumber, guests: [Few; 3] }

// The words of the printout, without its numbers and units. The huge package only sets the unit.
fn HamWeek.words(self, unit: Str) -> List<Text> {
  frozen = if @is_frozen { ", frozen" } else { "" }
  household = household_of([
    "food ham; aisle: A; sold: 999999 {unit}; sold: {@ounces} oz; keeps: {@keeps} days",
    "; thaws: 0 days; keeps thawed: 1 day",
    "recipe Roast; takes: 1 min; serves: 1; {@ounces} oz ham; leaves: {@ounces} oz ham",
    "recipe Plate; takes: 1 min; serves: 1; {@ounces} oz ham",
    "pantry; {@packages * @ounces} oz ham, bought 2027-01-10{frozen}",
    "week; shopping: sunday; sunday: 1 hour, {@guests[0]} guests",
    "; monday: 1 hour, {@guests[1]} guests; friday: 1 hour, {@guests[2]} guests",
  ])
  report(household, plan_of(household, ["Roast", "Plate", "Plate"]), has_details: true)
    .words()
    .map(word => "{word.trim_chars(ascii_set("0123456789./(),"))}")
    .filter(word => word != "" and word != "oz" and word != unit)
}

test "the unit that a food is counted in changes only the printout's numbers" (week: HamWeek) {
  expect week.words(each("g", "kg", "lb")) == week.words("oz")
}
