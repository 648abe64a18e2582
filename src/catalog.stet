// The foods that the family knows: how each is sold, how long it keeps and what's in it.
import unicode
import ./calendar { Days, read_days }
import ./names
import ./outline { Line, Section }
import ./quantities {
  Invalid, Measures, PositiveAmount, Purpose, Quantity, leading_number, max_amount,
}

pub type FoodId = index of Catalog.foods
pub type Catalog { pub foods: List<Food> = [], by_name: Map<Text, FoodId> = Map() }

// An allergen, such as "dairy", is only ever part of other foods. Servings are what's left of a
// dish that was cooked in a whole batch.
pub type FoodKind = allergen | ingredient | servings

pub data Food {
  name: Text,
  kind: FoodKind,
  keeping: Keeping = Keeping {},
  contains: List<FoodId> = [],
  aisle: Text = "",
  packages: List<Package> = [],
  measures: Measures = Measures.new(),
}

pub data Package { size: PositiveAmount, label: Quantity, is_frozen: Bool }

// A keeping time of none has no end. A food with no time for thawing is never frozen.
pub data Keeping {
  fresh: Days? = none,
  opened: Days? = none,
  frozen: Days? = none,
  thawed: Days = 0,
  thawing: Days? = none,
}

// An amount of one food, and how it was written.
pub data Portion { food: FoodId, amount: PositiveAmount, written: Quantity }

// Adds up a recipe's or the pantry's lines, since the limit on an amount is for each food's total.
pub data FoodTotals { amounts: Map<FoodId, Int> = Map() }

pub fn FoodTotals.add(edit self, food: FoodId, amount: PositiveAmount, line: Line) {
  edit total = @amounts.get_or_insert(food, 0)
  total += amount
  if total > max_amount {
    fail line.mistake("that makes over a million units of this food")
  }
}

pub fn Catalog.new(sections: [Section]) -> Catalog {
  // Each food contains all that its section says it does.
  claim if succeeds {
    every at, section in sections.filter(each => each.kind is :food) {
      result.foods.get(at) is some(food)
        and food.name == section.heading.text
        and result.has_all_listed(section, "contains", food.contains)
    }
  }

  var catalog = Catalog {}
  food_sections = sections.filter(section => section.kind is :food)
  for at, section in food_sections {
    invariant catalog.foods.size == at and catalog.starts_with(food_sections[..at])

    if catalog.by_name.has(names.noun_key(section.name())) {
      fail section.heading.mistake("there's already a food called \"{section.name()}\"")
    }

    catalog.add_named(read_food(section))
  }

  for section in sections {
    invariant catalog.starts_with(food_sections)

    if section.kind is :allergens { catalog.add_allergens(section) }
  }

  for at, section in food_sections {
    invariant catalog.starts_with(food_sections)
    invariant every done in 0..at {
      catalog.has_all_listed(food_sections[done], "contains", catalog.foods[done].contains)
    }

    catalog.foods[at].contains = catalog.find_listed(section, "contains")
  }

  catalog
}

spec fn Catalog.starts_with(self, sections: [Section]) -> Bool {
  sections.size <= @foods.size
    and every at, section in sections { @foods[at].name == section.heading.text }
}

pub fn Catalog.add(edit self, take food: Food) -> FoodId {
  @foods.push(food)
  FoodId.at(@foods, @foods.size - 1)
}

fn Catalog.add_named(edit self, food: Food) {
  id = @add(food)
  @by_name[names.noun_key(food.name)] = id
}

// An allergen may share a food's name, as "peanuts" does, and then they're the same thing.
fn Catalog.add_allergens(edit self, section: Section) {
  claim every at, food in old @foods { @foods.get(at)?.name == food.name }

  section.allow_only([], has_entries: true)
  for entry in section.entries { entry.check_is_not_heading() }
  for item in section.entries.flat_map(entry => entry.items()) {
    if not @by_name.has(names.noun_key(item.text)) {
      @add_named(Food { name: item.text, kind: :allergen })
    }
  }
}

// Finds a food or an allergen. An unknown name is a mistake, or a typo could hide an allergy.
pub fn Catalog.find(self, name: Line) -> FoodId {
  id_named(@by_name, name.text)
    else fail name.mistake("\"{name.text}\" is neither a food nor listed under \"allergens\"")
}

// Unlike `find`, this refuses what's only an allergen.
pub fn Catalog.find_food(self, name: Line) -> FoodId {
  if id_named(@by_name, name.text) is some(id) and @foods[id].kind is not :allergen { return id }
  fail name.mistake("no \"food\" section matches \"{name.text}\"")
}

fn id_named(by_name: Map<Text, FoodId>, name: Str) -> FoodId? { by_name.get(names.noun_key(name)) }

pub fn Catalog.find_listed(self, section: Section, label: Str) -> List<FoodId> {
  claim if succeeds { @has_all_listed(section, label, result) }

  section.items(label).map(item => @find(item))
}

// Whether `foods` has what's named between any two commas, on any line that has this label.
pub spec fn Catalog.has_all_listed(self, section: Section, label: Str, foods: [FoodId]) -> Bool {
  every field in section.fields {
    if field.label == label {
      every part in field.value.text.split(',') {
        id_named(@by_name, unicode.trim(part)) is some(id) and foods.has(id)
      }
    }
  }
}

// Reads text such as "2 onions" or "1/2 cup of rice".
pub fn Catalog.portion(edit self, text: Str, purpose: Purpose) -> Portion {
  (_, rest) = leading_number(text) else fail Invalid {
    message: "expected an amount and a food, such as 2 cups rice, not \"{text}\"",
  }

  (food, written) = @food_in(text)
    else fail Invalid { message: "no \"food\" section matches \"{rest}\"" }
  Portion { food, amount: @foods[food].measures.amount(written, purpose), written }
}

// The food that such a text names, and its quantity, whether or not that unit converts.
pub fn Catalog.food_in(self, text: Str) -> (FoodId, Quantity)? {
  (number, rest) = try leading_number(text)
  words = rest.words().list()
  for unit_words in 0..min(words.size, 3) {
    written = Quantity.of(number, words[..unit_words].join(" ")) else continue
    name = names.key(words[unit_words..].join(" "))
    food = @by_name.get(names.noun_key(name.trim_prefix("of "))) else continue
    if @foods[food].kind is :allergen { continue }
    return (food, written)
  }

  none
}

fn read_food(section: Section) -> Food {
  claim if succeeds { result.name == section.heading.text }

  section.allow_only([
    "aisle", "sold", "measures", "contains", "keeps", "keeps opened", "keeps frozen",
    "keeps thawed", "thaws",
  ])
  var food = Food { name: section.name(), kind: :ingredient, keeping: read_keeping(section) }
  sold = section.all("sold")
  if sold.first() is some(first) {
    food.aisle = section.required("aisle").text
    food.measures.adopt_if_first(first.read(text => Quantity.read(text.cut(',').0.trim())).unit)
  }

  for line in section.all("measures") { line.read(text => add_measure(edit food.measures, text)) }
  for line in sold {
    package = line.read(text => read_package(edit food.measures, text))
    if package.is_frozen { food.check_can_freeze(line) }
    food.packages.push(package)
  }

  food
}

pub fn Food.check_can_freeze(self, line: Line) {
  if @keeping.thawing is not none { return }
  fail line.mistake(
    "\"{@name}\" needs a \"thaws:\" line. If it's cooked without thawing, leave out \"frozen\""
  )
}

fn add_measure(edit measures: Measures, text: Str) {
  (left, some(right)) = text.cut('=')
    else fail Invalid { message: "expected two equal amounts, such as 1 head = 10 cloves" }

  measures.equate(Quantity.read(left.trim()), Quantity.read(right.trim()))
}

fn read_package(edit measures: Measures, text: Str) -> Package {
  (size, note) = text.cut(',')
  if note is some(word) and names.key(word) != "frozen" {
    fail Invalid { message: "only \"frozen\" can follow a size. Give each size its own line" }
  }

  label = Quantity.read(size.trim())
  Package { size: measures.amount(label, :supplied), label, is_frozen: note is not none }
}

// "keeps" is required, since a forgotten line would otherwise let meat keep forever.
fn read_keeping(section: Section) -> Keeping {
  Keeping {
    fresh: read_limit(section.required("keeps")),
    opened: read_limit(section.optional("keeps opened")),
    frozen: read_limit(section.optional("keeps frozen")),
    thawed: optional_days(section.optional("keeps thawed")) else 0,
    thawing: optional_days(section.optional("thaws")),
  }
}

fn read_limit(line: Line?) -> Days? {
  if names.key((try line).text) == "forever" { none } else { optional_days(line) }
}

pub fn optional_days(line: Line?) -> Days? { (try line).read(text => read_days(text)) }
