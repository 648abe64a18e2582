// Recipes, and how much of each food they take and leave for a number of people.
import ./calendar { Minutes, read_minutes }
import ./catalog { Catalog, Food, FoodId, FoodTotals, Keeping, Portion, optional_days }
import ./names
import ./outline { Line, Section }
import ./quantities { Amount, Invalid, Purpose, Quantity, max_amount, parts_per_unit }

// The limit keeps a scaled amount from overflowing.
pub type HeadCount = Int where 1 <= it <= 1000

pub type RecipeId = index of Cookbook.recipes
pub type Cookbook { pub recipes: List<Recipe> = [], by_name: Map<Text, RecipeId> = Map() }

pub data Recipe {
  name: Text,
  minutes: Minutes,
  serves: HeadCount,
  cooking: Cooking,
  needs: List<Portion>,
  leaves: List<Portion> = [],
  uses_up: List<FoodId> = [],
  is_reheated: Bool = false,
}

// A roast can't be scaled, so it's cooked whole, and what nobody eats becomes the food `servings`.
pub type Cooking = scaled | whole_batches(servings: FoodId)

pub data FoodAmount { food: FoodId, amount: Amount }

// How much of a food a dinner takes, counting each line of the recipe that has it.
pub spec fn total_needed(recipe: Recipe, diners: Int, food: FoodId) -> Int {
  recipe.needs.sum(need => if need.food == food { scaled_need(recipe, need, diners) } else { 0 })
}

spec fn scaled_need(recipe: Recipe, need: Portion, diners: Int) -> Int {
  if recipe.cooking is :whole_batches(_) { return need.amount * diners.ceil_div(recipe.serves) }
  things = whole_count(need.written) else return need.amount * diners / recipe.serves
  need.amount * (things * diners).ceil_div(recipe.serves) / things
}

// How much of a food a dinner leaves, whether it's set aside or is a serving that nobody ate.
pub spec fn total_left(recipe: Recipe, diners: Int, food: FoodId) -> Int {
  set_aside = recipe.leaves.sum(left => if left.food == food {
    scaled_leftover(recipe, left, diners)
  } else {
    0
  })

  if recipe.cooking != :whole_batches(food) { return set_aside }
  set_aside + (diners.ceil_div(recipe.serves) * recipe.serves - diners) * parts_per_unit
}

spec fn scaled_leftover(recipe: Recipe, left: Portion, diners: Int) -> Int {
  if recipe.cooking is :whole_batches(_) { return left.amount * diners.ceil_div(recipe.serves) }
  things = whole_count(left.written) else return (left.amount * diners).ceil_div(recipe.serves)
  (left.amount * (things * diners).ceil_div(recipe.serves)).ceil_div(things)
}

pub spec fn total_of(parts: [FoodAmount], food: FoodId) -> Int {
  parts.sum(part => if part.food == food { part.amount } else { 0 })
}

pub fn Recipe.batches(self, diners: HeadCount) -> Int { diners.ceil_div(@serves) }

pub fn Recipe.amount_needed(self, need: Portion, diners: HeadCount) -> Amount {
  claim result == scaled_need(self, need, diners)

  // Nobody goes short, beyond the rounding of one part.
  claim (result + 1) * @serves > need.amount * diners

  if @cooking is :whole_batches(_) { return need.amount * @batches(diners) }

  @scaled(need, diners, :floor)
}

fn Recipe.amount_left(self, left: Portion, diners: HeadCount) -> Amount {
  claim result == scaled_leftover(self, left, diners)

  if @cooking is :whole_batches(_) { return left.amount * @batches(diners) }
  @scaled(left, diners, :ceiling)
}

fn Recipe.scaled(self, portion: Portion, diners: HeadCount, rounding: Round) -> Amount {
  // Nobody cooks with three quarters of an egg, or sets aside half a white.
  if whole_count(portion.written) is some(things) {
    return share(portion.amount, (things * diners).ceil_div(@serves), things, rounding)
  }

  share(portion.amount, diners, @serves, rounding)
}

// The 3 of "3 eggs". It's none for "3 cups" or "1/2 onion".
fn whole_count(written: Quantity) -> Int? {
  if not (written.is_plain_count() and written.is_whole()) { return none }
  written.number.to_int(1, max_amount)
}

fn share(amount: Amount, part: Int, whole: Int, rounding: Round) -> Amount {
  amount.mul_div(part, whole, rounding) else panic("amounts and head counts are limited")
}

pub fn Recipe.inputs(self, diners: HeadCount) -> List<FoodAmount> {
  claim every food: FoodId { total_of(result, food) == total_needed(self, diners, food) }

  @needs.map(need => FoodAmount { food: need.food, amount: @amount_needed(need, diners) })
}

// What's left for later evenings.
pub fn Recipe.outputs(self, diners: HeadCount) -> List<FoodAmount> {
  claim every food: FoodId { total_of(result, food) == total_left(self, diners, food) }

  var outputs =
    @leaves.map(left => FoodAmount { food: left.food, amount: @amount_left(left, diners) })
  if @cooking is :whole_batches(servings) {
    spare = @batches(diners) * @serves - diners
    if spare > 0 {
      outputs.push(FoodAmount { food: servings, amount: spare * parts_per_unit })
    }
  }

  outputs
}

// A recipe that takes just what another leaves, and is for as many people, is never short of it.
pub proof fn what_is_left_is_enough(
  maker: Recipe,
  taker: Recipe,
  portion: Portion,
  diners: HeadCount,
) {
  require maker.serves == taker.serves, taker.cooking is :scaled
  claim scaled_leftover(maker, portion, diners) >= scaled_need(taker, portion, diners)

  batches = diners.ceil_div(maker.serves)
  prove diners <= batches * maker.serves
  if whole_count(portion.written) is some(things) {
    rounded = (things * diners).ceil_div(maker.serves)
    prove portion.amount * rounded <= portion.amount * batches * things
  } else {
    prove portion.amount * diners <= portion.amount * batches * maker.serves
  }
}

// Every food that this recipe can leave, for any number of people.
pub fn Recipe.leftovers(self) -> List<FoodId> {
  var foods = @leaves.map(left => left.food)
  if @cooking is :whole_batches(servings) { foods.push(servings) }
  foods
}

// Adds to the catalog a food for the spare servings of each dish that's cooked whole.
pub fn Cookbook.new(sections: [Section], edit catalog: Catalog) -> Cookbook {
  var cookbook = Cookbook {}
  for section in sections {
    if section.kind is not :recipe { continue }
    recipe = read_recipe(section, edit catalog)
    cookbook.add(recipe, section.heading)
    if section.optional("reheats") is some(line) { cookbook.add(reheated(recipe, line), line) }
  }

  cookbook
}

fn Cookbook.add(edit self, recipe: Recipe, line: Line) {
  key = names.key(recipe.name)
  if @by_name.has(key) {
    fail line.mistake("there's already a recipe called \"{recipe.name}\"")
  }

  @recipes.push(recipe)
  @by_name[key] = RecipeId.at(@recipes, @recipes.size - 1)
}

pub fn Cookbook.find(self, name: Line) -> RecipeId {
  @by_name.get(names.key(name.text)) else fail name.mistake("no recipe is called \"{name.text}\"")
}

pub fn Cookbook.has(self, name: Str) -> Bool { @by_name.has(names.key(name)) }

// The food that a dish's spare servings are, if its recipe has a "reheats" line.
pub fn Cookbook.servings_to_reheat(self, dish: Str) -> FoodId? {
  recipe = @recipes[try @by_name.get(names.key(reheated_name(dish)))]
  if recipe.is_reheated { recipe.needs[0].food } else { none }
}

fn read_recipe(section: Section, edit catalog: Catalog) -> Recipe {
  // An ingredient or a leftover that was dropped could take an allergy with it.
  claim if succeeds { result.needs.size == section.entries.size }
  claim if succeeds {
    result.leaves.size == section.fields.count(field => field.label == "leaves")
  }

  section.allow_only(
    ["takes", "serves", "batch", "leaves", "uses up", "keeps", "reheats"],
    has_entries: true,
  )
  if section.entries.is_empty() {
    fail section.heading.mistake("this recipe has no ingredients")
  }

  Recipe {
    name: section.name(),
    minutes: section.required("takes").read(text => read_minutes(text)),
    serves: section.required("serves").read(text => read_head_count(text)),
    needs: read_portions(section.entries, :needed, edit catalog),
    leaves: read_portions(section.all("leaves"), :supplied, edit catalog),
    uses_up: section.items("uses up").map(name => catalog.find_food(name)),
    cooking: read_cooking(section, edit catalog),
  }
}

pub fn read_head_count(text: Str) -> HeadCount {
  if text.parse_digits(10) is some(number) and HeadCount.of(number) is some(count) { return count }
  fail Invalid { message: "expected a number of people from 1 to 1000, not \"{text}\"" }
}

fn read_portions(lines: [Line], purpose: Purpose, edit catalog: Catalog) -> List<Portion> {
  claim if succeeds { result.size == lines.size }

  var portions = List<Portion>(), totals = FoodTotals {}
  for line in lines {
    portion = line.read(text => catalog.portion(text, purpose))
    totals.add(portion.food, portion.amount, line)
    portions.push(portion)
  }

  portions
}

fn read_cooking(section: Section, edit catalog: Catalog) -> Cooking {
  keeps = section.optional("keeps")
  if (keeps is none) != (section.optional("reheats") is none) {
    fail section.heading.mistake("spare servings need both \"keeps:\" and \"reheats:\"")
  }

  batch = section.optional("batch") else {
    if keeps is some(line) {
      fail line.mistake("only \"batch: whole\" leaves spare servings")
    }

    return :scaled
  }

  if names.key(batch.text) != "whole" { fail batch.mistake("expected \"batch: whole\"") }
  var servings = Food {
    name: section.name(),
    kind: :servings,
    keeping: Keeping { fresh: optional_days(keeps) else 0 },
  }

  servings.measures.adopt_if_first(one_serving().unit)
  :whole_batches(catalog.add(servings))
}

pub fn one_serving() -> Quantity { Quantity.of(1.0, "serving") else panic("a word is a unit") }

fn reheated_name(dish: Str) -> Text { "Leftover {dish}" }

// A night of leftovers is an ordinary recipe, so that every rule covers it too.
fn reheated(original: Recipe, reheats: Line) -> Recipe {
  :whole_batches(servings) = original.cooking else panic("only a whole batch may say reheats")
  Recipe {
    name: reheated_name(original.name),
    minutes: reheats.read(text => read_minutes(text)),
    serves: 1,
    cooking: :scaled,
    needs: [Portion { food: servings, amount: parts_per_unit, written: one_serving() }],
    is_reheated: true,
  }
}
