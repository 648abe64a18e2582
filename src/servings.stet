// A pantry line for a dish's spare servings, such as "4 servings Chili, cooked 2027-01-16".
import ./catalog { Catalog, FoodId, Portion }
import ./cookbook { Cookbook, one_serving }
import ./names
import ./outline { Line }
import ./quantities { Quantity, leading_number }

// Returns the servings and the notes that follow them, or none if the line is for anything else.
pub fn read_servings(
  line: Line,
  cookbook: Cookbook,
  edit catalog: Catalog,
) -> (Portion, List<Line>)? {
  (number, rest) = try leading_servings(line.text)

  // A recipe's name can have commas of its own, so the longest name comes first.
  parts = rest.split(',').list()
  for end in reverse 1..=parts.size {
    as_food = if end == 1 { catalog.food_in(line.text.cut(',').0) } else { none }
    food = servings_called(parts[..end].join(","), as_food, line, cookbook, catalog) else continue
    written = Quantity { ..one_serving(), number }
    amount = line.read(_ => catalog.foods[food].measures.amount(written, :supplied))
    notes = parts[end..].map(note => Line { ..line, text: note.trim() })
    return (Portion { food, amount, written }, notes)
  }

  none
}

// Reads "4 servings" or "4 spare servings", and returns the number with the text that follows.
fn leading_servings(text: Str) -> (F64, Text)? {
  words = text.words().list()
  last = try words.find_where(word => names.noun_key(word).ends_with("serving"))
  (number, unit) = try leading_number(words[..last + 1].join(" "))
  if names.noun_key(unit).trim_prefix("spare ") != "serving" { return none }
  (number, words[last + 1..].join(" "))
}

// `as_food` is how the same words would read as a food. If that's measured in servings, it's meant.
fn servings_called(
  name: Str,
  as_food: (FoodId, Quantity)?,
  line: Line,
  cookbook: Cookbook,
  catalog: Catalog,
) -> FoodId? {
  var spellings: List<Text> = [name, names.key(name).trim_prefix("of ")]
  if as_food is some((id, written)) {
    if catalog.foods[id].measures.converts(written) { return none }
    spellings.push(catalog.foods[id].name)
  }

  dish = try spellings.first_where(spelling => cookbook.has(spelling))
  servings = cookbook.servings_to_reheat(dish)
  if servings is none and as_food is none {
    fail line.mistake("the recipe \"{dish}\" has no \"reheats:\" line, so its servings don't keep")
  }

  servings
}
