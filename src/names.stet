// Comparing the names that people type, and joining them into sentences.
import unicode

// Ignores case and spacing.
pub fn key(name: Str) -> Text { unicode.name_key(unicode.words(name).list().join(" ")) }

// Also ignores an English plural, so that "2 onions" finds the food "onion".
pub fn noun_key(name: Str) -> Text {
  noun = singular(key(name))
  if noun.strip_suffix("y") is some(stem) { "{stem}i" } else { noun.trim_suffix("e") }
}

const endings_before_es: List<Text> = ["ch", "sh", "x", "ss"]
const endings_that_take_ves: List<Text> = ["leaf", "loaf", "half"]
const vowels: List<Text> = ["a", "e", "i", "o", "u"]

pub fn singular(noun: Str) -> Text {
  if noun.strip_suffix("ves") is some(stem) and ends_with_any("{stem}f", endings_that_take_ves) {
    return "{stem}f"
  }

  if noun.strip_suffix("es") is some(stem) and ends_with_any(stem, endings_before_es) {
    return stem
  }

  if noun.ends_with("ss") { noun } else { noun.trim_suffix("s") }
}

pub fn plural(noun: Str) -> Text {
  if ends_with_any(noun, endings_that_take_ves) { return "{noun.trim_suffix("f")}ves" }
  if noun.strip_suffix("y") is some(stem) and not ends_with_any(stem, vowels) { return "{stem}ies" }
  if ends_with_any(noun, endings_before_es) { "{noun}es" } else { "{noun}s" }
}

fn ends_with_any(noun: Str, endings: [Text]) -> Bool { endings.any(end => noun.ends_with(end)) }

// Returns "a", "a and b" or "a, b and c".
pub fn in_words(names: [Text]) -> Text {
  last = names.last() else return ""
  if names.size == 1 { last } else { "{names[..names.size - 1].join(", ")} and {last}" }
}

expect key("  Sour   CREAM ") == "sour cream"
expect key("Jo") != key("Joe")
expect noun_key("pears") != noun_key("peas")
expect plural("loaf") == "loaves" and plural("box") == "boxes" and plural("can") == "cans"
expect in_words(["Ana"]) == "Ana" and in_words(["Ana", "Ben", "Cy"]) == "Ana, Ben and Cy"

test "a plural has its singular's key" {
  (one, several) = each(
    ("onion", "Onions"),
    ("tomato", "tomatoes"),
    ("berry", "berries"),
    ("cookie", "cookies"),
    ("clove", "cloves"),
    ("bunch", "bunches"),
    ("bay leaf", "bay leaves"),
    ("glass", "glasses"),
  )
  expect noun_key(one) == noun_key(several)
}
