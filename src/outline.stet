// The layout that every input file shares: headings at the margin, each with indented lines.
import unicode
import ./names
import ./quantities { Invalid }

pub data Source { name: Text, text: Text }

// `place` is a file and a line number, as in "store.txt:12".
pub data Line { place: Text, text: Text }
pub data Mistake { place: Text, message: Text }

pub fn Line.mistake(self, message: Str) -> Mistake { Mistake { place: @place, message } }

// Calls `parse` on the text, and reports what it refuses at this line.
pub fn Line.read<T>(self, parse: fn(Str) -> T fails Invalid) -> T {
  parse(@text) catch invalid { fail @mistake(invalid.message) }
}

// The comma-separated parts of the line.
pub fn Line.items(self) -> List<Line> {
  claim if succeeds { has_each_part(result, self) }

  items = @text.split(',').map(item => Line { place: @place, text: unicode.trim(item) })
  if items.any(item => item.text.is_empty()) { fail @mistake("something is missing by a comma") }
  items
}

spec fn has_each_part(items: [Line], line: Line) -> Bool {
  every part in line.text.split(',') {
    any item in items { item.text == unicode.trim(part) }
  }
}

pub type Kind = allergens | food | recipe | person | guest | pantry | week | eaten

fn Kind.is_named(self) -> Bool { self is :food | :recipe | :person | :guest }

// A line such as "keeps: 5 days" is a field. Any other indented line is an entry.
pub data Section { kind: Kind, heading: Line, fields: List<Field> = [], entries: List<Line> = [] }
pub data Field { label: Text, value: Line }

pub fn Section.name(self) -> Str { @heading.text }

// Refuses what the section's reader wouldn't look at, so that no line is ignored.
pub fn Section.allow_only(self, labels: [Str], has_entries: Bool = false) {
  choices = if labels.is_empty() { "no labels" } else { labels.join(", ") }
  for field in @fields {
    if not labels.any(label => label == field.label) {
      fail field.value.mistake("unknown label \"{field.label}\". This section takes {choices}")
    }
  }

  if not has_entries and @entries.first() is some(entry) {
    fail entry.mistake("expected a label and a colon. This section takes {choices}")
  }
}

pub fn Section.all(self, label: Str) -> List<Line> {
  @fields.filter(field => field.label == label).map(field => field.value)
}

// The items of every line that has this label.
pub fn Section.items(self, label: Str) -> List<Line> {
  claim if succeeds {
    every field in @fields {
      if field.label == label { has_each_part(result, field.value) }
    }
  }

  @all(label).flat_map(line => line.items())
}

pub fn Section.optional(self, label: Str) -> Line? {
  lines = @all(label)
  if lines.get(1) is some(second) { fail second.mistake("\"{label}\" is given twice") }
  lines.first()
}

pub fn Section.required(self, label: Str) -> Line {
  @optional(label) else fail @heading.mistake("this {@kind.name} needs a \"{label}:\" line")
}

pub fn sections(source: Source) -> List<Section> {
  var found = List<Section>()
  for index, written in source.text.lines() {
    place = "{source.name}:{index + 1}"

    // A comment that hid a carriage return could hide the lines after it, so this comes first.
    if written.char_list().any(c => c != '\t' and c.is_unsafe_to_print()) {
      fail Mistake { place, message: "this line has a control character" }
    }

    content = without_comment(written, place)
    line = Line { place, text: unicode.words(content).list().join(" ") }
    if line.text.is_empty() { continue }
    if not content.char_list()[0].is_space() {
      found.push(start_section(line))
      continue
    }

    if found.is_empty() {
      fail line.mistake("an indented line needs a heading above it")
    }

    found[found.size - 1].add(line)
  }

  found
}

// The "#" of "red #40, peanuts" is refused, since a comment there would hide the peanuts.
fn without_comment(written: Str, place: Str) -> Str {
  (content, some(comment)) = written.cut('#') else return written
  if unicode.trim(content).is_empty() { return content }
  if content.bytes.last() is some(' ' | '\t') and comment.bytes.first() is none | some(' ' | '\t') {
    return content
  }

  fail Mistake {
    place,
    message: "after other text, \"#\" starts a comment only with a space or tab before it, "
      + "and a space, a tab or the line's end after it",
  }
}

// Where any name may be an entry, a heading that's indented by mistake could pass for one. A food
// or a recipe is given away by its labels instead, since "food dye" is a fair name.
pub fn Line.check_is_not_heading(self) {
  section = start_section(self) catch _ { return }
  if section.kind is not :food | :recipe { fail @mistake("a heading can't be indented") }
}

fn start_section(line: Line) -> Section {
  (word, rest) = line.text.trim_suffix(":").cut(' ')
  kind = Kind.from_name(names.key(word)) else fail line.mistake(
    "expected a heading: {Kind.all.map(kind => kind.name).join(", ")}. Other lines are indented"
  )
  name = (rest else "").trim()
  if kind.is_named() and name.is_empty() { fail line.mistake("this {kind.name} needs a name") }
  if not kind.is_named() and not name.is_empty() {
    fail line.mistake("\"{kind.name}\" stands alone, with its lines indented below it")
  }

  if kind is not :recipe and (name.has(',') or name.has(':')) {
    fail line.mistake("this name can't have a comma or a colon")
  }

  Section { kind, heading: Line { ..line, text: name } }
}

fn Section.add(edit self, line: Line) {
  (label, some(value)) = line.text.cut(':') else return @entries.push(line)

  // Spare servings go by their recipe's name, which can have a colon.
  if @kind is :pantry and names.key(label).contains("serving") { return @entries.push(line) }
  if value.is_blank() { fail line.mistake("something is missing after the colon") }
  @fields.push(Field { label: names.key(label), value: Line { ..line, text: value.trim() } })
}
