// Finds the text in a value that refers to another key.

import ./syntax { KeyName, SectionName }
import ./values { Name, Value, Values }

const marks = ascii_set(`%{`)  // Every reference has one of these.

// One that gives no section looks in the section of the value that holds it.
pub data Reference { text: Text, section: SectionName? = none, key: KeyName }

pub fn Reference.target(self, holder: Name) -> Name {
  Name { section: @section else holder.section, key: @key }
}

// Whether this names another key that the file sets.
pub fn Reference.is_live(self, settings: Values, holder: Name) -> Bool {
  @target(holder) != holder and settings.has(@target(holder))
}

pub fn references_in(values: [Value]) -> List<Reference> {
  var found = List<Reference>()
  for value in values {
    match value {
      :text(text) => add_references(edit found, text)
      :lines(lines) => for line in lines { add_references(edit found, line) }
      :flag => {}
    }
  }

  found
}

fn add_references(edit found: List<Reference>, text: Str) {
  if text.bytes.find_in(marks) is none { return }
  for key in enclosed(text, "%(", ")s") { add_reference(edit found, "%({key})s", none, key) }
  for inside in enclosed(text, `${`, "}") {
    match inside.cut_last(':') {
      (section, some(key)) => add_reference(edit found, "$\{{inside}}", section, key)
      (key, none) => add_reference(edit found, "$\{{inside}}", none, key)
    }
  }

  for inside in enclosed(text, `{[`, "}") {
    (section, some(key)) = inside.cut(']') else continue
    add_reference(edit found, "\{[{inside}}", section, key)
  }
}

fn add_reference(edit found: List<Reference>, text: Str, section: Str?, key: Str) {
  if not syntax.is_key(key) or not syntax.is_section_name(section else "") { return }
  found.push(Reference { text, section: section.map(name => SectionName(name)), key })
}

// What's between each closing mark and the nearest opening one, so the innermost if they nest.
fn enclosed(text: Str, opening: Str, closing: Str) -> List<Str> {
  pieces = text.split_text(closing)
  pieces[..pieces.size - 1].filter_map(piece => piece.cut_last_text(opening).1)
}
