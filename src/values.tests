import ./reading

test "a name that no file can hold is ruled out" {
  expect KeyName.of(each("", ". ", " a", "a\nb", "a\rb", "a=b", "a#b", "[a")) is none
  expect SectionName.of(each("a ", "\ta", "a\nb", "a\rb", "a]b")) is none
}

table Piece | spelling: Str {
  word      | "é"
  space     | " "
  tab       | "\t"
  newline   | "\n"
  carriage  | "\r"
  equals    | "="
  hash      | "#"
  quote     | "'"
  open      | "["
  close     | "]"
}

// Whether a file that's written with these names reads back with them.
fn reads_back(section: Str, key: Str) -> Bool {
  header = if section.is_empty() { "" } else { "[{section}]" }
  file = reading.parse("{header}\n{key} = 1") catch _ { return false }
  file.values().any((name, _) => name.section == section and name.key == key)
}

test "the names are exactly those that a file can hold" {
  text = [each(Piece.all), each(Piece.all), each(Piece.all)].first_items(each(0..=3))
    .map(piece => piece.spelling)
    .join("")
  expect (KeyName.of(text) is not none) == reads_back("s", text)
  expect (SectionName.of(text) is not none) == reads_back(text, "k")
}

test "any name reads back from a file" (name: Name) { expect reads_back(name.section, name.key) }
