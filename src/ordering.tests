import ./hazards
import ./helpers { change_of }
import ./indexing { Settings }
import ./reading

const lines: List<Text> = [
  "rename [s] a to b",
  "rename [s] b to [t] a",
  "rename [t] a to [s] a",
  "split [s] a at 0 into [t] a and [t] b",
  "convert [t] b into [s] b from x to y times 1",
  "default [s] a from 0 to 1",
  "remove [s] a",
  "remove [t] b",
  "move [s] to [t]",
  "move [t] to [s]",
]

// The section, or the section and key, that a line is about.
fn topic(line: Str) -> Text {
  line.words().list()[1..if line.starts_with("move") { 2 } else { 3 }].join(" ")
}

test "a name has been taken away exactly if no file can still have it" {
  (first, second) = (each(lines), each(lines))
  var is_found = false
  for text in ["[s]\na = 0", "[s]\nb = 0", "[t]\na = 0", "[t]\nb = 0"] {
    var settings = Settings(reading.parse(text).values())
    hazards.apply_safely(edit settings, change_of(first))
    if settings.by_name.any((name, _) => "{name}".starts_with(topic(second))) { is_found = true }
  }

  refusal = "an earlier change in this release took {topic(second)} away"
  expect problem([change_of(first)], change_of(second)) == if is_found { none } else { refusal }
}
