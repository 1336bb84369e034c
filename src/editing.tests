import ./layout
import ./reading

fn renamed(text: Str, source: Name, target: Name) -> Text {
  var file = reading.parse(text)
  replace_entries(edit file, source, [Setting { name: target, values: file.values()[source] }])
  layout.render(file)
}

fn to_section(text: Str, section: Str) -> Text {
  renamed(text, Name { section: "s", key: "a" }, Name { section, key: "b" })
}

test "within a section, only the key's name changes" {
  expect to_section("[s]\r\n; why\r\n\ta='1' # how\r\nc = 2", "s")
    == "[s]\r\n; why\r\n\tb='1' # how\r\nc = 2"
}

test "comments follow their key to another section, and take its indentation" {
  expect to_section("[s]\n# why\na = 1 # how\n      # more\nc = 2\n[t]\n  d = 3\n\n# end\n", "t")
    == "[s]\nc = 2\n[t]\n  d = 3\n\n  # why\n  b = 1 # how\n        # more\n\n# end\n"
}

test "a section that's missing is added at the end" {
  expect to_section("[s]\nc = 2\n\na = 1\n\nd = 3", "t") == "[s]\nc = 2\n\nd = 3\n\n[t]\nb = 1"
  expect to_section("[s]\r\na = 1\r\n", "t") == "[s]\r\n\r\n[t]\r\nb = 1\r\n"
}

test "a key can be the first in a section, or outside all of them" {
  expect to_section("[t]\n# loose\n\n[s]\na = 1\n", "t") == "[t]\nb = 1\n\n# loose\n\n[s]\n"
  expect to_section("# Title\n\n[s]\na = 1\n", "") == "# Title\n\nb = 1\n\n[s]\n"
  expect to_section("[s]\na = 1\n", "") == "b = 1\n\n[s]\n"
}

test "a replacement that's already there gets the old key's comments" {
  expect to_section("[s]\n# old\na = 1 ; beside\n[t]\n # new\n b = '1'\n", "t")
    == "[s]\n[t]\n # old\n ; beside\n # new\n b = '1'\n"
}

test "a missing final newline stays missing when the last key leaves" {
  expect to_section("[t]\n[s]\nc = 2\n\n\na = 1", "t") == "[t]\nb = 1\n\n[s]\nc = 2"
}

test "closing a gap doesn't hand a comment to another key" {
  expect to_section("[t]\n[s]\nc = 2 # c\na = 1\n  # about d\n  d = 3\n", "t")
    == "[t]\nb = 1\n\n[s]\nc = 2 # c\n\n  # about d\n  d = 3\n"
}

test "a comment's depth is how it looks, when tabs and spaces are mixed" {
  expect to_section("[s]\n\ta = 1 # a\n    # about c\n    c = 2\n", "t")
    == "[s]\n    # about c\n    c = 2\n\n[t]\n\tb = 1 # a\n"
  expect to_section("[s]\n    a = 1 # a\n\t\t# more\n    c = 2\n", "t")
    == "[s]\n    c = 2\n\n[t]\n    b = 1 # a\n\t\t# more\n"
}
