// Whole upgrades of the files that each `allow` line admits.

import ./helpers { gone, outcome, unexpected }

test "a refusal names `allow includes` only if that would admit the line" {
  advice =
    ". If your program takes includes, put `allow includes` at the top of the list of changes"
  line = each("!include a", " \t!includedir\t a b ", "!include # a", "!include ;", "!include c:=")
  expect outcome("", line, allow: "includes") == line
  expect outcome("", line, allow: "flags") == unexpected + advice
  expect outcome("", "!include a=b\n!include a=c").ends_with(advice)
  expect outcome("", "!includedir a=b\\", allow: "backslash").ends_with(advice)
  expect not outcome("", "a = \\\n!includedir b\\", allow: "backslash").ends_with(advice)
  other = each("!includes a", "!Include a", "! include a", "!include/a", "!include a\rb")
  expect outcome("", other, allow: each("", "includes")) == unexpected
}

test "an include line needs a path" {
  expect outcome("", each("!include", " !includedir \t", "!include\r\n"), allow: "includes")
    == "line 1: an include line needs a path"
}

test "a path with `=` makes a key only without `allow includes`" {
  expect outcome("rename '!include a' to c", "!include a=b") == "c=b"
  expect outcome("rename '!include a' to c", "!include a=b", allow: "includes") == "!include a=b"
  expect outcome("rename !include to c", "!include=b", allow: "includes") == "c=b"
}

test "an include line ends a value unless it continues it, and is never continued itself" {
  expect outcome("remove a", "a =\n !include x\n !include", allow: "includes indent")
    == "{gone}\n# a =\n#  !include x\n#  !include"
  text = "a = 1\n!include x\\\n"
  expect outcome("rename b to c", "{text} b = 1", allow: "includes {each("indent", "backslash")}")
    == "{text} c = 1"
}

test "an include line keeps its own comments, and gets no others" {
  include = each("", "; own\r\n") + "!include x # settings-release: 9\r\n"
  expect outcome("remove a", "a = 1 # why\n{include}", allow: "includes")
    == "# why\n{gone}\n# a = 1\n\n{include}"
  expect outcome("move [s] to [t]", "[t]\na = 1\n[s] # why\n{include}", allow: "includes")
    == "[t]\na = 1\n\n# why\n\n{include}"
}

fn moved_among_includes(text: Str) -> Text {
  outcome("rename [s] a to [t] a", text, allow: "includes repeats")
}

test moved_among_includes {
  "[s]\na=1\n[t]\nb=1\n!include x\nc=1" => "[s]\n[t]\nb=1\na=1\n!include x\nc=1"
  "[t]\nb=1\n!include x\n[s]\na=1"      => "[t]\nb=1\n!include x\na=1\n\n[s]"
  "[s]\n!include x\na=1"                => "[s]\n!include x\n\n[t]\na=1"
  "[s]\na=1\n!include x"                => "[t]\na=1\n\n[s]\n!include x"
  "[s]\na=1\n!include x\na=2\n[t]"      => "[t]\na=1\n\n[s]\n!include x\n[t]\na=2"
}

test "an old default goes above every include line, and their comments" {
  rest = each("", "b = 1\n", "[s]\nb = 1\n")
  header = each("[s]", "[t]")
  text =
    outcome("default [s] a from 1 to 2", "{header}\n# own\n!include x\n{rest}", allow: "includes")
  between = if header == "[s]" { "" } else { "[t]\n" }
  expect text.starts_with("[s]\n# Release 2")
  expect text.ends_with("\na = 1\n\n{between}# own\n!include x\n{rest}")
}

test "a key that arrives above an indented include line is lined up with it" {
  expect outcome("default [s] a from 1 to 2", "[s]\n  !include x", allow: "includes indent")
    .ends_with("\n  a = 1\n\n  !include x")
}

fn merged_among_includes(text: Str) -> Text { outcome("move [s] to [t]", text, allow: "includes") }

test merged_among_includes {
  "[t]\nb=1\n[s]\na=1\n# own\n !include x"       => "[t]\nb=1\na=1\n# own\n !include x"
  "[s]\na=1\n[t]\nb=1\n!include x\nc=1"          => "[t]\nb=1\na=1\n!include x\nc=1"
  "[s]\n!include x\n[t]\nb=1"                    => "[t]\n!include x\n[t]\nb=1"
  "[t]\n[u]\n!include x\n[s]\na=1"               => "[t]\n[u]\n!include x\n[t]\na=1"
  "[t]\n[u]\n!include x\n[s]\n!include y"        => "[t]\n[u]\n!include x\n[t]\n!include y"
  "[t]\na=1\n[u]\nb=1\n[s]\na=1 # c\n!include x" => "[t]\n# c\na=1\n[u]\nb=1\n[t]\n!include x"
}
