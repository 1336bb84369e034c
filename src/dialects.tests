// Whole upgrades of the files that each `allow` line admits.

import ./helpers { gone, outcome, told }

test "a key's occurrences keep their order across headers, duplicates included" {
  text = "[s]\na = 2\n\na = 1\n\n[u]\n[s]\n  # last\n  a = 2\n"
  expect outcome("rename [s] a to b", text, allow: "repeats") == text.replace("a =", "b =")
  expect outcome("rename [s] a to [t] b", text, allow: "repeats")
    == "[s]\n\n[u]\n[s]\n\n[t]\nb = 2\nb = 1\n\n# last\nb = 2\n"
  expect outcome("remove [s] a", text, allow: "repeats")
    == "[s]\n{gone}\n# a = 2\n\n{gone}\n# a = 1\n\n[u]\n[s]\n  # last\n  {gone}\n  # a = 2\n"
}

test "if two lists agree, each occurrence's comments go above the matching one" {
  text = "[t]\na = 1\na = '1' # kept\n[s]\n# first\na = 1\na = 1 # second\n"
  merged = "[t]\n# first\na = 1\n# second\na = '1' # kept\n"
  expect outcome("move [s] to [t]", text, allow: "repeats") == merged
  expect outcome("rename [s] a to [t] a", text, allow: "repeats") == "{merged}[s]\n"
}

test "a list disagrees with a longer or a shorter one" {
  change =
    each("move [s] to [t]", "move [t] to [s]", "rename [s] a to [t] a", "rename [t] a to [s] a")
  expect outcome(change, "[s]\na = 1\n[t]\na = 1\na = 1", allow: "repeats").count("\n  line ") == 3
}

test "an occurrence that can't be split or converted is named by its own line" {
  (change, good) =
    each(("split a at : into b and c", "1:2"), ("convert a from m to s times 60", "1"))
  stop = outcome("rename z to a\nrelease 3\n{change}", "z = {good}\nz = x\nz = y", allow: "repeats")
  expect stop.contains("\n  line 2: z = x, which gives a = x\n") and stop.count("line ") == 1
}

test "a repeated key is counted once" {
  expect told("move [s] to [t]", "[s]\na = 1\na = 2", allow: "repeats")
    == "2: moved 1 key from [s] to [t]"
}

const unexpected = "line 1: expected `key = value`, `[section]` or a comment"

test "a refusal names `allow flags` only if that would admit the line" {
  flag = each("a", " Skip_it-2.0 ", "a\t; x", "a # x = y")
  expect outcome("", flag, allow: "flags") == flag
  expect outcome("", flag, allow: "repeats")
    == "{unexpected}. If your program takes flags, put `allow flags` at the top of the list of changes"
  expect outcome("", each("a b", "a#x", "é", "!include", "a # x\ry"), allow: each("", "flags"))
    == unexpected
  expect outcome("", "a\na", allow: "flags").contains("`allow repeats`")
}

test "a flag is moved, merged and removed like any key" {
  text = "[s]\n# why\na  # how\n[t]\n b\n"
  expect outcome("move [s] to [t]", text, allow: "flags") == "[t]\n b\n\n # why\n a  # how\n"
  expect outcome("rename [s] a to [t] b", text, allow: "flags") == "[s]\n[t]\n # why\n # how\n b\n"
  expect outcome("remove [s] a", text, allow: "flags")
    == "[s]\n# why\n# how\n{gone}\n# a\n\n[t]\n b\n"
}

test "an old default that's written next to a flag has its `=`" {
  expect outcome("default b from 1 to 2", "a", allow: "flags").ends_with("\nb = 1")
}

test "a flag can't take a name that no flag can have, though a value can" {
  key = each("b c", "é", "b/c")
  expect outcome("rename a to '{key}'", "a = 1\na", allow: "flags repeats")
    .contains("a flag can't be renamed to {key}\n  line 2: a\n")
}

test "a flag is never split or converted" {
  change = each("split a at : into b and c", "convert a from m to s times 60 except ''")
  expect outcome(change, "\na", allow: "flags")
    .contains("no value to split or convert\n  line 2: a\n")
}

test "a backslash continues a value with the next line that isn't a comment, whatever it is" {
  rest = " = 'x' # y \\\r\n; c \\\n{each("[u]", "b = 1", "  --port 80", "z \\\\\\\nw \\ ")}\n"
  expect outcome("rename [s] a to [t] b", "[s]\na{rest}c = 1\n[t]\n  d = 1\n", allow: "backslash")
    == "[s]\nc = 1\n[t]\n  d = 1\n  b{rest}"
}

test "a backslash continues nothing without its `allow` line, or after a flag or a header" {
  expect outcome("rename a to [t] a", "a = x \\\nb = 1") == "b = 1\n\n[t]\na = x \\"
  text = "[s] # \\\na # \\\n"
  expect outcome("rename [s] b to c", "{text}b = 1", allow: "backslash flags") == "{text}c = 1"
}

test "a backslash with no line to continue it is refused" {
  expect outcome("", "a = \\\n x \\\n# c\n \nb = 1", allow: "backslash")
    == "line 2: it ends with a backslash, but line 4 is blank"
  expect outcome("", "a = \\{each("", "\n", "\n# c\n")}", allow: "backslash")
    == "line 1: it ends with a backslash, but the file has no line to continue it"
}

expect outcome("", "a = \\\nx\ry", allow: "backslash")
  == "line 2: it has a carriage return that doesn't end it"

test "a new value that ends with a backslash is quoted, so that it takes no other line" {
  split = "split a at , into b and c"
  expect outcome(split, "a = x\\,y\n", allow: "backslash") == "b = \"x\\\"\nc = y\n"
  expect outcome(split, "a = x\\,y\n") == "b = x\\\nc = y\n"
  expect outcome("default a from x\\ to y", "[s]", allow: "backslash")
    .ends_with("\na = \"x\\\"\n\n[s]")
}

test "an even number of backslashes stays in the value as written, and needs no quotes" {
  pairs = `\\`.repeat(each(1, 2))
  expect outcome("rename a to b", "a = x{pairs}", allow: "backslash") == "b = x{pairs}"
  expect outcome("split a at , into b and c", "a = x{pairs},y", allow: "backslash")
    == "b = x{pairs}\nc = y"
}

test "continued values agree by their lines, and no comment is lost" {
  first = "# above\na = x \\\n# among\n  y # z\n  # below\n"
  expect outcome("rename a to b", "{first}b=x \\\n; own\n\ty # z \n", allow: "backslash")
    == "# above\n# among\n# below\nb=x \\\n; own\n\ty # z \n"
  other = each("x \\\ny", "x\\\ny # z", "'x' \\\ny # z", "x y # z", "x \\\n\\\ny # z")
  expect outcome("rename a to b", "{first}b = {other}", allow: "backslash").contains("disagree")
}

test "every line of a removed value is commented out, and its comments stay where they are" {
  expect outcome("remove a", " a = x # y \\\n; among\n   z\n  # below\nb = 1\n", allow: "backslash")
    == " {gone}\n # a = x # y \\\n; among\n #   z\n  # below\n\nb = 1\n"
}

test "nothing is added among a value's lines" {
  text = "a = x \\\n# among\nb = y\n  # below\n"
  expect outcome("default b from 1 to 2", text, allow: "backslash")
    .starts_with("{text}\n# Release 2")
}

test "under backslashes, a comment below a value shifts only if its key would lose it" {
  moved = "a = x \\\n  y\n  # below\n[t]\n"
  expect outcome("rename a to [t] a", "{moved} b = 1\n", allow: "backslash")
    == "[t]\n b = 1\n a = x \\\n  y\n  # below\n"
  expect outcome("rename a to [t] a", "{moved}  b = 1\n", allow: "backslash")
    == "[t]\n  b = 1\n  a = x \\\n  y\n    # below\n"
}

test "a stamp among a value's lines is updated there, and outlives them" {
  text = "[s]\na = x \\\n# settings-release: 1\n y\n[t]\na = x \\\n y\n"
  stamp = "# settings-release: 2\n"
  expect outcome("", text, allow: "backslash") == text.replace(": 1", ": 2")
  expect outcome("remove [s] a", text, allow: "backslash")
    .starts_with("[s]\n{gone}\n# a = x \\\n{stamp}#  y\n")
  expect outcome("rename [s] a to [t] a", text, allow: "backslash")
    == "[s]\n{stamp}[t]\na = x \\\n y\n"
  expect outcome("move [s] to [t]", text, allow: "backslash") == "[t]\na = x \\\n y\n\n{stamp}"
}

expect outcome("convert a from m to s times 60", "a = \\\n1", allow: "backslash")
  .contains("several lines")

test "deeper lines continue a value, whatever they are, past blank lines and comments" {
  rest = " = 'x' # y\n  [u]\n\n; among\n b = 1\r\n\t!\n # below\n"
  expect outcome("rename a to [t] b", "a{rest}\n # loose\n\nc = 1\n", allow: "indent")
    == " # loose\n\nc = 1\n\n[t]\nb{rest}"
}

test "a line continues a value only if it's deeper with tabs of both widths" {
  expect outcome("remove a", "      a = 1\n\tb = 1", allow: "indent").ends_with("\n\tb = 1")
  expect outcome("remove a", "   a = 1\n\tb = 1", allow: "indent").ends_with("# \tb = 1")
}

test "a line that would continue a flag is refused" {
  expect outcome("", "a\n\n  # c\n {each("b", "b = 1", "[s]", "!")}", allow: "indent flags")
    == "line 4: it would continue the flag on line 1, which has no value"
}

test "indented lines and their comments shift with the key, as far as the margin" {
  value = "  a =\n    x\n\n # among\n  \ty\n   # below\n[t]\n"
  expect outcome("rename a to [t] a", "{value}b = 1\n", allow: "indent")
    == "[t]\nb = 1\na =\n  x\n\n# among\n\ty\n # below\n"
  expect outcome("rename a to [t] a", "{value}   b = 1\n", allow: "indent")
    == "[t]\n   b = 1\n   a =\n     x\n\n  # among\n   \ty\n    # below\n"
  expect outcome("rename a to [t] a", " a =\n\tx\n[t]\n b = 1", allow: "indent")
    == "[t]\n b = 1\n a =\n\tx"
}

test "indented values agree whatever is among their lines, but not if the lines differ" {
  first = "a =\n  x\n\n  # among\n  y\n"
  expect outcome("rename a to b", "{first}b =\n\tx\n y ", allow: "indent")
    == "# among\nb =\n\tx\n y "
  other = each(" x\n y", "\n y\n x", "\n x\n y # z", "\n x", "")
  expect outcome("rename a to b", "{first}b ={other}", allow: "indent").contains("disagree")
}

test "no comment of hers joins the key below a removed value" {
  removed = "{gone}\n# a =\n#  x\n"
  expect outcome("remove a", "# why\na =\n x\nb = 1", allow: "indent") == "# why\n{removed}\nb = 1"
  expect outcome("remove a\nremove z", "z = 1 # why\na =\n x\nb = 1", allow: "indent")
    == "# why\n{gone}\n# z = 1\n{removed}\nb = 1"
  next = each("b = 1", "# why\nb = 1", "[s]")
  expect outcome("remove a", "a =\n x\n{next}", allow: "indent") == "{removed}\n{next}"
}

test "keys that arrive in an empty section are lined up, if a value would take in another line" {
  expect outcome("rename a to [s] a", "a =\n x\n[s]\n  [t]\n", allow: "indent")
    == "[s]\n  a =\n   x\n\n  [t]\n"
  expect outcome("default a from 1 to 2", " [s]", allow: "indent").ends_with("\n a = 1\n\n [s]")
  expect outcome("move [s] to [t]", "[t]\n[s]\na = 1\n[s]\n b = 1", allow: "indent")
    == "[t]\na = 1\nb = 1"
  expect outcome("move [s] to [t]", "[t]\n[s]\n a = 1\nb = 1", allow: "indent")
    == "[t]\n a = 1\nb = 1"
}

test "a refusal names `allow includes` only if that would admit the line" {
  advice =
    ". If your program takes includes, put `allow includes` at the top of the list of changes"
  line = each("!include a", " \t!includedir\t a b ", "!include # a", "!include ;", "!include c:=")
  expect outcome("", line, allow: "includes") == line
  expect outcome("", line, allow: "flags") == unexpected + advice
  expect outcome("", "!include a=b\n!include a=c").ends_with(advice)
  expect outcome("", "!includedir a=b\\", allow: "backslash").ends_with(advice)
  expect not outcome("", "a = \\\n!includedir b\\", allow: "backslash").ends_with(advice)
  other = each("!includes a", "!Include a", "! include a", "!include/a", "!include a\rb")
  expect outcome("", other, allow: each("", "includes")) == unexpected
}

test "an include line needs a path" {
  expect outcome("", each("!include", " !includedir \t", "!include\r\n"), allow: "includes")
    == "line 1: an include line needs a path"
}

test "a path with `=` makes a key only without `allow includes`" {
  expect outcome("rename '!include a' to c", "!include a=b") == "c=b"
  expect outcome("rename '!include a' to c", "!include a=b", allow: "includes") == "!include a=b"
  expect outcome("rename !include to c", "!include=b", allow: "includes") == "c=b"
}

test "an include line ends a value unless it continues it, and is never continued itself" {
  expect outcome("remove a", "a =\n !include x\n !include", allow: "includes indent")
    == "{gone}\n# a =\n#  !include x\n#  !include"
  text = "a = 1\n!include x\\\n"
  expect outcome("rename b to c", "{text} b = 1", allow: "includes {each("indent", "backslash")}")
    == "{text} c = 1"
}

test "an include line keeps its own comments, and gets no others" {
  include = each("", "; own\r\n") + "!include x # settings-release: 9\r\n"
  expect outcome("remove a", "a = 1 # why\n{include}", allow: "includes")
    == "# why\n{gone}\n# a = 1\n\n{include}"
  expect outcome("move [s] to [t]", "[t]\na = 1\n[s] # why\n{include}", allow: "includes")
    == "[t]\na = 1\n\n# why\n\n{include}"
}

fn moved_among_includes(text: Str) -> Text {
  outcome("rename [s] a to [t] a", text, allow: "includes repeats")
}

test moved_among_includes {
  "[s]\na=1\n[t]\nb=1\n!include x\nc=1" => "[s]\n[t]\nb=1\na=1\n!include x\nc=1"
  "[t]\nb=1\n!include x\n[s]\na=1"      => "[t]\nb=1\n!include x\na=1\n\n[s]"
  "[s]\n!include x\na=1"                => "[s]\n!include x\n\n[t]\na=1"
  "[s]\na=1\n!include x"                => "[t]\na=1\n\n[s]\n!include x"
  "[s]\na=1\n!include x\na=2\n[t]"      => "[t]\na=1\n\n[s]\n!include x\n[t]\na=2"
}

test "an old default goes above every include line, and their comments" {
  rest = each("", "b = 1\n", "[s]\nb = 1\n")
  header = each("[s]", "[t]")
  text =
    outcome("default [s] a from 1 to 2", "{header}\n# own\n!include x\n{rest}", allow: "includes")
  between = if header == "[s]" { "" } else { "[t]\n" }
  expect text.starts_with("[s]\n# Release 2")
  expect text.ends_with("\na = 1\n\n{between}# own\n!include x\n{rest}")
}

test "a key that arrives above an indented include line is lined up with it" {
  expect outcome("default [s] a from 1 to 2", "[s]\n  !include x", allow: "includes indent")
    .ends_with("\n  a = 1\n\n  !include x")
}

fn merged_among_includes(text: Str) -> Text { outcome("move [s] to [t]", text, allow: "includes") }

test merged_among_includes {
  "[t]\nb=1\n[s]\na=1\n# own\n !include x"       => "[t]\nb=1\na=1\n# own\n !include x"
  "[s]\na=1\n[t]\nb=1\n!include x\nc=1"          => "[t]\nb=1\na=1\n!include x\nc=1"
  "[s]\n!include x\n[t]\nb=1"                    => "[t]\n!include x\n[t]\nb=1"
  "[t]\n[u]\n!include x\n[s]\na=1"               => "[t]\n[u]\n!include x\n[t]\na=1"
  "[t]\n[u]\n!include x\n[s]\n!include y"        => "[t]\n[u]\n!include x\n[t]\n!include y"
  "[t]\na=1\n[u]\nb=1\n[s]\na=1 # c\n!include x" => "[t]\n# c\na=1\n[u]\nb=1\n[t]\n!include x"
}

test "a literal value's quotes and marks are compared, split and removed with it" {
  expect outcome("rename a to b", "a = 'x'\nb = x", allow: "literal").contains("disagree")
  expect outcome("rename a to b", "a = ; x \nb =; x", allow: "literal") == "b =; x"
  expect outcome("split a at , into b and c", "a = 'x', # y", allow: "literal")
    == "b = 'x'\nc = # y"
  expect outcome("split a at : into b and c", "a = 'x:80'", allow: "literal")
    .contains("quoted phrase")
  expect outcome("convert a from m to s times 60", "a = 1 # x", allow: "literal")
    .contains("plain number")
  expect outcome("remove a", "a = 1 # settings-release: 9", allow: "literal")
    == "{gone}\n# a = 1 # settings-release: 9"
}

test "a flag and a header keep their comments among literal values" {
  expect outcome("move [s] to [t]", "[t]\na\n[s] # why\na # x = y", allow: "literal flags")
    == "[t]\n# x = y\na\n\n# why"
}
