// Whole upgrades of the files that each `allow` line admits.

import ./change_list
import ./reading
import ./report
import ./upgrade

// The upgraded text without its new stamp, or else why it's refused or stopped. `allowed` has a
// word for each `allow` line.
fn outcome(allowed: Str, changes: Str, text: Str) -> Text {
  allow_lines = allowed.words().map(word => "allow {word}\n").join("")
  history = change_list.parse("{allow_lines}release 2\n{changes}")
  file = reading.parse(text, history.dialect) catch e { return "line {e.line_number}: {e.problem}" }

  _ = report.describe(file, history.releases) catch e { return e.explanation }
  upgrade.through(text, history.releases, history.dialect).trim_prefix("# settings-release: 2\n\n")
}

const gone = "# Release 2 no longer has this setting."

test "a key's occurrences keep their order across headers, duplicates included" {
  text = "[s]\na = 2\n\na = 1\n\n[u]\n[s]\n  # last\n  a = 2\n"
  expect outcome("repeats", "rename [s] a to b", text) == text.replace("a =", "b =")
  expect outcome("repeats", "rename [s] a to [t] b", text)
    == "[s]\n\n[u]\n[s]\n\n[t]\nb = 2\nb = 1\n\n# last\nb = 2\n"
  expect outcome("repeats", "remove [s] a", text)
    == "[s]\n{gone}\n# a = 2\n\n{gone}\n# a = 1\n\n[u]\n[s]\n  # last\n  {gone}\n  # a = 2\n"
}

test "if two lists agree, each occurrence's comments go above the matching one" {
  text = "[t]\na = 1\na = '1' # kept\n[s]\n# first\na = 1\na = 1 # second\n"
  merged = "[t]\n# first\na = 1\n# second\na = '1' # kept\n"
  expect outcome("repeats", "move [s] to [t]", text) == merged
  expect outcome("repeats", "rename [s] a to [t] a", text) == "{merged}[s]\n"
}

test "a list disagrees with a longer or a shorter one" {
  change =
    each("move [s] to [t]", "move [t] to [s]", "rename [s] a to [t] a", "rename [t] a to [s] a")
  expect outcome("repeats", change, "[s]\na = 1\n[t]\na = 1\na = 1").count("\n  line ") == 3
}

test "an occurrence that can't be split or converted is named by its own line" {
  (change, good) =
    each(("split a at : into b and c", "1:2"), ("convert a from m to s times 60", "1"))
  stop = outcome("repeats", "rename z to a\nrelease 3\n{change}", "z = {good}\nz = x\nz = y")
  expect stop.contains("\n  line 2: z = x, which gives a = x\n") and stop.count("line ") == 1
}

test "a repeated key is counted once" {
  history = change_list.parse("allow repeats\nrelease 2\nmove [s] to [t]")
  expect report.describe(reading.parse("[s]\na = 1\na = 2", history.dialect), history.releases)
    == ["2: moved 1 key from [s] to [t]"]
}

const unexpected = "line 1: expected `key = value`, `[section]` or a comment"

test "a refusal names `allow flags` only if that would admit the line" {
  flag = each("a", " Skip_it-2.0 ", "a\t; x", "a # x = y")
  expect outcome("flags", "", flag) == flag
  expect outcome("repeats", "", flag)
    == "{unexpected}. If your program takes flags, put `allow flags` at the top of the list of changes"
  expect outcome(each("", "flags"), "", each("a b", "a#x", "é", "!include", "a # x\ry"))
    == unexpected
  expect outcome("flags", "", "a\na").contains("`allow repeats`")
}

test "a flag is moved, merged and removed like any key" {
  text = "[s]\n# why\na  # how\n[t]\n b\n"
  expect outcome("flags", "move [s] to [t]", text) == "[t]\n b\n\n # why\n a  # how\n"
  expect outcome("flags", "rename [s] a to [t] b", text) == "[s]\n[t]\n # why\n # how\n b\n"
  expect outcome("flags", "remove [s] a", text) == "[s]\n# why\n# how\n{gone}\n# a\n\n[t]\n b\n"
}

test "an old default that's written next to a flag has its `=`" {
  expect outcome("flags", "default b from 1 to 2", "a").ends_with("\nb = 1")
}

test "a flag can't take a name that no flag can have, though a value can" {
  key = each("b c", "é", "b/c")
  expect outcome("flags repeats", "rename a to '{key}'", "a = 1\na")
    .contains("a flag can't be renamed to {key}\n  line 2: a\n")
}

test "a flag is never split or converted" {
  change = each("split a at : into b and c", "convert a from m to s times 60 except ''")
  expect outcome("flags", change, "\na").contains("no value to split or convert\n  line 2: a\n")
}

test "a backslash continues a value with the next line that isn't a comment, whatever it is" {
  rest = " = 'x' # y \\\r\n; c \\\n{each("[u]", "b = 1", "  --port 80", "z \\\\\\\nw \\ ")}\n"
  expect outcome("backslash", "rename [s] a to [t] b", "[s]\na{rest}c = 1\n[t]\n  d = 1\n")
    == "[s]\nc = 1\n[t]\n  d = 1\n  b{rest}"
}

test "a backslash continues nothing without its `allow` line, or after a flag or a header" {
  expect outcome("", "rename a to [t] a", "a = x \\\nb = 1") == "b = 1\n\n[t]\na = x \\"
  text = "[s] # \\\na # \\\n"
  expect outcome("backslash flags", "rename [s] b to c", "{text}b = 1") == "{text}c = 1"
}

test "a backslash with no line to continue it is refused" {
  expect outcome("backslash", "", "a = \\\n x \\\n# c\n \nb = 1")
    == "line 2: it ends with a backslash, but line 4 is blank"
  expect outcome("backslash", "", "a = \\{each("", "\n", "\n# c\n")}")
    == "line 1: it ends with a backslash, but the file has no line to continue it"
}

expect outcome("backslash", "", "a = \\\nx\ry")
  == "line 2: it has a carriage return that doesn't end it"

test "a new value that ends with a backslash is quoted, so that it takes no other line" {
  split = "split a at , into b and c"
  expect outcome("backslash", split, "a = x\\,y\n") == "b = \"x\\\"\nc = y\n"
  expect outcome("", split, "a = x\\,y\n") == "b = x\\\nc = y\n"
  expect outcome("backslash", "default a from x\\ to y", "[s]").ends_with("\na = \"x\\\"\n\n[s]")
}

test "an even number of backslashes stays in the value as written, and needs no quotes" {
  pairs = `\\`.repeat(each(1, 2))
  expect outcome("backslash", "rename a to b", "a = x{pairs}") == "b = x{pairs}"
  expect outcome("backslash", "split a at , into b and c", "a = x{pairs},y")
    == "b = x{pairs}\nc = y"
}

test "continued values agree by their lines, and no comment is lost" {
  first = "# above\na = x \\\n# among\n  y # z\n  # below\n"
  expect outcome("backslash", "rename a to b", "{first}b=x \\\n; own\n\ty # z \n")
    == "# above\n# among\n# below\nb=x \\\n; own\n\ty # z \n"
  other = each("x \\\ny", "x\\\ny # z", "'x' \\\ny # z", "x y # z", "x \\\n\\\ny # z")
  expect outcome("backslash", "rename a to b", "{first}b = {other}").contains("disagree")
}

test "every line of a removed value is commented out, and its comments stay where they are" {
  expect outcome("backslash", "remove a", " a = x # y \\\n; among\n   z\n  # below\nb = 1\n")
    == " {gone}\n # a = x # y \\\n; among\n #   z\n  # below\n\nb = 1\n"
}

test "nothing is added among a value's lines" {
  text = "a = x \\\n# among\nb = y\n  # below\n"
  expect outcome("backslash", "default b from 1 to 2", text).starts_with("{text}\n# Release 2")
}

test "under backslashes, a comment below a value shifts only if its key would lose it" {
  moved = "a = x \\\n  y\n  # below\n[t]\n"
  expect outcome("backslash", "rename a to [t] a", "{moved} b = 1\n")
    == "[t]\n b = 1\n a = x \\\n  y\n  # below\n"
  expect outcome("backslash", "rename a to [t] a", "{moved}  b = 1\n")
    == "[t]\n  b = 1\n  a = x \\\n  y\n    # below\n"
}

test "a stamp among a value's lines is updated there, and outlives them" {
  text = "[s]\na = x \\\n# settings-release: 1\n y\n[t]\na = x \\\n y\n"
  stamp = "# settings-release: 2\n"
  expect outcome("backslash", "", text) == text.replace(": 1", ": 2")
  expect outcome("backslash", "remove [s] a", text)
    .starts_with("[s]\n{gone}\n# a = x \\\n{stamp}#  y\n")
  expect outcome("backslash", "rename [s] a to [t] a", text) == "[s]\n{stamp}[t]\na = x \\\n y\n"
  expect outcome("backslash", "move [s] to [t]", text) == "[t]\na = x \\\n y\n\n{stamp}"
}

expect outcome("backslash", "convert a from m to s times 60", "a = \\\n1").contains("several lines")

test "deeper lines continue a value, whatever they are, past blank lines and comments" {
  rest = " = 'x' # y\n  [u]\n\n; among\n b = 1\r\n\t!\n # below\n"
  expect outcome("indent", "rename a to [t] b", "a{rest}\n # loose\n\nc = 1\n")
    == " # loose\n\nc = 1\n\n[t]\nb{rest}"
}

test "a line continues a value only if it's deeper with tabs of both widths" {
  expect outcome("indent", "remove a", "      a = 1\n\tb = 1").ends_with("\n\tb = 1")
  expect outcome("indent", "remove a", "   a = 1\n\tb = 1").ends_with("# \tb = 1")
}

test "a line that would continue a flag is refused" {
  expect outcome("indent flags", "", "a\n\n  # c\n {each("b", "b = 1", "[s]", "!")}")
    == "line 4: it would continue the flag on line 1, which has no value"
}

test "indented lines and their comments shift with the key, as far as the margin" {
  value = "  a =\n    x\n\n # among\n  \ty\n   # below\n[t]\n"
  expect outcome("indent", "rename a to [t] a", "{value}b = 1\n")
    == "[t]\nb = 1\na =\n  x\n\n# among\n\ty\n # below\n"
  expect outcome("indent", "rename a to [t] a", "{value}   b = 1\n")
    == "[t]\n   b = 1\n   a =\n     x\n\n  # among\n   \ty\n    # below\n"
  expect outcome("indent", "rename a to [t] a", " a =\n\tx\n[t]\n b = 1")
    == "[t]\n b = 1\n a =\n\tx"
}

test "indented values agree whatever is among their lines, but not if the lines differ" {
  first = "a =\n  x\n\n  # among\n  y\n"
  expect outcome("indent", "rename a to b", "{first}b =\n\tx\n y ") == "# among\nb =\n\tx\n y "
  other = each(" x\n y", "\n y\n x", "\n x\n y # z", "\n x", "")
  expect outcome("indent", "rename a to b", "{first}b ={other}").contains("disagree")
}

test "no comment of hers joins the key below a removed value" {
  removed = "{gone}\n# a =\n#  x\n"
  expect outcome("indent", "remove a", "# why\na =\n x\nb = 1") == "# why\n{removed}\nb = 1"
  expect outcome("indent", "remove a\nremove z", "z = 1 # why\na =\n x\nb = 1")
    == "# why\n{gone}\n# z = 1\n{removed}\nb = 1"
  next = each("b = 1", "# why\nb = 1", "[s]")
  expect outcome("indent", "remove a", "a =\n x\n{next}") == "{removed}\n{next}"
}

test "keys that arrive in an empty section are lined up, if a value would take in another line" {
  expect outcome("indent", "rename a to [s] a", "a =\n x\n[s]\n  [t]\n")
    == "[s]\n  a =\n   x\n\n  [t]\n"
  expect outcome("indent", "default a from 1 to 2", " [s]").ends_with("\n a = 1\n\n [s]")
  expect outcome("indent", "move [s] to [t]", "[t]\n[s]\na = 1\n[s]\n b = 1") == "[t]\na = 1\nb = 1"
  expect outcome("indent", "move [s] to [t]", "[t]\n[s]\n a = 1\nb = 1") == "[t]\n a = 1\nb = 1"
}

test "a refusal names `allow includes` only if that would admit the line" {
  advice =
    ". If your program takes includes, put `allow includes` at the top of the list of changes"
  line = each("!include a", " \t!includedir\t a b ", "!include # a", "!include ;", "!include c:=")
  expect outcome("includes", "", line) == line
  expect outcome("flags", "", line) == unexpected + advice
  expect outcome("", "", "!include a=b\n!include a=c").ends_with(advice)
  expect outcome("backslash", "", "!includedir a=b\\").ends_with(advice)
  expect not outcome("backslash", "", "a = \\\n!includedir b\\").ends_with(advice)
  other = each("!includes a", "!Include a", "! include a", "!include/a", "!include a\rb")
  expect outcome(each("", "includes"), "", other) == unexpected
}

test "an include line needs a path" {
  expect outcome("includes", "", each("!include", " !includedir \t", "!include\r\n"))
    == "line 1: an include line needs a path"
}

test "a path with `=` makes a key only without `allow includes`" {
  expect outcome("", "rename '!include a' to c", "!include a=b") == "c=b"
  expect outcome("includes", "rename '!include a' to c", "!include a=b") == "!include a=b"
  expect outcome("includes", "rename !include to c", "!include=b") == "c=b"
}

test "an include line ends a value unless it continues it, and is never continued itself" {
  expect outcome("includes indent", "remove a", "a =\n !include x\n !include")
    == "{gone}\n# a =\n#  !include x\n#  !include"
  text = "a = 1\n!include x\\\n"
  expect outcome("includes {each("indent", "backslash")}", "rename b to c", "{text} b = 1")
    == "{text} c = 1"
}

test "an include line keeps its own comments, and gets no others" {
  include = each("", "; own\r\n") + "!include x # settings-release: 9\r\n"
  expect outcome("includes", "remove a", "a = 1 # why\n{include}")
    == "# why\n{gone}\n# a = 1\n\n{include}"
  expect outcome("includes", "move [s] to [t]", "[t]\na = 1\n[s] # why\n{include}")
    == "[t]\na = 1\n\n# why\n\n{include}"
}

fn moved_among_includes(text: Str) -> Text {
  outcome("includes repeats", "rename [s] a to [t] a", text)
}

test moved_among_includes {
  "[s]\na=1\n[t]\nb=1\n!include x\nc=1" => "[s]\n[t]\nb=1\na=1\n!include x\nc=1"
  "[t]\nb=1\n!include x\n[s]\na=1"      => "[t]\nb=1\n!include x\na=1\n\n[s]"
  "[s]\n!include x\na=1"                => "[s]\n!include x\n\n[t]\na=1"
  "[s]\na=1\n!include x"                => "[t]\na=1\n\n[s]\n!include x"
  "[s]\na=1\n!include x\na=2\n[t]"      => "[t]\na=1\n\n[s]\n!include x\n[t]\na=2"
}

test "an old default goes above every include line, and their comments" {
  rest = each("", "b = 1\n", "[s]\nb = 1\n")
  header = each("[s]", "[t]")
  text = outcome("includes", "default [s] a from 1 to 2", "{header}\n# own\n!include x\n{rest}")
  between = if header == "[s]" { "" } else { "[t]\n" }
  expect text.starts_with("[s]\n# Release 2")
  expect text.ends_with("\na = 1\n\n{between}# own\n!include x\n{rest}")
}

test "a key that arrives above an indented include line is lined up with it" {
  expect outcome("includes indent", "default [s] a from 1 to 2", "[s]\n  !include x")
    .ends_with("\n  a = 1\n\n  !include x")
}

fn merged_among_includes(text: Str) -> Text { outcome("includes", "move [s] to [t]", text) }

test merged_among_includes {
  "[t]\nb=1\n[s]\na=1\n# own\n !include x"       => "[t]\nb=1\na=1\n# own\n !include x"
  "[s]\na=1\n[t]\nb=1\n!include x\nc=1"          => "[t]\nb=1\na=1\n!include x\nc=1"
  "[s]\n!include x\n[t]\nb=1"                    => "[t]\n!include x\n[t]\nb=1"
  "[t]\n[u]\n!include x\n[s]\na=1"               => "[t]\n[u]\n!include x\n[t]\na=1"
  "[t]\n[u]\n!include x\n[s]\n!include y"        => "[t]\n[u]\n!include x\n[t]\n!include y"
  "[t]\na=1\n[u]\nb=1\n[s]\na=1 # c\n!include x" => "[t]\n# c\na=1\n[u]\nb=1\n[t]\n!include x"
}

test "a literal value's quotes and marks are compared, split and removed with it" {
  expect outcome("literal", "rename a to b", "a = 'x'\nb = x").contains("disagree")
  expect outcome("literal", "rename a to b", "a = ; x \nb =; x") == "b =; x"
  expect outcome("literal", "split a at , into b and c", "a = 'x', # y") == "b = 'x'\nc = # y"
  expect outcome("literal", "split a at : into b and c", "a = 'x:80'").contains("quoted phrase")
  expect outcome("literal", "convert a from m to s times 60", "a = 1 # x").contains("plain number")
  expect outcome("literal", "remove a", "a = 1 # settings-release: 9")
    == "{gone}\n# a = 1 # settings-release: 9"
}

test "a flag and a header keep their comments among literal values" {
  expect outcome("literal flags", "move [s] to [t]", "[t]\na\n[s] # why\na # x = y")
    == "[t]\n# x = y\na\n\n# why"
}
