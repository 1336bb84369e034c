// Whole upgrades of the files that each `allow` line admits.

import ./change_list
import ./document
import ./report
import ./upgrade

// The upgraded text without its new stamp, or else why it's refused or stopped. `allowed` has a
// word for each `allow` line.
fn outcome(allowed: Str, changes: Str, text: Str) -> Text {
  allow_lines = allowed.words().map(word => "allow {word}\n").join("")
  history = change_list.parse("{allow_lines}release 2\n{changes}")
  file = document.parse(text, history.dialect) catch e {
    return "line {e.line_number}: {e.problem}"
  }

  _ = report.describe(file, history.releases) catch e { return e.explanation }
  upgrade.through(text, history.releases, history.dialect).trim_prefix("# settings-release: 2\n\n")
}

const gone = "# Release 2 no longer has this setting."

test "a key's occurrences keep their order across headers, duplicates included" {
  text = "[s]\na = 2\n\na = 1\n\n[u]\n[s]\n  # last\n  a = 2\n"
  expect outcome("repeats", "rename [s] a to b", text) == text.replace("a =", "b =")
  expect outcome("repeats", "rename [s] a to [t] b", text)
    == "[s]\n\n[u]\n[s]\n\n[t]\nb = 2\nb = 1\n\n# last\nb = 2\n"
  expect outcome("repeats", "remove [s] a", text)
    == "[s]\n{gone}\n# a = 2\n\n{gone}\n# a = 1\n\n[u]\n[s]\n  # last\n  {gone}\n  # a = 2\n"
}

test "if two lists agree, each occurrence's comments go above the matching one" {
  text = "[t]\na = 1\na = '1' # kept\n[s]\n# first\na = 1\na = 1 # second\n"
  merged = "[t]\n# first\na = 1\n# second\na = '1' # kept\n"
  expect outcome("repeats", "move [s] to [t]", text) == merged
  expect outcome("repeats", "rename [s] a to [t] a", text) == "{merged}[s]\n"
}

test "a list disagrees with a longer or a shorter one" {
  change =
    each("move [s] to [t]", "move [t] to [s]", "rename [s] a to [t] a", "rename [t] a to [s] a")
  expect outcome("repeats", change, "[s]\na = 1\n[t]\na = 1\na = 1").count("\n  line ") == 3
}

test "an occurrence that can't be split or converted is named by its own line" {
  (change, good) =
    each(("split a at : into b and c", "1:2"), ("convert a from m to s times 60", "1"))
  stop = outcome("repeats", "rename z to a\nrelease 3\n{change}", "z = {good}\nz = x\nz = y")
  expect stop.contains("\n  line 2: z = x, which gives a = x\n") and stop.count("line ") == 1
}

test "a repeated key is counted once" {
  history = change_list.parse("allow repeats\nrelease 2\nmove [s] to [t]")
  expect report.describe(document.parse("[s]\na = 1\na = 2", history.dialect), history.releases)
    == ["2: moved 1 key from [s] to [t]"]
}

const unexpected = "line 1: expected `key = value`, `[section]` or a comment"

test "a refusal names `allow flags` only if that would admit the line" {
  flag = each("a", " Skip_it-2.0 ", "a\t; x", "a # x = y")
  expect outcome("flags", "", flag) == flag
  expect outcome("repeats", "", flag)
    == "{unexpected}. If your program takes flags, put `allow flags` at the top of the list of changes"
  expect outcome(each("", "flags"), "", each("a b", "a#x", "é", "!include", "a # x\ry"))
    == unexpected
  expect outcome("flags", "", "a\na").contains("`allow repeats`")
}

test "a flag is moved, merged and removed like any key" {
  text = "[s]\n# why\na  # how\n[t]\n b\n"
  expect outcome("flags", "move [s] to [t]", text) == "[t]\n b\n\n # why\n a  # how\n"
  expect outcome("flags", "rename [s] a to [t] b", text) == "[s]\n[t]\n # why\n # how\n b\n"
  expect outcome("flags", "remove [s] a", text) == "[s]\n# why\n# how\n{gone}\n# a\n\n[t]\n b\n"
}

test "an old default that's written next to a flag has its `=`" {
  expect outcome("flags", "default b from 1 to 2", "a").ends_with("\nb = 1")
}

test "a flag can't take a name that no flag can have, though a value can" {
  key = each("b c", "é", "b/c")
  expect outcome("flags repeats", "rename a to '{key}'", "a = 1\na")
    .contains("a flag can't be renamed to {key}\n  line 2: a\n")
}

test "a flag is never split or converted" {
  change = each("split a at : into b and c", "convert a from m to s times 60 except ''")
  expect outcome("flags", change, "\na").contains("no value to split or convert\n  line 2: a\n")
}
