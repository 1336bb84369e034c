// Reads a list of changes. README.md describes its format.

import big { Nat }
import ./changes { Change, Conversion, History, Move, NewDefault, Release, Split, are_distinct }
import ./dialects { Continuation, Dialect }
import ./document { Unreadable }
import ./ordering
import ./scaling { Factor }
import ./splitting { Cuts }
import ./syntax
import ./values { Name }
import ./words { Mistake, Words }

// The history has at least one release.
pub fn parse(text: Str) -> History {
  claim if succeeds { are_distinct(result.releases) }

  var dialect = Dialect {}, releases = List<Release>()
  for index, line in text.trim_prefix(document.byte_order_mark).lines() {
    add_line(edit dialect, edit releases, line) catch mistake {
      fail Unreadable { line_number: index + 1, problem: mistake.problem }
    }
  }

  if releases.is_empty() {
    fail Unreadable { line_number: 1, problem: "no release is listed" }
  }

  History { dialect, releases }
}

fn add_line(edit dialect: Dialect, edit releases: List<Release>, line: Str) {
  claim if are_distinct(old releases) { are_distinct(releases) }

  // Words from this line end up in the settings file, where such a character could break a line.
  if line.replace("\t", "").has_controls() {
    fail Mistake { problem: "the line has a control character" }
  }

  var reader = Words(line)
  if reader.is_at_end() { return }
  if reader.skip("release") {
    name = reader.text("the release's name")
    if name.is_empty() or name != syntax.trim(name) {
      fail Mistake { problem: "a release's name can't be empty, or start or end with a blank" }
    }

    if releases.any(release => release.name == name) {
      fail Mistake { problem: "release {name} is listed twice" }
    }

    releases.push(Release { name })
  } else if reader.skip("allow") {
    if not releases.is_empty() {
      fail Mistake { problem: "`allow` has to come before the first `release`" }
    }

    read_allowance(edit reader, edit dialect)
  } else {
    edit release = releases.last() else fail reader.expected("`release`")
    change = read_change(edit reader)
    if ordering.problem(release.changes, change) is some(problem) { fail Mistake { problem } }
    release.changes.push(change)
  }

  reader.finish()
}

fn read_allowance(edit reader: Words, edit dialect: Dialect) {
  if reader.skip("repeats") {
    dialect.has_repeats = true
  } else if reader.skip("flags") {
    dialect.has_flags = true
  } else if reader.skip("includes") {
    dialect.has_includes = true
  } else if reader.skip("literal") {
    dialect.is_literal = true
  } else if reader.skip("backslash") {
    allow_continuation(edit dialect, :backslash)
  } else if reader.skip("indent") {
    allow_continuation(edit dialect, :indent)
  } else {
    fail reader.expected("`repeats`, `flags`, `includes`, `literal`, `backslash` or `indent`")
  }
}

fn allow_continuation(edit dialect: Dialect, continuation: Continuation) {
  if dialect.continuation is some(other) and other != continuation {
    fail Mistake { problem: "`allow backslash` and `allow indent` can't be combined" }
  }

  dialect.continuation = continuation
}

fn read_change(edit reader: Words) -> Change {
  if reader.skip("rename") { return read_rename(edit reader) }
  if reader.skip("move") { return read_move(edit reader) }
  if reader.skip("split") { return read_split(edit reader) }
  if reader.skip("convert") { return read_conversion(edit reader) }
  if reader.skip("default") { return read_default(edit reader) }
  if reader.skip("remove") { return read_removal(edit reader) }
  fail reader.expected("`release` or a change")
}

fn read_rename(edit reader: Words) -> Change {
  source = reader.name()
  reader.keyword("to")
  target = reader.name(source.section)
  if target == source { fail Mistake { problem: "{source} is renamed to itself" } }
  :replace(source, :rename(target))
}

fn read_move(edit reader: Words) -> Change {
  from = reader.section()
  reader.keyword("to")
  to = reader.section()
  if from == to { fail Mistake { problem: "[{from}] is moved to itself" } }
  :move(Move { from, to })
}

fn read_split(edit reader: Words) -> Change {
  source = reader.name()
  reader.keyword("at")
  cuts: Cuts = if reader.skip("first") {
    :first
  } else if reader.skip("last") {
    :last
  } else {
    :all
  }

  separator = reader.text("a separator")
  if separator.is_empty() { fail Mistake { problem: "the separator is empty" } }

  reader.keyword("into")
  var targets = List<Name>()
  targets.push(reader.listed_name(source.section))
  reader.keyword("and")
  loop {
    target = reader.listed_name(source.section)
    if targets.has(target) { fail Mistake { problem: "{target} is given two parts" } }
    targets.push(target)
    if not reader.skip("and") { break }
  }

  :replace(source, :split(Split { separator, cuts, targets }))
}

fn read_conversion(edit reader: Words) -> Change {
  source = reader.name()
  target = if reader.skip("into") { reader.name(source.section) } else { source }
  reader.keyword("from")
  old_unit = reader.text("the old unit")
  reader.keyword("to")
  new_unit = reader.text("the new unit")
  factor = read_factor(edit reader)
  is_whole = reader.skip("whole")

  var exceptions = List<Text>()
  var has_more = reader.skip("except")
  while has_more {
    exceptions.push(reader.listed_text("a value"))
    has_more = reader.skip("and")
  }

  :replace(source, :convert(Conversion {
    target,
    old_unit,
    new_unit,
    factor,
    is_whole,
    exceptions,
  }))
}

// `times N`, `divided by N` or both.
fn read_factor(edit reader: Words) -> Factor {
  has_times = reader.skip("times")
  times = if has_times { read_positive(edit reader) } else { Nat.from_u64(1) }
  if reader.skip("divided") {
    reader.keyword("by")
    return Factor { times, divided_by: read_positive(edit reader) }
  }

  if not has_times { fail reader.expected("`times` or `divided by`") }
  Factor { times, divided_by: Nat.from_u64(1) }
}

fn read_positive(edit reader: Words) -> Nat {
  word = reader.text("a number")
  if scaling.read_digits(word) is some(number) and not number.is_zero() { return number }
  fail Mistake { problem: "expected a whole number above 0, but found `{word}`" }
}

fn read_default(edit reader: Words) -> Change {
  name = reader.name()
  reader.keyword("from")
  before = reader.text("the old default")
  reader.keyword("to")
  after = reader.text("the new default")
  if before == after {
    fail Mistake { problem: "the old and new defaults are the same" }
  }

  :new_default(NewDefault { name, before, after, reason: read_reason(edit reader) })
}

fn read_removal(edit reader: Words) -> Change {
  name = reader.name()
  :remove(name, read_reason(edit reader))
}

fn read_reason(edit reader: Words) -> Text? {
  if reader.skip("because") { reader.text("a reason") } else { none }
}
