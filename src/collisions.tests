// Tries drawn upgrades, in which keys keep landing on each other, against the plain model.

import ./dialects { Continuation, Dialect }
import ./drafts {
  Drafts, Includes, Margin, Row, Rows, Slot, Step, Steps, playable, releases_of, written,
}
import ./meaning
import ./plain_model { expect_as_modeled, expect_comments_follow, expected, has_to_stop, stands_in }
import ./plain_reader { Seen, opening_of, pairs_in, read_plainly }
import ./reading
import ./report
import ./upgrade
import ./values { Value }

test "an upgrade stops exactly when it has to, and otherwise loses nothing" (
  rows: Rows,
  drawn: Steps,
) {
  text = written(rows)
  steps = playable(drawn)
  releases = releases_of(steps)
  pairs = expected(pairs_in(read_plainly(text)), steps) else {
    expect report.describe(reading.parse(text), releases) fails report.Stopped { .. }
    expect upgrade.through(text, releases) fails meaning.Obstacle(_)
    return
  }

  expect report.describe(reading.parse(text), releases) succeeds
  upgraded = upgrade.through(text, releases)
  expect reading.parse(upgraded).values()
    == Map.of(pairs, pair => (pair.slot.name(), List.filled(1, Value.text(pair.value))))

  for number in 0..rows.size {
    expect upgraded.count("# note {number}.") == text.count("# note {number}.")
  }

  expect_comments_follow(text, steps, upgraded)
}

// Whether a step is about this line.
fn Step.touches(self, line: Seen) -> Bool {
  match self {
    :rename(slot, _) | :split(slot, _, _) | :double(slot, _) | :remove(slot) => line.owner == slot
    :move(from) => line.group == from
    :new_default(_, _) => false
  }
}

// Gives each line its own number of trailing blanks, so that no two are alike, and none is like a
// line that an upgrade adds. The bits of `endings` choose between LF and CR LF.
fn told_apart(text: Str, endings: u32) -> List<Text> {
  lines = text.lines()
  List.filled_by(lines.size, at => {
    "{lines[at]}{" ".repeat(at + 1)}{if ((endings >> at) & 1) == 1 { "\r\n" } else { "\n" }}"
  })
}

// The lines of the upgraded text, each with its ending, or none if the upgrade has to stop.
fn upgraded_lines(rows: [Row], lines: [Text], steps: [Step]) -> List<Text>? {
  if has_to_stop(written(rows), steps) { return none }
  upgrade.through(lines.join(""), releases_of(steps)).split_inclusive('\n').map(line => copy line)
}

test "lines that no change is about keep their text, their endings and their order" (
  rows: Rows,
  drawn: Steps,
  endings: u32,
) {
  steps = playable(drawn)
  lines = told_apart(written(rows), endings)
  after = upgraded_lines(rows, lines, steps) else return
  var untouched = List<Text>()
  for at, line in read_plainly(lines.join("")) {
    if not line.text.is_blank() and not steps.any(step => step.touches(line)) {
      untouched.push(lines[at])
    }
  }

  expect after.filter(line => untouched.has(line)) == untouched
}

test "blank lines come and go only next to an edit" (rows: Rows, step: Step, endings: u32) {
  if step.line() is none { return }
  lines = told_apart("# settings-release: 0\n" + written(rows) + "# end", endings)
  after = upgraded_lines(rows, lines, [step]) else return
  seen = read_plainly(lines.join(""))
  var start = 0
  for end in 1..lines.size {
    if lines[end].is_blank() { continue }
    if not step.touches(seen[start]) and not step.touches(seen[end]) {
      from = if start == 0 { 0 } else { after.find(lines[start]) else panic("a line is lost") }
      between = after[from + 1..after.find(lines[end]) else panic("a line is lost")]
      hers = lines[start + 1..end]
      has_addition = between.any(line => not line.is_blank())
      expect between.filter(line => not has_addition or hers.has(line)) == hers
    }

    start = end
  }
}

test "a byte-order mark and a missing final newline are kept, and change nothing else" (
  rows: Rows,
  drawn: Steps,
) {
  text = written(rows)
  steps = playable(drawn)
  if has_to_stop(text, steps) { return }
  releases = releases_of(steps)
  upgraded = upgrade.through(text, releases)
  expect upgrade.through("\u{feff}{text}", releases) == "\u{feff}{upgraded}"

  // Each release is compared by itself, since it drops any blank lines that it leaves at the end.
  var unended: Text = text.trim_end()
  if unended.is_empty() { return }
  for release in releases {
    next = upgrade.through(unended, [release])
    expect next == upgrade.through("{unended}\n", [release]).trim_end()
    unended = next
  }
}

// Drawn files seldom have this shape, so it's tried with every margin.
test "a comment between two keys goes with the one that it seems to belong to" {
  rows: List<Row> = [
    :setting(:a, 1, none, each(Margin.all), true),
    :comment(each(Margin.all)),
    :setting(:b, 1, none, :flush, false),
    :header(:red, false),
    :setting(:b, 1, none, each(Margin.all), true),
  ]

  text = written(rows)
  step = Step.rename(Slot { group: none, word: :a }, Slot { group: :red, word: :a })
  expect_comments_follow(text, [step], upgrade.through(text, releases_of([step])))
}

// The keys that the report says she had already set.
fn to_check(text: Str, steps: [Step]) -> Set<Text> {
  Set.of(report.describe(reading.parse(text), releases_of(steps)).filter_map(line => {
    (name, rest) = (try line.cut_text(": check ").1).cut_text(": you had already set it")
    copy (try rest).cut(',').0.strip_prefix(" as ") else copy name
  }))
}

test "she's asked to check each replacement that she set without its old key" (
  rows: Rows,
  step: Step,
) {
  text = written(rows)
  if step.line() is none or has_to_stop(text, [step]) { return }
  start = pairs_in(read_plainly(text))
  alone = start.filter(pair => stands_in(step, pair.slot, start))
  expect to_check(text, [step]) == Set.of(alone.map(pair => "{pair.slot.name()}"))
}

test "she's never told that she set a key that isn't in her file" (rows: Rows, drawn: Steps) {
  text = written(rows)
  steps = playable(drawn)
  if has_to_stop(text, steps) { return }
  hers = pairs_in(read_plainly(text)).map(pair => "{pair.slot.name()}")
  expect Set.of(hers).has_all(to_check(text, steps))
}

test "she's told to delete one of two settings exactly if both are in her file" (
  rows: Rows,
  drawn: Steps,
) {
  releases = releases_of(drawn)
  _ = report.describe(reading.parse(written(rows)), releases) catch report.Stopped(stopped) {
    expect stopped.explanation.contains("delete") == (stopped.explanation.count("\n  line ") == 2)
  }
}

test "opening lines stay first, and no key's comment becomes one, wherever the stamp is" (
  rows: Rows,
  drawn: Steps,
  stamp_at: u8?,
) {
  plain = written(rows)
  steps = playable(drawn)
  if has_to_stop(plain, steps) { return }

  // Every comment would be an opening line if it came first.
  var lines = (each("", "#!/bin/prog \r\n") + plain.replace(".", ". -*-")).split_inclusive('\n')
    .map(line => copy line)
  if stamp_at is some(at) {
    lines.insert(Int(at) % (lines.size + 1), "# settings-release: 0\n")
  }

  text = lines.join("")
  releases = releases_of(steps)
  upgraded = upgrade.through(text, releases)
  expect upgraded.starts_with(opening_of(text))
  expect stamp_at is not none or upgraded.starts_with("{opening_of(text)}# settings-release: ")
  expect_comments_follow(text, steps, upgraded)
  expect upgrade.through("\u{feff}{text}", releases) == "\u{feff}{upgraded}"
}

// Drawn files seldom have this shape, so it's tried with every way for the first key to go.
test "a comment that moves up to the top stays with its key" {
  first = Slot { group: none, word: :a }
  second = Slot { group: none, word: :b }
  away = Slot { group: :red, word: :a }
  steps: List<Step> = [
    each(Step.rename(first, away), :rename(first, second), :double(first, away), :remove(first)),
    :rename(second, Slot { group: :blue, word: :b }),
  ]

  top = each("", "#!/bin/prog\n")
  text = "{top}a=1{each("", " # note 0. -*-")}\n# note 1. -*-\nb=1\n# settings-release: 0\n"
  upgraded = upgrade.through(text, releases_of(steps))
  expect upgraded.starts_with(top)
  expect_comments_follow(text, steps, upgraded)
}

test "every dialect keeps its values, their order, their comments and its include lines" (
  drafts: Drafts,
  includes: Includes,
  drawn: Steps,
) {
  set_time_limit(120s)
  continuations: List<Continuation?> = [none, :backslash, :indent]
  plain = Dialect { has_repeats: true, has_flags: true, continuation: continuations[each(0..3)] }
  including = Dialect { ..plain, has_includes: true }

  // With `each` here too, these would share out the runs, and each would get a third as many files.
  for dialect in [plain, including, Dialect { ..including, is_literal: true }] {
    text = written(drafts.map(draft => draft.0), dialect, drafts.map(draft => draft.1), includes)
    expect_as_modeled(dialect, text, drawn)
  }
}

test "each line is a key or more of a value, by however many backslashes end the one above" {
  dialect = Dialect { has_repeats: true, continuation: :backslash }
  (first, second) = (`\`.repeat(each(0..=4)), `\`.repeat(each(0..=4)))
  text = "a={each("", `\x`)}{first}\n{each("", "# note 0.\\\n")}b=1{second}\na=2\n"
  a = Slot { group: none, word: :a }
  b = Slot { ..a, word: :b }
  step = each(Step.remove(a), :rename(b, Slot { ..b, group: :red }), :new_default(b, 2))
  expect_as_modeled(dialect, text, [step])
}

// Drawn files seldom have these shapes, so they're tried with margins of every relative depth.
test "no key or header joins an indented value when the lines between them go" {
  margins: List<Str> = ["", "      ", "\t", "\t "]
  (top, middle, low) = (margins[each(0..4)], margins[each(0..4)], margins[each(0..4)])
  b = Slot { group: none, word: :b }
  (text, step) = each(
    ("{top}a=1\n{middle}b=1\n{low}a=2\n", Step.remove(b)),
    ("{top}a=1\n[red]\n{middle}b=1\n{low}[blue]\n", Step.move(:red)),
    ("[blue]\n{top}[red]\n{middle}a=1\n[red]\n{low}a=2\n", Step.move(:red)),
    ("{top}b=1\n{middle}b=2\n[red]\n{low}[blue]\n", Step.rename(b, Slot { ..b, group: :red })),
  )

  expect_as_modeled(Dialect { has_repeats: true, continuation: :indent }, text, [step])
}

// Drawn files seldom have an include line just where a change would pass it.
test "no change takes a key past an include line, in any file of four lines" {
  lines: List<Str> = ["[red]\n", "[blue]\n", "a=1\n", "!include x\n"]
  var text = ""
  for _ in 0..4 { text.add(lines[each(0..4)]) }
  red = Slot { group: :red, word: :a }
  top = Slot { ..red, group: none }
  steps: List<Step> = [
    :move(:red),
    :rename(red, Slot { ..red, group: :blue }),
    :rename(red, top),
    :rename(top, red),
    :new_default(red, 1),
  ]

  for step in steps {
    expect_as_modeled(Dialect { has_repeats: true, has_includes: true }, text, [step])
  }
}
