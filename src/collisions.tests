// Tries upgrades with so few names that keys keep landing on each other, in untidy files. A plain
// list of settings says whether each one has to stop, and what it has to leave. A plain reader says
// which key has each comment.

import ./change_list
import ./changes { Release }
import ./dialects { Continuation, Dialect }
import ./document
import ./layout
import ./meaning
import ./reading
import ./report
import ./stops { Stop }
import ./upgrade
import ./values { Name, Value }

type Group = red | blue
type Word = a | b
type Digit = Int where 1 <= it <= 2

table Margin    | spelling: Str {
  flush         | ""
  one_space     | " "
  two_spaces    | "  "
  four_spaces   | "    "
  nine_spaces   | "         "
  tab           | "\t"
  two_tabs      | "\t\t"
  space_and_tab | " \t"
}

data Slot { group: Group?, word: Word }

// A flag's value is "flag", and a continued value has line breaks.
data Pair { slot: Slot, value: Text, includes_above: Int = 0 }

type Row =
  | blank
  | comment(Margin)
  | header(Group, has_comment: Bool)
  | setting(Word, Digit, second: Digit?, Margin, has_comment: Bool)

type Step =
  | rename(Slot, Slot)
  | move(Group)
  | split(Slot, Slot, Slot)
  | double(Slot, Slot)
  | new_default(Slot, Digit)
  | remove(Slot)

fn Slot.spelled(self) -> Text { "[{@group?.name else ""}] {@word.name}" }

fn Slot.name(self) -> Name { Name { section: @group?.name else "", key: @word.name } }

fn other(group: Group) -> Group {
  if group is :red { :blue } else { :red }
}

// What a drawn setting is made into, if the dialect has that.
type Form = plain | flag | continued(List<Among>, Margin, Looks)
type Among = blank | comment(Margin)

table Looks | spelling: Str {
  word      | "x # y"
  key       | "a=1"
  header    | "[red]"
}

// Which row each include line goes above, and its margin.
type Includes = List<(u8, Margin)> where it.size <= 4

// A file of these rows, with as much of the rest as the dialect allows. Each comment has its row's
// number. Under `allow indent`, a row that's deeper than a key continues that one's value too.
fn written(
  rows: [Row],
  dialect: Dialect = Dialect {},
  forms: [Form] = [],
  includes: [(u8, Margin)] = [],
) -> Text {
  var text = "", slots = List<Slot>()
  var group: Group? = none
  for number, row in rows {
    for serial, (at, margin) in includes {
      if dialect.has_includes and Int(at) % rows.size == number {
        text.add("{margin.spelling}!include a={serial} ;x\n")
      }
    }

    comment = " # note {number}."
    match row {
      :blank => text.add("\n")
      :comment(margin) => text.add("{margin.spelling}{comment.trim()}\n")
      :header(next, has_comment) => {
        group = next
        text.add("[{next.name}]{if has_comment { comment } else { "" }}\n")
      }
      :setting(word, first, second, margin, has_comment) => {
        if not dialect.has_repeats and slots.has(Slot { group, word }) { continue }
        slots.push(Slot { group, word })
        value = if second is some(digit) { "{first}:{digit}" } else { "{first}" }
        tail = if has_comment { comment } else { "" }
        text.add(margin.spelling + word.name)
        text.add(match forms.get(number) else Form.plain {
          :flag if dialect.has_flags => "{tail}\n"
          :continued(among, deeper, looks) if dialect.continuation is some(continuation) => {
            (mark, lead) = if continuation is :backslash {
              ("\\", "")
            } else {
              ("", "{margin.spelling} ")
            }

            "={value}{mark}\n{lines_among(among, number, continuation)}"
              + "{lead}{deeper.spelling}{looks.spelling}\n"
          }
          else => "={value}{tail}\n"
        })
      }
    }
  }

  text
}

fn lines_among(lines: [Among], number: Int, continuation: Continuation) -> Text {
  var text = ""
  for at, among in lines {
    match among {
      :blank => if continuation is :indent { text.add("\n") }
      :comment(margin) => text.add("{margin.spelling}# note {number}-{at}.\n")
    }
  }

  text
}

fn Step.line(self) -> Text? {
  match self {
    :rename(from, to) if from != to => "rename {from.spelled()} to {to.spelled()}"
    :move(from) => "move [{from.name}] to [{other(from).name}]"
    :split(from, first, second) if first != second => {
      "split {from.spelled()} at : into {first.spelled()} and {second.spelled()}"
    }
    :double(from, to) => "convert {from.spelled()} into {to.spelled()} from pairs to socks times 2"
    :new_default(slot, digit) => "default {slot.spelled()} from {digit} to 9"
    :remove(slot) => "remove {slot.spelled()}"
    else => none
  }
}

// What a step makes of one setting, or none if its value doesn't suit the step.
fn Step.images(self, pair: Pair) -> List<Pair>? {
  match self {
    :rename(from, slot) if pair.slot == from => [Pair { ..pair, slot }]
    :move(from) if pair.slot.group == from => {
      [Pair { ..pair, slot: Slot { ..pair.slot, group: other(from) } }]
    }
    :split(from, first, second) if pair.slot == from => {
      if pair.value.has('\n') { return none }
      (left, right) = pair.value.cut(':')
      [Pair { ..pair, slot: first, value: left }, Pair { ..pair, slot: second, value: try right }]
    }
    :double(from, slot) if pair.slot == from => [
      Pair { ..pair, slot, value: "{2 * try pair.value.to_int()}" },
    ]
    :remove(slot) if pair.slot == slot => []
    else => [pair]
  }
}

// The settings after these steps, or none if the upgrade has to stop.
fn expected(start: [Pair], steps: [Step]) -> List<Pair>? {
  var pairs = copy start
  for step in steps {
    // The values that each key gets from each old one.
    var lists = Map<Slot, Map<Slot, List<Pair>>>()
    for pair in pairs {
      for image in try step.images(pair) {
        lists.get_or_insert(image.slot, Map()).get_or_insert(pair.slot, []).push(image)
      }
    }

    var next = List<Pair>()
    for _, by_source in lists {
      offers = by_source.values()
      if offers.any(offer => offer != offers[0]) { return none }
      next.extend(offers[0])
    }

    if step is :new_default(slot, digit) and not next.any(pair => pair.slot == slot) {
      next.push(Pair { slot, value: "{digit}" })
    }

    pairs = next
  }

  pairs
}

// The steps that a list of changes can have.
fn playable(drawn: [Step]) -> List<Step> { drawn.filter(step => step.line() is not none) }

fn has_to_stop(text: Str, steps: [Step]) -> Bool {
  expected(pairs_in(read_plainly(text)), steps) is none
}

fn releases_of(steps: [Step]) -> List<Release> {
  var history = "release first\n"
  for number, line in steps.filter_map(step => step.line()) {
    history.add("release {number}\n{line}\n")
  }

  change_list.parse(history).releases
}

// A line, with its section, the key that it sets or is a comment on, and its share of that key's
// value. The comments above a header count as part of its section.
data Seen {
  text: Text,
  group: Group?,
  owner: Slot? = none,
  occurrence: Int = 0,
  value: Text? = none,
  is_header: Bool = false,
  is_include: Bool = false,
  comments: List<Text> = [],  // an include line's own
}

// The blanks that an editor shows before a line.
fn shown_margin(line: Str, tab_width: Int) -> Text {
  var shown = ""
  for blank in line[..line.size - line.trim_start().size].bytes {
    shown.push(' ')
    while blank == '\t' and shown.size % tab_width != 0 { shown.push(' ') }
  }

  shown
}

fn looks_deeper(line: Str, than: Str) -> Bool {
  [4, 8].all(width => shown_margin(line, width).starts_with(shown_margin(than, width) + " "))
}

// The opening lines of a text, with their endings.
fn opening_of(text: Str) -> Text {
  var opening = ""
  for at, line in text.split_inclusive('\n') {
    is_coding = line.trim().starts_with("#") and line.contains("-*-")
    if at == 0 and (line.starts_with("#!") or is_coding) { opening.add(line) }
    if at == 1 and text.starts_with("#!") and is_coding { opening.add(line) }
  }

  opening
}

// Whether `line`, which is no comment, goes on with the value that runs from `key` to `last`.
fn goes_on(dialect: Dialect, key: Str, last: Str, line: Str) -> Bool {
  match dialect.continuation {
    some(:backslash) => last.replace(`\\`, "").ends_with(`\`)  // A pair is one escaped backslash.
    some(:indent) => not line.is_blank() and looks_deeper(line, key)
    none => false
  }
}

// Reads a text by README.md's rules on who owns a line.
fn read_plainly(text: Str, dialect: Dialect = Dialect {}) -> List<Seen> {
  var seen = List<Seen>(), first_waiting = 0, counts = Map<Slot, Int>()
  var group: Group? = none
  var open: Seen? = none        // a key whose comment may go on below it
  var span: (Int, Int)? = none  // the first and last lines of the latest value
  opening_count = opening_of(text).lines().size
  for at, line in text.lines() {
    body = line.trim()
    if not body.starts_with("#")
        and span is some((first, last))
        and goes_on(dialect, seen[first].text, seen[last].text, line) {
      key = copy seen[first]
      seen[first].value = key.text.cut('=').1?.trim()
      for edit among in seen[last + 1..] { among = Seen { ..key, text: among.text, value: none } }
      seen.push(Seen { ..key, text: line, value: body })
      open = key
      span = (first, at)
      first_waiting = seen.size
      continue
    }

    is_comment =
      at >= opening_count and body.starts_with("#") and not body.contains("settings-release")
    if is_comment and open is some(key) and looks_deeper(line, key.text) {
      seen.push(Seen { ..key, text: line, value: none })
      first_waiting = seen.size
      continue
    }

    open = none
    seen.push(Seen { text: line, group })
    if is_comment { continue }
    is_literal = dialect.is_literal and body.cut('#').0.has('=')
    (name, value) = (if is_literal { body } else { body.cut('#').0 }).cut('=')
    if body.starts_with("!include") {
      seen[at].is_include = true
      seen[at].comments = seen[first_waiting..at].map(own => own.text)
      span = none
    } else if body.strip_prefix("[") is some(rest) {
      seen[at].is_header = true
      group = Group.from_name(rest.cut(']').0)
      span = none
      for edit own in seen[first_waiting..] { own.group = group }
    } else if Word.from_name(name.trim()) is some(word) {
      slot = Slot { group, word }
      for edit own in seen[first_waiting..] {
        own.owner = slot
        own.occurrence = counts.get(slot) else 0
      }

      counts.increment(slot)
      seen[at].value = value?.trim() else "flag"
      span = (at, at)
      if body.has('#') and not is_literal { open = seen[at] }
    }

    first_waiting = seen.size
  }

  seen
}

// The key that has this one's comments after a step.
fn Step.heir(self, slot: Slot) -> Slot? {
  match self {
    :rename(from, to) | :double(from, to) if slot == from => to
    :move(from) if slot.group == from => Slot { ..slot, group: other(from) }
    :split(from, first, second) if slot == from and second != from => first
    :remove(gone) if slot == gone => none
    else => slot
  }
}

type Rows = List<Row> where it.size <= 20
type Steps = List<Step> where it.size <= 6

test "an upgrade stops exactly when it has to, and otherwise loses nothing" (
  rows: Rows,
  drawn: Steps,
) {
  text = written(rows)
  steps = playable(drawn)
  releases = releases_of(steps)
  pairs = expected(pairs_in(read_plainly(text)), steps) else {
    expect report.describe(reading.parse(text), releases) fails report.Stopped { .. }
    expect upgrade.through(text, releases) fails meaning.Obstacle(_)
    return
  }

  expect report.describe(reading.parse(text), releases) succeeds
  upgraded = upgrade.through(text, releases)
  expect reading.parse(upgraded).values()
    == Map.of(pairs, pair => (pair.slot.name(), List.filled(1, Value.text(pair.value))))

  for number in 0..rows.size {
    expect upgraded.count("# note {number}.") == text.count("# note {number}.")
  }

  expect_comments_follow(text, steps, upgraded)
}

// Whether a step is about this line.
fn Step.touches(self, line: Seen) -> Bool {
  match self {
    :rename(slot, _) | :split(slot, _, _) | :double(slot, _) | :remove(slot) => line.owner == slot
    :move(from) => line.group == from
    :new_default(_, _) => false
  }
}

// Gives each line its own number of trailing blanks, so that no two are alike, and none is like a
// line that an upgrade adds. The bits of `endings` choose between LF and CR LF.
fn told_apart(text: Str, endings: u32) -> List<Text> {
  lines = text.lines()
  List.filled_by(lines.size, at => {
    "{lines[at]}{" ".repeat(at + 1)}{if ((endings >> at) & 1) == 1 { "\r\n" } else { "\n" }}"
  })
}

// The lines of the upgraded text, each with its ending, or none if the upgrade has to stop.
fn upgraded_lines(rows: [Row], lines: [Text], steps: [Step]) -> List<Text>? {
  if has_to_stop(written(rows), steps) { return none }
  upgrade.through(lines.join(""), releases_of(steps)).split_inclusive('\n').map(line => copy line)
}

test "lines that no change is about keep their text, their endings and their order" (
  rows: Rows,
  drawn: Steps,
  endings: u32,
) {
  steps = playable(drawn)
  lines = told_apart(written(rows), endings)
  after = upgraded_lines(rows, lines, steps) else return
  var untouched = List<Text>()
  for at, line in read_plainly(lines.join("")) {
    if not line.text.is_blank() and not steps.any(step => step.touches(line)) {
      untouched.push(lines[at])
    }
  }

  expect after.filter(line => untouched.has(line)) == untouched
}

test "blank lines come and go only next to an edit" (rows: Rows, step: Step, endings: u32) {
  if step.line() is none { return }
  lines = told_apart("# settings-release: 0\n" + written(rows) + "# end", endings)
  after = upgraded_lines(rows, lines, [step]) else return
  seen = read_plainly(lines.join(""))
  var start = 0
  for end in 1..lines.size {
    if lines[end].is_blank() { continue }
    if not step.touches(seen[start]) and not step.touches(seen[end]) {
      from = if start == 0 { 0 } else { after.find(lines[start]) else panic("a line is lost") }
      between = after[from + 1..after.find(lines[end]) else panic("a line is lost")]
      hers = lines[start + 1..end]
      has_addition = between.any(line => not line.is_blank())
      expect between.filter(line => not has_addition or hers.has(line)) == hers
    }

    start = end
  }
}

test "a byte-order mark and a missing final newline are kept, and change nothing else" (
  rows: Rows,
  drawn: Steps,
) {
  text = written(rows)
  steps = playable(drawn)
  if has_to_stop(text, steps) { return }
  releases = releases_of(steps)
  upgraded = upgrade.through(text, releases)
  expect upgrade.through("\u{feff}{text}", releases) == "\u{feff}{upgraded}"

  // Each release is compared by itself, since it drops any blank lines that it leaves at the end.
  var unended: Text = text.trim_end()
  if unended.is_empty() { return }
  for release in releases {
    next = upgrade.through(unended, [release])
    expect next == upgrade.through("{unended}\n", [release]).trim_end()
    unended = next
  }
}

// Drawn files seldom have this shape, so it's tried with every margin.
test "a comment between two keys goes with the one that it seems to belong to" {
  rows: List<Row> = [
    :setting(:a, 1, none, each(Margin.all), true),
    :comment(each(Margin.all)),
    :setting(:b, 1, none, :flush, false),
    :header(:red, false),
    :setting(:b, 1, none, each(Margin.all), true),
  ]

  text = written(rows)
  step = Step.rename(Slot { group: none, word: :a }, Slot { group: :red, word: :a })
  expect_comments_follow(text, [step], upgrade.through(text, releases_of([step])))
}

// Whether a step would give this key its value, had she set another that she hasn't.
fn Step.stands_in(self, slot: Slot, pairs: [Pair]) -> Bool {
  groups: List<Group?> = [none, :red, :blue]
  unset = groups
    .flat_map(group => Word.all.map(word => Slot { group, word }))
    .filter(source => not pairs.any(pair => pair.slot == source))
  unset.any(source => ["1", "1:1"].any(value => {
    @images(Pair { slot: source, value }) is some(images)
      and images.any(image => image.slot == slot)
  }))
}

// The keys that the report says she had already set.
fn to_check(text: Str, steps: [Step]) -> Set<Text> {
  Set.of(report.describe(reading.parse(text), releases_of(steps)).filter_map(line => {
    (name, rest) = (try line.cut_text(": check ").1).cut_text(": you had already set it")
    copy (try rest).cut(',').0.strip_prefix(" as ") else copy name
  }))
}

test "she's asked to check each replacement that she set without its old key" (
  rows: Rows,
  step: Step,
) {
  text = written(rows)
  if step.line() is none or has_to_stop(text, [step]) { return }
  start = pairs_in(read_plainly(text))
  alone = start.filter(pair => step.stands_in(pair.slot, start))
  expect to_check(text, [step]) == Set.of(alone.map(pair => "{pair.slot.name()}"))
}

test "she's never told that she set a key that isn't in her file" (rows: Rows, drawn: Steps) {
  text = written(rows)
  steps = playable(drawn)
  if has_to_stop(text, steps) { return }
  hers = pairs_in(read_plainly(text)).map(pair => "{pair.slot.name()}")
  expect Set.of(hers).has_all(to_check(text, steps))
}

test "she's told to delete one of two settings exactly if both are in her file" (
  rows: Rows,
  drawn: Steps,
) {
  releases = releases_of(drawn)
  _ = report.describe(reading.parse(written(rows)), releases) catch report.Stopped(stopped) {
    expect stopped.explanation.contains("delete") == (stopped.explanation.count("\n  line ") == 2)
  }
}

test "opening lines stay first, and no key's comment becomes one, wherever the stamp is" (
  rows: Rows,
  drawn: Steps,
  stamp_at: u8?,
) {
  plain = written(rows)
  steps = playable(drawn)
  if has_to_stop(plain, steps) { return }

  // Every comment would be an opening line if it came first.
  var lines = (each("", "#!/bin/prog \r\n") + plain.replace(".", ". -*-")).split_inclusive('\n')
    .map(line => copy line)
  if stamp_at is some(at) {
    lines.insert(Int(at) % (lines.size + 1), "# settings-release: 0\n")
  }

  text = lines.join("")
  releases = releases_of(steps)
  upgraded = upgrade.through(text, releases)
  expect upgraded.starts_with(opening_of(text))
  expect stamp_at is not none or upgraded.starts_with("{opening_of(text)}# settings-release: ")
  expect_comments_follow(text, steps, upgraded)
  expect upgrade.through("\u{feff}{text}", releases) == "\u{feff}{upgraded}"
}

// Drawn files seldom have this shape, so it's tried with every way for the first key to go.
test "a comment that moves up to the top stays with its key" {
  first = Slot { group: none, word: :a }
  second = Slot { group: none, word: :b }
  away = Slot { group: :red, word: :a }
  steps: List<Step> = [
    each(Step.rename(first, away), :rename(first, second), :double(first, away), :remove(first)),
    :rename(second, Slot { group: :blue, word: :b }),
  ]

  top = each("", "#!/bin/prog\n")
  text = "{top}a=1{each("", " # note 0. -*-")}\n# note 1. -*-\nb=1\n# settings-release: 0\n"
  upgraded = upgrade.through(text, releases_of(steps))
  expect upgraded.starts_with(top)
  expect_comments_follow(text, steps, upgraded)
}

type Drafts = List<(Row, Form)> where it.size <= 12

fn pairs_in(seen: [Seen]) -> List<Pair> {
  var lines = Map<(Slot, Int, Int), List<Text>>(), includes_above = 0
  for line in seen {
    if line.is_include { includes_above += 1 }
    if line.owner is some(slot) and line.value is some(value) {
      lines.get_or_insert((slot, line.occurrence, includes_above), []).push(value)
    }
  }

  lines.map((key, own) => Pair { slot: key.0, value: own.join("\n"), includes_above: key.2 })
}

// The include lines, each with its comments, and in the section that these steps leave it in.
fn includes_after(seen: [Seen], steps: [Step]) -> List<Seen> {
  var includes = seen.filter(line => line.is_include)
  for step in steps {
    for edit line in includes {
      if step is :move(from) and line.group == from { line.group = other(from) }
    }
  }

  includes
}

// Whether a step can write a setting between the right include lines, with each in its section.
fn has_room(seen: [Seen], step: Step, pair: Pair) -> Bool {
  parts = seen.split_where(line => line.is_include)
  includes = includes_after(seen, [step])
  start = includes.get(pair.includes_above - 1)?.group
  can_add_header =
    pair.includes_above == includes.size or parts[pair.includes_above].any(line => line.is_header)
  pair.slot.group == start or (pair.slot.group is not none and can_add_header)
}

fn Seen.note(self) -> Text? { copy try @text.cut_text("# note ").1 }

// Each of her comments, with the occurrence that should have it after these steps.
fn owners(seen: [Seen], steps: [Step], skipped: [Text]) -> List<Text> {
  seen
    .filter_map(line => {
      note = try line.note()
      if skipped.has(note) { return none }
      var owner = line.owner
      for step in steps {
        if owner is some(slot) { owner = step.heir(slot) }
      }

      if owner is some(slot) { "{note} {slot.spelled()} {line.occurrence}" } else { note }
    })
    .sorted()
}

fn expect_comments_follow(text: Str, steps: [Step], upgraded: Str, dialect: Dialect = Dialect {}) {
  // In a continued or literal value, what looks like a comment is value.
  before = read_plainly(text, dialect)
  in_values = before.filter(line => (line.value else "").has('#')).filter_map(line => line.note())
  expect owners(read_plainly(upgraded, dialect), [], in_values) == owners(before, steps, in_values)
}

fn continues_flag(seen: [Seen]) -> Bool {
  seen
    .filter(line => line.owner is not none and not line.text.trim().starts_with("#"))
    .group_by(line => (line.owner, line.occurrence))
    .any((_, own) => own.size > 1 and not own[0].text.has('='))
}

fn expect_as_modeled(dialect: Dialect, text: Str, drawn: [Step]) {
  before = read_plainly(text, dialect)
  if continues_flag(before) {
    expect reading.parse(text, dialect) fails document.Unreadable { .. }
    return
  }

  file = reading.parse(text, dialect)
  expect layout.render(file) == text

  // Every step is checked, since most long histories end in a stop.
  all_steps = playable(drawn)
  var stepwise = upgrade.through(text, releases_of([]), dialect)
  for count in 1..=all_steps.size {
    steps = all_steps[..count]
    releases = releases_of(steps)
    if expected(pairs_in(before.filter(line => not line.is_include)), steps) is none {
      expect report.describe(file, releases) fails report.Stopped { .. }
      expect upgrade.through(text, releases, dialect) fails meaning.Obstacle(_)
      return
    }

    expect report.describe(file, releases) succeeds
    pairs = expected(pairs_in(before), steps) else {
      expect upgrade.through(text, releases, dialect) fails Stop { reason: :parted(_), .. }
      expect upgrade.her_line(file, releases) is some(number)
        and before[number - 1].value is not none
      return
    }

    so_far = read_plainly(stepwise, dialect)
    if not pairs.all(pair => has_room(so_far, steps[count - 1], pair)) {
      expect upgrade.through(text, releases, dialect) fails Stop { reason: :blocked(_), .. }
      expect upgrade.her_line(file, releases) is some(number) and before[number - 1].is_include
      return
    }

    upgraded = upgrade.through(text, releases, dialect) catch Stop { reason: :swallowed, .. } {
      // That takes an indented header or include line, or a key whose depth depends on a tab's
      // width.
      number = upgrade.her_line(file, releases) else panic("the stop has a line")
      culprit = before[number - 1]
      expect dialect.continuation is some(:indent)
      expect text.has('\t')
        or (culprit.text.starts_with(" ") and (culprit.is_header or culprit.is_include))
      return
    }

    after = read_plainly(upgraded, dialect)
    expect pairs_in(after).group_by(pair => pair.slot) == pairs.group_by(pair => pair.slot)
    expect includes_after(after, []) == includes_after(before, steps)
    expect_comments_follow(text, steps, upgraded, dialect)
    stepwise = upgrade.through(stepwise, releases.last_items(1), dialect)
    expect stepwise == upgraded
  }
}

test "every dialect keeps its values, their order, their comments and its include lines" (
  drafts: Drafts,
  includes: Includes,
  drawn: Steps,
) {
  set_time_limit(120s)
  continuations: List<Continuation?> = [none, :backslash, :indent]
  plain = Dialect { has_repeats: true, has_flags: true, continuation: continuations[each(0..3)] }
  including = Dialect { ..plain, has_includes: true }

  // With `each` here too, these would share out the runs, and each would get a third as many files.
  for dialect in [plain, including, Dialect { ..including, is_literal: true }] {
    text = written(drafts.map(draft => draft.0), dialect, drafts.map(draft => draft.1), includes)
    expect_as_modeled(dialect, text, drawn)
  }
}

test "each line is a key or more of a value, by however many backslashes end the one above" {
  dialect = Dialect { has_repeats: true, continuation: :backslash }
  (first, second) = (`\`.repeat(each(0..=4)), `\`.repeat(each(0..=4)))
  text = "a={each("", `\x`)}{first}\n{each("", "# note 0.\\\n")}b=1{second}\na=2\n"
  a = Slot { group: none, word: :a }
  b = Slot { ..a, word: :b }
  step = each(Step.remove(a), :rename(b, Slot { ..b, group: :red }), :new_default(b, 2))
  expect_as_modeled(dialect, text, [step])
}

// Drawn files seldom have these shapes, so they're tried with margins of every relative depth.
test "no key or header joins an indented value when the lines between them go" {
  margins: List<Str> = ["", "      ", "\t", "\t "]
  (top, middle, low) = (margins[each(0..4)], margins[each(0..4)], margins[each(0..4)])
  b = Slot { group: none, word: :b }
  (text, step) = each(
    ("{top}a=1\n{middle}b=1\n{low}a=2\n", Step.remove(b)),
    ("{top}a=1\n[red]\n{middle}b=1\n{low}[blue]\n", Step.move(:red)),
    ("[blue]\n{top}[red]\n{middle}a=1\n[red]\n{low}a=2\n", Step.move(:red)),
    ("{top}b=1\n{middle}b=2\n[red]\n{low}[blue]\n", Step.rename(b, Slot { ..b, group: :red })),
  )

  expect_as_modeled(Dialect { has_repeats: true, continuation: :indent }, text, [step])
}

// Drawn files seldom have an include line just where a change would pass it.
test "no change takes a key past an include line, in any file of four lines" {
  lines: List<Str> = ["[red]\n", "[blue]\n", "a=1\n", "!include x\n"]
  var text = ""
  for _ in 0..4 { text.add(lines[each(0..4)]) }
  red = Slot { group: :red, word: :a }
  top = Slot { ..red, group: none }
  steps: List<Step> = [
    :move(:red),
    :rename(red, Slot { ..red, group: :blue }),
    :rename(red, top),
    :rename(top, red),
    :new_default(red, 1),
  ]

  for step in steps {
    expect_as_modeled(Dialect { has_repeats: true, has_includes: true }, text, [step])
  }
}
