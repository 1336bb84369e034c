// What an upgrade leaves as it was, in drawn files.

import ./drafts { Margin, Row, Rows, Slot, Step, Steps, playable, releases_of, written }
import ./plain_model { expect_comments_follow, has_to_stop }
import ./plain_reader { Seen, read_plainly }
import ./upgrade

// Whether a step is about this line.
fn Step.touches(self, line: Seen) -> Bool {
  match self {
    :rename(slot, _) | :split(slot, _, _) | :double(slot, _) | :remove(slot) => line.owner == slot
    :move(from) => line.group == from
    :new_default(_, _) => false
  }
}

// Gives each line its own number of trailing blanks, so that no two are alike, and none is like a
// line that an upgrade adds. The bits of `endings` choose between LF and CR LF.
fn told_apart(text: Str, endings: u32) -> List<Text> {
  lines = text.lines()
  List.filled_by(lines.size, at => {
    "{lines[at]}{" ".repeat(at + 1)}{if ((endings >> at) & 1) == 1 { "\r\n" } else { "\n" }}"
  })
}

// The lines of the upgraded text, each with its ending, or none if the upgrade has to stop.
fn upgraded_lines(rows: [Row], lines: [Text], steps: [Step]) -> List<Text>? {
  if has_to_stop(written(rows), steps) { return none }
  upgrade.through(lines.join(""), releases_of(steps)).split_inclusive('\n').map(line => copy line)
}

test "lines that no change is about keep their text, their endings and their order" (
  rows: Rows,
  drawn: Steps,
  endings: u32,
) {
  steps = playable(drawn)
  lines = told_apart(written(rows), endings)
  after = upgraded_lines(rows, lines, steps) else return
  var untouched = List<Text>()
  for at, line in read_plainly(lines.join("")) {
    if not line.text.is_blank() and not steps.any(step => step.touches(line)) {
      untouched.push(lines[at])
    }
  }

  expect after.filter(line => untouched.has(line)) == untouched
}

test "blank lines come and go only next to an edit" (rows: Rows, step: Step, endings: u32) {
  if step.line() is none { return }
  lines = told_apart("# settings-release: 0\n" + written(rows) + "# end", endings)
  after = upgraded_lines(rows, lines, [step]) else return
  seen = read_plainly(lines.join(""))
  var start = 0
  for end in 1..lines.size {
    if lines[end].is_blank() { continue }
    if not step.touches(seen[start]) and not step.touches(seen[end]) {
      from = if start == 0 { 0 } else { after.find(lines[start]) else panic("a line is lost") }
      between = after[from + 1..after.find(lines[end]) else panic("a line is lost")]
      hers = lines[start + 1..end]
      has_addition = between.any(line => not line.is_blank())
      expect between.filter(line => not has_addition or hers.has(line)) == hers
    }

    start = end
  }
}

test "a byte-order mark and a missing final newline are kept, and change nothing else" (
  rows: Rows,
  drawn: Steps,
) {
  text = written(rows)
  steps = playable(drawn)
  if has_to_stop(text, steps) { return }
  releases = releases_of(steps)
  upgraded = upgrade.through(text, releases)
  expect upgrade.through("\u{feff}{text}", releases) == "\u{feff}{upgraded}"

  // Each release is compared by itself, since it drops any blank lines that it leaves at the end.
  var unended: Text = text.trim_end()
  if unended.is_empty() { return }
  for release in releases {
    next = upgrade.through(unended, [release])
    expect next == upgrade.through("{unended}\n", [release]).trim_end()
    unended = next
  }
}

// Drawn files seldom have this shape, so it's tried with every margin.
test "a comment between two keys goes with the one that it seems to belong to" {
  rows: List<Row> = [
    :setting(:a, 1, none, each(Margin.all), true),
    :comment(each(Margin.all)),
    :setting(:b, 1, none, :flush, false),
    :header(:red, false),
    :setting(:b, 1, none, each(Margin.all), true),
  ]

  text = written(rows)
  step = Step.rename(Slot { group: none, word: :a }, Slot { group: :red, word: :a })
  expect_comments_follow(text, [step], upgrade.through(text, releases_of([step])))
}
