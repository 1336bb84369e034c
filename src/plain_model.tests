// Says whether a drawn upgrade has to stop, what it has to leave, and which key has to have each
// comment.

import ./dialects { Dialect }
import ./document
import ./drafts { Group, Slot, Step, Word, other, playable, releases_of }
import ./layout
import ./meaning
import ./plain_reader { Pair, Seen, pairs_in, read_plainly }
import ./reading
import ./report
import ./stops { Stop }
import ./upgrade

// What a step makes of one setting, or none if its value doesn't suit the step.
fn Step.images(self, pair: Pair) -> List<Pair>? {
  match self {
    :rename(from, slot) if pair.slot == from => [Pair { ..pair, slot }]
    :move(from) if pair.slot.group == from => {
      [Pair { ..pair, slot: Slot { ..pair.slot, group: other(from) } }]
    }
    :split(from, first, second) if pair.slot == from => {
      if pair.value.has('\n') { return none }
      (left, right) = pair.value.cut(':')
      [Pair { ..pair, slot: first, value: left }, Pair { ..pair, slot: second, value: try right }]
    }
    :double(from, slot) if pair.slot == from => [
      Pair { ..pair, slot, value: "{2 * try pair.value.to_int()}" },
    ]
    :remove(slot) if pair.slot == slot => []
    else => [pair]
  }
}

// The settings after these steps, or none if the upgrade has to stop.
pub fn expected(start: [Pair], steps: [Step]) -> List<Pair>? {
  var pairs = copy start
  for step in steps {
    // The values that each key gets from each old one.
    var lists = Map<Slot, Map<Slot, List<Pair>>>()
    for pair in pairs {
      for image in try step.images(pair) {
        lists.get_or_insert(image.slot, Map()).get_or_insert(pair.slot, []).push(image)
      }
    }

    var next = List<Pair>()
    for _, by_source in lists {
      offers = by_source.values()
      if offers.any(offer => offer != offers[0]) { return none }
      next.extend(offers[0])
    }

    if step is :new_default(slot, digit) and not next.any(pair => pair.slot == slot) {
      next.push(Pair { slot, value: "{digit}" })
    }

    pairs = next
  }

  pairs
}

pub fn has_to_stop(text: Str, steps: [Step]) -> Bool {
  expected(pairs_in(read_plainly(text)), steps) is none
}

// Whether a step would give this key its value, had she set another that she hasn't.
pub fn stands_in(step: Step, slot: Slot, pairs: [Pair]) -> Bool {
  groups: List<Group?> = [none, :red, :blue]
  unset = groups
    .flat_map(group => Word.all.map(word => Slot { group, word }))
    .filter(source => not pairs.any(pair => pair.slot == source))
  unset.any(source => ["1", "1:1"].any(value => {
    step.images(Pair { slot: source, value }) is some(images)
      and images.any(image => image.slot == slot)
  }))
}

// The key that has this one's comments after a step.
fn Step.heir(self, slot: Slot) -> Slot? {
  match self {
    :rename(from, to) | :double(from, to) if slot == from => to
    :move(from) if slot.group == from => Slot { ..slot, group: other(from) }
    :split(from, first, second) if slot == from and second != from => first
    :remove(gone) if slot == gone => none
    else => slot
  }
}

fn Seen.note(self) -> Text? { copy try @text.cut_text("# note ").1 }

// Each of her comments, with the occurrence that should have it after these steps.
fn owners(seen: [Seen], steps: [Step], skipped: [Text]) -> List<Text> {
  seen
    .filter_map(line => {
      note = try line.note()
      if skipped.has(note) { return none }
      var owner = line.owner
      for step in steps {
        if owner is some(slot) { owner = step.heir(slot) }
      }

      if owner is some(slot) { "{note} {slot.spelled()} {line.occurrence}" } else { note }
    })
    .sorted()
}

pub fn expect_comments_follow(
  text: Str,
  steps: [Step],
  upgraded: Str,
  dialect: Dialect = Dialect {},
) {
  // In a continued or literal value, what looks like a comment is value.
  before = read_plainly(text, dialect)
  in_values = before.filter(line => (line.value else "").has('#')).filter_map(line => line.note())
  expect owners(read_plainly(upgraded, dialect), [], in_values) == owners(before, steps, in_values)
}

// The include lines, each with its comments, and in the section that these steps leave it in.
fn includes_after(seen: [Seen], steps: [Step]) -> List<Seen> {
  var includes = seen.filter(line => line.is_include)
  for step in steps {
    for edit line in includes {
      if step is :move(from) and line.group == from { line.group = other(from) }
    }
  }

  includes
}

// Whether a step can write a setting between the right include lines, with each in its section.
fn has_room(seen: [Seen], step: Step, pair: Pair) -> Bool {
  parts = seen.split_where(line => line.is_include)
  includes = includes_after(seen, [step])
  start = includes.get(pair.includes_above - 1)?.group
  can_add_header =
    pair.includes_above == includes.size or parts[pair.includes_above].any(line => line.is_header)
  pair.slot.group == start or (pair.slot.group is not none and can_add_header)
}

fn continues_flag(seen: [Seen]) -> Bool {
  seen
    .filter(line => line.owner is not none and not line.text.trim().starts_with("#"))
    .group_by(line => (line.owner, line.occurrence))
    .any((_, own) => own.size > 1 and not own[0].text.has('='))
}

pub fn expect_as_modeled(dialect: Dialect, text: Str, drawn: [Step]) {
  before = read_plainly(text, dialect)
  if continues_flag(before) {
    expect reading.parse(text, dialect) fails document.Unreadable { .. }
    return
  }

  file = reading.parse(text, dialect)
  expect layout.render(file) == text

  // Every step is checked, since most long histories end in a stop.
  all_steps = playable(drawn)
  var stepwise = upgrade.through(text, releases_of([]), dialect)
  for count in 1..=all_steps.size {
    steps = all_steps[..count]
    releases = releases_of(steps)
    if expected(pairs_in(before.filter(line => not line.is_include)), steps) is none {
      expect report.describe(file, releases) fails report.Stopped { .. }
      expect upgrade.through(text, releases, dialect) fails meaning.Obstacle(_)
      return
    }

    expect report.describe(file, releases) succeeds
    pairs = expected(pairs_in(before), steps) else {
      expect upgrade.through(text, releases, dialect) fails Stop { reason: :parted(_), .. }
      expect upgrade.her_line(file, releases) is some(number)
        and before[number - 1].value is not none
      return
    }

    so_far = read_plainly(stepwise, dialect)
    if not pairs.all(pair => has_room(so_far, steps[count - 1], pair)) {
      expect upgrade.through(text, releases, dialect) fails Stop { reason: :blocked(_), .. }
      expect upgrade.her_line(file, releases) is some(number) and before[number - 1].is_include
      return
    }

    upgraded = upgrade.through(text, releases, dialect) catch Stop { reason: :swallowed, .. } {
      // That takes an indented header or include line, or a key whose depth depends on a tab's
      // width.
      number = upgrade.her_line(file, releases) else panic("the stop has a line")
      culprit = before[number - 1]
      expect dialect.continuation is some(:indent)
      expect text.has('\t')
        or (culprit.text.starts_with(" ") and (culprit.is_header or culprit.is_include))
      return
    }

    after = read_plainly(upgraded, dialect)
    expect pairs_in(after).group_by(pair => pair.slot) == pairs.group_by(pair => pair.slot)
    expect includes_after(after, []) == includes_after(before, steps)
    expect_comments_follow(text, steps, upgraded, dialect)
    stepwise = upgrade.through(stepwise, releases.last_items(1), dialect)
    expect stepwise == upgraded
  }
}
