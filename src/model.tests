// Tries whole upgrades against a plain model of the program whose settings they are. The model
// knows every setting and its default in each release, and has its own reader for the upgraded
// text.

import ./change_list
import ./upgrade

type Group = top | red | blue | green

// A setting of the first release, and how she has written it down, if she has.
data Draft {
  group: Group,
  is_pair: Bool,
  is_set: Bool,
  has_comment_above: Bool,
  has_comment_beside: Bool,
  is_indented: Bool,
  follows_loose_comment: Bool,
}

type Step =
  | rename(which: u8, Group)
  | move(Group, Group)
  | split(which: u8, Group)
  | convert(which: u8, is_renamed: Bool)
  | new_default(which: u8)
  | remove(which: u8)
  | release

// A value is one number, or a pair such as 1:2.
data Option {
  group: Group,
  key: Text,
  default: List<Int>,
  effective: List<Int>,  // what the program has to end up using
  comments: List<Text>,
  line: Text?,  // her own line, until a change touches it
}

data World { options: List<Option> = [], file: Text = "", history: Text = "", serial: Int = 0 }

fn spelled(value: [Int]) -> Text { value.map(number => "{number}").join(":") }

fn bracketed(group: Group) -> Text {
  if group is :top { "[]" } else { "[{group.name}]" }
}

fn Option.name(self) -> Text { "{bracketed(@group)} {@key}" }

fn World.fresh_key(edit self) -> Text {
  @serial += 1
  "k{@serial}"
}

fn World.add(edit self, draft: Draft) {
  key = @fresh_key()
  default: List<Int> = if draft.is_pair { [1, 2] } else { [1] }
  var option = Option {
    group: draft.group,
    key,
    default,
    effective: default,
    comments: [],
    line: none,
  }

  if draft.follows_loose_comment { @file.add("# loose {key}.\n\n") }
  if draft.is_set {
    option.effective = default.map(number => number + 10 * @serial)
    indent = if draft.is_indented { "  " } else { "" }
    var line = "{indent}{key} = {spelled(option.effective)}"
    if draft.has_comment_above {
      option.comments.push("; above {key}.")
      @file.add("{indent}; above {key}.\n")
    }

    if draft.has_comment_beside {
      option.comments.push("# beside {key}.")
      line.add(" # beside {key}.")
    }

    @file.add("{line}\n")
    option.line = line
  }

  @options.push(option)
}

fn World.new(drafts: [Draft]) -> World {
  var world = World {}, group = Group.top
  for draft in drafts.sorted_by(draft => draft.group != :top) {
    if draft.group != group {
      // A comment at a header's margin can't be taken for more of the one before it.
      world.file.add("# heading {world.serial}.\n{bracketed(draft.group)}\n")
    }

    group = draft.group
    if draft.is_indented and not world.file.ends_with("]\n") { world.file.add("\n") }
    world.add(draft)
  }

  world
}

// Plays one step in the model, and returns its line for the list of changes, if it makes sense.
fn World.play(edit self, step: Step) -> Text? {
  new_key = @fresh_key()
  other_key = @fresh_key()
  which = match step {
    :release => return "release r{@serial}"
    :move(from, to) => return @move(from, to)
    :rename(which, _)
      | :split(which, _)
      | :convert(which, _)
      | :new_default(which)
      | :remove(which) => which
  }

  if @options.is_empty() { return none }
  at = Int(which) % @options.size
  was = copy @options[at]
  touched = Option { ..was, line: none }
  match step {
    :rename(_, group) => {
      @options[at] = Option { ..touched, group, key: new_key }
      "rename {was.name()} to {@options[at].name()}"
    }
    :split(_, group) if was.default.size == 2 => {
      @options[at] = Option {
        ..touched,
        key: new_key,
        default: [was.default[0]],
        effective: [was.effective[0]],
      }

      @options.push(Option {
        group,
        key: other_key,
        default: [was.default[1]],
        effective: [was.effective[1]],
        comments: [],
        line: none,
      })

      "split {was.name()} at : into {new_key} and {bracketed(group)} {other_key}"
    }
    :convert(_, is_renamed) if was.default.size == 1 => {
      key = if is_renamed { new_key } else { was.key }
      @options[at] = Option {
        ..touched,
        key,
        default: [was.default[0] * 3],
        effective: [was.effective[0] * 3],
      }

      // A release may not rewrite a key that it has just named, so this starts a new one.
      start = if is_renamed { "" } else { "release r{@serial}\n" }
      "{start}convert {was.name()} into {key} from yards to feet times 3"
    }
    :new_default(_) => {
      @options[at].default[0] += 1
      "default {was.name()} from {spelled(was.default)} to {spelled(@options[at].default)}"
    }
    :remove(_) => {
      @options.remove(at)
      "remove {was.name()}"
    }
    else => none
  }
}

fn World.move(edit self, from: Group, to: Group) -> Text? {
  if from == to or from is :top or to is :top { return none }

  // A release may not move a section that it has taken away, so that starts a new one.
  is_gone = @history.cut_last_text("release ").1 is some(so_far)
    and so_far.contains("move {bracketed(from)}")
    and not @options.any(option => option.group == from)
  start = if is_gone { "release r{@serial}\n" } else { "" }
  for edit option in @options {
    if option.group == from { option = Option { ..option, group: to, line: none } }
  }

  "{start}move {bracketed(from)} to {bracketed(to)}"
}

data Found { value: Text, comments: List<Text> }

// The settings in a text, each with the comments that she wrote right above it and beside it.
fn read_plainly(text: Str) -> Map<Text, Found> {
  var found = Map<Text, Found>(), section = "[]", comments = List<Text>()
  for padded in text.lines() {
    line = padded.trim()
    if line.starts_with("#") or line.starts_with(";") {
      is_hers =
        ["; above", "# beside", "# loose", "# heading"].any(start => line.starts_with(start))
      if is_hers { comments.push(line) }
      continue
    }

    if line.starts_with("[") { section = line }
    if line.cut_text(" = ") is (key, some(rest)) {
      (value, beside) = rest.cut(' ')
      if beside is some(comment) { comments.push(comment) }
      expect found.put("{section} {key}", Found { value, comments }) is none
    }

    comments.clear()
  }

  found
}

type Drafts = List<Draft> where it.size <= 8
type Steps = List<Step> where it.size <= 16

fn played(drafts: Drafts, steps: Steps) -> World {
  var world = World(drafts)
  world.history = "release first\n"
  for step in steps {
    if world.play(step) is some(line) { world.history.add("{line}\n") }
  }

  world
}

test "every surviving setting keeps its effective value and its comments" (
  drafts: Drafts,
  steps: Steps,
) {
  world = played(drafts, steps)
  text = upgrade.through(world.file, change_list.parse(world.history).releases)
  var found = read_plainly(text)
  for option in world.options {
    written = found.swap_remove(option.name())
      else Found { value: spelled(option.default), comments: [] }
    expect written == Found { value: spelled(option.effective), comments: option.comments }
  }

  untouched = world.options.filter_map(option => option.line)
  expect text.lines().map(line => copy line).filter(line => untouched.has(line)) == untouched

  expect found.is_empty()
  for line in world.file.lines() {
    if line.cut_in(ascii_set("#;")).1 is some(comment) { expect text.count(comment) == 1 }
  }
}

test "stopping at any release on the way makes no difference" (drafts: Drafts, steps: Steps) {
  world = played(drafts, steps)
  file = each(world.file, world.file.replace("\n", "\r\n").trim_end())
  releases = change_list.parse(world.history).releases
  at_once = upgrade.through(file, releases)
  for stop in 0..releases.size {
    expect upgrade.through(upgrade.through(file, releases[..stop]), releases[stop..]) == at_once
  }
}
