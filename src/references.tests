// Tries every change on small files whose values refer to each other. A plain model expands each
// reference, as her program would, before the change and after it.

import server/scenarios { CommandResult }
import ./commands { previewed, stop, with_tool }
import ./hazards { Hazard }
import ./helpers { history_of, upgraded }
import ./reading
import ./report
import ./upgrade

type Group = red | blue
type Word = a | b | c
data Slot { group: Group, word: Word }

// A value is one of these, or two with a comma between them.
type Piece = one | two | percent(Word) | dollar(Word) | tox(Slot) | colon(Slot)
type Pieces = List<Piece> where 1 <= it.size <= 2
type World = Map<Slot, Pieces>

type Step = rename(Slot, Slot) | move(Group, Group) | split(Slot, Slot, Slot) | remove(Slot)

fn Slot.spelled(self) -> Text { "[{@group.name}] {@word.name}" }

fn Piece.spelled(self) -> Text {
  match self {
    :one => "1"
    :two => "2"
    :percent(word) => "%({word.name})s"
    :dollar(word) => "$\{{word.name}}"
    :tox(slot) => "\{[{slot.group.name}]{slot.word.name}}"
    :colon(slot) => "$\{{slot.group.name}:{slot.word.name}}"
  }
}

// The other key of hers that a piece of this one's value names.
fn Piece.target(self, world: World, holder: Slot) -> Slot? {
  slot = match self {
    :one | :two => return none
    :percent(word) | :dollar(word) => Slot { ..holder, word }
    :tox(named) | :colon(named) => named
  }

  if slot != holder and world.has(slot) { slot } else { none }
}

// A piece with all that it leads to, cut off in a cycle. A `?` marks a dead end.
fn Piece.expanded(self, world: World, holder: Slot, depth: Int = 7) -> Text {
  if self is :one | :two or depth == 0 { return @spelled() }
  target = @target(world, holder) else return "{@spelled()}?"
  "{@spelled()}<{world[target].map(piece => piece.expanded(world, target, depth - 1)).join(",")}>"
}

fn Step.line(self) -> Text {
  match self {
    :rename(from, to) => "rename {from.spelled()} to {to.spelled()}"
    :move(from, to) => "move [{from.name}] to [{to.name}]"
    :split(from, first, second) =>
      "split {from.spelled()} at , into {first.spelled()} and {second.spelled()}"
    :remove(slot) => "remove {slot.spelled()}"
  }
}

// What a step makes of one setting, or none if its value doesn't suit the step.
fn Step.images(self, slot: Slot, pieces: Pieces) -> List<(Slot, Pieces)>? {
  match self {
    :rename(from, to) if slot == from => [(to, pieces)]
    :move(from, group) if slot.group == from => [(Slot { ..slot, group }, pieces)]
    :split(from, first, second) if slot == from => [
      (first, [pieces[0]]),
      (second, [try pieces.get(1)]),
    ]
    :remove(gone) if slot == gone => []
    else => [(slot, pieces)]
  }
}

// The settings after a step, or none if it has to stop whatever they refer to.
fn Step.taken_in(self, world: World) -> World? {
  var after = World()
  for slot, pieces in world {
    for (heir, share) in try @images(slot, pieces) {
      if after.put(heir, share) is some(other) and other != share { return none }
    }
  }

  after
}

fn all_slots() -> List<Slot> {
  Group.all.flat_map(group => Word.all.map(word => Slot { group, word }))
}

fn all_steps() -> List<Step> {
  var steps: List<Step> = [:move(:red, :blue)]
  for word in Word.all {
    from = Slot { group: :red, word }
    steps.push(:remove(from))
    for to in all_slots().filter(slot => slot != from) {
      steps.extend([:rename(from, to), :split(from, from, to), :split(from, to, from)])
    }
  }

  steps
}

fn written(world: World) -> Text {
  world
    .map((slot, pieces) => {
      "[{slot.group.name}]\n{slot.word.name} = {pieces.map(piece => piece.spelled()).join(",")}\n"
    })
    .join("")
}

fn expect_references_kept(world: World, step: Step) {
  after = step.taken_in(world) else return

  // What each surviving reference to one of her keys finds, before and after.
  var finds = List<(Text, Text)>()
  for slot, pieces in world {
    for (heir, share) in step.images(slot, pieces) else panic("the step suits every value") {
      for piece in share.filter(piece => piece.target(world, slot) is not none) {
        finds.push((piece.expanded(world, slot), piece.expanded(after, heir)))
      }
    }
  }

  text = written(world)
  releases = history_of(step.line()).releases
  _ = report.describe(reading.parse(text), releases) catch report.Stopped(stopped) {
    expect stopped.explanation.contains("refers") and finds.any(((was, now)) => was != now)
    expect upgrade.through(text, releases) fails _
    return
  }

  // A dead end stops nothing, even if the step puts a key there.
  expect finds.all(((was, now)) => was == now or was.has('?'))
  expect reading.parse(upgrade.through(text, releases)).values()
    == reading.parse(written(after)).values()
}

test "a change stops exactly if a surviving reference would find something else" (
  settings: List<(Slot, Pieces)>,
) {
  world = Map.of_pairs(copy settings)
  for step in all_steps() { expect_references_kept(world, step) }
}

// Drawn files seldom have this shape.
test "a key that moves beside the same text is checked against all that this text refers to" {
  (a, b, c) = (Word.a, Word.b, Word.c)
  var world = World()
  for group in Group.all { world[Slot { group, word: b }] = [:percent(c)] }
  world[Slot { group: :red, word: a }] = [:dollar(b)]
  for group in Group.all {
    world[Slot { group, word: c }] = [each(Piece.one, :two, :percent(a), :percent(b))]
  }

  expect_references_kept(
    world,
    :rename(Slot { group: :red, word: a }, Slot { group: :blue, word: a }),
  )
}

// The reference that stops these changes, if one does.
fn culprit(changes: Str, text: Str) -> Text? {
  _ = upgraded(
    changes,
    text,
    allow: "repeats flags",
  ) catch Hazard.broken_reference(_, reference, _) {
    return reference.text
  }

  none
}

test "only text that names a key exactly is a reference, wherever it stands in the value" {
  rename = "rename [s:t] 'a (b)' to c"
  reference = each(`%(a (b))s`, `${a (b)}`, `{[s:t]a (b)}`, `${s:t:a (b)}`)
  value = each("", "é%(", `${x:-`, `}{[`) + reference + each("", "}", ")s")
  expect culprit(rename, "[s:t]\na (b) = 1\nz = {value}") == reference
  other = each(`%(A (b))s`, `%(a (b))`, `${ a (b)}`, `{a (b)}`, `${a (b)`, `1 # ${a (b)}`)
  expect culprit(rename, "[s:t]\na (b) = 1\nz = {other}") is none
}

test culprit {
  "convert a from m to s times 60", "a = 1\nb = %(a)s"           => "%(a)s"
  "convert a from m to s times 60 except 1", "a = 1\nb = %(a)s"  => none
  "remove a", "a\nb = 1\nb = %(a)s"                              => "%(a)s"
  "remove a", "a = 1\nb = %(a)s\nc = $\{a}"                      => "%(a)s"
  "rename b to c\nremove a", "a = 1\nb = %(a)s"                  => "%(a)s"
  "remove b\nremove a", "a = 1\nb = %(a)s"                       => none
  "rename a to b", "a = %(a)s:x"                                 => none
  "rename a to b", "a = 1\n[s]\nb = %(a)s"                       => none
  "rename a to c\nrename c to a", "a = 1\nb = %(a)s"             => "%(a)s"
  "rename b to [s] b", "a = 1\na = 2\nb = %(a)s\n[s]\na = 1"     => "%(a)s"
  "default a from 1 to 2", "b = %(a)s"                           => none
  "default b from %(a)s to 2\nrelease 3\nrename a to c", "a = 1" => "%(a)s"
}

test "a split doesn't cut a reference to one of her keys" {
  split = "split a at {each("first", "last")} : into b and c"
  value = each(`${s:k}`, `${s:k} ${s:k}`)
  expect culprit(split, "a = {value}\n[s]\nk = x:80") == `${s:k}`
  expect culprit(split, "a = {value}") is none
  expect culprit("split a at last : into b and c", "a = {value}:80\n[s]\nk = x") is none
}

fn broken_reference(target: Str, reference: Str, lines: [Str]) -> CommandResult {
  stop("""
    can't upgrade to release 2: a value refers to {target}, and would then find another value or none
      {lines.join("\n  ")}
    References are never rewritten, so write the value out in place of {reference}.
    """)
}

test "a reference isn't left pointing at nothing, or moved beside another value" with scenarios {
  with_tool(() => {
    change = each("rename [s] base to root", "rename [s] log to [t] log")
    expect previewed(change, "[s]\nbase = /srv\nlog = %(base)s/log\n[t]\nbase = /tmp\n")
      == broken_reference("[s] base", "%(base)s", [
        "line 3: [s] log = %(base)s/log",
        "line 2: [s] base = /srv",
      ])
  })
}

test "a reference from a continued value in another section stops a rename" with scenarios {
  with_tool(() => {
    changes = "rename [base] deps to needs"
    reference = `{[base]deps}`
    text = "[base]\ndeps = pytest\n\n[testenv]\ndeps =\n    {reference}\n    mock\n"
    expect previewed(changes, text, allow: "indent") == broken_reference("[base] deps", reference, [
      "line 5: [testenv] deps = ⏎ {reference} ⏎ mock",
      "line 2: [base] deps = pytest",
    ])
  })
}

test "the stop for a reference that a split would cut shows both keys" with scenarios {
  with_tool(() => {
    reference = `${db:address}`
    text = "[db]\naddress = db1:5432\n\n[app]\nserver = {reference}\n"
    expect previewed("split [app] server at : into host and port", text)
      == broken_reference("[db] address", reference, [
        "line 5: [app] server = {reference}",
        "line 2: [db] address = db1:5432",
      ])
  })
}

test "a key is respelled, and references move along with what they refer to" with scenarios {
  with_tool(() => {
    changes = """
      rename [s] max-conn to max_conn
      default [s] max_conn from 100 to 151
      move [s] to [t]
      """
    expect previewed(changes, "[s]\nmax-conn = 500\nbase = $\{HOME}/srv\nlog = %(base)s/log\n")
      == CommandResult {
        stdout: """
          @@ -1,4 +1,6 @@
          -[s]
          -max-conn = 500
          +# settings-release: 2
          +
          +[t]
          +max_conn = 500
           base = $\{HOME}/srv
           log = %(base)s/log
          2: renamed [s] max-conn to [s] max_conn
          2: moved 3 keys from [s] to [t]
          app.conf would go from release 1 to 2

          """,
      }
  })
}
