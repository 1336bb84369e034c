import ./drafts { Rows, Step, Steps, playable, releases_of, written }
import ./helpers { told }
import ./plain_model { has_to_stop, stands_in }
import ./plain_reader { pairs_in, read_plainly }
import ./reading

test "renames are reported only if they touch the file" {
  expect told("rename a to b", "a = 1") == "2: renamed a to b"
  expect told("rename a to b", "c = 1") == ""
  expect told("rename a to b", "a = 1\nb = 1")
    == "2: renamed a to b\n2: b was already set to the same value"
  expect told("rename a to b", "b = 1") == "2: check b: you had already set it, and it replaces a"
}

test "a conflict in a later release shows both lines as she wrote them" {
  changes = "rename a to b\nrelease 3\nrename b to [s] c"
  expect told(changes, "# first\na =\n[s]\nc = 2") == """
    can't upgrade to release 3: an old key and its replacement disagree
      line 2: a = "", which gives [s] c = ""
      line 4: [s] c = 2
    Make them agree, or delete the one that you don't want.
    """
}

expect told("default a from 1 to 2", "") == "2: added a = 1, since the default is now 2"
expect told("default a from 1 to 2", "a = 1") == ""

test "a default that she relied on can conflict too" {
  expect told("default a from 1 to 2\nrename a to b", "b = 2")
    .contains("  the default before release 2: a = 1, which gives b = 1\n  line 1: b = 2\n")
}

test "a moved section is counted, and its keys are traced" {
  expect told("move [s] to [t]", "[s]\na = 1\nb = 2") == "2: moved 2 keys from [s] to [t]"
  expect told("move [s] to [t]", "[t]\na = 1")
    == "2: check [t] a: you had already set it, and it replaces [s] a"
  expect told("move [s] to [t]\nmove [t] to [u]", "[s]\na = 1\n[u]\na = 2")
    .contains("  line 2: [s] a = 1, which gives [u] a = 1\n  line 4: [u] a = 2\n")
}

test "a split is reported, and so is a value of the wrong shape" {
  split = "split a at : into b and c"
  expect told(split, "a = 1:2") == "2: split a into b and c"
  expect told(split, "a = 1:2\nc = 3")
    .contains("  line 1: a = 1:2, which gives c = 2\n  line 2: c = 3")
  expect told(split, "a = 1") == """
    can't upgrade to release 2: a value can't be split into b and c
      line 1: a = 1
    It needs 2 parts, with ":" between them.
    """
}

test "a conversion is reported, and so is a value that doesn't convert" {
  convert = "convert a from s to min divided by 60"
  expect told(convert, "a = 60") == "2: converted a from s to min"
  expect told("convert a into b from s to ms times 1000", "a = 1")
    == "2: converted a into b from s to ms"
  expect told(convert, "a = 1m").ends_with("It has to be a plain number, such as 90 or 1.5.")
  expect told("rename z to a\nrelease 3\n{convert}", "z = 100") == """
    can't upgrade to release 3: a value can't be converted from s to min
      line 1: z = 100, which gives a = 100
    It would have to be rounded, so choose a value that converts exactly.
    """
}

test "a number that's too like a special value is reported, with what to do" {
  expect told("convert a from ms to s divided by 1000 except -1", "a = -1000") == """
    can't upgrade to release 2: a value can't be converted from ms to s
      line 1: a = -1000
    It would become -1, which has a special meaning, so choose another value.
    """
  expect told("convert a from s to ms times 1000 except -1", "a = -1.0") == """
    can't upgrade to release 2: a value can't be converted from s to ms
      line 1: a = -1.0
    It equals -1, which has a special meaning. If you mean that, write it as -1.
    """
}

expect told("remove a\nremove b", "a = 1") == "2: commented out a, which is gone"

test "she's told that she had set a replacement only if she had" {
  expect told("rename a to c\nrename b to c", "a = 1")
    == "2: renamed a to c\n2: check c: you had already set it as a, and it replaces b"
  expect told("default b from 1 to 2\nrelease 3\nrename a to b", "")
    == "2: added b = 1, since the default is now 2"
  expect told("rename [u] a to [t] a\nmove [s] to [t]", "[u]\na = 1") == "2: renamed [u] a to [t] a"
}

test "a conflict with a default says how to settle it" {
  changes = "default a from 1 to 2\nrename a to b"
  expect told(changes, "b = 2")
    .ends_with("\nMake them agree. To overrule a default, set its key in your file.")
  expect told(changes, "b = 2\na = 2").starts_with("2: renamed a to b")
}

test "a phrase that would be cut is traced to her line, and the advice gets her past it" {
  changes = "rename z to a\nrelease 3\nsplit a at first : into"
  expect told("{changes} b and c", "\nz = 'x:y':1")
    .contains("quoted phrase\n  line 2: z = 'x:y':1, which gives a = 'x:y':1\n")
  expect told("{changes} b and c", "b = x:y\nc = 1").starts_with("3: check b")

  // A key that keeps its name would be split again, so this one takes the second piece of advice.
  expect told("{changes} a and c", "z = x:1").ends_with("3: split a into a and c")
}

// The keys that the report says she had already set.
fn to_check(text: Str, steps: [Step]) -> Set<Text> {
  Set.of(describe(reading.parse(text), releases_of(steps)).filter_map(line => {
    (name, rest) = (try line.cut_text(": check ").1).cut_text(": you had already set it")
    copy (try rest).cut(',').0.strip_prefix(" as ") else copy name
  }))
}

test "she's asked to check each replacement that she set without its old key" (
  rows: Rows,
  step: Step,
) {
  text = written(rows)
  if step.line() is none or has_to_stop(text, [step]) { return }
  start = pairs_in(read_plainly(text))
  alone = start.filter(pair => stands_in(step, pair.slot, start))
  expect to_check(text, [step]) == Set.of(alone.map(pair => "{pair.slot.name()}"))
}

test "she's never told that she set a key that isn't in her file" (rows: Rows, drawn: Steps) {
  text = written(rows)
  steps = playable(drawn)
  if has_to_stop(text, steps) { return }
  hers = pairs_in(read_plainly(text)).map(pair => "{pair.slot.name()}")
  expect Set.of(hers).has_all(to_check(text, steps))
}

test "she's told to delete one of two settings exactly if both are in her file" (
  rows: Rows,
  drawn: Steps,
) {
  releases = releases_of(drawn)
  _ = describe(reading.parse(written(rows)), releases) catch Stopped(stopped) {
    expect stopped.explanation.contains("delete") == (stopped.explanation.count("\n  line ") == 2)
  }
}
