import server/scenarios { CommandResult }
import ./commands { previewed, refusal, with_tool }

fn change(line: Str) -> Change { parse("release 1\n{line}").releases[0].changes[0] }

fn problem(lines: Str) -> Text {
  _ = parse("release 1\n{lines}") catch e { return e.problem }
  "accepted"
}

test "releases keep their order, and comments are skipped" {
  releases =
    parse("# History\r\nrelease 9\n\nrelease 10  # big\n\trename a to b\nrelease '2 b'").releases
  expect releases.map(release => release.name) == ["9", "10", "2 b"]
  expect releases.map(release => release.changes.size) == [0, 1, 0]
}

test "a new name is in the old one's section unless it says otherwise" {
  source = Name { section: "a b", key: "c.d" }
  expect change("rename [a b] c.d to e")
    == :replace(source, :rename(Name { section: "a b", key: "e" }))
  expect change(`rename [ a b ]c.d to [s] "e f"`)
    == :replace(source, :rename(Name { section: "s", key: "e f" }))
  expect change("rename [a b] c.d to [] to") == :replace(source, :rename(Name { key: "to" }))
}

expect change(`default a from "" to '#fff' because "It's lighter." # agreed`)
  == :new_default(NewDefault {
    name: Name { key: "a" },
    before: "",
    after: "#fff",
    reason: "It's lighter.",
  })

expect change("move [a] to [ b c ]") == :move(Move { from: "a", to: "b c" })

test "a split names its separator and two or more keys" {
  targets: List<Name> = [
    Name { section: "s", key: "b" },
    Name { section: "t", key: "c" },
    Name { section: "s", key: "a" },
  ]

  expect change("split [s] a at last : into b and [t] c and a")
    == :replace(targets[2], :split(Split { separator: ":", cuts: :last, targets }))
}

test "a conversion can have a new name, a ratio and exceptions" {
  line = "convert a into b from in to cm times 254 divided by 100 whole except -1 and off"
  expect change(line) == :replace(Name { key: "a" }, :convert(Conversion {
    target: Name { key: "b" },
    old_unit: "in",
    new_unit: "cm",
    factor: Factor { times: Nat.from_u64(254), divided_by: Nat.from_u64(100) },
    is_whole: true,
    exceptions: ["-1", "off"],
  }))
}

expect change("remove a because 'It did nothing.'") == :remove(Name { key: "a" }, "It did nothing.")

test problem {
  "convert a from s to ms"               => "expected `times` or `divided by` before the end of the line"
  "convert a from s to ms times 0"       => "expected a whole number above 0, but found `0`"
  "convert a from s to ms divided by .1" => "expected a whole number above 0, but found `.1`"
  "split a at '' into b and c"           => "the separator is empty"
  "split a at : into b"                  => "expected `and` before the end of the line"
  "split a at : into b and b"            => "b is given two parts"
  "move a to [b]"                        => "expected a [section], but found `a`"
  "move [a] to []"                       => "a section needs a name"
  "move [a] to [a]"                      => "[a] is moved to itself"
  "default a from 1 to 1"                => "the old and new defaults are the same"
  "default a from #fff to #000"          => "expected the old default before the end of the line"
  "release 1"                            => "release 1 is listed twice"
  "release"                              => "expected the release's name before the end of the line"
  "release ''"                           => "a release's name can't be empty, or start or end with a blank"
  "renam a to b"                         => "expected `release` or a change, but found `renam`"
  "rename a b"                           => "expected `to`, but found `b`"
  "rename a to b c"                      => "expected the end of the line, but found `c`"
  "rename a to a"                        => "a is renamed to itself"
  "rename a to b=c"                      => "`b=c` can't be a key"
  "rename [s a to b"                     => "a closing ] is missing"
  "rename a to b\rc"                     => "the line has a control character"
}

expect parse("# nothing") fails Unreadable { problem: "no release is listed", .. }

expect parse("\nrename a to b") fails Unreadable {
  line_number: 2,
  problem: "expected `release`, but found `rename`",
}

test "no line makes the reader panic" (text: Text) {
  start = each("", "release ", "rename ", "rename a to ")
  expect not problem(start + text).is_empty()
}

const to_ms = "convert [s] b from s to ms times 1000"

test "a release can't use a name that it has taken away" {
  taken =
    each("rename [s] b to c", "move [s] to [t]", "remove [s] b", "split [s] b at : into c and d")
  used = each("default [s] b from 1 to 2", "rename [s] b to e", "remove [s] b", to_ms)
  expect problem("{taken}\n{used}") == "an earlier change in this release took [s] b away"
  expect problem("{taken}\nrelease 2\n{used}") == "accepted"
}

test "a release can't rewrite a key that it has just named" {
  given = each("rename [s] a to b", "move [t] to [s]", "split [s] a at : into b and c", to_ms)
  rewritten = each(to_ms, "split [s] b at : into b and d")
  expect problem("{given}\n{rewritten}")
    == "an earlier change in this release sets [s] b, so either put this first and use the key's "
      + "old name, or have that change set another name"
  expect problem("{given}\nrelease 2\n{rewritten}") == "accepted"
  expect problem("{given}\ndefault [s] b from 1 to 2") == "accepted"
  expect problem("{given}\nconvert [s] b into e from s to ms times 1000") == "accepted"
}

expect problem("default [s] b from 1 to 2\n{to_ms}\nmove [s] to [t]") == "accepted"

test "a section can't be moved twice, unless it has been given keys again" {
  expect problem("move [s] to [t]\nmove [s] to [u]")
    == "an earlier change in this release took [s] away"
  between = each("release 2", "move [v] to [s]", "split a at : into b and [s] c")
  expect problem("move [s] to [t]\n{between}\nmove [s] to [u]") == "accepted"
}

// An item of a list, and how it's written.
data Listed { comma: Comma?, quote: Quote?, has_section: Bool }
type Comma = leading | inner | trailing

table Quote | spelling: Str {
  double    | "\""
  single    | "'"
}

table Joint   | spelling: Str {
  word        | " and "
  comma       | ","
  comma_blank | ", "
  comma_word  | ", and "
  loose_comma | " , "
}

fn Listed.meant(self, number: Int) -> Text {
  match @comma {
    none => "{number}"
    some(:leading) => ",{number}"
    some(:inner) => "{number},5"
    some(:trailing) => "{number},"
  }
}

// The special values or the new keys of a change.
fn items_of(change: Change) -> List<Text> {
  match change {
    :replace(_, :convert(conversion)) => conversion.exceptions
    :replace(_, rule) => rule.targets().map(target => target.key)
    else => panic("the change has no list")
  }
}

test "a list is read as it was meant, or refused if it has a comma outside quotes" (
  first: Listed,
  others: List<(Joint, Listed)>,
) {
  is_split = each(false, true)
  var line: Text = if is_split {
    "split a at , into k"
  } else {
    "convert a from m to s times 60 except k"
  }

  var meant: List<Text> = ["k"]
  var has_bare_comma = false
  for number, (joint, item) in [(Joint.word, first)] + others {
    quote = item.quote?.spelling else ""
    section = if is_split and item.has_section { "[s,t] " } else { "" }
    line.add("{joint.spelling}{section}{quote}{item.meant(number)}{quote}")
    meant.push(item.meant(number))
    if joint != :word or (item.quote is none and item.comma is not none) { has_bare_comma = true }
  }

  if has_bare_comma {
    expect change(line) fails Unreadable { line_number: 2, .. }
  } else {
    expect items_of(change(line)) == meant
  }
}

test "a comma outside those lists is an ordinary character" {
  expect problem(
    each(
      "release 2,1",
      "rename a, to b,",
      "split a, at , into b and c # d, e",
      "convert a into b, from m, to s, times 60",
      "default a from 1,5 to 2,5 because x,y",
    )
  ) == "accepted"
}

fn allowed(lines: Str) -> Dialect { parse("{lines}\nrelease 1").dialect }

test "`allow` lines add up" {
  expect allowed("") == Dialect {}
  expect allowed("allow repeats  # extension=") == Dialect { has_repeats: true }
  expect allowed("allow backslash\nallow flags")
    == Dialect { has_flags: true, continuation: :backslash }
  expect allowed("allow includes\nallow indent")
    == Dialect { has_includes: true, continuation: :indent }
  expect allowed("allow literal\nallow indent")
    == Dialect { is_literal: true, continuation: :indent }
  expect allowed("allow indent\n\nallow indent") == Dialect { continuation: :indent }
}

test "an `allow` line that's late, unknown or at odds with another is refused at its line" {
  (lines, reason) = each(
    ("release 0\nallow flags", "`allow` has to come before the first `release`"),
    ("allow indent\nallow backslash", "`allow backslash` and `allow indent` can't be combined"),
    ("allow backslash\nallow indent", "`allow backslash` and `allow indent` can't be combined"),
    (
      "\nallow tabs",
      "expected `repeats`, `flags`, `includes`, `literal`, `backslash` or `indent`, but found `tabs`",
    ),
    ("\nallow flags repeats", "expected the end of the line, but found `repeats`"),
  )

  refusal = Unreadable { line_number: 2, problem: reason }
  expect allowed(lines) fails refusal
}

test "a stray comma in a list of special values or new keys is refused" with scenarios {
  with_tool(() => {
    convert = "convert [a] t from m to s times 60 except"
    (change, item) = each(
      ("{convert} -1, and 0", "-1,"),
      ("{convert} -1,0", "-1,0"),
      ("split [a] t at : into x, and y", "x,"),
    )

    expect previewed(change, "[a]\nt = -1\n") == refusal(
      "changes: line 3: `{item}` has a comma, so join the items with `and`, or use quotes if the "
        + "comma is meant"
    )
  })
}

test "a comma in quotes is part of a special value" with scenarios {
  with_tool(() => {
    expect previewed(`convert [a] t from m to s times 60 except "1,5" and -1`, "[a]\nt = 1,5\n")
      == CommandResult {
        stdout: """
          @@ -1,2 +1,4 @@
          +# settings-release: 2
          +
           [a]
           t = 1,5
          2: converted [a] t from m to s
          app.conf would go from release 1 to 2

          """,
      }
  })
}
