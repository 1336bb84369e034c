// Whole upgrades under `allow backslash`.

import server/scenarios { CommandResult }
import ./commands { previewed, stop, with_tool }
import ./dialects { Dialect }
import ./drafts { Slot, Step }
import ./helpers { gone, outcome }
import ./plain_model { expect_as_modeled }

test "a backslash continues a value with the next line that isn't a comment, whatever it is" {
  rest = " = 'x' # y \\\r\n; c \\\n{each("[u]", "b = 1", "  --port 80", "z \\\\\\\nw \\ ")}\n"
  expect outcome("rename [s] a to [t] b", "[s]\na{rest}c = 1\n[t]\n  d = 1\n", allow: "backslash")
    == "[s]\nc = 1\n[t]\n  d = 1\n  b{rest}"
}

test "a backslash continues nothing without its `allow` line, or after a flag or a header" {
  expect outcome("rename a to [t] a", "a = x \\\nb = 1") == "b = 1\n\n[t]\na = x \\"
  text = "[s] # \\\na # \\\n"
  expect outcome("rename [s] b to c", "{text}b = 1", allow: "backslash flags") == "{text}c = 1"
}

test "a backslash with no line to continue it is refused" {
  expect outcome("", "a = \\\n x \\\n# c\n \nb = 1", allow: "backslash")
    == "line 2: it ends with a backslash, but line 4 is blank"
  expect outcome("", "a = \\{each("", "\n", "\n# c\n")}", allow: "backslash")
    == "line 1: it ends with a backslash, but the file has no line to continue it"
}

expect outcome("", "a = \\\nx\ry", allow: "backslash")
  == "line 2: it has a carriage return that doesn't end it"

test "a new value that ends with a backslash is quoted, so that it takes no other line" {
  split = "split a at , into b and c"
  expect outcome(split, "a = x\\,y\n", allow: "backslash") == "b = \"x\\\"\nc = y\n"
  expect outcome(split, "a = x\\,y\n") == "b = x\\\nc = y\n"
  expect outcome("default a from x\\ to y", "[s]", allow: "backslash")
    .ends_with("\na = \"x\\\"\n\n[s]")
}

test "an even number of backslashes stays in the value as written, and needs no quotes" {
  pairs = `\\`.repeat(each(1, 2))
  expect outcome("rename a to b", "a = x{pairs}", allow: "backslash") == "b = x{pairs}"
  expect outcome("split a at , into b and c", "a = x{pairs},y", allow: "backslash")
    == "b = x{pairs}\nc = y"
}

test "continued values agree by their lines, and no comment is lost" {
  first = "# above\na = x \\\n# among\n  y # z\n  # below\n"
  expect outcome("rename a to b", "{first}b=x \\\n; own\n\ty # z \n", allow: "backslash")
    == "# above\n# among\n# below\nb=x \\\n; own\n\ty # z \n"
  other = each("x \\\ny", "x\\\ny # z", "'x' \\\ny # z", "x y # z", "x \\\n\\\ny # z")
  expect outcome("rename a to b", "{first}b = {other}", allow: "backslash").contains("disagree")
}

test "every line of a removed value is commented out, and its comments stay where they are" {
  expect outcome("remove a", " a = x # y \\\n; among\n   z\n  # below\nb = 1\n", allow: "backslash")
    == " {gone}\n # a = x # y \\\n; among\n #   z\n  # below\n\nb = 1\n"
}

test "nothing is added among a value's lines" {
  text = "a = x \\\n# among\nb = y\n  # below\n"
  expect outcome("default b from 1 to 2", text, allow: "backslash")
    .starts_with("{text}\n# Release 2")
}

test "under backslashes, a comment below a value shifts only if its key would lose it" {
  moved = "a = x \\\n  y\n  # below\n[t]\n"
  expect outcome("rename a to [t] a", "{moved} b = 1\n", allow: "backslash")
    == "[t]\n b = 1\n a = x \\\n  y\n  # below\n"
  expect outcome("rename a to [t] a", "{moved}  b = 1\n", allow: "backslash")
    == "[t]\n  b = 1\n  a = x \\\n  y\n    # below\n"
}

test "a stamp among a value's lines is updated there, and outlives them" {
  text = "[s]\na = x \\\n# settings-release: 1\n y\n[t]\na = x \\\n y\n"
  stamp = "# settings-release: 2\n"
  expect outcome("", text, allow: "backslash") == text.replace(": 1", ": 2")
  expect outcome("remove [s] a", text, allow: "backslash")
    .starts_with("[s]\n{gone}\n# a = x \\\n{stamp}#  y\n")
  expect outcome("rename [s] a to [t] a", text, allow: "backslash")
    == "[s]\n{stamp}[t]\na = x \\\n y\n"
  expect outcome("move [s] to [t]", text, allow: "backslash") == "[t]\na = x \\\n y\n\n{stamp}"
}

expect outcome("convert a from m to s times 60", "a = \\\n1", allow: "backslash")
  .contains("several lines")

test "a value that's continued by backslashes moves with all its lines" with scenarios {
  with_tool(() => {
    changes = "rename [Service] ExecStart to [Run] Start"
    text = """
      [Service]
      ExecStart=
      ExecStart=/usr/bin/app \\
      # Not 443 yet.
        --port=80
      User=app
      Group=app
      Type=simple

      """
    expect previewed(changes, text, allow: "repeats backslash") == CommandResult {
      stdout: """
        @@ -1,8 +1,12 @@
        +# settings-release: 2
        +
         [Service]
        -ExecStart=
        -ExecStart=/usr/bin/app \\
        -# Not 443 yet.
        -  --port=80
         User=app
         Group=app
         Type=simple
        +
        +[Run]
        +Start=
        +Start=/usr/bin/app \\
        +# Not 443 yet.
        +  --port=80
        2: renamed [Service] ExecStart to [Run] Start
        app.conf would go from release 1 to 2

        """,
    }
  })
}

test "a continued value isn't split" with scenarios {
  with_tool(() => {
    changes = "split [Service] ExecStart at first \" \" into Program and Arguments"
    text = "[Service]\nExecStart=/usr/bin/app \\\n  --port=80\n"
    expect previewed(changes, text, allow: "backslash") == stop("""
        can't upgrade to release 2: a value of several lines can't be split or converted
          line 2: [Service] ExecStart = /usr/bin/app \\ ⏎ --port=80
        Put it on one line, or take it out for now and set what replaces it after upgrading.
        """)
  })
}

test "a doubled backslash doesn't take in the key below it" with scenarios {
  with_tool(() => {
    changes = "remove [Service] Environment"
    text = "[Service]\nEnvironment=SEP=\\\\\nUser=www\n"
    expect previewed(changes, text, allow: "repeats backslash") == CommandResult {
      stdout: """
          @@ -1,3 +1,7 @@
          +# settings-release: 2
          +
           [Service]
          -Environment=SEP=\\\\
          +# Release 2 no longer has this setting.
          +# Environment=SEP=\\\\
          +
           User=www
          2: commented out [Service] Environment, which is gone
          app.conf would go from release 1 to 2

          """,
    }
  })
}

test "each line is a key or more of a value, by however many backslashes end the one above" {
  dialect = Dialect { has_repeats: true, continuation: :backslash }
  (first, second) = (`\`.repeat(each(0..=4)), `\`.repeat(each(0..=4)))
  text = "a={each("", `\x`)}{first}\n{each("", "# note 0.\\\n")}b=1{second}\na=2\n"
  a = Slot { group: none, word: :a }
  b = Slot { ..a, word: :b }
  step = each(Step.remove(a), :rename(b, Slot { ..b, group: :red }), :new_default(b, 2))
  expect_as_modeled(dialect, text, [step])
}
