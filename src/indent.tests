// Whole upgrades under `allow indent`.

import server/scenarios { CommandResult }
import ./commands { previewed, with_tool }
import ./dialects { Dialect }
import ./drafts { Slot, Step }
import ./helpers { gone, outcome }
import ./plain_model { expect_as_modeled }

test "deeper lines continue a value, whatever they are, past blank lines and comments" {
  rest = " = 'x' # y\n  [u]\n\n; among\n b = 1\r\n\t!\n # below\n"
  expect outcome("rename a to [t] b", "a{rest}\n # loose\n\nc = 1\n", allow: "indent")
    == " # loose\n\nc = 1\n\n[t]\nb{rest}"
}

test "a line continues a value only if it's deeper with tabs of both widths" {
  expect outcome("remove a", "      a = 1\n\tb = 1", allow: "indent").ends_with("\n\tb = 1")
  expect outcome("remove a", "   a = 1\n\tb = 1", allow: "indent").ends_with("# \tb = 1")
}

test "a line that would continue a flag is refused" {
  expect outcome("", "a\n\n  # c\n {each("b", "b = 1", "[s]", "!")}", allow: "indent flags")
    == "line 4: it would continue the flag on line 1, which has no value"
}

test "indented lines and their comments shift with the key, as far as the margin" {
  value = "  a =\n    x\n\n # among\n  \ty\n   # below\n[t]\n"
  expect outcome("rename a to [t] a", "{value}b = 1\n", allow: "indent")
    == "[t]\nb = 1\na =\n  x\n\n# among\n\ty\n # below\n"
  expect outcome("rename a to [t] a", "{value}   b = 1\n", allow: "indent")
    == "[t]\n   b = 1\n   a =\n     x\n\n  # among\n   \ty\n    # below\n"
  expect outcome("rename a to [t] a", " a =\n\tx\n[t]\n b = 1", allow: "indent")
    == "[t]\n b = 1\n a =\n\tx"
}

test "indented values agree whatever is among their lines, but not if the lines differ" {
  first = "a =\n  x\n\n  # among\n  y\n"
  expect outcome("rename a to b", "{first}b =\n\tx\n y ", allow: "indent")
    == "# among\nb =\n\tx\n y "
  other = each(" x\n y", "\n y\n x", "\n x\n y # z", "\n x", "")
  expect outcome("rename a to b", "{first}b ={other}", allow: "indent").contains("disagree")
}

test "no comment of hers joins the key below a removed value" {
  removed = "{gone}\n# a =\n#  x\n"
  expect outcome("remove a", "# why\na =\n x\nb = 1", allow: "indent") == "# why\n{removed}\nb = 1"
  expect outcome("remove a\nremove z", "z = 1 # why\na =\n x\nb = 1", allow: "indent")
    == "# why\n{gone}\n# z = 1\n{removed}\nb = 1"
  next = each("b = 1", "# why\nb = 1", "[s]")
  expect outcome("remove a", "a =\n x\n{next}", allow: "indent") == "{removed}\n{next}"
}

test "keys that arrive in an empty section are lined up, if a value would take in another line" {
  expect outcome("rename a to [s] a", "a =\n x\n[s]\n  [t]\n", allow: "indent")
    == "[s]\n  a =\n   x\n\n  [t]\n"
  expect outcome("default a from 1 to 2", " [s]", allow: "indent").ends_with("\n a = 1\n\n [s]")
  expect outcome("move [s] to [t]", "[t]\n[s]\na = 1\n[s]\n b = 1", allow: "indent")
    == "[t]\na = 1\nb = 1"
  expect outcome("move [s] to [t]", "[t]\n[s]\n a = 1\nb = 1", allow: "indent")
    == "[t]\n a = 1\nb = 1"
}

test "an indented value shifts with its key, or is commented out whole" with scenarios {
  with_tool(() => {
    changes = """
      rename [testenv] deps to [env] needs
      remove [testenv] commands
      """
    text = """
      [testenv]
      deps =
        pytest>=7
        mock
        # flake8
      commands =
        pytest
        ruff
      x = 1

      [env]
          y = 2

      """
    expect previewed(changes, text, allow: "indent") == CommandResult {
      stdout: """
        @@ -1,12 +1,16 @@
        +# settings-release: 2
        +
         [testenv]
        -deps =
        -  pytest>=7
        -  mock
        -  # flake8
        -commands =
        -  pytest
        -  ruff
        +# Release 2 no longer has this setting.
        +# commands =
        +#   pytest
        +#   ruff
        +
         x = 1
        {" "}
         [env]
             y = 2
        +    needs =
        +      pytest>=7
        +      mock
        +      # flake8
        2: renamed [testenv] deps to [env] needs
        2: commented out [testenv] commands, which is gone
        app.conf would go from release 1 to 2

        """,
    }
  })
}

test "a removed continued value stays behind when the key below it moves" with scenarios {
  with_tool(() => {
    changes = """
      remove [testenv] usedevelop
      release 3
      rename [testenv] setenv to [env] set_env
      """
    text = """
      [testenv]
      usedevelop =
          true
      setenv =
          A=1
      commands = pytest

      [env]
      x = 1

      """
    expect previewed(changes, text, allow: "indent") == CommandResult {
      stdout: """
        @@ -1,9 +1,13 @@
        +# settings-release: 3
        +
         [testenv]
        -usedevelop =
        -    true
        -setenv =
        -    A=1
        +# Release 2 no longer has this setting.
        +# usedevelop =
        +#     true
        +
         commands = pytest
        {" "}
         [env]
         x = 1
        +set_env =
        +    A=1
        2: commented out [testenv] usedevelop, which is gone
        3: renamed [testenv] setenv to [env] set_env
        app.conf would go from release 1 to 3

        """,
    }
  })
}

// Drawn files seldom have these shapes, so they're tried with margins of every relative depth.
test "no key or header joins an indented value when the lines between them go" {
  margins: List<Str> = ["", "      ", "\t", "\t "]
  (top, middle, low) = (margins[each(0..4)], margins[each(0..4)], margins[each(0..4)])
  b = Slot { group: none, word: :b }
  (text, step) = each(
    ("{top}a=1\n{middle}b=1\n{low}a=2\n", Step.remove(b)),
    ("{top}a=1\n[red]\n{middle}b=1\n{low}[blue]\n", Step.move(:red)),
    ("[blue]\n{top}[red]\n{middle}a=1\n[red]\n{low}a=2\n", Step.move(:red)),
    ("{top}b=1\n{middle}b=2\n[red]\n{low}[blue]\n", Step.rename(b, Slot { ..b, group: :red })),
  )

  expect_as_modeled(Dialect { has_repeats: true, continuation: :indent }, text, [step])
}
