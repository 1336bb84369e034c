// Whole upgrades under `allow includes`. Those that stop at an edit are in stops.tests.

import server/scenarios { CommandResult, read_file, run_command, write_file }
import ./commands { history, previewed, refusal, with_tool }
import ./dialects { Dialect }
import ./drafts { Slot, Step }
import ./helpers { gone, outcome, unexpected }
import ./plain_model { expect_as_modeled }

test "a refusal names `allow includes` only if that would admit the line" {
  advice =
    ". If your program takes includes, put `allow includes` at the top of the list of changes"
  line = each("!include a", " \t!includedir\t a b ", "!include # a", "!include ;", "!include c:=")
  expect outcome("", line, allow: "includes") == line
  expect outcome("", line, allow: "flags") == unexpected + advice
  expect outcome("", "!include a=b\n!include a=c").ends_with(advice)
  expect outcome("", "!includedir a=b\\", allow: "backslash").ends_with(advice)
  expect not outcome("", "a = \\\n!includedir b\\", allow: "backslash").ends_with(advice)
  other = each("!includes a", "!Include a", "! include a", "!include/a", "!include a\rb")
  expect outcome("", other, allow: each("", "includes")) == unexpected
}

test "an include line needs a path" {
  expect outcome("", each("!include", " !includedir \t", "!include\r\n"), allow: "includes")
    == "line 1: an include line needs a path"
}

test "a path with `=` makes a key only without `allow includes`" {
  expect outcome("rename '!include a' to c", "!include a=b") == "c=b"
  expect outcome("rename '!include a' to c", "!include a=b", allow: "includes") == "!include a=b"
  expect outcome("rename !include to c", "!include=b", allow: "includes") == "c=b"
}

test "an include line ends a value unless it continues it, and is never continued itself" {
  expect outcome("remove a", "a =\n !include x\n !include", allow: "includes indent")
    == "{gone}\n# a =\n#  !include x\n#  !include"
  text = "a = 1\n!include x\\\n"
  expect outcome("rename b to c", "{text} b = 1", allow: "includes {each("indent", "backslash")}")
    == "{text} c = 1"
}

test "an include line keeps its own comments, and gets no others" {
  include = each("", "; own\r\n") + "!include x # settings-release: 9\r\n"
  expect outcome("remove a", "a = 1 # why\n{include}", allow: "includes")
    == "# why\n{gone}\n# a = 1\n\n{include}"
  expect outcome("move [s] to [t]", "[t]\na = 1\n[s] # why\n{include}", allow: "includes")
    == "[t]\na = 1\n\n# why\n\n{include}"
}

fn moved_among_includes(text: Str) -> Text {
  outcome("rename [s] a to [t] a", text, allow: "includes repeats")
}

test moved_among_includes {
  "[s]\na=1\n[t]\nb=1\n!include x\nc=1" => "[s]\n[t]\nb=1\na=1\n!include x\nc=1"
  "[t]\nb=1\n!include x\n[s]\na=1"      => "[t]\nb=1\n!include x\na=1\n\n[s]"
  "[s]\n!include x\na=1"                => "[s]\n!include x\n\n[t]\na=1"
  "[s]\na=1\n!include x"                => "[t]\na=1\n\n[s]\n!include x"
  "[s]\na=1\n!include x\na=2\n[t]"      => "[t]\na=1\n\n[s]\n!include x\n[t]\na=2"
}

test "an old default goes above every include line, and their comments" {
  rest = each("", "b = 1\n", "[s]\nb = 1\n")
  header = each("[s]", "[t]")
  text =
    outcome("default [s] a from 1 to 2", "{header}\n# own\n!include x\n{rest}", allow: "includes")
  between = if header == "[s]" { "" } else { "[t]\n" }
  expect text.starts_with("[s]\n# Release 2")
  expect text.ends_with("\na = 1\n\n{between}# own\n!include x\n{rest}")
}

test "a key that arrives above an indented include line is lined up with it" {
  expect outcome("default [s] a from 1 to 2", "[s]\n  !include x", allow: "includes indent")
    .ends_with("\n  a = 1\n\n  !include x")
}

fn merged_among_includes(text: Str) -> Text { outcome("move [s] to [t]", text, allow: "includes") }

test merged_among_includes {
  "[t]\nb=1\n[s]\na=1\n# own\n !include x"       => "[t]\nb=1\na=1\n# own\n !include x"
  "[s]\na=1\n[t]\nb=1\n!include x\nc=1"          => "[t]\nb=1\na=1\n!include x\nc=1"
  "[s]\n!include x\n[t]\nb=1"                    => "[t]\n!include x\n[t]\nb=1"
  "[t]\n[u]\n!include x\n[s]\na=1"               => "[t]\n[u]\n!include x\n[t]\na=1"
  "[t]\n[u]\n!include x\n[s]\n!include y"        => "[t]\n[u]\n!include x\n[t]\n!include y"
  "[t]\na=1\n[u]\nb=1\n[s]\na=1 # c\n!include x" => "[t]\n# c\na=1\n[u]\nb=1\n[t]\n!include x"
}

test "a my.cnf may end with an include line" with scenarios {
  with_tool(() => {
    changes = "rename [mysqld] key_buffer to key_buffer_size"
    text = """
      [mysqld]
      skip-networking
      key_buffer = 16M

      # Local additions.
      !includedir /etc/mysql/conf.d/

      """
    expect previewed(changes, text, allow: "flags repeats includes") == CommandResult {
      stdout: """
        @@ -1,6 +1,8 @@
        +# settings-release: 2
        +
         [mysqld]
         skip-networking
        -key_buffer = 16M
        +key_buffer_size = 16M
        {" "}
         # Local additions.
         !includedir /etc/mysql/conf.d/
        2: renamed [mysqld] key_buffer to [mysqld] key_buffer_size
        app.conf would go from release 1 to 2

        """,
    }
  })
}

test "an include line keeps its indentation and its comment" with scenarios {
  with_tool(() => {
    changes = "remove [mysqld] query_cache_size"
    text = """
      [mysqld]
      # Shared with the replicas.
        !include site.cnf

      query_cache_size = 16M

      """
    expect previewed(changes, text, allow: "includes") == CommandResult {
      stdout: """
        @@ -1,5 +1,8 @@
        +# settings-release: 2
        +
         [mysqld]
         # Shared with the replicas.
           !include site.cnf
        {" "}
        -query_cache_size = 16M
        +# Release 2 no longer has this setting.
        +# query_cache_size = 16M
        2: commented out [mysqld] query_cache_size, which is gone
        app.conf would go from release 1 to 2

        """,
    }
  })
}

test "an include line isn't a key, whatever its path holds" with scenarios {
  with_tool(() => {
    text = """
      !include role=db #1.cnf
      !include role=db #1.cnf
      [mysqld]

      """
    expect previewed("", text, allow: "includes") == CommandResult {
      stdout: """
        @@ -1,3 +1,5 @@
        +# settings-release: 2
        +
         !include role=db #1.cnf
         !include role=db #1.cnf
         [mysqld]
        app.conf would go from release 1 to 2

        """,
    }
  })
}

test "a line that continues a value isn't an include line" with scenarios {
  with_tool(() => {
    changes = "remove [a] banner"
    text = """
      [a]
      banner = Never write \\
      !include this.cnf

      """
    expect previewed(changes, text, allow: "includes backslash") == CommandResult {
      stdout: """
        @@ -1,3 +1,6 @@
        +# settings-release: 2
        +
         [a]
        -banner = Never write \\
        -!include this.cnf
        +# Release 2 no longer has this setting.
        +# banner = Never write \\
        +# !include this.cnf
        2: commented out [a] banner, which is gone
        app.conf would go from release 1 to 2

        """,
    }
  })
}

test "an include line is refused without its `allow` line, or without a path" with scenarios {
  with_tool(() => {
    text = "[mysqld]\nport = 3306\n"
    expect previewed("", "{text}!includedir conf.d\n", allow: "flags repeats") == refusal(
      "app.conf: line 3: expected `key = value`, `[section]` or a comment. If your program takes "
        + "includes, put `allow includes` at the top of the list of changes"
    )
    expect previewed("", "{text}\n!include \n", allow: "includes")
      == refusal("app.conf: line 4: an include line needs a path")
  })
}

test "an included file has no say in the upgrade, and is left alone" with scenarios {
  with_tool(() => {
    includes = "!include conf.d/site.cnf\n!includedir conf.d\n"
    write_file("changes", "allow includes\n{history}")
    write_file("plain", "a = 1\n{includes}")
    write_file("conf.d/site.cnf", "a = 2\nb = 3\n?")
    expect run_command("changes plain --from 1 --to 2").exit_code == 0
    expect read_file("plain") == "# settings-release: 2\n\nb = 1\n{includes}"
    expect read_file("conf.d/site.cnf") == "a = 2\nb = 3\n?"
  })
}

// Drawn files seldom have an include line just where a change would pass it.
test "no change takes a key past an include line, in any file of four lines" {
  lines: List<Str> = ["[red]\n", "[blue]\n", "a=1\n", "!include x\n"]
  var text = ""
  for _ in 0..4 { text.add(lines[each(0..4)]) }
  red = Slot { group: :red, word: :a }
  top = Slot { ..red, group: none }
  steps: List<Step> = [
    :move(:red),
    :rename(red, Slot { ..red, group: :blue }),
    :rename(red, top),
    :rename(top, red),
    :new_default(red, 1),
  ]

  for step in steps {
    expect_as_modeled(Dialect { has_repeats: true, has_includes: true }, text, [step])
  }
}
