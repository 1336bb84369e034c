// These tests run the real main on a simulated machine.
import file_details
import server/scenarios {
  CommandResult, check_all_or_nothing, check_concurrent, read_file, run_command, write_file,
}
import ./commands { previewed, refusal, stop, with_tool }

test "a file is upgraded in place, and then knows its release" with scenarios {
  with_tool(() => {
    expect run_command("changes plain --from 1 --to 2")
      == CommandResult { stdout: "2: renamed a to b\nplain went from release 1 to 2\n" }
    expect run_command("changes plain")
      == CommandResult { stdout: "3: renamed b to [s] c\nplain went from release 2 to 3\n" }
    expect run_command("changes plain")
      == CommandResult { stdout: "plain is already at release 3\n" }
    expect read_file("plain") == "# settings-release: 3\n\n[s]\n# why\nc = 1\n"
  })
}

test "a conflict in the last release leaves the file as it was" with scenarios {
  with_tool(() => {
    text = "a = 1\n[s]\nc = 2\n"
    write_file("plain", text)
    expect run_command("changes plain --from 1") == stop(
      """
        can't upgrade to release 3: an old key and its replacement disagree
          line 1: a = 1, which gives [s] c = 1
          line 3: [s] c = 2
        Make them agree, or delete the one that you don't want.
        """,
      file: "plain",
    )

    expect read_file("plain") == text
  })
}

test "a dry run shows a diff and changes nothing" with scenarios {
  with_tool(() => {
    expect run_command("changes stamped --to 2 --dry-run") == CommandResult {
      stdout: """
        @@ -1,2 +1,2 @@
        -# settings-release: 1
        -a = 1
        +# settings-release: 2
        +b = 1
        2: renamed a to b
        stamped would go from release 1 to 2

        """,
    }

    expect read_file("stamped") == "# settings-release: 1\na = 1\n"
  })
}

test "bad input is refused with its reason" with scenarios {
  with_tool(() => {
    write_file("latin", [u8(0xe9)])
    write_file("yaml", "# c\na: 1\n")
    expect run_command("changes plain")
      == refusal("plain: it doesn't say which release it's for, so give that with --from")
    expect run_command("changes stamped --from 2")
      == refusal("stamped: it says that it's for release 1, not 2")
    expect run_command("changes stamped --to 4")
      == refusal("stamped: the list of changes has no release 4")
    expect run_command("changes plain --from 3 --to 1")
      == refusal("plain: it's for release 3, and can't go back to 1")
    expect run_command("changes none") == refusal("none: no such file or folder")
    expect run_command("changes no/file") == refusal("no/file: no such file or folder")
    expect run_command("none plain") == refusal("none: no such file or folder")
    expect run_command("changes latin" + each("", " --dry-run"))
      == refusal("latin: it isn't UTF-8 text")
    expect run_command("changes yaml")
      == refusal("yaml: line 2: expected `key = value`, `[section]` or a comment")
    expect run_command("plain changes")
      == refusal("plain: line 2: expected `release`, but found `a`")
    expect run_command("changes").exit_code == 2
    expect read_file("none") is none
  })
}

test "a file that can't be updated has its own exit code" with scenarios {
  with_tool(() => {
    write_file("folder/file", "")
    expect run_command("changes folder --from 1")
      == CommandResult { exit_code: 3, stderr: "folder: can't update it: it's a folder\n" }
  })
}

test "whatever fails, the file is the old one or the new one" with scenarios {
  with_tool(() => check_all_or_nothing("changes stamped"))
}

test "two upgrades at once act as if one ran after the other" with scenarios {
  first = each("changes stamped", "changes stamped --to 2")
  with_tool(() => check_concurrent(first, "changes stamped"))
}

test "a color code in a value can't hide or restyle a message" with scenarios {
  with_tool(() => {
    write_file("plain", "a = \u{1b}[8mx\ty\nb = 2\n")
    expect run_command("changes plain --from 1").stderr
      .contains("line 1: a = \u{fffd}[8mx\ty, which gives b = \u{fffd}[8mx\ty\n  line 2: b = 2\n")
  })
}

fn make_read_only(path: Path) {
  scenarios.main_host().run_function(() => {
    file_details.chmod(path, 0o555) catch e { panic("{e}") }
  })
}

test "a read-only file that's up to date is no failure" with scenarios {
  with_tool(() => {
    make_read_only("stamped")
    expect run_command("changes stamped --to 1")
      == CommandResult { stdout: "stamped is already at release 1\n" }
  })
}

test "without leave to write, a run ends as a dry run does unless it has to save" with scenarios {
  with_tool(() => {
    needs_saving = "a = 1"
    text =
      each(needs_saving, "# settings-release: 3", "a = 1\nb = 2", "a: 1", "# settings-release: 9")
    write_file("etc/conf", text)
    if each(true, false) { make_read_only("etc/conf") } else { make_read_only("etc") }

    file = each("etc/conf", "etc/none", "etc/none/conf", "etc/conf/conf")
    command = "changes {file}{if text.starts_with("#") { "" } else { " --from 1" }}"
    denied = CommandResult { exit_code: 3, stderr: "etc/conf: can't update it: access is denied\n" }
    dry_run = run_command("{command} --dry-run")
    expect run_command(command)
      == if file == "etc/conf" and text == needs_saving { denied } else { dry_run }
    expect read_file("etc/conf") == text
  })
}

test "a stray comma in a list of special values or new keys is refused" with scenarios {
  with_tool(() => {
    convert = "convert [a] t from m to s times 60 except"
    (change, item) = each(
      ("{convert} -1, and 0", "-1,"),
      ("{convert} -1,0", "-1,0"),
      ("split [a] t at : into x, and y", "x,"),
    )

    expect previewed(change, "[a]\nt = -1\n") == refusal(
      "changes: line 3: `{item}` has a comma, so join the items with `and`, or use quotes if the "
        + "comma is meant"
    )
  })
}

test "a comma in quotes is part of a special value" with scenarios {
  with_tool(() => {
    expect previewed(`convert [a] t from m to s times 60 except "1,5" and -1`, "[a]\nt = 1,5\n")
      == CommandResult {
        stdout: """
          @@ -1,2 +1,4 @@
          +# settings-release: 2
          +
           [a]
           t = 1,5
          2: converted [a] t from m to s
          app.conf would go from release 1 to 2

          """,
      }
  })
}

const split_command = `split [a] cmd at first " " into prog and args`

test "a split stops at a separator within a quoted phrase" with scenarios {
  with_tool(() => {
    expect previewed(split_command, "[a]\ncmd = \"/opt/my prog\" -v\n") == stop("""
      can't upgrade to release 2: a value can't be split into [a] prog and [a] args without cutting a quoted phrase
        line 2: [a] cmd = "/opt/my prog" -v
      Only you know what those quotes mean, so set the new keys by hand, in place of the old one.
      If it still stops, give the old key a value with no quotes for now, and set them after upgrading.
      """)
  })
}

test "a part that has a whole phrase keeps its quotes" with scenarios {
  with_tool(() => {
    expect previewed(split_command, "[a]\ncmd = sh -c \"a b\"\n") == CommandResult {
      stdout: """
        @@ -1,2 +1,5 @@
        +# settings-release: 2
        +
         [a]
        -cmd = sh -c "a b"
        +prog = sh
        +args = -c "a b"
        2: split [a] cmd into [a] prog and [a] args
        app.conf would go from release 1 to 2

        """,
    }
  })
}

test "a new stamp goes below a coding line" with scenarios {
  with_tool(() => {
    expect previewed("rename [a] t to u", "; -*- mode: conf -*-\n[a]\nt = 1\n") == CommandResult {
      stdout: """
        @@ -1,3 +1,5 @@
         ; -*- mode: conf -*-
        +# settings-release: 2
        +
         [a]
        -t = 1
        +u = 1
        2: renamed [a] t to [a] u
        app.conf would go from release 1 to 2

        """,
    }
  })
}

test "the opening lines stay when the key below them leaves" with scenarios {
  with_tool(() => {
    text = "#!/usr/bin/prog\n# -*- coding: utf-8 -*-\n# How many.\nt = 1\nv = 2\nw = 3\n"
    expect previewed("rename t to [b] u", text) == CommandResult {
      stdout: """
        @@ -1,6 +1,10 @@
         #!/usr/bin/prog
         # -*- coding: utf-8 -*-
        -# How many.
        -t = 1
        +# settings-release: 2
        +
         v = 2
         w = 3
        +
        +[b]
        +# How many.
        +u = 1
        2: renamed t to [b] u
        app.conf would go from release 1 to 2

        """,
    }
  })
}

const spelling_advice = "If not, take it out for now and set it again after upgrading."

test "an old default doesn't overrule a key that's spelled another way" with scenarios {
  with_tool(() => {
    changes = "default [mysqld] max_connections from 100 to 151"
    text = "[mysqld]\nport = 3306\nmax-connections = 500\n"
    expect previewed(changes, text, allow: "flags repeats includes") == stop("""
        can't upgrade to release 2: your program may take [mysqld] max-connections for [mysqld] max_connections
          line 3: [mysqld] max-connections = 500
        If they're the same key, set it only as max_connections. {spelling_advice}
        """)
  })
}

test "a rename doesn't miss a key that's spelled another way" with scenarios {
  with_tool(() => {
    expect previewed("rename key_buffer to key_buffer_size", "key-buffer = 16M\n") == stop("""
      can't upgrade to release 2: your program may take key-buffer for key_buffer
        line 1: key-buffer = 16M
      If they're the same key, set it only as key_buffer. {spelling_advice}
      """)
  })
}

test "a key isn't brought beside another spelling, and both are traced to her lines"
    with scenarios {
  with_tool(() => {
    changes = "rename [s] old to a\nrelease 3\n{each("rename [s] a to [t] a", "move [s] to [t]")}"
    expect previewed(changes, "[s]\nold = 1\n[t]\nA = 1\n") == stop("""
      can't upgrade to release 3: your program may take [t] A for [t] a
        line 4: [t] A = 1
        line 2: [s] old = 1, which gives [s] a = 1
      If they're the same key, set it only as a. {spelling_advice}
      """)
  })
}

test "an old default doesn't overrule a key in [DEFAULT]" with scenarios {
  with_tool(() => {
    changes = "default [s] t from 5 to 1"
    key = each("t", "T")
    expect previewed(changes, "[DEFAULT]\n{key} = 9\n\n[s]\nx = 1\n", allow: "indent") == stop("""
      can't upgrade to release 2: the old default of [s] t would overrule a key in [DEFAULT]
        line 2: [DEFAULT] {key} = 9
      Set t in its own section, to the value that you want.
      """)
    expect previewed(changes, "[DEFAULT]\n{key} = 9\n\n[s]\nt = 9\n", allow: "indent").exit_code
      == 0
  })
}

fn broken_reference(target: Str, reference: Str, lines: [Str]) -> CommandResult {
  stop("""
    can't upgrade to release 2: a value refers to {target}, and would then find another value or none
      {lines.join("\n  ")}
    References are never rewritten, so write the value out in place of {reference}.
    """)
}

test "a reference isn't left pointing at nothing, or moved beside another value" with scenarios {
  with_tool(() => {
    change = each("rename [s] base to root", "rename [s] log to [t] log")
    expect previewed(change, "[s]\nbase = /srv\nlog = %(base)s/log\n[t]\nbase = /tmp\n")
      == broken_reference("[s] base", "%(base)s", [
        "line 3: [s] log = %(base)s/log",
        "line 2: [s] base = /srv",
      ])
  })
}

test "a reference from a continued value in another section stops a rename" with scenarios {
  with_tool(() => {
    changes = "rename [base] deps to needs"
    reference = `{[base]deps}`
    text = "[base]\ndeps = pytest\n\n[testenv]\ndeps =\n    {reference}\n    mock\n"
    expect previewed(changes, text, allow: "indent") == broken_reference("[base] deps", reference, [
      "line 5: [testenv] deps = ⏎ {reference} ⏎ mock",
      "line 2: [base] deps = pytest",
    ])
  })
}

test "a key is respelled, and references move along with what they refer to" with scenarios {
  with_tool(() => {
    changes = """
      rename [s] max-conn to max_conn
      default [s] max_conn from 100 to 151
      move [s] to [t]
      """
    expect previewed(changes, "[s]\nmax-conn = 500\nbase = $\{HOME}/srv\nlog = %(base)s/log\n")
      == CommandResult {
        stdout: """
          @@ -1,4 +1,6 @@
          -[s]
          -max-conn = 500
          +# settings-release: 2
          +
          +[t]
          +max_conn = 500
           base = $\{HOME}/srv
           log = %(base)s/log
          2: renamed [s] max-conn to [s] max_conn
          2: moved 3 keys from [s] to [t]
          app.conf would go from release 1 to 2

          """,
      }
  })
}

test "extra blanks don't shift the parts of a split" with scenarios {
  with_tool(() => {
    change = `split [s] run at first " " into user and program and args`
    expect previewed(change, "[s]\nrun = www  /bin/prog\t-v  -x\n") == CommandResult {
      stdout: """
        @@ -1,2 +1,6 @@
        +# settings-release: 2
        +
         [s]
        -run = www  /bin/prog\t-v  -x
        +user = www
        +program = /bin/prog
        +args = -v  -x
        2: split [s] run into [s] user and [s] program and [s] args
        app.conf would go from release 1 to 2

        """,
    }
  })
}
