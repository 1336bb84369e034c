// These tests run the real main on a simulated machine.
import file_details
import server/scenarios {
  CommandResult, check_all_or_nothing, check_concurrent, read_file, run_command, write_file,
}
import ./commands { refusal, stop, with_tool }

test "a file is upgraded in place, and then knows its release" with scenarios {
  with_tool(() => {
    expect run_command("changes plain --from 1 --to 2")
      == CommandResult { stdout: "2: renamed a to b\nplain went from release 1 to 2\n" }
    expect run_command("changes plain")
      == CommandResult { stdout: "3: renamed b to [s] c\nplain went from release 2 to 3\n" }
    expect run_command("changes plain")
      == CommandResult { stdout: "plain is already at release 3\n" }
    expect read_file("plain") == "# settings-release: 3\n\n[s]\n# why\nc = 1\n"
  })
}

test "an old default that one run saves is converted and moved by the next" with scenarios {
  with_tool(() => {
    write_file(
      "changes",
      """
        release 1
        release 2
        default [cache] ttl from 1500 to 500
        release 3
        convert [cache] ttl into ttl_s from ms to s divided by 1000
        move [cache] to [store]
        """,
    )
    write_file("app.conf", "[cache]\n# Measured in March.\nsize = 64\n")
    expect run_command("changes app.conf --from 1 --to 2") == CommandResult {
      stdout: """
        2: added [cache] ttl = 1500, since the default is now 500
        app.conf went from release 1 to 2

        """,
    }

    expect run_command("changes app.conf --dry-run") == CommandResult {
      stdout: """
        @@ -1,9 +1,10 @@
        -# settings-release: 2
        +# settings-release: 3
        {" "}
        -[cache]
        +[store]
         # Measured in March.
         size = 64
        {" "}
         # Release 2 changed the default of ttl from 1500 to 500.
         # This line keeps the old value. Delete it to take the new default.
        -ttl = 1500
        +# Release 3 changed the unit to s. This was 1500 ms.
        +ttl_s = 1.5
        3: converted [cache] ttl into [cache] ttl_s from ms to s
        3: moved 2 keys from [cache] to [store]
        app.conf would go from release 2 to 3

        """,
    }
  })
}

test "a conflict in the last release leaves the file as it was" with scenarios {
  with_tool(() => {
    text = "a = 1\n[s]\nc = 2\n"
    write_file("plain", text)
    expect run_command("changes plain --from 1") == stop(
      """
        can't upgrade to release 3: an old key and its replacement disagree
          line 1: a = 1, which gives [s] c = 1
          line 3: [s] c = 2
        Make them agree, or delete the one that you don't want.
        """,
      file: "plain",
    )

    expect read_file("plain") == text
  })
}

test "a dry run shows a diff and changes nothing" with scenarios {
  with_tool(() => {
    expect run_command("changes stamped --to 2 --dry-run") == CommandResult {
      stdout: """
        @@ -1,2 +1,2 @@
        -# settings-release: 1
        -a = 1
        +# settings-release: 2
        +b = 1
        2: renamed a to b
        stamped would go from release 1 to 2

        """,
    }

    expect read_file("stamped") == "# settings-release: 1\na = 1\n"
  })
}

test "bad input is refused with its reason" with scenarios {
  with_tool(() => {
    write_file("latin", [u8(0xe9)])
    write_file("yaml", "# c\na: 1\n")
    expect run_command("changes plain")
      == refusal("plain: it doesn't say which release it's for, so give that with --from")
    expect run_command("changes stamped --from 2")
      == refusal("stamped: it says that it's for release 1, not 2")
    expect run_command("changes stamped --to 4")
      == refusal("stamped: the list of changes has no release 4")
    expect run_command("changes plain --from 3 --to 1")
      == refusal("plain: it's for release 3, and can't go back to 1")
    expect run_command("changes none") == refusal("none: no such file or folder")
    expect run_command("changes no/file") == refusal("no/file: no such file or folder")
    expect run_command("none plain") == refusal("none: no such file or folder")
    expect run_command("changes latin" + each("", " --dry-run"))
      == refusal("latin: it isn't UTF-8 text")
    expect run_command("changes yaml")
      == refusal("yaml: line 2: expected `key = value`, `[section]` or a comment")
    expect run_command("plain changes")
      == refusal("plain: line 2: expected `release`, but found `a`")
    expect run_command("changes").exit_code == 2
    expect read_file("none") is none
  })
}

test "a file that can't be updated has its own exit code" with scenarios {
  with_tool(() => {
    write_file("folder/file", "")
    expect run_command("changes folder --from 1")
      == CommandResult { exit_code: 3, stderr: "folder: can't update it: it's a folder\n" }
  })
}

test "whatever fails, the file is the old one or the new one" with scenarios {
  with_tool(() => check_all_or_nothing("changes stamped"))
}

test "two upgrades at once act as if one ran after the other" with scenarios {
  first = each("changes stamped", "changes stamped --to 2")
  with_tool(() => check_concurrent(first, "changes stamped"))
}

test "a color code in a value can't hide or restyle a message" with scenarios {
  with_tool(() => {
    write_file("plain", "a = \u{1b}[8mx\ty\nb = 2\n")
    expect run_command("changes plain --from 1").stderr
      .contains("line 1: a = \u{fffd}[8mx\ty, which gives b = \u{fffd}[8mx\ty\n  line 2: b = 2\n")
  })
}

fn make_read_only(path: Path) {
  scenarios.main_host().run_function(() => {
    file_details.chmod(path, 0o555) catch e { panic("{e}") }
  })
}

test "a read-only file that's up to date is no failure" with scenarios {
  with_tool(() => {
    make_read_only("stamped")
    expect run_command("changes stamped --to 1")
      == CommandResult { stdout: "stamped is already at release 1\n" }
  })
}

test "without leave to write, a run ends as a dry run does unless it has to save" with scenarios {
  with_tool(() => {
    needs_saving = "a = 1"
    text =
      each(needs_saving, "# settings-release: 3", "a = 1\nb = 2", "a: 1", "# settings-release: 9")
    write_file("etc/conf", text)
    if each(true, false) { make_read_only("etc/conf") } else { make_read_only("etc") }

    file = each("etc/conf", "etc/none", "etc/none/conf", "etc/conf/conf")
    command = "changes {file}{if text.starts_with("#") { "" } else { " --from 1" }}"
    denied = CommandResult { exit_code: 3, stderr: "etc/conf: can't update it: access is denied\n" }
    dry_run = run_command("{command} --dry-run")
    expect run_command(command)
      == if file == "etc/conf" and text == needs_saving { denied } else { dry_run }
    expect read_file("etc/conf") == text
  })
}
