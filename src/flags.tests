// Whole upgrades under `allow flags`.

import server/scenarios { CommandResult }
import ./commands { previewed, stop, with_tool }
import ./helpers { gone, outcome, unexpected }

test "a refusal names `allow flags` only if that would admit the line" {
  flag = each("a", " Skip_it-2.0 ", "a\t; x", "a # x = y")
  expect outcome("", flag, allow: "flags") == flag
  expect outcome("", flag, allow: "repeats")
    == "{unexpected}. If your program takes flags, put `allow flags` at the top of the list of changes"
  expect outcome("", each("a b", "a#x", "é", "!include", "a # x\ry"), allow: each("", "flags"))
    == unexpected
  expect outcome("", "a\na", allow: "flags").contains("`allow repeats`")
}

test "a flag is moved, merged and removed like any key" {
  text = "[s]\n# why\na  # how\n[t]\n b\n"
  expect outcome("move [s] to [t]", text, allow: "flags") == "[t]\n b\n\n # why\n a  # how\n"
  expect outcome("rename [s] a to [t] b", text, allow: "flags") == "[s]\n[t]\n # why\n # how\n b\n"
  expect outcome("remove [s] a", text, allow: "flags")
    == "[s]\n# why\n# how\n{gone}\n# a\n\n[t]\n b\n"
}

test "an old default that's written next to a flag has its `=`" {
  expect outcome("default b from 1 to 2", "a", allow: "flags").ends_with("\nb = 1")
}

test "a flag can't take a name that no flag can have, though a value can" {
  key = each("b c", "é", "b/c")
  expect outcome("rename a to '{key}'", "a = 1\na", allow: "flags repeats")
    .contains("a flag can't be renamed to {key}\n  line 2: a\n")
}

test "a flag is never split or converted" {
  change = each("split a at : into b and c", "convert a from m to s times 60 except ''")
  expect outcome(change, "\na", allow: "flags")
    .contains("no value to split or convert\n  line 2: a\n")
}

test "a flag is renamed as a flag, and counts as set" with scenarios {
  with_tool(() => {
    changes = """
      rename [mysqld] skip-locking to skip-external-locking
      default [mysqld] skip-networking from off to on
      """
    text = """
      [mysqld]
      skip-networking
      skip-locking  # One server only.
      key_buffer = 16M

      """
    expect previewed(changes, text, allow: "flags repeats") == CommandResult {
      stdout: """
        @@ -1,4 +1,6 @@
        +# settings-release: 2
        +
         [mysqld]
         skip-networking
        -skip-locking  # One server only.
        +skip-external-locking  # One server only.
         key_buffer = 16M
        2: renamed [mysqld] skip-locking to [mysqld] skip-external-locking
        app.conf would go from release 1 to 2

        """,
    }
  })
}

test "a flag disagrees with an empty value" with scenarios {
  with_tool(() => {
    changes = "rename [mysqld] log-bin to binlog"
    expect previewed(changes, "[mysqld]\nlog-bin\nbinlog =\n", allow: "flags") == stop("""
      can't upgrade to release 2: an old key and its replacement disagree
        line 2: [mysqld] log-bin, which gives [mysqld] binlog
        line 3: [mysqld] binlog = ""
      Make them agree, or delete the one that you don't want.
      """)
  })
}
