// Whole upgrades under `allow literal`.

import server/scenarios { CommandResult }
import ./commands { previewed, stop, with_tool }
import ./helpers { gone, outcome }

test "a literal value's quotes and marks are compared, split and removed with it" {
  expect outcome("rename a to b", "a = 'x'\nb = x", allow: "literal").contains("disagree")
  expect outcome("rename a to b", "a = ; x \nb =; x", allow: "literal") == "b =; x"
  expect outcome("split a at , into b and c", "a = 'x', # y", allow: "literal")
    == "b = 'x'\nc = # y"
  expect outcome("split a at : into b and c", "a = 'x:80'", allow: "literal")
    .contains("quoted phrase")
  expect outcome("convert a from m to s times 60", "a = 1 # x", allow: "literal")
    .contains("plain number")
  expect outcome("remove a", "a = 1 # settings-release: 9", allow: "literal")
    == "{gone}\n# a = 1 # settings-release: 9"
}

test "a flag and a header keep their comments among literal values" {
  expect outcome("move [s] to [t]", "[t]\na\n[s] # why\na # x = y", allow: "literal flags")
    == "[t]\n# x = y\na\n\n# why"
}

test "literal values that differ after a `;` disagree" with scenarios {
  with_tool(() => {
    changes = "rename [testenv] deps to needs"
    text = """
      [testenv]
      deps = mock ; python_version<"3.8"
      needs = mock ; python_version>="3.8"

      """
    expect previewed(changes, text, allow: "indent literal") == stop("""
      can't upgrade to release 2: an old key and its replacement disagree
        line 2: [testenv] deps = mock ; python_version<"3.8", which gives [testenv] needs = mock ; python_version<"3.8"
        line 3: [testenv] needs = mock ; python_version>="3.8"
      Make them agree, or delete the one that you don't want.
      """)
  })
}

test "a literal value is split whole, and no part or old default gets quotes" with scenarios {
  with_tool(() => {
    changes = """
      split [Service] Old at first " " into User and ExecStart
      default [Service] ExecStop from "x ; y" to z
      """
    text = "[Service]\nOld=www /bin/echo a ; /bin/echo b\n"
    expect previewed(changes, text, allow: "repeats backslash literal") == CommandResult {
      stdout: """
          @@ -1,2 +1,9 @@
          +# settings-release: 2
          +
           [Service]
          -Old=www /bin/echo a ; /bin/echo b
          +User=www
          +ExecStart=/bin/echo a ; /bin/echo b
          +
          +# Release 2 changed the default of ExecStop from x ; y to z.
          +# This line keeps the old value. Delete it to take the new default.
          +ExecStop=x ; y
          2: split [Service] Old into [Service] User and [Service] ExecStart
          2: added [Service] ExecStop = x ; y, since the default is now z
          app.conf would go from release 1 to 2

          """,
    }
  })
}
