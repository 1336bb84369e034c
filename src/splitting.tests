import server/scenarios { CommandResult }
import ./commands { previewed, stop, with_tool }

fn shown(value: Str, separator: Str, count: Int, cuts: Cuts) -> Text? {
  cut(value, separator, count, cuts)?.parts.join("|")
}

test shown {
  "a:b", ":", 2, :all       => "a|b"
  ":", ":", 2, :all         => "|"
  "a", ":", 2, :all         => none
  "", ":", 2, :last         => none
  "a:b", ":", 3, :first     => none
  "a:b:c", ":", 2, :all     => none
  "a:b:c:d", ":", 3, :first => "a|b|c:d"
  "a:b:c:d", ":", 3, :last  => "a:b|c|d"
  "[::1]:80", ":", 2, :last => "[::1]|80"
  "a:::b", "::", 2, :last   => "a:|b"
  "a:::b", "::", 2, :first  => "a|:b"
  "a:::b", "::", 2, :all    => "a|:b"
  "a \tb", " ", 2, :all     => "a|b"
  " a  ", " ", 3, :all      => "|a|"
  "a  b", " ", 3, :last     => none
  "a    b", "  ", 3, :all   => "a||b"
  "a\t\tb", "\t", 3, :all   => "a||b"
  "80×24", "×", 2, :all     => "80|24"
}

const split_command = `split [a] cmd at first " " into prog and args`

test "a split stops at a separator within a quoted phrase" with scenarios {
  with_tool(() => {
    expect previewed(split_command, "[a]\ncmd = \"/opt/my prog\" -v\n") == stop("""
      can't upgrade to release 2: a value can't be split into [a] prog and [a] args without cutting a quoted phrase
        line 2: [a] cmd = "/opt/my prog" -v
      Only you know what those quotes mean, so set the new keys by hand, in place of the old one.
      If it still stops, give the old key a value with no quotes for now, and set them after upgrading.
      """)
  })
}

test "a part that has a whole phrase keeps its quotes" with scenarios {
  with_tool(() => {
    expect previewed(split_command, "[a]\ncmd = sh -c \"a b\"\n") == CommandResult {
      stdout: """
        @@ -1,2 +1,5 @@
        +# settings-release: 2
        +
         [a]
        -cmd = sh -c "a b"
        +prog = sh
        +args = -c "a b"
        2: split [a] cmd into [a] prog and [a] args
        app.conf would go from release 1 to 2

        """,
    }
  })
}

test "extra blanks don't shift the parts of a split" with scenarios {
  with_tool(() => {
    change = `split [s] run at first " " into user and program and args`
    expect previewed(change, "[s]\nrun = www  /bin/prog\t-v  -x\n") == CommandResult {
      stdout: """
        @@ -1,2 +1,6 @@
        +# settings-release: 2
        +
         [s]
        -run = www  /bin/prog\t-v  -x
        +user = www
        +program = /bin/prog
        +args = -v  -x
        2: split [s] run into [s] user and [s] program and [s] args
        app.conf would go from release 1 to 2

        """,
    }
  })
}

test "a split at the last run of blanks leaves the others as written" with scenarios {
  with_tool(() => {
    changes = """
      split [job] run at last " " into command and target
      rename [job] mail to notify
      """
    text = "[job]\nrun = tar  -c \"my files\" \t/backup  # nightly\nnotify = root\n"
    expect previewed(changes, text) == CommandResult {
      stdout: """
        @@ -1,3 +1,6 @@
        +# settings-release: 2
        +
         [job]
        -run = tar  -c "my files" \t/backup  # nightly
        +command = tar  -c "my files"  # nightly
        +target = /backup
         notify = root
        2: split [job] run into [job] command and [job] target
        2: check [job] notify: you had already set it, and it replaces [job] mail
        app.conf would go from release 1 to 2

        """,
    }
  })
}
