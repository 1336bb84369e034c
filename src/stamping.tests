// Where the stamp goes, and the opening lines that stay above it.

import server/scenarios { CommandResult }
import ./commands { previewed, with_tool }
import ./drafts { Rows, Slot, Step, Steps, playable, releases_of, written }
import ./helpers { history_of, upgraded }
import ./plain_model { expect_comments_follow, has_to_stop }
import ./plain_reader { opening_of }
import ./upgrade

test "a stamp is added once, and then updated where it is" {
  releases = history_of("release 3").releases
  expect upgrade.through("a = 1", []) == "a = 1"
  expect upgrade.through("", releases) == "# settings-release: 3\n"
  expect upgrade.through("\u{feff}[s]\r\n", releases)
    == "\u{feff}# settings-release: 3\r\n\r\n[s]\r\n"
  expect upgrade.through("a = 1 # a\n ;settings-release:1", releases)
    == "a = 1 # a\n ;settings-release: 3"
}

fn stamped(text: Str) -> Text { upgrade.through(text, history_of("").releases) }

test stamped {
  "#!/x"                              => "#!/x\n# settings-release: 2"
  "#!/x\n\na = 1"                     => "#!/x\n# settings-release: 2\n\na = 1"
  "#!/x\n ; -*-\n# -*-"               => "#!/x\n ; -*-\n# settings-release: 2\n\n# -*-"
  "#!/x\n#!/y"                        => "#!/x\n# settings-release: 2\n\n#!/y"
  "# -*-\n# -*- b"                    => "# -*-\n# settings-release: 2\n\n# -*- b"
  " #!/x"                             => "# settings-release: 2\n\n #!/x"
  "\n#!/x"                            => "# settings-release: 2\n\n#!/x"
  "a = 1 # -*-"                       => "# settings-release: 2\n\na = 1 # -*-"
  "# settings-release: 1\n\n#!/x"     => "# settings-release: 2\n\n#!/x"
  "#!/x\na = 1\n#settings-release: 1" => "#!/x\na = 1\n#settings-release: 2"
  "# settings-release: 1-*-"          => "# settings-release: 2"
}

test "opening lines stay first when the stamp is further down" {
  stamp = "# settings-release: 2"
  expect upgraded("rename [s] a to [] a", "#!/x\n[s]\n{stamp}\na = 1")
    == "#!/x\n\na = 1\n\n[s]\n{stamp}"
  expect upgraded("move [s] to [t]", "#!/x\n[s]\n[t]\n{stamp}") == "#!/x\n[t]\n{stamp}"
}

test "a blank line keeps a comment with its owner if it comes to the top" {
  rest = each("#!/x\nb = 1", "# -*-\n[s]") + "\n# settings-release: 2"
  expect upgraded("rename a to [t] a", "a = 1\n{rest}") == "\n{rest}\n\n[t]\na = 1"
}

test "a new stamp goes below a coding line" with scenarios {
  with_tool(() => {
    expect previewed("rename [a] t to u", "; -*- mode: conf -*-\n[a]\nt = 1\n") == CommandResult {
      stdout: """
        @@ -1,3 +1,5 @@
         ; -*- mode: conf -*-
        +# settings-release: 2
        +
         [a]
        -t = 1
        +u = 1
        2: renamed [a] t to [a] u
        app.conf would go from release 1 to 2

        """,
    }
  })
}

test "the opening lines stay when the key below them leaves" with scenarios {
  with_tool(() => {
    text = "#!/usr/bin/prog\n# -*- coding: utf-8 -*-\n# How many.\nt = 1\nv = 2\nw = 3\n"
    expect previewed("rename t to [b] u", text) == CommandResult {
      stdout: """
        @@ -1,6 +1,10 @@
         #!/usr/bin/prog
         # -*- coding: utf-8 -*-
        -# How many.
        -t = 1
        +# settings-release: 2
        +
         v = 2
         w = 3
        +
        +[b]
        +# How many.
        +u = 1
        2: renamed t to [b] u
        app.conf would go from release 1 to 2

        """,
    }
  })
}

test "opening lines stay first, and no key's comment becomes one, wherever the stamp is" (
  rows: Rows,
  drawn: Steps,
  stamp_at: u8?,
) {
  plain = written(rows)
  steps = playable(drawn)
  if has_to_stop(plain, steps) { return }

  // Every comment would be an opening line if it came first.
  var lines = (each("", "#!/bin/prog \r\n") + plain.replace(".", ". -*-")).split_inclusive('\n')
    .map(line => copy line)
  if stamp_at is some(at) {
    lines.insert(Int(at) % (lines.size + 1), "# settings-release: 0\n")
  }

  text = lines.join("")
  releases = releases_of(steps)
  upgraded = upgrade.through(text, releases)
  expect upgraded.starts_with(opening_of(text))
  expect stamp_at is not none or upgraded.starts_with("{opening_of(text)}# settings-release: ")
  expect_comments_follow(text, steps, upgraded)
  expect upgrade.through("\u{feff}{text}", releases) == "\u{feff}{upgraded}"
}

// Drawn files seldom have this shape, so it's tried with every way for the first key to go.
test "a comment that moves up to the top stays with its key" {
  first = Slot { group: none, word: :a }
  second = Slot { group: none, word: :b }
  away = Slot { group: :red, word: :a }
  steps: List<Step> = [
    each(Step.rename(first, away), :rename(first, second), :double(first, away), :remove(first)),
    :rename(second, Slot { group: :blue, word: :b }),
  ]

  top = each("", "#!/bin/prog\n")
  text = "{top}a=1{each("", " # note 0. -*-")}\n# note 1. -*-\nb=1\n# settings-release: 0\n"
  upgraded = upgrade.through(text, releases_of(steps))
  expect upgraded.starts_with(top)
  expect_comments_follow(text, steps, upgraded)
}
