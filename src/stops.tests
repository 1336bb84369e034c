// Each way that an edit can stop an upgrade, with its message and her line.

import server/scenarios { read_file, run_command, write_file }
import ./commands { previewed, stop, with_tool }
import ./helpers { upgraded }

fn false_stamp(line_number: Int) -> Text {
  "line {line_number}: its comment would be put on a line of its own and be read as the stamp, so reword it"
}

test "text that can't be carried over stops the upgrade" with scenarios {
  with_tool(() => {
    (text, reason) = each(
      (`a = x:'"#'`, `line 1: no quotes can hold the value in c = '"#'`),
      ("a = 1:2 # settings-release: 9\nb = 1", false_stamp(1)[..]),
    )

    write_file("changes", "release 1\nrelease 2\nsplit a at : into b and c")
    write_file("plain", text)
    expect run_command("changes plain --from 1") == stop(reason, file: "plain")
    expect read_file("plain") == text
  })
}

test "a value that no quotes can hold is named by its line with no `allow` line" with scenarios {
  with_tool(() => {
    expect previewed("split [a] c at : into p and q", "[a]\nc = x:\"it's\"\n")
      == stop(`line 2: no quotes can hold the value in [a] q = "it's"`)
  })
}

test "an occurrence with a part that no quotes can hold is named by its line" with scenarios {
  with_tool(() => {
    changes = "release 3\nsplit a at : into b and c"
    expect previewed(changes, "a = 1:2\n" + `a = x:'"#'`, allow: "repeats")
      == stop(`line 2: no quotes can hold the value in c = '"#'`)
  })
}

test "a literal part or old default that would need quotes stops the upgrade" with scenarios {
  with_tool(() => {
    (change, start) = each(
      ("split a at , into b and c", `line 2: the value in b = x\`),
      (`default b from x\ to y`, `the value in b = x\`),
      ("default b from ' x' to y", `the value in b = " x"`),
    )

    changes = "release 3\n{change}"
    expect previewed(changes, "\na = x\\,y", allow: "literal backslash")
      == stop("{start} can't be read back without quotes, and `allow literal` adds none")
  })
}

test "a literal old default can't end with a blank" with scenarios {
  with_tool(() => {
    change = `default [shell] prompt from "> " to "$"`
    expect previewed(change, "[shell]\nhistory = 100\n", allow: "literal") == stop(
      `the value in [shell] prompt = "> " can't be read back without quotes, `
        + "and `allow literal` adds none"
    )
  })
}

test "a comment that would turn into a second stamp stops the upgrade" {
  expect upgraded("rename a to b", "a = 1 # settings-release: 9\nb = 1") fails Stop {
    reason: :false_stamp,
    line_number: 1,
  }
}

test "a comment that would be read as the stamp is pointed out" with scenarios {
  with_tool(() => {
    expect previewed("remove [a] t", "[a]\nt = 7 # settings-release: 9\n") == stop(false_stamp(2))
  })
}

test "whichever change makes a false stamp, in any release, her own line is named" with scenarios {
  // Each change puts the comment of one line on a line of its own.
  (change, culprit) = each(
    ("remove [b] t", 6),
    ("rename [a] t to [b] t", 3),
    ("split [b] t at : into [] top and u", 6),
    ("convert [b] n into [a] n from x to y times 1", 7),
    ("move [a] to [b]", 2),
    ("move [b] to [a]", 5),
    ("move [b] to [a]", 7),
    ("move [b] to [c]\nrelease 5\nmove [c] to [a]", 5),
    ("split [a] t at : into [b] u and v\nrelease 5\nremove [b] u", 3),
  )

  // Earlier releases shift her lines, and put them in another order.
  earlier = each(
    "",
    "default d from 1 to 2\nrename top to [z] top\nrelease 3\nrename [z] top to [] top\nrelease 4\n",
  )

  // The same comment is harmless on these lines, whose keys and headers it stays beside.
  harmless: List<Int> = if change.contains("move [b] to") { [1, 2, 3, 4] } else { [1, 5] }
  var lines: List<Text> = ["top = 1", "[a]", "t = 1:2", "n = 2", "[b]", "t = 1:2", "n = 2"]
  for number in harmless + [culprit] { lines[number - 1].add(" ;settings-release: 9") }

  with_tool(() => {
    expect previewed(earlier + change, lines.join("\n")).stderr
      .starts_with("app.conf: {false_stamp(culprit)}\n")
    lines[culprit - 1] = lines[culprit - 1].replace("settings-release:", "for release")
    expect previewed(earlier + change, lines.join("\n")).exit_code == 0
  })
}

test "a value's line that would be commented out into a stamp is pointed out" with scenarios {
  with_tool(() => {
    changes = "rename a to [s] b\nrelease 3\nremove [s] b"
    expect previewed(changes, "a = \\\n# c\n settings-release: 9\n", allow: "backslash")
      == stop("line 3: it would be commented out and be read as the stamp, so reword it")
  })
}

test "no key is written so that it reads as an include line" with scenarios {
  with_tool(() => {
    key = each("!include", "!includedir x")
    (change, place) = each(
      ("rename a to '{key}'", "line 1: "),
      ("split a at : into b and '{key}'", "line 1: "),
      ("default '{key}' from 1 to 2", ""),
    )

    expect previewed("release 3\n{change}", "a = 1:2", allow: "includes")
      == stop("{place}the key {key} would be read as an include line")
  })
}

test "an upgrade stops at an include line that a key would have to pass" with scenarios {
  with_tool(() => {
    (change, above) = each(
      ("rename a to [t] a", "a = 1\n\n\n"),
      ("rename [s] a to [t] a", "[s]\n!include w\na = 1\n"),
      ("default [t] a from 1 to 2", "\n\n\n"),
    )

    changes = "release 3\n{change}"
    expect previewed(changes, "{above}!include x\n[t]\n", allow: "includes") == stop(
      "line 4: [t] a has to be above this include line, whose files may set it too, so put a "
        + "section's header right above that line"
    )
    expect previewed(changes, "{above}[s]\n!include x\n[t]\n", allow: "includes").exit_code == 0
  })
}

test "a key below an include line of its section can't go outside all sections" with scenarios {
  with_tool(() => {
    expect previewed("release 3\nrename [s] a to [] a", "[s]\n!include x\na = 1", allow: "includes")
      == stop(
        "line 2: a can't leave its section without passing this include line, whose files may set it "
          + "too, so move it by hand"
      )
  })
}

test "an old key isn't merged with a replacement beyond an include line" with scenarios {
  with_tool(() => {
    changes = "release 3\n" + each("rename [s] a to [t] a", "move [s] to [t]")
    expect previewed(changes, "[t]\na = 1\n!include x\n[s]\na = 1", allow: "includes") == stop(
      "line 2: [t] a and the key that it replaces have an include line between them, whose files "
        + "may set them too, so set both on the same side of it"
    )
    expect previewed(changes, "[t]\n!include x\na = 1\n[s]\na = 1", allow: "includes").exit_code
      == 0
  })
}

test "a stop at an include line has her line, though an old default came first" with scenarios {
  with_tool(() => {
    changes = """
      default [mysqld] port from 3306 to 3307
      release 3
      rename [mysqld] key_buffer to key_buffer_size
      """
    text = "[mysqld]\nkey_buffer = 16M\n!includedir conf.d\nkey_buffer_size = 16M\n"
    expect previewed(changes, text, allow: "includes") == stop(
      "line 4: [mysqld] key_buffer_size and the key that it replaces have an include line between "
        + "them, whose files may set them too, so set both on the same side of it"
    )
  })
}

test "a file of only an include line has no room for an old default" with scenarios {
  with_tool(() => {
    changes = "release 3\ndefault [mysqld] max_connections from 100 to 151"
    text = "# All settings are in conf.d.\n!includedir conf.d\n"
    expect previewed(changes, text, allow: "includes") == stop(
      "line 2: [mysqld] max_connections has to be above this include line, whose files may set it "
        + "too, so put a section's header right above that line"
    )
  })
}

test "an upgrade stops at a line of hers that would come to continue a value" with scenarios {
  with_tool(() => {
    (change, text) = each(
      ("move [s] to [t]", "a = 1\n[s]\n  b = 1\n  [t]\n"),
      ("move [old] to [new]", "debug = on\n[old]\n  size = 1\n  [new]\n"),
      ("move [s] to [t]", "a\n[s]\n\n  [t]\n"),
      ("remove b", "\ta = 1\n      b = 1\n\n\t c = 1\n"),
      ("rename b to [t] b", "\ta = 1\n      b = 1\n\n\t c = 1\n"),
    )

    changes = "release 3\n{change}"
    expect previewed(changes, text, allow: "indent flags") == stop(
      "line 4: once the lines around it have moved, a value would take in the deeper line below "
        + "it, so indent the keys and headers there alike"
    )
  })
}

test "an upgrade stops at an include line that would come to continue a value" with scenarios {
  with_tool(() => {
    text = "\ta = 1\n      b = 1\n\t !include x\n"
    expect previewed("release 3\nremove b", text, allow: "indent includes") == stop(
      "line 3: once the lines around it have moved, a value would take in the deeper line below "
        + "it, so indent the keys, headers and include lines there alike"
    )
  })
}
