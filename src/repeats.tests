// Whole upgrades under `allow repeats`.

import server/scenarios { CommandResult }
import ./commands { previewed, stop, with_tool }
import ./helpers { gone, outcome, told }

test "a key's occurrences keep their order across headers, duplicates included" {
  text = "[s]\na = 2\n\na = 1\n\n[u]\n[s]\n  # last\n  a = 2\n"
  expect outcome("rename [s] a to b", text, allow: "repeats") == text.replace("a =", "b =")
  expect outcome("rename [s] a to [t] b", text, allow: "repeats")
    == "[s]\n\n[u]\n[s]\n\n[t]\nb = 2\nb = 1\n\n# last\nb = 2\n"
  expect outcome("remove [s] a", text, allow: "repeats")
    == "[s]\n{gone}\n# a = 2\n\n{gone}\n# a = 1\n\n[u]\n[s]\n  # last\n  {gone}\n  # a = 2\n"
}

test "if two lists agree, each occurrence's comments go above the matching one" {
  text = "[t]\na = 1\na = '1' # kept\n[s]\n# first\na = 1\na = 1 # second\n"
  merged = "[t]\n# first\na = 1\n# second\na = '1' # kept\n"
  expect outcome("move [s] to [t]", text, allow: "repeats") == merged
  expect outcome("rename [s] a to [t] a", text, allow: "repeats") == "{merged}[s]\n"
}

test "a list disagrees with a longer or a shorter one" {
  change =
    each("move [s] to [t]", "move [t] to [s]", "rename [s] a to [t] a", "rename [t] a to [s] a")
  expect outcome(change, "[s]\na = 1\n[t]\na = 1\na = 1", allow: "repeats").count("\n  line ") == 3
}

test "an occurrence that can't be split or converted is named by its own line" {
  (change, good) =
    each(("split a at : into b and c", "1:2"), ("convert a from m to s times 60", "1"))
  stop = outcome("rename z to a\nrelease 3\n{change}", "z = {good}\nz = x\nz = y", allow: "repeats")
  expect stop.contains("\n  line 2: z = x, which gives a = x\n") and stop.count("line ") == 1
}

test "a repeated key is counted once" {
  expect told("move [s] to [t]", "[s]\na = 1\na = 2", allow: "repeats")
    == "2: moved 1 key from [s] to [t]"
}

test "each occurrence of a repeated key moves with its own comments" with scenarios {
  with_tool(() => {
    changes = "rename [PHP] extension to [modules] load"
    text = """
      [PHP]
      ; Thumbnails.
      extension=gd
      memory_limit=128M
      short_open_tag=Off
      extension=curl ; For the feed.

      """
    expect previewed(changes, text, allow: "repeats") == CommandResult {
      stdout: """
        @@ -1,6 +1,10 @@
        +# settings-release: 2
        +
         [PHP]
        -; Thumbnails.
        -extension=gd
         memory_limit=128M
         short_open_tag=Off
        -extension=curl ; For the feed.
        +
        +[modules]
        +; Thumbnails.
        +load=gd
        +load=curl ; For the feed.
        2: renamed [PHP] extension to [modules] load
        app.conf would go from release 1 to 2

        """,
    }
  })
}

test "each occurrence of a repeated key is split or converted" with scenarios {
  with_tool(() => {
    changes = """
      split [net] listen at : into host and port
      convert [net] retry from minutes to seconds times 60 except -1
      """
    text = """
      [net]
      listen = a:80
      listen = b:80  # spare
      retry = 1
      retry = 5
      retry = -1

      """
    expect previewed(changes, text, allow: "repeats") == CommandResult {
      stdout: """
        @@ -1,6 +1,12 @@
        +# settings-release: 2
        +
         [net]
        -listen = a:80
        -listen = b:80  # spare
        -retry = 1
        -retry = 5
        +host = a
        +port = 80
        +host = b  # spare
        +port = 80
        +# Release 2 changed the unit to seconds. This was 1 minutes.
        +retry = 60
        +# Release 2 changed the unit to seconds. This was 5 minutes.
        +retry = 300
         retry = -1
        2: split [net] listen into [net] host and [net] port
        2: converted [net] retry from minutes to seconds
        app.conf would go from release 1 to 2

        """,
    }
  })
}

test "lists in another order disagree, and every occurrence of both is shown" with scenarios {
  with_tool(() => {
    changes = "rename [net] dns to server"
    expect previewed(changes, "[net]\ndns = a\ndns = b\nserver = b\nserver = a\n", allow: "repeats")
      == stop("""
        can't upgrade to release 2: an old key and its replacement disagree
          line 2: [net] dns = a, which gives [net] server = a
          line 3: [net] dns = b, which gives [net] server = b
          line 4: [net] server = b
          line 5: [net] server = a
        Make them agree, or delete the one that you don't want.
        """)
  })
}
