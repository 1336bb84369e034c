import ./helpers { upgraded }
import ./values { Name }

test "each change sees what the ones before it did" {
  expect upgraded("rename a to t\nrename b to a\nrename t to b", "# a\na = 1\n# b\nb = 2\n")
    == "# a\nb = 1\n# b\na = 2\n"
}

test "a conflict stops the upgrade" {
  expect upgraded("rename a to b", "a = 1\nb = 2") fails meaning.Obstacle.conflict(_, _, _)
}

test "the check refuses a wrong stamp, a wrong or extra value, and a lost or stray comment" {
  settings = reading.parse("a = 1").values()
  comments = commentary.collect(reading.parse("# x\na = 1 # x"))
  stamp = "# settings-release: 2\n"
  expect reads_as(stamp + "# x\n# new\na = 1 # x", "2", settings, comments)
  expect not reads_as(stamp + "# x\na = 1 # x", "3", settings, comments)
  wrong = each("# x\na = 2 # x", "# x\na = 1 # x\nb = 1", "# x\n# x", "a = 1 # x", "# x\na # x")
  expect not reads_as(stamp + wrong, "2", settings, comments)
  expect not reads_as(stamp + "# x\n\na = 1 # x", "2", settings, comments)
}

test "an old default is added with an explanation, in the section's style" {
  change = `default [s] wait from 30 to 5 because "Slow clients tie up workers."`
  expect upgraded(change, "[s]\n  port=80\n  #wait=30\n\n[t]\n") == """
    [s]
      port=80

      # Release 2 changed the default of wait from 30 to 5.
      # Why: Slow clients tie up workers.
      # This line keeps the old value. Delete it to take the new default.
      wait=30
      #wait=30

    [t]

    """
  expect upgraded(change, "[s]\nwait = 5") == "[s]\nwait = 5"
}

test "an old default is quoted if it has to be, and stays if the default changes back" {
  text = upgraded("default a from 'x # y' to z\nrelease 3\ndefault a from z to 'x # y'", "")
  expect text.ends_with("\na = \"x # y\"\n") and text.count("Release") == 1
}

test "a moved section is renamed where it stands" {
  expect upgraded("move [s] to [t]", "# s\n[ s ] # h\na = 1\n[u]\n[s]\nb = 2\n")
    == "# s\n[ t ] # h\na = 1\n[u]\n[t]\nb = 2\n"
  expect upgraded("move [s] to [t]", "[t]\na = 1\n\n") == "[t]\na = 1\n\n"
}

test "a moved section merges into one that's there, with all its comments" {
  text = """
    [t]
    b = 2

    [u]

    # About s
    [s] # beside s
    # About a
    a = 1

    # About b
    b = 2

    # c = 3

    """
  expect upgraded("move [s] to [t]", text) == """
    [t]
    # About b
    b = 2

    # About s
    # beside s

    # About a
    a = 1

    # c = 3

    [u]

    """
}

test "a split value's comments go to the first part, or to the one that keeps its name" {
  text = "# why\n  a  = 'x:80' # how\nz = 0\n"
  expect upgraded("split a at : into b and c", text)
    == "# why\n  b  = 'x' # how\n  c  = '80'\nz = 0\n"
  expect upgraded("split a at : into b and a", text)
    == "  b  = 'x'\n# why\n  a  = '80' # how\nz = 0\n"
  expect upgraded("split a at : into [s] b and c", text)
    == "  c  = '80'\nz = 0\n\n[s]\n# why\n  b  = 'x' # how\n"
}

test "a part is quoted if it has to be, or else stops the upgrade" {
  split = "split a at : into b and c"
  expect upgraded(split, "a = :'x'") == "b = \nc = \"'x'\""
  expect upgraded(split, `a = x:'"#'`) fails Stop { reason: :unwritable(_), .. }
}

test "a converted value gets a note, unless it has no unit" {
  convert = "convert a from minutes to seconds times 60 except -1"
  expect upgraded(convert, " # why\r\n a='5' # how\r\n").ends_with(
    " # why\r\n # Release 2 changed the unit to seconds. This was 5 minutes.\r\n a='300' # how\r\n"
  )
  expect upgraded(convert, "a = -1") == "a = -1"
}

test "a removed key becomes comments, which the next key doesn't take" {
  changes = "remove a because 'It did nothing.'\nrelease 3\nrename b to [s] b"
  expect upgraded(changes, "# why\na = 1 ; how\nb = 2\n") == """
    # settings-release: 3

    # why
    ; how
    # Release 2 no longer has this setting.
    # Why: It did nothing.
    # a = 1

    [s]
    b = 2

    """
  expect upgraded("remove a", "b = 2") == "b = 2"
}

test "a comment mark between quotes stays in the value" {
  expect upgraded("split a at first ' ' into b and c", `a = sh -c "x ; y"`)
    == "b = sh\nc = -c \"x ; y\""
  expect upgraded(
    "rename a to b",
    "a = echo 'x # y'\nb = echo 'x # z'",
  ) fails meaning.Obstacle.conflict(_, _, _)
}

test "a key that's both given a name and converted comes out right, by either piece of advice" {
  unit = "from min to s times 60"
  (value, changes) = each(
    ("5", "convert [s] a {unit}\nrename [s] a to [t] a"),
    ("5", "convert [s] a {unit}\nmove [s] to [t]"),
    ("5", "rename [s] a to x\nconvert [s] x into [t] a {unit}"),
    ("5:1", "split [s] a at : into x and y\nconvert [s] x into [t] a {unit}"),
  )

  text = each("[s]\na = {value}", "[t]\na = 300")
  expect reading.parse(upgraded(changes, text)).values().get(Name { section: "t", key: "a" })
    is some([:text("300")])
}
