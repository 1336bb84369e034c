import ./dialects { Dialect }
import ./helpers { change_of }
import ./reading

// Whether `after` has the comments of `before` where a change should leave them.
fn accepts(change: Str, before: Str, after: Str) -> Bool {
  dialect = Dialect { has_repeats: true, has_includes: true }
  var wanted = commentary.collect(reading.parse(before, dialect))
  follow(edit wanted, change_of(change))
  are_kept(wanted, commentary.collect(reading.parse(after, dialect)))
}

test accepts {
  "rename a to b", "# x\na = 1\nc = 2", "# x\n# new\nb = 1\nc = 2"              => true
  "rename a to b", "# x\na = 1\nc = 2", "b = 1\n# x\nc = 2"                     => false
  "rename a to b", "# x\na = 1\nc = 2", "# x\n\nb = 1\nc = 2"                   => false
  "rename a to b", "a = 1 # x\nc = 2 # y", "b = 1 # y\nc = 2 # x"               => false
  "rename a to b", "a = 1 # x\nb = 1 # x", "# x\nb = 1 # x"                     => true
  "rename a to b", "a = 1 # x\nb = 1 # x", "b = 1 # x"                          => false
  "rename a to b", "# x\n\na = 1", "# x\nb = 1"                                 => false
  "split a at : into b and c", "a = 1:2 # x", "b = 1 # x\nc = 2"                => true
  "split a at : into b and c", "a = 1:2 # x", "b = 1\nc = 2 # x"                => false
  "split a at : into b and a", "a = 1:2 # x", "b = 1\na = 2 # x"                => true
  "split a at : into b and a", "a = 1:2 # x", "b = 1 # x\na = 2"                => false
  "move [s] to [t]", "[s] # h\na = 1 # x", "[t]\n# h\n\na = 1 # x"              => true
  "move [s] to [t]", "[s] # h\na = 1 # x", "[t]\n# h\na = 1 # x"                => false
  "move [s] to [t]", "[s]\na = 1 # x\n[u]\na = 1", "[t]\na = 1\n[u]\na = 1 # x" => false
  "remove a", "# x\na = 1\nc = 2", "# x\n# a = 1\n\nc = 2"                      => true
  "remove a", "# x\na = 1\nc = 2", "# x\n# a = 1\nc = 2"                        => false
  "remove a", "# x\na = 1\nc = 2", "c = 2"                                      => false
}

test "an opening line has to stay first, exactly as it was" {
  before = "#!/x\na = 1"
  expect accepts("rename a to b", before, "#!/x\nb = 1")
  expect not accepts("rename a to b", before, each("\n#!/x\n", "#!/x ", "#!/x\r") + "\nb = 1")
}

test "a comment has to stay with its own occurrence" {
  expect accepts("rename a to b", "a = 1\na = 1 # x", "b = 1\nb = 1 # x")
  expect not accepts("rename a to b", "a = 1\na = 1 # x", "b = 1 # x\nb = 1")
}

test "include lines have to stay exactly as they were, in order, each below its comments" {
  before = "# x\n!include a\n!include b"
  expect accepts("remove a", before, before)
  after = each(
    "# x\n!include a",
    "# x\n!include a\n!include b\n!include b",
    "# x\n!include a \n!include b",
    "!include b\n# x\n!include a",
    "!include a\n# x\n!include b",
    "# x\n\n!include a\n!include b",
    "# y\n# x\n!include a\n!include b",
  )

  expect not accepts("remove a", before, after)
}
