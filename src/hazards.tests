// Stops for another spelling of a key, and for [DEFAULT]. references.tests has the third hazard.

import server/scenarios
import ./commands { previewed, stop, with_tool }
import ./helpers { change_of }
import ./reading

// Whether a change stops at a hazard, rather than being made.
fn is_hazardous(change: Str, text: Str) -> Bool {
  var settings = Settings(reading.parse(text).values())
  apply_safely(edit settings, change_of(change)) catch Hazard(_) { return true }
  false
}

test "keys are alike only by ASCII case, and `-` for `_`, within one section" {
  change = each("remove é_b", "default é_b from 1 to 2", "rename é_b to c")
  expect is_hazardous(change, each("é-b = 1", "é_B = 1", "é-B = 1\né_b = 1"))
  expect not is_hazardous(change, each("É_b = 1", "é.b = 1", "éb = 1", "é__b = 1", "[s]\né-b = 1"))
}

test is_hazardous {
  "rename a to b", "a = 1\nB = 1"                       => true
  "rename a to b", "a = 1\nb = 1\nB = 1"                => true
  "rename a to b", "B = 1"                              => false
  "rename a to b", "a = 1\nc = 1\nC = 2"                => false
  "rename a-b to a_b", "a-b = 1"                        => false
  "rename a-b to a_b", "a_b = 1"                        => false
  "rename a-b to a_b", "a-b = 1\na_b = 1"               => false
  "rename a-b to a_b", "a-b = 1\nA_b = 1"               => true
  "split a at : into A and b", "a = 1:2"                => false
  "split a at : into b and [s] c", "a = 1:2\n[s]\nC="   => true
  "convert a from m to s times 60", "A = 1"             => true
  "move [s] to [t]", "[s]\na = 1\nA = 2"                => false
  "move [s] to [t]", "[s]\na = 1\n[t]\na = 1\nA = 1"    => true
  "move [s] to [t]", "[s]\na = 1\n[t]\nb = 1\nB = 1"    => false
  "default a from 1 to 2", "[DEFAULT]\nA = 1"           => true
  "default [s] a from 1 to 2", "[default]\na = 1"       => false
  "default [DEFAULT] a from 1 to 2", "[DEFAULT]\na = 1" => false
  "default [DEFAULT] a from 1 to 2", "[s]\na = 1"       => false
  "rename [s] a to b", "[DEFAULT]\nb = 2\n[s]\na = 1"   => false
}

expect is_hazardous("rename a to b", "a = 1\nA = 1\nb = 2") fails Obstacle.conflict(_, _, _)

const spelling_advice = "If not, take it out for now and set it again after upgrading."

test "an old default doesn't overrule a key that's spelled another way" with scenarios {
  with_tool(() => {
    changes = "default [mysqld] max_connections from 100 to 151"
    text = "[mysqld]\nport = 3306\nmax-connections = 500\n"
    expect previewed(changes, text, allow: "flags repeats includes") == stop("""
        can't upgrade to release 2: your program may take [mysqld] max-connections for [mysqld] max_connections
          line 3: [mysqld] max-connections = 500
        If they're the same key, set it only as max_connections. {spelling_advice}
        """)
  })
}

test "a rename doesn't miss a key that's spelled another way" with scenarios {
  with_tool(() => {
    expect previewed("rename key_buffer to key_buffer_size", "key-buffer = 16M\n") == stop("""
      can't upgrade to release 2: your program may take key-buffer for key_buffer
        line 1: key-buffer = 16M
      If they're the same key, set it only as key_buffer. {spelling_advice}
      """)
  })
}

test "a key isn't brought beside another spelling, and both are traced to her lines"
    with scenarios {
  with_tool(() => {
    changes = "rename [s] old to a\nrelease 3\n{each("rename [s] a to [t] a", "move [s] to [t]")}"
    expect previewed(changes, "[s]\nold = 1\n[t]\nA = 1\n") == stop("""
      can't upgrade to release 3: your program may take [t] A for [t] a
        line 4: [t] A = 1
        line 2: [s] old = 1, which gives [s] a = 1
      If they're the same key, set it only as a. {spelling_advice}
      """)
  })
}

test "an old default doesn't overrule a key in [DEFAULT]" with scenarios {
  with_tool(() => {
    changes = "default [s] t from 5 to 1"
    key = each("t", "T")
    expect previewed(changes, "[DEFAULT]\n{key} = 9\n\n[s]\nx = 1\n", allow: "indent") == stop("""
      can't upgrade to release 2: the old default of [s] t would overrule a key in [DEFAULT]
        line 2: [DEFAULT] {key} = 9
      Set t in its own section, to the value that you want.
      """)
    expect previewed(changes, "[DEFAULT]\n{key} = 9\n\n[s]\nt = 9\n", allow: "indent").exit_code
      == 0
  })
}
