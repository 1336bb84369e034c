// Tries drawn upgrades, in which keys keep landing on each other, against the plain model.

import ./dialects { Continuation, Dialect }
import ./drafts { Drafts, Includes, Rows, Steps, playable, releases_of, written }
import ./meaning
import ./plain_model { expect_as_modeled, expect_comments_follow, expected }
import ./plain_reader { pairs_in, read_plainly }
import ./reading
import ./report
import ./upgrade
import ./values { Value }

test "an upgrade stops exactly when it has to, and otherwise loses nothing" (
  rows: Rows,
  drawn: Steps,
) {
  text = written(rows)
  steps = playable(drawn)
  releases = releases_of(steps)
  pairs = expected(pairs_in(read_plainly(text)), steps) else {
    expect report.describe(reading.parse(text), releases) fails report.Stopped { .. }
    expect upgrade.through(text, releases) fails meaning.Obstacle(_)
    return
  }

  expect report.describe(reading.parse(text), releases) succeeds
  upgraded = upgrade.through(text, releases)
  expect reading.parse(upgraded).values()
    == Map.of(pairs, pair => (pair.slot.name(), List.filled(1, Value.text(pair.value))))

  for number in 0..rows.size {
    expect upgraded.count("# note {number}.") == text.count("# note {number}.")
  }

  expect_comments_follow(text, steps, upgraded)
}

test "every dialect keeps its values, their order, their comments and its include lines" (
  drafts: Drafts,
  includes: Includes,
  drawn: Steps,
) {
  set_time_limit(120s)
  continuations: List<Continuation?> = [none, :backslash, :indent]
  plain = Dialect { has_repeats: true, has_flags: true, continuation: continuations[each(0..3)] }
  including = Dialect { ..plain, has_includes: true }

  // With `each` here too, these would share out the runs, and each would get a third as many files.
  for dialect in [plain, including, Dialect { ..including, is_literal: true }] {
    text = written(drafts.map(draft => draft.0), dialect, drafts.map(draft => draft.1), includes)
    expect_as_modeled(dialect, text, drawn)
  }
}
