// Catches a change that's in the wrong place in its release, where it would quietly give some file
// the wrong values.

import ./changes { Change }
import ./transfers { gives, gives_to_section, takes }
import ./values { Name }

// What's wrong with making `change` after the `earlier` ones of the same release, if anything.
pub fn problem(earlier: [Change], change: Change) -> Text? {
  match change {
    :replace(name, _) | :remove(name, _) => key_problem(earlier, change, name)
    :new_default(default) => key_problem(earlier, change, default.name)
    :move(move) => section_problem(earlier, move.from)
  }
}

fn key_problem(earlier: [Change], change: Change, name: Name) -> Text? {
  latest = try earlier.last_where(other => gives(other, name) or takes(other, name))

  // The change would miss the key, or add one that the new release doesn't read.
  if not gives(latest, name) { return "an earlier change in this release took {name} away" }

  // She may have set the new key herself, already in its final form.
  if change is :replace(_, _) and gives(change, name) {
    return "an earlier change in this release sets {name}, so either put this first and use the "
      + "key's old name, or have that change set another name"
  }

  none
}

// A section that has moved away has no keys to move, until a change gives it some.
fn section_problem(earlier: [Change], section: Str) -> Text? {
  moved_at = try earlier.find_last_where(other => other is :move(move) and move.from == section)
  if earlier[moved_at..].any(other => gives_to_section(other, section)) { return none }
  "an earlier change in this release took [{section}] away"
}
