// Catches a change that's in the wrong place in its release, where it would quietly give some file
// the wrong values.

import ./changes { Change }
import ./values { Name }

// What's wrong with making `change` after the `earlier` ones of the same release, if anything.
pub fn problem(earlier: [Change], change: Change) -> Text? {
  name = try subject(change)
  latest = try earlier.last_where(other => gives(other, name) or takes(other, name))

  // The change would miss the key, or add one that the new release doesn't read.
  if not gives(latest, name) { return "an earlier change in this release took {name} away" }

  // She may have set the new key herself, already in its final form.
  if change is :replace(_, _) and gives(change, name) {
    return "an earlier change in this release sets {name}, so put this first or use another name"
  }

  none
}

fn subject(change: Change) -> Name? {
  match change {
    :replace(name, _) | :remove(name, _) => name
    :new_default(default) => default.name
    :move(_) => none
  }
}

fn gives(change: Change, name: Name) -> Bool {
  match change {
    :replace(_, rule) => rule.targets().has(name)
    :move(move) => name.section == move.to
    :new_default(_) | :remove(_, _) => false
  }
}

fn takes(change: Change, name: Name) -> Bool {
  match change {
    :replace(source, _) | :remove(source, _) => name == source
    :move(move) => name.section == move.from
    :new_default(_) => false
  }
}
