// The part that a key plays in a change, for claims. No code uses this, so a slip in working out
// which keys a change takes and gives can't be repeated here.

import ./changes { Change }
import ./values { Name }

// Whether a change takes this key's value elsewhere, or drops it.
pub spec fn is_source(change: Change, name: Name) -> Bool {
  match change {
    :replace(source, _) | :remove(source, _) => name == source
    :move(move) => name.section == move.from
    :new_default(_) => false
  }
}

// Whether a change may give this key a value.
pub spec fn is_target(change: Change, name: Name) -> Bool {
  match change {
    :replace(_, :rename(target)) => name == target
    :replace(_, :split(split)) => split.targets.has(name)
    :replace(_, :convert(conversion)) => name == conversion.target
    :move(move) => name.section == move.to
    :new_default(default) => name == default.name
    :remove(_, _) => false
  }
}

// Whether a change leaves the value of `holder`, or a part of it, with this key.
pub spec fn is_heir(change: Change, holder: Name, heir: Name) -> Bool {
  if not is_source(change, holder) { return heir == holder }
  change is not :remove(_, _)
    and is_target(change, heir)
    and (change is not :move(_) or heir.key == holder.key)
}
