// Keys that her program may take for one another, though their full names aren't the same.

import ./changes { Change }
import ./meaning { is_source, is_target }
import ./values { Name, Values }

// Whether two keys differ at most in ASCII case, and in `-` for `_`.
pub spec fn are_alike(one: [u8], other: [u8]) -> Bool {
  one.size == other.size and every at in 0..one.size {
    one[at].lower_ascii() == other[at].lower_ascii()
      or (one[at] is '-' | '_' and other[at] is '-' | '_')
  }
}

// Whether a change itself names this key. A move names only sections.
spec fn is_named(change: Change, name: Name) -> Bool {
  change is not :move(_) and (is_source(change, name) or is_target(change, name))
}

// Whether a change is about this key, set or not, or would bring it to its section.
spec fn is_at_stake(settings: Values, change: Change, name: Name) -> Bool {
  match change {
    :replace(source, _) => name == source or (settings.has(source) and is_target(change, name))
    :move(move) =>
      name.section == move.to and settings.has(Name { section: move.from, key: name.key })
    :new_default(default) => name == default.name
    :remove(source, _) => name == source
  }
}

// Whether `hers`, which the change doesn't name, is another spelling of a key that's at stake.
pub spec fn is_mistakable(settings: Values, change: Change, hers: Name, name: Name) -> Bool {
  is_at_stake(settings, change, name)
    and hers.section == name.section
    and hers.key != name.key
    and are_alike(hers.key, name.key)
    and not is_named(change, hers)
}
