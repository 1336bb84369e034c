// Keys that her program may take for one another, though their full names aren't the same.

import ./changes { Change, Move }
import ./meaning { is_source, is_target }
import ./syntax { KeyName }
import ./values { Name, Values }

// A key that the file sets, another spelling of it that's at stake in a change, and the key that
// the change is about.
pub data Clash { hers: Name, name: Name, source: Name }

// Whether two keys differ at most in ASCII case, and in `-` for `_`.
pub spec fn are_alike(one: [u8], other: [u8]) -> Bool {
  one.size == other.size and every at in 0..one.size {
    one[at].lower_ascii() == other[at].lower_ascii()
      or (one[at] is '-' | '_' and other[at] is '-' | '_')
  }
}

// Whether a change itself names this key. A move names only sections.
spec fn is_named(change: Change, name: Name) -> Bool {
  change is not :move(_) and (is_source(change, name) or is_target(change, name))
}

// Whether a change is about this key, set or not, or would bring it to its section.
spec fn is_at_stake(settings: Values, change: Change, name: Name) -> Bool {
  match change {
    :replace(source, _) => name == source or (settings.has(source) and is_target(change, name))
    :move(move) =>
      name.section == move.to and settings.has(Name { section: move.from, key: name.key })
    :new_default(default) => name == default.name
    :remove(source, _) => name == source
  }
}

// Whether `hers`, which the change doesn't name, is another spelling of a key that's at stake.
pub spec fn is_mistakable(settings: Values, change: Change, hers: Name, name: Name) -> Bool {
  is_at_stake(settings, change, name)
    and hers.section == name.section
    and hers.key != name.key
    and are_alike(hers.key, name.key)
    and not is_named(change, hers)
}

// Whether `found` is a real clash, or there's none to find.
pub spec fn is_answer(found: Clash?, settings: Values, change: Change) -> Bool {
  if found is some(clash) {
    settings.has(clash.hers) and is_mistakable(settings, change, clash.hers, clash.name)
  } else {
    every hers, _ in settings {
      every name: Name { not is_mistakable(settings, change, hers, name) }
    }
  }
}

pub fn clash(settings: Values, change: Change) -> Clash? {
  claim is_answer(result, settings, change)

  match change {
    :replace(source, rule) => key_clash(settings, source, rule.targets())
    :move(move) => move_clash(settings, move)
    :new_default(default) => key_clash(settings, default.name, [])
    :remove(source, _) => key_clash(settings, source, [])
  }
}

fn key_clash(settings: Values, source: Name, targets: [Name]) -> Clash? {
  arriving: [Name] = if settings.has(source) { targets } else { [] }
  for hers, _ in settings {
    name = if is_spelling_of(hers, source) {
      source
    } else {
      arriving.first_where(target => is_spelling_of(hers, target)) else continue
    }

    if hers != source and not targets.has(hers) { return Clash { hers, name, source } }
  }

  none
}

// Both sections may be large, so their keys aren't compared in pairs.
fn move_clash(settings: Values, move: Move) -> Clash? {
  claim is_answer(result, settings, :move(move))

  existing = settings
    .filter_map((name, _) => if name.section == move.to { name } else { none })
    .group_by(name => folded(name.key))
  prove every hers, _ in settings {
    if hers.section == move.to {
      existing.get(folded(hers.key)) is some(alike) and alike.has(hers)
    }
  }

  for source, _ in settings {
    if source.section != move.from { continue }
    prove every hers, _ in settings {
      (folded(hers.key) == folded(source.key)) == are_alike(hers.key, source.key)
    }

    alike = existing.get(folded(source.key)) else continue
    if alike.first_where(hers => hers.key != source.key) is some(hers) {
      prove alike.has(hers)
      prove settings.has(hers)
        and hers.section == move.to
        and folded(hers.key) == folded(source.key)
      return Clash { hers, name: move.destination(source), source }
    }
  }

  none
}

// The spelling of this key that [DEFAULT] has, if any. Other sections may inherit its value.
pub fn inherited(settings: Values, key: KeyName) -> Name? {
  wanted = Name { section: "DEFAULT", key }
  for hers, _ in settings {
    if is_spelling_of(hers, wanted) { return hers }
  }

  none
}

// Every change asks this of every key, so the cheapest tests come first.
fn is_spelling_of(one: Name, other: Name) -> Bool {
  claim result == (one.section == other.section and are_alike(one.key, other.key))

  one.key.size == other.key.size
    and one.section == other.section
    and every at in 0..one.key.size { fold(one.key[at]) == fold(other.key[at]) }
}

fn folded(key: [u8]) -> List<u8> { key.map(byte => fold(byte)) }

fn fold(byte: u8) -> u8 {
  if byte == '-' { '_' } else { byte.lower_ascii() }
}
