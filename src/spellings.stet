// Keys that her program may take for one another, though their full names aren't the same.

import ./changes { Change }
import ./indexing { Settings }
import ./roles { is_source, is_target }
import ./transfers
import ./values { Name, Values, are_alike }

// A key that the file sets, another spelling of it that's at stake in a change, and the key that
// the change is about.
pub data Clash { hers: Name, name: Name, source: Name }

// Whether a change itself names this key. A move names only sections.
spec fn is_named(change: Change, name: Name) -> Bool {
  change is not :move(_) and (is_source(change, name) or is_target(change, name))
}

// Whether a change is about this key, set or not, or would bring it to its section.
spec fn is_at_stake(settings: Values, change: Change, name: Name) -> Bool {
  match change {
    :replace(source, _) => name == source or (settings.has(source) and is_target(change, name))
    :move(move) =>
      name.section == move.to and settings.has(Name { section: move.from, key: name.key })
    :new_default(default) => name == default.name
    :remove(source, _) => name == source
  }
}

// Whether `hers`, which the change doesn't name, is another spelling of a key that's at stake.
pub spec fn is_mistakable(settings: Values, change: Change, hers: Name, name: Name) -> Bool {
  is_at_stake(settings, change, name)
    and hers.section == name.section
    and hers.key != name.key
    and are_alike(hers.key, name.key)
    and not is_named(change, hers)
}

pub fn clash(settings: Settings, change: Change) -> Clash? {
  claim if result is some(found) {
    settings.by_name.has(found.hers)
      and is_mistakable(settings.by_name, change, found.hers, found.name)
  } else {
    every hers, _ in settings.by_name {
      every name: Name { not is_mistakable(settings.by_name, change, hers, name) }
    }
  }

  named: List<Name> = if change is :replace(source, rule) { [source] + rule.targets() } else { [] }
  stakes = at_stake(settings.by_name, change)
  for at, (name, source) in stakes {
    invariant every (done, _) in stakes[..at] {
      every hers, _ in settings.by_name { not is_mistakable(settings.by_name, change, hers, done) }
    }

    others = settings.spellings_of(name)
    if others.first_where(hers => hers != name and not named.has(hers)) is some(hers) {
      return Clash { hers, name, source }
    }
  }

  none
}

// Each key that's at stake, with the one that the change makes it from.
fn at_stake(settings: Values, change: Change) -> List<(Name, Name)> {
  claim every name: Name {
    result.any(stake => stake.0 == name) == is_at_stake(settings, change, name)
  }

  var stakes = List<(Name, Name)>()
  if transfers.subject(change) is some(name) { stakes.push((name, name)) }
  taken = transfers.taken(change, settings)
  stakes + taken.flat_map(source => transfers.heirs(change, source).map(heir => (heir, source)))
}
