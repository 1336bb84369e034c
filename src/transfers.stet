// Which keys a change takes values from, and which it gives them to.

import ./changes { Change }
import ./roles { is_heir, is_source }
import ./values { Name, Values }

// The key that a change is about, whether or not it's set. A move names only sections.
pub fn subject(change: Change) -> Name? {
  match change {
    :replace(name, _) | :remove(name, _) => name
    :new_default(default) => default.name
    :move(_) => none
  }
}

// Whether a change takes this key's value elsewhere, or drops it.
pub fn takes(change: Change, name: Name) -> Bool {
  match change {
    :replace(source, _) | :remove(source, _) => name == source
    :move(move) => name.section == move.from
    :new_default(_) => false
  }
}

// The keys that a change takes from these settings.
pub fn taken(change: Change, settings: Values) -> List<Name> {
  claim every name: Name {
    result.has(name) == (settings.has(name) and is_source(change, name))
  }

  if subject(change) is some(name) {
    return if takes(change, name) and settings.has(name) { [name] } else { [] }
  }

  settings.filter_map((name, _) => if takes(change, name) { name } else { none })
}

// The keys that have this one's value, or its parts, after the change.
pub fn heirs(change: Change, name: Name) -> List<Name> {
  claim every heir: Name { result.has(heir) == is_heir(change, name, heir) }

  if not takes(change, name) { return [name] }
  match change {
    :replace(_, rule) => rule.targets()
    :move(move) => [move.destination(name)]
    :new_default(_) | :remove(_, _) => []
  }
}

// Whether this key is the heir of one that a change would take, in some file.
pub fn gives(change: Change, name: Name) -> Bool {
  match change {
    :replace(_, rule) => rule.targets().has(name)
    :move(move) => name.section == move.to
    :new_default(_) | :remove(_, _) => false
  }
}

// The same, of any key in this section.
pub fn gives_to_section(change: Change, section: Str) -> Bool {
  match change {
    :replace(_, rule) => rule.targets().any(target => target.section == section)
    :move(move) => move.to == section
    :new_default(_) | :remove(_, _) => false
  }
}
