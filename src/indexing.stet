// Finds the keys that matter to a change without being named by it, so that a long list of changes
// doesn't read a large file once for each.

import ./references { references_in }
import ./values { Name, Value, Values, are_alike }

// Keys are never taken out, so it may list some that have gone.
pub data Index {
  by_spelling: Map<(Text, List<u8>), List<Name>> = Map(),
  by_target: Map<Name, List<Name>> = Map(),  // the keys that refer to each one
}

// Whether a setting can be found by its spelling, and by each key that it refers to.
pub spec fn Index.lists(self, name: Name, values: [Value]) -> Bool {
  @by_spelling.get(folded(name)) is some(alike)
    and alike.has(name)
    and every reference in references_in(values) {
      @by_target.get(reference.target(name)) is some(holders) and holders.has(name)
    }
}

pub spec fn Index.covers(self, settings: Values) -> Bool {
  every name, values in settings { @lists(name, values) }
}

pub fn Index.new(settings: Values) -> Index {
  claim result.covers(settings)

  var index = Index {}
  index.add(settings, settings.keys())
  index
}

// Lists each of these keys that's set, with the values that it has now.
pub fn Index.add(edit self, settings: Values, names: [Name]) {
  claim every name, values in settings {
    if names.has(name) or (old self).lists(name, values) { @lists(name, values) }
  }

  for at, name in names {
    invariant every done, values in settings {
      if names[..at].has(done) or (old self).lists(done, values) { @lists(done, values) }
    }

    values = settings.get(name) else continue
    @by_spelling.get_or_insert(folded(name), []).push(name)
    @add_holder(name, values)
  }
}

fn Index.add_holder(edit self, name: Name, values: [Value]) {
  claim identical(@by_spelling, old @by_spelling)
  claim every reference in references_in(values) {
    @by_target.get(reference.target(name)) is some(holders) and holders.has(name)
  }

  claim every target, holders in old @by_target {
    @by_target.get(target) is some(now) and every holder in holders { now.has(holder) }
  }

  for reference in references_in(values) {
    @by_target.get_or_insert(reference.target(name), []).push(name)
  }
}

// The keys that are set under this name or an alike one.
pub fn Index.spellings_of(self, settings: Values, name: Name) -> List<Name> {
  proved require @covers(settings)
  claim every hers: Name {
    result.has(hers)
      == (settings.has(hers) and hers.section == name.section and are_alike(hers.key, name.key))
  }

  prove every hers, _ in settings {
    (folded(hers) == folded(name))
      == (hers.section == name.section and are_alike(hers.key, name.key))
  }

  listed = @by_spelling.get(folded(name)) else return []
  listed.filter(hers => settings.has(hers) and folded(hers) == folded(name))
}

// The keys that may refer to this one.
pub fn Index.holders_of(self, target: Name) -> List<Name> { @by_target.get(target) else [] }

fn folded(name: Name) -> (Text, List<u8>) {
  (name.section, name.key.bytes.map(byte => if byte == '-' { '_' } else { byte.lower_ascii() }))
}
