// A file's settings, with an index of the keys that matter to a change without being named by it.
// So a long list of changes doesn't read a large file once for each.

import ./references { references_in }
import ./values { Name, Value, Values, are_alike }

pub type Settings { pub readonly by_name: Values, index: Index }
  claim every name, values in @by_name { @index.lists(name, values) }

// Keys are never taken out, so it may list some that have gone.
data Index {
  by_spelling: Map<(Text, List<u8>), List<Name>> = Map(),
  by_target: Map<Name, List<Name>> = Map(),  // the keys that refer to each one
}

pub fn Settings.new(take by_name: Values) -> Settings {
  claim identical(result.by_name, old by_name)

  var index = Index {}
  for name, values in by_name {
    invariant every done, own in by_name { _rest.has(done) or index.lists(done, own) }

    index.add(name, values)
  }

  Settings { by_name, index }
}

pub fn Settings.set(edit self, name: Name, take values: List<Value>) {
  @index.add(name, values)
  @by_name[name] = values
}

pub fn Settings.remove(edit self, name: Name) { @by_name.swap_remove(name) }

// The keys that are set under this name or an alike one.
pub fn Settings.spellings_of(self, name: Name) -> List<Name> {
  claim every hers: Name {
    result.has(hers)
      == (@by_name.has(hers) and hers.section == name.section and are_alike(hers.key, name.key))
  }

  prove every hers, _ in @by_name {
    (folded(hers) == folded(name))
      == (hers.section == name.section and are_alike(hers.key, name.key))
  }

  listed = @index.by_spelling.get(folded(name)) else return []
  listed.filter(hers => @by_name.has(hers) and folded(hers) == folded(name))
}

// The keys that refer to this one, and perhaps some that no longer do.
pub fn Settings.holders_of(self, target: Name) -> List<Name> {
  claim every holder, values in @by_name {
    every reference in references_in(values) {
      if reference.target(holder) == target { result.has(holder) }
    }
  }

  @index.by_target.get(target) else []
}

// Whether a setting can be found by its spelling, and by each key that it refers to.
spec fn Index.lists(self, name: Name, values: [Value]) -> Bool {
  @by_spelling.get(folded(name)) is some(alike)
    and alike.has(name)
    and every reference in references_in(values) {
      @by_target.get(reference.target(name)) is some(holders) and holders.has(name)
    }
}

fn Index.add(edit self, name: Name, values: [Value]) {
  claim @lists(name, values)
  claim every spelling, alike in old @by_spelling {
    @by_spelling.get(spelling) is some(now) and every key in alike { now.has(key) }
  }

  claim every target, holders in old @by_target {
    @by_target.get(target) is some(now) and every holder in holders { now.has(holder) }
  }

  @by_spelling.get_or_insert(folded(name), []).push(name)
  for reference in references_in(values) {
    @by_target.get_or_insert(reference.target(name), []).push(name)
  }
}

fn folded(name: Name) -> (Text, List<u8>) {
  (name.section, name.key.bytes.map(byte => if byte == '-' { '_' } else { byte.lower_ascii() }))
}
