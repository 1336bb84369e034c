// What can change from one release to the next.

import ./values { Name }

// The changes take effect in order, so each sees the names and units that earlier ones left.
pub data Release { name: Text, changes: List<Change> = [] }

pub type Change =
  | replace(source: Name, Rule)  // one key gives way to others
  | new_default(NewDefault)

pub data NewDefault { name: Name, before: Text, after: Text, reason: Text? = none }

// How the keys that replace an old one get their values.
pub type Rule = rename(Name)

pub fn Rule.targets(self) -> List<Name> {
  match self {
    :rename(name) => [name]
  }
}
