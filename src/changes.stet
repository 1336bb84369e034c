// What can change from one release to the next.

import ./dialects { Dialect }
import ./scaling { Factor }
import ./splitting { Cuts }
import ./syntax { SectionName }
import ./values { Name }

// All that a list of changes says. The releases are oldest first.
pub data History { dialect: Dialect, releases: List<Release> }

// The changes take effect in order, so each sees the names and units that earlier ones left.
pub data Release { name: Text, changes: List<Change> = [] }

pub spec fn are_distinct(releases: [Release]) -> Bool {
  every later in 0..releases.size {
    every earlier in 0..later { releases[earlier].name != releases[later].name }
  }
}

pub type Change =
  | replace(source: Name, Rule)  // one key gives way to others
  | move(Move)
  | new_default(NewDefault)
  | remove(Name, reason: Text?)

// All the keys of one section go to another.
pub data Move { from: SectionName, to: SectionName }
  where from != to and not from.is_empty() and not to.is_empty()

pub data NewDefault { name: Name, before: Text, after: Text, reason: Text? = none }

// How the keys that replace an old one get their values.
pub type Rule = rename(Name) | split(Split) | convert(Conversion)

pub data Split { separator: Text, cuts: Cuts, targets: List<Name> }
  where not separator.is_empty() and targets.size >= 2,
    every later in 0..targets.size {
      every earlier in 0..later { targets[earlier] != targets[later] }
    }

pub data Conversion {
  target: Name,  // which may be the old name
  old_unit: Text,
  new_unit: Text,
  factor: Factor,
  is_whole: Bool,          // whether the new release refuses fractions
  exceptions: List<Text>,  // values that have no unit, such as -1 for "never"
}

pub fn Rule.targets(self) -> List<Name> {
  match self {
    :rename(name) => [name]
    :split(split) => split.targets
    :convert(conversion) => [conversion.target]
  }
}

pub fn Move.destination(self, name: Name) -> Name { Name { section: @to, key: name.key } }
