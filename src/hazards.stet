// How a change that suits its own keys could still alter what her program makes of the file.

import ./changes { Change }
import ./indexing { Settings }
import ./linking
import ./meaning { Obstacle, is_set }
import ./references { Reference, references_in }
import ./roles { is_source }
import ./spellings { is_mistakable }
import ./transfers
import ./values { Name, Setting, Values, are_alike }

pub type Hazard =
  | other_spelling(hers: Setting, Name, source: Setting?)
  | overruled(hers: Setting, Name)  // an old default would hide her key in [DEFAULT]
  | broken_reference(holder: Setting, Reference, target: Setting)

pub fn apply_safely(edit settings: Settings, change: Change) {
  spec before = (old settings).by_name

  // This does just what `meaning.apply` does, unless that succeeds and there's a hazard.
  claim if meaning.applied(old settings, change) returns after {
    (succeeds or fails Hazard(_)) and identical(settings.by_name, after)
  }

  claim if meaning.applied(old settings, change) fails obstacle {
    fails Obstacle(reason) and reason == obstacle
  }

  // No old default overrules a key of hers, under any spelling, in its section or in [DEFAULT].
  claim if succeeds and change is :new_default(default) and not before.has(default.name) {
    every hers, _ in before {
      if are_alike(hers.key, default.name.key) {
        hers.section != default.name.section and hers.section != "DEFAULT"
      }
    }
  }

  // No change misses a key for its spelling, or brings a key beside another spelling of it.
  claim if succeeds {
    every hers, _ in before {
      every name: Name { not is_mistakable(before, change, hers, name) }
    }
  }

  // A reference to one of her keys finds the same values wherever it survives.
  claim if succeeds {
    every holder, _ in before { linking.are_kept(before, settings.by_name, change, holder) }
  }

  // A stop is for keys that she does have.
  claim if fails Hazard.other_spelling(hers, name, _) {
    is_set(before, hers) and is_mistakable(before, change, hers.name, name)
  }

  claim if fails Hazard.overruled(hers, name) {
    change is :new_default(default)
      and name == default.name
      and not before.has(name)
      and is_set(before, hers)
      and hers.name.section == "DEFAULT"
      and are_alike(hers.name.key, name.key)
  }

  claim if fails Hazard.broken_reference(holder, reference, target) {
    is_set(before, holder)
      and references_in(holder.values).size > 0
      and is_set(before, target)
      and target.name == reference.target(holder.name)
  }

  hazard = other_spelling(settings, change) else overruled(settings, change)
  taken = transfers.taken(change, settings.by_name)
  linked = linking.linked_to(settings, taken)
  meaning.apply(edit settings, change)

  // These come last, so that she's always shown a replacement that disagrees.
  if hazard is some(found) { fail found }
  if linking.broken(linked, settings.by_name, change) is some(broken) {
    holder = setting_of(linked, broken.holder)
    target = setting_of(linked, broken.reference.target(broken.holder))
    fail Hazard.broken_reference(holder, broken.reference, target)
  }

  prove every name, values in before {
    if not is_source(change, name) { settings.by_name.get(name) == values }
  }

  prove every holder, _ in before {
    linking.are_kept(before, settings.by_name, change, holder)
  } by {
    linking.linked_is_enough(before, linked, settings.by_name, change, taken, holder)
  }
}

fn other_spelling(settings: Settings, change: Change) -> Hazard? {
  clash = try spellings.clash(settings, change)
  source = settings.by_name.get(clash.source).map(values => Setting { name: clash.source, values })
  :other_spelling(setting_of(settings.by_name, clash.hers), clash.name, source)
}

fn overruled(settings: Settings, change: Change) -> Hazard? {
  :new_default(default) = change else return none
  if settings.by_name.has(default.name) { return none }
  inherited = settings.spellings_of(Name { section: "DEFAULT", key: default.name.key })
  :overruled(setting_of(settings.by_name, try inherited.first()), default.name)
}

fn setting_of(settings: Values, name: Name) -> Setting { Setting { name, values: settings[name] } }
