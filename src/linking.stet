// Whether a change alters what a reference finds.

import ./changes { Change }
import ./indexing { Settings }
import ./references { Reference, references_in }
import ./roles { is_heir, is_source }
import ./transfers
import ./values { Name, Values }

// A reference in the value of `holder` that would no longer find what it does.
pub data Broken { holder: Name, reference: Reference }

// Whether each live reference of this key finds the same values from every heir that still has it.
pub spec fn are_kept(before: Values, after: Values, change: Change, holder: Name) -> Bool {
  every heir, values in after {
    if is_heir(change, holder, heir) {
      every reference in references_in(values) {
        if references_in(before.get(holder) else []).has(reference)
            and reference.is_live(before, holder) {
          after.get(reference.target(heir)) == before.get(reference.target(holder))
        }
      }
    }
  }
}

// Whether `linked` has this key if the file does.
pub spec fn is_copied(linked: Values, settings: Values, name: Name) -> Bool {
  linked.has(name) == settings.has(name)
}

// Whether `linked` is a part of the settings that has these keys, those that refer to them, and all
// that its own references lead to.
pub spec fn is_linked(linked: Values, settings: Values, names: [Name]) -> Bool {
  names.all(name => is_copied(linked, settings, name))
    and every holder, values in settings {
      every reference in references_in(values) {
        if names.has(reference.target(holder)) { linked.has(holder) }
      }
    }
    and every holder, values in linked {
      settings.get(holder) == values and every reference in references_in(values) {
        is_copied(linked, settings, reference.target(holder))
      }
    }
}

// The only settings whose references a change that takes these keys could break.
pub fn linked_to(settings: Settings, names: [Name]) -> Values {
  claim is_linked(result, settings.by_name, names)

  var pending = copy names + names.flat_map(name => settings.holders_of(name)), linked = Values()
  pending.reverse()  // So the first of several broken references is the one that's reported.
  spec first = pending

  // The proof is several times slower without this step.
  prove every holder, values in settings.by_name {
    every reference in references_in(values) {
      if names.has(reference.target(holder)) { first.has(holder) }
    }
  }

  while pending.pop() is some(name) {
    invariant every done, values in linked { settings.by_name.get(done) == values }
    invariant every wanted in first {
      pending.has(wanted) or is_copied(linked, settings.by_name, wanted)
    }

    invariant every holder, values in linked {
      every reference in references_in(values) {
        pending.has(reference.target(holder))
          or is_copied(linked, settings.by_name, reference.target(holder))
      }
    }

    if linked.has(name) { continue }
    values = settings.by_name.get(name) else continue
    linked[name] = values
    pending.append(references_in(values).map(reference => reference.target(name)))
  }

  linked
}

// A key's references are kept if they are among the linked settings, or if it isn't one of those.
pub proof fn linked_is_enough(
  before: Values,
  linked: Values,
  after: Values,
  change: Change,
  taken: [Name],
  holder: Name,
) {
  require before.has(holder), is_linked(linked, before, taken)
  require every name: Name {
    taken.has(name) == (before.has(name) and is_source(change, name))
  }

  require every name, values in before { is_source(change, name) or after.get(name) == values }
  require if linked.has(holder) { are_kept(linked, after, change, holder) }
  claim are_kept(before, after, change, holder)

  // A key that isn't linked isn't taken, and neither is any that it refers to.
  prove linked.has(holder) or not is_source(change, holder)
}

// Keys from before a change, each with one from after it that has the same values.
type Compared = Set<(Name, Name)>

spec fn are_same(before: Values, after: Values, compared: Compared) -> Bool {
  every pair in compared { after.get(pair.1) == before.get(pair.0) }
}

// `before` has the settings that were linked to the keys which the change took.
pub fn broken(before: Values, after: Values, change: Change) -> Broken? {
  claim if result is none {
    every holder, _ in before { are_kept(before, after, change, holder) }
  }

  claim if result is some(found) {
    before.get(found.holder) is some(values) and references_in(values).size > 0
  }

  var compared = Compared()
  for holder, values in before {
    invariant are_same(before, after, compared)
    invariant every done, _ in before { _rest.has(done) or are_kept(before, after, change, done) }

    if references_in(values).is_empty() { continue }
    if misdirected(before, after, change, holder, edit compared) is some(reference) {
      return Broken { holder, reference }
    }

    if change is :replace(source, :split(split))
        and source == holder
        and cut_reference(before, after, holder, split.targets) is some(reference) {
      return Broken { holder, reference }
    }
  }

  none
}

// A live reference of this key that would find something else from one of its heirs.
fn misdirected(
  before: Values,
  after: Values,
  change: Change,
  holder: Name,
  edit compared: Compared,
) -> Reference? {
  proved require are_same(before, after, compared)
  claim are_same(before, after, compared)
  claim if result is none { are_kept(before, after, change, holder) }

  heirs = transfers.heirs(change, holder)
  for at, heir in heirs {
    invariant every done in heirs[..at] {
      after.has(done) and every reference in references_in(after[done]) {
        if reference.is_live(before, holder) {
          after.get(reference.target(done)) == before.get(reference.target(holder))
        }
      }
    }

    held = references_in(after[heir])
    for index, reference in held {
      invariant every done in held[..index] {
        if done.is_live(before, holder) {
          after.get(done.target(heir)) == before.get(done.target(holder))
        }
      }

      if not reference.is_live(before, holder) { continue }
      (was, now) = (reference.target(holder), reference.target(heir))
      if not finds_the_same(before, after, was, now, edit compared) { return reference }
    }
  }

  none
}

// The same text in another section may mean something else, so its own references are followed.
fn finds_the_same(
  before: Values,
  after: Values,
  was: Name,
  now: Name,
  edit compared: Compared,
) -> Bool {
  proved require are_same(before, after, compared)
  claim are_same(before, after, compared)
  claim if result { after.get(now) == before.get(was) }

  var pending: List<(Name, Name)> = [(was, now)]
  while pending.pop() is some(pair) {
    invariant compared.has((was, now)) or pending.has((was, now))

    if compared.has(pair) { continue }
    (source, found) = pair
    if after.get(found) != before.get(source) { return false }
    compared.add(pair)
    if source.section == found.section { continue }
    for inner in references_in(before[source]) {
      if inner.section is none and inner.is_live(before, source) {
        pending.push((inner.target(source), inner.target(found)))
      }
    }
  }

  true
}

// A live reference that a split has cut in two, as `:` cuts `${section:key}`.
fn cut_reference(before: Values, after: Values, holder: Name, heirs: [Name]) -> Reference? {
  var missing = Map<Reference, Int>()
  for reference in references_in(before[holder]) { missing.increment(reference) }
  for heir in heirs {
    for reference in references_in(after[heir]) { missing.get_or_insert(reference, 0) -= 1 }
  }

  for reference, count in missing {
    if count > 0 and reference.is_live(before, holder) { return reference }
  }

  none
}
