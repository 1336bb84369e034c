// What each change does to a file's values. Nothing here knows about text, so an edited file can be
// checked against it.

import ./changes { Change, Conversion, Move, Rule, Split }
import ./converting { Misfit }
import ./splitting
import ./syntax
import ./values { Name, Values }

pub data Setting { name: Name, value: Text }

pub Setting is Shown {
  fn text(self) -> Text { "{@name} = {syntax.shown_value(@value)}" }
}

// Why a change can't be made without altering what the file means.
pub type Obstacle =
  | conflict(source: Setting, existing: Setting, wanted: Text)
  | wrong_shape(source: Setting, Split)
  | cuts_phrase(source: Setting, Split)
  | not_convertible(source: Setting, Conversion, Misfit)

// The settings that take the place of `source`.
pub fn successors(source: Setting, rule: Rule) -> List<Setting> {
  // The first part goes to the first key, and so on. A part loses only the blanks around it. No
  // quoted phrase is cut.
  claim if rule is :split(split) {
    if splitting.cut(source.value, split.separator, split.targets.size, split.cuts) is some(parts) {
      if any phrase in syntax.phrases_in(source.value) {
        splitting.is_cut(phrase, parts, split.separator)
      } {
        fails :cuts_phrase(was, _) and was == source
      } else {
        succeeds and result.size == parts.size and every at, successor in result {
          successor.name == split.targets[at]
            and successor.value == parts[at].bytes.trim_chars(ascii_set(" \t"))
        }
      }
    } else {
      fails :wrong_shape(was, _) and was == source
    }
  }

  claim if rule is :convert(conversion)
      and converting.converted(source.value, conversion) returns value {
    succeeds and result == [Setting { name: conversion.target, value }]
  }

  claim if rule is :convert(conversion)
      and converting.converted(source.value, conversion) fails misfit {
    fails :not_convertible(was, _, reason) and was == source and reason == misfit
  }

  match rule {
    :rename(name) => [Setting { name, value: source.value }]
    :convert(conversion) => [
      Setting { name: conversion.target, value: converted(source, conversion) },
    ]
    :split(split) => {
      parts = splitting.cut(source.value, split.separator, split.targets.size, split.cuts)
        else fail Obstacle.wrong_shape(source, split)
      if splitting.cuts_any(syntax.phrases_in(source.value), parts, split.separator) {
        fail Obstacle.cuts_phrase(source, split)
      }

      List.filled_by(parts.size, i => Setting {
        name: split.targets[i],
        value: syntax.trim(parts[i]),
      })
    }
  }
}

fn converted(source: Setting, conversion: Conversion) -> Text {
  converting.converted(source.value, conversion) catch misfit {
    fail Obstacle.not_convertible(source, conversion, misfit)
  }
}

// Whether a change takes this key's value elsewhere, or drops it.
pub spec fn is_source(change: Change, name: Name) -> Bool {
  match change {
    :replace(source, _) | :remove(source, _) => name == source
    :move(move) => name.section == move.from
    :new_default(_) => false
  }
}

// Whether a change may give this key a value.
pub spec fn is_target(change: Change, name: Name) -> Bool {
  match change {
    :replace(_, :rename(target)) => name == target
    :replace(_, :split(split)) => split.targets.has(name)
    :replace(_, :convert(conversion)) => name == conversion.target
    :move(move) => name.section == move.to
    :new_default(default) => name == default.name
    :remove(_, _) => false
  }
}

// Whether the file already sets a replacement for the key `source`, and to another value.
pub spec fn disagrees(settings: Values, source: Name, replacement: Setting) -> Bool {
  replacement.name != source
    and settings.get(replacement.name) is some(value)
    and value != replacement.value
}

// Whether a setting is one that the file has.
pub spec fn is_set(settings: Values, setting: Setting) -> Bool {
  settings.get(setting.name) == setting.value
}

pub fn apply(edit settings: Values, change: Change) {
  // No change overwrites or drops another setting, not even the replacement that it's aiming for.
  claim if succeeds {
    every name: Name {
      if (old settings).has(name) and not is_source(change, name) {
        settings.get(name) == (old settings).get(name)
      }
    }
  }

  // Old keys are gone, and no key appears that the change doesn't name.
  claim if succeeds {
    every name: Name {
      if settings.has(name) and not is_target(change, name) {
        (old settings).has(name) and not is_source(change, name)
      }
    }
  }

  // With the new default, a setting comes out as it did with the old one.
  claim if change is :new_default(default) {
    succeeds
      and (settings.get(default.name) else default.after)
        == ((old settings).get(default.name) else default.before)
  }

  // A renamed key keeps its value, and it stops the upgrade exactly if its replacement disagrees.
  claim if change is :replace(source, :rename(target))
      and (old settings).get(source) is some(value) {
    if (old settings).get(target) is some(other) and other != value {
      fails :conflict(was, existing, _)
        and was == Setting { name: source, value }
        and existing == Setting { name: target, value: other }
    } else {
      succeeds and settings.get(target) == value
    }
  }

  // Whatever the rule, each key that replaces an old one gets the value that the rule gives it.
  claim if succeeds and change is :replace(name, rule) and (old settings).get(name) is some(value) {
    every successor in successors(Setting { name, value }, rule) {
      settings.get(successor.name) == successor.value
    }
  }

  // Each key of a moved section has the same value in its new one.
  claim if succeeds and change is :move(move) {
    every name: Name {
      if name.section == move.from and (old settings).has(name) {
        settings.get(Name { section: move.to, key: name.key }) == (old settings).get(name)
      }
    }
  }

  // Whatever the rule, a value that suits it stops the upgrade exactly if a replacement disagrees,
  // and then both are given.
  claim if change is :replace(name, rule)
      and (old settings).get(name) is some(value)
      and successors(Setting { name, value }, rule) returns replacements {
    if any replacement in replacements { disagrees(old settings, name, replacement) } {
      fails :conflict(was, existing, wanted)
        and was == Setting { name, value }
        and is_set(old settings, existing)
        and replacements.has(Setting { name: existing.name, value: wanted })
        and disagrees(old settings, name, Setting { name: existing.name, value: wanted })
    } else {
      succeeds
    }
  }

  // A value that doesn't suit its rule stops the upgrade, for that reason.
  claim if change is :replace(name, rule)
      and (old settings).get(name) is some(value)
      and successors(Setting { name, value }, rule) fails obstacle {
    fails Obstacle(reason) and reason == obstacle
  }

  // A move stops exactly if both sections have a key and its values differ, and then both are
  // given.
  claim if change is :move(move) {
    if any name, value in old settings {
      name.section == move.from and disagrees(old settings, name, Setting {
        name: Name { section: move.to, key: name.key },
        value,
      })
    } {
      fails :conflict(was, existing, wanted)
        and was.name.section == move.from
        and existing.name == Name { section: move.to, key: was.name.key }
        and is_set(old settings, was)
        and is_set(old settings, existing)
        and wanted == was.value
        and wanted != existing.value
    } else {
      succeeds
    }
  }

  // A key that she hasn't set gets no replacement, so that keeps its default. Nor does a move make
  // one up.
  claim if change is :replace(name, _) and not (old settings).has(name) {
    succeeds and identical(settings, old settings)
  }

  claim if succeeds and change is :move(move) {
    every name: Name {
      if settings.has(name) and not (old settings).has(name) {
        (old settings).has(Name { section: move.from, key: name.key })
      }
    }
  }

  claim if change is :remove(_, _) { succeeds }

  match change {
    :replace(name, rule) => if settings.get(name) is some(value) {
      source = Setting { name, value }
      substitute(edit settings, source, successors(source, rule))
    }
    :move(move) => move_section(edit settings, move)
    :remove(name, _) => settings.swap_remove(name)
    :new_default(default) => if not settings.has(default.name) {
      settings[default.name] = default.before
    }
  }
}

fn substitute(edit settings: Values, source: Setting, replacements: [Setting]) {
  proved require every later in 0..replacements.size {
    every earlier in 0..later { replacements[earlier].name != replacements[later].name }
  }

  claim if succeeds {
    every replacement in replacements {
      is_set(settings, replacement) and not disagrees(old settings, source.name, replacement)
    }
  } else {
    fails :conflict(was, existing, wanted)
      and was == source
      and is_set(old settings, existing)
      and replacements.has(Setting { name: existing.name, value: wanted })
      and disagrees(old settings, source.name, Setting { name: existing.name, value: wanted })
  }

  claim if succeeds {
    every name: Name {
      if replacements.all(replacement => replacement.name != name) {
        settings.get(name) == if name == source.name { none } else { (old settings).get(name) }
      }
    }
  }

  settings.swap_remove(source.name)
  spec rest = settings
  for at, replacement in replacements {
    invariant every done in replacements[..at] {
      is_set(settings, done) and not disagrees(old settings, source.name, done)
    }

    invariant every name: Name {
      if replacements[..at].all(done => done.name != name) { settings.get(name) == rest.get(name) }
    }

    hand_on(edit settings, source, replacement)
  }
}

fn move_section(edit settings: Values, move: Move) {
  claim if succeeds {
    every name: Name { settings.get(name) == after_move(old settings, move, name) }
  }

  claim if succeeds {
    every name, value in old settings {
      if name.section == move.from {
        not disagrees(old settings, name, Setting { name: move.destination(name), value })
      }
    }
  } else {
    fails :conflict(was, existing, wanted)
      and was.name.section == move.from
      and existing.name == move.destination(was.name)
      and is_set(old settings, was)
      and is_set(old settings, existing)
      and wanted == was.value
      and wanted != existing.value
  }

  moving = settings.filter((name, _) => name.section == move.from)
  for name, value in moving {
    invariant every other: Name {
      origin = Name { section: move.from, key: other.key }
      settings.get(other)
        == if _rest.has(origin) {
          (old settings).get(other)
        } else {
          after_move(old settings, move, other)
        }
    }

    invariant every done, done_value in moving {
      _rest.has(done) or not disagrees(old settings, done, Setting {
        name: move.destination(done),
        value: done_value,
      })
    }

    settings.swap_remove(name)
    moved = Setting { name: move.destination(name), value }
    hand_on(edit settings, Setting { name, value }, moved)
  }
}

spec fn after_move(settings: Values, move: Move, name: Name) -> Text? {
  if name.section == move.from { return none }
  if name.section != move.to { return settings.get(name) }
  settings.get(name) else settings.get(Name { section: move.from, key: name.key })
}

// Sets a replacement, unless the file has it with another value.
fn hand_on(edit settings: Values, source: Setting, replacement: Setting) {
  if settings.get(replacement.name) is some(value) and value != replacement.value {
    fail Obstacle.conflict(source, Setting { name: replacement.name, value }, replacement.value)
  }

  settings[replacement.name] = replacement.value
}
