// What each change does to a file's values. Nothing here knows about text, so an edited file can be
// checked against it.

import ./changes { Change, Conversion, Move, Rule, Split }
import ./converting { Misfit }
import ./indexing { Settings }
import ./roles { is_source, is_target }
import ./splitting
import ./syntax { SectionName }
import ./values { Name, Occurrence, Setting, Value, Values }

// Why a change can't be made without altering what the file means.
pub type Obstacle =
  | conflict(source: Setting, existing: Setting, wanted: List<Value>)
  | wrong_shape(source: Occurrence, Split)
  | cuts_phrase(source: Occurrence, Split)
  | not_convertible(source: Occurrence, Conversion, Misfit)
  | no_value(source: Occurrence)
  | several_lines(source: Occurrence)
  | bad_flag_name(source: Occurrence, Name)

// What takes the place of one occurrence.
fn successors(source: Occurrence, rule: Rule) -> List<Occurrence> {
  // A rename keeps any kind of value, and stops only at a name that a flag can't have.
  claim if rule is :rename(name) {
    if can_hold(name, source.value) {
      succeeds and result == [Occurrence { ..source, name }]
    } else {
      fails :bad_flag_name(was, _) and was == source
    }
  }

  // The first part goes to the first key, and so on. A part loses only the blanks around it. No
  // quoted phrase is cut.
  claim if rule is :split(split) and source.value is :text(text) {
    if splitting.cut(text, split.separator, split.targets.size, split.cuts) is some(pieces) {
      if any phrase in syntax.phrases_in(text) {
        any gap in pieces.gaps { phrase.opening < gap.start and gap.end <= phrase.closing }
      } {
        fails :cuts_phrase(was, _) and was == source
      } else {
        succeeds and result.size == pieces.parts.size and every at, successor in result {
          successor.name == split.targets[at]
            and successor.value is :text(part)
            and part == pieces.parts[at].bytes.trim_chars(ascii_set(" \t"))
        }
      }
    } else {
      fails :wrong_shape(was, _) and was == source
    }
  }

  claim if rule is :convert(conversion)
      and source.value is :text(text)
      and converting.converted(text, conversion) returns answer {
    succeeds and result == [Occurrence { ..source, name: conversion.target, value: :text(answer) }]
  }

  claim if rule is :convert(conversion)
      and source.value is :text(text)
      and converting.converted(text, conversion) fails misfit {
    fails :not_convertible(was, _, reason) and was == source and reason == misfit
  }

  // Nothing else is ever split or converted.
  claim if rule is not :rename(_) and source.value is :flag {
    fails :no_value(was) and was == source
  }

  claim if rule is not :rename(_) and source.value is :lines(_) {
    fails :several_lines(was) and was == source
  }

  match rule {
    :rename(name) => {
      if source.value is :flag and not syntax.is_flag_name(name.key) {
        fail Obstacle.bad_flag_name(source, name)
      }

      [Occurrence { ..source, name }]
    }
    :convert(conversion) => [
      Occurrence { ..source, name: conversion.target, value: :text(converted(source, conversion)) },
    ]
    :split(split) => {
      text = text_of(source)
      pieces = splitting.cut(text, split.separator, split.targets.size, split.cuts)
        else fail Obstacle.wrong_shape(source, split)
      if syntax.phrases_in(text).any(phrase => pieces.gaps.any(gap => gap.is_within(phrase))) {
        fail Obstacle.cuts_phrase(source, split)
      }

      List.filled_by(pieces.parts.size, i => Occurrence {
        ..source,
        name: split.targets[i],
        value: :text(syntax.trim(pieces.parts[i])),
      })
    }
  }
}

spec fn can_hold(name: Name, value: Value) -> Bool {
  value is not :flag
    or every byte in name.key.bytes { byte is 'a'..='z' | 'A'..='Z' | '0'..='9' | '_' | '-' | '.' }
}

// The text that a split or a conversion works on.
fn text_of(source: Occurrence) -> Str {
  match source.value {
    :text(text) => text
    :flag => fail Obstacle.no_value(source)
    :lines(_) => fail Obstacle.several_lines(source)
  }
}

fn converted(source: Occurrence, conversion: Conversion) -> Text {
  text = text_of(source)
  converting.converted(text, conversion) catch misfit {
    fail Obstacle.not_convertible(source, conversion, misfit)
  }
}

// The settings that take the place of `source`.
pub fn replacements_for(source: Setting, rule: Rule) -> List<Setting> {
  // Each new key has one value for each of the old key's.
  claim if succeeds {
    result.size == rule.targets().size and every at, replacement in result {
      replacement.name == rule.targets()[at] and replacement.values.size == source.values.size
    }
  }

  // Each occurrence is treated as it would be alone, and keeps its place in the list.
  claim if succeeds {
    every index in 0..source.values.size {
      successors(source.occurrence(index), rule) returns parts
        and parts.size == result.size
        and every at, part in parts { result[at].occurrence(index) == part }
    }
  }

  // It stops only at an occurrence that doesn't suit the rule, and for that one's reason.
  claim if fails Obstacle(reason) {
    any index in 0..source.values.size {
      successors(source.occurrence(index), rule) fails obstacle and obstacle == reason
    }
  }

  rows = List.filled_by(source.values.size, index => successors(source.occurrence(index), rule))
  targets = rule.targets()
  List.filled_by(targets.size, at => Setting {
    name: targets[at],
    values: rows.map(row => row[at].value),
  })
}

// Whether the file already sets a replacement for the key `source`, and to another value.
spec fn disagrees(settings: Values, source: Name, replacement: Setting) -> Bool {
  replacement.name != source
    and settings.get(replacement.name) is some(values)
    and values != replacement.values
}

// Whether a setting is one that the file has.
pub spec fn is_set(settings: Values, setting: Setting) -> Bool {
  settings.get(setting.name) == setting.values
}

spec fn in_section(section: SectionName, name: Name) -> Name { Name { section, key: name.key } }

// Makes a change, whatever hazards it has. hazards.stet looks for those.
pub fn apply(edit settings: Settings, change: Change) {
  spec before = (old settings).by_name

  // No change overwrites or drops another setting, not even the replacement that it's aiming for.
  claim if succeeds {
    every name: Name {
      if before.has(name) and not is_source(change, name) {
        settings.by_name.get(name) == before.get(name)
      }
    }
  }

  // Old keys are gone, and no key appears that the change doesn't name.
  claim if succeeds {
    every name: Name {
      if settings.by_name.has(name) and not is_target(change, name) {
        before.has(name) and not is_source(change, name)
      }
    }
  }

  // A value that suits its rule stops the change exactly if a replacement disagrees, and then both
  // are given. Otherwise each replacement gets the value that the rule gives it.
  claim if change is :replace(name, rule)
      and before.get(name) is some(values)
      and replacements_for(Setting { name, values }, rule) returns replacements {
    if any replacement in replacements { disagrees(before, name, replacement) } {
      fails :conflict(was, existing, wanted)
        and was == Setting { name, values }
        and is_set(before, existing)
        and replacements.has(Setting { name: existing.name, values: wanted })
        and disagrees(before, name, Setting { name: existing.name, values: wanted })
    } else {
      succeeds and every replacement in replacements { is_set(settings.by_name, replacement) }
    }
  }

  // A value that doesn't suit its rule stops the change, for that reason.
  claim if change is :replace(name, rule)
      and before.get(name) is some(values)
      and replacements_for(Setting { name, values }, rule) fails obstacle {
    fails Obstacle(reason) and reason == obstacle
  }

  // A key that she hasn't set gets no replacement, so that keeps its default.
  claim if change is :replace(name, _) and not before.has(name) {
    succeeds and identical(settings.by_name, before)
  }

  // A move stops exactly if both sections have a key and its values differ, and then both are
  // given.
  claim if change is :move(move) {
    if any name, values in before {
      name.section == move.from
        and disagrees(before, name, Setting { name: in_section(move.to, name), values })
    } {
      fails :conflict(was, existing, wanted)
        and was.name.section == move.from
        and existing.name == in_section(move.to, was.name)
        and is_set(before, was)
        and is_set(before, existing)
        and wanted == was.values
        and wanted != existing.values
    } else {
      succeeds
    }
  }

  // Each key of a moved section has the same value in its new one, and no key is made up.
  claim if succeeds and change is :move(move) {
    every name: Name {
      if name.section == move.from and before.has(name) {
        settings.by_name.get(in_section(move.to, name)) == before.get(name)
      }
    }
      and every name: Name {
        if settings.by_name.has(name) and not before.has(name) {
          before.has(in_section(move.from, name))
        }
      }
  }

  // With the new default, a setting comes out as it did with the old one.
  claim if change is :new_default(default) {
    succeeds
      and (settings.by_name.get(default.name) else [:text(default.after)])
        == (before.get(default.name) else [:text(default.before)])
  }

  claim if change is :remove(_, _) { succeeds }

  match change {
    :replace(name, rule) => if settings.by_name.get(name) is some(values) {
      source = Setting { name, values }
      substitute(edit settings, source, replacements_for(source, rule))
    }
    :move(move) => move_section(edit settings, move)
    :remove(name, _) => settings.remove(name)
    :new_default(default) => if not settings.by_name.has(default.name) {
      settings.set(default.name, [:text(default.before)])
    }
  }
}

// What `apply` leaves. It's for claims, which can't make a call that edits.
pub fn applied(take settings: Settings, change: Change) -> Values {
  apply(edit settings, change)
  settings.by_name
}

fn substitute(edit settings: Settings, source: Setting, replacements: [Setting]) {
  proved require every later in 0..replacements.size {
    every earlier in 0..later { replacements[earlier].name != replacements[later].name }
  }

  spec before = (old settings).by_name
  claim if succeeds {
    every replacement in replacements {
      is_set(settings.by_name, replacement) and not disagrees(before, source.name, replacement)
    }
  } else {
    fails :conflict(was, existing, wanted)
      and was == source
      and is_set(before, existing)
      and replacements.has(Setting { name: existing.name, values: wanted })
      and disagrees(before, source.name, Setting { name: existing.name, values: wanted })
  }

  claim if succeeds {
    every name: Name {
      if replacements.all(replacement => replacement.name != name) {
        settings.by_name.get(name) == if name == source.name { none } else { before.get(name) }
      }
    }
  }

  settings.remove(source.name)
  spec rest = settings.by_name
  for at, replacement in replacements {
    invariant every done in replacements[..at] {
      is_set(settings.by_name, done) and not disagrees(before, source.name, done)
    }

    invariant every name: Name {
      if replacements[..at].all(done => done.name != name) {
        settings.by_name.get(name) == rest.get(name)
      }
    }

    hand_on(edit settings, source, replacement)
  }
}

fn move_section(edit settings: Settings, move: Move) {
  spec before = (old settings).by_name
  claim if succeeds {
    every name: Name { settings.by_name.get(name) == after_move(before, move, name) }
  }

  claim if succeeds {
    every name, values in before {
      if name.section == move.from {
        not disagrees(before, name, Setting { name: move.destination(name), values })
      }
    }
  } else {
    fails :conflict(was, existing, wanted)
      and was.name.section == move.from
      and existing.name == move.destination(was.name)
      and is_set(before, was)
      and is_set(before, existing)
      and wanted == was.values
      and wanted != existing.values
  }

  moving = settings.by_name.filter((name, _) => name.section == move.from)
  for name, values in moving {
    invariant every other: Name {
      origin = in_section(move.from, other)
      settings.by_name.get(other)
        == if _rest.has(origin) { before.get(other) } else { after_move(before, move, other) }
    }

    invariant every done, done_values in moving {
      _rest.has(done) or not disagrees(before, done, Setting {
        name: move.destination(done),
        values: done_values,
      })
    }

    // The proof needs a long search without the three steps here.
    moved = Setting { name: move.destination(name), values }
    prove settings.by_name.get(moved.name) == before.get(moved.name)
    settings.remove(name)
    hand_on(edit settings, Setting { name, values }, moved)
    prove not disagrees(before, name, moved)
    prove every other: Name {
      (in_section(move.from, other) == name) == (other.key == name.key)
    }
  }
}

spec fn after_move(settings: Values, move: Move, name: Name) -> List<Value>? {
  if name.section == move.from { return none }
  if name.section != move.to { return settings.get(name) }
  settings.get(name) else settings.get(in_section(move.from, name))
}

// Sets a replacement, unless the file has it with another value.
fn hand_on(edit settings: Settings, source: Setting, replacement: Setting) {
  if settings.by_name.get(replacement.name) is some(values) and values != replacement.values {
    fail Obstacle.conflict(source, Setting { name: replacement.name, values }, replacement.values)
  }

  settings.set(replacement.name, replacement.values)
}
