// What each change does to a file's values. Nothing here knows about text, so an edited file can be
// checked against it.

import ./changes { Change, Conversion, Move, Rule, Split }
import ./scaling { Number }
import ./splitting
import ./syntax
import ./values { Name, Values }

pub data Setting { name: Name, value: Text }

pub Setting is Shown {
  fn text(self) -> Text { "{@name} = {syntax.shown_value(@value)}" }
}

// Why a change can't be made without altering what the file means.
pub type Obstacle =
  | conflict(source: Setting, existing: Setting, wanted: Text)
  | wrong_shape(source: Setting, Split)
  | not_convertible(source: Setting, Conversion, Misfit)

pub type Misfit = not_a_number | needs_rounding

// The settings that take the place of `source`.
pub fn successors(source: Setting, rule: Rule) -> List<Setting> {
  match rule {
    :rename(name) => [Setting { name, value: source.value }]
    :convert(conversion) => [
      Setting { name: conversion.target, value: converted(source, conversion) },
    ]
    :split(split) => {
      parts = splitting.cut(source.value, split.separator, split.targets.size, split.cuts)
        else fail Obstacle.wrong_shape(source, split)
      List.filled_by(parts.size, i => Setting {
        name: split.targets[i],
        value: syntax.trim(parts[i]),
      })
    }
  }
}

fn converted(source: Setting, conversion: Conversion) -> Text {
  if conversion.exceptions.has(source.value) { return source.value }
  number =
    Number.read(source.value) else fail Obstacle.not_convertible(source, conversion, :not_a_number)
  if number.scaled(conversion.factor) is some(scaled) {
    written = scaled.written()
    if not (conversion.is_whole and written.has('.')) { return written }
  }

  fail Obstacle.not_convertible(source, conversion, :needs_rounding)
}

pub fn apply(edit settings: Values, change: Change) {
  match change {
    :replace(name, rule) => if settings.get(name) is some(value) {
      source = Setting { name, value }
      substitute(edit settings, source, successors(source, rule))
    }
    :move(move) => move_section(edit settings, move)
    :remove(name, _) => settings.swap_remove(name)
    :new_default(default) => if not settings.has(default.name) {
      settings[default.name] = default.before
    }
  }
}

fn substitute(edit settings: Values, source: Setting, replacements: [Setting]) {
  settings.swap_remove(source.name)
  for replacement in replacements { hand_on(edit settings, source, replacement) }
}

fn move_section(edit settings: Values, move: Move) {
  moving = settings.filter((name, _) => name.section == move.from)
  for name, value in moving {
    settings.swap_remove(name)
    moved = Setting { name: move.destination(name), value }
    hand_on(edit settings, Setting { name, value }, moved)
  }
}

// Sets a replacement, unless the file has it with another value.
fn hand_on(edit settings: Values, source: Setting, replacement: Setting) {
  if settings.get(replacement.name) is some(value) and value != replacement.value {
    fail Obstacle.conflict(source, Setting { name: replacement.name, value }, replacement.value)
  }

  settings[replacement.name] = replacement.value
}
