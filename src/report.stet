// Tells the administrator what an upgrade does to her file, or why it has to stop. Whichever
// release a problem comes up in, it's traced to the lines that she wrote.

import ./changes { Change, Move, Release, Rule }
import ./converting { Misfit }
import ./dialects { Dialect }
import ./document { Document }
import ./hazards { Hazard }
import ./indexing { Settings }
import ./meaning { Obstacle }
import ./stops { Reason }
import ./syntax
import ./transfers
import ./values { Name, Occurrence, Setting }

pub data Stopped { explanation: Text }

// Where a value first came from, and what it looked like there.
data Origin { place: Place, setting: Occurrence }

type Place = line(Int) | old_default(release: Text)

Place is Shown {
  fn text(self) -> Text {
    match self {
      :line(number) => "line {number}"
      :old_default(release) => "the default before release {release}"
    }
  }
}

// A setting has an origin for each of its values.
data Progress { settings: Settings, origins: Map<Name, List<Origin>> }

// Returns a line for each change that matters to this file.
pub fn describe(file: Document, releases: [Release]) -> List<Text> {
  var progress = Progress(file), lines = List<Text>()
  for release in releases {
    for change in release.changes {
      events = progress.advance(change, release.name) catch e {
        reason = match e {
          Obstacle(obstacle) => progress.explain_obstacle(obstacle)
          Hazard(hazard) => progress.explain_hazard(hazard)
        }

        fail Stopped { explanation: "can't upgrade to release {release.name}: {reason}" }
      }

      for event in events { lines.push("{release.name}: {event}") }
    }
  }

  lines
}

fn Progress.new(file: Document) -> Progress {
  var origins = Map<Name, List<Origin>>()
  for section in file.sections {
    for item in section.items {
      :entry(entry) = item else continue
      line_number = entry.line_number else panic("the file hasn't been edited")
      name = section.name_of(entry.assignment)
      setting = Occurrence { name, value: entry.value() }
      origins.get_or_insert(name, []).push(Origin { place: :line(line_number), setting })
    }
  }

  Progress { settings: Settings(file.values()), origins }
}

// Lists are never joined, so all of a setting's values come from the same key as its first.
fn Progress.origin(self, name: Name, index: Int = 0) -> read Origin {
  origins = @origins.get(name) else panic("every setting has an origin")
  origins[index]
}

// Makes a change, and says what it did. If it fails, the origins are as they were.
fn Progress.advance(edit self, change: Change, release: Str) -> List<Text> {
  events = @events_of(change)
  taken = transfers.taken(change, @settings.by_name)
  hazards.apply_safely(edit @settings, change)
  for source in taken {
    origin = @origins.swap_remove(source) else panic("every setting has an origin")
    for heir in transfers.heirs(change, source) {
      if not @origins.has(heir) { @origins[heir] = origin }
    }
  }

  if change is :new_default(default) and not @origins.has(default.name) {
    setting = Occurrence { name: default.name, value: :text(default.before) }
    @origins[default.name] = [Origin { place: :old_default(release), setting }]
  }

  events
}

fn Progress.events_of(self, change: Change) -> List<Text> {
  match change {
    :replace(name, rule) => @replacement_events(name, rule)
    :move(move) => @move_events(move)
    :remove(name, _) => if @settings.by_name.has(name) {
      ["commented out {name}, which is gone"]
    } else {
      []
    }
    :new_default(default) => {
      if @settings.by_name.has(default.name) { return [] }
      kept = Occurrence { name: default.name, value: :text(default.before) }
      ["added {kept}, since the default is now {syntax.shown_value(default.after)}"]
    }
  }
}

fn Progress.replacement_events(self, name: Name, rule: Rule) -> List<Text> {
  already_set = rule.targets().filter(target => target != name and @settings.by_name.has(target))
  if not @settings.by_name.has(name) {
    return already_set.filter_map(target => @notice(target, name))
  }

  event: Text = match rule {
    :rename(target) => "renamed {name} to {target}"
    :split(split) => "split {name} into {listed(split.targets)}"
    :convert(conversion) => {
      new_name = if conversion.target == name { "" } else { " into {conversion.target}" }
      "converted {name}{new_name} from {conversion.old_unit} to {conversion.new_unit}"
    }
  }

  [event] + already_set.map(target => "{target} was already set to the same value")
}

fn Progress.move_events(self, move: Move) -> List<Text> {
  // Keys that earlier changes brought from other sections are where the list means them to be.
  notices = @settings.by_name.filter_map((name, _) => {
    source = Name { section: move.from, key: name.key }
    is_hers = name.section == move.to and @origin(name).setting.name.section == move.to
    if is_hers and not @settings.by_name.has(source) { @notice(name, source) } else { none }
  })

  count = @settings.by_name.count((name, _) => name.section == move.from)
  if count == 0 { return notices }
  ["moved {count.with_noun("key", "keys")} from [{move.from}] to [{move.to}]"] + notices
}

// Points out a replacement that she has set without its old key. Her old release may have ignored
// it, and used the old key's default.
fn Progress.notice(self, replacement: Name, source: Name) -> Text? {
  origin = @origin(replacement)
  if origin.place is :old_default(_) { return none }
  alias = if origin.setting.name == replacement { "" } else { " as {origin.setting.name}" }
  "check {replacement}: you had already set it{alias}, and it replaces {source}"
}

fn listed(names: [Name]) -> Text { names.map(name => "{name}").join(" and ") }

fn Progress.explain_obstacle(self, obstacle: Obstacle) -> Text {
  match obstacle {
    :conflict(source, existing, wanted) => """
      an old key and its replacement disagree
        {@trace_all(source.name, Setting { name: existing.name, values: wanted })}
        {@trace_all(existing.name, existing)}
      {@way_out(source.name, existing.name)}
      """
    :wrong_shape(source, split) => """
      a value can't be split into {listed(split.targets)}
        {@trace(source.name, source)}
      It needs {split.targets.size} parts, with "{split.separator}" between them.
      """
    :cuts_phrase(source, split) => """
      a value can't be split into {listed(split.targets)} without cutting a quoted phrase
        {@trace(source.name, source)}
      Only you know what those quotes mean, so set the new keys by hand, in place of the old one.
      If it still stops, give the old key a value with no quotes for now, and set them after upgrading.
      """
    :not_convertible(source, conversion, misfit) => """
      a value can't be converted from {conversion.old_unit} to {conversion.new_unit}
        {@trace(source.name, source)}
      {advice(misfit)}
      """
    :no_value(source) => """
      a flag has no value to split or convert
        {@trace(source.name, source)}
      Give it a value, or take it out for now and set what replaces it after upgrading.
      """
    :several_lines(source) => """
      a value of several lines can't be split or converted
        {@trace(source.name, source)}
      Put it on one line, or take it out for now and set what replaces it after upgrading.
      """
    :bad_flag_name(source, name) => """
      a flag can't be renamed to {name}
        {@trace(source.name, source)}
      A flag's name has only ASCII letters, digits, `_`, `-` and `.`, so give this key a value.
      """
  }
}

fn Progress.explain_hazard(self, hazard: Hazard) -> Text {
  match hazard {
    :other_spelling(hers, name, source) => {
      others = if source is some(set) { "\n  {@trace_all(set.name, set)}" } else { "" }
      """
        your program may take {hers.name} for {name}
          {@trace_all(hers.name, hers)}{others}
        If they're the same key, set it only as {name.key}. If not, take it out for now and set it again after upgrading.
        """
    }
    :overruled(hers, name) => """
      the old default of {name} would overrule a key in [DEFAULT]
        {@trace_all(hers.name, hers)}
      Set {name.key} in its own section, to the value that you want.
      """
    :broken_reference(holder, reference, target) => """
      a value refers to {target.name}, and would then find another value or none
        {@trace_all(holder.name, holder)}
        {@trace_all(target.name, target)}
      References are never rewritten, so write the value out in place of {reference.text}.
      """
  }
}

fn Progress.way_out(self, one: Name, other: Name) -> Text {
  if @origin(one).place is :line(_) and @origin(other).place is :line(_) {
    "Make them agree, or delete the one that you don't want."
  } else {
    "Make them agree. To overrule a default, set its key in your file."
  }
}

fn advice(misfit: Misfit) -> Text {
  match misfit {
    :not_a_number => "It has to be a plain number, such as 90 or 1.5."
    :needs_rounding => "It would have to be rounded, so choose a value that converts exactly."
    :resembles_exception(exception) => "It equals {exception}, which has a special meaning. If you mean that, write it as {exception}."
    :becomes_exception(exception) =>
      "It would become {exception}, which has a special meaning, so choose another value."
  }
}

// Shows where a value came from, and what the upgrade makes of it if that's different.
fn Progress.trace(self, name: Name, outcome: Occurrence) -> Text {
  origin = @origin(name, outcome.index)
  start = "{origin.place}: {origin.setting}"
  is_same = origin.setting.name == outcome.name and origin.setting.value == outcome.value
  if is_same { start } else { "{start}, which gives {outcome}" }
}

fn Progress.trace_all(self, name: Name, outcome: Setting) -> Text {
  List.filled_by(outcome.values.size, index => @trace(name, outcome.occurrence(index))).join("\n  ")
}

pub fn stopped_at_edit(reason: Reason, her_line: Int?, dialect: Dialect) -> Stopped {
  place = if her_line is some(number) { "line {number}: " } else { "" }
  Stopped { explanation: place + explain_edit(reason, dialect) }
}

fn explain_edit(reason: Reason, dialect: Dialect) -> Text {
  match reason {
    :unwritable(setting) if dialect.is_literal =>
      "the value in {setting} can't be read back without quotes, and `allow literal` adds none"
    :unwritable(setting) => "no quotes can hold the value in {setting}"
    :false_stamp =>
      "its comment would be put on a line of its own and be read as the stamp, so reword it"
    :stamp_in_value => "it would be commented out and be read as the stamp, so reword it"
    :false_include(name) => "the key {name} would be read as an include line"
    :blocked(name) if name.section.is_empty() =>
      "{name} can't leave its section without passing this include line, "
        + "whose files may set it too, so move it by hand"
    :blocked(name) => "{name} has to be above this include line, "
      + "whose files may set it too, so put a section's header right above that line"
    :parted(replacement) =>
      "{replacement} and the key that it replaces have an include line between them, "
        + "whose files may set them too, so set both on the same side of it"
    :swallowed => {
      lines = if dialect.has_includes {
        "keys, headers and include lines"
      } else {
        "keys and headers"
      }

      "once the lines around it have moved, a value would take in the deeper line below it, "
        + "so indent the {lines} there alike"
    }
  }
}

pub fn stopped_at_check(release: Str) -> Stopped {
  Stopped { explanation: "the text for release {release} didn't read back correctly" }
}
