// Takes the text of a settings file through releases.

import ./changes { Change, Conversion, NewDefault, Release }
import ./commentary { Comments }
import ./continuing
import ./dialects { Dialect }
import ./document { Document }
import ./editing
import ./hazards
import ./indexing { Settings }
import ./layout
import ./meaning
import ./merging
import ./ownership
import ./reading
import ./stamping
import ./stops { Stop }
import ./stretches
import ./syntax
import ./transfers
import ./values { Occurrence, Setting, Value, Values }

// The edited text didn't read back with the right values, and all its comments in their places.
pub data FailedCheck { release: Text }

spec fn is_stamped(text: Str, release: Str, dialect: Dialect) -> Bool {
  reading.parse(text, dialect) returns file and file.release == release
}

// Nothing but text passes from one release to the next. That's why one run through two releases
// can't differ from two runs.
pub fn through(text: Str, releases: [Release], dialect: Dialect = Dialect {}) -> Text {
  // The next run finds the stamp of the last release that was made.
  claim if succeeds and releases.last() is some(release) {
    is_stamped(result, release.name, dialect)
  }

  last = releases.last() else return text
  to_next(through(text, releases[..releases.size - 1], dialect), last, dialect)
}

// Wherever she stops on the way, going on from there ends with the same text.
pub proof fn stopping_makes_no_difference(
  text: Str,
  releases: [Release],
  dialect: Dialect,
  stop: Int,
) {
  require 0 <= stop <= releases.size
  claim if through(text, releases[..stop], dialect) returns halfway
      and through(halfway, releases[stop..], dialect) returns twice
      and through(text, releases, dialect) returns once {
    once == twice
  }

  // Nor does one way stop where the other gets through.
  claim if through(text, releases[..stop], dialect) fails _ {
    not (through(text, releases, dialect) succeeds)
  }

  claim if through(text, releases[..stop], dialect) returns halfway
      and through(halfway, releases[stop..], dialect) fails _ {
    not (through(text, releases, dialect) succeeds)
  }

  claim if through(text, releases[..stop], dialect) returns halfway
      and through(halfway, releases[stop..], dialect) succeeds {
    not (through(text, releases, dialect) fails _)
  }

  if stop < releases.size {
    earlier = releases[..releases.size - 1]
    stopping_makes_no_difference(text, earlier, dialect, stop)
  }
}

fn to_next(text: Str, release: Release, dialect: Dialect) -> Text {
  claim if succeeds { is_stamped(result, release.name, dialect) }

  var file = reading.parse(text, dialect), settings = Settings(file.values())
  var comments = commentary.collect(file)
  stamping.set_release(edit file, release.name)
  for change in release.changes {
    make_change(edit file, edit settings, change, release.name)
    ownership.follow(edit comments, change)
  }

  continuing.check_apart(file)
  upgraded = layout.render(file)
  if not reads_as(upgraded, release.name, settings.by_name, comments, dialect)
      or not stretches.are_kept(file) {
    fail FailedCheck { release: release.name }
  }

  upgraded
}

// Her own line for the edit that `through` stopped at. The line in that failure is one of the text
// that the release before had left, so this repeats the edits on the file as it was read. An old
// default has no line of hers.
pub fn her_line(take file: Document, releases: [Release]) -> Int? {
  var settings = Settings(file.values())
  for release in releases {
    {
      for change in release.changes { make_change(edit file, edit settings, change, release.name) }

      continuing.check_apart(file)
    } catch e {
      Stop(stop) = e else panic("nothing else stopped these edits before")
      return stop.line_number
    }
  }

  panic("the same edits stop at the same line")
}

// The values change before the text does, since the edits rely on old keys and their replacements
// agreeing.
fn make_change(edit file: Document, edit settings: Settings, change: Change, release: Str) {
  before: List<Value>? = if transfers.subject(change) is some(name) {
    settings.by_name.get(name)
  } else {
    none
  }

  hazards.apply_safely(edit settings, change)
  match change {
    :replace(name, rule) => if before is some(values) {
      editing.replace_entries(
        edit file,
        name,
        meaning.replacements_for(Setting { name, values }, rule),
      )

      // Her own comments may speak of the old unit.
      if rule is :convert(conversion) {
        notes = values.map(value => unit_note(conversion, value, release))
        editing.add_notes(edit file, conversion.target, notes)
      }
    }
    :move(move) => merging.move_section(edit file, move)
    :remove(name, reason) => if before is not none {
      notes = with_reason("Release {release} no longer has this setting.", reason)
      editing.comment_out(edit file, name, notes)
    }
    :new_default(default) => if before is none {
      kept = Occurrence { name: default.name, value: :text(default.before) }
      editing.write_old_default(edit file, kept, default_notes(default, release))
    }
  }
}

fn unit_note(conversion: Conversion, value: Value, release: Str) -> Text? {
  :text(text) = value else panic("only text is converted")
  if conversion.exceptions.has(text) { return none }
  "Release {release} changed the unit to {conversion.new_unit}. "
    + "This was {text} {conversion.old_unit}."
}

fn default_notes(default: NewDefault, release: Str) -> List<Text> {
  before = syntax.shown_value(default.before)
  after = syntax.shown_value(default.after)
  note = "Release {release} changed the default of {default.name.key} from {before} to {after}."
  with_reason(note, default.reason)
    + ["This line keeps the old value. Delete it to take the new default."]
}

fn with_reason(note: Str, reason: Text?) -> List<Text> {
  if reason is some(why) { [note, "Why: {why}"] } else { [note] }
}

// Whether a text is stamped with this release, sets exactly these values and has all these
// comments, each with its own key.
fn reads_as(
  text: Str,
  release: Str,
  settings: Values,
  comments: Comments,
  dialect: Dialect = Dialect {},
) -> Bool {
  file = reading.parse(text, dialect) catch _ { return false }
  file.release == release
    and file.values() == settings
    and ownership.are_kept(comments, commentary.collect(file))
}
