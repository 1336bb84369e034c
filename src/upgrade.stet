// Takes the text of a settings file through releases.

import ./changes { Change, Conversion, NewDefault, Release }
import ./document { Comments, Document, FalseStamp }
import ./editing
import ./meaning { Setting }
import ./ownership
import ./syntax
import ./values { Values }

// The edited text didn't read back with the right values, and all its comments in their places.
pub data FailedCheck { release: Text }

spec fn is_stamped(text: Str, release: Str) -> Bool {
  document.parse(text) returns file and file.release == release
}

// Nothing but text passes from one release to the next. That's why one run through two releases
// can't differ from two runs.
pub fn through(text: Str, releases: [Release]) -> Text {
  // The next run finds the stamp of the last release that was made.
  claim if succeeds and releases.last() is some(release) { is_stamped(result, release.name) }

  last = releases.last() else return text
  to_next(through(text, releases[..releases.size - 1]), last)
}

// Wherever she stops on the way, going on from there ends with the same text.
pub proof fn stopping_makes_no_difference(text: Str, releases: [Release], stop: Int) {
  require 0 <= stop <= releases.size
  claim if through(text, releases[..stop]) returns halfway
      and through(halfway, releases[stop..]) returns twice
      and through(text, releases) returns once {
    once == twice
  }

  // Nor does one way stop where the other gets through.
  claim if through(text, releases[..stop]) fails _ { not (through(text, releases) succeeds) }
  claim if through(text, releases[..stop]) returns halfway
      and through(halfway, releases[stop..]) fails _ {
    not (through(text, releases) succeeds)
  }

  claim if through(text, releases[..stop]) returns halfway
      and through(halfway, releases[stop..]) succeeds {
    not (through(text, releases) fails _)
  }

  if stop < releases.size {
    earlier = releases[..releases.size - 1]
    stopping_makes_no_difference(text, earlier, stop)
  }
}

fn to_next(text: Str, release: Release) -> Text {
  claim if succeeds { is_stamped(result, release.name) }

  var file = document.parse(text), settings = file.values(), comments = file.comments()
  file.set_release(release.name)
  for change in release.changes {
    edit_text(edit file, change, settings, release.name)
    meaning.apply(edit settings, change)
    ownership.follow(edit comments, change)
  }

  upgraded = file.render()
  if not reads_as(upgraded, release.name, settings, comments) {
    fail FailedCheck { release: release.name }
  }

  upgraded
}

// Her own line for the FalseStamp that `through` failed with. The line in that failure is one of
// the text that the release before had left, so this repeats the edits on the file as it was read.
pub fn false_stamp_line(take file: Document, releases: [Release]) -> Int {
  var settings = file.values()
  for release in releases {
    for change in release.changes {
      {
        edit_text(edit file, change, settings, release.name)
        meaning.apply(edit settings, change)
      } catch e {
        FalseStamp(found) = e else panic("nothing else stopped these edits before")
        return found.line_number
      }
    }
  }

  panic("the same edits meet the same comment")
}

fn edit_text(edit file: Document, change: Change, settings: Values, release: Str) {
  match change {
    :replace(name, rule) => if settings.get(name) is some(value) {
      editing.replace_entry(edit file, name, meaning.successors(Setting { name, value }, rule))

      // Her own comments may speak of the old unit.
      if rule is :convert(conversion) and not conversion.exceptions.has(value) {
        editing.add_note(edit file, conversion.target, unit_note(conversion, value, release))
      }
    }
    :move(move) => editing.move_section(edit file, move)
    :remove(name, reason) => if settings.has(name) {
      notes = with_reason("Release {release} no longer has this setting.", reason)
      editing.comment_out(edit file, name, notes)
    }
    :new_default(default) => if not settings.has(default.name) {
      kept = Setting { name: default.name, value: default.before }
      editing.add_entry(edit file, kept, default_notes(default, release))
    }
  }
}

fn unit_note(conversion: Conversion, value: Str, release: Str) -> Text {
  "Release {release} changed the unit to {conversion.new_unit}. "
    + "This was {value} {conversion.old_unit}."
}

fn default_notes(default: NewDefault, release: Str) -> List<Text> {
  before = syntax.shown_value(default.before)
  after = syntax.shown_value(default.after)
  note = "Release {release} changed the default of {default.name.key} from {before} to {after}."
  with_reason(note, default.reason)
    + ["This line keeps the old value. Delete it to take the new default."]
}

fn with_reason(note: Str, reason: Text?) -> List<Text> {
  if reason is some(why) { [note, "Why: {why}"] } else { [note] }
}

// Whether a text is stamped with this release, sets exactly these values and has all these
// comments, each with its own key.
fn reads_as(text: Str, release: Str, settings: Values, comments: Comments) -> Bool {
  file = document.parse(text) catch _ { return false }
  file.release == release
    and file.values() == settings
    and ownership.are_kept(comments, file.comments())
}
