// Shorthand for tests that take a file from release 1 through some changes. Those belong to release
// 2, until a `release` line among them starts another. `allow` has a word for each `allow` line.

import ./change_list
import ./changes { Change, History }
import ./reading
import ./report
import ./upgrade

// The note above a key that release 2 removes.
pub const gone = "# Release 2 no longer has this setting."

// The refusal of a first line that no dialect admits.
pub const unexpected = "line 1: expected `key = value`, `[section]` or a comment"

pub fn list_of(changes: Str, allow: Str = "") -> Text {
  allow_lines = allow.words().map(word => "allow {word}\n").join("")
  "{allow_lines}release 1\nrelease 2\n{changes}\n"
}

// The releases that the file has to go through.
pub fn history_of(changes: Str, allow: Str = "") -> History {
  whole = change_list.parse(list_of(changes, allow))
  History { ..whole, releases: whole.releases[1..] }
}

pub fn change_of(line: Str) -> Change { history_of(line).releases[0].changes[0] }

// The upgraded text, without the stamp that release 2 puts at its top.
pub fn upgraded(changes: Str, text: Str, allow: Str = "") -> Text {
  history = history_of(changes, allow)
  upgrade.through(text, history.releases, history.dialect).trim_prefix("# settings-release: 2\n\n")
}

fn events(changes: Str, text: Str, allow: Str) -> List<Text> {
  history = history_of(changes, allow)
  report.describe(reading.parse(text, history.dialect), history.releases)
}

// The report, or else why it stops.
pub fn told(changes: Str, text: Str, allow: Str = "") -> Text {
  (events(changes, text, allow).join("\n")) catch report.Stopped(stopped) { stopped.explanation }
}

// The upgraded text, or else why the file is refused or the report stops.
pub fn outcome(changes: Str, text: Str, allow: Str = "") -> Text {
  _ = reading.parse(text, history_of(changes, allow).dialect) catch e {
    return "line {e.line_number}: {e.problem}"
  }

  _ = events(changes, text, allow) catch report.Stopped(stopped) { return stopped.explanation }
  upgraded(changes, text, allow)
}
