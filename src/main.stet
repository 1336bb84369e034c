// upgrade-settings CHANGES FILE [--from RELEASE] [--to RELEASE]

import cli
import io
import printf
import ./change_list
import ./changes { Release }
import ./document { Unreadable }
import ./editing
import ./meaning
import ./report
import ./route
import ./upgrade

// Brings the settings in FILE up to a newer release, by the list of changes in CHANGES.
data Options {
  changes: cli.File,
  file: cli.File,
  from: Text?,  // the release that FILE is for, if it doesn't say
  to: Text?,    // the release to stop at, if not the latest
}

Options is cli.Cli {
  changes as "CHANGES", file as "FILE", from as "--from RELEASE", to as "--to RELEASE"
}

table Trouble | exit_code: u8 {
  stopped     | 1
  bad_input   | 2
  not_saved   | 3
}

data Failure { trouble: Trouble, message: Text }

data Outcome { text: Text, summary: List<Text> }

fn unreadable(file: cli.File, e: Unreadable) -> Failure {
  Failure { trouble: :bad_input, message: "{file.text()}: line {e.line_number}: {e.problem}" }
}

fn read_history(file: cli.File) -> List<Release> {
  text = io.read_text(file.path()) catch e {
    fail Failure { trouble: :bad_input, message: "{file.text()}: {e.reason}" }
  }

  change_list.parse(text) catch e { fail unreadable(file, e) }
}

// Works out the new text from what the file holds.
fn prepare(options: Options, history: [Release], contents: [u8]) -> Outcome {
  name = options.file.text()
  text = contents.utf8()
    else fail Failure { trouble: :bad_input, message: "{name}: it isn't UTF-8" }
  file = document.parse(text) catch e { fail unreadable(options.file, e) }
  way = route.choose(history, file.release, options.from, options.to) catch e {
    fail Failure { trouble: :bad_input, message: "{name}: {e.message()}" }
  }

  if way.releases.is_empty() {
    return Outcome { text, summary: ["{name} is already at release {way.start}"] }
  }

  events = report.describe(file, way.releases) catch e { fail stopped(name, e.explanation) }
  upgraded = upgrade.through(text, way.releases) catch e {
    fail stopped(name, match e {
      editing.Unwritable(unwritable) => "no quotes can hold the value in {unwritable.setting}"
      upgrade.FailedCheck(check) =>
        "the text for release {check.release} didn't read back correctly"
      Unreadable(_) | meaning.Obstacle(_) => panic("the report has been through the same changes")
    })
  }

  summary = events + ["{name} went from release {way.start} to {way.end()}"]
  Outcome { text: upgraded, summary }
}

fn stopped(name: Str, explanation: Str) -> Failure {
  Failure { trouble: :stopped, message: "{name}: {explanation}\nThe file hasn't been changed." }
}

// Returns the lines to print.
fn upgrade_in_place(options: Options, history: [Release]) -> List<Text> {
  name = options.file.text()
  var summary = List<Text>()
  io.update(options.file.path(), contents => {
    found = contents
      else fail Failure { trouble: :bad_input, message: "{name}: no such file or folder" }
    outcome = prepare(options, history, found)
    summary = outcome.summary
    copy outcome.text.bytes
  }) catch io.Error(e) {
    fail Failure { trouble: :not_saved, message: "{name}: can't update it: {e.reason}" }
  }

  summary
}

fn run(options: Options) {
  history = read_history(options.changes)
  for line in upgrade_in_place(options, history) {
    Console.print(printf.replace_control_chars(line))
  }
}

fn main() -> u8 {
  options = cli.read<Options>("upgrade-settings") catch e { return cli.report(e) }
  run(options) catch failure {
    io.print_error(failure.message)
    return failure.trouble.exit_code
  }

  0
}
