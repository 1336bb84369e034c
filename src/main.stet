// upgrade-settings CHANGES FILE [--from RELEASE] [--to RELEASE] [--dry-run]

import cli
import diff
import io
import printf
import ./change_list
import ./changes { History, Release }
import ./dialects { Dialect }
import ./document { Document, Unreadable }
import ./reading
import ./report
import ./route
import ./stops { Stop }
import ./upgrade { FailedCheck }

// Brings the settings in FILE up to a newer release, by the list of changes in CHANGES.
data Options {
  changes: cli.File,
  file: cli.File,
  from: Text?,    // the release that FILE is for, if it doesn't say
  to: Text?,      // the release to stop at, if not the latest
  dry_run: Bool,  // show the edits as a diff, and leave FILE alone
}

Options is cli.Cli {
  changes as "CHANGES", file as "FILE", from as "--from RELEASE", to as "--to RELEASE"
}

table Trouble | exit_code: u8 {
  stopped     | 1
  bad_input   | 2
  not_saved   | 3
}

data Failure { trouble: Trouble, message: Text }

data Outcome { text: Text, events: List<Text>, start: Text, end: Text }

fn Outcome.is_up_to_date(self) -> Bool { @start == @end }

fn bad_input(file: cli.File, problem: Str) -> Failure {
  Failure { trouble: :bad_input, message: "{file.text()}: {problem}" }
}

fn unreadable(file: cli.File, e: Unreadable) -> Failure {
  bad_input(file, "line {e.line_number}: {e.problem}")
}

fn stopped(file: cli.File, explanation: Str) -> Failure {
  message = "{file.text()}: {explanation}\nThe file hasn't been changed."
  Failure { trouble: :stopped, message }
}

fn read_history(file: cli.File) -> History {
  change_list.parse(read_text(file)) catch Unreadable(e) { fail unreadable(file, e) }
}

fn read_text(file: cli.File) -> Text {
  io.read_text(file.path()) catch e { fail bad_input(file, "{e.reason}") }
}

fn prepare(options: Options, history: History, text: Str) -> Outcome {
  // The text goes through just the releases that its own stamp, or else --from, calls for.
  claim if succeeds {
    reading.parse(text, history.dialect) returns read
      and route.choose(history.releases, read.release, options.from, options.to) returns chosen
      and upgrade.through(text, chosen.releases, history.dialect) returns upgraded
      and result.text == upgraded
  }

  file = reading.parse(text, history.dialect) catch e { fail unreadable(options.file, e) }
  way = route.choose(history.releases, file.release, options.from, options.to) catch e {
    fail bad_input(options.file, e.message())
  }

  events = report.describe(file, way.releases) catch e { fail stopped(options.file, e.explanation) }
  upgraded = edited(text, file, way.releases, history.dialect) catch e {
    fail stopped(options.file, e.explanation)
  }

  Outcome { text: upgraded, events, start: way.start, end: way.end() }
}

// The upgraded text. The report has already taken the values of `file` through these releases, so
// only an edit or its check can still stop them.
fn edited(text: Str, file: Document, releases: [Release], dialect: Dialect) -> Text {
  upgrade.through(text, releases, dialect) catch e {
    fail match e {
      Stop(stop) => report.stopped_at_edit(stop.reason, upgrade.her_line(file, releases), dialect)
      FailedCheck(check) => report.stopped_at_check(check.release)
      else => panic("the report has been through the same changes")
    }
  }
}

// A line as it's safe to show in a terminal, with its tabs.
fn printable(line: Str) -> Text {
  line.split('\t').map(part => printf.replace_control_chars(part)).join("\t")
}

fn print_summary(outcome: Outcome, file: cli.File, verb: Str) {
  conclusion = if outcome.is_up_to_date() {
    "{file.text()} is already at release {outcome.start}"
  } else {
    "{file.text()} {verb} from release {outcome.start} to {outcome.end}"
  }

  for line in outcome.events + [conclusion] { Console.print(printable(line)) }
}

fn preview(options: Options, history: History) {
  text = read_text(options.file)
  outcome = prepare(options, history, text)
  for line in diff.unified(text, outcome.text, 3).utf8_lossy().lines() {
    Console.print(printable(line))
  }

  print_summary(outcome, options.file, "would go")
}

// Runs on the same file take turns, so each sees the stamp that the one before it left.
fn upgrade_in_place(options: Options, history: History) {
  var saved: Outcome? = none
  io.update(options.file.path(), contents => {
    found = contents else fail bad_input(options.file, "no such file or folder")
    text = found.utf8() else fail bad_input(options.file, "it isn't UTF-8 text")
    outcome = prepare(options, history, text)
    saved = outcome
    copy outcome.text.bytes
  }) catch io.Error(e) {
    // An update can be refused before it reads anything, and so when there's nothing to save.
    if saved is none and e.reason is :denied | :read_only | :missing | :not_folder {
      outcome = prepare(options, history, read_text(options.file))
      if outcome.is_up_to_date() { return print_summary(outcome, options.file, "went") }
    }

    message = "{options.file.text()}: can't update it: {e.reason}"
    fail Failure { trouble: :not_saved, message }
  }

  print_summary(saved else panic("an update that succeeds has an outcome"), options.file, "went")
}

fn run(options: Options) {
  claim if options.dry_run { io.update never called }
  claim io.update.calls.size <= 1
  claim never uses files except [files.read, io.update]

  history = read_history(options.changes)
  if options.dry_run { preview(options, history) } else { upgrade_in_place(options, history) }
}

fn main() -> u8 {
  options = cli.read<Options>("upgrade-settings") catch e { return cli.report(e) }
  run(options) catch failure {
    for line in failure.message.lines() { io.print_error(printable(line)) }
    return failure.trouble.exit_code
  }

  0
}
