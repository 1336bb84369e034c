// Which lines belong to a value that goes on over several.

import ./dialects { Continuation }
import ./document { Document, Entry, Unreadable }
import ./stops { Stop }
import ./syntax

// The index of the last line of the value whose key is on `lines[first]`.
pub fn last_line(lines: [Str], first: Int, continuation: Continuation?) -> Int {
  match continuation {
    some(:backslash) => last_by_backslash(lines, first)
    some(:indent) => last_by_indent(lines, first)
    none => first
  }
}

fn last_by_backslash(lines: [Str], first: Int) -> Int {
  // A flag has no value, so a backslash there is just the end of its comment.
  if syntax.read_flag(lines[first]) is not none { return first }

  var last = first
  while syntax.ends_with_lone_backslash(lines[last]) {
    skipped = lines[last + 1..].find_where(line => not syntax.is_comment(line))
      else fail unfinished(last, "the file has no line to continue it")
    next = last + 1 + skipped
    if syntax.trim(lines[next]).is_empty() { fail unfinished(last, "line {next + 1} is blank") }
    last = next
  }

  last
}

fn unfinished(index: Int, reason: Str) -> Unreadable {
  Unreadable { line_number: index + 1, problem: "it ends with a backslash, but {reason}" }
}

fn last_by_indent(lines: [Str], first: Int) -> Int {
  var last = first
  for at in first + 1..lines.size {
    if syntax.trim(lines[at]).is_empty() or syntax.is_comment(lines[at]) { continue }
    if not syntax.is_deeper(lines[at], lines[first]) { break }
    if syntax.read_flag(lines[first]) is not none {
      problem = "it would continue the flag on line {first + 1}, which has no value"
      fail Unreadable { line_number: at + 1, problem }
    }

    last = at
  }

  last
}

// Fails if a key, a header or an include line would be read as more of the value above it. A blank
// line wouldn't prevent that, and lines that no change is about can't be shifted.
pub fn check_apart(file: Document) {
  if file.dialect.continuation is not some(:indent) { return }
  var above: read Entry? = none
  for section in file.sections {
    if section.heading is some(heading) {
      check_below(above, heading.header.opening, heading.line_number)
      above = none
    }

    for item in section.items {
      if item is :include(include) {
        check_below(above, include.line.text, include.line_number)
        above = none
      }

      :entry(entry) = item else continue
      check_below(above, entry.assignment.indent, entry.line_number)
      above = entry
    }
  }
}

fn check_below(above: read Entry?, start: Str, line_number: Int?) {
  if above is some(key) and syntax.is_deeper(start, key.assignment.indent) {
    fail Stop { reason: :swallowed, line_number: line_number else key.line_number }
  }
}
