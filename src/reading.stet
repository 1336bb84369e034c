// Reads the text of a settings file into a document.

import ./continuing
import ./dialects { Dialect }
import ./document {
  Document, Entry, Further, Heading, Include, Line, Role, Section, Unreadable, byte_order_mark,
}
import ./syntax { Assignment, Content, Header }
import ./values { Name }

type Reader {
  lines: List<Str>,        // without their endings
  whole_lines: List<Str>,  // and with them
  line_number: Int = 0,    // of the last line that was taken
  file: Document,
  section: Section = Section {},        // it joins the file when the next one starts
  waiting: List<Line> = [],             // comments, until a line shows whom they belong to
  first_lines: Map<Name, Int> = Map(),  // where each key is set, if none may repeat
  stretch: Int = 0,
}

pub fn parse(text: Str, dialect: Dialect = Dialect {}) -> Document {
  body = text.trim_prefix(byte_order_mark)
  file = Document {
    dialect,
    has_byte_order_mark: body.size < text.size,
    sections: [],
    ending: if body.cut('\n').0.ends_with("\r") { :crlf } else { :lf },
    has_final_ending: body.is_empty() or body.ends_with("\n"),
  }

  var reader = Reader { lines: body.lines(), whole_lines: body.split_inclusive('\n'), file }
  while reader.line_number < reader.whole_lines.size { reader.read_next() }
  reader.leave_waiting_loose()
  reader.file.sections.push(take reader.section)
  take reader.file
}

// Reads one line, and any that continue its value.
fn Reader.read_next(edit self) {
  line = @take_line()
  if @file.dialect.has_includes and syntax.included_path(line.text) is some(path) {
    if path.is_empty() { fail @unreadable("an include line needs a path") }
    return @add_include(line)
  }

  match read_content(line.text, @line_number, @file.dialect) {
    :blank => {
      @leave_waiting_loose()
      @section.items.push(:loose(line))
    }
    :comment => @add_comment(line)
    :header(header) => @start_section(header, line)
    :assignment(assignment) => @add_entry(assignment, line)
  }
}

fn Reader.take_line(edit self) -> Line {
  whole = @whole_lines[@line_number]
  @line_number += 1
  if whole.strip_suffix("\r\n") is some(text) { return Line { text, ending: :crlf } }
  if whole.strip_suffix("\n") is some(text) { return Line { text, ending: :lf } }
  Line { text: whole, ending: @file.ending }
}

fn Reader.take_waiting(edit self) -> List<Line> { replace(edit @waiting, []) }

fn Reader.leave_waiting_loose(edit self) {
  for line in take @take_waiting() { @section.items.push(:loose(line)) }
}

fn Reader.add_include(edit self, take line: Line) {
  include = Include { above: @take_waiting(), line, line_number: @line_number, stretch: @stretch }
  @section.items.push(:include(include))
  @stretch += 1
}

fn Reader.add_comment(edit self, take line: Line) {
  if syntax.is_opening(line.text, @line_number - 1, @lines[0]) {
    @section.items.push(:opening(line))
  } else if @read_stamp(line.text) {
    @leave_waiting_loose()
    @section.items.push(:stamp(line))
  } else if @waiting.is_empty()
      and edit @section.items.last() is some(:entry(entry))
      and entry.is_continued_by(line.text) {
    entry.below.push(line)
  } else {
    @waiting.push(line)
  }
}

// Takes the release from a comment if it's the stamp, and says whether it is.
fn Reader.read_stamp(edit self, comment: Str) -> Bool {
  release = syntax.stamped_release(comment) else return false
  if @file.release is not none { fail @unreadable("the file's release is given twice") }
  @file.release = release
  true
}

fn Reader.start_section(edit self, take header: Header, line: Line) {
  heading = Heading {
    above: @take_waiting(),
    header,
    ending: line.ending,
    line_number: @line_number,
  }

  @file.sections.push(replace(edit @section, Section { heading }))
}

fn Reader.add_entry(edit self, take assignment: Assignment, line: Line) {
  line_number = @line_number
  if not @file.dialect.has_repeats { @refuse_repeat(assignment, line) }
  further = @take_further(line)
  entry = Entry {
    above: @take_waiting(),
    assignment: if further.is_empty() { assignment } else { assignment.as_continued() },
    ending: line.ending,
    further,
    line_number,
    stretch: @stretch,
  }

  @section.items.push(:entry(entry))
}

fn Reader.refuse_repeat(edit self, assignment: Assignment, line: Line) {
  first = @first_lines.put(@section.name_of(assignment), @line_number) else return
  name = @section.name_of(assignment)
  problem = "{name} is already set on line {first}. {admission("repeats")}"
  fail refusal(line.text, @line_number, problem)
}

// The rest of the value that starts on the line just taken.
fn Reader.take_further(edit self, first: Line) -> List<Further> {
  if @file.dialect.continuation is none { return [] }
  last = continuing.last_line(@lines, @line_number - 1, @file.dialect.continuation) catch e {
    fail if e.line_number == @line_number {
      refusal(first.text, @line_number, e.problem)
    } else {
      e
    }
  }

  var further = List<Further>()
  while @line_number <= last {
    line = @take_line()
    if line.text.has('\r') {
      fail @unreadable("it has a carriage return that doesn't end it")
    }

    further.push(Further { role: @role_of(line.text), line })
  }

  further
}

fn Reader.role_of(edit self, line: Str) -> Role {
  if syntax.trim(line).is_empty() { return :blank }
  if not syntax.is_comment(line) { return :value }
  if @read_stamp(line) { :stamp } else { :comment }
}

fn Reader.unreadable(self, problem: Str) -> Unreadable {
  Unreadable { line_number: @line_number, problem }
}

fn read_content(line: Str, line_number: Int, dialect: Dialect) -> Content {
  if syntax.read_line(line, dialect) is some(content) { return content }
  problem = "expected `key = value`, `[section]` or a comment"
  flag = syntax.read_flag(line) else fail refusal(line, line_number, problem)
  if not dialect.has_flags {
    fail Unreadable { line_number, problem: "{problem}. {admission("flags")}" }
  }

  :assignment(flag)
}

// Names `allow includes` if that would admit the line, even one that was read as a key for its `=`.
fn refusal(line: Str, line_number: Int, problem: Str) -> Unreadable {
  if syntax.included_path(line) is some(path) and not path.is_empty() {
    return Unreadable { line_number, problem: "{problem}. {admission("includes")}" }
  }

  Unreadable { line_number, problem }
}

fn admission(feature: Str) -> Text {
  "If your program takes {feature}, put `allow {feature}` at the top of the list of changes"
}
