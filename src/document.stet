// A settings file as sections of entries, with all that's needed to write it back byte for byte.

import ./continuing
import ./dialects { Dialect }
import ./stops { Stop }
import ./syntax { Assignment, Content, Header }
import ./values { Name, Value, Values }

pub const byte_order_mark = "\u{feff}"

pub table Ending | spelling: Str {
  lf             | "\n"
  crlf           | "\r\n"
}

pub data Line { text: Text, ending: Ending }

// A line after the first of a continued value, or a line of another kind among those.
pub data Further { line: Line, role: Role }
pub type Role = value | comment | blank | stamp

// A setting, and the comments that travel with it.
pub data Entry {
  above: List<Line> = [],
  assignment: Assignment,
  ending: Ending,
  further: List<Further> = [],
  below: List<Line> = [],  // deeper comments, after one beside the value or after a continued value
  line_number: Int? = none,  // where it was read, unless an upgrade added it
  stretch: Int = 0,  // how many include lines it has to stay below
}

pub data Heading {
  above: List<Line> = [],
  header: Header,
  ending: Ending,
  line_number: Int? = none,
}

// An `!include` or `!includedir` line, its comments, and how many others it has to stay below.
pub data Include { above: List<Line>, line: Line, line_number: Int, stretch: Int }

pub type Item =
  | entry(Entry)
  | include(Include)
  | loose(Line)    // a blank line, or a comment that belongs to no key
  | opening(Line)  // a `#!` line or a coding line, which has to stay at the top
  | stamp(Line)    // the comment that says which release the file is for

// Only the first section has no heading. Several may have the same name.
pub data Section { heading: Heading? = none, items: List<Item> = [] }

pub data Document {
  dialect: Dialect,
  has_byte_order_mark: Bool,
  sections: List<Section>,
  ending: Ending,  // for new lines
  has_final_ending: Bool,
  release: Text? = none,
}

pub data Unreadable { line_number: Int, problem: Text }

pub fn Section.name(self) -> Str {
  if @heading is some(heading) { heading.header.name } else { "" }
}

// The full name of a key in this section.
pub fn Section.name_of(self, assignment: Assignment) -> Name {
  some(heading) = @heading else return Name { key: assignment.key }
  Name { section: heading.header.name, key: assignment.key }
}

pub fn Item.is_blank(self) -> Bool { self is :loose(line) and not syntax.is_comment(line.text) }

pub fn Item.starts_with_comment(self) -> Bool { syntax.is_comment(@lines()[0].text) }

pub fn Item.stretch(self) -> Int? {
  match self {
    :entry(entry) => entry.stretch
    :include(include) => include.stretch
    :loose(_) | :opening(_) | :stamp(_) => none
  }
}

pub fn Document.blank(self) -> Item { :loose(Line { text: "", ending: @ending }) }

pub fn Entry.value(self) -> Value {
  if @assignment.is_flag() { return :flag }
  if @further.is_empty() { return :text(@assignment.value) }
  first: List<Text> = [syntax.trim(@assignment.value)]
  :lines(first + @further_lines(:value).map(line => copy syntax.trim(line.text)))
}

pub fn Entry.further_lines(self, role: Role) -> List<Line> {
  @further.filter_map(further => if further.role == role { further.line } else { none })
}

// The stamp, if it's among this entry's lines. It has to stay in the file when they go.
pub fn Entry.stamps(self) -> List<Item> { @further_lines(:stamp).map(line => Item.stamp(line)) }

// All of an entry's comments, each as a line of its own.
pub fn Entry.comments(self) -> List<Line> {
  @above + comment_in(@assignment.tail, @ending, @line_number) + @further_lines(:comment) + @below
}

pub fn Heading.comments(self) -> List<Line> {
  @above + comment_in(@header.tail, @ending, @line_number)
}

fn comment_in(tail: Str, ending: Ending, line_number: Int?) -> List<Line> {
  if not syntax.is_comment(tail) { return [] }
  if syntax.stamped_release(tail) is not none { fail Stop { reason: :false_stamp, line_number } }
  [Line { text: syntax.trim(tail), ending }]
}

// Whether a line that comes right after this entry would be read as one of its comments.
pub fn Entry.is_continued_by(self, line: Str) -> Bool {
  (syntax.is_comment(@assignment.tail) or not @further.is_empty())
    and syntax.is_comment(line)
    and syntax.is_deeper(line, @assignment.indent)
}

fn Section.add_loose(edit self, take lines: List<Line>) {
  for line in take lines { @items.push(:loose(line)) }
}

// Adds a comment to the entry just before it, if that's where it belongs.
fn Section.continue_entry(edit self, comment: Line) -> Bool {
  if edit @items.last() is some(:entry(entry)) and entry.is_continued_by(comment.text) {
    entry.below.push(comment)
    return true
  }

  false
}

pub fn parse(text: Str, dialect: Dialect = Dialect {}) -> Document {
  body = text.trim_prefix(byte_order_mark)
  var document = Document {
    dialect,
    has_byte_order_mark: body.size < text.size,
    sections: [],
    ending: if body.cut('\n').0.ends_with("\r") { :crlf } else { :lf },
    has_final_ending: body.is_empty() or body.ends_with("\n"),
  }

  // Comments wait until the next line shows whom they belong to.
  var section = Section {}, comments = List<Line>(), first_lines = Map<Name, Int>()
  whole_lines = body.split_inclusive('\n')
  texts = body.lines()
  var next = 0  // the first line that isn't part of an earlier value
  var stretch = 0
  for index, whole_line in whole_lines {
    if index < next { continue }
    line_number = index + 1
    line = cut_ending(whole_line, document.ending)
    if dialect.has_includes and syntax.included_path(line.text) is some(path) {
      if path.is_empty() {
        fail Unreadable { line_number, problem: "an include line needs a path" }
      }

      above = replace(edit comments, [])
      section.items.push(:include(Include { above, line, line_number, stretch }))
      stretch += 1
      continue
    }

    match read_content(line.text, line_number, dialect) {
      :blank => section.add_loose(replace(edit comments, []) + [line])
      :comment if syntax.is_opening(line.text, index, body) => section.items.push(:opening(line))
      :comment => if document.read_stamp(line.text, line_number) {
        section.add_loose(replace(edit comments, []))
        section.items.push(:stamp(line))
      } else if not (comments.is_empty() and section.continue_entry(line)) {
        comments.push(line)
      }
      :header(header) => {
        heading = Heading {
          above: replace(edit comments, []),
          header,
          ending: line.ending,
          line_number,
        }

        document.sections.push(replace(edit section, Section { heading }))
      }
      :assignment(assignment) => {
        name = section.name_of(assignment)
        if not dialect.has_repeats and first_lines.put(name, line_number) is some(first) {
          problem = "{name} is already set on line {first}. {admission("repeats")}"
          fail refusal(line.text, line_number, problem)
        }

        last = continuing.last_line(texts, index, dialect.continuation) catch e {
          fail if e.line_number == line_number {
            refusal(line.text, line_number, e.problem)
          } else {
            e
          }
        }

        next = last + 1
        var further = List<Further>()
        for at in index + 1..next { further.push(document.read_further(whole_lines[at], at + 1)) }
        section.items.push(:entry(Entry {
          above: replace(edit comments, []),
          assignment: if further.is_empty() { assignment } else { assignment.as_continued() },
          ending: line.ending,
          further,
          line_number,
          stretch,
        }))
      }
    }
  }

  section.add_loose(comments)
  document.sections.push(section)
  document
}

// Takes the release from a comment if it's the stamp, and says whether it is.
fn Document.read_stamp(edit self, comment: Str, line_number: Int) -> Bool {
  release = syntax.stamped_release(comment) else return false
  if @release is not none {
    fail Unreadable { line_number, problem: "the file's release is given twice" }
  }

  @release = release
  true
}

fn Document.read_further(edit self, whole_line: Str, line_number: Int) -> Further {
  line = cut_ending(whole_line, @ending)
  if line.text.has('\r') {
    fail Unreadable { line_number, problem: "it has a carriage return that doesn't end it" }
  }

  if syntax.trim(line.text).is_empty() { return Further { line, role: :blank } }
  if not syntax.is_comment(line.text) { return Further { line, role: :value } }
  Further { line, role: if @read_stamp(line.text, line_number) { :stamp } else { :comment } }
}

fn read_content(line: Str, line_number: Int, dialect: Dialect) -> Content {
  if syntax.read_line(line, dialect) is some(content) { return content }
  problem = "expected `key = value`, `[section]` or a comment"
  flag = syntax.read_flag(line) else fail refusal(line, line_number, problem)
  if not dialect.has_flags {
    fail Unreadable { line_number, problem: "{problem}. {admission("flags")}" }
  }

  :assignment(flag)
}

// Names `allow includes` if that would admit the line, even one that was read as a key for its `=`.
fn refusal(line: Str, line_number: Int, problem: Str) -> Unreadable {
  if syntax.included_path(line) is some(path) and not path.is_empty() {
    return Unreadable { line_number, problem: "{problem}. {admission("includes")}" }
  }

  Unreadable { line_number, problem }
}

fn admission(feature: Str) -> Text {
  "If your program takes {feature}, put `allow {feature}` at the top of the list of changes"
}

fn cut_ending(line: Str, usual: Ending) -> Line {
  if line.strip_suffix("\r\n") is some(text) { return Line { text, ending: :crlf } }
  if line.strip_suffix("\n") is some(text) { return Line { text, ending: :lf } }
  Line { text: line, ending: usual }
}

pub fn Document.values(self) -> Values {
  var found = Values()
  for section in @sections {
    for item in section.items {
      :entry(entry) = item else continue
      found.get_or_insert(section.name_of(entry.assignment), []).push(entry.value())
    }
  }

  found
}

pub fn Heading.lines(self) -> List<Line> {
  @above + [Line { text: @header.line(), ending: @ending }]
}

pub fn Item.lines(self) -> List<Line> {
  match self {
    :entry(entry) => {
      entry.above
        + [Line { text: entry.assignment.line(), ending: entry.ending }]
        + entry.further.map(further => further.line)
        + entry.below
    }
    :include(include) => include.above + [include.line]
    :loose(line) | :opening(line) | :stamp(line) => [line]
  }
}
