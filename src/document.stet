// A settings file as sections of entries, with all that's needed to write it back byte for byte.

import ./dialects { Dialect }
import ./stops { Stop }
import ./syntax { Assignment, Header }
import ./values { Name, Value, Values }

pub const byte_order_mark = "\u{feff}"

pub table Ending | spelling: Str {
  lf             | "\n"
  crlf           | "\r\n"
}

pub data Line { text: Text, ending: Ending }

// A line after the first of a continued value, or a line of another kind among those.
pub data Further { line: Line, role: Role }
pub type Role = value | comment | blank | stamp

// A setting, and the comments that travel with it.
pub data Entry {
  above: List<Line> = [],
  assignment: Assignment,
  ending: Ending,
  further: List<Further> = [],
  below: List<Line> = [],  // deeper comments, after one beside the value or after a continued value
  line_number: Int? = none,  // where it was read, unless an upgrade added it
  stretch: Int = 0,  // how many include lines it has to stay below
}

pub data Heading {
  above: List<Line> = [],
  header: Header,
  ending: Ending,
  line_number: Int? = none,
}

// An `!include` or `!includedir` line, its comments, and how many others it has to stay below.
pub data Include { above: List<Line>, line: Line, line_number: Int, stretch: Int }

pub type Item =
  | entry(Entry)
  | include(Include)
  | loose(Line)    // a blank line, or a comment that belongs to no key
  | opening(Line)  // a `#!` line or a coding line, which has to stay at the top
  | stamp(Line)    // the comment that says which release the file is for

// Only the first section has no heading. Several may have the same name.
pub data Section { heading: Heading? = none, items: List<Item> = [] }

pub data Document {
  dialect: Dialect,
  has_byte_order_mark: Bool,
  sections: List<Section>,
  ending: Ending,  // for new lines
  has_final_ending: Bool,
  release: Text? = none,
}

pub data Unreadable { line_number: Int, problem: Text }

pub fn Section.name(self) -> Str {
  if @heading is some(heading) { heading.header.name } else { "" }
}

// The full name of a key in this section.
pub fn Section.name_of(self, assignment: Assignment) -> Name {
  some(heading) = @heading else return Name { key: assignment.key }
  Name { section: heading.header.name, key: assignment.key }
}

pub fn Item.is_blank(self) -> Bool { self is :loose(line) and not syntax.is_comment(line.text) }

pub fn Item.starts_with_comment(self) -> Bool { syntax.is_comment(@lines()[0].text) }

pub fn Item.stretch(self) -> Int? {
  match self {
    :entry(entry) => entry.stretch
    :include(include) => include.stretch
    :loose(_) | :opening(_) | :stamp(_) => none
  }
}

pub fn Document.blank(self) -> Item { :loose(Line { text: "", ending: @ending }) }

pub fn Entry.value(self) -> Value {
  if @assignment.is_flag() { return :flag }
  if @further.is_empty() { return :text(@assignment.value) }
  first: List<Text> = [syntax.trim(@assignment.value)]
  :lines(first + @further_lines(:value).map(line => copy syntax.trim(line.text)))
}

pub fn Entry.further_lines(self, role: Role) -> List<Line> {
  @further.filter_map(further => if further.role == role { further.line } else { none })
}

// The stamp, if it's among this entry's lines. It has to stay in the file when they go.
pub fn Entry.stamps(self) -> List<Item> { @further_lines(:stamp).map(line => Item.stamp(line)) }

// All of an entry's comments, each as a line of its own.
pub fn Entry.comments(self) -> List<Line> {
  @above + comment_in(@assignment.tail, @ending, @line_number) + @further_lines(:comment) + @below
}

pub fn Heading.comments(self) -> List<Line> {
  @above + comment_in(@header.tail, @ending, @line_number)
}

fn comment_in(tail: Str, ending: Ending, line_number: Int?) -> List<Line> {
  if not syntax.is_comment(tail) { return [] }
  if syntax.stamped_release(tail) is not none { fail Stop { reason: :false_stamp, line_number } }
  [Line { text: syntax.trim(tail), ending }]
}

// Whether a line that comes right after this entry would be read as one of its comments.
pub fn Entry.is_continued_by(self, line: Str) -> Bool {
  (syntax.is_comment(@assignment.tail) or not @further.is_empty())
    and syntax.is_comment(line)
    and syntax.is_deeper(line, @assignment.indent)
}

pub fn Document.values(self) -> Values {
  var found = Values()
  for section in @sections {
    for item in section.items {
      :entry(entry) = item else continue
      found.get_or_insert(section.name_of(entry.assignment), []).push(entry.value())
    }
  }

  found
}

pub fn Heading.lines(self) -> List<Line> {
  @above + [Line { text: @header.line(), ending: @ending }]
}

pub fn Item.lines(self) -> List<Line> {
  match self {
    :entry(entry) => {
      entry.above
        + [Line { text: entry.assignment.line(), ending: entry.ending }]
        + entry.further.map(further => further.line)
        + entry.below
    }
    :include(include) => include.above + [include.line]
    :loose(line) | :opening(line) | :stamp(line) => [line]
  }
}
