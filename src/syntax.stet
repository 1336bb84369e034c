// The grammar of one line of a settings file. A line is cut into pieces that join up to exactly
// what was read, so that one piece can be edited without disturbing the others.

import unicode
import ./dialects { Dialect }

pub const blanks = ascii_set(" \t")
const comment_marks = ascii_set("#;")
const quotes = ascii_set("\"'")

pub const stamp_label = "settings-release:"

// A line with a colon before its `=` is probably `key: value`, which would be misread.
const banned_in_key = ascii_set("=:#;\"\r\n")
const banned_in_section = ascii_set("]\r\n")
const flag_characters = ascii_set_where(c => c.is_letter() or c.is_digit() or c is '_' | '-' | '.')

// Only names that a file can hold. Any other would be written one way and read back another.
pub type KeyName = Text where is_key(it)
pub type SectionName = Text where is_section_name(it)

// `key = value  # comment`, or a flag, which has neither the `=` nor a value.
pub data Assignment {
  indent: Text = "",
  key: KeyName,
  equals: Text = " = ",  // with the blanks around it
  quote: Text = "",      // the mark on each side of the value, if there is one
  value: Text,
  tail: Text = "",  // blanks, and perhaps a comment
}

// `[name]  # comment`
pub data Header { opening: Text = "[", name: SectionName, closing: Text = "]", tail: Text = "" }

// Where the two quotes of a quoted phrase are in a value.
pub data Phrase { opening: Int, closing: Int }

pub type Content = blank | comment | header(Header) | assignment(Assignment)

pub fn Assignment.line(self) -> Text { "{@indent}{@key}{@equals}{@quote}{@value}{@quote}{@tail}" }

pub fn Assignment.is_flag(self) -> Bool { @equals.is_empty() }

pub fn Header.line(self) -> Text { "{@opening}{@name}{@closing}{@tail}" }

pub fn trim(text: Str) -> Str {
  claim result == text.bytes.trim_chars(ascii_set(" \t"))

  text.trim_chars(blanks)
}

pub fn indent_of(text: Str) -> Str { text[..text.size - text.trim_start_chars(blanks).size] }

// Whether a line starts further right than another, whichever of the usual widths her tabs have.
pub fn is_deeper(line: Str, other: Str) -> Bool {
  [4, 8].all(tab_width => depth(line, tab_width) > depth(other, tab_width))
}

fn depth(line: Str, tab_width: Int) -> Int {
  var column = 0
  for blank in indent_of(line).bytes {
    column += if blank == '\t' { tab_width - column % tab_width } else { 1 }
  }

  column
}

fn trailing_blanks(text: Str) -> Str {
  claim every byte in result.bytes { byte is ' ' | '\t' }

  text[text.trim_end_chars(blanks).size..]
}

pub fn is_comment(text: Str) -> Bool { trim(text).get(0) is some(mark) and comment_marks.has(mark) }

// The release that a comment such as `# settings-release: 2.0` names.
pub fn stamped_release(comment: Str) -> Str? {
  trim(try trim(trim(comment)[1..]).strip_prefix(stamp_label))
}

// Whether a line is an opening line if it's at this index, in a file that starts with `top`.
pub fn is_opening(line: Str, index: Int, top: Str) -> Bool {
  match index {
    0 => line.starts_with("#!") or is_coding_line(line)
    1 => top.starts_with("#!") and is_coding_line(line)
    else => false
  }
}

// A stamp is never one, even if its release's name has `-*-`, or that release could be made twice.
fn is_coding_line(line: Str) -> Bool {
  is_comment(line) and line.contains("-*-") and stamped_release(line) is none
}

// Backslashes pair off, so only an odd number of them continues a value.
pub fn ends_with_lone_backslash(line: Str) -> Bool {
  (line.size - line.trim_end_chars("\\").size) % 2 == 1
}

// Whether this may follow a header or a quoted value.
fn is_tail(text: Str) -> Bool { trim(text).is_empty() or is_comment(text) }

pub fn is_key(text: Str) -> Bool {
  not text.is_empty()
    and text == trim(text)
    and not text.starts_with("[")
    and text.bytes.find_in(banned_in_key) is none
}

pub fn is_flag_name(key: KeyName) -> Bool { key.bytes.all(byte => flag_characters.has(byte)) }

// The empty name stands for the part of the file before the first header.
pub fn is_section_name(text: Str) -> Bool {
  text == trim(text) and text.bytes.find_in(banned_in_section) is none
}

// Whether the value is all that follows the `=`, less the blanks around it, with no comment.
pub spec fn is_literal(read: Assignment, line: Str) -> Bool {
  line.cut('=').1 is some(right)
    and read.value == right.bytes.trim_chars(ascii_set(" \t"))
    and read.quote.is_empty()
    and every byte in read.tail.bytes { byte is ' ' | '\t' }
}

// Reads a line that has no line ending. Returns none if a settings file can't hold it.
pub fn read_line(line: Str, dialect: Dialect = Dialect {}) -> Content? {
  // A literal value is all that follows the `=`, less the blanks around it. None of it is a
  // comment.
  claim if dialect.is_literal and result is some(:assignment(read)) { is_literal(read, line) }

  if line.has('\r') { return none }
  if trim(line).is_empty() { return :blank }
  if is_comment(line) { return :comment }
  if trim(line).starts_with("[") { return :header(try read_header(line)) }
  :assignment(try read_assignment(line, dialect))
}

fn read_header(line: Str) -> Header? {
  (indent, some(rest)) = line.cut('[') else return none
  (inside, some(tail)) = rest.cut(']') else return none
  name = try SectionName.of(trim(inside))
  if name.is_empty() or not is_tail(tail) { return none }
  Header {
    opening: "{indent}[{indent_of(inside)}",
    name,
    closing: "{trailing_blanks(inside)}]",
    tail,
  }
}

fn read_assignment(line: Str, dialect: Dialect) -> Assignment? {
  claim if dialect.is_literal and result is some(read) { is_literal(read, line) }

  (left, some(right)) = line.cut('=') else return none
  key = try KeyName.of(trim(left))
  written = right[indent_of(right).size..]
  start = Assignment {
    indent: indent_of(left),
    key,
    equals: "{trailing_blanks(left)}={indent_of(right)}",
    value: "",
  }

  if dialect.is_literal {
    return Assignment { ..start, value: trim(right), tail: trailing_blanks(written) }
  }

  for quote in ["\"", "'"] {
    if written.strip_prefix(quote) is some(rest)
        and rest.cut_text(quote) is (value, some(tail))
        and is_tail(tail) {
      return Assignment { ..start, quote, value, tail }
    }
  }

  value = written[..comment_start(written)].trim_end_chars(blanks)
  Assignment { ..start, value, tail: written[value.size..] }
}

// Reads a line that has only a name, and perhaps a blank and a comment.
pub fn read_flag(line: Str) -> Assignment? {
  indent = indent_of(line)
  key = try KeyName.of(trim(line).cut_in(blanks).0)
  tail = line[indent.size + key.size..]
  if not is_flag_name(key) or not is_tail(tail) or tail.has('\r') { return none }
  Assignment { indent, key, equals: "", value: "", tail }
}

// The path of an `!include` or `!includedir` line, which is empty if it's missing. Returns none for
// any other line.
pub fn included_path(line: Str) -> Str? {
  (word, rest) = trim(line).cut_in(blanks)
  if word is not "!include" | "!includedir" or line.has('\r') { return none }
  trim(rest else "")
}

// Where the comment after an unquoted value starts, or else the end. Nothing in a quoted phrase
// starts one, so `sh -c "a ; b"` is all value.
fn comment_start(written: Str) -> Int {
  var at = 0
  while at < written.size and not starts_comment(written, at) {
    at = (closing_quote(written, at) else at) + 1
  }

  at
}

// A mark has to follow a blank, so `a#b` is a value. As the first character it has to stand alone,
// so `#ff0000` is a value too.
fn starts_comment(written: [u8], at: Int) -> Bool {
  neighbor = if at == 0 { written.get(1) } else { written.get(at - 1) }
  comment_marks.has(written[at]) and blanks.has(neighbor else ' ')
}

// A value's quoted phrases. Quotes within one don't start another.
pub fn phrases_in(value: Str) -> List<Phrase> {
  var phrases = List<Phrase>(), at = 0
  while at < value.size {
    if closing_quote(value, at) is some(closing) {
      phrases.push(Phrase { opening: at, closing })
      at = closing
    }

    at += 1
  }

  phrases
}

// Where the quoted phrase that opens here ends, if one does. A phrase has no letter or digit right
// outside its quotes, so `it's` and `15"` don't open one.
fn closing_quote(written: Str, at: Int) -> Int? {
  if not quotes.has(written[at]) { return none }
  end = at + 1 + try written.bytes[at + 1..].find(written[at])
  var before = written[..at], after = written[end + 1..]
  if is_in_word(before.next_back()) or is_in_word(after.next_char()) { none } else { end }
}

// A mark, such as an accent that's written after its letter, counts as part of that letter.
fn is_in_word(neighbor: Char?) -> Bool {
  char = neighbor else return false
  unicode.is_letter(char)
    or unicode.is_digit(char)
    or unicode.category(char) is :nonspacing_mark | :spacing_mark | :enclosing_mark
}

// The same line with another value, in the same quotes if they can hold it. Returns none if no way
// of quoting the value would read back as that value. For a literal one, only no quotes can.
pub fn Assignment.with_value(self, value: Str, dialect: Dialect = Dialect {}) -> Assignment? {
  for quote in [@quote[..], "", "\"", "'"] {
    line = Assignment { ..self, quote, value }.line()
    if dialect.continuation is some(:backslash) and ends_with_lone_backslash(line) { continue }
    if read_line(line, dialect) is some(:assignment(read))
        and read.value == value
        and trim(read.tail) == trim(@tail) {
      return read
    }
  }

  none
}

// The same line as the first of a continued value, where quotes and comment marks are value too.
pub fn Assignment.as_continued(self) -> Assignment {
  Assignment { ..self, quote: "", value: "{@quote}{@value}{@quote}{@tail}", tail: "" }
}

// The same line with another key. If the `=` was lined up by spaces, it keeps its column if it can.
pub fn Assignment.with_key(self, key: KeyName) -> Assignment {
  if not @equals.starts_with("  ") { return Assignment { ..self, key } }
  from_sign = @equals.trim_start_chars(" ")
  column = @key.char_count() + @equals.size - from_sign.size
  Assignment { ..self, key, equals: " ".repeat(max(column - key.char_count(), 1)) + from_sign }
}

// A value for a message or a comment, in quotes if it would otherwise be hard to see.
pub fn shown_value(value: Str) -> Text {
  if value.is_empty() or value != trim(value) { "\"{value}\"" } else { value }
}
