// Reads one line of a list of changes, a word at a time.

import ./syntax { SectionName, blanks }
import ./values { Name }

pub data Mistake { problem: Text }

pub type Words { rest: Str }

pub fn Words.new(line: Str) -> Words { Words { rest: syntax.trim(line) } }

pub fn Words.is_at_end(self) -> Bool { @rest.is_empty() or @rest.starts_with("#") }

pub fn Words.expected(self, what: Str) -> Mistake {
  if @is_at_end() {
    return Mistake { problem: "expected {what} before the end of the line" }
  }

  Mistake { problem: "expected {what}, but found `{@rest.cut_in(blanks).0}`" }
}

pub fn Words.finish(self) {
  if not @is_at_end() { fail @expected("the end of the line") }
}

// Skips the keyword if it comes next, and says whether it did.
pub fn Words.skip(edit self, keyword: Str) -> Bool {
  (word, rest) = @rest.cut_in(blanks)
  if word != keyword { return false }
  @rest = syntax.trim(rest else "")
  true
}

pub fn Words.keyword(edit self, keyword: Str) {
  if not @skip(keyword) { fail @expected("`{keyword}`") }
}

// One word, or anything between quotes. `what` is for the message if it's missing.
pub fn Words.text(edit self, what: Str) -> Text {
  if @is_at_end() { fail @expected(what) }
  if @enclosed("\"", "\"") is some(text) { return text }
  if @enclosed("'", "'") is some(text) { return text }
  (word, rest) = @rest.cut_in(blanks)
  @rest = syntax.trim(rest else "")
  word
}

// The same, as an item of a list. A comma there may be meant to part two items, so it needs quotes.
pub fn Words.listed_text(edit self, what: Str) -> Text {
  is_quoted = @rest.starts_with("\"") or @rest.starts_with("'")
  text = @text(what)
  if text.has(',') and not is_quoted {
    advice = "join the items with `and`, or use quotes if the comma is meant"
    fail Mistake { problem: "`{text}` has a comma, so {advice}" }
  }

  text
}

fn Words.enclosed(edit self, open: Str, close: Str) -> Text? {
  opened = try @rest.strip_prefix(open)
  (inside, some(rest)) = opened.cut_text(close)
    else fail Mistake { problem: "a closing {close} is missing" }
  @rest = syntax.trim(rest)
  inside
}

pub fn Words.section(edit self) -> SectionName {
  inside = @enclosed("[", "]") else fail @expected("a [section]")
  if syntax.trim(inside).is_empty() { fail Mistake { problem: "a section needs a name" } }
  section_name(inside)
}

fn section_name(inside: Str) -> SectionName {
  SectionName.of(syntax.trim(inside)) else panic("a line has no line break, and `]` ends the name")
}

// `[section] key`, or just `key` for one in `usual_section`. `[] key` is outside all sections.
pub fn Words.name(edit self, usual_section: Str = "") -> Name {
  section = @enclosed("[", "]") else usual_section
  checked_name(section, @text("a key"))
}

// The same, as an item of a list.
pub fn Words.listed_name(edit self, usual_section: Str) -> Name {
  section = @enclosed("[", "]") else usual_section
  checked_name(section, @listed_text("a key"))
}

fn checked_name(section: Str, key: Str) -> Name {
  if not syntax.is_key(key) { fail Mistake { problem: "`{key}` can't be a key" } }
  Name { section: section_name(section), key }
}
