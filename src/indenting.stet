// Gives keys and their comments the indentation of the place that they go to.

import ./dialects { Dialect }
import ./document { Entry, Item, Line }
import ./syntax

pub fn indented(comments: [Line], indent: Str) -> List<Line> {
  comments.map(line => Line { ..line, text: indent + syntax.trim(line.text) })
}

// Gives a span's first entries one indentation, if a value would otherwise be continued by the
// next of them, or by the line that follows them.
pub fn line_up(edit items: List<Item>, next_indent: Str, dialect: Dialect) {
  var indents = items.filter_map(item => if item is :entry(entry) {
    copy entry.assignment.indent
  } else {
    none
  })

  indents.push(next_indent)
  if every at in 1..indents.size { not syntax.is_deeper(indents[at], indents[at - 1]) } { return }
  indent = if syntax.is_deeper(next_indent, indents[0]) { next_indent } else { indents[0][..] }
  for edit item in items {
    if edit item is :entry(entry) { reindent(edit entry, indent, dialect) }
  }
}

pub fn reindent(edit entry: Entry, indent: Str, dialect: Dialect) {
  previous = replace(edit entry.assignment.indent, indent)
  for edit line in entry.above { line.text = indent + line.text.trim_prefix(previous) }
  if entry.further.is_empty() {
    for edit line in entry.below { line.text = indent + line.text.trim_prefix(previous) }
  } else if dialect.continuation is some(:indent) {
    for edit further in entry.further { shift(edit further.line, previous, indent) }
    for edit line in entry.below { shift(edit line, previous, indent) }
  } else {
    // These stay as they're written, unless the key would then lose them.
    for edit line in entry.below {
      if not syntax.is_deeper(line.text, indent) { shift(edit line, previous, indent) }
    }
  }
}

// Moves a line along with a key whose indentation changes. If it was deeper, it stays deeper.
fn shift(edit line: Line, from: Str, to: Str) {
  own = syntax.indent_of(line.text)
  if from == to or own == line.text { return }
  line.text = if from.strip_prefix(own) is some(lead) {
    to[..max(to.size - lead.size, 0)] + line.text[own.size..]  // It can't pass the margin.
  } else {
    to + line.text.trim_prefix(from)
  }
}
