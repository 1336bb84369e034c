// Writes a document back as text.

import ./document { Document, Item, Line, byte_order_mark }
import ./syntax

pub fn render(file: Document) -> Text {
  var text: Text = if file.has_byte_order_mark { byte_order_mark } else { "" }
  var lines = lines_of(file)

  // If an edit has left an empty line last, the ending before it would become a final one.
  while not file.has_final_ending and lines.last() is some(last) and last.text.is_empty() {
    _ = lines.pop()
  }

  for index, line in lines {
    text.add(line.text)
    if index < lines.size - 1 or file.has_final_ending { text.add(line.ending.spelling) }
  }

  text
}

// Lays the file out. Where an edit has put a comment next to a key that doesn't own it, a blank
// line goes between them, or the next upgrade would carry the comment off with that key.
fn lines_of(file: Document) -> List<Line> {
  gap = Line { text: "", ending: file.ending }
  var lines = List<Line>()
  var previous: read Item? = none
  for section in file.sections {
    if section.heading is some(heading) {
      own = heading.lines()
      if needs_gap(lines, previous, own[0], is_owner: true) { lines.push(gap) }
      lines.append(own)
      previous = none
    }

    for item in section.items {
      own = item.lines()
      if needs_gap(lines, previous, own[0], is_owner: item is :entry(_) | :include(_)) {
        lines.push(gap)
      }

      lines.append(own)
      previous = item
    }
  }

  lines
}

// `is_owner` says whether `next` starts an entry, a heading or an include line, which own the
// comments above them.
fn needs_gap(above: [Line], previous: read Item?, next: Line, is_owner: Bool) -> Bool {
  // An owner would lose a comment that became an opening line.
  top = above.first() else next
  if is_owner and syntax.is_opening(next.text, above.size, top.text) { return true }

  match previous {
    some(:entry(entry)) =>
      entry.is_continued_by(next.text) and syntax.stamped_release(next.text) is none
    some(:loose(line)) => is_owner and syntax.is_comment(line.text)
    some(:include(_)) | some(:opening(_)) | some(:stamp(_)) | none => false
  }
}
