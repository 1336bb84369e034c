// Finds room in a section for the keys that come to it.

import ./document { Document, Entry, Heading, Item, Section }
import ./indenting { line_up, reindent }
import ./stops { Stop }
import ./stretches { Span }
import ./syntax { Header, SectionName }
import ./values { Name }

// Adds entries, which are in file order, to a section, with any header that they need. Each stays
// in its own stretch.
pub fn add_to_section(edit file: Document, section_name: SectionName, entries: [Entry]) {
  var rooms = stretches.rooms_for(file, section_name)
  gaps = Set.of(entries.filter_map(entry => {
    if rooms[entry.stretch] is :new_section(after) { after } else { none }
  }))

  if not gaps.is_empty() {
    for index, section in take replace(edit file.sections, []) {
      file.sections.push(section)
      if gaps.has(index) { append_section(edit file, section_name) }
    }

    rooms = stretches.rooms_for(file, section_name)
  }

  // Going backward leaves the spans that are still to be filled where they were.
  for own in reverse entries.chunks_by(entry => entry.stretch) {
    match rooms[own[0].stretch] {
      :within(span) => add_one_by_one(edit file, span, own.map(entry => Item.entry(entry)))
      :blocked(line_number) => {
        name = Name { section: section_name, key: own[0].assignment.key }
        fail Stop { reason: :blocked(name), line_number }
      }
      :new_section(_) => panic("the missing sections have been added")
    }
  }
}

fn append_section(edit file: Document, name: SectionName) {
  blank = file.blank()
  edit last = file.sections.last() else panic("there's always a first section")
  is_crowded = if last.items.last() is some(item) { not item.is_blank() } else { last.name() != "" }
  if is_crowded { last.items.push(blank) }
  file.sections.push(Section { heading: Heading { header: Header { name }, ending: file.ending } })
}

// Adds entries to a span as separate keys, so a blank line goes above each one that has comments.
fn add_one_by_one(edit file: Document, span: Span, take entries: List<Item>) {
  var later = List<Item>()
  for entry in take entries.split_off(1) {
    if not later.is_empty() and entry.starts_with_comment() { later.push(file.blank()) }
    later.push(entry)
  }

  grown = add_as_block(edit file, span, entries)
  if not later.is_empty() { _ = add_as_block(edit file, grown, later) }
}

// Adds items to a span with no new lines among them. They go after its last entry, indented as that
// entry is. Returns the grown span.
pub fn add_as_block(edit file: Document, span: Span, take added: List<Item>) -> Span {
  is_last_section = span.section == file.sections.size - 1
  blank = file.blank()
  next_indent: Text = indent_after(file, span)
  edit items = file.sections[span.section].items
  var at = span.start
  if items[at..span.end].find_last_where(item => item is :entry(_)) is some(last) {
    :entry(neighbor) = items[at + last] else panic("that item is an entry")
    for edit item in added {
      if edit item is :entry(entry) {
        reindent(edit entry, neighbor.assignment.indent, file.dialect)
      }
    }

    if added.first() is some(first) and first.starts_with_comment() { added.insert(0, blank) }
    at += last + 1
  } else {
    if file.dialect.continuation is some(:indent) { line_up(edit added, next_indent, file.dialect) }

    // Outside all sections, the comments that introduce the file stay first.
    if span.section == 0
        and items[at..span.end].find_last_where(item => not item.is_blank()) is some(last) {
      at += last + 1
      added.insert(0, blank)
    }

    is_crowded = if items.get(at) is some(next) { not next.is_blank() } else { not is_last_section }
    if is_crowded { added.push(blank) }
  }

  grown = Span { ..span, end: span.end + added.size }
  rest = items.split_off(at)
  items.append(added)
  items.append(rest)
  grown
}

// The indentation of the include line or the header that ends a span.
fn indent_after(file: Document, span: Span) -> Str {
  if file.sections[span.section].items.get(span.end) is some(:include(include)) {
    return syntax.indent_of(include.line.text)
  }

  syntax.indent_of(file.sections.get(span.section + 1)?.heading?.header.opening else "")
}
