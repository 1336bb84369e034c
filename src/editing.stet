// Edits to a settings file that keep its comments and its layout.

import ./changes { Move }
import ./dialects { Dialect }
import ./document { Document, Entry, Heading, Item, Line, Section }
import ./indenting { indented, line_up, reindent }
import ./places { Edits, Place, entry_at, places_by_key, places_of, replace_items }
import ./stops { Stop }
import ./stretches { Span }
import ./syntax { Assignment, Header, SectionName }
import ./values { Name, Occurrence, Setting }

// Puts `successors` in place of each entry for `name`. One of them inherits its comments: the one
// that keeps its name, or else the first. A successor that the file already sets has to agree.
pub fn replace_entries(edit file: Document, name: Name, successors: [Setting]) {
  heir = successors.find_where(successor => successor.name == name) else 0
  existing = successors.map(successor => places_of(file, successor.name))
  var edits = Edits(), leaving = Map<SectionName, List<Entry>>()
  for index, place in places_of(file, name) {
    original = copy entry_at(file, place)
    bare = Entry {
      assignment: Assignment { ..original.assignment, tail: "" },
      ending: original.ending,
      line_number: original.line_number,
      stretch: original.stretch,
    }

    var staying = List<Item>()
    for at, successor in successors {
      entry = reassigned(
        if at == heir { original } else { bare },
        successor.occurrence(index),
        file.dialect,
      )
      if successor.name != name and not existing[at].is_empty() {
        absorb(edit file, existing[at][index], entry)
        staying.append(entry.stamps())
      } else if successor.name.section == name.section {
        staying.push(:entry(entry))
      } else {
        leaving.get_or_insert(successor.name.section, []).push(entry)
      }
    }

    edits.push((place, staying))
  }

  replace_items(edit file, edits)
  for section, entries in take leaving { add_entries(edit file, section, entries) }
}

// Adds a setting that the file doesn't have, below comments that explain it. It goes in the first
// stretch, so that any included file can overrule it.
pub fn add_entry(edit file: Document, setting: Occurrence, notes: [Text]) {
  entry = Entry {
    above: notes.map(note => Line { text: "# {note}", ending: file.ending }),
    assignment: usual_assignment(file, setting.name),
    ending: file.ending,
  }

  add_entries(edit file, setting.name.section, [reassigned(entry, setting, file.dialect)])
}

// Turns each entry for a key into comments, with notes that say why.
pub fn comment_out(edit file: Document, name: Name, notes: [Text]) {
  edits = places_of(file, name).map(place => (place, as_comments(entry_at(file, place), notes)))
  replace_items(edit file, edits)
}

fn as_comments(entry: Entry, notes: [Text]) -> List<Item> {
  assignment = Assignment { ..entry.assignment, indent: "", tail: "" }
  added =
    (copy notes + [assignment.line()]).map(text => Line { text: "# {text}", ending: entry.ending })

  // The comments among and below a continued value's lines stay where they are.
  comments = if entry.further.is_empty() { entry.comments() } else { copy entry.above }
  start = indented(comments + added, entry.assignment.indent).map(line => Item.loose(line))
  if entry.further.is_empty() { return start }
  start + rest_as_comments(entry)
}

// All that follows the first line of a continued value, commented out.
fn rest_as_comments(entry: Entry) -> List<Item> {
  indent = entry.assignment.indent
  var items = List<Item>()
  for at, further in entry.further {
    match further.role {
      :value => {
        text = "{indent}# {further.line.text.trim_prefix(indent)}"
        if syntax.stamped_release(text) is not none {
          first = entry.line_number else panic("an upgrade adds no continued value")
          fail Stop { reason: :stamp_in_value, line_number: first + 1 + at }
        }

        items.push(:loose(Line { ..further.line, text }))
      }
      :comment | :blank => items.push(:loose(further.line))
      :stamp => items.push(:stamp(further.line))
    }
  }

  items + entry.below.map(line => Item.loose(line))
}

// Adds each occurrence's note, if it has one, between the key and the comments that it already has.
pub fn add_notes(edit file: Document, name: Name, notes: [Text?]) {
  ending = file.ending
  for index, place in places_of(file, name) {
    note = notes[index] else continue
    edit entry = entry_at(edit file, place)
    entry.above.push(Line { text: "{entry.assignment.indent}# {note}", ending })
  }
}

// An assignment whose `=` is spaced like the last one in the section.
fn usual_assignment(file: Document, name: Name) -> Assignment {
  if file.sections.last_where(section => section.name() == name.section) is some(section) {
    for item in reverse section.items {
      if item is :entry(entry) and not entry.assignment.value.is_empty() {
        return Assignment { key: entry.assignment.key, equals: entry.assignment.equals, value: "" }
      }
    }
  }

  Assignment { key: name.key, value: "" }
}

// Merges a section into the one that has its new name. If there's none, or something would pass an
// include line, it's renamed where it is. A key that both have has to agree.
pub fn move_section(edit file: Document, move: Move) {
  if file.sections.any(section => section.name() == move.to) {
    if merge_section(edit file, move) { return }
    absorb_shared_keys(edit file, move)
  }

  for edit section in file.sections {
    if edit section.heading is some(heading) and heading.header.name == move.from {
      heading.header.name = move.to
    }
  }
}

// Takes out of a moving section each key that its destination already has.
fn absorb_shared_keys(edit file: Document, move: Move) {
  existing = places_by_key(file, move.to)
  var edits = Edits()
  for key, places in places_by_key(file, move.from) {
    matching = existing.get(key) else continue
    for index, place in places {
      leaving = copy entry_at(file, place)
      absorb(edit file, matching[index], leaving)
      edits.push((place, leaving.stamps()))
    }
  }

  edits.sort_by(((place, _)) => (place.section, place.item))
  replace_items(edit file, edits)
}

// Returns false, and leaves the file as it was, if something would pass an include line.
fn merge_section(edit file: Document, move: Move) -> Bool {
  original: Document? = if file.dialect.has_includes { file } else { none }
  moving = take_sections(edit file, move.from)
  var unmatched = places_by_key(file, move.to), arriving = List<Item>()
  for item in take moving {
    if item is :entry(entry) and unmatched.has(entry.assignment.key) {
      place = unmatched[entry.assignment.key].pop_front() else panic("the two lists agree")
      absorb(edit file, place, entry)
      arriving.append(entry.stamps())
    } else if not item.is_blank() or (arriving.last() is some(last) and not last.is_blank()) {
      arriving.push(item)
    }
  }

  drop_final_blanks(edit arriving)
  if arriving.is_empty() { return true }
  span = merging_span(file, move.to, arriving)
  _ = add_items(edit file, span, arriving)
  if take original is some(unmerged) and not stretches.are_kept(file) {
    file = unmerged
    return false
  }

  true
}

// A section's first span that isn't above the stretch that these items start in, or else its last.
fn merging_span(file: Document, name: Str, arriving: [Item]) -> Span {
  start = arriving.filter_map(item => item.stretch()).first() else 0
  var found: Span? = none
  for stretch, room in stretches.rooms_for(file, name) {
    :within(span) = room else continue
    found = span
    if stretch >= start { break }
  }

  found else panic("the section is there")
}

// Removes the sections with this name, and returns all that they held but their headers.
fn take_sections(edit file: Document, name: Str) -> List<Item> {
  var taken = List<Item>()
  for section in file.sections {
    if section.heading is some(heading) and heading.header.name == name {
      for comment in heading.comments() { taken.push(:loose(comment)) }
      taken.extend(section.items)
    }
  }

  ends_file = file.sections[file.sections.size - 1].name() == name
  file.sections.retain(section => section.name() != name)
  if ends_file {
    drop_final_blanks(edit file.sections[file.sections.size - 1].items)
  }

  taken
}

fn drop_final_blanks(edit items: List<Item>) {
  while items.last() is some(last) and last.is_blank() { _ = items.pop() }
}

fn reassigned(entry: Entry, setting: Occurrence, dialect: Dialect) -> Entry {
  var assignment = entry.assignment.with_key(setting.name.key)

  // Any other kind of value is only ever renamed.
  if setting.value is :text(text) {
    assignment = assignment.with_value(text, dialect)
      else fail Stop { reason: :unwritable(setting), line_number: entry.line_number }
  }

  if dialect.has_includes and syntax.included_path(assignment.line()) is not none {
    fail Stop { reason: :false_include(setting.name), line_number: entry.line_number }
  }

  Entry { ..entry, assignment }
}

// Gives an old key's comments to the replacement that's already at this place.
fn absorb(edit file: Document, place: Place, leaving: Entry) {
  found = entry_at(file, place)
  if found.stretch != leaving.stretch {
    replacement = file.sections[place.section].name_of(found.assignment)
    fail Stop {
      reason: :parted(replacement),
      line_number: found.line_number else leaving.line_number,
    }
  }

  edit entry = entry_at(edit file, place)
  entry.above = indented(leaving.comments(), entry.assignment.indent) + entry.above
}

fn insert_items(edit items: List<Item>, at: Int, take added: List<Item>) {
  rest = items.split_off(at)
  items.append(added)
  items.append(rest)
}

// Adds entries, which are in file order, to a section. Each stays in its own stretch.
fn add_entries(edit file: Document, section_name: SectionName, entries: [Entry]) {
  var rooms = stretches.rooms_for(file, section_name)
  gaps = Set.of(entries.filter_map(entry => {
    if rooms[entry.stretch] is :new_section(after) { after } else { none }
  }))

  if not gaps.is_empty() {
    for index, section in take replace(edit file.sections, []) {
      file.sections.push(section)
      if gaps.has(index) { append_section(edit file, section_name) }
    }

    rooms = stretches.rooms_for(file, section_name)
  }

  // Going backward leaves the spans that are still to be filled where they were.
  for own in reverse entries.chunks_by(entry => entry.stretch) {
    match rooms[own[0].stretch] {
      :within(span) => add_in_turn(edit file, span, own.map(entry => Item.entry(entry)))
      :blocked(line_number) => {
        name = Name { section: section_name, key: own[0].assignment.key }
        fail Stop { reason: :blocked(name), line_number }
      }
      :new_section(_) => panic("the missing sections have been added")
    }
  }
}

// Lays entries out as if they had been added one at a time.
fn add_in_turn(edit file: Document, span: Span, take entries: List<Item>) {
  var later = List<Item>()
  for entry in take entries.split_off(1) {
    if not later.is_empty() and entry.starts_with_comment() { later.push(file.blank()) }
    later.push(entry)
  }

  grown = add_items(edit file, span, entries)
  if not later.is_empty() { _ = add_items(edit file, grown, later) }
}

// Adds items after the last entry of a span, indented as that entry is. Returns the grown span.
fn add_items(edit file: Document, span: Span, take added: List<Item>) -> Span {
  is_last_section = span.section == file.sections.size - 1
  blank = file.blank()
  next_indent: Text = indent_after(file, span)
  edit items = file.sections[span.section].items
  var at = span.start
  if items[at..span.end].find_last_where(item => item is :entry(_)) is some(last) {
    :entry(neighbor) = items[at + last] else panic("that item is an entry")
    for edit item in added {
      if edit item is :entry(entry) {
        reindent(edit entry, neighbor.assignment.indent, file.dialect)
      }
    }

    if added.first() is some(first) and first.starts_with_comment() { added.insert(0, blank) }
    at += last + 1
  } else {
    if file.dialect.continuation is some(:indent) { line_up(edit added, next_indent, file.dialect) }

    // Outside all sections, the comments that introduce the file stay first.
    if span.section == 0
        and items[at..span.end].find_last_where(item => not item.is_blank()) is some(last) {
      at += last + 1
      added.insert(0, blank)
    }

    is_crowded = if items.get(at) is some(next) { not next.is_blank() } else { not is_last_section }
    if is_crowded { added.push(blank) }
  }

  grown = Span { ..span, end: span.end + added.size }
  insert_items(edit items, at, added)
  grown
}

// The indentation of the include line or the header that ends a span.
fn indent_after(file: Document, span: Span) -> Str {
  if file.sections[span.section].items.get(span.end) is some(:include(include)) {
    return syntax.indent_of(include.line.text)
  }

  syntax.indent_of(file.sections.get(span.section + 1)?.heading?.header.opening else "")
}

fn append_section(edit file: Document, name: SectionName) {
  blank = file.blank()
  edit last = file.sections.last() else panic("there's always a first section")
  is_crowded = if last.items.last() is some(item) { not item.is_blank() } else { last.name() != "" }
  if is_crowded { last.items.push(blank) }
  file.sections.push(Section { heading: Heading { header: Header { name }, ending: file.ending } })
}
