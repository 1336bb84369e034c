// Edits to a settings file that keep its comments and its layout.

import ./changes { Move }
import ./document { Document, Entry, Heading, Item, Line, Section }
import ./meaning { Setting }
import ./syntax { Assignment, Header, SectionName }
import ./values { Name }

// No way of quoting this value would read back as the same value.
pub data Unwritable { setting: Setting }

data Place { section: Int, item: Int }

fn find(file: Document, name: Name) -> Place? {
  for index, section in file.sections {
    if section.name() != name.section { continue }
    found = section.items.find_where(item => {
      item is :entry(entry) and entry.assignment.key == name.key
    })

    if found is some(item) { return Place { section: index, item } }
  }

  none
}

fn entry_at(file: Document, place: Place) -> edit Entry {
  if edit file.sections[place.section].items[place.item] is :entry(entry) { return entry }
  panic("a place holds an entry")
}

// Puts `successors` in place of the entry for `name`. One of them inherits its comments: the one
// that keeps its name, or else the first. A successor that the file already sets has to agree.
pub fn replace_entry(edit file: Document, name: Name, successors: [Setting]) {
  place = find(file, name) else panic("only a key that's set is replaced")
  original = copy entry_at(file, place)
  bare = Entry {
    assignment: Assignment { ..original.assignment, tail: "" },
    ending: original.ending,
  }

  heir = successors.find_where(successor => successor.name == name) else 0
  var staying = List<Item>(), leaving = List<(SectionName, Entry)>()
  for index, successor in successors {
    entry = reassigned(if index == heir { original } else { bare }, successor)
    if successor.name != name and find(file, successor.name) is some(existing) {
      add_comments(edit entry_at(edit file, existing), entry.comments())
    } else if successor.name.section == name.section {
      staying.push(:entry(entry))
    } else {
      leaving.push((successor.name.section, entry))
    }
  }

  replace_item(edit file.sections[place.section].items, place.item, staying)
  for (section, entry) in take leaving { add_items(edit file, section, [:entry(entry)]) }
}

// Adds a setting that the file doesn't have, below comments that explain it.
pub fn add_entry(edit file: Document, setting: Setting, notes: [Text]) {
  entry = Entry {
    above: notes.map(note => Line { text: "# {note}", ending: file.ending }),
    assignment: usual_assignment(file, setting.name),
    ending: file.ending,
  }

  add_items(edit file, setting.name.section, [:entry(reassigned(entry, setting))])
}

// Turns an entry into comments, with notes that say why.
pub fn comment_out(edit file: Document, name: Name, notes: [Text]) {
  place = find(file, name) else panic("only a key that's set is commented out")
  entry = copy entry_at(file, place)
  indent = entry.assignment.indent
  assignment = Assignment { ..entry.assignment, indent: "", tail: "" }
  added =
    (copy notes + [assignment.line()]).map(text => Line { text: "# {text}", ending: entry.ending })
  lines = indented(entry.comments() + added, indent)
  replace_item(
    edit file.sections[place.section].items,
    place.item,
    lines.map(line => Item.loose(line)),
  )
}

// Adds a comment between a key and the ones that it already has.
pub fn add_note(edit file: Document, name: Name, note: Str) {
  place = find(file, name) else panic("only a key that's set gets a note")
  ending = file.ending
  edit entry = entry_at(edit file, place)
  entry.above.push(Line { text: "{entry.assignment.indent}# {note}", ending })
}

// An assignment whose `=` is spaced like the last one in the section.
fn usual_assignment(file: Document, name: Name) -> Assignment {
  if file.sections.last_where(section => section.name() == name.section) is some(section) {
    for item in reverse section.items {
      if item is :entry(entry) and not entry.assignment.value.is_empty() {
        return Assignment { key: entry.assignment.key, equals: entry.assignment.equals, value: "" }
      }
    }
  }

  Assignment { key: name.key, value: "" }
}

// Renames a section where it is, or else merges it into the one that has its new name. A key that
// both have has to agree.
pub fn move_section(edit file: Document, move: Move) {
  if not file.sections.any(section => section.name() == move.to) {
    for edit section in file.sections {
      if edit section.heading is some(heading) and heading.header.name == move.from {
        heading.header.name = move.to
      }
    }

    return
  }

  moving = take_sections(edit file, move.from)
  existing = places_in(file, move.to)
  var arriving = List<Item>()
  for item in take moving {
    if item is :entry(entry) and existing.get(entry.assignment.key) is some(place) {
      add_comments(edit entry_at(edit file, place), entry.comments())
    } else if not item.is_blank() or (arriving.last() is some(last) and not last.is_blank()) {
      arriving.push(item)
    }
  }

  drop_final_blanks(edit arriving)
  if not arriving.is_empty() { add_items(edit file, move.to, arriving) }
}

// Removes the sections with this name, and returns all that they held but their headers.
fn take_sections(edit file: Document, name: Str) -> List<Item> {
  var taken = List<Item>()
  for section in file.sections {
    if section.heading is some(heading) and heading.header.name == name {
      for comment in heading.comments() { taken.push(:loose(comment)) }
      taken.extend(section.items)
    }
  }

  ends_file = file.sections[file.sections.size - 1].name() == name
  file.sections.retain(section => section.name() != name)
  if ends_file {
    drop_final_blanks(edit file.sections[file.sections.size - 1].items)
  }

  taken
}

fn drop_final_blanks(edit items: List<Item>) {
  while items.last() is some(last) and last.is_blank() { _ = items.pop() }
}

fn places_in(file: Document, section_name: Str) -> Map<Text, Place> {
  var places = Map<Text, Place>()
  for index, section in file.sections {
    if section.name() != section_name { continue }
    for at, item in section.items {
      if item is :entry(entry) {
        places[entry.assignment.key] = Place { section: index, item: at }
      }
    }
  }

  places
}

fn reassigned(entry: Entry, setting: Setting) -> Entry {
  assignment = entry.assignment.with_key(setting.name.key).with_value(setting.value)
    else fail Unwritable { setting }
  Entry { ..entry, assignment }
}

fn add_comments(edit entry: Entry, comments: [Line]) {
  entry.above = indented(comments, entry.assignment.indent) + entry.above
}

fn indented(comments: [Line], indent: Str) -> List<Line> {
  comments.map(line => Line { ..line, text: indent + syntax.trim(line.text) })
}

fn replace_item(edit items: List<Item>, at: Int, take replacements: List<Item>) {
  // An item that stood between blank lines takes one of them with it.
  is_paragraph = 0 < at < items.size - 1 and items[at - 1].is_blank() and items[at + 1].is_blank()
  removed = if replacements.is_empty() and is_paragraph { 2 } else { 1 }
  items.remove_range(at, at + removed)
  insert_items(edit items, at, replacements)
}

fn insert_items(edit items: List<Item>, at: Int, take added: List<Item>) {
  rest = items.split_off(at)
  items.append(added)
  items.append(rest)
}

// Adds items after the last entry of a section, indented as that entry is.
fn add_items(edit file: Document, section_name: SectionName, take added: List<Item>) {
  index = find_or_add_section(edit file, section_name)
  is_last_section = index == file.sections.size - 1
  blank = file.blank()
  edit items = file.sections[index].items
  if items.find_last_where(item => item is :entry(_)) is some(last) {
    :entry(neighbor) = items[last] else panic("that item is an entry")
    for edit item in added {
      if edit item is :entry(entry) { reindent(edit entry, neighbor.assignment.indent) }
    }

    if added.first() is some(first) and first.starts_with_comment() { added.insert(0, blank) }
    return insert_items(edit items, last + 1, added)
  }

  // Outside all sections, the comments that introduce the file stay first.
  var at = 0
  if index == 0 and items.find_last_where(item => not item.is_blank()) is some(last) {
    at = last + 1
    added.insert(0, blank)
  }

  is_crowded = if items.get(at) is some(next) { not next.is_blank() } else { not is_last_section }
  if is_crowded { added.push(blank) }
  insert_items(edit items, at, added)
}

fn find_or_add_section(edit file: Document, name: SectionName) -> Int {
  if file.sections.find_last_where(section => section.name() == name) is some(index) {
    return index
  }

  blank = file.blank()
  edit last = file.sections.last() else panic("there's always a first section")
  is_crowded = if last.items.last() is some(item) { not item.is_blank() } else { last.name() != "" }
  if is_crowded { last.items.push(blank) }
  file.sections.push(Section { heading: Heading { header: Header { name }, ending: file.ending } })
  file.sections.size - 1
}

fn reindent(edit entry: Entry, indent: Str) {
  previous = replace(edit entry.assignment.indent, indent)
  for edit line in entry.above { line.text = indent + line.text.trim_prefix(previous) }
  for edit line in entry.below { line.text = indent + line.text.trim_prefix(previous) }
}
