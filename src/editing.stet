// Edits to one key of a settings file, which keep its comments and its layout.

import ./dialects { Dialect }
import ./document { Document, Entry, Item, Line }
import ./indenting { indented }
import ./inserting
import ./merging
import ./places { Edits, entry_at, places_of, replace_items }
import ./stops { Stop }
import ./syntax { Assignment, SectionName }
import ./values { Name, Occurrence, Setting }

// Puts `successors` in place of each entry for `name`. One of them inherits its comments: the one
// that keeps its name, or else the first. A successor that the file already sets has to agree.
pub fn replace_entries(edit file: Document, name: Name, successors: [Setting]) {
  heir = successors.find_where(successor => successor.name == name) else 0
  existing = successors.map(successor => places_of(file, successor.name))
  var edits = Edits(), leaving = Map<SectionName, List<Entry>>()
  for index, place in places_of(file, name) {
    original = copy entry_at(file, place)
    bare = Entry {
      assignment: Assignment { ..original.assignment, tail: "" },
      ending: original.ending,
      line_number: original.line_number,
      stretch: original.stretch,
    }

    var staying = List<Item>()
    for at, successor in successors {
      entry = reassigned(
        if at == heir { original } else { bare },
        successor.occurrence(index),
        file.dialect,
      )
      if successor.name != name and not existing[at].is_empty() {
        merging.absorb(edit file, existing[at][index], entry)
        staying.append(entry.stamps())
      } else if successor.name.section == name.section {
        staying.push(:entry(entry))
      } else {
        leaving.get_or_insert(successor.name.section, []).push(entry)
      }
    }

    edits.push((place, staying))
  }

  replace_items(edit file, edits)
  for section, entries in take leaving { inserting.add_to_section(edit file, section, entries) }
}

// Adds a setting that the file doesn't have, below comments that explain it. It goes in the first
// stretch, so that any included file can overrule it.
pub fn write_old_default(edit file: Document, setting: Occurrence, notes: [Text]) {
  entry = Entry {
    above: notes.map(note => Line { text: "# {note}", ending: file.ending }),
    assignment: usual_assignment(file, setting.name),
    ending: file.ending,
  }

  inserting.add_to_section(edit file, setting.name.section, [
    reassigned(entry, setting, file.dialect),
  ])
}

// Turns each entry for a key into comments, with notes that say why.
pub fn comment_out(edit file: Document, name: Name, notes: [Text]) {
  edits = places_of(file, name).map(place => (place, as_comments(entry_at(file, place), notes)))
  replace_items(edit file, edits)
}

fn as_comments(entry: Entry, notes: [Text]) -> List<Item> {
  assignment = Assignment { ..entry.assignment, indent: "", tail: "" }
  added =
    (copy notes + [assignment.line()]).map(text => Line { text: "# {text}", ending: entry.ending })

  // The comments among and below a continued value's lines stay where they are.
  comments = if entry.further.is_empty() { entry.comments() } else { copy entry.above }
  start = indented(comments + added, entry.assignment.indent).map(line => Item.loose(line))
  if entry.further.is_empty() { return start }
  start + rest_as_comments(entry)
}

// All that follows the first line of a continued value, commented out.
fn rest_as_comments(entry: Entry) -> List<Item> {
  indent = entry.assignment.indent
  var items = List<Item>()
  for at, further in entry.further {
    match further.role {
      :value => {
        text = "{indent}# {further.line.text.trim_prefix(indent)}"
        if syntax.stamped_release(text) is not none {
          first = entry.line_number else panic("an upgrade adds no continued value")
          fail Stop { reason: :stamp_in_value, line_number: first + 1 + at }
        }

        items.push(:loose(Line { ..further.line, text }))
      }
      :comment | :blank => items.push(:loose(further.line))
      :stamp => items.push(:stamp(further.line))
    }
  }

  items + entry.below.map(line => Item.loose(line))
}

// Adds each occurrence's note, if it has one, between the key and the comments that it already has.
pub fn add_notes(edit file: Document, name: Name, notes: [Text?]) {
  ending = file.ending
  for index, place in places_of(file, name) {
    note = notes[index] else continue
    edit entry = entry_at(edit file, place)
    entry.above.push(Line { text: "{entry.assignment.indent}# {note}", ending })
  }
}

// An assignment whose `=` is spaced like the last one in the section.
fn usual_assignment(file: Document, name: Name) -> Assignment {
  if file.sections.last_where(section => section.name() == name.section) is some(section) {
    for item in reverse section.items {
      if item is :entry(entry) and not entry.assignment.value.is_empty() {
        return Assignment { key: entry.assignment.key, equals: entry.assignment.equals, value: "" }
      }
    }
  }

  Assignment { key: name.key, value: "" }
}

fn reassigned(entry: Entry, setting: Occurrence, dialect: Dialect) -> Entry {
  var assignment = entry.assignment.with_key(setting.name.key)

  // Any other kind of value is only ever renamed.
  if setting.value is :text(text) {
    assignment = assignment.with_value(text, dialect)
      else fail Stop { reason: :unwritable(setting), line_number: entry.line_number }
  }

  if dialect.has_includes and syntax.included_path(assignment.line()) is not none {
    fail Stop { reason: :false_include(setting.name), line_number: entry.line_number }
  }

  Entry { ..entry, assignment }
}
