// Merges a section into another, and an old key into its replacement.

import ./changes { Move }
import ./document { Document, Entry, Item }
import ./indenting { indented }
import ./inserting
import ./places { Edits, Place, entry_at, places_by_key, replace_items }
import ./stops { Stop }
import ./stretches { Span }

// Merges a section into the one that has its new name. If there's none, or something would pass an
// include line, it's renamed where it is. A key that both have has to agree.
pub fn move_section(edit file: Document, move: Move) {
  if file.sections.any(section => section.name() == move.to) {
    if merge_section(edit file, move) { return }
    absorb_shared_keys(edit file, move)
  }

  for edit section in file.sections {
    if edit section.heading is some(heading) and heading.header.name == move.from {
      heading.header.name = move.to
    }
  }
}

// Takes out of a moving section each key that its destination already has.
fn absorb_shared_keys(edit file: Document, move: Move) {
  existing = places_by_key(file, move.to)
  var edits = Edits()
  for key, places in places_by_key(file, move.from) {
    matching = existing.get(key) else continue
    for index, place in places {
      leaving = copy entry_at(file, place)
      absorb(edit file, matching[index], leaving)
      edits.push((place, leaving.stamps()))
    }
  }

  edits.sort_by(((place, _)) => (place.section, place.item))
  replace_items(edit file, edits)
}

// Returns false, and leaves the file as it was, if something would pass an include line.
fn merge_section(edit file: Document, move: Move) -> Bool {
  original: Document? = if file.dialect.has_includes { file } else { none }
  moving = take_sections(edit file, move.from)
  var unmatched = places_by_key(file, move.to), arriving = List<Item>()
  for item in take moving {
    if item is :entry(entry) and unmatched.has(entry.assignment.key) {
      place = unmatched[entry.assignment.key].pop_front() else panic("the two lists agree")
      absorb(edit file, place, entry)
      arriving.append(entry.stamps())
    } else if not item.is_blank() or (arriving.last() is some(last) and not last.is_blank()) {
      arriving.push(item)
    }
  }

  drop_final_blanks(edit arriving)
  if arriving.is_empty() { return true }
  span = merging_span(file, move.to, arriving)
  _ = inserting.add_as_block(edit file, span, arriving)
  if take original is some(unmerged) and not stretches.are_kept(file) {
    file = unmerged
    return false
  }

  true
}

// A section's first span that isn't above the stretch that these items start in, or else its last.
fn merging_span(file: Document, name: Str, arriving: [Item]) -> Span {
  start = arriving.filter_map(item => item.stretch()).first() else 0
  var found: Span? = none
  for stretch, room in stretches.rooms_for(file, name) {
    :within(span) = room else continue
    found = span
    if stretch >= start { break }
  }

  found else panic("the section is there")
}

// Removes the sections with this name, and returns all that they held but their headers.
fn take_sections(edit file: Document, name: Str) -> List<Item> {
  var taken = List<Item>()
  for section in file.sections {
    if section.heading is some(heading) and heading.header.name == name {
      for comment in heading.comments() { taken.push(:loose(comment)) }
      taken.extend(section.items)
    }
  }

  ends_file = file.sections[file.sections.size - 1].name() == name
  file.sections.retain(section => section.name() != name)
  if ends_file {
    drop_final_blanks(edit file.sections[file.sections.size - 1].items)
  }

  taken
}

fn drop_final_blanks(edit items: List<Item>) {
  while items.last() is some(last) and last.is_blank() { _ = items.pop() }
}

// Gives an old key's comments to the replacement that's already at this place.
pub fn absorb(edit file: Document, place: Place, leaving: Entry) {
  found = entry_at(file, place)
  if found.stretch != leaving.stretch {
    replacement = file.sections[place.section].name_of(found.assignment)
    fail Stop {
      reason: :parted(replacement),
      line_number: found.line_number else leaving.line_number,
    }
  }

  edit entry = entry_at(edit file, place)
  entry.above = indented(leaving.comments(), entry.assignment.indent) + entry.above
}
