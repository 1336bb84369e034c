// Include lines cut a file into stretches, which are numbered from 0. An included file may set any
// key, and then the order of the two decides its value. So each key has to stay in its stretch.

import ./document { Document }

// The items of a section that lie in one stretch.
pub data Span { section: Int, start: Int, end: Int }

// Where a stretch can take more keys of some section.
pub type Room =
  | within(Span)
  | new_section(after: Int)
  | blocked(line_number: Int)  // of an include line that the keys would have to pass

// The room that each stretch has for this section's keys. A new header can only go above another or
// at the end, since anywhere else it would put an include line in another section.
pub fn rooms_for(file: Document, name: Str) -> List<Room> {
  var rooms = List<Room>()
  var room: Room? = none
  for index, section in file.sections {
    is_own = section.name() == name
    var start = 0
    if file.dialect.has_includes {  // Otherwise there's no need to look at every item.
      for at, item in section.items {
        :include(include) = item else continue
        if is_own { room = :within(Span { section: index, start, end: at }) }
        if room is none and index > 0 and start == 0 { room = :new_section(index - 1) }
        rooms.push(room else :blocked(include.line_number))
        start = at + 1

        // No header leads back outside all sections.
        room = if name.is_empty() { :blocked(include.line_number) } else { none }
      }
    }

    if is_own {
      room = :within(Span { section: index, start, end: section.items.size })
    }
  }

  rooms.push(room else :new_section(file.sections.size - 1))
  rooms
}

// Whether no key or include line has passed an include line.
pub fn are_kept(file: Document) -> Bool {
  var count = 0
  for section in file.sections {
    for item in section.items {
      if item.stretch() is some(stretch) and stretch != count { return false }
      if item is :include(_) { count += 1 }
    }
  }

  true
}
