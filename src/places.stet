// Finds a key's entries in a document, and puts other items in their place.

import ./document { Document, Entry, Item }
import ./values { Name }

pub data Place { section: Int, item: Int }

// What to put in place of some items, in file order.
pub type Edits = List<(Place, List<Item>)>

// Where each occurrence of a key is.
pub fn places_of(file: Document, name: Name) -> List<Place> {
  places_where(file, name.section, key => key == name.key)
}

// The same, for every key of a section.
pub fn places_by_key(file: Document, section_name: Str) -> Map<Text, Deque<Place>> {
  var by_key = Map<Text, Deque<Place>>()
  for place in places_where(file, section_name, _ => true) {
    by_key.get_or_insert(entry_at(file, place).assignment.key, Deque()).push_back(place)
  }

  by_key
}

fn places_where(file: Document, section_name: Str, is_wanted: fn(Str) -> Bool) -> List<Place> {
  var places = List<Place>()
  for index, section in file.sections {
    if section.name() != section_name { continue }
    for at, item in section.items {
      if item is :entry(entry) and is_wanted(entry.assignment.key) {
        places.push(Place { section: index, item: at })
      }
    }
  }

  places
}

pub fn entry_at(file: Document, place: Place) -> edit Entry {
  if edit file.sections[place.section].items[place.item] is :entry(entry) { return entry }
  panic("a place holds an entry")
}

// Each section is rebuilt just once, however often it repeats a key.
pub fn replace_items(edit file: Document, edits: Edits) {
  for own in edits.chunks_by(((place, _)) => place.section) {
    edit items = file.sections[own[0].0.section].items
    var next = 0, drops_blank = false
    for at, item in take replace(edit items, []) {
      if own.get(next) is some((place, replacements)) and place.item == at {
        // An item that stood between blank lines takes one of them with it.
        drops_blank = replacements.is_empty() and items.last() is some(last) and last.is_blank()
        items.extend(replacements)
        next += 1
      } else {
        if not (drops_blank and item.is_blank()) { items.push(item) }
        drops_blank = false
      }
    }
  }
}
