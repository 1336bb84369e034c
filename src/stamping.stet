// Writes the comment that says which release a file is for.

import ./document { Document, Line }
import ./syntax { stamp_label }

// Updates the stamp, or adds one right below any opening lines.
pub fn set_release(edit file: Document, release: Str) {
  file.release = release
  for edit section in file.sections {
    for edit item in section.items {
      if edit item is :stamp(line) { return restamp(edit line, release) }
      if edit item is :entry(entry) {
        for edit further in entry.further {
          if further.role is :stamp { return restamp(edit further.line, release) }
        }
      }
    }
  }

  at = file.sections[0].items.count(item => item is :opening(_))
  is_crowded = if file.sections[0].items.get(at) is some(next) {
    not next.is_blank()
  } else {
    file.sections.size > 1
  }

  if is_crowded { file.sections[0].items.insert(at, file.blank()) }
  file.sections[0].items.insert(at, :stamp(Line {
    text: "# {stamp_label} {release}",
    ending: file.ending,
  }))
}

fn restamp(edit stamp: Line, release: Str) {
  stamp.text = "{stamp.text.cut_text(stamp_label).0}{stamp_label} {release}"
}
