// Collects all of a file's comments, for the read-back check.

import ./document { Document, Line }
import ./syntax
import ./values { Name }

// Every comment but the stamp, without the blanks around it. A header's belong to no key.
pub data Comments {
  owned: Map<Name, List<List<Text>>> = Map(),  // for each occurrence of a key
  unowned: List<Text> = [],
  opening: List<Line> = [],         // the opening lines among those, exactly as they're written
  includes: List<List<Text>> = [],  // each include line below its comments, all as they're written
}

pub fn collect(file: Document) -> Comments {
  var found = Comments {}
  for section in file.sections {
    if section.heading is some(heading) {
      found.unowned.append(trimmed(heading.above, heading.header.tail, []))
    }

    for item in section.items {
      match item {
        :entry(entry) => {
          own = trimmed(
            entry.above,
            entry.assignment.tail,
            entry.further_lines(:comment) + entry.below,
          )
          found.owned.get_or_insert(section.name_of(entry.assignment), []).push(own)
        }
        :include(_) => found.includes.push(item.lines().map(line => line.text))
        :loose(line) => if not item.is_blank() { found.unowned.push(syntax.trim(line.text)) }
        :opening(line) => {
          found.unowned.push(syntax.trim(line.text))
          found.opening.push(line)
        }
        :stamp(_) => {}
      }
    }
  }

  found
}

// This doesn't use Entry.comments, which the edits do, so a comment that they miss is still wanted.
fn trimmed(above: [Line], tail: Str, below: [Line]) -> List<Text> {
  var texts = List<Text>()
  for line in above { texts.push(syntax.trim(line.text)) }
  if syntax.is_comment(tail) { texts.push(syntax.trim(tail)) }
  for line in below { texts.push(syntax.trim(line.text)) }
  texts
}
