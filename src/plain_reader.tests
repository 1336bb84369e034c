// A second reader for drawn files, which shares no code with the real one.

import ./dialects { Dialect }
import ./drafts { Group, Slot, Word }

// A line, with its section, the key that it sets or is a comment on, and its share of that key's
// value. The comments above a header count as part of its section.
pub data Seen {
  text: Text,
  group: Group?,
  owner: Slot? = none,
  occurrence: Int = 0,
  value: Text? = none,
  is_header: Bool = false,
  is_include: Bool = false,
  comments: List<Text> = [],  // an include line's own
}

// A flag's value is "flag", and a continued value has line breaks.
pub data Pair { slot: Slot, value: Text, includes_above: Int = 0 }

// The blanks that an editor shows before a line.
fn shown_margin(line: Str, tab_width: Int) -> Text {
  var shown = ""
  for blank in line[..line.size - line.trim_start().size].bytes {
    shown.push(' ')
    while blank == '\t' and shown.size % tab_width != 0 { shown.push(' ') }
  }

  shown
}

fn looks_deeper(line: Str, than: Str) -> Bool {
  [4, 8].all(width => shown_margin(line, width).starts_with(shown_margin(than, width) + " "))
}

// The opening lines of a text, with their endings.
pub fn opening_of(text: Str) -> Text {
  var opening = ""
  for at, line in text.split_inclusive('\n') {
    is_coding = line.trim().starts_with("#") and line.contains("-*-")
    if at == 0 and (line.starts_with("#!") or is_coding) { opening.add(line) }
    if at == 1 and text.starts_with("#!") and is_coding { opening.add(line) }
  }

  opening
}

// Whether `line`, which is no comment, goes on with the value that runs from `key` to `last`.
fn goes_on(dialect: Dialect, key: Str, last: Str, line: Str) -> Bool {
  match dialect.continuation {
    some(:backslash) => last.replace(`\\`, "").ends_with(`\`)  // A pair is one escaped backslash.
    some(:indent) => not line.is_blank() and looks_deeper(line, key)
    none => false
  }
}

// Reads a text by README.md's rules on who owns a line.
pub fn read_plainly(text: Str, dialect: Dialect = Dialect {}) -> List<Seen> {
  var seen = List<Seen>(), first_waiting = 0, counts = Map<Slot, Int>()
  var group: Group? = none
  var open: Seen? = none        // a key whose comment may go on below it
  var span: (Int, Int)? = none  // the first and last lines of the latest value
  opening_count = opening_of(text).lines().size
  for at, line in text.lines() {
    body = line.trim()
    if not body.starts_with("#")
        and span is some((first, last))
        and goes_on(dialect, seen[first].text, seen[last].text, line) {
      key = copy seen[first]
      seen[first].value = key.text.cut('=').1?.trim()
      for edit among in seen[last + 1..] { among = Seen { ..key, text: among.text, value: none } }
      seen.push(Seen { ..key, text: line, value: body })
      open = key
      span = (first, at)
      first_waiting = seen.size
      continue
    }

    is_comment =
      at >= opening_count and body.starts_with("#") and not body.contains("settings-release")
    if is_comment and open is some(key) and looks_deeper(line, key.text) {
      seen.push(Seen { ..key, text: line, value: none })
      first_waiting = seen.size
      continue
    }

    open = none
    seen.push(Seen { text: line, group })
    if is_comment { continue }
    is_literal = dialect.is_literal and body.cut('#').0.has('=')
    (name, value) = (if is_literal { body } else { body.cut('#').0 }).cut('=')
    if body.starts_with("!include") {
      seen[at].is_include = true
      seen[at].comments = seen[first_waiting..at].map(own => own.text)
      span = none
    } else if body.strip_prefix("[") is some(rest) {
      seen[at].is_header = true
      group = Group.from_name(rest.cut(']').0)
      span = none
      for edit own in seen[first_waiting..] { own.group = group }
    } else if Word.from_name(name.trim()) is some(word) {
      slot = Slot { group, word }
      for edit own in seen[first_waiting..] {
        own.owner = slot
        own.occurrence = counts.get(slot) else 0
      }

      counts.increment(slot)
      seen[at].value = value?.trim() else "flag"
      span = (at, at)
      if body.has('#') and not is_literal { open = seen[at] }
    }

    first_waiting = seen.size
  }

  seen
}

pub fn pairs_in(seen: [Seen]) -> List<Pair> {
  var lines = Map<(Slot, Int, Int), List<Text>>(), includes_above = 0
  for line in seen {
    if line.is_include { includes_above += 1 }
    if line.owner is some(slot) and line.value is some(value) {
      lines.get_or_insert((slot, line.occurrence, includes_above), []).push(value)
    }
  }

  lines.map((key, own) => Pair { slot: key.0, value: own.join("\n"), includes_above: key.2 })
}
