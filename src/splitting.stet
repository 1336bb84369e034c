// Cuts one value into several.

part proofs/splitting

import ./syntax { Phrase }

const blanks = ascii_set(" \t")

// Which separators to cut at. With `all`, there have to be just enough of them.
pub type Cuts = all | first | last

pub spec fn joined(parts: [Text], separator: Str) -> [u8] {
  if parts.size == 0 { return [] }
  if parts.size == 1 { return parts[0] }
  parts[0] + separator + joined(parts[1..], separator)
}

// How many separators a value has, where no two overlap.
pub spec fn separators_in(value: [u8], separator: [u8]) -> Int {
  decreases value.size
  claim result >= 0

  if separator.size == 0 or value.size == 0 { return 0 }
  if appears_at(value, separator, 0) {
    return 1 + separators_in(value[separator.size..], separator)
  }

  separators_in(value[1..], separator)
}

pub spec fn has_shape(value: [u8], separator: Str, count: Int, cuts: Cuts) -> Bool {
  found = if separator == " " {
    runs_before(value, value.size)
  } else {
    separators_in(value, separator)
  }

  is_enough(found, count, cuts)
}

// Whether this many separators make `count` parts.
spec fn is_enough(found: Int, count: Int, cuts: Cuts) -> Bool {
  if cuts is :all { found == count - 1 } else { found >= count - 1 }
}

// The run of blanks that a later part starts with is the one that was cut at, so it's no extra.
pub spec fn has_extra(part: Str, at: Int, separator: Str) -> Bool {
  if separator != " " { return part.contains(separator) }
  any inner in min(at, 1)..part.size { starts_run(part, inner) }
}

// Extra separators stay in the last part with `first`, and in the first part with `last`.
pub spec fn takes_extras(at: Int, count: Int, cuts: Cuts) -> Bool {
  (cuts is :first and at == count - 1) or (cuts is :last and at == 0)
}

// Returns exactly `count` parts, or none if the value doesn't have that shape. A separator of one
// space stands for any run of blanks.
pub fn cut(value: Str, separator: Str, count: Int, cuts: Cuts) -> List<Text>? {
  require count >= 1, not separator.is_empty()
  claim (result is not none) == has_shape(value, separator, count, cuts)
  claim if result is some(parts) {
    parts.size == count and joined(parts, between_parts(separator)) == value
  }

  claim if result is some(parts) {
    every at, part in parts {
      if has_extra(part, at, separator) { takes_extras(at, count, cuts) }
    }
  }

  if separator == " " { return cut_at_blanks(value, count, cuts) }
  cut_at_text(value, separator, count, cuts)
}

// What a cut leaves out of both parts. A run of blanks stays, at the start of the next part.
pub fn between_parts(separator: Str) -> Str {
  if separator == " " { "" } else { separator }
}

spec fn is_blank_at(text: [u8], at: Int) -> Bool { 0 <= at < text.size and text[at] is ' ' | '\t' }

spec fn starts_run(text: [u8], at: Int) -> Bool {
  is_blank_at(text, at) and not is_blank_at(text, at - 1)
}

spec fn runs_before(text: [u8], end: Int) -> Int {
  if end <= 0 { return 0 }
  runs_before(text, end - 1) + if starts_run(text, end - 1) { 1 } else { 0 }
}

fn cut_at_blanks(value: Str, count: Int, cuts: Cuts) -> List<Text>? {
  require count >= 1
  claim (result is not none) == is_enough(runs_before(value, value.size), count, cuts)
  claim if result is some(parts) { parts.size == count and joined(parts, "") == value }

  // Each cut is at the start of a run, and never within one.
  claim if result is some(parts) {
    every at in 1..count {
      is_blank_at(parts[at], 0) and not is_blank_at(parts[at - 1], parts[at - 1].size - 1)
    }
  }

  claim if result is some(parts) {
    every at, part in parts {
      if has_extra(part, at, " ") { takes_extras(at, count, cuts) }
    }
  }

  runs = run_starts(value)
  spare = runs.size - (count - 1)
  if spare < 0 or (cuts is :all and spare > 0) { return none }
  cut_before(value, if cuts is :last { runs[spare..] } else { runs[..count - 1] })
}

fn run_starts(value: [u8]) -> List<Int> {
  claim result.size == runs_before(value, value.size)
  claim every start in result { starts_run(value, start) }
  claim every at in 0..value.size {
    if starts_run(value, at) { result.has(at) }
  }

  claim every later in 0..result.size {
    every earlier in 0..later { result[earlier] < result[later] }
  }

  var starts = List<Int>()
  for at, byte in value {
    if blanks.has(byte) and (at == 0 or not blanks.has(value[at - 1])) { starts.push(at) }
  }

  starts
}

// The places are in order.
fn cut_before(value: Str, places: [Int]) -> List<Text> {
  claim result.size == places.size + 1 and joined(result, "") == value
  claim every at, part in result {
    is_between(part, value, places.get(at - 1) else 0, places.get(at) else value.size)
  }

  var parts = List<Text>(), start = 0
  for at, end in places + [value.size] {
    invariant parts.size == at
      and start == if at > places.size { value.size } else { places.get(at - 1) else 0 }
    invariant 0 <= start <= value.size and joined(parts, "") == value.bytes[..start]

    part: Text = value[start..end]
    prove joined(parts + [part], "") == joined(parts, "") + part by {
      if at > 0 { joined_with_one_more(parts, part, "") }
    }

    parts.push(part)
    start = end
  }

  parts
}

spec fn is_between(part: [u8], value: [u8], start: Int, end: Int) -> Bool {
  0 <= start <= end <= value.size and part == value[start..end]
}

fn cut_at_text(value: Str, separator: Str, count: Int, cuts: Cuts) -> List<Text>? {
  require count >= 1, not separator.is_empty()
  claim (result is not none) == is_enough(separators_in(value, separator), count, cuts)
  claim if result is some(parts) { parts.size == count and joined(parts, separator) == value }
  claim if result is some(parts) {
    every at, part in parts {
      if part.contains(separator) { takes_extras(at, count, cuts) }
    }
  }

  if count == 1 {
    return if cuts is :all and value.contains(separator) { none } else { [value] }
  }

  if cuts is :last {
    (rest, some(part)) = value.cut_last_text(separator) else return none
    proof counted_from_last(value, separator, rest.size)
    var parts = try cut_at_text(rest, separator, count - 1, cuts)
    proof joined_with_one_more(parts, part, separator)
    parts.push(part)
    return parts
  }

  prove every at in 0..=value.size {
    appears_at(value, separator, at) == can_split_at(value, separator, at)
  } by {
    utf8_match(value, separator, at)
  }

  (part, some(rest)) = value.cut_text(separator) else return none
  proof counted_from_first(value, separator, part.size)

  var parts = try cut_at_text(rest, separator, count - 1, cuts)
  parts.insert(0, part)
  parts
}

// Whether the separator that follows these parts lies wholly between the quotes of a phrase.
spec fn is_within(phrase: Phrase, before: [Text], separator: Str) -> Bool {
  phrase.opening < joined(before, separator).size <= phrase.closing - separator.size
}

pub spec fn is_cut(phrase: Phrase, parts: [Text], separator: Str) -> Bool {
  any count in 1..parts.size { is_within(phrase, parts[..count], separator) }
}

// Whether cutting a value into these parts cuts one of its phrases.
pub fn cuts_any(phrases: [Phrase], parts: [Text], separator: Str) -> Bool {
  claim result == any phrase in phrases { is_cut(phrase, parts, separator) }

  var end = 0  // of the last separator
  for count in 1..parts.size {
    invariant end
      == if count == 1 { 0 } else { joined(parts[..count - 1], separator).size + separator.size }

    start = end + parts[count - 1].size
    end = start + separator.size
    prove start == joined(parts[..count], separator).size by {
      if count > 1 {
        joined_with_one_more(parts[..count - 1], parts[count - 1], separator)
      }
    }

    if phrases.any(phrase => phrase.opening < start and end <= phrase.closing) { return true }
  }

  false
}
