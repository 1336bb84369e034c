// Cuts one value into several.

part proofs/splitting

import ./syntax { Phrase }

// Which separators to cut at. With `all`, there have to be just enough of them.
pub type Cuts = all | first | last

pub spec fn joined(parts: [Text], separator: Str) -> [u8] {
  if parts.size == 0 { return [] }
  if parts.size == 1 { return parts[0] }
  parts[0] + separator + joined(parts[1..], separator)
}

// How many separators a value has, where no two overlap.
pub spec fn separators_in(value: [u8], separator: [u8]) -> Int {
  decreases value.size
  claim result >= 0

  if separator.size == 0 or value.size == 0 { return 0 }
  if appears_at(value, separator, 0) {
    return 1 + separators_in(value[separator.size..], separator)
  }

  separators_in(value[1..], separator)
}

pub spec fn has_shape(value: [u8], separator: [u8], count: Int, cuts: Cuts) -> Bool {
  found = separators_in(value, separator)
  if cuts is :all { found == count - 1 } else { found >= count - 1 }
}

// Returns exactly `count` parts, or none if the value doesn't have that shape.
pub fn cut(value: Str, separator: Str, count: Int, cuts: Cuts) -> List<Text>? {
  require count >= 1, not separator.is_empty()
  claim (result is not none) == has_shape(value, separator, count, cuts)
  claim if result is some(parts) { parts.size == count and joined(parts, separator) == value }

  // Extra separators stay in the last part with `first`, and in the first part with `last`.
  claim if result is some(parts) {
    every at, part in parts {
      if part.contains(separator) {
        (cuts is :first and at == count - 1) or (cuts is :last and at == 0)
      }
    }
  }

  proof none_counted(value, separator)
  if count == 1 {
    return if cuts is :all and value.contains(separator) { none } else { [value] }
  }

  if cuts is :last {
    (rest, some(part)) = value.cut_last_text(separator) else return none
    proof counted_from_last(value, separator, rest.size)
    var parts = try cut(rest, separator, count - 1, cuts)
    proof joined_with_one_more(parts, part, separator)
    parts.push(part)
    return parts
  }

  prove every at in 0..=value.size {
    appears_at(value, separator, at) == can_split_at(value, separator, at)
  } by {
    utf8_match(value, separator, at)
  }

  (part, some(rest)) = value.cut_text(separator) else return none
  proof counted_from_first(value, separator, part.size)

  var parts = try cut(rest, separator, count - 1, cuts)
  parts.insert(0, part)
  parts
}

// Whether the separator that follows these parts lies wholly between the quotes of a phrase.
spec fn is_within(phrase: Phrase, before: [Text], separator: Str) -> Bool {
  phrase.opening < joined(before, separator).size <= phrase.closing - separator.size
}

pub spec fn is_cut(phrase: Phrase, parts: [Text], separator: Str) -> Bool {
  any count in 1..parts.size { is_within(phrase, parts[..count], separator) }
}

// Whether cutting a value into these parts cuts one of its phrases.
pub fn cuts_any(phrases: [Phrase], parts: [Text], separator: Str) -> Bool {
  claim result == any phrase in phrases { is_cut(phrase, parts, separator) }

  var end = 0  // of the last separator
  for count in 1..parts.size {
    invariant end
      == if count == 1 { 0 } else { joined(parts[..count - 1], separator).size + separator.size }

    start = end + parts[count - 1].size
    end = start + separator.size
    prove start == joined(parts[..count], separator).size by {
      if count > 1 {
        joined_with_one_more(parts[..count - 1], parts[count - 1], separator)
      }
    }

    if phrases.any(phrase => phrase.opening < start and end <= phrase.closing) { return true }
  }

  false
}
