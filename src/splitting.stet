// Cuts one value into several.

part proofs/splitting

import ./syntax { Phrase, blanks }

// Which separators to cut at. With `all`, there have to be just enough of them.
pub type Cuts = all | first | last

// Where a separator that's cut at lies in its value.
pub data Gap { start: Int, end: Int }

// A value's parts, and the gap between each two.
pub data Pieces { parts: List<Text>, gaps: List<Gap> }

// The size of the separator that starts here, or 0 if none does. One space stands for any whole run
// of blanks, and no other claim has to know that.
spec fn separator_at(value: [u8], separator: [u8], at: Int) -> Int {
  if separator == " " {
    return if is_blank_at(value, at - 1) { 0 } else { blanks_from(value, at) }
  }

  if appears_at(value, separator, at) { separator.size } else { 0 }
}

spec fn is_blank_at(text: [u8], at: Int) -> Bool { 0 <= at < text.size and text[at] is ' ' | '\t' }

spec fn blanks_from(text: [u8], start: Int) -> Int {
  decreases text.size - start
  claim result >= 0 and not is_blank_at(text, start + result)
  claim every at in start..start + result { is_blank_at(text, at) }

  if is_blank_at(text, start) { 1 + blanks_from(text, start + 1) } else { 0 }
}

// Whether a separator starts at `at`, and is over by `end`.
spec fn fits_at(value: [u8], separator: [u8], at: Int, end: Int) -> Bool {
  0 < separator_at(value, separator, at) <= end - at
}

// How many separators a stretch of a value has, where no two overlap.
spec fn separators_in(value: [u8], separator: [u8], start: Int, end: Int) -> Int {
  decreases end - start
  claim result >= 0

  if start >= end { return 0 }
  if not fits_at(value, separator, start, end) {
    return separators_in(value, separator, start + 1, end)
  }

  1 + separators_in(value, separator, start + separator_at(value, separator, start), end)
}

// Whether a value has the right number of separators to make `count` parts.
spec fn has_shape(value: [u8], separator: [u8], count: Int, cuts: Cuts) -> Bool {
  found = separators_in(value, separator, 0, value.size)
  if cuts is :all { found == count - 1 } else { found >= count - 1 }
}

spec fn has_separator(value: [u8], separator: [u8], start: Int, end: Int) -> Bool {
  any at in start..end { fits_at(value, separator, at, end) }
}

spec fn is_separator(value: [u8], separator: [u8], gap: Gap) -> Bool {
  0 <= gap.start < gap.end <= value.size
    and gap.end - gap.start == separator_at(value, separator, gap.start)
}

// Where a part starts and ends, which is at the gaps on each side of it.
spec fn start_of(gaps: [Gap], at: Int) -> Int {
  if 1 <= at <= gaps.size { gaps[at - 1].end } else { 0 }
}

spec fn end_of(gaps: [Gap], at: Int, value: [u8]) -> Int {
  if 0 <= at < gaps.size { gaps[at].start } else { value.size }
}

// Whether the parts and the gaps, taken in turn, make up the whole value.
spec fn joins_up(parts: [Text], gaps: [Gap], value: [u8]) -> Bool {
  parts.size == gaps.size + 1 and every at, part in parts {
    0 <= start_of(gaps, at) <= end_of(gaps, at, value) <= value.size
      and part == value[start_of(gaps, at)..end_of(gaps, at, value)]
  }
}

// Extra separators stay in the last part with `first`, and in the first part with `last`.
spec fn takes_extras(at: Int, count: Int, cuts: Cuts) -> Bool {
  (cuts is :first and at == count - 1) or (cuts is :last and at == 0)
}

// Returns exactly `count` parts, or none if the value doesn't have that shape.
pub fn cut(value: Str, separator: Str, count: Int, cuts: Cuts) -> Pieces? {
  require count >= 1, not separator.is_empty()
  claim (result is not none) == has_shape(value, separator, count, cuts)
  claim if result is some(pieces) {
    pieces.parts.size == count
      and joins_up(pieces.parts, pieces.gaps, value)
      and every gap in pieces.gaps { is_separator(value, separator, gap) }
  }

  claim if result is some(pieces) {
    every at in 0..count {
      if has_separator(
        value,
        separator,
        start_of(pieces.gaps, at),
        end_of(pieces.gaps, at, value),
      ) {
        takes_extras(at, count, cuts)
      }
    }
  }

  gaps = match cuts {
    :all => first_gaps(value, separator, count)  // This finds one too many, if the value has it.
    :first => first_gaps(value, separator, count - 1)
    :last => last_gaps(value, separator, count - 1)
  }

  if gaps.size != count - 1 { return none }
  Pieces { parts: parts_around(value, gaps), gaps }
}

// Whether a gap lies wholly between the quotes of a phrase.
pub fn Gap.is_within(self, phrase: Phrase) -> Bool {
  phrase.opening < @start and @end <= phrase.closing
}

// The only code that knows what a separator of one space means.
fn separator_size(value: [u8], separator: Str, at: Int) -> Int {
  proved require 0 <= at < value.size
  claim result == separator_at(value, separator, at) and 0 <= result <= value.size - at

  if separator != " " {
    return if value[at..].starts_with(separator) { separator.size } else { 0 }
  }

  if at > 0 and blanks.has(value[at - 1]) { 0 } else { value.skip(at, blanks) - at }
}

// The first separators of a value, up to `limit` of them.
fn first_gaps(value: [u8], separator: Str, limit: Int) -> List<Gap> {
  proved require limit >= 0
  claim result.size == min(limit, separators_in(value, separator, 0, value.size))
  claim every gap in result { is_separator(value, separator, gap) }
  claim every at in 0..min(result.size + 1, limit) {
    not has_separator(value, separator, start_of(result, at), end_of(result, at, value))
  }

  var gaps = List<Gap>(), at = 0
  while at < value.size and gaps.size < limit {
    invariant gaps.size + separators_in(value, separator, at, value.size)
      == separators_in(value, separator, 0, value.size)

    invariant every passed in start_of(gaps, gaps.size)..at {
      separator_at(value, separator, passed) == 0
    }

    size = separator_size(value, separator, at)
    if size > 0 { gaps.push(Gap { start: at, end: at + size }) }
    at += max(size, 1)
  }

  gaps
}

// The last separators of a value, up to `limit` of them. They're returned in their own order.
fn last_gaps(value: [u8], separator: Str, limit: Int) -> List<Gap> {
  proved require limit >= 0
  claim result.size == min(limit, separators_in(value, separator, 0, value.size))
  claim every gap in result { is_separator(value, separator, gap) }
  claim every at in 1..=result.size {
    not has_separator(value, separator, start_of(result, at), end_of(result, at, value))
  }

  var gaps = List<Gap>(), at = value.size, end = value.size
  while at > 0 and gaps.size < limit {
    invariant 0 <= at <= end <= value.size and end == end_of(gaps, 0, value) and gaps.size <= limit
    invariant gaps.size + separators_in(value, separator, 0, end)
      == separators_in(value, separator, 0, value.size)

    at -= 1
    size = separator_size(value, separator, at)
    if 0 < size <= end - at {
      proof counted_from_last(value, separator, 0, at, end)
      gaps.insert(0, Gap { start: at, end: at + size })
      end = at
    }
  }

  prove if at == 0 { separators_in(value, separator, 0, end) == 0 } by {
    none_counted(value, separator, 0, end)
  }

  gaps
}

// The gaps are in order.
fn parts_around(value: Str, gaps: [Gap]) -> List<Text> {
  claim joins_up(result, gaps, value)

  List.filled_by(gaps.size + 1, at => {
    start = gaps.get(at - 1)?.end else 0
    end = gaps.get(at)?.start else value.size
    copy value[start..end]
  })
}
