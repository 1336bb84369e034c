// Cuts one value into several.

part proofs/splitting

import ./syntax { Phrase, blanks }

// Which separators to cut at. With `all`, there have to be just enough of them.
pub type Cuts = all | first | last

// Where a separator that's cut at lies in its value.
pub data Gap { start: Int, end: Int }

// A value's parts, and the gap between each two.
pub data Pieces { parts: List<Str>, gaps: List<Gap> }

// The size of the separator that starts here, or 0 if none does. One space stands for any whole run
// of blanks, and no other claim has to know that.
spec fn separator_at(value: [u8], separator: [u8], at: Int) -> Int {
  if separator == " " {
    return if is_blank_at(value, at - 1) { 0 } else { blanks_from(value, at) }
  }

  if appears_at(value, separator, at) { separator.size } else { 0 }
}

spec fn is_blank_at(text: [u8], at: Int) -> Bool { 0 <= at < text.size and text[at] is ' ' | '\t' }

spec fn blanks_from(text: [u8], start: Int) -> Int {
  decreases text.size - start
  claim result >= 0 and not is_blank_at(text, start + result)
  claim every at in start..start + result { is_blank_at(text, at) }

  if is_blank_at(text, start) { 1 + blanks_from(text, start + 1) } else { 0 }
}

// Whether a separator starts at `at`, and is over by `end`.
spec fn fits_at(value: [u8], separator: [u8], at: Int, end: Int) -> Bool {
  0 < separator_at(value, separator, at) <= end - at
}

// How many separators a stretch of a value has, where no two overlap.
spec fn separators_in(value: [u8], separator: [u8], start: Int, end: Int) -> Int {
  decreases end - start
  claim result >= 0

  if start >= end { return 0 }
  if not fits_at(value, separator, start, end) {
    return separators_in(value, separator, start + 1, end)
  }

  1 + separators_in(value, separator, start + separator_at(value, separator, start), end)
}

// Whether a value has the right number of separators to make `count` parts.
spec fn has_shape(value: [u8], separator: [u8], count: Int, cuts: Cuts) -> Bool {
  found = separators_in(value, separator, 0, value.size)
  if cuts is :all { found == count - 1 } else { found >= count - 1 }
}

spec fn has_separator(value: [u8], separator: [u8], start: Int, end: Int) -> Bool {
  any at in start..end { fits_at(value, separator, at, end) }
}

spec fn is_separator(value: [u8], separator: [u8], gap: Gap) -> Bool {
  0 <= gap.start < gap.end <= value.size
    and gap.end - gap.start == separator_at(value, separator, gap.start)
}

// Where a part starts and ends, which is at the gaps on each side of it.
spec fn start_of(gaps: [Gap], at: Int) -> Int {
  if 1 <= at <= gaps.size { gaps[at - 1].end } else { 0 }
}

spec fn end_of(gaps: [Gap], at: Int, value: [u8]) -> Int {
  if 0 <= at < gaps.size { gaps[at].start } else { value.size }
}

// Whether the parts and the gaps, taken in turn, make up the whole value.
spec fn joins_up(parts: [Str], gaps: [Gap], value: [u8]) -> Bool {
  parts.size == gaps.size + 1 and every at, part in parts {
    0 <= start_of(gaps, at) <= end_of(gaps, at, value) <= value.size
      and part == value[start_of(gaps, at)..end_of(gaps, at, value)]
  }
}

// Extra separators stay in the last part with `first`, and in the first part with `last`.
spec fn takes_extras(at: Int, count: Int, cuts: Cuts) -> Bool {
  (cuts is :first and at == count - 1) or (cuts is :last and at == 0)
}

// Returns exactly `count` parts, or none if the value doesn't have that shape.
pub fn cut(value: Str, separator: Str, count: Int, cuts: Cuts) -> Pieces? {
  require count >= 1, not separator.is_empty()
  claim (result is not none) == has_shape(value, separator, count, cuts)
  claim if result is some(pieces) {
    pieces.parts.size == count
      and joins_up(pieces.parts, pieces.gaps, value)
      and every gap in pieces.gaps { is_separator(value, separator, gap) }
  }

  claim if result is some(pieces) {
    every at in 0..count {
      if has_separator(
        value,
        separator,
        start_of(pieces.gaps, at),
        end_of(pieces.gaps, at, value),
      ) {
        takes_extras(at, count, cuts)
      }
    }
  }

  gaps = match cuts {
    :all => first_gaps(value, separator, count)  // This finds one too many, if the value has it.
    :first => first_gaps(value, separator, count - 1)
    :last => last_gaps(value, separator, count - 1)
  }

  if gaps.size != count - 1 { return none }
  Pieces { parts: parts_around(value, gaps), gaps }
}

// Whether a gap lies wholly between the quotes of a phrase.
pub fn Gap.is_within(self, phrase: Phrase) -> Bool {
  phrase.opening < @start and @end <= phrase.closing
}

// The nearest separator that's after `previous`, or before it when going backward. With none, the
// search starts at that end of the value. No other code knows what a separator of one space means.
fn next_gap(value: [u8], separator: Str, previous: Gap?, is_backward: Bool) -> Gap? {
  proved require not separator.is_empty()
  proved require if previous is some(gap) { is_separator(value, separator, gap) }
  spec from = if is_backward { 0 } else { previous?.end else 0 }
  spec to = if is_backward { previous?.start else value.size } else { value.size }
  claim if result is some(gap) {
    is_separator(value, separator, gap)
      and from <= gap.start
      and gap.end <= to
      and every at in from..to {
        if fits_at(value, separator, at, to) {
          if is_backward { at <= gap.start } else { at >= gap.start }
        }
      }
  } else {
    not has_separator(value, separator, from, to)
  }

  start = if is_backward { 0 } else { previous?.end else 0 }
  rest = if is_backward { value[..previous?.start else value.size] } else { value[start..] }
  if separator == " " {
    blank = start
      + try if is_backward {
        rest.find_last_where(byte => blanks.has(byte))
      } else {
        rest.find_in(blanks)
      }

    return Gap { start: value[..blank].trim_end_chars(blanks).size, end: value.skip(blank, blanks) }
  }

  at = start
    + try if is_backward { rest.find_last_bytes(separator) } else { rest.find_bytes(separator) }
  Gap { start: at, end: at + separator.size }
}

// The first separators of a value, up to `limit` of them.
fn first_gaps(value: [u8], separator: Str, limit: Int) -> List<Gap> {
  proved require limit >= 0, not separator.is_empty()
  claim result.size == min(limit, separators_in(value, separator, 0, value.size))
  claim every gap in result { is_separator(value, separator, gap) }
  claim every at in 0..min(result.size + 1, limit) {
    not has_separator(value, separator, start_of(result, at), end_of(result, at, value))
  }

  var gaps = List<Gap>()
  while gaps.size < limit
      and next_gap(value, separator, gaps.last(), is_backward: false) is some(gap) {
    invariant every found in gaps { is_separator(value, separator, found) }
    invariant gaps.size + separators_in(value, separator, start_of(gaps, gaps.size), value.size)
      == separators_in(value, separator, 0, value.size)

    proof none_skipped(value, separator, start_of(gaps, gaps.size), gap.start, value.size)
    gaps.push(gap)
  }

  prove if gaps.size < limit {
    separators_in(value, separator, start_of(gaps, gaps.size), value.size) == 0
  } by {
    none_skipped(value, separator, start_of(gaps, gaps.size), value.size, value.size)
  }

  gaps
}

// The last separators of a value, up to `limit` of them. They're returned in their own order.
fn last_gaps(value: [u8], separator: Str, limit: Int) -> List<Gap> {
  proved require limit >= 0, not separator.is_empty()
  claim result.size == min(limit, separators_in(value, separator, 0, value.size))
  claim every gap in result { is_separator(value, separator, gap) }
  claim every at in 1..=result.size {
    not has_separator(value, separator, start_of(result, at), end_of(result, at, value))
  }

  var gaps = List<Gap>()
  while gaps.size < limit
      and next_gap(value, separator, gaps.first(), is_backward: true) is some(gap) {
    invariant gaps.size + separators_in(value, separator, 0, end_of(gaps, 0, value))
      == separators_in(value, separator, 0, value.size)

    proof counted_from_last(value, separator, 0, gap.start, end_of(gaps, 0, value))
    gaps.insert(0, gap)
  }

  prove if gaps.size < limit {
    separators_in(value, separator, 0, end_of(gaps, 0, value)) == 0
  } by {
    none_skipped(value, separator, 0, end_of(gaps, 0, value), end_of(gaps, 0, value))
  }

  gaps
}

// The gaps are in order.
fn parts_around(value: Str, gaps: [Gap]) -> List<Str> {
  claim joins_up(result, gaps, value)

  List.filled_by(gaps.size + 1, at => {
    start = gaps.get(at - 1)?.end else 0
    end = gaps.get(at)?.start else value.size
    value[start..end]
  })
}
