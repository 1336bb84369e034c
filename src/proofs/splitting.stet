// The lemmas behind the claims on cutting a value.

part of splitting

proof fn none_skipped(value: [u8], separator: [u8], start: Int, next: Int, end: Int) {
  require start <= next, every at in start..next { not fits_at(value, separator, at, end) }
  claim separators_in(value, separator, start, end) == separators_in(value, separator, next, end)
  decreases next - start

  if start < next { none_skipped(value, separator, start + 1, next, end) }
}

// Taking the last separator first finds as many as taking the first does, even if some overlap.
proof fn counted_from_last(value: [u8], separator: [u8], start: Int, last: Int, end: Int) {
  require start <= last, fits_at(value, separator, last, end)
  require not has_separator(value, separator, last + 1, end)
  claim separators_in(value, separator, start, end)
    == separators_in(value, separator, start, last) + 1
  decreases last - start

  next = start
    + if fits_at(value, separator, start, end) { separator_at(value, separator, start) } else { 1 }
  if next <= last {
    counted_from_last(value, separator, next, last, end)
  } else {
    none_skipped(value, separator, next, end, end)
    none_skipped(value, separator, start, last, last)
  }
}
