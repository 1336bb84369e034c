// The lemmas behind the claims on cutting a value.

part of splitting

proof fn joined_with_one_more(parts: [Text], part: Text, separator: Str) {
  require parts.size >= 1
  claim joined(parts + [part], separator) == joined(parts, separator) + separator + part

  if parts.size > 1 { joined_with_one_more(parts[1..], part, separator) }
}

proof fn none_counted(value: [u8], separator: [u8]) {
  require separator.size > 0
  claim (separators_in(value, separator) > 0) == value.contains(separator)

  if value.size > 0 { none_counted(value[1..], separator) }
}

proof fn counted_from_first(value: [u8], separator: [u8], first: Int) {
  require separator.size > 0, appears_at(value, separator, first)
  require every at in 0..first { not appears_at(value, separator, at) }
  claim separators_in(value, separator)
    == 1 + separators_in(value[first + separator.size..], separator)

  if first > 0 { counted_from_first(value[1..], separator, first - 1) }
}

proof fn counted_from_last(value: [u8], separator: [u8], last: Int) {
  require separator.size > 0, appears_at(value, separator, last)
  require every at in last + 1..=value.size { not appears_at(value, separator, at) }
  claim separators_in(value, separator) == separators_in(value[..last], separator) + 1
  decreases value.size

  skipped = if appears_at(value, separator, 0) { separator.size } else { 1 }
  if skipped <= last {
    counted_from_last(value[skipped..], separator, last - skipped)
  } else {
    none_counted(value[skipped..], separator)
  }
}
