// Cuts one value into several.

// Which separators to cut at. With `all`, there have to be just enough of them.
pub type Cuts = all | first | last

pub spec fn joined(parts: [Text], separator: Str) -> [u8] {
  if parts.size == 0 { return [] }
  if parts.size == 1 { return parts[0] }
  parts[0] + separator + joined(parts[1..], separator)
}

// Returns exactly `count` parts, or none if the value doesn't have that shape.
pub fn cut(value: Str, separator: Str, count: Int, cuts: Cuts) -> List<Text>? {
  require count >= 1
  claim if result is some(parts) { parts.size == count and joined(parts, separator) == value }

  if count == 1 {
    return if cuts is :all and value.contains(separator) { none } else { [value] }
  }

  if cuts is :last {
    (rest, some(part)) = value.cut_last_text(separator) else return none
    var parts = try cut(rest, separator, count - 1, cuts)
    proof joined_with_one_more(parts, part, separator)
    parts.push(part)
    return parts
  }

  (part, some(rest)) = value.cut_text(separator) else return none
  var parts = try cut(rest, separator, count - 1, cuts)
  parts.insert(0, part)
  parts
}

proof fn joined_with_one_more(parts: [Text], part: Text, separator: Str) {
  require parts.size >= 1
  claim joined(parts + [part], separator) == joined(parts, separator) + separator + part

  if parts.size > 1 { joined_with_one_more(parts[1..], part, separator) }
}
