// Cuts one value into several.

// Which separators to cut at. With `all`, there have to be just enough of them.
pub type Cuts = all | first | last

// Returns exactly `count` parts, or none if the value doesn't have that shape.
pub fn cut(value: Str, separator: Str, count: Int, cuts: Cuts) -> List<Text>? {
  require count >= 1

  if count == 1 {
    return if cuts is :all and value.contains(separator) { none } else { [value] }
  }

  if cuts is :last {
    (rest, some(part)) = value.cut_last_text(separator) else return none
    var parts = try cut(rest, separator, count - 1, cuts)
    parts.push(part)
    return parts
  }

  (part, some(rest)) = value.cut_text(separator) else return none
  var parts = try cut(rest, separator, count - 1, cuts)
  parts.insert(0, part)
  parts
}
