fn shown(value: Str, separator: Str, count: Int, cuts: Cuts) -> Text? {
  cut(value, separator, count, cuts)?.parts.join("|")
}

test shown {
  "a:b", ":", 2, :all       => "a|b"
  ":", ":", 2, :all         => "|"
  "a", ":", 2, :all         => none
  "", ":", 2, :last         => none
  "a:b", ":", 3, :first     => none
  "a:b:c", ":", 2, :all     => none
  "a:b:c:d", ":", 3, :first => "a|b|c:d"
  "a:b:c:d", ":", 3, :last  => "a:b|c|d"
  "[::1]:80", ":", 2, :last => "[::1]|80"
  "a:::b", "::", 2, :last   => "a:|b"
  "a:::b", "::", 2, :first  => "a|:b"
  "a:::b", "::", 2, :all    => "a|:b"
  "a \tb", " ", 2, :all     => "a|b"
  " a  ", " ", 3, :all      => "|a|"
  "a  b", " ", 3, :last     => none
  "a    b", "  ", 3, :all   => "a||b"
  "a\t\tb", "\t", 3, :all   => "a||b"
  "80×24", "×", 2, :all     => "80|24"
}
