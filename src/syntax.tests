fn assignment(line: Str) -> Assignment {
  some(:assignment(read)) = read_line(line) else panic("not an assignment")
  read
}

fn value_and_comment(line: Str) -> (Text, Text) {
  read = assignment(line)
  (read.value, trim(read.tail))
}

test value_and_comment {
  "a=1"                   => ("1", "")
  "  a b\t=  two words  " => ("two words", "")
  "a = 1 # one"           => ("1", "# one")
  "a = 1\t;one"           => ("1", ";one")
  "a = x#y;z"             => ("x#y;z", "")
  "a = #ff0000 # red"     => ("#ff0000", "# red")
  "a = # nothing"         => ("", "# nothing")
  "a ="                   => ("", "")
  "a = b = c"             => ("b = c", "")
  `a = " x # y " # z`     => (" x # y ", "# z")
  `a = 'say "é"'`         => (`say "é"`, "")
  `a = "x" "y"`           => (`"x" "y"`, "")
  `a = "open`             => (`"open`, "")
  `a = "open # x`         => (`"open`, "# x")
  "a = 'n roll # it's"    => ("'n roll", "# it's")
  `a = "x # y", "z" # c`  => (`"x # y", "z"`, "# c")
  "a = ;"                 => ("", ";")
}

expect read_line(" \t") == :blank
expect read_line("  ; a = 1") == :comment

expect read_line(" [ a.b c ] # d")
  == :header(Header { opening: " [ ", name: "a.b c", closing: " ]", tail: " # d" })

test "lines of other formats are refused" {
  expect read_line(each("flag", "= 1", "url: x?a=b", "[a", "[]", "[a] b", "# a\rb = 1")) is none
}

fn rewritten(line: Str, value: Str) -> Text? { assignment(line).with_value(value)?.line() }

test rewritten {
  "a=1 # c", "2"    => "a=2 # c"
  "a = '1'", "2"    => "a = '2'"
  "a = 1", "x # y"  => `a = "x # y"`
  "a = 1", " x"     => `a = " x"`
  `a = "1"`, `x" #` => `a = 'x" #'`
  "a = 1 #c", ""    => `a = "" #c`
  "a = 1", `"' #`   => none
}

expect assignment("ab    = 1").with_key("abcd").line() == "abcd  = 1"
expect assignment("ab  = 1").with_key("abcdef").line() == "abcdef = 1"
expect assignment("abcd = 1").with_key("ab").line() == "ab = 1"

table Piece    | spelling: Str {
  word         | "é"
  space        | " "
  tab          | "\t"
  equals       | "="
  hash         | "#"
  semicolon    | ";"
  double_quote | "\""
  single_quote | "'"
  open         | "["
  close        | "]"
}

test "a line's pieces join up to what was read" (pieces: List<Piece>) {
  line = each("", "a =", "[a") + spelled(pieces)
  match read_line(line, Dialect { is_literal: each(false, true) }) {
    some(:assignment(read)) => expect read.line() == line
    some(:header(read)) => expect read.line() == line
    else => {}
  }
}

test "a literal value is written with no added quotes, if it has no blanks around it" (
  pieces: List<Piece>,
) {
  value = spelled(pieces)
  line = Assignment { key: "a", value: "" }.with_value(value, Dialect { is_literal: true })?.line()
  expect line == if value == value.trim() { "a = {value}" } else { none }
}

// The words of a value. One that's in quotes may hold anything but its own quote.
type Word =
  | plain
  | apostrophe
  | inches
  | with_mark
  | quoted(List<Piece>, is_double: Bool, is_option: Bool, has_comma: Bool)

fn spelled(pieces: [Piece]) -> Text { pieces.map(piece => piece.spelling).join("") }

fn Word.spelled(self) -> Text {
  match self {
    :plain => "x"
    :apostrophe => "é's"
    :inches => `15"`
    :with_mark => "x#y"
    :quoted(pieces, is_double, is_option, has_comma) => {
      quote = if is_double { `"` } else { "'" }
      phrase = "{quote}{spelled(pieces).replace(quote, "")}{quote}"
      "{if is_option { "--to=" } else { "" }}{phrase}{if has_comma { "," } else { "" }}"
    }
  }
}

test "a value of several words and its comment are read as she wrote them" (
  first: Word,
  second: Word,
  others: List<Word>,
  remark: List<Piece>,
) {
  value = ([first, second] + others).map(word => word.spelled()).join(" ")
  comment = each("", "#{spelled(remark)}", "; {spelled(remark)}")
  expect value_and_comment("a = {value} {comment}") == (value, trim(comment))
}

test "only a letter or a digit outside a quote keeps it from making a phrase, in any script" {
  letters: List<Str> = ["x", "7", "é", "e\u{301}", "ж", "字", "की", "٣", "𐐀"]
  signs: List<Str> = ["_", ":", "×", "«", "—", "，", "€", "\u{a0}", "🙂"]
  neighbor = (letters + signs)[each(0..letters.size + signs.size)]
  value = each("1 {neighbor}'a ; b'", "1 'a ; b'{neighbor}")
  is_phrase = signs.has(neighbor)
  expect phrases_in(value).size == if is_phrase { 1 } else { 0 }
  expect (assignment("k = {value}").value == value) == is_phrase
}
