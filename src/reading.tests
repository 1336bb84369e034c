import ./document { Ending }
import ./layout

fn entries(text: Str) -> List<Entry> {
  parse(text).sections.flat_map(section => {
    section.items.filter_map(item => if item is :entry(entry) { entry } else { none })
  })
}

test "a key owns the comments right above it, and those that go on from beside it" {
  [a, b] = entries("# loose\n\n# one\n; two\na = 1 # three\n      # four\n# five\nb = 2\n  # loose")
    else panic("there are two entries")
  expect a.above.map(line => line.text) == ["# one", "; two"]
  expect a.below.map(line => line.text) == ["      # four"]
  expect b.above.map(line => line.text) == ["# five"]
  expect b.below.is_empty()
}

test "values are found by section and key" {
  expect parse("\u{feff}a = 1\r\n[s]\r\na = '2'\r\n[t]\r\n[s]\r\nb = 3").values() == Map.of_pairs([
    (Name { key: "a" }, [:text("1")]),
    (Name { section: "s", key: "a" }, [:text("2")]),
    (Name { section: "s", key: "b" }, [:text("3")]),
  ])
}

test "the stamp gives the release, and belongs to no key" {
  expect parse("a = 1\n").release is none
  expect parse(" ;settings-release:  2.0 \na = 1\n").release == "2.0"
  expect entries("# settings-release: 2.0\na = 1\n")[0].above.is_empty()
}

expect parse("a = 1\nflag\n") fails Unreadable { line_number: 2, .. }
expect parse("# settings-release: 1\n# settings-release: 1") fails Unreadable { line_number: 2, .. }

expect parse("[s]\na = 1\n[t]\n[s]\na = 1") fails Unreadable {
  line_number: 5,
  problem: "[s] a is already set on line 2. If your program takes repeats, put `allow repeats` at the top of the list of changes",
}

type Shape = blank | spaces | comment | indented_comment | header | plain | commented

fn Shape.line(self, number: Int) -> Text {
  match self {
    :blank => ""
    :spaces => " \t"
    :comment => "# {number}"
    :indented_comment => "   ;{number} "
    :header => "[ s ] # {number}"
    :plain => "k{number}='v' "
    :commented => " k{number} = v # {number}"
  }
}

test "a file is written back byte for byte" (lines: List<(Shape, Ending)>) {
  var text: Text = each("", byte_order_mark)
  for number, (shape, ending) in lines { text.add(shape.line(number) + ending.spelling) }
  text.add(each("", "last = 1", "# last", " "))
  expect layout.render(parse(text)) == text
}

test "any text is refused or written back" (text: Text) {
  file = parse(text) catch _ { return }
  expect layout.render(file) == text
}
