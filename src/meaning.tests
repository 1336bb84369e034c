import ./hazards
import ./helpers { change_of }
import ./reading

fn read(text: Str) -> Values { reading.parse(text).values() }

fn after(change: Str, text: Str) -> Values {
  var settings = Settings(read(text))
  hazards.apply_safely(edit settings, change_of(change))
  settings.by_name
}

fn setting(key: Str, value: Str) -> Setting {
  Setting { name: Name { key }, values: [:text(value)] }
}

test "a renamed key keeps its value" {
  expect after("rename a to [s] b", "a = 1\nb = 2") == read("b = 2\n[s]\nb = 1")
  expect after("rename a to b", "c = 1") == read("c = 1")
  expect after("rename a to b", "b = 1") == read("b = 1")
}

test "a key and its replacement merge only if they agree" {
  expect after("rename a to b", "a = 1\nb = '1'") == read("b = 1")
  expect after("rename a to b", "a = 1\nb = 2") fails Obstacle.conflict(
    setting("a", "1"),
    setting("b", "2"),
    [:text("1")],
  )
}

test "an old default is written down only where she relied on it" {
  expect after("default a from 1 to 2", "b = 5") == read("a = 1\nb = 5")
  text = each("a = 1", "a = 2", "a = 3", "a =")
  expect after("default a from 1 to 2", text) == read(text)
}

test "a moved section joins one that's there, if their keys agree" {
  expect after("move [s] to [t]", "a = 0\n[s]\na = 1\nb = 2\n[t]\nb = 2\nc = 3\n[s.u]\nd = 4")
    == read("a = 0\n[t]\na = 1\nb = 2\nc = 3\n[s.u]\nd = 4")
  expect after("move [s] to [t]", "[s]\na = 1\n[t]\na = 2") fails Obstacle.conflict(_, _, [
    :text("1"),
  ])
}

test "each part of a split value has to agree with a key that's already set" {
  split = "split a at , into b and c"
  expect after(split, "a = 1 , 2") == read("b = 1\nc = 2")
  expect after(split, "a = 1,2\nc = 2") == read("b = 1\nc = 2")
  expect after(split, "a = 1,2\nc = 3") fails Obstacle.conflict(
    setting("a", "1,2"),
    setting("c", "3"),
    [:text("2")],
  )
  expect after(split, "a = 1") fails Obstacle.wrong_shape(_, _)
  expect after("split a at first , into b and c", "a = 1,2,3") == read("b = 1\nc = 2,3")
  expect after("split a at , into b and a", "a = 1,2") == read("b = 1\na = 2")
}

test "a conversion is exact, or it stops" {
  convert = "convert a from s to min divided by 60"
  expect after(convert, "a = 90") == read("a = 1.5")
  expect after(convert, "a = 100") fails Obstacle.not_convertible(_, _, :needs_rounding)
  expect after(convert, "a = off") fails Obstacle.not_convertible(_, _, :not_a_number)
  expect after(convert + " whole", "a = 120.0") == read("a = 2")
  expect after(convert + " whole", "a = 90") fails Obstacle.not_convertible(_, _, :needs_rounding)
  special = each("a = -1", "a = off")
  expect after(convert + " except -1 and off", special) == read(special)
}

test "a replacement in the new unit is compared in that unit, and isn't converted" {
  convert = "convert a into b from s to ms times 1000"
  expect after(convert, "a = 2\nb = 2000") == read("b = 2000")
  expect after(convert, "b = 2000") == read("b = 2000")
  expect after(convert, "a = 2\nb = 2") fails Obstacle.conflict(
    setting("a", "2"),
    setting("b", "2"),
    [:text("2000")],
  )
}

expect after("remove a", "a = 1\n[s]\na = 2") == read("[s]\na = 2")

// A stretch of a value. A phrase has this many separators between its quotes.
type Field =
  | empty
  | plain
  | apostrophe
  | inches
  | phrase(Few, is_double: Bool, has_other_quote: Bool)

type Few = Int where 0 <= it <= 2
type Fields = List<Field> where it.size <= 5

// The text up to the next separator, and whether that separator is within a phrase.
data Scrap { text: Text, is_open: Bool = false }

fn Field.scraps(self) -> List<Scrap> {
  match self {
    :empty => [Scrap { text: "" }]
    :plain => [Scrap { text: "x" }]
    :apostrophe => [Scrap { text: "é's" }]
    :inches => [Scrap { text: `15"` }]
    :phrase(separators, is_double, has_other_quote) => {
      (quote, other) = if is_double { (`"`, "'") } else { ("'", `"`) }
      List.filled_by(separators + 1, at => {
        start = if at == 0 { quote } else { "" }
        end = if at == separators { quote } else { "" }
        inside = if has_other_quote { other } else { "" }
        Scrap { text: "{start}{inside}{end}", is_open: at < separators }
      })
    }
  }
}

test "a split stops exactly if a separator that it would cut at is within a phrase" (
  first: Field,
  others: Fields,
) {
  separator = each(":", " ", "->")
  cuts = each(splitting.Cuts.all, :first, :last)
  targets = ["b", "c", "d"][..each(2, 3)].map(key => Name { key })
  drawn = ([first] + others).flat_map(field => field.scraps())
  var scraps = List<Scrap>()
  for at, scrap in drawn {
    // Spaces in a row are one separator, so nothing lies between them.
    if separator == " " and scrap.text.is_empty() and 0 < at < drawn.size - 1 {
      scraps[scraps.size - 1].text.add(" ")
    } else {
      scraps.push(scrap)
    }
  }

  texts = scraps.map(scrap => scrap.text)
  source = setting("a", texts.join(separator)).occurrence(0)
  rule = Rule.split(Split { separator, cuts, targets })

  spare = scraps.size - targets.size
  if spare < 0 or (cuts is :all and spare > 0) {
    expect successors(source, rule) fails Obstacle.wrong_shape(_, _)
    return
  }

  // Each part ends with one of these scraps.
  skipped = if cuts is :last { spare } else { 0 }
  ends = List.filled_by(targets.size - 1, at => skipped + at) + [scraps.size - 1]
  if ends.any(end => scraps[end].is_open) {
    expect successors(source, rule) fails Obstacle.cuts_phrase(_, _)
    return
  }

  parts = List.filled_by(ends.size, at => {
    copy texts[if at == 0 { 0 } else { ends[at - 1] + 1 }..ends[at] + 1].join(separator).trim()
  })

  expect successors(source, rule).map(successor => successor.value)
    == parts.map(part => Value.text(part))
}

test "only a separator that's wholly between a phrase's own quotes stops a split" {
  colon = "split a at : into b and c"
  expect after(colon, `a = "host:80"`) == read("b = host\nc = 80")
  expect after(colon, `a = '"host:80"'`) fails Obstacle.cuts_phrase(_, _)
  expect after(colon, `a = "x":"y"`) == read(`b = '"x"'` + "\n" + `c = '"y"'`)
  expect after(colon, `a = "x:y`) == read(`b = "x` + "\nc = y")
  expect after(colon, `a = "x:y":z`) fails Obstacle.wrong_shape(_, _)
  separator = each(`"x`, `x"`, `"x"`)
  expect after("split a at '{separator}' into b and c", `a = 1 "x" 2`) succeeds
}

test "a phrase next to a sign that isn't ASCII is still a phrase" {
  expect after("split a at first × into b and c", `a = "2×4"×3`) fails Obstacle.cuts_phrase(_, _)
}

type Blank = space | tab
type Run = List<Blank> where 1 <= it.size <= 3
type Runs = List<Run> where it.size <= 5

test "a split at a space gives each key its words, however they're spaced" (runs: Runs) {
  cuts = each(splitting.Cuts.all, :first, :last)
  targets = ["b", "c", "d"][..each(2, 3)].map(key => Name { key })

  // Words are at the even places, with a run of blanks between each two.
  var pieces: List<Text> = ["é"]
  for at, run in runs {
    pieces.push(run.map(blank => if blank is :space { " " } else { "\t" }).join(""))
    pieces.push("w{at}")
  }

  source = setting("a", pieces.join("")).occurrence(0)
  rule = Rule.split(Split { separator: " ", cuts, targets })
  spare = runs.size + 1 - targets.size
  if spare < 0 or (cuts is :all and spare > 0) {
    expect successors(source, rule) fails Obstacle.wrong_shape(_, _)
    return
  }

  widest = if cuts is :last { 0 } else { targets.size - 1 }
  var start = 0
  for at, successor in successors(source, rule) {
    end = start + 1 + if at == widest { 2 * spare } else { 0 }
    expect successor.value == :text(pieces[start..end].join(""))
    start = end + 1
  }
}
