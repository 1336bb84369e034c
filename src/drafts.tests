// Untidy files and lists of changes for tests to draw, with so few names that keys keep landing on
// each other.

import ./change_list
import ./changes { Release }
import ./dialects { Continuation, Dialect }
import ./values { Name }

pub type Group = red | blue
pub type Word = a | b
pub type Digit = Int where 1 <= it <= 2

pub table Margin | spelling: Str {
  flush          | ""
  one_space      | " "
  two_spaces     | "  "
  four_spaces    | "    "
  nine_spaces    | "         "
  tab            | "\t"
  two_tabs       | "\t\t"
  space_and_tab  | " \t"
}

pub data Slot { group: Group?, word: Word }

pub type Row =
  | blank
  | comment(Margin)
  | header(Group, has_comment: Bool)
  | setting(Word, Digit, second: Digit?, Margin, has_comment: Bool)

pub type Step =
  | rename(Slot, Slot)
  | move(Group)
  | split(Slot, Slot, Slot)
  | double(Slot, Slot)
  | new_default(Slot, Digit)
  | remove(Slot)

// What a drawn setting is made into, if the dialect has that.
pub type Form = plain | flag | continued(List<Among>, Margin, Looks)
pub type Among = blank | comment(Margin)

pub table Looks | spelling: Str {
  word          | "x # y"
  key           | "a=1"
  header        | "[red]"
}

// Which row each include line goes above, and its margin.
pub type Includes = List<(u8, Margin)> where it.size <= 4

pub type Rows = List<Row> where it.size <= 20
pub type Steps = List<Step> where it.size <= 6
pub type Drafts = List<(Row, Form)> where it.size <= 12

pub fn Slot.spelled(self) -> Text { "[{@group?.name else ""}] {@word.name}" }

pub fn Slot.name(self) -> Name { Name { section: @group?.name else "", key: @word.name } }

pub fn other(group: Group) -> Group {
  if group is :red { :blue } else { :red }
}

// A file of these rows, with as much of the rest as the dialect allows. Each comment has its row's
// number. Under `allow indent`, a row that's deeper than a key continues that one's value too.
pub fn written(
  rows: [Row],
  dialect: Dialect = Dialect {},
  forms: [Form] = [],
  includes: [(u8, Margin)] = [],
) -> Text {
  var text = "", slots = List<Slot>()
  var group: Group? = none
  for number, row in rows {
    for serial, (at, margin) in includes {
      if dialect.has_includes and Int(at) % rows.size == number {
        text.add("{margin.spelling}!include a={serial} ;x\n")
      }
    }

    comment = " # note {number}."
    match row {
      :blank => text.add("\n")
      :comment(margin) => text.add("{margin.spelling}{comment.trim()}\n")
      :header(next, has_comment) => {
        group = next
        text.add("[{next.name}]{if has_comment { comment } else { "" }}\n")
      }
      :setting(word, first, second, margin, has_comment) => {
        if not dialect.has_repeats and slots.has(Slot { group, word }) { continue }
        slots.push(Slot { group, word })
        value = if second is some(digit) { "{first}:{digit}" } else { "{first}" }
        tail = if has_comment { comment } else { "" }
        text.add(margin.spelling + word.name)
        text.add(match forms.get(number) else Form.plain {
          :flag if dialect.has_flags => "{tail}\n"
          :continued(among, deeper, looks) if dialect.continuation is some(continuation) => {
            (mark, lead) = if continuation is :backslash {
              ("\\", "")
            } else {
              ("", "{margin.spelling} ")
            }

            "={value}{mark}\n{lines_among(among, number, continuation)}"
              + "{lead}{deeper.spelling}{looks.spelling}\n"
          }
          else => "={value}{tail}\n"
        })
      }
    }
  }

  text
}

fn lines_among(lines: [Among], number: Int, continuation: Continuation) -> Text {
  var text = ""
  for at, among in lines {
    match among {
      :blank => if continuation is :indent { text.add("\n") }
      :comment(margin) => text.add("{margin.spelling}# note {number}-{at}.\n")
    }
  }

  text
}

pub fn Step.line(self) -> Text? {
  match self {
    :rename(from, to) if from != to => "rename {from.spelled()} to {to.spelled()}"
    :move(from) => "move [{from.name}] to [{other(from).name}]"
    :split(from, first, second) if first != second => {
      "split {from.spelled()} at : into {first.spelled()} and {second.spelled()}"
    }
    :double(from, to) => "convert {from.spelled()} into {to.spelled()} from pairs to socks times 2"
    :new_default(slot, digit) => "default {slot.spelled()} from {digit} to 9"
    :remove(slot) => "remove {slot.spelled()}"
    else => none
  }
}

// The steps that a list of changes can have.
pub fn playable(drawn: [Step]) -> List<Step> { drawn.filter(step => step.line() is not none) }

pub fn releases_of(steps: [Step]) -> List<Release> {
  var history = "release first\n"
  for number, line in steps.filter_map(step => step.line()) {
    history.add("release {number}\n{line}\n")
  }

  change_list.parse(history).releases
}
