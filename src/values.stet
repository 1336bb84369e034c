// What a settings file says, apart from how it's written.

import ./syntax { KeyName, SectionName }

// The section is empty for a key that comes before the first header.
pub data Name { section: SectionName = "", key: KeyName }

pub Name is Shown {
  fn text(self) -> Text {
    if @section.is_empty() { @key } else { "[{@section}] {@key}" }
  }
}

// Whether two keys differ at most in ASCII case, and in `-` for `_`.
pub spec fn are_alike(one: [u8], other: [u8]) -> Bool {
  one.size == other.size and every at in 0..one.size {
    one[at].lower_ascii() == other[at].lower_ascii()
      or (one[at] is '-' | '_' and other[at] is '-' | '_')
  }
}

pub type Value =
  | text(Text)
  | flag               // the key is set, but has no value
  | lines(List<Text>)  // a continued value's lines, without the blanks around each

// The settings that a file sets, each with all its values in file order. Any other has its
// release's default.
pub type Values = Map<Name, List<Value>>

pub data Setting { name: Name, values: List<Value> }

// One of a setting's values. Only a repeated key has more than one.
pub data Occurrence { name: Name, index: Int = 0, value: Value }

pub fn Setting.occurrence(self, index: Int) -> Occurrence {
  Occurrence { name: @name, index, value: @values[index] }
}

pub Occurrence is Shown {
  fn text(self) -> Text {
    match @value {
      :text(text) => "{@name} = {syntax.shown_value(text)}"
      :flag => "{@name}"
      :lines(lines) => "{@name} = {syntax.trim(lines.join(" ⏎ "))}"
    }
  }
}
