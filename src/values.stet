// What a settings file says, apart from how it's written.

import ./syntax { KeyName, SectionName }

// The section is empty for a key that comes before the first header.
pub data Name { section: SectionName = "", key: KeyName }

pub Name is Shown {
  fn text(self) -> Text {
    if @section.is_empty() { @key } else { "[{@section}] {@key}" }
  }
}

pub type Value =
  | text(Text)
  | flag               // the key is set, but has no value
  | lines(List<Text>)  // a continued value's lines, without the blanks around each

// The settings that a file sets, each with all its values in file order. Any other has its
// release's default.
pub type Values = Map<Name, List<Value>>
