// What a settings file says, apart from how it's written.

import ./syntax

// Only names that a file can hold. Any other would be written one way and read back another.
pub type KeyName = Text where syntax.is_key(it)
pub type SectionName = Text where syntax.is_section_name(it)

// The section is empty for a key that comes before the first header.
pub data Name { section: SectionName = "", key: KeyName }

pub Name is Shown {
  fn text(self) -> Text {
    if @section.is_empty() { @key } else { "[{@section}] {@key}" }
  }
}

// The settings that a file sets. Any other has its release's default.
pub type Values = Map<Name, Text>
