// Why the text can't be edited to match a change that suits its values. report.stet words these.

import ./values { Name, Occurrence }

// The line is one of the text that was being edited. An old default has none.
pub data Stop { reason: Reason, line_number: Int? }

pub type Reason =
  | unwritable(Occurrence)  // no way of quoting the value would read back as that value
  | false_stamp  // the comment beside this line would be the stamp on a line of its own
  | stamp_in_value  // this line of a continued value would be the stamp once commented out
  | false_include(Name)  // the key's line would be read as an include line
  | blocked(Name)  // the key can't reach its section without passing this include line
  | parted(replacement: Name)  // an include line stands between an old key and its replacement
  | swallowed  // this line would continue the value of a shallower key above it
