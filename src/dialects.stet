// What a program's settings files may hold, beyond one `key = value` line for each key.

pub data Dialect {
  has_repeats: Bool = false,
  has_flags: Bool = false,
  has_includes: Bool = false,
  is_literal: Bool = false,  // whether a value has no quotes around it, and no comment beside it
  continuation: Continuation? = none,
}

// How a value goes on over further lines.
pub type Continuation = backslash | indent
