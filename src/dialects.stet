// What a program's settings files may hold, beyond one `key = value` line for each key.

pub data Dialect {
  has_repeats: Bool = false,
  has_flags: Bool = false,
  has_includes: Bool = false,
  continuation: Continuation? = none,
}

// How a value goes on over further lines.
pub type Continuation = backslash | indent
