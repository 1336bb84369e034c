fn scaled_text(text: Str, times: u64, divided_by: u64) -> Text? {
  factor = Factor { times: Nat.from_u64(times), divided_by: Nat.from_u64(divided_by) }
  number = try Number.read(text)
  number.scaled(factor)?.written()
}

test scaled_text {
  "5", 60, 1                      => "300"
  "+1.50", 60, 1                  => "90"
  "0.1", 3, 1                     => "0.3"
  "-1500", 1, 1000                => "-1.5"
  "-0.0", 7, 3                    => "0"
  "010", 1, 1                     => "10"
  "1", 1, 1024                    => "0.0009765625"
  "90", 1, 60                     => "1.5"
  "100", 1, 60                    => none
  "99999999999999999999", 1024, 1 => "102399999999999999998976"
}

test "only plain decimals are numbers" {
  bad = each("", "-", ".5", "5.", "1.2.3", "1e3", "5s", "0x10", "1,000", " 5", "--5", "-+5", "1.-5")
  expect Number.read(bad) is none
}

type Positive = u32 where it >= 1

test "converting to a smaller unit and back gives the same number" (
  whole: Int,
  fraction: Positive,
  factor: Positive,
) {
  text = each("{whole}", "{whole}.0{fraction}".trim_end_chars("0"))
  smaller = scaled_text(text, factor, 1) else panic("multiplying is always exact")
  expect scaled_text(smaller, 1, factor) == text
}

test "a quotient is found whenever its digits end" (number: u16, divisor: u8) {
  if divisor == 0 { return }

  // No byte has more than seven 2s or 5s.
  ends = Int(number) * 10_000_000 % divisor == 0
  expect (scaled_text("{number}", 1, divisor) is not none) == ends
}
