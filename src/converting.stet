// Gives one value a new unit.

import ./changes { Conversion }
import ./scaling { Number }

// Why a value can't be converted.
pub type Misfit =
  | not_a_number
  | needs_rounding
  | resembles_exception(Text)  // it's the same number as that one, but is written another way
  | becomes_exception(Text)

pub fn converted(value: Str, conversion: Conversion) -> Text {
  if conversion.exceptions.has(value) { return value }
  number = Number.read(value) else fail Misfit.not_a_number

  // We can't tell whether her program takes -1.0 for the -1 that means "never".
  if equal_exception(number, conversion.exceptions) is some(exception) {
    fail Misfit.resembles_exception(exception)
  }

  scaled = number.scaled(conversion.factor) else fail Misfit.needs_rounding
  written = scaled.written()
  if conversion.is_whole and written.has('.') { fail Misfit.needs_rounding }
  if equal_exception(scaled, conversion.exceptions) is some(exception) {
    fail Misfit.becomes_exception(exception)
  }

  written
}

fn equal_exception(number: Number, exceptions: [Text]) -> Text? {
  for exception in exceptions {
    if Number.read(exception) is some(special) and special.equals(number) { return exception }
  }

  none
}
