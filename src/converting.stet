// Gives one value a new unit.

import ./amounts { Amount, amount, is_same, is_scaled, is_whole }
import ./changes { Conversion }
import ./scaling { Factor, Number }

// Why a value can't be converted.
pub type Misfit =
  | not_a_number
  | needs_rounding
  | resembles_exception(Text)  // it's the same number as that one, but is written another way
  | becomes_exception(Text)

spec fn is_same_number(one: [u8], other: [u8]) -> Bool {
  amount(one) is some(a) and amount(other) is some(b) and is_same(a, b)
}

// Whether her program might take a value for a special one, by its text or by its number.
spec fn may_be_special(value: [u8], exceptions: [Text]) -> Bool {
  any exception in exceptions { exception == value or is_same_number(exception, value) }
}

// Whether `value`, in the old unit, is exactly `answer` in the new one.
spec fn comes_to(value: [u8], factor: Factor, answer: Amount) -> Bool {
  amount(value) is some(before)
    and is_scaled(answer, before, factor.times.value(), factor.divided_by.value())
}

pub fn converted(value: Str, conversion: Conversion) -> Text {
  // A special value stays as it is, and any other comes out exactly.
  claim if conversion.exceptions.has(value) {
    succeeds and result == value
  } else if succeeds {
    amount(result) is some(answer)
      and comes_to(value, conversion.factor, answer)
      and not (conversion.is_whole and result.has('.'))
  }

  // A limit never turns into "no limit", nor "no limit" into a limit.
  claim if succeeds
      and (may_be_special(value, conversion.exceptions)
        or may_be_special(result, conversion.exceptions)) {
    result == value and conversion.exceptions.has(value)
  }

  // Each reason for stopping is true.
  claim if fails :not_a_number { amount(value) is none }
  claim if fails :needs_rounding {
    every answer: Amount {
      if comes_to(value, conversion.factor, answer) { conversion.is_whole and not is_whole(answer) }
    }
  }

  claim if fails :resembles_exception(special) {
    conversion.exceptions.has(special) and is_same_number(special, value)
  }

  claim if fails :becomes_exception(special) {
    conversion.exceptions.has(special)
      and amount(special) is some(answer)
      and comes_to(value, conversion.factor, answer)
  }

  if conversion.exceptions.has(value) { return value }
  number = Number.read(value) else fail Misfit.not_a_number

  // We can't tell whether her program takes -1.0 for the -1 that means "never".
  if equal_exception(number, conversion.exceptions) is some(exception) {
    fail Misfit.resembles_exception(exception)
  }

  scaled = number.scaled(conversion.factor) else fail Misfit.needs_rounding
  written = scaled.written()
  spec times = conversion.factor.times.value()
  spec divided_by = conversion.factor.divided_by.value()
  prove every answer: Amount {
    comes_to(value, conversion.factor, answer) == is_same(answer, scaled.worth())
  } by {
    amounts.one_answer(scaled.worth(), answer, number.worth(), times, divided_by)
  }

  prove every answer: Amount {
    if is_same(answer, scaled.worth()) and is_whole(answer) { is_whole(scaled.worth()) }
  } by {
    amounts.stays_whole(answer, scaled.worth())
  }

  if conversion.is_whole and written.has('.') { fail Misfit.needs_rounding }
  if equal_exception(scaled, conversion.exceptions) is some(exception) {
    fail Misfit.becomes_exception(exception)
  }

  written
}

fn equal_exception(number: Number, exceptions: [Text]) -> Text? {
  claim if result is some(found) {
    exceptions.has(found) and amount(found) is some(special) and is_same(special, number.worth())
  } else {
    every exception in exceptions {
      not (amount(exception) is some(special) and is_same(special, number.worth()))
    }
  }

  for exception in exceptions {
    if Number.read(exception) is some(special) and special.equals(number) { return exception }
  }

  none
}
