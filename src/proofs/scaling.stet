// The lemmas behind the claims on reading, scaling and writing a number.

part of scaling

proof fn same_power(n: Int) { claim big.power(10, n) == 10.power(n) }

proof fn digits_are_chars(digits: [u8]) {
  require every c in digits { '0' <= c <= '9' }
  claim digits.char_count() == digits.size

  if digits.size > 0 { digits_are_chars(digits[..digits.size - 1]) }
}

proof fn leading_zeros(count: Int, digits: [u8]) {
  claim value_of_digits(repeated_byte('0', count) + digits, 10) == value_of_digits(digits, 10)
  decreases (digits.size, max(count, 0))

  if digits.size > 0 {
    leading_zeros(count, digits[..digits.size - 1])
  } else if count > 0 {
    leading_zeros(count - 1, digits)
  }
}

proof fn trailing_zeros(digits: [u8], end: Int) {
  require 0 <= end <= digits.size, every i in end..digits.size { digits[i] == '0' }
  claim value_of_digits(digits, 10)
    == value_of_digits(digits[..end], 10) * 10.power(digits.size - end)

  if end < digits.size { trailing_zeros(digits[..digits.size - 1], end) }
}

// More zeros after the point change neither what a number is worth nor whether it's whole.
proof fn more_places(units: Int, places: Int, zeros: Int) {
  require units >= 0, places >= 0, zeros >= 0, places == 0 or units % 10 != 0
  claim units * 10.power(places + zeros) == units * 10.power(zeros) * 10.power(places)
  claim (units * 10.power(zeros) % 10.power(places + zeros) == 0) == (places == 0)
}

// If a quotient's digits haven't ended after as many places as the divisor has bits, they never do.
proof fn never_ends(after: Amount, before: Amount, times: Int, divisor: Int, places: Int) {
  require times >= 0, places >= 0, 1 <= divisor < big.power(2, places + 1)
  require before.units.abs() * times * 10.power(places) % divisor != 0
  claim not is_scaled(after, before, times, divisor)

  if is_scaled(after, before, times, divisor) {
    sign = if before.units < 0 { -1 } else { 1 }
    quotient = sign * after.units * 10.power(before.places)
    dividend = before.units.abs() * times
    ends_soon(dividend, divisor, after.places, quotient, places)
  }
}

proof fn ends_soon(dividend: Int, divisor: Int, far: Int, quotient: Int, near: Int) {
  require dividend >= 0, near >= 0, 1 <= divisor < big.power(2, near + 1)
  require dividend * 10.power(far) == quotient * divisor
  claim dividend * 10.power(near) % divisor == 0
  decreases (near, max(far, 0))

  if far <= 0 {
    // The dividend is a multiple of the divisor already.
    index_splits(quotient * 10.power(near), 0, divisor)
  } else if divisor % 2 == 0 or divisor % 5 == 0 {
    // One place cancels this factor, which at least halves the divisor.
    shared = if divisor % 2 == 0 { 2 } else { 5 }
    smaller = divisor / shared
    larger = dividend * (10 / shared)
    ends_soon(larger, smaller, far - 1, quotient, near - 1)
  } else {
    // The divisor shares no factor with 10, so the last place didn't help.
    tens_stay_in_the_quotient(quotient, divisor, dividend * 10.power(far - 1))
    ends_soon(dividend, divisor, far - 1, quotient / 10, near)
  }
}

proof fn tens_stay_in_the_quotient(quotient: Int, divisor: Int, tens: Int) {
  require tens >= 0,
    divisor >= 1,
    divisor % 2 != 0,
    divisor % 5 != 0,
    quotient * divisor == 10 * tens
  claim quotient / 10 * divisor == tens

  prove quotient >= 0
  prove quotient * divisor == 10 * (quotient * (divisor / 10)) + quotient * (divisor % 10)
  prove quotient % 10 == 0 by { cases divisor % 10 }
}
