// The lemmas behind the claims on reading, scaling and writing a number.

part of scaling

proof fn same_power(n: Int) { claim big.power(10, n) == 10.power(n) }

proof fn digits_are_chars(digits: [u8]) {
  require every c in digits { '0' <= c <= '9' }
  claim digits.char_count() == digits.size

  if digits.size > 0 { digits_are_chars(digits[..digits.size - 1]) }
}

proof fn leading_zeros(count: Int, digits: [u8]) {
  claim value_of_digits(repeated_byte('0', count) + digits, 10) == value_of_digits(digits, 10)
  decreases (digits.size, max(count, 0))

  if digits.size > 0 {
    leading_zeros(count, digits[..digits.size - 1])
  } else if count > 0 {
    leading_zeros(count - 1, digits)
  }
}

proof fn trailing_zeros(digits: [u8], end: Int) {
  require 0 <= end <= digits.size, every i in end..digits.size { digits[i] == '0' }
  claim value_of_digits(digits, 10)
    == value_of_digits(digits[..end], 10) * 10.power(digits.size - end)

  if end < digits.size { trailing_zeros(digits[..digits.size - 1], end) }
}

// More zeros after the point change neither what a number is worth nor whether it's whole.
proof fn more_places(units: Int, places: Int, zeros: Int) {
  require units >= 0, places >= 0, zeros >= 0, places == 0 or units % 10 != 0
  claim units * 10.power(places + zeros) == units * 10.power(zeros) * 10.power(places)
  claim (units * 10.power(zeros) % 10.power(places + zeros) == 0) == (places == 0)

  power_of_sum(10, places, zeros)
  if places == 0 {
    index_splits(units, 0, 10.power(zeros))
  } else {
    index_splits(
      units / 10.power(places),
      (units % 10.power(places)) * 10.power(zeros),
      10.power(places + zeros),
    )
    prove units % 10.power(places) != 0 by {
      prove units
        == 10 * (10.power(places - 1) * (units / 10.power(places))) + units % 10.power(places)
    }
  }
}
