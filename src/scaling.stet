// Exact arithmetic on decimal numbers of any size, for changes of unit.

part proofs/scaling

import big { Nat }
import ./amounts { Amount, amount, can_be_scaled, is_same, is_scaled, is_whole }

// The number is `digits` with the point moved `places` to the left.
pub data Number { is_negative: Bool, digits: Nat, places: Size }

pub data Factor { times: Nat, divided_by: Nat }
  where not times.is_zero() and not divided_by.is_zero()

pub spec fn Number.worth(self) -> Amount {
  Amount { units: if @is_negative { -@digits.value() } else { @digits.value() }, places: @places }
}

pub fn read_digits(text: Str) -> Nat? { Nat.parse_decimal(text, max_digits: text.size) }

// Reads a number such as 5, +5 or -0.25.
pub fn Number.read(text: Str) -> Number? {
  claim if result is some(number) { amount(text) == number.worth() } else { amount(text) is none }

  is_negative = text.starts_with("-")
  unsigned = if is_negative { text.trim_prefix("-") } else { text.trim_prefix("+") }
  (whole, after_point) = unsigned.cut('.')
  if whole.is_empty() or after_point == "" { return none }
  fraction = after_point else ""
  Number { is_negative, digits: try read_digits(whole + fraction), places: fraction.size }
}

// The shortest way to write the number, which has a point only if it isn't whole.
pub fn Number.written(self) -> Text {
  claim amount(result) is some(read) and is_same(read, @worth())
  claim result.has('.') == not is_whole(@worth())

  digits = @digits.decimal().pad_start(@places + 1, '0')
  proof digits_are_chars(decimal(@digits.value()))
  proof leading_zeros(@places + 1 - decimal(@digits.value()).size, decimal(@digits.value()))
  proof decimal_back(@digits.value())
  prove value_of_digits(digits, 10) == @digits.value()
  prove every c in digits.bytes { '0' <= c <= '9' }
  point = digits.size - @places
  fraction = digits[point..].trim_end_chars("0")
  spec kept = digits.bytes[..point + fraction.size]
  proof trailing_zeros(digits, kept.size)
  prove kept == digits.bytes[..point] + fraction
  proof more_places(value_of_digits(kept, 10), fraction.size, @places - fraction.size)
  sign = if @is_negative and not @digits.is_zero() { "-" } else { "" }
  if fraction.is_empty() { "{sign}{digits[..point]}" } else { "{sign}{digits[..point]}.{fraction}" }
}

// Whether two numbers are the same, however each is written.
pub fn Number.equals(self, other: Number) -> Bool {
  claim result == is_same(@worth(), other.worth())

  proof same_power(@places)
  ten = Nat.from_u64(10)
  (@is_negative == other.is_negative or @digits.is_zero())
    and @digits.mul(ten.pow(other.places)).compare(other.digits.mul(ten.pow(@places))) == 0
}

// Returns none if the answer's digits never end, as those of a third don't.
pub fn Number.scaled(self, factor: Factor) -> Number? {
  // Nothing is rounded: the two sides are result = self * times / divided_by, without fractions.
  claim if result is some(scaled) {
    scaled.is_negative == @is_negative
      and scaled.places >= @places
      and scaled.digits.value() * factor.divided_by.value()
        == @digits.value() * factor.times.value() * 10.power(scaled.places - @places)
  }

  spec times = factor.times.value()
  spec divided_by = factor.divided_by.value()
  claim if result is some(scaled) {
    is_scaled(scaled.worth(), @worth(), times, divided_by)
  } else {
    not can_be_scaled(@worth(), times, divided_by)
  }

  var dividend = @digits.mul(factor.times)

  // Each extra place cancels a 2 and a 5 in the divisor, which has fewer of either than it has
  // bits.
  for extra in 0..factor.divided_by.bit_length() {
    invariant dividend.value() == @digits.value() * factor.times.value() * 10.power(extra)
    invariant extra == 0 or @digits.value() * times * 10.power(extra - 1) % divided_by != 0

    division = dividend.div_rem(factor.divided_by) else panic("a factor's divisor isn't 0")
    if division.remainder.is_zero() {
      proof power_of_sum(10, @places, extra)
      return Number { ..self, digits: division.quotient, places: @places + extra }
    }

    dividend = dividend.mul(Nat.from_u64(10))
  }

  prove every after: Amount { not is_scaled(after, @worth(), times, divided_by) } by {
    never_ends(after, @worth(), times, divided_by, big.bit_size(divided_by) - 1)
  }

  none
}
