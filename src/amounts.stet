// What a decimal number is worth, for claims. No code uses this, so a slip in reading, scaling or
// writing a number can't be repeated here.

// The fraction units / 10^places.
pub spec data Amount { units: Int, places: Int }

pub spec fn is_digits(text: [u8]) -> Bool {
  text.size > 0 and every c in text { '0' <= c <= '9' }
}

// Digits, and perhaps a point with more digits after it.
pub spec fn unsigned_amount(text: [u8]) -> Amount? {
  (whole, some(fraction)) = text.cut('.') else {
    return if is_digits(text) {
      Amount { units: value_of_digits(text, 10), places: 0 }
    } else {
      none
    }
  }

  if not (is_digits(whole) and is_digits(fraction)) { return none }
  Amount { units: value_of_digits(whole + fraction, 10), places: fraction.size }
}

// Returns none if the text isn't a plain decimal.
pub spec fn amount(text: [u8]) -> Amount? {
  if text.size == 0 { return none }
  if text[0] == '+' { return unsigned_amount(text[1..]) }
  if text[0] != '-' { return unsigned_amount(text) }
  size = try unsigned_amount(text[1..])
  Amount { units: -size.units, places: size.places }
}

// Whether after = before * times / divided_by, exactly.
pub spec fn is_scaled(after: Amount, before: Amount, times: Int, divided_by: Int) -> Bool {
  after.units * divided_by * 10.power(before.places)
    == before.units * times * 10.power(after.places)
}

// Whether some decimal is exactly before * times / divided_by.
pub spec fn can_be_scaled(before: Amount, times: Int, divided_by: Int) -> Bool {
  any after: Amount { is_scaled(after, before, times, divided_by) }
}

pub spec fn is_same(one: Amount, other: Amount) -> Bool {
  one.units * 10.power(other.places) == other.units * 10.power(one.places)
}

pub spec fn is_whole(number: Amount) -> Bool { number.units.abs() % 10.power(number.places) == 0 }

// The answers to one scaling are the ways of writing one number.
pub proof fn one_answer(one: Amount, other: Amount, before: Amount, times: Int, divided_by: Int) {
  require divided_by >= 1, is_scaled(one, before, times, divided_by)
  claim is_scaled(other, before, times, divided_by) == is_same(other, one)

  below = divided_by * 10.power(before.places)
  above = before.units * times
  multiply_both_sides(one.units * below, above * 10.power(one.places), 10.power(other.places))
  cancel(other.units * below, above * 10.power(other.places), 10.power(one.places))
}

pub proof fn stays_whole(one: Amount, other: Amount) {
  require is_same(one, other), is_whole(one)
  claim is_whole(other)

  prove one.units.abs() * 10.power(other.places) == other.units.abs() * 10.power(one.places)
}

proof fn cancel(left: Int, right: Int, factor: Int) {
  require factor >= 1
  claim (left * factor == right * factor) == (left == right)
}
