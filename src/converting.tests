import ./helpers { change_of }

fn after(how: Str, value: Str) -> Text {
  :replace(_, :convert(conversion)) =
    change_of("convert a from old to new {how}") else panic("that's a conversion")
  converted(value, conversion)
}

test "an ordinary number never becomes a special value" {
  special = each("-1", "-1.0", "-01")
  how = "divided by 1000 except off and {special}"
  expect after(how, each("-1000", "-1000.00")) fails Misfit.becomes_exception(special)
  expect after(how, "1000") == "1"
  expect after(how, "-1001") == "-1.001"
}

test "a special value that's written another way isn't taken for an ordinary number" {
  how = "times 1000 except -1 and 0"
  expect after(how, each("-1.0", "-01")) fails Misfit.resembles_exception("-1")
  expect after(how, each("0.0", "-0", "+0")) fails Misfit.resembles_exception("0")
  expect after(how, "1.0") == "1000"
  expect after(how, "-10") == "-10000"
}

test "a special value stays as it is, in each way that the list writes it" {
  special = each("-1", "-1.0", "0.5", "-1000", "off")
  expect after("times 1000 whole except -1 and -1.0 and 0.5 and -1000 and off", special) == special
}
