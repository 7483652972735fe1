fn number(source: Str) -> Number { Number.parse(source) else panic("not a number") }

fn hundredths(count: Int) -> Number { number("{count}e-2") }

test "every spelling of a number is written back in one plain form" {
  (source, written) = each(
    ("0", "0"),
    ("-0.0", "0"),
    ("1.50", "1.5"),
    ("-0.05", "-0.05"),
    ("12E+2", "1200"),
    ("120e-1", "12"),
    ("1e-3", "0.001"),
    ("18446744073709551616", "18446744073709551616"),
  )

  expect "{number(source)}" == written
  expect number(source) == number(written)
}

test "the extremes of a float are read, and far longer numbers are refused" {
  expect "{number("1.7976931348623157e308")}".size == 309
  expect number("5e-324").places == 324
  expect Number.parse(each("1e5000", "1e-5001", "1e99999999999999999999")) is none
}

test "arithmetic agrees with whole hundredths" (a: i16, b: i16) {
  expect hundredths(a).add(hundredths(b)) == hundredths(Int(a) + b)
  expect hundredths(a).distance(hundredths(b)) == hundredths((Int(a) - b).abs())
  expect hundredths(a).compare(hundredths(b)) == (Int(a) - b).sign()
  expect hundredths(a).negated() == hundredths(-Int(a))
}

test "multiples agree with whole hundredths" (a: i16, b: u8) {
  step = Int(b) + 1
  expect hundredths(a).round_down(hundredths(step)) == hundredths(Int(a).floor_div(step) * step)
  expect hundredths(a).is_multiple_of(hundredths(step)) == (Int(a) % step == 0)
}

expect number("0.25").common_multiple(number("0.1")) == number("0.5")
expect number("4").common_multiple(number("1.5")) == number("12")
expect number("7.0").to_int() == 7 and number("0.7").to_int() is none
