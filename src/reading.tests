test "any spelling of a whole number is read exactly" {
  expect coordinate(each("12", "+12", "12.", "12.000", "1.200000e+01", "120E-1")) == 12
  expect coordinate("-0.000000e+00") == 0
  expect coordinate("9007199254740993.0") == 9_007_199_254_740_993  // A float would round this.
  expect coordinate("-9223372036854775808") == Int.min_value()
}

test "a number with a fraction is refused for that" {
  expect coordinate(each("0.5", "1.0000000000000000000001", "-15e-1", "1e-1000")) fails :not_whole
}

test "anything else is refused" {
  word = each("9223372036854775808", "1e19", "1.5e19", "nan", "1,0", "-", "")
  expect coordinate(word) fails :bad_coordinate
}

type Places = Int where 0 <= it <= 40

// Writes the digits with the point moved left by `places`, and an exponent that moves it back.
fn respelled(n: Int, places: Places, more_digits: Str) -> Text {
  digits = "{n}".trim_prefix("-").pad_start(places + 1, '0')
  cut = digits.size - places
  "{if n < 0 { "-" } else { "" }}{digits[..cut]}.{digits[cut..]}{more_digits}e{places}"
}

test "a number is read exactly wherever its point is, unless it has a fraction" (
  n: Int,
  places: Places,
  zeros: Places,
) {
  expect coordinate(respelled(n, places, "0".repeat(zeros))) == n
  expect coordinate(respelled(n, places, "0".repeat(zeros) + "1")) fails :not_whole
}
