test "any spelling of a whole number is read exactly" {
  expect coordinate(each("12", "+12", "12.", "12.000", "1.200000e+01", "120E-1")) == 12
  expect coordinate("-0.000000e+00") == 0
  expect coordinate("9007199254740993.0") == 9_007_199_254_740_993  // A float would round this.
  expect coordinate("-9223372036854775808") == Int.min_value()
}

test "anything else is refused" {
  word =
    each("0.5", "1.0000000000000000000001", "9223372036854775808", "1e19", "nan", "1,0", "-", "")
  expect coordinate(word) fails :bad_coordinate
}
