import decimal

fn texts(numerator: Int, denominator: Int) -> Text {
  fraction = Fraction(Integer.from_int(numerator), Integer.from_int(denominator))
  "{fraction.exact_text()} {fraction.rounded_text()}"
}

expect texts(600, 6) == "100 100"
expect texts(0, 24) == "0 0"
expect texts(4, 6) == "2/3 0.666667"
expect texts(-6, 24) == "-1/4 -0.25"
expect texts(-1, 3_000_000) == "-1/3000000 0"
expect texts(Int.max_value(), 2) == "9223372036854775807/2 4611686018427387903.5"

test "a fraction is in lowest terms at any size, and rounds to the nearest millionth" (
  numerator: i32,
  denominator: u32,
  bits: u8,
) {
  if denominator == 0 { return }
  (top, bottom) = (Int(numerator), Int(denominator))
  factor = Integer.from_int(1).shl(bits).add_int(1)
  fraction = Fraction(factor.mul_int(top), factor.mul_int(bottom))
  common = top.abs().gcd(bottom)
  expect fraction.exact_text()
    == if common == bottom { "{top / common}" } else { "{top / common}/{bottom / common}" }

  millionths = decimal.read(fraction.rounded_text(), 6) else panic("expected a decimal")
  expect 2 * (i128(millionths) * bottom - i128(top) * 1_000_000).abs() <= bottom
}

fn significant(numerator: Int, denominator: Int) -> Text {
  Fraction(Integer.from_int(numerator), Integer.from_int(denominator)).significant_text()
}

test significant {
  644, 3                   => "214.666667"
  1, 6                     => "0.166667"
  1, 60                    => "0.0166667"
  -1, 750_000              => "-0.00000133333"
  0, 1                     => "0"
  1_000_004, 10_000_000    => "0.1"
  999_999, 10_000_000      => "0.0999999"
  9_999_996, 100_000_000   => "0.1"
  1_234_565, 1_000_000_000 => "0.00123456"
  1_234_575, 1_000_000_000 => "0.00123458"
}
