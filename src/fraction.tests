fn texts(numerator: Int, denominator: Int) -> Text {
  fraction = Fraction(Integer.from_int(numerator), Integer.from_int(denominator))
  "{fraction.exact_text()} {fraction.rounded_text()}"
}

expect texts(600, 6) == "100 100"
expect texts(0, 24) == "0 0"
expect texts(4, 6) == "2/3 0.666667"
expect texts(-6, 24) == "-1/4 -0.25"
expect texts(-1, 3_000_000) == "-1/3000000 0"
expect texts(Int.max_value(), 2) == "9223372036854775807/2 4611686018427387903.5"
