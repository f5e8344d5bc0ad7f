import ./helpers { grid_of }

test "a step is shown without needless zeros" {
  (given, shown) = each(
    ("0.0010", "0.001"),
    ("005", "5"),
    ("100.000000000", "100"),
    (".5", "0.5"),
    ("5.", "5"),
    ("0.000000001", "0.000000001"),
    ("999999999.999999999", "999999999.999999999"),
  )

  expect "{grid_of(given)}" == shown
}

test "a step is above zero, in plain digits, with at most nine on each side" {
  expect Grid.read(each("0", "0.000", "-1", "+1", "1e-3", "1.e1", "1/4", "1,5", "1.2.3")) is none
  expect Grid.read(each("", ".", " 1", "inf", "1000000000", "0000000001", "0.1000000000")) is none
}

test "a coordinate is a plain decimal, however large or small" {
  expect [0, -1, 4, 40].map(n => grid_of("0.25").coordinate_text(n)) == ["0", "-0.25", "1", "10"]
  expect grid_of("0.000000001").coordinate_text(-1) == "-0.000000001"
  expect grid_of("999999999.999999999").coordinate_text(Int.min_value())
    == "-9223372036854775798776627963.145224192"
}
