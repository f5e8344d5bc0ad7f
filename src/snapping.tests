import big { Integer }
import ./helpers { grid_of }

fn snap(text: Str, step: Str) -> Snapped? {
  snap_decimal(decimal.split(text) else panic("expected a number"), grid_of(step))
}

fn moved(steps: Int) -> Snapped? { Snapped { steps, has_moved: true } }
fn stayed(steps: Int) -> Snapped? { Snapped { steps, has_moved: false } }

test snap {
  "12.7", "0.001"                          => stayed(12_700)
  "6.123234e-17", "0.001"                  => moved(0)
  "-0.0", "1"                              => stayed(0)
  "-0.5", "1"                              => moved(0)
  "0.5", "1"                               => moved(1)
  "-7.5", "5"                              => moved(-1)
  "0.0000000005", "0.000000001"            => moved(1)
  "0.12499999999999999999999", "0.25"      => moved(0)
  "-0.12500000000000000000001", "0.25"     => moved(-1)
  "9223372036.85477580749", "0.000000001"  => moved(Int.max_value())
  "9223372036.8547758075", "0.000000001"   => none
  "-9223372036854775808.5", "1"            => moved(Int.min_value())
  "-9223372036854775808.500000000001", "1" => none
  "9999999999999999999999999999.9999999999", "999999999.999999999" => none
  "-1e-99999999999999999999", "1"          => moved(0)
  "0e99999999999999999999", "1"            => stayed(0)
  "1e99999999999999999999", "1"            => none
}

test "every digit counts, however many there are" {
  zeros = "0".repeat(100_000)
  expect snap("-0.5{zeros}", "1") == moved(0)
  expect snap("-0.5{zeros}1", "1") == moved(-1)
  expect snap("{zeros}3.{zeros}1", "1") == moved(3)
  expect snap("3{zeros}e-100000", "1") == stayed(3)
  expect snap("0.{zeros}3e100001", "1") == stayed(3)
}

// Rounds value / step + 1/2 down, in numbers of any size.
fn plainly(numerator: Integer, denominator: Integer, grid: Grid) -> Snapped? {
  (top, bottom) = (numerator.mul_int(1_000_000_000), denominator.mul_int(grid.step))
  division =
    top.mul_int(2).add(bottom).div_rem_floor(bottom.mul_int(2)) else panic("a step isn't zero")
  steps = try division.quotient.to_int()
  Snapped { steps, has_moved: bottom.mul_int(steps) != top }
}

type Scale = Int where -45 <= it <= 30

test "a decimal snaps as its exact fraction does" (digits: Int, scale: Scale, grid: Grid) {
  ten = Integer.from_int(10)
  expect snap("{digits}e{scale}", "{grid}")
    == plainly(ten.pow(max(scale, 0)).mul_int(digits), ten.pow(max(-scale, 0)), grid)
}

test "halfway goes up, and the least bit less goes down" (steps: Int, grid: Grid) {
  halfway = Integer.from_int(steps).mul_int(10).add_int(5).mul_int(grid.step).mul_int(billion)
  expect snap("{halfway.sub_int(1)}e-19", "{grid}") == moved(steps)
  expect snap("{halfway}e-19", "{grid}")
    == if steps == Int.max_value() { none } else { moved(steps + 1) }
}

test "a coordinate that's written reads back unmoved" (steps: Int, grid: Grid) {
  expect snap(grid.coordinate_text(steps), "{grid}") == stayed(steps)
}

// The expected value doesn't use the float's bits. Any F32 times 2^149 is a whole F64.
test "a float snaps as its exact fraction does, whatever its exponent" {
  grid = grid_of(each("0.000000001", "0.1", "1", "999999999.999999999"))
  (sign, fraction) = (each(0, 1), each(0, 1, 0x40_0000, 0x7f_ffff))
  for exponent in 0..256 {
    bits = u32((sign << 31) | (exponent << 23) | fraction)
    if Integer.from_float(F64(F32.from_bits(bits)).ldexp(149)) is some(numerator) {
      expect snap_float(bits, grid) == plainly(numerator, Integer.from_int(1).shl(149), grid)
    } else {
      expect snap_float(bits, grid) is none
    }
  }
}

// The float that prints as 0.35 is a little less than that.
expect snap_float(F32(0.35).bits(), grid_of("0.1")) == moved(3)
