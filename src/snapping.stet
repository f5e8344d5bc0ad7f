// Moves a coordinate to the nearest multiple of a grid's step, going by its exact value.
import decimal { Written }
import ./grid { Grid, billion }

part proofs/snapping

pub data Snapped { steps: Int, has_moved: Bool }

// A coordinate's exact value. The denominator is positive.
pub spec data Value { numerator: Int, denominator: Int }

// The value is at most half a step below this multiple, and less than half a step above it.
pub spec fn Value.is_nearest_to(self, steps: Int, grid: Grid) -> Bool {
  (2 * steps - 1) * grid.step * @denominator
    <= 2 * billion * @numerator
    < (2 * steps + 1) * grid.step * @denominator
}

// The nearest multiple's number of steps fits in 64 bits.
pub spec fn Value.is_in_range(self, grid: Grid) -> Bool {
  (2 * Int.min_value() - 1) * grid.step * @denominator
    <= 2 * billion * @numerator
    < (2 * Int.max_value() + 1) * grid.step * @denominator
}

pub spec fn Value.snaps_to(self, answer: Snapped?, grid: Grid) -> Bool {
  snapped = answer else return not @is_in_range(grid)
  @is_nearest_to(snapped.steps, grid)
    and snapped.has_moved == (snapped.steps * grid.step * @denominator != billion * @numerator)
}

spec fn Value.negated_if(self, is_negative: Bool) -> Value {
  Value { ..self, numerator: if is_negative { -@numerator } else { @numerator } }
}

// `pow10` of a negative number is 1, so just one side of the fraction is scaled.
spec fn times_power_of_ten(n: Int, exponent: Int) -> Value {
  Value { numerator: n * pow10(exponent), denominator: pow10(-exponent) }
}

spec fn times_power_of_two(n: Int, exponent: Int) -> Value {
  Value { numerator: n * (1 << max(exponent, 0)), denominator: 1 << max(-exponent, 0) }
}

// Returns none if the number of steps doesn't fit.
pub fn snap_decimal(number: Written, grid: Grid) -> Snapped? {
  claim times_power_of_ten(value_of_digits(number.digits(), 10), number.scale())
    .negated_if(number.is_negative)
    .snaps_to(result, grid)

  nearest(try decimal_ticks(number.digits(), number.scale()), number.is_negative, grid)
}

// Returns none if the number isn't finite, or the number of steps doesn't fit.
pub fn snap_float(bits: u32, grid: Grid) -> Snapped? {
  claim if split_float(bits) is some(number) {
    times_power_of_two(number.significand, number.exponent)
      .negated_if(number.is_negative)
      .snaps_to(result, grid)
  } else {
    result is none
  }

  float = try split_float(bits)
  spec magnitude = times_power_of_two(float.significand, float.exponent)
  proof too_many_is_out_of_range(magnitude, float.is_negative, grid)
  nearest(try float_ticks(float), float.is_negative, grid)
}

// Its magnitude is significand * 2^exponent.
data Float { is_negative: Bool, significand: Int, exponent: Int }
  where 0 <= significand < 1 << 24 and -149 <= exponent <= 104

// Takes a 32-bit IEEE 754 number apart, unless it's an infinity or a NaN.
fn split_float(bits: u32) -> Float? {
  (is_negative, biased, fraction) =
    (bits >> 31 == 1, Int((bits >> 23) & 0xff), Int(bits & 0x7f_ffff))
  match biased {
    0 => Float { is_negative, significand: fraction, exponent: -149 }
    255 => none
    else => Float { is_negative, significand: fraction + (1 << 23), exponent: biased - 150 }
  }
}

// A tick is a tenth of a billionth. Each multiple of a step is a whole number of ticks, and so is
// each point halfway between two. So of what's finer, it only matters whether there is any.
const tick_places = 10
const ticks_per_unit = 10 * billion

// This is more than 2^63 of the largest step, and fits in an i128.
const too_many_ticks: i128 = 100_000_000_000_000_000_000_000_000_000_000_000_000

type TickCount = i128 where 0 <= it < too_many_ticks

// A coordinate's magnitude, rounded down.
data Ticks { count: TickCount, is_exact: Bool }

spec fn Value.has_ticks(self, answer: Ticks?) -> Bool {
  scaled = ticks_per_unit * @numerator
  ticks = answer else return scaled >= too_many_ticks * @denominator
  ticks.count * @denominator <= scaled < (ticks.count + 1) * @denominator
    and ticks.is_exact == (ticks.count * @denominator == scaled)
}

fn nearest(ticks: Ticks, is_negative: Bool, grid: Grid) -> Snapped? {
  claim every magnitude: Value {
    if magnitude.denominator > 0 and magnitude.has_ticks(ticks) {
      magnitude.negated_if(is_negative).snaps_to(result, grid)
    }
  }

  rounded_down = if is_negative { -ticks.count - Int(not ticks.is_exact) } else { ticks.count }
  half_step = 5 * i128(grid.step)

  // Adding half a step and rounding down sends a tie to the greater multiple.
  steps = (rounded_down + half_step).floor_div(2 * half_step)
  has_moved = not ticks.is_exact or steps * 2 * half_step != rounded_down
  prove every magnitude: Value {
    if magnitude.denominator > 0 and magnitude.has_ticks(ticks) {
      magnitude.negated_if(is_negative).rounds_to(steps, has_moved, grid)
    }
  } by {
    ticks_decide(magnitude.negated_if(is_negative), rounded_down, ticks.is_exact, steps, grid)
    steps_in_range_fit(magnitude.negated_if(is_negative), steps, grid)
  }

  Snapped { steps: try Int.of(steps), has_moved }
}

// Measures digits * 10^scale, in a time that doesn't depend on the scale.
fn decimal_ticks(digits: [u8], scale: Int) -> Ticks? {
  require digits.all(digit => digit.is_digit())

  claim times_power_of_ten(value_of_digits(digits, 10), scale).has_ticks(result)

  zeros = scale + tick_places
  cut = if zeros < 0 { max(digits.size + zeros, 0) } else { digits.size }
  proof if zeros >= 0 {
    whole_ticks(value_of_digits(digits, 10), scale)
  } else {
    digits_divide(digits, -zeros, cut)
    partial_ticks(
      value_of_digits(digits, 10),
      scale,
      value_of_digits(digits[..cut], 10),
      value_of_digits(digits[cut..], 10),
    )
  }

  count = try append_zeros(try read_count(digits[..cut]), zeros)
  Ticks { count, is_exact: digits[cut..].all(digit => digit == '0') }
}

fn read_count(digits: [u8]) -> TickCount? {
  proved require digits.all(digit => digit.is_digit())

  claim (result else too_many_ticks) == min(value_of_digits(digits, 10), too_many_ticks)

  var count: TickCount = 0
  for digit in digits {
    if count >= too_many_ticks / 10 { return none }
    count = 10 * count + (digit - '0')
  }

  count
}

fn append_zeros(start: TickCount, zeros: Int) -> TickCount? {
  claim (result else too_many_ticks) == min(start * pow10(zeros), too_many_ticks)

  if start == 0 or zeros <= 0 { return start }
  if start >= too_many_ticks / 10 { return none }
  append_zeros(10 * start, zeros - 1)
}

fn float_ticks(float: Float) -> Ticks? {
  claim times_power_of_two(float.significand, float.exponent).has_ticks(result)

  scaled = float.significand * ticks_per_unit
  if float.exponent >= 0 {
    count = try i128(scaled).checked_mul(i128(1) << float.exponent)
    return Ticks { count: try TickCount.of(count), is_exact: true }
  }

  // `scaled` has at most 58 bits.
  if float.exponent < -58 { return Ticks { count: 0, is_exact: scaled == 0 } }
  divisor = 1 << -float.exponent
  Ticks { count: scaled / divisor, is_exact: scaled % divisor == 0 }
}
