part of snapping

proof fn too_many_is_out_of_range(magnitude: Value, is_negative: Bool, grid: Grid) {
  require magnitude.denominator > 0

  claim if magnitude.has_ticks(none) { not magnitude.negated_if(is_negative).is_in_range(grid) }
}

// This is `snaps_to`, for a number of steps that may not fit.
spec fn Value.rounds_to(self, steps: Int, has_moved: Bool, grid: Grid) -> Bool {
  @is_nearest_to(steps, grid)
    and has_moved == (steps * grid.step * @denominator != billion * @numerator)
    and if @is_in_range(grid) { Int.min_value() <= steps <= Int.max_value() }
}

// A value compares with a whole number of ticks as its own count does, since that's rounded down.
proof fn ticks_decide(value: Value, count: Int, is_exact: Bool, steps: Int, grid: Grid) {
  require value.denominator > 0
  require count * value.denominator
    <= ticks_per_unit * value.numerator
    < (count + 1) * value.denominator
  require is_exact == (count * value.denominator == ticks_per_unit * value.numerator)
  require 5 * (2 * steps - 1) * grid.step <= count < 5 * (2 * steps + 1) * grid.step

  claim value.is_nearest_to(steps, grid)
  claim (steps * grid.step * value.denominator == billion * value.numerator)
    == (is_exact and 10 * steps * grid.step == count)

  scaling_keeps_order(5 * (2 * steps - 1) * grid.step, count, value.denominator)
}

proof fn steps_in_range_fit(value: Value, steps: Int, grid: Grid) {
  require value.denominator > 0, value.is_nearest_to(steps, grid)

  claim if value.is_in_range(grid) { Int.min_value() <= steps <= Int.max_value() }
}

proof fn digits_split(digits: [u8], cut: Int) {
  require 0 <= cut <= digits.size

  claim value_of_digits(digits, 10)
    == value_of_digits(digits[..cut], 10) * pow10(digits.size - cut)
      + value_of_digits(digits[cut..], 10)

  if cut < digits.size { digits_split(digits[..digits.size - 1], cut) }
}

proof fn digits_are_bounded(digits: [u8]) {
  require every digit in digits { '0' <= digit <= '9' }

  claim value_of_digits(digits, 10) < pow10(digits.size)
  claim (value_of_digits(digits, 10) == 0) == every digit in digits { digit == '0' }

  if digits.size > 0 { digits_are_bounded(digits[..digits.size - 1]) }
}

// Dividing by a power of ten splits the digits into the quotient's and the remainder's.
proof fn digits_divide(digits: [u8], places: Int, cut: Int) {
  require places >= 0, cut == max(digits.size - places, 0)
  require every digit in digits { '0' <= digit <= '9' }

  claim value_of_digits(digits, 10)
    == value_of_digits(digits[..cut], 10) * pow10(places) + value_of_digits(digits[cut..], 10)
  claim value_of_digits(digits[cut..], 10) < pow10(places)
  claim (value_of_digits(digits[cut..], 10) == 0) == every digit in digits[cut..] { digit == '0' }

  digits_split(digits, cut)
  digits_are_bounded(digits[cut..])
}

// If a number's last place is at least a tick, it's a whole number of them.
proof fn whole_ticks(n: Int, scale: Int) {
  require scale + tick_places >= 0, n >= 0

  claim ticks_per_unit * (n * pow10(scale)) == (n * pow10(scale + tick_places)) * pow10(-scale)
  claim if max(n, n * pow10(scale + tick_places)) >= too_many_ticks {
    times_power_of_ten(n, scale).has_ticks(none)
  }

  if scale >= 0 {
    pow10_of_sum(scale, tick_places)
  } else {
    pow10_of_sum(scale + tick_places, -scale)
  }

  scaling_keeps_order(too_many_ticks, n * pow10(scale + tick_places), pow10(-scale))
}

// Otherwise its count is a quotient.
proof fn partial_ticks(n: Int, scale: Int, count: Int, rest: Int) {
  require scale + tick_places < 0, 0 <= rest < pow10(-scale - tick_places), count >= 0
  require n == count * pow10(-scale - tick_places) + rest

  claim count * pow10(-scale) <= ticks_per_unit * n < (count + 1) * pow10(-scale)
  claim (count * pow10(-scale) == ticks_per_unit * n) == (rest == 0)
  claim if count >= too_many_ticks { times_power_of_ten(n, scale).has_ticks(none) }

  pow10_of_sum(-scale - tick_places, tick_places)
}
