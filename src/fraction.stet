// Exact fractions of any size, as they're shown to the user.
import big { Integer }

// It's in lowest terms, and its denominator is positive.
pub type Fraction { numerator: Integer, denominator: Integer }

pub fn Fraction.new(numerator: Integer, denominator: Integer) -> Fraction {
  require denominator.sign() > 0
  proved require denominator.value() > 0

  common = numerator.magnitude.gcd(denominator.magnitude).to_integer()
  Fraction { numerator: divide(numerator, common), denominator: divide(denominator, common) }
}

fn divide(n: Integer, by: Integer) -> Integer {
  n.div_rounded(by, :half_even) else panic("a denominator and its factors aren't zero")
}

pub fn Fraction.is_whole(self) -> Bool { @denominator == Integer.from_int(1) }

pub fn Fraction.exact_text(self) -> Text {
  if @is_whole() { @numerator.decimal() } else { "{@numerator.decimal()}/{@denominator.decimal()}" }
}

const shown_digits = 6

// Rounds to six decimal places.
pub fn Fraction.rounded_text(self) -> Text { @text_to_places(shown_digits) }

// Rounds to six decimal places or six significant digits, whichever is finer.
pub fn Fraction.significant_text(self) -> Text {
  least = times_ten_to(@denominator, shown_digits - 1)
  var places = shown_digits
  while not @numerator.is_zero() and times_ten_to(@numerator.abs(), places).compare(least) < 0 {
    places += 1
  }

  @text_to_places(places)
}

fn times_ten_to(n: Integer, exponent: Size) -> Integer { n.mul(Integer.from_int(10).pow(exponent)) }

// Drops the zeros at the end.
fn Fraction.text_to_places(self, places: Size) -> Text {
  units = divide(times_ten_to(@numerator, places), @denominator)
  digits = units.abs().decimal().pad_start(places + 1, '0')
  sign = if units.negative { "-" } else { "" }
  "{sign}{digits[..digits.size - places]}.{digits[digits.size - places..]}".without_trailing_zeros()
}
