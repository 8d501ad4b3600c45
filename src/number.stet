// Exact decimal numbers of any size. Sums, products and comparisons never round.
import big { Integer, power }
import decimal

part proofs/number

// The number `units / 10^places`. `==` tells 1.0 from 1.00, so compare values with `is_at_most`.
pub data Number { units: Integer, places: Size }

// A Number as claims see it, with the arithmetic that they use.
pub spec data Exact { units: Int, places: Int }

pub spec fn Number.exact(self) -> Exact { Exact { units: @units.value(), places: @places } }

pub spec fn whole(n: Int) -> Exact { Exact { units: n, places: 0 } }

pub spec fn Exact.denominator(self) -> Int { power(10, @places) }

// The units of the same number, written with at least as many places.
pub spec fn Exact.units_at(self, places: Int) -> Int { @units * power(10, places - @places) }

pub spec fn Exact.plus(self, other: Exact) -> Exact {
  places = max(@places, other.places)
  Exact { units: @units_at(places) + other.units_at(places), places }
}

pub spec fn Exact.minus(self, other: Exact) -> Exact {
  @plus(Exact { units: -other.units, places: other.places })
}

pub spec fn Exact.times(self, other: Exact) -> Exact {
  Exact { units: @units * other.units, places: @places + other.places }
}

pub spec fn Exact.squared(self) -> Exact { @times(self) }

pub spec fn Exact.abs(self) -> Exact { Exact { units: @units.abs(), places: @places } }

// Whether this has the value of `other`, and no trailing zeros after its point.
pub spec fn Exact.is_trimmed(self, other: Exact) -> Bool {
  @places <= other.places
    and @units_at(other.places) == other.units
    and (@places == 0 or @units % 10 != 0)
}

pub spec fn Exact.is_at_most(self, other: Exact) -> Bool {
  @units * other.denominator() <= other.units * @denominator()
}

pub fn Number.of(n: Int) -> Number {
  claim result.exact() == whole(n)

  Number { units: Integer.from_int(n), places: 0 }
}

pub fn power_of_ten(exponent: Size) -> Integer {
  claim result.value() == power(10, exponent)

  Integer.from_int(10).pow(exponent)
}

// Returns the units of the same number, written with at least as many places.
pub fn Number.units_at(self, places: Size) -> Integer {
  require places >= @places
  claim result.value() == @exact().units_at(places)

  if places == @places { @units } else { @units.mul(power_of_ten(places - @places)) }
}

pub fn Number.plus(self, other: Number) -> Number {
  claim result.exact() == @exact().plus(other.exact())

  places = max(@places, other.places)
  Number { units: @units_at(places).add(other.units_at(places)), places }
}

pub fn Number.minus(self, other: Number) -> Number {
  claim result.exact() == @exact().minus(other.exact())

  @plus(Number { units: other.units.neg(), places: other.places })
}

pub fn Number.times(self, other: Number) -> Number {
  claim result.exact() == @exact().times(other.exact())

  Number { units: @units.mul(other.units), places: @places + other.places }
}

pub fn Number.squared(self) -> Number {
  claim result.exact() == @exact().squared()

  @times(self)
}

pub fn Number.abs(self) -> Number {
  claim result.exact() == @exact().abs()

  Number { units: @units.abs(), places: @places }
}

// Drops the trailing zeros after the point. There may be thousands, so it tries many at once.
pub fn Number.trimmed(self) -> Number {
  claim result.exact().is_trimmed(@exact())

  var number = self, zeros = @places
  while zeros > 0 {
    invariant number.exact().units_at(@places) == @exact().units  // The value never changes.
    invariant zeros > 0 or number.places == 0 or number.exact().units % 10 != 0

    division = number.units.div_rem_truncated(power_of_ten(zeros)) else panic("a power isn't 0")
    if division.remainder.is_zero() {
      proof big.exponents_add(10, zeros, @places - number.places)
      number = Number { units: division.quotient, places: number.places - zeros }
      zeros = min(zeros, number.places)
    } else {
      zeros /= 2
    }
  }

  number
}

pub fn Number.is_at_most(self, other: Number) -> Bool {
  claim result == @exact().is_at_most(other.exact())

  @units.mul(power_of_ten(other.places)).compare(other.units.mul(power_of_ten(@places))) <= 0
}

pub fn Number.is_zero(self) -> Bool {
  claim result == (@exact().units == 0)

  @units.is_zero()
}

pub fn Number.is_negative(self) -> Bool {
  claim result == (@exact().units < 0)

  @units.compare(Integer.from_int(0)) < 0
}

pub fn Number.is_positive(self) -> Bool {
  claim result == (@exact().units > 0)

  not @is_zero() and not @is_negative()
}

// Without a limit, a word as short as 1e9999999999 would take gigabytes to hold exactly.
pub const max_exponent = 999

pub type ReadError = not_a_number | exponent_too_large

// A number as it's written: its digits with their sign, how many are after the point, and its
// exponent.
pub spec data Numeral { digits: Int, places: Int, exponent: Int }

pub spec fn numeral(text: [u8]) -> Numeral? {
  end = text.find_where(c => c == 'e' or c == 'E') else text.size
  exponent = if end == text.size { 0 } else { try parsed_int(text[end + 1..]) }
  (before_point, after_point) = text[..end].cut('.')
  fraction = after_point else []
  if fraction.any(c => not '0' <= c <= '9') { return none }
  Numeral { digits: try parsed_int(before_point + fraction), places: fraction.size, exponent }
}

pub spec fn Numeral.value(self) -> Exact {
  if @exponent < @places { return Exact { units: @digits, places: @places - @exponent } }
  whole(@digits * power(10, @exponent - @places))
}

pub spec fn spells(text: [u8], number: Number) -> Bool {
  numeral(text) is some(written) and written.value() == number.exact()
}

// Reads text such as -12.50 or 1.2e-7, and keeps the places that it was written with.
pub fn Number.read(text: Str) -> Number {
  claim if succeeds { spells(text, result) }
  claim succeeds == (numeral(text) is some(written) and -999 <= written.exponent <= 999)

  written = decimal.split(text) else fail ReadError.not_a_number
  if written.exponent.abs() > max_exponent { fail ReadError.exponent_too_large }

  digits = written.digits()
  magnitude = big.Nat.parse_decimal(digits, digits.size) else panic("these are all digits")
  units = Integer.from_sign_and_magnitude(written.is_negative, magnitude)
  scale = written.scale()
  if scale < 0 { return Number { units, places: -scale } }
  Number { units: units.mul(power_of_ten(scale)), places: 0 }
}

Number is Shown {
  fn text(self) -> Text {
    claim spells(result, self)

    sign = if @is_negative() { "-" } else { "" }
    digits = @units.magnitude.decimal().pad_start(@places + 1, '0')
    point = digits.size - @places
    proof padded_digits(@units.magnitude.value(), @places + 1)
    proof plain_numeral(sign, digits[..point], digits[point..])
    if @places == 0 { "{sign}{digits}" } else { "{sign}{digits[..point]}.{digits[point..]}" }
  }
}
