// Rounds square roots and ratios.
import ./fraction { Fraction }
import ./number { Exact, Number }
import ./ratio { Ratio, is_rounded_up, shows_digits }

const significant_digits = 4

// Whether one less in the last place would be below the square root, or below 0.
pub spec fn is_least_root(root: Exact, square: Exact) -> Bool {
  root.units == 0 or not square.is_at_most(Exact { ..root, units: root.units - 1 }.squared())
}

// Returns the least number with this many places whose square is at least `square`.
pub fn root_rounded_up(square: Number, places: Size) -> Number {
  require not square.is_negative()
  claim result.exact().units >= 0 and square.exact().is_at_most(result.exact().squared())
  claim result.places == places and is_least_root(result.exact(), square.exact())

  radicand = divide_to_places(square, Number.of(1), 2 * places, :floor) else panic("1 isn't 0")
  var root = Number { units: radicand.units.magnitude.sqrt().to_integer(), places }

  // The library's square root isn't proved, so it only says where to start.
  while root.is_positive() and square.is_at_most(root.squared()) {
    invariant root.places == places, root.exact().units >= 0

    root.units = root.units.sub_int(1)
  }

  proof if root.exact().units > 0 { below_root(root.exact(), square.exact()) }
  while not square.is_at_most(root.squared()) { root.units = root.units.add_int(1) }

  root
}

// Returns how many places show the first four significant digits of a number's square root.
pub fn places_for_root(square: Number) -> Size {
  if square.is_zero() { return 0 }
  exponent = square.units.magnitude.decimal().size - 1 - square.places
  max(significant_digits - 1 - exponent.floor_div(2), 0)
}

// Returns a number's square root as the report prints it.
pub fn printed_root(square: Number) -> Number {
  require not square.is_negative()
  claim result.exact().units >= 0 and square.exact().is_at_most(result.exact().squared())

  root_rounded_up(square, places_for_root(square))
}

// Rounds a square up so finely that it makes no difference to its root, when that's rounded up to
// this many places or to four significant digits.
pub fn square_rounded_up(square: Ratio, root_places: Size) -> Number {
  require square.numerator.sign() >= 0
  claim is_rounded_up(result.exact(), square.exact()) and result.places >= 2 * root_places

  square.rounded_up(max(2 * root_places, square.places_for(2 * significant_digits)))
}

// Returns none if the divisor is 0.
pub fn divide_to_places(
  dividend: Number,
  divisor: Number,
  places: Size,
  rounding: Round,
) -> Number? {
  top = dividend.units_at(dividend.places + divisor.places + places)
  bottom = divisor.units_at(dividend.places + divisor.places)
  Number { units: try top.div_rounded(bottom, rounding), places }
}

// Whether `shown` is `value` rounded up to four significant digits, or to a whole number from 1000
// up, with no trailing zeros after its point.
pub spec fn has_four_digits_of(shown: Exact, value: Fraction) -> Bool {
  any full: Number {
    is_rounded_up(full.exact(), value)
      and (value.numerator == 0 or shows_digits(value, full.places, 4))
      and (full.places == 0 or not shows_digits(value, full.places - 1, 4))
      and shown.is_trimmed(full.exact())
  }
}

pub fn to_four_digits(value: Ratio) -> Number {
  require value.numerator.sign() >= 0
  claim has_four_digits_of(result.exact(), value.exact())

  value.rounded_up(value.places_for(significant_digits)).trimmed()
}

proof fn below_root(root: Exact, square: Exact) {
  require root.units > 0, not square.is_at_most(root.squared())
  claim is_least_root(root, square)
}
