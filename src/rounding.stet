// Rounds numbers for the report. No verdict depends on anything here.
import ./number { Number }

const significant_digits = 4

// Returns the least number with this many places whose square is at least `square`.
pub fn root_rounded_up(square: Number, places: Size) -> Number {
  require not square.is_negative()
  claim result.exact().units >= 0 and square.exact().is_at_most(result.exact().squared())

  radicand = quotient(square, Number.of(1), 2 * places, :floor) else panic("1 isn't 0")
  var root = Number { units: radicand.units.magnitude.sqrt().to_integer(), places }
  while not square.is_at_most(root.squared()) { root.units = root.units.add_int(1) }

  root
}

// Returns how many places show the first four significant digits of a number's square root.
pub fn places_for_root(square: Number) -> Size {
  if square.is_zero() { return 0 }
  exponent = square.units.magnitude.decimal().size - 1 - square.places
  max(significant_digits - 1 - exponent.floor_div(2), 0)
}

// Returns none if the divisor is 0.
pub fn quotient(dividend: Number, divisor: Number, places: Size, rounding: Round) -> Number? {
  top = dividend.units_at(dividend.places + divisor.places + places)
  bottom = divisor.units_at(dividend.places + divisor.places)
  Number { units: try top.div_rounded(bottom, rounding), places }
}
