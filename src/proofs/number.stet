// Writing numbers with the same places leaves only whole numbers to add and compare.
part of number

pub proof fn rescale(a: Exact, middle: Int, places: Int) {
  require 0 <= a.places <= middle <= places
  claim a.units_at(places) == a.units_at(middle) * big.power(10, places - middle)
}

pub proof fn order_at(a: Exact, b: Exact, places: Int) {
  require 0 <= a.places <= places, 0 <= b.places <= places
  claim a.is_at_most(b) == (a.units_at(places) <= b.units_at(places))

  rescale(a, a.places + b.places, 2 * places)
  rescale(b, a.places + b.places, 2 * places)
  rescale(a, places, 2 * places)
  rescale(b, places, 2 * places)
}

pub proof fn sum_at(a: Exact, b: Exact, places: Int) {
  require 0 <= a.places <= places, 0 <= b.places <= places
  claim a.plus(b).units_at(places) == a.units_at(places) + b.units_at(places)
  claim a.minus(b).units_at(places) == a.units_at(places) - b.units_at(places)

  rescale(a, max(a.places, b.places), places)
  rescale(b, max(a.places, b.places), places)
}

pub proof fn square_at(a: Exact, places: Int) {
  require 0 <= a.places <= places
  claim a.squared().units_at(2 * places) == a.units_at(places) * a.units_at(places)
}

pub proof fn product_at(a: Exact, a_places: Int, b: Exact, b_places: Int) {
  require 0 <= a.places <= a_places, 0 <= b.places <= b_places
  claim a.times(b).units_at(a_places + b_places) == a.units_at(a_places) * b.units_at(b_places)

  big.exponents_add(10, a_places - a.places, b_places - b.places)
}

spec fn are_digits(text: [u8]) -> Bool {
  every c in text { '0' <= c <= '9' }
}

proof fn padded_digits(n: Int, width: Int) {
  require n >= 0

  spec digits = signed_decimal(n).pad_start(width, '0')
  claim are_digits(digits), value_of_digits(digits, 10) == n

  decimal_back(n)
  int_reads_back(n, width)
}

proof fn plain_numeral(sign: [u8], before_point: [u8], fraction: [u8]) {
  require sign == "" or sign == "-",
    before_point.size > 0,
    are_digits(before_point),
    are_digits(fraction)

  spec text = if fraction.size == 0 {
    sign + before_point
  } else {
    sign + before_point + "." + fraction
  }

  spec magnitude = value_of_digits(before_point + fraction, 10)
  spec digits = if sign == "" { magnitude } else { -magnitude }
  claim numeral(text) == Numeral { digits, places: fraction.size, exponent: 0 }

  prove text.cut('.').0 == sign + before_point, (text.cut('.').1 else []) == fraction
}
