// Fractions, for the claims about quantities that have no exact decimal.
import big
import ./number { Exact }

// Every fraction here has a positive denominator.
pub spec data Fraction { numerator: Int, denominator: Int }

pub spec fn fraction(number: Exact) -> Fraction {
  Fraction { numerator: number.units, denominator: number.denominator() }
}

pub spec fn Fraction.plus(self, other: Fraction) -> Fraction {
  Fraction {
    numerator: @numerator * other.denominator + other.numerator * @denominator,
    denominator: @denominator * other.denominator,
  }
}

pub spec fn Fraction.times(self, other: Fraction) -> Fraction {
  Fraction {
    numerator: @numerator * other.numerator,
    denominator: @denominator * other.denominator,
  }
}

pub spec fn Fraction.squared(self) -> Fraction { @times(self) }

// The divisor has to be positive.
pub spec fn Fraction.over(self, divisor: Fraction) -> Fraction {
  Fraction {
    numerator: @numerator * divisor.denominator,
    denominator: @denominator * divisor.numerator,
  }
}

pub spec fn Fraction.is_at_most(self, other: Fraction) -> Bool {
  @numerator * other.denominator <= other.numerator * @denominator
}

pub spec fn Fraction.has_value_of(self, other: Fraction) -> Bool {
  @numerator * other.denominator == other.numerator * @denominator
}

pub spec fn total(terms: [Fraction]) -> Fraction {
  last = terms.last() else return Fraction { numerator: 0, denominator: 1 }
  total(terms[..terms.size - 1]).plus(last)
}

// Decimals add and multiply as their fractions do.
pub proof fn decimals_are_fractions(a: Exact, b: Exact) {
  require a.places >= 0, b.places >= 0
  claim fraction(a.times(b)) == fraction(a).times(fraction(b))
  claim fraction(a.plus(b)).has_value_of(fraction(a).plus(fraction(b)))

  big.exponents_add(10, a.places, b.places)
  big.exponents_add(10, a.places, a.plus(b).places - a.places)
  big.exponents_add(10, b.places, a.plus(b).places - b.places)
}

// A fraction can stand in for another of the same value.
pub proof fn substitute(a: Fraction, b: Fraction, other: Fraction) {
  require a.has_value_of(b)
  claim a.plus(other).has_value_of(b.plus(other))
  claim other.times(a).has_value_of(other.times(b))
  claim a.over(other).has_value_of(b.over(other))
}

pub proof fn compare_alike(a: Fraction, b: Fraction, other: Fraction) {
  require a.has_value_of(b), a.denominator > 0, b.denominator > 0
  claim a.is_at_most(other) == b.is_at_most(other)
  claim a.has_value_of(other) == b.has_value_of(other)
}

pub proof fn same_sign(a: Int, a_scale: Int, b: Int, b_scale: Int) {
  require a * a_scale == b * b_scale, a_scale > 0, b_scale > 0
  claim (a < 0) == (b < 0), (a > 0) == (b > 0)
}

pub proof fn order_is_transitive(a: Fraction, b: Fraction, c: Fraction) {
  require a.denominator > 0, b.denominator > 0, c.denominator > 0
  claim if a.is_at_most(b) and b.is_at_most(c) { a.is_at_most(c) }
}
