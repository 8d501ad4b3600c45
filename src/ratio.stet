// Exact ratios, such as a third, which may have no decimal.
import big { Integer, power }
import ./fraction { Fraction, compare_alike, fraction, substitute, total }
import ./number { Exact, Number, power_of_ten }

part proofs/ratio

// It needn't be in its lowest terms.
pub data Ratio { numerator: Integer, denominator: Integer } where denominator.sign() > 0

pub spec fn Ratio.exact(self) -> Fraction {
  Fraction { numerator: @numerator.value(), denominator: @denominator.value() }
}

pub fn Ratio.of(number: Number) -> Ratio {
  claim result.exact() == fraction(number.exact())

  Ratio { numerator: number.units, denominator: power_of_ten(number.places) }
}

// The result has the least common denominator, so that a long sum doesn't pile up the factors that
// its terms share, such as powers of ten.
pub fn Ratio.plus(take self, other: Ratio) -> Ratio {
  claim result.exact().has_value_of(@exact().plus(other.exact()))

  // A sum's denominator is long, and a term's is short. So only the remainder is reduced.
  division = @denominator.div_rem_floor(other.denominator) else panic("a denominator isn't 0")
  if division.remainder.is_zero() {
    return Ratio { ..self, numerator: @numerator.add(other.numerator.mul(division.quotient)) }
  }

  rest = Ratio { numerator: division.remainder, denominator: other.denominator }.in_lowest_terms()
  own_scale = rest.denominator
  other_scale = division.quotient.mul(own_scale).add(rest.numerator)
  Ratio {
    numerator: @numerator.mul(own_scale).add(other.numerator.mul(other_scale)),
    denominator: @denominator.mul(own_scale),
  }
}

// The library's greatest common divisor isn't proved, so this checks that it divides both.
fn Ratio.in_lowest_terms(self) -> Ratio {
  claim result.exact().has_value_of(@exact())

  common = @numerator.magnitude.gcd(@denominator.magnitude).to_integer()
  top = @numerator.div_rem_floor(common) else panic("a denominator isn't 0")
  bottom = @denominator.div_rem_floor(common) else panic("a denominator isn't 0")
  if not (top.remainder.is_zero() and bottom.remainder.is_zero()) {
    panic("a common divisor leaves no remainder")
  }

  Ratio { numerator: top.quotient, denominator: bottom.quotient }
}

pub fn Ratio.sum(terms: [Ratio]) -> Ratio {
  spec fractions = terms.map(term => term.exact())
  claim result.exact().has_value_of(total(fractions)) and total(fractions).denominator > 0

  var sum = Ratio.of(Number.of(0))
  for at, term in terms {
    // The sum has the value of the terms so far, though not their denominator.
    invariant sum.exact().has_value_of(total(fractions[..at]))
      and total(fractions[..at]).denominator > 0

    spec before = sum.exact()
    sum = sum.plus(term)
    proof substitute(before, total(fractions[..at]), term.exact())
    proof compare_alike(sum.exact(), before.plus(term.exact()), total(fractions[..at + 1]))
  }

  sum
}

pub fn Ratio.times(self, other: Ratio) -> Ratio {
  claim result.exact() == @exact().times(other.exact())

  Ratio {
    numerator: @numerator.mul(other.numerator),
    denominator: @denominator.mul(other.denominator),
  }
}

pub fn Ratio.squared(self) -> Ratio {
  claim result.exact() == @exact().squared()

  @times(self)
}

pub fn Ratio.over(self, divisor: Ratio) -> Ratio {
  require divisor.numerator.sign() > 0
  claim result.exact() == @exact().over(divisor.exact())

  Ratio {
    numerator: @numerator.mul(divisor.denominator),
    denominator: @denominator.mul(divisor.numerator),
  }
}

pub fn Ratio.is_at_most(self, other: Ratio) -> Bool {
  claim result == @exact().is_at_most(other.exact())

  @numerator.mul(other.denominator).compare(other.numerator.mul(@denominator)) <= 0
}

// Whether `rounded` is the least number with its places that's at least `value`.
pub spec fn is_rounded_up(rounded: Exact, value: Fraction) -> Bool {
  value.is_at_most(fraction(rounded))
    and not value.is_at_most(fraction(Exact { ..rounded, units: rounded.units - 1 }))
}

pub fn Ratio.rounded_up(self, places: Size) -> Number {
  claim result.places == places and is_rounded_up(result.exact(), @exact())

  units = @numerator.mul(power_of_ten(places)).div_rounded(@denominator, :ceiling)
    else panic("a denominator isn't 0")
  Number { units, places }
}

// Whether this many places show at least this many significant digits.
pub spec fn shows_digits(value: Fraction, places: Int, digits: Int) -> Bool {
  value.numerator * power(10, places) >= value.denominator * power(10, digits - 1)
}

// Returns the fewest places that show this many significant digits, or 0 for a ratio of 0.
pub fn Ratio.places_for(self, digits: Size) -> Size {
  require @numerator.sign() >= 0, digits > 0
  claim @exact().numerator == 0 or shows_digits(@exact(), result, digits)
  claim result == 0 or not shows_digits(@exact(), result - 1, digits)

  if @numerator.is_zero() { return 0 }

  // The two lengths leave a choice of two.
  excess = @numerator.magnitude.decimal().size - @denominator.magnitude.decimal().size
  places = max(digits - 1 - excess, 0)
  proof shorter_is_less(@denominator.value(), digits - 1, @numerator.value(), places + 1)
  proof if places > 0 {
    shorter_is_less(@numerator.value(), places - 1, @denominator.value(), digits - 1)
  }

  least = @denominator.mul(power_of_ten(digits - 1))
  if @numerator.mul(power_of_ten(places)).compare(least) >= 0 { places } else { places + 1 }
}
