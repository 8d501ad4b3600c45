// A calibration's sources of uncertainty, and the variance that they combine to.
import ./fraction { Fraction, fraction }
import ./number { Exact, Number, whole }
import ./ratio { Ratio }
import ./rounding { has_four_digits_of, to_four_digits }

pub type Positive = Number where it.is_positive()
pub type NonNegative = Number where not it.is_negative()
pub type Coefficient = Number where it.squared().is_at_most(Number.of(1))

pub type DegreesOfFreedom = finite(Positive) | infinite

DegreesOfFreedom is Shown {
  fn text(self) -> Text {
    if self is :finite(count) { count.text() } else { "inf" }
  }
}

pub data Source {
  name: Text,
  uncertainty: NonNegative,  // The standard uncertainty, as the report shows it.
  sensitivity: Number,
  degrees_of_freedom: DegreesOfFreedom,
  quotient: Quotient? = none,  // What that was rounded up from, if the source has a divisor.

  // The part of a point's nominal that's still to be added. A budget's sources have none left.
  relative: NonNegative? = none,
}

pub data Quotient { dividend: NonNegative, divisor: Positive }

pub spec fn Quotient.exact(self) -> Fraction {
  fraction(@dividend.exact()).over(fraction(@divisor.exact()))
}

pub fn Quotient.ratio(self) -> Ratio {
  claim result.exact() == @exact()

  Ratio.of(@dividend).over(Ratio.of(@divisor))
}

// Returns the uncertainty before any divisor.
pub fn Source.undivided(self) -> NonNegative { @quotient?.dividend else @uncertainty }

// Whether the source has just this divisor, and the standard uncertainty that follows from it.
pub spec fn Source.has_divisor(self, divisor: Positive?) -> Bool {
  quotient = @quotient else return divisor is none
  divisor == quotient.divisor and has_four_digits_of(@uncertainty.exact(), quotient.exact())
}

pub fn Source.divided_by(take self, divisor: Positive?) -> Source {
  require @quotient is none
  claim result.undivided() == @uncertainty and result.has_divisor(divisor)

  quotient = Quotient { dividend: @uncertainty, divisor: divisor else return self }

  // allow(slow-guard): it only tests the sign of a number that was just worked out.
  Source { ..self, uncertainty: to_four_digits(quotient.ratio()), quotient }
}

// `first` and `second` are positions in the list of sources.
pub data Correlation { first: Size, second: Size, coefficient: Coefficient } where first < second

// No pair is listed twice, and a pair that isn't listed has a correlation of 0.
pub data Sources { list: List<Source>, correlations: List<Correlation> }
  where every correlation in correlations { correlation.second < list.size }

// The law of propagation of uncertainty (GUM 5.2.2) gives the variance as the sum of (c u)² over
// the sources, plus the sum of 2 r (c₁ u₁) (c₂ u₂) over the correlated pairs.
pub spec fn Sources.exact_variance(self) -> Exact {
  sum_of_squares(@list).plus(sum_of_covariances(@list, @correlations))
}

pub spec fn Source.exact_contribution(self) -> Exact {
  @sensitivity.exact().times(@uncertainty.exact())
}

pub spec fn sum_of_squares(list: [Source]) -> Exact {
  last = list.last() else return whole(0)
  sum_of_squares(list[..list.size - 1]).plus(last.exact_contribution().squared())
}

pub spec fn sum_of_covariances(list: [Source], correlations: [Correlation]) -> Exact {
  last = correlations.last() else return whole(0)
  first = list.get(last.first) else return whole(0)
  second = list.get(last.second) else return whole(0)
  covariance =
    last.coefficient.exact().times(first.exact_contribution()).times(second.exact_contribution())
  sum_of_covariances(list, correlations[..correlations.size - 1]).plus(whole(2).times(covariance))
}

// Returns the source's effect on the result. Its sign decides whether a correlation adds or
// cancels.
pub fn Source.contribution(self) -> Number {
  claim result.exact() == @exact_contribution()

  @sensitivity.times(@uncertainty)
}

pub fn Source.variance(self) -> Number { @contribution().squared() }

// Returns what one correlation adds to the variance, which may be negative.
pub fn Sources.correlation_term(self, correlation: Correlation) -> Number {
  first = @list[correlation.first].contribution()
  second = @list[correlation.second].contribution()
  Number.of(2).times(correlation.coefficient.times(first).times(second))
}

// Returns the square of the combined standard uncertainty.
pub fn Sources.variance(self) -> Number {
  claim result.exact() == @exact_variance()

  var squares = Number.of(0)
  for at, source in @list {
    invariant squares.exact() == sum_of_squares(@list[..at])

    squares = squares.plus(source.variance())
  }

  var covariances = Number.of(0)
  for at, correlation in @correlations {
    invariant covariances.exact() == sum_of_covariances(@list, @correlations[..at])

    covariances = covariances.plus(@correlation_term(correlation))
  }

  squares.plus(covariances)
}

pub fn Sources.are_independent(self) -> Bool {
  claim result == every correlation in @correlations { correlation.coefficient.exact().units == 0 }

  @correlations.all(correlation => correlation.coefficient.is_zero())
}

pub fn Sources.have_divisor(self) -> Bool {
  claim result == any source in @list { source.quotient is not none }

  @list.any(source => source.quotient is not none)
}
