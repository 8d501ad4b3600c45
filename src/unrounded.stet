// A budget's sums as they'd be if no quotient were rounded.
//
// Rounding an uncertainty up isn't always safe. A larger one may cancel more of a correlated
// source, or raise the effective degrees of freedom. So the report's figures are checked by these.
import ./fraction { Fraction, fraction, total }
import ./number { Number, whole }
import ./ratio { Ratio }
import ./sources { Correlation, Source, Sources }

spec fn exact_contribution(source: Source) -> Fraction {
  uncertainty = source.quotient?.exact() else fraction(source.uncertainty.exact())
  fraction(source.sensitivity.exact()).times(uncertainty)
}

spec fn exact_covariance(list: [Source], correlation: Correlation) -> Fraction {
  first = list.get(correlation.first) else return fraction(whole(0))
  second = list.get(correlation.second) else return fraction(whole(0))
  fraction(whole(2).times(correlation.coefficient.exact()))
    .times(exact_contribution(first).times(exact_contribution(second)))
}

// The sum of (c u)² over the sources, and of 2 r (c₁ u₁) (c₂ u₂) over the correlated pairs.
pub spec fn exact_variance(sources: Sources) -> Fraction { total(exact_terms(sources)) }

spec fn exact_terms(sources: Sources) -> [Fraction] {
  sources.list.map(source => exact_contribution(source).squared())
    + sources.correlations.map(correlation => exact_covariance(sources.list, correlation))
}

spec fn exact_fourth_power_over_degrees(source: Source) -> Fraction {
  :finite(count) = source.degrees_of_freedom else return fraction(whole(0))
  exact_contribution(source).squared().squared().over(fraction(count.exact()))
}

// The sum of (c u)⁴ / ν, which the Welch-Satterthwaite formula divides by.
pub spec fn exact_fourth_powers_over_degrees(list: [Source]) -> Fraction {
  total(list.map(source => exact_fourth_power_over_degrees(source)))
}

fn contribution(source: Source) -> Ratio {
  claim result.exact() == exact_contribution(source)

  Ratio.of(source.sensitivity).times(source.quotient?.ratio() else Ratio.of(source.uncertainty))
}

pub fn variance(sources: Sources) -> Ratio {
  claim result.exact().has_value_of(exact_variance(sources))
  claim exact_variance(sources).denominator > 0

  contributions = sources.list.map(source => contribution(source))
  covariances = sources.correlations.map(correlation => {
    Ratio.of(Number.of(2).times(correlation.coefficient))
      .times(contributions[correlation.first].times(contributions[correlation.second]))
  })

  terms = contributions.map(each => each.squared()) + covariances
  prove every at, term in terms { term.exact() == exact_terms(sources)[at] }
  prove terms.map(term => term.exact()) == exact_terms(sources)
  Ratio.sum(terms)
}

fn fourth_power_over_degrees(source: Source) -> Ratio {
  claim result.exact() == exact_fourth_power_over_degrees(source)

  :finite(count) = source.degrees_of_freedom else return Ratio.of(Number.of(0))
  contribution(source).squared().squared().over(Ratio.of(count))
}

pub fn fourth_powers_over_degrees(list: [Source]) -> Ratio {
  claim result.exact().has_value_of(exact_fourth_powers_over_degrees(list))
  claim exact_fourth_powers_over_degrees(list).denominator > 0

  Ratio.sum(list.map(source => fourth_power_over_degrees(source)))
}
