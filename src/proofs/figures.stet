// Compares the figures of the rounded and the unrounded quotients.
part of budget

proof fn figures_follow_variance(budget: Budget, factor: Number, variance: Fraction) {
  spec exact = unrounded.exact_variance(budget.sources)
  spec factor_squared = fraction(factor.exact().squared())
  spec multiple_squared = fraction(budget.guard_band_multiple.exact().squared())
  spec needed = budget.unrounded_band_squared(factor)

  require variance.has_value_of(exact), exact.denominator > 0

  claim factor_squared.times(variance).has_value_of(budget.unrounded_expanded_squared(factor))
  claim budget.unrounded_expanded_squared(factor).denominator > 0
  claim multiple_squared.times(factor_squared.times(variance)).has_value_of(needed)
  claim needed.denominator > 0
}

proof fn band_is_safe(budget: Budget, factor: Number, band_squared: Exact) {
  spec needed = budget.unrounded_band_squared(factor)

  require band_squared.places >= 0,
    needed.denominator > 0,
    needed.is_at_most(fraction(band_squared))

  claim every other: Number {
    if budget.tolerance.accepts(other.exact(), band_squared) {
      budget.accepts_unrounded(other.exact(), factor)
    }
  } by {
    narrower_band_is_cleared(budget.tolerance, other, band_squared, needed)
  }
}

proof fn covers_alike(a: Fraction, b: Fraction) {
  require a.has_value_of(b), a.denominator > 0, b.denominator > 0
  claim every figure: Number { covers(figure, a) == covers(figure, b) }
}

// A figure that's high enough for a square is high enough for any smaller one.
proof fn covers_less(square: Number, smaller: Fraction) {
  require smaller.denominator > 0, smaller.is_at_most(fraction(square.exact()))
  claim every figure: Number {
    if covers(figure, fraction(square.exact())) { covers(figure, smaller) }
  }
}

proof fn scaling_keeps_order(scale: Exact, decimal: Exact, other: Fraction) {
  require scale.units >= 0, scale.places >= 0, decimal.places >= 0, other.denominator > 0

  spec scaled_decimal = fraction(scale.times(decimal))
  spec scaled_other = fraction(scale).times(other)
  claim if other.is_at_most(fraction(decimal)) { scaled_other.is_at_most(scaled_decimal) }
  claim if fraction(decimal).is_at_most(other) { scaled_decimal.is_at_most(scaled_other) }

  decimals_are_fractions(scale, decimal)
}

// A figure can only be too low if the unrounded variance is the larger. Then its band is no
// narrower, so it never lets a reading in.
proof fn overruling_is_stricter(
  budget: Budget,
  factor: Number,
  shown_combined: Number,
  shown_expanded: Number,
  shown_band: Number,
  used: Exact,
) {
  spec variance = budget.sources.exact_variance()
  spec expanded = factor.exact().squared().times(variance)
  spec band = budget.exact_band_squared(factor)
  spec true_variance = unrounded.exact_variance(budget.sources)
  spec true_expanded = budget.unrounded_expanded_squared(factor)
  spec true_band = budget.unrounded_band_squared(factor)

  require variance.places >= 0, used.places >= 0, true_variance.denominator > 0
  require covers(shown_combined, fraction(variance)),
    covers(shown_expanded, fraction(expanded)),
    covers(shown_band, fraction(band))
  require not covers(shown_combined, true_variance)
    or not covers(shown_expanded, true_expanded)
    or not covers(shown_band, true_band)
  require true_band.is_at_most(fraction(used))

  spec reading = budget.reading.exact()
  claim budget.understates_variance()
  claim if budget.tolerance.accepts(reading, used) { budget.tolerance.accepts(reading, band) }

  scaling_keeps_order(factor.exact().squared(), variance, true_variance)
  scaling_keeps_order(budget.guard_band_multiple.exact().squared(), expanded, true_expanded)

  // If the unrounded variance were no larger, none of the three figures would be too low.
  order_is_transitive(true_variance, fraction(variance), fraction(shown_combined.exact().squared()))
  order_is_transitive(true_expanded, fraction(expanded), fraction(shown_expanded.exact().squared()))
  order_is_transitive(true_band, fraction(band), fraction(shown_band.exact().squared()))
  order_is_transitive(fraction(band), true_band, fraction(used))  // So the band only widens.
  narrower_band_is_cleared(budget.tolerance, budget.reading, used, fraction(band))
}
