// Compares the guard bands of the rounded and the unrounded quotients.
part of budget

proof fn band_follows_variance(budget: Budget, factor: Number, variance: Fraction) {
  spec exact = unrounded.exact_variance(budget.sources)
  spec factor_squared = fraction(factor.exact().squared())
  spec multiple_squared = fraction(budget.guard_band_multiple.exact().squared())
  spec needed = budget.unrounded_band_squared(factor)

  require variance.has_value_of(exact), exact.denominator > 0

  claim multiple_squared.times(factor_squared.times(variance)).has_value_of(needed)
  claim needed.denominator > 0

  substitute(factor_squared.times(variance), factor_squared.times(exact), multiple_squared)
}

proof fn band_is_safe(budget: Budget, factor: Number, band_squared: Exact) {
  spec needed = budget.unrounded_band_squared(factor)

  require band_squared.places >= 0,
    needed.denominator > 0,
    needed.is_at_most(fraction(band_squared))

  claim every other: Number {
    if budget.tolerance.accepts(other.exact(), band_squared) {
      budget.accepts_unrounded(other.exact(), factor)
    }
  } by {
    narrower_band_is_cleared(budget.tolerance, other, band_squared, needed)
  }
}

// The unrounded band is only used if it's wider than the printed one, so it never lets a reading
// in.
proof fn overruling_is_stricter(
  budget: Budget,
  rounded: Exact,
  printed: Exact,
  needed: Fraction,
  used: Exact,
) {
  require rounded.places >= 0, printed.places >= 0, used.places >= 0, needed.denominator > 0
  require rounded.is_at_most(printed),
    not needed.is_at_most(fraction(printed)),
    needed.is_at_most(fraction(used))

  spec reading = budget.reading.exact()
  claim not needed.is_at_most(fraction(rounded))
  claim if budget.tolerance.accepts(reading, used) { budget.tolerance.accepts(reading, rounded) }

  order_is_transitive(needed, fraction(rounded), fraction(printed))
  narrower_band_is_cleared(budget.tolerance, budget.reading, used, fraction(rounded))
}
