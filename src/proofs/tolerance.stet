// These proofs write every number with the same places, where only whole numbers are compared.
part of tolerance

proof fn apart_by_more(low: Exact, high: Exact, band_squared: Exact, band: Exact, places: Int) {
  require 0 <= low.places, 0 <= high.places, 0 <= band_squared.places, 0 <= band.places
  require low.places + high.places + band_squared.places + band.places <= places
  require band.units >= 0, band_squared.is_at_most(band.squared())
  require low.units_at(places) + band.units_at(places) <= high.units_at(places)
  claim are_apart(low, high, band_squared)

  spec gap = high.minus(low)
  sum_at(high, low, places)
  prove 0 <= band.units_at(places) <= gap.units_at(places)
  order_at(low, high, places)
  square_at(gap, places)

  // Neither the band nor the gap is negative, so squaring keeps their order.
  prove band.squared().units_at(2 * places) <= gap.squared().units_at(2 * places)
  order_at(band_squared, band.squared(), 2 * places)
  order_at(band_squared, gap.squared(), 2 * places)
}

// A reading that clears a band that's been rounded up also clears the exact one.
proof fn wider_band_is_safe(
  tolerance: Tolerance,
  reading: Number,
  band_squared: Exact,
  band: Number,
) {
  spec lower = tolerance.lower.exact()
  spec upper = tolerance.upper.exact()
  spec value = reading.exact()
  spec width = band.exact()

  require width.units >= 0, band_squared.places >= 0, band_squared.is_at_most(width.squared())

  claim if lower.plus(width).is_at_most(value) and value.is_at_most(upper.minus(width)) {
    tolerance.accepts(value, band_squared)
  }

  spec places = lower.places + upper.places + value.places + width.places + band_squared.places
  if lower.plus(width).is_at_most(value) and value.is_at_most(upper.minus(width)) {
    order_at(lower.plus(width), value, places)
    order_at(value, upper.minus(width), places)  // The upper limit mirrors the lower one.
    sum_at(lower, width, places)
    sum_at(upper, width, places)
    apart_by_more(lower, value, band_squared, width, places)
    apart_by_more(value, upper, band_squared, width, places)
  }
}

// A gap that can be written with the band's places is no less than the least such root.
proof fn gap_holds_band(low: Exact, high: Exact, band_squared: Exact, band: Exact) {
  spec places = band.places

  require 0 <= low.places <= places, 0 <= high.places <= places, 0 <= band_squared.places
  require are_apart(low, high, band_squared), is_least_root(band, band_squared)

  claim low.units_at(places) + band.units <= high.units_at(places)

  spec gap = high.minus(low)
  spec smaller = Exact { ..band, units: band.units - 1 }
  order_at(low, high, places)
  sum_at(high, low, places)
  if gap.units_at(places) <= smaller.units {
    square_at(gap, places)
    prove gap.squared().units_at(2 * places) <= smaller.squared().units_at(2 * places)
    order_at(gap.squared(), smaller.squared(), 2 * places)
  }
}

proof fn least_band_is_cleared(
  tolerance: Tolerance,
  reading: Number,
  band_squared: Number,
  band: Number,
) {
  spec lower = tolerance.lower.exact().plus(band.exact())
  spec upper = tolerance.upper.exact().minus(band.exact())
  spec value = reading.exact()
  spec places = band.places

  require value.places <= places, tolerance.lower.places <= places, tolerance.upper.places <= places
  require tolerance.accepts(value, band_squared.exact()),
    is_least_root(band.exact(), band_squared.exact())

  claim lower.is_at_most(value), value.is_at_most(upper), lower.is_at_most(upper)

  // Each limit has its own gap.
  gap_holds_band(tolerance.lower.exact(), value, band_squared.exact(), band.exact())
  gap_holds_band(value, tolerance.upper.exact(), band_squared.exact(), band.exact())
  order_at(lower, value, places)
  order_at(value, upper, places)
}

// A reading that clears a band also clears any that's no wider.
pub proof fn narrower_band_is_cleared(
  tolerance: Tolerance,
  reading: Number,
  wide: Exact,
  narrow: Fraction,
) {
  require wide.places >= 0, narrow.denominator > 0, narrow.is_at_most(fraction(wide))
  claim if tolerance.accepts(reading.exact(), wide) {
    tolerance.accepts_fraction(reading.exact(), narrow)
  }

  spec value = reading.exact()
  order_is_transitive(
    narrow,
    fraction(wide),
    fraction(value.minus(tolerance.lower.exact()).squared()),
  )
  order_is_transitive(
    narrow,
    fraction(wide),
    fraction(tolerance.upper.exact().minus(value).squared()),
  )
}

proof fn rounding_stays_below(value: Fraction, rounded: Exact, limit: Exact) {
  require value.denominator > 0, is_rounded_up(rounded, value), 0 <= limit.places <= rounded.places
  claim if value.is_at_most(fraction(limit)) { rounded.is_at_most(limit) }

  spec smaller = Exact { ..rounded, units: rounded.units - 1 }
  order_at(rounded, limit, rounded.places)
  order_at(limit, smaller, rounded.places)
}

// Rounding a band's square up changes no verdict, if it keeps twice the places of the gaps.
pub proof fn fine_rounding_is_exact(
  tolerance: Tolerance,
  reading: Number,
  rounded: Exact,
  band: Fraction,
) {
  require band.denominator > 0, is_rounded_up(rounded, band)
  require rounded.places
    >= 2 * max(reading.places, max(tolerance.lower.places, tolerance.upper.places))

  spec value = reading.exact()
  claim tolerance.accepts(value, rounded) == tolerance.accepts_fraction(value, band)

  narrower_band_is_cleared(tolerance, reading, rounded, band)

  // Each limit has its own gap.
  rounding_stays_below(band, rounded, value.minus(tolerance.lower.exact()).squared())
  rounding_stays_below(band, rounded, tolerance.upper.exact().minus(value).squared())
}
