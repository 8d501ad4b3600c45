// These proofs write every number with the same places, where only whole numbers are compared.
part of decision

proof fn apart_by_more(low: Exact, high: Exact, band_squared: Exact, band: Exact, places: Int) {
  require 0 <= low.places, 0 <= high.places, 0 <= band_squared.places, 0 <= band.places
  require low.places + high.places + band_squared.places + band.places <= places
  require band.units >= 0, band_squared.is_at_most(band.squared())
  require low.units_at(places) + band.units_at(places) <= high.units_at(places)
  claim are_apart(low, high, band_squared)

  spec gap = high.minus(low)
  sum_at(high, low, places)
  prove 0 <= band.units_at(places) <= gap.units_at(places)
  order_at(low, high, places)
  square_at(band, places)
  square_at(gap, places)

  // Neither the band nor the gap is negative, so squaring keeps their order.
  prove band.squared().units_at(2 * places) <= gap.squared().units_at(2 * places)
  order_at(band_squared, band.squared(), 2 * places)
  order_at(band_squared, gap.squared(), 2 * places)
}

// A reading that clears a band that's been rounded up also clears the exact one.
proof fn wider_band_is_safe(
  tolerance: Tolerance,
  reading: Number,
  band_squared: Number,
  band: Number,
) {
  spec lower = tolerance.lower.exact()
  spec upper = tolerance.upper.exact()
  spec value = reading.exact()
  spec width = band.exact()

  require width.units >= 0, band_squared.exact().is_at_most(width.squared())

  claim if lower.plus(width).is_at_most(value) and value.is_at_most(upper.minus(width)) {
    tolerance.accepts(value, band_squared.exact())
  }

  spec places = lower.places + upper.places + value.places + width.places + band_squared.places
  if lower.plus(width).is_at_most(value) and value.is_at_most(upper.minus(width)) {
    order_at(lower.plus(width), value, places)
    order_at(value, upper.minus(width), places)  // The upper limit mirrors the lower one.
    sum_at(lower, width, places)
    sum_at(upper, width, places)
    apart_by_more(lower, value, band_squared.exact(), width, places)
    apart_by_more(value, upper, band_squared.exact(), width, places)
  }
}
