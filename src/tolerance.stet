// Judges a reading against its tolerance and a guard band. The band is a square root, which seldom
// has an exact decimal, so it's passed and compared as its square.
import ./fraction { Fraction, fraction, order_is_transitive }
import ./number { Exact, Number, order_at, square_at, sum_at }
import ./ratio { is_rounded_up }
import ./rounding { is_least_root, places_for_root, root_rounded_up }

part proofs/tolerance

pub data Tolerance { lower: Number, upper: Number } where lower.is_at_most(upper)

pub type Verdict = pass | within_guard_band | out_of_tolerance

// Whether `high - low` is at least the square root of `band_squared`.
pub spec fn are_apart(low: Exact, high: Exact, band_squared: Exact) -> Bool {
  low.is_at_most(high) and band_squared.is_at_most(high.minus(low).squared())
}

pub spec fn Tolerance.accepts(self, reading: Exact, band_squared: Exact) -> Bool {
  are_apart(@lower.exact(), reading, band_squared)
    and are_apart(reading, @upper.exact(), band_squared)
}

// The same, for a band whose square may have no decimal.
pub spec fn Tolerance.accepts_fraction(self, reading: Exact, band_squared: Fraction) -> Bool {
  @contains(reading)
    and band_squared.is_at_most(fraction(reading.minus(@lower.exact()).squared()))
    and band_squared.is_at_most(fraction(@upper.exact().minus(reading).squared()))
}

pub fn Tolerance.judge(self, reading: Number, band_squared: Number) -> Verdict {
  claim (result is :pass) == @accepts(reading.exact(), band_squared.exact())
  claim (result is :out_of_tolerance) == not @contains(reading.exact())

  if not (@lower.is_at_most(reading) and reading.is_at_most(@upper)) { return :out_of_tolerance }
  clears_lower = band_squared.is_at_most(reading.minus(@lower).squared())
  clears_upper = band_squared.is_at_most(@upper.minus(reading).squared())
  if clears_lower and clears_upper { :pass } else { :within_guard_band }
}

// The guard band and the acceptance limits as they're printed. There are no limits if the band
// leaves no room between them.
pub data Acceptance { guard_band: Number, limits: Tolerance? }

// Rounds the guard band up, and so the limits inward. They get enough places that comparing
// `reading` with them by eye gives the same verdict as `judge`.
pub fn Tolerance.acceptance(self, reading: Number, band_squared: Number) -> Acceptance {
  // Whatever is inside the printed limits really would pass.
  claim if result.limits is some(limits) {
    every other: Number {
      if limits.contains(other.exact()) { @accepts(other.exact(), band_squared.exact()) }
    }
  }

  // And they don't shut out this reading if it passes.
  claim if @accepts(reading.exact(), band_squared.exact()) {
    result.limits is some(limits) and limits.contains(reading.exact())
  }

  // They're inside the tolerance by the printed band, which is no narrower than the real one.
  claim result.guard_band.exact().units >= 0
  claim band_squared.exact().is_at_most(result.guard_band.exact().squared())
  claim result.guard_band.places >= max(reading.places, max(@lower.places, @upper.places))
  claim if result.limits is some(limits) {
    every other: Number {
      if limits.contains(other.exact()) {
        @accepts(other.exact(), result.guard_band.exact().squared())
      }
    }
  }

  // With one place more than the tolerance, its middle can be written, so rounding can't close it.
  input_places = max(reading.places, max(@lower.places, @upper.places) + 1)
  guard_band = root_rounded_up(band_squared, max(input_places, places_for_root(band_squared)))
  proof if @accepts(reading.exact(), band_squared.exact()) {
    least_band_is_cleared(self, reading, band_squared, guard_band)
  }

  lower = @lower.plus(guard_band)
  upper = @upper.minus(guard_band)
  if not lower.is_at_most(upper) { return Acceptance { guard_band, limits: none } }

  prove every other: Number {
    if lower.exact().is_at_most(other.exact()) and other.exact().is_at_most(upper.exact()) {
      @accepts(other.exact(), band_squared.exact())
        and @accepts(other.exact(), guard_band.exact().squared())
    }
  } by {
    // Once for the real band, and once for the printed one.
    wider_band_is_safe(self, other, band_squared.exact(), guard_band)
    wider_band_is_safe(self, other, guard_band.exact().squared(), guard_band)
  }

  Acceptance { guard_band, limits: Tolerance { lower, upper } }
}

pub spec fn Tolerance.contains(self, reading: Exact) -> Bool {
  @lower.exact().is_at_most(reading) and reading.is_at_most(@upper.exact())
}
