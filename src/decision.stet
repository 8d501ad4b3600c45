// Decides whether a reading passes. The guard band is a square root, which seldom has an exact
// decimal, so it's passed and compared as its square.
import ./number { Exact, Number }

pub data Tolerance { lower: Number, upper: Number } where lower.is_at_most(upper)

pub type Verdict = pass | within_guard_band | out_of_tolerance

// Whether `high - low` is at least the square root of `band_squared`.
pub spec fn are_apart(low: Exact, high: Exact, band_squared: Exact) -> Bool {
  low.is_at_most(high) and band_squared.is_at_most(high.minus(low).squared())
}

pub spec fn Tolerance.accepts(self, reading: Exact, band_squared: Exact) -> Bool {
  are_apart(@lower.exact(), reading, band_squared)
    and are_apart(reading, @upper.exact(), band_squared)
}

pub fn Tolerance.judge(self, reading: Number, band_squared: Number) -> Verdict {
  claim (result is :pass) == @accepts(reading.exact(), band_squared.exact())

  if not (@lower.is_at_most(reading) and reading.is_at_most(@upper)) { return :out_of_tolerance }
  clears_lower = band_squared.is_at_most(reading.minus(@lower).squared())
  clears_upper = band_squared.is_at_most(@upper.minus(reading).squared())
  if clears_lower and clears_upper { :pass } else { :within_guard_band }
}
