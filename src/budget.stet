// One calibration's uncertainty budget, and what follows from it.
import ./consistency
import ./coverage {
  Coverage, Factor, Obstacle, Table, choose_coverage, supports, supports_unrounded,
}
import ./tolerance { Tolerance, Verdict, fine_rounding_is_exact, narrower_band_is_cleared }
import ./fraction {
  Fraction, compare_alike, decimals_are_fractions, fraction, order_is_transitive, substitute,
}
import ./number { Exact, Number, whole }
import ./ratio { Ratio }
import ./rounding { printed_root, square_rounded_up }
import ./sources { NonNegative, Sources }
import ./unrounded

part proofs/budget

pub data Budget {
  reading: Number,
  tolerance: Tolerance,
  guard_band_multiple: NonNegative,
  sources: Sources,
  lab_table: Table,
  stated_factor: Factor?,
}

pub type Assessment = decided(Coverage, Decision) | withheld(Obstacle)

// The expanded uncertainty and the guard band are kept as their squares, which are exact unless
// they come from `unrounded_variance`. That's only there if `overrule` gave the decision.
pub data Decision {
  expanded_squared: NonNegative,
  band_squared: Number,
  verdict: Verdict,
  unrounded_variance: NonNegative? = none,
}

// The combined standard uncertainty, as it's printed.
pub data Combined { value: Number, is_unrounded: Bool }

pub data ImpossibleCorrelations { source_names: List<Text> }

// The square of the guard band, which is the multiple times the factor times the combined standard
// uncertainty.
spec fn Budget.exact_band_squared(self, factor: Number) -> Exact {
  expanded_squared = factor.exact().squared().times(@sources.exact_variance())
  @guard_band_multiple.exact().squared().times(expanded_squared)
}

// Whether `reading` would pass on this factor if no quotient were rounded.
spec fn Budget.accepts_unrounded(self, reading: Exact, factor: Number) -> Bool {
  @tolerance.accepts_fraction(reading, @unrounded_band_squared(factor))
}

spec fn Budget.unrounded_expanded_squared(self, factor: Number) -> Fraction {
  fraction(factor.exact().squared()).times(unrounded.exact_variance(@sources))
}

spec fn Budget.unrounded_band_squared(self, factor: Number) -> Fraction {
  fraction(@guard_band_multiple.exact().squared()).times(@unrounded_expanded_squared(factor))
}

// Whether `figure` is at least the square root of `square`.
spec fn covers(figure: Number, square: Fraction) -> Bool {
  figure.exact().units >= 0 and square.is_at_most(fraction(figure.exact().squared()))
}

spec fn Budget.understates_variance(self) -> Bool {
  not unrounded.exact_variance(@sources).is_at_most(fraction(@sources.exact_variance()))
}

// A pass has to clear the band of the sources as they're shown, and of the unrounded quotients too.
// The second is only used if its variance is the larger.
spec fn Budget.is_decision_for(self, factor: Number, decision: Decision) -> Bool {
  rounded = @exact_band_squared(factor)
  passes = decision.verdict is :pass
  (if decision.unrounded_variance is none {
    decision.band_squared.exact() == rounded
  } else {
    @sources.have_divisor() and @understates_variance()
  })
    and passes
      == (@tolerance.accepts(@reading.exact(), rounded)
        and (not @sources.have_divisor() or @accepts_unrounded(@reading.exact(), factor)))
}

// Whether every reading within these limits would pass if no quotient were rounded.
spec fn Budget.has_safe_limits(self, factor: Number, limits: Tolerance) -> Bool {
  every other: Number {
    if limits.contains(other.exact()) { @accepts_unrounded(other.exact(), factor) }
  }
}

pub fn Assessment.verdict(self) -> Verdict? {
  claim match self {
    :decided(_, decision) => result == decision.verdict
    :withheld(_) => result is none
  }

  if self is :decided(_, decision) { decision.verdict } else { none }
}

pub fn Assessment.decision(self) -> Decision? {
  if self is :decided(_, decision) { decision } else { none }
}

pub fn Assessment.passes(self) -> Bool { @verdict() == :pass }

pub fn Budget.assess(self) -> Assessment {
  claim succeeds == consistency.are_possible(@sources.correlations)
  claim if succeeds {
    match result {
      :decided(coverage, decision) => choose_coverage(
        @sources, @lab_table, @stated_factor,
      ) returns coverage and @is_decision_for(coverage.factor(), decision)
      :withheld(obstacle) => choose_coverage(@sources, @lab_table, @stated_factor) fails obstacle
    }
  }

  // The harm of rounding a quotient: printing limits that let in a reading which should fail.
  claim if succeeds
      and @sources.have_divisor()
      and result is :decided(coverage, decision)
      and @tolerance.acceptance(@reading, decision.band_squared) returns page
      and page.limits is some(limits) {
    @has_safe_limits(coverage.factor(), limits)
  }

  // Or printing a figure that's too low, whatever the verdict and the limits.
  claim if succeeds
      and @sources.have_divisor()
      and @combined_uncertainty(result.decision()) returns combined {
    covers(combined.value, unrounded.exact_variance(@sources))
  }

  claim if succeeds
      and @sources.have_divisor()
      and result is :decided(coverage, decision)
      and printed_root(decision.expanded_squared) returns expanded
      and @tolerance.acceptance(@reading, decision.band_squared) returns page {
    covers(expanded, @unrounded_expanded_squared(coverage.factor()))
      and covers(page.guard_band, @unrounded_band_squared(coverage.factor()))
  }

  claim if succeeds and result is :decided(_, decision) {
    (decision.verdict is :pass)
        == @tolerance.accepts(@reading.exact(), decision.band_squared.exact())
      and (decision.verdict is :out_of_tolerance) == not @tolerance.contains(@reading.exact())
  }

  // The harms: passing a reading that's out of tolerance, and judging on a factor that isn't valid.
  claim if succeeds and result.passes() {
    @tolerance.lower.is_at_most(@reading) and @reading.is_at_most(@tolerance.upper)
  }

  claim if succeeds and @stated_factor is none and result is :decided(_, _) {
    every correlation in @sources.correlations { correlation.coefficient.exact().units == 0 }
  }

  // The harm of a weak factor: one below 1, below the lab's, or below all that the table offers for
  // the sources' evidence.
  claim if succeeds and result is :decided(coverage, _) {
    whole(1).is_at_most(coverage.factor().exact())
  }

  claim if succeeds and result is :decided(coverage, _) and @stated_factor is some(stated) {
    stated.exact().is_at_most(coverage.factor().exact())
  }

  claim if succeeds and result is :decided(coverage, _) and @sources.are_independent() {
    @lab_table.rows.is_empty() or any row in @lab_table.rows {
      supports(@sources, row.degrees_of_freedom)
        and row.factor.exact().is_at_most(coverage.factor().exact())
    }
  }

  // Nor may rounding a quotient make the evidence look better than it is.
  claim if succeeds and result is :decided(coverage, _) and @sources.are_independent() {
    @lab_table.rows.is_empty() or not @sources.have_divisor() or any row in @lab_table.rows {
      supports_unrounded(@sources, row.degrees_of_freedom)
        and row.factor.exact().is_at_most(coverage.factor().exact())
    }
  }

  // A negative variance would make a guard band that every reading in tolerance clears.
  claim if succeeds { @sources.exact_variance().units >= 0 }

  claim if succeeds { result == @assess_unchecked() }

  check_correlations(@sources)
  proof consistency.variance_is_not_negative(@sources)
  @assess_unchecked()
}

pub fn check_correlations(sources: Sources) {
  claim succeeds == consistency.are_possible(sources.correlations)

  if consistency.find_conflict(sources) is some(positions) {
    fail ImpossibleCorrelations { source_names: positions.map(at => sources.list[at].name) }
  }
}

// For budgets that share their correlations, which then only need checking once.
pub fn Budget.assess_unchecked(self) -> Assessment {
  proved require consistency.are_possible(@sources.correlations)

  coverage = choose_coverage(@sources, @lab_table, @stated_factor) catch obstacle {
    return :withheld(obstacle)
  }

  decision = @decide(coverage.factor())
  :decided(coverage, decision)
}

pub fn Budget.combined_uncertainty(self, decision: Decision?) -> Combined {
  claim if decision is none and @sources.have_divisor() {
    covers(result.value, unrounded.exact_variance(@sources))
  }

  claim if decision is some(decided) {
    result.value == printed_root(decided.unrounded_variance else @sources.variance())
  }

  if decision?.unrounded_variance is some(variance) {
    return Combined { value: printed_root(variance), is_unrounded: true }
  }

  // With no decision, `overrule` hasn't checked this figure.
  rounded = Combined { value: printed_root(@sources.variance()), is_unrounded: false }
  if decision is not none or not @sources.have_divisor() { return rounded }
  variance = unrounded.variance(@sources)
  proof covers_alike(variance.exact(), unrounded.exact_variance(@sources))
  if not is_too_low(rounded.value, variance) { return rounded }

  square = square_rounded_up(variance, 0)
  proof covers_less(square, variance.exact())
  Combined { value: printed_root(square), is_unrounded: true }
}

fn is_too_low(figure: Number, square: Ratio) -> Bool {
  proved require figure.exact().units >= 0
  claim result == not covers(figure, square.exact())

  not square.is_at_most(Ratio.of(figure.squared()))
}

fn Budget.decide(self, factor: Number) -> Decision {
  claim @is_decision_for(factor, result)
  claim (result.verdict is :pass)
    == @tolerance.accepts(@reading.exact(), result.band_squared.exact())
  claim (result.verdict is :out_of_tolerance) == not @tolerance.contains(@reading.exact())
  claim if @sources.have_divisor()
      and @tolerance.acceptance(@reading, result.band_squared) returns page
      and page.limits is some(limits) {
    @has_safe_limits(factor, limits)
  }

  claim if @sources.have_divisor() and @combined_uncertainty(result) returns combined {
    covers(combined.value, unrounded.exact_variance(@sources))
  }

  claim if @sources.have_divisor()
      and printed_root(result.expanded_squared) returns expanded
      and @tolerance.acceptance(@reading, result.band_squared) returns page {
    covers(expanded, @unrounded_expanded_squared(factor))
      and covers(page.guard_band, @unrounded_band_squared(factor))
  }

  expanded_squared = factor.squared().times(@sources.variance())
  band_squared = @guard_band_multiple.squared().times(expanded_squared)
  rounded = Decision {
    expanded_squared,
    band_squared,
    verdict: @tolerance.judge(@reading, band_squared),
  }

  if @sources.have_divisor() { @overrule(factor, rounded) else rounded } else { rounded }
}

// A quotient that's rounded up can cancel too much of a correlated source. Returns the decision on
// the unrounded quotients, if the rounded ones would print any figure that's too low.
fn Budget.overrule(self, factor: Number, rounded: Decision) -> Decision? {
  proved require @sources.have_divisor(),
    rounded.unrounded_variance is none,
    rounded.expanded_squared.exact() == factor.exact().squared().times(@sources.exact_variance()),
    rounded.band_squared.exact() == @exact_band_squared(factor)
  claim if result is some(decision) { @is_decision_for(factor, decision) }
  claim if result is none and @tolerance.accepts(@reading.exact(), rounded.band_squared.exact()) {
    @accepts_unrounded(@reading.exact(), factor)
  }

  claim if @tolerance.acceptance(@reading, (result else rounded).band_squared) returns page
      and page.limits is some(limits) {
    @has_safe_limits(factor, limits)
  }

  claim if @combined_uncertainty(result else rounded) returns combined {
    covers(combined.value, unrounded.exact_variance(@sources))
  }

  claim if printed_root((result else rounded).expanded_squared) returns figure
      and @tolerance.acceptance(@reading, (result else rounded).band_squared) returns page {
    covers(figure, @unrounded_expanded_squared(factor))
      and covers(page.guard_band, @unrounded_band_squared(factor))
  }

  variance = unrounded.variance(@sources)
  expanded = Ratio.of(factor.squared()).times(variance)
  band = Ratio.of(@guard_band_multiple.squared()).times(expanded)
  shown_combined = @combined_uncertainty(rounded).value
  shown_expanded = printed_root(rounded.expanded_squared)
  shown_band = @tolerance.acceptance(@reading, rounded.band_squared).guard_band

  spec needed = @unrounded_band_squared(factor)
  proof figures_follow_variance(self, factor, variance.exact())
  proof covers_alike(variance.exact(), unrounded.exact_variance(@sources))
  proof covers_alike(expanded.exact(), @unrounded_expanded_squared(factor))
  proof covers_alike(band.exact(), needed)
  if not is_too_low(shown_combined, variance)
      and not is_too_low(shown_expanded, expanded)
      and not is_too_low(shown_band, band) {
    proof band_is_safe(self, factor, shown_band.exact().squared())
    return none
  }

  expanded_squared = square_rounded_up(expanded, 0)
  band_squared = square_rounded_up(band, shown_band.places)
  unrounded_variance = square_rounded_up(variance, 0)
  spec used = band_squared.exact()
  proof covers_less(unrounded_variance, variance.exact())
  proof covers_less(expanded_squared, expanded.exact())
  proof covers_less(band_squared, band.exact())
  proof fine_rounding_is_exact(@tolerance, @reading, used, needed)
  proof overruling_is_stricter(self, factor, shown_combined, shown_expanded, shown_band, used)
  proof band_is_safe(self, factor, used)
  Decision {
    expanded_squared,
    band_squared,
    verdict: @tolerance.judge(@reading, band_squared),
    unrounded_variance,
  }
}
