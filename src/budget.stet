// One calibration's uncertainty budget, and what follows from it.
import ./consistency
import ./coverage { Coverage, Factor, Table, choose_coverage, supports, supports_unrounded }
import ./decision { Tolerance, Verdict }
import ./number { Exact, Number, whole }
import ./sources { NonNegative, Sources }

pub data Budget {
  reading: Number,
  tolerance: Tolerance,
  guard_band_multiple: NonNegative,
  sources: Sources,
  lab_table: Table,
  stated_factor: Factor?,
}

pub data Assessment { coverage: Coverage, decision: Decision? }

// The expanded uncertainty and the guard band are kept as their squares, which are exact.
pub data Decision { expanded_squared: Number, band_squared: Number, verdict: Verdict }

pub data ImpossibleCorrelations { source_names: List<Text> }

// The square of the guard band, which is the multiple times the factor times the combined standard
// uncertainty.
spec fn Budget.exact_band_squared(self, factor: Number) -> Exact {
  expanded_squared = factor.exact().squared().times(@sources.exact_variance())
  @guard_band_multiple.exact().squared().times(expanded_squared)
}

pub fn Assessment.passes(self) -> Bool { @decision is some(decision) and decision.verdict is :pass }

pub fn Budget.assess(self) -> Assessment {
  claim succeeds == consistency.are_possible(@sources.correlations)
  claim if succeeds {
    result.coverage == choose_coverage(@sources, @lab_table, @stated_factor)
      and match result.coverage.factor() {
        some(factor) => result.decision is some(decision)
          and decision.band_squared.exact() == @exact_band_squared(factor)
          and result.passes() == @tolerance.accepts(@reading.exact(), @exact_band_squared(factor))
        none => result.decision is none
      }
  }

  claim if succeeds and result.decision is some(decision) {
    (decision.verdict is :pass)
        == @tolerance.accepts(@reading.exact(), decision.band_squared.exact())
      and (decision.verdict is :out_of_tolerance) == not @tolerance.contains(@reading.exact())
  }

  // The harms: passing a reading that's out of tolerance, and judging on a factor that isn't valid.
  claim if succeeds and result.passes() {
    @tolerance.lower.is_at_most(@reading) and @reading.is_at_most(@tolerance.upper)
  }

  claim if succeeds and @stated_factor is none and result.decision is not none {
    every correlation in @sources.correlations { correlation.coefficient.exact().units == 0 }
  }

  // The harm of a weak factor: one below 1, below the lab's, or below all that the table offers for
  // the sources' evidence.
  claim if succeeds and result.coverage.factor() is some(factor) {
    whole(1).is_at_most(factor.exact())
  }

  claim if succeeds
      and result.coverage.factor() is some(factor)
      and @stated_factor is some(stated) {
    stated.exact().is_at_most(factor.exact())
  }

  claim if succeeds and result.coverage.factor() is some(factor) and @sources.are_independent() {
    @lab_table.rows.is_empty() or any row in @lab_table.rows {
      supports(@sources, row.degrees_of_freedom) and row.factor.exact().is_at_most(factor.exact())
    }
  }

  // Nor may rounding a quotient make the evidence look better than it is.
  claim if succeeds and result.coverage.factor() is some(factor) and @sources.are_independent() {
    @lab_table.rows.is_empty() or not @sources.have_divisor() or any row in @lab_table.rows {
      supports_unrounded(@sources, row.degrees_of_freedom)
        and row.factor.exact().is_at_most(factor.exact())
    }
  }

  // A negative variance would make a guard band that every reading in tolerance clears.
  claim if succeeds { @sources.exact_variance().units >= 0 }

  claim if succeeds { result == @assess_unchecked() }

  check_correlations(@sources)
  proof consistency.variance_is_not_negative(@sources)
  @assess_unchecked()
}

pub fn check_correlations(sources: Sources) {
  claim succeeds == consistency.are_possible(sources.correlations)

  if consistency.find_conflict(sources) is some(positions) {
    fail ImpossibleCorrelations { source_names: positions.map(at => sources.list[at].name) }
  }
}

// For budgets that share their correlations, which then only need checking once.
pub fn Budget.assess_unchecked(self) -> Assessment {
  proved require consistency.are_possible(@sources.correlations)

  coverage = choose_coverage(@sources, @lab_table, @stated_factor)
  Assessment { coverage, decision: coverage.factor().map(factor => @decide(factor)) }
}

fn Budget.decide(self, factor: Number) -> Decision {
  expanded_squared = factor.squared().times(@sources.variance())
  band_squared = @guard_band_multiple.squared().times(expanded_squared)
  Decision { expanded_squared, band_squared, verdict: @tolerance.judge(@reading, band_squared) }
}
