// One calibration's uncertainty budget, and what follows from it.
import ./consistency
import ./coverage {
  Coverage, Factor, Obstacle, Table, choose_coverage, supports, supports_unrounded,
}
import ./tolerance { Tolerance, Verdict, fine_rounding_is_exact, narrower_band_is_cleared }
import ./fraction {
  Fraction, compare_alike, decimals_are_fractions, fraction, order_is_transitive, substitute,
}
import ./number { Exact, Number, whole }
import ./ratio { Ratio }
import ./rounding { printed_root, square_rounded_up }
import ./sources { NonNegative, Sources }
import ./unrounded

part figures, proofs/figures

pub data Budget {
  reading: Number,
  tolerance: Tolerance,
  guard_band_multiple: NonNegative,
  sources: Sources,
  lab_table: Table,
  stated_factor: Factor?,
}

pub type Assessment = decided(Decision) | withheld(Obstacle)

pub data Decision { coverage: Coverage, figures: Figures, verdict: Verdict }

pub data ImpossibleCorrelations { source_names: List<Text> }

pub fn Decision.factor(self) -> Number { @coverage.factor() }

pub fn Assessment.verdict(self) -> Verdict? {
  claim match self {
    :decided(decision) => result == decision.verdict
    :withheld(_) => result is none
  }

  if self is :decided(decision) { decision.verdict } else { none }
}

pub fn Assessment.passes(self) -> Bool { @verdict() == :pass }

pub fn Budget.assess(self) -> Assessment {
  claim succeeds == consistency.are_possible(@sources.correlations)
  claim if succeeds {
    match result {
      :decided(decision) => choose_coverage(@sources, @lab_table, @stated_factor) returns coverage
        and decision.coverage == coverage
        and @overrules_only_upward(coverage.factor(), decision.figures)
        and (decision.verdict is :pass) == @should_pass(coverage.factor())
      :withheld(obstacle) => choose_coverage(@sources, @lab_table, @stated_factor) fails obstacle
    }
  }

  claim if succeeds and result is :decided(decision) {
    (decision.verdict is :pass)
        == @tolerance.accepts(@reading.exact(), decision.figures.band_squared.exact())
      and (decision.verdict is :out_of_tolerance) == not @tolerance.contains(@reading.exact())
  }

  // The harms of rounding a quotient: printing limits that let in a reading which should fail, or a
  // figure that's too low, whatever the verdict.
  claim if succeeds and @sources.have_divisor() and result is :decided(decision) {
    @prints_safe_limits(decision.factor(), decision.figures)
      and @prints_safe_margins(decision.factor(), decision.figures)
  }

  claim if succeeds and @sources.have_divisor() and @combined_in(result) returns combined {
    @prints_safe_combined(combined)
  }

  // The harms: passing a reading that's out of tolerance, and judging on a factor that isn't valid.
  claim if succeeds and result.passes() {
    @tolerance.lower.is_at_most(@reading) and @reading.is_at_most(@tolerance.upper)
  }

  claim if succeeds and @stated_factor is none and result is :decided(_) {
    every correlation in @sources.correlations { correlation.coefficient.exact().units == 0 }
  }

  // The harm of a weak factor: one below 1, below the lab's, or below all that the table offers for
  // the sources' evidence.
  claim if succeeds and result is :decided(decision) {
    whole(1).is_at_most(decision.factor().exact())
  }

  claim if succeeds and result is :decided(decision) and @stated_factor is some(stated) {
    stated.exact().is_at_most(decision.factor().exact())
  }

  claim if succeeds and result is :decided(decision) and @sources.are_independent() {
    @lab_table.rows.is_empty() or any row in @lab_table.rows {
      supports(@sources, row.degrees_of_freedom)
        and row.factor.exact().is_at_most(decision.factor().exact())
    }
  }

  // Nor may rounding a quotient make the evidence look better than it is.
  claim if succeeds and result is :decided(decision) and @sources.are_independent() {
    @lab_table.rows.is_empty() or not @sources.have_divisor() or any row in @lab_table.rows {
      supports_unrounded(@sources, row.degrees_of_freedom)
        and row.factor.exact().is_at_most(decision.factor().exact())
    }
  }

  // A negative variance would make a guard band that every reading in tolerance clears.
  claim if succeeds { @sources.exact_variance().units >= 0 }

  claim if succeeds { result == @assess_unchecked() }

  check_correlations(@sources)
  proof consistency.variance_is_not_negative(@sources)
  @assess_unchecked()
}

pub fn check_correlations(sources: Sources) {
  claim succeeds == consistency.are_possible(sources.correlations)

  if consistency.find_conflict(sources) is some(positions) {
    fail ImpossibleCorrelations { source_names: positions.map(at => sources.list[at].name) }
  }
}

// For budgets that share their correlations, which then only need checking once.
pub fn Budget.assess_unchecked(self) -> Assessment {
  proved require consistency.are_possible(@sources.correlations)

  coverage = choose_coverage(@sources, @lab_table, @stated_factor) catch obstacle {
    return :withheld(obstacle)
  }

  figures = @choose_figures(coverage.factor())
  verdict = @tolerance.judge(@reading, figures.band_squared)
  :decided(Decision { coverage, figures, verdict })
}

// A withheld assessment doesn't hold this, since a table of points wouldn't show it, and it can be
// slow to work out. A factor of 0 leaves it the only figure that could be too low.
pub fn Budget.combined_in(self, assessment: Assessment) -> Combined {
  claim if assessment is :decided(decision) { result == decision.figures.combined }

  match assessment {
    :decided(decision) => decision.figures.combined
    :withheld(_) => @choose_figures(Number.of(0)).combined
  }
}
