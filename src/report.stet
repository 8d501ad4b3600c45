// Writes the report that a technician reads.
import unicode
import ./budget { Assessment, Budget, Decision }
import ./calibration { Point, outcome_of, overall_outcome }
import ./coverage { Coverage, Effective, Obstacle, Row }
import ./tolerance { Acceptance, Tolerance, Verdict }
import ./number { Number, spells }
import ./rounding { printed_root, divide_to_places }
import ./sources { Sources }

pub fn render(budget: Budget, assessment: Assessment) -> Text {
  claim result.ends_with(
    unicode.format_table(summary_rows(budget, assessment), [])
      + "\n"
      + conclusion(budget, assessment)
  )

  variance = budget.sources.variance()
  var report = source_table(budget.sources, variance) + "\n"
  if not budget.sources.correlations.is_empty() {
    report += correlation_table(budget.sources, variance) + "\n"
  }

  summary = unicode.format_table(summary_rows(budget, assessment), [])
  report + (summary + "\n" + conclusion(budget, assessment))
}

fn source_table(sources: Sources, variance: Number) -> Text {
  var rows: List<List<Text>> = [
    ["Source", "Uncertainty", "Sensitivity", "DoF", "Contribution", "Share of variance"],
  ]

  for source in sources.list {
    rows.push([
      source.name,
      "{source.uncertainty}",
      "{source.sensitivity}",
      "{source.degrees_of_freedom}",
      source.contribution().text().without_trailing_zeros(),
      share_text(source.variance(), variance),
    ])
  }

  unicode.format_table(rows, [:left, :right, :right, :right, :right, :right])
}

fn correlation_table(sources: Sources, variance: Number) -> Text {
  var rows: List<List<Text>> = [["Correlation", "Coefficient", "Share of variance"]]
  for correlation in sources.correlations {
    rows.push([
      "{sources.list[correlation.first].name} and {sources.list[correlation.second].name}",
      "{correlation.coefficient}",
      share_text(sources.correlation_term(correlation), variance),
    ])
  }

  unicode.format_table(rows, [:left, :right, :right])
}

// Nothing has a share of a total of 0.
fn share_text(part: Number, total: Number) -> Text {
  percent = divide_to_places(part.times(Number.of(100)), total, 1, :half_even) else return "-"
  "{percent}%"
}

// Marks a figure that doesn't follow from the sources' rows.
const unrounded_note = " (from the unrounded quotients, since rounding must never create a pass)"

fn summary_rows(budget: Budget, assessment: Assessment) -> List<List<Text>> {
  // The figures are printed in full, so the claims on `assess` are about what's on the page.
  claim if budget.combined_in(assessment) returns shown {
    result[0] is ["Combined standard uncertainty", cell]
      and cell
        == printed_root(shown.variance).text()
          + if shown.is_unrounded { unrounded_note } else { "" }
  }

  claim if assessment is :decided(decision) {
    band = budget.tolerance.acceptance(budget.reading, decision.figures.band_squared).guard_band
    result[3] is ["Expanded uncertainty", expanded_cell]
      and expanded_cell == printed_root(decision.figures.expanded_squared).text()
      and result[4] is ["Guard band", band_cell]
      and band_cell.starts_with(band.text() + " (")
  }

  claim if assessment is :decided(decision) {
    shown = budget.tolerance.acceptance(budget.reading, decision.figures.band_squared).limits
    result[5] is ["Acceptance limits", cell] and match shown {
      some(limits) => cell == limits.lower.text() + " to " + limits.upper.text()
      none => cell == "none"
    }
  }

  claim result.last() is some(["Reading", cell]) and spells(cell, budget.reading)

  combined = budget.combined_in(assessment)
  note = if combined.is_unrounded { unrounded_note } else { "" }
  var rows: List<List<Text>> = [
    ["Combined standard uncertainty", printed_root(combined.variance).text() + note],
  ]
  rows += coverage_rows(budget, assessment)
  if assessment is :decided(decision) { rows += decision_rows(budget, decision) }
  rows.push(["Tolerance", range_text(budget.tolerance)])
  rows.push(["Reading", "{budget.reading}"])
  rows
}

// Returns the report's last paragraph.
fn conclusion(budget: Budget, assessment: Assessment) -> Text {
  claim match assessment.verdict() {
    some(:pass) => result.starts_with("PASS")
    some(:within_guard_band) => result.starts_with("FAIL: the reading is in tolerance, but")
    some(:out_of_tolerance) => result.starts_with("FAIL: the reading is out of tolerance")
    none => result.starts_with("VERDICT WITHHELD")
  }

  // A withheld verdict comes with its own reason.
  claim if assessment is :withheld(obstacle) {
    match obstacle {
      :correlated => result.starts_with("VERDICT WITHHELD: some sources are correlated")
      :no_table => result.starts_with("VERDICT WITHHELD: there's no coverage factor")
      :below_table(_, _) => result.starts_with("VERDICT WITHHELD: the effective degrees of freedom")
    }
  }

  match assessment {
    :decided(decision) => verdict_text(
      decision.verdict,
      budget.tolerance.acceptance(budget.reading, decision.figures.band_squared),
    )
    :withheld(obstacle) => withheld_text(obstacle)
  }
}

fn coverage_rows(budget: Budget, assessment: Assessment) -> List<List<Text>> {
  (degrees, factor): (Text, Text) = match assessment {
    :decided(decision) => coverage_cells(budget, decision.coverage)
    :withheld(:below_table(effective, row)) => (effective_text(effective, row), "none")
    :withheld(:correlated | :no_table) => (no_lookup_text(budget.sources), "none")
  }

  [["Effective degrees of freedom", degrees], ["Coverage factor", factor]]
}

// Returns the effective degrees of freedom, and the factor with where it came from.
fn coverage_cells(budget: Budget, coverage: Coverage) -> (Text, Text) {
  match coverage {
    :from_table(effective, row) => {
      aside = if budget.stated_factor is some(stated) { ", not the stated {stated}" } else { "" }
      origin = "the table's row for {row.degrees_of_freedom}"
      (effective_text(effective, row), "{row.factor} ({origin}{aside})")
    }
    :stated_above_table(effective, row, stated) => {
      aside = "above the table's {row.factor} for {row.degrees_of_freedom}"
      (effective_text(effective, row), "{stated} (stated by the lab, {aside})")
    }
    :stated(stated) => (no_lookup_text(budget.sources), "{stated} (stated by the lab)")
  }
}

fn no_lookup_text(sources: Sources) -> Text {
  if sources.are_independent() {
    "not used, as there's no coverage table"
  } else {
    "not valid for correlated sources"
  }
}

fn decision_rows(budget: Budget, decision: Decision) -> List<List<Text>> {
  acceptance = budget.tolerance.acceptance(budget.reading, decision.figures.band_squared)
  rule = "{budget.guard_band_multiple} x the expanded uncertainty"
  [
    ["Expanded uncertainty", printed_root(decision.figures.expanded_squared).text()],
    ["Guard band", "{acceptance.guard_band} ({rule})"],
    ["Acceptance limits", limits_text(acceptance)],
  ]
}

fn verdict_text(verdict: Verdict, acceptance: Acceptance) -> Text {
  headline = match verdict {
    :pass => "PASS: the reading is within the acceptance limits.\n"
    :within_guard_band =>
      "FAIL: the reading is in tolerance, but within the guard band of a limit.\n"
    :out_of_tolerance => "FAIL: the reading is out of tolerance.\n"
  }

  if acceptance.limits is not none { return headline }
  "{headline}The guard band is more than half of the tolerance, so no reading could pass.\n"
}

fn withheld_text(obstacle: Obstacle) -> Text {
  match obstacle {
    :correlated => """
      VERDICT WITHHELD: some sources are correlated, and the lab states no coverage factor.
      The table is looked up by effective degrees of freedom, which are only valid for
      independent sources. To get a verdict, add a 'factor' line with the lab's factor.

      """
    :no_table => """
      VERDICT WITHHELD: there's no coverage factor.
      To get a verdict, add the lab's table as 'coverage' lines, or state a 'factor'.

      """
    :below_table(_, first_row) => """
      VERDICT WITHHELD: the effective degrees of freedom are below the coverage table.
      Its first row is for {first_row.degrees_of_freedom}, and that row's factor could be too small.
      To get a verdict, extend the table or back the sources with more evidence.

      """
  }
}

const point_alignments: List<unicode.Align> = [:left, :right, :right, :right, :right, :right, :left]

// Writes a row for each point, and then the instrument's verdict.
pub fn render_points(points: [Point], assessments: [Assessment]) -> Text {
  require points.size == assessments.size
  claim result.ends_with("\n" + tally(assessments))

  unicode.format_table(point_rows(points, assessments), point_alignments)
    + "\n"
    + tally(assessments)
}

fn point_rows(points: [Point], assessments: [Assessment]) -> List<List<Text>> {
  require points.size == assessments.size
  claim result.size == points.size + 1
  claim every at, point in points { result[at + 1] == point_row(point, assessments[at]) }

  var rows: List<List<Text>> = [
    [
      "Point",
      "Reading",
      "Tolerance",
      "Factor",
      "Expanded uncertainty",
      "Acceptance limits",
      "Verdict",
    ],
  ]

  for at, point in points { rows.push(point_row(point, assessments[at])) }
  rows
}

fn point_row(point: Point, assessment: Assessment) -> List<Text> {
  claim result is [name, reading, _, _, _, _, verdict]
    and name == point.name
    and spells(reading, point.reading)
    and verdict == short_verdict(assessment)

  // As in the full report, the figures are printed with no further rounding.
  claim if assessment is :decided(decision) {
    result[4] == printed_root(decision.figures.expanded_squared).text()
  }

  claim if assessment is :decided(decision) {
    match point.tolerance().acceptance(point.reading, decision.figures.band_squared).limits {
      some(limits) => result[5] == limits.lower.text() + " to " + limits.upper.text()
      none => result[5] == "none"
    }
  }

  tolerance = point.tolerance()
  (factor, expanded, limits): (Text, Text, Text) = match assessment {
    :decided(decision) => (
      decision.factor().text(),
      printed_root(decision.figures.expanded_squared).text(),
      limits_text(tolerance.acceptance(point.reading, decision.figures.band_squared)),
    )
    :withheld(_) => ("-", "-", "-")
  }

  verdict = short_verdict(assessment)
  [point.name, point.reading.text(), range_text(tolerance), factor, expanded, limits, verdict]
}

fn short_verdict(assessment: Assessment) -> Text {
  claim match outcome_of(assessment) {
    :passed => result == "PASS"
    :failed => result.starts_with("FAIL: ")
    :withheld => result.starts_with("WITHHELD: ")
  }

  match assessment {
    :decided(decision) => match decision.verdict {
      :pass => "PASS"
      :within_guard_band => "FAIL: within the guard band"
      :out_of_tolerance => "FAIL: out of tolerance"
    }
    :withheld(:correlated) => "WITHHELD: correlated, with no stated factor"
    :withheld(:no_table) => "WITHHELD: no coverage factor"
    :withheld(:below_table(_, _)) => "WITHHELD: below the coverage table"
  }
}

fn tally(assessments: [Assessment]) -> Text {
  claim match overall_outcome(assessments) {
    :passed => result.starts_with("PASS: ")
    :failed => result.starts_with("FAIL: ")
    :withheld => result.starts_with("VERDICT WITHHELD: ")
  }

  headline = match overall_outcome(assessments) {
    :passed => "PASS"
    :failed => "FAIL"
    :withheld => "VERDICT WITHHELD"
  }

  passed = assessments.count(assessment => outcome_of(assessment) is :passed)
  failed = assessments.count(assessment => outcome_of(assessment) is :failed)
  withheld = assessments.count(assessment => outcome_of(assessment) is :withheld)
  "{headline}: {passed} passed, {failed} failed, {withheld} withheld.\n"
}

fn limits_text(acceptance: Acceptance) -> Text {
  acceptance.limits.map(limits => range_text(limits)) else "none"
}

fn range_text(range: Tolerance) -> Text { "{range.lower} to {range.upper}" }

// Rounds down, with enough places to show which side of `row` the number is on.
fn effective_text(effective: Effective, row: Row) -> Text {
  places = if row.degrees_of_freedom is :finite(count) { max(count.places, 2) } else { 2 }
  degrees =
    divide_to_places(effective.numerator, effective.denominator, places, :floor) else return "inf"
  degrees.text() + if effective.is_unrounded { unrounded_note } else { "" }
}
