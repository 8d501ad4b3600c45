// A calibration at several test points, each of which has a budget of its own.
import ./budget { Assessment, Budget, check_correlations }
import ./consistency
import ./coverage { Factor, Table }
import ./tolerance { Tolerance }
import ./number { Exact, Number }
import ./sources { DegreesOfFreedom, NonNegative, Positive, Source, Sources }

pub data Point { name: Text, nominal: Number, reading: Number, limits: Limits }

pub type Limits = given(Tolerance) | around_nominal(tolerance: NonNegative, relative: NonNegative?)

// What an `at` line replaces.
pub data Override {
  uncertainty: NonNegative? = none,
  relative: NonNegative? = none,
  divisor: Positive? = none,
  sensitivity: Number? = none,
  degrees_of_freedom: DegreesOfFreedom? = none,
}

pub data Calibration {
  points: List<Point>,
  guard_band_multiple: NonNegative,
  sources: Sources,
  overrides: Map<(Text, Text), Override>,  // By the names of the point and the source.
  lab_table: Table,
  stated_factor: Factor?,
} where not points.is_empty()

// Whether `budget` is what a file of this point's own would hold. No other point comes into it.
pub spec fn Calibration.has_budget(self, point: Point, budget: Budget) -> Bool {
  budget.reading == point.reading
    and point.has_tolerance(budget.tolerance)
    and budget.guard_band_multiple == @guard_band_multiple
    and budget.sources.list.size == @sources.list.size
    and (every at, source in budget.sources.list { @has_source(point, @sources.list[at], source) })
    and budget.sources.correlations == @sources.correlations
    and budget.lab_table == @lab_table
    and budget.stated_factor == @stated_factor
}

pub spec fn Point.has_tolerance(self, limits: Tolerance) -> Bool {
  match @limits {
    :given(given) => limits == given
    :around_nominal(tolerance, relative) => {
      width = if relative is some(part) { @exact_sum(tolerance, part) } else { tolerance.exact() }
      limits.lower.exact().is_trimmed(@nominal.exact().minus(width))
        and limits.upper.exact().is_trimmed(@nominal.exact().plus(width))
    }
  }
}

spec fn Calibration.has_source(self, point: Point, shared: Source, source: Source) -> Bool {
  own = @overrides.get((point.name, shared.name))
  uncertainty = own?.uncertainty else shared.undivided()
  source.name == shared.name
    and source.sensitivity == (own?.sensitivity else shared.sensitivity)
    and source.degrees_of_freedom == (own?.degrees_of_freedom else shared.degrees_of_freedom)
    and source.has_divisor(own?.divisor else shared.quotient?.divisor)
    and source.relative is none
    and match own?.relative else shared.relative {
      some(part) => source.undivided().exact().is_trimmed(point.exact_sum(uncertainty, part))
      none => source.undivided() == uncertainty
    }
}

spec fn Point.exact_sum(self, fixed: Number, relative: Number) -> Exact {
  fixed.exact().plus(relative.exact().times(@nominal.exact().abs()))
}

pub fn Calibration.budget_at(self, point: Point) -> Budget {
  claim @has_budget(point, result)

  Budget {
    reading: point.reading,
    tolerance: point.tolerance(),
    guard_band_multiple: @guard_band_multiple,
    sources: Sources {
      list: @sources.list.map(shared => @source_at(point, shared)),
      correlations: @sources.correlations,
    },
    lab_table: @lab_table,
    stated_factor: @stated_factor,
  }
}

// Adding, removing or changing other points, and their `at` lines, leaves a point's budget alone.
pub proof fn other_points_change_nothing(before: Calibration, after: Calibration, point: Point) {
  require identical(after, Calibration {
    ..before,
    points: after.points,
    overrides: after.overrides,
  })

  require every source in before.sources.list {
    after.overrides.get((point.name, source.name))
      == before.overrides.get((point.name, source.name))
  }

  claim if before.budget_at(point) returns old and after.budget_at(point) returns new { old == new }
}

pub fn Point.tolerance(self) -> Tolerance {
  claim @has_tolerance(result)

  match @limits {
    :given(limits) => limits
    :around_nominal(tolerance, relative) => {
      width = relative.map(part => @sum(tolerance, part)) else tolerance
      Tolerance { lower: @nominal.minus(width).trimmed(), upper: @nominal.plus(width).trimmed() }
    }
  }
}

fn Calibration.source_at(self, point: Point, shared: Source) -> Source {
  claim @has_source(point, shared, result)

  own = @overrides.get((point.name, shared.name)) else Override {}
  fixed = own.uncertainty else shared.undivided()
  relative = own.relative else shared.relative
  source = Source {
    name: shared.name,
    uncertainty: relative.map(part => point.sum(fixed, part).trimmed()) else fixed,
    sensitivity: own.sensitivity else shared.sensitivity,
    degrees_of_freedom: own.degrees_of_freedom else shared.degrees_of_freedom,
  }

  source.divided_by(own.divisor else shared.quotient?.divisor)
}

// Works out a figure such as "35 ppm plus 5 µV" at this point.
fn Point.sum(self, fixed: Number, relative: Number) -> Number {
  fixed.plus(relative.times(@nominal.abs()))
}

// Returns an assessment for each point, in order.
pub fn Calibration.assess(self) -> List<Assessment> {
  claim succeeds == consistency.are_possible(@sources.correlations)
  claim if succeeds {
    result.size == @points.size and every at, point in @points {
      if @budget_at(point) returns budget and budget.assess() returns alone { result[at] == alone }
    }
  }

  check_correlations(@sources)
  var assessments = List<Assessment>()
  for done, point in @points {
    invariant assessments.size == done

    assessments.push(@budget_at(point).assess_unchecked())
  }

  assessments
}

// The verdict on one point, or on the instrument.
pub type Outcome = passed | failed | withheld

pub fn outcome_of(assessment: Assessment) -> Outcome {
  claim result == match assessment.verdict() {
    some(:pass) => :passed
    some(:within_guard_band | :out_of_tolerance) => :failed
    none => :withheld
  }

  if assessment is :withheld(_) { return :withheld }
  if assessment.passes() { :passed } else { :failed }
}

pub fn overall_outcome(assessments: [Assessment]) -> Outcome {
  claim (result is :passed) == every assessment in assessments { assessment.passes() }
  claim (result is :failed) == any assessment in assessments {
    assessment is :decided(decision) and decision.verdict is not :pass
  }

  if assessments.any(assessment => outcome_of(assessment) is :failed) { return :failed }
  if assessments.all(assessment => assessment.passes()) { :passed } else { :withheld }
}
