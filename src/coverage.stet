// Chooses the coverage factor, from the lab's table or as the lab states it.
import ./fraction {
  Fraction, compare_alike, decimals_are_fractions, fraction, order_is_transitive, substitute,
}
import ./number { Exact, Number, whole }
import ./sources { DegreesOfFreedom, Positive, Source, Sources }
import ./unrounded

part proofs/coverage

// Whether independent sources have at least this many effective degrees of freedom. By the
// Welch-Satterthwaite formula (GUM G.4.1), those are the variance squared, over the sum of
// (c u)⁴ / ν. That sum may be 0, so this multiplies by it.
pub spec fn supports(sources: Sources, degrees: DegreesOfFreedom) -> Bool {
  match degrees {
    :finite(count) => fraction(count.exact())
      .times(sum_of_fourth_powers_over_degrees(sources.list))
      .is_at_most(fraction(sources.exact_variance().squared()))
    :infinite => every source in sources.list {
      source.degrees_of_freedom is :infinite or source.exact_contribution().units == 0
    }
  }
}

spec fn sum_of_fourth_powers_over_degrees(list: [Source]) -> Fraction {
  claim result.numerator >= 0, result.denominator > 0

  last = list.last() else return fraction(whole(0))
  others = sum_of_fourth_powers_over_degrees(list[..list.size - 1])
  :finite(count) = last.degrees_of_freedom else return others
  fourth_power = last.exact_contribution().squared().squared()
  others.plus(fraction(fourth_power).over(fraction(count.exact())))
}

// The same, if no source's quotient is rounded.
pub spec fn supports_unrounded(sources: Sources, degrees: DegreesOfFreedom) -> Bool {
  sum = unrounded.exact_fourth_powers_over_degrees(sources.list)
  match degrees {
    :finite(count) =>
      fraction(count.exact()).times(sum).is_at_most(unrounded.exact_variance(sources).squared())
    :infinite => sum.numerator == 0
  }
}

// A number below 1 is likely to be a probability, such as 0.95, and would shrink the guard band.
pub type Factor = Number where Number.of(1).is_at_most(it)

pub data Row { degrees_of_freedom: DegreesOfFreedom, factor: Factor }

pub type TableError = degrees_must_rise | factor_must_not_rise

// Going down the table, the degrees of freedom rise and the factor doesn't. That's what makes it
// safe to round degrees of freedom down to a row.
pub type Table { pub readonly rows: List<Row> = [] }
  claim every i in 1..@rows.size { @rows[i].may_follow(@rows[i - 1]) }

spec fn Row.may_follow(self, earlier: Row) -> Bool {
  @factor.exact().is_at_most(earlier.factor.exact())
    and earlier.degrees_of_freedom is :finite(fewer)
    and match @degrees_of_freedom {
      :finite(count) => not count.exact().is_at_most(fewer.exact())
      :infinite => true
    }
}

pub fn Table.new() -> Table { Table {} }

pub fn Table.add(edit self, take row: Row) {
  claim if succeeds { @rows == old @rows + [row] }
  claim fails == ((old @rows).last() is some(last) and not row.may_follow(last))

  if @rows.last() is some(last) and order_error(last, row) is some(error) { fail error }
  @rows.push(row)
}

fn order_error(earlier: Row, later: Row) -> TableError? {
  degrees_rise = match (earlier.degrees_of_freedom, later.degrees_of_freedom) {
    (:infinite, _) => false
    (:finite(_), :infinite) => true
    (:finite(a), :finite(b)) => not b.is_at_most(a)
  }

  if not degrees_rise { return :degrees_must_rise }
  if not later.factor.is_at_most(earlier.factor) { return :factor_must_not_rise }
  none
}

// Effective degrees of freedom, kept as a fraction so that they're never rounded up to a row. A
// denominator of 0 stands for infinity.
pub data Effective { numerator: Number, denominator: Number, is_unrounded: Bool = false }

spec fn Effective.is_at_least(self, degrees: DegreesOfFreedom) -> Bool {
  match degrees {
    :infinite => @denominator.exact().units == 0
    :finite(count) => count.exact().times(@denominator.exact()).is_at_most(@numerator.exact())
  }
}

pub fn Effective.reaches(self, degrees: DegreesOfFreedom) -> Bool {
  claim result == @is_at_least(degrees)

  match degrees {
    :infinite => @denominator.is_zero()
    :finite(count) => count.times(@denominator).is_at_most(@numerator)
  }
}

// Speed needs the formula in two shapes. Here every term is a decimal over a source's degrees of
// freedom, so the sum is a pair of Numbers that's never reduced. A Ratio's sum would divide at each
// term, which takes two or three times as long for 10,000 sources with long degrees of freedom.
fn effective_degrees_of_freedom(sources: Sources) -> Effective {
  proved require sources.are_independent()
  claim not result.is_unrounded
  claim every degrees: DegreesOfFreedom {
    result.is_at_least(degrees) == supports(sources, degrees)
  }

  var sum_numerator = Number.of(0), sum_denominator = Number.of(1)
  for at, source in sources.list {
    invariant is_sum_for(sources.list[..at], sum_numerator, sum_denominator)

    :finite(count) = source.degrees_of_freedom else continue
    proof add_source(sources.list[..at + 1], sum_numerator, sum_denominator, count)
    term = source.variance().squared()
    sum_numerator = sum_numerator.times(count).plus(term.times(sum_denominator))
    sum_denominator = sum_denominator.times(count)
  }

  effective = Effective {
    numerator: sources.variance().squared().times(sum_denominator),
    denominator: sum_numerator,
  }

  prove every degrees: DegreesOfFreedom {
    effective.is_at_least(degrees) == supports(sources, degrees)
  } by {
    reaches_what_is_supported(sources, sum_denominator, effective, degrees)
  }

  effective
}

// Here a term is over the fourth power of a divisor too, and many sources may share that. So this
// sum is a Ratio, whose least common denominator keeps those powers from piling up.
fn unrounded_degrees_of_freedom(sources: Sources) -> Effective {
  proved require sources.are_independent()
  claim result.is_unrounded
  claim every degrees: DegreesOfFreedom {
    result.is_at_least(degrees) == supports_unrounded(sources, degrees)
  }

  variance = unrounded.variance(sources)
  top = variance.squared()
  bottom = unrounded.fourth_powers_over_degrees(sources.list)
  effective = Effective {
    numerator: Number { units: top.numerator.mul(bottom.denominator), places: 0 },
    denominator: Number { units: top.denominator.mul(bottom.numerator), places: 0 },
    is_unrounded: true,
  }

  prove every degrees: DegreesOfFreedom {
    effective.is_at_least(degrees) == supports_unrounded(sources, degrees)
  } by {
    reaches_what_is_supported_unrounded(
      sources,
      variance.exact(),
      bottom.exact(),
      effective,
      degrees,
    )
  }

  effective
}

// Returns the last row whose degrees of freedom are reached. It never interpolates.
fn Table.look_up(self, effective: Effective) -> Row? {
  claim (result is none) == every row in @rows { not effective.is_at_least(row.degrees_of_freedom) }
  claim if result is some(found) {
    effective.is_at_least(found.degrees_of_freedom) and any at in 0..@rows.size {
      @rows[at] == found and every later in at + 1..@rows.size {
        not effective.is_at_least(@rows[later].degrees_of_freedom)
      }
    }
  }

  at = try @rows.find_last_where(row => effective.reaches(row.degrees_of_freedom))
  @rows[at]
}

pub type Coverage =
  | from_table(Effective, Row)
  | stated_above_table(Effective, Row, Factor)  // The row was reached, but the lab asks for more.
  | stated(Factor)

// Why there's no factor. `below_table` holds the table's first row.
pub type Obstacle = correlated | no_table | below_table(Effective, Row)

pub fn Coverage.factor(self) -> Number {
  claim whole(1).is_at_most(result.exact())

  match self {
    :from_table(_, row) => row.factor
    :stated_above_table(_, _, factor) | :stated(factor) => factor
  }
}

// Fails with an Obstacle if there's no factor.
pub fn choose_coverage(sources: Sources, lab_table: Table, stated: Factor?) -> Coverage {
  spec rows = lab_table.rows
  spec uses_table = sources.are_independent() and not rows.is_empty()

  // Correlated sources get the stated factor or none, whatever the table holds. So does a budget
  // with no table.
  claim if not uses_table {
    match stated {
      some(factor) => succeeds and result.factor() == factor
      none => if sources.are_independent() { fails :no_table } else { fails :correlated }
    }
  }

  // Independent sources get the factor of the last row that they support, unless the stated one is
  // larger. If they support no row they get no factor, whatever is stated. With a divisor, that
  // goes for both the rounded and the unrounded quotients, and the larger factor is used.
  spec rounded_row = rows.find_last_where(row => supports(sources, row.degrees_of_freedom))
  spec unrounded_row = if sources.have_divisor() {
    rows.find_last_where(row => supports_unrounded(sources, row.degrees_of_freedom))
  } else {
    rounded_row
  }

  claim if uses_table {
    match (rounded_row, unrounded_row) {
      (some(a), some(b)) => succeeds
        and result.factor()
          == larger(larger(rows[a].factor, stated), larger(rows[b].factor, stated))
      else => fails :below_table(_, _)
    }
  }

  // The harm: a factor that the table only gives for more evidence than there is.
  claim if succeeds
      and result is :from_table(effective, row) | :stated_above_table(effective, row, _) {
    rows.has(row)
      and if effective.is_unrounded {
        sources.have_divisor() and supports_unrounded(sources, row.degrees_of_freedom)
      } else {
        supports(sources, row.degrees_of_freedom)
      }
  }

  // Whichever of the two it comes from, the factor is large enough for the other.
  claim if succeeds and uses_table {
    factor = result.factor()
    any row in rows {
      supports(sources, row.degrees_of_freedom) and row.factor.exact().is_at_most(factor.exact())
    }
      and (not sources.have_divisor() or any row in rows {
        supports_unrounded(sources, row.degrees_of_freedom)
          and row.factor.exact().is_at_most(factor.exact())
      })
  }

  if not sources.are_independent() { return :stated(stated else fail Obstacle.correlated) }
  if lab_table.rows.is_empty() { return :stated(stated else fail Obstacle.no_table) }

  // Rounding a quotient up can lift the degrees of freedom to a row that they don't really reach.
  rounded = lab_table.coverage_for(effective_degrees_of_freedom(sources), stated)
  if not sources.have_divisor() { return rounded }
  stricter(rounded, lab_table.coverage_for(unrounded_degrees_of_freedom(sources), stated))
}

fn stricter(take first: Coverage, take second: Coverage) -> Coverage {
  claim result.factor() == larger(first.factor(), second.factor())
  claim result == first or result == second
  claim every figure: Number {
    if figure.exact().is_at_most(first.factor().exact())
        or figure.exact().is_at_most(second.factor().exact()) {
      figure.exact().is_at_most(result.factor().exact())
    }
  }

  if second.factor().is_at_most(first.factor()) { first } else { second }
}

// This is the first if they're equal in value.
spec fn larger(first: Number, second: Number?) -> Number {
  if second is some(other) and not other.exact().is_at_most(first.exact()) { other } else { first }
}

fn Table.coverage_for(self, take effective: Effective, stated: Factor?) -> Coverage {
  require not @rows.is_empty()
  claim match @rows.find_last_where(row => effective.is_at_least(row.degrees_of_freedom)) {
    some(at) => succeeds and result.factor() == larger(@rows[at].factor, stated)
    none => fails :below_table(_, _)
  }

  claim if succeeds {
    any row in @rows {
      effective.is_at_least(row.degrees_of_freedom)
        and row.factor.exact().is_at_most(result.factor().exact())
    }
  }

  claim if succeeds {
    result is :from_table(used, row) | :stated_above_table(used, row, _)
      and used == effective
      and @rows.has(row)
      and effective.is_at_least(row.degrees_of_freedom)
  }

  row = @look_up(effective) else fail Obstacle.below_table(effective, @rows[0])
  if stated is some(factor) and not factor.is_at_most(row.factor) {
    return :stated_above_table(effective, row, factor)
  }

  :from_table(effective, row)
}
