// Chooses the coverage factor, from the lab's table or as the lab states it.
import ./number { Number }
import ./sources { DegreesOfFreedom, Positive, Sources }

pub data Row { degrees_of_freedom: DegreesOfFreedom, factor: Positive }

pub type TableError = degrees_must_rise | factor_must_not_rise

// Going down the table, the degrees of freedom rise and the factor doesn't. That's what makes it
// safe to round degrees of freedom down to a row.
pub type Table { pub readonly rows: List<Row> = [] }
  claim every i in 1..@rows.size { order_error(@rows[i - 1], @rows[i]) is none }

pub fn Table.new() -> Table { Table {} }

pub fn Table.add(edit self, take row: Row) {
  if @rows.last() is some(last) and order_error(last, row) is some(error) { fail error }
  @rows.push(row)
}

fn order_error(earlier: Row, later: Row) -> TableError? {
  degrees_rise = match (earlier.degrees_of_freedom, later.degrees_of_freedom) {
    (:infinite, _) => false
    (:finite(_), :infinite) => true
    (:finite(a), :finite(b)) => not b.is_at_most(a)
  }

  if not degrees_rise { return :degrees_must_rise }
  if not later.factor.is_at_most(earlier.factor) { return :factor_must_not_rise }
  none
}

// Effective degrees of freedom, kept as a fraction so that they're never rounded up to a row. A
// denominator of 0 stands for infinity.
pub data Effective { numerator: Number, denominator: Number }

pub fn Effective.reaches(self, degrees: DegreesOfFreedom) -> Bool {
  claim result == match degrees {
    :infinite => @denominator.exact().units == 0
    :finite(count) => count.exact().times(@denominator.exact()).is_at_most(@numerator.exact())
  }

  match degrees {
    :infinite => @denominator.is_zero()
    :finite(count) => count.times(@denominator).is_at_most(@numerator)
  }
}

// The Welch-Satterthwaite formula (GUM G.4.1): the variance squared, over the sum of (c u)⁴ / ν.
fn effective_degrees_of_freedom(sources: Sources) -> Effective {
  proved require sources.are_independent()

  var sum_numerator = Number.of(0), sum_denominator = Number.of(1)
  for source in sources.list {
    :finite(count) = source.degrees_of_freedom else continue
    term = source.variance().squared()
    sum_numerator = sum_numerator.times(count).plus(term.times(sum_denominator))
    sum_denominator = sum_denominator.times(count)
  }

  Effective {
    numerator: sources.variance().squared().times(sum_denominator),
    denominator: sum_numerator,
  }
}

// Returns the last row whose degrees of freedom are reached. It never interpolates.
fn Table.look_up(self, effective: Effective) -> Row? {
  claim (result is none) == every row in @rows { not effective.reaches(row.degrees_of_freedom) }
  claim if result is some(found) {
    effective.reaches(found.degrees_of_freedom) and any at in 0..@rows.size {
      @rows[at] == found and every later in at + 1..@rows.size {
        not effective.reaches(@rows[later].degrees_of_freedom)
      }
    }
  }

  at = try @rows.find_last_where(row => effective.reaches(row.degrees_of_freedom))
  @rows[at]
}

pub type Coverage = from_table(Effective, Row) | stated(Positive) | unavailable(Obstacle)

// Why there's no factor. `below_table` holds the table's first row.
pub type Obstacle = correlated | no_table | below_table(Effective, Row)

pub fn Coverage.factor(self) -> Number? {
  match self {
    :from_table(_, row) => row.factor
    :stated(factor) => factor
    :unavailable(_) => none
  }
}

pub fn choose_coverage(sources: Sources, lab_table: Table, stated: Positive?) -> Coverage {
  // Correlated sources get the stated factor or none, whatever the table holds.
  claim if not sources.are_independent() { result.factor() == stated }
  claim if not sources.are_independent() and stated is none { result is :unavailable(:correlated) }

  // Independent sources get the table's factor or none, whatever is stated.
  claim if sources.are_independent() and not lab_table.rows.is_empty() {
    match lab_table.look_up(effective_degrees_of_freedom(sources)) {
      some(row) => result.factor() == row.factor
      none => result is :unavailable(:below_table(_, _))
    }
  }

  claim if lab_table.rows.is_empty() { result.factor() == stated }

  if not sources.are_independent() { return stated_or(stated, :correlated) }
  first_row = lab_table.rows.first() else return stated_or(stated, :no_table)
  effective = effective_degrees_of_freedom(sources)
  match lab_table.look_up(effective) {
    some(row) => :from_table(effective, row)
    none => :unavailable(:below_table(effective, first_row))
  }
}

fn stated_or(stated: Positive?, take obstacle: Obstacle) -> Coverage {
  if stated is some(factor) { :stated(factor) } else { :unavailable(obstacle) }
}
