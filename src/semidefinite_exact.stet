// Decides exactly whether a symmetric matrix of whole numbers is positive semidefinite. This can be
// slow, so it only gets the matrices that semidefinite_quick.stet gives up on.
import big { Integer }
import ./fraction { same_sign }

part proofs/semidefinite_exact

// The upper triangle of a symmetric matrix. Each row begins on the diagonal.
pub type Triangle = List<List<Integer>>

pub spec fn is_triangle(rows: [List<Integer>]) -> Bool {
  every at, row in rows { row.size == rows.size - at }
}

// Whole numbers of any size. Those past the end of the list count as 0.
pub spec data Weights { values: List<Int> }

pub spec fn weight(weights: [Int], at: Int) -> Int { weights.get(at) else 0 }

// The quadratic form xᵀ M x.
pub spec fn form(rows: [List<Integer>], x: [Int]) -> Int {
  if rows.size == 0 or x.size == 0 or rows[0].size == 0 { return 0 }
  x[0] * (rows[0][0].value() * x[0] + 2 * dot(rows[0][1..], x[1..])) + form(rows[1..], x[1..])
}

pub spec fn dot(entries: [Integer], x: [Int]) -> Int {
  if entries.size == 0 or x.size == 0 { return 0 }
  entries[0].value() * x[0] + dot(entries[1..], x[1..])
}

pub spec fn is_semidefinite(rows: [List<Integer>]) -> Bool {
  opaque
  every x: Weights { form(rows, x.values) >= 0 }
}

// Returns some rows that show that the matrix isn't positive semidefinite, or none if it is.
//
// This is Bareiss's elimination, which stays in whole numbers. Correlations such as 1 put a matrix
// exactly on the edge of what's possible, where floats could fall on either side.
pub fn find_indefinite_rows(take matrix: Triangle) -> List<Int>? {
  proved require is_triangle(matrix)
  claim (result is none) == is_semidefinite(matrix)

  spec original = matrix
  size = matrix.size
  var previous_pivot = Integer.from_int(1)
  for step in 0..size {
    invariant matrix.size == size, is_triangle(matrix[step..]), previous_pivot.value() > 0
    invariant is_semidefinite(matrix[step..]) == is_semidefinite(original)

    spec remaining = matrix[step..]
    row = copy matrix[step]
    pivot = row[0]
    if pivot.sign() < 0 {
      proof negative_pivot(remaining)
      return List.filled_by(step + 1, earlier => earlier)
    }

    // The earlier sources fully determine this one, so nothing may be left for it to share.
    if pivot.is_zero() {
      if row.find_where(entry => not entry.is_zero()) is some(offset) {
        proof zero_pivot_that_shares(remaining, offset)
        return List.filled_by(step + 1, earlier => earlier) + [step + offset]
      }

      proof zero_row(remaining)
      continue
    }

    eliminate(edit matrix[step + 1..], row[1..], pivot, previous_pivot)
    proof positive_pivot(remaining, matrix[step + 1..], previous_pivot.value())
    previous_pivot = pivot
  }

  none
}

// Takes out of `rows` what they share with the pivot's row.
fn eliminate(
  edit rows: [List<Integer>],
  shared: [Integer],
  pivot: Integer,
  previous_pivot: Integer,
) {
  proved require is_triangle(rows), shared.size == rows.size
  claim is_reduced(rows, old rows, shared, pivot.value(), previous_pivot.value())

  for at in 0..rows.size {
    eliminate_row(edit rows[at], shared[at..], pivot, previous_pivot)
  }
}

fn eliminate_row(edit row: [Integer], shared: [Integer], pivot: Integer, previous_pivot: Integer) {
  proved require shared.size == row.size, row.size > 0
  claim is_reduced_row(
    row,
    old row,
    shared,
    shared[0].value(),
    pivot.value(),
    previous_pivot.value(),
  )

  spec before = row
  for at in 0..row.size {
    invariant every j in 0..at {
      row[j].value() * previous_pivot.value()
        == before[j].value() * pivot.value() - shared[0].value() * shared[j].value()
    }

    row[at] = divide_exactly(row[at].mul(pivot).sub(shared[0].mul(shared[at])), previous_pivot)
  }
}

// Bareiss's theorem says that there's no remainder. That isn't proved here, so it's checked.
fn divide_exactly(minor: Integer, previous_pivot: Integer) -> Integer {
  claim result.value() * previous_pivot.value() == minor.value()

  division = minor.div_rem_truncated(previous_pivot) else panic("a pivot is positive")
  if not division.remainder.is_zero() { panic("Bareiss's divisions are exact") }
  division.quotient
}
