// Decides quickly whether a matrix is positive semidefinite, unless it's very near the edge.
//
// Exact elimination makes its numbers longer at every step. This is Cholesky's, which keeps their
// length by rounding. It rounds against the answer that it's testing, so that answer is certain.
import big { Integer }
import ./fraction { same_sign }
import ./number { Number }
import ./rounding { root_rounded_up }
import ./semidefinite_exact {
  Triangle, Weights, dot, form, form_is_not_negative, is_reduced, is_reduced_row, is_semidefinite,
  is_triangle, negative_pivot, reduced_form, scaled, scaled_dot, scaled_form,
}

part proofs/semidefinite_quick

// `indefinite` holds how many of the first rows are enough to show it.
pub type Finding = semidefinite | indefinite(Size) | too_close

// Which side of the exact matrix a rounded one stays on.
table Side | sign: Int {
  below    | -1
  above    | 1
}

// It resolves about half as many digits as the diagonal's entries have.
pub fn decide(matrix: Triangle) -> Finding {
  proved require is_triangle(matrix)
  claim if result is :semidefinite { is_semidefinite(matrix) }
  claim if result is :indefinite(_) { not is_semidefinite(matrix) }

  last = find_doubtful_pivot(matrix) else return :semidefinite
  if has_negative_pivot(matrix, last) { :indefinite(last + 1) } else { :too_close }
}

// Returns the first step whose pivot is too small when the matrix is rounded down.
fn find_doubtful_pivot(take matrix: Triangle) -> Size? {
  proved require is_triangle(matrix)
  claim if result is some(step) { step < matrix.size } else { is_semidefinite(matrix) }

  spec original = matrix
  size = matrix.size
  for step in 0..size {
    invariant if is_semidefinite(matrix[step..]) { is_semidefinite(original) }

    pivot = matrix[step][0]
    if pivot.sign() <= 0 { return step }
    root = whole_root_rounded_up(pivot).sub_int(size + 1)
    if root.sign() <= 0 { return step }
    eliminate(edit matrix[step..], root, :below)
  }

  none
}

// Whether a pivot up to step `last` is negative even when the matrix is rounded up.
fn has_negative_pivot(take matrix: Triangle, last: Size) -> Bool {
  proved require is_triangle(matrix), last < matrix.size
  claim if result { not is_semidefinite(matrix) }

  spec original = matrix
  size = matrix.size
  for step in 0..last + 1 {
    invariant if is_semidefinite(original) { is_semidefinite(matrix[step..]) }

    pivot = matrix[step][0]
    if pivot.sign() < 0 {
      proof negative_pivot(matrix[step..])
      return true
    }

    eliminate(edit matrix[step..], whole_root_rounded_up(pivot).add_int(size), :above)
  }

  false
}

fn whole_root_rounded_up(square: Integer) -> Integer {
  proved require square.value() >= 0
  claim result.value() >= 0, square.value() <= result.value() * result.value()
  claim result.value() == 0 or (result.value() - 1) * (result.value() - 1) < square.value()

  root_rounded_up(Number { units: square, places: 0 }, 0).units
}

// Takes out of the other rows what they share with the first. `root` stands for the square root of
// its pivot.
//
// Each share's division leaves a remainder of less than `root`. Moving that share's own entry on
// the diagonal by `root`, and the pivot by as much again, more than makes up for it.
fn eliminate(edit rows: [List<Integer>], root: Integer, side: Side) {
  proved require rows.size > 0, is_triangle(rows), leaves_room(rows, root.value(), side)
  claim is_triangle(rows[1..]), is_bound(rows[1..], old rows, side)

  spec before = rows
  shares = shares_of(rows[0][1..], root)
  subtract_products(edit rows[1..], shares)
  spec reduced = rows[1..]
  add_to_diagonal(edit rows[1..], root.mul_int(side.sign))
  proof rounded_step(before, reduced, rows[1..], shares, root.value(), side)
}

fn shares_of(entries: [Integer], root: Integer) -> List<Integer> {
  proved require root.value() > 0
  claim are_shares(result, entries, root.value())

  entries.map(entry => (entry.div_rem_truncated(root) else panic("a root is positive")).quotient)
}

fn subtract_products(edit rows: [List<Integer>], shares: [Integer]) {
  proved require is_triangle(rows), shares.size == rows.size
  claim is_reduced(rows, old rows, shares, 1, 1)

  for at in 0..rows.size {
    if not shares[at].is_zero() { subtract_from_row(edit rows[at], shares[at..]) }
  }
}

fn subtract_from_row(edit row: [Integer], shares: [Integer]) {
  proved require shares.size == row.size, row.size > 0
  claim is_reduced_row(row, old row, shares, shares[0].value(), 1, 1)

  for at in 0..row.size { row[at] = row[at].sub(shares[0].mul(shares[at])) }
}

fn add_to_diagonal(edit rows: [List<Integer>], amount: Integer) {
  proved require is_triangle(rows)
  claim is_shifted(rows, old rows, amount.value())

  for at in 0..rows.size { rows[at][0] = rows[at][0].add(amount) }
}
