// Each step of the elimination either shows weights that make the form negative, or leaves a
// smaller matrix that's semidefinite exactly if this one is.
part of semidefinite_exact

pub spec fn is_reduced_row(
  row: [Integer],
  before: [Integer],
  shared: [Integer],
  own_share: Int,
  pivot: Int,
  divisor: Int,
) -> Bool {
  row.size == before.size and row.size == shared.size and every j in 0..row.size {
    row[j].value() * divisor == before[j].value() * pivot - own_share * shared[j].value()
  }
}

pub spec fn is_reduced(
  rows: [List<Integer>],
  before: [List<Integer>],
  shared: [Integer],
  pivot: Int,
  divisor: Int,
) -> Bool {
  rows.size == before.size and rows.size == shared.size and every i in 0..rows.size {
    is_reduced_row(rows[i], before[i], shared[i..], shared[i].value(), pivot, divisor)
  }
}

pub proof fn form_is_not_negative(rows: [List<Integer>], x: [Int]) {
  require is_semidefinite(rows)
  claim form(rows, x) >= 0
}

// Weights of 0, but for a 1 at `at`.
spec fn only(at: Int) -> [Int] {
  claim result.size > 0

  if at <= 0 { [1] } else { [0] + only(at - 1) }
}

proof fn dot_with_only(entries: [Integer], at: Int) {
  require 0 <= at < entries.size
  claim dot(entries, only(at)) == entries[at].value()

  if at > 0 { dot_with_only(entries[1..], at - 1) }
}

pub proof fn negative_pivot(rows: [List<Integer>]) {
  require rows.size > 0, is_triangle(rows), rows[0][0].value() < 0
  claim not is_semidefinite(rows)

  if is_semidefinite(rows) { form_is_not_negative(rows, [1]) }
}

// The form is linear in the first weight, so a large enough one makes it negative.
proof fn zero_pivot_that_shares(rows: [List<Integer>], offset: Int) {
  require 0 <= offset < rows.size, is_triangle(rows)
  require rows[0][0].value() == 0, rows[0][offset].value() != 0
  claim not is_semidefinite(rows)

  spec others = only(offset - 1)
  spec share = rows[0][offset].value()
  spec rest = form(rows[1..], others)
  spec large = max(rest, 0) + 1
  spec first = if share > 0 { -large } else { large }
  dot_with_only(rows[0][1..], offset - 1)
  prove form(rows, [first] + others) == 2 * first * share + rest
}

pub proof fn dot_with_zeros(entries: [Integer], x: [Int]) {
  require every entry in entries { entry.value() == 0 }
  claim dot(entries, x) == 0
}

proof fn zero_row(rows: [List<Integer>]) {
  require rows.size > 0, is_triangle(rows), every entry in rows[0] { entry.value() == 0 }
  claim is_semidefinite(rows[1..]) == is_semidefinite(rows)

  if is_semidefinite(rows) {
    prove every x: Weights { form(rows[1..], x.values) >= 0 } by {
      form_is_not_negative(rows, [0] + x.values)
    }
  }

  if is_semidefinite(rows[1..]) {
    prove every x: Weights { form(rows, x.values) >= 0 } by {
      if x.values.size > 0 { dot_with_zeros(rows[0][1..], x.values[1..]) }
    }
  }
}

proof fn reduced_dot(
  row: [Integer],
  before: [Integer],
  shared: [Integer],
  own_share: Int,
  pivot: Int,
  divisor: Int,
  x: [Int],
) {
  require is_reduced_row(row, before, shared, own_share, pivot, divisor)
  claim dot(row, x) * divisor == dot(before, x) * pivot - own_share * dot(shared, x)

  if row.size > 0 and x.size > 0 {
    reduced_dot(row[1..], before[1..], shared[1..], own_share, pivot, divisor, x[1..])
  }
}

pub proof fn reduced_form(
  rows: [List<Integer>],
  before: [List<Integer>],
  shared: [Integer],
  pivot: Int,
  divisor: Int,
  x: [Int],
) {
  require is_reduced(rows, before, shared, pivot, divisor)
  claim form(rows, x) * divisor == form(before, x) * pivot - dot(shared, x) * dot(shared, x)

  if rows.size > 0 and x.size > 0 {
    spec share = shared[0].value()
    reduced_form(rows[1..], before[1..], shared[1..], pivot, divisor, x[1..])
    reduced_dot(rows[0][1..], before[0][1..], shared[1..], share, pivot, divisor, x[1..])
    big.multiply_both_sides(
      x[0] * x[0],
      rows[0][0].value() * divisor,
      before[0][0].value() * pivot - share * share,
    )
  }
}

// Completing the square splits the form into a square and the form of the smaller matrix.
proof fn complete_the_square(
  rows: [List<Integer>],
  smaller: [List<Integer>],
  divisor: Int,
  first: Int,
  others: [Int],
) {
  require rows.size > 0, is_triangle(rows)

  spec pivot = rows[0][0].value()
  spec base = pivot * first + dot(rows[0][1..], others)

  require is_reduced(smaller, rows[1..], rows[0][1..], pivot, divisor)

  claim form(rows, [first] + others) * pivot == base * base + form(smaller, others) * divisor

  reduced_form(smaller, rows[1..], rows[0][1..], pivot, divisor, others)
}

pub spec fn scaled(x: [Int], factor: Int) -> [Int] {
  claim result.size == x.size

  if x.size == 0 { [] } else { [x[0] * factor] + scaled(x[1..], factor) }
}

pub proof fn scaled_dot(entries: [Integer], x: [Int], factor: Int) {
  claim dot(entries, scaled(x, factor)) == dot(entries, x) * factor

  if entries.size > 0 and x.size > 0 { scaled_dot(entries[1..], x[1..], factor) }
}

pub proof fn scaled_form(rows: [List<Integer>], x: [Int], factor: Int) {
  claim form(rows, scaled(x, factor)) == form(rows, x) * factor * factor

  if rows.size > 0 and x.size > 0 and rows[0].size > 0 {
    prove scaled(x, factor)[1..] == scaled(x[1..], factor)
    scaled_dot(rows[0][1..], x[1..], factor)
    scaled_form(rows[1..], x[1..], factor)
  }
}

proof fn positive_pivot(rows: [List<Integer>], smaller: [List<Integer>], divisor: Int) {
  require rows.size > 0, is_triangle(rows), divisor > 0

  spec pivot = rows[0][0].value()

  require pivot > 0, is_reduced(smaller, rows[1..], rows[0][1..], pivot, divisor)

  claim is_semidefinite(smaller) == is_semidefinite(rows), is_triangle(smaller)

  // Scaling the other weights by the pivot lets a whole first weight cancel the square.
  if is_semidefinite(rows) {
    prove every x: Weights { form(smaller, x.values) >= 0 } by {
      spec others = scaled(x.values, pivot)
      spec first = -dot(rows[0][1..], x.values)
      scaled_dot(rows[0][1..], x.values, pivot)
      scaled_form(smaller, x.values, pivot)
      complete_the_square(rows, smaller, divisor, first, others)
      form_is_not_negative(rows, [first] + others)
      same_sign(form(rows, [first] + others), pivot, form(smaller, others), divisor)
      same_sign(form(smaller, others), 1, form(smaller, x.values), pivot * pivot)
    }

    unfold is_semidefinite(smaller)
  }

  if is_semidefinite(smaller) {
    prove every x: Weights { form(rows, x.values) >= 0 } by {
      if x.values.size > 0 {
        prove [x.values[0]] + x.values[1..] == x.values
        complete_the_square(rows, smaller, divisor, x.values[0], x.values[1..])
        form_is_not_negative(smaller, x.values[1..])
      }
    }
  }
}
