// A rounded step leaves a smaller matrix whose form, plus a square, is on one side of the form that
// it began with, for all weights.
part of semidefinite_quick

// The root's square is far enough to one side of the pivot to make up for every share's remainder.
spec fn leaves_room(rows: [List<Integer>], root: Int, side: Side) -> Bool {
  rows.size > 0
    and rows[0].size > 0
    and root > 0
    and side.sign * (root * root - rows[0][0].value()) >= (rows.size - 1) * root
}

spec fn is_bound(smaller: [List<Integer>], rows: [List<Integer>], side: Side) -> Bool {
  match side {
    :below => is_semidefinite(rows) or not is_semidefinite(smaller)
    :above => is_semidefinite(smaller) or not is_semidefinite(rows)
  }
}

spec fn are_shares(shares: [Integer], entries: [Integer], root: Int) -> Bool {
  shares.size == entries.size and every at in 0..shares.size {
    -root < entries[at].value() - root * shares[at].value() < root
  }
}

spec fn is_shifted_row(row: [Integer], before: [Integer], amount: Int) -> Bool {
  row.size > 0
    and row.size == before.size
    and row[0].value() == before[0].value() + amount
    and row[1..] == before[1..]
}

spec fn is_shifted(rows: [List<Integer>], before: [List<Integer>], amount: Int) -> Bool {
  rows.size == before.size
    and every at in 0..rows.size { is_shifted_row(rows[at], before[at], amount) }
}

// The sum of the squares of the first `count` weights.
spec fn squares(x: [Int], count: Int) -> Int {
  if count <= 0 or x.size == 0 { 0 } else { x[0] * x[0] + squares(x[1..], count - 1) }
}

proof fn shifted_form(rows: [List<Integer>], before: [List<Integer>], amount: Int, x: [Int]) {
  require is_shifted(rows, before, amount)
  claim form(rows, x) == form(before, x) + amount * squares(x, rows.size)

  if rows.size > 0 and x.size > 0 { shifted_form(rows[1..], before[1..], amount, x[1..]) }
}

proof fn one_remainder(remainder: Int, root: Int, a: Int, b: Int) {
  require -root < remainder < root
  claim 2 * a * b * remainder <= root * (a * a + b * b)

  // The claim is half the sum of these two.
  prove (root + remainder) * ((a - b) * (a - b)) >= 0
  prove (root - remainder) * ((a + b) * (a + b)) >= 0  // This mirrors the first.
}

proof fn all_remainders(shares: [Integer], entries: [Integer], root: Int, first: Int, x: [Int]) {
  require are_shares(shares, entries, root), root > 0
  claim 2 * first * (dot(entries, x) - root * dot(shares, x))
    <= root * (shares.size * first * first + squares(x, shares.size))

  if shares.size > 0 and x.size > 0 {
    all_remainders(shares[1..], entries[1..], root, first, x[1..])
    one_remainder(entries[0].value() - root * shares[0].value(), root, first, x[0])
  }
}

spec fn is_step(
  rows: [List<Integer>],
  reduced: [List<Integer>],
  smaller: [List<Integer>],
  shares: [Integer],
  root: Int,
  side: Side,
) -> Bool {
  is_triangle(rows)
    and leaves_room(rows, root, side)
    and are_shares(shares, rows[0][1..], root)
    and is_reduced(reduced, rows[1..], shares, 1, 1)
    and is_shifted(smaller, reduced, root * side.sign)
}

proof fn rounded_form(
  rows: [List<Integer>],
  reduced: [List<Integer>],
  smaller: [List<Integer>],
  shares: [Integer],
  root: Int,
  side: Side,
  first: Int,
  others: [Int],
) {
  require is_step(rows, reduced, smaller, shares, root, side)

  spec base = root * first + dot(shares, others)
  claim side.sign * (base * base + form(smaller, others) - form(rows, [first] + others)) >= 0

  reduced_form(reduced, rows[1..], shares, 1, 1, others)
  shifted_form(smaller, reduced, root * side.sign, others)
  all_remainders(shares, rows[0][1..], root, side.sign * first, others)
  prove (side.sign * (root * root - rows[0][0].value()) - shares.size * root) * (first * first) >= 0
}

proof fn rounded_step(
  rows: [List<Integer>],
  reduced: [List<Integer>],
  smaller: [List<Integer>],
  shares: [Integer],
  root: Int,
  side: Side,
) {
  require is_step(rows, reduced, smaller, shares, root, side)
  claim is_triangle(smaller), is_bound(smaller, rows, side)

  // Scaling the other weights by the root lets a whole first weight cancel the square.
  if side is :above and is_semidefinite(rows) {
    prove every x: Weights { form(smaller, x.values) >= 0 } by {
      spec others = scaled(x.values, root)
      spec first = -dot(shares, x.values)
      scaled_dot(shares, x.values, root)
      scaled_form(smaller, x.values, root)
      rounded_form(rows, reduced, smaller, shares, root, side, first, others)
      form_is_not_negative(rows, [first] + others)
      same_sign(form(smaller, others), 1, form(smaller, x.values), root * root)
    }

    unfold is_semidefinite(smaller)
  }

  if side is :below and is_semidefinite(smaller) {
    prove every x: Weights { form(rows, x.values) >= 0 } by {
      if x.values.size > 0 {
        prove [x.values[0]] + x.values[1..] == x.values
        rounded_form(rows, reduced, smaller, shares, root, side, x.values[0], x.values[1..])
        form_is_not_negative(smaller, x.values[1..])
      }
    }
  }
}
