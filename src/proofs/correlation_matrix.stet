// A group's matrix is semidefinite exactly if its correlations are possible. These proofs multiply
// the variance by a power of ten, which makes it a sum of whole numbers.
part of consistency

spec fn fit_in(links: [Correlation], places: Int) -> Bool {
  places >= 0 and every link in links { link.coefficient.places <= places }
}

spec fn squares(weights: [Int]) -> Int { weights.sum(each => each * each) }

spec fn link_term(link: Correlation, weights: [Int], places: Int) -> Int {
  link.coefficient.exact().units_at(places)
    * (2 * weight(weights, link.first) * weight(weights, link.second))
}

spec fn link_terms(links: [Correlation], weights: [Int], places: Int) -> Int {
  links.sum(link => link_term(link, weights, places))
}

spec fn scaled_variance(links: [Correlation], weights: [Int], places: Int) -> Int {
  squares(weights) * power(10, places) + link_terms(links, weights, places)
}

proof fn variance_at(links: [Correlation], weights: [Int], places: Int) {
  require fit_in(links, places)
  claim 0 <= variance_of_sum(links, weights).places <= places
  claim variance_of_sum(links, weights).units_at(places) == scaled_variance(links, weights, places)

  if links.last() is some(last) {
    spec others = links[..links.size - 1]
    spec product = whole(2 * weight(weights, last.first) * weight(weights, last.second))
    variance_at(others, weights, places)
    sum_at(variance_of_sum(others, weights), last.coefficient.exact().times(product), places)
    prove link_terms(links, weights, places)
      == link_terms(others, weights, places) + link_term(last, weights, places)
  }
}

proof fn possible_at(links: [Correlation], weights: [Int], places: Int) {
  require fit_in(links, places), are_possible(links)
  claim scaled_variance(links, weights, places) >= 0

  variance_at(links, weights, places)
}

proof fn possible_if_never_negative(links: [Correlation], places: Int) {
  require fit_in(links, places)
  require every weights: Weights { scaled_variance(links, weights.values, places) >= 0 }
  claim are_possible(links)

  prove every weights: Weights { variance_of_sum(links, weights.values).units >= 0 } by {
    variance_at(links, weights.values, places)
  }
}

spec fn are_distinct(members: [Size]) -> Bool { members.all_distinct(member => member) }

spec fn are_among(links: [Correlation], members: [Size]) -> Bool {
  every link in links { members.has(link.first) and members.has(link.second) }
}

// `x` has a weight for each row of the matrix, and `weights` has one for each source.
spec fn agree(members: [Size], x: [Int], weights: [Int]) -> Bool {
  every row, member in members { weight(x, row) == weight(weights, member) }
}

spec fn member_squares(members: [Size], weights: [Int]) -> Int {
  members.sum(member => weight(weights, member) * weight(weights, member))
}

spec fn is_matrix_of(
  matrix: [List<Integer>],
  members: [Size],
  links: [Correlation],
  places: Int,
) -> Bool {
  every x: Weights {
    every weights: Weights {
      if agree(members, x.values, weights.values) {
        form(matrix, x.values)
          == member_squares(members, weights.values) * power(10, places)
            + link_terms(links, weights.values, places)
      }
    }
  }
}

spec fn is_diagonal(matrix: [List<Integer>], entry: Int) -> Bool {
  every row in matrix {
    every at, cell in row {
      cell.value() == if at == 0 { entry } else { 0 }
    }
  }
}

proof fn diagonal_form(
  matrix: [List<Integer>],
  entry: Int,
  members: [Size],
  x: [Int],
  weights: [Int],
) {
  require is_triangle(matrix), is_diagonal(matrix, entry), matrix.size == members.size
  require agree(members, x, weights)
  claim form(matrix, x) == member_squares(members, weights) * entry

  if matrix.size > 0 {
    spec others = x[min(1, x.size)..]
    diagonal_form(matrix[1..], entry, members[1..], others, weights)
    semidefinite_exact.dot_with_zeros(matrix[0][1..], others)
  }
}

proof fn matrix_of_no_links(
  matrix: [List<Integer>],
  members: [Size],
  links: [Correlation],
  places: Int,
) {
  require is_triangle(matrix),
    is_diagonal(matrix, power(10, places)),
    matrix.size == members.size,
    links.size == 0
  claim is_matrix_of(matrix, members, links, places)

  prove every x: Weights {
    every weights: Weights {
      if agree(members, x.values, weights.values) {
        form(matrix, x.values) == member_squares(members, weights.values) * power(10, places)
      }
    }
  } by {
    if agree(members, x.values, weights.values) {
      diagonal_form(matrix, power(10, places), members, x.values, weights.values)
    }
  }
}

spec fn is_raised(before: [Integer], after: [Integer], at: Int, amount: Int) -> Bool {
  after.size == before.size and 0 <= at < before.size and every j in 0..before.size {
    after[j].value() == before[j].value() + if j == at { amount } else { 0 }
  }
}

proof fn raised_dot(before: [Integer], after: [Integer], at: Int, amount: Int, x: [Int]) {
  require is_raised(before, after, at, amount)
  claim dot(after, x) == dot(before, x) + amount * weight(x, at)
}

proof fn raised_form(
  before: [List<Integer>],
  after: [List<Integer>],
  row: Int,
  offset: Int,
  amount: Int,
  x: [Int],
) {
  require is_triangle(before), 0 <= row < before.size, offset > 0
  require after.size == before.size,
    after == before.with_item_at(row, after[row]),
    is_raised(before[row], after[row], offset, amount)
  claim form(after, x) == form(before, x) + amount * (2 * weight(x, row) * weight(x, row + offset))

  if x.size > 0 {
    if row == 0 {
      raised_dot(before[0][1..], after[0][1..], offset - 1, amount, x[1..])
    } else {
      raised_form(before[1..], after[1..], row - 1, offset, amount, x[1..])
    }
  }
}

proof fn matrix_of_one_more(
  before: [List<Integer>],
  after: [List<Integer>],
  members: [Size],
  links: [Correlation],
  places: Int,
  row: Int,
  offset: Int,
) {
  require links.size > 0, is_matrix_of(before, members, links[..links.size - 1], places)
  require is_triangle(before),
    before.size == members.size,
    0 <= row,
    offset > 0,
    row + offset < members.size

  spec link = links[links.size - 1]
  spec amount = link.coefficient.exact().units_at(places)

  require (members[row] == link.first and members[row + offset] == link.second)
    or (members[row] == link.second and members[row + offset] == link.first)
  require after.size == before.size,
    after == before.with_item_at(row, after[row]),
    is_raised(before[row], after[row], offset, amount)

  claim is_matrix_of(after, members, links, places)

  prove every x: Weights {
    every weights: Weights {
      if agree(members, x.values, weights.values) {
        form(after, x.values)
          == member_squares(members, weights.values) * power(10, places)
            + link_terms(links, weights.values, places)
      }
    }
  } by {
    if agree(members, x.values, weights.values) {
      raised_form(before, after, row, offset, amount, x.values)
    }
  }
}

proof fn members_weigh_less(members: [Size], weights: [Int]) {
  require are_distinct(members)
  decreases members.size
  claim member_squares(members, weights) <= squares(weights)

  if members.last() is some(last) {
    spec earlier = members[..members.size - 1]
    spec others = if last < weights.size { weights.with_item_at(last, 0) } else { weights }
    members_weigh_less(earlier, others)
    prove every member in earlier { weight(others, member) == weight(weights, member) }
  }
}

// Gives each member the weight of its row, and every other source none.
spec fn spread(members: [Size], x: [Int]) -> [Int] {
  claim result.size == Size.largest() + 1
  claim every source, own in result { own == 0 or members.has(source) }

  last = members.last() else return range_list(0, Size.largest() + 1).map(_ => 0)
  spread(members[..members.size - 1], x).with_item_at(last, weight(x, members.size - 1))
}

proof fn spread_agrees(members: [Size], x: [Int]) {
  require are_distinct(members)
  claim agree(members, x, spread(members, x))
  claim squares(spread(members, x))
    == range_list(0, members.size).sum(row => weight(x, row) * weight(x, row))

  if members.last() is some(last) {
    spec earlier = members[..members.size - 1]
    spread_agrees(earlier, x)
    prove spread(earlier, x)[last] == 0
  }
}

proof fn agreeing_squares(members: [Size], x: [Int], weights: [Int]) {
  require agree(members, x, weights)
  claim member_squares(members, weights)
    == range_list(0, members.size).sum(row => weight(x, row) * weight(x, row))

  if members.size > 0 { agreeing_squares(members[..members.size - 1], x, weights) }
}

proof fn matrix_decides(
  matrix: [List<Integer>],
  members: [Size],
  links: [Correlation],
  places: Int,
) {
  require are_distinct(members), fit_in(links, places), is_matrix_of(matrix, members, links, places)
  claim is_semidefinite(matrix) == are_possible(links)

  if is_semidefinite(matrix) {
    prove every weights: Weights { scaled_variance(links, weights.values, places) >= 0 } by {
      spec x = members.map(member => weight(weights.values, member))
      form_is_not_negative(matrix, x)
      members_weigh_less(members, weights.values)
    }

    possible_if_never_negative(links, places)
  }

  if are_possible(links) {
    prove every x: Weights { form(matrix, x.values) >= 0 } by {
      spec weights = spread(members, x.values)
      spread_agrees(members, x.values)
      agreeing_squares(members, x.values, weights)
      possible_at(links, weights, places)
    }
  }
}
