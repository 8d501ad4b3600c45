// Decides whether a set of correlations can all hold at once. They can if their matrix is positive
// semidefinite, which is to say that no combination of the sources has a negative variance.
import big { Integer, power }
import graph
import ./number { Exact, Number, product_at, square_at, sum_at, whole }
import ./ordering { least_linked_first, rows_of }
import ./semidefinite_exact {
  Triangle, Weights, dot, find_indefinite_rows, form, form_is_not_negative, is_semidefinite,
  is_triangle, weight,
}
import ./semidefinite_quick
import ./sources { Correlation, Source, Sources, sum_of_covariances, sum_of_squares }

part proofs/correlation_groups, proofs/correlation_matrix, proofs/variance_sign

// Whole weights are enough, since scaling all of them doesn't change the variance's sign.
pub spec fn are_possible(correlations: [Correlation]) -> Bool {
  opaque
  every weights: Weights { variance_of_sum(correlations, weights.values).units >= 0 }
}

// The variance of a weighted sum of quantities that have these correlations, and a variance of 1
// each.
spec fn variance_of_sum(correlations: [Correlation], weights: [Int]) -> Exact {
  last = correlations.last() else return whole(weights.sum(each => each * each))
  product = whole(2 * weight(weights, last.first) * weight(weights, last.second))
  variance_of_sum(correlations[..correlations.size - 1], weights)
    .plus(last.coefficient.exact().times(product))
}

// Returns the positions of some sources whose correlations are impossible, or none if all can hold.
pub fn find_conflict(sources: Sources) -> List<Int>? {
  claim (result is none) == are_possible(sources.correlations)

  links = sources.correlations.filter(correlation => not correlation.coefficient.is_zero())
  proof zeros_change_nothing(sources.correlations, links)

  // The work is cubic, so each group of sources that correlations connect is tested by itself.
  labels = label_groups(sources.list.size, links)
  groups = links.group_by(link => labels[link.first])
  prove every label, group in groups { group == group_of(links, labels, label) }
  for label, group in groups {
    if find_conflict_in_group(group) is some(positions) {
      proof if are_possible(links) { groups_of_possible_links(links, labels, label) }
      return positions
    }
  }

  proof links_of_possible_groups(links, labels)
  none
}

// Returns a label for each source, which it shares with all that it's linked to.
fn label_groups(source_count: Size, links: [Correlation]) -> List<Size> {
  proved require every link in links { link.second < source_count }
  claim result.size == source_count, stay_in_groups(links, result)

  var groups = graph.UnionFind.new()
  for at, link in links {
    invariant every done in links[..at] {
      groups.smallest_in_set(done.first) == groups.smallest_in_set(done.second)
    }

    _ = groups.union(link.first, link.second)
  }

  spec joined = groups
  var labels = List<Size>()
  for source in 0..source_count {
    invariant labels.size == source, groups.has_same_roots(joined)
    invariant every done, label in labels { label == joined.smallest_in_set(done) }

    labels.push(groups.find(source))
  }

  labels
}

fn find_conflict_in_group(links: [Correlation]) -> List<Int>? {
  claim (result is none) == are_possible(links)

  listed = members_of(links)
  places = most_places(links)

  // The quick test gives up at the first sources that are on the edge. In the order that they're
  // listed in, it may meet a clear conflict before those, which saves the slow test.
  var orders: List<List<Size>> = [least_linked_first(listed, links)]
  orders.push_unique(listed)

  // This many let the quick test see 20 places past the end of the longest coefficient.
  fine_places = 2 * (places + 20)
  for members in orders {
    fine = matrix_of(members, links, fine_places)
    proof matrix_decides(fine, members, links, fine_places)
    match semidefinite_quick.decide(fine) {
      :semidefinite => return none
      :indefinite(count) => return members[..count].sorted().map(member => Int(member))
      :too_close => {}
    }
  }

  matrix = matrix_of(listed, links, places)
  proof matrix_decides(matrix, listed, links, places)
  (try find_indefinite_rows(matrix)).map(row => Int(listed[row]))
}

// Returns the positions of the sources that these link.
fn members_of(links: [Correlation]) -> List<Size> {
  claim are_distinct(result), are_among(links, result)

  var members = Set<Size>()
  for at, link in links {
    invariant every done in links[..at] { members.has(done.first) and members.has(done.second) }

    members.add(link.first)
    members.add(link.second)
  }

  members.keys().sorted()
}

fn most_places(links: [Correlation]) -> Size {
  claim fit_in(links, result)

  var places: Size = 0
  for link in links { places = max(places, link.coefficient.places) }
  places
}

// Returns the correlation matrix of `members`, times 10^places.
fn matrix_of(members: [Size], links: [Correlation], places: Size) -> Triangle {
  proved require are_distinct(members), are_among(links, members), fit_in(links, places)
  claim is_triangle(result), is_matrix_of(result, members, links, places)

  rows = rows_of(members)
  var matrix = diagonal(members.size, Number.of(1).units_at(places))
  proof matrix_of_no_links(matrix, members, links[..0], places)
  for at, link in links {
    // Each link adds its own term to the form.
    invariant is_matrix_of(matrix, members, links[..at], places)

    spec before = matrix
    (first, second) = (rows[link.first], rows[link.second])
    row = min(first, second)
    offset = max(first, second) - row
    matrix[row][offset] = matrix[row][offset].add(link.coefficient.units_at(places))
    proof matrix_of_one_more(before, matrix, members, links[..at + 1], places, row, offset)
  }

  matrix
}

fn diagonal(size: Size, entry: Integer) -> Triangle {
  claim result.size == size, is_triangle(result), is_diagonal(result, entry.value())

  zero = Integer.from_int(0)
  List.filled_by(size, row => List.filled_by(size - row, at => if at == 0 { entry } else { zero }))
}
