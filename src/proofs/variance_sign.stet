// A budget's variance is that of one weighted sum, whose weights are the sources' contributions.
part of consistency

pub proof fn variance_is_not_negative(sources: Sources) {
  require are_possible(sources.correlations)
  claim sources.exact_variance().units >= 0

  spec (list, links) = (sources.list, sources.correlations)
  spec shift = contribution_places(list)
  spec places = enough_places(links)
  squares_at(list, shift, places)
  covariances_at(list, links, shift, places)
  sum_at(sum_of_squares(list), sum_of_covariances(list, links), places + 2 * shift)
  possible_at(links, contributions(list, shift), places)
}

spec fn are_whole_at(list: [Source], shift: Int) -> Bool {
  shift >= 0 and every source in list { source.exact_contribution().places <= shift }
}

spec fn contribution_places(list: [Source]) -> Int {
  claim are_whole_at(list, result)

  last = list.last() else return 0
  max(contribution_places(list[..list.size - 1]), last.exact_contribution().places)
}

spec fn contributions(list: [Source], shift: Int) -> [Int] {
  list.map(source => source.exact_contribution().units_at(shift))
}

proof fn squares_at(list: [Source], shift: Int, places: Int) {
  require are_whole_at(list, shift), places >= 0
  claim 0 <= sum_of_squares(list).places <= 2 * shift
  claim sum_of_squares(list).units_at(places + 2 * shift)
    == squares(contributions(list, shift)) * power(10, places)

  if list.last() is some(last) {
    spec others = list[..list.size - 1]
    spec contribution = last.exact_contribution()
    spec scaled = contribution.units_at(shift)
    squares_at(others, shift, places)
    square_at(contribution, shift)
    number.rescale(contribution.squared(), 2 * shift, places + 2 * shift)
    sum_at(sum_of_squares(others), contribution.squared(), places + 2 * shift)
    prove squares(contributions(list, shift))
      == squares(contributions(others, shift)) + scaled * scaled
  }
}

proof fn covariances_at(list: [Source], links: [Correlation], shift: Int, places: Int) {
  require are_whole_at(list, shift),
    fit_in(links, places),
    every link in links { link.second < list.size }

  spec weights = contributions(list, shift)
  claim 0 <= sum_of_covariances(list, links).places <= places + 2 * shift
  claim sum_of_covariances(list, links).units_at(places + 2 * shift)
    == link_terms(links, weights, places)

  if links.last() is some(last) {
    spec others = links[..links.size - 1]
    spec (first, second) =
      (list[last.first].exact_contribution(), list[last.second].exact_contribution())
    spec term = whole(2).times(last.coefficient.exact().times(first).times(second))
    covariances_at(list, others, shift, places)
    product_at(last.coefficient.exact(), places, first, shift)
    product_at(last.coefficient.exact().times(first), places + shift, second, shift)
    prove term.units_at(places + 2 * shift) == link_term(last, weights, places)
    sum_at(sum_of_covariances(list, others), term, places + 2 * shift)
  }
}
