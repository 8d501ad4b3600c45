// Groups that no correlation joins are possible together exactly if each is by itself, since the
// variance is the sum of theirs.
part of consistency

// Enough places for every coefficient.
spec fn enough_places(links: [Correlation]) -> Int {
  claim fit_in(links, result)

  last = links.last() else return 0
  max(enough_places(links[..links.size - 1]), last.coefficient.places)
}

proof fn zero_terms(all: [Correlation], weights: [Int], places: Int) {
  claim link_terms(all.filter(link => link.coefficient.exact().units != 0), weights, places)
    == link_terms(all, weights, places)
}

proof fn zeros_change_nothing(all: [Correlation], links: [Correlation]) {
  require links == all.filter(link => link.coefficient.exact().units != 0)
  claim are_possible(links) == are_possible(all)

  spec places = enough_places(all)
  if are_possible(all) {
    prove every weights: Weights { scaled_variance(links, weights.values, places) >= 0 } by {
      zero_terms(all, weights.values, places)
      possible_at(all, weights.values, places)
    }

    possible_if_never_negative(links, places)
  }

  if are_possible(links) {
    prove every weights: Weights { scaled_variance(all, weights.values, places) >= 0 } by {
      zero_terms(all, weights.values, places)  // The two variances are the same.
      possible_at(links, weights.values, places)
    }

    possible_if_never_negative(all, places)  // This mirrors the other direction.
  }
}

spec fn label_of(labels: [Size], source: Int) -> Int { labels.get(source) else 0 }

spec fn stay_in_groups(links: [Correlation], labels: [Size]) -> Bool {
  every link in links {
    label_of(labels, link.first) == label_of(labels, link.second)
  }
}

spec fn group_of(links: [Correlation], labels: [Size], label: Int) -> [Correlation] {
  links.filter(link => label_of(labels, link.first) == label)
}

// Keeps the weights of the sources whose labels are in `from..to`.
spec fn masked(weights: [Int], labels: [Size], from: Int, to: Int) -> [Int] {
  claim result.size == weights.size
  claim every at, kept in result {
    kept == if from <= label_of(labels, at) < to { weights[at] } else { 0 }
  }

  last = weights.last() else return []
  is_kept = from <= label_of(labels, weights.size - 1) < to
  masked(weights[..weights.size - 1], labels, from, to) + [if is_kept { last } else { 0 }]
}

proof fn masked_squares(weights: [Int], labels: [Size], label: Int) {
  require label >= 0

  spec own = squares(masked(weights, labels, label, label + 1))
  claim 0 <= own <= squares(weights)
  claim squares(masked(weights, labels, 0, label + 1))
    == squares(masked(weights, labels, 0, label)) + own

  if weights.size > 0 { masked_squares(weights[..weights.size - 1], labels, label) }
}

proof fn masked_term(
  link: Correlation,
  weights: [Int],
  labels: [Size],
  from: Int,
  to: Int,
  places: Int,
) {
  require label_of(labels, link.first) == label_of(labels, link.second)
  claim link_term(link, masked(weights, labels, from, to), places)
    == if from <= label_of(labels, link.first) < to { link_term(link, weights, places) } else { 0 }
}

proof fn masked_terms(
  links: [Correlation],
  weights: [Int],
  labels: [Size],
  from: Int,
  to: Int,
  places: Int,
) {
  require stay_in_groups(links, labels)
  claim link_terms(links, masked(weights, labels, from, to), places)
    == links.sum(link => if from <= label_of(labels, link.first) < to {
      link_term(link, weights, places)
    } else {
      0
    })

  if links.last() is some(last) {
    masked_terms(links[..links.size - 1], weights, labels, from, to, places)
    masked_term(last, weights, labels, from, to, places)
  }
}

proof fn group_terms(
  links: [Correlation],
  weights: [Int],
  labels: [Size],
  label: Int,
  places: Int,
) {
  require stay_in_groups(links, labels), label >= 0

  spec own = masked(weights, labels, label, label + 1)
  spec terms = link_terms(group_of(links, labels, label), weights, places)
  claim link_terms(links, own, places) == terms
  claim link_terms(group_of(links, labels, label), own, places) == terms
  claim link_terms(links, masked(weights, labels, 0, label + 1), places)
    == link_terms(links, masked(weights, labels, 0, label), places) + terms

  masked_terms(links, weights, labels, label, label + 1, places)
  masked_terms(group_of(links, labels, label), weights, labels, label, label + 1, places)
  masked_terms(links, weights, labels, 0, label, places)
  masked_terms(links, weights, labels, 0, label + 1, places)
}

proof fn groups_of_possible_links(links: [Correlation], labels: [Size], label: Int) {
  require stay_in_groups(links, labels), label >= 0, are_possible(links)

  spec group = group_of(links, labels, label)
  claim are_possible(group)

  spec places = enough_places(links)
  prove every weights: Weights { scaled_variance(group, weights.values, places) >= 0 } by {
    possible_at(links, masked(weights.values, labels, label, label + 1), places)
    masked_squares(weights.values, labels, label)
    group_terms(links, weights.values, labels, label, places)
  }

  possible_if_never_negative(group, places)
}

spec fn are_groups_possible(links: [Correlation], labels: [Size]) -> Bool {
  every link in links {
    are_possible(group_of(links, labels, label_of(labels, link.first)))
  }
}

proof fn first_groups(
  links: [Correlation],
  weights: [Int],
  labels: [Size],
  count: Int,
  places: Int,
) {
  require stay_in_groups(links, labels),
    are_groups_possible(links, labels),
    fit_in(links, places),
    count >= 0
  decreases count
  claim scaled_variance(links, masked(weights, labels, 0, count), places) >= 0

  if count == 0 {
    masked_terms(links, weights, labels, 0, 0, places)
  } else {
    spec label = count - 1
    spec group = group_of(links, labels, label)
    spec own = masked(weights, labels, label, label + 1)
    first_groups(links, weights, labels, label, places)
    masked_squares(weights, labels, label)
    group_terms(links, weights, labels, label, places)
    if group.size > 0 { possible_at(group, own, places) }
  }
}

proof fn links_of_possible_groups(links: [Correlation], labels: [Size]) {
  require stay_in_groups(links, labels), are_groups_possible(links, labels)
  claim are_possible(links)

  spec places = enough_places(links)
  spec count = Size.largest() + 1
  prove every weights: Weights { scaled_variance(links, weights.values, places) >= 0 } by {
    first_groups(links, weights.values, labels, count, places)
    prove masked(weights.values, labels, 0, count) == weights.values
  }

  possible_if_never_negative(links, places)
}
