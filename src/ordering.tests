import ./samples { correlation }

fn order_of(members: [Size], pairs: [(Size, Size)]) -> List<Size> {
  least_linked_first(members, pairs.map(((first, second)) => correlation(first, second, "0.1")))
}

test "a shared reference waits until it has one link left" {
  expect order_of([2, 3, 5, 7], [(2, 3), (2, 5), (2, 7)]) == [3, 5, 2, 7]
}

test "a chain, a ring and a set that's all linked keep their order" {
  expect order_of([0, 1, 2, 3], [(0, 1), (1, 2), (2, 3)]) == [0, 1, 2, 3]
  expect order_of([0, 1, 2, 3], [(0, 1), (1, 2), (2, 3), (0, 3)]) == [0, 1, 2, 3]
  expect order_of([0, 1, 2], [(0, 1), (0, 2), (1, 2)]) == [0, 1, 2]
}

test "eliminating any tree adds no link, since each source goes with one at most" (
  choices: List<u8>,
) {
  pairs: List<(Size, Size)> = List.filled_by(choices.size, at => (choices[at] % (at + 1), at + 1))
  steps = rows_of(order_of(List.filled_by(choices.size + 1, member => member), pairs))
  earlier_ends = pairs.map(((first, second)) => min(steps[first], steps[second]))
  expect Set.of(earlier_ends).size == pairs.size
}
