// Chooses an order in which to eliminate linked sources. It affects the work, but not the answer.
//
// Eliminating a source links all of its neighbors to each other, so a shared reference that goes
// first leaves every pair linked. This takes whichever source has the fewest links left, which is
// known as the minimum degree ordering.
import ./sources { Correlation }

// Sources that tie stay in the order that they're given in.
pub fn least_linked_first(members: [Size], links: [Correlation]) -> List<Size> {
  claim is_permutation(result, members)

  rows = rows_of(members)
  var graph = Graph.new(members.size)
  for link in links { graph.link_all([rows[link.first], rows[link.second]]) }

  steps = graph.elimination_steps()
  members.sorted_by(member => steps[rows[member]])
}

// Returns each member's position in the list.
pub fn rows_of(members: [Size]) -> Map<Size, Size> {
  claim every member in members {
    result.get(member) is some(row) and row < members.size and members[row] == member
  }

  var rows = Map<Size, Size>()
  for row, member in members { rows[member] = row }
  rows
}

// `counts` has each row's links to the rows that are left.
type Graph { are_linked: List<List<Bool>>, counts: List<Int> }

fn Graph.new(size: Size) -> Graph {
  Graph { are_linked: List.filled(size, List.filled(size, false)), counts: List.filled(size, 0) }
}

fn Graph.link_all(edit self, rows: [Size]) {
  for row in rows {
    for other in rows {
      if other != row and not @are_linked[row][other] {
        @are_linked[row][other] = true
        @counts[row] += 1
      }
    }
  }
}

// Returns the step at which each row goes. Once all that are left are linked, they share the last.
fn Graph.elimination_steps(edit self) -> List<Size> {
  size = @counts.size
  var steps: List<Size> = List.filled(size, size)
  var left: List<Size> = List.filled_by(size, row => row)
  for step in 0..size {
    at = left.find_min_by(row => @counts[row]) else panic("each step takes one row")
    row = left.remove(at)
    if @counts[row] == left.size { break }

    steps[row] = step
    neighbors = left.filter(other => @are_linked[row][other])
    for neighbor in neighbors { @counts[neighbor] -= 1 }
    @link_all(neighbors)
  }

  steps
}
