// Decides whether a set of correlations can all hold at once. They can if their matrix is positive
// semidefinite, which is to say that no combination of the sources has a negative variance.
import big { Integer }
import graph
import ./number { Number }
import ./sources { Correlation, Sources }
import ./triangle { Triangle, find_indefinite_rows, is_triangle }

// Returns the positions of some sources whose correlations are impossible, or none if all can hold.
pub fn find_conflict(sources: Sources) -> List<Int>? {
  links = sources.correlations.filter(correlation => not correlation.coefficient.is_zero())
  edges = links.map(link => (Int(link.first), Int(link.second)))
  network = graph.Graph.from_edges(sources.list.size, edges) else panic("links join sources")

  // The work is cubic, so each group of sources that correlations connect is tested by itself.
  groups = network.connected_components()
  for group, group_links in links.group_by(link => groups.labels[link.first]) {
    members = groups.members(group).map(member => Int(member))
    if find_indefinite_rows(matrix_of(members, group_links)) is some(rows) {
      return rows.map(row => members[row])
    }
  }

  none
}

// Returns the correlation matrix of `members`, which are ascending, scaled to whole numbers.
fn matrix_of(members: [Int], links: [Correlation]) -> Triangle {
  claim is_triangle(result)

  var places = 0
  for link in links { places = max(places, link.coefficient.places) }

  var matrix =
    List.filled_by(members.size, row => List.filled(members.size - row, Integer.from_int(0)))
  for row in 0..members.size { matrix[row][0] = Number.of(1).units_at(places) }
  for link in links {
    row = members.partition_point(member => member < link.first)
    column = members.partition_point(member => member < link.second)
    matrix[row][column - row] = link.coefficient.units_at(places)
  }

  matrix
}
