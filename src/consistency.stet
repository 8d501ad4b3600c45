// Decides whether a set of correlations can all hold at once. They can if their matrix is positive
// semidefinite, which is to say that no combination of the sources has a negative variance.
import big { Integer }
import graph
import ./number { Number }
import ./sources { Correlation, Sources }

// The lower triangle of a symmetric matrix, so that row i has i + 1 entries.
type Triangle = List<List<Integer>>

// Returns the positions of some sources whose correlations are impossible, or none if all can hold.
pub fn find_conflict(sources: Sources) -> List<Int>? {
  links = sources.correlations.filter(correlation => not correlation.coefficient.is_zero())
  edges = links.map(link => (Int(link.first), Int(link.second)))
  network = graph.Graph.from_edges(sources.list.size, edges) else panic("links join sources")

  // The work is cubic, so each group of sources that correlations connect is tested by itself.
  groups = network.connected_components()
  for group, group_links in links.group_by(link => groups.labels[link.first]) {
    members = groups.members(group).map(member => Int(member))
    if find_indefinite_rows(matrix_of(members, group_links)) is some(rows) {
      return rows.map(row => members[row])
    }
  }

  none
}

// Returns the correlation matrix of `members`, which are ascending, scaled to whole numbers.
fn matrix_of(members: [Int], links: [Correlation]) -> Triangle {
  var places = 0
  for link in links { places = max(places, link.coefficient.places) }

  var matrix = List.filled_by(members.size, row => List.filled(row + 1, Integer.from_int(0)))
  for row in 0..members.size { matrix[row][row] = Number.of(1).units_at(places) }
  for link in links {
    row = members.partition_point(member => member < link.second)
    column = members.partition_point(member => member < link.first)
    matrix[row][column] = link.coefficient.units_at(places)
  }

  matrix
}

// Returns some rows that show that the matrix isn't positive semidefinite, or none if it is.
//
// This is Bareiss's elimination, which stays in whole numbers. Correlations such as 1 put a matrix
// exactly on the edge of what's possible, where floats could fall on either side.
fn find_indefinite_rows(take matrix: Triangle) -> List<Int>? {
  size = matrix.size
  var previous_pivot = Integer.from_int(1)
  for step in 0..size {
    column = List.filled_by(size - step, below => matrix[step + below][step])
    pivot = column[0]
    if pivot.sign() < 0 { return List.filled_by(step + 1, row => row) }

    // The earlier sources fully determine this one, so nothing may be left for it to share.
    if pivot.is_zero() {
      below = column.find_where(entry => not entry.is_zero()) else continue
      return List.filled_by(step + 1, row => row) + [step + below]
    }

    for i in step + 1..size {
      for j in step + 1..=i {
        minor = matrix[i][j].mul(pivot).sub(column[i - step].mul(column[j - step]))
        division = minor.div_rem_truncated(previous_pivot) else panic("a pivot is positive")
        matrix[i][j] = division.quotient  // Bareiss's theorem says that there's no remainder.
      }
    }

    previous_pivot = pivot
  }

  none
}
