// A slow model of which correlations are possible, by determinants.

// Expands along the first row.
fn determinant(matrix: [List<Int>], rows: [Int], columns: [Int]) -> Int {
  if rows.is_empty() { return 1 }
  var total = 0
  for at, column in columns {
    minor = determinant(matrix, rows[1..], columns.filter(other => other != column))
    total += (if at % 2 == 0 { 1 } else { -1 }) * matrix[rows[0]][column] * minor
  }

  total
}

// A symmetric matrix is positive semidefinite exactly if no principal minor is negative.
pub fn has_no_negative_minor(matrix: [List<Int>], rows: [Int]) -> Bool {
  for subset in 0..(1 << rows.size) {
    var chosen = List<Int>()
    for at, row in rows {
      if ((subset >> at) & 1) == 1 { chosen.push(row) }
    }

    if determinant(matrix, chosen, chosen) < 0 { return false }
  }

  true
}
