import ./minors { has_no_negative_minor }
import ./samples { correlation, source }

fn conflict(size: Size, correlations: [Correlation]) -> List<Int>? {
  find_conflict(Sources { list: List.filled(size, source("1")), correlations })
}

fn triple(ab: Str, ac: Str, bc: Str) -> List<Int>? {
  conflict(3, [correlation(0, 1, ab), correlation(0, 2, ac), correlation(1, 2, bc)])
}

test "sets on the very edge are possible, and those just past it aren't" {
  expect triple("1", "1", "1") is none
  expect triple("1", "1", "0.99999999999999999999999") == [0, 1, 2]
  expect triple("-0.5", "-0.5", "-0.5") is none
  expect triple("-0.5", "-0.5", "-0.50000000000000000000001") == [0, 1, 2]
  expect triple("0.6", "0.8", "0") is none
  expect triple("0.6", "0.80000000000000000000001", "0") == [0, 1, 2]
}

test "a pair that isn't listed counts as uncorrelated" {
  expect conflict(3, [correlation(0, 1, "0.9"), correlation(1, 2, "0.9")]) == [0, 1, 2]
}

test "a conflict leaves out sources that have nothing to do with it" {
  links = [correlation(0, 2, "0.5"), correlation(1, 3, "0.9"), correlation(3, 5, "0.9")]
  expect conflict(6, links) == [1, 3, 5]
}

test "a conflict's sources are named in the order that they're listed in" {
  links = [correlation(0, 1, "0.6"), correlation(0, 2, "0.6"), correlation(0, 3, "0.6")]
  expect conflict(4, links) == [0, 1, 2, 3]
}

// Takes the coefficients in hundredths, for the pairs (0, 1), (0, 2), (1, 2), (0, 3) and so on.
fn expect_as_model(size: Size, hundredths: [Int]) {
  var matrix = List.filled(size, List.filled(size, 100)), links = List<Correlation>()
  for second in 0..size {
    for first in 0..second {
      coefficient = hundredths[links.size]
      matrix[first][second] = coefficient
      matrix[second][first] = coefficient
      links.push(correlation(first, second, "{coefficient}e-2"))
    }
  }

  match conflict(size, links) {
    none => expect has_no_negative_minor(matrix, List.filled_by(size, row => row))
    some(rows) => expect not has_no_negative_minor(matrix, rows)
  }
}

test "every set of halves among four sources is judged as its minors say" {
  for code in 0..15_625 {
    expect_as_model(4, List.filled_by(6, pair => (code / Int(5).pow(pair) % 5 - 2) * 50))
  }
}

type Hundredths = Int where -60 <= it <= 60

test "sets among six sources are judged as their minors say" (hundredths: [Hundredths; 15]) {
  expect_as_model(6, hundredths.map(coefficient => Int(coefficient)))
}

type Pair = Int where 0 <= it < 15
type Strong = Int where -100 <= it <= 100

// With few links, the sources are eliminated in another order than they're listed in.
test "sparse sets among six sources are judged as their minors say" (links: [(Pair, Strong); 6]) {
  var hundredths = List.filled(15, 0)
  for (pair, coefficient) in links { hundredths[pair] = coefficient }
  expect_as_model(6, hundredths)
}

const unit_vectors = [(10, 0), (0, 10), (6, 8), (8, 6), (-6, 8), (8, -6), (-10, 0), (-8, -6)]

type Direction = Int where 0 <= it < 8

// These are the correlations of real quantities, and any three of them make a singular matrix.
test "mixtures of two causes are always possible" (directions: [Direction; 9]) {
  var links = List<Correlation>()
  for second in 0..directions.size {
    for first in 0..second {
      a = unit_vectors[directions[first]]
      b = unit_vectors[directions[second]]
      links.push(correlation(first, second, "{a.0 * b.0 + a.1 * b.1}e-2"))
    }
  }

  expect conflict(directions.size, links) is none
}
