import ./semidefinite_exact { find_indefinite_rows }

fn integer(n: Int) -> Integer { Integer.from_int(n) }

type Effect = Int where -9 <= it <= 9

// The covariances of eight mixtures of three causes, times 10^44. That's exactly on the edge, until
// `nudge` is added to the diagonal.
fn mixtures(effects: [[Effect; 3]; 8], nudge: Integer) -> Triangle {
  List.filled_by(8, row => List.filled_by(8 - row, offset => {
    shared = [0, 1, 2].sum(cause => Int(effects[row][cause]) * Int(effects[row + offset][cause]))
    entry = integer(10).pow(44).mul_int(shared)
    if offset == 0 { entry.add(nudge) } else { entry }
  }))
}

// The claims would allow it to give up on everything.
test "a matrix that's clear of the edge is decided" (effects: [[Effect; 3]; 8]) {
  nudge = integer(10).pow(34)
  expect decide(mixtures(effects, nudge)) is :semidefinite
  expect decide(mixtures(effects, nudge.neg())) is :indefinite(_)
}

test "a matrix on the edge is left to exact elimination" (effects: [[Effect; 3]; 8]) {
  expect decide(mixtures(effects, integer(0))) is :too_close
}

test "it blames the same rows as exact elimination, however near the edge" (
  effects: [[Effect; 3]; 8],
  exponent: u8,
) {
  matrix = mixtures(effects, integer(10).pow(exponent % 47).neg())
  if decide(matrix) is :indefinite(count) {
    expect find_indefinite_rows(matrix) == List.filled_by(count, row => row)
  }
}
