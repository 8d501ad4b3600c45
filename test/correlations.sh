#!/bin/sh
# Checks that the built program, $PROGRAM, decides 300 linked sources in seconds, however they're
# linked, however many digits their coefficients have, and whichever the answer is.
set -eu

# Prints a budget whose links have the shape $1, and whose coefficients have the format $2. No
# source's coefficients add up to 1, so they're possible.
linked() {
  printf 'reading 0\ntolerance -9 9\nguard-band 1\nfactor 2\n'
  awk -v shape="$1" -v format="$2" 'BEGIN {
    srand(1)
    count = 300
    for (i = 0; i < count; i++) {
      print "source s" i " uncertainty=0.01 sensitivity=1 dof=inf"
      for (j = 0; j < i; j++) {
        if (shape == "dense" || (shape == "star" && j == 0)) most = 0.9 / count
        else if (shape == "chain" && j == i - 1) most = 0.45
        else if (shape == "fading") most = 0.3 / 10 ^ (i - j - 1)
        else continue
        printf "correlation s%d s%d " format "\n", j, i, most * (2 * rand() - 1)
      }
    }
  }'
}

# Makes a budget impossible, in a way that only its very last source shows.
conflict() {
  printf 'source %s uncertainty=0.01 sensitivity=1 dof=inf\n' x y
  printf 'correlation s299 x 0.5\ncorrelation x y 0.9\n'
}

failures=0

# Takes an exit code and some text that has to be printed. A run that's stopped exits with 124.
expect() {
  code=0
  timeout 30 "$PROGRAM" budget > out 2>&1 || code=$?
  if [ "$code" != "$1" ] || ! grep -qF -- "$2" out; then
    echo "$shape, $format: expected exit code $1 and '$2', but got $code"
    failures=$((failures + 1))
  fi
}

for shape in chain star dense fading; do
  for format in %.4f %.3g %.17g; do
    linked "$shape" "$format" > budget
    expect 0 PASS
    conflict >> budget
    expect 2 'x, y are impossible'
  done
done

[ "$failures" = 0 ]
