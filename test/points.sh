#!/bin/sh
# Runs the built program, $PROGRAM, on very large calibrations.
set -eu
. "$(dirname "$0")/helpers.sh"
seconds=20

# Prints $1 points and $2 sources, with an `at` line for every pair of those. Every fifth point is
# out of tolerance.
points() {
  printf 'guard-band 1\nfactor 2\ncoverage 1 12.7\ncoverage 30 2.04\n'
  awk -v points="$1" -v sources="$2" 'BEGIN {
    srand(1)
    for (s = 0; s < sources; s++) {
      printf "source s%d uncertainty=1e-6 relative=%.17g sensitivity=1 dof=9\n", s, rand() / 1e6
    }
    for (p = 0; p < points; p++) {
      reading = p % 5 ? p : p + 1000
      print "point p" p " nominal=" p ".000 reading=" reading " tolerance=1e-3 relative=1e-3"
      for (s = 0; s < sources; s++) {
        printf "at p%d s%d uncertainty=%.17g dof=%.3f\n", p, s, rand() / 1e6, 2 + rand()
      }
    }
  }'
}

# Correlates all of 30 sources, by coefficients of $1 digits. The first two are the same quantity,
# which puts the set exactly on the edge, where checking it at every point would take minutes.
correlations() {
  awk -v digits="$1" 'BEGIN {
    srand(2)
    print "correlation s0 s1 1"
    for (i = 2; i < 30; i++) for (j = 1; j < i; j++) {
      coefficient = "0.0" (1 + int(rand() * 2))
      for (d = 2; d < digits; d++) coefficient = coefficient int(rand() * 10)
      print "correlation s" j " s" i " " coefficient
      if (j == 1) print "correlation s0 s" i " " coefficient
    }
  }'
}

{ points 500 30; correlations 17; } | expect 1 'FAIL: 400 passed, 100 failed, 0 withheld.'
{ points 500 30; correlations 1000; } | expect 1 'FAIL: 400 passed, 100 failed, 0 withheld.'
{ points 500 30; correlations 17; } | expect 0 'PASS: the reading' --point p499
points 500 30 | expect 1 'FAIL: 400 passed, 100 failed, 0 withheld.'
points 20000 3 | expect 1 'FAIL: 16000 passed, 4000 failed, 0 withheld.'

# Each source has a different divisor at each point.
{ points 500 30; correlations 17; } | awk '$1 == "at" { $0 = $0 " divisor=" 1 + NR / 10000 } { print }' |
  expect 1 'FAIL: 400 passed, 100 failed, 0 withheld.'
