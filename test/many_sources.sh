#!/bin/sh
# Runs the built program, $PROGRAM, on very large budgets of independent sources.
set -eu
. "$(dirname "$0")/helpers.sh"

equal_sources 10000 | expect 0 "2 (stated by the lab, above the table's 1.96 for 75000)"
equal_sources 10000 | divided | expect 0 'Combined standard uncertainty  0.3017'

# Prints a budget of 10,000 sources whose numbers all differ, and are as long as a spreadsheet's.
# They take turns at the divisors in $1.
spreadsheet() {
  printf 'reading 0\ntolerance -9 9\nguard-band 1\ncoverage 1 12.7\ncoverage 30 2.04\n'
  awk -v list="$1" 'BEGIN {
    count = split(list, divisors, " ")
    for (i = 1; i <= 10000; i++) {
      printf "source s%d uncertainty=%.16e sensitivity=%.15f dof=%.15f divisor=%s\n",
        i, sqrt(i) / 10 ^ (3 + i % 10), sin(i), 2 + sqrt(i), divisors[1 + i % count]
    }
  }'
}

seconds=12
spreadsheet 2 | expect 0 'PASS: the reading'
spreadsheet '2 1.732 2.13 2.449 3 1.96 1.4142' | expect 0 'PASS: the reading'
