#!/bin/sh
# Runs the built program, $PROGRAM, on the README's example and on very large budgets.
set -eu

example="$(dirname "$0")/../examples/gauge-block.txt"

# Takes an exit code, some text that has to be printed, and perhaps a limit in seconds. The budget is
# on standard input. No run needs more than a second or two, and one that's stopped exits with 124.
expect() {
  code=0
  timeout "${3-30}" "$PROGRAM" - > out 2>&1 || code=$?
  if [ "$code" != "$1" ] || ! grep -qF -- "$2" out; then
    echo "expected exit code $1 and '$2', but got $code:"
    tail -n 15 out
    exit 1
  fi
}

# The GUM gives 32 nm, 16 degrees of freedom and 93 nm for this budget.
"$PROGRAM" "$example" > report
grep -q '^Combined standard uncertainty  31\.72$' report
grep -q '^Effective degrees of freedom   16\.65$' report
grep -q '^Expanded uncertainty           92\.60$' report

sed 's/^reading .*/reading 908/' "$example" | expect 1 'FAIL: the reading is in tolerance'
{ sed 's/^reading .*/reading 905/' "$example"; echo 'factor 3.5'; } | expect 1 "above the table's"
{ cat "$example"; echo 'factor 0.95'; } | expect 2 'line 19: a coverage factor must be at least 1'
{ cat "$example"; echo 'correlation standard comparator 0.4'; } | expect 3 'VERDICT WITHHELD'
{ cat "$example"; echo 'correlation standard comparator 0.4'; echo 'factor 3'; } | expect 0 PASS

# The README's way to add a line works even if the file ends in a comment with no line break.
{ cat "$example"; printf '# checked by AB'; } > unfinished
printf '\ncorrelation standard comparator 0.4\n' | cat unfinished - | expect 3 'VERDICT WITHHELD'

# Prints a budget of $1 equal sources, with a correlation of $2, if it's given, between every pair.
equal_sources() {
  printf 'reading 0\ntolerance -9 9\nguard-band 1\nfactor 2\ncoverage 1 12.7\ncoverage 75000 1.96\n'
  awk -v count="$1" -v coefficient="${2-}" 'BEGIN {
    for (i = 0; i < count; i++) {
      print "source s" i " uncertainty=0.01 sensitivity=1 dof=7.5"
      if (coefficient != "") for (j = 0; j < i; j++) print "correlation s" j " s" i " " coefficient
    }
  }'
}

equal_sources 10000 | expect 0 "2 (stated by the lab, above the table's 1.96 for 75000)"

# The least correlation that 201 sources can all share is -1/200.
equal_sources 201 -0.005 | expect 0 'Combined standard uncertainty  0'
equal_sources 201 -0.00501 | expect 2 'are impossible'

# Prints a budget of 50,000 sources in correlated pairs, each of which is checked by itself.
many_pairs() {
  printf 'reading 0\ntolerance -9 9\nguard-band 1\nfactor 2\n'
  awk 'BEGIN {
    for (i = 0; i < 50000; i++) print "source s" i " uncertainty=0.01 sensitivity=1 dof=inf"
    for (i = 0; i < 25000; i++) print "correlation s" i " s" (i + 25000) " 0.8"
  }'
}

many_pairs | expect 0 'Combined standard uncertainty  3.000'
{ many_pairs; echo 'correlation s24998 s24999 0.9'; } | expect 2 'among s24998, s24999, s49998 are'

# Prints a budget of a spectrum's 201 channels, whose correlation falls off over $1 channels. The
# coefficients have a float's 17 digits, as a spreadsheet or a script would export them.
spectrum() {
  printf 'reading 0\ntolerance -9 9\nguard-band 1\nfactor 2\n'
  awk -v width="$1" 'BEGIN {
    for (i = 0; i < 201; i++) {
      print "source s" i " uncertainty=0.01 sensitivity=1 dof=inf"
      for (j = 0; j < i; j++) {
        power = ((i - j) / width) ^ 2
        if (power < 700) printf "correlation s%d s%d %.17g\n", j, i, exp(-power)
      }
    }
  }'
}

spectrum 2 | expect 0 'Combined standard uncertainty  0.2663'

# A smoother one is so near the edge that the rounding of its coefficients makes it impossible.
spectrum 10 | expect 2 'are impossible'

# Sources that are all fully correlated are exactly on the edge.
equal_sources 600 1 | expect 1 'Combined standard uncertainty  6.000'

# Gives each source on standard input a divisor of its own, which makes the exact sums long.
divided() {
  awk '$1 == "source" { $0 = $0 " divisor=" 1 + 0.001 * count++ } { print }'
}

equal_sources 10000 | divided | expect 0 'Combined standard uncertainty  0.3017'
equal_sources 201 0.3 | divided | expect 0 'PASS: the reading'

# Prints a budget of 10,000 sources whose numbers all differ, and are as long as a spreadsheet's.
# They take turns at the divisors in $1.
spreadsheet() {
  printf 'reading 0\ntolerance -9 9\nguard-band 1\ncoverage 1 12.7\ncoverage 30 2.04\n'
  awk -v list="$1" 'BEGIN {
    count = split(list, divisors, " ")
    for (i = 1; i <= 10000; i++) {
      printf "source s%d uncertainty=%.16e sensitivity=%.15f dof=%.15f divisor=%s\n",
        i, sqrt(i) / 10 ^ (3 + i % 10), sin(i), 2 + sqrt(i), divisors[1 + i % count]
    }
  }'
}

spreadsheet 2 | expect 0 'PASS: the reading' 12
spreadsheet '2 1.732 2.13 2.449 3 1.96 1.4142' | expect 0 'PASS: the reading' 12
