#!/bin/sh
# Checks that the built program, $PROGRAM, decides 300 linked sources in seconds, however they're
# linked, however many digits their coefficients have, and whichever the answer is. So it should
# 3,000 that have few links each, in whatever order they're listed.
set -eu

# Prints a budget whose links have the shape $1, and whose coefficients have the format $2. No
# source's coefficients add up to 1, so they're possible.
linked() {
  printf 'reading 0\ntolerance -9 9\nguard-band 1\nfactor 2\n'
  awk -v shape="$1" -v format="$2" 'BEGIN {
    srand(1)
    count = 300
    for (i = 0; i < count; i++) {
      print "source s" i " uncertainty=0.01 sensitivity=1 dof=inf"
      for (j = 0; j < i; j++) {
        if (shape == "dense" || (shape == "star" && j == 0)) most = 0.9 / count
        else if (shape == "chain" && j == i - 1) most = 0.45
        else if (shape == "fading") most = 0.3 / 10 ^ (i - j - 1)
        else continue
        printf "correlation s%d s%d " format "\n", j, i, most * (2 * rand() - 1)
      }
    }
  }'
}

# Makes a budget impossible, in a way that only its very last source shows.
conflict() {
  printf 'source %s uncertainty=0.01 sensitivity=1 dof=inf\n' x y
  printf 'correlation s299 x 0.5\ncorrelation x y 0.9\n'
}

failures=0

# Takes an exit code and some text that has to be printed. A run that's stopped exits with 124.
expect() {
  code=0
  timeout 30 "$PROGRAM" budget > out 2>&1 || code=$?
  if [ "$code" != "$1" ] || ! grep -qF -- "$2" out; then
    echo "$case: expected exit code $1 and '$2', but got $code"
    failures=$((failures + 1))
  fi
}

for shape in chain star dense fading; do
  for format in %.4f %.3g %.17g; do
    case="$shape, $format"
    linked "$shape" "$format" > budget
    expect 0 PASS
    conflict >> budget
    expect 2 'x, y are impossible'
  done
done

# Prints a budget of 3,000 sources that each have a correlation of $2 with one reference, which is
# listed after $1 of them.
shared_reference() {
  printf 'reading 0\ntolerance -1000 1000\nguard-band 1\nfactor 2\n'
  awk -v place="$1" -v coefficient="$2" 'BEGIN {
    for (i = 0; i <= 3000; i++) {
      print "source " (i == place ? "ref" : "s" i) " uncertainty=1 sensitivity=1 dof=inf"
      if (i != place) print "correlation ref s" i " " coefficient
    }
  }'
}

for place in 0 1500 3000; do
  case="a reference after $place sources"
  shared_reference "$place" 0.01 > budget
  expect 0 'Combined standard uncertainty  55.33'
  shared_reference "$place" 0.02 > budget
  expect 2 'are impossible'
done

# Prints a budget of 3,000 sources in a hierarchy. Each is linked to the $2 above it, and $1 share
# those. The sources are listed by the keys that the awk expression $3 gives.
hierarchy() {
  printf 'reading 0\ntolerance -1000 1000\nguard-band 1\nfactor 2\n'
  awk "BEGIN { srand(1); for (i = 0; i < 3000; i++) printf \"%d %d\n\", $3, i }" | sort -n |
    awk -v width="$1" -v parents="$2" '{
      print "source s" $2 " uncertainty=1 sensitivity=1 dof=inf"
      if ($2 >= parents) for (j = 0; j < parents; j++) {
        print "correlation s" $2 " s" (int(($2 - parents) / width) + j) " 0.005"
      }
    }'
}

# These are a chain, a deep tree, a wide one, and three references that all the others share.
for shape in '1 1' '2 1' '50 1' '3000 3'; do
  for order in i -i 'rand() * 1e6'; do
    case="hierarchy $shape, by $order"
    hierarchy $shape "$order" > budget
    expect 0 PASS
  done
done

[ "$failures" = 0 ]
