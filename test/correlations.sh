#!/bin/sh
# Checks that the built program, $PROGRAM, decides large sets of correlations in seconds.
set -eu
. "$(dirname "$0")/helpers.sh"

# Prints a budget whose links have the shape $1, and whose coefficients have the format $2. No
# source's coefficients add up to 1, so they're possible.
linked() {
  printf 'reading 0\ntolerance -9 9\nguard-band 1\nfactor 2\n'
  awk -v shape="$1" -v format="$2" 'BEGIN {
    srand(1)
    count = 300
    for (i = 0; i < count; i++) {
      print "source s" i " uncertainty=0.01 sensitivity=1 dof=inf"
      for (j = 0; j < i; j++) {
        if (shape == "dense" || (shape == "star" && j == 0)) most = 0.9 / count
        else if (shape == "chain" && j == i - 1) most = 0.45
        else if (shape == "fading") most = 0.3 / 10 ^ (i - j - 1)
        else continue
        printf "correlation s%d s%d " format "\n", j, i, most * (2 * rand() - 1)
      }
    }
  }'
}

# Makes a budget impossible, in a way that only its very last source shows.
conflict() {
  printf 'source %s uncertainty=0.01 sensitivity=1 dof=inf\n' x y
  printf 'correlation s299 x 0.5\ncorrelation x y 0.9\n'
}

# However they're linked, however many digits they have, and whichever the answer is.
for shape in chain star dense fading; do
  for format in %.4f %.3g %.17g; do
    echo "$shape, $format"
    linked "$shape" "$format" > budget
    expect 0 PASS < budget
    conflict >> budget
    expect 2 'x, y are impossible' < budget
  done
done

# Prints a budget of 3,000 sources that each have a correlation of $2 with one reference, which is
# listed after $1 of them.
shared_reference() {
  printf 'reading 0\ntolerance -1000 1000\nguard-band 1\nfactor 2\n'
  awk -v place="$1" -v coefficient="$2" 'BEGIN {
    for (i = 0; i <= 3000; i++) {
      print "source " (i == place ? "ref" : "s" i) " uncertainty=1 sensitivity=1 dof=inf"
      if (i != place) print "correlation ref s" i " " coefficient
    }
  }'
}

for place in 0 1500 3000; do
  echo "a reference after $place sources"
  shared_reference "$place" 0.01 | expect 0 'Combined standard uncertainty  55.33'
  shared_reference "$place" 0.02 | expect 2 'are impossible'
done

# Prints a budget of 3,000 sources in a hierarchy. Each is linked to the $2 above it, and $1 share
# those. The sources are listed by the keys that the awk expression $3 gives.
hierarchy() {
  printf 'reading 0\ntolerance -1000 1000\nguard-band 1\nfactor 2\n'
  awk "BEGIN { srand(1); for (i = 0; i < 3000; i++) printf \"%d %d\n\", $3, i }" | sort -n |
    awk -v width="$1" -v parents="$2" '{
      print "source s" $2 " uncertainty=1 sensitivity=1 dof=inf"
      if ($2 >= parents) for (j = 0; j < parents; j++) {
        print "correlation s" $2 " s" (int(($2 - parents) / width) + j) " 0.005"
      }
    }'
}

# These are a chain, a deep tree, a wide one, and three references that all the others share.
for shape in '1 1' '2 1' '50 1' '3000 3'; do
  for order in i -i 'rand() * 1e6'; do
    echo "hierarchy $shape, by $order"
    hierarchy $shape "$order" | expect 0 PASS
  done
done

# The least correlation that 201 sources can all share is -1/200.
equal_sources 201 -0.005 | expect 0 'Combined standard uncertainty  0'
equal_sources 201 -0.00501 | expect 2 'are impossible'

# Prints a budget of 50,000 sources in correlated pairs, each of which is checked by itself.
many_pairs() {
  printf 'reading 0\ntolerance -9 9\nguard-band 1\nfactor 2\n'
  awk 'BEGIN {
    for (i = 0; i < 50000; i++) print "source s" i " uncertainty=0.01 sensitivity=1 dof=inf"
    for (i = 0; i < 25000; i++) print "correlation s" i " s" (i + 25000) " 0.8"
  }'
}

many_pairs | expect 0 'Combined standard uncertainty  3.000'
{ many_pairs; echo 'correlation s24998 s24999 0.9'; } | expect 2 'among s24998, s24999, s49998 are'

# Prints a budget of a spectrum's 201 channels, whose correlation falls off over $1 channels. The
# coefficients have a float's 17 digits, as a spreadsheet or a script would export them.
spectrum() {
  printf 'reading 0\ntolerance -9 9\nguard-band 1\nfactor 2\n'
  awk -v width="$1" 'BEGIN {
    for (i = 0; i < 201; i++) {
      print "source s" i " uncertainty=0.01 sensitivity=1 dof=inf"
      for (j = 0; j < i; j++) {
        power = ((i - j) / width) ^ 2
        if (power < 700) printf "correlation s%d s%d %.17g\n", j, i, exp(-power)
      }
    }
  }'
}

spectrum 2 | expect 0 'Combined standard uncertainty  0.2663'

# A smoother one is so near the edge that the rounding of its coefficients makes it impossible.
spectrum 10 | expect 2 'are impossible'

# Sources that are all fully correlated are exactly on the edge.
equal_sources 600 1 | expect 1 'Combined standard uncertainty  6.000'

# With divisors, every correlation enters the unrounded sums too.
equal_sources 201 0.3 | divided | expect 0 'PASS: the reading'
