# What the scripts in this folder share. It has no #! line, so it isn't run by itself.

# How long a run may take. One that's stopped exits with 124.
seconds=30

# Runs the built program, $PROGRAM, on standard input. Takes the exit code that it has to give, some
# text that it has to print, and any options for it.
expect() {
  wanted=$1
  text=$2
  shift 2
  code=0
  timeout "$seconds" "$PROGRAM" "$@" - > out 2>&1 || code=$?
  if [ "$code" != "$wanted" ] || ! grep -qF -- "$text" out; then
    echo "expected exit code $wanted and '$text', but got $code:"
    tail -n 15 out
    exit 1
  fi
}

# Prints a budget of $1 equal sources, with a correlation of $2, if it's given, between every pair.
equal_sources() {
  printf 'reading 0\ntolerance -9 9\nguard-band 1\nfactor 2\ncoverage 1 12.7\ncoverage 75000 1.96\n'
  awk -v count="$1" -v coefficient="${2-}" 'BEGIN {
    for (i = 0; i < count; i++) {
      print "source s" i " uncertainty=0.01 sensitivity=1 dof=7.5"
      if (coefficient != "") for (j = 0; j < i; j++) print "correlation s" j " s" i " " coefficient
    }
  }'
}

# Gives each source on standard input a divisor of its own, which makes the exact sums long.
divided() {
  awk '$1 == "source" { $0 = $0 " divisor=" 1 + 0.001 * count++ } { print }'
}
