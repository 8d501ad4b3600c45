#!/bin/sh
# Runs the built program, $PROGRAM, on the files in examples/, and as README.md shows.
set -eu
. "$(dirname "$0")/helpers.sh"
seconds=20

example="$(dirname "$0")/../examples/gauge-block.txt"

# The GUM gives 32 nm, 16 degrees of freedom and 93 nm for this budget.
"$PROGRAM" "$example" > report
grep -q '^Combined standard uncertainty  31\.72$' report
grep -q '^Effective degrees of freedom   16\.65$' report
grep -q '^Expanded uncertainty           92\.60$' report

sed 's/^reading .*/reading 908/' "$example" | expect 1 'FAIL: the reading is in tolerance'
{ sed 's/^reading .*/reading 905/' "$example"; echo 'factor 3.5'; } | expect 1 "above the table's"
{ cat "$example"; echo 'factor 0.95'; } | expect 2 'line 19: a coverage factor must be at least 1'
{ cat "$example"; echo 'correlation standard comparator 0.4'; } | expect 3 'VERDICT WITHHELD'
{ cat "$example"; echo 'correlation standard comparator 0.4'; echo 'factor 3'; } | expect 0 PASS

# The README's way to add a line works even if the file ends in a comment with no line break.
{ cat "$example"; printf '# checked by AB'; } > unfinished
printf '\ncorrelation standard comparator 0.4\n' | cat unfinished - | expect 3 'VERDICT WITHHELD'

meter="$(dirname "$0")/../examples/meter.txt"
expect 0 'PASS: 4 passed, 0 failed, 0 withheld.' < "$meter"
expect 0 'Acceptance limits              -10.00031161 to -9.99968839' --point -10V < "$meter"

# Prints the first fenced block in README.md that begins with the line $1.
readme_block() {
  awk -v first="$1" '
    shown && $0 == "```" { exit }
    previous == "```" && $0 == first { shown = 1 }
    shown { print }
    { previous = $0 }
  ' "$(dirname "$0")/../README.md"
}

thermometer="$(dirname "$0")/../examples/thermometer.txt"
readme_block "$(head -n 1 "$thermometer")" | diff - "$thermometer"
for name in thermometer meter; do
  "$PROGRAM" "$(dirname "$0")/../examples/$name.txt" > report
  readme_block "\$ tmp/main examples/$name.txt" | tail -n +2 | diff - report
done

printf '\ncorrelation reference repeat 0.4\n' | cat "$thermometer" - > correlated
expect 3 'VERDICT WITHHELD' < correlated
{ cat correlated; echo 'factor 3'; } | expect 0 'PASS: the reading'
