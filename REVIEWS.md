# Reviews

The three bugs below are fixed, and the owner has settled all ten questions. README.md and NOTES.md say
what holds today.

## 2027-01-06, at bc6d560
No wrong verdict, wrong figure or panic was found. There are two bugs, both about speed on very large
budgets.

### What was tried
- 20,000 generated calibrations, against a new model in exact fractions. They had divisors, `at` lines,
  cancelling and impossible correlations, and readings on and beside the acceptance limits. Verdicts,
  exit codes and printed figures all agreed with it, in the table and under `--point`.
- Divisors that are 0, repeated, oddly spelled or at the exponent's limits, and quotients that round up
  to 10 or 1000. Names that look like fields, hidden line breaks, CRLF, a byte order mark and UTF-16.
- A file that's empty, doubled, cut short or reached through a link; a report piped back in; and a full
  or closed output.
- Up to 10,000 sources, 3,000 linked ones and 50,000 points, with numbers as long as a spreadsheet's.

### Bugs, worst first
Both use the program from `stet build`, and this:

```sh
top() { printf 'reading 0\ntolerance -1000 1000\nguard-band 1\nfactor 2\ncoverage 1 2\n'; }
```

**1. Many sources that share one reference take minutes, if the reference is listed first.**

```sh
ref() { echo 'source ref uncertainty=1 sensitivity=1 dof=inf'; }
rest() {
  for i in $(seq 3000); do
    echo "source s$i uncertainty=1 sensitivity=1 dof=inf"
    echo "correlation ref s$i 0.01"
  done
}
{ top; ref; rest; } | tmp/main -   # 186 s
{ top; rest; ref; } | tmp/main -   # 0.4 s
```

It should pass in seconds, as the same lines do in the other order. README.md allows for 5,000 linked
sources, and warns of slow correlations only on the edge of what's possible. These are well clear of
it: their squares add up to 0.3, and the edge is 1. The program passes it after three minutes of
silence. With 1,000 sources, the two orders take 7 s and 0.07 s.

**2. Short divisors are far slower than README.md says, if the other numbers are long.**

```sh
many() {
  seq 10000 | awk -v extra="$1" '{
    printf "source s%d uncertainty=%.16e sensitivity=%.15f dof=%.15f %s\n",
      $1, sqrt($1) / 10 ^ (2 + $1 % 10), sin($1), 2 + sqrt($1), extra
  }'
}
{ top; many divisor=2; } | tmp/main -   # 21 s
{ top; many; } | tmp/main -             # 0.6 s
```

README.md says that 10,000 sources take under a second with divisors of five digits, and warns only of
long divisors that all differ. Here every divisor is 2, and the program takes 21 s to pass it.

### For the owner to decide
Each of these was seen, and could hurt a user. All but the last are as README.md or NOTES.md says.
1. **Should the printed uncertainty ever be below the unrounded one?** Take
   `source a uncertainty=2.0001 divisor=2 sensitivity=1 dof=inf`,
   `source b uncertainty=2.02 divisor=2 sensitivity=-1 dof=inf`, `correlation a b 1`, `factor 2`,
   `tolerance -5 5` and `reading 3`. With `guard-band 1`, the expanded uncertainty is 0.01990, from the
   unrounded quotients. With `guard-band 0` it's 0.01800, with no mark. The verdict is right, but a
   certificate that quotes that figure is 10% low.
2. **Should a correlation with a source that contributes nothing switch the table off?** Take a source
   of 1 with `dof=2` and a source of 0, with `coverage 2 4.3`, `factor 2`, `guard-band 1` and
   `tolerance -5 5`. A reading of 2 fails. Add a correlation of 0.001 between them and it passes, on the
   same variance, since the factor drops to 2.
3. **Should the table of points mark a figure from the unrounded quotients?** Only the full report
   does, so the table gives an assessor no sign that a row's figures don't follow from the rounded
   quotients. This goes with the open question in NOTES.md.
4. **Should an `at` line's `uncertainty=` be divided by the source's divisor?** The ticket says so. But
   with `divisor=2` on the source, a standard uncertainty of 1 on an `at` line counts as 0.5, and the
   table of points doesn't show that.
5. **Is a file that's cut short still acceptable?** That was settled before points had tolerances. A
   last line `point p nominal=1 reading=2 tolerance=50e-6` fails, but passes if it loses its `e-6`.
   README.md's list of harmful losses doesn't have that one.
6. **Should a withheld point say that it's out of tolerance?** A reading of 100 with limits of -1 to 3
   shows only `WITHHELD: below the coverage table`, and the last line says `0 failed`.
7. **Should a second `--point` be refused?** `--point bad --point good` reports only `good`, and exits
   with 0 though `bad` fails.

### What README.md calls proved
One statement went beyond its claims: that the printed table of points has a row for each point. The
rows are proved (`point_rows`), but `render_points` claims only its last line, so it could drop or
reorder them with every claim still true. README.md now says so. It also now says outright that the
printed uncertainties and guard band are only tested, and that the proofs don't stop the printed
acceptance limits from being narrower than they need be.

## 2027-01-06, at 58a86f8
A second look, where the review above didn't go. There's one new bug, and it can turn a failure into a
pass. The code hasn't changed since that review, so its two bugs and seven questions are still open.

### What was tried
- Text as it's pasted from a document: Unicode spaces, invisible characters, wide and accented names,
  negative zeros, and numbers such as `.5`, `1,5` or one with an exponent of 20 digits.
- 12,000 damaged copies of the examples, many with extreme numbers, of which 3,400 got a report. None
  panicked. The build from `stet release` gave the same output, files with no divisor kept the report
  and exit code that they had at 479db2e, and each point's row matched its `--point` report.
- 5,000 sets of correlations among up to 12 sources, against exact elimination. Each was accepted or
  rejected rightly, and the sources named in a rejection were impossible by themselves.
- Odd command lines and file names, a terminal that hangs up, pipes that are non-blocking or stall for
  70 s, and signals while it reads, works and writes. No run that was cut off gave a verdict's code.
- Speed with 500 points and 30 sources, mixing long numbers, divisors, correlations and a table of 200
  rows: 2 s at most. With 400 sources that are all correlated, in a dozen ways: 5 s at most.

### The bug
**A no-break space after a name drops the next field without warning, and a failing instrument passes.**

```sh
meter() {
  printf 'guard-band 1\nfactor 2\n'
  printf "source cal$1relative=4e-6 uncertainty=1.5e-6 sensitivity=1 dof=inf\n"
  printf 'point 10V nominal=10 reading=10.00035 tolerance=400e-6\n'
}
meter ' ' | tmp/main -          # FAIL, exit 1, expanded uncertainty 0.00008300
meter '\302\240' | tmp/main -   # PASS, exit 0, expanded uncertainty 0.000003000
```

The two files look the same, and the second's space (U+00A0) is common in text that's pasted from a
data sheet or a web page. It should fail as the first does, or be refused with exit code 2 and its
line: README.md says that NAME is one word, and rule 7 in NOTES.md says that a line is never guessed at.
The program passes it, on an uncertainty that's 28 times too small. The table of points gives no sign
of that. Only `--point 10V` shows a source named `cal relative=4e-6`.

It happens when the first field is an optional one, and no `at` or `correlation` line uses the name.
U+2009, U+202F and U+3000 do the same. A source's `divisor=2` or a point's `relative=` is lost in that
way too, which failed instruments that should pass.

### For the owner to decide
These go on from the seven above. Each was seen.

8. **Should a name that looks like a field be refused?** If the name is left out, as in
   `source relative=4e-6 uncertainty=1.5e-6 sensitivity=1 dof=inf`, the source is named
   `relative=4e-6` and has no relative part. The meter above then passes, again with no sign in the
   table. It is one word, so README.md allows it.
9. **Should README.md suggest adding a line with `cat`?** If the file ends with a comment and no line
   break, the added line joins the comment. End the gauge block's file with `# checked by AB` in that
   way, and README.md's command passes it without the correlation, where it should get no verdict.
10. **Should a rejection name only the sources that conflict?** Link 30 sources in a chain by
    correlations of 0.1, and make the last two 0.9. The last three sources are impossible by
    themselves, but the error names all 30 and no line, so the technician has to hunt for the slip.
