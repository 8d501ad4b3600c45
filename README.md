# Calibration Uncertainty Budgeter

`calbudget` combines a calibration's sources of uncertainty, including correlated ones, and decides
whether the instrument passes with a guard band, at one test point or at many. It calculates with
exact decimals, never floats.

Build it with `stet build`, which writes tmp/main, or with `stet release -o out/calbudget` to ship it.

```
$ tmp/main examples/gauge-block.txt
Source       Uncertainty  Sensitivity   DoF  Contribution  Share of variance
standard              25            1    18            25              62.2%
comparator           9.7            1  25.6           9.7               9.4%
expansion     0.00000058      5000000    50           2.9               0.8%
temperature        0.029         -575     2       -16.675              27.7%

Combined standard uncertainty  31.72
Effective degrees of freedom   16.65
Coverage factor                2.92 (the table's row for 16)
Expanded uncertainty           92.60
Guard band                     92.60 (1 x the expanded uncertainty)
Acceptance limits              -907.40 to 907.40
Tolerance                      -1000 to 1000
Reading                        838

PASS: the reading is within the acceptance limits.
```

It exits with 0 for a pass, 1 for a failure, 2 for an error (such as a mistake in the file, or
impossible correlations) and 3 if the verdict is withheld. A script should go by that code, since a
source's or a point's name could put PASS in any report. `-` reads standard input. This gets no
verdict until a line such as `factor 3` is added too. The first `\n` keeps the new line from joining an
unfinished last one, such as a comment:

```
$ printf '\ncorrelation standard comparator 0.4\n' | cat examples/gauge-block.txt - | tmp/main -
```

## The file

It's UTF-8 text, as in [the example](examples/gauge-block.txt). A word that begins with `#` starts a
comment. Lines may come in any order, apart from the table's rows.

| Line | How many | Meaning |
|-|-|-|
| `reading VALUE` | one, unless there are points | The result to judge. |
| `tolerance LOWER UPPER` | one, unless there are points | The limits themselves, in the reading's unit. |
| `guard-band MULTIPLE` | one | The guard band, as a multiple of the expanded uncertainty. 0 or more. |
| `source NAME uncertainty=U sensitivity=C dof=N` | one or more | A standard uncertainty (0 or more), the signed sensitivity that turns it into the reading's unit, and its degrees of freedom (more than 0, or `inf`). NAME is one word, with no `=`. |
| `source NAME … divisor=D` | | Divides U by D, which is more than 0. See [Divisors](#divisors). |
| `correlation NAME NAME COEFFICIENT` | one for a pair, at most | From -1 to 1. A pair that isn't listed has 0. |
| `coverage DOF FACTOR` | any | A row of the lab's table. Down the table, DOF has to rise, and FACTOR mustn't. The last DOF may be `inf`. |
| `factor FACTOR` | one, at most | The coverage factor that the lab states. |

A FACTOR is a multiplier such as 2, not a probability such as 0.95. One below 1 is a mistake in the
file, even if it wouldn't have been used.

Numbers look like `12`, `-0.5` or `1.5e-6`, with any count of digits and an exponent from -999 to 999.

No line marks the end, so a file that's cut short is judged on what's left. A cut can lose a source, a
correlation, a point, an `at` line or an optional field, and it can shorten any number, as
`tolerance=50e-6` becomes `tolerance=50`. Any of those can turn a failure into a pass.

## Divisors

With `divisor=D`, a source can be typed as it's quoted. D may be a certificate's k, or 1.732 for the
half-width of a rectangular distribution:

```
source certificate  uncertainty=0.8  divisor=2.13   sensitivity=1  dof=20
source probe        uncertainty=0.1  divisor=1.732  sensitivity=1  dof=inf
```

The standard uncertainty is `uncertainty=`, plus any P × |N| from `relative=`, all divided by D. It's
rounded up to four significant digits, or to a whole number from 1000 up, with no trailing zeros after
the point. So these two are 0.3756 and 0.05774, and a divisor of 1 rounds too. The report shows that
figure under Uncertainty, and works on from it. The sensitivity and degrees of freedom aren't divided.

Rounding up isn't always safe, so there are two exceptions, in which a figure in the full report is
marked "from the unrounded quotients":
- A larger uncertainty can raise the effective degrees of freedom to a row that they don't really
  reach. If the unrounded quotients get a larger factor, or none, their degrees of freedom are used.
- It can also cancel more of a correlated source. If the combined uncertainty, the expanded uncertainty
  or the guard band would be printed below its value from the unrounded quotients, then the combined
  uncertainty and all that follows come from those. The sources' rows and the shares don't change.

A table of points shows the same figures, unmarked.

## Several test points

One file can hold a whole calibration. It has these lines, and no `reading` or `tolerance` line.
Labeled fields may come in any order.

| Line | Meaning |
|-|-|
| `point NAME nominal=N reading=R tolerance=T` | A test point, with limits of N − T and N + T. NAME is one word with no `=`, which no other point has. |
| `point NAME … tolerance=T relative=P` | Adds P × \|N\| to T. T and P are 0 or more. |
| `point NAME nominal=N reading=R lower=L upper=U` | A test point that gives the limits themselves. |
| `source NAME … relative=P` | Adds P × \|N\| to the source's uncertainty at each point, before any divisor and the sensitivity. |
| `at POINT SOURCE FIELD…` | Replaces one or more of the source's `uncertainty=`, `relative=`, `divisor=`, `sensitivity=` and `dof=`, at just that point. It may give a divisor to a source that has none. One line for a point and a source, at most. |

A file without points can't have `relative=` or an `at` line. In [this meter's file](examples/meter.txt),
the tolerance at 1 V is 35 ppm plus 5 µV, and the readings scatter more at 10 V:

```
source calibrator  uncertainty=1.5e-6  relative=4e-6  sensitivity=1  dof=inf
source repeat      uncertainty=1.2e-6                 sensitivity=1  dof=9
point 1V    nominal=1    reading=1.000012    tolerance=5e-6   relative=35e-6
point 10V   nominal=10   reading=10.00021    tolerance=50e-6  relative=35e-6
at 10V repeat uncertainty=40e-6 dof=4
…
```

```
$ tmp/main examples/meter.txt
Point    Reading              Tolerance  Factor  Expanded uncertainty            Acceptance limits  Verdict
zero    0.000001  -0.000005 to 0.000005    2.05           0.000003983  -0.000001017 to 0.000001017  PASS
1V      1.000012     0.99996 to 1.00004    2.05            0.00001156     0.99997156 to 1.00002844  PASS
10V     10.00021      9.9996 to 10.0004    2.28             0.0001316      9.9997316 to 10.0002684  PASS
-10V   -10.00018    -10.0004 to -9.9996    2.05            0.00008839  -10.00031161 to -9.99968839  PASS

PASS: 4 passed, 0 failed, 0 withheld.
```

Every source and correlation, the table, the stated factor and the guard band's multiple apply at
every point. Each point has its own effective degrees of freedom, and so its own factor. Limits and
uncertainties that are worked out are exact, apart from a divisor's rounding, and are written with no
trailing zeros.

A point's verdict is `PASS`, or else `FAIL` or `WITHHELD` with the reason. If any point fails, the
last line begins with `FAIL` and the exit code is 1. Otherwise, if any is withheld, it's
`VERDICT WITHHELD` and 3. Otherwise it's `PASS` and 0.

`tmp/main --point 10V examples/meter.txt` gives that point's full report and exit code instead, just
as a file of its own would. A mistake anywhere in the file still stops it, and so does a second
`--point`, even with the same name.

## How it decides

1. Correlations that can't all hold (their matrix isn't positive semidefinite) are rejected.
2. A source's contribution is its sensitivity times its uncertainty. The variance is the sum of their
   squares, plus twice the coefficient times both contributions for each correlated pair. The report
   gives each term's share, which is negative for a correlation that cancels.
3. Independent sources get the table's factor, or the stated one if that's larger. Their effective
   degrees of freedom (Welch-Satterthwaite) are rounded down to a row, and only infinite ones reach the
   `inf` row. Below the first row they get no factor, whatever is stated. Correlated sources get the
   stated factor alone, as does a file with no table. If that leaves no factor, the verdict is
   withheld, and the report says why.
4. The instrument passes if the reading is inside both limits by at least the guard band: the
   multiple, times the factor, times the square root of the variance.

The verdict compares exact squares. Apart from a divisor's quotient, only the report rounds:
uncertainties up, degrees of freedom down and acceptance limits inward, to at least as many places as
the reading has.

## Speed

Ten thousand independent sources take under a second. With a handful of short divisors they take under
two, even if their other numbers have 17 digits. Four hundred that are all correlated take a second or
two, and 3,000 that share a reference take under one, wherever it's listed. The correlations are
checked once for all points, so 500 points with 30 sources that are all correlated take under a second.

These limits remain:
- Correlations that are exactly on the edge of what's possible can take far longer, if they link many
  sources or have many digits, and then the order of the sources matters. With 17 digits, 200 linked
  sources take 20 seconds if two of them have a correlation of 1. Four hundred that each have 0.05 with
  one reference take 8 seconds if it's listed first, and one if it's last. Thousands take many minutes
  or more.
- Time grows with the cube of the number of sources that are densely linked, or linked in a tangle.
  Three thousand with 9,000 correlations at random take about 12 seconds.
- Memory grows with the square of the number that are linked, to about 800 MB for 5,000.
- Divisors that all differ make the unrounded sums long. Ten thousand sources with long numbers take two
  or three seconds if their divisors have five digits. With 17 digits they take about 12 with a table,
  and two without one, even if the verdict is withheld.

## What's proved, and what's tested

The proofs run from the bytes that were read to the verdict that's printed and the exit code. They
cover every run that ends normally. They don't show that no input can crash the program or take too
long, and they rely on the claims of Stet's own libraries, such as those on big integers.

Proved, about reading the file (src/layout.stet says what a file means):
- A number has exactly the value that was written, and any number in the form above can be read.
- If a file is accepted, each of its lines is blank, a comment or one of the nine kinds above. Every
  name and number is read as written, and nothing is added. No source, pair or point is listed twice.
- No accepted file has a source or a point whose name contains `=`, so a field can't hide in a name.
- No accepted file has both points and a `reading` or `tolerance` line, or has `relative=` or an `at`
  line without points. Each `at` line names a point and a source that exist, and no two name the same.
- A file with a coverage factor below 1 is never accepted, on a `factor` line or in any row.
- A source has just the divisor on its own line, if any. Its standard uncertainty is then the quotient,
  rounded up as described above.

About a budget, whether it's a whole file's or one point's:
- It's rejected exactly when its correlations are impossible, which is when some weighted sum of
  quantities with those correlations would have a negative variance.
- The variance is exactly the sum in step 2, over every source and every correlation. If the budget is
  accepted, that's never negative.
- Correlated sources get the stated factor, or else no verdict. Effective degrees of freedom are never
  worked out for them.
- Down the lab's table, degrees of freedom rise and factors don't.
- With a table, independent sources get the factor of the last row that their exact effective degrees
  of freedom reach, unless a larger one is stated. If they reach no row, there's no verdict.
- With a divisor, that lookup is done for both the rounded and the unrounded quotients. The larger
  factor is used, and if either gets none, there's no verdict.
- The factor behind a verdict is never below 1, and never smaller than one that the lab states. For
  independent sources, it's never smaller than the table's either.
- Given a factor, the verdict is a pass exactly when step 4 says so, with no rounding. With a divisor,
  step 4 has to say so for both the rounded and the unrounded quotients. A failure is called out of
  tolerance exactly when the reading is.

About test points:
- A point's budget has exactly the limits and uncertainties given above, with no trailing zeros in
  those that are worked out. A source's divisor there is that of its `at` line, or else its own.
  Changing other points, or their `at` lines, can't change it.
- Each point gets the verdict that its budget gets alone. A calibration is rejected exactly when its
  correlations are impossible.
- The instrument passes exactly when every point does, and fails exactly when some point does.
- `--point` gives the full report and exit code of that point's budget.

About what comes out:
- A full report's last paragraph gives the budget's verdict: PASS, one of the two kinds of FAIL, or
  VERDICT WITHHELD and the reason that applies.
- The last line under a table of points gives the instrument's verdict.
- The exit code is 0, 1 or 3 for that same verdict. It's 2 if the file can't be read, has a mistake or
  is rejected, or if the report can't be written.
- Rounding the acceptance limits never lets in a reading that should fail, even by the unrounded
  quotients. If the file's reading passes, it's within them.
- With a divisor, the combined uncertainty, the expanded uncertainty and the guard band are never below
  their values from the unrounded quotients, whatever the verdict.
- The report's rows are given those figures, those limits and the reading, with no further rounding.
- A row is made for each point, with its name and its PASS, FAIL or WITHHELD. That the printed table
  holds those rows, all of them and in order, is only tested.

Checked on every call: for correlations at the edge of what's possible, the check divides whole
numbers, and Bareiss's theorem says that there's never a remainder. That theorem isn't proved here.
Nor is it proved that the library's greatest common divisor, which keeps the unrounded sums short,
divides both of its numbers. Either remainder would stop the program with no verdict.

Only tested:
- That a well-formed file is accepted, that a control character is refused, and each error's words.
- That the sources named in a rejection are impossible by themselves.
- Speed.
- The report's other figures: the factor and where it came from, the degrees of freedom, the
  tolerance, the sources' and correlations' rows, and the combined and expanded uncertainties of a
  budget with no divisor. The verdict doesn't depend on how these are printed.
- That the printed uncertainties and guard band are no larger, and the acceptance limits no narrower,
  than rounding needs.
- Laying out the report's rows as tables, and the rest of its words.
- That the full report shows a source's rounded quotient, and marks a figure from the unrounded ones in
  just the two cases under [Divisors](#divisors).
- In a table of points, the reason after FAIL or WITHHELD, and the last line's counts.
- The command line, and that the file which it names is the one that's read.

The whole path from a file's text to its printed verdict is also compared with a separate model, on
both sides of each limit, and so are the printed uncertainties and guard band. Its generated budgets
have one to five sources, with or without divisors, their own tables and tolerances, shuffled lines
and numbers spelled in many ways. Some are aimed at the two exceptions for divisors. Generated files
with points are compared with a file written out for each point, both row by row and by their full
reports. The check on correlations is compared with determinants too, and the scripts in test/ run the
built program on very large budgets and calibrations.
