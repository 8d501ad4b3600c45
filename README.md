# Calibration Uncertainty Budgeter

`calbudget` tells a calibration technician whether an instrument passes. You give it a file with the
reading, the tolerance and the sources of uncertainty. It works out how uncertain the reading is, and
passes the instrument only if the reading is inside the tolerance by a safety margin. It handles
correlated sources and calibrations with many test points, and it calculates with exact decimals.

## A first run

Build the program with `stet build`, which writes tmp/main. To ship it, use
`stet release -o out/calbudget`. This is the whole of examples/thermometer.txt:

```
# A thermometer in a bath at 20 degrees Celsius.
reading 20.31
tolerance 19.5 20.5
guard-band 1

source reference  uncertainty=0.03  sensitivity=1  dof=inf
source repeat     uncertainty=0.04  sensitivity=1  dof=4

# The lab's table of coverage factors, by degrees of freedom.
coverage 4    2.87
coverage 9    2.32
coverage inf  2
```

Each source has a standard *uncertainty*, which is a standard deviation. Its *sensitivity* says how much
it affects the reading, and its *degrees of freedom* (`dof`) say how much evidence backs it. This
command prints the report:

```
$ tmp/main examples/thermometer.txt
Source     Uncertainty  Sensitivity  DoF  Contribution  Share of variance
reference         0.03            1  inf          0.03              36.0%
repeat            0.04            1    4          0.04              64.0%

Combined standard uncertainty  0.05000
Effective degrees of freedom   9.76
Coverage factor                2.32 (the table's row for 9)
Expanded uncertainty           0.1160
Guard band                     0.1160 (1 x the expanded uncertainty)
Acceptance limits              19.6160 to 20.3840
Tolerance                      19.5 to 20.5
Reading                        20.31

PASS: the reading is within the acceptance limits.
```

- The *combined standard uncertainty* is that of all the sources together, and its square is the
  *variance*. The *effective degrees of freedom* pool the sources' evidence into one number.
- The *coverage factor* is a multiplier that widens the combined uncertainty to the confidence that the
  lab wants, such as 95%. Less evidence needs a larger factor, so it's looked up in the lab's table by
  the effective degrees of freedom. The product is the *expanded uncertainty*.
- The *guard band* is the safety margin, which is a multiple of the expanded uncertainty. Moving each
  tolerance limit inward by it gives the *acceptance limits*. A reading passes if it's on or between
  those.

The program exits with 0 for a pass, 1 for a failure and 3 if it withholds the verdict. It exits with 2
for an error, such as a mistake in the file, impossible correlations or a report that can't be written.
A script should go by that code, since a source's or a point's name could put PASS in any report.

To read standard input, give `-` as the file. The command below makes the two sources correlated. The
table isn't valid for those, so the verdict is withheld until a line such as `factor 3` is added too.
The first `\n` keeps the new line from joining an unfinished last one, such as a comment.

```
$ printf '\ncorrelation reference repeat 0.4\n' | cat examples/thermometer.txt - | tmp/main -
```

## The file

The file is UTF-8 text, and [a gauge block's](examples/gauge-block.txt) is a fuller example. A word that
begins with `#` starts a comment. Lines may come in any order, apart from the table's rows.

| Line | How many | Meaning |
|-|-|-|
| `reading VALUE` | one, unless there are points | The result to judge. |
| `tolerance LOWER UPPER` | one, unless there are points | The limits themselves, in the reading's unit. |
| `guard-band MULTIPLE` | one | The guard band, as a multiple of the expanded uncertainty. 0 or more. |
| `source NAME uncertainty=U sensitivity=C dof=N` | one or more | A standard uncertainty (0 or more), the signed sensitivity that turns it into the reading's unit, and its degrees of freedom (more than 0, or `inf`). NAME is one word, with no `=`. |
| `source NAME … divisor=D` | | Divides U by D, which is more than 0. See [Divisors](#divisors). |
| `correlation NAME NAME COEFFICIENT` | one for a pair, at most | From -1 to 1. A pair that isn't listed has 0. |
| `coverage DOF FACTOR` | any | A row of the lab's table. Down the table, DOF has to rise, and FACTOR mustn't. The last DOF may be `inf`. |
| `factor FACTOR` | one, at most | The coverage factor that the lab states. |

A FACTOR is a multiplier such as 2, not a probability such as 0.95. One below 1 is a mistake in the
file, even if it wouldn't have been used.

Numbers look like `12`, `-0.5` or `1.5e-6`, with any count of digits and an exponent from -999 to 999.

No line marks the end, so a file that's cut short is judged on what's left. A cut can lose a source, a
correlation, a point, an `at` line or an optional field, and it can shorten any number, as
`tolerance=50e-6` becomes `tolerance=50`. Any of those can turn a failure into a pass.

## Divisors

With `divisor=D`, a source can be typed as it's quoted. D may be a certificate's k, or 1.732 for the
half-width of a rectangular distribution:

```
source certificate  uncertainty=0.8  divisor=2.13   sensitivity=1  dof=20
source probe        uncertainty=0.1  divisor=1.732  sensitivity=1  dof=inf
```

The standard uncertainty is `uncertainty=`, plus any P × |N| from `relative=`, all divided by D. It's
rounded up to four significant digits, or to a whole number from 1000 up, with no trailing zeros after
the point. So these two are 0.3756 and 0.05774, and a divisor of 1 rounds too. The report shows that
figure under Uncertainty, and works on from it. The sensitivity and degrees of freedom aren't divided.

Rounding up isn't always safe, so there are two exceptions, in which a figure in the full report is
marked "from the unrounded quotients":
- A larger uncertainty can raise the effective degrees of freedom to a row that they don't really
  reach. If the unrounded quotients get a larger factor, or none, their degrees of freedom are used.
- It can also cancel more of a correlated source. If the combined uncertainty, the expanded uncertainty
  or the guard band would be printed below its value from the unrounded quotients, then the combined
  uncertainty and all that follows come from those. The sources' rows and the shares don't change.

A table of points shows the same figures, unmarked. Neither exception can turn a failure into a pass.

## Several test points

One file can hold a whole calibration. It has these lines, and no `reading` or `tolerance` line.
Labeled fields may come in any order.

| Line | Meaning |
|-|-|
| `point NAME nominal=N reading=R tolerance=T` | A test point, with limits of N − T and N + T. NAME is one word with no `=`, which no other point has. |
| `point NAME … tolerance=T relative=P` | Adds P × \|N\| to T. T and P are 0 or more. |
| `point NAME nominal=N reading=R lower=L upper=U` | A test point that gives the limits themselves. |
| `source NAME … relative=P` | Adds P × \|N\| to the source's uncertainty at each point, before any divisor and the sensitivity. |
| `at POINT SOURCE FIELD…` | Replaces one or more of the source's `uncertainty=`, `relative=`, `divisor=`, `sensitivity=` and `dof=`, at just that point. It may give a divisor to a source that has none. One line for a point and a source, at most. |

A file without points can't have `relative=` or an `at` line. In [this meter's file](examples/meter.txt),
the tolerance at 1 V is 35 ppm plus 5 µV, and the readings scatter more at 10 V:

```
source calibrator  uncertainty=1.5e-6  relative=4e-6  sensitivity=1  dof=inf
source repeat      uncertainty=1.2e-6                 sensitivity=1  dof=9
point 1V    nominal=1    reading=1.000012    tolerance=5e-6   relative=35e-6
point 10V   nominal=10   reading=10.00021    tolerance=50e-6  relative=35e-6
at 10V repeat uncertainty=40e-6 dof=4
…
```

```
$ tmp/main examples/meter.txt
Point    Reading              Tolerance  Factor  Expanded uncertainty            Acceptance limits  Verdict
zero    0.000001  -0.000005 to 0.000005    2.05           0.000003983  -0.000001017 to 0.000001017  PASS
1V      1.000012     0.99996 to 1.00004    2.05            0.00001156     0.99997156 to 1.00002844  PASS
10V     10.00021      9.9996 to 10.0004    2.28             0.0001316      9.9997316 to 10.0002684  PASS
-10V   -10.00018    -10.0004 to -9.9996    2.05            0.00008839  -10.00031161 to -9.99968839  PASS

PASS: 4 passed, 0 failed, 0 withheld.
```

Every source and correlation, the table, the stated factor and the guard band's multiple apply at
every point. Each point has its own effective degrees of freedom, and so its own factor. Limits and
uncertainties that are worked out are exact, apart from a divisor's rounding, and are written with no
trailing zeros.

A point's verdict is `PASS`, or else `FAIL` or `WITHHELD` with the reason. If any point fails, the
last line begins with `FAIL` and the exit code is 1. Otherwise, if any is withheld, it's
`VERDICT WITHHELD` and 3. Otherwise it's `PASS` and 0.

`tmp/main --point 10V examples/meter.txt` gives that point's full report and exit code instead, just
as a file of its own would. A mistake anywhere in the file still stops it, and so does a second
`--point`, even with the same name.

## How it decides

1. Correlations that can't all hold (their matrix isn't positive semidefinite) are rejected. The
   error names some sources whose correlations are impossible by themselves.
2. A source's contribution is its sensitivity times its uncertainty. The variance is the sum of their
   squares, plus twice the coefficient times both contributions for each correlated pair. The report
   gives each term's share, which is negative for a correlation that cancels.
3. Independent sources get the table's factor, or the stated one if that's larger. Their effective
   degrees of freedom (Welch-Satterthwaite) are rounded down to a row, and only infinite ones reach the
   `inf` row. Below the first row they get no factor, whatever is stated. Correlated sources get the
   stated factor alone, as does a file with no table. If that leaves no factor, the verdict is
   withheld, and the report says why.
4. The instrument passes if the reading is inside both limits by at least the guard band: the
   multiple, times the factor, times the square root of the variance.

The verdict compares exact squares. Apart from a divisor's quotient, only the report rounds:
uncertainties up, degrees of freedom down and acceptance limits inward, to at least as many places as
the reading has.

## Speed

Ten thousand independent sources take under a second. With a handful of short divisors they take under
two, even if their other numbers have 17 digits. Four hundred that are all correlated take a second or
two, and 3,000 that share a reference take under one, wherever it's listed. The correlations are
checked once for all points, so 500 points with 30 sources that are all correlated take under a second.

These limits remain:
- Correlations that are exactly on the edge of what's possible can take far longer, if they link many
  sources or have many digits, and then the order of the sources matters. With 17 digits, 200 linked
  sources take 20 seconds if two of them have a correlation of 1. Four hundred that each have 0.05 with
  one reference take 8 seconds if it's listed first, and one if it's last. Thousands take many minutes
  or more.
- Time grows with the cube of the number of sources that are densely linked, or linked in a tangle.
  Three thousand with 9,000 correlations at random take about 12 seconds.
- Memory grows with the square of the number that are linked, to about 800 MB for 5,000.
- Divisors that all differ make the unrounded sums long. Ten thousand sources with long numbers take two
  or three seconds if their divisors have five digits. With 17 digits they take about 12 with a table,
  and two without one, even if the verdict is withheld.

## What's proved, and what's tested

Stet's prover has shown that these hold for every file, in any run that ends normally:

- **The file is read as it's written.** If it's accepted, no line or field was skipped, every name and
  number is exact, and no source, pair or point was given twice.
- **Impossible correlations are rejected,** and possible ones never are.
- **Every source and every correlation enters the total,** exactly as in step 2.
- **The coverage factor is the one in step 3.** It's never below 1 or below a stated factor, and
  correlated sources never get theirs from the table.
- **The verdict is the one in step 4,** with no rounding.
- **A divisor's rounding never creates a pass.** The table is looked up for both the rounded and the
  unrounded quotients, the stricter answer is used, and the reading has to pass on both. A full
  report's combined uncertainty, expanded uncertainty and guard band are never below the unrounded ones.
- **A full report's acceptance limits let in no reading that should fail.**
- **Each point gets the verdict that it would get alone.** The instrument passes exactly when every
  point does, and fails exactly when some point does.
- **The report ends with that verdict, and the exit code matches it.** A full report gives the right
  reason for a failure or a withheld verdict.

The proofs rely on Stet's own libraries, and don't rule out a crash or a long wait. That certain
divisions leave no remainder is checked on every call instead. If one did, the program would stop with
no verdict.

These are only tested:

- A well-formed file is accepted, and a control character is refused.
- An error has the right words, and a rejection names the right sources.
- The report's other figures, marks and words are right, and no figure is rounded further than it needs
  to be.
- The printed table of points holds every point's row, in order. The limits and the verdict that go
  into a row are proved.
- The command line is understood, and the file that it names is the one that's read.
- Very large files are handled in seconds.

The tests also compare the verdicts and the printed figures with a separate model, on generated files.
To run the proofs and the tests, use `stet prove --thorough` and then `stet test --thorough --scripts`.
`stet prove --list-claims` lists exactly what's proved.
