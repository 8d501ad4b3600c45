# Calibration Uncertainty Budgeter

`calbudget` combines a calibration's sources of uncertainty, including correlated ones, and decides
whether the instrument passes with a guard band. It calculates with exact decimals, never floats.

Build it with `stet build`, which writes tmp/main, or with `stet release -o out/calbudget` to ship it.

```
$ tmp/main examples/gauge-block.txt
Source       Uncertainty  Sensitivity   DoF  Contribution  Share of variance
standard              25            1    18            25              62.2%
comparator           9.7            1  25.6           9.7               9.4%
expansion     0.00000058      5000000    50           2.9               0.8%
temperature        0.029         -575     2       -16.675              27.7%

Combined standard uncertainty  31.72
Effective degrees of freedom   16.65
Coverage factor                2.92 (the table's row for 16)
Expanded uncertainty           92.60
Guard band                     92.60 (1 x the expanded uncertainty)
Acceptance limits              -907.40 to 907.40
Tolerance                      -1000 to 1000
Reading                        838

PASS: the reading is within the acceptance limits.
```

It exits with 0 for a pass, 1 for a failure, 2 for an error (such as a mistake in the file, or
impossible correlations) and 3 if the verdict is withheld. `-` reads standard input. This gets no
verdict until a line such as `factor 3` is added too:

```
$ echo 'correlation standard comparator 0.4' | cat examples/gauge-block.txt - | tmp/main -
```

## The file

It's UTF-8 text, as in [the example](examples/gauge-block.txt). A word that begins with `#` starts a
comment. Lines may come in any order, apart from the table's rows.

| Line | How many | Meaning |
|-|-|-|
| `reading VALUE` | one | The result to judge. |
| `tolerance LOWER UPPER` | one | The limits themselves, in the reading's unit. |
| `guard-band MULTIPLE` | one | The guard band, as a multiple of the expanded uncertainty. 0 or more. |
| `source NAME uncertainty=U sensitivity=C dof=N` | one or more | A standard uncertainty (0 or more), the signed sensitivity that turns it into the reading's unit, and its degrees of freedom (more than 0, or `inf`). NAME is one word. |
| `correlation NAME NAME COEFFICIENT` | one for a pair, at most | From -1 to 1. A pair that isn't listed has 0. |
| `coverage DOF FACTOR` | any | A row of the lab's table. Down the table, DOF has to rise, and FACTOR mustn't. The last DOF may be `inf`. |
| `factor FACTOR` | one, at most | The coverage factor that the lab states. |

Numbers look like `12`, `-0.5` or `1.5e-6`, with any count of digits and an exponent from -999 to 999.

## How it decides

1. Correlations that can't all hold (their matrix isn't positive semidefinite) are rejected.
2. A source's contribution is its sensitivity times its uncertainty. The variance is the sum of their
   squares, plus twice the coefficient times both contributions for each correlated pair. The report
   gives each term's share, which is negative for a correlation that cancels.
3. Independent sources get the table's factor. Their effective degrees of freedom
   (Welch-Satterthwaite) are rounded down to a row, and only infinite ones reach the `inf` row.
   Correlated sources get the stated factor, as does a file with no table. If that leaves no factor,
   the verdict is withheld, and the report says why.
4. The instrument passes if the reading is inside both limits by at least the guard band: the
   multiple, times the factor, times the square root of the variance.

The verdict compares exact squares. Only the report rounds: uncertainties up, degrees of freedom down
and acceptance limits inward, to at least as many places as the reading has.

Ten thousand independent sources take a tenth of a second. The time to check correlations grows
quickly with the number of sources that they link: 200 that are all correlated take under a second,
and 400 take about 20.

## What's proved, and what's tested

Proved, for any budget once it's been read:
- The variance is exactly the sum in step 2, over every source and every correlation.
- Given a factor, the verdict is a pass exactly when step 4 says so, with no rounding. A reading that's
  out of tolerance never passes.
- Any reading within the rounded acceptance limits would also pass the exact test.
- Correlated sources get the stated factor, or else no verdict. Effective degrees of freedom are never
  worked out for them.
- For independent sources, a table gives the factor of the last row that the effective degrees of
  freedom reach, or else no verdict. Working out those degrees of freedom is only tested.
- A budget is rejected exactly when the check on its correlations finds a conflict. That the check is
  right is only tested, against determinants and on sets at the very edge of what's possible.

Also only tested: reading the file and refusing its mistakes, the report's text and its other rounded
figures, that the acceptance limits are wide enough to hold a reading that passes, and the command's
exit codes. The path from a file's text to its verdict is compared with a separate model on generated
budgets.
