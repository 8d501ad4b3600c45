# Notes

## Open questions about the spec
None.

## Rules that must always hold
1. An instrument passes only if its reading is inside both tolerance limits by the whole guard band.
2. Rounding never creates a pass, in the verdict or in the acceptance limits that are printed.
3. Every source and every correlation enters the total.
4. A set of correlations that's mathematically impossible is rejected, and a possible one never is.
5. Effective degrees of freedom are never used for correlated sources. Without a factor that the lab
   states, those get no verdict, and the report says why.
6. The table never gives a smaller factor than the evidence supports.
7. A line that the tool doesn't understand is an error. It's never skipped or guessed at.
8. No verdict rests on a coverage factor below 1.
9. The factor behind a verdict is never smaller than one that the lab states.
10. For independent sources, it's never smaller than the table's either.
11. An instrument passes only if every one of its points passes. The rules above hold at each point.
12. Each point gets exactly the verdict that it would get in a file of its own, whatever the other
    points hold.
13. A divisor applies to its own source alone, and one on an `at` line to its own point alone.
14. A field is read as a field, or else the file is refused.
15. No printed combined uncertainty, expanded uncertainty or guard band is below what the unrounded
    quotients give.

## Other rules
- A coverage factor below 1 is a mistake in the file, on a `factor` line or in a `coverage` row, even
  if it wouldn't have been used. Exactly 1 is allowed, and the guard band's multiple may be below 1.
- Independent sources that reach a row of the table get the larger of its factor and a stated one. The
  report gives both, and credits the table if they're equal in value.
- A rejection names sources that are impossible by themselves, in the file's order. They needn't be the
  fewest that are.
- A correlation of 0 leaves its sources independent. Any other makes them correlated, even if one of
  them contributes nothing.
- If no source with finite degrees of freedom contributes anything, the effective degrees of freedom
  are infinite.
- Effective degrees of freedom below the table's first row withhold the verdict, even if a factor is
  stated, since the table would have asked for more than any of its rows.
- Names and keywords are case-sensitive, and labeled fields may come in any order.
- A control character other than a tab is an error, even in a comment, since it could hide a line.
  A line may end with one carriage return.
- A report that can't be written is an error, whatever its verdict.
- If the variance is 0, the guard band is 0 too, and the report shows no shares.
- A file needs no line to mark its end, so one that's cut short is judged on what's left.
- The report's rows aren't indented, so a source's or a point's name can begin a line with PASS in any
  report. Scripts go by the exit code.
- A reading exactly on an acceptance limit passes. One that's in tolerance but within the guard band
  fails, and the report tells it from one that's out of tolerance.
- With no factor the verdict is withheld, even where no factor could change it, as when the reading is
  out of tolerance or the guard band's multiple is 0.
- A point needs its `nominal=` even if it gives `lower=` and `upper=`. With those, `relative=` counts
  as the other form of limits, and is a mistake.
- A source with `relative=` has an uncertainty that's worked out, and so loses its trailing zeros, even
  if P or the nominal is 0.
- An `at` line may give `relative=` to a source that has none. One that gives only `uncertainty=` keeps
  the source's `relative=`, so it takes `relative=0` to drop that.
- A withheld point that's out of tolerance counts as withheld, and doesn't fail the instrument.
- `--point` takes the next argument as the name, even if it begins with a dash. In a file without
  points, no point has that name. An unknown name is reported after any mistake in the file, but
  before impossible correlations.
- An `at` line's `uncertainty=` and `relative=` are divided by the source's divisor, unless the line has
  its own, which replaces it. Nothing drops a divisor, since `divisor=1` still rounds.
- A divisor's rounding gives way to rules 2, 6 and 15. The full report's mark is the only sign of that.
- If the unrounded quotients would get a larger factor, or none, the table is looked up by their
  effective degrees of freedom, whatever the reading. The combined uncertainty is still the page's.
- The guard band is printed to at least the reading's places, so a reading with more places can be what
  brings in the unrounded quotients' figures.
- Unrounded quotients never help an instrument: one that fails on the rounded figures doesn't pass.
