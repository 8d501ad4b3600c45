# Notes

## Open questions about the spec
None.

## Rules that must always hold
1. An instrument passes only if its reading is inside both tolerance limits by the whole guard band.
2. Rounding never creates a pass, in the verdict or in the acceptance limits that are printed. No printed
   combined uncertainty, expanded uncertainty or guard band is below what the unrounded quotients give.
3. Every source and every correlation enters the total.
4. A set of correlations that's mathematically impossible is rejected, and a possible one never is.
5. Effective degrees of freedom are never used for correlated sources. Without a factor that the lab
   states, those get no verdict, and the report says why.
6. The factor behind a verdict is never below 1, or below one that the lab states. For independent
   sources, it's never below what the table gives for the evidence that they really have.
7. A line or a field that the tool doesn't understand is an error. It's never skipped, guessed at or
   taken for a name.
8. An instrument passes only if every one of its points passes. Each point gets exactly the verdict that
   it would get in a file of its own, whatever the other points hold, so the rules above hold at each.
9. A divisor applies to its own source alone, and one on an `at` line to its own point alone.

## Other rules
The file:
- Names and keywords are case-sensitive.
- A control character other than a tab is an error, even in a comment, since it could hide a line.
  A line may end with one carriage return, and the file may begin with a byte-order mark.
- On a point with `lower=` and `upper=`, `relative=` counts as the other form of limits, and is a mistake.
- A source with `relative=` has an uncertainty that's worked out, and so loses its trailing zeros, even
  if P or the nominal is 0.
- An `at` line may give `relative=` to a source that has none. One that gives only `uncertainty=` keeps
  the source's `relative=`, so it takes `relative=0` to drop that.
- An `at` line's `uncertainty=` and `relative=` are divided by the source's divisor, unless the line has
  its own. Nothing drops a divisor.

The verdict:
- A correlation of 0 leaves its sources independent. Any other makes them correlated, even if one of
  them contributes nothing.
- If no source with finite degrees of freedom contributes anything, the effective degrees of freedom
  are infinite.
- With no factor the verdict is withheld, even where no factor could change it, as when the reading is
  out of tolerance or the guard band's multiple is 0. Such a point doesn't fail the instrument.

The report:
- If there's both a row of the table and a stated factor, the report gives both, and credits the table
  if they're equal in value.
- If the variance is 0, the report shows no shares.
- Looking up the table by the unrounded quotients doesn't depend on the reading, and doesn't by itself
  change the combined uncertainty.
- The guard band is printed to at least the reading's places, so a reading with more places can be what
  brings in the unrounded quotients' figures.
- A rejection names its sources in the file's order. They needn't be the fewest that are impossible.

The command line:
- `--point` takes the next argument as the name, even if it begins with a dash. In a file without
  points, no point has that name. An unknown name is reported after any mistake in the file, but
  before impossible correlations.
