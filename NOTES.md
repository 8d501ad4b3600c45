# Notes

## Open questions about the spec
- **Independent sources, with both a table and a stated factor: which is used?** The table, since
  the spec asks for a stated factor only when sources are correlated. The report says that the stated
  one wasn't used. It serves independent sources only if the file has no table at all. So a reading
  can pass that a larger stated factor would have failed.
- **Should a file have to mark its end?** It doesn't, so one that's cut short is judged on what's
  left. Losing a source or a correlation, or the last digits of `coverage inf 2.58`, can turn a
  failure into a pass. A required `end` line would catch that, but every file would need one.
- **Should a coverage factor below 1 be refused?** Any above 0 is taken, as the spec leaves it to the
  lab. So `factor 0.95`, written for 95% coverage, gives about half the usual guard band.
- **Should the report's rows be indented?** They aren't, so a source named `PASS:` or `PASSBAND` begins
  a line with PASS, even in a failing report. That would mislead a script that searches the text.
- **Does a reading exactly on an acceptance limit pass?** It does.
- **Is a reading inside the tolerance, but within the guard band, a failure?** It is. There's no
  "conditional pass", but the report tells it from a reading that's out of tolerance.
- **Is the verdict withheld for want of a factor even if no factor could change it,** as when the
  reading is out of tolerance or the guard band multiple is 0? It is, as the spec makes no exception.

## Rules that must always hold
1. An instrument passes only if its reading is inside both tolerance limits by the whole guard band.
2. Rounding never creates a pass, in the verdict or in the acceptance limits that are printed.
3. Every source and every correlation enters the total.
4. A set of correlations that's mathematically impossible is rejected, and a possible one never is.
5. Effective degrees of freedom are never used for correlated sources. Without a factor that the lab
   states, those get no verdict, and the report says why.
6. The table never gives a smaller factor than the evidence supports.
7. A line that the tool doesn't understand is an error. It's never skipped or guessed at.

## Other rules
- A correlation of 0 leaves its sources independent. Any other makes them correlated, even if one of
  them contributes nothing.
- If no source with finite degrees of freedom contributes anything, the effective degrees of freedom
  are infinite.
- Effective degrees of freedom below the table's first row withhold the verdict, even if a factor is
  stated, since the table would have asked for more than any of its rows.
- Names and keywords are case-sensitive, and a source's three fields may come in any order.
- A control character other than a tab is an error, even in a comment, since it could hide a line.
  A line may end with one carriage return.
- A report that can't be written is an error, whatever its verdict.
- If the variance is 0, the guard band is 0 too, and the report shows no shares.
