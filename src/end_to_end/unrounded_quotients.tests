// The two cases in which a report uses the unrounded quotients, and their edges.
import server/scenarios { CommandResult, run_command }
import ../main { expect_report, run_on, with_tool }

// Rounded, these have exactly 16 effective degrees of freedom.
const lifted = """
  tolerance -10 10
  guard-band 1
  source certificate uncertainty=1 divisor=3 sensitivity=1 dof=inf
  source repeat uncertainty=0.3334 sensitivity=1 dof=4
  reading 8.9

  """

const overcanceled = """
  guard-band 1
  factor 2
  source probe uncertainty=1 divisor=3 sensitivity=1 dof=inf
  source bath uncertainty=0.4834 sensitivity=-1 dof=inf
  correlation probe bath 1

  """

// The combined uncertainty is 0.66663 rounded, and 0.666696… unrounded. Both are printed as 0.6667.
const high_enough = overcanceled.replace("0.4834", "1.00003") + "tolerance -10 10\nreading 8.666"

// Rounded, these leave 0.009 between them. Unrounded, they leave 0.00995.
const nearly_equal = """
  source a uncertainty=2.0001 divisor=2 sensitivity=1 dof=inf
  source b uncertainty=2.02 divisor=2 sensitivity=-1 dof=inf
  correlation a b 1

  """

const nearly_equal_report = """
  Source  Uncertainty  Sensitivity  DoF  Contribution  Share of variance
  a             1.001            1  inf         1.001         1237038.3%
  b              1.01           -1  inf         -1.01         1259382.7%

  Correlation  Coefficient  Share of variance
  a and b                1        -2496321.0%

  Combined standard uncertainty  0.009950 (from the unrounded quotients, since rounding must never create a pass)
  Effective degrees of freedom   not valid for correlated sources

  """

test "rounding a quotient doesn't earn a smaller factor, and the report says why" with scenarios {
  stdout = """
    Source       Uncertainty  Sensitivity  DoF  Contribution  Share of variance
    certificate       0.3334            1  inf        0.3334              50.0%
    repeat            0.3334            1    4        0.3334              50.0%

    Combined standard uncertainty  0.4715
    Effective degrees of freedom   15.99 (from the unrounded quotients, since rounding must never create a pass)
    Coverage factor                2.87 (the table's row for 4)
    Expanded uncertainty           1.354
    Guard band                     1.354 (1 x the expanded uncertainty)
    Acceptance limits              -8.646 to 8.646
    Tolerance                      -10 to 10
    Reading                        8.9

    FAIL: the reading is in tolerance, but within the guard band of a limit.

    """

  with_tool(() => {
    expect run_on("{lifted}coverage 4 2.87\ncoverage 16 2.17")
      == CommandResult { exit_code: 1, stdout }
    expect_report("{lifted}coverage 16 2.17", 3, [
      "  15.99 (from the unrounded quotients",
      "VERDICT WITHHELD: the effective degrees of freedom are below the coverage table.\n",
    ])
  })
}

test "rounding a quotient doesn't earn a smaller factor at a point either" with scenarios {
  input = """
    guard-band 1
    coverage 4 2.87
    coverage 16 2.17
    source cert uncertainty=2 relative=0.1 divisor=3 sensitivity=1 dof=inf
    source repeat uncertainty=0.6667 sensitivity=1 dof=4
    point -5V nominal=-5 reading=2.5 tolerance=10
    at -5V cert relative=0

    """

  stdout = """
    Source  Uncertainty  Sensitivity  DoF  Contribution  Share of variance
    cert         0.6667            1  inf        0.6667              50.0%
    repeat       0.6667            1    4        0.6667              50.0%

    Combined standard uncertainty  0.9429
    Effective degrees of freedom   15.99 (from the unrounded quotients, since rounding must never create a pass)
    Coverage factor                2.87 (the table's row for 4)
    Expanded uncertainty           2.706
    Guard band                     2.706 (1 x the expanded uncertainty)
    Acceptance limits              -12.294 to 2.294
    Tolerance                      -15 to 5
    Reading                        2.5

    FAIL: the reading is in tolerance, but within the guard band of a limit.

    """

  with_tool(() => {
    expect run_command("--point -5V -", input: input) == CommandResult { exit_code: 1, stdout }
  })
}

test "the rounded degrees of freedom stand if the factor would be the same" with scenarios {
  lines = each("coverage 4 2.170\ncoverage 16 2.17", "coverage 4 2.2\ncoverage 16 2.17\nfactor 2.2")
  with_tool(() => {
    expect_report(lifted + lines, 0, ["freedom   16.00\n", "for 16)"])
  })
}

test "rounding a quotient doesn't cancel more of a correlated source, and the report says why"
    with scenarios {
  stdout = """
    Source  Uncertainty  Sensitivity  DoF  Contribution  Share of variance
    probe        0.3334            1  inf        0.3334             494.0%
    bath         0.4834           -1  inf       -0.4834            1038.6%

    Correlation     Coefficient  Share of variance
    probe and bath            1           -1432.6%

    Combined standard uncertainty  0.1501 (from the unrounded quotients, since rounding must never create a pass)
    Effective degrees of freedom   not valid for correlated sources
    Coverage factor                2 (stated by the lab)
    Expanded uncertainty           0.3002
    Guard band                     0.3002 (1 x the expanded uncertainty)
    Acceptance limits              -9.6998 to 9.6998
    Tolerance                      -10 to 10
    Reading                        9.7

    FAIL: the reading is in tolerance, but within the guard band of a limit.

    """

  with_tool(() => {
    expect run_on("{overcanceled}tolerance -10 10\nreading 9.7")
      == CommandResult { exit_code: 1, stdout }
    expect_report("{overcanceled}tolerance -10 10\nreading 0", 0, ["  -9.6998 to 9.6998\n"])
    expect_report("{overcanceled}point p nominal=0 reading=9.7 tolerance=10", 1, [
      "  0.3002  -9.6998 to 9.6998  FAIL: within the guard band\n",
    ])
  })
}

test "the rounded variance stands if every printed figure is high enough" with scenarios {
  with_tool(() => {
    expect_report(high_enough, 0, ["  0.6667\n", "  -8.666 to 8.666\n"])
    expect_report(high_enough.replace("factor 2", ""), 3, ["  0.6667\n"])
  })
}

test "any one figure that's too low brings in the unrounded variance" with scenarios {
  (input, combined, other) = each(
    (high_enough.replace("1.00003", "1.00004"), "0.6668", "  -8.666 to 8.666\n"),
    (high_enough.replace("band 1\nfactor 2", "band 0\nfactor 3"), "0.6667", "  2.001\n"),
    (high_enough.replace("8.666", "8.66600"), "0.6667", "  1.33340 (1 x"),
  )

  with_tool(() => {
    expect_report(input, 0, ["  {combined} (from the unrounded", other])
  })
}

test "a reading with more places can bring in the unrounded variance" with scenarios {
  stdout = """
    Source  Uncertainty  Sensitivity  DoF  Contribution  Share of variance
    probe        0.3334            1  inf        0.3334              25.0%
    bath        1.00003           -1  inf      -1.00003             225.0%

    Correlation     Coefficient  Share of variance
    probe and bath            1            -150.1%

    Combined standard uncertainty  0.6667 (from the unrounded quotients, since rounding must never create a pass)
    Effective degrees of freedom   not valid for correlated sources
    Coverage factor                2 (stated by the lab)
    Expanded uncertainty           1.334
    Guard band                     1.33340 (1 x the expanded uncertainty)
    Acceptance limits              -8.66660 to 8.66660
    Tolerance                      -10 to 10
    Reading                        8.66600

    PASS: the reading is within the acceptance limits.

    """

  with_tool(() => {
    expect run_on(high_enough.replace("8.666", "8.66600")) == CommandResult { stdout }
  })
}

test "the unrounded variance is used even if no reading could pass" with scenarios {
  with_tool(() => {
    expect_report("{overcanceled}tolerance 0 0.5\nreading 0.25", 1, [
      "  0.1501 (from the unrounded",
      "no reading could pass",
    ])
  })
}

test "the uncertainties aren't printed too low when there's no guard band" with scenarios {
  rest = """
    Coverage factor                2 (stated by the lab)
    Expanded uncertainty           0.01990
    Guard band                     0.0 (0 x the expanded uncertainty)
    Acceptance limits              -5.0 to 5.0
    Tolerance                      -5 to 5
    Reading                        3

    PASS: the reading is within the acceptance limits.

    """

  input = "reading 3\ntolerance -5 5\nguard-band 0\nfactor 2\n{nearly_equal}"
  with_tool(() => {
    expect run_on(input) == CommandResult { stdout: nearly_equal_report + rest }
  })
}

test "the combined uncertainty isn't printed too low when the verdict is withheld" with scenarios {
  rest = """
    Coverage factor                none
    Tolerance                      -5 to 5
    Reading                        3

    VERDICT WITHHELD: some sources are correlated, and the lab states no coverage factor.
    The table is looked up by effective degrees of freedom, which are only valid for
    independent sources. To get a verdict, add a 'factor' line with the lab's factor.

    """

  with_tool(() => {
    expect run_on("reading 3\ntolerance -5 5\nguard-band 1\n{nearly_equal}")
      == CommandResult { exit_code: 3, stdout: nearly_equal_report + rest }
  })
}

test "a point's uncertainty isn't printed too low when it has no acceptance limits" with scenarios {
  points = """
    point tight nominal=0 reading=0 tolerance=0.01
    point above nominal=0 reading=3 tolerance=5
    at above a uncertainty=2.0401

    """

  stdout = """
    Point  Reading      Tolerance  Factor  Expanded uncertainty    Acceptance limits  Verdict
    tight        0  -0.01 to 0.01       2               0.01990                 none  FAIL: within the guard band
    above        3        -5 to 5       2               0.02200  -4.97800 to 4.97800  PASS

    FAIL: 1 passed, 1 failed, 0 withheld.

    """

  with_tool(() => {
    expect run_on("guard-band 1\nfactor 2\n{nearly_equal}{points}")
      == CommandResult { exit_code: 1, stdout }
  })
}
