// Which coverage factor is used, and what the report says of it.
import server/scenarios { CommandResult }
import ../main { expect_report, run_on, with_tool }
import ./fixtures { lab_table, one_source, two_sources }

test "the report says where the factor came from, or why there's none" with scenarios {
  with_tool(() => {
    expect_report("{two_sources}{lab_table}correlation a b 1\nfactor 3\nreading 0", 0, [
      "3 (stated by the lab)",
    ])
    expect_report("{two_sources}{lab_table}factor 3\nreading 0", 0, [
      "above the table's 2.04 for 30)",
    ])
    expect_report("{two_sources}{lab_table}factor 2\nreading 0", 0, [
      "row for 30, not the stated 2)",
    ])
    expect_report("{two_sources}coverage 30.864 2\nreading 0", 0, ["30.864\n", "row for 30.864)"])
    expect_report("{two_sources}factor 3\nreading 0", 0, [
      "as there's no coverage table",
      "3 (stated by the lab)",
    ])
    expect_report("{two_sources}reading 0", 3, ["WITHHELD: there's no coverage factor."])
    expect_report("{two_sources}coverage 31 2\nreading 0", 3, [
      "30.86\n",
      "WITHHELD",
      "first row is for 31,",
    ])
  })
}

test "with no factor there's no verdict, even where none could change it" with scenarios {
  input = """
    reading 9
    tolerance -5 5
    guard-band 0
    source a uncertainty=1 divisor=3 sensitivity=1 dof=9

    """

  stdout = """
    Source  Uncertainty  Sensitivity  DoF  Contribution  Share of variance
    a            0.3334            1    9        0.3334             100.0%

    Combined standard uncertainty  0.3334
    Effective degrees of freedom   not used, as there's no coverage table
    Coverage factor                none
    Tolerance                      -5 to 5
    Reading                        9

    VERDICT WITHHELD: there's no coverage factor.
    To get a verdict, add the lab's table as 'coverage' lines, or state a 'factor'.

    """

  with_tool(() => {
    expect run_on(input) == CommandResult { exit_code: 3, stdout }
  })
}

test "a factor may be exactly 1, and the multiple may be below 1" with scenarios {
  stdout = """
    Source  Uncertainty  Sensitivity  DoF  Contribution  Share of variance
    ref               1            1   12             1             100.0%

    Combined standard uncertainty  1.000
    Effective degrees of freedom   not used, as there's no coverage table
    Coverage factor                1 (stated by the lab)
    Expanded uncertainty           1.000
    Guard band                     0.5000 (0.5 x the expanded uncertainty)
    Acceptance limits              -4.5000 to 4.5000
    Tolerance                      -5 to 5
    Reading                        4.5

    PASS: the reading is within the acceptance limits.

    """

  with_tool(() => {
    expect run_on(one_source("4.5", "factor 1\n", multiple: "0.5")) == CommandResult { stdout }
  })
}

test "a stated factor above the table's fails a reading that the table's would pass"
    with scenarios {
  gauge_block = """
    reading 905
    tolerance -1000 1000
    guard-band 1
    source standard uncertainty=25 sensitivity=1 dof=18
    source comparator uncertainty=9.7 sensitivity=1 dof=25.6
    source expansion uncertainty=0.58e-6 sensitivity=5e6 dof=50
    source temperature uncertainty=0.029 sensitivity=-575 dof=2
    coverage 10 3.17
    coverage 16 2.92
    coverage inf 2.58

    """

  stdout = """
    Source       Uncertainty  Sensitivity   DoF  Contribution  Share of variance
    standard              25            1    18            25              62.2%
    comparator           9.7            1  25.6           9.7               9.4%
    expansion     0.00000058      5000000    50           2.9               0.8%
    temperature        0.029         -575     2       -16.675              27.7%

    Combined standard uncertainty  31.72
    Effective degrees of freedom   16.65
    Coverage factor                3.5 (stated by the lab, above the table's 2.92 for 16)
    Expanded uncertainty           111.0
    Guard band                     111.0 (1 x the expanded uncertainty)
    Acceptance limits              -889.0 to 889.0
    Tolerance                      -1000 to 1000
    Reading                        905

    FAIL: the reading is in tolerance, but within the guard band of a limit.

    """

  with_tool(() => {
    expect run_on(gauge_block).exit_code == 0
    expect run_on("{gauge_block}factor 3.5\n") == CommandResult { exit_code: 1, stdout }
  })
}

test "a stated factor can be above the table's row for infinity" with scenarios {
  with_tool(() => {
    input = one_source("-2", "factor 3\ncoverage 2 4.53\ncoverage inf 2\n", dof: "inf")
    expect_report(input, 0, [
      "freedom   inf\n",
      "  3 (stated by the lab, above the table's 2 for inf)\n",
      "  -2.000 to 2.000\n",
    ])
  })
}

test "a stated factor that's smaller or equal in value leaves the table's" with scenarios {
  rows = "coverage 10 2.28\ncoverage inf 2\n"
  with_tool(() => {
    expect_report(one_source("2.8", "factor 2\n{rows}"), 1, [
      "  2.28 (the table's row for 10, not the stated 2)\n",
      "  -2.720 to 2.720\n",
    ])
    expect_report(one_source("2.72", "factor 2.280\n{rows}"), 0, [
      "  2.28 (the table's row for 10, not the stated 2.280)\n",
      "  -2.720 to 2.720\n",
    ])
  })
}

test "a stated factor gives no verdict below the table, even if it's above every row"
    with scenarios {
  with_tool(() => {
    expect_report(one_source("0", "factor 3\ncoverage 20 2.13\n"), 3, [
      "Coverage factor                none\n",
      "VERDICT WITHHELD: the effective degrees of freedom are below the coverage table.\n",
    ])
  })
}
