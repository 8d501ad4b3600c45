// One budget's report: its rows, its shares and its verdict.
import server/scenarios { CommandResult, run_command, write_file }
import ../main { expect_report, run_on, with_tool }
import ./fixtures { lab_table, on_the_edge, two_sources }

test "independent sources pass on the table's factor" with scenarios {
  stdout = """
    Source  Uncertainty  Sensitivity  DoF  Contribution  Share of variance
    a               0.3            1    4           0.3              36.0%
    b               0.2           -2  inf          -0.4              64.0%

    Combined standard uncertainty  0.5000
    Effective degrees of freedom   30.86
    Coverage factor                2.04 (the table's row for 30)
    Expanded uncertainty           1.020
    Guard band                     1.020 (1 x the expanded uncertainty)
    Acceptance limits              -0.980 to 1.980
    Tolerance                      -2 to 3
    Reading                        1.98

    PASS: the reading is within the acceptance limits.

    """

  with_tool(() => {
    write_file("in", "{two_sources}{lab_table}reading 1.98")
    expect run_command("in") == CommandResult { stdout }
  })
}

test "correlated sources without a stated factor get no verdict" with scenarios {
  stdout = """
    Source  Uncertainty  Sensitivity  DoF  Contribution  Share of variance
    a               0.3            1    4           0.3              24.3%
    b               0.2           -2  inf          -0.4              43.2%

    Correlation  Coefficient  Share of variance
    a and b             -0.5              32.4%

    Combined standard uncertainty  0.6083
    Effective degrees of freedom   not valid for correlated sources
    Coverage factor                none
    Tolerance                      -2 to 3
    Reading                        0

    VERDICT WITHHELD: some sources are correlated, and the lab states no coverage factor.
    The table is looked up by effective degrees of freedom, which are only valid for
    independent sources. To get a verdict, add a 'factor' line with the lab's factor.

    """

  with_tool(() => {
    expect run_on("{two_sources}{lab_table}correlation a b -0.5\nreading 0")
      == CommandResult { exit_code: 3, stdout }
  })
}

test "a failure says why" with scenarios {
  with_tool(() => {
    expect_report("{two_sources}{lab_table}reading 1.9801", 1, [
      "FAIL: the reading is in tolerance, but",
    ])
    expect_report("{two_sources}{lab_table}reading -2.1", 1, [
      "FAIL: the reading is out of tolerance.",
    ])
    expect_report("{two_sources}factor 6\nreading 0.5", 1, [
      "limits              none",
      "no reading could pass",
    ])
  })
}

test "a correlation of 0 keeps the table's factor, in a file from Windows" with scenarios {
  input = """
    reading 2.5
    tolerance -2 2
    guard-band 1
    source a\tuncertainty=0.6 sensitivity=1 dof=4
    source b\tuncertainty=0.8 sensitivity=-1 dof=inf
    correlation b a 0
    coverage 10 2.28
    coverage 30 2.09
    coverage inf 2

    """

  stdout = """
    Source  Uncertainty  Sensitivity  DoF  Contribution  Share of variance
    a               0.6            1    4           0.6              36.0%
    b               0.8           -1  inf          -0.8              64.0%

    Correlation  Coefficient  Share of variance
    a and b                0               0.0%

    Combined standard uncertainty  1.000
    Effective degrees of freedom   30.86
    Coverage factor                2.09 (the table's row for 30)
    Expanded uncertainty           2.090
    Guard band                     2.090 (1 x the expanded uncertainty)
    Acceptance limits              none
    Tolerance                      -2 to 2
    Reading                        2.5

    FAIL: the reading is out of tolerance.
    The guard band is more than half of the tolerance, so no reading could pass.

    """

  with_tool(() => {
    expect run_on("\u{feff}" + input.replace("\n", "\r\n"))
      == CommandResult { exit_code: 1, stdout }
  })
}

test "a correlation that cancels has a negative share, and a total of 0 has no shares"
    with scenarios {
  canceling = "source c uncertainty=0.1 sensitivity=1 dof=9\ncorrelation a c 1\ncorrelation b c 1\n"
  with_tool(() => {
    expect_report("{two_sources}correlation a b 1\nfactor 2\nreading 0", 0, [
      " 900.0%\n", " -2400.0%\n",
    ])
    expect_report("{two_sources}{canceling}correlation a b 1\nfactor 2\nreading 3", 0, [
      " -\n", "uncertainty  0\n",
    ])
  })
}

test "correlations on the very edge may cancel the whole variance" with scenarios {
  stdout = """
    Source  Uncertainty  Sensitivity  DoF  Contribution  Share of variance
    a               0.2            1  inf           0.2                  -
    b               0.2            1  inf           0.2                  -
    c               0.2            1  inf           0.2                  -

    Correlation  Coefficient  Share of variance
    a and b             -0.5                  -
    a and c             -0.5                  -
    b and c             -0.5                  -

    Combined standard uncertainty  0
    Effective degrees of freedom   not valid for correlated sources
    Coverage factor                2 (stated by the lab)
    Expanded uncertainty           0
    Guard band                     0.0 (1 x the expanded uncertainty)
    Acceptance limits              -5.0 to 5.0
    Tolerance                      -5 to 5
    Reading                        5

    PASS: the reading is within the acceptance limits.

    """

  with_tool(() => { expect run_on(on_the_edge) == CommandResult { stdout } })
}

test "a contribution has no trailing zeros" with scenarios {
  line = "source c uncertainty=0.58e-6 sensitivity=5e5 dof=9"
  with_tool(() => expect_report("{two_sources}{line}\nfactor 2\nreading 0", 0, [" 0.29 "]))
}

test "a name may be accented, and a comment may contain =" with scenarios {
  input = """
    reading 0.25
    tolerance -1 1
    guard-band 1
    factor 2
    source étalon uncertainty=0.3 sensitivity=1 dof=inf # k=2 on the certificate
    source dérive_µV uncertainty=0.1 divisor=1.732 sensitivity=-1 dof=inf
    correlation étalon dérive_µV 0.5

    """

  stdout = """
    Source     Uncertainty  Sensitivity  DoF  Contribution  Share of variance
    étalon             0.3            1  inf           0.3             118.4%
    dérive_µV      0.05774           -1  inf      -0.05774               4.4%

    Correlation           Coefficient  Share of variance
    étalon and dérive_µV          0.5             -22.8%

    Combined standard uncertainty  0.2758
    Effective degrees of freedom   not valid for correlated sources
    Coverage factor                2 (stated by the lab)
    Expanded uncertainty           0.5515
    Guard band                     0.5515 (1 x the expanded uncertainty)
    Acceptance limits              -0.4485 to 0.4485
    Tolerance                      -1 to 1
    Reading                        0.25

    PASS: the reading is within the acceptance limits.

    """

  with_tool(() => { expect run_on(input) == CommandResult { stdout } })
}
