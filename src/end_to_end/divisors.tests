// Sources with divisors, where the report works on from the rounded quotients.
import server/scenarios { CommandResult }
import ../main { run_on, with_tool }
import ./fixtures { certificate, divided_meter, probe_and_bath }

test "a divisor divides its own source's uncertainty" with scenarios {
  stdout = """
    Source       Uncertainty  Sensitivity  DoF  Contribution  Share of variance
    certificate       0.3756            1   20        0.3756              85.3%
    drift               0.25         -0.4  inf          -0.1               6.0%
    repeat             0.120            1    9          0.12               8.7%

    Combined standard uncertainty  0.4068
    Effective degrees of freedom   26.89
    Coverage factor                2.28 (the table's row for 10)
    Expanded uncertainty           0.9275
    Guard band                     0.9275 (1 x the expanded uncertainty)
    Acceptance limits              98.9275 to 101.0725
    Tolerance                      98 to 102
    Reading                        100.9

    PASS: the reading is within the acceptance limits.

    """

  with_tool(() => { expect run_on(certificate) == CommandResult { stdout } })
}

test "a quotient is rounded up to four digits, and the report works on from it" with scenarios {
  input = """
    reading 0
    tolerance -10 10
    guard-band 1
    factor 2
    source third uncertainty=1 sensitivity=3 dof=inf divisor=3
    source long uncertainty=0.12345 sensitivity=1 dof=inf divisor=2
    source carry uncertainty=0.99991 sensitivity=1 dof=inf divisor=1
    source large uncertainty=123457 sensitivity=1e-5 dof=inf divisor=2
    source nothing uncertainty=0.00 sensitivity=1 dof=inf divisor=1.732
    source doubled uncertainty=5e-2 sensitivity=1 dof=inf divisor=5e-1
    source plain uncertainty=0.123450 sensitivity=1 dof=inf

    """

  stdout = """
    Source   Uncertainty  Sensitivity  DoF  Contribution  Share of variance
    third         0.3334            3  inf        1.0002              41.5%
    long         0.06173            1  inf       0.06173               0.2%
    carry              1            1  inf             1              41.5%
    large          61729      0.00001  inf       0.61729              15.8%
    nothing            0            1  inf             0               0.0%
    doubled          0.1            1  inf           0.1               0.4%
    plain       0.123450            1  inf       0.12345               0.6%

    Combined standard uncertainty  1.553
    Effective degrees of freedom   not used, as there's no coverage table
    Coverage factor                2 (stated by the lab)
    Expanded uncertainty           3.106
    Guard band                     3.106 (1 x the expanded uncertainty)
    Acceptance limits              -6.894 to 6.894
    Tolerance                      -10 to 10
    Reading                        0

    PASS: the reading is within the acceptance limits.

    """

  with_tool(() => { expect run_on(input) == CommandResult { stdout } })
}

test "correlated sources may have divisors" with scenarios {
  stdout = """
    Source  Uncertainty  Sensitivity  DoF  Contribution  Share of variance
    probe       0.05774            1  inf       0.05774              32.1%
    bath           0.06            1   30          0.06              34.6%

    Correlation     Coefficient  Share of variance
    probe and bath          0.5              33.3%

    Combined standard uncertainty  0.1020
    Effective degrees of freedom   not valid for correlated sources
    Coverage factor                2 (stated by the lab)
    Expanded uncertainty           0.2040
    Guard band                     0.2040 (1 x the expanded uncertainty)
    Acceptance limits              19.7040 to 20.2960
    Tolerance                      19.5 to 20.5
    Reading                        20.31

    FAIL: the reading is in tolerance, but within the guard band of a limit.

    """

  with_tool(() => {
    expect run_on(probe_and_bath) == CommandResult { exit_code: 1, stdout }
  })
}

test "an at line may replace a divisor, keep it or give one" with scenarios {
  stdout = """
    Point    Reading            Tolerance  Factor  Expanded uncertainty            Acceptance limits  Verdict
    1V      1.000012   0.99996 to 1.00004       2            0.00001063     0.99997063 to 1.00002937  PASS
    10V     10.00021    9.9996 to 10.0004       2             0.0001158      9.9997158 to 10.0002842  PASS
    -10V   -10.00035  -10.0004 to -9.9996       2            0.00007820  -10.00032180 to -9.99967820  FAIL: within the guard band

    FAIL: 2 passed, 1 failed, 0 withheld.

    """

  with_tool(() => {
    expect run_on(divided_meter) == CommandResult { exit_code: 1, stdout }
  })
}
