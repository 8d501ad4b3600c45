// The table of points, and the instrument's verdict.
import server/scenarios { CommandResult }
import ../main { expect_report, run_on, with_tool }
import ./fixtures { good_and_noisy, meter }

test "each of a meter's points has its own limits, uncertainties and factor" with scenarios {
  stdout = """
    Point    Reading              Tolerance  Factor  Expanded uncertainty            Acceptance limits  Verdict
    zero    0.000001  -0.000005 to 0.000005    2.05           0.000003983  -0.000001017 to 0.000001017  PASS
    1V      1.000012     0.99996 to 1.00004    2.05            0.00001156     0.99997156 to 1.00002844  PASS
    10V     10.00021      9.9996 to 10.0004    2.28             0.0001316      9.9997316 to 10.0002684  PASS
    -10V   -10.00018    -10.0004 to -9.9996    2.05            0.00008839  -10.00031161 to -9.99968839  PASS

    PASS: 4 passed, 0 failed, 0 withheld.

    """

  with_tool(() => { expect run_on(meter) == CommandResult { stdout } })
}

test "correlations apply at every point, and nothing is rounded" with scenarios {
  input = """
    guard-band 0.5
    factor 2
    source a uncertainty=1 relative=0.02 sensitivity=1 dof=5
    source b uncertainty=5 sensitivity=1 dof=5
    correlation a b 0.5
    point on-limit nominal=100 reading=103 tolerance=10
    point past nominal=-100 reading=-103.000000000000000000001 tolerance=5 relative=0.05
    point b nominal=100 reading=105 lower=90 upper=110
    at b b sensitivity=-1

    """

  stdout = """
    Point                        Reading    Tolerance  Factor  Expanded uncertainty                                        Acceptance limits  Verdict
    on-limit                         103    90 to 110       2                 14.00                                        97.000 to 103.000  PASS
    past      -103.000000000000000000001  -110 to -90       2                 14.00  -103.000000000000000000000 to -97.000000000000000000000  FAIL: within the guard band
    b                                105    90 to 110       2                 8.718                                        94.359 to 105.641  PASS

    FAIL: 2 passed, 1 failed, 0 withheld.

    """

  with_tool(() => {
    expect run_on(input) == CommandResult { exit_code: 1, stdout }
  })
}

test "the instrument's verdict and exit code follow its points" with scenarios {
  top = "guard-band 1\nsource a uncertainty=1 sensitivity=1 dof=5\n"
  good = "{top}point good reading=1 upper=3 nominal=0 lower=-3\n"
  bad = "point bad nominal=0 reading=1.01 tolerance=3\n"
  with_tool(() => {
    expect_report("{good}factor 2", 0, ["  PASS\n\nPASS: 1 passed, 0 failed, 0 withheld.\n"])
    expect_report("{good}{bad}factor 2", 1, [
      "  FAIL: within the guard band\n\nFAIL: 1 passed, 1 failed, 0 withheld.\n",
    ])
    expect_report(good, 3, [
      "  WITHHELD: no coverage factor\n\nVERDICT WITHHELD: 0 passed, 0 failed, 1 withheld.\n",
    ])
  })
}

test "one withheld point withholds the instrument's verdict" with scenarios {
  stdout = """
    Point  Reading   Tolerance  Factor  Expanded uncertainty  Acceptance limits  Verdict
    good     100.5   98 to 102    2.13                 1.065  99.065 to 100.935  PASS
    noisy      300  280 to 320       -                     -                  -  WITHHELD: below the coverage table

    VERDICT WITHHELD: 1 passed, 0 failed, 1 withheld.

    """

  with_tool(() => {
    expect run_on(good_and_noisy) == CommandResult { exit_code: 3, stdout }
  })
}

test "a failure outranks a withheld point" with scenarios {
  close = "point close nominal=200 reading=201.5 tolerance=2\n"
  others = """
    point off nominal=400 reading=399.9 lower=400.0 upper=404.0
    point tight nominal=500 reading=500 tolerance=0.5
    at tight repeat dof=inf

    """

  input = good_and_noisy.replace("point noisy", "{close}point noisy") + others
  stdout = """
    Point  Reading       Tolerance  Factor  Expanded uncertainty   Acceptance limits  Verdict
    good     100.5       98 to 102    2.13                 1.065   99.065 to 100.935  PASS
    close    201.5      198 to 202    2.13                 1.065  199.065 to 200.935  FAIL: within the guard band
    noisy      300      280 to 320       -                     -                   -  WITHHELD: below the coverage table
    off      399.9  400.0 to 404.0    2.13                 1.065  401.065 to 402.935  FAIL: out of tolerance
    tight      500  499.5 to 500.5     2.1                 1.050                none  FAIL: within the guard band

    FAIL: 1 passed, 3 failed, 1 withheld.

    """

  with_tool(() => {
    expect run_on(input) == CommandResult { exit_code: 1, stdout }
  })
}

test "correlated points without a stated factor are withheld, even out of tolerance"
    with scenarios {
  input = """
    guard-band 1
    coverage 1 13.97
    coverage inf 2
    source a uncertainty=3 sensitivity=1 dof=5
    source b uncertainty=5 sensitivity=1 dof=5
    correlation a b 0.5
    point low nominal=0 reading=0 tolerance=50
    point high nominal=100 reading=200 tolerance=50

    """

  stdout = """
    Point  Reading  Tolerance  Factor  Expanded uncertainty  Acceptance limits  Verdict
    low          0  -50 to 50       -                     -                  -  WITHHELD: correlated, with no stated factor
    high       200  50 to 150       -                     -                  -  WITHHELD: correlated, with no stated factor

    VERDICT WITHHELD: 0 passed, 0 failed, 2 withheld.

    """

  with_tool(() => {
    expect run_on(input) == CommandResult { exit_code: 3, stdout }
  })
}
