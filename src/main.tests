// These tests run the real main on a simulated machine.
import server/scenarios { CommandResult, run_command, start_command, write_file }

fn with_tool(scene: fn()) { scenarios.run(main, autostart: false, scene) }

const two_sources = """
  tolerance -2 3
  guard-band 1
  source a uncertainty=0.3 sensitivity=1 dof=4
  source b uncertainty=0.2 sensitivity=-2 dof=inf

  """

const lab_table = "coverage 10 2.23\ncoverage 30 2.04\ncoverage inf 1.96\n"

fn run_on(input: Str) -> CommandResult { run_command("-", input: input) }

fn expect_report(input: Str, exit_code: Int, parts: [Str]) {
  expect_outcome(run_on(input), exit_code, parts)
}

fn expect_outcome(outcome: CommandResult, exit_code: Int, parts: [Str]) {
  expect outcome.exit_code == exit_code and outcome.stderr == ""
  for part in parts { expect outcome.stdout.contains(part) }
}

test "independent sources pass on the table's factor" with scenarios {
  stdout = """
    Source  Uncertainty  Sensitivity  DoF  Contribution  Share of variance
    a               0.3            1    4           0.3              36.0%
    b               0.2           -2  inf          -0.4              64.0%

    Combined standard uncertainty  0.5000
    Effective degrees of freedom   30.86
    Coverage factor                2.04 (the table's row for 30)
    Expanded uncertainty           1.020
    Guard band                     1.020 (1 x the expanded uncertainty)
    Acceptance limits              -0.980 to 1.980
    Tolerance                      -2 to 3
    Reading                        1.98

    PASS: the reading is within the acceptance limits.

    """

  with_tool(() => {
    write_file("in", "{two_sources}{lab_table}reading 1.98")
    expect run_command("in") == CommandResult { stdout }
  })
}

test "correlated sources without a stated factor get no verdict" with scenarios {
  stdout = """
    Source  Uncertainty  Sensitivity  DoF  Contribution  Share of variance
    a               0.3            1    4           0.3              24.3%
    b               0.2           -2  inf          -0.4              43.2%

    Correlation  Coefficient  Share of variance
    a and b             -0.5              32.4%

    Combined standard uncertainty  0.6083
    Effective degrees of freedom   not valid for correlated sources
    Coverage factor                none
    Tolerance                      -2 to 3
    Reading                        0

    VERDICT WITHHELD: some sources are correlated, and the lab states no coverage factor.
    The table is looked up by effective degrees of freedom, which are only valid for
    independent sources. To get a verdict, add a 'factor' line with the lab's factor.

    """

  with_tool(() => {
    expect run_on("{two_sources}{lab_table}correlation a b -0.5\nreading 0")
      == CommandResult { exit_code: 3, stdout }
  })
}

test "a failure says why" with scenarios {
  with_tool(() => {
    expect_report("{two_sources}{lab_table}reading 1.9801", 1, [
      "FAIL: the reading is in tolerance, but",
    ])
    expect_report("{two_sources}{lab_table}reading -2.1", 1, [
      "FAIL: the reading is out of tolerance.",
    ])
    expect_report("{two_sources}factor 6\nreading 0.5", 1, [
      "limits              none",
      "no reading could pass",
    ])
  })
}

test "the report says where the factor came from, or why there's none" with scenarios {
  with_tool(() => {
    expect_report("{two_sources}{lab_table}correlation a b 1\nfactor 3\nreading 0", 0, [
      "3 (stated by the lab)",
    ])
    expect_report("{two_sources}{lab_table}factor 3\nreading 0", 0, [
      "above the table's 2.04 for 30)",
    ])
    expect_report("{two_sources}{lab_table}factor 2\nreading 0", 0, [
      "row for 30, not the stated 2)",
    ])
    expect_report("{two_sources}coverage 30.864 2\nreading 0", 0, ["30.864\n", "row for 30.864)"])
    expect_report("{two_sources}factor 3\nreading 0", 0, [
      "as there's no coverage table",
      "3 (stated by the lab)",
    ])
    expect_report("{two_sources}reading 0", 3, ["WITHHELD: there's no coverage factor."])
    expect_report("{two_sources}coverage 31 2\nreading 0", 3, [
      "30.86\n",
      "WITHHELD",
      "first row is for 31,",
    ])
  })
}

test "a correlation that cancels has a negative share, and a total of 0 has no shares"
    with scenarios {
  canceling = "source c uncertainty=0.1 sensitivity=1 dof=9\ncorrelation a c 1\ncorrelation b c 1\n"
  with_tool(() => {
    expect_report("{two_sources}correlation a b 1\nfactor 2\nreading 0", 0, [
      " 900.0%\n", " -2400.0%\n",
    ])
    expect_report("{two_sources}{canceling}correlation a b 1\nfactor 2\nreading 3", 0, [
      " -\n", "uncertainty  0\n",
    ])
  })
}

test "a contribution has no trailing zeros" with scenarios {
  line = "source c uncertainty=0.58e-6 sensitivity=5e5 dof=9"
  with_tool(() => expect_report("{two_sources}{line}\nfactor 2\nreading 0", 0, [" 0.29 "]))
}

fn refusal(message: Str) -> CommandResult {
  CommandResult { exit_code: 2, stderr: "calbudget: {message}\n" }
}

test "impossible correlations are rejected, with or without a factor" with scenarios {
  lines = "source c uncertainty=1 sensitivity=1 dof=9\ncorrelation a b 0.9\ncorrelation b c 0.9\n"
  factor = each("", "factor 2\n")
  with_tool(() => {
    expect run_on("{two_sources}{lines}{factor}reading 0") == refusal(
      "the correlations among a, b, c are impossible: some combination of these sources would have "
        + "a negative variance (a pair that isn't listed counts as 0)"
    )
  })
}

test "a bad file or command line prints no report" with scenarios {
  with_tool(() => {
    expect run_on("{two_sources}reading") == refusal("line 5: expected 'reading VALUE'")
    expect run_on(two_sources) == refusal("the file needs a line 'reading VALUE'")
    expect run_command("x") == refusal(`"x": no such file or folder`)
    expect run_command("").exit_code == 2
    expect run_command("--help").stdout.contains("tolerance LOWER UPPER")
  })
}

const weak_factor =
  "a coverage factor must be at least 1 (it's a multiplier such as 2, not a probability)"

// Returns a file whose combined standard uncertainty is 1, with `lines` from its fifth line on.
fn one_source(reading: Str, lines: Str, multiple: Str = "1", dof: Str = "12") -> Text {
  source = "source ref uncertainty=1 sensitivity=1 dof={dof}"
  "reading {reading}\ntolerance -5 5\nguard-band {multiple}\n{source}\n{lines}"
}

test "a factor below 1 is refused, whether or not it would be used" with scenarios {
  weak = each("0.95", "0.99999999999999999999", "95e-2", "0", "-0", "-1", "-2")
  with_tool(() => {
    expect run_on(one_source("3.5", "factor {weak}\n")) == refusal("line 5: {weak_factor}")
    expect run_on(one_source("2", "coverage 10 {weak}\n")) == refusal("line 5: {weak_factor}")
    expect run_on(one_source("2", "coverage 10 2.28\nfactor {weak}\n"))
      == refusal("line 6: {weak_factor}")
    expect run_on(one_source("2", "coverage 10 2.28\ncoverage inf {weak}\n"))
      == refusal("line 6: {weak_factor}")
    expect run_on("{two_sources}correlation a b 0.5\nfactor 2\ncoverage 10 {weak}\nreading 0")
      == refusal("line 7: {weak_factor}")
  })
}

test "a factor may be exactly 1, and the multiple may be below 1" with scenarios {
  stdout = """
    Source  Uncertainty  Sensitivity  DoF  Contribution  Share of variance
    ref               1            1   12             1             100.0%

    Combined standard uncertainty  1.000
    Effective degrees of freedom   not used, as there's no coverage table
    Coverage factor                1 (stated by the lab)
    Expanded uncertainty           1.000
    Guard band                     0.5000 (0.5 x the expanded uncertainty)
    Acceptance limits              -4.5000 to 4.5000
    Tolerance                      -5 to 5
    Reading                        4.5

    PASS: the reading is within the acceptance limits.

    """

  with_tool(() => {
    expect run_on(one_source("4.5", "factor 1\n", multiple: "0.5")) == CommandResult { stdout }
  })
}

test "a stated factor above the table's fails a reading that the table's would pass"
    with scenarios {
  gauge_block = """
    reading 905
    tolerance -1000 1000
    guard-band 1
    source standard uncertainty=25 sensitivity=1 dof=18
    source comparator uncertainty=9.7 sensitivity=1 dof=25.6
    source expansion uncertainty=0.58e-6 sensitivity=5e6 dof=50
    source temperature uncertainty=0.029 sensitivity=-575 dof=2
    coverage 10 3.17
    coverage 16 2.92
    coverage inf 2.58

    """

  stdout = """
    Source       Uncertainty  Sensitivity   DoF  Contribution  Share of variance
    standard              25            1    18            25              62.2%
    comparator           9.7            1  25.6           9.7               9.4%
    expansion     0.00000058      5000000    50           2.9               0.8%
    temperature        0.029         -575     2       -16.675              27.7%

    Combined standard uncertainty  31.72
    Effective degrees of freedom   16.65
    Coverage factor                3.5 (stated by the lab, above the table's 2.92 for 16)
    Expanded uncertainty           111.0
    Guard band                     111.0 (1 x the expanded uncertainty)
    Acceptance limits              -889.0 to 889.0
    Tolerance                      -1000 to 1000
    Reading                        905

    FAIL: the reading is in tolerance, but within the guard band of a limit.

    """

  with_tool(() => {
    expect run_on(gauge_block).exit_code == 0
    expect run_on("{gauge_block}factor 3.5\n") == CommandResult { exit_code: 1, stdout }
  })
}

test "a stated factor can be above the table's row for infinity" with scenarios {
  with_tool(() => {
    input = one_source("-2", "factor 3\ncoverage 2 4.53\ncoverage inf 2\n", dof: "inf")
    expect_report(input, 0, [
      "freedom   inf\n",
      "  3 (stated by the lab, above the table's 2 for inf)\n",
      "  -2.000 to 2.000\n",
    ])
  })
}

test "a stated factor that's smaller or equal in value leaves the table's" with scenarios {
  rows = "coverage 10 2.28\ncoverage inf 2\n"
  with_tool(() => {
    expect_report(one_source("2.8", "factor 2\n{rows}"), 1, [
      "  2.28 (the table's row for 10, not the stated 2)\n",
      "  -2.720 to 2.720\n",
    ])
    expect_report(one_source("2.72", "factor 2.280\n{rows}"), 0, [
      "  2.28 (the table's row for 10, not the stated 2.280)\n",
      "  -2.720 to 2.720\n",
    ])
  })
}

test "a stated factor gives no verdict below the table, even if it's above every row"
    with scenarios {
  with_tool(() => {
    expect_report(one_source("0", "factor 3\ncoverage 20 2.13\n"), 3, [
      "Coverage factor                none\n",
      "VERDICT WITHHELD: the effective degrees of freedom are below the coverage table.\n",
    ])
  })
}

test "a pass that can't be printed is an error" with scenarios {
  with_tool(() => {
    write_file("in", "{two_sources}{lab_table}reading 0")
    process = start_command("in")
    process.close_output()
    expect process.wait_for_exit(1m) == 2
  })
}

test "correlated points without a stated factor are withheld, even out of tolerance"
    with scenarios {
  input = """
    guard-band 1
    coverage 1 13.97
    coverage inf 2
    source a uncertainty=3 sensitivity=1 dof=5
    source b uncertainty=5 sensitivity=1 dof=5
    correlation a b 0.5
    point low nominal=0 reading=0 tolerance=50
    point high nominal=100 reading=200 tolerance=50

    """

  stdout = """
    Point  Reading  Tolerance  Factor  Expanded uncertainty  Acceptance limits  Verdict
    low          0  -50 to 50       -                     -                  -  WITHHELD: correlated, with no stated factor
    high       200  50 to 150       -                     -                  -  WITHHELD: correlated, with no stated factor

    VERDICT WITHHELD: 0 passed, 0 failed, 2 withheld.

    """

  with_tool(() => {
    expect run_on(input) == CommandResult { exit_code: 3, stdout }
  })
}

test "the instrument's verdict and exit code follow its points" with scenarios {
  top = "guard-band 1\nsource a uncertainty=1 sensitivity=1 dof=5\n"
  good = "{top}point good reading=1 upper=3 nominal=0 lower=-3\n"
  bad = "point bad nominal=0 reading=1.01 tolerance=3\n"
  with_tool(() => {
    expect_report("{good}factor 2", 0, ["  PASS\n\nPASS: 1 passed, 0 failed, 0 withheld.\n"])
    expect_report("{good}{bad}factor 2", 1, [
      "  FAIL: within the guard band\n\nFAIL: 1 passed, 1 failed, 0 withheld.\n",
    ])
    expect_report(good, 3, [
      "  WITHHELD: no coverage factor\n\nVERDICT WITHHELD: 0 passed, 0 failed, 1 withheld.\n",
    ])
  })
}

const meter = """
  # A meter's DC volts, against a calibrator.
  guard-band 1
  source calibrator  uncertainty=1.5e-6  relative=4e-6  sensitivity=1  dof=inf
  source resolution  uncertainty=0.29e-6                sensitivity=1  dof=inf
  source repeat      uncertainty=1.2e-6                 sensitivity=1  dof=9

  point zero  nominal=0    reading=0.000001    tolerance=5e-6   relative=35e-6
  point 1V    nominal=1    reading=1.000012    tolerance=5e-6   relative=35e-6
  point 10V   nominal=10   reading=10.00021    tolerance=50e-6  relative=35e-6
  point -10V  nominal=-10  reading=-10.00018   tolerance=50e-6  relative=35e-6
  at 10V resolution uncertainty=2.9e-6
  at 10V repeat uncertainty=40e-6 dof=4
  at -10V resolution uncertainty=2.9e-6
  at -10V calibrator uncertainty=3e-6

  coverage 4 2.87
  coverage 10 2.28
  coverage 50 2.05
  coverage inf 2

  """

test "each of a meter's points has its own limits, uncertainties and factor" with scenarios {
  stdout = """
    Point    Reading              Tolerance  Factor  Expanded uncertainty            Acceptance limits  Verdict
    zero    0.000001  -0.000005 to 0.000005    2.05           0.000003983  -0.000001017 to 0.000001017  PASS
    1V      1.000012     0.99996 to 1.00004    2.05            0.00001156     0.99997156 to 1.00002844  PASS
    10V     10.00021      9.9996 to 10.0004    2.28             0.0001316      9.9997316 to 10.0002684  PASS
    -10V   -10.00018    -10.0004 to -9.9996    2.05            0.00008839  -10.00031161 to -9.99968839  PASS

    PASS: 4 passed, 0 failed, 0 withheld.

    """

  with_tool(() => { expect run_on(meter) == CommandResult { stdout } })
}

const good_and_noisy = """
  guard-band 1
  factor 2.1
  coverage 4 2.87
  coverage 20 2.13
  coverage inf 2
  at noisy repeat uncertainty=3 dof=2
  source standard uncertainty=0.3 sensitivity=1 dof=inf
  source repeat uncertainty=0.4 sensitivity=1 dof=9
  point good nominal=100 reading=100.5 tolerance=2
  point noisy nominal=300 reading=300 tolerance=20

  """

test "one withheld point withholds the instrument's verdict" with scenarios {
  stdout = """
    Point  Reading   Tolerance  Factor  Expanded uncertainty  Acceptance limits  Verdict
    good     100.5   98 to 102    2.13                 1.065  99.065 to 100.935  PASS
    noisy      300  280 to 320       -                     -                  -  WITHHELD: below the coverage table

    VERDICT WITHHELD: 1 passed, 0 failed, 1 withheld.

    """

  with_tool(() => {
    expect run_on(good_and_noisy) == CommandResult { exit_code: 3, stdout }
  })
}

test "a failure outranks a withheld point" with scenarios {
  close = "point close nominal=200 reading=201.5 tolerance=2\n"
  others = """
    point off nominal=400 reading=399.9 lower=400.0 upper=404.0
    point tight nominal=500 reading=500 tolerance=0.5
    at tight repeat dof=inf

    """

  input = good_and_noisy.replace("point noisy", "{close}point noisy") + others
  stdout = """
    Point  Reading       Tolerance  Factor  Expanded uncertainty   Acceptance limits  Verdict
    good     100.5       98 to 102    2.13                 1.065   99.065 to 100.935  PASS
    close    201.5      198 to 202    2.13                 1.065  199.065 to 200.935  FAIL: within the guard band
    noisy      300      280 to 320       -                     -                   -  WITHHELD: below the coverage table
    off      399.9  400.0 to 404.0    2.13                 1.065  401.065 to 402.935  FAIL: out of tolerance
    tight      500  499.5 to 500.5     2.1                 1.050                none  FAIL: within the guard band

    FAIL: 1 passed, 3 failed, 1 withheld.

    """

  with_tool(() => {
    expect run_on(input) == CommandResult { exit_code: 1, stdout }
  })
}

test "correlations apply at every point, and nothing is rounded" with scenarios {
  input = """
    guard-band 0.5
    factor 2
    source a uncertainty=1 relative=0.02 sensitivity=1 dof=5
    source b uncertainty=5 sensitivity=1 dof=5
    correlation a b 0.5
    point on-limit nominal=100 reading=103 tolerance=10
    point past nominal=-100 reading=-103.000000000000000000001 tolerance=5 relative=0.05
    point b nominal=100 reading=105 lower=90 upper=110
    at b b sensitivity=-1

    """

  stdout = """
    Point                        Reading    Tolerance  Factor  Expanded uncertainty                                        Acceptance limits  Verdict
    on-limit                         103    90 to 110       2                 14.00                                        97.000 to 103.000  PASS
    past      -103.000000000000000000001  -110 to -90       2                 14.00  -103.000000000000000000000 to -97.000000000000000000000  FAIL: within the guard band
    b                                105    90 to 110       2                 8.718                                        94.359 to 105.641  PASS

    FAIL: 2 passed, 1 failed, 0 withheld.

    """

  with_tool(() => {
    expect run_on(input) == CommandResult { exit_code: 1, stdout }
  })
}

test "relative= is a mistake in a file without points" with scenarios {
  input = """
    reading 10.00021
    tolerance 9.9996 10.0004
    guard-band 1
    factor 2
    source calibrator uncertainty=1.5e-6 relative=4e-6 sensitivity=1 dof=inf

    """

  with_tool(() => {
    expect run_on(input) == refusal("line 5: relative= needs a file with 'point' lines")
  })
}

test "--point gives one point's full report" with scenarios {
  stdout = """
    Source      Uncertainty  Sensitivity  DoF  Contribution  Share of variance
    calibrator    0.0000415            1  inf     0.0000415              51.7%
    resolution    0.0000029            1  inf     0.0000029               0.3%
    repeat         0.000040            1    4       0.00004              48.0%

    Combined standard uncertainty  0.00005772
    Effective degrees of freedom   17.33
    Coverage factor                2.28 (the table's row for 10)
    Expanded uncertainty           0.0001316
    Guard band                     0.0001316 (1 x the expanded uncertainty)
    Acceptance limits              9.9997316 to 10.0002684
    Tolerance                      9.9996 to 10.0004
    Reading                        10.00021

    PASS: the reading is within the acceptance limits.

    """

  with_tool(() => {
    expect run_command("--point 10V -", input: meter) == CommandResult { stdout }
  })
}

test "--point has that point's exit code, and takes a name that begins with a dash" with scenarios {
  input = "{good_and_noisy}point -x nominal=0 reading=3 tolerance=2\n"
  with_tool(() => {
    expect_outcome(run_command("--point good -", input: input), 0, ["\nPASS: the reading"])
    expect_outcome(run_command("- --point noisy", input: input), 3, ["\nVERDICT WITHHELD: the"])
    expect_outcome(run_command("--point -x -", input: input), 1, ["\nFAIL: the reading is out"])
    expect_outcome(run_command("--point -10V -", input: meter), 0, ["  -10.0004 to -9.9996\n"])
  })
}

test "--point needs a point of that name" with scenarios {
  with_tool(() => {
    expect run_command("--point 1v -", input: meter) == refusal("no point is named '1v'")
    expect run_command("--point a -", input: "{two_sources}factor 2\nreading 0")
      == refusal("no point is named 'a'")
  })
}

test "a mistake at any point, or impossible correlations, stops every report" with scenarios {
  args = each("-", "--point 1V -")
  impossible = "correlation calibrator repeat 0.9\ncorrelation repeat resolution 0.9\n"
  with_tool(() => {
    expect run_command(args, input: meter.replace("at 10V repeat", "at 10v repeat"))
      == refusal("line 12: no point is named '10v'")
    expect run_command(args, input: meter + impossible)
      == refusal(impossible_text(["calibrator", "resolution", "repeat"]))
  })
}

test "the help shows the lines for points" with scenarios {
  with_tool(() => {
    expect_outcome(run_command("--help"), 0, [
      "point NAME nominal=N",
      "lower=L upper=U",
      "relative=P",
      "at POINT SOURCE",
      "--point NAME",
    ])
  })
}

const certificate = """
  reading 100.9
  tolerance 98 102
  guard-band 1
  source certificate uncertainty=0.8 divisor=2.13 sensitivity=1 dof=20
  source drift divisor=2 uncertainty=0.50 sensitivity=-0.4 dof=inf
  source repeat uncertainty=0.120 sensitivity=1 dof=9
  coverage 4 2.87
  coverage 10 2.28
  coverage 50 2.05
  coverage inf 2

  """

test "a divisor divides its own source's uncertainty" with scenarios {
  stdout = """
    Source       Uncertainty  Sensitivity  DoF  Contribution  Share of variance
    certificate       0.3756            1   20        0.3756              85.3%
    drift               0.25         -0.4  inf          -0.1               6.0%
    repeat             0.120            1    9          0.12               8.7%

    Combined standard uncertainty  0.4068
    Effective degrees of freedom   26.89
    Coverage factor                2.28 (the table's row for 10)
    Expanded uncertainty           0.9275
    Guard band                     0.9275 (1 x the expanded uncertainty)
    Acceptance limits              98.9275 to 101.0725
    Tolerance                      98 to 102
    Reading                        100.9

    PASS: the reading is within the acceptance limits.

    """

  with_tool(() => { expect run_on(certificate) == CommandResult { stdout } })
}

test "a quotient is rounded up to four digits, and the report works on from it" with scenarios {
  input = """
    reading 0
    tolerance -10 10
    guard-band 1
    factor 2
    source third uncertainty=1 sensitivity=3 dof=inf divisor=3
    source long uncertainty=0.12345 sensitivity=1 dof=inf divisor=2
    source carry uncertainty=0.99991 sensitivity=1 dof=inf divisor=1
    source large uncertainty=123457 sensitivity=1e-5 dof=inf divisor=2
    source nothing uncertainty=0.00 sensitivity=1 dof=inf divisor=1.732
    source doubled uncertainty=5e-2 sensitivity=1 dof=inf divisor=5e-1
    source plain uncertainty=0.123450 sensitivity=1 dof=inf

    """

  stdout = """
    Source   Uncertainty  Sensitivity  DoF  Contribution  Share of variance
    third         0.3334            3  inf        1.0002              41.5%
    long         0.06173            1  inf       0.06173               0.2%
    carry              1            1  inf             1              41.5%
    large          61729      0.00001  inf       0.61729              15.8%
    nothing            0            1  inf             0               0.0%
    doubled          0.1            1  inf           0.1               0.4%
    plain       0.123450            1  inf       0.12345               0.6%

    Combined standard uncertainty  1.553
    Effective degrees of freedom   not used, as there's no coverage table
    Coverage factor                2 (stated by the lab)
    Expanded uncertainty           3.106
    Guard band                     3.106 (1 x the expanded uncertainty)
    Acceptance limits              -6.894 to 6.894
    Tolerance                      -10 to 10
    Reading                        0

    PASS: the reading is within the acceptance limits.

    """

  with_tool(() => { expect run_on(input) == CommandResult { stdout } })
}

const probe_and_bath = """
  reading 20.31
  tolerance 19.5 20.5
  guard-band 1
  factor 2
  source probe uncertainty=0.1 divisor=1.732 sensitivity=1 dof=inf
  source bath uncertainty=0.12 divisor=2 sensitivity=1 dof=30
  correlation probe bath 0.5

  """

test "correlated sources may have divisors" with scenarios {
  stdout = """
    Source  Uncertainty  Sensitivity  DoF  Contribution  Share of variance
    probe       0.05774            1  inf       0.05774              32.1%
    bath           0.06            1   30          0.06              34.6%

    Correlation     Coefficient  Share of variance
    probe and bath          0.5              33.3%

    Combined standard uncertainty  0.1020
    Effective degrees of freedom   not valid for correlated sources
    Coverage factor                2 (stated by the lab)
    Expanded uncertainty           0.2040
    Guard band                     0.2040 (1 x the expanded uncertainty)
    Acceptance limits              19.7040 to 20.2960
    Tolerance                      19.5 to 20.5
    Reading                        20.31

    FAIL: the reading is in tolerance, but within the guard band of a limit.

    """

  with_tool(() => {
    expect run_on(probe_and_bath) == CommandResult { exit_code: 1, stdout }
  })
}

test "a divisor that's 0 or repeated prints no report" with scenarios {
  with_tool(() => {
    expect run_on(certificate.replace("drift divisor=2", "drift divisor=0"))
      == refusal("line 5: a divisor must be more than 0")
    expect run_on(probe_and_bath.replace("dof=30", "dof=30 divisor=2")) == refusal(
      "line 6: expected 'source NAME uncertainty=U sensitivity=C dof=N', which may add divisor=D, "
        + "and relative=P in a file with points"
    )
  })
}

test "the help shows the divisor" with scenarios {
  with_tool(() => expect_outcome(run_command("--help"), 0, [
    "\nsource NAME ... divisor=D",
    "\nat POINT SOURCE",
    "such as divisor=, at that point\n",
  ]))
}

const divided_meter = """
  guard-band 1
  factor 2
  source calibrator uncertainty=3e-6 relative=8e-6 divisor=2.13 sensitivity=1 dof=inf
  source resolution uncertainty=0.5e-6 divisor=1.732 sensitivity=1 dof=inf
  source repeat uncertainty=1.2e-6 sensitivity=1 dof=9
  point 1V nominal=1 reading=1.000012 tolerance=5e-6 relative=35e-6
  point 10V nominal=10 reading=10.00021 tolerance=50e-6 relative=35e-6
  point -10V nominal=-10 reading=-10.00035 tolerance=50e-6 relative=35e-6
  at 10V calibrator divisor=2
  at 10V resolution uncertainty=5e-6
  at 10V repeat uncertainty=90e-6 divisor=2.236 dof=4
  at -10V resolution uncertainty=5e-6

  """

test "an at line may replace a divisor, keep it or give one" with scenarios {
  stdout = """
    Point    Reading            Tolerance  Factor  Expanded uncertainty            Acceptance limits  Verdict
    1V      1.000012   0.99996 to 1.00004       2            0.00001063     0.99997063 to 1.00002937  PASS
    10V     10.00021    9.9996 to 10.0004       2             0.0001158      9.9997158 to 10.0002842  PASS
    -10V   -10.00035  -10.0004 to -9.9996       2            0.00007820  -10.00032180 to -9.99967820  FAIL: within the guard band

    FAIL: 2 passed, 1 failed, 0 withheld.

    """

  with_tool(() => {
    expect run_on(divided_meter) == CommandResult { exit_code: 1, stdout }
  })
}

test "--point shows the quotients at that point" with scenarios {
  stdout = """
    Source      Uncertainty  Sensitivity  DoF  Contribution  Share of variance
    calibrator    0.0000415            1  inf     0.0000415              51.4%
    resolution  0.000002887            1  inf   0.000002887               0.2%
    repeat       0.00004026            1    4    0.00004026              48.4%

    Combined standard uncertainty  0.00005790
    Effective degrees of freedom   not used, as there's no coverage table
    Coverage factor                2 (stated by the lab)
    Expanded uncertainty           0.0001158
    Guard band                     0.0001158 (1 x the expanded uncertainty)
    Acceptance limits              9.9997158 to 10.0002842
    Tolerance                      9.9996 to 10.0004
    Reading                        10.00021

    PASS: the reading is within the acceptance limits.

    """

  with_tool(() => {
    expect run_command("--point 10V -", input: divided_meter) == CommandResult { stdout }
  })
}

test "a bad divisor at another point stops --point" with scenarios {
  input = divided_meter.replace("calibrator divisor=2", "calibrator divisor=-2")
  with_tool(() => {
    expect run_command("--point 1V -", input: input)
      == refusal("line 9: a divisor must be more than 0")
  })
}

// Rounded, these have exactly 16 effective degrees of freedom.
const lifted = """
  tolerance -10 10
  guard-band 1
  source certificate uncertainty=1 divisor=3 sensitivity=1 dof=inf
  source repeat uncertainty=0.3334 sensitivity=1 dof=4
  reading 8.9

  """

test "rounding a quotient doesn't earn a smaller factor, and the report says why" with scenarios {
  stdout = """
    Source       Uncertainty  Sensitivity  DoF  Contribution  Share of variance
    certificate       0.3334            1  inf        0.3334              50.0%
    repeat            0.3334            1    4        0.3334              50.0%

    Combined standard uncertainty  0.4715
    Effective degrees of freedom   15.99 (from the unrounded quotients, since rounding must never create a pass)
    Coverage factor                2.87 (the table's row for 4)
    Expanded uncertainty           1.354
    Guard band                     1.354 (1 x the expanded uncertainty)
    Acceptance limits              -8.646 to 8.646
    Tolerance                      -10 to 10
    Reading                        8.9

    FAIL: the reading is in tolerance, but within the guard band of a limit.

    """

  with_tool(() => {
    expect run_on("{lifted}coverage 4 2.87\ncoverage 16 2.17")
      == CommandResult { exit_code: 1, stdout }
    expect_report("{lifted}coverage 16 2.17", 3, [
      "  15.99 (from the unrounded quotients",
      "VERDICT WITHHELD: the effective degrees of freedom are below the coverage table.\n",
    ])
  })
}

test "the rounded degrees of freedom stand if the factor would be the same" with scenarios {
  lines = each("coverage 4 2.170\ncoverage 16 2.17", "coverage 4 2.2\ncoverage 16 2.17\nfactor 2.2")
  with_tool(() => {
    expect_report(lifted + lines, 0, ["freedom   16.00\n", "for 16)"])
  })
}

const overcanceled = """
  guard-band 1
  factor 2
  source probe uncertainty=1 divisor=3 sensitivity=1 dof=inf
  source bath uncertainty=0.4834 sensitivity=-1 dof=inf
  correlation probe bath 1

  """

test "rounding a quotient doesn't cancel more of a correlated source, and the report says why"
    with scenarios {
  stdout = """
    Source  Uncertainty  Sensitivity  DoF  Contribution  Share of variance
    probe        0.3334            1  inf        0.3334             494.0%
    bath         0.4834           -1  inf       -0.4834            1038.6%

    Correlation     Coefficient  Share of variance
    probe and bath            1           -1432.6%

    Combined standard uncertainty  0.1501 (from the unrounded quotients, since rounding must never create a pass)
    Effective degrees of freedom   not valid for correlated sources
    Coverage factor                2 (stated by the lab)
    Expanded uncertainty           0.3002
    Guard band                     0.3002 (1 x the expanded uncertainty)
    Acceptance limits              -9.6998 to 9.6998
    Tolerance                      -10 to 10
    Reading                        9.7

    FAIL: the reading is in tolerance, but within the guard band of a limit.

    """

  with_tool(() => {
    expect run_on("{overcanceled}tolerance -10 10\nreading 9.7")
      == CommandResult { exit_code: 1, stdout }
    expect_report("{overcanceled}tolerance -10 10\nreading 0", 0, ["  -9.6998 to 9.6998\n"])
    expect_report("{overcanceled}point p nominal=0 reading=9.7 tolerance=10", 1, [
      "  0.3002  -9.6998 to 9.6998  FAIL: within the guard band\n",
    ])
  })
}

// The combined uncertainty is 0.66663 rounded, and 0.666696… unrounded. Both are printed as 0.6667.
const high_enough = overcanceled.replace("0.4834", "1.00003") + "tolerance -10 10\nreading 8.666"

test "the rounded variance stands if every printed figure is high enough" with scenarios {
  with_tool(() => {
    expect_report(high_enough, 0, ["  0.6667\n", "  -8.666 to 8.666\n"])
    expect_report(high_enough.replace("factor 2", ""), 3, ["  0.6667\n"])
  })
}

test "any one figure that's too low brings in the unrounded variance" with scenarios {
  (input, combined, other) = each(
    (high_enough.replace("1.00003", "1.00004"), "0.6668", "  -8.666 to 8.666\n"),
    (high_enough.replace("band 1\nfactor 2", "band 0\nfactor 3"), "0.6667", "  2.001\n"),
    (high_enough.replace("8.666", "8.66600"), "0.6667", "  1.33340 (1 x"),
  )

  with_tool(() => {
    expect_report(input, 0, ["  {combined} (from the unrounded", other])
  })
}

test "the unrounded variance is used even if no reading could pass" with scenarios {
  with_tool(() => {
    expect_report("{overcanceled}tolerance 0 0.5\nreading 0.25", 1, [
      "  0.1501 (from the unrounded",
      "no reading could pass",
    ])
  })
}

const field_in_name =
  "a name can't contain '=', so the name, or an ordinary space after it, may be missing"

test "a field that has become part of a name stops the report" with scenarios {
  top = "guard-band 1\nfactor 2\n"
  fields = "uncertainty=1.5e-6 sensitivity=1 dof=inf\n"
  point = "point 10V nominal=10 reading=10.00035 tolerance=400e-6\n"
  joined = "point 1Vrelative=35e-6 nominal=1 reading=1.000012 tolerance=5e-6\n"
  with_tool(() => {
    expect run_on("{top}source cal\u{a0}relative=4e-6 {fields}{point}")
      == refusal("line 3: {field_in_name}: 'cal\u{a0}relative=4e-6'")
    expect run_on("{top}{point}source relative=4e-6 {fields}")
      == refusal("line 4: {field_in_name}: 'relative=4e-6'")
    expect run_command("--point 10V -", input: "{top}source cal {fields}{point}{joined}")
      == refusal("line 5: {field_in_name}: '1Vrelative=35e-6'")
  })
}

test "a name may be accented, and a comment may contain =" with scenarios {
  input = """
    reading 0.25
    tolerance -1 1
    guard-band 1
    factor 2
    source étalon uncertainty=0.3 sensitivity=1 dof=inf # k=2 on the certificate
    source dérive_µV uncertainty=0.1 divisor=1.732 sensitivity=-1 dof=inf
    correlation étalon dérive_µV 0.5

    """

  stdout = """
    Source     Uncertainty  Sensitivity  DoF  Contribution  Share of variance
    étalon             0.3            1  inf           0.3             118.4%
    dérive_µV      0.05774           -1  inf      -0.05774               4.4%

    Correlation           Coefficient  Share of variance
    étalon and dérive_µV          0.5             -22.8%

    Combined standard uncertainty  0.2758
    Effective degrees of freedom   not valid for correlated sources
    Coverage factor                2 (stated by the lab)
    Expanded uncertainty           0.5515
    Guard band                     0.5515 (1 x the expanded uncertainty)
    Acceptance limits              -0.4485 to 0.4485
    Tolerance                      -1 to 1
    Reading                        0.25

    PASS: the reading is within the acceptance limits.

    """

  with_tool(() => { expect run_on(input) == CommandResult { stdout } })
}

const bad_and_good = """
  guard-band 1
  factor 2
  source a uncertainty=0.1 sensitivity=1 dof=inf
  point bad nominal=1 reading=100 tolerance=2
  point good nominal=1 reading=1 tolerance=2

  """

test "a second --point can't hide a failure" with scenarios {
  with_tool(() => {
    outcome = run_command("--point bad --point good -", input: bad_and_good)
    expect outcome.exit_code == 2 and outcome.stdout == "" and outcome.stderr.contains("--point")
  })
}

test "one --point is obeyed and more are refused, in any spelling and place" with scenarios {
  names: List<Text> = [each("bad", "good"), "good", "bad"]
  joiners: List<Text> = [each(" ", "="), each(" ", "="), " "]
  with_tool(() => {
    for count in 1..=3 {
      for file_at in 0..=count {
        var args = List.filled_by(count, at => "--point{joiners[at]}{names[at]}")
        args.insert(file_at, "-")
        outcome = run_command(args.join(" "), input: bad_and_good)
        if count == 1 {
          expect_outcome(outcome, if names[0] == "bad" { 1 } else { 0 }, ["\nReading  "])
        } else {
          expect outcome.exit_code == 2 and outcome.stdout == ""
          expect outcome.stderr.contains("--point")
        }
      }
    }
  })
}

// Rounded, these leave 0.009 between them. Unrounded, they leave 0.00995.
const nearly_equal = """
  source a uncertainty=2.0001 divisor=2 sensitivity=1 dof=inf
  source b uncertainty=2.02 divisor=2 sensitivity=-1 dof=inf
  correlation a b 1

  """

const nearly_equal_report = """
  Source  Uncertainty  Sensitivity  DoF  Contribution  Share of variance
  a             1.001            1  inf         1.001         1237038.3%
  b              1.01           -1  inf         -1.01         1259382.7%

  Correlation  Coefficient  Share of variance
  a and b                1        -2496321.0%

  Combined standard uncertainty  0.009950 (from the unrounded quotients, since rounding must never create a pass)
  Effective degrees of freedom   not valid for correlated sources

  """

test "the uncertainties aren't printed too low when there's no guard band" with scenarios {
  rest = """
    Coverage factor                2 (stated by the lab)
    Expanded uncertainty           0.01990
    Guard band                     0.0 (0 x the expanded uncertainty)
    Acceptance limits              -5.0 to 5.0
    Tolerance                      -5 to 5
    Reading                        3

    PASS: the reading is within the acceptance limits.

    """

  input = "reading 3\ntolerance -5 5\nguard-band 0\nfactor 2\n{nearly_equal}"
  with_tool(() => {
    expect run_on(input) == CommandResult { stdout: nearly_equal_report + rest }
  })
}

test "the combined uncertainty isn't printed too low when the verdict is withheld" with scenarios {
  rest = """
    Coverage factor                none
    Tolerance                      -5 to 5
    Reading                        3

    VERDICT WITHHELD: some sources are correlated, and the lab states no coverage factor.
    The table is looked up by effective degrees of freedom, which are only valid for
    independent sources. To get a verdict, add a 'factor' line with the lab's factor.

    """

  with_tool(() => {
    expect run_on("reading 3\ntolerance -5 5\nguard-band 1\n{nearly_equal}")
      == CommandResult { exit_code: 3, stdout: nearly_equal_report + rest }
  })
}

test "a point's uncertainty isn't printed too low when it has no acceptance limits" with scenarios {
  points = """
    point tight nominal=0 reading=0 tolerance=0.01
    point above nominal=0 reading=3 tolerance=5
    at above a uncertainty=2.0401

    """

  stdout = """
    Point  Reading      Tolerance  Factor  Expanded uncertainty    Acceptance limits  Verdict
    tight        0  -0.01 to 0.01       2               0.01990                 none  FAIL: within the guard band
    above        3        -5 to 5       2               0.02200  -4.97800 to 4.97800  PASS

    FAIL: 1 passed, 1 failed, 0 withheld.

    """

  with_tool(() => {
    expect run_on("guard-band 1\nfactor 2\n{nearly_equal}{points}")
      == CommandResult { exit_code: 1, stdout }
  })
}
