// --point, --help, and output that's lost.
import server/scenarios { CommandResult, run_command, start_command, write_file }
import ../main { expect_outcome, refusal, with_tool }
import ./fixtures { divided_meter, good_and_noisy, lab_table, meter, two_sources }

const bad_and_good = """
  guard-band 1
  factor 2
  source a uncertainty=0.1 sensitivity=1 dof=inf
  point bad nominal=1 reading=100 tolerance=2
  point good nominal=1 reading=1 tolerance=2

  """

test "--point gives one point's full report" with scenarios {
  stdout = """
    Source      Uncertainty  Sensitivity  DoF  Contribution  Share of variance
    calibrator    0.0000415            1  inf     0.0000415              51.7%
    resolution    0.0000029            1  inf     0.0000029               0.3%
    repeat         0.000040            1    4       0.00004              48.0%

    Combined standard uncertainty  0.00005772
    Effective degrees of freedom   17.33
    Coverage factor                2.28 (the table's row for 10)
    Expanded uncertainty           0.0001316
    Guard band                     0.0001316 (1 x the expanded uncertainty)
    Acceptance limits              9.9997316 to 10.0002684
    Tolerance                      9.9996 to 10.0004
    Reading                        10.00021

    PASS: the reading is within the acceptance limits.

    """

  with_tool(() => {
    expect run_command("--point 10V -", input: meter) == CommandResult { stdout }
  })
}

test "--point shows the quotients at that point" with scenarios {
  stdout = """
    Source      Uncertainty  Sensitivity  DoF  Contribution  Share of variance
    calibrator    0.0000415            1  inf     0.0000415              51.4%
    resolution  0.000002887            1  inf   0.000002887               0.2%
    repeat       0.00004026            1    4    0.00004026              48.4%

    Combined standard uncertainty  0.00005790
    Effective degrees of freedom   not used, as there's no coverage table
    Coverage factor                2 (stated by the lab)
    Expanded uncertainty           0.0001158
    Guard band                     0.0001158 (1 x the expanded uncertainty)
    Acceptance limits              9.9997158 to 10.0002842
    Tolerance                      9.9996 to 10.0004
    Reading                        10.00021

    PASS: the reading is within the acceptance limits.

    """

  with_tool(() => {
    expect run_command("--point 10V -", input: divided_meter) == CommandResult { stdout }
  })
}

test "--point has that point's exit code, and takes a name that begins with a dash" with scenarios {
  input = "{good_and_noisy}point -x nominal=0 reading=3 tolerance=2\n"
  with_tool(() => {
    expect_outcome(run_command("--point good -", input: input), 0, ["\nPASS: the reading"])
    expect_outcome(run_command("- --point noisy", input: input), 3, ["\nVERDICT WITHHELD: the"])
    expect_outcome(run_command("--point -x -", input: input), 1, ["\nFAIL: the reading is out"])
    expect_outcome(run_command("--point -10V -", input: meter), 0, ["  -10.0004 to -9.9996\n"])
  })
}

test "--point needs a point of that name" with scenarios {
  with_tool(() => {
    expect run_command("--point 1v -", input: meter) == refusal("no point is named '1v'")
    expect run_command("--point a -", input: "{two_sources}factor 2\nreading 0")
      == refusal("no point is named 'a'")
  })
}

test "an unknown point is reported before impossible correlations" with scenarios {
  input = "{meter}correlation calibrator repeat 0.9\ncorrelation repeat resolution 0.9\n"
  with_tool(() => {
    expect run_command("--point 1v -", input: input) == refusal("no point is named '1v'")
  })
}

test "a second --point can't hide a failure" with scenarios {
  with_tool(() => {
    outcome = run_command("--point bad --point good -", input: bad_and_good)
    expect outcome.exit_code == 2 and outcome.stdout == "" and outcome.stderr.contains("--point")
  })
}

test "one --point is obeyed and more are refused, in any spelling and place" with scenarios {
  names: List<Text> = [each("bad", "good"), "good", "bad"]
  joiners: List<Text> = [each(" ", "="), each(" ", "="), " "]
  with_tool(() => {
    for count in 1..=3 {
      for file_at in 0..=count {
        var args = List.filled_by(count, at => "--point{joiners[at]}{names[at]}")
        args.insert(file_at, "-")
        outcome = run_command(args.join(" "), input: bad_and_good)
        if count == 1 {
          expect_outcome(outcome, if names[0] == "bad" { 1 } else { 0 }, ["\nReading  "])
        } else {
          expect outcome.exit_code == 2 and outcome.stdout == ""
          expect outcome.stderr.contains("--point")
        }
      }
    }
  })
}

test "the help shows the lines for points" with scenarios {
  with_tool(() => {
    expect_outcome(run_command("--help"), 0, [
      "point NAME nominal=N",
      "lower=L upper=U",
      "relative=P",
      "at POINT SOURCE",
      "--point NAME",
    ])
  })
}

test "the help shows the divisor" with scenarios {
  with_tool(() => expect_outcome(run_command("--help"), 0, [
    "\nsource NAME ... divisor=D",
    "\nat POINT SOURCE",
    "such as divisor=, at that point\n",
  ]))
}

test "a pass that can't be printed is an error" with scenarios {
  with_tool(() => {
    write_file("in", "{two_sources}{lab_table}reading 0")
    process = start_command("in")
    process.close_output()
    expect process.wait_for_exit(1m) == 2
  })
}
