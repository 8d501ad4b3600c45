// Files that get an error and no report. budget_file.tests has each mistake's words.
import server/scenarios { CommandResult, run_command }
import ../main { refusal, run_on, with_tool }
import ./fixtures {
  certificate, divided_meter, meter, on_the_edge, one_source, probe_and_bath, two_sources,
}

const weak_factor =
  "a coverage factor must be at least 1 (it's a multiplier such as 2, not a probability)"

const field_in_name =
  "a name can't contain '=', so the name, or an ordinary space after it, may be missing"

const expected_source = "expected 'source NAME uncertainty=U sensitivity=C dof=N', which may add "
  + "divisor=D, and relative=P in a file with points"

fn rejection(names: Str) -> CommandResult {
  refusal(
    "the correlations among {names} are impossible: some combination of these sources would have "
      + "a negative variance (a pair that isn't listed counts as 0)"
  )
}

test "a bad file or command line prints no report" with scenarios {
  with_tool(() => {
    expect run_on("{two_sources}reading") == refusal("line 5: expected 'reading VALUE'")
    expect run_on(two_sources) == refusal("the file needs a line 'reading VALUE'")
    expect run_command("x") == refusal(`"x": no such file or folder`)
    expect run_command("").exit_code == 2
    expect run_command("--help").stdout.contains("tolerance LOWER UPPER")
  })
}

test "a factor below 1 is refused, whether or not it would be used" with scenarios {
  weak = each("0.95", "0.99999999999999999999", "95e-2", "0", "-0", "-1", "-2")
  with_tool(() => {
    expect run_on(one_source("3.5", "factor {weak}\n")) == refusal("line 5: {weak_factor}")
    expect run_on(one_source("2", "coverage 10 {weak}\n")) == refusal("line 5: {weak_factor}")
    expect run_on(one_source("2", "coverage 10 2.28\nfactor {weak}\n"))
      == refusal("line 6: {weak_factor}")
    expect run_on(one_source("2", "coverage 10 2.28\ncoverage inf {weak}\n"))
      == refusal("line 6: {weak_factor}")
    expect run_on("{two_sources}correlation a b 0.5\nfactor 2\ncoverage 10 {weak}\nreading 0")
      == refusal("line 7: {weak_factor}")
  })
}

test "a source with an unknown field prints no report" with scenarios {
  input = one_source("5", "factor 2\n").replace("dof=12", "dof=12 k=2")
  with_tool(() => { expect run_on(input) == refusal("line 4: {expected_source}") })
}

test "a field that has become part of a name stops the report" with scenarios {
  top = "guard-band 1\nfactor 2\n"
  fields = "uncertainty=1.5e-6 sensitivity=1 dof=inf\n"
  point = "point 10V nominal=10 reading=10.00035 tolerance=400e-6\n"
  joined = "point 1Vrelative=35e-6 nominal=1 reading=1.000012 tolerance=5e-6\n"
  with_tool(() => {
    expect run_on("{top}source cal\u{a0}relative=4e-6 {fields}{point}")
      == refusal("line 3: {field_in_name}: 'cal\u{a0}relative=4e-6'")
    expect run_on("{top}{point}source relative=4e-6 {fields}")
      == refusal("line 4: {field_in_name}: 'relative=4e-6'")
    expect run_command("--point 10V -", input: "{top}source cal {fields}{point}{joined}")
      == refusal("line 5: {field_in_name}: '1Vrelative=35e-6'")
  })
}

test "relative= is a mistake in a file without points" with scenarios {
  input = """
    reading 10.00021
    tolerance 9.9996 10.0004
    guard-band 1
    factor 2
    source calibrator uncertainty=1.5e-6 relative=4e-6 sensitivity=1 dof=inf

    """

  with_tool(() => {
    expect run_on(input) == refusal("line 5: relative= needs a file with 'point' lines")
  })
}

test "a divisor that's 0 or repeated prints no report" with scenarios {
  with_tool(() => {
    expect run_on(certificate.replace("drift divisor=2", "drift divisor=0"))
      == refusal("line 5: a divisor must be more than 0")
    expect run_on(probe_and_bath.replace("dof=30", "dof=30 divisor=2"))
      == refusal("line 6: {expected_source}")
  })
}

test "a bad divisor at another point stops --point" with scenarios {
  input = divided_meter.replace("calibrator divisor=2", "calibrator divisor=-2")
  with_tool(() => {
    expect run_command("--point 1V -", input: input)
      == refusal("line 9: a divisor must be more than 0")
  })
}

test "a mistake at any point, or impossible correlations, stops every report" with scenarios {
  args = each("-", "--point 1V -")
  impossible = "correlation calibrator repeat 0.9\ncorrelation repeat resolution 0.9\n"
  with_tool(() => {
    expect run_command(args, input: meter.replace("at 10V repeat", "at 10v repeat"))
      == refusal("line 12: no point is named '10v'")
    expect run_command(args, input: meter + impossible)
      == rejection("calibrator, resolution, repeat")
  })
}

test "impossible correlations are rejected, with or without a factor" with scenarios {
  lines = "source c uncertainty=1 sensitivity=1 dof=9\ncorrelation a b 0.9\ncorrelation b c 0.9\n"
  factor = each("", "factor 2\n")
  with_tool(() => {
    expect run_on("{two_sources}{lines}{factor}reading 0") == rejection("a, b, c")
  })
}

test "correlations just past the edge are rejected" with scenarios {
  input = on_the_edge.replace("b c -0.5", "b c -0.50000000000000000001")
  with_tool(() => { expect run_on(input) == rejection("a, b, c") })
}
