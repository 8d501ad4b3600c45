import ./samples { correlation, dof, num, source }

const required = [
  "reading 1.5",
  "tolerance -2 3",
  "guard-band 0.83",
  "source a uncertainty=0.3 sensitivity=-2 dof=4.5",
]

const second_source = "source b#2 dof=inf sensitivity=1 uncertainty=4e-1"

const with_a_point = """
  guard-band 1
  source a uncertainty=1 sensitivity=1 dof=4
  point a nominal=1 reading=1 tolerance=1

  """

fn mistake_in(contents: [u8]) -> Text {
  _ = parse(contents) catch e {
    return if e.line is some(line) { "{line}: {e.message}" } else { e.message }
  }

  "no mistake"
}

fn mistake_after_required(lines: Str) -> Text { mistake_in(required.join("\n") + "\n" + lines) }

test "every kind of line is read, in any order" {
  lines = "correlation b#2 a -0.5\ncoverage 4 2.78\nfactor 2\ncoverage inf 1.96\n"
  :without_points(budget) =
    parse("{lines}{required.join("\n")}\n{second_source}") else panic("it has no points")
  expect budget.reading == num("1.5")
  expect budget.tolerance == Tolerance { lower: num("-2"), upper: num("3") }
  expect budget.guard_band_multiple == num("0.83")
  expect budget.sources.list
    == [Source { ..source("0.3", "-2", "4.5"), name: "a" }, Source { ..source("0.4"), name: "b#2" }]
  expect budget.sources.correlations == [correlation(0, 1, "-0.5")]
  expect budget.lab_table.rows == [
    Row { degrees_of_freedom: dof("4"), factor: num("2.78") },
    Row { degrees_of_freedom: dof("inf"), factor: num("1.96") },
  ]
  expect budget.stated_factor == num("2")
}

test "comments, blank lines, tabs, CR LF and a byte-order mark change nothing" {
  untidy = "\u{feff}# µm\r\n\r\n" + required.join("  # note\r\n\t").replace(" ", " \t") + "\r\n"
  expect parse(untidy) == parse(required.join("\n"))
}

test "a file that isn't UTF-8 is refused" {
  expect mistake_in(['\n', '#', 0xb5]) == "2: this line isn't UTF-8 text"
}

test "no required line has a default" {
  left_out = each(required)
  expect mistake_in(required.filter(line => line != left_out).join("\n"))
    .starts_with("the file needs a line '{left_out.cut(' ').0} ")
}

const bad_lines = [
  ("corelation a b 1", "5: a line can't begin with 'corelation', only with reading, tolerance,"),
  ("reading 1.5 mm", "5: expected 'reading VALUE'"),
  ("reading 1,5", "5: '1,5' isn't a number"),
  ("reading 1e1000", "5: the exponent of '1e1000' must be from -999 to 999"),
  ("reading 1.5", "5: there's already a 'reading' line"),
  ("tolerance -2 3", "5: there's already a 'tolerance' line"),
  ("tolerance 3 -2", "5: the lower limit is above the upper one"),
  ("guard-band 1", "5: there's already a 'guard-band' line"),
  ("guard-band -1", "5: the multiple can't be negative"),
  ("factor 2\nfactor 2", "6: there's already a 'factor' line"),
  ("factor 0", "5: a coverage factor must be at least 1"),
  ("source b 1 1 1", "5: expected 'source NAME uncertainty=U sensitivity=C dof=N'"),
  ("source b uncertainty=1 dof=1", "5: expected 'source NAME"),
  ("source b uncertainty=1 dof=1 dof=1", "5: expected 'source NAME"),
  ("source a uncertainty=1 sensitivity=1 dof=1", "5: there's already a source named 'a'"),
  ("source b uncertainty=-1 sensitivity=1 dof=1", "5: an uncertainty can't be negative"),
  ("source b uncertainty=1 sensitivity=1 dof=0", "5: degrees of freedom must be more than 0"),
  ("correlation a b 1.0001", "5: a correlation must be from -1 to 1, so 1.0001 is impossible"),
  ("correlation a b -1.0001", "5: a correlation must be from -1 to 1"),
  ("correlation a A 0.5", "5: no source is named 'A'"),
  ("correlation a a 1", "5: a correlation needs two different sources"),
  ("coverage 5 -2", "5: a coverage factor must be at least 1"),
  ("coverage 5 2\ncoverage 4 2", "6: a coverage row needs more degrees of freedom"),
  ("coverage 5 2\ncoverage 6 3", "6: a coverage row can't have a larger factor"),
  ("# hides\rcorrelation a b 1", "5: this line has a control character"),
  ("# note\u{c}", "5: this line has a control character"),
  ("at p a dof=1\nat p a dof=1", "5: an 'at' line needs a file with 'point' lines"),
  (
    "source b relative=0 uncertainty=1 sensitivity=1 dof=1",
    "5: relative= needs a file with 'point'",
  ),
  ("source b uncertainty=1 sensitivity=1 dof=1 divisor=0.0", "5: a divisor must be more than 0"),
  ("source b uncertainty=1 sensitivity=1 dof=1 divisor=-2", "5: a divisor must be more than 0"),
  ("source b uncertainty=1 sensitivity=1 dof=1 divisor=inf", "5: 'inf' isn't a number"),
  ("source b uncertainty=1 sensitivity=1 dof=1 divisor=", "5: '' isn't a number"),
  ("source b uncertainty=1 sensitivity=1 dof=1 divisor=2 k=2", "5: expected 'source NAME"),
  ("source b uncertainty=1 dof=1 divisor=2 divisor=2", "5: expected 'source NAME"),
  ("source b sensitivity=1 dof=1 divisor=2", "5: expected 'source NAME"),
  ("source b divisor=2 relative=0 uncertainty=1 sensitivity=1 dof=1", "5: relative= needs a file"),
  ("source", "5: expected 'source NAME"),
  ("factor 2\r\r\n", "5: this line has a control character"),
]

test "a bad line is reported with its number" {
  (lines, message) = each(bad_lines)
  expect mistake_after_required(lines).starts_with(message)
}

const sources_with_two_mistakes = [
  ("uncertainty=-1 sensitivity=1", "5: expected 'source NAME"),
  ("uncertainty=-1 sensitivity=1 dof=1 k=2", "5: expected 'source NAME"),
  ("uncertainty=-1 sensitivity=1 df=1", "5: an uncertainty can't be negative"),
  ("uncertainty=1 sensitivity=x sensitivity=1", "5: 'x' isn't a number"),
  ("u=1 sensitivity=x dof=1", "5: expected 'source NAME"),
  ("u=1 sensitivity=1 dof=1 relative=-1", "5: relative= can't be negative"),
  ("divisor=0 uncertainty=1 sensitivity=1 df=1", "5: expected 'source NAME"),
  ("divisor=0 uncertainty=1 sensitivity=1 dof=0", "5: degrees of freedom must be more than 0"),
  ("relative=1 uncertainty=1 sensitivity=1 dof=1 divisor=0", "5: a divisor must be more than 0"),
  ("relative=1 uncertainty=1 sensitivity=1 dof=1\nfactor x", "6: 'x' isn't a number"),
]

test "of two mistakes in a source, the same one is always reported" {
  (fields, message) = each(sources_with_two_mistakes)
  expect mistake_after_required("source b {fields}").starts_with(message)
}

test "a source's name may look like a label or a keyword" {
  name = each("relative", "divisor", "point", "at", "no\u{a0}break")
  expect mistake_after_required("source {name} uncertainty=1 sensitivity=1 dof=1") == "no mistake"
}

test "a source's name can't contain =, whether or not it looks like a field" {
  name = each("relative=1", "divisor=2", "f=1kHz", "=", "b=")
  expect mistake_after_required("source {name} uncertainty=1 sensitivity=1 dof=1")
    .starts_with("5: a name can't contain '='")
}

test "a factor of exactly 1 is allowed, however it's written" {
  one = each("1", "1.000", "+1", "0.1e1", "100e-2")
  expect mistake_after_required("factor {one}\ncoverage inf {one}") == "no mistake"
}

test "a pair can't be correlated twice, in either order" {
  expect mistake_after_required("{second_source}\ncorrelation a b#2 0\ncorrelation b#2 a 0.5")
    == "7: 'b#2' and 'a' already have a correlation"
}

const bad_point_lines = [
  ("point", "4: expected 'point NAME nominal=N reading=R tolerance=T', which may add"),
  ("point p", "4: expected 'point NAME"),
  ("point nominal=1 reading=1 tolerance=1", "4: a name can't contain '='"),
  ("point f=1kHz nominal=1 reading=1 tolerance=1", "4: a name can't contain '='"),
  ("source uncertainty=1 sensitivity=1 dof=1", "4: a name can't contain '='"),
  ("at a uncertainty=1 dof=1", "4: a name can't contain '='"),
  ("at f=1kHz a dof=1", "4: a name can't contain '='"),
  ("correlation a r=1 1", "4: a name can't contain '='"),
  ("point p reading=1 lower=0 upper=2", "4: expected 'point NAME"),
  ("point p nominal=1 tolerance=1", "4: expected 'point NAME"),
  ("point p nominal=1 reading=1", "4: expected 'point NAME"),
  ("point p nominal=1 reading=1 relative=1", "4: expected 'point NAME"),
  ("point p nominal=1 reading=1 lower=0", "4: expected 'point NAME"),
  ("point p nominal=1 reading=1 upper=2", "4: expected 'point NAME"),
  ("point p nominal=1 reading=1 tolerance=1 reading=1", "4: this line has reading= more than once"),
  ("point p nominal=1 reading=1 tolerance=1 dof=1", "4: 'dof=1' isn't one of this line's fields"),
  ("point p nominal=1 reading=1 tolerance=1 divisor=2", "4: 'divisor=2' isn't one of this line's"),
  ("point p q nominal=1 reading=1 tolerance=1", "4: 'q' isn't one of this line's fields"),
  ("point p nominal=1 reading=1 tolerance=1 lower=0 upper=2", "4: lower= and upper= can't be"),
  ("point p nominal=1 reading=1 tolerance=1 upper=2", "4: lower= and upper= can't be"),
  ("point p nominal=1 reading=1 relative=0 lower=0 upper=2", "4: lower= and upper= can't be"),
  ("point p nominal= reading=1 tolerance=1", "4: '' isn't a number"),
  ("point p nominal=1 reading=1 tolerance=-1 relative=2", "4: a tolerance can't be negative"),
  ("point p nominal=0 reading=1 tolerance=1 relative=-1", "4: relative= can't be negative"),
  ("point p nominal=1 reading=1 lower=2 upper=1.9", "4: the lower limit is above the upper one"),
  ("point a nominal=2 reading=2 tolerance=1", "4: there's already a point named 'a'"),
  ("reading 1", "4: a file with points can't have a 'reading' line"),
  ("tolerance 0 2\nreading 1", "4: a file with points can't have a 'tolerance' line"),
  ("correlation a b 1", "4: no source is named 'b'"),
  ("source b uncertainty=1 sensitivity=1 dof=1 relative=-1", "4: relative= can't be negative"),
  ("source b uncertainty=1 sensitivity=1 dof=1 dof=1", "4: expected 'source NAME"),
  ("source b relative=1 sensitivity=1 dof=1", "4: expected 'source NAME"),
  ("source b relative=1 relative=1 sensitivity=1 dof=1", "4: expected 'source NAME"),
  ("source b uncertainty=1 sensitivity=1 dof=1 relative=1 relative=1", "4: expected 'source NAME"),
  ("at a", "4: expected 'at POINT SOURCE FIELD...', with one or more of"),
  ("at a a # dof=1", "4: expected 'at POINT SOURCE"),
  ("at A a dof=1", "4: no point is named 'A'"),
  ("at a b dof=1", "4: no source is named 'b'"),
  ("at a a dof=1 dof=1", "4: this line has dof= more than once"),
  ("at a a dof=1 reading=1", "4: 'reading=1' isn't one of this line's fields"),
  ("at a a dof=0", "4: degrees of freedom must be more than 0"),
  ("at a a uncertainty=-1", "4: an uncertainty can't be negative"),
  ("at a a relative=-1", "4: relative= can't be negative"),
  ("at a a divisor=0", "4: a divisor must be more than 0"),
  ("at a a divisor=inf", "4: 'inf' isn't a number"),
  ("at a a divisor=2 divisor=2", "4: this line has divisor= more than once"),
  ("at a a sensitivity=inf", "4: 'inf' isn't a number"),
  ("at a a dof=1\nat a a sensitivity=2", "5: there's already a line 'at a a'"),
]

test "a bad line in a file with points is reported with its number" {
  (lines, message) = each(bad_point_lines)
  expect mistake_in(with_a_point + lines).starts_with(message)
}

test "a later point makes a reading line a mistake" {
  expect mistake_after_required("point p nominal=1 reading=1 lower=1 upper=1")
    .starts_with("1: a file with points can't have a 'reading' line")
}

test "a file with points still needs a guard band and a source" {
  keyword = each("guard-band", "source")
  expect mistake_in(with_a_point.replace(keyword, "#"))
    .starts_with("the file needs a line '{keyword} ")
}

test "a file that has lost its points is refused at the first line that needs them" {
  expect mistake_in(with_a_point.replace("point", "#") + "at a a dof=1")
    .starts_with("4: an 'at' line")
}
