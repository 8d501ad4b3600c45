import ./budget { ImpossibleCorrelations }
import ./coverage { Row }
import ./samples { correlation, dof, num, source }

fn point(name: Str, nominal: Str, reading: Str, tolerance: Str, relative: Number? = none) -> Point {
  limits: Limits = :around_nominal(num(tolerance), relative)
  Point { name, nominal: num(nominal), reading: num(reading), limits }
}

// At a nominal of 0, the combined standard uncertainty is 0.5, so the guard band is 1.
fn sample(take points: List<Point>) -> Calibration {
  list = [
    Source { ..source("0.30"), name: "a", relative: num("0.010") },
    Source { ..source("0.40"), name: "b" },
  ]
  Calibration {
    points,
    guard_band_multiple: num("1"),
    sources: Sources { list, correlations: [] },
    overrides: Map(),
    lab_table: Table.new(),
    stated_factor: num("2"),
  }
}

fn limits_of(subject: Point) -> Text { "{subject.tolerance().lower} {subject.tolerance().upper}" }

fn Calibration.sources_at(self, at: Size) -> Text {
  @budget_at(@points[at]).sources.list
    .map(each => "{each.name} {each.uncertainty} {each.sensitivity} {each.degrees_of_freedom}")
    .join(", ")
}

test "limits that are worked out are exact, and have no trailing zeros" {
  expect limits_of(point("p", "100.00", "0", "2.50")) == "97.5 102.5"
  expect limits_of(point("p", "10", "0", "50e-6", num("35e-6"))) == "9.9996 10.0004"
  expect limits_of(point("p", "-10", "0", "50e-6", num("35e-6"))) == "-10.0004 -9.9996"
  expect limits_of(point("p", "0.0", "0", "0.0", num("1"))) == "0 0"
}

test "limits that are given keep their places" {
  limits: Limits = :given(Tolerance { lower: num("400.0"), upper: num("404.00") })
  expect limits_of(Point { ..point("p", "1", "0", "0"), limits }) == "400.0 404.00"
}

test "an uncertainty grows with the nominal's size, and is only trimmed if it's worked out" {
  calibration = sample([point("zero", "0", "9", "1"), point("low", "-20", "9", "1")])
  expect calibration.sources_at(0) == "a 0.3 1 inf, b 0.40 1 inf"
  expect calibration.sources_at(1) == "a 0.5 1 inf, b 0.40 1 inf"
}

test "a divisor divides the whole sum at each point, which is rounded just once" {
  var calibration = sample([point("zero", "0", "9", "1"), point("low", "-30", "9", "1")])
  calibration.sources.list[0] =
    Source { ..source("0.1", "-2", "4"), name: "a", relative: num("0.010") }.divided_by(num("3"))
  expect calibration.sources_at(0) == "a 0.03334 -2 4, b 0.40 1 inf"
  expect calibration.sources_at(1) == "a 0.1334 -2 4, b 0.40 1 inf"

  calibration.sources.list[0].relative = num("0.03")
  calibration.overrides[("low", "a")] = Override { uncertainty: num("0.3") }
  expect calibration.sources_at(1) == "a 0.4 -2 4, b 0.40 1 inf"
}

test "an override replaces just its fields, at just its point" {
  (name, override, expected) = each(
    ("a", Override { uncertainty: num("1") }, "a 1.1 1 inf, b 0.40 1 inf"),
    ("a", Override { relative: num("0") }, "a 0.3 1 inf, b 0.40 1 inf"),
    ("a", Override { sensitivity: num("-2.0") }, "a 0.4 -2.0 inf, b 0.40 1 inf"),
    ("a", Override { divisor: num("3") }, "a 0.1334 1 inf, b 0.40 1 inf"),
    ("b", Override { divisor: num("1") }, "a 0.4 1 inf, b 0.4 1 inf"),
    ("b", Override { uncertainty: num("1.0") }, "a 0.4 1 inf, b 1.0 1 inf"),
    ("b", Override { relative: num("0.1") }, "a 0.4 1 inf, b 1.4 1 inf"),
    ("b", Override { degrees_of_freedom: dof("4") }, "a 0.4 1 inf, b 0.40 1 4"),
  )

  var calibration = sample([point("p", "10", "0", "1"), point("a", "10", "0", "1")])
  calibration.overrides[("p", name)] = override
  expect calibration.sources_at(0) == expected
  expect calibration.sources_at(1) == "a 0.4 1 inf, b 0.40 1 inf"
}

test "one failure fails the instrument, and otherwise one withheld point withholds it" {
  outcomes: List<Outcome> = [each(Outcome.all), each(Outcome.all), each(Outcome.all)]
  var calibration = sample(List.filled_by(3, at => {
    point("p{at}", "0", if outcomes[at] is :failed { "1.1" } else { "1" }, "2")
  }))

  calibration.lab_table.add(Row { degrees_of_freedom: dof("10"), factor: num("2") })
  for at, outcome in outcomes {
    if outcome is :withheld {
      calibration.overrides[("p{at}", "b")] = Override { degrees_of_freedom: dof("1") }
    }
  }

  assessments = calibration.assess()
  expect assessments.map(assessment => outcome_of(assessment)) == outcomes
  worst_first: List<Outcome> = [:failed, :withheld, :passed]
  expect overall_outcome(assessments) == worst_first.first_where(worst => outcomes.has(worst))
}

test "impossible correlations reject the whole calibration" {
  sources = Sources {
    list: List.filled(3, source("1")),
    correlations: [correlation(0, 1, "0.9"), correlation(1, 2, "0.9")],
  }

  calibration = Calibration { ..sample([point("p", "0", "0", "9")]), sources }
  expect calibration.assess() fails ImpossibleCorrelations { .. }
}
