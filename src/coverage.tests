import ./samples { correlation, divided, dof, num, source }
import ./sources { Source }

fn row(degrees: Str, factor: Str) -> Row {
  Row { degrees_of_freedom: dof(degrees), factor: num(factor) }
}

fn sample_table() -> Table {
  Table { rows: [row("2", "4.30"), row("5", "2.57"), row("15", "2.13"), row("inf", "1.96")] }
}

fn independent(list: [Source]) -> Sources { Sources { list, correlations: [] } }

fn factor_for(list: [Source]) -> Number? {
  coverage = choose_coverage(independent(list), sample_table(), none) catch _ { return none }
  coverage.factor()
}

test "a table's degrees of freedom rise, and its factors don't" {
  var lab_table = Table.new()
  lab_table.add(row("5", "2.57"))
  expect lab_table.add(row("5.0", "2.5")) fails :degrees_must_rise
  expect lab_table.add(row("4", "2.5")) fails :degrees_must_rise
  expect lab_table.add(row("6", "2.58")) fails :factor_must_not_rise
  lab_table.add(row("inf", "2.57"))
  expect lab_table.add(row(each("7", "inf"), "2")) fails :degrees_must_rise
}

test "degrees of freedom are rounded down to a row, however near the next is" {
  expect factor_for([source("1", "1", "15")]) == num("2.13")
  expect factor_for([source("1", "1", "14.99999999999999999999")]) == num("2.57")
  expect factor_for([source("1", "1", "1e99")]) == num("2.13")
}

test "three equal sources pool to exactly three times their degrees of freedom" {
  each_one = source("0.1", "0.7", "5")
  expect factor_for([each_one, each_one, each_one]) == num("2.13")
  expect factor_for([each_one, each_one, source("0.10000000000000000001", "0.7", "5")])
    == num("2.57")
}

test "degrees of freedom are infinite unless a finite source contributes" {
  expect factor_for([source("1"), source("2")]) == num("1.96")
  expect factor_for([source("1"), source("2", "0", "3")]) == num("1.96")
  expect factor_for([source("0", "1", "3")]) == num("1.96")
  expect factor_for([source("1"), source("1e-30", "1", "3")]) == num("2.13")
}

type Small = Int where 1 <= it <= 99

// This holds of any sound way to pool evidence, so it doesn't depend on the formula.
test "pooled degrees of freedom are between the weakest source's and the total" (
  first: (Small, Small),
  others: List<(Small, Small)>,
) {
  drawn = [first] + others
  list = drawn.map(((uncertainty, tenths)) => source("{uncertainty}e-3", "-1.5", "{tenths}e-1"))
  effective = effective_degrees_of_freedom(independent(list))
  tenths = drawn.map(pair => Int(pair.1))
  expect effective.reaches(dof("{tenths.min() else 0}e-1"))
  expect not effective.reaches(dof("{tenths.sum()}.000000000000000000001e-1"))
}

test "a table with no row for infinity gives its last row" {
  short = Table { rows: [row("2", "4.30"), row("5", "2.57")] }
  expect choose_coverage(independent([source("1")]), short, none).factor() == num("2.57")
}

test "below the table there's no factor, even if one is stated" {
  stated = num(each("2", "99"))
  sources = independent([source("1", "1", "1.9")])
  expect choose_coverage(sources, sample_table(), stated) fails :below_table(_, _)
}

test "independent sources use a stated factor only if it's above the row that they reach" {
  sources = independent([source("1", "1", "6")])
  larger = num(each("2.57000000000000000001", "3", "10"))
  expect choose_coverage(sources, sample_table(), larger).factor() == larger
  no_larger = num(each("2.570", "2.56999999999999999999", "2.2", "1"))
  expect choose_coverage(sources, sample_table(), no_larger).factor() == num("2.57")
}

test "with no table, independent sources use the stated factor" {
  sources = independent([source("1")])
  expect choose_coverage(sources, Table.new(), num("3")) == :stated(num("3"))
  expect choose_coverage(sources, Table.new(), none) fails :no_table
}

test "correlated sources never use the table, even with infinite degrees of freedom" {
  sources = Sources { list: [source("1"), source("1")], correlations: [correlation(0, 1, "0.01")] }
  expect choose_coverage(sources, sample_table(), num("3")) == :stated(num("3"))
  expect choose_coverage(sources, sample_table(), num("1.5")) == :stated(num("1.5"))
  expect choose_coverage(sources, sample_table(), none) fails :correlated
}

test "a quotient that's rounded up doesn't lift the degrees of freedom to a row" {
  // Equal uncertainties would have exactly 4 times 3.75.
  repeat = source("0.3334", "1", "3.75")
  expect factor_for([source("0.3334"), repeat]) == num("2.13")
  expect factor_for([divided("1.0002", "3"), repeat]) == num("2.13")
  expect factor_for([divided("1.00019999999999999999", "3"), repeat]) == num("2.57")
  expect factor_for([divided("1", "3"), source("0.3334", "1", "0.5")]) is none
}

test "a row that only the unrounded quotients reach isn't used" {
  expect factor_for([divided("1", "3", "1", "3.75"), source("0.33335")]) == num("2.57")
}

test "quotients with no decimal still reach a row exactly" {
  expect factor_for([divided("1", "3", "1", "15")]) == num("2.13")
  expect factor_for(List.filled(3, divided("1", "1.732", "0.7", "5"))) == num("2.13")
  expect factor_for([divided("1", "3"), divided("0", "7", "1", "2")]) == num("1.96")
}
