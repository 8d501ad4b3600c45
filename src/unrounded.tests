import ./samples { correlation, divided, num, source }

fn equals(ratio: Ratio, dividend: Str, divisor: Str) -> Bool {
  expected = Ratio.of(num(dividend)).over(Ratio.of(num(divisor)))
  ratio.numerator.mul(expected.denominator) == expected.numerator.mul(ratio.denominator)
}

test "the variance has each quotient in full, and every correlation" {
  list = [divided("1", "3"), divided("0.1", "0.7", "-2"), source("0.5")]
  expect equals(variance(Sources { list, correlations: [] }), "781", "1764")

  correlations = [correlation(0, 1, "0.5"), correlation(1, 2, "-0.25")]
  expect equals(variance(Sources { list, correlations }), "739", "1764")
}

test "equal quotients cancel exactly, however they're written" {
  list = [divided("1", "3"), divided("0.7", "2.1")]
  expect equals(variance(Sources { list, correlations: [correlation(0, 1, "-1")] }), "0", "1")
}

test "only sources with finite degrees of freedom have fourth powers to add" {
  list = [divided("1", "3", "1", "2"), divided("5", "7"), source("1", "-1", "0.5")]
  expect equals(fourth_powers_over_degrees(list), "325", "162")
}
