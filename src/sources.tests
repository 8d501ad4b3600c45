import ./samples { correlation, equals, source }

fn pair(sensitivity: Str, coefficient: Str) -> Sources {
  Sources {
    list: [source("0.3"), source("0.2", sensitivity)],
    correlations: [correlation(0, 1, coefficient)],
  }
}

test "independent sources add in quadrature" {
  expect equals(pair("2", "0").variance(), "0.25")
  expect equals(pair("-2", "0").variance(), "0.25")
}

test "fully correlated sources add or cancel, by the signs" {
  expect equals(pair("2", "1").variance(), "0.49")
  expect equals(pair("2", "-1").variance(), "0.01")
  expect equals(pair("-2", "1").variance(), "0.01")
  expect equals(pair("-2", "-1").variance(), "0.49")
  expect equals(pair("2", "0.5").variance(), "0.37")
}

test "ten resistors calibrated against one standard, as in GUM 5.2.2" {
  var correlations = List<Correlation>()
  for second in 0..10 {
    for first in 0..second { correlations.push(correlation(first, second, "1")) }
  }

  expect equals(Sources { list: List.filled(10, source("0.1")), correlations }.variance(), "1")
}

test "only a correlation of 0 leaves sources independent" {
  expect pair("1", "0.00").are_independent()
  expect not pair("1", "-1e-99").are_independent()
  expect not pair("0", "0.5").are_independent()
}
