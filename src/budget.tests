import ./samples { correlation, divided, num, source }
import ./sources { Source }

// The combined standard uncertainty is 0.5, so the guard band is 1.
fn sample(reading: Str) -> Budget {
  Budget {
    reading: num(reading),
    tolerance: Tolerance { lower: num("-2"), upper: num("3") },
    guard_band_multiple: num("1"),
    sources: Sources { list: [source("0.3"), source("0.4")], correlations: [] },
    lab_table: Table.new(),
    stated_factor: num("2"),
  }
}

fn verdict(budget: Budget) -> Verdict? { budget.assess().verdict() }

test "a reading on an acceptance limit passes, and the least step past it fails" {
  expect verdict(sample(each("-1", "0", "2"))) == :pass
  expect verdict(sample("2.000000000000000000000000000001")) == :within_guard_band
  expect verdict(sample("-1.000000000000000000000000000001")) == :within_guard_band
}

test "a reading far out of tolerance fails, though its distance squared is large" {
  expect verdict(sample(each("-2.1", "3.1", "-100", "100"))) == :out_of_tolerance
}

test "the multiple scales the guard band, and 0 leaves the whole tolerance" {
  expect verdict(Budget { ..sample("2.5"), guard_band_multiple: num("0.5") }) == :pass
  expect verdict(Budget { ..sample("2.51"), guard_band_multiple: num("0.5") }) == :within_guard_band
  expect verdict(Budget { ..sample("3"), guard_band_multiple: num("0") }) == :pass
}

test "a guard band wider than half of the tolerance fails every reading" {
  budget = Budget { ..sample(each("-2", "0.5", "3")), guard_band_multiple: num("2.51") }
  expect verdict(budget) == :within_guard_band
}

test "a guard band with no exact decimal is never rounded" {
  // The band is √8, and 3 - √8 is 0.17157287525380990239662...
  sources = Sources { list: [source("1"), source("1")], correlations: [] }
  tolerance = Tolerance { lower: num("-3"), upper: num("3") }
  expect verdict(Budget { ..sample("0.17157287525380990239662"), sources, tolerance }) == :pass
  expect verdict(Budget { ..sample("0.17157287525380990239663"), sources, tolerance })
    == :within_guard_band
}

test "a correlation can turn a pass into a failure, and without a factor there's no verdict" {
  var budget = sample("2")
  budget.sources.correlations.push(correlation(0, 1, "0.001"))
  expect verdict(budget) == :within_guard_band
  expect verdict(Budget { ..budget, stated_factor: none }) is none
}

test "impossible correlations are rejected, even if the total is positive" {
  sources = Sources {
    list: List.filled(3, source("1")),
    correlations: [correlation(0, 1, "0.9"), correlation(1, 2, "0.9")],
  }

  expect Budget { ..sample("0"), sources }.assess() fails ImpossibleCorrelations { .. }
}

fn canceling(reading: Str, take first: Source, take second: Source) -> Budget {
  sources = Sources { list: [first, second], correlations: [correlation(0, 1, "-1")] }
  Budget { ..sample(reading), sources, stated_factor: num("3") }
}

test "a quotient that cancels more when it's rounded up creates no pass" {
  // The band is exactly 3 (1 - 1/3), though 0.3334 would make it 1.9998.
  third = divided("1", "3")
  expect verdict(canceling(each("0", "1"), third, source("1"))) == :pass
  past = each("1.0001", "1.000000000000000000000000000001", "-1e-30")
  expect verdict(canceling(past, third, source("1"))) == :within_guard_band
}

test "a variance that only rounding makes 0 still has a guard band" {
  expect verdict(canceling("3", divided("1", "3"), source("0.3334"))) == :within_guard_band
  expect verdict(canceling("2.9998", divided("1", "3"), source("0.3334"))) == :pass
  expect verdict(canceling("3", divided("1", "3"), divided("2", "6"))) == :pass
}

test "a reading that fails on the rounded quotients isn't saved by the unrounded ones" {
  expect verdict(canceling("2", divided("1", "3"), source("0"))) == :within_guard_band
}
