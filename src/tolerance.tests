import ./samples { num }

fn limits(reading: Str, band_squared: Str) -> Text {
  tolerance = Tolerance { lower: num("-3"), upper: num("4") }
  shown = tolerance.acceptance(num(reading), num(band_squared)).limits else return "none"
  "{shown.lower} to {shown.upper}"
}

test "acceptance limits are rounded inward, to at least the reading's places" {
  expect limits("0", "2") == "-1.585 to 2.585"
  expect limits("2.585786", "2") == "-1.585786 to 2.585786"
  expect limits("0", "0") == "-3.0 to 4.0"
}

test "there are no acceptance limits only if the exact ones cross" {
  expect limits("0", "12.25") == "0.500 to 0.500"
  expect limits("0", "12.2500000001") == "none"
  wide = Tolerance { lower: num("0"), upper: num("10001") }
  expect wide.acceptance(num("0"), num("5000.4").squared()).limits is not none
}

test "the printed limits agree with the verdict, for readings at their edges" (
  square: u32,
  places: u8,
) {
  band_squared = Number.of(square)
  tolerance = Tolerance { lower: num("-70000.5"), upper: num("70000") }
  step = num("{each(-1, 0, 1)}e-{places % 6}")
  band = root_rounded_up(band_squared, places % 6)
  for edge in [tolerance.lower.plus(band), tolerance.upper.minus(band)] {
    reading = edge.plus(step)
    shown = tolerance.acceptance(reading, band_squared).limits else panic("the band leaves room")
    is_inside = shown.lower.is_at_most(reading) and reading.is_at_most(shown.upper)
    expect is_inside == (tolerance.judge(reading, band_squared) is :pass)
  }
}
