import ./samples { num }

test "a number keeps the places that it was written with" {
  expect num("-12.50").text() == "-12.50"
  expect num("+.5").text() == "0.5"
  expect num("007.").text() == "7"
  expect num("-0.0").text() == "0.0"
  expect num("1.2e-7").text() == "0.00000012"
  expect num("1.25E3").text() == "1250"
}

test "anything else isn't a number" {
  text = each("", "-", ".", "1,5", "1_000", "1.2.3", "1e", "nan", "inf", "0x10", "5%", "−1")
  expect Number.read(text) fails :not_a_number
}

test "an exponent has at most three digits" {
  expect num("1e999").times(num("1e-999")).minus(num("1")).is_zero()
  expect Number.read(each("1e1000", "1e-1000", "1e99999999999999999999")) fails :exponent_too_large
}

test "arithmetic is exact where floats aren't" {
  expect num("0.1").plus(num("0.2")).text() == "0.3"
  expect num("1e20").plus(num("1e-20")).minus(num("1e20")).text() == "0.00000000000000000001"
  expect num("-1.1").squared().text() == "1.21"
  expect num("1.0").is_at_most(num("1.00")) and num("1.00").is_at_most(num("1.0"))
  expect not num("1.00000000000000000000001").is_at_most(num("1"))
}

test "what's printed reads back" (units: Int, places: u8) {
  number = Number { units: Integer.from_int(units), places }
  expect num(number.text()) == number
}

test "trimming drops only the zeros after the point" {
  expect num("-12.500").trimmed().text() == "-12.5"
  expect num("1200.00").trimmed().text() == "1200"
  expect num("0e-999").trimmed().text() == "0"
  expect num("0.1001").trimmed().text() == "0.1001"
}

test "trimming agrees with trimming the text" (digits: Int, zeros: u8, places: u8) {
  number = Number { units: Integer.from_int(digits).mul(power_of_ten(zeros)), places }
  expect number.trimmed().text() == number.text().without_trailing_zeros()
}
