// Short ways to write the values that tests need.
import ./number { Number }
import ./sources { Correlation, DegreesOfFreedom, Source }

pub fn num(text: Str) -> Number {
  Number.read(text) catch _ { panic("a test's numbers are well formed") }
}

pub fn equals(number: Number, expected: Str) -> Bool { number.minus(num(expected)).is_zero() }

pub fn dof(text: Str) -> DegreesOfFreedom {
  if text == "inf" { :infinite } else { :finite(num(text)) }
}

pub fn source(uncertainty: Str, sensitivity: Str = "1", degrees: Str = "inf") -> Source {
  Source {
    name: "sample",
    uncertainty: num(uncertainty),
    sensitivity: num(sensitivity),
    degrees_of_freedom: dof(degrees),
  }
}

pub fn divided(
  dividend: Str,
  divisor: Str,
  sensitivity: Str = "1",
  degrees: Str = "inf",
) -> Source {
  source(dividend, sensitivity, degrees).divided_by(num(divisor))
}

pub fn correlation(first: Size, second: Size, coefficient: Str) -> Correlation {
  Correlation { first, second, coefficient: num(coefficient) }
}
