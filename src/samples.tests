// Short ways to write the values that tests need.
import ./number { Number }

pub fn num(text: Str) -> Number {
  Number.read(text) catch _ { panic("a test's numbers are well formed") }
}
