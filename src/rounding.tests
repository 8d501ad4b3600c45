import big { Integer }
import ./samples { num }

fn shown_root(square: Str) -> Text {
  root_rounded_up(num(square), places_for_root(num(square))).text()
}

test "a root has four significant digits, and is rounded up unless it's exact" {
  expect shown_root("2") == "1.415"
  expect shown_root("0.25") == "0.5000"
  expect shown_root("0.25000000000000000001") == "0.5001"
  expect shown_root("2e-13") == "0.0000004473"
  expect shown_root("2e10") == "141422"
  expect shown_root("0.000") == "0"
}

type Places = Int where 0 <= it <= 12

test "a root is rounded up by less than one step" (units: u32, given: Places, places: Places) {
  square = Number { units: Integer.from_int(Int(units) + 1), places: given }
  root = root_rounded_up(square, places)
  expect root.places == places and square.is_at_most(root.squared())
  expect not square.is_at_most(Number { units: root.units.sub_int(1), places }.squared())
}

test "a quotient is rounded as asked" {
  expect quotient(num("0.2"), num("0.030"), 2, :floor) == num("6.66")
  expect quotient(num("-2"), num("0.3"), 1, :half_even) == num("-6.7")
  expect quotient(num("1"), num("0.0"), 1, :floor) is none
}
