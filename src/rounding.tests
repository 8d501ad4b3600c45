import big { Integer }
import ./samples { num }

fn shown_root(square: Str) -> Text { printed_root(num(square)).text() }

test "a root has four significant digits, and is rounded up unless it's exact" {
  expect shown_root("2") == "1.415"
  expect shown_root("0.25") == "0.5000"
  expect shown_root("0.25000000000000000001") == "0.5001"
  expect shown_root("2e-13") == "0.0000004473"
  expect shown_root("2e10") == "141422"
  expect shown_root("0.000") == "0"
}

type Places = Int where 0 <= it <= 12

test "a root is rounded up by less than one step" (units: u32, given: Places, places: Places) {
  square = Number { units: Integer.from_int(Int(units) + 1), places: given }
  root = root_rounded_up(square, places)
  expect root.places == places and square.is_at_most(root.squared())
  expect not square.is_at_most(Number { units: root.units.sub_int(1), places }.squared())
}

test "a division is rounded as asked" {
  expect divide_to_places(num("0.2"), num("0.030"), 2, :floor) == num("6.66")
  expect divide_to_places(num("-2"), num("0.3"), 1, :half_even) == num("-6.7")
  expect divide_to_places(num("1"), num("0.0"), 1, :floor) is none
}

const divisions = [
  ("0.8", "2.13", "0.3756"),
  ("0.50", "2", "0.25"),
  ("123457", "2", "61729"),
  ("1", "3", "0.3334"),
  ("0.12345", "1", "0.1235"),
  ("0.99991", "1", "1"),
  ("1.00000000000000000001", "1", "1.001"),
  ("999.85", "1", "999.9"),
  ("999.95", "1", "1000"),
  ("1000.01", "1", "1001"),
  ("20000", "2.0", "10000"),
  ("5e-2", "5e-1", "0.1"),
  ("0.5e-6", "1.732", "0.0000002887"),
  ("0.00", "1.732", "0"),
]

test "a ratio is rounded up to four digits, or to a whole number from 1000 up" {
  (dividend, divisor, shown) = each(divisions)
  expect to_four_digits(Ratio.of(num(dividend)).over(Ratio.of(num(divisor)))).text() == shown
}
