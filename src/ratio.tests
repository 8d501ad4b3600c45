type Small = Int where 1 <= it <= 60
type Places = Int where 0 <= it <= 30

// A long sum is only quick if a factor that its terms share, such as a power of ten, is kept once.
test "a sum's denominator is the least common multiple of its terms'" (
  drawn: List<(i8, Small, Places)>,
) {
  terms = drawn.map(((numerator, factor, places)) => Ratio {
    numerator: Integer.from_int(numerator),
    denominator: power_of_ten(places).mul_int(factor),
  })

  // No smaller number would do, exactly if what's left of it by each term has no common factor.
  denominator = Ratio.sum(terms).denominator
  var common = denominator.magnitude
  for term in terms {
    division = denominator.div_rem_floor(term.denominator) else panic("a denominator isn't 0")
    expect division.remainder.is_zero()
    common = common.gcd(division.quotient.magnitude)
  }

  expect common.to_u64() == 1
}
