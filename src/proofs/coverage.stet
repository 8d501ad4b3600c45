// The code keeps the Welch-Satterthwaite sum as one decimal over another. These proofs tie that to
// the fraction that the claims use.
part of coverage

spec fn pair_value(top: Exact, bottom: Exact) -> Fraction { fraction(top).over(fraction(bottom)) }

spec fn is_sum_for(list: [Source], top: Number, bottom: Number) -> Bool {
  bottom.exact().units > 0
    and sum_of_fourth_powers_over_degrees(list)
      .has_value_of(pair_value(top.exact(), bottom.exact()))
}

proof fn pairs_add(sum: Fraction, top: Exact, bottom: Exact, term: Exact, count: Exact) {
  require top.places >= 0, bottom.places >= 0, term.places >= 0, count.places >= 0
  require sum.denominator > 0, bottom.units > 0, count.units > 0
  require sum.has_value_of(pair_value(top, bottom))

  spec added = pair_value(term, count)
  spec new_top = top.times(count).plus(term.times(bottom))
  spec new_bottom = bottom.times(count)
  claim sum.plus(added).has_value_of(pair_value(new_top, new_bottom))

  decimals_are_fractions(top, count)
  decimals_are_fractions(term, bottom)
  decimals_are_fractions(bottom, count)
  decimals_are_fractions(top.times(count), term.times(bottom))
  spec crossed = fraction(top.times(count)).plus(fraction(term.times(bottom)))
  spec middle = pair_value(top, bottom).plus(added)
  prove crossed.over(fraction(new_bottom)).has_value_of(middle)
  substitute(fraction(new_top), crossed, fraction(new_bottom))
  compare_alike(pair_value(new_top, new_bottom), crossed.over(fraction(new_bottom)), middle)
  substitute(sum, pair_value(top, bottom), added)
}

proof fn add_source(list: [Source], top: Number, bottom: Number, count: Positive) {
  require list.size > 0, is_sum_for(list[..list.size - 1], top, bottom)

  spec last = list[list.size - 1]
  spec term = last.exact_contribution().squared().squared()

  require last.degrees_of_freedom == :finite(count)

  claim sum_of_fourth_powers_over_degrees(list).has_value_of(
    pair_value(
      top.exact().times(count.exact()).plus(term.times(bottom.exact())),
      bottom.exact().times(count.exact()),
    )
  )

  spec others = sum_of_fourth_powers_over_degrees(list[..list.size - 1])
  pairs_add(others, top.exact(), bottom.exact(), term, count.exact())
}

proof fn sum_is_zero(list: [Source]) {
  claim (sum_of_fourth_powers_over_degrees(list).numerator == 0) == every source in list {
    source.degrees_of_freedom is :infinite or source.exact_contribution().units == 0
  }

  if list.size > 0 { sum_is_zero(list[..list.size - 1]) }
}

proof fn reaches_what_is_supported(
  sources: Sources,
  bottom: Number,
  effective: Effective,
  degrees: DegreesOfFreedom,
) {
  spec top = effective.denominator
  spec limit = sources.exact_variance().squared()

  require is_sum_for(sources.list, top, bottom), limit.places >= 0
  require effective.numerator.exact() == limit.times(bottom.exact())

  claim effective.is_at_least(degrees) == supports(sources, degrees)

  spec sum = sum_of_fourth_powers_over_degrees(sources.list)
  spec kept = pair_value(top.exact(), bottom.exact())
  if degrees is :finite(count) {
    spec wanted = fraction(count.exact())
    decimals_are_fractions(count.exact(), top.exact())
    decimals_are_fractions(limit, bottom.exact())
    substitute(sum, kept, wanted)  // The code's pair stands in for the sum.
    compare_alike(wanted.times(sum), wanted.times(kept), fraction(limit))
  } else {
    sum_is_zero(sources.list)
  }
}

proof fn reaches_what_is_supported_unrounded(
  sources: Sources,
  variance: Fraction,
  sum: Fraction,
  effective: Effective,
  degrees: DegreesOfFreedom,
) {
  spec true_variance = unrounded.exact_variance(sources)
  spec true_sum = unrounded.exact_fourth_powers_over_degrees(sources.list)
  spec limit = variance.squared()

  require variance.has_value_of(true_variance),
    variance.denominator > 0,
    true_variance.denominator > 0
  require sum.has_value_of(true_sum), sum.denominator > 0, true_sum.denominator > 0
  require effective.numerator.exact() == whole(limit.numerator * sum.denominator)
  require effective.denominator.exact() == whole(limit.denominator * sum.numerator)

  claim effective.is_at_least(degrees) == supports_unrounded(sources, degrees)

  if degrees is :finite(count) {
    spec wanted = fraction(count.exact())
    prove effective.is_at_least(degrees) == wanted.times(sum).is_at_most(limit)
    substitute(sum, true_sum, wanted)
    prove limit.has_value_of(true_variance.squared())
  }
}
