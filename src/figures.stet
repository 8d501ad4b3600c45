// Chooses between the figures of the rounded quotients and those of the unrounded ones.
part of budget

// The expanded uncertainty and the guard band are kept as their squares. Those and the variance are
// exact, unless they're from the unrounded quotients, when they're rounded up very finely.
pub data Figures { combined: Combined, expanded_squared: NonNegative, band_squared: Number }

// The square of the combined standard uncertainty, and which quotients it's from.
pub data Combined { variance: NonNegative, is_unrounded: Bool }

// The square of the guard band, which is the multiple times the factor times the combined standard
// uncertainty.
spec fn Budget.exact_band_squared(self, factor: Number) -> Exact {
  expanded_squared = factor.exact().squared().times(@sources.exact_variance())
  @guard_band_multiple.exact().squared().times(expanded_squared)
}

spec fn Budget.unrounded_expanded_squared(self, factor: Number) -> Fraction {
  fraction(factor.exact().squared()).times(unrounded.exact_variance(@sources))
}

spec fn Budget.unrounded_band_squared(self, factor: Number) -> Fraction {
  fraction(@guard_band_multiple.exact().squared()).times(@unrounded_expanded_squared(factor))
}

// Whether `reading` would pass on this factor if no quotient were rounded.
spec fn Budget.accepts_unrounded(self, reading: Exact, factor: Number) -> Bool {
  @tolerance.accepts_fraction(reading, @unrounded_band_squared(factor))
}

// Whether the reading clears the band of the sources as they're shown, and of the unrounded
// quotients too.
spec fn Budget.should_pass(self, factor: Number) -> Bool {
  @tolerance.accepts(@reading.exact(), @exact_band_squared(factor))
    and (not @sources.have_divisor() or @accepts_unrounded(@reading.exact(), factor))
}

spec fn Budget.understates_variance(self) -> Bool {
  not unrounded.exact_variance(@sources).is_at_most(fraction(@sources.exact_variance()))
}

// Whether `figure` is at least the square root of `square`.
spec fn covers(figure: Number, square: Fraction) -> Bool {
  figure.exact().units >= 0 and square.is_at_most(fraction(figure.exact().squared()))
}

// The unrounded quotients are only used if their variance is the larger.
spec fn Budget.overrules_only_upward(self, factor: Number, figures: Figures) -> Bool {
  if figures.combined.is_unrounded {
    @sources.have_divisor() and @understates_variance()
  } else {
    figures.combined.variance.exact() == @sources.exact_variance()
      and figures.band_squared.exact() == @exact_band_squared(factor)
  }
}

// Every reading within the printed limits would pass if no quotient were rounded.
spec fn Budget.prints_safe_limits(self, factor: Number, figures: Figures) -> Bool {
  if @tolerance.acceptance(@reading, figures.band_squared) returns page
      and page.limits is some(limits) {
    every other: Number {
      if limits.contains(other.exact()) { @accepts_unrounded(other.exact(), factor) }
    }
  }
}

// The printed combined uncertainty is no lower than the unrounded quotients give.
spec fn Budget.prints_safe_combined(self, combined: Combined) -> Bool {
  if printed_root(combined.variance) returns figure {
    covers(figure, unrounded.exact_variance(@sources))
  }
}

// Nor are the printed expanded uncertainty and guard band.
spec fn Budget.prints_safe_margins(self, factor: Number, figures: Figures) -> Bool {
  if printed_root(figures.expanded_squared) returns expanded
      and @tolerance.acceptance(@reading, figures.band_squared) returns page {
    covers(expanded, @unrounded_expanded_squared(factor))
      and covers(page.guard_band, @unrounded_band_squared(factor))
  }
}

// A quotient that's rounded up can cancel too much of a correlated source. So this returns the
// figures of the unrounded quotients, if the rounded ones would print any that's too low.
fn Budget.choose_figures(self, factor: Number) -> Figures {
  claim @overrules_only_upward(factor, result)
  claim @tolerance.accepts(@reading.exact(), result.band_squared.exact()) == @should_pass(factor)
  claim if @sources.have_divisor() { @prints_safe_limits(factor, result) }
  claim if @sources.have_divisor() { @prints_safe_combined(result.combined) }
  claim if @sources.have_divisor() { @prints_safe_margins(factor, result) }

  rounded = @rounded_figures(factor)
  if not @sources.have_divisor() { return rounded }

  variance = unrounded.variance(@sources)
  expanded = Ratio.of(factor.squared()).times(variance)
  band = Ratio.of(@guard_band_multiple.squared()).times(expanded)
  shown_combined = printed_root(rounded.combined.variance)
  shown_expanded = printed_root(rounded.expanded_squared)
  shown_band = @tolerance.acceptance(@reading, rounded.band_squared).guard_band

  spec needed = @unrounded_band_squared(factor)
  proof figures_follow_variance(self, factor, variance.exact())
  proof covers_alike(variance.exact(), unrounded.exact_variance(@sources))
  proof covers_alike(expanded.exact(), @unrounded_expanded_squared(factor))
  proof covers_alike(band.exact(), needed)
  if not is_too_low(shown_combined, variance)
      and not is_too_low(shown_expanded, expanded)
      and not is_too_low(shown_band, band) {
    proof band_is_safe(self, factor, shown_band.exact().squared())
    return rounded
  }

  figures = Figures {
    combined: Combined { variance: square_rounded_up(variance, 0), is_unrounded: true },
    expanded_squared: square_rounded_up(expanded, 0),
    band_squared: square_rounded_up(band, shown_band.places),
  }

  spec used = figures.band_squared.exact()
  proof covers_less(figures.combined.variance, variance.exact())
  proof covers_less(figures.expanded_squared, expanded.exact())
  proof covers_less(figures.band_squared, band.exact())  // So none of the three is too low.
  proof fine_rounding_is_exact(@tolerance, @reading, used, needed)
  proof overruling_is_stricter(self, factor, shown_combined, shown_expanded, shown_band, used)
  proof band_is_safe(self, factor, used)  // And the limits let in no reading that should fail.
  figures
}

fn Budget.rounded_figures(self, factor: Number) -> Figures {
  variance = @sources.variance()
  expanded_squared = factor.squared().times(variance)
  band_squared = @guard_band_multiple.squared().times(expanded_squared)
  Figures { combined: Combined { variance, is_unrounded: false }, expanded_squared, band_squared }
}

fn is_too_low(figure: Number, square: Ratio) -> Bool {
  proved require figure.exact().units >= 0
  claim result == not covers(figure, square.exact())

  not square.is_at_most(Ratio.of(figure.squared()))
}
