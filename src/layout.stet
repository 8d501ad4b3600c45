// What a budget file says, for the claims on the code that reads one. Nothing here runs.
import ./budget { Budget }
import ./calibration { Calibration, Limits, Override, Point }
import ./coverage { Factor, Row }
import ./tolerance { Tolerance }
import ./number { Number, spells, whole }
import ./sources { Correlation, DegreesOfFreedom, Source }

// The words of a line, up to any comment.
pub spec data Line { words: List<List<u8>> }

pub spec fn line_of(bytes: [u8]) -> Line {
  words = bytes.word_list()
  Line { words: words[..words.find_where(word => word.starts_with("#")) else words.size] }
}

pub spec fn lines_of(contents: [u8]) -> [Line] {
  (contents.strip_prefix("\u{feff}") else contents).parts('\n').map(bytes => line_of(bytes))
}

pub spec fn Line.begins(self, keyword: [u8]) -> Bool { @words.size > 0 and @words[0] == keyword }

pub spec fn beginning(lines: [Line], keyword: [u8]) -> [Line] {
  lines.filter(line => line.begins(keyword))
}

// Every line that has words is in the budget, and the budget has nothing else.
pub spec fn describe(lines: [Line], budget: Budget) -> Bool {
  every line in lines { line.is_blank_or_known() }
    and give_number(beginning(lines, "reading"), budget.reading)
    and give_tolerance(beginning(lines, "tolerance"), budget.tolerance)
    and give_number(beginning(lines, "guard-band"), budget.guard_band_multiple)
    and give_sources(beginning(lines, "source"), budget.sources.list)
    and have_no_relative(budget.sources.list)
    and give_correlations(
      beginning(lines, "correlation"),
      budget.sources.correlations,
      budget.sources.list,
    )
    and give_rows(beginning(lines, "coverage"), budget.lab_table.rows)
    and give_number(beginning(lines, "factor"), budget.stated_factor)
    and beginning(lines, "point").size == 0
    and beginning(lines, "at").size == 0
}

// The same, for a file with points.
pub spec fn describe_points(lines: [Line], calibration: Calibration) -> Bool {
  sources = calibration.sources
  every line in lines { line.is_blank_or_known() }
    and beginning(lines, "reading").size == 0
    and beginning(lines, "tolerance").size == 0
    and give_number(beginning(lines, "guard-band"), calibration.guard_band_multiple)
    and give_sources(beginning(lines, "source"), sources.list)
    and give_correlations(beginning(lines, "correlation"), sources.correlations, sources.list)
    and give_rows(beginning(lines, "coverage"), calibration.lab_table.rows)
    and give_number(beginning(lines, "factor"), calibration.stated_factor)
    and give_points(beginning(lines, "point"), calibration.points)
    and give_overrides(beginning(lines, "at"), calibration.overrides)
}

pub spec fn Line.is_blank_or_known(self) -> Bool {
  @words.size == 0
    or @begins("reading")
    or @begins("tolerance")
    or @begins("guard-band")
    or @begins("source")
    or @begins("correlation")
    or @begins("coverage")
    or @begins("factor")
    or @begins("point")
    or @begins("at")
}

// There's exactly one line if there's a number, and otherwise none.
pub spec fn give_number(lines: [Line], number: Number?) -> Bool {
  value = number else return lines.size == 0
  lines.size == 1 and lines[0].words is [_, written] and spells(written, value)
}

pub spec fn give_tolerance(lines: [Line], tolerance: Tolerance?) -> Bool {
  limits = tolerance else return lines.size == 0
  lines.size == 1
    and lines[0].words is [_, lower, upper]
    and spells(lower, limits.lower)
    and spells(upper, limits.upper)
}

pub spec fn give_sources(lines: [Line], sources: [Source]) -> Bool {
  lines.size == sources.size and every at, line in lines { line.gives_source(sources[at]) }
}

pub spec fn have_no_relative(sources: [Source]) -> Bool {
  every source in sources { source.relative is none }
}

pub spec fn Line.gives_source(self, source: Source) -> Bool {
  @has_name(source.name) and give_source(@words[2..], source)
}

// A name is the only word that's taken as it comes, so it's where a field could go unread.
pub spec fn Line.has_name(self, name: [u8]) -> Bool {
  @words.size > 1 and @words[1] == name and not name.has('=')
}

pub spec fn give_source(fields: [List<u8>], source: Source) -> Bool {
  divisor = source.quotient?.divisor
  have_only(fields, ["uncertainty=", "relative=", "divisor=", "sensitivity=", "dof="])
    and give_field(fields, "uncertainty=", source.undivided())
    and give_field(fields, "relative=", source.relative)
    and give_field(fields, "divisor=", divisor)
    and source.has_divisor(divisor)
    and give_field(fields, "sensitivity=", source.sensitivity)
    and labeled(fields, "dof=") is some(degrees)
    and spells_degrees(degrees, source.degrees_of_freedom)
}

pub spec fn give_points(lines: [Line], points: [Point]) -> Bool {
  lines.size == points.size and every at, line in lines { line.gives_point(points[at]) }
}

pub spec fn Line.gives_point(self, point: Point) -> Bool {
  @has_name(point.name) and give_point(@words[2..], point)
}

pub spec fn give_point(fields: [List<u8>], point: Point) -> Bool {
  have_only(fields, ["nominal=", "reading=", "tolerance=", "relative=", "lower=", "upper="])
    and give_field(fields, "nominal=", point.nominal)
    and give_field(fields, "reading=", point.reading)
    and give_limits(fields, point.limits)
}

pub spec fn give_limits(fields: [List<u8>], limits: Limits) -> Bool {
  match limits {
    :given(given) => give_field(fields, "lower=", given.lower)
      and give_field(fields, "upper=", given.upper)
      and give_field(fields, "tolerance=", none)
      and give_field(fields, "relative=", none)
    :around_nominal(tolerance, relative) => give_field(fields, "tolerance=", tolerance)
      and give_field(fields, "relative=", relative)
      and give_field(fields, "lower=", none)
      and give_field(fields, "upper=", none)
  }
}

// A Map has no key twice, so no two lines are for the same point and source.
pub spec fn give_overrides(lines: [Line], overrides: Map<(Text, Text), Override>) -> Bool {
  entries = overrides.entry_list()
  lines.size == entries.size and every at, line in lines {
    line.gives_override(entries[at].key.0, entries[at].key.1, entries[at].value)
  }
}

pub spec fn Line.gives_override(self, point: [u8], source: [u8], override: Override) -> Bool {
  @words.size > 3
    and @words[1] == point
    and @words[2] == source
    and give_override(@words[3..], override)
}

pub spec fn give_override(fields: [List<u8>], override: Override) -> Bool {
  have_only(fields, ["uncertainty=", "relative=", "divisor=", "sensitivity=", "dof="])
    and give_field(fields, "uncertainty=", override.uncertainty)
    and give_field(fields, "relative=", override.relative)
    and give_field(fields, "divisor=", override.divisor)
    and give_field(fields, "sensitivity=", override.sensitivity)
    and match override.degrees_of_freedom {
      some(degrees) => labeled(fields, "dof=") is some(text) and spells_degrees(text, degrees)
      none => labeled(fields, "dof=") is none
    }
}

// No field is unknown or repeated.
pub spec fn have_only(fields: [List<u8>], labels: [List<u8>]) -> Bool {
  every field in fields {
    any label in labels { field.starts_with(label) }
  } and every label in labels { fields.count(field => field.starts_with(label)) <= 1 }
}

// The field is there if there's a number, and otherwise it isn't.
pub spec fn give_field(fields: [List<u8>], label: [u8], number: Number?) -> Bool {
  value = number else return labeled(fields, label) is none
  labeled(fields, label) is some(written) and spells(written, value)
}

pub spec fn labeled(fields: [List<u8>], label: [u8]) -> [u8]? {
  at = try fields.find_where(field => field.starts_with(label))
  fields[at][label.size..]
}

pub spec fn spells_degrees(text: [u8], degrees: DegreesOfFreedom) -> Bool {
  if degrees is :finite(count) { spells(text, count) } else { text == "inf" }
}

pub spec fn give_correlations(
  lines: [Line],
  correlations: [Correlation],
  sources: [Source],
) -> Bool {
  lines.size == correlations.size and every at, line in lines {
    line.words is [_, a, b, coefficient]
      and spells(coefficient, correlations[at].coefficient)
      and joins(correlations[at], sources, a, b)
  }
}

pub spec fn joins(correlation: Correlation, sources: [Source], a: [u8], b: [u8]) -> Bool {
  first = sources.get(correlation.first) else return false
  second = sources.get(correlation.second) else return false
  (first.name == a and second.name == b) or (first.name == b and second.name == a)
}

pub spec fn give_rows(lines: [Line], rows: [Row]) -> Bool {
  lines.size == rows.size and every at, line in lines { line.gives_row(rows[at]) }
}

pub spec fn Line.gives_row(self, row: Row) -> Bool {
  @words is [_, degrees, factor]
    and spells_degrees(degrees, row.degrees_of_freedom)
    and spells(factor, row.factor)
}

// So a name means one source, and nothing is counted twice.
pub spec fn has_no_name_twice(sources: [Source]) -> Bool {
  every j in 0..sources.size {
    every i in 0..j { sources[i].name != sources[j].name }
  }
}

pub spec fn has_no_point_twice(points: [Point]) -> Bool {
  every j in 0..points.size {
    every i in 0..j { points[i].name != points[j].name }
  }
}

// So no `at` line goes unused.
pub spec fn has_no_stray_override(calibration: Calibration) -> Bool {
  every names, _ in calibration.overrides {
    any point in calibration.points { point.name == names.0 }
      and any source in calibration.sources.list { source.name == names.1 }
  }
}

pub spec fn has_no_pair_twice(correlations: [Correlation]) -> Bool {
  every j, later in correlations {
    every earlier in correlations[..j] {
      earlier.first != later.first or earlier.second != later.second
    }
  }
}

pub spec fn has_no_weak_factor(stated: Factor?, rows: [Row]) -> Bool {
  (if stated is some(factor) { whole(1).is_at_most(factor.exact()) })
    and every row in rows { whole(1).is_at_most(row.factor.exact()) }
}
