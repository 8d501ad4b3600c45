// Reads the lines and fields that only a file with points has.
part of budget_file

fn Draft.note_clash_with_points(edit self, line: Int, keyword: Keyword) {
  if @mistake_if_points is not none { return }
  message = "a file with points can't have a '{keyword.word}' line, since each point has its own"
  @mistake_if_points = Mistake { line, message }
}

fn Draft.note_need_for_points(edit self, line: Int, what: Str) {
  if @mistake_if_no_points is not none { return }
  @mistake_if_no_points = Mistake { line, message: "{what} needs a file with 'point' lines" }
}

fn Draft.add_point(edit self, take point: Point) {
  if not @point_names.add(point.name) {
    fail BadLine { message: "there's already a point named '{point.name}'" }
  }

  @points.push(point)
}

fn Draft.resolve_overrides(self) -> Map<(Text, Text), Override> {
  claim if succeeds { are_entries(@overrides, result) }
  claim if succeeds {
    every names, _ in result { @point_names.has(names.0) and @positions.has(names.1) }
  }

  var overrides = Map<(Text, Text), Override>()
  for named in @overrides {
    line = named.line
    if not @point_names.has(named.point) {
      fail Mistake { line, message: unknown_name("point", named.point) }
    }

    _ = @position_of(named.source, line)
    if overrides.has((named.point, named.source)) {
      fail Mistake { line, message: "there's already a line 'at {named.point} {named.source}'" }
    }

    overrides[(named.point, named.source)] = named.override
  }

  overrides
}

fn read_point(name: Str, fields: [Str]) -> Point {
  claim if succeeds { result.name == name and layout.give_point(fields, result) }

  check_labels(fields, ["nominal=", "reading=", "tolerance=", "relative=", "lower=", "upper="])
  Point {
    name,
    nominal: read_number(field(fields, "nominal=", :point)),
    reading: read_number(field(fields, "reading=", :point)),
    limits: read_limits(fields),
  }
}

fn read_limits(fields: [Str]) -> Limits {
  claim if succeeds { layout.give_limits(fields, result) }

  relative = read_relative(fields)
  if optional_field(fields, "lower=") is none and optional_field(fields, "upper=") is none {
    tolerance = read_non_negative(field(fields, "tolerance=", :point), "a tolerance")
    return :around_nominal(tolerance, relative)
  }

  if optional_field(fields, "tolerance=") is not none or relative is not none {
    fail BadLine { message: "lower= and upper= can't be combined with tolerance= or relative=" }
  }

  :given(read_tolerance(field(fields, "lower=", :point), field(fields, "upper=", :point)))
}

fn read_override(fields: [Str]) -> Override {
  claim if succeeds { layout.give_override(fields, result) }

  check_labels(fields, ["uncertainty=", "relative=", "divisor=", "sensitivity=", "dof="])
  Override {
    uncertainty: optional_field(fields, "uncertainty=").map(text => read_uncertainty(text)),
    relative: read_relative(fields),
    divisor: read_divisor(fields),
    sensitivity: optional_field(fields, "sensitivity=").map(text => read_number(text)),
    degrees_of_freedom: optional_field(fields, "dof=").map(text => read_degrees(text)),
  }
}

fn read_relative(fields: [Str]) -> NonNegative? {
  claim if succeeds { layout.give_field(fields, "relative=", result) }

  read_non_negative(try optional_field(fields, "relative="), "relative=")
}

fn check_labels(fields: [Str], labels: [Str]) {
  claim succeeds == layout.have_only(fields, labels)

  if fields.first_where(word => not labels.any(label => word.starts_with(label))) is some(unknown) {
    fail BadLine { message: "'{unknown}' isn't one of this line's fields: {labels.join(" ")}" }
  }

  if labels.first_where(label => fields.count(word => word.starts_with(label)) > 1) is some(twice) {
    fail BadLine { message: "this line has {twice} more than once" }
  }
}
