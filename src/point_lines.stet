// Reads the lines and fields that only a file with points has.
part of budget_file

fn Draft.add_point(edit self, take point: Point) {
  if not @point_names.add(point.name) {
    fail BadLine { message: "there's already a point named '{point.name}'" }
  }

  @points.push(point)
}

fn read_point(name: Str, fields: [Str]) -> Point {
  check_labels(fields, ["nominal=", "reading=", "tolerance=", "relative=", "lower=", "upper="])
  Point {
    name,
    nominal: read_number(field(fields, "nominal=", :point)),
    reading: read_number(field(fields, "reading=", :point)),
    limits: read_limits(fields),
  }
}

fn read_limits(fields: [Str]) -> Limits {
  relative = read_relative(fields)
  if optional_field(fields, "lower=") is none and optional_field(fields, "upper=") is none {
    tolerance = read_non_negative(field(fields, "tolerance=", :point), "a tolerance")
    return :around_nominal(tolerance, relative)
  }

  if optional_field(fields, "tolerance=") is not none or relative is not none {
    fail BadLine { message: "lower= and upper= can't be combined with tolerance= or relative=" }
  }

  :given(read_tolerance(field(fields, "lower=", :point), field(fields, "upper=", :point)))
}

fn read_relative(fields: [Str]) -> NonNegative? {
  read_non_negative(try optional_field(fields, "relative="), "relative=")
}

fn check_labels(fields: [Str], labels: [Str]) {
  if fields.first_where(word => not labels.any(label => word.starts_with(label))) is some(unknown) {
    fail BadLine { message: "'{unknown}' isn't one of this line's fields: {labels.join(" ")}" }
  }

  if labels.first_where(label => fields.count(word => word.starts_with(label)) > 1) is some(twice) {
    fail BadLine { message: "this line has {twice} more than once" }
  }
}
