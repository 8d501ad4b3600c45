// Reads the fields of `source`, `point` and `at` lines. They're labeled, since swapping two of them
// would still give a plausible result.
part of budget_file

const source_labels = ["uncertainty=", "relative=", "divisor=", "sensitivity=", "dof="]
const optional_source_labels = ["relative=", "divisor="]

fn read_source(name: Str, fields: [Str]) -> Source {
  claim if succeeds { result.name == name and layout.give_source(fields, result) }

  check_source_field_count(fields)
  source = Source {
    name,
    relative: read_relative(fields),
    uncertainty: read_uncertainty(field(fields, "uncertainty=", :source)),
    sensitivity: read_number(field(fields, "sensitivity=", :source)),
    degrees_of_freedom: read_degrees(field(fields, "dof=", :source)),
  }

  proof right_count_leaves_no_room(fields)
  source.divided_by(read_divisor(fields))
}

fn read_point(name: Str, fields: [Str]) -> Point {
  claim if succeeds { result.name == name and layout.give_point(fields, result) }

  check_labels(fields, ["nominal=", "reading=", "tolerance=", "relative=", "lower=", "upper="])
  Point {
    name,
    nominal: read_number(field(fields, "nominal=", :point)),
    reading: read_number(field(fields, "reading=", :point)),
    limits: read_limits(fields),
  }
}

fn read_limits(fields: [Str]) -> Limits {
  claim if succeeds { layout.give_limits(fields, result) }

  relative = read_relative(fields)
  if optional_field(fields, "lower=") is none and optional_field(fields, "upper=") is none {
    tolerance = read_non_negative(field(fields, "tolerance=", :point), "a tolerance")
    return :around_nominal(tolerance, relative)
  }

  if optional_field(fields, "tolerance=") is not none or relative is not none {
    fail BadLine { message: "lower= and upper= can't be combined with tolerance= or relative=" }
  }

  :given(read_tolerance(field(fields, "lower=", :point), field(fields, "upper=", :point)))
}

fn read_override(fields: [Str]) -> Override {
  claim if succeeds { layout.give_override(fields, result) }

  check_labels(fields, source_labels)
  Override {
    uncertainty: optional_field(fields, "uncertainty=").map(text => read_uncertainty(text)),
    relative: read_relative(fields),
    divisor: read_divisor(fields),
    sensitivity: optional_field(fields, "sensitivity=").map(text => read_number(text)),
    degrees_of_freedom: optional_field(fields, "dof=").map(text => read_degrees(text)),
  }
}

fn read_relative(fields: [Str]) -> NonNegative? {
  claim if succeeds { layout.give_field(fields, "relative=", result) }

  read_non_negative(try optional_field(fields, "relative="), "relative=")
}

fn read_divisor(fields: [Str]) -> Positive? {
  claim if succeeds { layout.give_field(fields, "divisor=", result) }

  Positive.of(read_number(try optional_field(fields, "divisor=")))
    else fail BadLine { message: "a divisor must be more than 0" }
}

fn check_labels(fields: [Str], labels: [Str]) {
  claim succeeds == layout.have_only(fields, labels)

  if fields.first_where(word => not labels.any(label => word.starts_with(label))) is some(unknown) {
    fail BadLine { message: "'{unknown}' isn't one of this line's fields: {labels.join(" ")}" }
  }

  if labels.first_where(label => fields.count(word => word.starts_with(label)) > 1) is some(twice) {
    fail BadLine { message: "this line has {twice} more than once" }
  }
}

// With this many fields, an unknown or repeated label means that a required one is missing, which
// `field` reports in its turn. `check_labels` would refuse the same lines, but it would report such
// a label ahead of a bad number in a field that's read earlier.
fn check_source_field_count(fields: [Str]) {
  claim succeeds == has_source_field_count(fields)

  left_out = optional_source_labels.count(label => optional_field(fields, label) is none)
  if fields.size != source_labels.size - left_out { fail Keyword.source.expected() }
}

fn field(fields: [Str], label: Str, keyword: Keyword) -> Text {
  claim if succeeds { layout.labeled(fields, label) == result }

  optional_field(fields, label) else fail keyword.expected()
}

fn optional_field(fields: [Str], label: Str) -> Text? {
  claim layout.labeled(fields, label) == result

  for word in fields {
    if word.strip_prefix(label) is some(value) { return value }
  }

  none
}
