// Collects the points and `at` lines, and notes the lines that are in the wrong kind of file.
part of budget_file

fn Draft.note_clash_with_points(edit self, line: Int, keyword: Keyword) {
  if @mistake_if_points is not none { return }
  message = "a file with points can't have a '{keyword.word}' line, since each point has its own"
  @mistake_if_points = Mistake { line, message }
}

fn Draft.note_need_for_points(edit self, line: Int, what: Str) {
  if @mistake_if_no_points is not none { return }
  @mistake_if_no_points = Mistake { line, message: "{what} needs a file with 'point' lines" }
}

fn Draft.add_point(edit self, take point: Point) {
  if not @point_names.add(point.name) {
    fail BadLine { message: "there's already a point named '{point.name}'" }
  }

  @points.push(point)
}

fn Draft.resolve_overrides(self) -> Map<(Text, Text), Override> {
  claim if succeeds { are_entries(@overrides, result) }
  claim if succeeds {
    every names, _ in result { @point_names.has(names.0) and @positions.has(names.1) }
  }

  var overrides = Map<(Text, Text), Override>()
  for named in @overrides {
    line = named.line
    if not @point_names.has(named.point) {
      fail Mistake { line, message: unknown_name("point", named.point) }
    }

    _ = @position_of(named.source, line)
    if overrides.has((named.point, named.source)) {
      fail Mistake { line, message: "there's already a line 'at {named.point} {named.source}'" }
    }

    overrides[(named.point, named.source)] = named.override
  }

  overrides
}
