// A draft holds just what the lines so far have said, and each line keeps that true.
part of budget_file

spec fn Draft.reflects(self, lines: [Line]) -> Bool {
  every line in lines { line.is_blank_or_known() }
    and layout.give_number(beginning(lines, "reading"), @reading)
    and layout.give_tolerance(beginning(lines, "tolerance"), @tolerance)
    and layout.give_number(beginning(lines, "guard-band"), @guard_band_multiple)
    and layout.give_sources(beginning(lines, "source"), @sources)
    and give_named_correlations(beginning(lines, "correlation"), @correlations)
    and layout.give_rows(beginning(lines, "coverage"), @lab_table.rows)
    and layout.give_number(beginning(lines, "factor"), @stated_factor)
    and layout.give_points(beginning(lines, "point"), @points)
    and give_named_overrides(beginning(lines, "at"), @overrides)
    and @notes_its_kind()
}

// Whatever one kind of file would leave out is a mistake in that kind.
spec fn Draft.notes_its_kind(self) -> Bool {
  (if @mistake_if_points is none { @reading is none and @tolerance is none })
    and if @mistake_if_no_points is none {
      @overrides.size == 0 and layout.have_no_relative(@sources)
    }
}

spec fn give_named_overrides(lines: [Line], overrides: [NamedOverride]) -> Bool {
  lines.size == overrides.size and every at, line in lines {
    line.gives_override(overrides[at].point, overrides[at].source, overrides[at].override)
  }
}

spec fn are_entries(list: [NamedOverride], overrides: Map<(Text, Text), Override>) -> Bool {
  entries = overrides.entry_list()
  list.size == entries.size and every at, named in list {
    entries[at].key.0 == named.point
      and entries[at].key.1 == named.source
      and entries[at].value == named.override
  }
}

spec fn give_named_correlations(lines: [Line], correlations: [NamedCorrelation]) -> Bool {
  lines.size == correlations.size
    and every at, line in lines { gives_named_correlation(line, correlations[at]) }
}

spec fn gives_named_correlation(line: Line, named: NamedCorrelation) -> Bool {
  line.words is [_, first, second, coefficient]
    and first == named.first
    and second == named.second
    and spells(coefficient, named.coefficient)
}

// What reading one line does to a draft.
spec fn Draft.follows(self, before: Draft, line: Line) -> Bool {
  line.is_blank_or_known()
    and (if line.begins("reading") {
      before.reading is none and layout.give_number([line], @reading)
    } else {
      @reading == before.reading
    })
    and (if line.begins("tolerance") {
      before.tolerance is none and layout.give_tolerance([line], @tolerance)
    } else {
      @tolerance == before.tolerance
    })
    and (if line.begins("guard-band") {
      before.guard_band_multiple is none and layout.give_number([line], @guard_band_multiple)
    } else {
      @guard_band_multiple == before.guard_band_multiple
    })
    and (if line.begins("source") {
      @sources.last() is some(source)
        and @sources == before.sources + [source]
        and line.gives_source(source)
    } else {
      @sources == before.sources
    })
    and (if line.begins("correlation") {
      @correlations.last() is some(named)
        and @correlations == before.correlations + [named]
        and gives_named_correlation(line, named)
    } else {
      @correlations == before.correlations
    })
    and (if line.begins("coverage") {
      @lab_table.rows.last() is some(row)
        and @lab_table.rows == before.lab_table.rows + [row]
        and line.gives_row(row)
    } else {
      @lab_table.rows == before.lab_table.rows
    })
    and (if line.begins("factor") {
      before.stated_factor is none and layout.give_number([line], @stated_factor)
    } else {
      @stated_factor == before.stated_factor
    })
    and (if line.begins("point") {
      @points.last() is some(point)
        and @points == before.points + [point]
        and line.gives_point(point)
    } else {
      @points == before.points
    })
    and (if line.begins("at") {
      @overrides.last() is some(named)
        and @overrides == before.overrides + [named]
        and line.gives_override(named.point, named.source, named.override)
    } else {
      @overrides == before.overrides
    })
    and if before.notes_its_kind() { @notes_its_kind() }
}

proof fn one_more_line(before: Draft, after: Draft, earlier: [Line], line: Line) {
  require before.reflects(earlier), after.follows(before, line)
  claim after.reflects(earlier + [line])
}

spec fn count_labeled(fields: [List<u8>], label: [u8]) -> Int {
  fields.count(word => word.starts_with(label))
}

// No field has two labels. So if a source's labels account for all of its fields, none is unknown.
proof fn counted_labels_are_all(fields: [List<u8>]) {
  spec known = count_labeled(fields, "uncertainty=")
    + count_labeled(fields, "relative=")
    + count_labeled(fields, "divisor=")
    + count_labeled(fields, "sensitivity=")
    + count_labeled(fields, "dof=")
  claim known <= fields.size
  claim if known == fields.size {
    every word in fields {
      any label in source_labels { word.starts_with(label) }
    }
  }

  if fields.size > 0 { counted_labels_are_all(fields[..fields.size - 1]) }
}

proof fn found_label_is_counted(fields: [List<u8>], label: [u8]) {
  claim (layout.labeled(fields, label) is none) == (count_labeled(fields, label) == 0)
}

// So `read_source` accepts only what `check_labels` would.
proof fn right_count_leaves_no_room(fields: [List<u8>]) {
  require has_source_field_count(fields)
  require layout.labeled(fields, "uncertainty=") is not none,
    layout.labeled(fields, "sensitivity=") is not none,
    layout.labeled(fields, "dof=") is not none
  claim layout.have_only(fields, ["uncertainty=", "relative=", "divisor=", "sensitivity=", "dof="])

  counted_labels_are_all(fields)
  found_label_is_counted(fields, "uncertainty=")
  found_label_is_counted(fields, "relative=")
  found_label_is_counted(fields, "divisor=")
  found_label_is_counted(fields, "sensitivity=")
  found_label_is_counted(fields, "dof=")
}

spec fn has_source_field_count(fields: [List<u8>]) -> Bool {
  relative = if layout.labeled(fields, "relative=") is none { 0 } else { 1 }
  divisor = if layout.labeled(fields, "divisor=") is none { 0 } else { 1 }
  fields.size == 3 + relative + divisor
}
