// Reads a budget, or a calibration at several points, from the text of a file. README.md describes
// the layout.
import ./budget { Budget }
import ./calibration { Calibration, Limits, Override, Point }
import ./coverage { Factor, Row, Table }
import ./tolerance { Tolerance }
import ./layout { Line, beginning, line_of, lines_of }
import ./number { Number, max_exponent, spells }
import ./sources {
  Coefficient, Correlation, DegreesOfFreedom, NonNegative, Positive, Source, Sources,
}

part labeled_fields, point_lines, proofs/budget_file

pub type File = without_points(Budget) | with_points(Calibration)

// `line` is none if the mistake is that a line is missing.
pub data Mistake { line: Int?, message: Text }

// A mistake on the line that's being read.
type BadLine { message: Text }

table Keyword | word: Str     | operands: Str                            | options: Str = "" {
  reading     | "reading"     | "VALUE"
  tolerance   | "tolerance"   | "LOWER UPPER"
  guard_band  | "guard-band"  | "MULTIPLE"
  source      | "source"      | "NAME uncertainty=U sensitivity=C dof=N" | source_options
  correlation | "correlation" | "NAME NAME COEFFICIENT"
  coverage    | "coverage"    | "DOF FACTOR"
  factor      | "factor"      | "FACTOR"
  point       | "point"       | "NAME nominal=N reading=R tolerance=T"   | limit_options
  at          | "at"          | "POINT SOURCE FIELD..."                  | field_options
}

const source_options = ", which may add divisor=D, and relative=P in a file with points"
const limit_options = ", which may add relative=P, or have lower=L upper=U as its limits"

const field_options =
  ", with one or more of uncertainty=, relative=, divisor=, sensitivity= and dof="

// A correlation may come before its sources, so their names are looked up at the end.
type NamedCorrelation { line: Int, first: Text, second: Text, coefficient: Coefficient }

// So may an `at` line, before its point too.
type NamedOverride { line: Int, point: Text, source: Text, override: Override }

// What the lines so far have said.
type Draft {
  reading: Number? = none,
  tolerance: Tolerance? = none,
  guard_band_multiple: NonNegative? = none,
  sources: List<Source> = [],
  positions: Map<Text, Size> = Map(),
  correlations: List<NamedCorrelation> = [],
  lab_table: Table = Table.new(),
  stated_factor: Factor? = none,
  points: List<Point> = [],
  point_names: Set<Text> = Set(),
  overrides: List<NamedOverride> = [],

  // The first line that's wrong for each kind of file, whose kind may not be known until its end.
  mistake_if_points: Mistake? = none,
  mistake_if_no_points: Mistake? = none,
}
  claim every at, source in @sources { @positions.get(source.name) == at }
  claim every name, at in @positions { at < @sources.size and @sources[at].name == name }
  claim every point in @points { @point_names.has(point.name) }
  claim every name in @point_names {
    any point in @points { point.name == name }
  }
  claim layout.has_no_point_twice(@points)

pub fn parse(contents: [u8]) -> File {
  claim if succeeds {
    match result {
      :without_points(budget) => layout.describe(lines_of(contents), budget)
      :with_points(calibration) => layout.describe_points(lines_of(contents), calibration)
    }
  }

  claim if succeeds {
    match result {
      :without_points(budget) => layout.has_no_name_twice(budget.sources.list)
        and layout.has_no_pair_twice(budget.sources.correlations)
      :with_points(calibration) => layout.has_no_name_twice(calibration.sources.list)
        and layout.has_no_pair_twice(calibration.sources.correlations)
        and layout.has_no_point_twice(calibration.points)
        and layout.has_no_stray_override(calibration)
    }
  }

  // A factor below 1 is refused even if it wouldn't be used.
  claim if succeeds {
    match result {
      :without_points(budget) =>
        layout.has_no_weak_factor(budget.stated_factor, budget.lab_table.rows)
      :with_points(calibration) =>
        layout.has_no_weak_factor(calibration.stated_factor, calibration.lab_table.rows)
    }
  }

  spec lines = lines_of(contents)
  var draft = Draft {}
  for index, bytes in (contents.strip_prefix("\u{feff}") else contents).split('\n').list() {
    invariant draft.reflects(lines[..index])  // It holds just what the earlier lines said.

    spec before = draft
    line = index + 1
    draft.add_line(line, words_of(bytes)) catch e { fail Mistake { line, message: e.message } }
    proof one_more_line(before, draft, lines[..index], lines[index])
  }

  draft.finish()
}

// Returns the words that come before any comment.
fn words_of(bytes: [u8]) -> List<Str> {
  claim if succeeds { result == line_of(bytes).words }

  text = bytes.utf8() else fail BadLine { message: "this line isn't UTF-8 text" }

  // One of these could make an editor show a line that's really part of a comment.
  if text.trim_suffix("\r").char_list().any(c => c != '\t' and c.is_unsafe_to_print()) {
    fail BadLine { message: "this line has a control character" }
  }

  var words = text.words().list()
  if words.find_where(word => word.starts_with("#")) is some(comment) { words.truncate(comment) }
  words
}

fn Draft.add_line(edit self, line: Int, words: [Str]) {
  claim if succeeds { @follows(old self, Line { words }) }

  first_word = words.first() else return
  keyword = Keyword.all.first_where(known => known.word == first_word) else {
    known_words = Keyword.all.map(known => known.word).join(", ")
    fail BadLine { message: "a line can't begin with '{first_word}', only with {known_words}" }
  }

  if keyword is :reading | :tolerance { @note_clash_with_points(line, keyword) }
  if keyword is :at { @note_need_for_points(line, "an 'at' line") }
  match (keyword, words[1..]) {
    (:reading, [value]) => set_once(edit @reading, read_number(value), keyword)
    (:tolerance, [lower, upper]) => set_once(edit @tolerance, read_tolerance(lower, upper), keyword)
    (:guard_band, [multiple]) =>
      set_once(edit @guard_band_multiple, read_non_negative(multiple, "the multiple"), keyword)
    (:source, [name, ..]) => @add_source(line, read_source(read_name(name), words[2..]))
    (:correlation, [first, second, value]) => @correlations.push(NamedCorrelation {
      line,
      first,
      second,
      coefficient: read_coefficient(value),
    })
    (:coverage, [degrees, factor]) => @add_row(degrees, factor)
    (:factor, [factor]) => set_once(edit @stated_factor, read_factor(factor), keyword)
    (:point, [name, ..]) => @add_point(read_point(read_name(name), words[2..]))
    (:at, [point, source, _, ..]) =>
      @overrides.push(NamedOverride { line, point, source, override: read_override(words[3..]) })
    else => fail keyword.expected()
  }
}

fn Keyword.layout(self) -> Text { "'{@word} {@operands}'" }

fn Keyword.expected(self) -> BadLine { BadLine { message: "expected {@layout()}{@options}" } }

fn set_once<T>(edit slot: T?, take value: T, keyword: Keyword) {
  if slot is not none {
    fail BadLine { message: "there's already a '{keyword.word}' line" }
  }

  slot = value
}

fn Draft.add_source(edit self, line: Int, take source: Source) {
  if @positions.has(source.name) {
    fail BadLine { message: "there's already a source named '{source.name}'" }
  }

  if source.relative is not none { @note_need_for_points(line, "relative=") }
  @positions[source.name] = @sources.size
  @sources.push(source)
}

fn Draft.add_row(edit self, degrees: Str, factor: Str) {
  row = Row { degrees_of_freedom: read_degrees(degrees), factor: read_factor(factor) }
  @lab_table.add(row) catch e {
    message = match e {
      :degrees_must_rise => "a coverage row needs more degrees of freedom than the row before it"
      :factor_must_not_rise => "a coverage row can't have a larger factor than the row before it"
    }

    fail BadLine { message }
  }
}

fn Draft.finish(self) -> File {
  if @points.is_empty() { :without_points(@to_budget()) } else { :with_points(@to_calibration()) }
}

fn Draft.to_budget(self) -> Budget {
  if @mistake_if_no_points is some(mistake) { fail mistake }
  Budget {
    reading: @reading else fail missing(:reading),
    tolerance: @tolerance else fail missing(:tolerance),
    guard_band_multiple: @guard_band_multiple else fail missing(:guard_band),
    sources: @resolve_sources(),
    lab_table: @lab_table,
    stated_factor: @stated_factor,
  }
}

fn Draft.to_calibration(self) -> Calibration {
  require not @points.is_empty()

  if @mistake_if_points is some(mistake) { fail mistake }
  Calibration {
    points: @points,
    guard_band_multiple: @guard_band_multiple else fail missing(:guard_band),
    sources: @resolve_sources(),
    overrides: @resolve_overrides(),
    lab_table: @lab_table,
    stated_factor: @stated_factor,
  }
}

fn Draft.resolve_sources(self) -> Sources {
  if @sources.is_empty() { fail missing(:source) }
  Sources { list: @sources, correlations: @resolve_correlations() }
}

fn missing(keyword: Keyword) -> Mistake {
  Mistake { line: none, message: "the file needs a line {keyword.layout()}" }
}

fn Draft.resolve_correlations(self) -> List<Correlation> {
  claim if succeeds {
    result.size == @correlations.size and every at, named in @correlations {
      result[at].coefficient == named.coefficient
        and layout.joins(result[at], @sources, named.first, named.second)
    }
  }

  claim if succeeds { layout.has_no_pair_twice(result) }

  var correlations = List<Correlation>(), pairs = Set<(Size, Size)>()
  for done, named in @correlations {
    invariant correlations.size == done and every at, resolved in correlations {
      resolved.coefficient == @correlations[at].coefficient
        and layout.joins(resolved, @sources, @correlations[at].first, @correlations[at].second)
    }

    invariant every resolved in correlations { pairs.has((resolved.first, resolved.second)) }

    line = named.line
    a = @position_of(named.first, line)
    b = @position_of(named.second, line)
    if a == b {
      fail Mistake { line, message: "a correlation needs two different sources" }
    }

    correlation = Correlation {
      first: min(a, b),
      second: max(a, b),
      coefficient: named.coefficient,
    }

    if not pairs.add((correlation.first, correlation.second)) {
      fail Mistake {
        line,
        message: "'{named.first}' and '{named.second}' already have a correlation",
      }
    }

    correlations.push(correlation)
  }

  correlations
}

fn Draft.position_of(self, name: Str, line: Int) -> Size {
  @positions.get(name) else fail Mistake { line, message: unknown_name("source", name) }
}

fn unknown_name(kind: Str, name: Str) -> Text {
  name_mistake(name) else "no {kind} is named '{name}'"
}

fn read_name(word: Str) -> Str {
  claim succeeds == not word.bytes.has('=')
  claim if succeeds { result == word }

  if name_mistake(word) is some(message) { fail BadLine { message } }
  word
}

// An optional field that's taken for a name, or for part of one, would be lost without a sign.
fn name_mistake(word: Str) -> Text? {
  if not word.has('=') { return none }
  "a name can't contain '=', so the name, or an ordinary space after it, may be missing: '{word}'"
}

fn read_tolerance(lower_text: Str, upper_text: Str) -> Tolerance {
  lower = read_number(lower_text)
  upper = read_number(upper_text)
  if not lower.is_at_most(upper) {
    fail BadLine { message: "the lower limit is above the upper one" }
  }

  Tolerance { lower, upper }
}

fn read_uncertainty(text: Str) -> NonNegative { read_non_negative(text, "an uncertainty") }

fn read_coefficient(text: Str) -> Coefficient {
  Coefficient.of(read_number(text))
    else fail BadLine { message: "a correlation must be from -1 to 1, so {text} is impossible" }
}

fn read_degrees(text: Str) -> DegreesOfFreedom {
  if text == "inf" { return :infinite }
  count = Positive.of(read_number(text))
    else fail BadLine { message: "degrees of freedom must be more than 0" }
  :finite(count)
}

fn read_factor(text: Str) -> Factor {
  Factor.of(read_number(text)) else fail BadLine {
    message: "a coverage factor must be at least 1 (it's a multiplier such as 2, not a probability)",
  }
}

fn read_non_negative(text: Str, what: Str) -> NonNegative {
  NonNegative.of(read_number(text)) else fail BadLine { message: "{what} can't be negative" }
}

fn read_number(text: Str) -> Number {
  claim if succeeds { spells(text, result) }

  Number.read(text) catch e {
    message = match e {
      :not_a_number => "'{text}' isn't a number such as 12, -0.5 or 1.5e-6"
      :exponent_too_large =>
        "the exponent of '{text}' must be from -{max_exponent} to {max_exponent}"
    }

    fail BadLine { message }
  }
}
