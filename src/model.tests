// Compares the path from a file's text to the printed verdict with a model of the spec. The model
// counts in whole millionths, and shares no code with the program.
import big { Integer }
import random
import ./budget_file
import ./minors { has_no_negative_minor }
import ./model_helpers { damaged, summary_of }
import ./report

type Digits = Int where 0 <= it <= 999
type Exponent = Int where -6 <= it <= 2
type Position = Int where 0 <= it < 5
type Step = Int where -1 <= it <= 1
type Thousandths = Int where -1000 <= it <= 1000

// The number `digits * 10^exponent`.
data Figure { digits: Digits, exponent: Exponent }

data Input {
  uncertainty: Figure,
  divisor: Figure?,
  sensitivity: Figure,
  is_negative: Bool,
  degrees: Figure?,
}

data Link { first: Position, second: Position, thousandths: Thousandths }

// A stated factor is any number, or within a millionth of the table's.
type Stated = figure(Figure) | near_table(Step)

// A pass has to hold both ways.
type Quotients = rounded | unrounded

type Inputs = List<Input> where it.size <= 4
type Links = List<Link> where it.size <= 10
type Figures = List<Figure> where it.size <= 5

data Case {
  first_input: Input,
  other_inputs: Inputs,
  has_divisors: Bool,
  links: Links,
  row_degrees: Figures,
  has_rows_at_edge: Bool,  // One just reached by the effective degrees of freedom, and one not.
  edge: Quotients,
  has_infinite_row: Bool,
  stated_factor: Stated?,
  multiple: Figure,
  lower: Figure,
  is_lower_negative: Bool,
  width: Figure,
  leaves_room: Bool,  // Whether the tolerance is widened by both guard bands.
  layout_seed: u32,
}

data Row { degrees: Integer?, factor: Integer }

type Outcome = pass | within_guard_band | out_of_tolerance | withheld | rejected | weak_factor

fn integer(n: Int) -> Integer { Integer.from_int(n) }

fn Figure.millionths(self, is_negative: Bool = false) -> Integer {
  integer(10).pow(@exponent + 6).mul_int(if is_negative { -@digits } else { @digits })
}

// For the numbers that can't be 0.
fn Figure.positive(self) -> Integer { Figure { ..self, digits: max(@digits, 1) }.millionths() }

fn Case.inputs(self) -> List<Input> {
  ([@first_input] + @other_inputs).map(input => Input {
    ..input,
    divisor: if @has_divisors { input.divisor } else { none },
  })
}

// Any quotient is a whole count of millionths once it's multiplied by this, rounded or not.
fn Case.scale(self) -> Integer {
  var scale = integer(10).pow(8)
  for input in @inputs() { scale = scale.mul((input.divisor else continue).positive()) }
  scale
}

// In millionths, times `scale`.
fn Input.standard_uncertainty(self, scale: Integer, quotients: Quotients) -> Integer {
  divisor = (@divisor else return @uncertainty.millionths().mul(scale)).positive()
  one = scale.mul_int(1_000_000)
  exact = @uncertainty.millionths().mul(one).div_rounded(divisor, :floor) else panic("it isn't 0")
  if quotients is :unrounded or exact.is_zero() { return exact }

  var last_place = one
  while exact.compare(last_place.mul_int(1000)) < 0 {
    last_place = last_place.div_rounded(integer(10), :floor) else panic("10 isn't 0")
  }

  (exact.div_rounded(last_place, :ceiling) else panic("the scale has enough places")).mul(
    last_place
  )
}

fn Case.contributions(self, quotients: Quotients) -> List<Integer> {
  scale = @scale()
  @inputs().map(input => {
    input.standard_uncertainty(scale, quotients)
      .mul(input.sensitivity.millionths(input.is_negative))
  })
}

// Returns links that a file may have: each between two sources, and no pair twice.
fn Case.valid_links(self) -> List<Link> {
  size = @inputs().size
  var links = List<Link>(), pairs = Set<(Int, Int)>()
  for link in @links {
    (first, second) = (link.first % size, link.second % size)
    if first != second and pairs.add((min(first, second), max(first, second))) {
      links.push(Link { ..link, first, second })
    }
  }

  links
}

fn Case.matrix(self) -> List<List<Int>> {
  size = @inputs().size
  var matrix = List.filled_by(size, i => List.filled_by(size, j => if i == j { 1000 } else { 0 }))
  for link in @valid_links() {
    matrix[link.first][link.second] = link.thousandths
    matrix[link.second][link.first] = link.thousandths
  }

  matrix
}

// In units of 10^-27, times the square of the scale.
fn Case.variance(self, quotients: Quotients) -> Integer {
  matrix = @matrix()
  contributions = @contributions(quotients)
  var total = integer(0)
  for i, a in contributions {
    for j, b in contributions { total = total.add(a.mul(b).mul_int(matrix[i][j])) }
  }

  total
}

// Rounds down to millionths, and returns none for infinity.
fn Case.effective_degrees(self, quotients: Quotients) -> Integer? {
  var common = integer(1), squares = integer(0), fourth_powers = integer(0)
  for input in @inputs() {
    if input.degrees is some(degrees) { common = common.mul(degrees.positive()) }
  }

  contributions = @contributions(quotients)
  for at, input in @inputs() {
    squares = squares.add(contributions[at].pow(2))
    degrees = input.degrees else continue
    others = common.div_rounded(degrees.positive(), :floor) else panic("degrees aren't 0")
    fourth_powers = fourth_powers.add(contributions[at].pow(4).mul(others))
  }

  squares.pow(2).mul(common).div_rounded(fourth_powers, :floor)
}

// Each row has a smaller factor than the one before, so a wrong row changes the guard band.
fn Case.rows(self) -> List<Row> {
  var counts = @row_degrees.map(figure => figure.positive())
  if @has_rows_at_edge and @effective_degrees(@edge) is some(edge) {
    counts += [edge, edge.add_int(1)]
  }

  counts.sort_with((a, b) => a.compare(b) < 0)
  counts.dedup()

  var rows = List<Row>()
  for at, count in counts {
    rows.push(Row { degrees: count, factor: integer(9_920_000 - at * 1_130_000) })
  }

  if @has_infinite_row { rows.push(Row { degrees: none, factor: integer(1_960_000) }) }
  rows
}

fn larger(a: Integer, b: Integer) -> Integer {
  if a.compare(b) > 0 { a } else { b }
}

fn Case.table_factor(self) -> Integer? { larger(try @look_up(:rounded), try @look_up(:unrounded)) }

fn Case.look_up(self, quotients: Quotients) -> Integer? {
  effective = @effective_degrees(quotients) else return @rows().last()?.factor
  @rows().last_where(row => row.degrees is some(count) and count.compare(effective) <= 0)?.factor
}

// If the table gives no factor, the other edge to be near is 1.
fn Case.stated(self) -> Integer? {
  match try @stated_factor {
    :figure(figure) => figure.millionths()
    :near_table(step) => (@table_factor() else integer(1_000_000)).add_int(step)
  }
}

fn Case.factor(self) -> Integer? {
  is_correlated = @valid_links().any(link => link.thousandths != 0)
  if is_correlated or @rows().is_empty() { return @stated() }

  from_table = try @table_factor()
  stated = @stated() else return from_table
  if stated.compare(from_table) > 0 { stated } else { from_table }
}

// Rounds up to millionths, which changes nothing for a margin that's in whole millionths.
fn Case.guard_band(self) -> Integer? {
  // This is in units of 10^-51, times the square of the scale.
  variance = larger(@variance(:rounded), @variance(:unrounded))
  square = @multiple.millionths().mul(try @factor()).pow(2).mul(variance)
  root_rounded_up(try square.div_rounded(integer(10).pow(39).mul(@scale().pow(2)), :ceiling))
}

fn root_rounded_up(square: Integer) -> Integer {
  root = square.magnitude.sqrt().to_integer()
  if root.pow(2) == square { root } else { root.add_int(1) }
}

fn Case.limits(self) -> (Integer, Integer) {
  lower = @lower.millionths(@is_lower_negative)
  room = if @leaves_room and @guard_band() is some(band) { band.mul_int(2) } else { integer(0) }
  (lower, lower.add(room).add(@width.millionths()))
}

fn Case.expected(self, reading: Integer) -> Outcome {
  if @stated() is some(factor) and factor.compare(integer(1_000_000)) < 0 { return :weak_factor }

  all_sources = List.filled_by(@inputs().size, at => at)
  if not has_no_negative_minor(@matrix(), all_sources) { return :rejected }

  band = @guard_band() else return :withheld
  (lower, upper) = @limits()
  margins = [reading.sub(lower), upper.sub(reading)]
  if margins.any(margin => margin.sign() < 0) { return :out_of_tolerance }
  if margins.any(margin => margin.compare(band) < 0) { :within_guard_band } else { :pass }
}

// Writes a count of millionths in one of the many ways that mean the same.
fn spelled(millionths: Integer, edit rng: random.Rng) -> Text {
  sign = if millionths.sign() < 0 { "-" } else { ["", "", "+"][rng.below(3)] }
  exponent = if rng.below(2) == 0 { 0 } else { rng.below(13) - 6 }
  digits = millionths.magnitude.decimal().pad_start(7 + exponent, '0')
  point = digits.size - 6 - exponent
  padded = "{digits[..point]}.{digits[point..]}"
  plain = if rng.below(4) == 0 { padded } else { padded.without_trailing_zeros() }
  if exponent == 0 { "{sign}{plain}" } else { "{sign}{plain}{["e", "E"][rng.below(2)]}{exponent}" }
}

fn spelled_degrees(degrees: Integer?, edit rng: random.Rng) -> Text {
  if degrees is some(count) { spelled(count, edit rng) } else { "inf" }
}

fn Input.line(self, position: Int, edit rng: random.Rng) -> Text {
  var fields: List<Text> = [
    "uncertainty={spelled(@uncertainty.millionths(), edit rng)}",
    "sensitivity={spelled(@sensitivity.millionths(@is_negative), edit rng)}",
    "dof={spelled_degrees(@degrees.map(figure => figure.positive()), edit rng)}",
  ]

  if @divisor is some(divisor) {
    fields.push("divisor={spelled(divisor.positive(), edit rng)}")
  }

  rng.shuffle(edit fields)
  "source s{position} {fields.join(" ")}"
}

fn Case.file(self, reading: Integer) -> Text {
  var rng = random.new(@layout_seed)
  (lower, upper) = @limits()
  var lines: List<Text> = [
    "reading {spelled(reading, edit rng)}",
    "tolerance {spelled(lower, edit rng)} {spelled(upper, edit rng)}",
    "guard-band {spelled(@multiple.millionths(), edit rng)}",
  ]

  for at, input in @inputs() { lines.push(input.line(at, edit rng)) }
  for link in @valid_links() {
    coefficient = spelled(integer(link.thousandths * 1000), edit rng)
    lines.push("correlation s{link.first} s{link.second} {coefficient}")
  }

  if @stated() is some(factor) { lines.push("factor {spelled(factor, edit rng)}") }
  rng.shuffle(edit lines)

  // The table's rows go among the other lines, but stay in order.
  var next = 0
  for row in @rows() {
    at = next + rng.below(lines.size - next + 1)
    degrees = spelled_degrees(row.degrees, edit rng)
    lines.insert(at, "coverage {degrees} {spelled(row.factor, edit rng)}")
    next = at + 1
  }

  endings = ["\n", "\r\n", "\n\n\t", " # factor 1\n"]
  var text = ""
  for line in lines { text.add(line + endings[rng.below(endings.size)]) }
  text
}

const headlines: List<(Text, Outcome)> = [
  ("PASS: ", :pass),
  ("FAIL: the reading is in tolerance, ", :within_guard_band),
  ("FAIL: the reading is out of tolerance.", :out_of_tolerance),
  ("VERDICT WITHHELD: ", :withheld),
]

fn printed_outcome(text: Str) -> Outcome {
  file = budget_file.parse(text) catch e {
    if e.message.starts_with("a coverage factor must be at least 1") { return :weak_factor }
    panic("the model's file was refused: {e.message}")
  }

  :without_points(budget) = file else panic("the model's file has no points")
  assessment = budget.assess() catch _ { return :rejected }
  printed = report.render(budget, assessment)
  [(_, outcome)] = headlines.filter(headline => printed.contains("\n{headline.0}"))
    else panic("a report has exactly one headline")
  outcome
}

fn compare_at_every_edge(case: Case) {
  (lower, upper) = case.limits()
  band = case.guard_band() else integer(0)
  for inside in [band, band.sub_int(1), integer(0), integer(-1)] {
    for reading in [lower.add(inside), upper.sub(inside)] {
      expect printed_outcome(case.file(reading)) == case.expected(reading)
    }
  }
}

test "the printed verdict is the model's, on both sides of every edge" (case: Case) {
  compare_at_every_edge(case)
}

type Excess = Int where 0 <= it <= 9
type Whole = Int where 1 <= it <= 99

fn divided_input(uncertainty: Whole, divisor: Whole) -> Input {
  Input {
    uncertainty: Figure { digits: uncertainty, exponent: 0 },
    divisor: Figure { digits: divisor, exponent: 0 },
    sensitivity: Figure { digits: 1, exponent: 0 },
    is_negative: false,
    degrees: none,
  }
}

// Few random budgets cancel enough for the rounding to matter, so these are made to.
fn Case.canceling(self, uncertainty: Whole, divisor: Whole, excess: Excess) -> Case {
  first = divided_input(uncertainty, divisor)
  size = Figure { digits: uncertainty / divisor + excess, exponent: 0 }
  Case {
    ..self,
    first_input: first,
    other_inputs: [Input { ..first, uncertainty: size, divisor: none }],
    has_divisors: true,
    links: [Link { first: 0, second: 1, thousandths: -1000 }],
    stated_factor: :figure(Figure { digits: 213, exponent: -2 }),
    leaves_room: true,
  }
}

test "the verdict is the model's when a quotient cancels part of another source" (
  case: Case,
  uncertainty: Whole,
  divisor: Whole,
  excess: Excess,
) {
  compare_at_every_edge(case.canceling(uncertainty, divisor, excess))
}

// Nor do many have a quotient that moves their degrees of freedom across a row.
test "the verdict is the model's when a row is between the two degrees of freedom" (
  case: Case,
  uncertainty: Whole,
  divisor: Whole,
  other: Whole,
) {
  repeat = Input {
    ..divided_input(other, 1),
    divisor: none,
    degrees: Figure { digits: 4, exponent: 0 },
  }

  compare_at_every_edge(Case {
    ..case,
    first_input: divided_input(uncertainty, divisor),
    other_inputs: [repeat],
    has_divisors: true,
    links: [],
    has_rows_at_edge: true,
    leaves_room: true,
  })
}

// The number `top / bottom`.
data Rational { top: Integer, bottom: Integer }

fn Rational.compare(self, other: Rational) -> Int {
  @top.mul(other.bottom).compare(other.top.mul(@bottom))
}

fn Rational.times_square_of(self, millionths: Integer) -> Rational {
  Rational { top: @top.mul(millionths.pow(2)), bottom: @bottom.mul(integer(10).pow(12)) }
}

// Rounds the square root up to four digits, or to `places` if that's finer, and squares it again.
fn Rational.as_printed(self, places: Size) -> Rational {
  var bottom = integer(100).pow(places)
  while not @top.is_zero() and @top.mul(bottom).compare(@bottom.mul_int(1_000_000)) < 0 {
    bottom = bottom.mul_int(100)
  }

  square = @top.mul(bottom).div_rounded(@bottom, :ceiling) else panic("a bottom isn't 0")
  Rational { top: root_rounded_up(square).pow(2), bottom }
}

const figure_labels = ["Combined standard uncertainty", "Expanded uncertainty", "Guard band"]

// Returns the squares of those figures, as far as there are any.
fn Case.squares(self, quotients: Quotients) -> List<Rational> {
  bottom = integer(10).pow(27).mul(@scale().pow(2))
  variance = Rational { top: @variance(quotients), bottom }
  expanded = variance.times_square_of(@factor() else return [variance])
  [variance, expanded, expanded.times_square_of(@multiple.millionths())]
}

fn places_in(number: Str) -> Size { number.cut('.').1?.size else 0 }

fn square_in(cell: Str) -> Rational {
  number = cell.cut(' ').0
  digits = Integer.parse_decimal(number.replace(".", "")) else panic("a figure is a number")
  Rational { top: digits.pow(2), bottom: integer(100).pow(places_in(number)) }
}

fn compare_figures(case: Case) {
  reading = case.limits().0
  if case.expected(reading) is :weak_factor | :rejected { return }
  :without_points(budget) = budget_file.parse(case.file(reading)) else panic("it has no points")
  summary = summary_of(report.render(budget, budget.assess()))

  // The guard band has the reading's places, and one more than the tolerance.
  limit_places = summary["Tolerance"].words().map(word => places_in(word)).max() else 0
  places: [Size; 3] = [0, 0, max(places_in(summary["Reading"]), limit_places + 1)]

  (rounded, unrounded) = (case.squares(:rounded), case.squares(:unrounded))
  var would_be_low = false
  for at, square in rounded {
    if square.as_printed(places[at]).compare(unrounded[at]) < 0 { would_be_low = true }
  }

  expect summary[figure_labels[0]].contains("from the unrounded") == would_be_low
  for at, square in if would_be_low { unrounded } else { rounded } {
    figure = square_in(summary[figure_labels[at]])
    expect figure.compare(unrounded[at]) >= 0
    expect figure.compare(square.as_printed(places[at])) == 0
  }
}

test "the printed uncertainties and guard band are the model's" (case: Case) {
  compare_figures(case)
}

test "the printed figures are the model's when a quotient cancels part of another source" (
  case: Case,
  uncertainty: Whole,
  divisor: Whole,
  excess: Excess,
) {
  canceling = case.canceling(uncertainty, divisor, excess)
  for multiple in [case.multiple, Figure { digits: 0, exponent: 0 }] {
    compare_figures(Case { ..canceling, multiple, leaves_room: case.leaves_room })
    compare_figures(Case { ..canceling, multiple, stated_factor: none })
  }
}

test "a damaged file is refused or reported, and never crashes" (
  case: Case,
  position: u16,
  pick: u8,
) {
  file = budget_file.parse(damaged(case.file(integer(0)), position, pick)) catch _ { return }
  :without_points(budget) = file else panic("damage can't add a point")
  assessment = budget.assess() catch _ { return }
  expect report.render(budget, assessment).contains("\nPASS") == assessment.passes()
}
