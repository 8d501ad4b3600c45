// Compares a file with points with a model of the technician, who writes a file for each point and
// copies its figures into a table. model.tests covers what those files give.
import big { Integer }
import random
import ./budget_file
import ./model_helpers { damaged, summary_of }
import ./report

type Digits = Int where 0 <= it <= 999
type Places = Int where 0 <= it <= 6
type Tenths = Int where -9 <= it <= 9

// The number `digits / 10^places`, which is written with all of those places.
data Figure { digits: Digits, places: Places }
data Signed { size: Figure, is_negative: Bool }
type Degrees = finite(u8) | infinite

// A divisor is one more in its last place than the figure, so that it isn't 0.
data Divisor { figure: Figure }

data Shared {
  uncertainty: Figure,
  relative: Figure?,
  divisor: Divisor?,
  sensitivity: Signed,
  degrees: Degrees,
}

data Own {
  uncertainty: Figure?,
  relative: Figure?,
  divisor: Divisor?,
  sensitivity: Signed?,
  degrees: Degrees?,
}

type Limits = around(Figure, Figure?) | given(below_zero: Figure, above_zero: Figure)

data Spot { nominal: Signed, error: Signed, limits: Limits, own: [Own?; 3] }

type Spots = List<Spot> where it.size <= 3

data Case {
  sources: [Shared; 3],
  first_spot: Spot,
  other_spots: Spots,
  correlation: Tenths?,
  has_table: Bool,
  has_factor: Bool,
  multiple: Figure,
  layout_seed: u32,
}

// The model counts in units of 10^-12, in which a product of two figures is whole.
const unit_places = 12

fn ten_to(exponent: Size) -> Integer { Integer.from_int(10).pow(exponent) }

fn Figure.units(self) -> Integer { ten_to(unit_places - @places).mul_int(@digits) }

fn Signed.units(self) -> Integer {
  @size.units().mul_int(if @is_negative { -1 } else { 1 })
}

fn Figure.text(self) -> Text { "{@digits}e-{@places}" }

fn Signed.text(self) -> Text { "{if @is_negative { "-" } else { "" }}{@size.text()}" }

fn Divisor.text(self) -> Text { "{@figure.digits + 1}e-{@figure.places}" }

fn Degrees.text(self) -> Text {
  if self is :finite(count) { "{Int(count) + 1}" } else { "inf" }
}

fn worked_out(units: Integer) -> Text {
  digits = units.magnitude.decimal().pad_start(unit_places + 1, '0')
  point = digits.size - unit_places
  sign = if units.sign() < 0 { "-" } else { "" }
  "{sign}{digits[..point]}.{digits[point..]}".without_trailing_zeros()
}

fn Spot.part_of_nominal(self, relative: Figure) -> Integer {
  ten_to(unit_places - relative.places - @nominal.size.places)
    .mul_int(relative.digits * @nominal.size.digits)
}

fn Spot.reading(self) -> Text { worked_out(@nominal.units().add(@error.units())) }

fn Case.spots(self) -> List<Spot> { [@first_spot] + @other_spots }

fn Case.common_lines(self) -> Text {
  var text = "guard-band {@multiple.text()}\n"
  if @correlation is some(tenths) { text.add("correlation s2 s0 {tenths}e-1\n") }
  if @has_table {
    text.add("coverage 3 3.31\ncoverage 20 2.130\ncoverage inf 2\n")
  }

  if @has_factor { text.add("factor 2.10\n") }
  text
}

fn Case.file_for(self, spot: Spot) -> Text {
  limits = match spot.limits {
    :given(below, above) => "-{below.text()} {above.text()}"
    :around(tolerance, relative) => {
      width =
        tolerance.units().add(spot.part_of_nominal(relative else Figure { digits: 0, places: 0 }))
      "{worked_out(spot.nominal.units().sub(width))} {worked_out(spot.nominal.units().add(width))}"
    }
  }

  var text = "{@common_lines()}reading {spot.reading()}\ntolerance {limits}\n"
  for at, shared in @sources {
    own = spot.own[at]
    fixed = own?.uncertainty else shared.uncertainty
    uncertainty = match own?.relative else shared.relative {
      some(relative) => worked_out(fixed.units().add(spot.part_of_nominal(relative)))
      none => fixed.text()
    }

    sensitivity = (own?.sensitivity else shared.sensitivity).text()
    degrees = (own?.degrees else shared.degrees).text()
    text.add("source s{at} uncertainty={uncertainty} sensitivity={sensitivity} dof={degrees}")
    if (own?.divisor else shared.divisor) is some(divisor) { text.add(" divisor={divisor.text()}") }
    text.add("\n")
  }

  text
}

fn shuffled_fields(labels: [Str], values: [Text?], edit rng: random.Rng) -> Text {
  var fields = List<Text>()
  for at, label in labels {
    if values[at] is some(value) { fields.push("{label}={value}") }
  }

  rng.shuffle(edit fields)
  fields.join(" ")
}

fn Own.fields(self, edit rng: random.Rng) -> Text {
  shuffled_fields(
    ["uncertainty", "relative", "divisor", "sensitivity", "dof"],
    [
      @uncertainty?.text(),
      @relative?.text(),
      @divisor?.text(),
      @sensitivity?.text(),
      @degrees?.text(),
    ],
    edit rng,
  )
}

fn Spot.fields(self, edit rng: random.Rng) -> Text {
  limits: List<Text?> = match @limits {
    :around(tolerance, relative) => [tolerance.text(), relative?.text(), none, none]
    :given(below, above) => [none, none, "-{below.text()}", above.text()]
  }

  labels = ["tolerance", "relative", "lower", "upper", "nominal", "reading"]
  shuffled_fields(labels, limits + [@nominal.text(), @reading()], edit rng)
}

// The points have the same names as the sources, so that mixing them up would show.
fn Case.file(self) -> Text {
  var rng = random.new(@layout_seed)
  var queues = List.filled(3, List<Text>())  // Each kind of line stays in order.
  queues[0] = @common_lines().lines().map(line => "{line}")
  for at, shared in @sources {
    Shared { uncertainty, relative, divisor, sensitivity, degrees } = shared
    fields = Own { uncertainty, relative, divisor, sensitivity, degrees }.fields(edit rng)
    queues[1].push("source s{at} {fields}")
  }

  for index, spot in @spots() {
    queues[2].push("point s{index} {spot.fields(edit rng)}")
    for at, own in spot.own {
      fields = (own else continue).fields(edit rng)
      if not fields.is_empty() { queues.push(["at s{index} s{at} {fields}"]) }
    }
  }

  var text = ""
  while not queues.is_empty() {
    text.add(queues[rng.below(queues.size)].remove(0) + "\n")
    queues.retain(queue => not queue.is_empty())
  }

  text
}

fn full_report(text: Str) -> Text {
  :without_points(budget) = budget_file.parse(text) else panic("this file has no points")
  report.render(budget, budget.assess())
}

const short_verdicts: List<(Text, Text)> = [
  ("PASS", "PASS"),
  ("FAIL: the reading is in tolerance", "FAIL: within the guard band"),
  ("FAIL: the reading is out of tolerance", "FAIL: out of tolerance"),
  ("VERDICT WITHHELD: some sources are", "WITHHELD: correlated, with no stated factor"),
  ("VERDICT WITHHELD: there's no coverage", "WITHHELD: no coverage factor"),
  ("VERDICT WITHHELD: the effective", "WITHHELD: below the coverage table"),
]

fn row_from(full: Str) -> List<Text> {
  [(_, verdict)] = short_verdicts.filter(pair => full.contains("\n{pair.0}"))
    else panic("a report has exactly one headline")
  summary = summary_of(full)
  [
    summary["Reading"],
    summary["Tolerance"],
    summary["Coverage factor"].cut(' ').0.replace("none", "-"),
    summary.get("Expanded uncertainty") else "-",
    summary.get("Acceptance limits") else "-",
    verdict,
  ]
}

fn last_line(verdicts: [Text]) -> Text {
  passed = verdicts.count(verdict => verdict == "PASS")
  failed = verdicts.count(verdict => verdict.starts_with("FAIL"))
  withheld = verdicts.size - passed - failed
  headline = if failed > 0 { "FAIL" } else if withheld > 0 { "VERDICT WITHHELD" } else { "PASS" }
  "{headline}: {passed} passed, {failed} failed, {withheld} withheld."
}

test "each point's report and row are those of a file of its own" (case: Case) {
  :with_points(calibration) = budget_file.parse(case.file()) else panic("this file has points")
  printed = report.render_points(calibration.points, calibration.assess())
  lines = printed.lines()
  var verdicts = List<Text>()
  for at, spot in case.spots() {
    alone = full_report(case.file_for(spot))
    budget = calibration.budget_at(calibration.points[at])
    expect report.render(budget, budget.assess()) == alone

    row = row_from(alone)
    cells = lines[at + 1].split_text("  ").map(cell => "{cell.trim()}").filter(cell => cell != "")
    expect cells == ["s{at}"] + row
    verdicts.push(row[5])
  }

  expect lines[verdicts.size + 1..] == ["", last_line(verdicts)]
}

const false_spaces = ["", "\u{a0}", "\u{2009}", "\u{202f}", "\u{3000}", "\u{200b}", ",", "#"]

test "a field that isn't a word of its own, or stands in a name's place, is refused" (case: Case) {
  false_space = false_spaces[case.layout_seed % false_spaces.size]
  lines = case.file().lines().map(line => "{line}")
  for index, line in lines {
    words = line.words().map(word => "{word}")
    for at, word in words {
      if not word.contains("=") { continue }
      rest = words[at..].join(" ")
      var slips: List<Text> = ["{words[..at].join(" ")}{false_space}{rest}"]
      if not words[at - 1].contains("=") { slips.push("{words[..at - 1].join(" ")} {rest}") }
      for slip in slips {
        text = (lines[..index] + [slip] + lines[index + 1..]).join("\n")
        expect budget_file.parse(text) fails budget_file.Mistake { .. }
      }
    }
  }
}

test "a damaged file with points is refused or reported, and never crashes" (
  case: Case,
  position: u16,
  pick: u8,
) {
  file = budget_file.parse(damaged(case.file(), position, pick)) catch _ { return }
  :with_points(calibration) = file else panic("damage can't add both a reading and a tolerance")
  assessments = calibration.assess() catch _ { return }
  expect report.render_points(calibration.points, assessments).contains("\nPASS")
    == assessments.all(assessment => assessment.passes())
}
