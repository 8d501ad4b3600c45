// Compares the path from a file's text to its verdict with a model of the spec. The model counts in
// tenths, in plain integers, and shares no code with the program.
import ./budget_file
import ./report

type Tenths = Int where 0 <= it <= 9
type Sensitivity = Int where -3 <= it <= 3
type Degrees = Int where 0 <= it <= 6  // 0 stands for infinity.
type Coefficient = Int where -10 <= it <= 10
type Multiple = Int where 0 <= it <= 15

data Input { tenths: Tenths, sensitivity: Sensitivity, degrees: Degrees }

data Case {
  inputs: [Input; 3],
  coefficients: [Coefficient; 3]?,  // In tenths, in the order of `pairs`.
  multiple: Multiple,
  states_factor: Bool,
}

type Outcome = pass | no_pass | withheld | rejected

const pairs = [(0, 1), (0, 2), (1, 2)]
const table_rows = [(2, 43), (3, 32), (5, 26), (10, 22), (50, 21)]
const infinite_factor = 20
const stated_factor = 30
const limit = 100

fn Case.file(self, reading: Int) -> Text {
  var text = "reading {reading}e-1\ntolerance -{limit}e-1 {limit}e-1\nguard-band {@multiple}e-1\n"
  for at, input in @inputs {
    degrees = if input.degrees == 0 { "inf" } else { "{input.degrees}" }
    text.add("source s{at} uncertainty=0.{input.tenths} sensitivity={input.sensitivity} ")
    text.add("dof={degrees}\n")
  }

  if @coefficients is some(coefficients) {
    for at, pair in pairs {
      text.add("correlation s{pair.1} s{pair.0} {coefficients[at]}e-1\n")
    }
  }

  for (degrees, factor) in table_rows { text.add("coverage {degrees} {factor}e-1\n") }
  text.add("coverage inf {infinite_factor}e-1\n")
  if @states_factor { text.add("factor {stated_factor}e-1\n") }
  text
}

// Returns the factor in tenths. Every finite count of degrees of freedom divides 60.
fn table_factor(inputs: [Input]) -> Int? {
  var variance = 0, sixtieths = 0
  for input in inputs {
    contribution: Int = input.tenths * input.sensitivity
    variance += contribution.pow(2)
    if input.degrees > 0 { sixtieths += contribution.pow(4) * 60 / input.degrees }
  }

  if sixtieths == 0 { return infinite_factor }
  effective = variance * variance * 60 / sixtieths
  table_rows.last_where(row => row.0 <= effective).map(row => row.1)
}

fn Case.expected(self, reading: Int) -> Outcome {
  [ab, ac, bc] = (@coefficients else [0, 0, 0])
  determinant = 1000 + 2 * ab * ac * bc - 10 * (ab * ab + ac * ac + bc * bc)
  if determinant < 0 { return :rejected }

  matrix: [[Int; 3]; 3] = [[10, ab, ac], [ab, 10, bc], [ac, bc, 10]]
  var thousandths = 0
  for i, a in @inputs {
    for j, b in @inputs {
      thousandths += matrix[i][j] * a.tenths * a.sensitivity * b.tenths * b.sensitivity
    }
  }

  stated: Int? = if @states_factor { stated_factor } else { none }
  is_independent = ab == 0 and ac == 0 and bc == 0
  factor = (if is_independent { table_factor(@inputs) } else { stated }) else return :withheld

  // Both sides are in units of 10^-7.
  margin = limit - reading.abs()
  band_squared = (@multiple * factor).pow(2) * thousandths
  if margin >= 0 and margin * margin * 100_000 >= band_squared { :pass } else { :no_pass }
}

fn actual(text: Str) -> Outcome {
  budget = budget_file.parse(text) catch e { panic("the model's files are well formed") }
  assessment = budget.assess() catch _ { return :rejected }
  if assessment.decision is none { return :withheld }
  if assessment.passes() { :pass } else { :no_pass }
}

test "the verdict is the model's, on both sides of every edge" (case: Case) {
  for reading in -limit - 1..=limit + 1 {
    expected = case.expected(reading)
    is_edge = expected != case.expected(reading - 1) or expected != case.expected(reading + 1)
    if is_edge or reading == 0 { expect actual(case.file(reading)) == expected }
  }
}

const damage: [u8] = "0-.e# \n=x"

test "a damaged file is refused or reported, and never crashes" (
  case: Case,
  position: u16,
  pick: u8,
) {
  var bytes = case.file(0).into_bytes()
  at = Int(position) % bytes.size
  if damage.get(pick % 10) is some(byte) { bytes[at] = byte } else { bytes.truncate(at) }
  budget = budget_file.parse(bytes) catch _ { return }
  assessment = budget.assess() catch _ { return }
  expect report.render(budget, assessment).contains("\nPASS") == assessment.passes()
}
