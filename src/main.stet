import cli
import io
import system
import ./budget { Budget, ImpossibleCorrelations }
import ./budget_file { File, Mistake }
import ./calibration { Calibration, Outcome, outcome_of, overall_outcome }
import ./report

// Combines a calibration's sources of uncertainty, and decides whether the instrument passes.
//
// FILE, or - for standard input, has these lines. A comment begins with #.
// reading VALUE
// tolerance LOWER UPPER
// guard-band MULTIPLE                            of the expanded uncertainty
// source NAME uncertainty=U sensitivity=C dof=N  one or more; N may be inf
// source NAME ... divisor=D                      divides U by D, such as a certificate's k
// correlation NAME NAME COEFFICIENT              for each correlated pair
// coverage DOF FACTOR                            for each row of the lab's table
// factor FACTOR                                  needed if sources are correlated
//
// A file with several test points has these, and no reading or tolerance line.
// point NAME nominal=N reading=R tolerance=T      limits of N - T and N + T
// point NAME ... tolerance=T relative=P           adds P x |N| to T
// point NAME nominal=N reading=R lower=L upper=U  the limits themselves
// source NAME ... relative=P                      adds P x |N| to U at each point, before dividing
// at POINT SOURCE FIELD...                        replaces fields, such as divisor=, at that point
//
// Exits with 0 for a pass, 1 for a failure, 2 for an error and 3 if the verdict is withheld.
data Options {
  file: cli.FileOrDash,
  point: cli.AnyText?,  // give this point's full report and exit code
}

Options is cli.Cli { file as "FILE", point as "--point NAME" }

const exit_pass: u8 = 0
const exit_fail: u8 = 1
const exit_error: u8 = 2
const exit_withheld: u8 = 3

fn exit_code(outcome: Outcome) -> u8 {
  claim result == match outcome {
    :passed => 0
    :failed => 1
    :withheld => 3
  }

  match outcome {
    :passed => exit_pass
    :failed => exit_fail
    :withheld => exit_withheld
  }
}

fn run(file: cli.FileOrDash, point_name: Text?) -> u8 {
  // What's printed and the exit code both come from the file that was read.
  claim if succeeds {
    any io.Reader.read_all(_, _) returned contents {
      budget_file.parse(contents) returns parsed
        and judge(parsed, point_name) returns judgment
        and io.printed() == judgment.report
        and result == exit_code(judgment.outcome)
    }
  }

  judgment = judge(budget_file.parse(io.reader_or_stdin(file.path()).read_all()), point_name)
  io.write_stdout(judgment.report)
  exit_code(judgment.outcome)
}

data Judgment { report: Text, outcome: Outcome }

data UnknownPoint { name: Text }

fn judge(file: File, point_name: Text?) -> Judgment {
  claim if succeeds {
    match (file, point_name) {
      (:without_points(budget), none) => judge_budget(budget) returns whole and result == whole
      (:with_points(calibration), none) => judge_points(calibration) returns all and result == all
      (:with_points(calibration), some(name)) => any point in calibration.points {
        point.name == name
          and judge_budget(calibration.budget_at(point)) returns alone
          and result == alone
      }
      (:without_points(_), some(_)) => false
    }
  }

  match (file, point_name) {
    (:without_points(budget), none) => judge_budget(budget)
    (:with_points(calibration), none) => judge_points(calibration)
    (:with_points(calibration), some(name)) => {
      point = calibration.points.first_where(each => each.name == name)
        else fail UnknownPoint { name }
      judge_budget(calibration.budget_at(point))
    }
    (:without_points(_), some(name)) => fail UnknownPoint { name }
  }
}

fn judge_budget(budget: Budget) -> Judgment {
  claim if succeeds {
    budget.assess() returns assessment
      and result.report == report.render(budget, assessment)
      and result.outcome == outcome_of(assessment)
  }

  assessment = budget.assess()
  Judgment { report: report.render(budget, assessment), outcome: outcome_of(assessment) }
}

fn judge_points(calibration: Calibration) -> Judgment {
  claim if succeeds {
    calibration.assess() returns assessments
      and result.report == report.render_points(calibration.points, assessments)
      and result.outcome == overall_outcome(assessments)
  }

  // The harm: passing an instrument, when one of its points wouldn't pass by itself.
  claim if succeeds and result.outcome is :passed {
    every point in calibration.points {
      if calibration.budget_at(point) returns budget and budget.assess() returns alone {
        alone.passes()
      }
    }
  }

  assessments = calibration.assess()
  Judgment {
    report: report.render_points(calibration.points, assessments),
    outcome: overall_outcome(assessments),
  }
}

fn main() -> u8 {
  claim every run(_, _) returned code { result == code }
  claim if run failed _ { result == 2 }
  claim run called or cli.report called

  options = cli.read<Options>("calbudget", reject_repeats: true) catch e { return cli.report(e) }
  run(options.file, options.point?.text()) catch e {
    message = match e {
      io.Error(error) => "{error}"
      Mistake(mistake) => if mistake.line is some(line) {
        "line {line}: {mistake.message}"
      } else {
        mistake.message
      }
      UnknownPoint(unknown) => "no point is named '{unknown.name}'"
      ImpossibleCorrelations(impossible) => impossible_text(impossible.source_names)
    }

    io.report(exit_error, "calbudget: {system.unquoted_line(message)}")
  }
}

fn impossible_text(names: [Text]) -> Text {
  "the correlations among {names.join(", ")} are impossible: some combination of these sources "
    + "would have a negative variance (a pair that isn't listed counts as 0)"
}
