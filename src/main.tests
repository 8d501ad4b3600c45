// Runs the real main on a simulated machine, for the tests in end_to_end/.
import server/scenarios { CommandResult, run_command }

pub fn with_tool(scene: fn()) { scenarios.run(main, autostart: false, scene) }

pub fn run_on(input: Str) -> CommandResult { run_command("-", input: input) }

pub fn expect_report(input: Str, exit_code: Int, parts: [Str]) {
  expect_outcome(run_on(input), exit_code, parts)
}

pub fn expect_outcome(outcome: CommandResult, exit_code: Int, parts: [Str]) {
  expect outcome.exit_code == exit_code and outcome.stderr == ""
  for part in parts { expect outcome.stdout.contains(part) }
}

pub fn refusal(message: Str) -> CommandResult {
  CommandResult { exit_code: 2, stderr: "calbudget: {message}\n" }
}
