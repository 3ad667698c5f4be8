// Runs the real main on a simulated machine.
import server/scenarios { CommandResult, run_command }
import ./examples { example }
import ./main

// The machine has the example in plan.json.
pub fn with_tool(scene: fn()) {
  scenarios.run(main.main, autostart: false, files: [("plan.json", example.utf8_lossy())], scene)
}

pub fn expect_report(source: [u8], report: [u8]) {
  with_tool(() => {
    expect run_command("-", input: source) == CommandResult { stdout: report.utf8_lossy() }
  })
}

pub fn expect_refusal(source: [u8], message: Str) {
  with_tool(() => {
    expect run_command("-", input: source)
      == CommandResult { exit_code: 1, stderr: "jackpot: {message}\n" }
  })
}
