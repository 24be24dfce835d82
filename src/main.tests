// Runs the real main on a simulated machine. The tests here are of its failures and exit codes, and
// end_to_end/ has a file of tests for each part of the report.
import server/scenarios { CommandResult, run_command, start_command }
import ./end_to_end/samples { one_day, pea }

pub fn run_on(files: [(Str, [u8])], arguments: Str, input: [u8] = []) -> CommandResult {
  var outcome = CommandResult {}
  scenarios.run(main, autostart: false, files: files, () => {
    outcome = run_command(arguments, input)
  })

  outcome
}

// The log is on standard input too.
pub fn warmth(plan_text: [u8], log: [u8], arguments: Str = "plan log") -> CommandResult {
  run_on([("plan", plan_text), ("log", log)], arguments, input: log)
}

pub fn refused(message: Str) -> CommandResult {
  CommandResult { exit_code: 1, stderr: "warmth: {message}\n" }
}

test "each kind of failure has its exit code" with scenarios {
  expect warmth(pea + "oops", one_day) == refused("plan:6: expected 'key: value'")
  expect warmth(pea, "time,light") == refused("there are no readings")
  expect warmth(pea, [0xb0]) == refused("log:1: this isn't UTF-8 text")
  expect warmth(pea, one_day, "plan x")
    == CommandResult { exit_code: 2, stderr: "warmth: x: no such file or folder\n" }
  expect warmth(pea, one_day, "plan").exit_code == 2
}

test "a degree sign in Latin-1 is refused with its line" with scenarios {
  log = concat(["time,temperature\n2026-03-01 00:00,5C\n2026-03-01 01:00,5", [0xb0], "C\n"])
  expect warmth(pea, log) == refused("log:3: this isn't UTF-8 text")
}

test "whatever byte spoils a value in either file, it's a mistake on that line" (byte: u8)
    with scenarios {
  (file, text) = each(("plan", pea), ("log", one_day))
  lines = text.lines()
  line = each(3..=5)  // In both files, these lines end in a value that an x can't follow.
  spoiled = concat([lines[..line].join("\n"), "x", [byte], "\n", lines[line..].join("\n")])

  outcome = if file == "plan" { warmth(spoiled, one_day) } else { warmth(pea, spoiled) }
  expect outcome.exit_code == 1 and outcome.stdout == ""
  expect outcome.stderr.starts_with("warmth: {file}:{line}: ")
}

test "a reader that goes away ends the tool with 141" with scenarios {
  scenarios.run(main, autostart: false, files: [("plan", pea), ("log", one_day)], () => {
    process = start_command("plan log")
    process.close_output()
    expect process.wait_for_exit(1m) == 141
  })
}
