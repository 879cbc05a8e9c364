// Runs the real main on a simulated machine. The tests that use these helpers are in command/, with
// a file for each subject.
import server/scenarios { CommandResult, run_command, start_command }

pub fn expect_run(arguments: Str, wanted: CommandResult) {
  scenarios.run(main, autostart: false, () => { expect run_command(arguments) == wanted })
}

pub fn expect_output(arguments: Str, lines: Str) {
  expect_run(arguments, CommandResult { stdout: "{lines}\n" })
}

pub fn expect_refusal(arguments: Str, message: Str) {
  expect_run(arguments, CommandResult { exit_code: 2, stderr: "datecalc: {message}\n" })
}

pub fn help_text() -> Text {
  var help = ""
  scenarios.run(main, autostart: false, () => { help = run_command("--help").stdout })
  help
}

test "if the output can't be written, it exits with 3, whatever the answer was" with scenarios {
  arguments = each("2027-01-31 + 1 month", "'? in 2027 + 1 month = 2027-03-30'")
  scenarios.run(main, autostart: false, () => {
    process = start_command(arguments)
    process.close_output()
    expect process.wait_for_exit(1s) == 3
    expect process.stderr() == "datecalc: the output was lost: \"standard output\": it's closed\n"
  })
}
