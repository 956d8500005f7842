// Runs the real main on a simulated machine, for main.tests and the tests in this folder.
import server/scenarios { CommandResult, run_command }
import ../main
import ./samples { one_element_rules }

// Asks for breakdowns, from files named rules and marks.
pub fn expect_run(rulebook_bytes: [u8], marks_bytes: [u8], expected: CommandResult) {
  scenarios.run(
    main.main,
    autostart: false,
    files: [("rules", rulebook_bytes), ("marks", marks_bytes)],
    () => { expect run_command("rules marks") == expected },
  )
}

pub fn refusal(message: Str) -> CommandResult {
  CommandResult { exit_code: 2, stderr: "panelscore: {message}\n" }
}

// Each segment is the text of a rulebook and of its marks, in files named rules1, marks1 and so on.
pub fn expect_standings(segments: [(Text, Text)], expected: CommandResult) {
  scenarios.run(main.main, autostart: false, () => {
    var command = "--standings"
    for at, (rulebook_text, marks_text) in segments {
      scenarios.write_file("rules{at + 1}", rulebook_text)
      scenarios.write_file("marks{at + 1}", marks_text)
      command.add(" rules{at + 1} marks{at + 1}")
    }

    expect run_command(command) == expected
  })
}

// Breakdowns and standings have to refuse these marks alike.
pub fn expect_refused_marks(marks_text: Str, message: Str) {
  expect_run(one_element_rules, marks_text, refusal("marks:{message}"))
  expect_standings([(one_element_rules, marks_text)], refusal("marks1:{message}"))
}
