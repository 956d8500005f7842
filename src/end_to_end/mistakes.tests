// How a mistake in a rulebook or a marks file is refused.
import server/scenarios { run_command }
import ../main
import ./runs { expect_run, refusal }
import ./samples {
  ada_breakdown, checked_rules, one_component_rules, one_element_rules, realistic_rules, skater,
  untrimmed_rules,
}

test "a mistake in the rulebook names that file" with scenarios {
  expect_run("drop lowest: 1", "", refusal("rules: there's no line such as 'drop highest: 1'"))
}

test "a rule can't be stated twice, even if both lines agree" with scenarios {
  expect_run(
    "{one_element_rules}round total: floor\nround total: floor\n",
    "competitor: Ada\nelement A: 9\n",
    refusal("rules:5: 'round total' is stated twice"),
  )
}

test "a range that runs backward is refused in the rulebook" with scenarios {
  expect_run(
    "{realistic_rules}range element: 5 to -5\n",
    "competitor: Ada\ncomponent Skills: 7 7 8 8 8\n",
    refusal("rules:7: the lower end, '5', is above the upper end, '-5'"),
  )
}

test "a tie-break and a cut are checked even for breakdowns" with scenarios {
  expect_run(
    "{untrimmed_rules}advance: 0\n",
    skater("Bo", "0", "7"),
    refusal("rules:5: '0' isn't a whole number from 1"),
  )
}

test "a mistake in the marks is located, and no scores are printed" with scenarios {
  expect_run(
    one_component_rules,
    "competitor: Ada\ncomponent Style: 9 7 8\ncompetitor: Bo\ncomponent Style: 9 7 8,5",
    refusal("marks:4: '8,5' isn't a number such as 3, -0.25 or 2/3"),
  )
}

test "seven and a half, typed as 7 1/2, isn't scored as two marks" with scenarios {
  expect_run(
    realistic_rules,
    "competitor: Ada\nelement 3Lz: 1 2 2\ncomponent Skills: 7 1/2 7 1/2 8 7 8\n",
    refusal("marks:3: '7 1/2' could be one mark or two; write 7.5 for one, or 7 +1/2 for two"),
  )
}

test "a mark that's out of range is refused, even if it would be dropped" with scenarios {
  expect_run(
    checked_rules,
    "competitor: Ada\ncomponent Skills: 7 7 8 8 8\ncompetitor: Bo\ncomponent Skills: 7 7 85 8 8\n",
    refusal("marks:4: '85' is outside the component range, '0 to 10 step 0.25'"),
  )
}

test "a mark that's left out is noticed" with scenarios {
  expect_run(
    checked_rules,
    "competitor: Ada\nelement 3Lz: 1 2 2 1\ncomponent Skills: 7 7 8 8 8\n",
    refusal("marks:2: this line has 4 entries, but the rulebook has 5 judges"),
  )
}

test "a last line that's cut short is noticed if it breaks a rule" with scenarios {
  expect_run(
    checked_rules,
    "competitor: Ada\nelement 3Lz: 1 2 2 1 1\ncomponent Skills: 8 8.25 8.5 8.5 8.2",
    refusal("marks:3: '8.2' isn't on a step of the component range, '0 to 10 step 0.25'"),
  )
}

test "a bad line is reported with its file and line, wherever it is" with scenarios {
  var rulebook_lines: List<Str> = [
    "# rules",
    "drop lowest: 0",
    "",
    "drop highest: 0",
    "element 2A: multiplier 1",
  ]
  var marks_lines: List<Str> = ["competitor: Ada", "", "element 2A: 1", "# next", "competitor: Bo"]
  name = each("rules", "marks")
  edit damaged = if name == "rules" { rulebook_lines } else { marks_lines }
  index = each(0..=damaged.size)
  damaged.insert(
    index,
    each("element 2A 1", "elements 2A: 1", "element 2A: 1 x", ": 1", "round: 1"),
  )

  rulebook_text = rulebook_lines.join("\n")
  marks_text = marks_lines.join("\r\n")
  files = [("rules", rulebook_text.bytes), ("marks", marks_text.bytes)]
  scenarios.run(main.main, autostart: false, files: files, () => {
    outcome = run_command("rules marks")
    expect outcome.exit_code == 2 and outcome.stdout == ""
    expect outcome.stderr.starts_with("panelscore: {name}:{index + 1}: ")
  })
}

test "a file has to be UTF-8" with scenarios {
  expect_run(one_component_rules, [0xff], refusal("marks: it isn't UTF-8 text"))
}

test "a damaged file is scored or refused, and never crashes the program" (
  damages_rulebook: Bool,
  position: u16,
  new_byte: u8?,
) with scenarios {
  checks = each("", "judges: 3\nrange element: -1 to 2 step 1/2\nrange component: 0 to 10\n")
  var rulebook_bytes = concat([
    checks,
    one_component_rules,
    "element 2A: multiplier 1/3 base 3.30\nround total: floor",
  ])
  var marks_bytes = copy "competitor: Zoë\nelement 2A: -1 +2 +1/2\ncomponent Style: 7.5 8 9".bytes
  marks_bytes.extend(each("", "\ndeduction Fall: 1/2"))
  edit damaged = if damages_rulebook { rulebook_bytes } else { marks_bytes }
  index = Int(position) % damaged.size
  if new_byte is some(byte) { damaged[index] = byte } else { damaged.truncate(index) }

  files = [("rules", rulebook_bytes[..]), ("marks", marks_bytes[..])]
  scenarios.run(main.main, autostart: false, files: files, () => {
    outcome = run_command("rules marks")
    expected_code = if outcome.stdout.is_empty() {
      2
    } else if outcome.stdout.contains("Total: no score") {
      1
    } else {
      0
    }

    expect outcome.exit_code == expected_code
  })
}

test "a refusal names the invisible character that caused it" with scenarios {
  (rulebook_text, line) =
    each((one_component_rules, "component Style: 9 7 8"), (one_element_rules, "element A: 9 8"))
  expect_run(
    rulebook_text,
    "competitor: Ada\n{line}\u{200b}{each("", "\n")}",
    refusal(
      "marks:2: '8\u{200b}' isn't a number such as 3, -0.25 or 2/3"
        + " (this line has an invisible character, U+200B)"
    ),
  )
}

test "an invisible character changes no score, or is named in the refusal" with scenarios {
  (hidden, code) = each(("\u{feff}", "FEFF"), ("\u{ad}", "00AD"), ("\u{e0100}", "E0100"))
  var rulebook_text = "{one_component_rules}round total: floor"
  var marks_text = " # Group 1\n\ncompetitor : Ada\ncomponent Style: 9 7 8.0"
  edit damaged = if each(true, false) { rulebook_text } else { marks_text }
  at = each(0..=damaged.size)
  starts_line = damaged[..at].cut_last('\n') is (first, rest) and (rest else first).is_blank()
  damaged.insert(at, hidden)

  files = [("rules", rulebook_text.bytes), ("marks", marks_text.bytes)]
  scenarios.run(main.main, autostart: false, files: files, () => {
    outcome = run_command("rules marks")
    if starts_line or outcome.exit_code == 0 {
      expect outcome.exit_code == 0
      expect outcome.stdout.replace(hidden, "").words().list() == ada_breakdown.words().list()
    } else {
      expect outcome.exit_code == 2 and outcome.stdout == ""
      expect outcome.stderr.ends_with(" (this line has an invisible character, U+{code})\n")
    }
  })
}
