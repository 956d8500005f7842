// These tests run the real main on a simulated machine.
import server/scenarios { CommandResult, run_command }
import ./end_to_end/runs { expect_run, refusal }
import ./end_to_end/samples {
  ada_breakdown, checked_rules, one_component_rules, realistic_rules, skater, untrimmed_rules,
}

test "a competitor is scored" with scenarios {
  expect_run(one_component_rules, "competitor: Ada\ncomponent Style: 9 7 8", CommandResult {
    stdout: ada_breakdown,
  })
}

test "one competitor's short panel doesn't hold up the next" with scenarios {
  bo_breakdown = """
    Bo
      Item                Marks (dropped)  Mean  Multiplier  Product  Base     Score
      Style               9                                                 no score
      Component subtotal                                                    no score
      No score for component Style: it has 1 mark, and needs 3 to leave one after dropping the 1 lowest and 1 highest.
      Total: no score

    """
  expect_run(
    one_component_rules,
    "competitor: Bo\ncomponent Style: 9\ncompetitor: Ada\ncomponent Style: 9 7 8",
    CommandResult {
      exit_code: 1,
      stdout: "{bo_breakdown}\n{ada_breakdown}",
      stderr: "panelscore: 1 competitor has no total\n",
    },
  )
}

test "a mistake in the marks is located, and no scores are printed" with scenarios {
  expect_run(
    one_component_rules,
    "competitor: Ada\ncomponent Style: 9 7 8\ncompetitor: Bo\ncomponent Style: 9 7 8,5",
    refusal("marks:4: '8,5' isn't a number such as 3, -0.25 or 2/3"),
  )
}

test "a mistake in the rulebook names that file" with scenarios {
  expect_run("drop lowest: 1", "", refusal("rules: there's no line such as 'drop highest: 1'"))
}

test "a bad line is reported with its file and line, wherever it is" with scenarios {
  var rulebook_lines: List<Str> = [
    "# rules",
    "drop lowest: 0",
    "",
    "drop highest: 0",
    "element 2A: multiplier 1",
  ]
  var marks_lines: List<Str> = ["competitor: Ada", "", "element 2A: 1", "# next", "competitor: Bo"]
  name = each("rules", "marks")
  edit damaged = if name == "rules" { rulebook_lines } else { marks_lines }
  index = each(0..=damaged.size)
  damaged.insert(
    index,
    each("element 2A 1", "elements 2A: 1", "element 2A: 1 x", ": 1", "round: 1"),
  )

  rulebook_text = rulebook_lines.join("\n")
  marks_text = marks_lines.join("\r\n")
  files = [("rules", rulebook_text.bytes), ("marks", marks_text.bytes)]
  scenarios.run(main, autostart: false, files: files, () => {
    outcome = run_command("rules marks")
    expect outcome.exit_code == 2 and outcome.stdout == ""
    expect outcome.stderr.starts_with("panelscore: {name}:{index + 1}: ")
  })
}

test "a file has to be UTF-8" with scenarios {
  expect_run(one_component_rules, [0xff], refusal("marks: it isn't UTF-8 text"))
}

test "a missing file or operand is refused" with scenarios {
  scenarios.run(main, autostart: false, files: [("rules", one_component_rules)], () => {
    expect run_command("rules marks") == refusal("marks: no such file or folder")
    expect run_command("rules").exit_code == 2
  })
}

test "help is printed on request" with scenarios {
  scenarios.run(main, autostart: false, () => {
    expect run_command(each("--help", "-h")) == CommandResult {
      stdout: """
        usage: panelscore RULEBOOK MARKS
               panelscore --standings RULEBOOK MARKS [RULEBOOK MARKS]...
        Prints each competitor's breakdown and total, from the trimmed means of the judges' marks.
          RULEBOOK     the trimming, multipliers, base values and rounding, and any tie-break or cut
          MARKS        each competitor's marks
          --standings  print ranks and places instead, with a pair of files for each segment in order
          -h, --help

        """,
    }
  })
}

test "a damaged file is scored or refused, and never crashes the program" (
  damages_rulebook: Bool,
  position: u16,
  new_byte: u8?,
) with scenarios {
  checks = each("", "judges: 3\nrange element: -1 to 2 step 1/2\nrange component: 0 to 10\n")
  var rulebook_bytes = concat([
    checks,
    one_component_rules,
    "element 2A: multiplier 1/3 base 3.30\nround total: floor",
  ])
  var marks_bytes = copy "competitor: Zoë\nelement 2A: -1 +2 +1/2\ncomponent Style: 7.5 8 9".bytes
  marks_bytes.extend(each("", "\ndeduction Fall: 1/2"))
  edit damaged = if damages_rulebook { rulebook_bytes } else { marks_bytes }
  index = Int(position) % damaged.size
  if new_byte is some(byte) { damaged[index] = byte } else { damaged.truncate(index) }

  files = [("rules", rulebook_bytes[..]), ("marks", marks_bytes[..])]
  scenarios.run(main, autostart: false, files: files, () => {
    outcome = run_command("rules marks")
    expected_code = if outcome.stdout.is_empty() {
      2
    } else if outcome.stdout.contains("Total: no score") {
      1
    } else {
      0
    }

    expect outcome.exit_code == expected_code
  })
}

// Some Windows programs begin each file with a byte-order mark.
test "files of marks can be joined end to end" with scenarios {
  bo = "\u{feff}{each("", "# Group 2\n")}competitor: Bo\ncomponent Style: 9 7 8\n"
  expect_run(
    one_component_rules,
    "\u{feff}competitor: Ada\ncomponent Style: 9 7 8\n{bo}",
    CommandResult { stdout: "{ada_breakdown}\n{ada_breakdown.replace("Ada", "Bo")}" },
  )
}

test "a refusal names the invisible character that caused it" with scenarios {
  expect_run(
    one_component_rules,
    "competitor: Ada\ncomponent Style: 9 7 8\u{200b}",
    refusal(
      "marks:2: '8\u{200b}' isn't a number such as 3, -0.25 or 2/3"
        + " (this line has an invisible character, U+200B)"
    ),
  )
}

test "an invisible character changes no score, or is named in the refusal" with scenarios {
  (hidden, code) = each(("\u{feff}", "FEFF"), ("\u{ad}", "00AD"), ("\u{e0100}", "E0100"))
  var rulebook_text = "{one_component_rules}round total: floor"
  var marks_text = " # Group 1\n\ncompetitor : Ada\ncomponent Style: 9 7 8.0"
  edit damaged = if each(true, false) { rulebook_text } else { marks_text }
  at = each(0..=damaged.size)
  starts_line = damaged[..at].cut_last('\n') is (first, rest) and (rest else first).is_blank()
  damaged.insert(at, hidden)

  files = [("rules", rulebook_text.bytes), ("marks", marks_text.bytes)]
  scenarios.run(main, autostart: false, files: files, () => {
    outcome = run_command("rules marks")
    if starts_line or outcome.exit_code == 0 {
      expect outcome.exit_code == 0
      expect outcome.stdout.replace(hidden, "").words().list() == ada_breakdown.words().list()
    } else {
      expect outcome.exit_code == 2 and outcome.stdout == ""
      expect outcome.stderr.ends_with(" (this line has an invisible character, U+{code})\n")
    }
  })
}

test "a fraction that can't be part of a mixed number is a mark" with scenarios {
  expect_run(
    realistic_rules,
    "competitor: Ada\nelement 3Lz: 1/2 1/2 1 -1/2 1.0 1/2\ncomponent Skills: 7 +1/2 7 15/2 8\n",
    CommandResult {
      stdout: """
        Ada
          Item                Marks (dropped)                   Mean  Multiplier          Product  Base  Score
          3Lz                 (-0.5) 0.5 0.5 0.5 1 (1)         0.625        0.59  0.36875 -> 0.37  5.90   6.27
          Element subtotal                                                                                6.27
          Skills              (0.5) 7 7 7.5 (8)         43/6 -> 7.17        2.00            14.34        14.34
          Component subtotal                                                                             14.34
          Total: 20.61

        """,
    },
  )
}

test "seven and a half, typed as 7 1/2, isn't scored as two marks" with scenarios {
  expect_run(
    realistic_rules,
    "competitor: Ada\nelement 3Lz: 1 2 2\ncomponent Skills: 7 1/2 7 1/2 8 7 8\n",
    refusal("marks:3: '7 1/2' could be one mark or two; write 7.5 for one, or 7 +1/2 for two"),
  )
}

test "dashes are no marks, and a short panel costs only its own competitor" with scenarios {
  marks_text = """
    competitor: Ada
    element 3Lz: -5 - 5 -1 -2
    component Skills: 10 0 7.25 15/2 8.00

    competitor: Bo
    element 3Lz: - 1 - 2 -
    component Skills: 7 7 - 7.5 7.25

    """
  expect_run(checked_rules, marks_text, CommandResult {
    exit_code: 1,
    stdout: """
      Ada
        Item                Marks (dropped)               Mean  Multiplier          Product  Base  Score
        3Lz                 (-5) -2 -1 (5)               -1.50        0.59  -0.885 -> -0.89  5.90   5.01
        Element subtotal                                                                            5.01
        Skills              (0) 7.25 7.5 8 (10)  91/12 -> 7.58        2.00            15.16        15.16
        Component subtotal                                                                         15.16
        Total: 20.17

      Bo
        Item                Marks (dropped)            Mean  Multiplier  Product  Base     Score
        3Lz                 1 2                                                         no score
        Element subtotal                                                                no score
        Skills              (7) 7 7.25 (7.5)  7.125 -> 7.13        2.00    14.26           14.26
        Component subtotal                                                                 14.26
        No score for element 3Lz: it has 2 marks, and needs 3 to leave one after dropping the 1 lowest and 1 highest.
        Total: no score

      """,
    stderr: "panelscore: 1 competitor has no total\n",
  })
}

test "a mark that's out of range is refused, even if it would be dropped" with scenarios {
  expect_run(
    checked_rules,
    "competitor: Ada\ncomponent Skills: 7 7 8 8 8\ncompetitor: Bo\ncomponent Skills: 7 7 85 8 8\n",
    refusal("marks:4: '85' is outside the component range, '0 to 10 step 0.25'"),
  )
}

test "a mark that's left out is noticed" with scenarios {
  expect_run(
    checked_rules,
    "competitor: Ada\nelement 3Lz: 1 2 2 1\ncomponent Skills: 7 7 8 8 8\n",
    refusal("marks:2: this line has 4 entries, but the rulebook has 5 judges"),
  )
}

test "a last line that's cut short is noticed if it breaks a rule" with scenarios {
  expect_run(
    checked_rules,
    "competitor: Ada\nelement 3Lz: 1 2 2 1 1\ncomponent Skills: 8 8.25 8.5 8.5 8.2",
    refusal("marks:3: '8.2' isn't on a step of the component range, '0 to 10 step 0.25'"),
  )
}

test "steps count from the lower end, and a range is only for its own kind" with scenarios {
  expect_run(
    "{realistic_rules}range component: 1/2 to 10 step 1/3\n",
    "competitor: Ada\nelement 3Lz: 20 20 20\ncomponent Skills: 0.5 5/6 1.5 59/6\n",
    CommandResult {
      stdout: """
        Ada
          Item                Marks (dropped)              Mean  Multiplier  Product  Base  Score
          3Lz                 (20) 20 (20)                20.00        0.59    11.80  5.90  17.70
          Element subtotal                                                                  17.70
          Skills              (0.5) 5/6 1.5 (59/6)  7/6 -> 1.17        2.00     2.34         2.34
          Component subtotal                                                                 2.34
          Total: 20.04

        """,
    },
  )
}

test "a range that runs backward is refused in the rulebook" with scenarios {
  expect_run(
    "{realistic_rules}range element: 5 to -5\n",
    "competitor: Ada\ncomponent Skills: 7 7 8 8 8\n",
    refusal("rules:7: the lower end, '5', is above the upper end, '-5'"),
  )
}

test "a tie-break and a cut change no breakdown" with scenarios {
  expect_run(
    "{untrimmed_rules}tie-break: element\nadvance: 1\n",
    skater("Bo", "0", "7") + skater("Ada", "1", "8"),
    CommandResult {
      stdout: """
        Bo
          Item                Marks (dropped)  Mean  Multiplier  Product  Base  Score
          2A                  0                0.00        1.00     0.00  3.00   3.00
          Element subtotal                                                       3.00
          Skills              7                7.00        1.00     7.00         7.00
          Component subtotal                                                     7.00
          Total: 10.00

        Ada
          Item                Marks (dropped)  Mean  Multiplier  Product  Base  Score
          2A                  1                1.00        1.00     1.00  3.00   4.00
          Element subtotal                                                       4.00
          Skills              8                8.00        1.00     8.00         8.00
          Component subtotal                                                     8.00
          Total: 12.00

        """,
    },
  )
}

test "a tie-break and a cut are checked even for breakdowns" with scenarios {
  expect_run(
    "{untrimmed_rules}advance: 0\n",
    skater("Bo", "0", "7"),
    refusal("rules:5: '0' isn't a whole number from 1"),
  )
}

test "breakdowns take one pair of files, and standings one pair or more" with scenarios {
  (command, message) = each(
    ("", "too few arguments for RULEBOOK MARKS: expected 2"),
    ("rules", "too few arguments for RULEBOOK MARKS: expected 2"),
    ("rules marks rules marks", "too many arguments for RULEBOOK MARKS: expected 2"),
    (
      "rules -",
      "RULEBOOK MARKS: - isn't accepted in place of a file. For a file with that name, write ./-",
    ),
    ("--standings", "--standings needs RULEBOOK MARKS for each segment"),
    ("--standings rules", "--standings needs RULEBOOK MARKS for each segment"),
    ("--standings rules marks rules", "--standings needs RULEBOOK MARKS for each segment"),
  )
  scenarios.run(main, autostart: false, () => {
    expect run_command(command) == refusal("{message} (see --help)")
  })
}

fn named_twice(marks_file: Str) -> CommandResult {
  refusal("the marks file '{marks_file}' is named for two segments (see --help)")
}

test "one marks file isn't counted as two segments" with scenarios {
  scenarios.run(main, autostart: false, () => {
    for name in ["rules", "final"] { scenarios.write_file(name, untrimmed_rules) }
    scenarios.write_file("short", skater("Ada", "0", "6") + skater("Bo", "0", "2"))
    scenarios.write_file("free", skater("Ada", "0", "7") + skater("Bo", "0", "17"))
    later = each("rules short", "rules free final short")
    expect run_command("--standings rules short {later}") == named_twice("short")
  })
}

type FileName = a | b | c | d
type Pairs = List<(FileName, FileName)> where 1 <= it.size <= 5

// None of the files exists, so a run that reads one says so.
test "a command is refused before any file is read, exactly when it repeats a marks file" (
  pairs: Pairs,
) with scenarios {
  operands = pairs.map(((rulebook_file, marks_file)) => "{rulebook_file.name} {marks_file.name}")
  repeated = FileName.all.filter(name => pairs.count(pair => pair.1 == name) > 1)
  scenarios.run(main, autostart: false, () => {
    outcome = run_command("--standings {operands.join(" ")}")
    if repeated.is_empty() {
      expect outcome == refusal("{pairs[0].0.name}: no such file or folder")
    } else {
      expect repeated.any(name => outcome == named_twice(name.name))
    }
  })
}

test "only names that are typed alike are the same marks file" with scenarios {
  scenarios.run(main, autostart: false, files: [("rules", untrimmed_rules)], () => {
    for name in ["short", "Short"] { scenarios.write_file(name, skater("Ada", "0", "6")) }
    expect run_command("--standings rules short rules {each("./short", "Short")}")
      == CommandResult {
        stdout: """
          Place  Competitor  Score 1  Rank 1  Score 2  Rank 2  Total  Note
          1      Ada            9.00       1     9.00       1  18.00

          """,
      }
  })
}
