// Tests of the command line. Those of what's in the files are in end_to_end/.
import server/scenarios { CommandResult, run_command }
import ./end_to_end/runs { refusal }
import ./end_to_end/samples { one_component_rules, skater, untrimmed_rules }

test "help is printed on request" with scenarios {
  scenarios.run(main, autostart: false, () => {
    expect run_command(each("--help", "-h")) == CommandResult {
      stdout: """
        usage: panelscore RULEBOOK MARKS
               panelscore --standings RULEBOOK MARKS [RULEBOOK MARKS]...
        Prints each competitor's breakdown and total, from the trimmed means of the judges' marks.
          RULEBOOK     the trimming, multipliers, base values and rounding, and any tie-break or cut
          MARKS        each competitor's marks
          --standings  print ranks and places instead, with a pair of files for each segment in order
          -h, --help

        """,
    }
  })
}

test "breakdowns take one pair of files, and standings one pair or more" with scenarios {
  (command, message) = each(
    ("", "too few arguments for RULEBOOK MARKS: expected 2"),
    ("rules", "too few arguments for RULEBOOK MARKS: expected 2"),
    ("rules marks rules marks", "too many arguments for RULEBOOK MARKS: expected 2"),
    (
      "rules -",
      "RULEBOOK MARKS: - isn't accepted in place of a file. For a file with that name, write ./-",
    ),
    ("--standings", "--standings needs RULEBOOK MARKS for each segment"),
    ("--standings rules", "--standings needs RULEBOOK MARKS for each segment"),
    ("--standings rules marks rules", "--standings needs RULEBOOK MARKS for each segment"),
  )
  scenarios.run(main, autostart: false, () => {
    expect run_command(command) == refusal("{message} (see --help)")
  })
}

test "a missing file or operand is refused" with scenarios {
  scenarios.run(main, autostart: false, files: [("rules", one_component_rules)], () => {
    expect run_command("rules marks") == refusal("marks: no such file or folder")
    expect run_command("rules").exit_code == 2
  })
}

fn named_twice(marks_file: Str) -> CommandResult {
  refusal("the marks file '{marks_file}' is named for two segments (see --help)")
}

test "one marks file isn't counted as two segments" with scenarios {
  scenarios.run(main, autostart: false, () => {
    for name in ["rules", "final"] { scenarios.write_file(name, untrimmed_rules) }
    scenarios.write_file("short", skater("Ada", "0", "6") + skater("Bo", "0", "2"))
    scenarios.write_file("free", skater("Ada", "0", "7") + skater("Bo", "0", "17"))
    later = each("rules short", "rules free final short")
    expect run_command("--standings rules short {later}") == named_twice("short")
  })
}

type FileName = a | b | c | d
type Pairs = List<(FileName, FileName)> where 1 <= it.size <= 5

// None of the files exists, so a run that reads one says so.
test "a command is refused before any file is read, exactly when it repeats a marks file" (
  pairs: Pairs,
) with scenarios {
  operands = pairs.map(((rulebook_file, marks_file)) => "{rulebook_file.name} {marks_file.name}")
  repeated = FileName.all.filter(name => pairs.count(pair => pair.1 == name) > 1)
  scenarios.run(main, autostart: false, () => {
    outcome = run_command("--standings {operands.join(" ")}")
    if repeated.is_empty() {
      expect outcome == refusal("{pairs[0].0.name}: no such file or folder")
    } else {
      expect repeated.any(name => outcome == named_twice(name.name))
    }
  })
}

test "only names that are typed alike are the same marks file" with scenarios {
  scenarios.run(main, autostart: false, files: [("rules", untrimmed_rules)], () => {
    for name in ["short", "Short"] { scenarios.write_file(name, skater("Ada", "0", "6")) }
    expect run_command("--standings rules short rules {each("./short", "Short")}")
      == CommandResult {
        stdout: """
          Place  Competitor  Score 1  Rank 1  Score 2  Rank 2  Total  Note
          1      Ada            9.00       1     9.00       1  18.00

          """,
      }
  })
}
