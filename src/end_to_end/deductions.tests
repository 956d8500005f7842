// Deductions in breakdowns and in standings, and those that are refused.
import server/scenarios { CommandResult }
import ./runs { expect_refused_marks, expect_run, expect_standings, refusal }
import ./samples { one_element_rules, skater, trimmed_rules, untrimmed_rules }

test "deductions are listed after the table, and aren't checked as marks" with scenarios {
  marks_text = """
    competitor: Ada
    element 2A: 1 2 3
    deduction Fall: 1
    component Skills: 8 8 9
    deduction Time violation: 0.5
    competitor: Bo
    element 2A: 0 0 1
    component Skills: 7 7 7

    """
  expect_run(
    "{trimmed_rules}judges: 3\nrange element: -5 to 5 step 1\nrange component: 5 to 10 step 1\n",
    marks_text,
    CommandResult {
      stdout: """
        Ada
          Item                Marks (dropped)  Mean  Multiplier  Product  Base  Score
          2A                  (1) 2 (3)        2.00        1.00     2.00  3.00   5.00
          Element subtotal                                                       5.00
          Skills              (8) 8 (9)        8.00        1.00     8.00         8.00
          Component subtotal                                                     8.00
          Deduction for Fall: -1.00
          Deduction for Time violation: -0.50
          Total: 11.50

        Bo
          Item                Marks (dropped)  Mean  Multiplier  Product  Base  Score
          2A                  (0) 0 (1)        0.00        1.00     0.00  3.00   3.00
          Element subtotal                                                       3.00
          Skills              (7) 7 (7)        7.00        1.00     7.00         7.00
          Component subtotal                                                     7.00
          Total: 10.00

        """,
    },
  )
}

test "a repeated deduction counts each time, and can take a total below zero" with scenarios {
  marks_text = """
    competitor: Ada
    deduction Fall: 2
    deduction Costume: 1
    component Skills: 1.004
    deduction Fall: 2

    """
  expect_run("{untrimmed_rules}round total: toward-zero\n", marks_text, CommandResult {
    stdout: """
      Ada
        Item                Marks (dropped)   Mean  Multiplier  Product  Base  Score
        Skills              1.004            1.004        1.00    1.004        1.004
        Component subtotal                                                     1.004
        Deduction for Fall: -2.00
        Deduction for Costume: -1.00
        Deduction for Fall: -2.00
        Total: -3.99, rounded from -3.996

      """,
  })
}

test "deductions are listed even with no total, before the explanations" with scenarios {
  marks_text = """
    competitor: Ada
    element 2A: 1 2
    component Skills: 8 8 8
    deduction Fall: 1
    competitor: Bo
    deduction Late start: 1

    """
  expect_run(trimmed_rules, marks_text, CommandResult {
    exit_code: 1,
    stdout: """
      Ada
        Item                Marks (dropped)  Mean  Multiplier  Product  Base     Score
        2A                  1 2                                               no score
        Element subtotal                                                      no score
        Skills              (8) 8 (8)        8.00        1.00     8.00            8.00
        Component subtotal                                                        8.00
        Deduction for Fall: -1.00
        No score for element 2A: it has 2 marks, and needs 3 to leave one after dropping the 1 lowest and 1 highest.
        Total: no score

      Bo
        Item                Marks (dropped)  Mean  Multiplier  Product  Base     Score
        Skills                                                                no score
        Component subtotal                                                    no score
        Deduction for Late start: -1.00
        No score for component Skills: it has 0 marks, and needs 3 to leave one after dropping the 1 lowest and 1 highest.
        Total: no score

      """,
    stderr: "panelscore: 2 competitors have no total\n",
  })
}

test "the standings use totals less deductions, and a fall doesn't lose a tie-break"
    with scenarios {
  short = skater("Bo", "1.5", "7.5")
    + "competitor: Ada\nelement 2A: 2\ndeduction Fall: 1\ncomponent Skills: 8\n"
    + skater("Cy", "2", "8.5")
    + "deduction Fall: 1\ndeduction Fall: 1\n"
  free = skater("Ada", "1", "8") + "deduction Time violation: 0.5\n" + skater("Bo", "1", "7.75")
  segments: List<(Text, Text)> = [
    ("{untrimmed_rules}tie-break: element\nadvance: 2\n", short),
    (untrimmed_rules, free),
  ]
  expect_standings(segments, CommandResult {
    stdout: """
      Place  Competitor  Score 1  Rank 1  Score 2  Rank 2  Total  Note
      1      Bo            12.00       2    11.75       1  23.75
      2      Ada           12.00       1    11.50       2  23.50
      3      Cy            11.50       3        -       -  11.50  cut after segment 1

      """,
  })
}

test "a mistake in a deduction is located, and no scores are printed" with scenarios {
  (typed, message) = each(
    (
      "component Skills: 8\ndeduction Fall: -1",
      "3: the amount to take off, '-1', isn't above zero",
    ),
    (
      "component Skills: 8\ndeduction Fall: 1\ndeduction Fall: 1 1",
      "4: a deduction needs one amount, with nothing after it",
    ),
    ("deduction Fall: 1\ndeduction: 1\ncomponent Skills: 8", "3: this deduction has no name"),
  )
  expect_run(untrimmed_rules, "competitor: Ada\n{typed}\n", refusal("marks:{message}"))
}

test "a time isn't taken for a deduction's amount" with scenarios {
  timed = "deduction Fall at 2:15{each("", ": 1")}"
  expect_refused_marks(
    "competitor: Ada\nelement A: 9\n{timed}\ncompetitor: Bo\nelement A: 5\n",
    "3: a colon between digits looks like a time; write 'deduction NAME: AMOUNT'"
      + " with a space after its only colon, as in 'deduction Fall at 2m15s: 1'",
  )
}

test "any other colon may touch a digit, and an amount is shown exactly" with scenarios {
  marks_text = """
    competitor: Ada
    element A:9
    deduction Fall 2: 1
    deduction Fall:1
    deduction Costume: 0.125

    """
  expect_run(one_element_rules, marks_text, CommandResult {
    stdout: """
      Ada
        Item              Marks (dropped)  Mean  Multiplier  Product  Base  Score
        A                 9                9.00        1.00     9.00         9.00
        Element subtotal                                                     9.00
        Deduction for Fall 2: -1.00
        Deduction for Fall: -1.00
        Deduction for Costume: -0.125
        Total: 6.875

      """,
  })
}
