// The breakdowns that valid files give.
import server/scenarios { CommandResult }
import ./runs { expect_run }
import ./samples {
  ada_breakdown, checked_rules, one_component_rules, one_element_rules, realistic_rules, skater,
  untrimmed_rules,
}

test "a competitor is scored" with scenarios {
  expect_run(one_component_rules, "competitor: Ada\ncomponent Style: 9 7 8", CommandResult {
    stdout: ada_breakdown,
  })
}

test "only the stated numbers of tied marks are dropped, and one that's left is its own mean"
    with scenarios {
  expect_run(
    "drop lowest: 1\ndrop highest: 2\nelement A: multiplier 1 base 3\n",
    "competitor: Ada\nelement A: 3 1 3 1 3 1\nelement A: 2 2 2 2\n",
    CommandResult {
      stdout: """
        Ada
          Item              Marks (dropped)    Mean  Multiplier  Product  Base  Score
          A                 (1) 1 1 3 (3) (3)   5/3        1.00      5/3  3.00   14/3
          A                 (2) 2 (2) (2)      2.00        1.00     2.00  3.00   5.00
          Element subtotal                                                       29/3
          Total: 29/3 (9.6666...)

        """,
    },
  )
}

test "each step is rounded in its own mode, at exact halves and below zero" with scenarios {
  rulebook_text = """
    drop lowest: 0
    drop highest: 0
    element A: multiplier 0.5
    component S: multiplier 0.5
    round element mean: half-even
    round element subtotal: half-ceiling
    round component product: half-toward-zero
    round total: floor

    """
  marks_text = """
    competitor: Ada
    element A: -0.25 0
    element A: -0.27 0
    element A: -0.01
    component S: 7.25
    deduction Fall: 1/3

    """
  expect_run(rulebook_text, marks_text, CommandResult {
    stdout: """
      Ada
        Item                Marks (dropped)             Mean  Multiplier        Product  Base            Score
        A                   -0.25 0          -0.125 -> -0.12        0.50          -0.06                  -0.06
        A                   -0.27 0          -0.135 -> -0.14        0.50          -0.07                  -0.07
        A                   -0.01                      -0.01        0.50         -0.005                 -0.005
        Element subtotal                                                                       -0.135 -> -0.13
        S                   7.25                        7.25        0.50  3.625 -> 3.62                   3.62
        Component subtotal                                                                                3.62
        Deduction for Fall: -1/3
        Total: 3.15, rounded from 947/300

      """,
  })
}

test "one competitor's short panel doesn't hold up the next" with scenarios {
  bo_breakdown = """
    Bo
      Item                Marks (dropped)  Mean  Multiplier  Product  Base     Score
      Style               9                                                 no score
      Component subtotal                                                    no score
      No score for component Style: it has 1 mark, and needs 3 to leave one after dropping the 1 lowest and 1 highest.
      Total: no score

    """
  expect_run(
    one_component_rules,
    "competitor: Bo\ncomponent Style: 9\ncompetitor: Ada\ncomponent Style: 9 7 8",
    CommandResult {
      exit_code: 1,
      stdout: "{bo_breakdown}\n{ada_breakdown}",
      stderr: "panelscore: 1 competitor has no total\n",
    },
  )
}

test "dashes are no marks, and a short panel costs only its own competitor" with scenarios {
  marks_text = """
    competitor: Ada
    element 3Lz: -5 - 5 -1 -2
    component Skills: 10 0 7.25 15/2 8.00

    competitor: Bo
    element 3Lz: - 1 - 2 -
    component Skills: 7 7 - 7.5 7.25

    """
  expect_run(checked_rules, marks_text, CommandResult {
    exit_code: 1,
    stdout: """
      Ada
        Item                Marks (dropped)               Mean  Multiplier          Product  Base  Score
        3Lz                 (-5) -2 -1 (5)               -1.50        0.59  -0.885 -> -0.89  5.90   5.01
        Element subtotal                                                                            5.01
        Skills              (0) 7.25 7.5 8 (10)  91/12 -> 7.58        2.00            15.16        15.16
        Component subtotal                                                                         15.16
        Total: 20.17

      Bo
        Item                Marks (dropped)            Mean  Multiplier  Product  Base     Score
        3Lz                 1 2                                                         no score
        Element subtotal                                                                no score
        Skills              (7) 7 7.25 (7.5)  7.125 -> 7.13        2.00    14.26           14.26
        Component subtotal                                                                 14.26
        No score for element 3Lz: it has 2 marks, and needs 3 to leave one after dropping the 1 lowest and 1 highest.
        Total: no score

      """,
    stderr: "panelscore: 1 competitor has no total\n",
  })
}

test "a fraction that can't be part of a mixed number is a mark" with scenarios {
  expect_run(
    realistic_rules,
    "competitor: Ada\nelement 3Lz: 1/2 1/2 1 -1/2 1.0 1/2\ncomponent Skills: 7 +1/2 7 15/2 8\n",
    CommandResult {
      stdout: """
        Ada
          Item                Marks (dropped)                   Mean  Multiplier          Product  Base  Score
          3Lz                 (-0.5) 0.5 0.5 0.5 1 (1)         0.625        0.59  0.36875 -> 0.37  5.90   6.27
          Element subtotal                                                                                6.27
          Skills              (0.5) 7 7 7.5 (8)         43/6 -> 7.17        2.00            14.34        14.34
          Component subtotal                                                                             14.34
          Total: 20.61

        """,
    },
  )
}

test "steps count from the lower end, and a range is only for its own kind" with scenarios {
  expect_run(
    "{realistic_rules}range component: 1/2 to 10 step 1/3\n",
    "competitor: Ada\nelement 3Lz: 20 20 20\ncomponent Skills: 0.5 5/6 1.5 59/6\n",
    CommandResult {
      stdout: """
        Ada
          Item                Marks (dropped)              Mean  Multiplier  Product  Base  Score
          3Lz                 (20) 20 (20)                20.00        0.59    11.80  5.90  17.70
          Element subtotal                                                                  17.70
          Skills              (0.5) 5/6 1.5 (59/6)  7/6 -> 1.17        2.00     2.34         2.34
          Component subtotal                                                                 2.34
          Total: 20.04

        """,
    },
  )
}

test "a tie-break and a cut change no breakdown" with scenarios {
  expect_run(
    "{untrimmed_rules}tie-break: element\nadvance: 1\n",
    skater("Bo", "0", "7") + skater("Ada", "1", "8"),
    CommandResult {
      stdout: """
        Bo
          Item                Marks (dropped)  Mean  Multiplier  Product  Base  Score
          2A                  0                0.00        1.00     0.00  3.00   3.00
          Element subtotal                                                       3.00
          Skills              7                7.00        1.00     7.00         7.00
          Component subtotal                                                     7.00
          Total: 10.00

        Ada
          Item                Marks (dropped)  Mean  Multiplier  Product  Base  Score
          2A                  1                1.00        1.00     1.00  3.00   4.00
          Element subtotal                                                       4.00
          Skills              8                8.00        1.00     8.00         8.00
          Component subtotal                                                     8.00
          Total: 12.00

        """,
    },
  )
}

// Some Windows programs begin each file with a byte-order mark.
test "files of marks can be joined end to end" with scenarios {
  bo = "\u{feff}{each("", "# Group 2\n")}competitor: Bo\ncomponent Style: 9 7 8\n"
  expect_run(
    one_component_rules,
    "\u{feff}competitor: Ada\ncomponent Style: 9 7 8\n{bo}",
    CommandResult { stdout: "{ada_breakdown}\n{ada_breakdown.replace("Ada", "Bo")}" },
  )
}

test "commenting out a competitor's line gives their marks to the one above" with scenarios {
  first_file = "\u{feff}competitor: Ada\r\nelement A: 5\r\n# competitor: Cy\r\nelement A: 6\r\n"
  second_file = "\u{feff}# Group 2\r\ncompetitor: Bo"
  expect_run(one_element_rules, first_file + second_file, CommandResult {
    exit_code: 1,
    stdout: """
      Ada
        Item              Marks (dropped)  Mean  Multiplier  Product  Base  Score
        A                 5                5.00        1.00     5.00         5.00
        A                 6                6.00        1.00     6.00         6.00
        Element subtotal                                                    11.00
        Total: 11.00

      Bo
        No marks were given.
        Total: no score

      """,
    stderr: "panelscore: 1 competitor has no total\n",
  })
}
