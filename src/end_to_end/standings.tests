// Ranks, places and cuts, as `--standings` prints them.
import server/scenarios { CommandResult }
import ./runs { expect_standings, refusal }
import ./samples { double_skills_rules, skater, trimmed_rules, untrimmed_rules }

test "a segment's tie-break decides ranks and places, and those still level share one"
    with scenarios {
  short = skater("Ada", "1", "8")
    + "competitor: Eve\ncomponent Skills: 10\n"
    + skater("Di", "2", "7")
    + skater("Bo", "2", "7")
    + skater("Cy", "3", "7")
    + skater("Flo", "0", "6")
  expect_standings([("{untrimmed_rules}tie-break: element\n", short)], CommandResult {
    stdout: """
      Place  Competitor  Score 1  Rank 1  Total  Note
      1      Cy            13.00       1  13.00
      2      Di            12.00       2  12.00  tie-break
      2      Bo            12.00       2  12.00  tie-break
      4      Ada           12.00       4  12.00  tie-break
      5      Eve           10.00       5  10.00
      6      Flo            9.00       6   9.00

      """,
  })
}

test "each total is taken after its own rounding, and the sum is exact" with scenarios {
  short = skater("Ada", "0", "7 7 8") + skater("Bo", "0", "7.33") + skater("Cy", "0", "7.334")
  free = skater("Ada", "0", "7.996") + skater("Bo", "0", "8.004") + skater("Cy", "0", "8")
  rounding_rules = "{untrimmed_rules}round total: half-away-from-zero\n"
  expect_standings([(untrimmed_rules, short), (rounding_rules, free)], CommandResult {
    stdout: """
      Place  Competitor  Score 1  Rank 1  Score 2  Rank 2   Total  Note
      1      Cy           10.334       1    11.00       1  21.334
      2      Ada            31/3       2    11.00       1    64/3
      3      Bo            10.33       3    11.00       1   21.33

      """,
  })
}

test "equal sums go to the last segment in which the ranks differ" with scenarios {
  first = skater("Ada", "0", "8")
    + skater("Bo", "0", "7")
    + skater("Cy", "0", "5")
    + skater("Di", "0", "4")
  second = skater("Ada", "0", "7")
    + skater("Bo", "0", "8")
    + skater("Cy", "0", "5")
    + skater("Di", "0", "6")
  third = skater("Ada", "0", "8")
    + skater("Bo", "0", "8")
    + skater("Cy", "0", "7")
    + skater("Di", "1", "6")
  last_rules = "{untrimmed_rules}tie-break: component\n"
  expect_standings(
    [(untrimmed_rules, first), (untrimmed_rules, second), (last_rules, third)],
    CommandResult {
      stdout: """
        Place  Competitor  Score 1  Rank 1  Score 2  Rank 2  Score 3  Rank 3  Total  Note
        1      Bo            10.00       2    11.00       1    11.00       1  32.00  tie-break
        2      Ada           11.00       1    10.00       2    11.00       1  32.00  tie-break
        3      Cy             8.00       3     8.00       4    10.00       3  26.00  tie-break
        4      Di             7.00       4     9.00       3    10.00       4  26.00  tie-break

        """,
    },
  )
}

test "a mistake in any segment's files gives no standings" with scenarios {
  good: (Text, Text) = (untrimmed_rules, skater("Ada", "0", "8"))
  expect_standings(
    [good, ("advance: all", "")],
    refusal("rules2:1: 'all' isn't a whole number from 1"),
  )
  expect_standings(
    [good, (untrimmed_rules, "competitor:")],
    refusal("marks2:1: expected 'competitor: NAME'"),
  )
}

// A first segment, after which Cy is cut.
fn five_cut_to_four() -> (Text, Text) {
  short = skater("Ada", "2", "8")
    + skater("Bo", "1", "8")
    + skater("Cy", "0", "6")
    + skater("Di", "1", "7")
    + skater("Eve", "0", "7")
  ("{untrimmed_rules}tie-break: element\nadvance: 4\n", short)
}

test "someone who is cut keeps their place when someone ahead withdraws" with scenarios {
  free = skater("Di", "1", "7") + skater("BO", "2", "8") + skater("Ada", "1", "8")
  segments: List<(Text, Text)> = [
    five_cut_to_four(),
    ("{double_skills_rules}tie-break: component\n", free),
  ]
  expect_standings(segments, CommandResult {
    exit_code: 1,
    stdout: """
      Place  Competitor  Score 1  Rank 1  Score 2  Rank 2     Total  Note
      1      Bo            12.00       2    21.00       1     33.00  tie-break
      2      Ada           13.00       1    20.00       2     33.00  tie-break
      3      Di            11.00       3    18.00       3     29.00
      5      Cy             9.00       5        -       -      9.00  cut after segment 1
      -      Eve           10.00       4        -       -  no score  not in segment 2

      """,
    stderr: "panelscore: 1 competitor has no place\n",
  })
}

test "the last segment can have a cut, which those level at the line survive" with scenarios {
  short = skater("Ada", "0", "6")
    + skater("Bo", "1", "7")
    + skater("Cy", "0", "8")
    + skater("Di", "2", "8")
    + skater("Eve", "0", "7")
  expect_standings([("{untrimmed_rules}advance: 2\n", short)], CommandResult {
    stdout: """
      Place  Competitor  Score 1  Rank 1  Total  Note
      1      Di            13.00       1  13.00
      2      Bo            11.00       2  11.00
      2      Cy            11.00       2  11.00
      4      Eve           10.00       4  10.00  cut after segment 1
      5      Ada            9.00       5   9.00  cut after segment 1

      """,
  })
}

test "someone who loses a tie-break at the line is cut, and the winner gets no note"
    with scenarios {
  short = skater("Di", "-2", "5")
    + skater("Cy", "-1", "5")
    + skater("Ada", "1", "5")
    + skater("Bo", "0", "5")
  free = skater("Ada", "0", "5") + skater("Bo", "0", "6") + skater("Cy", "-2", "4")
  segments: List<(Text, Text)> = [
    ("{untrimmed_rules}advance: 3\n", short),
    ("{untrimmed_rules}tie-break: component\nadvance: 1\n", free),
  ]
  expect_standings(segments, CommandResult {
    stdout: """
      Place  Competitor  Score 1  Rank 1  Score 2  Rank 2  Total  Note
      1      Bo             8.00       2     9.00       1  17.00
      2      Ada            9.00       1     8.00       2  17.00  cut after segment 2
      3      Cy             7.00       3     5.00       3  12.00  cut after segment 2
      4      Di             6.00       4        -       -   6.00  cut after segment 1

      """,
  })
}

test "someone with no place isn't cut, and is ranked in later segments" with scenarios {
  short = skater("Ada Berg", "1 1 1", "8 8 8") + skater("Bo", "2 2", "9 9 9")
  free = skater("Cy", "0", "7") + skater("Bo", "1", "9") + skater("ada  berg", "0", "8")
  expect_standings(
    [("{trimmed_rules}advance: 1\n", short), (double_skills_rules, free)],
    CommandResult {
      exit_code: 1,
      stdout: """
        Place  Competitor   Score 1  Rank 1  Score 2  Rank 2     Total  Note
        1      Ada Berg       12.00       1    19.00       2     31.00
        -      Bo          no score       -    22.00       1  no score  no total in segment 1
        -      Cy                 -       -    17.00       3  no score  not in segment 1

        """,
      stderr: "panelscore: 2 competitors have no place\n",
    },
  )
}

test "someone who was cut is refused at their line, ahead of any later mistake" with scenarios {
  free = skater("Ada", "1", "8") + skater("cy", each("1", "x"), "8")
  expect_standings(
    [five_cut_to_four(), (double_skills_rules, free)],
    refusal("marks2:4: 'cy' was cut after segment 1"),
  )
}

test "a cut bars someone from every later segment" with scenarios {
  expect_standings(
    [
      five_cut_to_four(),
      (untrimmed_rules, skater("Ada", "1", "8")),
      (untrimmed_rules, skater("Cy", "1", "8")),
    ],
    refusal("marks3:1: 'Cy' was cut after segment 1"),
  )
}
