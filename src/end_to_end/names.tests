// How competitors' names are matched and printed, and those that are refused.
import server/scenarios { CommandResult }
import ./runs { expect_refused_marks, expect_standings, refusal }
import ./samples { skater, untrimmed_rules }

test "a Turkish name in capitals is the same competitor in the next segment" with scenarios {
  short = skater("Ayşe Yılmaz", "0", "6") + skater("Bo", "0", "2") + skater("Can ÇELİK", "0", "4")
  free = skater("Can Çelik", "0", "5") + skater("Ayşe YILMAZ", "0", "6") + skater("Bo", "0", "2")
  expect_standings([(untrimmed_rules, short), (untrimmed_rules, free)], CommandResult {
    stdout: """
      Place  Competitor   Score 1  Rank 1  Score 2  Rank 2  Total  Note
      1      Ayşe Yılmaz     9.00       1     9.00       1  18.00
      2      Can ÇELİK       7.00       2     8.00       2  15.00
      3      Bo              5.00       3     5.00       3  10.00

      """,
  })
}

test "a Greek name in capitals is the same competitor, but Léa isn't Lea" with scenarios {
  short = skater("Νίκος Παππάς", "0", "6")
    + skater("Μάιος", "0", "5")
    + skater("Léa", "0", "3")
    + skater("Lea", "0", "2")
  free = skater("Lea", "0", "1")
    + skater("Léa", "0", "4")
    + skater("ΜΑΪΟΣ", "0", "5")
    + skater("Νίκος ΠΑΠΠΑΣ", "0", "6")
  expect_standings([(untrimmed_rules, short), (untrimmed_rules, free)], CommandResult {
    stdout: """
      Place  Competitor    Score 1  Rank 1  Score 2  Rank 2  Total  Note
      1      Νίκος Παππάς     9.00       1     9.00       1  18.00
      2      Μάιος            8.00       2     8.00       2  16.00
      3      Léa              6.00       3     7.00       3  13.00
      4      Lea              5.00       4     4.00       4   9.00

      """,
  })
}

test "Sıla is Sila, but O'Neil isn't O’Neil" with scenarios {
  short = skater("Sıla", "0", "6") + skater("O'Neil", "0", "5") + skater("Zoë", "0", "4")
  free = skater("ZOE\u{308}", "0", "5") + skater("O’Neil", "0", "6") + skater("Sila", "0", "2")
  expect_standings([(untrimmed_rules, short), (untrimmed_rules, free)], CommandResult {
    exit_code: 1,
    stdout: """
      Place  Competitor  Score 1  Rank 1  Score 2  Rank 2     Total  Note
      1      Zoë            7.00       3     8.00       2     15.00
      2      Sıla           9.00       1     5.00       3     14.00
      -      O'Neil         8.00       2        -       -  no score  not in segment 2
      -      O’Neil            -       -     9.00       1  no score  not in segment 1

      """,
    stderr: "panelscore: 2 competitors have no place\n",
  })
}

test "an item's name has to match the rulebook's in case" with scenarios {
  expect_refused_marks(
    "competitor: Ada\nelement A: 9\nelement a: 8\n",
    "3: the rulebook has no element 'a'",
  )
}

test "a name in capitals can't be listed again, or come back after a cut" with scenarios {
  (name, capitals) = each(("Ayşe Yılmaz", "Ayşe YILMAZ"), ("Νίκος Παππάς", "Νίκος ΠΑΠΠΑΣ"))
  twice = skater(name, "0", "6") + skater(capitals, "0", "6") + skater("Bo", "0", "2")
  expect_standings(
    [("{untrimmed_rules}advance: 2\n", twice)],
    refusal("marks1:4: '{capitals}' is listed twice"),
  )
  expect_standings(
    [
      ("{untrimmed_rules}advance: 1\n", skater("Bo", "0", "6") + skater(name, "0", "2")),
      (untrimmed_rules, skater("Bo", "0", "2") + skater(capitals, "0", "17")),
    ],
    refusal("marks2:4: '{capitals}' was cut after segment 1"),
  )
}

test "a line that's joined to a competitor's name isn't scored as part of it" with scenarios {
  joined = each("deduction Fall: 1", "element A: 3", "competitor: Cy")
  expect_refused_marks(
    "competitor: Bo\nelement A: 9\ncompetitor: Ada {joined}\nelement A: 9.5\n",
    "3: a competitor's name can't contain a colon; is a line break missing in 'Ada {joined}'?",
  )
}
