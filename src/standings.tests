import ./helpers { event_of }

test "rows go by place, and then by first appearance, with the unplaced last" {
  contest = event_of([("", "Zed= Yan=1 Xi=2 Wu=2 Vi=-1/3"), ("", "Al=9 Vi=9 Wu=1 Xi=1 Yan=")])
  expect render(contest) == """
    Place  Competitor   Score 1  Rank 1   Score 2  Rank 2     Total  Note
    1      Vi              -1/3       4      9.00       1      26/3
    2      Xi              2.00       1      1.00       3      3.00
    2      Wu              2.00       1      1.00       3      3.00
    -      Zed         no score       -         -       -  no score  no total in segment 1
    -      Yan             1.00       3  no score       -  no score  no total in segment 2
    -      Al                 -       -      9.00       1  no score  not in segment 1

    """
}

test "a name can't break the table, and is lined up by its width" {
  expect render(event_of([("", "羽生=2 A\u{1b}[2J=1")])) == """
    Place  Competitor  Score 1  Rank 1  Total  Note
    1      羽生           2.00       1   2.00
    2      A\u{fffd}[2J          1.00       2   1.00

    """
}

test "an equal sum with a different place is noted, even for those who share a place" {
  contest = event_of([("", "A=2 B=1 C=1 D=0"), ("", "A=1 B=2 C=2 D=0")])
  expect cells(contest).map(row => row[7]) == ["Note", "tie-break", "tie-break", "tie-break", ""]
}

test "an equal sum of someone who was cut is no tie-break" {
  contest = event_of([("advance: 2", "A=4 B=5 C=3"), ("advance: 1", "A=-1 B=-2")])
  expect cells(contest).map(row => row[6..].join(" "))
    == ["Total Note", "3.00 ", "3.00 cut after segment 2", "3.00 cut after segment 1"]
}
