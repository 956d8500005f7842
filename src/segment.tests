import ./helpers { ratio }
import ./marks

const items = """
  drop lowest: 0
  drop highest: 0
  element Jump: multiplier 1
  component Style: multiplier 1

  """

// Each routine is a jump's mark, if it has a jump, and the marks for style.
fn showings(more_rules: Str, routines: [(Str, Str)]) -> List<Showing> {
  var text = ""
  for at, (jump, style) in routines {
    text.add("competitor: Skater {at}\ncomponent Style: {style}\n")
    if not jump.is_empty() { text.add("element Jump: {jump}\n") }
  }

  rules = rulebook.parse("{items}{more_rules}")
  score(marks.parse(text, rules), rules)
}

fn ranks(more_rules: Str, routines: [(Str, Str)]) -> List<Int?> {
  showings(more_rules, routines).map(showing => showing.score()?.rank)
}

test "equal totals share a rank, unless the rulebook breaks the tie" {
  routines: List<(Str, Str)> = [("1", "8"), ("2", "7"), ("9", "-1"), ("0", "10"), ("2", "7")]
  expect ranks("", routines) == [2, 2, 5, 1, 2]
  expect ranks("tie-break: element", routines) == [4, 2, 5, 1, 2]
  expect ranks("tie-break: component", routines) == [2, 3, 5, 1, 3]
}

test "someone with no total has no rank, and takes none from the others" {
  expect showings("tie-break: element", [("9", ""), ("1", "1/3")])
    == [:no_total, :scored(Score { total: ratio(4, 3), rank: 1 })]
}

test "with no items of the tie-break's kind, the subtotal is 0" {
  expect ranks("tie-break: element", [("-1", "9"), ("", "8"), ("0", "8"), ("1", "7")])
    == [4, 2, 2, 1]
}

test "totals and subtotals are compared after their rounding" {
  routines: List<(Str, Str)> = [("1.001", "7"), ("1.004", "7")]
  expect ranks("", routines) == [2, 1]
  expect ranks("round total: floor", routines) == [1, 1]
  expect ranks("round total: floor\ntie-break: element", routines) == [2, 1]
  expect ranks("round element subtotal: floor\ntie-break: element", routines) == [1, 1]
}
