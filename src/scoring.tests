import ./helpers { Denominator, ratio }
import ./marks

const items = """
  drop lowest: 1
  drop highest: 1
  element Jump: multiplier 0.7 base 1.001
  component Style: multiplier 2

  """

// Each jump is 1/3 * 0.7 + 1.001, and the component is 22/3 * 2.
const routine = """
  element Jump: 0 0 1 5 -5
  component Style: 7 7 7 8 8
  element Jump: 0 0 0 1 1
  """

fn scorecard(rulebook_text: Str, marked: Str) -> Scorecard {
  rules = rulebook.parse(rulebook_text)
  score_competitor(marks.parse("competitor: Ada\n{marked}", rules)[0], rules)
}

fn total_rounding(step: Str) -> Fraction? {
  scorecard("{items}round {step}: ceiling", routine).total?.value
}

expect scorecard(items, routine).total?.value == ratio(7406, 3000).plus(ratio(44, 3))

expect total_rounding("element mean") == ratio(2478, 1000).plus(ratio(44, 3))
expect total_rounding("element product") == ratio(2482, 1000).plus(ratio(44, 3))
expect total_rounding("element score") == ratio(248, 100).plus(ratio(44, 3))
expect total_rounding("element subtotal") == ratio(247, 100).plus(ratio(44, 3))
expect total_rounding("component mean") == ratio(7406, 3000).plus(ratio(1468, 100))
expect total_rounding("component product") == ratio(7406, 3000).plus(ratio(1467, 100))
expect total_rounding("component score") == ratio(7406, 3000).plus(ratio(1467, 100))
expect total_rounding("component subtotal") == ratio(7406, 3000).plus(ratio(1467, 100))
expect total_rounding("total") == ratio(1714, 100)

test "a short panel costs its subtotal and the total, and nothing else" {
  card = scorecard(items, "{routine}\nelement Jump: 1 2")
  expect card.elements.rows.map(row => row.working is not none) == [true, true, false]
  expect card.elements.subtotal is none and card.total is none
  expect card.components.subtotal?.value == ratio(44, 3)
}

test "a competitor with no items has no total, rather than a total of zero" {
  expect scorecard("drop lowest: 0\ndrop highest: 0", each("", "deduction Fall: 1")).total is none
}

test "deductions come off the total once, wherever they are, and change nothing else" (
  falls: List<(u8, Denominator, u8)>,
) {
  plain = scorecard(items, routine)
  var expected = plain.total?.value else panic("the routine has a total")
  var typed = routine.lines().map(line => "{line}")
  for (top, bottom, position) in falls {
    typed.insert(Int(position) % (typed.size + 1), "deduction Jump: {Int(top) + 1}/{bottom}")
    expected = expected.minus(ratio(Int(top) + 1, bottom))
  }

  card = scorecard(items, typed.join("\n"))
  expect card.total?.value == expected
  expect card.elements == plain.elements and card.components == plain.components
}

test "the total is rounded after the deductions, and may be below zero" {
  (amount, hundredths) = each(("0.005", 1713), ("0.006", 1712), ("20", -286))
  card = scorecard("{items}round total: toward-zero", "{routine}\ndeduction Fall: {amount}")
  expect card.total?.value == ratio(hundredths, 100)
}
