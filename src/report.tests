import ./marks
import ./rulebook

const rules_text = """
  drop lowest: 1
  drop highest: 2
  element Jump: multiplier 0.5 base 3.3
  component Style: multiplier 2

  """

fn rendered(rulebook_text: Str, marks_text: Str) -> Text {
  rules = rulebook.parse(rulebook_text)
  render(scoring.score_competitor(marks.parse(marks_text, rules)[0], rules), rules.trim)
}

const routine = """
  competitor: Ada
  component Style: 7.25 7 8 8 7
  element Jump: 0 -1 2 -3 0 2
  """

test "a value that isn't rounded is shown exactly" {
  expect rendered(rules_text, routine) == """
    Ada
      Item                Marks (dropped)       Mean  Multiplier  Product  Base  Score
      Jump                (-3) -1 0 0 (2) (2)   -1/3        0.50     -1/6  3.30  47/15
      Element subtotal                                                           47/15
      Style               (7) 7 7.25 (8) (8)   7.125        2.00    14.25        14.25
      Component subtotal                                                         14.25
      Total: 1043/60 (17.3833...)

    """
}

test "a value that's rounded is shown before and after" {
  text = rendered("{rules_text}round component mean: half-even\nround total: floor", routine)
  expect text.contains("  7.125 -> 7.12  ")
  expect text.ends_with("\n  Total: 17.37, rounded from 1303/75\n")
}

test "each short panel is explained" {
  expect rendered(rules_text, "competitor: Bo\nelement Jump: 3 1 2") == """
    Bo
      Item                Marks (dropped)  Mean  Multiplier  Product  Base     Score
      Jump                3 1 2                                             no score
      Element subtotal                                                      no score
      Style                                                                 no score
      Component subtotal                                                    no score
      No score for element Jump: it has 3 marks, and needs 4 to leave one after dropping the 1 lowest and 2 highest.
      No score for component Style: it has 0 marks, and needs 4 to leave one after dropping the 1 lowest and 2 highest.
      Total: no score

    """
}

expect rendered("drop lowest: 0\ndrop highest: 0", "competitor: Cy")
  == "Cy\n  No marks were given.\n  Total: no score\n"

test "a name can't send commands to the terminal" {
  text = rendered("{rules_text}component \u{1b}[2J: multiplier 1", "competitor: \u{1b}[2J")
  expect not text.contains("\u{1b}")
}

test "rounding that changes nothing shows no arrow" {
  text = rendered(
    "{rules_text}round component score: floor\nround total: ceiling",
    "competitor: Ada\ncomponent Style: 0 14/2 7.250 9 9",
  )
  expect not text.contains("->")
  expect text.ends_with("\n  Total: 14.25\n")
}

test "a name keeps its invisible characters, and an item is spelled as in the rulebook" {
  text = rendered(
    "{rules_text}element Ste\u{200c}ps: multiplier 1",
    "competitor: A\u{200c}da\nelement Steps: 1\nelement Steps: 1 2 3 4",
  )
  expect text.starts_with("A\u{200c}da\n")
  expect text.count("Ste\u{200c}ps") == 3 and not text.contains("Steps")
}

expect rendered("drop lowest: 0\ndrop highest: 0", "competitor: Cy\ndeduction Late start: 1")
  == "Cy\n  No marks were given.\n  Deduction for Late start: -1.00\n  Total: no score\n"

test "a deduction is shown with two places, unless that would change it" {
  (typed, shown) =
    each(("+2", "2.00"), ("1/4", "0.25"), ("0.5000", "0.50"), ("0.004", "0.004"), ("1/3", "1/3"))
  text = rendered("{rules_text}round total: floor", "{routine}\ndeduction Fall: {typed}")
  expect text.contains("\n  Deduction for Fall: -{shown}\n  Total: ")
}

test "a deduction's name can't send commands to the terminal" {
  text = rendered(rules_text, "{routine}\ndeduction \u{1b}[2J: 1")
  expect text.contains("\n  Deduction for \u{fffd}[2J: -1.00\n")
}
