import ./helpers { ratio, read_under, refusal_under }
import ./lines { Mistake }

test "an amount isn't checked as a mark" {
  checks = "judges: 3\nrange element: -5 to 5\nrange component: 0 to 10 step 0.25"
  expect refusal_under(checks, "deduction Fall: 10.1") == "no mistake"
}

expect refusal_under("", "deduction: 1") == "2: this deduction has no name"

test "a deduction has exactly one amount" {
  value = each("", "1 1", "1 1/2", "- 1", "1 # twice", "late: 1")
  expect refusal_under(each("", "judges: 2"), "deduction Fall: {value}")
    == "2: a deduction needs one amount, with nothing after it"
}

test "an amount has to be a number, even where a mark could be a dash" {
  word = each("-", "one", "0,5", "1/0", "1pt")
  expect refusal_under("judges: 1", "deduction Fall: {word}")
    == "2: '{word}' isn't a number such as 3, -0.25 or 2/3"
}

test "an amount has to be above zero" {
  word = each("0", "+0.00", "-0", "0/3", "-1", "-1/1000")
  expect refusal_under("", "deduction Fall: {word}")
    == "2: the amount to take off, '{word}', isn't above zero"
}

type Minute = Int where 0 <= it <= 99
type Second = Int where 0 <= it <= 59

test "no part of a time is ever taken off as points" (minute: Minute, second: Second) {
  lead = each("", "Fall at ", "Fall@", "Fall at 1:")
  ending = each("", ".5", " 1", ": 1", ":30")
  expect read_under("", "deduction {lead}{minute}:{second.zero_pad(2)}{ending}") fails Mistake {
    line_number: 2,
    ..,
  }
}

test "a deduction is read as it's written, unless digits touch its colon on both sides" {
  (name, ends_in_digit) =
    each(("Fall", false), ("2nd fall", false), ("Fall ٢", false), ("Fall 0", true), ("Fall9", true))
  (word, amount, starts_with_digit) =
    each(("0.5", ratio(1, 2), true), ("9", ratio(9, 1), true), ("+1/3", ratio(1, 3), false))
  colon = each(":", ": ", " :", " : ", ":\t", "\u{a0}:")
  line = "deduction {name}{colon}{word}"
  if ends_in_digit and colon == ":" and starts_with_digit {
    expect read_under("", line) fails Mistake { line_number: 2, .. }
  } else {
    expect read_under("", line).deductions == [Deduction { name, amount }]
  }
}

// Only a deduction is refused for looking like a time.
expect refusal_under("element Spin4:multiplier 1", "element Spin4:15") == "no mistake"
