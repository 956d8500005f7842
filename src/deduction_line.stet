// Reads and checks a `deduction` line of the marks file.
import unicode
import ./competitor { Amount, Deduction }
import ./lines { Entry }
import ./names { is_blank_name }
import ./notation { meaning, spells }

pub fn read_deduction(entry: Entry) -> Deduction {
  spec words = unicode.words(entry.value)
  spec has_amount = words.size == 1 and meaning(words[0]) is some(number) and number.top > 0
  spec has_name = not is_blank_name(entry.name)
  claim succeeds == (has_name and has_amount and not has_colon_between_digits(entry.line))
  claim if succeeds {
    result.name == entry.name and spells(words[0], result.amount)
  }

  if is_blank_name(entry.name) { fail entry.mistake("this deduction has no name") }
  if has_colon_between_digits(entry.line) {
    // This doesn't suggest the same line with a space, since that would take off the seconds.
    fail entry.mistake(
      "a colon between digits looks like a time; write 'deduction NAME: AMOUNT'"
        + " with a space after its only colon, as in 'deduction Fall at 2m15s: 1'"
    )
  }

  [word] = unicode.words(entry.value)
    else fail entry.mistake("a deduction needs one amount, with nothing after it")
  amount = Amount.of(entry.read_number(word))
    else fail entry.mistake("the amount to take off, '{word}', isn't above zero")
  Deduction { name: entry.name, amount }
}

// Whether digits touch the first colon on both sides, as in 2:15, but not 2: 15.
fn has_colon_between_digits(line: Str) -> Bool {
  (before, some(after)) = line.cut(':') else return false
  before.bytes.last() is some('0'..='9') and after.bytes.first() is some('0'..='9')
}
