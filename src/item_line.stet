// Reads and checks the marks on an `element` or `component` line of the marks file.
import unicode
import ./fraction { Fraction }
import ./lines { Entry }
import ./notation { is_mixed_number, meaning, spells }
import ./numeral
import ./rulebook { Kind, Rulebook }

// Whether a line with these words after its colon may be scored.
pub spec fn is_acceptable(words: [Str], kind: Kind, rules: Rulebook) -> Bool {
  (rules.judges is none or rules.judges == words.size)
    and (every at in 1..words.size { not is_mixed_number(words[at - 1], words[at]) })
    and every word in words {
      if word == "-" { rules.judges is not none } else { is_mark(word, kind, rules) }
    }
}

spec fn is_mark(word: Str, kind: Kind, rules: Rulebook) -> Bool {
  meaning(word) is some(number) and rules.allows(number, kind)
}

// Whether there's one mark for each word but a dash, with the value that's written.
pub spec fn are_marks_of(words: [Str], marks: [Fraction]) -> Bool {
  given = words.filter(word => word != "-")
  marks.size == given.size and every at, word in given { spells(word, marks[at]) }
}

pub fn read_marks(entry: Entry, kind: Kind, rules: Rulebook) -> List<Fraction> {
  spec typed = unicode.words(entry.value)
  claim succeeds == is_acceptable(typed, kind, rules)
  claim if succeeds { are_marks_of(typed, result) }
  claim if succeeds {
    every mark in result { rules.allows(mark.value(), kind) }
  }

  words = unicode.words(entry.value)
  var marks = List<Fraction>()
  marks.reserve(words.size)
  for at, word in words {
    invariant are_marks_of(words[..at], marks)
    invariant every seen in 1..min(at + 1, words.size) {
      not is_mixed_number(words[seen - 1], words[seen])
    }

    if words.get(at + 1) is some(next) { refuse_mixed_number(word, next, entry) }
    if word == "-" and rules.judges is not none { continue }  // This judge gave no mark.
    marks.push(read_mark(word, entry, kind, rules))
  }

  if rules.judges is some(count) and words.size != count {
    found = words.size.with_noun("entry", "entries")
    wanted = count.with_noun("judge", "judges")
    fail entry.mistake("this line has {found}, but the rulebook has {wanted}")
  }

  marks
}

fn read_mark(word: Str, entry: Entry, kind: Kind, rules: Rulebook) -> Fraction {
  claim succeeds == is_mark(word, kind, rules)
  claim if succeeds { spells(word, result) and rules.allows(result.value(), kind) }

  mark = entry.read_number(word)
  range = rules.ranges.get(kind) else return mark
  proof range.treats_equals_alike(mark.value(), meaning(word) else mark.value())
  if range.spans(mark) and range.is_on_step(mark) { return mark }
  problem = if range.spans(mark) { "isn't on a step of" } else { "is outside" }
  fail entry.mistake("'{word}' {problem} the {kind.name} range, '{range.wording}'")
}

fn refuse_mixed_number(first: Str, second: Str, entry: Entry) {
  claim fails == is_mixed_number(first, second)

  mixed = numeral.read_mixed(first, second) else return
  advice = "write {numeral.write(mixed, 0)} for one, or {first} +{second} for two"
  fail entry.mistake("'{first} {second}' could be one mark or two; {advice}")
}
