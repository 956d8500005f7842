// The layout that both input files share: lines of the form `KEYWORD NAME: VALUE`.
import unicode
import ./fraction { Fraction }
import ./names { is_invisible }
import ./notation { meaning, spells }
import ./numeral

// The name may be empty. If it has several words, they have one space between them.
pub data Entry {
  line_number: Int,
  // As it was typed, but trimmed. Only deductions use it, to tell 2:15 from 2: 15.
  line: Str,
  keyword: Text,
  name: Text,
  value: Text,
}

// Something wrong with an input file. It has no line number if it's about the whole file.
pub data Mistake {
  line_number: Int? = none,
  message: Text,
  invisible: Char? = none,  // It's on that line, and may be why a line that looks right isn't.
}

// Skips blank lines, and those that begin with #.
pub fn each_entry<E>(text: Str, handle: fn(Entry) fails E) {
  // A lone CR ends a line too, or else a comment could hide the line after it.
  for index, padded in text.replace("\r\n", "\n").replace("\r", "\n").lines() {
    // Files that were joined can have a byte-order mark at the start of any line.
    (_, rest) = unicode.split_prefix_where(padded, c => c.is_space() or is_invisible(c))
    line = unicode.trim(rest)
    line_number = index + 1
    if has_unusual_line_break(line) {
      fail Mistake { line_number, message: "this line has an unusual line break inside it" }
    }

    if line.is_empty() or line.starts_with("#") { continue }
    handle(read_entry(line, line_number))
  }
}

// Some editors show these as the end of a line and some don't, so what follows one could be lost in
// a comment or a name.
fn has_unusual_line_break(line: Str) -> Bool {
  line.chars.any(c => c is '\u{b}' | '\u{c}' | '\u{85}' | '\u{2028}' | '\u{2029}')
}

fn read_entry(line: Str, line_number: Int) -> Entry {
  (key, some(value)) = line.cut(':')
    else fail Mistake { line_number, message: "this line has no colon" }
  words = unicode.words(key)
  keyword = words.first()
    else fail Mistake { line_number, message: "this line starts with a colon" }
  Entry { line_number, line, keyword, name: words[1..].join(" "), value: unicode.trim(value) }
}

pub fn Entry.mistake(self, message: Str) -> Mistake {
  invisible = "{@keyword}{@name}{@value}".chars.first_where(is_invisible)
  Mistake { line_number: @line_number, message, invisible }
}

// Reads a number that's written on this entry's line.
pub fn Entry.read_number(self, word: Str) -> Fraction {
  claim succeeds == (meaning(word) is not none)
  claim if succeeds { spells(word, result) }

  numeral.read(word) else fail @mistake("'{word}' isn't a number such as 3, -0.25 or 2/3")
}
