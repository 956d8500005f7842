// Names are compared by how they look, since pasted text can differ in ways that nobody can see.
import unicode

// A name with no invisible characters, one space between its words, and its accents in one form.
pub type NameKey { pub readonly text: Text }

pub fn NameKey.new(typed: Str) -> NameKey {
  var visible = ""
  for c in typed.chars {
    if not is_invisible(c) { visible.push_char(c) }
  }

  NameKey { text: unicode.nfc(unicode.words(visible).join(" ")) }
}

// A competitor's name may be in capitals, and a file doesn't say in which language. Turkish pairs ı
// with I and i with İ, and Greek capitals drop some accents and add others. So besides case, this
// ignores whether an i has its dot, and the accents on a Greek letter.
pub fn NameKey.for_competitor(self) -> NameKey {
  var kept = "", base = Char(' ')
  for c in unicode.nfd(unicode.name_key(@text)).chars {
    if unicode.category(c) != :nonspacing_mark {
      base = if c == 'ı' { 'i' } else { c }
      kept.push_char(base)
    } else if not is_greek_letter(base) and not (base == 'i' and c == dot_above) {
      kept.push_char(c)
    }
  }

  NameKey { text: unicode.nfc(kept) }
}

const dot_above = '\u{307}'

fn is_greek_letter(c: Char) -> Bool { unicode.script(c) == :greek and unicode.is_letter(c) }

// A direction override can be seen, since it can make A2 look like 2A.
pub fn is_invisible(c: Char) -> Bool {
  unicode.is_default_ignorable(c) and c is not '\u{202d}' | '\u{202e}'
}
