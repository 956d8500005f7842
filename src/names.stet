// When two spellings are the same name. Pasted text can differ in ways that nobody can see, so
// those are ignored in every name. A competitor's name also ignores what capitals can change.
import unicode

// The same for all spellings of an item's name that differ only in ways that can't be seen.
pub type ItemKey { pub readonly text: Text }

pub fn ItemKey.new(typed: Str) -> ItemKey { ItemKey { text: visible_form(typed) } }

// The same for all spellings of one competitor's name, which is looser than an item's.
pub type CompetitorKey { pub readonly text: Text }

// A competitor's name may be in capitals, and a file doesn't say in which language. Turkish pairs ı
// with I and i with İ, and Greek capitals drop some accents and add others. So besides case, this
// ignores whether an i has its dot, and the accents on a Greek letter.
pub fn CompetitorKey.new(typed: Str) -> CompetitorKey {
  var kept = "", base = Char(' ')
  for c in unicode.nfd(unicode.name_key(visible_form(typed))).chars {
    if unicode.category(c) != :nonspacing_mark {
      base = if c == 'ı' { 'i' } else { c }
      kept.push_char(base)
    } else if not is_greek_letter(base) and not (base == 'i' and c == dot_above) {
      kept.push_char(c)
    }
  }

  CompetitorKey { text: unicode.nfc(kept) }
}

// Whether there's nothing to see, which counts as having no name.
pub fn is_blank_name(typed: Str) -> Bool { typed.chars.all(c => c.is_space() or is_invisible(c)) }

// The name with no invisible characters, one space between its words, and its accents in one form.
fn visible_form(typed: Str) -> Text {
  var visible = ""
  for c in typed.chars {
    if not is_invisible(c) { visible.push_char(c) }
  }

  unicode.nfc(unicode.words(visible).join(" "))
}

const dot_above = '\u{307}'

fn is_greek_letter(c: Char) -> Bool { unicode.script(c) == :greek and unicode.is_letter(c) }

// A direction override can be seen, since it can make A2 look like 2A.
pub fn is_invisible(c: Char) -> Bool {
  unicode.is_default_ignorable(c) and c is not '\u{202d}' | '\u{202e}'
}
