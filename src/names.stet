// Names are compared by how they look, since pasted text can differ in ways that nobody can see.
import unicode

// A name with no invisible characters, one space between its words, and its accents in one form.
pub type NameKey { pub readonly text: Text }

pub fn NameKey.new(typed: Str) -> NameKey {
  var visible = ""
  for c in typed.chars {
    if not is_invisible(c) { visible.push_char(c) }
  }

  NameKey { text: unicode.nfc(unicode.words(visible).join(" ")) }
}

pub fn NameKey.ignoring_case(self) -> NameKey { NameKey { text: unicode.name_key(@text) } }

// A direction override can be seen, since it can make A2 look like 2A.
pub fn is_invisible(c: Char) -> Bool {
  unicode.is_default_ignorable(c) and c is not '\u{202d}' | '\u{202e}'
}
