// When two names or addresses are the same. Whatever compares them goes through here.
import unicode

const braille_blank: Char = '\u{2800}'

// Names have the same key if they read alike, apart from case and spaces at the ends.
pub fn name_key(name: Str) -> Text { unicode.name_key(as_read(name)) }

// The text with one plain space for each run of spaces, and without what draws nothing.
pub fn as_read(text: Str) -> Text {
  var plain = "", follows_space = false
  for c in text.chars {
    if c.is_space() or c == braille_blank {
      if not follows_space { plain.push(' ') }
      follows_space = true
    } else if not draws_nothing(c) {
      plain.push_char(c)
      follows_space = false
    }
  }

  plain
}

// Unicode's list leaves out the controls, and the marks that rich text has for a note or a picture.
fn draws_nothing(c: Char) -> Bool {
  c is '\u{0}'..='\u{1f}' | '\u{7f}'..='\u{9f}' | '\u{fff9}'..='\u{fffc}'
    or unicode.is_default_ignorable(c)
}
