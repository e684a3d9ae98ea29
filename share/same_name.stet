// Which names of parks or moves count as the same.
import unicode

// Names share a key if they differ only in case, the kind of apostrophe, the kind or length of a
// space, or invisible characters.
pub fn key(name: Str) -> Text {
  var plain = ""
  for character in unicode.name_key(name).chars {
    if character is '’' | '‘' | 'ʼ' | '`' {
      plain.add("'")
    } else if character.is_space() or character == blank_braille_cell {
      plain.add(" ")
    } else if not is_invisible(character) {
      plain.push_char(character)
    }
  }

  // An invisible character may have stood between a letter and its accent.
  unicode.name_key(unicode.words(plain).join(" "))
}

// Whether it has only white space and invisible characters. `is_blank` only knows ASCII's spaces.
pub fn looks_blank(text: Str) -> Bool { key(text).is_empty() }

const blank_braille_cell: Char = '\u{2800}'

fn is_invisible(character: Char) -> Bool {
  is_control = character is '\u{0}'..='\u{1f}' | '\u{7f}'..='\u{9f}'
  is_control or unicode.is_default_ignorable(character)
}
