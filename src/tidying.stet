// Decides which characters a text is set with. That covers its line ends, its invisible characters,
// its accents and its spaces.

import unicode
import ./font { Font }

// Cleans the text, and joins its accents to their letters unless the font suits it better as it's
// written.
pub fn visible_text(text: Str, font: Font) -> Text {
  written = cleaned(text)
  joined = unicode.nfc(written)
  if joined != written and suits_better(written.char_list(), joined.char_list(), font) {
    return written
  }

  joined
}

// Drops what's never drawn, such as a byte order mark, and makes every line end a line feed.
pub fn cleaned(text: Str) -> Text {
  var kept = ""
  for character in text.chars {
    if is_line_end(character) {
      kept.push('\n')
    } else if not unicode.is_default_ignorable(character) {
      kept.push_char(character)
    }
  }

  kept
}

// NFC turns an en quad into an en space, so one form of a text can need fewer stand-ins than
// another.
fn suits_better(form: [Char], other: [Char], font: Font) -> Bool {
  can_set_all(form, font)
    and (not can_set_all(other, font) or count_lacking(form, font) < count_lacking(other, font))
}

pub fn can_set_all(characters: [Char], font: Font) -> Bool {
  characters.all(character => is_between_words(character) or can_set(character, font))
}

pub fn count_lacking(characters: [Char], font: Font) -> Int {
  characters.count(character => not is_between_words(character) and not font.glyphs.has(character))
}

// A clear glyph stands in for a space that the font lacks, if it has the ordinary one.
pub fn can_set(character: Char, font: Font) -> Bool {
  font.glyphs.has(character) or (is_kind_of_space(character) and font.glyphs.has(' '))
}

// CR LF counts twice, which does no harm, since empty rows are dropped.
fn is_line_end(character: Char) -> Bool {
  character is '\n' | '\r' | '\u{b}' | '\u{85}' | '\u{2028}' | '\u{2029}'
}

// These are the characters that `words` splits at.
pub fn is_between_words(character: Char) -> Bool { character is ' ' | '\t' | '\n' | '\u{c}' | '\r' }

// It's the ordinary space or another kind, such as a no-break or an ideographic one.
pub fn is_kind_of_space(character: Char) -> Bool { unicode.category(character) is :space_separator }
