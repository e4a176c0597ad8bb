// Finds letters that are read from right to left. The typesetter would set them backward.

import unicode

// These ranges have digits, marks and punctuation too, which don't count.
pub fn is_right_to_left(character: Char) -> Bool {
  match Int(character) {
    0x590..=0x8ff | 0xfb1d..=0xfdff | 0xfe70..=0xfeff | 0x1_0800..=0x1_0fff | 0x1_e800..=0x1_efff =>
      unicode.is_letter(character)
    else => false
  }
}

pub spec fn is_left_to_right(text: Str) -> Bool {
  every character in text.chars { not is_right_to_left(character) }
}

// The letter is in the text, and no other such letter comes before it.
pub spec fn is_first_right_to_left(letter: Char, text: Str) -> Bool {
  text.char_list().filter(is_right_to_left).first() == letter
}

pub fn first_right_to_left(text: Str) -> Char? {
  claim (result is none) == is_left_to_right(text)
  claim if result is some(letter) { is_first_right_to_left(letter, text) }

  // Nearly every line has none, and this finds that out without making a list.
  if not text.chars.any(is_right_to_left) { return none }
  text.char_list().first_where(is_right_to_left)
}
