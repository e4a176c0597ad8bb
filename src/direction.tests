// The first and last letters of each range, then the nearest ones outside it, and then an Arabic
// digit, comma and vowel sign, a Hebrew hyphen, and two direction marks.
test is_right_to_left {
  each("\u{5d0}\u{8c9}\u{fb1d}\u{fdfb}\u{fe70}\u{fefc}".char_list())                     => true
  each("\u{10800}\u{10ff6}\u{1e800}\u{1eebb}".char_list())                               => true
  each("\u{588}\u{904}\u{fb17}\u{ff21}\u{107ba}\u{11003}\u{1e7fe}\u{20000}".char_list()) => false
  each("\u{661}\u{60c}\u{64e}\u{5be}\u{61c}\u{200f}".char_list())                        => false
}

// A line is checked as it's written, and drawn in NFC. Two texts with the same NFC have the same
// NFD, so this shows that both have such a letter or neither does.
test "normalizing a text never adds or removes its only right-to-left letter" {
  for code in 0..0x11_0000 {
    character = Char.of(u32(code)) else continue
    expect unicode.nfd("{character}").chars.any(is_right_to_left) == is_right_to_left(character)
  }
}
