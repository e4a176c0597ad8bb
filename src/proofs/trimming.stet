// Why a trimmed font tidies a text as the whole one does, and lacks the same characters of it.

part of trimming

// A font that has the glyphs for one form of a text chooses that form too.
proof fn is_joined_alike(text: Str, kept: Font, font: Font) {
  require is_utf8(text), text.size <= Size.max_items(), is_part_of(kept, font)
  require kept.glyphs.has(' ') == font.glyphs.has(' '), visible_text(text, font) returns _
  require every character in visible_text(text, font).chars {
    kept.glyphs.has(character) == font.glyphs.has(character)
  }

  claim is_enough_for(text, kept, font)

  spec written = cleaned(text)
  part_lacks_no_fewer(written.char_list(), kept, font)
  part_lacks_no_fewer(unicode.nfc(written).char_list(), kept, font)
}

// Part of a font lacks all that the whole font does, and no more if it kept these characters.
proof fn part_lacks_no_fewer(characters: [Char], kept: Font, font: Font) {
  require characters.size <= Size.max_items(), is_part_of(kept, font)
  require kept.glyphs.has(' ') == font.glyphs.has(' ')
  decreases characters.size
  claim count_lacking(characters, kept) >= count_lacking(characters, font)
  claim if can_set_all(characters, kept) { can_set_all(characters, font) }
  claim if every character in characters {
    kept.glyphs.has(character) == font.glyphs.has(character)
  } {
    count_lacking(characters, kept) == count_lacking(characters, font)
      and can_set_all(characters, kept) == can_set_all(characters, font)
  }

  if characters.size > 0 {
    part_lacks_no_fewer(characters[..characters.size - 1], kept, font)
  }
}

pub proof fn is_missing_from_both(character: Char, text: Str, kept: Font, font: Font) {
  require is_utf8(text), text.size <= Size.max_items(), is_enough_for(text, kept, font)
  require is_missing(character, text, kept)
  claim not can_set(character, font)

  spec visible = visible_text(text, font)
  prove visible.char_list().map(each => Int(u32(each))) == utf8_chars(visible)
}
