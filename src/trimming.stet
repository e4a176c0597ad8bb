// Cuts a font down to the glyphs that some texts need, so that a track doesn't keep all of it.

part proofs/trimming

import unicode
import ./font { Font }
import ./tidying { can_set, can_set_all, cleaned, count_lacking, visible_text }
import ./typeset { is_missing }

pub spec fn is_part_of(kept: Font, font: Font) -> Bool {
  kept.ascent == font.ascent
    and kept.descent == font.descent
    and every character, glyph in kept.glyphs { font.glyphs.get(character) == glyph }
}

// The text has the same characters in both fonts, and they lack the same ones.
pub spec fn is_enough_for(text: Str, kept: Font, font: Font) -> Bool {
  opaque

  visible_text(text, font) returns _
    and (if visible_text(text, kept) returns again { again == visible_text(text, font) })
    and kept.glyphs.has(' ') == font.glyphs.has(' ')
    and every character in visible_text(text, font).chars {
      kept.glyphs.has(character) == font.glyphs.has(character)
    }
}

// Returns a font with just the glyphs that these texts need.
pub fn trimmed(font: Font, texts: [Str]) -> Font {
  claim is_part_of(result, font), every text in texts { is_enough_for(text, result, font) }

  var characters = Set.of([' '])
  for index, text in texts {
    invariant characters.has(' '), every i in 0..index { visible_text(texts[i], font) returns _ }
    invariant every i in 0..index {
      every character in visible_text(texts[i], font).chars { characters.has(character) }
    }

    characters.extend(visible_text(text, font).char_list())
  }

  var needed = Font { ascent: font.ascent, descent: font.descent, glyphs: Map() }
  for character in characters {
    invariant every done in characters {
      needed.glyphs.has(done) or _rest.has(done) or not font.glyphs.has(done)
    }

    if font.glyphs.get(character) is some(glyph) { needed.glyphs[character] = glyph }
  }

  prove is_part_of(needed, font)
  prove every text in texts {
    every character in visible_text(text, font).chars {
      needed.glyphs.has(character) == font.glyphs.has(character)
    }
  }

  prove every text in texts { is_enough_for(text, needed, font) } by {
    is_joined_alike(text, needed, font)
  }

  needed
}
