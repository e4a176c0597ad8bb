import ./mask { drawn }

// The a, b and é are plain. The f overhangs on both sides, the g hangs below the font's descent,
// and the s has soft edges.
pub fn small_font() -> Font {
  soft = Mask { width: 2, height: 3, coverage: [40, 255, 130, 1, 255, 200] }
  glyphs = Map.of_pairs([
    (' ', Glyph { advance: 2, left: 0, bottom: 0, shape: Mask.clear(0, 0) }),
    ('a', Glyph { advance: 3, left: 0, bottom: 0, shape: drawn(["##", "##"]) }),
    ('b', Glyph { advance: 3, left: 0, bottom: 0, shape: drawn(["#.", "##", "##"]) }),
    ('é', Glyph { advance: 3, left: 0, bottom: 0, shape: drawn([".#", "##", "#."]) }),
    ('f', Glyph { advance: 2, left: -1, bottom: 0, shape: drawn(["..##", ".#..", "#..."]) }),
    ('g', Glyph { advance: 3, left: 1, bottom: -2, shape: drawn(["#", "#", "#"]) }),
    ('s', Glyph { advance: 3, left: 0, bottom: 0, shape: soft }),
  ])
  Font { ascent: 3, descent: 1, glyphs }
}
