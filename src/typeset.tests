import ./font { small_font }
import ./mask { Mask, drawn }
import ./trimming { trimmed }

fn picture(text: Str, max_width: Int) -> Mask {
  font = small_font()
  box = typeset(text, font, max_width)
  var mask = Mask.clear(box.width, box.height)
  for mark in box.marks {
    mask.add(glyph_for(mark.character, font).shape, mark.x, mark.y)
  }

  mask
}

fn rows(text: Str, max_width: Int) -> Text {
  var rows = Map<Int, Text>()
  for mark in typeset(text, small_font(), max_width).marks {
    rows.get_or_insert(mark.y / 4, "").push_char(mark.character)
  }

  rows.values().join("/")
}

test "rows are centered, and their glyphs share a baseline" {
  expect picture("ab a\nb", 99) == drawn([
    "...#.......",
    "##.##...##.",
    "##.##...##.",
    "...........",
    "....#......",
    "....##.....",
    "....##.....",
    "...........",
  ])
}

test "the box grows for glyphs that stick out" {
  expect picture("f", 99) == drawn(["..##", ".#..", "#...", "...."])
  expect picture("g", 99) == drawn(["...", "...", ".#.", ".#.", ".#."])
}

test rows {
  "aa bb", 14             => "aabb"
  "aa bb", 13             => "aa/bb"
  "a a a a a b", 23       => "aaa/aab"
  "aaaaab", 15            => "aaa/aab"
  "\n a\t b \r\n\nb\n", 8 => "ab/b"
  "\u{feff}e\u{301}", 99  => "é"
  " \n", 99               => ""
}

test "a character that the font lacks is named" {
  expect typeset("ab z", small_font(), 99) fails MissingGlyph { character: 'z' }
}

type Letter = Int where 0 <= it < 7

test "every letter is kept, in order and inside the box" (letters: List<Letter>, max_width: u8) {
  font = small_font()
  text = letters.map(letter => "abfgs \n"[letter..letter + 1]).join("")
  box = typeset(text, font, max_width)
  expect box.width <= max(max_width, 4)
  expect box.marks.map(mark => mark.character) == text.char_list().filter(c => not c.is_space())
  for mark in box.marks {
    shape = glyph_for(mark.character, font).shape
    expect 0 <= mark.x <= box.width - shape.width and 0 <= mark.y <= box.height - shape.height
  }
}

// These are spaces, line ends, invisible characters, accents, and a letter that the font lacks.
const oddities = [
  'a', 'e', 'g', 'z', ' ', '\t', '\n', '\r', '\u{b}', '\u{c}', '\u{a0}', '\u{ad}', '\u{301}',
  '\u{feff}',
]

type Oddity = Int where 0 <= it < 14

test "a trimmed font sets its text as the whole font does" (picks: List<Oddity>, max_width: u8) {
  var font = small_font(), text = ""
  for index, character in oddities {
    glyph = Glyph { advance: 1 + index, left: 0, bottom: index, shape: drawn(["#"]) }
    if character != 'z' { font.glyphs[character] = glyph }
  }

  for pick in picks { text.push_char(oddities[pick]) }
  needed = trimmed(font, [text])
  box = typeset(text, font, max_width) catch missing {
    expect typeset(text, needed, max_width) fails MissingGlyph { character: missing.character }
    return
  }

  expect typeset(text, needed, max_width) == box and not needed.glyphs.has('b')
}

test "the shape of a glyph that isn't drawn changes nothing" (picks: List<Oddity>, max_width: u8) {
  var font = small_font(), text = ""
  for character in oddities { font.glyphs[character] = glyph_for('a', small_font()) }
  for pick in picks { text.push_char(oddities[pick]) }
  box = typeset(text, font, max_width)

  for character, edit glyph in font.glyphs {
    if not box.marks.any(mark => mark.character == character) {
      glyph = Glyph { advance: glyph.advance, left: -9, bottom: -9, shape: Mask.clear(20, 20) }
    }
  }

  expect typeset(text, font, max_width) == box
}

// NFC joins, replaces, splits or reorders these, and what it gives is among them too.
const spellings = [
  'e', '\u{301}', '\u{316}', 'é', '\u{2126}', '\u{3a9}', '\u{38f}', '\u{958}', '\u{915}', '\u{93c}',
]

type Spelling = Int where 0 <= it < 10

test "text is set with its accents joined, or else as written, if the font has either" (
  picks: [Spelling; 3],
  lacking: [Spelling; 2],
) {
  var font = small_font(), text = ""
  for character in spellings { font.glyphs[character] = glyph_for('a', small_font()) }
  for pick in lacking { _ = font.glyphs.swap_remove(spellings[pick]) }
  for pick in picks { text.push_char(spellings[pick]) }

  forms = [unicode.nfc(text).char_list(), text.char_list()]
  for used in [trimmed(font, [text]), font] {
    if forms.first_where(form => form.all(character => font.glyphs.has(character))) is some(form) {
      expect typeset(text, used, 99).marks.map(mark => mark.character) == form
    } else {
      expect typeset(text, used, 99) fails MissingGlyph { .. }
    }
  }
}

test "a space is reported if the font lacks the ordinary one too" {
  var font = small_font()
  _ = font.glyphs.swap_remove(' ')
  expect typeset("a\u{a0}b", font, 99) fails MissingGlyph { character: '\u{a0}' }
}

// NFC joins the first two into the third, and turns an en quad into an en space.
const spaced_spellings = ['e', '\u{301}', 'é', '\u{2000}', '\u{2002}', '\u{a0}']

type SpacedSpelling = Int where 0 <= it < 6

test "text is set in a form whose letters the font has, with as many real spaces as can be" (
  picks: [SpacedSpelling; 4],
  is_in_font: [Bool; 6],
) {
  var font = small_font(), text = ""
  for index, character in spaced_spellings {
    font.glyphs[character] = glyph_for('a', small_font())
    if not is_in_font[index] { _ = font.glyphs.swap_remove(character) }
  }

  for pick in picks { text.push_char(spaced_spellings[pick]) }
  forms = [unicode.nfc(text).char_list(), text.char_list()].filter(
    form => form.all(character => font.glyphs.has(character) or character.is_space())
  )
  best = forms.min_by(form => form.count(character => not font.glyphs.has(character)))
  for used in [trimmed(font, [text]), font] {
    box = typeset(text, used, 99) catch missing {
      expect best is none and not missing.character.is_space()
      continue
    }

    // Every glyph here is 3 wide, and the ordinary space is 2.
    form = try best
    expect box.marks.map(mark => mark.character) == form.filter(each => font.glyphs.has(each))
    expect box.width == form.sum(each => if font.glyphs.has(each) { 3 } else { 2 })
  }
}
