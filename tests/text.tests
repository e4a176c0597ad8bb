// Checks what becomes of right-to-left letters, accents, line ends and unusual spaces.

import captions { FrameRate, Glyph, Line, Mask, Video }
import ./helpers { at, demo_font, gray, hd, painted, picture_of, place_of, reports, said, tight }
import ../src/font { small_font }
import ../src/mask { drawn }

const tiny = Video { width: 12, height: 8, rate: FrameRate { frames: 10 } }

test "a line with Hebrew is reported and takes no room, whether or not the font has its letters" {
  var font = demo_font()
  if each(false, true) {
    for letter in "\u{5d0}\u{5d1}".chars { font.glyphs[letter] = copy try font.glyphs.get('x') }
  }

  lines = [said("Say \u{5d0}\u{5d1}"), said("Yes.")]
  expect captions.plan(lines, font, hd) fails captions.Omitted { .. }
  expect reports(lines, font) == ["lines[0] can't be shown: U+05D0 is written right to left"]

  track = captions.plan_lossy(lines, font, hd).0
  expect track.position(0) is none and track.position(1) == at(602, 664, 74, 40)
}

test "a line with Arabic is reported for that, though it has no frames either" {
  expect reports([Line { start: 1s, end: 1s, text: "\u{644}\u{627}" }])
    == ["lines[0] can't be shown: U+0644 is written right to left"]
}

// Four right-to-left letters, two of which NFC changes, and then characters that aren't such
// letters.
const mixed_scripts = [
  '\u{5d0}', '\u{627}', '\u{fb1d}', '\u{1e900}', '\u{653}', '\u{661}', '\u{200f}', 'a', 'z', ' ',
  '\n',
]

type MixedScript = Int where 0 <= it < 11

test "a line is reported for its first right-to-left letter, whatever else is wrong with it" (
  texts: [List<MixedScript>; 3],
  levels: [u8?; 6],
  has_frames: Bool,
) {
  // The font may lack each of the first six, or have a clear glyph for it.
  var font = small_font()
  for index, level in levels {
    shape = Mask { width: 1, height: 1, coverage: [level else continue] }
    font.glyphs[mixed_scripts[index]] = Glyph { advance: 1, left: 0, bottom: 0, shape }
  }

  lines = texts.map(picks => Line {
    start: 0s,
    end: if has_frames { 1s } else { 0s },
    text: picks.map(pick => "{mixed_scripts[pick]}").join(""),
  })

  (track, omissions) = captions.plan_lossy(lines, font, tiny, tight)
  for index, picks in texts {
    report = omissions.filter(each => each.line == index).map(each => "{each}").join("")
    if picks.first_where(pick => pick < 4) is some(pick) {
      code = Int(mixed_scripts[pick]).hex(4).upper_ascii()
      expect report.ends_with(": U+{code} is written right to left")
        and track.position(index) is none
    } else {
      expect not report.contains("right to left")
    }
  }
}

test "a direction mark is ignored" { expect place_of("Yes.\u{200f}") == at(602, 664, 74, 40) }

test "a line is shown if the font has its characters, though not what NFC makes of them" {
  var font = small_font()
  for character in "\u{301}\u{2126}".chars {
    font.glyphs[character] = Glyph { advance: 1, left: 0, bottom: 2, shape: drawn(["#"]) }
  }

  lines = [Line { start: 0s, end: 1s, text: each("a\u{301}", "\u{2126}") }]
  var track = captions.plan(lines, font, tiny, tight)
  expect painted(edit track, 0).any(byte => byte != gray)
}

test "every kind of line end starts a row" {
  line_end = each("\n", "\r", "\r\n", "\u{b}", "\u{85}", "\u{2028}", "\u{2029}")
  expect place_of("Yes.{line_end}No.") == at(602, 628, 74, 76)
}

test "a space that the font lacks is as wide as its ordinary one" {
  expect place_of("Mr.\u{a0}Smith") == at(558, 664, 164, 40)
  expect picture_of("Mr.\u{a0}Smith") == picture_of("Mr. Smith")
  expect place_of("Quoi\u{202f}?") == at(586, 664, 106, 40)
  expect place_of("Yes.\u{3000}No.") == at(570, 664, 140, 40)
}

test "a no-break space by itself is blank" { expect place_of("\u{a0}") is none }

test "a row doesn't wrap at a no-break space" {
  narrow = Video { ..hd, width: 240, height: 360 }
  expect place_of("Ask Mr. Smith", video: narrow) == at(56, 268, 126, 76)
  expect place_of("Ask Mr.\u{a0}Smith", video: narrow) == at(38, 268, 164, 76)
}

test "a line with a no-break space is still reported for a missing letter" {
  expect reports([said(each("Zoë\u{a0}Smith", "Smith,\u{a0}Zoë"))])
    == ["lines[0] can't be shown: the font has no U+00EB"]
}
