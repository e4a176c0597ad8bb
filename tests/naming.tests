// Checks which lines are shown with their speakers' names.

import captions { Color, Font, FrameRate, Glyph, Line, Mask, Omission, Video, read_subtitles }
import random
import ./helpers {
  at, demo_font, hd, one_by_one, painted, reports, shown, tight, timed, with_colon,
}
import ./helpers { cyan, gray, white, yellow }
import ../src/font { small_font }

fn says(speaker: Str, text: Str, start: Duration = 0s, end: Duration = 1s) -> Line {
  Line { start, end, text, color: yellow, speaker }
}

test "a name is repeated while someone else's caption shows in the same color, and once after" {
  lines = [
    says("Nora", "Yes.", 0s, 1s),
    says("Nora", "Yes.", 1s, 5s),
    says("Ivan", "No.", 2s, 3s),
    says("Ivan", "No.", 3s, 4s),
    says("Ivan", "No.", 5s, 6s),
    says("Ivan", "No.", 6s, 7s),
  ]
  track = captions.plan(lines, demo_font(), hd)
  expect List.filled_by(6, index => track.shows_name(index))
    == [true, true, true, true, true, false]
  expect track.position(0) == at(554, 664, 172, 40)
  expect track.position(2) == at(564, 616, 152, 40) and track.position(3) == track.position(2)
  expect track.position(4) == at(564, 664, 152, 40) and track.position(5) == at(610, 664, 60, 40)
  expect not track.shows_name(-1) and not track.shows_name(6)
}

test "two speakers who start together in one color are both named, and so is the next line" {
  file = one_by_one(["Nora", "Ivan", "Olga", "Petr"].map(name => "<v {name}>Here."))
    + timed(5, 7, "<v Anna>Who took it?\n<v Nora>I did.")
    + timed(7, 8, "<v Nora>Go.")
    + timed(8, 9, "<v Nora>Yes.")
  expect shown(read_subtitles(file))[4..] == [
    ("Nora: I did.", yellow, at(546, 664, 188, 40)),
    ("Anna: Who took it?", yellow, at(482, 616, 316, 40)),
    ("Nora: Go.", yellow, at(560, 664, 158, 40)),
    ("Yes.", yellow, at(602, 664, 74, 40)),
  ]
}

test "a white speaker is named if nobody's line will appear while hers is showing" {
  (third, is_named) =
    each((timed(3, 5, "[Rain]"), true), (timed(5, 6, "[Rain]"), false), (timed(3, 5, "Zoë"), false))
  file = timed(1, 2, "NORA: Hi.") + timed(2, 5, "NORA: Yes.") + third
  lines = read_subtitles(file, Map.of_pairs([("NORA", white)]))
  track = captions.plan_lossy(lines, demo_font(), hd).0
  expect track.shows_name(1) == is_named
  expect track.position(1) == if is_named { at(546, 664, 188, 40) } else { at(602, 664, 74, 40) }
}

test "a white speaker is named beside nobody's line in the same cue" {
  file = timed(1, 2, "NORA: Hi.") + timed(2, 3, "\{\\an8}NORA: Are you there?\n- No.")
  lines = read_subtitles(file, Map.of_pairs([("NORA", white)]))
  expect lines.map(line => line.speaker) == ["NORA", "NORA", none]
  expect shown(lines)[1..] == [
    ("NORA: Are you there?", white, at(460, 16, 360, 40)),
    ("- No.", white, at(598, 64, 82, 40)),
  ]
}

test "nearly equal colors count as different, so names are left off" {
  nearly_yellow = Color { ..yellow, red: 254 }
  file = timed(1, 2, "<v Nora>Hi.")
    + timed(2, 3, "<v Ivan>Hi.")
    + timed(3, 4, "<v Nora>Yes.")
    + timed(4, 5, "<v Ivan>Yes.")
  seen = shown(read_subtitles(file, Map.of_pairs([("Nora", nearly_yellow)])))
  expect seen[..2].map(line => line.0) == ["Nora: Hi.", "Ivan: Hi."]
  expect seen[2..]
    == [("Yes.", nearly_yellow, at(602, 664, 74, 40)), ("Yes.", yellow, at(602, 664, 74, 40))]
}

test "all of a speaker's lines in their first cue are named" {
  file = timed(1, 2, "<v Nora>Who is it?<v Ivan>Me.<v Nora>Come in.")
  expect shown(read_subtitles(file)) == [
    ("Nora: Come in.", yellow, at(516, 664, 246, 40)),
    ("Ivan: Me.", cyan, at(562, 616, 156, 40)),
    ("Nora: Who is it?", yellow, at(508, 568, 264, 40)),
  ]
}

test "a name is never dropped to fit, and a blank or reported line introduces nobody" {
  lines = [
    Line { start: 0s, end: 2s, text: "Yes." },
    says("Nora", "No.", 1s, 2s),
    says("Nora", " ", 2s, 3s),
    says("Nora", "No.", 3s, 4s),
    says("Nora", "No.", 4s, 5s),
  ]
  strip = Video { ..hd, width: 320, height: 72 }
  (planned, omissions) = captions.plan_lossy(lines, demo_font(), strip)
  var track = planned
  expect omissions == [Omission { line: 1, reason: :no_room }]
  expect captions.plan(
    lines.map(line => Line { ..line, speaker: none }),
    demo_font(),
    strip,
  ) succeeds
  expect List.filled_by(5, index => track.shows_name(index)) == [false, false, false, true, false]
  expect track.position(2) is none and painted(edit track, 60).all(byte => byte == gray)
  expect track.position(3) == at(80, 16, 158, 40) and track.position(4) == at(130, 16, 60, 40)
}

test "a line is reported for its name, but only if it could be shown without it" {
  lines = [
    says("Zoë", "Yes."),
    says("\u{5d0}", "Yes."),
    says("Nora\n".repeat(30), "Yes."),
    says("\u{5d0}", "Zoë"),
    says("Zoë", "Yes.", 1s, 1s),
    says("\u{5d0}", "\u{a0}"),
    says("Mr.\u{a0}Smith", "Yes."),
  ]
  expect reports(lines) == [
    "lines[0] can't be shown: the font has no U+00EB",
    "lines[1] can't be shown: U+05D0 is written right to left",
    "lines[2] can't be shown: it's too large for the picture",
    "lines[3] can't be shown: the font has no U+00EB",
    "lines[4] can't be shown: its time range has no frames",
  ]
}

test "a line that has no ink once it's named is blank, as the same text would be" {
  // The font only has the name as it's written, so the text's accent isn't joined either.
  var font = small_font()
  for character in "\u{2126}:e\u{301}".chars {
    font.glyphs[character] = Glyph { advance: 1, left: 0, bottom: 0, shape: Mask.clear(1, 1) }
  }

  expect captions.plan([says("a", "e\u{301}")], font, hd).shows_name(0)
  expect captions.plan([says("\u{2126}", "e\u{301}")], font, hd).position(0) is none
}

fn is_last_shown(lines: [Line], font: Font, video: Video) -> Bool {
  captions.plan_lossy(lines, font, video, tight).0.position(lines.size - 1) is not none
}

fn is_sharing_with(line: Line, other: Line) -> Bool {
  other.color == line.color
    and other.speaker != line.speaker
    and max(line.start, other.start) < min(line.end, other.end)
}

// Types the names in by hand, as README.md says to, and only plans lines that have no speakers.
// There has to be a frame at each line's start.
fn named_by_hand(lines: [Line], font: Font, video: Video) -> List<Line> {
  var typed = lines.map(line => Line { ..line, speaker: none }), placed = List<Int>()
  showable =
    List.filled_by(lines.size, i => Int(i)).filter(i => is_last_shown([typed[i]], font, video))
  sharing = showable.filter(i => showable.any(j => is_sharing_with(lines[i], lines[j])))
  for index in showable.sorted_by(i => lines[i].start) {
    line = lines[index]
    is_known = placed.last_where(i => lines[i].color == line.color and lines[i].start < line.start)
        is some(last)
      and lines[last].speaker == line.speaker
      and not sharing.has(last)
      and not sharing.has(index)
    if line.speaker is some(name) and not is_known { typed[index].text = "{name}: {line.text}" }
    if is_last_shown((placed + [index]).map(i => typed[i]), font, video) { placed.push(index) }
  }

  typed
}

test "speakers' lines are planned and painted as if their names were typed in" (seed: u32) {
  var rng = random.new(seed), lines = List<Line>()
  font = with_colon(small_font(), 'g')
  speakers: List<Text?> = [none, "f", "f", "f", "s", "s", "s ", "", "z", "\u{5d0}", "s".repeat(30)]
  for _ in 0..14 {
    start = rng.below(7) * 1s
    lines.push(Line {
      start,
      end: start + rng.below(5) * 1s,
      text: ["a", "b", "ab", "ab ba", "e\u{301}", " ", "y"][rng.below(7)],
      color: [white, yellow, yellow][rng.below(3)],
      speaker: speakers[rng.below(speakers.size)],
      is_top: rng.below(3) == 0,
    })
  }

  video = Video {
    width: 12 + rng.below(40),
    height: 6 + rng.below(20),
    rate: FrameRate { frames: 1 },
  }

  typed = named_by_hand(lines, font, video)
  var actual = captions.plan_lossy(lines, font, video, tight)
  var expected = captions.plan_lossy(typed, font, video, tight)
  expect actual.1 == expected.1
  for index, line in lines {
    place = expected.0.position(index)
    expect actual.0.position(index) == place
    expect actual.0.shows_name(index) == (place is not none and typed[index].text != line.text)
  }

  for number in 0..10 {
    expect painted(edit actual.0, number) == painted(edit expected.0, number)
  }
}
