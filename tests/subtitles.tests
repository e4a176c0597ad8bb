// Reads subtitle files, and checks their lines' times, words, speakers, colors and marks.

import captions { Cast, FrameRate, Line, Video, read_subtitles }
import ./helpers { at, demo_font, hd, one_by_one, painted, reports, shown, timed }
import ./helpers { cyan, gray, green, pink, red, white, yellow }

test "an SRT file's tags are dropped, and its cues are on their own frames" {
  file = """
    1
    00:00:01,000 --> 00:00:02,500
    <I>Yes.</I>
    <font color="red">No.</font>

    2
    1:00:00.000 --> 1:00:01.000
    <I think> 1 < 2 &amp;lt; &lt;i&gt; R&D
    """
  lines = read_subtitles("\u{feff}" + file.replace("\n", "\r\n"))
  expect shown(lines) == [
    ("Yes.\nNo.", white, at(602, 628, 74, 76)),
    ("<I think> 1 < 2 &lt; <i> R&D", white, at(404, 664, 472, 40)),
  ]

  var track = captions.plan(lines, demo_font(), hd)
  for number in [24, 25, 62, 63, 89_999, 90_000, 90_024, 90_025] {
    expect painted(edit track, number).any(byte => byte != gray)
      == (number is 25..=62 | 90_000..=90_024)
  }
}

test "a WebVTT file's voices get names and colors, and each cue reads downward" {
  file = """
    WEBVTT

    NOTE Act one

    quarrel
    00:01.000 --> 00:03.000 align:start
    <v Nora>You're late.</v>
    <v.loud Ivan>I <00:02.000>tried!

    00:03.000 --> 00:04.000
    <v Nora>Yes.</v> [A door slams]

    """
  lines = read_subtitles(file)
  seen = shown(lines)
  expect seen == [
    ("Ivan: I tried!", cyan, at(534, 664, 210, 40)),
    ("Nora: You're late.", yellow, at(494, 616, 292, 40)),
    ("[A door slams]", white, at(520, 664, 240, 40)),
    ("Yes.", yellow, at(602, 616, 74, 40)),
  ]

  typed = List.filled_by(4, i => Line {
    start: lines[i].start,
    end: lines[i].end,
    text: seen[i].0,
    color: seen[i].1,
  })

  var track = captions.plan(lines, demo_font(), hd), plain = captions.plan(typed, demo_font(), hd)
  for number in [25, 75] {
    expect painted(edit track, number) == painted(edit plain, number)
  }
}

test "a file with no words gives no lines, and a malformed one is refused" {
  expect read_subtitles(each("", "WEBVTT", "00:01,000 --> 00:02,000")).is_empty()
  expect read_subtitles("1\n00:01,000 --> 00:02,000\nYes.\n\nNo.") fails captions.BadSubtitles {
    line_number: 5,
    fault: :no_time_line,
  }
}

test "a report about a line that was read gives its time line" {
  file = "WEBVTT\n\n00:01.000 --> 00:02.000\n<v Zoë>Yes.\n\n00:04.000 --> 00:03.000\n<v Zoë>No.\n"
  expect reports(read_subtitles(file)) == [
    "lines[0] can't be shown: the font has no U+00EB (line 3 of the file)",
    "lines[1] can't be shown: its time range has no frames (line 6 of the file)",
  ]

  lines = read_subtitles("1\n00:01,000 --> 00:02,000\n<v Nora>Yes.<v Ivan>No.")
  expect captions.plan_lossy(lines, demo_font(), Video { ..hd, width: 320, height: 72 }).1
    == [captions.Omission { line: 1, reason: :no_room, file_line: 2 }]
}

test "a time that was rounded up is a frame late" {
  lines = read_subtitles("00:01,042 --> 00:02,042\nYes.\n\n00:00,042 --> 00:00,083\nNo.")
  film = Video { ..hd, rate: FrameRate { frames: 24 } }
  (planned, omissions) = captions.plan_lossy(lines, demo_font(), film)
  expect omissions.map(omission => "{omission}")
    == ["lines[1] can't be shown: its time range has no frames (line 4 of the file)"]

  var track = planned
  for number in [25, 26, 49, 50] {
    expect painted(edit track, number).any(byte => byte != gray) == (number is 26 | 49)
  }
}

test "words that look like a voice tag are taken for one" {
  expect shown(read_subtitles(timed(1, 2, "We saw <V for Vendetta> twice."))) == [
    ("for Vendetta: twice.", yellow, at(472, 664, 334, 40)),
    ("We saw", white, at(574, 616, 130, 40)),
  ]
}

test "a name and a colon only start a speaker's line if the name is in the cast" {
  file = "00:01,000 --> 00:02,000\n- <i>NORA: Listen:</i>\nACT TWO: now.\n- No.\n"
  lines = read_subtitles(file, Map.of_pairs([("NORA", red)]))
  expect lines[1].speaker == "NORA" and lines[1].text == "Listen:\nACT TWO: now."
  expect shown(lines) == [
    ("- No.", white, at(598, 664, 82, 40)),
    ("NORA: Listen:\nACT TWO: now.", red, at(512, 580, 254, 76)),
  ]

  expect shown(read_subtitles(file))
    == [("- NORA: Listen:\nACT TWO: now.\n- No.", white, at(512, 592, 254, 112))]
}

fn in_turn(voices: [Str]) -> Text { one_by_one(voices.map(name => "<v {name}>Yes.")) }

test "a speaker outside the cast takes the color that the fewest have" {
  lines = read_subtitles(in_turn(["A", "B", "C", "D", "E", "A"]), Map.of_pairs([("E", yellow)]))
  seen = shown(lines)
  expect seen.map(line => line.1) == [cyan, green, pink, yellow, yellow, cyan]
  expect seen.map(line => line.0) == ["A: Yes.", "B: Yes.", "C: Yes.", "D: Yes.", "E: Yes.", "Yes."]
  expect seen[5].2 == at(602, 664, 74, 40)
}

test "the silent members of a cast count toward a color, and a voice that says nothing doesn't" {
  cast: Cast = Map.of_pairs([("X", yellow), ("Y", yellow), ("Z", green), ("a", red)])
  file = "00:00,000 --> 00:01,000\n<v Mute> \n\n" + in_turn(["A", "a", "B", "C", "D", "E", "F"])
  expect read_subtitles(file, cast).map(line => line.color)
    == [cyan, red, pink, cyan, green, pink, yellow]
}

fn with_cast(cue: Str) -> List<Line> {
  read_subtitles(timed(1, 2, cue), Map.of_pairs([("NORA", red), ("IVAN", cyan)]))
}

test "a cast name counts after any dash, and with spaces around it" {
  row = each("-IVAN: No.", "– IVAN : No.", "&lrm;IVAN&nbsp;: No.", " IVAN: No.")
  lines = with_cast("NORA: Yes.\n{row}")
  expect lines[0].speaker == "IVAN" and lines[0].text == "No."
  expect shown(lines)
    == [("IVAN: No.", cyan, at(560, 664, 160, 40)), ("NORA: Yes.", red, at(546, 616, 188, 40))]
}

test "a cast name counts after a mark and a space" {
  expect shown(with_cast(`{\an8} NORA: Listen.`)) == [("NORA: Listen.", red, at(524, 16, 230, 40))]
}

test "a dash with no name ends a speaker's line, and doesn't split nobody's" {
  expect shown(with_cast("NORA: Yes.\n-No."))
    == [("-No.", white, at(604, 664, 72, 40)), ("NORA: Yes.", red, at(546, 616, 188, 40))]
  expect shown(with_cast("-Yes.\n-No.")) == [("-Yes.\n-No.", white, at(596, 628, 86, 76))]
}

test "a row with more than spaces after its name stays with the speaker before" {
  expect shown(with_cast("NORA: Yes.\nIVAN (off): No."))
    == [("NORA: Yes.\nIVAN (off): No.", red, at(518, 628, 242, 76))]
}

test "an entity that isn't decoded is text, so it hides a cast name" {
  lines = with_cast("NORA: Yes.\nIVAN&#160;: No.")
  expect lines.map(line => line.speaker) == ["NORA"]
  expect shown(lines) == [("NORA: Yes.\nIVAN&#160;: No.", red, at(498, 628, 282, 76))]
}

test "a mark sends its own cue to the top, and not the next" {
  file = "1\n00:01,000 --> 00:02,000\n\{\\an8}Yes.\nNo.\n\n2\n00:02,000 --> 00:03,000\nNo."
  expect shown(read_subtitles(file))
    == [("Yes.\nNo.", white, at(602, 16, 74, 76)), ("No.", white, at(610, 664, 60, 40))]
}

test "a cast name may follow a mark, and a top line introduces its speaker" {
  file = """
    00:01,000 --> 00:02,000
    <i>\{\\an8}NORA: Listen.</i>

    00:02,000 --> 00:03,000
    NORA: Yes.
    """
  lines = read_subtitles(file, Map.of_pairs([("NORA", red)]))
  expect lines.all(line => line.speaker == "NORA")
  expect shown(lines)
    == [("NORA: Listen.", red, at(524, 16, 230, 40)), ("Yes.", red, at(602, 664, 74, 40))]
}

test "only three marks mean the top, and other things in braces are text" {
  file = one_by_one([`{\an9}Yes.`, `Yes. {\an7}`, `{\an2}Yes.`, `{\an0} {\AN8} {sighs}`])
  expect shown(read_subtitles(file)) == [
    ("Yes.", white, at(602, 16, 74, 40)),
    ("Yes.", white, at(602, 16, 74, 40)),
    ("Yes.", white, at(602, 664, 74, 40)),
    (`{\an0} {\AN8} {sighs}`, white, at(448, 664, 384, 40)),
  ]
}

test "a mark alone gives no line, and a top line is named and reported like any other" {
  file = """
    WEBVTT

    00:01.000 --> 00:02.000
    \{\\an8}

    00:02.000 --> 00:03.000
    \{\\an8}<v Nora>Yes.

    00:03.000 --> 00:04.000
    \{\\an8}Zoë
    """
  lines = read_subtitles(file)
  expect lines.size == 2 and shown(lines[..1]) == [("Nora: Yes.", yellow, at(554, 16, 172, 40))]
  expect reports(lines) == ["lines[1] can't be shown: the font has no U+00EB (line 9 of the file)"]
}

test "a mark anywhere in a cue sends all its lines to the top, where they still read downward" {
  cue = each(
    `{\an8}<v Nora>Yes.<v Ivan>No.`,
    `<v Nora>Yes.<v Ivan>No.{\an8}{\an2}`,
    `{\an2}<v Nora>Yes.<v Mute>{\an8}<v Ivan>No.`,
  )
  expect shown(read_subtitles(one_by_one([cue])))
    == [("Nora: Yes.", yellow, at(554, 16, 172, 40)), ("Ivan: No.", cyan, at(564, 64, 152, 40))]
}

test "a mark in a label, a setting or a tag does nothing, and nor does a line setting" {
  file = """
    WEBVTT

    \{\\an8}
    00:01.000 --> 00:02.000 line:0 \{\\an8}
    <font \{\\an8}>Yes.
    """
  expect shown(read_subtitles(file)) == [("Yes.", white, at(602, 664, 74, 40))]
}
