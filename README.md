# captions

This Stet package paints outlined captions straight into raw video frames. It was made for recordings of rehearsals, in which people talk over one another, so it shows who's speaking and gives each line its own place on the screen.

You give it a subtitle file (SRT or WebVTT) and a bitmap font (BDF). It plans every caption once, and then paints each frame that you hand it. The frames are 8-bit I420 or NV12, which store one color for each block of four pixels. They're never converted, and only the captioned rows are touched.

## Captioning frames from a subtitle file
These commands make a project, add the package to it, and copy in a sample font and subtitle file. Set `CAPTIONS` to this folder's full path first. The package needs no permissions, but the program has to be allowed its three files.

```sh
stet new rehearsal tool empty
cd rehearsal
printf '  may read rehearsal.vtt\n  may read rehearsal-32.bdf\n  may edit frame.yuv\n' >> package.stet
stet add "$CAPTIONS" stage/captions
cp "$CAPTIONS/demo/rehearsal-32.bdf" "$CAPTIONS/demo/rehearsal.vtt" .
```

The subtitle file, rehearsal.vtt, has three cues. A *cue* is a time line and the rows of text below it.

```
WEBVTT

00:01.000 --> 00:04.000
<v Nora>You said eight o'clock.

00:02.500 --> 00:05.000
<v Ivan>I said I'd <i>try!</i></v> [A door slams]

00:05.000 --> 00:06.000
Nora: Don't.
```

Save this program as src/main.stet, and run it with `stet run`.

```stet
import io
import stage/captions { Color, FrameRate, Video }

fn main() {
  // The cast is optional. Ivan isn't in it, so he's given a color.
  cast: captions.Cast = Map.of_pairs([("Nora", Color { red: 255, green: 160, blue: 60 })])
  lines = captions.read_subtitles(io.read("rehearsal.vtt"), cast)
  font = captions.read_bdf(io.read("rehearsal-32.bdf"))
  video = Video { width: 1280, height: 720, rate: FrameRate { frames: 30_000, seconds: 1001 } }

  // This fails if any lines can't be shown, and says where they are in the file.
  var track = captions.plan(lines, font, video)

  // Do this for each frame of the recording. Here, frame 90 is plain gray.
  var frame = List.filled(track.frame_size(), u8(128))
  track.paint_i420(90, edit frame)
  io.save("frame.yuv", frame)
}
```

The frame that it saves has "Nora: You said eight o'clock." in orange, "Ivan: I said I'd try!" in yellow and "[A door slams]" in white. Each of those is a *line*, which is what one speaker, or nobody, says in a cue. A line that has been given a place is a *caption*.

To see captions in motion, run the demo from this folder. It writes six seconds of a made-up quarrel, as a video that players such as mpv and VLC can open. Its font has ASCII and a little more, under the license in demo/FONT-LICENSE.txt.

    stet build demo/main.stet -o tmp/demo
    tmp/demo > tmp/rehearsal.y4m

## Using the package
| Call | What it does |
|-|-|
| `read_subtitles(bytes, cast)` | Reads an SRT or WebVTT file, or fails with the first line at fault. `cast` maps names to colors, and is optional. |
| `read_bdf(bytes)` | Reads a BDF font, plain or with gray edges. |
| `plan(lines, font, video, style)` | Outlines the letters and places every line, or fails with the lines that can't be shown and why. `style` is optional. |
| `plan_lossy(…)` | Carries on without those lines, and reports them beside the track. |
| `track.position(index)` | Says where a line is painted. |
| `track.shows_name(index)` | Says whether a line is shown with its speaker's name. |
| `track.paint_i420(number, edit frame)`, `paint_nv12` | Paints a frame in place. Frames count from 0, and may come in any order. |
| `track.paint_planar(number, edit y, edit u, edit v, strides)`, `paint_semiplanar` | Does the same for a decoder's separate or padded planes. |

You don't have to start from files. You can build a `Font` from your own `Glyph`s, and write a line as `Line { start: 1s, end: 4s, text: "Yes.", color: orange, speaker: "Nora" }`, where the color and the speaker are optional.

A `Style` sets the font's `scale` (1), the `outline`'s thickness (2 pixels) and `outline_color` (black), the `margin` around the picture (16) and the `gap` between captions (8). A `Video`'s `color_space` is `:bt709` unless you choose `:bt601`, `:bt601_full` or `:bt709_full`.

### Who's speaking
A voice tag such as `<v Nora>` marks a speaker. In a cue that has none, so does a row that begins with a name from the cast and a colon, perhaps after a dash. A row that starts with a dash and has no cast name is nobody's. Tags for italics, fonts and the like are dropped.

A speaker's name goes before their line until its color is known to be theirs, so Nora's last line above is just "Don't.". To be exact, the name is left off if the last caption to begin on an earlier frame in that color was theirs, and neither line shares its color. A line *shares its color* if a line of that color by anyone else, or by nobody, is on any of its frames.

### Where captions go
Captions are centered, and stack upward from the bottom margin. If the middle of the picture is full, they go beside it. A cue's lines read downward, even if that leaves a hole in the stack.

To keep a line off an actor who's lying on the floor, write `{\an8}` anywhere in its cue's text, or give a handmade line `is_top: true`. Such *top lines* stack downward from the top margin.

NOTES.md has the finer rules for all of this.

## Limits
**Text and fonts**
- Text is only set from left to right. A line with a letter of Hebrew, Arabic or another right-to-left script is reported and isn't painted, whatever the font has.
- There's no kerning or shaping. Scripts that need shaping, such as Devanagari, and accents that can't be joined to their letters may be painted wrongly, with no report.
- A BDF font in Unicode or Latin-1, or one that names no character set, is read whole. One in another ISO8859, any KOI8, ASCII-0, ISO646.1991-IRV or Microsoft-CP1250 to CP1258 gives only its ASCII glyphs. Any other set is refused by name, since its glyphs could be painted for the wrong characters.
- A gray font that doesn't give its depth is garbled, since it's read as having one bit to a pixel.

**Subtitle files**
- Markup other than the tags, marks and entities in NOTES.md is painted as text. That includes `{\i1}`, `<br>` and `&#160;`. WebVTT settings such as `line:0` are ignored.
- Words that look like a tag are taken for one, so `<V for Vendetta>` makes a speaker called "for Vendetta". A stray row between a blank line and a time line is taken for that cue's label, and dropped. Neither is reported.
- A row of only spaces ends a cue, even in WebVTT.

**Speakers**
- Names have to match exactly, and nothing more is guessed. A row that begins `IVAN (off):` stays with the speaker before, and a row "-5 degrees" leaves them.
- Nearly equal colors count as different, so names may be left off though a viewer can't tell the speakers apart.

**Places**
- In a crowded picture, a top line can land at the bottom, with no report.
- If the middle of the picture has no room above a cue's other lines (or below them, at the top), a line takes whatever place is free, with no report. So an answer can be above its question.

**Times and frames**
- A time that was rounded up is a frame late. At 24 frames a second, frame 25 comes at 1.0417 s, so a cue that starts at `00:01,042` first shows on frame 26.
- Lines after the recording's end aren't reported, since a `Video` has no length.
- Frames have to be 8-bit 4:2:0, at a constant rate of up to a million a second. Widths, heights and a font's measurements go up to 65,535 pixels.

## Speed
bench/main.stet paints a three-hour rehearsal in 1080p, with one to three captions on most frames and up to six. On one core of a recent x86-64 server, planning its 5,400 lines took 15 ms, and painting its 324,000 frames took 3.3 s as I420 and 3.1 s as padded NV12, or about 10 µs each. Without AVX-512 it takes nearly twice as long. The track needs about 2 MB at its busiest. A shared virtual machine took about 30 µs a frame, and about a second to read and plan a 20 MB file of 600,000 lines.

Painting is fastest with a font that has one or two bits to a pixel, an outline that's black, white or gray, and rows that start at multiples of 64 bytes. Planning slows down when hundreds of captions show at once. With 1,500 tiny ones on a 4K picture, each further line takes about 5 ms.

## What's proved
The compiler proves these for every call that returns. They rely on three jobs that are only tested: tidying a line's text (its accents, invisible characters and line ends), typesetting it (where each letter goes, and so how large the caption is), and converting its color to Y, U and V.

**Reading files**
- Every line has the times of the cue that it came from, and the number of that cue's time line. Each thing that a cue is found to say becomes a line.
- If a file is accepted, each `-->` in it is on a cue's time line. A cue's text never runs past a blank line or another time line.
- All other text belongs to the cue above it, apart from labels and WebVTT's header, NOTE, STYLE and REGION blocks. Those are dropped with no report, whatever they say. A label is a block's first line, when its second is a time line.
- No subtitle file or font file can make its reader panic or loop forever.

**Names**
- A speaker's name is left off just when the rule under "Who's speaking" says so, and `shows_name` says which captions have one. In all that follows, that name is part of the line's text.
- A speaker's caption has their name, or the last named caption placed before it in its color is theirs.
- A speaker's caption has their name whenever a caption of that color by anyone else, or by nobody, is on any of its frames. So does their first caption, and any of theirs that starts with it.

**Planning**
- Each line is exactly one of shown, reported and blank. `plan` fails just when `plan_lossy` would report something.
- A line with a right-to-left letter is never painted. It's always reported for that, by the first such letter as it's written.
- A caption has the font's glyph for every character of its line's words, and no others. The one exception is a space that the font lacks, for which nothing is drawn. A line is blank only if all those glyphs are clear.
- If the font has the ordinary space, no report says that it lacks any kind of space.
- A report's reason is true, and it has its own line's number in the file. A line is refused for lack of room only if it would fit by itself, and every place of its size is too close to a caption that starts sooner, or starts with it and was given first.
- A caption's frames are exactly those in its own line's time range, at any frame rate.
- Captions on the same frame never share a block, and keep the style's gap. Each is inside the margins, and its letters and outline are inside its place.
- Captions are placed in the order that they appear. Each takes the lowest free centered place that's above all of its cue's captions so far, or for a top line the highest that's below them.
- Only if there's no such place does a caption take another: the lowest centered one that's free, or the highest for a top line, or failing that one to the side.
- A caption that's alone when it appears is centered at the bottom margin, or the top one if it's a top line, as nearly as whole blocks allow.
- `position` gives the place that's painted, and painting never changes it.

**Painting**
- With any of the four calls, and frames in any order, every caption that's in its time range is painted at its place, with its own line's text and color. Each sample there is the nearest value to the exact mix of letter, outline and picture. For color, the block's coverage is first averaged and rounded.
- A block that no letter or outline touches keeps its bytes, and so does a row's padding.
- A letter is its glyph at the style's scale, and its outline is what a round pen makes of it.
- Edges are clean, in gray fonts too. If there's an outline, a block with a solid pixel of a letter has none of the picture in it. A block with no part of a letter has none of the letter's color.
- A frame is refused just when its size or a stride is wrong, and then it hasn't been changed.
- Building a caption's masks in the middle of a recording can't panic, apart from checks that its text has already passed during planning.

## What's only tested
- In a subtitle file, tests cover finding its line ends and the blocks to skip, reading a time, and which files are refused and at what line. They also cover finding what a cue says and who says it, which includes its tags, marks, entities and cast names, and that no word is lost among them. Which cues go at the top, the speakers' colors and the order of the lines are only tested too.
- In a line's text, tests cover joining accents, dropping invisible characters, finding line ends, how wide a missing space is, and how letters are spaced and rows are wrapped, centered and sized. They check that leaving out the font's unused glyphs changes none of that.
- Tests check which characters are right-to-left letters or spaces, and that joining accents never makes a right-to-left letter. The spaces and the joining are tried for every character in Unicode.
- Tests check color values, that a font and its character set are read correctly, and that the first given of lines that start together gets the better place.
- It's only tested that planning, and blending a caption into a frame, don't panic. Indexes and sums that aren't proved safe, such as a tile's offset in a plane, are checked as they run, and panic if they're wrong.
- The built vector instructions are checked against known checksums for the benchmark, the demo and 200 generated scenes, with and without AVX-512.

Whole frames are also compared with two other painters, for generated fonts, lines, styles and pictures. One is written from the spec and has its own typesetter. The other has to match byte for byte, in both kinds of planes. Speakers' lines are compared with the same lines with their names typed in, and a top line with the same line at the bottom.

## Working on the package
captions.stet has everything that's public, and the main claims. The rest of those are on `lay_out`, `read_cues` and `read_subtitles`. The work is done by these modules in src/.

| Job | Where it starts | What that uses |
|-|-|-|
| Reading subtitles | subtitles | cues, speeches, markup |
| Reading a font | bdf | font, mask |
| Planning | layout, and its parts drafts, sharing, screen, naming and cue_order | measuring, typeset, tidying, placement and its part search |
| Painting | sprites | drawing, stamp, tiles, blend |

src/specs/ defines most of the terms that planning's claims use, and src/scene.stet says what a painted frame has to look like. src/proofs/ has lemmas that a reader can skip. A module's own tests are beside it, and tests/ has those of the whole package, by subject, with what they share in tests/helpers.tests.

Check a change with `stet prove --thorough` and `stet test --thorough --scripts`. A project that imports the package proves some of its claims again, which adds about a minute to that project's first `stet prove`. So after you change a proof, also run slow/imported.sh, which proves and runs the example above in a new project.
