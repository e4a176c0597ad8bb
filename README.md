# captions

A Stet package that paints outlined captions straight into raw video frames with one color for each block of four pixels (8-bit 4:2:0, as I420 or NV12). It takes a subtitle file or timed lines, and a bitmap font. It shows who's speaking, and gives people who talk over one another separate places on the screen. Frames are never converted, and only the captioned rows are touched.

Add it to your project with `stet add PATH/TO/THIS/FOLDER stage/captions`. Here is demo/rehearsal.vtt, as a subtitle editor might save it:

```
WEBVTT

00:01.000 --> 00:04.000
<v Nora>You said eight o'clock.

00:02.500 --> 00:05.000
<v Ivan>I said I'd <i>try!</i></v> [A door slams]

00:05.000 --> 00:06.000
Nora: Don't.
```

This program expects that file and demo/rehearsal-32.bdf, or any other BDF font, in the folder that it's run from. The package needs no permissions, but the program's limits in package.stet need the lines `may read rehearsal.vtt`, `may read rehearsal-32.bdf` and `may edit frame.yuv`.

```stet
import io
import stage/captions { Color, FrameRate, Video }

fn main() {
  // The cast is optional. Ivan isn't in it, so he's given a color.
  cast: captions.Cast = Map.of_pairs([("Nora", Color { red: 255, green: 160, blue: 60 })])
  lines = captions.read_subtitles(io.read("rehearsal.vtt"), cast)
  font = captions.read_bdf(io.read("rehearsal-32.bdf"))
  video = Video { width: 1280, height: 720, rate: FrameRate { frames: 30_000, seconds: 1001 } }

  // This fails if any lines can't be shown, and says where they are in the file.
  var track = captions.plan(lines, font, video)

  // Do this for each frame of the recording. Here, frame 90 is plain gray.
  var frame = List.filled(track.frame_size(), u8(128))
  track.paint_i420(90, edit frame)
  io.save("frame.yuv", frame)
}
```

That frame has "Nora: You said eight o'clock." in orange, "Ivan: I said I'd try!" in yellow and "[A door slams]" in white. Nora's last line is just "Don't.", since orange is known to be hers by then.

You can also make lines by hand, as in `Line { start: 1s, end: 4s, text: "Yes.", color: orange, speaker: "Nora" }`. The color and the speaker are optional.

| Call | What it does |
|-|-|
| `read_subtitles(bytes, cast)` | Reads an SRT or WebVTT file, or fails with the first line at fault. `cast` maps names to colors, and is optional. |
| `read_bdf(bytes)` | Reads a BDF font, plain or with gray edges. You can also build a `Font` from your own `Glyph`s. |
| `plan(lines, font, video, style)` | Outlines the letters and places every line, or fails with the lines that can't be shown and why. `style` is optional. |
| `plan_lossy(…)` | Carries on without those lines, and returns them beside the track. |
| `track.position(index)` | Says where a line is painted. |
| `track.shows_name(index)` | Says whether a line is shown with its speaker's name. |
| `track.paint_i420(number, edit frame)`, `paint_nv12` | Paints a frame in place. Frames count from 0, and may come in any order. |
| `track.paint_planar(number, edit y, edit u, edit v, strides)`, `paint_semiplanar` | Does the same for a decoder's separate or padded planes. |

A `Style` sets the font's `scale` (1), the `outline`'s thickness (2 pixels) and `outline_color` (black), the `margin` around the picture (16) and the `gap` between captions (8). A `Video`'s `color_space` is `:bt709` unless you choose `:bt601`, `:bt601_full` or `:bt709_full`.

In a file, a voice tag such as `<v Nora>` marks a speaker. In a cue that has none, so does a row that begins with a name from the cast and a colon, perhaps after a hyphen, an en dash or an em dash. Spaces, tabs and direction marks may come around the dash and the name. A row that starts with such a dash and has no cast name is nobody's. Names have to match exactly, and nothing more is guessed: `IVAN (off):` stays with the speaker before, and a row "-5 degrees" leaves them. Tags for italics, fonts and the like are dropped.

A line *shares its color* if a line of that color by anyone else, or by nobody, is on any of its frames. A speaker's name goes before their line, unless the last caption to begin before it in that color was theirs, and neither line shares its color.

To put a line at the top of the picture, where it won't cover an actor who's lying on the floor, write `{\an8}` anywhere in its cue's text, as in `{\an8}Yes.`, or give a handmade line `is_top: true`. It's centered at the top margin, and lines that show there together stack downward. `{\an7}` and `{\an9}` do the same, and the other marks from `{\an1}` to `{\an6}` are just dropped. WebVTT settings such as `line:0` are ignored.

A cue's lines read downward, even if that leaves a hole in the stack. But if the middle of the picture has no room above a cue's other lines (or below them, at the top), a line takes whatever place is free, with no report. So in a crowded picture an answer can still be above its question. Lines are one cue's if they have the same `file_line`, first frame and `is_top`, and one with no `file_line` is in no cue.

Text is only set from left to right. A line with a letter of Hebrew, Arabic or another right-to-left script is reported and isn't painted, whatever the font has. That means any letter in U+0590–08FF, U+FB1D–FDFF, U+FE70–FEFF, U+10800–10FFF or U+1E800–1EFFF, but not the digits, marks or punctuation there.

A BDF font in Unicode or Latin-1, or one that names no character set, is read whole. One in another ISO8859, any KOI8, ASCII-0, ISO646.1991-IRV or Microsoft-CP1250 to CP1258 gives only its ASCII glyphs. Any other set is refused by name, since its glyphs could be painted for the wrong characters.

The font only needs the ordinary space. Any other kind that it lacks, such as a no-break space, is left as a gap of the same width.

## The demo
demo/main.stet captions six seconds of a made-up quarrel, as a video that players such as mpv and VLC can open. Its font has ASCII and a little more, under the license in demo/FONT-LICENSE.txt.

    stet build demo/main.stet -o tmp/demo
    tmp/demo > tmp/rehearsal.y4m

## Speed
bench/main.stet paints a three-hour rehearsal in 1080p, with one to three captions on most frames and up to six. On one core of a recent x86-64 server, planning its 5,400 lines took 15 ms, and painting its 324,000 frames took 3.3 s as I420 and 3.1 s as padded NV12, or about 10 µs each. Without AVX-512 it takes nearly twice as long, and a shared virtual machine took about 30 µs a frame. The track needs about 2 MB at its busiest.

Painting is fastest with a font that has one or two bits to a pixel, an outline that's black, white or gray, and rows that start at multiples of 64 bytes.

Reading and planning a 20 MB subtitle file, with 600,000 speakers' lines, took about a second on that virtual machine.

Planning slows down when hundreds of captions show at once. With 1,500 tiny ones on a 4K picture, each further line takes about 5 ms.

## What's proved
These hold for every call that returns. They rely on three jobs that are only tested: tidying a line's text (its accents, invisible characters and line ends), typesetting it (where each letter goes, and so how large the caption is), and converting its color to Y, U and V.

**Reading subtitles**
- Every line has the times of the cue that it came from, and the number of that cue's time line. Each thing that a cue is found to say becomes a line.
- If a file is accepted, each `-->` in it is on a cue's time line. A cue's text never runs past a blank line or another time line.
- All other text belongs to the cue above it, apart from labels and WebVTT's header, NOTE, STYLE and REGION blocks. Those are dropped with no report, whatever they say. A label is a block's first line, when its second is a time line.
- No subtitle file can make the reader panic or loop forever.

**Names**
- A speaker's name is left off just when the last caption placed in that color, of those that began on an earlier frame, is theirs, and neither that line nor this one shares its color. A line counts toward sharing if it would be shown alone and without a name, even if it's then reported. `shows_name` says which captions have a name. In all that follows, that name is part of the line's text.
- A speaker's caption has their name, or the last named caption placed before it in its color is theirs.
- A speaker's caption has their name whenever a caption of that color by anyone else, or by nobody, is on any of its frames. So does their first caption, and any of theirs that starts with it.

Colors are only the same if their values are, however alike they look.

**Planning**
- Each line is exactly one of shown, reported and blank. `plan` fails just when `plan_lossy` would report something.
- A line with a right-to-left letter is never painted. It's always reported for that, by the first such letter as it's written.
- A caption has the font's glyph for every character of its line's words, and no others. The one exception is a space that the font lacks, for which nothing is drawn. A line is blank only if all those glyphs are clear.
- If the font has the ordinary space, no report says that it lacks any kind of space.
- A report's reason is true, and it has its own line's number in the file. A line is refused for lack of room only if it would fit by itself, and every place of its size is too close to a caption that starts sooner, or starts with it and was given first.
- A caption's frames are exactly those in its own line's time range, at any frame rate.
- Captions on the same frame never share a block, and keep the style's gap. Each is inside the margins, and its letters and outline are inside its place.
- Captions are placed in the order that they appear. Each takes the lowest free centered place that's above all of its cue's captions so far, or for a top line the highest that's below them.
- Only if there's no such place does a caption take another: the lowest centered one that's free, or the highest for a top line, or failing that one to the side.
- A caption that's alone when it appears is centered at the bottom margin, or the top one if it's a top line, as nearly as whole blocks allow.
- `position` gives the place that's painted, and painting never changes it.

**Painting,** by any of the four calls, with frames in any order
- Every caption that's in its time range is painted at its place, with its own line's text and color. Each sample there is the nearest value to the exact mix of letter, outline and picture. For color, the block's coverage is first averaged and rounded.
- A block that no letter or outline touches keeps its bytes, and so does a row's padding.
- A letter is its glyph at the style's scale, and its outline is what a round pen makes of it.
- Edges are clean, in gray fonts too. If there's an outline, a block with a solid pixel of a letter has none of the picture in it. A block with no part of a letter has none of the letter's color.
- A frame is refused just when its size or a stride is wrong, and then it hasn't been changed.
- Building a caption's masks in the middle of a recording can't panic, apart from checks that its text has already passed during planning. That blending them into the frame doesn't panic is only tested, and the same goes for planning.

No font file can make the reader panic or loop forever.

The main claims are in captions.stet, and on `lay_out` in src/layout.stet, `read_cues` in src/cues.stet and `read_subtitles` in src/subtitles.stet. src/scene.stet says what a painted frame has to look like, and src/proofs/ has lemmas that a reader can skip. A project that imports the package proves some of these again, which adds about a minute to its first `stet prove`. After you change a proof, run slow/imported.sh to see that it still passes there.

## What's only tested
- In a subtitle file: finding its line ends and the blocks to skip, reading a time, which files are refused and at what line, and finding what a cue says and who says it. That last includes tags, marks, entities and cast names, and that no word is lost among them. Which cues go at the top, the speakers' colors and the order of the lines are only tested too.
- Typesetting: joining accents, dropping invisible characters, finding line ends, how wide a missing space is, and how letters are spaced and rows are wrapped, centered and sized. A test also checks that leaving out the font's unused glyphs changes none of that.
- Which characters are right-to-left letters or spaces, and that joining accents never makes a right-to-left letter. The spaces and the joining are tried for every character in Unicode.
- Color values, reading a font correctly (which includes its character set), and that the first given of lines that start together gets the better place.
- The built vector instructions. The benchmark, the demo and 200 generated scenes are checked against known checksums, with and without AVX-512.

Whole frames are also compared with two other painters, for generated fonts, lines, styles and pictures. One is written from the spec and has its own typesetter. The other has to match byte for byte, in both kinds of planes. Speakers' lines are compared with the same lines with their names typed in, and a top line with the same line at the bottom.

## What's checked at run time
Other indexes and sums that aren't proved safe, such as a tile's offset in a plane, are checked as they run, and panic if they're wrong.

NOTES.md has the finer rules.
