# captions

A Stet package that paints outlined captions straight into raw video frames with one color for each block of four pixels (8-bit 4:2:0, as I420 or NV12). It takes timed lines and a bitmap font, and gives people who talk over one another separate places on the screen. Frames are never converted, and only the captioned rows are touched.

Add it to your project with `stet add PATH/TO/THIS/FOLDER stage/captions`. This program expects demo/rehearsal-32.bdf, or any other BDF font, in the folder that it's run from. The package needs no permissions, but the program's limits in package.stet need the lines `may read rehearsal-32.bdf` and `may edit frame.yuv`.

```stet
import io
import stage/captions { Color, FrameRate, Line, Video }

fn main() {
  font = captions.read_bdf(io.read("rehearsal-32.bdf"))
  video = Video { width: 1280, height: 720, rate: FrameRate { frames: 30_000, seconds: 1001 } }
  yellow = Color { red: 255, green: 225, blue: 60 }
  lines = [
    Line { start: 1s, end: 4s, text: "You said eight o'clock.", color: yellow },
    Line { start: 2.5s, end: 5s, text: "I said I'd try!" },
  ]

  // This fails, and names the lines, if any of them can't be shown.
  var track = captions.plan(lines, font, video)

  // Do this for each frame of the recording. Here, frame 90 is plain gray.
  var frame = List.filled(track.frame_size(), u8(128))
  track.paint_i420(90, edit frame)
  io.save("frame.yuv", frame)
}
```

| Call | What it does |
|-|-|
| `read_bdf(bytes)` | Reads a BDF font, plain or with gray edges. You can also build a `Font` from your own `Glyph`s. |
| `plan(lines, font, video, style)` | Outlines the letters and places every line, or fails with the lines that can't be shown and why. `style` is optional. |
| `plan_lossy(…)` | Carries on without those lines, and returns them beside the track. |
| `track.position(index)` | Says where a line is painted. |
| `track.paint_i420(number, edit frame)`, `paint_nv12` | Paints a frame in place. Frames count from 0, and may come in any order. |
| `track.paint_planar(number, edit y, edit u, edit v, strides)`, `paint_semiplanar` | Does the same for a decoder's separate or padded planes. |

A `Style` sets the font's `scale` (1), the `outline`'s thickness (2 pixels) and `outline_color` (black), the `margin` around the picture (16) and the `gap` between captions (8). A `Video`'s `color_space` is `:bt709` unless you choose `:bt601`, `:bt601_full` or `:bt709_full`.

## The demo
demo/main.stet captions six seconds of a made-up quarrel, as a video that players such as mpv and VLC can open. Its font has ASCII and a little more, under the license in demo/FONT-LICENSE.txt.

    stet build demo/main.stet -o tmp/demo
    tmp/demo > tmp/rehearsal.y4m

## Speed
bench/main.stet paints a three-hour rehearsal in 1080p, with one to three captions on most frames and up to six. On one core of a recent x86-64 server, planning its 5,400 lines took 15 ms, and painting its 324,000 frames took 3.3 s as I420 and 3.1 s as padded NV12, or about 10 µs each. Without AVX-512 it takes nearly twice as long. The track needs about 2 MB at its busiest.

Painting is fastest with a font that has one or two bits to a pixel, an outline that's black, white or gray, and rows that start at multiples of 64 bytes.

## What's proved
- A time range becomes exactly the frames whose times are in it, at any frame rate. On each frame, in any order, the captions chosen for painting are exactly those whose frames include it. Carrying each line's times through to its caption is only tested.
- Two captions on the same frame are never given the same block, and every caption's place is inside the margins. That the paint stays in its place is only tested.
- The arithmetic for one sample gives the nearest value to the exact mix of letter, outline and picture, and keeps the original byte where there's no letter or outline. That's proved for both of its forms: the general one, and the steps of the faster one for fonts with one or two bits to a pixel. It assumes that a letter with its outline covers at least as much as the letter does. Building the masks, choosing the form, and the vector loops that take a frame's samples through those steps are only tested.
- A frame that's refused for its size hasn't been changed.
- No font file can make the reader panic or loop forever.

## What's only tested
- Whole frames match a slow painter that's written from the spec, for generated lines, styles and pictures. That covers each caption being on its frames and staying in one place, and untouched blocks keeping their bytes. NV12 and padded planes are compared with I420.
- Planar and semiplanar frames match a plain painter byte for byte, for generated fonts, colors, strides and sizes. The built benchmark and demo are checked against known checksums, with and without AVX-512.
- A line that isn't shown is reported, and it's refused for lack of room only if trying every position finds none.
- With a font whose pixels are solid or clear, and an outline, no block has both a letter's color and the picture's.
- Line wrapping, color values, and reading a font correctly.

Indexes and sums that aren't proved safe are checked at run time. NOTES.md has the finer rules.
