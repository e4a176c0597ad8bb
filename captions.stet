// Paints outlined captions directly into raw video frames that have one color for each block of
// four pixels (8-bit 4:2:0).
//
// Call `plan` once with all of a recording's lines, which may come from `read_subtitles`, and then
// have the Track paint each frame.

pub module

import ./src/bdf
import ./src/color
import ./src/cues
import ./src/direction { is_left_to_right }
import ./src/drawing { Stencils }
import ./src/font
import ./src/layout { with_name }
import ./src/line
import ./src/mask
import ./src/measuring { is_blank }
import ./src/placement { Rect }
import ./src/planes { Grid }
import ./src/schedule
import ./src/setup { Setup }
import ./src/speeches
import ./src/sprites { Sprites }
import ./src/subtitles
import ./src/tidying { can_set, is_kind_of_space }
import ./src/tiles { grid_of }
import ./src/trimming { is_enough_for, is_missing_from_both, is_part_of, trimmed }

pub type BadFont = bdf.BadFont
pub type BadSubtitles = cues.BadSubtitles
pub type Cast = speeches.Cast
pub type Color = color.Color
pub type ColorSpace = color.ColorSpace
pub type Fault = cues.Fault
pub type Font = font.Font
pub type FrameRate = schedule.FrameRate
pub type Glyph = font.Glyph
pub type Length = mask.Length
pub type Line = line.Line
pub type Mask = mask.Mask
pub type Offset = font.Offset
pub type Omission = line.Omission
pub type Reason = line.Reason
pub type Side = setup.Side
pub type Style = setup.Style
pub type Video = setup.Video

// Reads a font from the contents of a BDF file.
pub fn read_bdf(bytes: [u8]) -> Font fails BadFont { bdf.read_bdf(bytes) }

// Reads the contents of an SRT or WebVTT file, as lines that are ready to plan. Speakers who aren't
// in the cast are given colors.
pub fn read_subtitles(bytes: [u8], cast: Cast = Map()) -> List<Line> fails BadSubtitles {
  subtitles.read_subtitles(bytes, cast)
}

// A recording's captions, each with its frames and its position.
pub type Track {
  pub readonly video: Video,
  caption_of_line: List<Size?>,
  named: Set<Int>,
  sprites: Sprites,
}
  claim @video == @sprites.stencils.setup.video
  claim is_index_of(@caption_of_line, @sprites.captions)
  // No caption ever moves.
  claim every method {
    @sprites.has_same_plan(old @sprites)
      and @caption_of_line == old @caption_of_line
      and @named == old @named
  }

spec fn is_index_of(caption_of_line: [Size?], captions: [layout.Caption]) -> Bool {
  (every index, caption in captions {
    caption.line < caption_of_line.size and caption_of_line[caption.line] == index
  })
    and every line, entry in caption_of_line {
      if entry is some(index) { index < captions.size and captions[index].line == line }
    }
}

// Lists every line that can't be shown.
pub data Omitted { omissions: List<Omission> }

Omitted is Shown {
  fn text(self) -> Text { @omissions.map(omission => "{omission}").join("; ") }
}

// Finds a place for every line, or fails with all the ones that can't be shown. The lines can be in
// any order.
pub fn plan(lines: [Line], typeface: Font, video: Video, style: Style = Style {}) -> Track
    fails Omitted {
  spec lossy = plan_lossy(lines, typeface, video, style)

  claim succeeds == lossy.1.is_empty()
  claim if succeeds { identical(result, lossy.0) }
  claim if fails omitted { omitted.omissions == lossy.1 }

  (track, omissions) = plan_lossy(lines, typeface, video, style)
  if not omissions.is_empty() { fail Omitted { omissions } }
  track
}

// Like `plan`, but carries on without the lines that can't be shown, and returns those too.
pub fn plan_lossy(
  lines: [Line],
  typeface: Font,
  video: Video,
  style: Style = Style {},
) -> (Track, List<Omission>) {
  spec planned = result.0.sprites
  spec kept_font = planned.stencils.setup.font
  spec laid_out = layout.lay_out(lines, planned.stencils.setup)

  claim result.0.video == video
  claim planned.stencils.setup.video == video, planned.stencils.setup.style == style

  // What's painted is each line as it was given, after its speaker's name if that was due.
  claim planned.lines.size == lines.size, result.0.named == laid_out.named
  claim every index, line in lines {
    planned.lines[index] == if laid_out.named.has(index) { with_name(line) } else { line }
  }

  // The font that's kept is the caller's, with nothing left out that a line needs.
  claim is_part_of(kept_font, typeface)
  claim every line in lines { is_enough_for(line.text, kept_font, typeface) }
  claim every line in planned.lines { is_enough_for(line.text, kept_font, typeface) }
  claim every omission in result.1 {
    if omission.reason is :missing_glyph(character) { not typeface.glyphs.has(character) }
  }

  // No line is refused over a kind of space, if the font has the ordinary one.
  claim every omission in result.1 {
    if omission.reason is :missing_glyph(character) {
      not (is_kind_of_space(character) and typeface.glyphs.has(' '))
    }
  }

  // So each of the claims on `lay_out` is true of the track, and of the report.
  claim planned.captions == laid_out.captions and result.1 == laid_out.omissions

  // No line is painted backward. One that would be is reported for that.
  claim every caption in planned.captions {
    caption.line < lines.size and is_left_to_right(planned.lines[caption.line].text)
  }

  claim every index, line in planned.lines {
    is_left_to_right(line.text)
      or result.1.any(omission => omission.line == index and omission.reason is :right_to_left(_))
  }

  // A viewer can always tell who's speaking.
  claim every at in 0..planned.captions.size {
    layout.can_tell_who_speaks(at, planned.captions, result.0.named, lines)
  }

  claim every caption in planned.captions {
    layout.cannot_be_mistaken(caption, planned.captions, result.0.named, lines)
  }

  // No line is lost silently.
  claim every index, line in planned.lines {
    result.0.caption_of_line.get(index) is some(some(_))
      or result.1.any(omission => omission.line == index)
      or is_blank(line, planned.stencils.setup)
  }

  // A caption is typeset again when it appears, and gets the same answer from the same font.
  with_names = lines.filter(line => line.speaker is not none).map(with_name)
  needed =
    trimmed(typeface, lines.map(line => line.text[..]) + with_names.map(line => line.text[..]))
  setup = Setup { font: needed, video, style }
  layout.Layout { captions, omissions, characters, named, .. } = take layout.lay_out(lines, setup)
  worded = List.filled_by(lines.size, index => if named.has(index) {
    with_name(lines[index])
  } else {
    lines[index]
  })

  prove every omission in omissions {
    if omission.reason is :missing_glyph(character) { not can_set(character, typeface) }
  } by {
    if omission.reason is :missing_glyph(character) {
      is_missing_from_both(character, worded[omission.line].text, setup.font, typeface)
    }
  }

  var caption_of_line = List<Size?>.filled(lines.size, none)
  for index, caption in captions {
    invariant caption_of_line.size == lines.size, is_index_of(caption_of_line, captions[..index])

    caption_of_line[caption.line] = index
  }

  sprites = Sprites(captions, worded, Stencils(characters, setup))
  (Track { video, caption_of_line, named, sprites }, omissions)
}

// A rectangle of the picture, in pixels.
pub data Position { left: Int, top: Int, width: Int, height: Int }

// Returns where the line with this index is painted, or none if it's blank or was omitted.
pub fn Track.position(self, line: Int) -> Position? {
  claim (result is none) == every caption in @sprites.captions { caption.line != line }
  claim every caption in @sprites.captions {
    if caption.line == line {
      result is some(place) and is_same_place(place, caption.blocks)
    }
  }

  in_pixels(@sprites.captions[try try @caption_of_line.get(line)].blocks)
}

// Says whether the line with this index is shown with its speaker's name. One that's blank or was
// omitted isn't.
pub fn Track.shows_name(self, line: Int) -> Bool {
  claim result == (@named.has(line) and @sprites.captions.any(caption => caption.line == line))

  @named.has(line) and @position(line) is not none
}

spec fn is_same_place(place: Position, blocks: Rect) -> Bool {
  place.left == 2 * blocks.left
    and place.left + place.width == 2 * blocks.right
    and place.top == 2 * blocks.top
    and place.top + place.height == 2 * blocks.bottom
}

fn in_pixels(blocks: Rect) -> Position {
  Position {
    left: 2 * blocks.left,
    top: 2 * blocks.top,
    width: 2 * (blocks.right - blocks.left),
    height: 2 * (blocks.bottom - blocks.top),
  }
}

pub type Plane = planes.Plane

// The bytes that were given don't match the size of the video. Nothing has been painted.
pub type BadFrame =
  | frame_size(expected: Int, actual: Int)
  | short_stride(Plane)
  | short_plane(Plane)

BadFrame is Shown {
  fn text(self) -> Text {
    match self {
      :frame_size(expected, actual) => "a frame has {actual} bytes, and should have {expected}"
      :short_stride(plane) => "the {plane} plane's stride is less than the size of a row"
      :short_plane(plane) => "the {plane} plane is too short for its rows"
    }
  }
}

// The number of bytes in a frame that has no padding.
pub fn Track.frame_size(self) -> Size { @pixel_count() + 2 * @block_count() }

// Paints frame `number`, counting from 0, in the I420 (yuv420p) format: every Y, then every U, and
// then every V. Frames can be painted in any order, but it's fastest to go through them in turn.
pub fn Track.paint_i420(edit self, number: Size, edit frame: [u8]) fails BadFrame {
  spec scene = (old @sprites).scene(number)
  spec width = old @video.width
  spec u_at = width * old @video.height
  spec v_at = u_at + (width + 1) / 2 * ((old @video.height + 1) / 2)

  claim succeeds == (old frame.size == v_at + (v_at - u_at))
  claim if fails { frame == old frame }
  claim if succeeds {
    scene.is_painted(frame[..u_at], (old frame)[..u_at], Grid { plane: :y, stride: width })
      and scene.is_painted(frame[u_at..v_at], (old frame)[u_at..v_at], Grid {
        plane: :u,
        stride: (width + 1) / 2,
      })
      and scene.is_painted(frame[v_at..], (old frame)[v_at..], Grid {
        plane: :v,
        stride: (width + 1) / 2,
      })
  }

  if frame.size != @frame_size() { fail :frame_size(@frame_size(), frame.size) }
  (u_start, v_start) = (@pixel_count(), @pixel_count() + @block_count())
  strides = Strides { brightness: @video.width, color: @blocks_across() }
  @paint_planar(
    number,
    edit frame[..u_start],
    edit frame[u_start..v_start],
    edit frame[v_start..],
    strides,
  )
}

// Like `paint_i420`, for the NV12 format: every Y, and then a U and a V for each block.
pub fn Track.paint_nv12(edit self, number: Size, edit frame: [u8]) fails BadFrame {
  spec scene = (old @sprites).scene(number)
  spec width = old @video.width
  spec uv_at = width * old @video.height

  claim succeeds == (old frame.size == uv_at + (width + width % 2) * ((old @video.height + 1) / 2))
  claim if fails { frame == old frame }
  claim if succeeds {
    scene.is_painted(frame[..uv_at], (old frame)[..uv_at], Grid { plane: :y, stride: width })
      and scene.is_painted(frame[uv_at..], (old frame)[uv_at..], Grid {
        plane: :uv,
        stride: width + width % 2,
      })
  }

  if frame.size != @frame_size() { fail :frame_size(@frame_size(), frame.size) }
  uv_start = @pixel_count()
  strides = Strides { brightness: @video.width, color: 2 * @blocks_across() }
  @paint_semiplanar(number, edit frame[..uv_start], edit frame[uv_start..], strides)
}

// The number of bytes from the start of one row to the start of the next, in each kind of plane.
pub type Strides = tiles.Strides

// Like `paint_i420`, for planes that are kept apart or have padded rows, as a decoder's do.
pub fn Track.paint_planar(
  edit self,
  number: Size,
  edit y: [u8],
  edit u: [u8],
  edit v: [u8],
  strides: Strides,
) fails BadFrame {
  spec scene = (old @sprites).scene(number)

  claim succeeds
    == (can_hold(y.size, grid_of(:y, strides), @video)
      and can_hold(u.size, grid_of(:u, strides), @video)
      and can_hold(v.size, grid_of(:v, strides), @video))
  claim if fails { y == old y and u == old u and v == old v }
  claim if succeeds {
    scene.is_painted(y, old y, grid_of(:y, strides))
      and scene.is_painted(u, old u, grid_of(:u, strides))
      and scene.is_painted(v, old v, grid_of(:v, strides))
  }

  check_plane(:y, y.size, strides.brightness, @video.width, @video.height)
  check_plane(:u, u.size, strides.color, @blocks_across(), @blocks_down())
  check_plane(:v, v.size, strides.color, @blocks_across(), @blocks_down())
  @sprites.paint_planar(number, edit y, edit u, edit v, strides)
}

// Like `paint_nv12`, for planes that are kept apart or have padded rows, as a decoder's do.
pub fn Track.paint_semiplanar(
  edit self,
  number: Size,
  edit y: [u8],
  edit uv: [u8],
  strides: Strides,
) fails BadFrame {
  spec scene = (old @sprites).scene(number)

  claim succeeds
    == (can_hold(y.size, grid_of(:y, strides), @video)
      and can_hold(uv.size, grid_of(:uv, strides), @video))
  claim if fails { y == old y and uv == old uv }
  claim if succeeds {
    scene.is_painted(y, old y, grid_of(:y, strides))
      and scene.is_painted(uv, old uv, grid_of(:uv, strides))
  }

  check_plane(:y, y.size, strides.brightness, @video.width, @video.height)
  check_plane(:uv, uv.size, strides.color, 2 * @blocks_across(), @blocks_down())
  @sprites.paint_semiplanar(number, edit y, edit uv, strides)
}

spec fn can_hold(size: Int, grid: Grid, video: Video) -> Bool {
  row_size = match grid.plane {
    :y => Int(video.width)
    :u | :v => (video.width + 1) / 2
    :uv => video.width + video.width % 2
  }

  last_row = if grid.plane is :y { video.height - 1 } else { (video.height - 1) / 2 }
  row_size <= grid.stride and last_row * grid.stride + row_size <= size
}

// The last row doesn't need its padding.
fn check_plane(plane: Plane, size: Size, stride: Size, row_size: Size, rows: Side) fails BadFrame {
  if stride < row_size { fail :short_stride(plane) }
  if size < i128(stride) * (rows - 1) + row_size { fail :short_plane(plane) }
}

// If the width or height is odd, the blocks along that edge are cut short.
fn Track.blocks_across(self) -> Side { @video.width.ceil_div(2) }

fn Track.blocks_down(self) -> Side { @video.height.ceil_div(2) }

fn Track.block_count(self) -> Size { @blocks_across() * @blocks_down() }

fn Track.pixel_count(self) -> Size { @video.width * @video.height }
