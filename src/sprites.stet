// Keeps the tiles of the captions that are showing.
//
// A caption is drawn when it appears, and its tiles are dropped when it has gone, since a whole
// play's would take hundreds of megabytes.

part proofs/sprites

import ./color { Color }
import ./drawing { Stencils }
import ./layout { Caption, are_apart }
import ./line { Line }
import ./planes { Grid }
import ./scene { Scene }
import ./tiles { Strides, Tiles, grid_of }
import ./typeset

// A caption's color, and where its text ends in the script. It starts where the one before ends.
data Entry { end: Size, color: Color }

// `showing` has the tiles for `frame`, by their indexes in `captions`. The first `started`
// captions have begun by then, and needn't be looked at again unless time goes backward.
pub type Sprites {
  pub readonly captions: List<Caption>,
  pub readonly showing: Map<Int, Tiles> = Map(),
  frame: Size = 0,
  started: Size = 0,
  entries: List<Entry>,
  script: Text,
  pub readonly stencils: Stencils,
  pub readonly lines: ProofOnly<List<Line>>,
}
  claim are_apart(@captions), can_draw_all(@captions, @lines, @stencils)
  claim @entries.size == @captions.size, are_entries_for(@entries, @script, @captions, @lines)
  claim @captions.is_sorted_by(caption => caption.frames.first)
  claim @started <= @captions.size
  claim every index, _ in @showing { 0 <= index < @captions.size }
  // What's showing is each caption's own line, in its color and at its place.
  claim every index, tiles in @showing { are_tiles_of(tiles, index, @captions, @lines, @stencils) }
  claim every index in 0..@started { @captions[index].frames.end <= @frame or @showing.has(index) }
  claim every index in 0..@started { @captions[index].frames.first <= @frame }

spec fn can_draw_all(captions: [Caption], lines: [Line], stencils: Stencils) -> Bool {
  every caption in captions {
    lines.get(caption.line) is some(line)
      and caption.is_for(line, stencils.setup)
      and stencils.can_draw(line.text, caption.blocks)
  }
}

spec fn are_tiles_of(
  tiles: Tiles,
  index: Int,
  captions: [Caption],
  lines: [Line],
  stencils: Stencils,
) -> Bool {
  captions.get(index) is some(caption)
    and lines.get(caption.line) is some(line)
    and stencils.has_drawn(tiles, line.text, line.color, caption.blocks)
}

// Each entry has the text and the color of its caption's line.
spec fn are_entries_for(
  entries: [Entry],
  script: [u8],
  captions: [Caption],
  lines: [Line],
) -> Bool {
  every index, entry in entries {
    start = if index == 0 { 0 } else { entries[index - 1].end }
    captions.get(index) is some(caption)
      and lines.get(caption.line) is some(line)
      and start <= entry.end <= script.size
      and script.is_boundary(entry.end)
      and script[start..entry.end] == line.text
      and entry.color == line.color
  }
}

pub fn Sprites.new(
  take captions: List<Caption>,
  lines: [Line],
  take stencils: Stencils,
) -> Sprites {
  proved require captions.is_sorted_by(caption => caption.frames.first)
  proved require are_apart(captions), can_draw_all(captions, lines, stencils)
  claim result.captions == captions, result.lines == lines, identical(result.stencils, stencils)

  var entries = List<Entry>(), script = ""
  entries.reserve(captions.size)
  script.reserve(captions.sum(caption => lines[caption.line].text.size))
  for index, caption in captions {
    invariant script.size == if index == 0 { 0 } else { entries[index - 1].end }

    script.add(lines[caption.line].text)
    entries.push(Entry { end: script.size, color: lines[caption.line].color })
  }

  Sprites { captions, entries, script, stencils, lines: proof_only(lines) }
}

pub spec fn Sprites.scene(self, frame: Size) -> Scene {
  Scene { captions: @captions, lines: @lines, stencils: @stencils, frame }
}

// Painting never changes or moves a caption.
pub spec fn Sprites.has_same_plan(self, other: Sprites) -> Bool {
  @captions == other.captions and @lines == other.lines and identical(@stencils, other.stencils)
}

pub fn Sprites.paint_planar(
  edit self,
  frame: Size,
  edit y: [u8],
  edit u: [u8],
  edit v: [u8],
  strides: Strides,
) {
  spec scene = (old self).scene(frame)

  proved require strides.hold(@stencils.setup.video.width, 1)
  claim scene.is_painted(y, old y, grid_of(:y, strides))
  claim scene.is_painted(u, old u, grid_of(:u, strides))
  claim scene.is_painted(v, old v, grid_of(:v, strides))
  claim @has_same_plan(old self)

  @seek(frame)
  for _index, edit tiles in @showing {
    invariant is_partly_painted(scene, _rest, y, old y, grid_of(:y, strides))
    invariant is_partly_painted(scene, _rest, u, old u, grid_of(:u, strides))
    invariant is_partly_painted(scene, _rest, v, old v, grid_of(:v, strides))

    spec earlier = (y, u, v)
    tiles.paint_planar(edit y, edit u, edit v, strides)
    proof paints_one_more(scene, _index, tiles, _rest, y, earlier.0, old y, grid_of(:y, strides))
    proof paints_one_more(scene, _index, tiles, _rest, u, earlier.1, old u, grid_of(:u, strides))
    proof paints_one_more(scene, _index, tiles, _rest, v, earlier.2, old v, grid_of(:v, strides))
  }

  proof paints_all(scene, y, old y, grid_of(:y, strides))
  proof paints_all(scene, u, old u, grid_of(:u, strides))
  proof paints_all(scene, v, old v, grid_of(:v, strides))
}

pub fn Sprites.paint_semiplanar(
  edit self,
  frame: Size,
  edit y: [u8],
  edit uv: [u8],
  strides: Strides,
) {
  spec scene = (old self).scene(frame)

  proved require strides.hold(@stencils.setup.video.width, 2)
  claim scene.is_painted(y, old y, grid_of(:y, strides))
  claim scene.is_painted(uv, old uv, grid_of(:uv, strides))
  claim @has_same_plan(old self)

  @seek(frame)
  for _index, edit tiles in @showing {
    invariant is_partly_painted(scene, _rest, y, old y, grid_of(:y, strides))
    invariant is_partly_painted(scene, _rest, uv, old uv, grid_of(:uv, strides))

    spec earlier = (y, uv)
    tiles.paint_semiplanar(edit y, edit uv, strides)
    proof paints_one_more(scene, _index, tiles, _rest, y, earlier.0, old y, grid_of(:y, strides))
    proof paints_one_more(scene, _index, tiles, _rest, uv, earlier.1, old uv, grid_of(:uv, strides))
  }

  proof paints_all(scene, y, old y, grid_of(:y, strides))
  proof paints_all(scene, uv, old uv, grid_of(:uv, strides))
}

// Gets ready for any frame. A caption that was already showing keeps its tiles.
fn Sprites.seek(edit self, frame: Size) {
  claim @has_same_plan(old self)
  claim every index: Int {
    @showing.has(index) == (0 <= index < @captions.size and @captions[index].frames.has(frame))
  }

  if frame < @frame { @started = 0 }
  @frame = frame
  @showing.retain((index, _) => @captions[index].frames.has(frame))
  while @captions.get(@started) is some(caption) and caption.frames.first <= frame {
    if caption.frames.has(frame) and not @showing.has(@started) {
      @showing[@started] = @draw(@started)
    }

    @started += 1
  }
}

fn Sprites.draw(self, index: Size) -> Tiles {
  proved require index < @captions.size
  claim are_tiles_of(result, index, @captions, @lines, @stencils)

  // The exceptions are those of `Stencils.draw`.
  claim never panics except [
    typeset.typeset,
    typeset.split_into_pieces,
    typeset.add_marks,
    typeset.Extent.width,
    typeset.Extent.followed_by,
  ]

  start = if index == 0 { 0 } else { @entries[index - 1].end }
  Entry { end, color } = @entries[index]
  @stencils.draw(@script[start..end], color, @captions[index].blocks)
}
