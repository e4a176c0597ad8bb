// Says, for claims, what a painted frame has to look like.

import ./color { Color }
import ./drawing { Stencils, solid_letters_hide_picture }
import ./layout { Caption }
import ./line { Line }
import ./cover { Block }
import ./planes { Grid }

// A recording's captions, and one of its frames.
pub spec data Scene { captions: List<Caption>, lines: List<Line>, stencils: Stencils, frame: Size }

// This goes by the line's own times.
pub spec fn Scene.is_on(self, caption: Caption) -> Bool {
  @lines.get(caption.line) is some(line) and line.is_on(@frame, @stencils.setup.video.rate)
}

// The caption with this index is on the frame, and the byte is in its place.
pub spec fn Scene.owns(self, index: Int, grid: Grid, at: Int) -> Bool {
  @captions.get(index) is some(caption)
    and @is_on(caption)
    and caption.blocks.has(grid.across(at), grid.down(at))
}

// What the text of that caption's line covers of the byte's block.
spec fn Scene.block(self, index: Int, grid: Grid, at: Int) -> Block {
  caption = @captions.get(index) else return Block {}
  line = @lines.get(caption.line) else return Block {}
  @stencils.block(@stencils.marks(line.text), caption.blocks, grid.across(at), grid.down(at))
}

pub spec fn Scene.painted(self, index: Int, grid: Grid, at: Int, picture: Int) -> Int {
  caption = @captions.get(index) else return picture
  line = @lines.get(caption.line) else return picture
  grid.painted(at, picture, @block(index, grid, at), @stencils.inks(line.color))
}

pub spec fn Scene.is_painted(self, plane: [u8], original: [u8], grid: Grid) -> Bool {
  opaque

  @shows_every_caption(plane, original, grid) and @keeps_untouched_blocks(plane, original, grid)
}

spec fn Scene.shows_every_caption(self, plane: [u8], original: [u8], grid: Grid) -> Bool {
  plane.size == original.size and every at in 0..plane.size, index in 0..@captions.size {
    if @owns(index, grid, at) { plane[at] == @painted(index, grid, at, original[at]) }
  }
}

spec fn Scene.keeps_untouched_blocks(self, plane: [u8], original: [u8], grid: Grid) -> Bool {
  plane.size == original.size and every at in 0..plane.size {
    plane[at] == original[at] or any index in 0..@captions.size {
      @owns(index, grid, at) and @block(index, grid, at) != Block {}
    }
  }
}

// If a block has a solid pixel of an outlined letter, none of its six samples depends on the
// picture.
pub proof fn keeps_picture_out(
  scene: Scene,
  index: Int,
  grid: Grid,
  at: Int,
  picture: u8,
  other: u8,
) {
  require scene.stencils.setup.style.outline > 0,
    scene.block(index, grid, at).most_solid_letter() == 255
  claim scene.painted(index, grid, at, picture) == scene.painted(index, grid, at, other)

  if scene.captions.get(index) is some(caption) and scene.lines.get(caption.line) is some(line) {
    spec marks = scene.stencils.marks(line.text)
    solid_letters_hide_picture(
      scene.stencils,
      marks,
      caption.blocks,
      grid.across(at),
      grid.down(at),
    )
  }
}

// If a block has no part of a letter, none of its samples depends on the letter's color.
pub proof fn keeps_color_in(
  stencils: Stencils,
  block: Block,
  grid: Grid,
  at: Int,
  picture: u8,
  colors: (Color, Color),
) {
  require block.has_no_letter()
  claim grid.painted(at, picture, block, stencils.inks(colors.0))
    == grid.painted(at, picture, block, stencils.inks(colors.1))
}
