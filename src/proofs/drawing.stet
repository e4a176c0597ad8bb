// What's true of a caption because it's true of each of its stamps.

part of drawing

proof fn stays_inside(stencils: Stencils, marks: [Mark], place: Rect, x: Int, y: Int) {
  require every mark in marks { stencils.fits(mark, place) }
  claim stencils.cover(marks, x, y) == Cover {}
    or (0 <= x < 2 * (place.right - place.left) and 0 <= y < 2 * (place.bottom - place.top))

  if marks.size > 0 { stays_inside(stencils, marks[..marks.size - 1], place, x, y) }
}

proof fn block_stays_inside(
  stencils: Stencils,
  marks: [Mark],
  place: Rect,
  across: Int,
  down: Int,
) {
  require every mark in marks { stencils.fits(mark, place) }
  claim place.has(across, down) or stencils.block(marks, place, across, down) == Block {}
}

// A band that has a caption's pixels from row `y` down has its blocks there, and no others.
proof fn fills_band(stencils: Stencils, marks: [Mark], place: Rect, band: Band, left: Int, y: Int) {
  require every mark in marks { stencils.fits(mark, place) }
  require left % 2 == 0, y % 2 == 0, left <= 2 * place.left, 2 * place.right <= left + band.stride
  require every across in 0..band.stride, down in 0..band_height {
    band.cover(across, down) == stencils.cover(marks, left + across - 2 * place.left, y + down)
  }

  claim every across: Int, down: Int {
    band.block(across, down)
      == if 0 <= 2 * down < band_height {
        stencils.block(marks, place, left / 2 + across, place.top + y / 2 + down)
      } else {
        Block {}
      }
  } by {
    spec x = left + 2 * across - 2 * place.left
    stays_inside(stencils, marks, place, x, y + 2 * down)
    stays_inside(stencils, marks, place, x + 1, y + 2 * down)
    stays_inside(stencils, marks, place, x, y + 2 * down + 1)
    stays_inside(stencils, marks, place, x + 1, y + 2 * down + 1)
  }
}

proof fn outlines_all_neighbors(stencils: Stencils, marks: [Mark], x: Int, y: Int) {
  require stencils.setup.style.outline > 0
  claim every across in -1..2, down in -1..2 {
    stencils.cover(marks, x, y).letters
      <= stencils.cover(marks, x + across, y + down).outlined
      <= 255
  } by {
    if marks.last() is some(last) and stencils.stamps.get(last.character) is some(stamp) {
      spec scale = stencils.setup.style.scale
      outlines_all_neighbors(stencils, marks[..marks.size - 1], x, y)
      outlines_neighbors(
        stamp,
        stencils.setup.style.outline,
        x - last.x * scale,
        y - last.y * scale,
        across,
        down,
      )
    }
  }
}

pub proof fn solid_letters_hide_picture(
  stencils: Stencils,
  marks: [Mark],
  place: Rect,
  across: Int,
  down: Int,
) {
  spec block = stencils.block(marks, place, across, down)

  require stencils.setup.style.outline > 0

  claim if block.most_solid_letter() == 255 { block.hides_picture() }

  spec x = 2 * (across - place.left)
  spec y = 2 * (down - place.top)
  outlines_all_neighbors(stencils, marks, x, y)
  outlines_all_neighbors(stencils, marks, x + 1, y)
  outlines_all_neighbors(stencils, marks, x, y + 1)
  outlines_all_neighbors(stencils, marks, x + 1, y + 1)
}
