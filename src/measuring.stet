// Finds a line's frames and its size, or why it couldn't be shown even if it were the only one.

part specs/measuring

import ./direction { first_right_to_left, is_first_right_to_left, is_left_to_right }
import ./line { Line, Reason }
import ./placement { Footprint }
import ./schedule { FrameRate, Frames }
import ./setup { Setup, Style }
import ./typeset { is_missing, typeset }

// What would become of a line if it were the only one.
pub type Fit = blank | unfit(Reason) | fits(Footprint)

// If the line fits, this adds what it draws to `characters`.
pub fn measure_line(line: Line, setup: Setup, edit characters: Set<Char>) -> Fit {
  claim every character in old characters { characters.has(character) }
  claim if result is :fits(_) { draws_only(line.text, characters, setup) }
  claim result.is_for(line, setup)
  claim if result is :fits(footprint) {
    footprint.frames == setup.video.rate.frames_between(line.start, line.end)
  }

  // This reason comes first, so that nobody looks for a font that wouldn't help.
  if first_right_to_left(line.text) is some(letter) { return :unfit(:right_to_left(letter)) }

  area = setup.area()
  (max_width, max_height) = (2 * (area.right - area.left), 2 * (area.bottom - area.top))
  box = typeset(line.text, setup.font, setup.text_width()) catch missing {
    return :unfit(:missing_glyph(missing.character))
  }

  if box.is_blank(setup.font) { return :blank }
  frames = setup.video.rate.frames_between(line.start, line.end)
  if frames.is_empty() { return :unfit(:no_frames) }

  (width, height) = (outlined_size(box.width, setup.style), outlined_size(box.height, setup.style))
  if width > max_width or height > max_height { return :unfit(:too_large) }
  for mark in box.marks { characters.add(mark.character) }
  :fits(Footprint { frames, width: Int((width + 1) / 2), height: Int((height + 1) / 2) })
}

fn outlined_size(font_pixels: Int, style: Style) -> i128 {
  i128(font_pixels) * style.scale + 2 * style.outline
}
