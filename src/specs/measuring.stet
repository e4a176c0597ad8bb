// Says, for claims, what a line's size is, and when it's blank or can't be shown.

part of measuring

pub spec fn Fit.is_for(self, line: Line, setup: Setup) -> Bool {
  (self is :blank) == is_blank(line, setup)
    and (self is :fits(_)) == fits_alone(line, setup)
    and (if self is :unfit(reason) { is_unfit(reason, line, setup) })
    and (if self is :fits(footprint) { is_footprint_for(footprint, line, setup) })
}

pub spec fn is_blank(line: Line, setup: Setup) -> Bool {
  is_left_to_right(line.text)
    and typeset(line.text, setup.font, setup.text_width()) returns box
    and box.has_no_ink(setup.font)
}

pub spec fn fits_alone(line: Line, setup: Setup) -> Bool {
  opaque

  not is_blank(line, setup) and every reason: Reason { not is_unfit(reason, line, setup) }
}

// For this reason, the line couldn't be shown even if it were the only one.
pub spec fn is_unfit(reason: Reason, line: Line, setup: Setup) -> Bool {
  area = setup.area()
  match reason {
    :right_to_left(letter) => is_first_right_to_left(letter, line.text)
    _ if not is_left_to_right(line.text) => false
    :no_room => false
    :no_frames => every frame: Int { not line.is_on(frame, setup.video.rate) }
    :missing_glyph(character) => is_missing(character, line.text, setup.font)
      and typeset(line.text, setup.font, setup.text_width()) fails missing
      and missing.character == character
    :too_large => typeset(line.text, setup.font, setup.text_width()) returns box
      and (box.width * setup.style.scale + 2 * setup.style.outline > 2 * (area.right - area.left)
        or box.height * setup.style.scale + 2 * setup.style.outline > 2 * (area.bottom - area.top))
  }
}

pub spec fn is_footprint_for(footprint: Footprint, line: Line, setup: Setup) -> Bool {
  area = setup.area()
  is_left_to_right(line.text)
    and are_frames_of(footprint.frames, line, setup.video.rate)
    and footprint.width <= area.right - area.left
    and footprint.height <= area.bottom - area.top
    and has_size(line.text, footprint.width, footprint.height, setup)
}

// They're just the frames in the line's time range, and there's at least one.
pub spec fn are_frames_of(frames: Frames, line: Line, rate: FrameRate) -> Bool {
  not frames.is_empty() and every frame: Int { frames.has(frame) == line.is_on(frame, rate) }
}

// The text and its outline take so many blocks.
pub spec fn has_size(text: Str, width: Int, height: Int, setup: Setup) -> Bool {
  width >= 0
    and height >= 0
    and typeset(text, setup.font, setup.text_width()) returns box
    and 2 * width - (box.width * setup.style.scale + 2 * setup.style.outline) is 0 | 1
    and 2 * height - (box.height * setup.style.scale + 2 * setup.style.outline) is 0 | 1
}

pub spec fn draws_only(text: Str, characters: Set<Char>, setup: Setup) -> Bool {
  typeset(text, setup.font, setup.text_width()) returns box and every mark in box.marks {
    characters.has(mark.character) and setup.font.glyphs.has(mark.character)
  }
}
