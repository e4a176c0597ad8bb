// Decides when and where each line appears, or why it can't.

import ./color { Color, ColorSpace }
import ./font { Font }
import ./mask { Length }
import ./placement { Rect, Request, arrange, never_meet, stay_apart }
import ./schedule { FrameRate, Frames }
import ./typeset { typeset }

// Something that's said from `start` until just before `end`. A newline in the text starts a row.
pub data Line {
  start: Duration,
  end: Duration,
  text: Text,
  color: Color = Color { red: 255, green: 255, blue: 255 },
}

pub type Side = Int where 1 <= it <= 65_535

pub data Video { width: Side, height: Side, rate: FrameRate, color_space: ColorSpace = :bt709 }

// The distances are in the video's pixels.
pub data Style {
  scale: Side = 1,      // how many pixels across each of the font's pixels is drawn
  outline: Length = 2,  // how thick the outline is
  outline_color: Color = Color { red: 0, green: 0, blue: 0 },
  margin: Length = 16,  // the least distance from a caption to the edge of the picture
  gap: Length = 8,      // the least distance between two captions
}

pub type Reason = no_room | too_large | no_frames | missing_glyph(Char)

// A line that can't be shown. `line` is its index in the list that was given.
pub data Omission { line: Size, reason: Reason }

Omission is Shown {
  fn text(self) -> Text {
    why: Text = match @reason {
      :no_room => "other captions leave no room for it"
      :too_large => "it's too large for the picture"
      :no_frames => "its time range has no frames"
      :missing_glyph(character) => "the font has no U+{Int(character).hex(4).upper_ascii()}"
    }

    "lines[{@line}] can't be shown: {why}"
  }
}

// A line that has been measured.
data Draft { line: Size, request: Request }

// A line that has its place. `blocks` is measured in blocks of four pixels.
pub data Caption { line: Size, frames: Frames, blocks: Rect }

// The captions are in order of time, and the omissions in the order of the lines. A line with
// nothing to draw is in neither.
pub data Layout { captions: List<Caption>, omissions: List<Omission> }

pub fn lay_out(lines: [Line], font: Font, video: Video, style: Style) -> Layout {
  claim result.captions.is_sorted_by(caption => caption.frames.first)
  claim are_apart(result.captions)
  claim keep_gap(result.captions, (style.gap + 1) / 2)
  claim every caption in result.captions {
    style.margin <= 2 * caption.blocks.left
      and 2 * caption.blocks.right <= video.width - style.margin
      and style.margin <= 2 * caption.blocks.top
      and 2 * caption.blocks.bottom <= video.height - style.margin
  }

  area = usable_blocks(video, style.margin)
  var drafts = List<Draft>(), omissions = List<Omission>()
  for index, line in lines {
    draft = draft_line(index, line, font, video, style, area) catch reason {
      omissions.push(Omission { line: index, reason })
      continue
    }

    if draft is some(visible) { drafts.push(visible) }
  }

  // The sort is stable, so lines that start on the same frame are placed in the order given.
  drafts.sort_by(draft => draft.request.frames.first)
  captions = place_drafts(drafts, area, style.gap.ceil_div(2), edit omissions)
  omissions.sort_by(omission => omission.line)
  Layout { captions, omissions }
}

// No block belongs to two captions on the same frame.
spec fn are_apart(captions: [Caption]) -> Bool {
  every i in 0..captions.size, j in 0..i {
    never_meet(captions[i].frames, captions[i].blocks, captions[j].frames, captions[j].blocks)
  }
}

// Captions on the same frame are at least `gap` blocks from one another.
spec fn keep_gap(captions: [Caption], gap: Int) -> Bool {
  every i in 0..captions.size, j in 0..i {
    stay_apart(captions[i].frames, captions[i].blocks, captions[j].frames, captions[j].blocks, gap)
  }
}

// Returns the drafts that there's room for, and adds the others to `omissions`.
fn place_drafts(
  drafts: [Draft],
  area: Rect,
  gap: Length,
  edit omissions: List<Omission>,
) -> List<Caption> {
  proved require drafts.is_sorted_by(draft => draft.request.frames.first)
  claim result.is_sorted_by(caption => caption.frames.first)
  claim are_apart(result), keep_gap(result, gap)
  claim every caption in result { caption.blocks.is_inside(area) }
  claim result.size + omissions.size == drafts.size + old omissions.size

  places = arrange(drafts.map(draft => draft.request), area, gap)
  var captions = List<Caption>()
  for index, draft in drafts {
    // The captions so far start no later than the drafts that are left, and keep out of their way.
    invariant every caption in captions {
      every later in index..drafts.size {
        caption.frames.first <= drafts[later].request.frames.first
          and if places[later] is some(spot) {
            stay_apart(drafts[later].request.frames, spot, caption.frames, caption.blocks, gap)
          }
      }
    }

    Draft { line, request } = draft
    if places[index] is some(blocks) {
      captions.push(Caption { line, frames: request.frames, blocks })
    } else {
      omissions.push(Omission { line, reason: :no_room })
    }
  }

  captions
}

// The whole blocks that are inside the margins. Large margins leave a negative width or height.
fn usable_blocks(video: Video, margin: Length) -> Rect {
  Rect {
    left: margin.ceil_div(2),
    top: margin.ceil_div(2),
    right: (video.width - margin).floor_div(2),
    bottom: (video.height - margin).floor_div(2),
  }
}

// The width that text wraps at, in the font's pixels.
pub fn text_width(video: Video, style: Style) -> Int {
  area = usable_blocks(video, style.margin)
  (2 * (area.right - area.left) - 2 * style.outline) / style.scale
}

// Returns none if the line has nothing to draw.
fn draft_line(index: Size, line: Line, font: Font, video: Video, style: Style, area: Rect) -> Draft?
    fails Reason {
  (max_width, max_height) = (2 * (area.right - area.left), 2 * (area.bottom - area.top))
  box = typeset(line.text, font, text_width(video, style)) catch missing {
    fail Reason.missing_glyph(missing.character)
  }

  if box.is_blank(font) { return none }
  frames = video.rate.frames_between(line.start, line.end)
  if frames.is_empty() { fail Reason.no_frames }

  (width, height) = (outlined_size(box.width, style), outlined_size(box.height, style))
  if width > max_width or height > max_height { fail Reason.too_large }
  Draft {
    line: index,
    request: Request { frames, width: Int((width + 1) / 2), height: Int((height + 1) / 2) },
  }
}

fn outlined_size(font_pixels: Int, style: Style) -> i128 {
  i128(font_pixels) * style.scale + 2 * style.outline
}
