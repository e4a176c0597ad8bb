// What the caller chooses for a whole recording.

import ./color { Color, ColorSpace }
import ./font { Font }
import ./mask { Length }
import ./placement { Rect }
import ./schedule { FrameRate }

// A width or a height, in pixels.
pub type Side = Int where 1 <= it <= 65_535

pub data Video { width: Side, height: Side, rate: FrameRate, color_space: ColorSpace = :bt709 }

// The distances are in the video's pixels.
pub data Style {
  scale: Side = 1,      // how many pixels across each of the font's pixels is drawn
  outline: Length = 2,  // how thick the outline is
  outline_color: Color = Color { red: 0, green: 0, blue: 0 },
  margin: Length = 16,  // the least distance from a caption to the edge of the picture
  gap: Length = 8,      // the least distance between two captions
}

// What every line is measured, placed and drawn with.
pub data Setup { font: Font, video: Video, style: Style }

// The whole blocks that are inside the margins. Large margins leave a negative width or height.
pub fn Setup.area(self) -> Rect {
  claim 2 * result.left - @style.margin is 0 | 1
  claim 2 * result.top - @style.margin is 0 | 1
  claim @video.width - 2 * result.right - @style.margin is 0 | 1
  claim @video.height - 2 * result.bottom - @style.margin is 0 | 1

  Rect {
    left: @style.margin.ceil_div(2),
    top: @style.margin.ceil_div(2),
    right: (@video.width - @style.margin).floor_div(2),
    bottom: (@video.height - @style.margin).floor_div(2),
  }
}

// The width that text wraps at, in the font's pixels.
pub fn Setup.text_width(self) -> Int {
  spec room = 2 * ((@video.width - @style.margin).floor_div(2) - (@style.margin + 1) / 2)

  claim every width in 1..65_536 {
    (width <= result) == (width * @style.scale + 2 * @style.outline <= room)
  }

  area = @area()
  (2 * (area.right - area.left) - 2 * @style.outline) / @style.scale
}
