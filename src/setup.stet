// What the caller chooses for a whole recording.

import ./color { Color, ColorSpace }
import ./mask { Length }
import ./schedule { FrameRate }

// A width or a height, in pixels.
pub type Side = Int where 1 <= it <= 65_535

pub data Video { width: Side, height: Side, rate: FrameRate, color_space: ColorSpace = :bt709 }

// The distances are in the video's pixels.
pub data Style {
  scale: Side = 1,      // how many pixels across each of the font's pixels is drawn
  outline: Length = 2,  // how thick the outline is
  outline_color: Color = Color { red: 0, green: 0, blue: 0 },
  margin: Length = 16,  // the least distance from a caption to the edge of the picture
  gap: Length = 8,      // the least distance between two captions
}
