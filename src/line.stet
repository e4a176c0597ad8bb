// A line as the caller gives it, and the report that comes back if it can't be shown.

import ./color { Color, white }
import ./schedule { FrameRate, is_shown_between }

// Something that's said from `start` until just before `end`. A line end in the text starts a row.
pub data Line {
  start: Duration,
  end: Duration,
  text: Text,
  color: Color = white,
  speaker: Text? = none,
  file_line: Int? = none,  // where its times are in the file that it was read from, counted from 1
  is_top: Bool = false,    // it goes at the top of the picture
}

internal spec fn Line.is_on(self, frame: Int, rate: FrameRate) -> Bool {
  is_shown_between(frame, @start, @end, rate)
}

pub type Reason = no_room | too_large | no_frames | missing_glyph(Char) | right_to_left(Char)

// A line that can't be shown. `line` is its index in the list that was given.
pub data Omission { line: Size, reason: Reason, file_line: Int? = none }

Omission is Shown {
  fn text(self) -> Text {
    why: Text = match @reason {
      :no_room => "other captions leave no room for it"
      :too_large => "it's too large for the picture"
      :no_frames => "its time range has no frames"
      :missing_glyph(character) => "the font has no {code_point(character)}"
      :right_to_left(letter) => "{code_point(letter)} is written right to left"
    }

    source: Text = if @file_line is some(number) { " (line {number} of the file)" } else { "" }
    "lines[{@line}] can't be shown: {why}{source}"
  }
}

fn code_point(character: Char) -> Text { "U+{Int(character).hex(4).upper_ascii()}" }
