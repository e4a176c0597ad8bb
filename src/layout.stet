// Decides when and where each line appears, or why it can't.

part cue_order, drafts, naming, screen, sharing, specs/layout
part proofs/drafts, proofs/layout, proofs/naming, proofs/screen, proofs/sharing

import ./color { Color }
import ./direction { is_left_to_right }
import ./line { Line, Omission, Reason }
import ./mask { Length }
import ./measuring {
  Fit, are_frames_of, draws_only, fits_alone, has_size, is_blank, is_footprint_for, is_unfit,
  measure_line,
}
import ./placement {
  Booking, Footprint, Rect, Request, Stage, is_as_good, never_meet, stay_apart, suits,
}
import ./schedule { Frames }
import ./setup { Setup }

// A line that has its place. `blocks` is measured in blocks of four pixels.
pub data Caption { line: Size, frames: Frames, blocks: Rect }

// The captions are in order of time, and the omissions in the order of the lines. A line with
// nothing to draw is in neither. `characters` has all those that the captions draw. `named` has the
// lines whose names were due, whether or not they were then shown, and `sharing` has those that
// share their color, which only claims need.
pub data Layout {
  captions: List<Caption>,
  omissions: List<Omission>,
  characters: Set<Char> = Set(),
  named: Set<Int> = Set(),
  sharing: Set<Int> = Set(),
}

pub fn lay_out(lines: [Line], setup: Setup) -> Layout {
  spec captions = result.captions
  spec gap = (setup.style.gap + 1) / 2

  claim captions.is_sorted_by(caption => caption.frames.first)
  claim captions.all_distinct(caption => caption.line)
  claim are_apart(captions), keep_gap(captions, gap)
  claim every caption in captions { caption.is_inside_margins(setup) }
  claim have_best_places(captions, lines, setup.area(), gap)
  claim cues_read_downward(captions, lines, setup.area(), gap)
  claim every at in 0..captions.size { is_at_margin_if_alone(at, captions, lines, setup) } by {
    best_is_at_margin(at, captions, lines, setup)
  }

  claim result.names_by_rule(lines, setup)
  claim every at in 0..captions.size { can_tell_who_speaks(at, captions, result.named, lines) }
  claim every caption in captions { cannot_be_mistaken(caption, captions, result.named, lines) }

  // No line is lost, a caption has its own line's frames and size, and a report gives a true
  // reason. For these rules, a name that's due is part of the text.
  claim result.accounts_for(lines, setup)
  claim every caption in captions {
    caption.line < lines.size
      and caption.is_for(result.worded(caption.line, lines), setup)
      and draws_only(result.worded(caption.line, lines).text, result.characters, setup)
  }

  claim every omission in result.omissions {
    cites_its_line(omission, lines)
      and is_true_of(omission, result.worded(omission.line, lines), captions, setup)
  }

  drafted = draft_lines(lines, setup)
  sharing = lines_sharing_color(drafted.drafts, lines)
  placed = place_drafts(drafted.drafts, sharing, lines, setup.area(), setup.style.gap.ceil_div(2))

  proof drafts_show_sharing(sharing, drafted.drafts, lines, setup)
  proof every_line_is_settled(drafted, placed, sharing, lines, setup)
  proof counted_once(placed.captions, caption => caption.line, lines.size)

  var omissions = drafted.omissions + placed.omissions
  omissions.sort_by(omission => omission.line)
  Layout {
    captions: placed.captions,
    omissions,
    characters: drafted.characters,
    named: placed.named,
    sharing,
  }
}

fn report(index: Size, reason: Reason, lines: [Line]) -> Omission {
  Omission { line: index, reason, file_line: lines[index].file_line }
}
