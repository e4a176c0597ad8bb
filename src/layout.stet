// Decides when and where each line appears, or why it can't.

part cue_order, naming, screen, sharing, specs/layout
part proofs/layout, proofs/naming, proofs/screen, proofs/sharing

import ./color { Color }
import ./direction { is_left_to_right }
import ./line { Line, Omission, Reason }
import ./mask { Length }
import ./measuring { Fit, draws_only, fits_alone, is_blank, is_unfit, measure_line }
import ./placement { Booking, Rect, Request, Stage, is_as_good, never_meet, stay_apart, suits }
import ./schedule { Frames }
import ./setup { Setup }

fn report(index: Size, reason: Reason, lines: [Line]) -> Omission {
  Omission { line: index, reason, file_line: lines[index].file_line }
}

// A line that would fit by itself without its name. `named` is how it would fit with it.
data Draft { line: Size, request: Request, named: Fit }

fn Draft.fit(self, is_named: Bool) -> Fit {
  if is_named { @named } else { :fits(@request) }
}

// A line that has its place. `blocks` is measured in blocks of four pixels.
pub data Caption { line: Size, frames: Frames, blocks: Rect }

// The captions are in order of time, and the omissions in the order of the lines. A line with
// nothing to draw is in neither. `characters` has all those that the captions draw. `named` has the
// lines whose names were due, whether or not they were then shown, and `sharing` has those that
// share their color.
pub data Layout {
  captions: List<Caption>,
  omissions: List<Omission>,
  characters: Set<Char> = Set(),
  named: Set<Int> = Set(),
  sharing: Set<Int> = Set(),
}

pub fn lay_out(lines: [Line], setup: Setup) -> Layout {
  claim result.captions.is_sorted_by(caption => caption.frames.first)
  claim are_apart(result.captions)
  claim keep_gap(result.captions, (setup.style.gap + 1) / 2)
  claim every caption in result.captions {
    setup.style.margin <= 2 * caption.blocks.left
      and 2 * caption.blocks.right <= setup.video.width - setup.style.margin
      and setup.style.margin <= 2 * caption.blocks.top
      and 2 * caption.blocks.bottom <= setup.video.height - setup.style.margin
  }

  claim have_best_places(result.captions, lines, setup.area(), (setup.style.gap + 1) / 2)
  claim cues_read_downward(result.captions, lines, setup.area(), (setup.style.gap + 1) / 2)
  claim every at in 0..result.captions.size {
    is_at_margin_if_alone(at, result.captions, lines, setup)
  }

  claim every index in 0..lines.size {
    result.sharing.has(index) == shares_color(index, lines, setup)
  }

  claim every index, line in lines {
    first = setup.video.rate.frames_between(line.start, line.end).first
    result.named.has(index)
      == (fits_alone(line, setup)
        and is_name_due(index, first, result.captions, result.sharing, lines))
  }

  claim every at in 0..result.captions.size {
    can_tell_who_speaks(at, result.captions, result.named, lines)
  }

  claim every caption in result.captions {
    cannot_be_mistaken(caption, result.captions, result.named, lines)
  }

  // A caption has its own line's frames and size, and a report gives a true reason. For these rules
  // and the ones below, a name that's due is part of the text.
  claim every caption in result.captions {
    caption.line < lines.size and caption.is_for(result.worded(caption.line, lines), setup)
  }

  claim every omission in result.omissions {
    omission.line < lines.size
      and omission.file_line == lines[omission.line].file_line
      and is_true_of(omission, result.worded(omission.line, lines), result.captions, setup)
  }

  claim every caption in result.captions {
    caption.line < lines.size
      and draws_only(result.worded(caption.line, lines).text, result.characters, setup)
  }

  claim have_different_lines(result.captions)

  // A blank line is neither shown nor reported. Any other is one or the other, once.
  claim every index in 0..lines.size {
    result.captions.count(caption => caption.line == index)
        + result.omissions.count(omission => omission.line == index)
      == if is_blank(result.worded(index, lines), setup) { 0 } else { 1 }
  }

  area = setup.area()
  var drafts = List<Draft>(), omissions = List<Omission>(), characters = Set<Char>()
  for index, line in lines {
    invariant every draft in drafts {
      draft.line < index and draft.is_for(lines[draft.line], setup)
    }

    invariant every draft in drafts { draft.is_drawn_by(characters, lines[draft.line], setup) }

    invariant every omission in omissions {
      omission.line < index
        and omission.file_line == lines[omission.line].file_line
        and is_unfit(omission.reason, lines[omission.line], setup)
        and not fits_alone(lines[omission.line], setup)
    }

    invariant every i in 0..lines.size {
      drafts.count(draft => draft.line == i) + omissions.count(omission => omission.line == i)
        == if i >= index or is_blank(lines[i], setup) { 0 } else { 1 }
    }

    match measure_line(line, setup, edit characters) {
      :blank => {}
      :unfit(reason) => omissions.push(report(index, reason, lines))
      :fits(request) => {
        named: Fit = if line.speaker is none {
          :fits(request)
        } else {
          measure_line(with_name(line), setup, edit characters)
        }

        drafts.push(Draft { line: index, request, named })
      }
    }
  }

  drafts.sort_by(draft => (draft.request.frames.first, draft.line))
  proof drafted_once(drafts, lines.size)
  prove every omission in omissions, draft in drafts { draft.line != omission.line }
  prove every index, line in lines {
    fits_alone(line, setup) == drafts.any(draft => draft.line == index)
  }

  spec unfit = omissions
  sharing = lines_sharing_color(drafts, lines)
  prove every index in 0..lines.size {
    sharing.has(index) == shares_color(index, lines, setup)
  } by {
    drafts_show_sharing(index, sharing, drafts, lines, setup)
  }

  Arrangement { captions, omissions: refused, named } =
    take place_drafts(drafts, sharing, lines, area, setup.style.gap.ceil_div(2))
  omissions.append(refused)
  prove every omission in unfit { not named.has(omission.line) }
  prove every omission in omissions {
    omission.line < lines.size
      and is_true_of(
        omission,
        worded(lines[omission.line], named.has(omission.line)),
        captions,
        setup,
      )
  }

  prove every i in 0..lines.size {
    if drafts.any(draft => draft.line == i) {
      unfit.count(omission => omission.line == i) == 0
        and drafts.any(each => each.line == i and each.fit(named.has(i)) is not :blank)
          == not is_blank(worded(lines[i], named.has(i)), setup)
    }
  }

  prove every i in 0..lines.size {
    if drafts.all(draft => draft.line != i) {
      not named.has(i)
        and drafts.count(draft => draft.line == i) == 0
        and unfit.count(omission => omission.line == i)
          == if is_blank(lines[i], setup) { 0 } else { 1 }
    }
  }

  prove every at in 0..captions.size { is_at_margin_if_alone(at, captions, lines, setup) } by {
    best_is_at_margin(at, captions, lines, setup)
  }

  proof counted_once(captions, lines.size)
  omissions.sort_by(omission => omission.line)
  Layout { captions, omissions, characters, named, sharing }
}
