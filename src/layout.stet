// Decides when and where each line appears, or why it can't.

part cue_order, naming, sharing, proofs/layout, proofs/naming, proofs/sharing

import ./color { Color }
import ./direction { is_left_to_right }
import ./line { Line, Omission, Reason }
import ./mask { Length }
import ./measuring { Fit, draws_only, fits_alone, is_blank, is_unfit, measure_line }
import ./placement { Booking, Rect, Request, Stage, is_as_good, never_meet, stay_apart, suits }
import ./schedule { Frames }
import ./setup { Setup }

fn report(index: Size, reason: Reason, lines: [Line]) -> Omission {
  Omission { line: index, reason, file_line: lines[index].file_line }
}

// A line that would fit by itself without its name. `named` is how it would fit with it.
data Draft { line: Size, request: Request, named: Fit }

fn Draft.fit(self, is_named: Bool) -> Fit {
  if is_named { @named } else { :fits(@request) }
}

// A line that has its place. `blocks` is measured in blocks of four pixels.
pub data Caption { line: Size, frames: Frames, blocks: Rect }

// The captions are in order of time, and the omissions in the order of the lines. A line with
// nothing to draw is in neither. `characters` has all those that the captions draw. `named` has the
// lines whose names were due, whether or not they were then shown, and `sharing` has those that
// share their color.
pub data Layout {
  captions: List<Caption>,
  omissions: List<Omission>,
  characters: Set<Char> = Set(),
  named: Set<Int> = Set(),
  sharing: Set<Int> = Set(),
}

pub fn lay_out(lines: [Line], setup: Setup) -> Layout {
  claim result.captions.is_sorted_by(caption => caption.frames.first)
  claim are_apart(result.captions)
  claim keep_gap(result.captions, (setup.style.gap + 1) / 2)
  claim every caption in result.captions {
    setup.style.margin <= 2 * caption.blocks.left
      and 2 * caption.blocks.right <= setup.video.width - setup.style.margin
      and setup.style.margin <= 2 * caption.blocks.top
      and 2 * caption.blocks.bottom <= setup.video.height - setup.style.margin
  }

  claim have_best_places(result.captions, lines, setup.area(), (setup.style.gap + 1) / 2)
  claim cues_read_downward(result.captions, lines, setup.area(), (setup.style.gap + 1) / 2)
  claim every at in 0..result.captions.size {
    is_at_margin_if_alone(at, result.captions, lines, setup)
  }

  claim every index in 0..lines.size {
    result.sharing.has(index) == shares_color(index, lines, setup)
  }

  claim every index, line in lines {
    first = setup.video.rate.frames_between(line.start, line.end).first
    result.named.has(index)
      == (fits_alone(line, setup)
        and is_name_due(index, first, result.captions, result.sharing, lines))
  }

  claim every at in 0..result.captions.size {
    can_tell_who_speaks(at, result.captions, result.named, lines)
  }

  claim every caption in result.captions {
    cannot_be_mistaken(caption, result.captions, result.named, lines)
  }

  // A caption has its own line's frames and size, and a report gives a true reason. For these rules
  // and the ones below, a name that's due is part of the text.
  claim every caption in result.captions {
    caption.line < lines.size and caption.is_for(result.worded(caption.line, lines), setup)
  }

  claim every omission in result.omissions {
    omission.line < lines.size
      and omission.file_line == lines[omission.line].file_line
      and is_true_of(omission, result.worded(omission.line, lines), result.captions, setup)
  }

  claim every caption in result.captions {
    caption.line < lines.size
      and draws_only(result.worded(caption.line, lines).text, result.characters, setup)
  }

  claim have_different_lines(result.captions)

  // A blank line is neither shown nor reported. Any other is one or the other, once.
  claim every index in 0..lines.size {
    result.captions.count(caption => caption.line == index)
        + result.omissions.count(omission => omission.line == index)
      == if is_blank(result.worded(index, lines), setup) { 0 } else { 1 }
  }

  area = setup.area()
  var drafts = List<Draft>(), omissions = List<Omission>(), characters = Set<Char>()
  for index, line in lines {
    invariant every draft in drafts {
      draft.line < index and draft.is_for(lines[draft.line], setup)
    }

    invariant every draft in drafts { draft.is_drawn_by(characters, lines[draft.line], setup) }

    invariant every omission in omissions {
      omission.line < index
        and omission.file_line == lines[omission.line].file_line
        and is_unfit(omission.reason, lines[omission.line], setup)
        and not fits_alone(lines[omission.line], setup)
    }

    invariant every i in 0..lines.size {
      drafts.count(draft => draft.line == i) + omissions.count(omission => omission.line == i)
        == if i >= index or is_blank(lines[i], setup) { 0 } else { 1 }
    }

    match measure_line(line, setup, edit characters) {
      :blank => {}
      :unfit(reason) => omissions.push(report(index, reason, lines))
      :fits(request) => {
        named: Fit = if line.speaker is none {
          :fits(request)
        } else {
          measure_line(with_name(line), setup, edit characters)
        }

        drafts.push(Draft { line: index, request, named })
      }
    }
  }

  drafts.sort_by(draft => (draft.request.frames.first, draft.line))
  proof drafted_once(drafts, lines.size)
  prove every omission in omissions, draft in drafts { draft.line != omission.line }
  prove every index, line in lines {
    fits_alone(line, setup) == drafts.any(draft => draft.line == index)
  }

  spec unfit = omissions
  sharing = lines_sharing_color(drafts, lines)
  prove every index in 0..lines.size {
    sharing.has(index) == shares_color(index, lines, setup)
  } by {
    drafts_show_sharing(index, sharing, drafts, lines, setup)
  }

  (captions, named) =
    place_drafts(drafts, sharing, lines, area, setup.style.gap.ceil_div(2), edit omissions)
  prove every omission in unfit { not named.has(omission.line) }
  prove every omission in omissions {
    omission.line < lines.size
      and is_true_of(
        omission,
        worded(lines[omission.line], named.has(omission.line)),
        captions,
        setup,
      )
  }

  prove every i in 0..lines.size {
    if drafts.any(draft => draft.line == i) {
      unfit.count(omission => omission.line == i) == 0
        and drafts.any(each => each.line == i and each.fit(named.has(i)) is not :blank)
          == not is_blank(worded(lines[i], named.has(i)), setup)
    }
  }

  prove every i in 0..lines.size {
    if drafts.all(draft => draft.line != i) {
      not named.has(i)
        and drafts.count(draft => draft.line == i) == 0
        and unfit.count(omission => omission.line == i)
          == if is_blank(lines[i], setup) { 0 } else { 1 }
    }
  }

  prove every at in 0..captions.size { is_at_margin_if_alone(at, captions, lines, setup) } by {
    best_is_at_margin(at, captions, lines, setup)
  }

  proof counted_once(captions, lines.size)
  omissions.sort_by(omission => omission.line)
  Layout { captions, omissions, characters, named, sharing }
}

// The line with this index, with its name if that was due.
pub spec fn Layout.worded(self, index: Int, lines: [Line]) -> Line {
  require 0 <= index < lines.size

  worded(lines[index], @named.has(index))
}

pub spec fn Caption.is_for(self, line: Line, setup: Setup) -> Bool {
  is_left_to_right(line.text)
    and measuring.has_frames(line, @frames, setup.video.rate)
    and measuring.has_size(
      line.text,
      @blocks.right - @blocks.left,
      @blocks.bottom - @blocks.top,
      setup,
    )
}

spec fn is_true_of(omission: Omission, line: Line, captions: [Caption], setup: Setup) -> Bool {
  if omission.reason is not :no_room { return is_unfit(omission.reason, line, setup) }
  area = setup.area()
  any request: Request {
    measuring.is_request_for(request, line, setup)
      and is_crowded_out(omission.line, request, captions, area, (setup.style.gap + 1) / 2)
  }
}

// Every place of the right size in the area is too close to a caption that has the right of way:
// one that starts sooner, or starts on the same frame and was given first.
spec fn is_crowded_out(
  line: Int,
  request: Request,
  captions: [Caption],
  area: Rect,
  gap: Int,
) -> Bool {
  opaque

  every spot: Rect {
    if suits(spot, request, area) {
      any caption in captions {
        not stay_apart(request.frames, spot, caption.frames, caption.blocks, gap)
          and (caption.frames.first, caption.line) <= (request.frames.first, line)
      }
    }
  }
}

// Each caption has the best place for its kind of line, of those that the earlier ones leave free.
// A place that keeps its cue in order beats any that doesn't.
spec fn have_best_places(captions: [Caption], lines: [Line], area: Rect, gap: Int) -> Bool {
  opaque

  every at, caption in captions { has_best_place(caption, captions[..at], lines, area, gap) }
}

spec fn has_best_place(
  caption: Caption,
  earlier: [Caption],
  lines: [Line],
  area: Rect,
  gap: Int,
) -> Bool {
  opaque

  lines.get(caption.line) is some(line) and every spot: Rect {
    if caption.could_take(spot, earlier, area, gap) {
      keeps_order = is_in_order(caption.blocks, line, caption.frames.first, earlier, lines, area)
      if keeps_order == is_in_order(spot, line, caption.frames.first, earlier, lines, area) {
        is_as_good(caption.blocks, spot.left, spot.bottom, area, line.is_top)
      } else {
        keeps_order
      }
    }
  }
}

// The spot has the caption's size, and the earlier captions leave it free.
spec fn Caption.could_take(self, spot: Rect, earlier: [Caption], area: Rect, gap: Int) -> Bool {
  spot.right - spot.left == @blocks.right - @blocks.left
    and spot.bottom - spot.top == @blocks.bottom - @blocks.top
    and spot.is_inside(area)
    and every other in earlier { stay_apart(@frames, spot, other.frames, other.blocks, gap) }
}

// If the earlier captions have gone when this one appears, it's centered and at its own margin, as
// nearly as whole blocks allow.
spec fn is_at_margin_if_alone(at: Int, captions: [Caption], lines: [Line], setup: Setup) -> Bool {
  opaque

  require 0 <= at < captions.size

  Caption { line, frames, blocks } = captions[at]
  if captions[..at].any(earlier => earlier.frames.end > frames.first) { return true }
  distance = if lines.get(line)?.is_top == true {
    2 * blocks.top
  } else {
    setup.video.height - 2 * blocks.bottom
  }

  distance - setup.style.margin is 0 | 1
    and (setup.video.width - 2 * blocks.right) - 2 * blocks.left is -1..=3
}

spec fn have_different_lines(captions: [Caption]) -> Bool {
  every i in 0..captions.size, j in 0..i { captions[i].line != captions[j].line }
}

// No block belongs to two captions on the same frame.
pub spec fn are_apart(captions: [Caption]) -> Bool {
  every i in 0..captions.size, j in 0..i {
    never_meet(captions[i].frames, captions[i].blocks, captions[j].frames, captions[j].blocks)
  }
}

// Captions on the same frame are at least `gap` blocks from one another.
spec fn keep_gap(captions: [Caption], gap: Int) -> Bool {
  every i in 0..captions.size, j in 0..i {
    stay_apart(captions[i].frames, captions[i].blocks, captions[j].frames, captions[j].blocks, gap)
  }
}

// Returns the drafts that can be shown, and the lines whose names were due. It adds the drafts that
// can't be shown to `omissions`.
fn place_drafts(
  drafts: [Draft],
  sharing: Set<Int>,
  lines: [Line],
  area: Rect,
  gap: Length,
  edit omissions: List<Omission>,
) -> (List<Caption>, Set<Int>) {
  proved require drafts.is_sorted_by(draft => (draft.request.frames.first, draft.line))
  proved require every draft in drafts { draft.line < lines.size and draft.has_frames() }
  proved require every draft in drafts { draft.has_side_of(lines[draft.line]) }
  proved require every i in 0..drafts.size, j in 0..i { drafts[i].line != drafts[j].line }
  proved require are_all_that_share(sharing, drafts, lines)
  claim every line in result.1 { drafts.any(draft => draft.line == line) }
  claim every draft in drafts {
    result.1.has(draft.line) == draft.is_due(result.0, sharing, lines)
  }

  claim every at in 0..result.0.size { can_tell_who_speaks(at, result.0, result.1, lines) }
  claim every caption in result.0 { cannot_be_mistaken(caption, result.0, result.1, lines) }
  claim result.0.is_sorted_by(caption => caption.frames.first)
  claim are_apart(result.0), keep_gap(result.0, gap), have_best_places(result.0, lines, area, gap)
  claim cues_read_downward(result.0, lines, area, gap)
  claim every caption in result.0 { caption.blocks.is_inside(area) }
  claim every line: Int {
    is_wanted =
      drafts.any(draft => draft.line == line and draft.fit(result.1.has(line)) is not :blank)
    result.0.count(caption => caption.line == line)
        + omissions.count(omission => omission.line == line)
      == (old omissions).count(omission => omission.line == line) + if is_wanted { 1 } else { 0 }
  }

  claim every caption in result.0 {
    any draft in drafts { draft.became(caption, result.1.has(caption.line), area) }
  }

  claim every omission in omissions {
    (old omissions).has(omission) or any draft in drafts {
      draft.was_refused(omission, result.1.has(omission.line), result.0, area, gap)
        and omission.file_line == lines[draft.line].file_line
    }
  }

  var screen = Screen { stage: Stage(area, gap) }, named = Set<Int>()
  for index, draft in drafts {
    spec captions = screen.captions

    invariant screen.stage.area == area, screen.stage.gap == gap, screen.is_consistent(lines)

    // The captions so far have the right of way over the drafts that are left.
    invariant if drafts.get(index) is some(next) {
      screen.is_before(next.request.frames.first, next.line)
    }

    // Each draft that's done has had its answer.
    invariant every each in named { drafts[..index].any(done => done.line == each) }
    invariant every j in 0..index {
      named.has(drafts[j].line) == drafts[j].is_due(captions, sharing, lines)
    }

    invariant every caption in captions {
      any j in 0..index { drafts[j].became(caption, named.has(caption.line), area) }
    }

    invariant every omission in omissions {
      (old omissions).has(omission) or any j in 0..index {
        drafts[j].was_refused(omission, named.has(omission.line), captions, area, gap)
          and omission.file_line == lines[drafts[j].line].file_line
      }
    }

    invariant every i: Int {
      is_wanted = any j in 0..index {
        drafts[j].line == i and drafts[j].fit(named.has(i)) is not :blank
      }

      captions.count(caption => caption.line == i) + omissions.count(omission => omission.line == i)
        == (old omissions).count(omission => omission.line == i) + if is_wanted { 1 } else { 0 }
    }

    line = draft.line
    is_named = screen.needs_name(line, draft.request.frames.first, sharing, lines)
    if is_named { named.add(line) }
    match draft.fit(is_named) {
      :blank => {}
      :unfit(reason) => omissions.push(report(line, reason, lines))
      :fits(request) => if not screen.add(line, request, lines) {
        omissions.push(report(line, :no_room, lines))
      }
    }

    // A new caption can't change why an earlier line was named or refused.
    proof changes_no_earlier_answer(
      drafts[..index + 1],
      captions,
      screen.captions,
      sharing,
      lines,
      area,
      gap,
    )
  }

  prove are_named_by_rule(screen.captions, named, sharing, lines)
  prove every at in 0..screen.captions.size {
    can_tell_who_speaks(at, screen.captions, named, lines)
  } by {
    was_introduced(at, screen.captions, named, sharing, lines)
  }

  proof none_is_mistaken(screen.captions, named, sharing, lines)
  proof best_is_in_order(screen.captions, lines, area, gap)

  // Without this step, the search is too long for a project that imports the package.
  proof gap_keeps_apart(screen.captions, gap)
  (screen.captions, named)
}

// The captions that have been placed so far.
data Screen { stage: Stage, legend: Legend = Legend {}, captions: List<Caption> = [] }

// Returns false if there's no room.
fn Screen.add(edit self, line: Size, request: Request, lines: [Line]) -> Bool {
  proved require line < lines.size, not request.frames.is_empty()
  proved require request.is_top == lines[line].is_top
  proved require @is_consistent(lines), @is_before(request.frames.first, line)
  claim @is_consistent(lines), @is_before(request.frames.first, line + 1)
  claim @stage.area == old @stage.area, @stage.gap == old @stage.gap
  claim if result {
    @captions.last() is some(caption)
      and @captions == old @captions + [caption]
      and caption.line == line
      and caption.frames == request.frames
      and suits(caption.blocks, request, @stage.area)
  } else {
    @captions == old @captions and is_crowded_out(line, request, @captions, @stage.area, @stage.gap)
  }

  edge = cue_edge(lines[line], request.frames.first, @captions, lines)
  prove every spot: Rect {
    if suits(spot, request, @stage.area) {
      request.is_past(edge, spot.left, spot.bottom, @stage.area)
        == is_in_order(spot, lines[line], request.frames.first, @captions, lines, @stage.area)
    }
  }

  blocks = @stage.place(request, edge) else return false
  added = Caption { line, frames: request.frames, blocks }
  prove has_best_place(added, @captions, lines, @stage.area, @stage.gap)
  proof one_more_best_place(@captions, added, lines, @stage.area, @stage.gap)
  @legend.add(added, lines)
  @captions.push(added)
  true
}
