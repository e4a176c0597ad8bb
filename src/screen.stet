// Puts the drafts on the screen one at a time, each with its name if that's due.

part of layout

// Returns the drafts that can be shown, and the lines whose names were due. It adds the drafts that
// can't be shown to `omissions`.
fn place_drafts(
  drafts: [Draft],
  sharing: Set<Int>,
  lines: [Line],
  area: Rect,
  gap: Length,
  edit omissions: List<Omission>,
) -> (List<Caption>, Set<Int>) {
  proved require drafts.is_sorted_by(draft => (draft.request.frames.first, draft.line))
  proved require every draft in drafts { draft.line < lines.size and draft.has_frames() }
  proved require every draft in drafts { draft.has_side_of(lines[draft.line]) }
  proved require every i in 0..drafts.size, j in 0..i { drafts[i].line != drafts[j].line }
  proved require are_all_that_share(sharing, drafts, lines)
  claim every line in result.1 { drafts.any(draft => draft.line == line) }
  claim every draft in drafts {
    result.1.has(draft.line) == draft.is_due(result.0, sharing, lines)
  }

  claim every at in 0..result.0.size { can_tell_who_speaks(at, result.0, result.1, lines) }
  claim every caption in result.0 { cannot_be_mistaken(caption, result.0, result.1, lines) }
  claim result.0.is_sorted_by(caption => caption.frames.first)
  claim are_apart(result.0), keep_gap(result.0, gap), have_best_places(result.0, lines, area, gap)
  claim cues_read_downward(result.0, lines, area, gap)
  claim every caption in result.0 { caption.blocks.is_inside(area) }
  claim every line: Int {
    is_wanted =
      drafts.any(draft => draft.line == line and draft.fit(result.1.has(line)) is not :blank)
    result.0.count(caption => caption.line == line)
        + omissions.count(omission => omission.line == line)
      == (old omissions).count(omission => omission.line == line) + if is_wanted { 1 } else { 0 }
  }

  claim every caption in result.0 {
    any draft in drafts { draft.became(caption, result.1.has(caption.line), area) }
  }

  claim every omission in omissions {
    (old omissions).has(omission) or any draft in drafts {
      draft.was_refused(omission, result.1.has(omission.line), result.0, area, gap)
        and omission.file_line == lines[draft.line].file_line
    }
  }

  var screen = Screen { stage: Stage(area, gap) }, named = Set<Int>()
  for index, draft in drafts {
    spec captions = screen.captions

    invariant screen.stage.area == area, screen.stage.gap == gap, screen.is_consistent(lines)

    // The captions so far have the right of way over the drafts that are left.
    invariant if drafts.get(index) is some(next) {
      screen.is_before(next.request.frames.first, next.line)
    }

    // Each draft that's done has had its answer.
    invariant every each in named { drafts[..index].any(done => done.line == each) }
    invariant every j in 0..index {
      named.has(drafts[j].line) == drafts[j].is_due(captions, sharing, lines)
    }

    invariant every caption in captions {
      any j in 0..index { drafts[j].became(caption, named.has(caption.line), area) }
    }

    invariant every omission in omissions {
      (old omissions).has(omission) or any j in 0..index {
        drafts[j].was_refused(omission, named.has(omission.line), captions, area, gap)
          and omission.file_line == lines[drafts[j].line].file_line
      }
    }

    invariant every i: Int {
      is_wanted = any j in 0..index {
        drafts[j].line == i and drafts[j].fit(named.has(i)) is not :blank
      }

      captions.count(caption => caption.line == i) + omissions.count(omission => omission.line == i)
        == (old omissions).count(omission => omission.line == i) + if is_wanted { 1 } else { 0 }
    }

    line = draft.line
    is_named = screen.needs_name(line, draft.request.frames.first, sharing, lines)
    if is_named { named.add(line) }
    match draft.fit(is_named) {
      :blank => {}
      :unfit(reason) => omissions.push(report(line, reason, lines))
      :fits(request) => if not screen.add(line, request, lines) {
        omissions.push(report(line, :no_room, lines))
      }
    }

    // A new caption can't change why an earlier line was named or refused.
    proof changes_no_earlier_answer(
      drafts[..index + 1],
      captions,
      screen.captions,
      sharing,
      lines,
      area,
      gap,
    )
  }

  prove are_named_by_rule(screen.captions, named, sharing, lines)
  prove every at in 0..screen.captions.size {
    can_tell_who_speaks(at, screen.captions, named, lines)
  } by {
    was_introduced(at, screen.captions, named, sharing, lines)
  }

  proof none_is_mistaken(screen.captions, named, sharing, lines)
  proof best_is_in_order(screen.captions, lines, area, gap)

  // Without this step, the search is too long for a project that imports the package.
  proof gap_keeps_apart(screen.captions, gap)
  (screen.captions, named)
}

// The captions that have been placed so far.
data Screen { stage: Stage, legend: Legend = Legend {}, captions: List<Caption> = [] }

// Returns false if there's no room.
fn Screen.add(edit self, line: Size, request: Request, lines: [Line]) -> Bool {
  proved require line < lines.size, not request.frames.is_empty()
  proved require request.is_top == lines[line].is_top
  proved require @is_consistent(lines), @is_before(request.frames.first, line)
  claim @is_consistent(lines), @is_before(request.frames.first, line + 1)
  claim @stage.area == old @stage.area, @stage.gap == old @stage.gap
  claim if result {
    @captions.last() is some(caption)
      and @captions == old @captions + [caption]
      and caption.line == line
      and caption.frames == request.frames
      and suits(caption.blocks, request, @stage.area)
  } else {
    @captions == old @captions and is_crowded_out(line, request, @captions, @stage.area, @stage.gap)
  }

  edge = cue_edge(lines[line], request.frames.first, @captions, lines)
  prove every spot: Rect {
    if suits(spot, request, @stage.area) {
      request.is_past(edge, spot.left, spot.bottom, @stage.area)
        == is_in_order(spot, lines[line], request.frames.first, @captions, lines, @stage.area)
    }
  }

  blocks = @stage.place(request, edge) else return false
  added = Caption { line, frames: request.frames, blocks }
  prove has_best_place(added, @captions, lines, @stage.area, @stage.gap)
  proof one_more_best_place(@captions, added, lines, @stage.area, @stage.gap)
  @legend.add(added, lines)
  @captions.push(added)
  true
}
