// Puts the drafts on the screen one at a time, each with its name if that's due.

part of layout

// What became of the drafts. `named` has the lines whose names were due, whether or not they were
// then shown.
data Arrangement { captions: List<Caption>, omissions: List<Omission>, named: Set<Int> }

fn place_drafts(
  drafts: [Draft],
  sharing: Set<Int>,
  lines: [Line],
  area: Rect,
  gap: Length,
) -> Arrangement {
  spec captions = result.captions

  proved require drafts.is_sorted_by(draft => (draft.footprint.frames.first, draft.line))
  proved require every draft in drafts { draft.line < lines.size and draft.is_timed() }
  proved require drafts.all_distinct(draft => draft.line)
  proved require are_all_that_share(sharing, drafts, lines)
  claim result.settles(drafts, sharing, lines, area, gap)
  claim every at in 0..captions.size { can_tell_who_speaks(at, captions, result.named, lines) }
  claim every caption in captions { cannot_be_mistaken(caption, captions, result.named, lines) }
  claim captions.is_sorted_by(caption => caption.frames.first)
  claim are_apart(captions), keep_gap(captions, gap), have_best_places(captions, lines, area, gap)
  claim cues_read_downward(captions, lines, area, gap)
  claim every caption in captions { caption.blocks.is_inside(area) }

  var screen = Screen { stage: Stage(area, gap) }, omissions = List<Omission>(), named = Set<Int>()
  for index, draft in drafts {
    spec so_far = screen.captions

    invariant screen.stage.area == area, screen.stage.gap == gap, screen.is_consistent(lines)

    // The captions so far have the right of way over the drafts that are left.
    invariant if drafts.get(index) is some(next) {
      screen.is_before(next.footprint.frames.first, next.line)
    }

    // Each draft that's done has had its answer.
    invariant Arrangement { captions: so_far, omissions, named }.settles(
      drafts[..index],
      sharing,
      lines,
      area,
      gap,
    )

    line = draft.line
    is_named = screen.needs_name(line, draft.footprint.frames.first, sharing, lines)
    if is_named { named.add(line) }
    match draft.fit(is_named) {
      :blank => {}
      :unfit(reason) => omissions.push(report(line, reason, lines))
      :fits(footprint) => if not screen.add(line, footprint, lines) {
        omissions.push(report(line, :no_room, lines))
      }
    }

    // A new caption can't change why an earlier line was named or refused.
    proof changes_no_earlier_answer(
      drafts[..index + 1],
      so_far,
      screen.captions,
      sharing,
      lines,
      area,
      gap,
    )
  }

  proof names_tell_who_speaks(screen.captions, named, sharing, lines)
  proof best_is_in_order(screen.captions, lines, area, gap)

  // Without this step, the search is too long for a project that imports the package.
  proof gap_keeps_apart(screen.captions, gap)
  Arrangement { captions: screen.captions, omissions, named }
}

// The captions that have been placed so far.
data Screen { stage: Stage, legend: Legend = Legend {}, captions: List<Caption> = [] }

// Returns false if there's no room.
fn Screen.add(edit self, line: Size, footprint: Footprint, lines: [Line]) -> Bool {
  proved require line < lines.size, not footprint.frames.is_empty()
  proved require @is_consistent(lines), @is_before(footprint.frames.first, line)
  claim @is_consistent(lines), @is_before(footprint.frames.first, line + 1)
  claim @stage.area == old @stage.area, @stage.gap == old @stage.gap
  claim if result {
    @captions.last() is some(caption)
      and @captions == old @captions + [caption]
      and caption.line == line
      and caption.frames == footprint.frames
      and suits(caption.blocks, footprint, @stage.area)
  } else {
    @captions == old @captions
      and is_crowded_out(line, footprint, @captions, @stage.area, @stage.gap)
  }

  request = Request {
    footprint,
    is_top: lines[line].is_top,
    cue_edge: cue_edge(lines[line], footprint.frames.first, @captions, lines),
  }

  blocks = @stage.place(request) else return false
  added = Caption { line, frames: footprint.frames, blocks }
  prove has_best_place(added, @captions, lines, @stage.area, @stage.gap)
  @legend.add(added, lines)
  @captions.push(added)
  true
}
