// Measures each line as if it were the only one, both without its speaker's name and with it.

part of layout

// A line that would fit by itself without its name. `named` is how it would fit with it.
data Draft { line: Size, footprint: Footprint, named: Fit }

fn Draft.fit(self, is_named: Bool) -> Fit {
  if is_named { @named } else { :fits(@footprint) }
}

// The drafts are in the order that they're to be placed. `omissions` has the lines that couldn't be
// shown even alone, and `characters` has all those that the drafts could draw.
data Drafted { drafts: List<Draft>, omissions: List<Omission>, characters: Set<Char> }

fn draft_lines(lines: [Line], setup: Setup) -> Drafted {
  claim result.covers(lines.size, lines, setup)
  claim are_those_that_fit(result.drafts, lines, setup)
  claim result.drafts.is_sorted_by(draft => (draft.footprint.frames.first, draft.line))
  claim result.drafts.all_distinct(draft => draft.line)
  claim every draft in result.drafts {
    draft.line < lines.size and draft.is_drawn_by(result.characters, lines[draft.line], setup)
  }

  var drafts = List<Draft>(), omissions = List<Omission>(), characters = Set<Char>()
  for index, line in lines {
    invariant Drafted { drafts, omissions, characters }.covers(index, lines, setup)

    // As part of `covers`, this makes the prover's search too long.
    invariant every draft in drafts { draft.is_drawn_by(characters, lines[draft.line], setup) }

    match measure_line(line, setup, edit characters) {
      :blank => {}
      :unfit(reason) => omissions.push(report(index, reason, lines))
      :fits(footprint) => {
        named: Fit = if line.speaker is none {
          :fits(footprint)
        } else {
          measure_line(with_name(line), setup, edit characters)
        }

        drafts.push(Draft { line: index, footprint, named })
      }
    }
  }

  drafts.sort_by(draft => (draft.footprint.frames.first, draft.line))
  proof counted_once(drafts, draft => draft.line, lines.size)
  Drafted { drafts, omissions, characters }
}
