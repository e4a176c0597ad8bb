// Splits a cue's text by who says it.

import unicode
import ./color { Color }
import ./markup { Token, decoded, tokens }
import ./tidying { is_kind_of_space }

// The speakers whose colors the caller chooses, by name.
pub type Cast = Map<Text, Color>

// What a cue's text comes to. The speeches are in the order that they're written.
pub data CueContent { speeches: List<Speech>, is_top: Bool }

// What one speaker, or nobody, says in a cue. The text is ready to show, and isn't empty.
pub data Speech { speaker: Text? = none, text: Text }

pub fn content_of(rows: [Text], cast: Cast) -> CueContent {
  text = rows.join("\n")
  found = tokens(text)

  // Cast names only count in a cue that has no voice tags, each of which starts another passage.
  passages = split_by_voices(found)
  utterances = if passages is [only] {
    split_by_cast(decoded(only.written), cast)
  } else {
    passages.map(passage => passage.utterance())
  }

  CueContent {
    speeches: utterances.filter_map(utterance => utterance.speech()),
    is_top: found.any(token => token is :top_mark),
  }
}

// The text from one voice tag to the next. Its entities haven't been decoded yet.
data Passage { voice: Voice = :untagged, written: Text = "" }

fn Passage.utterance(self) -> Utterance {
  Utterance { speaker: @voice.speaker(), words: decoded(@written) }
}

// A tag with no name is nobody's, as untagged text is. But a </v> only ends a passage that a tag
// began, so the two are kept apart.
type Voice = untagged | tagged(name: Str)

fn Voice.speaker(self) -> Text? {
  :tagged(written) = self else return none
  name = written.trim_chars(padding)
  if name.is_empty() { none } else { decoded(name) }
}

// A speaker's words once they're decoded. They still have their padding, and may have nothing else.
data Utterance { speaker: Text? = none, words: Text = "" }

fn Utterance.speech(self) -> Speech? {
  text = @words.trim_chars(padding)
  if text.is_empty() { none } else { Speech { speaker: @speaker, text } }
}

const padding = ascii_set(" \t\n")

// The first passage is whatever comes before the first voice tag.
fn split_by_voices(found: [Token]) -> List<Passage> {
  var passages = List<Passage>(), current = Passage {}
  for token in found {
    match token {
      :text(words) => current.written.add(words)
      :voice(name) => passages.push(replace(edit current, Passage { voice: :tagged(name) }))
      :end_of_voice if current.voice is :tagged(_) =>
        passages.push(replace(edit current, Passage {}))
      :end_of_voice | :ignored | :top_mark => {}
    }
  }

  passages.push(current)
  passages
}

fn split_by_cast(text: Str, cast: Cast) -> List<Utterance> {
  var utterances = List<Utterance>(), current = Utterance {}
  for row in text.split('\n') {
    if opened_by(row, cast) is some(next) {
      utterances.push(replace(edit current, next))
    } else if current.speaker is not none and after_dash(row) is not none {
      utterances.push(replace(edit current, Utterance { words: row }))
    } else {
      current.words.add("\n{row}")
    }
  }

  utterances.push(current)
  utterances
}

fn opened_by(row: Str, cast: Cast) -> Utterance? {
  if not row.has(':') { return none }  // This saves trying each name on most rows.
  opened_by_name(row, cast) else opened_by_name(try after_dash(row), cast)
}

// Reads a row that begins with a cast name and a colon, each perhaps after blanks. If two names
// fit, the longer wins.
fn opened_by_name(row: Str, cast: Cast) -> Utterance? {
  (indent, rest) = split_indent(row)
  fits = cast.filter_map((name, _) => {
    // Any blanks that the name itself begins with have to match too.
    (own_indent, letters) = split_indent(name)
    after_name = try rest.strip_prefix(letters)
    if not indent.ends_with(own_indent) { return none }
    (name, try split_indent(after_name).1.strip_prefix(":"))
  })

  (speaker, words) = try fits.max_by(((name, _)) => name.size)
  Utterance { speaker, words }
}

// Returns none unless the row begins with a hyphen, an en dash or an em dash, perhaps after blanks.
fn after_dash(row: Str) -> Str? {
  (_, rest) = split_indent(row)
  rest.strip_prefix("-") else rest.strip_prefix("\u{2013}") else rest.strip_prefix("\u{2014}")
}

// Splits off the blanks at the start: spaces of any kind, tabs and direction marks.
fn split_indent(text: Str) -> (Str, Str) {
  unicode.split_prefix_where(
    text,
    character => is_kind_of_space(character) or character is '\t' | '\u{200e}' | '\u{200f}',
  )
}
