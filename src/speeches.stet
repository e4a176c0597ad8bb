// Splits a cue's text by who says it.

import unicode
import ./color { Color }
import ./markup { Token, decoded, tokens }
import ./typeset { is_kind_of_space }

// The speakers whose colors the caller chooses, by name.
pub type Cast = Map<Text, Color>

pub data Speech { speaker: Text? = none, text: Text = "", is_top: Bool = false }

const padding = ascii_set(" \t\n")

// Returns them in the order that they're written, without any that are empty.
pub fn speeches_in(rows: [Text], cast: Cast) -> List<Speech> {
  text = rows.join("\n")
  cue = tokens(text)
  is_top = cue.any(token => token is :top_mark)
  voiced = split_by_voices(cue)
    .map(speech => Speech { speaker: voice_name(speech.speaker), text: decoded(speech.text) })

  // Each voice tag starts another speech, so a cue with just one has no voice tags.
  speeches = if voiced is [only] { split_by_cast(only.text, cast) } else { voiced }
  speeches
    .map(speech => Speech {
      speaker: speech.speaker,
      text: speech.text.trim_chars(padding),
      is_top,
    })
    .filter(speech => not speech.text.is_empty())
}

// The first speech is whatever comes before the first voice tag.
fn split_by_voices(cue: [Token]) -> List<Speech> {
  var speeches = List<Speech>(), current = Speech {}
  for token in cue {
    match token {
      :text(words) => current.text.add(words)
      :voice(name) => speeches.push(replace(edit current, Speech { speaker: name }))
      :end_of_voice if current.speaker is not none =>
        speeches.push(replace(edit current, Speech {}))
      :end_of_voice | :ignored | :top_mark => {}
    }
  }

  speeches.push(current)
  speeches
}

fn voice_name(written: Text?) -> Text? {
  name = (try written).trim_chars(padding)
  if name.is_empty() { none } else { decoded(name) }
}

fn split_by_cast(text: Str, cast: Cast) -> List<Speech> {
  var speeches = List<Speech>(), current = Speech {}
  for row in text.split('\n') {
    if opened_by(row, cast) is some(next) {
      speeches.push(replace(edit current, next))
    } else if current.speaker is not none and after_dash(row) is not none {
      speeches.push(replace(edit current, Speech { text: row }))
    } else {
      current.text.add("\n{row}")
    }
  }

  speeches.push(current)
  speeches
}

fn opened_by(row: Str, cast: Cast) -> Speech? {
  if not row.has(':') { return none }  // This saves trying each name on most rows.
  opened_by_name(row, cast) else opened_by_name(try after_dash(row), cast)
}

// Reads a row that begins with a cast name and a colon, each perhaps after blanks. If two names
// fit, the longer wins.
fn opened_by_name(row: Str, cast: Cast) -> Speech? {
  (indent, rest) = split_indent(row)
  fits = cast.filter_map((name, _) => {
    // Any blanks that the name itself begins with have to match too.
    (own_indent, letters) = split_indent(name)
    after_name = try rest.strip_prefix(letters)
    if not indent.ends_with(own_indent) { return none }
    (name, try split_indent(after_name).1.strip_prefix(":"))
  })

  (speaker, text) = try fits.max_by(((name, _)) => name.size)
  Speech { speaker, text }
}

// Returns none unless the row begins with a hyphen, an en dash or an em dash, perhaps after blanks.
fn after_dash(row: Str) -> Str? {
  (_, rest) = split_indent(row)
  rest.strip_prefix("-") else rest.strip_prefix("\u{2013}") else rest.strip_prefix("\u{2014}")
}

// Splits off the blanks at the start: spaces of any kind, tabs and direction marks.
fn split_indent(text: Str) -> (Str, Str) {
  unicode.split_prefix_where(
    text,
    character => is_kind_of_space(character) or character is '\t' | '\u{200e}' | '\u{200f}',
  )
}
