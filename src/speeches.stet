// Splits a cue's text by who says it.

import ./color { Color }
import ./markup { Token, decoded, tokens }

// The speakers whose colors the caller chooses, by name.
pub type Cast = Map<Text, Color>

pub data Speech { speaker: Text? = none, text: Text = "", is_top: Bool = false }

const padding = ascii_set(" \t\n")

// Returns them in the order that they're written, without any that are empty.
pub fn speeches_in(rows: [Text], cast: Cast) -> List<Speech> {
  text = rows.join("\n")
  cue = tokens(text)
  is_top = cue.any(token => token is :top_mark)
  voiced = split_by_voices(cue)
    .map(speech => Speech { speaker: voice_name(speech.speaker), text: decoded(speech.text) })

  // Each voice tag starts another speech, so a cue with just one has no voice tags.
  speeches = if voiced is [only] { split_by_cast(only.text, cast) } else { voiced }
  speeches
    .map(speech => Speech {
      speaker: speech.speaker,
      text: speech.text.trim_chars(padding),
      is_top,
    })
    .filter(speech => not speech.text.is_empty())
}

// The first speech is whatever comes before the first voice tag.
fn split_by_voices(cue: [Token]) -> List<Speech> {
  var speeches = List<Speech>(), current = Speech {}
  for token in cue {
    match token {
      :text(words) => current.text.add(words)
      :voice(name) => speeches.push(replace(edit current, Speech { speaker: name }))
      :end_of_voice if current.speaker is not none =>
        speeches.push(replace(edit current, Speech {}))
      :end_of_voice | :ignored | :top_mark => {}
    }
  }

  speeches.push(current)
  speeches
}

fn voice_name(written: Text?) -> Text? {
  name = (try written).trim_chars(padding)
  if name.is_empty() { none } else { decoded(name) }
}

fn split_by_cast(text: Str, cast: Cast) -> List<Speech> {
  var speeches = List<Speech>(), current = Speech {}
  for row in text.split('\n') {
    if (opened_by(row, cast) else opened_by(row.trim_prefix("- "), cast)) is some(next) {
      speeches.push(replace(edit current, next))
    } else if current.speaker is not none and row.starts_with("- ") {
      speeches.push(replace(edit current, Speech { text: row }))
    } else {
      current.text.add("\n{row}")
    }
  }

  speeches.push(current)
  speeches
}

// Reads a row that begins with a cast name and a colon. If two names fit, the longer wins.
fn opened_by(row: Str, cast: Cast) -> Speech? {
  cast
    .filter_map((name, _) => {
      text = try (try row.strip_prefix(name)).strip_prefix(":")
      Speech { speaker: name, text }
    })
    .min_by(speech => speech.text.size)
}
