// Reads the tags, the marks and the entities in a cue's text. Anything that isn't plainly one of
// them is kept as text, so that no words are lost.

import ./cues { parse_time, spacing }

// `ignored` is a style, a time, or a mark that isn't for the top. A voice's name is as it's
// written.
pub type Token = text(Str) | ignored | voice(Str) | end_of_voice | top_mark

const tag_ends = ascii_set("<>\n")

pub fn tokens(text: Str) -> List<Token> {
  var found = List<Token>()
  for index, part in text.split('<').list() {
    end = part.find_in_or_end(tag_ends)
    if index == 0 {
      found.push(:text(part))
    } else if part.get(end) == '>' and read_tag(part[..end]) is some(tag) {
      found.extend([tag, :text(part[end + 1..])])
    } else {
      found.extend([:text("<"), :text(part)])
    }
  }

  // Marks are found last, since there are none inside a tag.
  if text.has('{') { found.flat_map(split_at_marks) } else { found }
}

fn split_at_marks(token: Token) -> List<Token> {
  :text(text) = token else return [token]
  var found = List<Token>()
  for index, part in text.split('{').list() {
    if index == 0 {
      found.push(:text(part))
    } else if part.cut('}') is (inside, some(rest)) and read_mark(inside) is some(mark) {
      found.extend([mark, :text(rest)])
    } else {
      found.extend([:text(`{`), :text(part)])
    }
  }

  found
}

// Reads what's between a { and a }. Returns none if that's text.
fn read_mark(inside: Str) -> Token? {
  match (try inside.strip_prefix(`\an`)).bytes {
    ['1'..='6'] => :ignored
    ['7'..='9'] => :top_mark
    else => none
  }
}

// Reads what's between a < and a >. Returns none if that's text.
fn read_tag(inside: Str) -> Token? {
  if parse_time(inside) is not none { return :ignored }
  (head, annotation) = inside.cut_in(spacing)
  (name, classes) = head.cut('.')
  if classes is some(dotted) and dotted.split('.').any(class => class.is_empty()) { return none }
  match name.lower_ascii() {
    "v" => :voice(annotation else "")
    "font" | "lang" => :ignored
    _ if annotation is not none => none
    "/v" => :end_of_voice
    "i" | "b" | "u" | "c" | "/i" | "/b" | "/u" | "/c" | "/font" | "/lang" => :ignored
    else => none
  }
}

// The ampersand comes last, so that nothing is decoded twice.
pub fn decoded(text: Str) -> Text {
  text
    .replace("&lt;", "<")
    .replace("&gt;", ">")
    .replace("&nbsp;", "\u{a0}")
    .replace("&lrm;", "\u{200e}")
    .replace("&rlm;", "\u{200f}")
    .replace("&amp;", "&")
}
