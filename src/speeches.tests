import random

const red = Color { red: 255, green: 0, blue: 0 }

// Writes each speech as "speaker=text", or as just its text.
fn split(cue: Str) -> Text {
  cast: Cast = Map.of_pairs([("NORA", red), ("R&D", red), ("NORA: aside", red)])
  speeches = content_of(cue.split('\n').map(row => "{row}"), cast).speeches
  speeches.map(speech => (speech.speaker.map(name => "{name}=") else "") + speech.text).join("|")
}

test "a voice runs to its closing tag, the next voice or the cue's end" {
  expect split("a <v Nora>b\nc</v> d <v Ivan> e<v Ivan>f") == "a|Nora=b\nc|d|Ivan=e|Ivan=f"
  expect split("<v \t R&amp;D >&lt;v x&gt;") == "R&D=<v x>"
  expect split("<v Nora> \t\n</v>\n<v Ivan>&nbsp;") == "Ivan=\u{a0}"
}

test "a voice with no name is nobody's, and a closing tag that closes nothing is dropped" {
  expect split("<v Nora>a<v >b</v>c") == "Nora=a|b|c"
  expect split("NORA: a</v>b") == "NORA=ab"
}

test "a cast name runs to the next one, or to a dash" {
  expect split("a\nNORA: b\nc\n- NORA:d\n- e\n- f\nR&amp;D: g")
    == "a|NORA=b\nc|NORA=d|- e\n- f|R&D=g"
  expect split("<b>NO</b>RA:\na\n-b") == "NORA=a|-b"
  expect split("NORA: aside: a\nNORA: aside") == "NORA: aside=a|NORA=aside"
  expect split("NORA:") == ""
  expect split(`{\an8}- {\an2}NORA: a`) == "NORA=a"
}

test "spaces and a dash don't hide a cast name, and the longer of two still wins" {
  expect split(each("NORA : a", "-NORA: a")) == "NORA=a"
  expect split("a\n NORA: b\n-5 degrees") == "a|NORA=b|-5 degrees"

  longer = each("A ", " A", "-A")
  expect content_of(["{longer}: a"], Map.of_pairs([("A", red), (longer, red)])).speeches
    == [Speech { speaker: longer, text: "a" }]
}

test "a cast name only counts as it's written, at the start of a row, in a cue with no voices" {
  text = each("Nora: a", "NORA. : a", "NORAH: a", "\u{2212}NORA: a", "a NORA: b", "- - NORA: a")
  expect split(text) == text
  expect split("NORA: a\n<v Ivan>b\n- c\nNORA: d") == "NORA: a|Ivan=b\n- c\nNORA: d"
}

// These are all of Unicode's spaces, a tab and the two direction marks.
const plain_blanks = " \u{a0}\u{1680}\u{2000}\u{2001}\u{2002}\u{2003}\u{2004}\u{2005}\u{2006}"
  + "\u{2007}\u{2008}\u{2009}\u{200a}\u{202f}\u{205f}\u{3000}\t\u{200e}\u{200f}"

fn any_blanks(edit rng: random.Rng) -> Text {
  others: List<Text> = ["&nbsp;", "&lrm;", "&rlm;"]
  choices = plain_blanks.char_list().map(blank => "{blank}") + others
  var blanks = ""
  for _ in 0..rng.below(3) { blanks.add(choices[rng.below(choices.size)]) }
  blanks
}

test "each row goes to its own speaker, however it's spaced and dashed" (seed: u32) {
  // A name's own spaces and dashes are part of it.
  names = ["NORA", "Dr. René", "ANNE-MARIE", "-X", "\u{a0}Y", "Z "]
  var rng = random.new(seed), rows = List<Text>(), expected = List<Speech>()
  for number in 0..8 {
    dash = ["", "", "-", "–", "—"][rng.below(5)]
    lead = any_blanks(edit rng) + dash + any_blanks(edit rng)
    if rng.below(2) == 0 {
      name = names[rng.below(names.size)]
      rows.push("{lead}{name}{any_blanks(edit rng)}: {number}")
      expected.push(Speech { speaker: name, text: "{number}" })
      continue
    }

    near_miss = ["", "Nora: ", "NORAH: ", "NORA (off): ", "Z: ", "NORA "][rng.below(6)]
    row = "{lead}{near_miss}{number}"
    rows.push(row)
    if edit expected.last() is some(last) and (dash == "" or last.speaker is none) {
      last.text.add("\n{decoded(row)}")
    } else {
      expected.push(Speech { text: decoded(row).trim() })
    }
  }

  expect content_of(rows, Map.of(names, name => ("{name}", red))).speeches == expected
}

const scraps = [
  " ",
  "\n",
  "\n- ",
  "\nNORA:",
  "<i>",
  "</b>",
  "<font x>",
  "<00:01.000>",
  "<v Ivan>",
  "<v>",
  "</v>",
  "<",
  ">",
  "&",
  "&amp;",
  ":",
  "<i ",
  "<font\n",
  `{\an8}`,
  `{\an2}`,
  `{\an`,
  `{`,
  `}`,
]

type Scrap = Int where 0 <= it < 23

test "every word is kept, once and in order, whatever is between them" (gaps: List<List<Scrap>>) {
  var cue = "", words = ""
  for index, gap in gaps {
    cue.add(gap.map(scrap => scraps[scrap]).join("") + "{index}#")
    words.add("{index}#")
  }

  expect split(cue).bytes.filter(byte => byte is '0'..='9' | '#') == words.bytes
}
