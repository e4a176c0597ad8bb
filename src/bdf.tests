import random
import ./mask { drawn }

const sample = """
  STARTFONT 2.1
  COMMENT A font with a space, an é, and a glyph that has no character.
  FONT sample
  SIZE 8 75 75
  FONTBOUNDINGBOX 10 8 0 -2
  STARTPROPERTIES 4
  FONT_ASCENT 7
  FONT_DESCENT 3
  CHARSET_REGISTRY "ISO10646"
  CHARSET_ENCODING "1"
  ENDPROPERTIES
  CHARS 3
  STARTCHAR space
  ENCODING 32
  DWIDTH 4 0
  BBX 0 0 0 0
  BITMAP
  ENDCHAR

  STARTCHAR eacute
  ENCODING 233
  SWIDTH 500 0
  DWIDTH 11 0
  BBX 10 2 -1 1
  BITMAP
  C040
  1b80
  ENDCHAR
  STARTCHAR ornament
  ENCODING -1 5
  DWIDTH 1 0
  BBX 1 1 0 0
  BITMAP
  80
  ENDCHAR
  ENDFONT
  """

test "a font's glyphs and measurements are read" {
  font = read_bdf(sample.replace("\n", each("\n", "\r\n")))
  expect font.ascent == 7 and font.descent == 3 and font.glyphs.keys() == [' ', 'é']
  expect font.glyphs.get('é')
    == Glyph { advance: 11, left: -1, bottom: 1, shape: drawn(["##.......#", "...##.###."]) }
}

test "the bounding box stands in for a missing ascent and descent" {
  font = read_bdf(sample.replace("FONT_", "COMMENT "))
  expect font.ascent == 6 and font.descent == 2
}

test "a gray font's levels run from clear to solid" {
  gray = sample.replace("SIZE 8 75 75", "SIZE 8 75 75 2").replace("BBX 10 2", "BBX 4 2")
  expect (try read_bdf(gray).glyphs.get('é')).shape.row(1) == [0, 85, 170, 255]
}

// Returns a glyph, and the lines that describe it.
fn any_glyph(depth: Depth, usual_advance: Length, edit rng: random.Rng) -> (Glyph, Text) {
  var advance = usual_advance, source = "", coverage = List<u8>()
  if rng.below(2) == 0 {
    advance = rng.below(30)
    source.add("DWIDTH {advance} 0\n")
  }

  (width, height, left, bottom) = (rng.below(20), rng.below(4), rng.below(9) - 4, rng.below(9) - 4)
  source.add("BBX {width} {height} {left} {bottom}\nBITMAP\n")
  for _ in 0..height {
    var bits = ""
    for _ in 0..width {
      level = rng.below(1 << depth).to_radix(2, depth)
      bits.add(level)
      coverage.push(byte_of(level.repeat(8 / depth)))
    }

    bits = bits.pad_end(bits.size.round_up(8), '0')
    for at in 0..bits.size by 8 { source.add(codec.hex([byte_of(bits[at..at + 8])])) }
    source.add("\n")
  }

  (Glyph { advance, left, bottom, shape: Mask { width, height, coverage } }, source)
}

fn byte_of(bits: Str) -> u8 {
  u8(bits.parse_digits(2) else panic("these are binary digits"))
}

// Returns the top of a font that gives its depth in any of the ways that it may.
fn any_header(depth: Depth, edit rng: random.Rng) -> Text {
  value = ["{depth}", "\"{depth}\""][rng.below(2)]
  property = ["BITS_PER_PIXEL {value}", "STARTPROPERTIES 1\nBITS_PER_PIXEL {value}\nENDPROPERTIES"]
  var lines: List<Text> = match rng.below(if depth == 1 { 4 } else { 3 }) {
    0 => ["SIZE 8 75 75 {depth}"]
    1 => ["SIZE 8 75 75 {depth}", property[rng.below(2)]]
    2 => ["SIZE 8 75 75", property[rng.below(2)]]
    else => ["SIZE 8 75 75"]
  }

  rng.shuffle(edit lines)
  "STARTFONT 2.3\n{lines.join("\n")}\n"
}

test "any glyphs are read as they were written, at any depth, however it's given" (seed: u32) {
  var rng = random.new(seed), glyphs = Map<Char, Glyph>()
  (depth, usual_advance) = (Depth(1 << rng.below(4)), rng.below(30))
  var file = "{any_header(depth, edit rng)}DWIDTH {usual_advance} 0\nCHARS 4\n"
  for character in "aé字🎭".chars {
    (glyph, source) = any_glyph(depth, usual_advance, edit rng)
    file.add("STARTCHAR glyph\nENCODING {Int(character)}\n{source}ENDCHAR\n")
    glyphs[character] = glyph
  }

  expect read_bdf("{file}ENDFONT").glyphs == glyphs
}

test "a font is refused at the first line whose depth is impossible, or differs from the other's" {
  possible = ["1", "2", "4", "8"]
  values = ["1", "2", "4", "8", "0", "3", "16", "-2", "two"]
  (first, second) = (each(values), each(values))
  lines = each(
    "SIZE 8 75 75 {first}\nBITS_PER_PIXEL {second}",
    "BITS_PER_PIXEL {first}\nSIZE 8 75 75 {second}",
  )

  file = "STARTFONT 2.3\n{lines}\nCHARS 0\nENDFONT"
  if not possible.has(first) {
    expect read_bdf(file) fails BadFont { line_number: 2, .. }
  } else if second != first {
    expect read_bdf(file) fails BadFont { line_number: 3, .. }
  } else {
    expect read_bdf(file).glyphs.is_empty()
  }
}

// Its name is on line 3, and its registry on line 9.
fn in_set(name_ending: Str, registry_line: Str, encoding_line: Str) -> Text {
  sample
    .replace("FONT sample", "FONT -Misc-Fixed-Medium-R-Normal--8-80-75-75-C-80-{name_ending}")
    .replace(`CHARSET_REGISTRY "ISO10646"`, registry_line)
    .replace(`CHARSET_ENCODING "1"`, encoding_line)
}

const registries = """
  ISO10646 Unicode ISO8859 KOI8 ASCII ISO646.1991 Microsoft
  JISX0201.1976 ISO646.1983 Adobe IBM GB2312.1980 ISO88591 KOI7 ISO1064
  """
const encodings = """
  0 1 2 5 11 15 R IRV DE Symbol
  CP1249 CP1250 CP1251 CP1254 CP1258 CP1259 CP12500 CP932
  """

// Tries every registry with every encoding.
fn each_set() -> (Text, Text) {
  (each(registries.words().list()), each(encodings.words().list()))
}

// Returns the characters that the sample has in this set, or none if the set isn't known.
table known_in(registry: Str, encoding: Str) -> Str? {
  "ISO10646" or "Unicode" | _     => " é"
  "ISO8859"               | "1"   => " é"
  "ISO8859" or "KOI8"     | _     => " "
  "ASCII"                 | "0"   => " "
  "ISO646.1991"           | "IRV" => " "
  "Microsoft"             | "CP1250" or "CP1251" or "CP1254" or "CP1258" => " "
  _                       | _     => none
}

test "a glyph is only taken for a character that its set is known to give it" {
  (registry, encoding) = each_set()
  usual = "{registry}-{encoding}"
  set = each(usual, usual.lower_ascii(), usual.upper_ascii())
  (first, second) = set.cut('-')
  (file, line_number) = each(
    (in_set(set, "", ""), 3),
    (in_set("{first}-X", "", "CHARSET_ENCODING {try second}"), 3),
    (in_set("X-{try second}", "CHARSET_REGISTRY {first}", ""), 9),
    (in_set("ISO10646-1", "CHARSET_REGISTRY {first}", "CHARSET_ENCODING {try second}"), 9),
  )

  if known_in(registry, encoding) is some(characters) {
    expect read_bdf(file).glyphs.keys() == characters.char_list()
  } else {
    expect read_bdf(file) fails BadFont { .. }
    _ = read_bdf(file) catch e { expect e.line_number == line_number and "{e}".contains(set) }
  }
}

test "a character set counts wherever the font names it, and its properties have the last word" {
  (registry, encoding) = each_set()
  characters = known_in(registry, encoding) else return
  start = "-Misc-{each("Fixed", "New Century")}-Medium-R-Normal--8-80-75-75-C-80"
  (name, has_properties) = each(
    ("{start}-{registry}-{encoding}", false),
    ("{start}-{registry}-{encoding} ", false),
    ("{start}-{registry}-{encoding}", true),
    ("{start}-ISO10646-1", true),
    ("{start}-KOI8-R", true),
    ("sample", true),
  )
  var file = sample.replace(`"ISO10646"`, "\"{registry}\"").replace(`"1"`, "\"{encoding}\"")
  if not has_properties { file = file.replace("CHARSET_", "COMMENT ") }

  // Some fonts repeat their name as a property.
  if each(false, true) {
    file = file.replace("ENDPROPERTIES", "FONT \"{name}\"\nENDPROPERTIES")
  }

  file = file.replace("FONT sample", "FONT {name}")
  if each(false, true) { file = file.replace(registry, registry.lower_ascii()) }
  expect read_bdf(file).glyphs.keys() == characters.char_list()
}

test "a font that names no character set is taken for Unicode" {
  name = each(
    "sample",
    "Sans-Bold-8",
    "-Misc-Fixed-Medium-R-Normal--8-80-75-75-C-80--",
    "-Misc-Fixed-Medium-R-Normal--8-80-75-75-C-80- - ",
  )
  file = sample.replace("FONT sample", "FONT {name}").replace("CHARSET_", "COMMENT ")
  expect read_bdf(file).glyphs.keys() == [' ', 'é']
}

// Returns a property's line in the usual form, and in any other. An empty one is usually left out.
fn spellings(keyword: Str, value: Str) -> (Text, Text) {
  (before, after) = each(("", ""), (`"`, `"`), (`"  `, `"`), ("\t\"", " \" "))
  usual: Text = if value.is_empty() { "" } else { "{keyword} \"{value}\"" }
  (usual, "{keyword} {before}{value}{after}")
}

test "quotes and spaces never change a character set, and a part with nothing else is absent" {
  ending = each("-", "ISO10646-1", "ISO8859-1", "KOI8-R")
  registry = spellings("CHARSET_REGISTRY", each("", "ISO10646", "ISO8859", "KOI8"))
  encoding = spellings("CHARSET_ENCODING", each("", "1", "5"))
  expect read_bdf(in_set(ending, registry.1, encoding.1))
    == read_bdf(in_set(ending, registry.0, encoding.0))
}

fn complaint(original: Str, replacement: Str) -> Text {
  _ = read_bdf(sample.replace(original, replacement)) catch e { return "{e}" }
  "none"
}

test complaint {
  "STARTFONT", "hello"    => "line 1 of the font: expected STARTFONT"
  "75 75", "75 75 3"      => "line 4 of the font: expected 1, 2, 4 or 8 bits in a pixel"
  "DWIDTH 11", "DWIDTH x" => "line 23 of the font: expected a whole number"
  "BBX 10", "BBX -10"     => "line 24 of the font: expected a number from 0 to 65535"
  "DWIDTH 11", "COMMENT"  => "line 25 of the font: expected DWIDTH before BITMAP"
  "C040", "C0"            => "line 26 of the font: expected a row of 10 pixels"
  "BBX 10 2", "BBX 10 1"  => "line 27 of the font: expected ENDCHAR"
  "BBX 10 2", "BBX 10 3"  => "line 28 of the font: expected a row of pixels in hexadecimal"
}

test "a complaint about a second depth gives the first" {
  expect complaint("75 75", "75 75 1\nBITS_PER_PIXEL 2")
    == "line 5 of the font: expected the depth that an earlier line gave, which is 1"
}

test "a font that's cut short anywhere is refused" {
  expect read_bdf(sample.bytes[..each(0..sample.size)]) fails BadFont { .. }
}
