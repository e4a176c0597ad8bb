// Reads fonts in the Glyph Bitmap Distribution Format. That includes gray ones, which give the
// number of bits in a pixel at the end of their SIZE line, or in a BITS_PER_PIXEL property.

import codec
import ./font { Font, Glyph, Offset }
import ./mask { Length, Mask }

pub data BadFont { line_number: Int, expected: Text }

BadFont is Shown {
  fn text(self) -> Text { "line {@line_number} of the font: expected {@expected}" }
}

type Depth = Int where it is 1 | 2 | 4 | 8

// What the top of the file says about all of its glyphs.
data Header {
  ascent: Offset = 0,
  descent: Offset = 0,
  depth: Depth? = none,
  advance: Length? = none,
  known_codes: KnownCodes = :all_codes,
}

// The two parts of a character set, such as ISO8859 and 1, as they're written. A font may leave out
// either, and one with no registry names no set.
data CharacterSet { registry: Registry? = none, encoding: Text? = none }

data Registry { name: Text, line_number: Int }

fn CharacterSet.completed_by(self, other: CharacterSet) -> CharacterSet {
  CharacterSet { registry: @registry else other.registry, encoding: @encoding else other.encoding }
}

// Which of a character set's codes mean what they do in Unicode.
type KnownCodes = all_codes | ascii

// A font that names no set is taken for Unicode. A set that isn't listed here is refused, since
// even a code below 128 might be drawn for the wrong character.
fn CharacterSet.known_codes(self) -> KnownCodes fails BadFont {
  registry = @registry else return :all_codes

  // Some fonts give both parts as their registry, as in "KOI8-R". So a set goes by its whole name,
  // wherever the font divided it.
  name = registry.name + (@encoding.map(encoding => "-{encoding}") else "")
  capitals = name.upper_ascii()
  (family, member) = capitals.cut('-')
  match (family, member else "") {
    ("ISO10646" | "UNICODE", _) | ("ISO8859", "1") => :all_codes
    ("ISO8859" | "KOI8", _) | ("ASCII", "0") | ("ISO646.1991", "IRV") => :ascii
    ("MICROSOFT", page) if page.strip_prefix("CP125")?.bytes is some(['0'..='8']) => :ascii
    else => fail BadFont {
      line_number: registry.line_number,
      expected: "a character set that's known to agree with ASCII, and not {name}",
    }
  }
}

// `line` is the one that was read last.
type Reader { lines: List<Str>, line: Str = "", line_number: Size = 0 }
  where line_number <= lines.size

pub fn read_bdf(bytes: [u8]) -> Font fails BadFont {
  claim terminates
  claim never panics

  // Comments and notices aren't always UTF-8, and nothing else needs to be.
  text = bytes.utf8_lossy()
  var reader = Reader { lines: text.trim_prefix("\u{feff}").lines() }
  if reader.next_keyword("STARTFONT") != "STARTFONT" { fail reader.expected("STARTFONT") }
  header = reader.read_header()

  var glyphs = Map<Char, Glyph>()
  loop {
    decreases reader.lines.size - reader.line_number

    match reader.next_keyword("ENDFONT") {
      "STARTCHAR" => {
        (code, glyph) = reader.read_glyph(header)
        if header.character(code) is some(character) { glyphs[character] = glyph }
      }
      "ENDFONT" => return Font { ascent: header.ascent, descent: header.descent, glyphs }
      else => fail reader.expected("STARTCHAR or ENDFONT")
    }
  }
}

// A glyph whose code isn't known is left out, since it would be drawn for the wrong letter. A glyph
// with no character has the code -1.
fn Header.character(self, code: Int) -> Char? {
  if code >= 128 and @known_codes is :ascii { return none }
  Char.of(try u32.of(code))
}

fn Reader.read_header(edit self) -> Header {
  var header = Header {}, in_name = CharacterSet {}, in_properties = CharacterSet {}
  loop {
    decreases @lines.size - @line_number

    match @next_keyword("CHARS") {
      "SIZE" => if @word(4) is not none { header.depth = @depth(@number(4), header.depth) }
      "BITS_PER_PIXEL" => {
        bits = unwrapped(@word(1) else "")?.to_int() else fail @expected("a whole number")
        header.depth = @depth(bits, header.depth)
      }
      "FONTBOUNDINGBOX" => {
        // These stand in for FONT_ASCENT and FONT_DESCENT, which come later if the font has them.
        header.ascent = Offset.of(@length(2) + @offset(4)) else fail @expected("a smaller box")
        header.descent = -@offset(4)
      }
      "FONT_ASCENT" => header.ascent = @offset(1)
      "FONT_DESCENT" => header.descent = @offset(1)
      "DWIDTH" => header.advance = @length(1)
      "FONT" => if @set_in_name() is some(set) { in_name = set }
      "CHARSET_REGISTRY" => if @text_property() is some(name) {
        in_properties.registry = Registry { name, line_number: @line_number }
      }
      "CHARSET_ENCODING" => if @text_property() is some(name) { in_properties.encoding = name }
      "CHARS" => {
        set = in_properties.completed_by(in_name)
        return Header { ..header, known_codes: set.known_codes() }
      }
      else => {}
    }
  }
}

// Reads from after STARTCHAR to ENDCHAR, and returns the glyph with its code.
fn Reader.read_glyph(edit self, header: Header) -> (Int, Glyph) {
  claim @lines.size == old @lines.size and if succeeds { @line_number >= old @line_number }

  var encoding: Int? = none, advance = header.advance, box: (Length, Length, Offset, Offset)? = none
  loop {
    decreases @lines.size - @line_number

    match @next_keyword("BITMAP") {
      "ENCODING" => encoding = @number(1)
      "DWIDTH" => advance = @length(1)
      "BBX" => box = (@length(1), @length(2), @offset(3), @offset(4))
      "BITMAP" => break
      "STARTCHAR" | "ENDCHAR" => fail @expected("BITMAP")
      else => {}
    }
  }

  code = encoding else fail @expected("ENCODING before BITMAP")
  (width, height, left, bottom) = box else fail @expected("BBX before BITMAP")
  glyph = Glyph {
    advance: advance else fail @expected("DWIDTH before BITMAP"),
    left,
    bottom,
    shape: @read_bitmap(width, height, header.depth else 1),
  }

  if @next_keyword("ENDCHAR") != "ENDCHAR" { fail @expected("ENDCHAR") }
  (code, glyph)
}

// The mask grows as its rows are read, so a short file can't ask for a lot of memory.
fn Reader.read_bitmap(edit self, width: Length, height: Length, depth: Depth) -> Mask {
  claim @lines.size == old @lines.size and if succeeds { @line_number >= old @line_number }

  solid = (1 << depth) - 1
  var coverage = List<u8>()
  for _ in 0..height {
    @next_line("a row of pixels")
    bytes = codec.from_hex(@line.trim()) else fail @expected("a row of pixels in hexadecimal")
    if bytes.size * 8 < width * depth { fail @expected("a row of {width} pixels") }
    for x in 0..width {
      bit = x * depth
      level = (Int(bytes[bit / 8]) >> (8 - depth - bit % 8)) & solid
      coverage.push(u8(level * 255 / solid))
    }
  }

  Mask { width, height, coverage }
}

// `wanted` is for the message, if the file ends here.
fn Reader.next_line(edit self, wanted: Str) {
  claim @lines.size == old @lines.size and if succeeds { @line_number > old @line_number }

  @line = @lines.get(@line_number) else fail @expected("{wanted} before the end of the file")
  @line_number += 1
}

// Moves to the next line that isn't blank or a comment, and returns its first word.
fn Reader.next_keyword(edit self, wanted: Str) -> Str {
  claim @lines.size == old @lines.size and if succeeds { @line_number > old @line_number }

  loop {
    decreases @lines.size - @line_number

    @next_line(wanted)
    if @line.words().first() is some(keyword) and keyword != "COMMENT" { return keyword }
  }
}

fn Reader.word(self, position: Int) -> Str? { @line.words().get(position) }

// A font's full name has 14 fields, each after a hyphen. The last two are its character set.
// Returns none if the name is of another kind, or has no registry.
fn Reader.set_in_name(self) -> CharacterSet? {
  fields = @line.split('-').list()
  if fields.size != 15 { return none }
  registry = Registry { name: try unwrapped(fields[13]), line_number: @line_number }
  CharacterSet { registry, encoding: unwrapped(fields[14]) }
}

// The value may have spaces in it. Returns none if it has nothing else.
fn Reader.text_property(self) -> Text? {
  quoted = try @line.words_n(2).get(1)
  unwrapped(quoted.trim_start_chars(wrapping).cut('"').0)
}

const wrapping = ascii_set("\" \t")

// Drops the quotes and spaces around a value. Returns none if that leaves nothing.
fn unwrapped(value: Str) -> Text? {
  inside = value.trim_chars(wrapping)
  if inside.is_empty() { none } else { inside }
}

fn Reader.number(self, position: Int) -> Int {
  @word(position)?.to_int() else fail @expected("a whole number")
}

fn Reader.length(self, position: Int) -> Length {
  Length.of(@number(position)) else fail @expected("a number from 0 to 65535")
}

fn Reader.offset(self, position: Int) -> Offset {
  Offset.of(@number(position)) else fail @expected("a number from -65535 to 65535")
}

// If two lines give different depths, there's no telling which one would garble the glyphs.
fn Reader.depth(self, bits: Int, earlier: Depth?) -> Depth {
  depth = Depth.of(bits) else fail @expected("1, 2, 4 or 8 bits in a pixel")
  if earlier is some(other) and other != depth {
    fail @expected("the depth that an earlier line gave, which is {other}")
  }

  depth
}

fn Reader.expected(self, expected: Str) -> BadFont {
  BadFont { line_number: @line_number, expected }
}
