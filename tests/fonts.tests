// Checks what a font's depth and character set do to its captions, by editing the demo's font.

import captions { Font }
import ./helpers { at, demo_font_file, picture_of, place_of, reports, said }

// The demo's font, with this on its SIZE line (line 4) and a BITS_PER_PIXEL property (line 7).
fn font_with_depth(size: Str, bits_per_pixel: Int) -> Font {
  file = demo_font_file.replace("SIZE 32 72 72 2", "SIZE {size}")
  captions.read_bdf(
    file.replace("STARTPROPERTIES 4", "STARTPROPERTIES 5\nBITS_PER_PIXEL {bits_per_pixel}")
  )
}

test "a gray font looks the same if a property gives its depth" {
  font = font_with_depth(each("32 72 72", "32 72 72 2"), 2)
  expect picture_of("I said I'd try!", font) == picture_of("I said I'd try!")
}

test "a font is refused if its depths disagree, or if one is impossible" {
  expect font_with_depth("32 72 72 2", 4) fails captions.BadFont { line_number: 7, .. }
  expect font_with_depth("32 72 72", 3) fails captions.BadFont { line_number: 7, .. }
}

// The demo's font, with this name (line 3), registry (line 9) and encoding.
fn font_in_set(registry: Str, encoding: Str, name: Str = "Rehearsal-32") -> Font {
  captions.read_bdf(
    demo_font_file
      .replace(`REGISTRY "ISO10646"`, "REGISTRY \"{registry}\"")
      .replace(`ENCODING "1"`, "ENCODING \"{encoding}\"")
      .replace("Rehearsal-32", name)
  )
}

fn full_name(set: Str) -> Text { "-Misc-Fixed-Medium-R-Normal--7-70-75-75-C-60-{set}" }

const no_e_acute = "lines[0] can't be shown: the font has no U+00E9"

test "a font whose character set is empty goes by its name, or is taken for Unicode" {
  font = each(font_in_set("", ""), font_in_set("", "", full_name("ISO10646-1")))
  expect place_of("café", font) == at(602, 664, 74, 40)
  expect reports([said("café")], font_in_set("", "", full_name("KOI8-R"))) == [no_e_acute]
}

test "a font whose set differs from ASCII is refused, at the line that gives its registry" {
  (registry, encoding) =
    each(("JISX0201.1976", "0"), ("ISO646.1991", "DE"), ("Adobe", "FontSpecific"))
  expect font_in_set("", "", full_name("{registry}-{encoding}")) fails captions.BadFont {
    line_number: 3,
    ..,
  }

  expect font_in_set(registry, encoding) fails captions.BadFont { line_number: 9, .. }
  _ = font_in_set(registry, encoding) catch e { expect "{e}".contains("{registry}-{encoding}") }
}

test "a font whose set agrees with ASCII gives just that much" {
  (registry, encoding) =
    each(("koi8", "r"), ("ISO8859", "15"), ("Microsoft", "CP1252"), ("ISO646.1991", "IRV"))
  font = font_in_set(registry, encoding)
  expect place_of("Yes.", font) == at(602, 664, 74, 40)
  expect reports([said("café")], font) == [no_e_acute]
}

test "a Latin-1 font's codes above 255 are taken for Unicode" {
  expect place_of("Don\u{2019}t\u{2026}", font_in_set("ISO8859", "1")) == at(578, 664, 124, 40)
}

// The demo's font, with this one property in place of the two that give its character set.
fn font_with_only(property: Str) -> Font {
  both = "CHARSET_REGISTRY \"ISO10646\"\nCHARSET_ENCODING \"1\""
  captions.read_bdf(demo_font_file.replace(both, property))
}

test "a registry may give both parts of a character set" {
  font = font_with_only(`CHARSET_REGISTRY "KOI8-R"`)
  expect place_of("Yes.", font) == at(602, 664, 74, 40)
  expect reports([said("café")], font) == [no_e_acute]
}

test "an encoding with no registry names no character set" {
  font = font_with_only(`CHARSET_ENCODING "5"`)
  expect place_of("café", font) == at(602, 664, 74, 40)
}
