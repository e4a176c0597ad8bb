# Reviews
Each describes the commit that it names. Bugs 1 to 4 have since been fixed, and NOTES.md has today's rules.

## 2027-01-08, at 675ca0c
Two bugs, both in cues with several speakers. Cases use the demo's font, the default style, 1280×720, 25 frames a second and no cast, unless they say otherwise. A place is left, top, width and height. ⏎ is a line end in the file.

### Bug 1: one speaker's words are shown as another's
    00:01.000 --> 00:02.000
    <v Nora>Here.

    00:02.000 --> 00:03.000
    <v Ivan>Here.

    00:03.000 --> 00:04.000
    <v Olga>Here.

    00:04.000 --> 00:05.000
    <v Petr>Here.

    00:05.000 --> 00:07.000
    <v Anna>Who took it?
    <v Nora>I did.

**Right:** the answer is "Nora: I did.". Anna is the fifth speaker, so she's yellow like Nora, and her caption is showing on the answer's first frame. Rule 10 in NOTES.md says that a viewer can always tell who's speaking.

**Seen:** "Anna: Who took it?" at 482, 616, 316, 40, and just under it a bare "I did." at 596, 664, 88, 40. They're the same yellow, on the same frames, so they read as two rows of Anna's. Nothing is reported. With `{\an8}` in that cue, both are named. The fine print of the naming rule ("placed before it") is met, so that has to change too.

It also happens from one cue to the next. With NORA and IVAN both white in the cast, `NORA: Who is it?⏎IVAN: Me.` and then a cue `NORA: Go.` end in a bare "Go.", though the last name that a viewer read was IVAN's.

### Bug 2: a cue reads upward, with the answer above the question
    00:01.000 --> 00:03.000
    [A door slams]

    00:02.000 --> 00:06.000
    [Rain]

    00:04.000 --> 00:06.000
    <v Nora>Are you coming?
    <v Ivan>No.
    Go alone.

**Right:** Nora's line is above Ivan's. NOTES.md says "Either way the cue reads downward", and the picture has plenty of room. (The subtitle ticket only promised that on an empty picture, but overlapping talk is what SPEC.md is for.)

**Seen:** Ivan's answer is at 560, 532, 160, 76, and Nora's question is below it at 452, 664, 376, 40, with "[Rain]" between them.

Top cues do it too. Put `{\an8}` in all three cues, and have the last say `<v Nora>It's late.⏎Are you coming?⏎<v Ivan>No.`. Ivan's is at 564, 16, 152, 40, and Nora's at 502, 112, 276, 76.

### For the owner to decide
Each of these follows a rule in NOTES.md, but could hurt a user.
- **A row that nearly names a speaker goes to the one before.** With NORA and IVAN in the cast, `NORA: Yes.⏎{\an8} IVAN: No.` is all Nora's, in her color. So is a second row that begins `-IVAN:`, `IVAN (off):`, `&lrm;IVAN:` or a space, or is `– No.` with an en dash. `{\an8} NORA: Listen.` is white and nobody's.
- **Some slips in a file lose words silently, despite rule 11.** `00:01,000 --> 00:02,000⏎⏎Hello there.⏎00:03,000 --> 00:04,000⏎Bye` gives only "Bye". In WebVTT, a row "NOTE THE TIME." after a row of one space is dropped. A cue with `->` for its arrow and no blank line before it is painted, time line and all, at the earlier cue's times.
- **A WebVTT cue with a row of one space refuses the whole file,** as in `WEBVTT⏎⏎00:01.000 --> 00:02.000⏎ ⏎Hello.`. The standard allows that row, and automatic captions often have it.
- **Other markup is painted, with no report:** `{\an8\i1}` (which also stays at the bottom), `{\i1}`, `&#39;`, `&quot;`, `<br>` and `<ruby>`.
- **A top line can land at the very bottom, with no report,** over the face that it was meant to avoid. At 426×240, with four one-row ordinary lines stacked and the lowest gone, a top "Yes." is at 176, 184, 74, 40, though the top is free on both sides. This bears on the open question in NOTES.md.
- **A name can come after its speaker's first words.** `<v Nora>Who is it?<v Ivan>Me.<v Nora>Come in.` reads "Who is it?", "Ivan: Me.", "Nora: Come in.".
- **Scripts that need shaping are misspelled, with no report.** In Hindi कि, the vowel sign is painted after the consonant, and belongs before it.
- **A gray font that doesn't give its depth is painted garbled,** as the demo's is without the last number of its SIZE line.

### What was tried, with no fault found
All of it went through a built caller, and the models were written apart from the project's own.
- 60,000 generated subtitle files with tags, marks, near misses, entities and cast names, some cut short or doubled. Their lines, and the line that a refusal names, match a reader that follows NOTES.md.
- 1,500 generated scenes with top and bottom lines, ties, odd sizes and fonts of every depth. Places match a brute-force search, and 4,500 I420 and NV12 frames match a plain painter byte for byte, with and without AVX-512. Padded planes weren't tried.
- The sizes of 5,000 wrapped lines, and accents, odd spaces and right-to-left letters by hand. The demo's font was refused wherever it was cut short.
- The limits: pictures of 1 and 65,535 pixels a side, the largest style and times, millions of braces or marks, and 3,000 captions at once. The slowest took under a second. 200,000 cues with a cast of 300 took about a second, and painting three hours backward 1.4 s. Top lines are as fast as others.

## 2027-01-08, second review, at 1e4a7a4
This one looked where the first didn't, mainly at other people's fonts, padded planes and use from another project. It found two small bugs, both with unusual fonts. The two above are still open, and matter more. Cases use the same defaults.

### Bug 3: a font in another character set paints the wrong character, with no report
Plan a line whose text is one backslash, from 0 to 1 s, in this font:

    STARTFONT 2.1
    FONT -Misc-Fixed-Medium-R-Normal--7-70-75-75-C-60-JISX0201.1976-0
    SIZE 7 75 75
    FONTBOUNDINGBOX 5 7 0 0
    CHARS 1
    STARTCHAR yen
    ENCODING 92
    DWIDTH 6 0
    BBX 5 7 0 0
    BITMAP
    88
    50
    F8
    20
    F8
    20
    20
    ENDCHAR
    ENDFONT

**Right:** the line is reported because the font has no U+005C. The font names its set, in which 92 is the yen sign and there's no backslash. NOTES.md says that such a font "gives only its ASCII glyphs", and rule 9 that no visible character is drawn in place of a missing one.

**Seen:** "¥" is painted at 634, 692, 10, 12, and nothing is reported.

Whole fonts that I made from DejaVu Sans do the same, with their set in both their name and their properties. In JISX0201.1976-0, "~5" is painted as "‾5". In ISO646.1991-DE, "[A door slams]" is "ÄA door slamsÜ". In Adobe-FontSpecific, laid out like the Symbol font, "Go home." is "Γο ηομε.".

### Bug 4: a font whose character set is left empty loses all but ASCII
In the demo's font, change two properties to `CHARSET_REGISTRY ""` and `CHARSET_ENCODING ""`, and plan "café".

**Right:** it's at 602, 664, 74, 40, as it is with those two lines deleted. NOTES.md says "A font that names none is taken for Unicode", and src/bdf.tests counts empty fields in a font's name as naming none.

**Seen:** the line is reported with "the font has no U+00E9", which isn't true. Only 95 of the 103 glyphs are read. The line is reported even if the font's full name ends in ISO10646-1.

### For the owner to decide
Each of these follows a rule in NOTES.md or is outside them, but could hurt a user.
- **Colors that look the same count as different, so names are left off.** Put Nora in the cast as (254, 255, 0), and Ivan gets the automatic (255, 255, 0). After one named line each, her "Yes." and his paint the very same bytes. Any yellow of the caller's own, but for that exact one, leaves yellow to be given out.
- **A white speaker and nobody look alike.** With NORA white in the cast, `NORA: Hi.` and then `{\an8}NORA: Are you there?⏎- No.` show a bare "Are you there?" over "- No.". Try this when bug 1 is fixed.
- **More rows that nearly name a speaker go to the one before.** After a row of NORA's, these are hers too, though René and DR. RANK are in the cast: `René : Non.` as French spaces it, `René:` with a separate accent, and `DR. RANK:` with a no-break space. The last two look right in an editor.
- **Words that look like a tag are dropped, with no report.** `Sign here: <I.O.U> and <U.S.A>` gives "Sign here: and". `We saw <V for Vendetta> twice.` makes a speaker called "for Vendetta".
- **A dash before a voice tag is a caption of its own.** `- <v Nora>Yes.</v>⏎- <v Ivan>No.</v>` is four captions, two of them a white "-".
- **Two WebVTT files joined with no blank line between them** have the second's header painted as rows of the first's last cue.
- **An accent that can't be joined to its letter may be misplaced, with no report.** In DejaVu Sans Bold, the tone marks of Yoruba "Ẹ́" and "Ẹ̀" sink into the capital, and are hard to tell apart. In DejaVu Sans Mono, the stress mark of "за́мок" takes a cell after its letter.
- **Accents are joined for a whole line or not at all.** Give the demo's font an ohm sign (U+2126). "5Ω" is shown, and so is "café" with a separate accent, but a line with both is reported for U+03A9, which isn't in it. "5Ω Zoë" is blamed on U+03A9 too, and not on the ë.
- **A spare hyphen in a font's name hides its set.** With the family `Sans-Serif` and no CHARSET_ properties, a font whose name ends in KOI8-R paints "café" as "cafИ", with no report. Such a name is malformed, but it's accepted.
- **A Latin-9 font is said to lack letters that it has.** With the demo's font marked ISO8859-15, "café" gets "the font has no U+00E9", and nothing points to the character set.
- **A time that was rounded to milliseconds can be a frame late.** At 24 frames a second, frames 25 and 49 round to `00:01,042 --> 00:02,042`. That cue misses frame 25 and is on frame 49, so it would hang over a cut. The one-frame cue `00:00,042 --> 00:00,083` is reported as having no frames.
- **Lines after the recording's end aren't reported,** since a `Video` has no length. A file whose times start at 10:00:00, as broadcast ones often do, plans cleanly and would caption nothing.

### What was tried, with no fault found
All of it went through a built program in a separate project, which imports the package by `stet add`.
- 88 BDF fonts that I converted from 22 DejaVu faces, at every depth. All their glyphs, about 350,000, match what FreeType reads from the same files. I had no BDF font that someone else had written.
- The demo's font with CR LF, tabs, lower-case digits, padded rows, comments between glyphs, and another font after its end.
- 9,600 calls of `paint_planar` and `paint_semiplanar` in 1,200 scenes, with padded and unaligned planes, strides and formats that change between frames, frames out of order, copied tracks, overhanging italics and all four color spaces. They match my own typesetter and painter byte for byte, with and without AVX-512. The 1,022 calls with a plane or a stride one byte short were refused, and changed nothing.
- Lines of 100,000 or more letters, accents, words or rows each took under 0.2 s. 5,400 lines that never end, on a 4K picture, took under 2 s. At 8K and scale 12, planning took 2 s with an outline of 48 pixels, and 9 s with one of 100.
- UTF-16 and doubled carriage returns are refused. slow/imported.sh passes, so README.md's program still proves and runs.
