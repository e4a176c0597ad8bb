# Notes

## Rules that must always hold
1. A caption is on every frame in its time range, and on no other.
2. A caption never moves while it's showing.
3. Captions never overlap, and none is cut off by the edge of the picture.
4. No line is lost silently: one that can't be shown is reported.
5. A block that no letter or outline touches keeps its original bytes.
6. Letter edges are clean: the picture's color doesn't get into the solid part of an outlined letter, and that part's color doesn't get out past the outline.
7. No right-to-left letter is ever painted, and every line that has one is reported.
8. A line is never refused over a kind of space, if the font has the ordinary one.
9. No visible character is drawn in place of a missing one, or left out.
10. A viewer can always tell who's speaking: a speaker's caption has their name, or the last named caption placed before it in its color is theirs. It always has their name if it's their first or starts with their first, or if a caption of its color by anyone else, or by nobody, is on any of its frames.
11. No cue's words are lost silently, or painted at another cue's times.
12. Alone on the picture, a top line is the same caption that it would be at the bottom, on the same frames. It's only moved up.
13. A line is only refused for lack of room if no free place would hold it, even one that's out of its cue's order.
14. A cue reads downward whenever each of its lines finds a free place in the middle column that keeps it so.
15. No glyph is taken for a character unless the font's set gives it that meaning, or the font names no set. The one exception is a Latin-1 font, which is read whole: its codes above 255 are taken for Unicode.

## Other rules
These are the ones that neither SPEC.md nor README.md gives.

### Frames and reports
- Frame n's time is n divided by the frame rate. A line is on the frames from its start time up to, but not including, its end time. It may start before the recording does.
- A line is reported if there's no room for it, if it's too large for the picture, if its range has no frames (which includes a backward one), or if the font lacks one of its characters.
- A line with nothing to draw takes no room, and isn't reported. That includes one whose glyphs have only clear pixels, unless it has a right-to-left letter.
- A right-to-left letter is any letter in U+0590–08FF, U+FB1D–FDFF, U+FE70–FEFF, U+10800–10FFF or U+1E800–1EFFF, but not a digit, mark or punctuation there. A line that has one takes no room, and its report names the first, as it's written. That reason comes before all others.

### Places
- Lines are placed in order of their first frames, and then in the order given. Each takes the first of these that there is, anywhere in the picture. For a top line, read highest for lowest, and below for above.
  1. The lowest free place in the middle column that's wholly above all of its cue's captions so far, including any beside that column.
  2. The lowest free place in the middle column.
  3. The lowest free place beside it: the nearest to the middle, and the left one of two that are as near.
- Lines are one cue's if they have the same `file_line`, first frame and `is_top`. One with no `file_line` is in no cue.
- When the picture is full, the earlier line keeps its place and the later one is reported. No speaker has priority, and nothing is moved, delayed or shrunk to make room.
- Captions take whole blocks, so the margin and the gap are rounded up to even numbers, and a caption that can't be centered exactly is one pixel to the left. If the picture's width or height is odd, its last column or row is never captioned.

### Text
- A line feed, a carriage return, U+000B, U+0085, U+2028 and U+2029 each start a row, whatever glyphs the font has for them.
- Text wraps at ordinary spaces, tabs and form feeds, into centered rows of about equal width. A word that's wider than the picture breaks between characters. Repeated ordinary spaces and empty rows are dropped. A caption's rows all have the font's height, or more if a glyph that it draws needs more. A caption isn't wrapped more narrowly to get into a gap.
- If the font lacks a space character (category Zs, which includes the Ogham space mark), the line is set as if it had a clear glyph for it, as wide as its ordinary space. If it lacks the ordinary one too, the line is reported. A space that the font has is drawn with its own glyph.
- Any space but the ordinary one is part of its word. It's never dropped, and is no place to wrap unless the word is too wide for a row.
- Accents are joined to their letters (NFC), unless the font can only draw the line as it's written, or has more of its spaces that way (NFC turns an en or em quad into an en or em space). Invisible characters such as a byte order mark or a direction mark are ignored.

### Fonts
- Each part of a BDF font's character set comes from its CHARSET_ property, or else from the end of its full name, if that has a registry. Capitals don't matter, a part that's empty or only spaces is absent, and a registry may hold both parts, as in "KOI8-R". A font with no registry names no set, and is taken for Unicode. One that's refused for its set is refused at the line that gives its registry.
- A BDF font's depth comes from its SIZE line or its BITS_PER_PIXEL property, which may be in quotes. With neither, it's 1. The font is refused at the first line whose depth isn't 1, 2, 4 or 8, or differs from an earlier line's.
- One malformed glyph makes a whole BDF font be refused, such as one with a spare row, a missing row or a negative advance.

### Painting
- A block's color is mixed by the average coverage of its four pixels, wherever the video sites its color samples.
- A caption is typeset and its masks are assembled when it appears, and they're dropped when it goes, so going back to an earlier caption does that work again.
- Painting uses one thread. It works on runs of 64 pixels, so samples beside a letter in the same row may be read and written back unchanged. A row's padding never is.

### Names on screen
- A name that's due goes before the text, with a colon and a space. In README.md's rule for that, the last of several captions that began together is the last to be placed.
- A line counts toward sharing a color if it would be shown alone and without a name, even if it starts later or is then reported.
- A line that's blank without its name, or couldn't be shown even alone, is blank or reported as if it had no speaker. Otherwise a name that's due is part of the text for every rule, and is never dropped to make it fit.
- Names in the cast and in handmade lines aren't trimmed or decoded.

### Subtitle files
- A file is UTF-8, perhaps with a byte order mark. Its lines end in LF, CR LF or CR. Blank lines, even with spaces or tabs, separate blocks.
- A cue is a block with an optional label line, a time line `start --> end`, and any rows of text. Spaces and tabs around the times are optional, but one has to come before any settings.
- A time is `h:mm:ss,ttt` or `mm:ss,ttt`, with a comma or a period. Hours have one to four digits, and the other parts just the digits shown. Minutes and seconds are below 60.
- If the file begins WEBVTT, that block is skipped, and so are those whose first word is NOTE, STYLE or REGION.
- A file is refused, at the first line at fault, for bad UTF-8, a bad time line, `-->` anywhere else, or any other block. That includes the lines of a skipped block. A block with no `-->` in its first two lines is at fault from its first.
- `<i>`, `<b>`, `<u>`, `<c>`, `<font …>`, `<lang …>`, their closing tags and times like `<00:02.000>` are dropped. Tags may have capitals and `.classes`. Except in voice tags, any other `<` is text. So is a tag that isn't closed on its own row and before the next `<`, or has an empty class, as `<I...>` does.
- The marks `{\an1}` to `{\an9}`, in lower case, are dropped along with the tags, anywhere in a cue's text outside them. Anything else in braces is text, and so is what only spells a mark once a tag or another mark is dropped. A mark inside a voice tag is part of the name. If a cue has `{\an7}`, `{\an8}` or `{\an9}`, all its lines are top lines, whatever other marks it has. The other six do nothing.
- Last, `&amp;`, `&lt;`, `&gt;`, `&nbsp;`, `&lrm;` and `&rlm;` are decoded once, in names too.
- `<v Nora>` starts a line of Nora's, which runs to `</v>`, the next voice tag or the cue's end. A voice tag with no name starts a line with no speaker. A `</v>` that closes nothing is just dropped.
- In a cue without voice tags, once tags and marks are dropped and entities decoded, a row that begins with a cast name and a colon, perhaps after a dash, starts that speaker's line, without that prefix. It runs until the next such row, or one that begins with a dash, which keeps its dash. A name that includes the row's dash wins over one that follows it, and otherwise the longer of two wins.
- That dash is a hyphen (U+002D), an en dash or an em dash. Spaces of any kind (category Zs), tabs, U+200E and U+200F may come at the row's start, after its dash and before the colon.
- Each other stretch of text is a white line with no speaker.
- Spaces, tabs and line ends are trimmed from names and lines. Empty lines are left out, and don't count as speaking.
- Cues keep the file's order, but one cue's lines come last first, unless they're top lines. That's the order in which they stack.
- Speakers outside the cast, in the order that they first speak in the file, each take whichever of these the fewest speakers have, counting the whole cast: yellow (255, 255, 0), cyan (0, 255, 255), green (0, 255, 0), pink (255, 160, 255). The first wins a tie.
- A report about a line that was read also says "line N of the file", giving its time line, counted from 1.
