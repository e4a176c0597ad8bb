# Notes

## Open questions
None.

## Rules that must always hold
1. A caption is on every frame in its time range, and on no other.
2. A caption never moves while it's showing.
3. Captions never overlap, and none is cut off by the edge of the picture.
4. No line is lost silently: one that can't be shown is reported, and one is only refused for lack of room if no free place would hold it.
5. A block that no letter or outline touches keeps its original bytes.
6. Letter edges are clean: the picture's color doesn't get into the solid part of an outlined letter, and that part's color doesn't get out past the outline.
7. No right-to-left letter is ever painted, and every line that has one is reported.
8. A line is never refused over a kind of space, if the font has the ordinary one.
9. No visible character is drawn in place of a missing one, or left out.

## Other rules
- Lines are given as values, and frames are 8-bit 4:2:0 at a constant rate. 10-bit video isn't wanted. A reader for subtitle files is, but there's none yet.
- Frame n's time is n divided by the frame rate. A line is on the frames from its start time up to, but not including, its end time. It may start before the recording does.
- A line is reported if there's no room for it, if it's too large for the picture, if its range has no frames (which includes a backward one), or if the font lacks one of its characters.
- If the font lacks a space character (category Zs, which includes the Ogham space mark), the line is set as if it had a clear glyph for it, as wide as its ordinary space. If it lacks the ordinary one too, the line is reported. A space that the font has is drawn with its own glyph.
- Any space but the ordinary one is part of its word. It's never dropped, and is no place to wrap unless the word is too wide for a row.
- A line that has a right-to-left letter takes no room, and its report names the first, as it's written. That reason comes before all others.
- A line with nothing to draw takes no room, and isn't reported. That includes one whose glyphs have only clear pixels, unless it has a right-to-left letter.
- Lines are placed in order of their first frames, and then in the order given. Each takes the lowest free place in the middle column. If that column is full, it takes the lowest free place beside it: the nearest to the middle, and the left one of two that are as near. A caption that can't be centered on whole blocks is one pixel to the left.
- When the picture is full, the earlier line keeps its place and the later one is reported. No speaker has priority, and nothing is moved, delayed or shrunk to make room.
- Captions take whole blocks, so the margin and the gap are rounded up to even numbers. If the picture's width or height is odd, its last column or row is never captioned.
- A line feed, a carriage return, U+000B, U+0085, U+2028 and U+2029 each start a row, whatever glyphs the font has for them.
- Text wraps at ordinary spaces, tabs and form feeds, into centered rows of about equal width. A word that's wider than the picture breaks between characters. Repeated ordinary spaces and empty rows are dropped. A caption's rows all have the font's height, or more if a glyph that it draws needs more. A caption isn't wrapped more narrowly to get into a gap.
- Text runs from left to right, with no kerning or shaping. Accents are joined to their letters (NFC), unless the font can only draw the line as it's written, or has more of its spaces that way (NFC turns an en or em quad into an en or em space). Invisible characters such as a byte order mark or a direction mark are ignored.
- A BDF font that names a character set other than Unicode or Latin-1 gives only its ASCII glyphs. The set comes from its CHARSET_ properties, or else from the end of its full name. A font that names none is taken for Unicode.
- One malformed glyph makes a whole BDF font be refused, such as one with a spare row, a missing row or a negative advance.
- A BDF font's depth comes from its SIZE line or its BITS_PER_PIXEL property, which may be in quotes. With neither, it's 1. The font is refused at the first line whose depth isn't 1, 2, 4 or 8, or differs from an earlier line's.
- A block's color is mixed by the average coverage of its four pixels, wherever the video sites its color samples.
- Each glyph is outlined once. A caption is typeset and its masks are assembled when it appears, and they're dropped when it goes, so going back to an earlier caption does that work again.
- Painting uses one thread. It works on runs of 64 pixels, so samples beside a letter in the same row may be read and written back unchanged. A row's padding never is.
- Widths, heights and a font's measurements go up to 65,535 pixels, and frame rates up to a million a second.
