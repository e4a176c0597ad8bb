# Notes

## Open questions
- SPEC.md names no file formats. The package takes lines as values, fonts as BDF files or as glyphs, and 8-bit 4:2:0 frames as bytes at a constant rate. Is a reader for subtitle files, or 10-bit video, wanted?
- When the picture is full, the line that started first keeps its place and the later one is reported. Nothing is moved, delayed or shrunk to make room. Should some speakers have priority?

## Rules that must always hold
1. A caption is on every frame in its time range, and on no other.
2. A caption never moves while it's showing.
3. Captions never overlap, and none is cut off by the edge of the picture.
4. No line is lost silently: one that can't be shown is reported, and one is only refused for lack of room if there really is none.
5. A block that no letter or outline touches keeps its original bytes.
6. Letter edges are clean: the picture's color doesn't get into an outlined letter, and a letter's color doesn't get out past its outline.
