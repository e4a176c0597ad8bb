# Reviews

## 2027-01-08, at 675ca0c
Two bugs, both in cues with several speakers. Cases use the demo's font, the default style, 1280×720, 25 frames a second and no cast, unless they say otherwise. A place is left, top, width and height. ⏎ is a line end in the file.

### Bug 1: one speaker's words are shown as another's
    00:01.000 --> 00:02.000
    <v Nora>Here.

    00:02.000 --> 00:03.000
    <v Ivan>Here.

    00:03.000 --> 00:04.000
    <v Olga>Here.

    00:04.000 --> 00:05.000
    <v Petr>Here.

    00:05.000 --> 00:07.000
    <v Anna>Who took it?
    <v Nora>I did.

**Right:** the answer is "Nora: I did.". Anna is the fifth speaker, so she's yellow like Nora, and her caption is showing on the answer's first frame. Rule 10 in NOTES.md says that a viewer can always tell who's speaking.

**Seen:** "Anna: Who took it?" at 482, 616, 316, 40, and just under it a bare "I did." at 596, 664, 88, 40. They're the same yellow, on the same frames, so they read as two rows of Anna's. Nothing is reported. With `{\an8}` in that cue, both are named. The fine print of the naming rule ("placed before it") is met, so that has to change too.

It also happens from one cue to the next. With NORA and IVAN both white in the cast, `NORA: Who is it?⏎IVAN: Me.` and then a cue `NORA: Go.` end in a bare "Go.", though the last name that a viewer read was IVAN's.

### Bug 2: a cue reads upward, with the answer above the question
    00:01.000 --> 00:03.000
    [A door slams]

    00:02.000 --> 00:06.000
    [Rain]

    00:04.000 --> 00:06.000
    <v Nora>Are you coming?
    <v Ivan>No.
    Go alone.

**Right:** Nora's line is above Ivan's. NOTES.md says "Either way the cue reads downward", and the picture has plenty of room. (The subtitle ticket only promised that on an empty picture, but overlapping talk is what SPEC.md is for.)

**Seen:** Ivan's answer is at 560, 532, 160, 76, and Nora's question is below it at 452, 664, 376, 40, with "[Rain]" between them.

Top cues do it too. Put `{\an8}` in all three cues, and have the last say `<v Nora>It's late.⏎Are you coming?⏎<v Ivan>No.`. Ivan's is at 564, 16, 152, 40, and Nora's at 502, 112, 276, 76.

### For the owner to decide
Each of these follows a rule in NOTES.md, but could hurt a user.
- **A row that nearly names a speaker goes to the one before.** With NORA and IVAN in the cast, `NORA: Yes.⏎{\an8} IVAN: No.` is all Nora's, in her color. So is a second row that begins `-IVAN:`, `IVAN (off):`, `&lrm;IVAN:` or a space, or is `– No.` with an en dash. `{\an8} NORA: Listen.` is white and nobody's.
- **Some slips in a file lose words silently, despite rule 11.** `00:01,000 --> 00:02,000⏎⏎Hello there.⏎00:03,000 --> 00:04,000⏎Bye` gives only "Bye". In WebVTT, a row "NOTE THE TIME." after a row of one space is dropped. A cue with `->` for its arrow and no blank line before it is painted, time line and all, at the earlier cue's times.
- **A WebVTT cue with a row of one space refuses the whole file,** as in `WEBVTT⏎⏎00:01.000 --> 00:02.000⏎ ⏎Hello.`. The standard allows that row, and automatic captions often have it.
- **Other markup is painted, with no report:** `{\an8\i1}` (which also stays at the bottom), `{\i1}`, `&#39;`, `&quot;`, `<br>` and `<ruby>`.
- **A top line can land at the very bottom, with no report,** over the face that it was meant to avoid. At 426×240, with four one-row ordinary lines stacked and the lowest gone, a top "Yes." is at 176, 184, 74, 40, though the top is free on both sides. This bears on the open question in NOTES.md.
- **A name can come after its speaker's first words.** `<v Nora>Who is it?<v Ivan>Me.<v Nora>Come in.` reads "Who is it?", "Ivan: Me.", "Nora: Come in.".
- **Scripts that need shaping are misspelled, with no report.** In Hindi कि, the vowel sign is painted after the consonant, and belongs before it.
- **A gray font that doesn't give its depth is painted garbled,** as the demo's is without the last number of its SIZE line.

### What was tried, with no fault found
All of it went through a built caller, and the models were written apart from the project's own.
- 60,000 generated subtitle files with tags, marks, near misses, entities and cast names, some cut short or doubled. Their lines, and the line that a refusal names, match a reader that follows NOTES.md.
- 1,500 generated scenes with top and bottom lines, ties, odd sizes and fonts of every depth. Places match a brute-force search, and 4,500 I420 and NV12 frames match a plain painter byte for byte, with and without AVX-512. Padded planes weren't tried.
- The sizes of 5,000 wrapped lines, and accents, odd spaces and right-to-left letters by hand. The demo's font was refused wherever it was cut short.
- The limits: pictures of 1 and 65,535 pixels a side, the largest style and times, millions of braces or marks, and 3,000 captions at once. The slowest took under a second. 200,000 cues with a cast of 300 took about a second, and painting three hours backward 1.4 s. Top lines are as fast as others.
