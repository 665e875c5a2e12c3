# Notes

## Rules that must always hold
1. Cues never overlap: each one ends before the next begins, or just as it does.
2. Dialogue is visible for exactly its original times, at any width and with or without dashes. It keeps every letter that one of its layers shows, apart from what's read as a tag or as HTML styling.
3. A letter that every layer and frame of a line or a sign hides is never shown.
4. Signs give way before dialogue does, and no cue has more lines than the player can show.
5. Whenever a sign has to give way, to other text or to the width, the list says so.
6. A comma in the text never shifts a column.
7. Copies, as they're defined below, appear once.
8. Drawings and tags never reach the screen. The SRT never has a brace, or a `<` just before `/` or a letter from A to Z in either case.
9. Collapsing an animation never makes up or stretches a sign, and drops one only as a frame of another.
10. No text can end an SRT cue early or start another.
11. A run that exits with 1 or 2 creates and changes no file.
12. No line is wider than `--width`, except in a cue whose dialogue fits in none of the layouts. A warning is written for just those cues.
13. Wrapping changes nothing in a text but its spaces and breaks, and never parts a speaker's dash from the word after it.
14. With `--dashes`, every speaker in a cue that has two or more starts with `-`, `–` or `—`, and no other text gains a dash.

## Other rules
Reading
- The Format line of [Events] has to name Start, End and Text, in any order. Other columns are optional.
- A damaged event, or an unknown line in [Events], makes the script invalid. Comment, Picture, Sound, Movie and Command events are ignored.
- An event of no length is skipped. One that ends before it starts is skipped with a warning.
- `\N` breaks a line, and `\n` does so only in wrap style 2. If scripts were joined into one file, the last WrapStyle applies to them all. Runs of spaces, hard spaces and control characters become one plain space, and blank lines are dropped.
- `<i>`, `<b>`, `<u>`, `<s>`, `<font …>` and their closing forms are dropped, in any case, even if they're never closed. A `<font …` that meets a line break or another `<` before its `>` is text.
- `\p` starts a drawing if the whole number after it is above 0, and otherwise ends one. What follows the number of this or any other tag is ignored.
- Text is hidden while `\1a`, `\3a` and `\4a` are all FF. In an event that has `\k`, `\K`, `\kf` or `\ko` anywhere, `\2a` has to be FF too. `\alpha` sets all four, and `\r` clears them. A value inside `\t` can show text, and never hides it.
- An event that hides all its text is skipped before any rule below applies.

Signs and dialogue, where the first rule that applies decides
- `--sign-style` and `--dialogue-style` match a style's whole name, in any case.
- It's a sign if its actor or effect is Sign, TS, Typeset or Onscreen, or its effect is a banner or a scroll. Only the field's letters count, as in `TS1` or `On-screen`, but nothing may stand between the two of TS.
- It's a sign if one of those is a whole word of its style's name, or if a Title that doesn't come just after Sub is. In a style's name, Flashback, Overlap, Subtitle, Onscreen, Typeset and Typesetting also count as two words, parted by a capital, a space or punctuation, but not by a number.
- It's a sign by its tags if it has `\move` or `\pos`. In a style that's named for dialogue, such as Default, Main or Flashback, `\pos` only counts along with a rotation, slant, clip, font or size. But such an event is dialogue, for all its time, if it overlaps a layer of the same line that's dialogue by itself, and either of them hides some text. Events that only touch don't overlap.
- Anything else is dialogue.

Copies and layers
- Two texts are the same if they match character for character, where a break counts as a space. A space between two wide characters, neither of them Hangul, counts for nothing.
- Events with the same text that overlap or touch are copies, whatever their layers and styles. So two people who say the same thing at once are shown once. The copy that's shown keeps its own spaces and breaks.
- Events with the same whole text, counting what they hide, are layers of one line or sign. That has all that any of them shows at the time.
- A sign that hides some letters is cut into stretches in which it shows the same ones. Stretches in a row that each last under half a second all show every letter that any of them, or the stretch on either side, shows. A gap of up to 100 ms is part of the stretch before it.
- While dialogue has the same text as a sign, the sign is neither shown nor listed.

Animation
- Copies of a sign may also be up to 100 ms apart, and the gap is filled. If the gap holds a frame of the sign with other text, as when a counter goes 1, 2, 1, the three are frames in a row.
- One sign comes next after another if it starts later and ends later, and its start is within 100 ms of the other's end, on either side.
- A sign of under half a second is a frame of the next if that one starts with its text, less a cursor, or changes only its numbers. Otherwise it's a frame of the previous if it erases that one's end. Such frames are shown as one sign from the start of the first, with the whole of the typed text or the last value of the counter. The cursors are `_`, `|`, `█`, `▌` and `■`.
- Spaces between wide characters do count in whether one sign is a frame of another, unless either has copies that differ in them. So a flash of `東京\N駅` isn't a frame of `東京駅前`.
- A number is a run of ASCII digits. It takes in a `,` or `.` between them, and a `-` or `−` just before them.
- Frames that lose digits from the end, and go on to lose the text before those, are an erasure and not a count. A frame that has none of the number left is enough, as in "Room 12", "Room 1", "Room". A number with no text before it, as in 123, 12, 1, is a count.
- A frame that could continue several signs goes with the one that ends nearest to its start, or on a tie with the one that began first. So of signs that start alike and are typed at once, one may be shown early and another late.

Lines
- Speakers are stacked in the order in which they began to show their present text. So a line starts anew when a layer changes what it shows.
- Dialogue takes the first of these layouts that fits once each of its lines is wrapped. In layout 1 speakers keep their own breaks. In layout 2 each gets one line, and the latest share the last if need be, with ` / ` between them. In layout 3 they all run on as one text, with ` / ` between them. Dialogue that fits in none is laid out for the least width at which it fits in one.
- Signs only get the lines that layout 1 leaves over. A sign needs as many as its words take when they're wrapped with their brackets, even if its own breaks would take fewer. It never shares a line.
- Signs keep their own breaks only if everything in the cue can. Each of their lines is then wrapped separately.
- Shorter signs get spare lines first, but those of under half a second get them last. On a tie, the earlier sign does. One that doesn't fit leaves the lines for the next.
- A sign that can't be shown for all its time is only shown in stretches of half a second or more.

Spelling
- A `<` that's shown just before `/` or a letter from A to Z becomes `‹`, and the next `>` that its event shows becomes `›`. The list is respelled as the SRT is, in these and in braces.
- In the SRT, `-->` in the text becomes `->`.

Dashes
- Copies of a line are one speaker, and so is an event with several lines.
- A dash that comes after invisible characters, as it often does in Arabic or Hebrew, is the speaker's own, both to `--dashes` and to wrapping. Here a soft hyphen and a Hangul filler are invisible too. A text that needs a dash gets it before such characters, and keeps any space that follows them.
- Texts are compared before they get their dashes. So `No` and `-No` are two speakers, who both read `-No`, and the sign `No` isn't shown beside the first.
- A dash from `--dashes` takes a column just in the cues that have it. There it can change the layout, take a sign's line or bring a warning.
- Wrapping takes a dash for a speaker's only if it starts one of an event's lines of dialogue, as they're shown. It stays with the next word that can be seen, along with the space between them, and the two count as one word for layouts, for the lines left to signs and for warnings. A dash that an event puts on a line of its own stays there in layout 1, and in the others stays with the next line's first word.

Wrapping
- A line is measured as it's written, with its brackets, dashes and respellings, in a terminal's columns. A wide character takes two, a combining mark none, and an emoji that's made of several characters two in all.
- A space at a break is dropped. A line never breaks just before one of `/!?:;»、。，！？」』）`, or just after one of `«「『（`, even at a space.
- A character is never parted from its marks, or an emoji from the rest of it. The first character of such a group says whether it's wide, here and where texts are compared.
- Of the ways to break a text into the fewest lines, it takes the one whose widest line is narrowest. On a tie, each break comes as early as it can.
- Invisible characters that take no column never get a line to themselves. They join the line next to them, without their spaces, and still count as a line when a layout is chosen. If a stray variation selector so turns a symbol into an emoji, and the line no longer fits, the cue gets a warning. A soft hyphen and a Hangul filler take columns, so they wrap like words, and can get a line to themselves.

Files
- The SRT is UTF-8, with LF line endings and no byte order mark. It's empty if there's nothing to show.
- The warnings about cues that are too wide are written first, then the list, and then the SRT. If one can't be written, the run exits with 3 and writes none of the later ones. Each file is replaced all at once.
- A run is refused if the SRT or the list would replace the input or the other, even if that one is a redirected stream. But an output that's a link isn't compared with the file that the other's stream goes to, and standard error is only compared while it carries the list. If two names only turn out to be one file once the list is written, as on a disk that ignores case, the run exits with 3 and writes no track.
