# Notes

## Open questions
- **Is a dash that follows a soft hyphen or a Hangul filler kept with its word?** Those aren't invisible to wrapping, but `--dashes` takes the dash after them for the speaker's own. So it's kept, by rule 15.
- **Do spaces between wide characters make a difference to whether one sign is a frame of another?** They do, since the owner only rules them out for copies and layers, and a frame is dropped with no row in the list. So a flash of `東京\N駅` isn't a frame of `東京駅前`. But they make none for a sign whose own copies differ in them, or the choice of a copy could break up an animation.

## Rules that must always hold
1. Cues never overlap: each one ends before the next begins, or just as it does.
2. Dialogue keeps all its words, and is visible for exactly its original times, at any width and with or without dashes.
3. Signs give way before dialogue does, and no cue has more lines than the player can show.
4. Whenever a sign has to give way, to other text or to the width, the list says so.
5. A comma in the text never shifts a column.
6. Layered copies appear once.
7. Drawings and tags never reach the screen. The SRT never has a brace, or a `<` just before `/` or a letter from A to Z in either case.
8. Collapsing an animation never makes up or stretches a sign, and drops one only as a frame of another.
9. No text can end an SRT cue early or start another.
10. A letter that every layer and frame of a line or a sign hides is never shown. A letter of dialogue that some layer shows is never left out.
11. A run that exits with 1 or 2 creates and changes no file.
12. No line is wider than `--width`, except in a cue whose dialogue fits in none of the layouts. Just those cues get a warning.
13. Wrapping changes nothing in a text but its spaces and breaks.
14. With `--dashes`, every speaker in a cue that has two or more starts with a dash, and no other text gains one.
15. Wrapping never parts a speaker's dash from the word after it.

## Other rules
Reading
- The Format line of [Events] has to name Start, End and Text, in any order. Other columns are optional.
- If scripts were joined into one file, the last WrapStyle applies to them all.
- A damaged event, or an unknown line in [Events], makes the script invalid. Comment, Picture, Sound, Movie and Command events are ignored.
- An event of no length is skipped. One that ends before it starts is skipped with a warning.
- `\N` breaks a line, and `\n` does so only in wrap style 2. Runs of spaces, `\h` and control characters become one space, and blank lines are dropped.
- `<i>`, `<b>`, `<u>`, `<s>`, `<font …>` and their closing forms are dropped, in any case. A `<font …` that meets a line break or another `<` before its `>` is text.
- `\p` starts a drawing if the whole number after it is above 0, and otherwise ends one. What follows the number of this or any other tag is ignored.
- Text is hidden while `\1a`, `\3a` and `\4a` are all FF. In an event that has `\k`, `\K`, `\kf` or `\ko` anywhere, `\2a` has to be FF too. `\alpha` sets all four, and `\r` clears them. A value inside `\t` can show text, and never hides it.
- Dialogue and signs leave out hidden text. Events that differ only in what they hide are layers of one line, which has all that any of them shows at the time. An event that hides all its text is skipped.

Signs and dialogue, where the first rule that applies decides
- `--sign-style` and `--dialogue-style` match a style's whole name, in any case.
- It's a sign if its actor or effect is Sign, TS, Typeset or Onscreen, or its effect is a banner or a scroll. Only the field's letters count, as in `TS1` or `On-screen`, but nothing may stand between the two of TS.
- It's a sign if its style's name has one of those words, or a Title that doesn't come just after Sub.
- In a style that's named for dialogue, such as Default, Main or Flashback, it's a sign if it has `\move`, or `\pos` along with a rotation, slant, clip, font or size.
- In any other style, it's a sign if it has `\pos` or `\move`.
- Anything else is dialogue, since dialogue is never dropped. That includes plain lyrics, and a sign in the style `Default` that has only `\pos`.

Styles' names
- Flashback, Overlap, Subtitle, Onscreen, Typeset and Typesetting also count when they're written as two words, parted by a capital, a space or punctuation, but not by a number. `Design` and `T.S.` aren't named as signs.

Layers of speech
- An event that's a sign only by its tags is dialogue, for all its time, if it overlaps an event that's dialogue by itself, they have the same text (counting hidden letters), and either hides some. An event that's named as a sign, by an option, its style, its actor or its effect, stays one.
- Events that only touch don't overlap. An event that hides all its text is skipped first, so it makes no other event dialogue.

Copies and animation
- Events with the same words that overlap or touch are copies, whatever their layers, styles and line breaks. So two people who say the same thing at once are shown once.
- A break or a space between two wide characters, neither of them Hangul, makes no difference to whether events are copies or layers, or to whether dialogue has a sign's words. A character is wide just as it is for wrapping.
- The copy that's shown keeps its own spaces and breaks.
- Copies of a sign may also be up to 100 ms apart, and the gap is filled. If the gap holds a frame of the sign with other text, as when a counter goes 1, 2, 1, the three are frames in a row.
- A sign that hides some letters is cut into stretches in which it shows the same ones. Stretches in a row that each last under half a second all show every letter that any of them, or the stretch on either side, shows. A gap of up to 100 ms is part of the stretch before it.
- A sign of under half a second is a frame of the next if that one adds to its text, less a cursor, or changes only its numbers, and otherwise of the previous if it erases that one's end. So typed text is shown whole from its start, and a fast counter shows only its last value. Frames aren't listed.
- The cursors are `_`, `|`, `█`, `▌` and `■`.
- For counting, a number takes in a `,` or `.` between its digits, and a `-` or `−` just before them.
- Frames that lose digits from the end, and go on to lose the text before those, are an erasure and not a count. A frame that has none of the number left is enough, as in "Room 12", "Room 1", "Room". A number with no text before it, as in 123, 12, 1, is a count.
- A frame that could continue several signs goes with the one that ends nearest to its start, or on a tie with the one that began first. So of signs that start alike and are typed at once, one may be shown early and another late.

Lines
- Speakers are stacked in the order that they started, in the first of these layouts that fits once each of its lines is wrapped. In layout 1 they keep their own breaks. In layout 2 each gets one line, and the latest share the last if need be, with ` / ` between them. In layout 3 they all run on as one text, with ` / ` between them.
- Dialogue that fits in no layout is laid out for the least width at which it fits in one.
- Signs only get the lines that layout 1 leaves over. A sign needs as many as its words take when they're wrapped with their brackets, even if its own breaks would take fewer. It's shown whole or not at all, and never shares a line.
- Signs keep their own breaks only if everything in the cue can. Each of their lines is then wrapped separately.
- Shorter signs get spare lines first, but those of under half a second get them last. On a tie, the earlier sign does. One that doesn't fit leaves the lines for the next.
- A sign that can't be shown in full is only shown in stretches of half a second or more.
- While dialogue has a sign's words, the sign is neither shown nor listed.
- A `<` that's shown just before `/` or a letter from A to Z becomes `‹`, and the next `>` that its event shows becomes `›`. A brace that's text becomes a round bracket. The list has the same text.
- `-->` in the text becomes `->`, so that a player doesn't take it for times.

Dashes, which are only added with `--dashes`
- Copies of a line are one speaker, and so is an event with several lines. A sign isn't a speaker.
- A dash that comes after invisible characters, as it often does in Arabic or Hebrew, is the speaker's own. A text that needs a dash gets it before such characters, and keeps any space that follows them.
- Texts are compared before they get their dashes. So `No` and `-No` are two speakers, who both read `-No`, and the sign `No` isn't shown beside the first.
- A dash takes a column, just in the cues that have it. So it can change a cue's layout, take a sign's line or bring a warning.

Wrapping, which only happens with `--width`
- A line is measured as it's written, with its brackets, dashes and respellings, in a terminal's columns. A wide character takes two, a combining mark none, and an emoji that's made of several characters two in all.
- A line may break at a space, which is dropped, or between two wide characters if neither is Hangul. It never breaks just before one of `/!?:;»、。，！？」』）`, or just after one of `«「『（`, even at a space.
- Nor does it break between a `-`, `–` or `—` that starts any of an event's lines of dialogue, as they're shown, and the next word that can be seen. The space stays, and the two count as one word for layouts, for the lines left to signs and for warnings. Other dashes, and those in signs, wrap like any word.
- A dash that an event puts on a line of its own stays there in layout 1. In the others it stays with the next line's first word.
- A character is never parted from its marks, or an emoji from the rest of it. The first character of such a group says whether it's wide.
- A text takes the fewest lines that fit. Of the ways to do that, it takes the one whose widest line is narrowest, and on a tie each break comes as early as it can.
- Invisible characters never get a line to themselves. They join the line next to them, without their spaces, and still count as a line when a layout is chosen. If a stray variation selector so turns a symbol into an emoji, and the line no longer fits, the cue gets a warning.
- A soft hyphen and a Hangul filler take columns, and aren't invisible to wrapping. So one that stands between spaces can get a line to itself.
- The warnings about cues that are too wide come before the list and the SRT. If they can't be written, the run exits with 3 and writes neither.

Files
- The SRT is UTF-8, with LF line endings and no byte order mark. It's empty if there's nothing to show.
- Each file is replaced all at once, the list before the SRT. Neither may be the input, or the other, even if that one is a redirected stream. If two names only turn out to be one file once the list is written, as on a disk that ignores case, the run exits with 3 and writes no track.
