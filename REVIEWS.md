# Reviews

## 2027-01-09, at 474f4ae

Tried:
- By hand: dashes with widths, arrows and a script's own dashes; hidden layers; drawings and alpha tags; typed, blinking and counting signs; odd names of styles and actors.
- 4,000 generated scripts of marks, emoji, invisible characters and several alphabets, at many widths, with and without dashes, and every Unicode character in three settings. There was no panic, lost speaker, blank line, extra line or sign in a cue that's too wide.
- Files that are cut short, joined, in UTF-16, linked, redirected or on a full disk, and the program piped into itself.
- Large input. The slowest was 3,000 numbers that all change in each of 50 frames, at 10 s. Half a million events of rolling credits took 0.5 s.

### Bugs, worst first
Each script here starts with these two lines:

    [Events]
    Format: Start, End, Style, Name, Text

**1. A spoken word on a layer of its own is taken out of its sentence if that layer turns or moves.**

    Dialogue: 0:00:01.00,0:00:03.00,Default,,{\pos(640,680)}I will {\alpha&HFF&}never{\alpha&H00&} forgive you.
    Dialogue: 0:00:01.00,0:00:03.00,Default,,{\pos(640,680)\t(\frz3)\alpha&HFF&}I will {\alpha&H00&}never{\alpha&HFF&} forgive you.

- Right: `I will never forgive you.`, which is what a viewer of the script sees, and what the program gives without `\t(\frz3)`. Rule 10 of NOTES.md says that a letter of dialogue that some layer shows is never left out. The second event would be a sign by itself, but here it's a layer of a spoken line.
- Got: `[never]` above `I will forgive you.`, with exit 0 and no warning. With `--lines 1`, or a `\N` in the sentence, the word isn't in the SRT at all, and is listed as a sign that gave way. `\move` does the same.

**2. A speaker called T.S. is taken for a sign, and loses his line.**

    Dialogue: 0:00:01.00,0:00:03.00,Default,T.S.,Wait for me!
    Dialogue: 0:00:01.00,0:00:03.00,Default,Brodie,No.\NWe're late.

- Right: `Wait for me!` above `No. We're late.` NOTES.md makes a sign of the actor `TS`, which this isn't, and says that anything else is dialogue.
- Got: only `No.` and `We're late.`, with `Wait for me!` listed as a sign. Alone, it's shown in brackets. The actors `T's` and `T-S` are signs too.

**3. Copies of a Japanese line appear twice if their breaks differ.**

    Dialogue: 0:00:01.00,0:00:03.00,Default,,今日は\Nいい天気ですね
    Dialogue: 0:00:01.00,0:00:03.00,Default,,今日はいい天気ですね

- Right: the line once, with no dash. NOTES.md says that events with the same words are copies whatever their line breaks, as `Nice\Nday` and `Nice day` are.
- Got, with `--dashes`: two speakers, `-今日は いい天気ですね` and `-今日はいい天気ですね`.

**4. Through a link, the list can be written into the track.**

    ln -s out.srt list.tsv
    tmp/main examples/station.ass --gave-way list.tsv > out.srt

- Right: exit 2, as for `--gave-way out.srt > out.srt`. NOTES.md says that neither output may be the other, even if that one is a redirected stream.
- Got: exit 0, and out.srt has the list's rows before its first cue. `-o list.tsv 2> out.srt` does the like.

### For the owner to decide
These follow the written rules, or are gaps that README.md or NOTES.md names. Each was seen, and could hurt a viewer.

- **A script's own dash can be wrapped away from its speaker,** with no warning, since a line may break at the space in `- No`. That undoes what `--dashes` is for. With `--dashes --width 42`, the speakers `Has anyone seen the keys to the car?` and `- No, not since you drove home last Sunday.` become the two lines below. At `--width 13 --lines 3`, the dash of `- Unbelievable!` gets a line to itself.

      -Has anyone seen the keys to the car? / -
      No, not since you drove home last Sunday.

- **A dash can mislead.** `5 degrees.` becomes `-5 degrees.` Plain lyrics count as a speaker, so a song and one voice both get dashes. A text that starts with a dash other than the three named, such as `―` or `－`, gets a second.
- **Speech in the style Default is a sign if it has `\pos` and a size,** as in `{\pos(1,1)\fs30}Psst`. It then gives way, and is listed. README.md's limits only mention styles that are named for a character.
- **A sign that's typed by adding events that all stay to the end isn't collapsed.** `H`, `He` and so on to `Hello`, starting 100 ms apart, end as `[Hell]` above `[Hello]`. Typing inside quotation marks (`"H"`, `"He"`) gets a cue for each frame.
- **A soft hyphen between spaces can get a line to itself,** though the ticket says that invisible characters never do. That's an open question in NOTES.md.

The limits that the owner has already settled are as README.md gives them: `Room 101` is lost before `Room 237` with no row, text that only its style hides is shown, a sign that's set letter by letter is shown in pieces, and Thai isn't wrapped.
