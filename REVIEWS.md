# Reviews

## 2027-01-09, at 474f4ae

Tried:
- By hand: dashes with widths, arrows and a script's own dashes; hidden layers; drawings and alpha tags; typed, blinking and counting signs; odd names of styles and actors.
- 4,000 generated scripts of marks, emoji, invisible characters and several alphabets, at many widths, with and without dashes, and every Unicode character in three settings. There was no panic, lost speaker, blank line, extra line or sign in a cue that's too wide.
- Files that are cut short, joined, in UTF-16, linked, redirected or on a full disk, and the program piped into itself.
- Large input. The slowest was 3,000 numbers that all change in each of 50 frames, at 10 s. Half a million events of rolling credits took 0.5 s.

### Bugs, worst first
Each script here starts with these two lines:

    [Events]
    Format: Start, End, Style, Name, Text

**1. A spoken word on a layer of its own is taken out of its sentence if that layer turns or moves.**

    Dialogue: 0:00:01.00,0:00:03.00,Default,,{\pos(640,680)}I will {\alpha&HFF&}never{\alpha&H00&} forgive you.
    Dialogue: 0:00:01.00,0:00:03.00,Default,,{\pos(640,680)\t(\frz3)\alpha&HFF&}I will {\alpha&H00&}never{\alpha&HFF&} forgive you.

- Right: `I will never forgive you.`, which is what a viewer of the script sees, and what the program gives without `\t(\frz3)`. Rule 10 of NOTES.md says that a letter of dialogue that some layer shows is never left out. The second event would be a sign by itself, but here it's a layer of a spoken line.
- Got: `[never]` above `I will forgive you.`, with exit 0 and no warning. With `--lines 1`, or a `\N` in the sentence, the word isn't in the SRT at all, and is listed as a sign that gave way. `\move` does the same.

**2. A speaker called T.S. is taken for a sign, and loses his line.**

    Dialogue: 0:00:01.00,0:00:03.00,Default,T.S.,Wait for me!
    Dialogue: 0:00:01.00,0:00:03.00,Default,Brodie,No.\NWe're late.

- Right: `Wait for me!` above `No. We're late.` NOTES.md makes a sign of the actor `TS`, which this isn't, and says that anything else is dialogue.
- Got: only `No.` and `We're late.`, with `Wait for me!` listed as a sign. Alone, it's shown in brackets. The actors `T's` and `T-S` are signs too.

**3. Copies of a Japanese line appear twice if their breaks differ.**

    Dialogue: 0:00:01.00,0:00:03.00,Default,,今日は\Nいい天気ですね
    Dialogue: 0:00:01.00,0:00:03.00,Default,,今日はいい天気ですね

- Right: the line once, with no dash. NOTES.md says that events with the same words are copies whatever their line breaks, as `Nice\Nday` and `Nice day` are.
- Got, with `--dashes`: two speakers, `-今日は いい天気ですね` and `-今日はいい天気ですね`.

**4. Through a link, the list can be written into the track.**

    ln -s out.srt list.tsv
    tmp/main examples/station.ass --gave-way list.tsv > out.srt

- Right: exit 2, as for `--gave-way out.srt > out.srt`. NOTES.md says that neither output may be the other, even if that one is a redirected stream.
- Got: exit 0, and out.srt has the list's rows before its first cue. `-o list.tsv 2> out.srt` does the like.

### For the owner to decide
These follow the written rules, or are gaps that README.md or NOTES.md names. Each was seen, and could hurt a viewer.

- **A script's own dash can be wrapped away from its speaker,** with no warning, since a line may break at the space in `- No`. That undoes what `--dashes` is for. With `--dashes --width 42`, the speakers `Has anyone seen the keys to the car?` and `- No, not since you drove home last Sunday.` become the two lines below. At `--width 13 --lines 3`, the dash of `- Unbelievable!` gets a line to itself.

      -Has anyone seen the keys to the car? / -
      No, not since you drove home last Sunday.

- **A dash can mislead.** `5 degrees.` becomes `-5 degrees.` Plain lyrics count as a speaker, so a song and one voice both get dashes. A text that starts with a dash other than the three named, such as `―` or `－`, gets a second.
- **Speech in the style Default is a sign if it has `\pos` and a size,** as in `{\pos(1,1)\fs30}Psst`. It then gives way, and is listed. README.md's limits only mention styles that are named for a character.
- **A sign that's typed by adding events that all stay to the end isn't collapsed.** `H`, `He` and so on to `Hello`, starting 100 ms apart, end as `[Hell]` above `[Hello]`. Typing inside quotation marks (`"H"`, `"He"`) gets a cue for each frame.
- **A soft hyphen between spaces can get a line to itself,** though the ticket says that invisible characters never do. That's an open question in NOTES.md.

The limits that the owner has already settled are as README.md gives them: `Room 101` is lost before `Room 237` with no row, text that only its style hides is shown, a sign that's set letter by letter is shown in pieces, and Thai isn't wrapped.

## 2027-01-09, second review, at 7a2d323

The code is the same as in the review above, so its bugs stand and aren't repeated.

Tried:
- About 12,000 generated signs that are typed, erased or counted, at real frame rates, with lagging shadows, and with frames that overlap or leave gaps. Only overlaps and shadows showed a bug.
- By hand: the spelling of style names, digits and direction marks in other alphabets, hard spaces, the order of layered speakers, odd times, and the largest `--lines` and `--width`.
- Pipes, hard links, closed streams, long and non-UTF-8 file names, permissions, and eight runs that write the same files at once.
- Large input: 100,000 scrolling comments, a page that's typed letter by letter, a layer for each letter, gradients and a three-hour stopwatch. The slowest was 200 scrambling signs for a minute, at 7 s. The most memory was 840 MB, for 100,000 partly hidden layers in a 26 MB script.

### Bugs, worst first
Each script here starts with these two lines:

    [Events]
    Format: Start, End, Style, Text

**1. Speech in the style `FlashBack` is taken for a sign, and loses its line.**

    Dialogue: 0:00:01.00,0:00:03.00,FlashBack,{\pos(640,60)}Wait for me!
    Dialogue: 0:00:01.00,0:00:03.00,Default,No.\NWe're late.

- Right: `Wait for me!` above `No. We're late.`, as with `Flashback`, `flashback` or `FLASHBACK`. NOTES.md names Flashback as a style for dialogue, in which `\pos` alone doesn't make a sign.
- Got: only `No.` and `We're late.`, with `Wait for me!` listed as a sign.
- It goes the other way too. NOTES.md makes a sign of a style whose name has Onscreen, Typeset or Title, but text without `\pos` in `OnScreen`, `TypeSet` or `Title_Sub` is dialogue. It gets no brackets and never gives way, and with `--dashes` it's a speaker: `-Exit` above `-Is this our train?`.

**2. If an animation's frames overlap, two of them can be shown at once as two signs.** There are two ways to get this.

(a) Text that comes back, in frames that overlap at all. Here that's by 10 ms, as rounding can leave them:

    Dialogue: 0:00:01.00,0:00:01.09,Sign,Sto
    Dialogue: 0:00:01.08,0:00:01.17,Sign,Stop
    Dialogue: 0:00:01.16,0:00:01.25,Sign,Sto

- Right: one cue, `[Stop]`, as when the frames just touch. NOTES.md says that typed text is shown whole from its start, and that a frame that erases its end is part of it.
- Got: `[Sto]` throughout, with `[Stop]` under it for 90 ms. With `--lines 1`, only those 90 ms are shown, and `Sto` is listed as a sign that gave way. A counter that goes 1, 2, 1 does the like, and so do frames that touch but have a shadow that's one frame late.

(b) Plain typing or counting, in frames that overlap by more than 100 ms, as in a cross-fade:

    Dialogue: 0:00:01.00,0:00:01.30,Sign,HP 98
    Dialogue: 0:00:01.15,0:00:01.45,Sign,HP 99
    Dialogue: 0:00:01.30,0:00:03.00,Sign,HP 100

- Right: one cue, `[HP 100]`, as when they overlap by 100 ms. NOTES.md says that a sign of under half a second is a frame of the next if that one changes only its numbers. Neither it nor README.md limits how far they may overlap.
- Got: three cues, of which the second has `[HP 100]` above `[HP 99]`. Typing gives `[Hello]` above `[Hell]`. Unlike the typing in the first review, each of these frames is under half a second.

**3. A counter isn't collapsed unless its digits are ASCII.**

    Dialogue: 0:00:01.00,0:00:01.10,Sign,残り９秒
    Dialogue: 0:00:01.10,0:00:01.20,Sign,残り８秒
    Dialogue: 0:00:01.20,0:00:03.00,Sign,残り７秒

- Right: one cue, `[残り７秒]`, as with `9`, `8` and `7`. Only the number changes, and neither NOTES.md nor README.md limits which digits count.
- Got: a cue for each frame, too short to read. The Arabic digits `٩`, `٨` and `٧` do the same.

**4. Two speakers change places in mid-sentence when a layer of the first one starts or ends.**

    Dialogue: 0:00:01.00,0:00:05.00,Default,I will {\alpha&HFF&}never{\alpha&H00&} go.
    Dialogue: 0:00:03.00,0:00:05.00,Default,{\alpha&HFF&}I will {\alpha&H00&}never{\alpha&HFF&} go.
    Dialogue: 0:00:02.00,0:00:05.00,Default,Why not?

- Right: `I will never go.` above `Why not?` from 3 s. NOTES.md says that the first two events are one line, and that speakers are stacked in the order that they started.
- Got: `I will go.` above `Why not?` until 3 s, and then `Why not?` above `I will never go.`

### For the owner to decide
These follow the written rules, or the rules don't say. Each was seen, and could hurt a viewer.

- **Dialogue that looks like HTML styling loses words,** with no warning. `Press <B> to jump, <S> to save.` becomes `Press to jump, to save.`, though neither is ever closed.
- **A timer that runs for a long time shows its last value from the start.** A minute's countdown in hundredths is one cue of `[Bomb: 0.00]`, with no row in the list.
- **Invisible differences keep copies and frames apart.** `Stop!` with and without a direction mark is two speakers, and so is `café` with its accent in one character or two. Typed Hebrew gets a cue for each frame if each is enclosed in U+202B and U+202C.
- **A word's layer is a second speaker if it leaves off the hidden text after the word.** In bug 4, ending the second event at `never` gives `I will go.` and `never` on separate lines.
- **`--width` breaks a line at a hard space,** whether it's `\h` or U+00A0. At 20 columns, `Il me doit 100\h000\heuros, tu sais` is broken between `100` and `000`.
- **Width warnings are lost if standard error goes to an output file,** as in `--width 10 -o out.srt --gave-way list.tsv 2> list.tsv`. The run exits with 0.
