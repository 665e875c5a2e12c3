// Lays out each cue in the lines that the player has, and writes the cues as SRT.
part proofs/srt

import unicode
import ./caption { Caption, are_lines, is_line }
import ./cue { Cue }
import ./dashes
import ./lookalikes { are_tag_free, is_tag_free, joined_is_tag_free }
import ./player { LineLimit, Player, bracket, in_brackets, shorten_arrows, without_hyphens }
import ./spacing { without_spaces }
import ./timing
import ./wrapping { Passage, Wrapped, have_no_arrow, letters_of, texts_of }

spec fn has_no_tags(cue: Cue) -> Bool {
  (every caption in cue.dialogue { is_tag_free(caption.words) })
    and every sign in cue.signs { is_tag_free(sign.words) }
}

// This is all that a layout needs of the timeline's promise, `signs_fit`.
spec fn has_line_per_sign(cue: Cue, max_lines: Int) -> Bool {
  cue.signs.is_empty() or cue.dialogue.sum(one => one.lines.size) + cue.signs.size <= max_lines
}

// A cue that's wider than the player, and where its speakers are in the script.
pub data WideCue { number: Int, columns: Int, script_lines: List<Int> }

pub data Track { text: Text, wide_cues: List<WideCue> }

// Some line of the cue's text doesn't fit.
spec fn is_too_wide(rows: [Text], player: Player) -> Bool {
  player.width is some(width)
    and any i in 2..rows.size - 1 { unicode.display_width(rows[i]) > width }
}

pub fn format(cues: [Cue], player: Player) -> Track {
  proved require every cue in cues { not cue.is_empty() and has_line_per_sign(cue, player.lines) }
  proved require every cue in cues { has_no_tags(cue) }

  // Split at its line feeds, the file is each cue's rows and nothing else.
  claim result.text.parts('\n')
    == range_list(0, cues.size).flat_map(i => rows_of(i + 1, cues[i], player)) + [""]

  claim is_tag_free(result.text)

  // There's a warning for just the cues that have a line that's too wide, in order.
  claim result.wide_cues.map(wide => wide.number - 1)
    == range_list(0, cues.size).filter(i => is_too_wide(rows_of(i + 1, cues[i], player), player))

  var srt = "", wide_cues = List<WideCue>()
  for index, cue in cues {
    invariant srt.parts('\n')
      == range_list(0, index).flat_map(i => rows_of(i + 1, cues[i], player)) + [""]
    invariant wide_cues.map(wide => wide.number - 1)
      == range_list(0, index).filter(i => is_too_wide(rows_of(i + 1, cues[i], player), player))

    rows = rows_of(index + 1, cue, player)
    add_rows(edit srt, rows)
    if player.width is some(width) {
      columns = widest(rows[2..rows.size - 1])
      if columns > width {
        script_lines = cue.dialogue.map(caption => caption.line_number)
        wide_cues.push(WideCue { number: index + 1, columns, script_lines })
      }
    }
  }

  Track { text: srt, wide_cues }
}

fn widest(lines: [Text]) -> Int {
  claim every line in lines { unicode.display_width(line) <= result }
  claim result == 0 or any line in lines { unicode.display_width(line) == result }

  var columns = 0
  for line in lines { columns = max(columns, unicode.display_width(line)) }
  columns
}

pub fn WideCue.warning(self) -> Text {
  lines = @script_lines.map(line => "{line}").join(", ")
  "cue {@number} is {@columns} columns wide (script lines: {lines})"
}

fn add_rows(edit srt: Text, rows: [Text]) {
  proved require srt.is_empty() or srt.ends_with("\n")
  proved require every row in rows { not row.has('\n') }
  claim srt.is_empty() or srt.ends_with("\n")
  claim srt.parts('\n') == ended_rows(old srt) + rows + [""]
  claim if is_tag_free(old srt) and are_tag_free(rows) { is_tag_free(srt) }

  for row in rows {
    proof one_more_row(srt, row)
    srt.add("{row}\n")
  }
}

spec fn ended_rows(text: [u8]) -> [[u8]] { text.parts('\n')[..text.parts('\n').size - 1] }

// A cue's number, its times, its text and the blank row that ends it.
fn rows_of(number: Int, cue: Cue, player: Player) -> List<Text> {
  proved require not cue.is_empty() and has_line_per_sign(cue, player.lines)
  claim 1 <= result.size - 3 <= player.lines
  claim result[0] == "{number}"
  claim result[1] == "{timing.format(cue.span.start)} --> {timing.format(cue.span.end)}"
  claim result[result.size - 1] == ""
  claim every row in result { not row.has('\n') }
  claim if has_no_tags(cue) { are_tag_free(result) }

  // No text can end the cue early or start another.
  claim every row in result[2..result.size - 1] { is_line(row) and not row.contains("-->") }

  claim says_all(result[2..result.size - 1], cue, player)

  times = "{timing.format(cue.span.start)} --> {timing.format(cue.span.end)}"
  var rows: List<Text> = ["{number}", times]
  rows.append(lay_out(cue, player))
  rows.push("")
  rows
}

// What a viewer reads, wherever the lines break. Each text is followed by a space.
spec fn read_out(texts: [[u8]]) -> [u8] { texts.flat_map(text => text + " ") }

// The lines read as the wording, apart from the hyphens of an arrow, and from spaces if there's a
// width to wrap them for.
spec fn says(lines: [[u8]], wording: [u8], player: Player) -> Bool {
  (written, meant) = if player.width is none {
    (read_out(lines), wording)
  } else {
    (without_spaces(read_out(lines)), without_spaces(wording))
  }

  without_hyphens(written) == without_hyphens(meant)
    and (wording.contains("-->") or written == meant)
}

// Each speaker's words, once and in order, with a slash between those that have to share a line.
spec fn speech_of(dialogue: [Caption], max_lines: LineLimit) -> [u8] {
  speakers = dialogue.map(caption => caption.words)
  if speakers.size <= max_lines { return read_out(speakers) }
  read_out(speakers[..max_lines - 1]) + speakers[max_lines - 1..].join(" / ") + " "
}

// All that a cue has to say.
spec fn wording_of(cue: Cue, max_lines: LineLimit) -> [u8] {
  read_out(in_order(cue.signs).map(sign => in_brackets(sign.words)))
    + speech_of(cue.dialogue, max_lines)
}

// The text is all that the cue has to say. Only a width makes all the speakers run on.
spec fn says_all(lines: [[u8]], cue: Cue, player: Player) -> Bool {
  says(lines, wording_of(cue, player.lines), player)
    or (player.width is not none and says(lines, wording_of(cue, 1), player))
}

spec fn is_laid_out(lines: [Text], cue: Cue, player: Player) -> Bool {
  1 <= lines.size <= player.lines
    and are_lines(lines)
    and have_no_arrow(lines)
    and (not has_no_tags(cue) or are_tag_free(lines))
    and says_all(lines, cue, player)
}

// In order of preference. A cue that has signs always fits in one of the first two.
type Layout = own_breaks | fewer_breaks | run_on

// How many speakers may start a line. Each later one follows a slash.
fn Layout.max_speakers(self, max_lines: LineLimit) -> LineLimit {
  if self is :run_on { 1 } else { max_lines }
}

// A cue's text before it's wrapped. Each sign text, and each run of speech, starts a new line. A
// run keeps the speakers' own lines apart until it's joined, since only those show which dashes are
// theirs.
type Draft { signs: List<Text> = [], speech: List<List<Text>> = [] }

spec fn are_runs(runs: [List<Text>]) -> Bool {
  every lines in runs { lines.size > 0 and are_lines(lines) }
}

spec fn joined(runs: [List<Text>]) -> [[u8]] { runs.map(lines => lines.join(" ")) }

spec fn Draft.texts(self) -> [[u8]] { @signs + joined(@speech) }

spec fn Draft.size(self) -> Int { @signs.size + @speech.size }

// Uses the first layout that fits the player. If none does, it's the first of those that would fit
// the narrowest player that has as many lines.
fn lay_out(cue: Cue, player: Player) -> List<Text> {
  proved require not cue.is_empty() and has_line_per_sign(cue, player.lines)
  claim is_laid_out(result, cue, player)

  var narrowest: Wrapped? = none, tried = Draft {}
  for layout in Layout.all {
    if layout is :own_breaks and own_line_count(cue) > player.lines { continue }

    draft = arrange(cue, layout, player.lines)
    spec wording = read_out(draft.texts())
    written = draft.with_short_arrows()
    if written == tried { continue }

    width = player.width else return written.lines()
    wrapped = wrapping.fit(written.passages(), width, player.lines)
    proof still_says(wrapped.lines, written.texts(), wording, player)
    if wrapped.width == width { return wrapped.lines }

    tried = written
    if narrowest is some(best) and best.width <= wrapped.width { continue }
    narrowest = wrapped
  }

  // Every cue gets a layout.
  prove narrowest is not none
  narrowest?.lines else panic("a layout with fewer breaks never has too many lines")
}

fn own_line_count(cue: Cue) -> Int {
  cue.signs.sum(sign => sign.lines.size) + cue.dialogue.sum(one => one.lines.size)
}

fn Draft.with_short_arrows(take self) -> Draft {
  proved require are_lines(@signs) and are_runs(@speech)
  spec before = (old self).texts()
  claim result.size() == (old self).size()
  claim are_lines(result.texts()) and have_no_arrow(result.texts())
  claim if are_tag_free(before) { are_tag_free(result.texts()) }
  claim without_hyphens(read_out(result.texts())) == without_hyphens(read_out(before))
  claim read_out(before).contains("-->") or result.texts() == before

  // This is only for speed.
  if not has_arrow(@signs) and not @speech.any(lines => has_arrow(lines)) { return self }

  shortened = Draft {
    signs: @signs.map(text => shorten_arrows(text)),
    speech: @speech.map(lines => shorten_all(lines)),
  }

  proof same_without_hyphens(shortened.texts(), before)
  proof read_out_contains(before, "-->")
  shortened
}

fn has_arrow(lines: [Text]) -> Bool {
  claim result or (have_no_arrow(lines) and not lines.join(" ").contains("-->"))

  lines.any(line => line.contains("-->"))
}

fn shorten_all(lines: [Text]) -> List<Text> {
  proved require lines.size > 0 and are_lines(lines)
  spec before = lines.join(" ")
  spec after = result.join(" ")
  claim is_line(after) and not after.contains("-->")
  claim if is_tag_free(before) { is_tag_free(after) }
  claim without_hyphens(after) == without_hyphens(before)
  claim before.contains("-->") or after == before

  shortened = lines.map(line => shorten_arrows(line))
  proof same_without_hyphens(shortened, lines)
  proof read_out_is_joined(lines)
  proof read_out_is_joined(shortened)
  proof joined_is_tag_free(lines, " ")
  proof joined_is_tag_free(shortened, " ")
  shortened
}

// The lines, if they aren't wrapped.
fn Draft.lines(self) -> List<Text> {
  claim result == @texts()

  @signs + @speech.map(lines => lines.join(" "))
}

// A sign's dash wraps like any word, so only speech has ties.
fn Draft.passages(self) -> List<Passage> {
  claim texts_of(result) == @texts()

  @signs.map(text => Passage { text }) + dashes.join_and_tie(@speech)
}

// Signs go above the dialogue, and are the first to give up their breaks.
fn arrange(cue: Cue, layout: Layout, max_lines: LineLimit) -> Draft {
  proved require has_line_per_sign(cue, max_lines)
  claim if layout is :own_breaks {
    result.size() == own_line_count(cue)
  } else {
    result.size() <= max_lines
  }

  claim (result.size() == 0) == cue.is_empty()
  claim are_lines(result.signs) and are_runs(result.speech)
  claim if result.size() <= max_lines {
    read_out(result.texts()) == wording_of(cue, max_lines)
      or (layout is :run_on and read_out(result.texts()) == wording_of(cue, 1))
  }

  claim if has_no_tags(cue) { are_tag_free(result.texts()) }

  if cue.signs.is_empty() and layout is not :own_breaks {
    return Draft { speech: squeeze(cue.dialogue, layout.max_speakers(max_lines)) }
  }

  var speech = List<List<Text>>()
  for at, caption in cue.dialogue {
    invariant speech.size == cue.dialogue[..at].sum(one => one.lines.size)
    invariant are_runs(speech)
    invariant if has_no_tags(cue) { are_tag_free(joined(speech)) }
    invariant read_out(joined(speech)) == read_out(cue.dialogue[..at].map(one => one.words))

    proof read_out_join(joined(speech), caption.lines)
    proof read_out_is_joined(caption.lines)
    proof joined_is_tag_free(caption.lines, " ")
    speech.append(caption.lines.map(line => [line]))
  }

  signs = in_order(cue.signs)
  var sign_lines = List<Text>()
  for at, sign in signs {
    invariant sign_lines.size >= at and are_lines(sign_lines)
    invariant sign_lines.size
      == if layout is :own_breaks { signs[..at].sum(one => one.lines.size) } else { at }
    invariant if has_no_tags(cue) { are_tag_free(sign_lines) }
    invariant read_out(sign_lines) == read_out(signs[..at].map(one => in_brackets(one.words)))

    lines = bracket(if layout is :own_breaks { sign.lines } else { [sign.words] })
    proof read_out_join(sign_lines, lines)
    proof read_out_is_joined(lines)
    proof joined_is_tag_free(sign.lines, " ")
    sign_lines.append(lines)
  }

  proof read_out_join(sign_lines, joined(speech))
  Draft { signs: sign_lines, speech }
}

fn in_order(signs: [Caption]) -> List<Caption> {
  claim is_permutation(result, signs)

  signs.sorted_by(sign => (sign.span.start, sign.line_number))
}

// Gives each speaker one run. If there are still too many, the latest speakers share the last.
fn squeeze(dialogue: [Caption], max_lines: LineLimit) -> List<List<Text>> {
  spec texts = joined(result)
  claim result.size <= max_lines and are_runs(result)
  claim read_out(texts) == speech_of(dialogue, max_lines)
  claim if (every caption in dialogue { is_tag_free(caption.words) }) { are_tag_free(texts) }

  // Nobody's words are lost, however many speak at once.
  claim every caption in dialogue {
    any text in texts { text.contains(caption.words) }
  }

  spec speakers = dialogue.map(caption => caption.words)
  own_count = if dialogue.size > max_lines { max_lines - 1 } else { dialogue.size }
  var runs = dialogue[..own_count].map(caption => caption.lines)
  if dialogue.size > max_lines {
    runs.push(share(dialogue[own_count..]))
    prove dialogue[own_count..].map(caption => caption.words) == speakers[own_count..]
    prove joined(runs) == speakers[..own_count] + [speakers[own_count..].join(" / ")]
    proof joined_is_tag_free(speakers[own_count..], " / ")
  } else {
    prove joined(runs) == speakers
  }

  runs
}

// The speakers' lines as one run, with a slash between speakers.
fn share(dialogue: [Caption]) -> List<Text> {
  proved require dialogue.size > 0
  claim result.size > 0 and are_lines(result)
  claim result.join(" ") == dialogue.map(caption => caption.words).join(" / ")

  var lines = List<Text>()
  for at, caption in dialogue {
    invariant (lines.size > 0) == (at > 0) and are_lines(lines)
    invariant lines.join(" ") == dialogue[..at].map(one => one.words).join(" / ")

    if at > 0 { lines.push("/") }
    lines.extend(caption.lines)
  }

  lines
}
