// Lays out each cue in the lines that the player has, and writes the cues as SRT.
part proofs/srt

import unicode
import ./caption { Caption, are_lines, is_line }
import ./cue { Cue }
import ./dashes { tie_dashes }
import ./lookalikes { are_tag_free, is_tag_free, joined_is_tag_free }
import ./player { LineLimit, Player, bracket, in_brackets, shorten_arrows, without_hyphens }
import ./spacing { without_spaces }
import ./timing
import ./wrapping { Ties, Wrapped, have_no_arrow, letters_of }

spec fn has_no_tags(cue: Cue) -> Bool {
  (every caption in cue.dialogue { is_tag_free(caption.words) })
    and every sign in cue.signs { is_tag_free(sign.words) }
}

// This is all that a layout needs of the timeline's promise, `signs_fit`.
spec fn has_line_per_sign(cue: Cue, max_lines: Int) -> Bool {
  cue.signs.is_empty() or cue.dialogue.sum(one => one.lines.size) + cue.signs.size <= max_lines
}

// A cue that's wider than the player, and where its speakers are in the script.
pub data WideCue { number: Int, columns: Int, script_lines: List<Int> }

pub data Track { text: Text, wide_cues: List<WideCue> }

// Some line of the cue's text doesn't fit.
spec fn is_too_wide(rows: [Text], player: Player) -> Bool {
  player.width is some(width)
    and any i in 2..rows.size - 1 { unicode.display_width(rows[i]) > width }
}

pub fn format(cues: [Cue], player: Player) -> Track {
  proved require every cue in cues { not cue.is_empty() and has_line_per_sign(cue, player.lines) }
  proved require every cue in cues { has_no_tags(cue) }

  // Split at its line feeds, the file is each cue's rows and nothing else.
  claim result.text.parts('\n')
    == range_list(0, cues.size).flat_map(i => rows_of(i + 1, cues[i], player)) + [""]

  claim is_tag_free(result.text)

  // There's a warning for just the cues that have a line that's too wide, in order.
  claim result.wide_cues.map(wide => wide.number - 1)
    == range_list(0, cues.size).filter(i => is_too_wide(rows_of(i + 1, cues[i], player), player))

  var srt = "", wide_cues = List<WideCue>()
  for index, cue in cues {
    invariant srt.parts('\n')
      == range_list(0, index).flat_map(i => rows_of(i + 1, cues[i], player)) + [""]
    invariant wide_cues.map(wide => wide.number - 1)
      == range_list(0, index).filter(i => is_too_wide(rows_of(i + 1, cues[i], player), player))

    rows = rows_of(index + 1, cue, player)
    add_rows(edit srt, rows)
    if player.width is some(width) {
      columns = widest(rows[2..rows.size - 1])
      if columns > width {
        script_lines = cue.dialogue.map(caption => caption.line_number)
        wide_cues.push(WideCue { number: index + 1, columns, script_lines })
      }
    }
  }

  Track { text: srt, wide_cues }
}

fn widest(lines: [Text]) -> Int {
  claim every line in lines { unicode.display_width(line) <= result }
  claim result == 0 or any line in lines { unicode.display_width(line) == result }

  var columns = 0
  for line in lines { columns = max(columns, unicode.display_width(line)) }
  columns
}

pub fn WideCue.warning(self) -> Text {
  lines = @script_lines.map(line => "{line}").join(", ")
  "cue {@number} is {@columns} columns wide (script lines: {lines})"
}

fn add_rows(edit srt: Text, rows: [Text]) {
  proved require srt.is_empty() or srt.ends_with("\n")
  proved require every row in rows { not row.has('\n') }
  claim srt.is_empty() or srt.ends_with("\n")
  claim srt.parts('\n') == ended_rows(old srt) + rows + [""]
  claim if is_tag_free(old srt) and are_tag_free(rows) { is_tag_free(srt) }

  for row in rows {
    proof one_more_row(srt, row)
    srt.add("{row}\n")
  }
}

spec fn ended_rows(text: [u8]) -> [[u8]] { text.parts('\n')[..text.parts('\n').size - 1] }

// A cue's number, its times, its text and the blank row that ends it.
fn rows_of(number: Int, cue: Cue, player: Player) -> List<Text> {
  proved require not cue.is_empty() and has_line_per_sign(cue, player.lines)
  claim 1 <= result.size - 3 <= player.lines
  claim result[0] == "{number}"
  claim result[1] == "{timing.format(cue.span.start)} --> {timing.format(cue.span.end)}"
  claim result[result.size - 1] == ""
  claim every row in result { not row.has('\n') }
  claim if has_no_tags(cue) { are_tag_free(result) }

  // No text can end the cue early or start another.
  claim every row in result[2..result.size - 1] { is_line(row) and not row.contains("-->") }

  claim says_all(result[2..result.size - 1], cue, player)

  times = "{timing.format(cue.span.start)} --> {timing.format(cue.span.end)}"
  var rows: List<Text> = ["{number}", times]
  rows.append(lay_out(cue, player))
  rows.push("")
  rows
}

// What a viewer reads, wherever the lines break. Each text is followed by a space.
spec fn read_out(texts: [[u8]]) -> [u8] { texts.flat_map(text => text + " ") }

// The lines read as the wording, apart from the hyphens of an arrow, and from spaces if there's a
// width to wrap them for.
spec fn says(lines: [[u8]], wording: [u8], player: Player) -> Bool {
  (written, meant) = if player.width is none {
    (read_out(lines), wording)
  } else {
    (without_spaces(read_out(lines)), without_spaces(wording))
  }

  without_hyphens(written) == without_hyphens(meant)
    and (wording.contains("-->") or written == meant)
}

// Each speaker's words, once and in order, with a slash between those that have to share a line.
spec fn speech_of(dialogue: [Caption], max_lines: LineLimit) -> [u8] {
  speakers = dialogue.map(caption => caption.words)
  if speakers.size <= max_lines { return read_out(speakers) }
  read_out(speakers[..max_lines - 1]) + speakers[max_lines - 1..].join(" / ") + " "
}

// All that a cue has to say.
spec fn wording_of(cue: Cue, max_lines: LineLimit) -> [u8] {
  read_out(in_order(cue.signs).map(sign => in_brackets(sign.words)))
    + speech_of(cue.dialogue, max_lines)
}

// The text is all that the cue has to say. Only a width makes all the speakers run on.
spec fn says_all(lines: [[u8]], cue: Cue, player: Player) -> Bool {
  says(lines, wording_of(cue, player.lines), player)
    or (player.width is not none and says(lines, wording_of(cue, 1), player))
}

spec fn is_laid_out(lines: [Text], cue: Cue, player: Player) -> Bool {
  1 <= lines.size <= player.lines
    and are_lines(lines)
    and have_no_arrow(lines)
    and (not has_no_tags(cue) or are_tag_free(lines))
    and says_all(lines, cue, player)
}

// In order of preference. A cue that has signs always fits in one of the first two.
type Layout = own_breaks | fewer_breaks | run_on

// How many speakers may start a line. Each later one follows a slash.
fn Layout.max_speakers(self, max_lines: LineLimit) -> LineLimit {
  if self is :run_on { 1 } else { max_lines }
}

// Uses the first layout that fits the player. If none does, it's the first of those that would fit
// the narrowest player that has as many lines.
fn lay_out(cue: Cue, player: Player) -> List<Text> {
  proved require not cue.is_empty() and has_line_per_sign(cue, player.lines)
  claim is_laid_out(result, cue, player)

  var narrowest: Wrapped? = none, tried = List<Text>()
  for layout in Layout.all {
    texts = arrange(cue, layout, player.lines)
    if texts.size > player.lines or texts == tried { continue }

    written = texts.map(text => shorten_arrows(text))
    proof same_without_hyphens(written, texts)
    proof read_out_contains(texts, "-->")
    prove if not read_out(texts).contains("-->") { written == texts }
    width = player.width else return written
    wrapped = wrapping.fit(written, width, player.lines, ties_in(cue, layout, player.lines))
    proof still_says(wrapped.lines, written, read_out(texts), player)
    if wrapped.width == width { return wrapped.lines }

    tried = texts
    if narrowest is some(best) and best.width <= wrapped.width { continue }
    narrowest = wrapped
  }

  // Every cue gets a layout.
  prove narrowest is not none
  narrowest?.lines else panic("a layout with fewer breaks never has too many lines")
}

// The lines before they're wrapped. Signs go above the dialogue, and are the first to give up their
// breaks.
fn arrange(cue: Cue, layout: Layout, max_lines: LineLimit) -> List<Text> {
  proved require has_line_per_sign(cue, max_lines)
  claim if layout is not :own_breaks { result.size <= max_lines }
  claim result.is_empty() == cue.is_empty()
  claim are_lines(result)
  claim if result.size <= max_lines {
    read_out(result) == wording_of(cue, max_lines)
      or (layout is :run_on and read_out(result) == wording_of(cue, 1))
  }

  claim if has_no_tags(cue) { are_tag_free(result) }

  if cue.signs.is_empty() and layout is not :own_breaks {
    return squeeze(cue.dialogue, layout.max_speakers(max_lines))
  }

  var speech_lines = List<Text>()
  for at, caption in cue.dialogue {
    invariant speech_lines.size == cue.dialogue[..at].sum(one => one.lines.size)
    invariant are_lines(speech_lines)
    invariant if has_no_tags(cue) { are_tag_free(speech_lines) }
    invariant read_out(speech_lines) == read_out(cue.dialogue[..at].map(one => one.words))

    proof read_out_join(speech_lines, caption.lines)
    proof read_out_is_joined(caption.lines)
    proof joined_is_tag_free(caption.lines, " ")
    speech_lines.extend(caption.lines)
  }

  signs = in_order(cue.signs)
  var sign_lines = List<Text>()
  for at, sign in signs {
    invariant sign_lines.size >= at and are_lines(sign_lines)
    invariant if layout is not :own_breaks { sign_lines.size == at }
    invariant if has_no_tags(cue) { are_tag_free(sign_lines) }
    invariant read_out(sign_lines) == read_out(signs[..at].map(one => in_brackets(one.words)))

    lines = bracket(if layout is :own_breaks { sign.lines } else { [sign.words] })
    proof read_out_join(sign_lines, lines)
    proof read_out_is_joined(lines)
    proof joined_is_tag_free(sign.lines, " ")
    sign_lines.append(lines)
  }

  proof read_out_join(sign_lines, speech_lines)
  sign_lines + speech_lines
}

// The words that stay with a speaker's dash, among those that `arrange` gives. Only the speakers'
// own lines show which dashes are theirs. A sign's dash is never first, since its bracket is.
fn ties_in(cue: Cue, layout: Layout, max_lines: LineLimit) -> Ties {
  var lines = cue.signs.flat_map(sign => bracket([sign.words]))
  for at, speech in cue.dialogue {
    if at >= layout.max_speakers(max_lines) { lines.push("/") }
    lines.extend(speech.lines)
  }

  tie_dashes(lines)
}

fn in_order(signs: [Caption]) -> List<Caption> {
  claim is_permutation(result, signs)

  signs.sorted_by(sign => (sign.span.start, sign.line_number))
}

// Gives each speaker one line. If there are still too many, the latest speakers share the last.
fn squeeze(dialogue: [Caption], max_lines: LineLimit) -> List<Text> {
  claim result.size <= max_lines and are_lines(result)
  claim read_out(result) == speech_of(dialogue, max_lines)
  claim if (every caption in dialogue { is_tag_free(caption.words) }) { are_tag_free(result) }

  // Nobody's words are lost, however many speak at once.
  claim every caption in dialogue {
    any line in result { line.contains(caption.words) }
  }

  var lines = dialogue.map(caption => caption.words)
  if lines.size > max_lines {
    sharing = lines.split_off(max_lines - 1)
    proof joined_is_tag_free(sharing, " / ")
    lines.push(sharing.join(" / "))
  }

  lines
}
