// Lays out a cue's text in the lines that the player has.
part proofs/layout

import ./caption { Caption, are_lines }
import ./cue { Cue }
import ./draft { Draft, are_runs, joined, read_out }
import ./lookalikes { are_tag_free, is_tag_free, joined_is_tag_free }
import ./player { LineLimit, Player, bracket, in_brackets, without_hyphens }
import ./spacing { without_spaces }
import ./wrapping { Wrapped, have_no_arrow, letters_of }

pub spec fn has_no_tags(cue: Cue) -> Bool {
  (every caption in cue.dialogue { is_tag_free(caption.words) })
    and every sign in cue.signs { is_tag_free(sign.words) }
}

// This is all that a layout needs of the timeline's promise, `signs_fit`.
pub spec fn has_line_per_sign(cue: Cue, max_lines: Int) -> Bool {
  cue.signs.is_empty() or cue.dialogue.sum(one => one.lines.size) + cue.signs.size <= max_lines
}

// The lines read as the wording, apart from the hyphens of an arrow, and from spaces if there's a
// width to wrap them for.
spec fn says(lines: [[u8]], wording: [u8], player: Player) -> Bool {
  (written, meant) = if player.width is none {
    (read_out(lines), wording)
  } else {
    (without_spaces(read_out(lines)), without_spaces(wording))
  }

  without_hyphens(written) == without_hyphens(meant)
    and (wording.contains("-->") or written == meant)
}

// Each speaker's words, once and in order, with a slash between those that have to share a line.
spec fn speech_of(dialogue: [Caption], max_lines: LineLimit) -> [u8] {
  speakers = dialogue.map(caption => caption.words)
  if speakers.size <= max_lines { return read_out(speakers) }
  read_out(speakers[..max_lines - 1]) + speakers[max_lines - 1..].join(" / ") + " "
}

// All that a cue has to say.
spec fn wording_of(cue: Cue, max_lines: LineLimit) -> [u8] {
  read_out(in_order(cue.signs).map(sign => in_brackets(sign.words)))
    + speech_of(cue.dialogue, max_lines)
}

// The text is all that the cue has to say. Only a width makes all the speakers run on.
pub spec fn says_all(lines: [[u8]], cue: Cue, player: Player) -> Bool {
  says(lines, wording_of(cue, player.lines), player)
    or (player.width is not none and says(lines, wording_of(cue, 1), player))
}

spec fn is_laid_out(lines: [Text], cue: Cue, player: Player) -> Bool {
  1 <= lines.size <= player.lines
    and are_lines(lines)
    and have_no_arrow(lines)
    and (not has_no_tags(cue) or are_tag_free(lines))
    and says_all(lines, cue, player)
}

// In order of preference. A cue that has signs always fits in one of the first two.
type Layout = own_breaks | fewer_breaks | run_on

// How many speakers may start a line. Each later one follows a slash.
fn Layout.max_speakers(self, max_lines: LineLimit) -> LineLimit {
  if self is :run_on { 1 } else { max_lines }
}

// Uses the first layout that fits the player. If none does, it's the first of those that would fit
// the narrowest player that has as many lines.
pub fn lay_out(cue: Cue, player: Player) -> List<Text> {
  proved require not cue.is_empty() and has_line_per_sign(cue, player.lines)
  claim is_laid_out(result, cue, player)

  var narrowest: Wrapped? = none, tried = Draft {}
  for layout in Layout.all {
    if layout is :own_breaks and own_line_count(cue) > player.lines { continue }

    draft = arrange(cue, layout, player.lines)
    spec wording = read_out(draft.texts())
    written = draft.with_short_arrows()
    if written == tried { continue }

    width = player.width else return written.lines()
    wrapped = wrapping.fit(written.passages(), width, player.lines)
    proof still_says(wrapped.lines, written.texts(), wording, player)
    if wrapped.width == width { return wrapped.lines }

    tried = written
    if narrowest is some(best) and best.width <= wrapped.width { continue }
    narrowest = wrapped
  }

  // Every cue gets a layout.
  prove narrowest is not none
  narrowest?.lines else panic("a layout with fewer breaks never has too many lines")
}

fn own_line_count(cue: Cue) -> Int {
  cue.signs.sum(sign => sign.lines.size) + cue.dialogue.sum(one => one.lines.size)
}

// Signs go above the dialogue, and are the first to give up their breaks.
fn arrange(cue: Cue, layout: Layout, max_lines: LineLimit) -> Draft {
  proved require has_line_per_sign(cue, max_lines)
  claim if layout is :own_breaks {
    result.size() == own_line_count(cue)
  } else {
    result.size() <= max_lines
  }

  claim (result.size() == 0) == cue.is_empty()
  claim are_lines(result.signs) and are_runs(result.speech)
  claim if result.size() <= max_lines {
    read_out(result.texts()) == wording_of(cue, max_lines)
      or (layout is :run_on and read_out(result.texts()) == wording_of(cue, 1))
  }

  claim if has_no_tags(cue) { are_tag_free(result.texts()) }

  if cue.signs.is_empty() and layout is not :own_breaks {
    return Draft { speech: squeeze(cue.dialogue, layout.max_speakers(max_lines)) }
  }

  var speech = List<List<Text>>()
  for at, caption in cue.dialogue {
    invariant speech.size == cue.dialogue[..at].sum(one => one.lines.size)
    invariant are_runs(speech)
    invariant if has_no_tags(cue) { are_tag_free(joined(speech)) }
    invariant read_out(joined(speech)) == read_out(cue.dialogue[..at].map(one => one.words))

    proof read_out_join(joined(speech), caption.lines)
    proof read_out_is_joined(caption.lines)
    proof joined_is_tag_free(caption.lines, " ")
    speech.append(caption.lines.map(line => [line]))
  }

  signs = in_order(cue.signs)
  var sign_lines = List<Text>()
  for at, sign in signs {
    invariant sign_lines.size >= at and are_lines(sign_lines)
    invariant sign_lines.size
      == if layout is :own_breaks { signs[..at].sum(one => one.lines.size) } else { at }
    invariant if has_no_tags(cue) { are_tag_free(sign_lines) }
    invariant read_out(sign_lines) == read_out(signs[..at].map(one => in_brackets(one.words)))

    lines = bracket(if layout is :own_breaks { sign.lines } else { [sign.words] })
    proof read_out_join(sign_lines, lines)
    proof read_out_is_joined(lines)
    proof joined_is_tag_free(sign.lines, " ")
    sign_lines.append(lines)
  }

  proof read_out_join(sign_lines, joined(speech))
  Draft { signs: sign_lines, speech }
}

fn in_order(signs: [Caption]) -> List<Caption> {
  claim is_permutation(result, signs)

  signs.sorted_by(sign => (sign.span.start, sign.line_number))
}

// Gives each speaker one run. If there are still too many, the latest speakers share the last.
fn squeeze(dialogue: [Caption], max_lines: LineLimit) -> List<List<Text>> {
  spec texts = joined(result)
  claim result.size <= max_lines and are_runs(result)
  claim read_out(texts) == speech_of(dialogue, max_lines)
  claim if (every caption in dialogue { is_tag_free(caption.words) }) { are_tag_free(texts) }

  // Nobody's words are lost, however many speak at once.
  claim every caption in dialogue {
    any text in texts { text.contains(caption.words) }
  }

  spec speakers = dialogue.map(caption => caption.words)
  own_count = if dialogue.size > max_lines { max_lines - 1 } else { dialogue.size }
  var runs = dialogue[..own_count].map(caption => caption.lines)
  if dialogue.size > max_lines {
    runs.push(share(dialogue[own_count..]))
    prove dialogue[own_count..].map(caption => caption.words) == speakers[own_count..]
    prove joined(runs) == speakers[..own_count] + [speakers[own_count..].join(" / ")]
    proof joined_is_tag_free(speakers[own_count..], " / ")
  } else {
    prove joined(runs) == speakers
  }

  runs
}

// The speakers' lines as one run, with a slash between speakers.
fn share(dialogue: [Caption]) -> List<Text> {
  proved require dialogue.size > 0
  claim result.size > 0 and are_lines(result)
  claim result.join(" ") == dialogue.map(caption => caption.words).join(" / ")

  var lines = List<Text>()
  for at, caption in dialogue {
    invariant (lines.size > 0) == (at > 0) and are_lines(lines)
    invariant lines.join(" ") == dialogue[..at].map(one => one.words).join(" / ")

    if at > 0 { lines.push("/") }
    lines.extend(caption.lines)
  }

  lines
}
