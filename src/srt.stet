// Lays out each cue in the lines that the player has, and writes the cues as SRT.
part proofs/srt

import ./caption { Caption, are_lines, is_line }
import ./timeline { Cue, LineLimit, signs_fit }
import ./timing

pub fn format(cues: [Cue], max_lines: LineLimit) -> Text {
  proved require every cue in cues { signs_fit(cue, max_lines) }

  var srt = ""
  for index, cue in cues {
    srt.add("{index + 1}\n{timing.format(cue.span.start)} --> {timing.format(cue.span.end)}\n")
    for line in lay_out(cue, max_lines) { srt.add("{shorten_arrows(line)}\n") }
    srt.add("\n")
  }

  srt
}

// What a viewer reads, wherever the lines break. Each text is followed by a space.
spec fn read_out(texts: [[u8]]) -> [u8] { texts.flat_map(text => text + " ") }

spec fn in_brackets(words: [u8]) -> [u8] {
  if words.starts_with("[") and words.ends_with("]") { words } else { "[" + words + "]" }
}

// Each speaker's words, once and in order, with a slash between those that have to share a line.
spec fn speech_of(dialogue: [Caption], max_lines: LineLimit) -> [u8] {
  speakers = dialogue.map(caption => caption.words)
  if speakers.size <= max_lines { return read_out(speakers) }
  read_out(speakers[..max_lines - 1]) + speakers[max_lines - 1..].join(" / ") + " "
}

// All that a cue has to say.
spec fn wording_of(cue: Cue, max_lines: LineLimit) -> [u8] {
  read_out(in_order(cue.signs).map(sign => in_brackets(sign.words)))
    + speech_of(cue.dialogue, max_lines)
}

// Signs go above the dialogue, and are the first to give up their breaks.
fn lay_out(cue: Cue, max_lines: LineLimit) -> List<Text> {
  proved require signs_fit(cue, max_lines)
  claim result.size <= max_lines
  claim are_lines(result)
  claim read_out(result) == wording_of(cue, max_lines)

  var speech = List<Text>()
  for at, caption in cue.dialogue {
    invariant speech.size == cue.dialogue[..at].sum(one => one.lines.size)
    invariant are_lines(speech)
    invariant read_out(speech) == read_out(cue.dialogue[..at].map(one => one.words))

    proof read_out_join(speech, caption.lines)
    proof read_out_is_joined(caption.lines)
    speech.extend(caption.lines)
  }

  signs = in_order(cue.signs)
  var notices = List<Text>()
  for at, sign in signs {
    invariant notices.size >= at and are_lines(notices)
    invariant read_out(notices) == read_out(signs[..at].map(one => in_brackets(one.words)))

    lines = bracket(sign.lines)
    proof read_out_join(notices, lines)
    proof read_out_is_joined(lines)
    notices.append(lines)
  }

  proof read_out_join(notices, speech)
  with_all_breaks = notices + speech
  if with_all_breaks.size <= max_lines { return with_all_breaks }
  if signs.is_empty() { return squeeze(cue.dialogue, max_lines) }

  one_each = signs.map(sign => bracket([sign.words])[0])
  prove one_each == signs.map(sign => in_brackets(sign.words))
  proof read_out_join(one_each, speech)
  one_each + speech
}

fn in_order(signs: [Caption]) -> List<Caption> {
  claim is_permutation(result, signs)

  signs.sorted_by(sign => (sign.span.start, sign.line_number))
}

// Square brackets tell a sign from speech. A sign that comes in brackets doesn't get a second pair.
fn bracket(take lines: List<Text>) -> List<Text> {
  require lines.size > 0
  proved require are_lines(lines)
  claim result.size == (old lines).size and are_lines(result)
  claim result.join(" ") == in_brackets((old lines).join(" "))

  proof join_ends(lines)
  last = lines.size - 1
  if not (lines[0].starts_with("[") and lines[last].ends_with("]")) {
    proof join_with_prefix(lines, "[")
    lines[0].insert(0, "[")
    proof join_with_suffix(lines, "]")
    lines[last].push(']')
  }

  lines
}

// Gives each speaker one line. If there are still too many, the latest speakers share the last.
fn squeeze(dialogue: [Caption], max_lines: LineLimit) -> List<Text> {
  claim result.size <= max_lines and are_lines(result)
  claim read_out(result) == speech_of(dialogue, max_lines)

  // Nobody's words are lost, however many speak at once.
  claim every caption in dialogue {
    any line in result { line.contains(caption.words) }
  }

  var lines = dialogue.map(caption => caption.words)
  if lines.size > max_lines {
    sharing = lines.split_off(max_lines - 1)
    lines.push(sharing.join(" / "))
  }

  lines
}

// SRT has no escapes, and players take a line that has "-->" for the times of a new cue.
fn shorten_arrows(line: Str) -> Text {
  var shortened = ""
  for c in line.chars {
    if c == '>' {
      while shortened.ends_with("--") { shortened.truncate(shortened.size - 1) }
    }

    shortened.push_char(c)
  }

  shortened
}
