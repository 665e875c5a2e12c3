// Lays out each cue in the lines that the player has, and writes the cues as SRT.
import ./caption { Caption }
import ./timeline { Cue, LineLimit, signs_fit }
import ./timing

pub fn format(cues: [Cue], max_lines: LineLimit) -> Text {
  proved require every cue in cues { signs_fit(cue, max_lines) }

  var srt = ""
  for index, cue in cues {
    srt.add("{index + 1}\n{timing.format(cue.span.start)} --> {timing.format(cue.span.end)}\n")
    for line in lay_out(cue, max_lines) { srt.add("{shorten_arrows(line)}\n") }
    srt.add("\n")
  }

  srt
}

// Signs go above the dialogue, and are the first to give up their breaks.
fn lay_out(cue: Cue, max_lines: LineLimit) -> List<Text> {
  proved require signs_fit(cue, max_lines)
  claim result.size <= max_lines

  var speech = List<Text>()
  for at, caption in cue.dialogue {
    invariant speech.size == cue.dialogue[..at].sum(one => one.lines.size)

    speech.extend(caption.lines)
  }

  signs = cue.signs.sorted_by(sign => (sign.span.start, sign.line_number))
  with_all_breaks = signs.flat_map(sign => bracket(sign.lines)) + speech
  if with_all_breaks.size <= max_lines { return with_all_breaks }
  if signs.is_empty() { return squeeze(cue.dialogue, max_lines) }

  signs.map(sign => bracket([sign.words])[0]) + speech
}

// Square brackets tell a sign from speech. A sign that comes in brackets doesn't get a second pair.
fn bracket(take lines: List<Text>) -> List<Text> {
  require lines.size > 0
  claim result.size == (old lines).size

  last = lines.size - 1
  if not (lines[0].starts_with("[") and lines[last].ends_with("]")) {
    lines[0].insert(0, "[")
    lines[last].push(']')
  }

  lines
}

// Gives each speaker one line. If there are still too many, the latest speakers share the last.
fn squeeze(dialogue: [Caption], max_lines: LineLimit) -> List<Text> {
  claim result.size <= max_lines

  var lines = dialogue.map(caption => caption.words)
  if lines.size > max_lines {
    sharing = lines.split_off(max_lines - 1)
    lines.push(sharing.join(" / "))
  }

  lines
}

// SRT has no escapes, and players take a line that has "-->" for the times of a new cue.
fn shorten_arrows(line: Str) -> Text {
  var shortened = ""
  for c in line.chars {
    if c == '>' {
      while shortened.ends_with("--") { shortened.truncate(shortened.size - 1) }
    }

    shortened.push_char(c)
  }

  shortened
}
