// Lays out each cue in the lines that the player has, and writes the cues as SRT.
import ./caption { Caption }
import ./timeline { Cue, LineLimit }
import ./timing

pub fn format(cues: [Cue], max_lines: LineLimit) -> Text {
  var srt = ""
  for index, cue in cues {
    srt.add("{index + 1}\n{timing.format(cue.span.start)} --> {timing.format(cue.span.end)}\n")
    for line in lay_out(cue, max_lines) { srt.add("{shorten_arrows(line)}\n") }
    srt.add("\n")
  }

  srt
}

fn lay_out(cue: Cue, max_lines: LineLimit) -> List<Text> {
  claim result.size <= max_lines

  lines = cue.dialogue.flat_map(caption => caption.lines)
  if lines.size <= max_lines { lines } else { squeeze(cue.dialogue, max_lines) }
}

// Gives each speaker one line. If there are still too many, the latest speakers share the last.
fn squeeze(dialogue: [Caption], max_lines: LineLimit) -> List<Text> {
  claim result.size <= max_lines

  var lines = dialogue.map(caption => caption.words)
  if lines.size > max_lines {
    sharing = lines.split_off(max_lines - 1)
    lines.push(sharing.join(" / "))
  }

  lines
}

// SRT has no escapes, and players take a line that has "-->" for the times of a new cue.
fn shorten_arrows(line: Str) -> Text {
  var shortened = ""
  for c in line.chars {
    if c == '>' {
      while shortened.ends_with("--") { shortened.truncate(shortened.size - 1) }
    }

    shortened.push_char(c)
  }

  shortened
}
