// Finds the captions among a script's events.
import ./caption { Caption }
import ./markup
import ./script { Script }
import ./timing { Span }

pub data Captions {
  dialogue: List<Caption> = [],
  backward_lines: List<Int> = [],  // The lines of events with words that end before they start.
}

pub fn captions(source: Script) -> Captions {
  var found = Captions {}
  for event in source.events {
    text = markup.strip(event.text, source.keeps_soft_breaks)
    if text.lines.is_empty() or event.start == event.end { continue }
    if event.end < event.start {
      found.backward_lines.push(event.line_number)
      continue
    }

    span = Span { start: event.start, end: event.end }
    found.dialogue.push(Caption(span, text.lines, event.line_number))
  }

  found
}
