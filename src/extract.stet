// Finds the dialogue and the signs among a script's events.
import ./caption { Caption }
import ./markup
import ./roles { Overrides }
import ./script { Script }
import ./timing { Span }

pub data Captions {
  dialogue: List<Caption> = [],
  signs: List<Caption> = [],
  backward_lines: List<Int> = [],  // The lines of events with words that end before they start.
}

pub fn captions(source: Script, overrides: Overrides) -> Captions {
  var found = Captions {}
  for event in source.events {
    text = markup.strip(event.text, source.keeps_soft_breaks)
    if text.lines.is_empty() or event.start == event.end { continue }
    if event.end < event.start {
      found.backward_lines.push(event.line_number)
      continue
    }

    span = Span { start: event.start, end: event.end }
    match roles.role_of(event, text, overrides) {
      :dialogue => found.dialogue.push(Caption(span, text.lines, event.line_number))
      // A sign's frames and layers often hold all of its text, and each reveals a different part.
      :sign => found.signs.push(Caption(span, text.whole_lines, event.line_number))
    }
  }

  found
}
