// Finds the dialogue and the signs among a script's events.
import ./caption { Caption }
import ./layers { Layer }
import ./markup { PlainText }
import ./roles { Overrides }
import ./script { Event, Script }
import ./timing { Span }

pub data Captions {
  dialogue: List<Layer> = [],
  signs: List<Layer> = [],
  backward_lines: List<Int> = [],  // The lines of events with words that end before they start.
}

// The layer has the event's whole text and hidden letters, and its times and place in the script.
spec fn is_layer_of(layer: Layer, event: Event, text: PlainText) -> Bool {
  layer.caption.span.start == event.start
    and layer.caption.span.end == event.end
    and layer.caption.line_number == event.line_number
    and layer.caption.lines == text.whole_lines
    and layer.hidden == text.hidden
}

pub fn captions(source: Script, overrides: Overrides) -> Captions {
  // Each event with words and a length becomes dialogue or a sign, as its role says.
  claim every event in source.events {
    text = markup.strip(event.text, source.keeps_soft_breaks)
    if text.lines.size > 0 and event.start < event.end {
      match roles.role_of(event, text, overrides) {
        :dialogue => any layer in result.dialogue { is_layer_of(layer, event, text) }
        :sign => any layer in result.signs { is_layer_of(layer, event, text) }
      }
    }
  }

  // Nothing else does.
  claim every layer in result.dialogue {
    any event in source.events {
      text = markup.strip(event.text, source.keeps_soft_breaks)
      text.lines.size > 0
        and is_layer_of(layer, event, text)
        and roles.role_of(event, text, overrides) is :dialogue
    }
  }

  claim every layer in result.signs {
    any event in source.events {
      text = markup.strip(event.text, source.keeps_soft_breaks)
      text.lines.size > 0
        and is_layer_of(layer, event, text)
        and roles.role_of(event, text, overrides) is :sign
    }
  }

  // Words that are skipped for their times are reported.
  claim every event in source.events {
    if markup.strip(event.text, source.keeps_soft_breaks).lines.size > 0
        and event.end < event.start {
      result.backward_lines.has(event.line_number)
    }
  }

  var found = Captions {}
  for event in source.events {
    text = markup.strip(event.text, source.keeps_soft_breaks)
    if text.lines.is_empty() or event.start == event.end { continue }
    if event.end < event.start {
      found.backward_lines.push(event.line_number)
      continue
    }

    caption =
      Caption(Span { start: event.start, end: event.end }, text.whole_lines, event.line_number)
    match roles.role_of(event, text, overrides) {
      :dialogue => found.dialogue.push(Layer { caption, hidden: text.hidden })
      :sign => found.signs.push(Layer { caption, hidden: text.hidden })
    }
  }

  found
}
